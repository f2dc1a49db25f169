// Unmaskings, and the arrests, escapes and releases that follow them.
import ./helpers { last_reply, trust_lost }

test "a revelation sends its culprit to gaol, where only clues and alibis concern her" {
  moves: List<Str> = ["reveal Georgiana 1", "print"]
  expect last_reply(moves).contains("Georgiana is arrested, and sent to gaol.")
  expect last_reply(moves).contains("snowy lawn? Could be: Edmund, Judith.")
  expect last_reply(moves + ["cast"]).contains("Georgiana Dunmore (in gaol)")
  expect last_reply(moves + ["facts"]).contains("Georgiana is in gaol (ch. 9)")
  expect last_reply(moves + [each("reveal Georgiana 3", "romance Georgiana Judith")])
    .starts_with("! You have written that Georgiana is in gaol (ch. 9). ")
  expect last_reply(moves + [each("clue 3 Georgiana", "alibi 3 Georgiana")]).starts_with("Draft: ")
  expect last_reply(["help"]).contains("sends its culprit to gaol")
}

test "a twist lets a prisoner slip her escort, and her confession and arrest stay in print" {
  moves: List<Str> = ["reveal Georgiana 1", "print", "twist quarrel Georgiana Digby", "print"]
  expect trust_lost(moves[..3]) == [12, 8, 3, 6]
  expect last_reply(moves).contains("A TWIST! Georgiana slipped her escort at once.")
  expect last_reply(moves).contains("snowy lawn? Could be: Edmund, Georgiana, Judith.")

  facts = last_reply(moves + ["facts"])
  expect facts.contains("Georgiana was behind the torn photograph (ch. 9)")
  expect not facts.contains("gaol")
  expect last_reply(moves + ["story"]).contains("Georgiana is arrested, and sent to gaol. 10. ")
}

test "a prisoner who is unmasked again goes back to gaol from that chapter" {
  moves: List<Str> = ["reveal Georgiana 1", "clue 3 G", "print", "twist reveal Georgiana 3"]
  expect trust_lost(moves) == [12, 8, 3, 6]
  facts = last_reply(moves + ["facts"])
  expect facts.count("in gaol") == 1 and facts.contains("Georgiana is in gaol (ch. 10)")
}

test "taking back a prisoner's only confession frees her, and clears her of the crimes since" {
  moves: List<Str> = ["reveal Georgiana 1", "haunt Digby", "print", "twist reopen 1", "print"]
  haunting = last_reply(moves[..2])
  witnesses = ["Ambrose", "Edmund", "Georgiana", "Judith", "Montague", "Rosamund"].filter(
    name => haunting.cut_text("in plain view").0.contains(name)
  )
  expect witnesses.size == 2 and not witnesses.has(each("Georgiana", "Rosamund"))

  expect trust_lost(moves[..4]) == [12, 8, 3, 6]
  expect last_reply(moves)
    .contains("Georgiana is freed from gaol, and cleared of every crime done in the meantime.")
  facts = last_reply(moves + ["facts"])
  expect facts.contains("Georgiana was not behind the Grey Nun (ch. 10)")
  expect not facts.contains("gaol")

  // The desk lists #2 to #5.
  desk = last_reply(moves + ["desk"])
  expect desk.split_text("Could be:")
      .list()[1..]
      .map(names => names.cut('.').0.contains("Georgiana"))
    == [false, true, false, false]
}

test "a prisoner stays in gaol while another confession stands" {
  moves: List<Str> = ["reveal Georgiana 1 3", "print", "twist reopen 1"]
  expect not last_reply(moves).contains("freed")
  expect last_reply(moves + ["facts"]).contains("Georgiana is in gaol (ch. 9)")
  expect last_reply(moves + ["twist reopen 3"]).contains("Georgiana is freed from gaol. ")
  expect last_reply(moves + ["twist reopen 3", "quarrel Georgiana Digby"]).starts_with("Draft: ")
}

test "only a motive's last full stop becomes a comma" {
  moves: List<Str> = ["reveal G 1", "undo", "reveal E 1"]
  expect last_reply(moves[..1]).contains(`"You have forgotten my mother. I have not," she cries.`)
  expect last_reply(moves)
    .contains(`No proof is offered. "Twenty years, and not one word of thanks!" he cries.`)
}
