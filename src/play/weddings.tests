// Marriages, and the surnames that they change.
import ./helpers { last_reply, last_words }

test "the first named at a wedding takes the other's surname, which is no fact and takes no page" {
  moves: List<Str> = ["wedding Judith Digby"]
  expect last_words(moves)
    == "Draft: Judith and Digby fly by night to Gretna Green, and are married over the anvil. She is Judith Marchmont now."
  expect last_reply(moves).ends_with("1 page left]")
  expect last_reply(moves + ["cast"]).contains(each("Digby Marchmont,", "Judith Marchmont,"))
  expect last_words(moves + ["facts"])
    == "{last_words(["facts"])} Judith and Digby are married (ch. 9)"
}

test "a man takes a surname too, and `undo` gives back the one that he had before" {
  moves: List<Str> = ["wedding Blackwood and Pargeter"]
  expect last_words(moves).ends_with(" He is Ambrose Pargeter now.")
  expect last_reply(moves + ["undo", "cast"]).contains("Ambrose Blackwood,")
  expect last_words(moves + ["undo", "quarrel Blackwood Pargeter"])
    == last_words(["quarrel Ambrose Montague"])

  again = moves + ["print", "twist wedding Ambrose Judith"]
  expect last_words(again).ends_with(" He is Ambrose Nettleship now.")
  expect last_reply(again + ["undo", "cast"]).contains("Ambrose Pargeter,")
}

test "a couple who share a surname already are married without a word about it" {
  moves: List<Str> = ["wedding Judith Digby", "print", "twist wedding Digby Judith"]
  expect last_words(moves).ends_with("and even the sexton weeps.")
  expect last_reply(moves + ["cast"]).contains(each("Digby Marchmont,", "Judith Marchmont,"))
}

test "a wedding that's refused changes no name" {
  bigamy: List<Str> = ["wedding Judith Digby", "print", "wedding Edmund Judith"]
  expect last_reply(bigamy).starts_with("! You have written that Judith and Digby are married")
  expect last_reply(bigamy + ["cast"]).contains("Edmund Carstairs,")

  too_long: List<Str> = ["wedding Judith Digby", "wedding Edmund Georgiana"]
  expect last_reply(too_long).starts_with("! That takes 2 pages")
  expect last_reply(too_long + ["cast"]).contains("Edmund Carstairs,")
}

test "a culprit is unmasked and gaoled under her married name" {
  moves: List<Str> = ["wedding Georgiana Edmund", "print", "reveal Georgiana 1"]
  expect last_reply(moves).starts_with("Draft: Georgiana Carstairs, the housekeeper, is unmasked!")
  expect last_reply(moves + ["cast"]).contains("Georgiana Carstairs (in gaol)")
  expect last_words(moves + ["haunt Carstairs"]) == "! Which Carstairs? Edmund or Georgiana."
}

test "a widow keeps her married name, and can pass it on" {
  moves: List<Str> = ["wedding Judith Digby", "murder Digby", "print"]
  expect last_reply(moves + ["cast"]).contains("Judith Marchmont,")
  expect last_words(moves + ["wedding Edmund Judith"]).ends_with(" He is Edmund Marchmont now.")
  expect last_words(moves + ["wedding Edmund Judith", "clue 1 Marchmont"])
    == "! Which Marchmont? Digby, Edmund or Judith."
}

test "a married name outlasts a twist, and doesn't follow the partner's next wedding" {
  moves: List<Str> = ["wedding Judith Digby", "print", "twist wedding Digby Georgiana"]
  expect last_words(moves).ends_with(" He is Digby Dunmore now.")
  expect last_reply(moves + ["cast"])
    .contains(each("Digby Dunmore,", "Georgiana Dunmore,", "Judith Marchmont,"))
  expect last_reply(moves + ["haunt Marchmont"])
    .contains("#4 Who is the Grey Nun that haunts Judith?")
}

test "an arrival, an unmasking and a wedding keep the names that they were printed with" {
  story = last_reply([
    "arrive",
    "reveal Georgiana 1",
    "print",
    "twist wedding Georgiana Lydia",
    "print",
    "twist wedding Lydia Digby",
    "print",
    "story",
  ])
  expect story.contains(each([
    "Lydia Lovelace, the rich widow, has come from far away",
    "Georgiana Dunmore, the housekeeper, is unmasked!",
    "She is Georgiana Lovelace now. 11. ",
    "She is Lydia Marchmont now.",
  ]))
}

test "a twist that revives a murdered husband doesn't revive his marriage" {
  moves: List<Str> = ["wedding J D", "murder D", "print", "twist quarrel D A", "wedding J E"]
  expect last_reply(moves[..4] + ["cast"]).contains("Digby Marchmont, the astronomer")
  expect last_words(moves).ends_with(" She is Judith Carstairs now.")

  facts = last_reply(moves + ["facts"])
  expect facts.count("married") == 1 and facts.contains("Judith and Edmund are married (ch. 10)")
}
