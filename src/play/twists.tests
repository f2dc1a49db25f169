// The facts, and the twists that it takes to contradict them.
import ../session { Session }
import ./helpers { last_reply, last_words, reply, trust_after }

test "`facts` words each kind of fact, and includes the draft's" {
  facts = last_reply([
    "reveal Georgiana 1",
    "murder Ambrose",
    "print",
    "wedding Digby Judith",
    "alibi 2 Judith",
    "facts",
  ])
  expect facts.contains(each([
    "Rosamund is missing (ch. 8)",
    "Georgiana was behind the torn photograph (ch. 9)",
    "Ambrose is dead (ch. 9)",
    "Digby and Judith are married (ch. 10)",
    "Judith was not behind the stolen racehorse (ch. 10)",
  ]))
}

test "a contradiction is refused with the fact that it breaks, and goes through as a twist" {
  var session = Session(1)
  question = session.game.published.unanswered()[0]
  victim = copy session.game.serial.cast.name(question.crime.victim)
  fact = "{victim} was not behind {session.game.serial.label(question)} (ch. 4)"
  expect reply(edit session, "reveal {victim} 1").starts_with("! You have written that {fact}.")
  expect reply(edit session, "print").starts_with("! You haven't written anything")
  expect reply(edit session, "twist reveal {victim} 1").starts_with("Draft: A TWIST!")

  issue = reply(edit session, "print")
  expect issue.contains("You stated in print that {fact}.") and issue.contains("trust 33  -17")
}

test "someone who was carried off can be behind a crime in her absence only by a twist" {
  moves: List<Str> = ["murder Ambrose", "print", "reveal Georgiana 3", "print"]
  expect last_reply(moves + ["reveal Rosamund 4"])
    .starts_with("! You have written that Rosamund was not behind the body in the lake (ch. 10).")
  expect last_reply(moves + ["twist reveal Rosamund 4"]).starts_with("Draft: A TWIST!")
}

test "a printed clue still counts once its case has been reopened" {
  moves: List<Str> = ["clue 1 Digby", "print", "reveal Georgiana 1", "print", "twist reopen 1"]
  issue = last_reply(moves + ["print", "reveal Digby 4", "print"])
  expect issue.contains("The proof: a cuff stained with silver nitrate (ch. 9).")
  expect issue.contains("trust 42  +2 ")
  expect last_reply(moves).contains("Could be: Digby*, Edmund.")
}

test "unmasking a victim for her own disappearance overturns two facts, and gaols her" {
  move = "twist reveal Rosamund 3"
  expect last_words([move])
    == `Draft: A TWIST! Rosamund's innocence of the footprints in the snow was a sham. Rosamund crept home at once, and has been living in the attic. Rosamund Ravenscroft, the nurse, is unmasked! She staged the whole affair of the footprints in the snow. No proof is offered. "Have you any idea what I owe?" she cries. Rosamund is arrested, and sent to gaol.`
  expect last_reply([move, "cast"]).contains("Rosamund Ravenscroft (in gaol)")
  expect trust_after([move, "print"]) == [21, 29, 39, 33]
  expect last_reply([move, "print"]).contains("Circulation 3,146 ")
}
