fn reply(edit session: Session, line: Str) -> Text {
  session.respond(line).lines.map(row => row.trim()).join(" ")
}

test "a contradiction is refused with the fact that it breaks, and goes through as a twist" {
  var session = Session(1)
  question = session.game.published.unanswered()[0]
  victim = copy session.game.serial.cast.name(question.crime.victim)
  fact = "{victim} was not behind {session.game.serial.label(question)} (ch. 4)"
  expect reply(edit session, "reveal {victim} 1").starts_with("! You have written that {fact}.")
  expect reply(edit session, "print").starts_with("! You haven't written anything")
  expect reply(edit session, "twist reveal {victim} 1").starts_with("Draft: A TWIST!")

  issue = reply(edit session, "print")
  expect issue.contains("You stated in print that {fact}.") and issue.contains("trust 33  -17")
}

test "a clue against someone who has been cleared gets a warning while it can still be undone" {
  var session = Session(1)
  victim = copy session.game.serial.cast.name(session.game.published.unanswered()[0].crime.victim)
  expect reply(edit session, "clue 1 {victim}").contains("By a twist: {victim}+.")
}

// Plays seed 1, and returns the reply to the last line.
fn last_reply(lines: [Str]) -> Text {
  var session = Session(1), last = ""
  for line in lines { last = reply(edit session, line) }
  last
}

// With the racehorse of chapter six, this first uses up the four written thefts.
fn after_four_thefts(lines: [Str]) -> Text {
  start: List<Str> = ["theft Ambrose", "theft Edmund", "theft Judith", "print"]
  last_reply(start + lines)
}

test "a witness of one theft can be behind its repeat, and the facts tell the two apart" {
  facts = after_four_thefts(["theft Digby", "reveal Georgiana 7", "print", "facts"])
  expect facts.contains("Georgiana was not behind the stolen racehorse (ch. 6)")
  expect not facts.contains("Georgiana was behind the stolen racehorse")
  expect facts.contains("Georgiana was behind the second stolen racehorse (ch. 10)")
}
