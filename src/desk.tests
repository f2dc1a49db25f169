import ./sheet { unwrapped }

test "the desk tells published clues from drafted ones, and warns of those that need a twist" {
  var game = Game(1), sheet = Sheet()
  question = game.published.unanswered()[2]
  suspect = game.published.suspects(question.crime)[0]
  _ = game.write(:clue(question, suspect))
  _ = game.print()
  _ = game.write(:clue(question, suspect))
  _ = game.write(:clue(question, question.crime.victim))
  show_question(edit sheet, game, question)
  text = unwrapped(sheet)
  expect text.contains("Could be: {game.serial.cast.name(suspect)}*+,")
  expect text.contains("By a twist: {game.serial.cast.name(question.crime.victim)}+.")
}

test "the cast list marks the victim of chapter eight" (seed: u64) {
  var sheet = Sheet()
  show_cast(edit sheet, Game(seed))
  expect sheet.lines.count(line => line.contains("(dead)") or line.contains("(missing)")) == 1
}

test "each circle has one stance on each open question" (seed: u64) {
  game = Game(seed)
  var sheet = Sheet()
  show_readers(edit sheet, game)
  text = unwrapped(sheet)
  for question in game.published.unanswered() {
    expect text.count(game.serial.label(question)) == 4
  }
}

test "seed 1 always starts with the same seven characters" {
  var sheet = Sheet()
  show_cast(edit sheet, Game(1))
  expect sheet.lines[2..] == [
    "  Ambrose Blackwood, the mesmerist, who burns every letter unread",
    "  Digby Marchmont, the astronomer, who keeps a raven",
    "  Edmund Carstairs, the tutor, who is never seen without gloves",
    "  Georgiana Dunmore, the housekeeper, who laughs at funerals",
    "  Judith Nettleship, the poor relation, who faints at the smell of violets",
    "  Montague Pargeter, the sea captain, who is too kind by half",
    "  Rosamund Ravenscroft (missing), the nurse, who walks the moor at night",
    "  9 newcomers may still come.",
  ]
}
