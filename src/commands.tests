test "names and numbers can be written loosely" {
  game = Game(1)
  name = game.serial.cast.name(2)
  revelation = Move.reveal(2, game.published.questions()[..2])
  expect parse(game, "reveal {name} 1 2") == :write(revelation, false)
  expect parse(game, " Twist REVEAL #1, and #2\t{name.first_bytes(1)} ") == :write(revelation, true)
  expect parse(game, "Print") == :act(:print)
}

test "each move reads as the help says, and is of the kind whose pages the help gives" {
  var game = Game(1)
  question = game.published.questions()[0]
  _ = game.write(:reveal(game.published.suspects(question.crime)[0], [question]))
  verb = each(Verb.all)
  operands =
    verb.operands.words().map(word => if word == "NAME" { game.serial.cast.name(0) } else { "1" })
  expect parse(game, "{verb.name} {operands.join(" ")}") is :write(move, false)
    and move.kind() == verb.kind
}

test "each verb opens its own kind of mystery" {
  (verb, kind) = each(
    ("murder", Mystery.murder),
    ("vanish", Mystery.disappearance),
    ("theft", Mystery.theft),
    ("blackmail", Mystery.blackmail),
    ("haunt", Mystery.haunting),
  )
  expect parse(Game(1), "{verb} Digby") is :write(:open(opened, 1, _), false) and opened == kind
}

test "each mistake is named" {
  game = Game(1)
  expect parse(game, each("", "twist", "dance", "print 2", "twist print")) fails :unknown_command
  expect parse(game, "clue 1") fails Mistake.usage(:clue)
  expect parse(game, "arrive Digby") fails Mistake.usage(:arrive)
  expect parse(game, "murder zebedee") fails :unknown_name
  expect parse(game, "reopen {each(0, -1, 4)}") fails :unknown_question(_)
  expect parse(game, "reopen 1") fails :nobody_accused(_)
}
