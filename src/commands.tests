import random

test "names and numbers can be written loosely" {
  game = Game(1)
  name = game.serial.cast.name(2)
  revelation = Move.reveal(2, game.published.questions()[..2])
  expect parse(game, "reveal {name} 1 2") == :write(revelation, false)
  expect parse(game, " Twist REVEAL #1, and #2\t{name.first_bytes(1)} ") == :write(revelation, true)
  expect parse(game, "Print") == :act(:print)
}

test "each move reads as the help says, and is of the kind whose pages the help gives" {
  var game = Game(1)
  question = game.published.questions()[0]
  _ = game.write(:reveal(game.published.suspects(question.crime)[0], [question]))
  verb = each(Verb.all)
  operands =
    verb.operands.words().map(word => if word == "NAME" { game.serial.cast.name(0) } else { "1" })
  expect parse(game, "{verb.name} {operands.join(" ")}") is :write(move, false)
    and move.kind() == verb.kind
}

test "each verb opens its own kind of mystery" {
  (verb, kind) = each(
    ("murder", Mystery.murder),
    ("vanish", Mystery.disappearance),
    ("theft", Mystery.theft),
    ("blackmail", Mystery.blackmail),
    ("haunt", Mystery.haunting),
  )
  expect parse(Game(1), "{verb} Digby") is :write(:open(opened, 1, _), false) and opened == kind
}

test "each mistake is named" {
  game = Game(1)
  expect parse(game, each("", "twist", "dance", "print 2", "twist print")) fails :unknown_command
  expect parse(game, "clue 1") fails Mistake.usage(:clue)
  expect parse(game, "arrive Digby") fails Mistake.usage(:arrive)
  expect parse(game, "murder zebedee") fails :unknown_name
  expect parse(game, "reopen {each(0, -1, 4)}") fails :unknown_question(_)
  expect parse(game, "reopen 1") fails :nobody_accused(_)
}

// Returns a game with some newcomers and some married names, the last of them still in the draft.
fn game_of_weddings(seed: u64, edit rng: random.Rng) -> Game {
  var game = Game(seed)
  for week in 0..rng.below(5) {
    if week > 0 { _ = game.print() }
    _ = game.write(:arrive)
    couple = rng.sample(game.manuscript().people(), 2)
    wedding = Move.wedding(couple[0], couple[1])
    is_twist = game.manuscript().facts.any(published => wedding.contradicts(published.fact))
    _ = game.write(wedding, is_twist)
  }

  game
}

test "in every move, a full name means the same one person as the first name" (seed: u64) {
  var rng = random.new(seed)
  game = game_of_weddings(seed, edit rng)
  canon = game.manuscript()
  for verb in Verb.all.filter(verb => verb.operands.contains("NAME")) {
    var plain = "{verb.name}", full = "{verb.name}", shortened = "{verb.name}"
    for operand in verb.operands.words() {
      if operand == "NAME" {
        person = Person(rng.below(canon.headcount))
        name = game.serial.cast.name(person)
        plain += " {name}"
        full += " {game.names().full_name(person)}"
        shortened += " {name.first_bytes(rng.between(1, name.size))} {game.names().surnames[person]}"
      } else {
        plain += " 1"
        full += " 1"
        shortened += " 1"
      }
    }

    expect parse(game, full) == parse(game, plain)
    expect parse(game, "twist {shortened}") == parse(game, "twist {plain}")
  }
}

type Reading = command(Command) | mistake(Mistake)

fn reading(game: Game, line: Str) -> Reading {
  Reading.command(parse(game, line)) catch mistake { Reading.mistake(mistake) }
}

test "any other two names are read one by one, as if `and` stood between them" (seed: u64) {
  var rng = random.new(seed)
  game = game_of_weddings(seed, edit rng)
  canon = game.manuscript()
  full_names = canon.people().map(person => game.names().full_name(person))
  characters = game.serial.cast.characters[..canon.headcount + 1]
  words = characters.map(character => character.name)
    + characters.map(character => character.birth_surname)
  for first in words {
    for second in words.filter(word => not full_names.has("{first} {word}")) {
      expect reading(game, "romance {first} {second}")
        == reading(game, "romance {first} and {second}")
    }
  }
}

test "a surname is part of a name only if it directly follows the first name" {
  game = Game(1)
  expect parse(game, "clue Ambrose 1 Blackwood") fails Mistake.usage(:clue)
  names = each("Ambrose and Blackwood", "Blackwood Ambrose", "Ambrose Blackwood Blackwood")
  expect parse(game, "haunt {names}") fails Mistake.usage(:haunt)
}
