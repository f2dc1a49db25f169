// Reads what the player types.
import ./cast { Person }
import ./game { Game }
import ./generator
import ./plot { Kind, Move, Mystery, Question }

pub table Verb | kind: Kind | operands: Str | effect: Str {
  murder       | :open      | "NAME"        | "open a question; NAME dies"
  vanish       | :open      | "NAME"        | "open a question; NAME is gone until it's answered"
  theft        | :open      | "NAME"        | "open a question; NAME is robbed"
  blackmail    | :open      | "NAME"        | "open a question; NAME is threatened"
  haunt        | :open      | "NAME"        | "open a question; NAME sees a ghost"
  clue         | :clue      | "N NAME"      | "point question N at NAME"
  alibi        | :alibi     | "N NAME"      | "clear NAME of question N"
  reveal       | :reveal    | "NAME N..."   | "unmask NAME as the answer to these questions"
  reopen       | :reopen    | "N"           | "take back an answer, and ask again (a twist)"
  romance      | :romance   | "NAME NAME"   | "bring two people closer"
  wedding      | :wedding   | "NAME NAME"   | "marry them, best after a long courtship"
  quarrel      | :quarrel   | "NAME NAME"   | "set them at each other's throats"
  arrive       | :arrive    | ""            | "bring a newcomer into the cast"
}

pub fn Verb.usage(self) -> Text { "{@name} {@operands}".trim_end() }

pub table Action | effect: Str {
  print          | "send the draft to press, and end the week"
  undo           | "strike out the draft's last scene"
  desk           | "show the open questions and the draft"
  cast           | "show the characters"
  facts          | "show what only a twist can contradict"
  story          | "show every chapter so far"
  readers        | "show their tastes, and what they remember"
  help           | "show this page"
  quit           | "walk out on the serial"
}

pub type Command = write(move: Move, is_twist: Bool) | act(Action)

pub type Mistake =
  | unknown_command
  | usage(Verb)
  | unknown_name
  | shared_surname(List<Person>)
  | unknown_question(Int)
  | nobody_accused(Question)

pub fn parse(game: Game, line: Str) -> Command {
  plain = line.lower_ascii().replace(",", " ").replace("#", " ")
  words = plain.words().list()
  if words is [word] and Action.from_name(word) is some(action) { return :act(action) }
  if words is ["twist", ..] { return :write(parse_move(game, words[1..]), true) }
  :write(parse_move(game, words), false)
}

fn parse_move(game: Game, words: [Str]) -> Move {
  first = words.first() else fail Mistake.unknown_command
  verb = Verb.from_name(first) else fail Mistake.unknown_command
  build_move(game, verb, parse_operands(game, words[1..]))
}

data Operands { people: List<Person> = [], questions: List<Question> = [] }

// Names and numbers can't be mistaken for each other, so they may come in any order.
fn parse_operands(game: Game, words: [Str]) -> Operands {
  var operands = Operands {}, at = 0
  while words.get(at) is some(word) {
    at += 1
    if word.to_int() is some(number) {
      operands.questions.push(find_question(game, number))
    } else if word != "and" {
      person = parse_person(game, word)
      operands.people.push(person)
      if words.get(at) is some(next) and game.names().is_full_name(word, next, person) { at += 1 }
    }
  }

  operands
}

fn find_question(game: Game, number: Int) -> Question {
  game.manuscript().questions().first_where(question => question.number == number)
    else fail Mistake.unknown_question(number)
}

// This checks `Names.find`, so neither may be written in terms of the other.
spec fn answers_to(game: Game, person: Person, word: Str) -> Bool {
  person < game.manuscript().headcount
    and word.size > 0
    and (game.surname_of(person).lower_ascii() == word.lower_ascii()
      or game.serial.cast.characters[person].name.lower_ascii().starts_with(word.lower_ascii()))
}

fn parse_person(game: Game, word: Str) -> Person {
  // A word means the one person who answers to it, and never chooses between two.
  claim if succeeds {
    every person: Person { answers_to(game, person, word) == (person == result) }
  }

  // It's refused only if nobody answers to it, or several do.
  claim (fails Mistake.unknown_name) == every person: Person { not answers_to(game, person, word) }
  claim succeeds or fails Mistake.unknown_name or fails Mistake.shared_surname(_)
  claim if fails Mistake.shared_surname(namesakes) {
    namesakes.size >= 2
      and (every at in 1..namesakes.size { namesakes[at - 1] < namesakes[at] })
      and every person: Person { namesakes.has(person) == answers_to(game, person, word) }
  }

  people = game.names().find(word, game.manuscript().headcount)
  match people[..] {
    [] => fail Mistake.unknown_name
    [person] => person
    else => fail Mistake.shared_surname(people)
  }
}

fn build_move(game: Game, verb: Verb, take operands: Operands) -> Move {
  Operands { people, questions } = take operands
  match (verb, people[..], questions[..]) {
    (:murder, [victim], []) => mystery(game, :murder, victim)
    (:vanish, [victim], []) => mystery(game, :disappearance, victim)
    (:theft, [victim], []) => mystery(game, :theft, victim)
    (:blackmail, [victim], []) => mystery(game, :blackmail, victim)
    (:haunt, [victim], []) => mystery(game, :haunting, victim)
    (:clue, [suspect], [question]) => :clue(question, suspect)
    (:alibi, [suspect], [question]) => :alibi(question, suspect)
    (:reveal, [culprit], _) => :reveal(culprit, questions)
    (:reopen, [], [question]) => :reopen(
      question.crime,
      game.manuscript().culprit(question.crime) else fail Mistake.nobody_accused(question),
    )
    (:romance, [one, other], []) => :romance(one, other)
    (:wedding, [one, other], []) => :wedding(one, other)
    (:quarrel, [one, other], []) => :quarrel(one, other)
    (:arrive, [], []) => :arrive
    else => fail Mistake.usage(verb)
  }
}

fn mystery(game: Game, kind: Mystery, victim: Person) -> Move {
  generator.mystery(game.manuscript(), game.seed, kind, victim)
}
