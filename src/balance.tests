// Whole careers, played by writers with simple policies. Good writing has to pay, and lazy writing
// mustn't.
import random
import ./canon { Canon }
import ./cast { Person, full_cast_size }
import ./game { Game }
import ./generator
import ./plot { Move, Mystery, Question }
import ./readers { credit }
import ./session { Session }

pub type Writer =
  | planner    // plants clues, and answers several questions at once
  | plodder    // plants clues, and answers one question at a time
  | hoarder    // only opens mysteries
  | bluffer    // answers without planting clues
  | socialite  // only writes romances and quarrels
  | twister    // always pins the crime on its victim

fn career(writer: Writer, seed: u64) -> Game {
  var game = Game(seed), rng = random.new(seed)
  while game.ending() is none {
    fill_chapter(writer, edit game, edit rng)
    _ = game.print()
  }

  game
}

pub fn fill_chapter(writer: Writer, edit game: Game, edit rng: random.Rng) {
  while game.pages_left() > 0 {
    move = next_move(writer, game, edit rng)
    is_twist = game.manuscript().facts.any(published => move.contradicts(published.fact))
    _ = game.write(move, is_twist)
  }
}

fn next_move(writer: Writer, game: Game, edit rng: random.Rng) -> Move {
  canon = game.manuscript()
  present = canon.people().filter(person => canon.is_present(person))
  if present.size < 4 and canon.headcount < full_cast_size { return :arrive }

  // A question with no suspect left is lost to a writer who won't twist.
  open = canon.unanswered()
    .filter(question => writer is :twister or not canon.suspects(question.crime).is_empty())
  pair = rng.sample(present, 2)
  kind = [Mystery.theft, Mystery.blackmail, Mystery.haunting][rng.below(3)]
  mystery = generator.mystery(canon, game.seed, kind, pair[0])
  filler: Move = if canon.scenes.size % 2 == 0 {
    :romance(pair[0], pair[1])
  } else {
    :quarrel(pair[0], pair[1])
  }

  weeks_left = game.editor.last_chapter - canon.chapter
  can_reveal = game.pages_left() >= 2
  if writer is :socialite { return filler }
  if writer is :hoarder { return mystery }
  oldest = open.first() else return if weeks_left >= 2 { mystery } else { filler }

  culprit = if writer is :twister { oldest.crime.victim } else { best_villain(canon, oldest) }
  if writer is :bluffer {
    return if can_reveal { :reveal(culprit, [oldest]) } else { mystery }
  }

  // Only the planner ties questions together.
  bundle = open.filter(
    question => question == oldest
      or (writer is :planner and canon.suspects(question.crime).has(culprit))
  )
  ready = bundle.filter(question => credit(canon, question, culprit, canon.chapter) > 0)
  is_due = canon.chapter - oldest.opened_in >= 3 or weeks_left < open.size
  if can_reveal and is_due and ready.has(oldest) { return :reveal(culprit, ready) }
  if weeks_left == 0 { return filler }

  for wanted in 1..=2 {
    if bundle.first_where(question => credit(canon, question, culprit, canon.chapter + 1) < wanted)
        is some(question) {
      return :clue(question, culprit)
    }

    if open.size < 3 and weeks_left > open.size + 1 { return mystery }
  }

  filler
}

// Returns the suspect who could be behind the most open questions.
fn best_villain(canon: Canon, question: Question) -> Person {
  canon.suspects(question.crime).max_by(person => {
    canon.unanswered().count(other => canon.suspects(other.crime).has(person))
      + credit(canon, question, person, canon.chapter + 1)
  }) else panic("these writers pass over a question with no suspect")
}

fn twenty_careers(writer: Writer) -> List<Game> {
  var games = List<Game>()
  for seed in 0..20 { games.push(career(writer, u64(seed))) }
  games
}

test "fair play usually pays the rent, and tying questions together pays better" {
  planned = twenty_careers(:planner)
  plodded = twenty_careers(:plodder)
  expect planned.all(game => not game.published.scenes.any(scene => scene.is_twist()))
  expect planned.count(game => game.ending() == :completed) >= 16
  expect plodded.count(game => game.ending() == :completed) >= 10
  expect planned.sum(game => game.purse.shillings) > 2 * plodded.sum(game => game.purse.shillings)
}

test "one cheap trick nearly always ends in eviction" {
  games = twenty_careers(each(Writer.hoarder, Writer.bluffer, Writer.socialite, Writer.twister))
  expect games.count(game => game.ending() == :evicted) >= 18
}

// Plays a career that types the same lines every week, with the newest question for each `N`.
fn routine_career(lines: [Str], seed: u64) -> Game {
  var session = Session(seed)
  while session.ending() is none {
    for line in lines {
      canon = session.game.manuscript()
      names = canon.people()
        .filter(person => canon.is_present(person))
        .map(person => session.game.serial.cast.name(person))
      typed = line
        .replace("N", "{canon.questions().size}")
        .replace("<one>", names[0])
        .replace("<other>", names[1])
      _ = session.respond(typed)
    }

    _ = session.respond("print")
  }

  session.game
}

const diversions: List<Text> = [
  "romance <one> <other>",
  "quarrel <one> <other>",
  "clue N <other>",
  "arrive",
]

test "a mystery every week and no answer nearly always ends in debt, whatever fills the other pages" {
  mystery = each("theft <one>", "blackmail <one>", "haunt <one>")
  second = each(0..diversions.size)
  third = each(second..diversions.size)
  games = List.filled_by(
    20,
    seed => routine_career([mystery, diversions[second], diversions[third]], u64(seed)),
  )
  expect games.count(game => game.purse.shillings < 0) >= 18
}
