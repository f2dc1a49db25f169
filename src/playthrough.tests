// Types random commands, and compares the game with a plain model of what has been established.
import random
import ./playthrough_model { Model, Person, Step, Verb, full_cast_size }
import ./session { Session }
import ./sheet { Sheet, as_printed, single_spaced, unwrapped }

const mysteries: List<Verb> = [:murder, :vanish, :theft, :blackmail, :haunt]

fn random_step(edit rng: random.Rng, model: Model) -> Step {
  // Each is a verb, and how many people and questions it names.
  shapes: List<(Verb, Size, Size)> = [
    (mysteries[rng.below(5)], 1, 0),
    (:clue, 1, 1),
    (:alibi, 1, 1),
    (:reveal, 1, 1),
    (:reveal, 1, 2),
    (:reopen, 0, 1),
    (:romance, 2, 0),
    (:quarrel, 2, 0),
    (:wedding, 2, 0),
    (:arrive, 0, 0),
  ]
  (verb, people, questions) = shapes[rng.below(shapes.size)]
  with_next_newcomer = min(model.headcount + 1, full_cast_size)
  Step {
    verb,
    people: rng.sample(List.filled_by(with_next_newcomer, at => Int(at)), people),
    questions: rng.sample(List.filled_by(model.crimes.size, at => at + 1), questions),
  }
}

fn backstory_model(session: Session) -> Model {
  var model = Model {
    surnames: session.game.serial.cast.characters.map(character => character.birth_surname),
  }

  for scene in session.game.published.scenes {
    if scene.move is :open(mystery, victim, witnesses) {
      model.apply(
        Step { verb: mysteries[Int(mystery)], people: [victim] },
        witnesses.map(person => Int(person)),
      )
    }
  }

  model
}

// A game that's checked against its model at every move.
type Career {
  session: Session,
  model: Model,
  rng: random.Rng,
  story: Text = "",  // As it was when it was last read.
}

// Starts a career, and calls `play_week`, which has to print a chapter, until the run is over.
fn each_week(seed: u64, play_week: fn(edit Career)) {
  session = Session(seed)
  var career = Career { model: backstory_model(session), session, rng: random.new(seed) }
  while not career.is_over() {
    career.expect_printed_chapters_stay()
    play_week(edit career)
  }
}

fn Career.is_over(self) -> Bool { @session.ending() is not none }

fn Career.respond(edit self, line: Str) -> Sheet { @session.respond(line) }

fn Career.print(edit self) -> Sheet {
  @expect_printed_chapters_stay()  // A draft mustn't change them either.
  @respond("print")
}

fn Career.expect_printed_chapters_stay(edit self) {
  story = copy as_printed(@respond("story")).cut_text("\n\n[Chapter").0
  expect story.starts_with(@story)
  @story = story
}

fn Career.fill_draft(edit self) {
  while @session.game.pages_left() > 0 { @try_random_move() }
}

fn Career.try_random_move(edit self) {
  step = random_step(edit @rng, @model)
  is_twist = @rng.below(2) == 0
  @try_move(step, is_twist)
}

fn Career.try_with_twist_if_needed(edit self, step: Step) {
  @try_move(step, is_twist: @model.needs_twist(step))
}

fn Career.try_move(edit self, step: Step, is_twist: Bool) {
  operands = step.people.map(person => @session.game.serial.cast.characters[person].name)
    + step.questions.map(number => "{number}")
  is_allowed = step.verb.pages <= @session.game.pages_left()
    and @model.makes_sense(step)
    and is_twist == @model.needs_twist(step)
  reply = @respond("{if is_twist { "twist" } else { "" }} {step.verb.name} {operands.join(" ")}")
  expect reply.lines[0].starts_with(if is_allowed { "  Draft: " } else { "  ! " })
  if not is_allowed { return }

  // The game chooses the witnesses, so the model has to be told who they are.
  witnesses: List<Person> = if @session.game.draft().last()?.move is some(:open(_, _, chosen)) {
    chosen.map(person => Int(person))
  } else {
    []
  }

  answerable = @model.open.filter(number => not @model.suspects(number).is_empty())
  @model.apply(step, witnesses)
  stranded =
    answerable.filter(number => @model.open.has(number) and @model.suspects(number).is_empty())
  expect reply.lines.filter(line => line.contains("Nobody is left"))
    == stranded.map(number => "  Nobody is left to answer for #{number}.")

  canon = @session.game.manuscript()
  expect canon.facts.size == @model.facts.size
  for question in canon.unanswered() {
    expect canon.suspects(question.crime).map(person => Int(person))
      == @model.suspects(question.number)
  }
}

test "moves are refused, the story grows and the ending reads as the model says" (seed: u64) {
  each_week(seed, (edit career) => {
    before_draft = copy career.model
    for _ in 0..5 { career.try_random_move() }
    for _ in 0..4 { _ = career.respond("undo") }
    career.model = before_draft

    career.fill_draft()
    lines = career.print().lines
    expect lines.all(line => line.size <= 80 and not line.contains("<"))

    heading = lines.find_where(line => line.contains("Never answered"))
    expect (heading is not none) == career.is_over()
    if heading is some(at) {
      expect lines[at..].filter_map(line => (try line.strip_prefix("  #")).cut(' ').0.to_int())
        == career.model.open
    }
  })
}

test "the issue and the story give every scene of a chapter, in the words of its draft" (
  seed: u64,
) {
  each_week(seed, (edit career) => {
    career.fill_draft()
    chapter = career.session.game.published.chapter
    desk = single_spaced(career.respond("desk"))
    draft = desk.cut_text(" [Chapter").0.split_text(" Draft: ").list()[1..].join(" ")

    expect single_spaced(career.print()).contains("= {draft} -- Letters")
    if not career.is_over() {
      expect single_spaced(career.respond("story")).contains(" {chapter}. {draft} [Chapter")
    }
  })
}

// Returns what `facts` both says and denies, going only by the printed words.
fn Career.printed_contradictions(edit self) -> List<Text> {
  statements = @respond("facts").lines.map(line => "{line.cut_text(" (ch.").0}")
  statements.filter(statement => {
    statement.contains(" was behind ")
      and statements.has(statement.replace(" was behind ", " was not behind "))
  })
}

test "when cases repeat, the printed facts agree and the printed chapters stay" (seed: u64) {
  verb = mysteries[Int(seed % 5)]
  each_week(seed, (edit career) => {
    // Random moves seldom open five mysteries of a kind, so two chapters do nothing else.
    while career.session.game.published.chapter <= 10 and career.session.game.pages_left() > 0 {
      victim = career.rng.below(7)
      career.try_with_twist_if_needed(Step { verb, people: [victim] })
    }

    career.fill_draft()
    expect career.printed_contradictions() == []
    _ = career.print()
  })
}

// Most of these careers end in eviction, so test/run.sh plays one to its last chapter.
test "the run changes only as the printed memos say" (seed: u64) {
  var chapter = 9, last_chapter = 20
  each_week(seed, (edit career) => {
    career.fill_draft()
    place = if chapter == last_chapter { ", THE LAST" } else { " of {last_chapter}" }
    expect career.respond("").lines.has("[Chapter {chapter}{place}: full, so `print` or `undo`]")

    issue = unwrapped(career.print())
    expect issue.contains("concludes with chapter {chapter}.") == (chapter == last_chapter)
    if issue.cut_text("You now end at chapter ").1 is some(rest) {
      last_chapter = rest.cut(',').0.to_int() else panic("the memo names no chapter")
    }

    chapter += 1
  })
}

test "an issue says what the open questions cost, just when the model has more than four" (
  seed: u64,
) {
  each_week(seed, (edit career) => {
    career.fill_draft()
    lines = career.print().lines
    last_row = lines.find_where(line => line.starts_with("  Gossips ")) else panic("no such row")
    open = career.model.open.size
    expect lines[last_row + 1]
      == if open > 4 {
        "  {open} questions are open, which costs every circle {3 * (open - 4)} trust."
      } else {
        ""
      }
  })
}

test "nobody is shown anywhere before they arrive" (seed: u64) {
  var shown = unwrapped(Session(seed).welcome())
  each_week(seed, (edit career) => {
    career.fill_draft()
    for line in ["cast", "facts", "haunt zebedee"] { shown += unwrapped(career.respond(line)) }
    shown += unwrapped(career.print())

    for stranger in career.session.game.serial.cast.characters[career.model.headcount..] {
      expect not shown.contains(stranger.name) and not shown.contains(stranger.birth_surname)
    }
  })
}

fn Career.expect_surnames(edit self) {
  characters = copy @session.game.serial.cast.characters
  people = @model.people()
  cast = single_spaced(@respond("cast"))
  for person in people {
    expect cast.contains("{characters[person].name} {@model.surnames[person]}")
  }

  for surname in characters.map(character => character.birth_surname) {
    names = people
      .filter(person => @model.surnames[person] == surname)
      .map(person => characters[person].name)

    // Nobody can quarrel with themselves, so this shows who was meant and writes nothing.
    reply = single_spaced(@respond("quarrel {surname} {names.join(" ")}"))
    expect reply.starts_with(match names.size {
      0 => "! Who? "
      1 => "! That takes two different people."
      else => "! Which {surname}? {names[..names.size - 1].join(", ")} or {names[names.size - 1]}."
    })
  }
}

test "through many weddings, surnames are as the model says and the printed chapters stay" (
  seed: u64,
) {
  each_week(seed, (edit career) => {
    // Each chapter starts with a wedding that's undone, and then one that's kept.
    for is_kept in [false, true] {
      unwed = copy career.model
      people = career.rng.sample(unwed.people(), 2)
      career.try_with_twist_if_needed(Step { verb: :wedding, people })
      if not is_kept {
        _ = career.respond("undo")
        career.model = unwed
      }

      career.expect_surnames()
    }

    career.fill_draft()
    _ = career.print()
  })
}

test "any line gets a reply" (line: Text) {
  var session = Session(1)
  expect not session.respond(line).lines.is_empty()
}
