// Types random commands, and compares the game with a plain model of what has been established.
import random
import ./session { Session }
import ./sheet { Sheet, as_printed, single_spaced, unwrapped }

// Crimes go by the number of the first question about them, and facts are words such as "dead (3)".
data Model {
  crimes: List<Int> = [],  // One for each question.
  open: List<Int> = [],
  facts: List<Text> = [],
  // How many there were when each person came.
  questions_before: List<Int> = [0, 0, 0, 0, 0, 0, 0],
  surnames: List<Text>,
}

data Step { verb: Text, people: List<Int>, numbers: List<Int> }

const mysteries: List<Text> = ["murder", "vanish", "theft", "blackmail", "haunt"]

fn Model.ask(edit self, crime: Int) {
  @crimes.push(crime)
  @open.push(@crimes.size)
}

// Returns the facts that would clear someone of a question's crime, if they stood.
fn Model.alibis(self, person: Int, number: Int) -> List<Text> {
  crime = @crimes[number - 1]
  var alibis: List<Text> = ["innocent ({person}) #{crime}."]
  if crime <= @questions_before[person] { alibis.push("far away ({person})") }
  alibis
}

fn Model.contradicted(self, step: Step) -> List<Text> {
  var starts = List<Text>()
  for person in step.people {
    if step.verb != "clue" and step.verb != "alibi" {
      starts += ["dead ({person})", "missing ({person})", "in gaol ({person})"]
    }

    if step.verb == "reveal" {
      starts += step.numbers.flat_map(number => @alibis(person, number))
    }
  }

  if step.verb == "reopen" { starts.push("guilty #{@crimes[step.numbers[0] - 1]}.") }
  @facts.filter(fact => {
    starts.any(start => fact.starts_with(start))
      or (step.verb == "wedding" and step.people.any(person => is_marriage_of(fact, person)))
  })
}

fn is_marriage_of(fact: Str, person: Int) -> Bool {
  fact.starts_with("married") and fact.contains("({person})")
}

fn Model.apply(edit self, step: Step, witnesses: [Int]) {
  overturned = @contradicted(step)
  @facts.retain(fact => not overturned.has(fact))
  if mysteries.has(step.verb) {
    victim = step.people[0]
    crime = @crimes.size + 1
    @ask(crime)
    @facts += (witnesses + [victim]).map(person => "innocent ({person}) #{crime}.")
    if step.verb == "vanish" { @facts.push("missing ({victim}) #{crime}.") }
    if step.verb == "murder" {
      @facts.retain(fact => not is_marriage_of(fact, victim))
      @facts.push("dead ({victim})")
    }
  }

  if step.verb == "wedding" {
    @facts.push("married ({step.people[0]}) ({step.people[1]})")
    @surnames[step.people[0]] = @surnames[step.people[1]]
  }

  if step.verb == "reveal" {
    @facts.push("in gaol ({step.people[0]}) after #{@crimes.size}.")
  }

  if step.verb == "arrive" {
    @facts.push("far away ({@questions_before.size})")
    @questions_before.push(@crimes.size)
  }

  for number in step.numbers {
    crime = @crimes[number - 1]
    if step.verb == "alibi" { @facts.push("innocent ({step.people[0]}) #{crime}.") }
    if step.verb == "reopen" {
      accused = overturned[0].trim_prefix("guilty #{crime}. ")
      @facts.push("innocent {accused} #{crime}.")
      @free_if_unaccused(accused)
      @ask(crime)
    }

    if step.verb == "reveal" {
      @open.retain(other => other != number)
      for person in 0..@questions_before.size {
        if not @facts.has("missing ({person}) #{crime}.") { continue }
        for later in @crimes.filter(other => other > crime) {
          @facts.push_unique("innocent ({person}) #{later}.")
        }
      }

      @facts.retain(fact => not (fact.starts_with("missing") and fact.ends_with("#{crime}.")))
      @facts.push("guilty #{crime}. ({step.people[0]})")
    }
  }
}

fn Model.free_if_unaccused(edit self, person: Str) {
  if @facts.any(fact => fact.starts_with("guilty") and fact.ends_with(person)) { return }
  for number in 1..=@crimes.size {
    at = @facts.find("in gaol {person} after #{number}.") else continue
    _ = @facts.remove(at)
    for later in @crimes.filter(crime => crime > number) {
      @facts.push_unique("innocent {person} #{later}.")
    }
  }
}

// Returns those who could confess to an open question without a twist.
fn Model.suspects(self, number: Int) -> List<Int> {
  List
    .filled_by(@questions_before.size, at => Int(at))
    .filter(
      person => @contradicted(Step { verb: "reveal", people: [person], numbers: [number] })
        .is_empty()
    )
}

fn Model.makes_sense(self, step: Step) -> Bool {
  if step.verb == "reopen" { return not @contradicted(step).is_empty() }
  if step.verb == "arrive" { return @questions_before.size < 16 }
  if step.people.any(person => person >= @questions_before.size) { return false }
  step.numbers.all(number => {
    @open.has(number)
      and not (step.verb == "alibi"
        and @alibis(step.people[0], number).any(fact => @facts.has(fact)))
  })
}

fn random_step(edit rng: random.Rng, model: Model) -> Step {
  shapes: List<(Text, Size, Size)> = [
    (mysteries[rng.below(5)], 1, 0),
    ("clue", 1, 1),
    ("alibi", 1, 1),
    ("reveal", 1, 1),
    ("reveal", 1, 2),
    ("reopen", 0, 1),
    ("romance", 2, 0),
    ("quarrel", 2, 0),
    ("wedding", 2, 0),
    ("arrive", 0, 0),
  ]
  (verb, people, numbers) = shapes[rng.below(shapes.size)]
  with_next_newcomer = min(model.questions_before.size + 1, 16)
  Step {
    verb,
    people: rng.sample(List.filled_by(with_next_newcomer, at => Int(at)), people),
    numbers: rng.sample(List.filled_by(model.crimes.size, at => at + 1), numbers),
  }
}

fn backstory_model(session: Session) -> Model {
  var model = Model {
    surnames: session.game.serial.cast.characters.map(character => character.birth_surname),
  }

  for scene in session.game.published.scenes {
    if scene.move is :open(mystery, victim, witnesses) {
      model.apply(
        Step { verb: mysteries[Int(mystery)], people: [victim], numbers: [] },
        witnesses.map(person => Int(person)),
      )
    }
  }

  model
}

// A game that's checked against its model at every move.
type Career {
  session: Session,
  model: Model,
  rng: random.Rng,
  story: Text = "",  // As it was when it was last read.
}

// Starts a career, and calls `play_week`, which has to print a chapter, until the run is over.
fn each_week(seed: u64, play_week: fn(edit Career)) {
  session = Session(seed)
  var career = Career { model: backstory_model(session), session, rng: random.new(seed) }
  while not career.is_over() {
    career.expect_printed_chapters_stay()
    play_week(edit career)
  }
}

fn Career.is_over(self) -> Bool { @session.ending() is not none }

fn Career.respond(edit self, line: Str) -> Sheet { @session.respond(line) }

fn Career.print(edit self) -> Sheet {
  @expect_printed_chapters_stay()  // A draft mustn't change them either.
  @respond("print")
}

fn Career.expect_printed_chapters_stay(edit self) {
  story = copy as_printed(@respond("story")).cut_text("\n\n[Chapter").0
  expect story.starts_with(@story)
  @story = story
}

fn Career.fill_draft(edit self) {
  while @session.game.pages_left() > 0 { @try_random_move() }
}

fn Career.try_random_move(edit self) {
  step = random_step(edit @rng, @model)
  is_twist = @rng.below(2) == 0
  @try_move(step, is_twist)
}

fn Career.try_with_twist_if_needed(edit self, step: Step) {
  @try_move(step, is_twist: not @model.contradicted(step).is_empty())
}

fn Career.try_move(edit self, step: Step, is_twist: Bool) {
  operands = step.people.map(person => @session.game.serial.cast.characters[person].name)
    + step.numbers.map(number => "{number}")
  pages = if step.verb == "reveal" or step.verb == "wedding" { 2 } else { 1 }
  is_allowed = pages <= @session.game.pages_left()
    and @model.makes_sense(step)
    and is_twist != @model.contradicted(step).is_empty()
  reply = @respond("{if is_twist { "twist" } else { "" }} {step.verb} {operands.join(" ")}")
  expect reply.lines[0].starts_with(if is_allowed { "  Draft: " } else { "  ! " })
  if not is_allowed { return }

  // The game chooses the witnesses, so the model has to be told who they are.
  witnesses: List<Int> = if @session.game.draft().last()?.move is some(:open(_, _, chosen)) {
    chosen.map(person => Int(person))
  } else {
    []
  }

  answerable = @model.open.filter(number => not @model.suspects(number).is_empty())
  @model.apply(step, witnesses)
  stranded =
    answerable.filter(number => @model.open.has(number) and @model.suspects(number).is_empty())
  expect reply.lines.filter(line => line.contains("Nobody is left"))
    == stranded.map(number => "  Nobody is left to answer for #{number}.")

  canon = @session.game.manuscript()
  expect canon.facts.size == @model.facts.size
  for question in canon.unanswered() {
    expect canon.suspects(question.crime).map(person => Int(person))
      == @model.suspects(question.number)
  }
}

test "moves are refused, the story grows and the ending reads as the model says" (seed: u64) {
  each_week(seed, (edit career) => {
    before_draft = copy career.model
    for _ in 0..5 { career.try_random_move() }
    for _ in 0..4 { _ = career.respond("undo") }
    career.model = before_draft

    career.fill_draft()
    lines = career.print().lines
    expect lines.all(line => line.size <= 80 and not line.contains("<"))

    heading = lines.find_where(line => line.contains("Never answered"))
    expect (heading is not none) == career.is_over()
    if heading is some(at) {
      expect lines[at..].filter_map(line => (try line.strip_prefix("  #")).cut(' ').0.to_int())
        == career.model.open
    }
  })
}

test "the issue and the story give every scene of a chapter, in the words of its draft" (
  seed: u64,
) {
  each_week(seed, (edit career) => {
    career.fill_draft()
    chapter = career.session.game.published.chapter
    desk = single_spaced(career.respond("desk"))
    draft = desk.cut_text(" [Chapter").0.split_text(" Draft: ").list()[1..].join(" ")

    expect single_spaced(career.print()).contains("= {draft} -- Letters")
    if not career.is_over() {
      expect single_spaced(career.respond("story")).contains(" {chapter}. {draft} [Chapter")
    }
  })
}

// Returns what `facts` both says and denies, going only by the printed words.
fn Career.printed_contradictions(edit self) -> List<Text> {
  statements = @respond("facts").lines.map(line => "{line.cut_text(" (ch.").0}")
  statements.filter(statement => {
    statement.contains(" was behind ")
      and statements.has(statement.replace(" was behind ", " was not behind "))
  })
}

test "when cases repeat, the printed facts agree and the printed chapters stay" (seed: u64) {
  verb = mysteries[Int(seed % 5)]
  each_week(seed, (edit career) => {
    // Random moves seldom open five mysteries of a kind, so two chapters do nothing else.
    while career.session.game.published.chapter <= 10 and career.session.game.pages_left() > 0 {
      victim = career.rng.below(7)
      career.try_with_twist_if_needed(Step { verb, people: [victim], numbers: [] })
    }

    career.fill_draft()
    expect career.printed_contradictions() == []
    _ = career.print()
  })
}

// Most of these careers end in eviction, so test/run.sh plays one to its last chapter.
test "the run changes only as the printed memos say" (seed: u64) {
  var chapter = 9, last_chapter = 20
  each_week(seed, (edit career) => {
    career.fill_draft()
    place = if chapter == last_chapter { ", THE LAST" } else { " of {last_chapter}" }
    expect career.respond("").lines.has("[Chapter {chapter}{place}: full, so `print` or `undo`]")

    issue = unwrapped(career.print())
    expect issue.contains("concludes with chapter {chapter}.") == (chapter == last_chapter)
    if issue.cut_text("You now end at chapter ").1 is some(rest) {
      last_chapter = rest.cut(',').0.to_int() else panic("the memo names no chapter")
    }

    chapter += 1
  })
}

test "an issue says what the open questions cost, just when the model has more than four" (
  seed: u64,
) {
  each_week(seed, (edit career) => {
    career.fill_draft()
    lines = career.print().lines
    last_row = lines.find_where(line => line.starts_with("  Gossips ")) else panic("no such row")
    open = career.model.open.size
    expect lines[last_row + 1]
      == if open > 4 {
        "  {open} questions are open, which costs every circle {3 * (open - 4)} trust."
      } else {
        ""
      }
  })
}

test "nobody is shown anywhere before they arrive" (seed: u64) {
  var shown = unwrapped(Session(seed).welcome())
  each_week(seed, (edit career) => {
    career.fill_draft()
    for line in ["cast", "facts", "haunt zebedee"] { shown += unwrapped(career.respond(line)) }
    shown += unwrapped(career.print())

    for stranger in career.session.game.serial.cast.characters[career.model.questions_before.size..] {
      expect not shown.contains(stranger.name) and not shown.contains(stranger.birth_surname)
    }
  })
}

fn Career.expect_surnames(edit self) {
  characters = copy @session.game.serial.cast.characters
  people = List.filled_by(@model.questions_before.size, at => Int(at))
  cast = single_spaced(@respond("cast"))
  for person in people {
    expect cast.contains("{characters[person].name} {@model.surnames[person]}")
  }

  for surname in characters.map(character => character.birth_surname) {
    names = people
      .filter(person => @model.surnames[person] == surname)
      .map(person => characters[person].name)

    // Nobody can quarrel with themselves, so this shows who was meant and writes nothing.
    reply = single_spaced(@respond("quarrel {surname} {names.join(" ")}"))
    expect reply.starts_with(match names.size {
      0 => "! Who? "
      1 => "! That takes two different people."
      else => "! Which {surname}? {names[..names.size - 1].join(", ")} or {names[names.size - 1]}."
    })
  }
}

test "through many weddings, surnames are as the model says and the printed chapters stay" (
  seed: u64,
) {
  each_week(seed, (edit career) => {
    // Each chapter starts with a wedding that's undone, and then one that's kept.
    for is_kept in [false, true] {
      unwed = copy career.model
      people = career.rng.sample(List.filled_by(unwed.questions_before.size, at => Int(at)), 2)
      career.try_with_twist_if_needed(Step { verb: "wedding", people, numbers: [] })
      if not is_kept {
        _ = career.respond("undo")
        career.model = unwed
      }

      career.expect_surnames()
    }

    career.fill_draft()
    _ = career.print()
  })
}

test "any line gets a reply" (line: Text) {
  var session = Session(1)
  expect not session.respond(line).lines.is_empty()
}
