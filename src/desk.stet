// Shows the writer's own notes, which the readers never see.
import ./canon { Scene }
import ./cast { Person, full_cast_size, newcomer_count }
import ./commands { Action, Verb }
import ./game { Game, pages_per_chapter }
import ./plot { Mystery, Question }
import ./prose { listed, spelled }
import ./purse
import ./readers {
  Circle, Stance, charge_limit, credit, is_favourite, max_credit, muddle_limit,
  trust_per_extra_question,
}
import ./sheet { Sheet }

pub fn show_desk(edit sheet: Sheet, game: Game) {
  sheet.heading(
    "Your desk: {game.circulation().with_commas()} readers, {game.purse.shillings}s. in hand"
  )
  questions = game.manuscript().unanswered()
  if questions.is_empty() { sheet.say("No questions are open.", lead: "  ") }
  for question in questions { show_question(edit sheet, game, question) }
  for scene in game.draft() { show_scene(edit sheet, game, scene) }
}

pub fn show_scene(edit sheet: Sheet, game: Game, scene: Scene) {
  sheet.say(game.serial.scene(game.manuscript(), scene), lead: "  Draft: ")
}

pub fn show_warnings(edit sheet: Sheet, game: Game) {
  for question in game.newly_stranded() {
    sheet.say("Nobody is left to answer for #{question.number}.", lead: "  ")
  }
}

pub fn show_question(edit sheet: Sheet, game: Game, question: Question) {
  canon = game.manuscript()
  suspects = canon.suspects(question.crime)
  clued_non_suspects = canon.people().filter(
    person => not suspects.has(person) and credit(canon, question, person, canon.chapter + 1) > 0
  )
  var notes = "Could be: {with_clues(game, question, suspects)}."
  if not clued_non_suspects.is_empty() {
    notes.add(" By a twist: {with_clues(game, question, clued_non_suspects)}.")
  }

  for (stance, caption) in [(Stance.impatient, "Impatient"), (Stance.forgotten, "Forgotten by")] {
    circles =
      Circle.all.filter(circle => circle.stance(canon, question, canon.chapter - 1) == stance)
    if not circles.is_empty() {
      notes.add(" {caption}: {circles.map(circle => circle.title).join(", ")}.")
    }
  }

  sheet.say(game.serial.question(question), lead: "  ")
  sheet.say(notes, lead: "       ")
}

// Marks each name with a star for each published clue, and a plus for each in the draft.
fn with_clues(game: Game, question: Question, people: [Person]) -> Text {
  if people.is_empty() { return "nobody" }
  canon = game.manuscript()
  people
    .map(person => {
      now = credit(canon, question, person, canon.chapter)
      next_week = credit(canon, question, person, canon.chapter + 1)
      "{game.serial.cast.name(person)}{"*".repeat(now)}{"+".repeat(next_week - now)}"
    })
    .join(", ")
}

pub fn show_cast(edit sheet: Sheet, game: Game) {
  sheet.heading("The cast")
  canon = game.manuscript()
  names = game.names()
  for person in canon.people() {
    character = game.serial.cast.characters[person]
    fate = match canon.whereabouts(person) {
      :present => ""
      :dead => " (dead)"
      :missing => " (missing)"
      :in_gaol => " (in gaol)"
    }

    sheet.say(
      "{names.full_name(person)}{fate}, the {character.role}, who {character.habit}",
      lead: "  ",
    )
  }

  to_come = full_cast_size - canon.headcount
  sheet.say("{to_come.with_noun("newcomer", "newcomers")} may still come.", lead: "  ")
}

pub fn show_facts(edit sheet: Sheet, game: Game) {
  sheet.heading("The facts")
  for published in game.manuscript().facts { sheet.say(game.serial.fact(published), lead: "  ") }
}

pub fn show_readers(edit sheet: Sheet, game: Game) {
  canon = game.published
  for readers in game.readership {
    circle = readers.circle
    favourites =
      Mystery.all.filter(mystery => is_favourite(circle, mystery)).map(mystery => mystery.name)
    sheet.heading("{circle.title}: {readers.copies.with_commas()} copies, trust {readers.trust}")
    sheet.say(
      "They like {favourites.join(", ")}, {favourite_scenes(circle)}. They remember a question for {circle.memory.with_noun("quiet week", "quiet weeks")} (longer if it's to their taste), and wait {circle.patience} weeks for its answer. Each fact that you twist costs {circle.twist_cost} trust.",
      lead: "  ",
    )
    for stance in Stance.all {
      questions = canon.unanswered()
        .filter(question => circle.stance(canon, question, canon.chapter - 1) == stance)
      if questions.is_empty() { continue }
      sheet.say(
        listed(questions.map(question => game.serial.label(question))),
        lead: "    {stance.name}: ",
      )
    }
  }
}

table favourite_scenes(circle: Circle) -> Str {
  :puzzlers       => "clues and alibis"
  :romantics      => "romances, weddings and arrivals"
  :thrill_seekers => "new mysteries and quarrels"
  :gossips        => "quarrels, weddings and arrivals"
}

const advice: List<Text> = [
  "Open questions sell copies, until readers forget them or lose patience. More than {spelled(muddle_limit)} at once are a muddle.",
  "Each chapter, even the last, costs every circle {trust_per_extra_question} trust for each question beyond {spelled(charge_limit)} that it leaves open, forgotten or not.",
  "A clue jogs their memory. An alibi for someone you've pointed at renews their patience.",
  "An answer earns credit for up to {max_credit} clues against its culprit from earlier chapters. The desk marks those with *, and clues in the draft with +.",
  "Readers cheer when one revelation fairly answers several questions.",
  "Every revelation sends its culprit to gaol. A prisoner is no suspect or witness, and needs a twist to appear or to confess again. Take back their last confession, and they're freed, and cleared of the crimes done during their stay.",
  "Up to {newcomer_count} newcomers may arrive. Each was far away until then, so only a twist can unmask them for an earlier crime.",
  "Lost trust costs sales every week, and fair answers win it back.",
  "You earn a shilling for each {purse.copies_per_shilling} copies, and the rent is {purse.rent}s. Two weeks running in debt, and you're out.",
]

pub fn show_help(edit sheet: Sheet) {
  sheet.heading("Moves, and how many of a chapter's {pages_per_chapter} pages they take")
  var moves = List<List<Text>>(), actions = List<List<Text>>()
  for verb in Verb.all { moves.push([verb.usage(), "{verb.kind.pages}", verb.effect]) }

  moves.push(["twist MOVE", "", "let a move contradict the facts, and lose trust"])
  sheet.columns(moves)
  sheet.say(
    "An initial, a first name, a full name or an unshared surname will do for a NAME. The first named at a wedding takes the other's surname.",
    lead: "  ",
  )

  sheet.heading("Other commands")
  for action in Action.all { actions.push([action.name, action.effect]) }
  sheet.columns(actions)
  sheet.say(
    "A career isn't saved, so `quit` or Ctrl-D ends it for good. The same seed and the same lines replay a game: start with `--seed N`.",
    lead: "  ",
  )

  sheet.heading("The trade")
  for tip in advice { sheet.say(tip, lead: "  - ") }
}
