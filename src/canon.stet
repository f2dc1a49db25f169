// The record of what the serial has said. Scenes can be added to it, and never changed.
import ./cast { Headcount, Person, first_cast_size, full_cast_size }
import ./plot { Crime, Fact, Move, Published, Question }

part canon_lemmas

// Says that someone was being held away when a crime was done, and so is innocent of it.
pub data Absence { crime: Crime, person: Person }

pub data Scene {
  position: Size,  // How many scenes come before it.
  chapter: Int,
  move: Move,
  opens: Question?,
  introduces: Person?,
  overturns: List<Published>,
  ends: List<Published>,    // The facts that ran out on their own terms.
  absences: List<Absence>,  // What those whom it brings home or frees are newly cleared of.
}

pub fn Scene.is_twist(self) -> Bool { not @overturns.is_empty() }

pub fn Scene.opened(self) -> Question { @opens else panic("this kind of scene opens a question") }

pub fn Scene.newcomer(self) -> Person { @introduces else panic("an arrival introduces someone") }

fn Scene.new_crime(self) -> Crime? {
  if @move is :open(_, _, _) { @opens?.crime } else { none }
}

// Whether a reader of the scene would take it to state the fact. This checks `establishes`, so
// neither may be written in terms of the other.
pub spec fn Scene.states(self, fact: Fact) -> Bool {
  match fact {
    :dead(person) => @move is :open(:murder, victim, _) and victim == person
    :missing(crime) => @move is :open(:disappearance, _, _) and @opens?.crime == crime
    :married(one, other) => @move == :wedding(one, other)
    :innocent(crime, person) => match @move {
      :open(_, victim, witnesses) =>
        @opens?.crime == crime and (person == victim or witnesses.has(person))
      :alibi(question, suspect) => question.crime == crime and suspect == person
      :reveal(_, _) => @absences.has(Absence { crime, person })
      :reopen(_, _) => @move == :reopen(crime, person) or @absences.has(Absence { crime, person })
      else => false
    }
    :guilty(crime, person) => @move is :reveal(culprit, questions)
      and culprit == person
      and any question in questions { question.crime == crime }
    :far_away(person, until) => @move is :arrive and @introduces == person and until == @position
    :gaoled(person, since) =>
      @move is :reveal(culprit, _) and culprit == person and since == @position
  }
}

fn Scene.establishes(self) -> List<Fact> {
  claim every fact: Fact { result.has(fact) == @states(fact) }

  // Only a revelation puts guilt on record.
  claim every fact in result {
    if fact is :guilty(crime, _) {
      @move is :reveal(_, questions) and any question in questions { question.crime == crime }
    }
  }

  match @move {
    :open(mystery, victim, witnesses) => {
      crime = @opened().crime
      cleared = (witnesses + [victim]).map(person => Fact.innocent(crime, person))
      match mystery {
        :murder => cleared + [Fact.dead(victim)]
        :disappearance => cleared + [Fact.missing(crime)]
        :theft | :blackmail | :haunting => cleared
      }
    }
    :alibi(question, suspect) => [:innocent(question.crime, suspect)]
    :reveal(culprit, questions) => questions.map(question => Fact.guilty(question.crime, culprit))
      + @innocence_from_absences()
      + [Fact.gaoled(culprit, @position)]
    :reopen(crime, accused) => [Fact.innocent(crime, accused)] + @innocence_from_absences()
    :wedding(one, other) => [:married(one, other)]
    :arrive => [:far_away(@newcomer(), @position)]
    :clue(_, _) | :romance(_, _) | :quarrel(_, _) => []
  }
}

fn Scene.innocence_from_absences(self) -> List<Fact> {
  @absences.map(absence => Fact.innocent(absence.crime, absence.person))
}

pub type Whereabouts = present | dead | missing | in_gaol

pub type Refusal =
  | same_person
  | no_questions
  | not_open(Question)
  | repeated_question
  | already_cleared
  | no_confession
  | not_arrived
  | no_more_newcomers
  | contradicts(List<Published>)
  | needless_twist

pub type Canon {
  pub readonly chapter: Int = 1,  // The one that's being written.
  pub readonly scenes: List<Scene> = [],
  pub readonly facts: List<Published> = [],  // Those that still stand.
  pub readonly headcount: Headcount = first_cast_size,
}
  // -- Scenes and chapters --
  // Nothing that has been written is changed or removed.
  claim every method { continues(old @scenes, @scenes) }
  // Nothing is added to a chapter that has ended, or to one that hasn't begun.
  claim every method {
    @chapter >= old @chapter
      and every scene in @scenes[(old @scenes).size..] { scene.chapter >= old @chapter }
  }
  claim every at, scene in @scenes { scene.position == at and scene.chapter <= @chapter }

  // -- The cast --
  // The cast is the first seven, and those whom a scene has introduced.
  claim @headcount == 7 + @scenes.count(scene => scene.move is :arrive)
  claim every person: Person {
    (person < @headcount) == arrived_before(@scenes.size, person, @scenes)
  }
  // Nobody is in a scene or a fact before arriving.
  claim every scene in @scenes {
    every person: Person {
      if scene.move.names(person) { arrived_before(scene.position, person, @scenes) }
    }
  }
  claim every published in @facts {
    every person: Person {
      if published.fact.names(person) { person < @headcount }
    }
  }

  // -- Crimes and questions --
  // A crime cites the scene in which it's done.
  claim every scene in @scenes {
    if scene.move is :open(_, _, _) and scene.opens is some(question) {
      question.crime.position == scene.position
    }
  }
  // Only crimes that have happened are asked about or confessed to, so a new one has no culprit.
  claim every scene in @scenes {
    if scene.opens is some(question) { has_happened(question.crime, @scenes) }
  }
  claim every published in @facts {
    if published.fact is :guilty(crime, _) { has_happened(crime, @scenes) }
  }
  // Questions are numbered 1, 2, 3 and so on, in the order they were opened.
  claim every at, question in questions_in(@scenes) { question.number == at + 1 }
  // A question cites the chapter that opened it.
  claim every scene in @scenes {
    if scene.opens is some(question) { question.opened_in == scene.chapter }
  }
  // No open question asks what another asks, or what the facts already tell.
  claim every one: Question {
    every other: Question {
      if awaits_answer(one, @scenes)
          and awaits_answer(other, @scenes)
          and one.crime == other.crime {
        one == other
      }
    }
  }
  claim every question: Question {
    every published in @facts {
      if awaits_answer(question, @scenes) and published.fact is :guilty(crime, _) {
        crime != question.crime
      }
    }
  }

  // -- How facts come and go --
  // Nothing is on record that no scene stated, and each fact cites the chapter that did.
  claim every published in @facts {
    any scene in @scenes {
      scene.states(published.fact) and scene.chapter == published.chapter
    }
  }
  // A fact stands until a new scene overturns it or brings it to its natural end.
  claim every method {
    every published in old @facts {
      @facts.has(published)
        or (@scenes.size > (old @scenes).size
          and @scenes.last() is some(scene)
          and (scene.overturns.has(published) or scene.move.ends(published.fact, old @facts)))
    }
  }

  // -- Guilt --
  // A crime has one culprit at most.
  claim every one in @facts {
    every other in @facts {
      if one.fact is :guilty(crime, _) and other.fact is :guilty(same, _) and same == crime {
        one == other
      }
    }
  }
  // Nobody is on record as both guilty and innocent of one crime.
  claim every one in @facts {
    every other in @facts {
      if one.fact is :guilty(crime, person) { other.fact != :innocent(crime, person) }
    }
  }
  // Nobody is on record as guilty of a crime that was done while they were far away.
  claim every one in @facts {
    every other in @facts {
      if one.fact is :guilty(crime, person)
          and other.fact is :far_away(same, until)
          and same == person {
        crime.position >= until
      }
    }
  }
  // Nobody who is missing or in gaol has confessed to a crime that was done since they were taken.
  claim every one in @facts {
    every other in @facts {
      if other.fact is :guilty(crime, person) { not one.fact.detains_during(crime, person) }
    }
  }

  // -- Death, disappearance, gaol and marriage --
  // Nobody is two of dead, missing and in gaol, or one of those twice over.
  claim every person: Person {
    every one in @facts {
      every other in @facts {
        if one.fact.keeps_away(person) and other.fact.keeps_away(person) { one == other }
      }
    }
  }
  // Nobody is kept in gaol without a confession that still stands.
  claim every one in @facts {
    if one.fact is :gaoled(prisoner, _) {
      any other in @facts { other.fact is :guilty(_, person) and person == prisoner }
    }
  }
  // Nobody has two marriages, or is married and dead.
  claim every person: Person {
    every one in @facts {
      every other in @facts {
        if one.fact.is_marriage_of(person) and one != other {
          not other.fact.is_marriage_of(person) and other.fact != :dead(person)
        }
      }
    }
  }

spec fn questions_in(scenes: [Scene]) -> [Question] { scenes.filter_map(scene => scene.opens) }

spec fn has_happened(crime: Crime, scenes: [Scene]) -> Bool {
  tells_of(crime, scenes)
    and crime.nth
      < scenes.count(scene => scene.move is :open(mystery, _, _) and mystery == crime.mystery)
}

// Whether the crime is done in the scene that it cites.
spec fn tells_of(crime: Crime, scenes: [Scene]) -> Bool {
  crime.position < scenes.size
    and scenes[crime.position].move is :open(_, _, _)
    and scenes[crime.position].opens?.crime == crime
}

spec fn arrived_before(position: Int, person: Person, scenes: [Scene]) -> Bool {
  person < 7 or any scene in scenes { scene.introduces == person and scene.position < position }
}

pub spec fn continues(earlier: [Scene], later: [Scene]) -> Bool {
  earlier.size <= later.size and later[..earlier.size] == earlier
}

// How many pages a chapter fills. This checks the table of kinds, so it doesn't use it.
pub spec fn Canon.pages_in(self, chapter: Int) -> Int {
  @scenes
    .filter(scene => scene.chapter == chapter)
    .sum(scene => if scene.move is :reveal(_, _) | :wedding(_, _) { 2 } else { 1 })
}

pub spec fn Canon.has_new_twist(self) -> Bool {
  any scene in @scenes { scene.chapter == @chapter and scene.is_twist() }
}

// This checks `refusal`, so neither may be written in terms of the other.
pub spec fn Canon.makes_sense(self, move: Move) -> Bool {
  if any person: Person { move.names(person) and person >= @headcount } { return false }
  match move {
    :open(_, victim, witnesses) => (witnesses + [victim]).all_distinct(person => person)
    :clue(question, _) => awaits_answer(question, @scenes)
    :alibi(question, suspect) => awaits_answer(question, @scenes)
      and every published in @facts { not published.fact.rules_out(question.crime, suspect) }
    :reveal(_, questions) => questions.size > 0
      and questions.all_distinct(question => question)
      and every question in questions { awaits_answer(question, @scenes) }
    :reopen(crime, accused) => @holds(:guilty(crime, accused))
    :romance(one, other) | :quarrel(one, other) | :wedding(one, other) => one != other
    :arrive => @headcount < 7 + 9
  }
}

// Whether some scene opened the question, and no scene answered it.
pub spec fn awaits_answer(question: Question, scenes: [Scene]) -> Bool {
  (any scene in scenes { scene.opens == question })
    and not (any scene in scenes {
      scene.move is :reveal(_, answered) and answered.has(question)
    })
}

pub fn Canon.new() -> Canon { Canon {} }

pub fn Canon.end_chapter(edit self) { @chapter += 1 }

// Adds a scene to the current chapter, or fails with a Refusal.
pub fn Canon.write(edit self, move: Move, is_twist: Bool = false) -> Scene {
  // -- Which moves are accepted --
  // A move that makes sense is accepted if, and only if, it's a twist just when it has to be.
  claim succeeds
    == ((old self).makes_sense(move)
      and is_twist == any published in old @facts { move.contradicts(published.fact) })
  claim if succeeds { result.is_twist() == is_twist }

  claim if fails { identical(self, old self) }
  claim if succeeds {
    @scenes == old @scenes + [result] and result.move == move and result.chapter == @chapter
  }

  // -- What a scene adds --
  // All that the scene states goes on record.
  claim if succeeds {
    every fact: Fact {
      if result.states(fact) { @facts.has(Published { fact, chapter: @chapter }) }
    }
  }

  // A mystery asks about a new crime of that kind against that victim, and taking back a confession
  // asks about the old one. Nothing else opens a question.
  claim if succeeds {
    match move {
      :open(mystery, victim, _) => result.opens is some(question)
        and question.crime.mystery == mystery
        and question.crime.victim == victim
        and every earlier in old @scenes {
          if earlier.opens is some(other) and other.crime.mystery == mystery {
            other.crime.nth != question.crime.nth
          }
        }
      :reopen(crime, _) => result.opens?.crime == crime
      else => result.opens is none
    }
  }

  // An arrival introduces the next newcomer, and nothing else introduces anyone.
  claim if succeeds {
    if result.introduces is some(newcomer) {
      move is :arrive and newcomer == old @headcount
    } else {
      move is not :arrive
    }
  }

  // -- Which facts leave the record --
  // A twist overturns just the facts that it contradicts. Those leave the record, as do the facts
  // that run out, unless the scene states them anew.
  claim if succeeds {
    every published: Published {
      result.overturns.has(published)
        == ((old @facts).has(published) and move.contradicts(published.fact))
    }
  }

  claim if succeeds {
    every published in @facts {
      if move.contradicts(published.fact) or move.ends(published.fact, old @facts) {
        result.states(published.fact) and published.chapter == @chapter
      }
    }
  }

  // The scene tells of each fact that ran out, and of none that it overturned.
  claim if succeeds {
    every published: Published {
      result.ends.has(published)
        == ((old @facts).has(published)
          and move.ends(published.fact, old @facts)
          and not move.contradicts(published.fact))
    }
  }

  // -- What never happens without a twist --
  // Without a twist, the dead, the missing and prisoners take no part in any scene.
  claim if succeeds and not is_twist {
    match move {
      :open(_, victim, witnesses) => (old self).is_present(victim)
        and every witness in witnesses { (old self).is_present(witness) }
      :reveal(culprit, _) => (old self).is_present(culprit)
      :romance(one, other) | :quarrel(one, other) | :wedding(one, other) =>
        (old self).is_present(one) and (old self).is_present(other)
      :clue(_, _) | :alibi(_, _) | :reopen(_, _) => true  // These only speak of someone.
      :arrive => true
    }
  }

  // Without a twist, nobody confesses from the grave or in spite of an alibi, and nobody commits
  // bigamy.
  claim if succeeds and not is_twist and move is :reveal(culprit, questions) {
    not (old self).holds(:dead(culprit))
      and every question in questions { not (old self).holds(:innocent(question.crime, culprit)) }
  }

  claim if succeeds and not is_twist and move is :wedding(one, other) {
    every published in old @facts {
      if published.fact is :married(first, second) {
        one != first and one != second and other != first and other != second
      }
    }
  }

  // Without a twist, nobody confesses to a crime that was done before they arrived.
  claim if succeeds and not is_twist and move is :reveal(culprit, questions) {
    every published in old @facts {
      if published.fact is :far_away(newcomer, arrival) and newcomer == culprit {
        every question in questions { question.crime.position >= arrival }
      }
    }
  }

  // -- Homecomings --
  // Whoever is rescued or freed is innocent of each crime that was done while they were gone.
  claim if succeeds {
    every published in result.ends {
      every absence: Absence {
        if published.fact.detains_during(absence.crime, absence.person)
            and tells_of(absence.crime, old @scenes) {
          @holds(:innocent(absence.crime, absence.person))
        }
      }
    }
  }

  // A homecoming clears nobody else, and of nothing else.
  claim if succeeds {
    every absence in result.absences {
      tells_of(absence.crime, old @scenes) and any published in result.ends {
        published.fact.detains_during(absence.crime, absence.person)
      }
    }
  }

  if @refusal(move) is some(refusal) { fail refusal }
  overturns = @facts.filter(published => move.contradicts(published.fact))
  if is_twist and overturns.is_empty() { fail Refusal.needless_twist }
  if not is_twist and not overturns.is_empty() { fail Refusal.contradicts(overturns) }

  scene = @next_scene(move, overturns)
  @facts.retain(published => not scene.overturns.has(published) and not scene.ends.has(published))
  spec kept = @facts
  @facts += scene.establishes().map(fact => Published { fact, chapter: scene.chapter })
  @scenes.push(scene)
  if move is :arrive { @headcount += 1 }

  proof {
    // No absence clears someone of a crime that they've confessed to.
    prove every absence in scene.absences {
      not (old self).holds(:guilty(absence.crime, absence.person))
    }

    // No fact was kept that the move contradicts or ends.
    prove every published in kept {
      not move.contradicts(published.fact) and not move.ends(published.fact, old @facts)
    }

    the_absent_are_cleared(old self, scene, @facts)
    prisoners_have_confessed(old self, scene, @facts)
  }

  scene
}

fn Canon.next_scene(self, move: Move, take overturns: List<Published>) -> Scene {
  ends =
    @facts.filter(published => move.ends(published.fact, @facts) and not overturns.has(published))

  // A twist that brings someone back ends no absence, since it says that they were never held.
  absences = @absences_ended_by(ends)
  Scene {
    position: @scenes.size,
    chapter: @chapter,
    move,
    opens: @question_raised_by(move),
    introduces: if move is :arrive { Person(@headcount) } else { none },
    overturns,
    ends,
    absences,
  }
}

// Says why a move makes no sense at this point in the story.
fn Canon.refusal(self, move: Move) -> Refusal? {
  claim (result is none) == @makes_sense(move)

  if move.people().any(person => person >= @headcount) { return :not_arrived }
  on_stage = move.on_stage()
  if Set.of(on_stage).size < on_stage.size { return :same_person }
  match move {
    :clue(question, _) => if @is_open(question) { none } else { :not_open(question) }
    :alibi(question, suspect) => {
      if not @is_open(question) { return :not_open(question) }
      if @is_cleared(question.crime, suspect) { :already_cleared } else { none }
    }
    :reopen(crime, accused) => if @holds(:guilty(crime, accused)) { none } else { :no_confession }
    :reveal(_, questions) => {
      if questions.is_empty() { return :no_questions }
      if Set.of(questions).size < questions.size { return :repeated_question }
      :not_open(try questions.first_where(question => not @is_open(question)))
    }
    :arrive => if @headcount < full_cast_size { none } else { :no_more_newcomers }
    :open(_, _, _) | :romance(_, _) | :quarrel(_, _) | :wedding(_, _) => none
  }
}

fn Canon.question_raised_by(self, move: Move) -> Question? {
  crime = match move {
    :open(mystery, victim, _) => {
      nth = @scenes.count(scene => scene.move is :open(earlier, _, _) and earlier == mystery)
      Crime { mystery, nth, victim, position: @scenes.size }
    }
    :reopen(unsolved, _) => unsolved
    else => return none
  }

  Question { number: @questions().size + 1, crime, opened_in: @chapter }
}

// Returns the absences that newly clear those who are let go when these facts run out.
fn Canon.absences_ended_by(self, ends: [Published]) -> List<Absence> {
  claim every published in ends {
    every absence: Absence {
      if published.fact.detains_during(absence.crime, absence.person)
          and tells_of(absence.crime, @scenes) {
        result.has(absence) or @holds(:innocent(absence.crime, absence.person))
      }
    }
  }

  claim every absence in result {
    tells_of(absence.crime, @scenes)
      and any published in ends { published.fact.detains_during(absence.crime, absence.person) }
  }

  ends.flat_map(published => @absences_during(published.fact))
}

// Returns the crimes since someone's disappearance or arrest that they have yet to be cleared of.
fn Canon.absences_during(self, fact: Fact) -> List<Absence> {
  claim every absence: Absence {
    result.has(absence)
      == (fact.detains_during(absence.crime, absence.person)
        and tells_of(absence.crime, @scenes)
        and not @holds(:innocent(absence.crime, absence.person)))
  }

  (person, taken_at) = match fact {
    :missing(abduction) => (abduction.victim, abduction.position)
    :gaoled(prisoner, since) => (prisoner, since)
    else => return []
  }

  @scenes
    .filter_map(scene => scene.new_crime())
    .filter(crime => crime.position > taken_at and not @holds(:innocent(crime, person)))
    .map(crime => Absence { crime, person })
}

pub fn Canon.holds(self, fact: Fact) -> Bool {
  claim result == any published in @facts { published.fact == fact }

  @facts.any(published => published.fact == fact)
}

// Returns the cast so far, whether they're present or not.
pub fn Canon.people(self) -> List<Person> { List.filled_by(@headcount, at => Person(at)) }

pub fn Canon.whereabouts(self, person: Person) -> Whereabouts {
  claim (result is :dead) == any published in @facts { published.fact == :dead(person) }
  claim (result is :in_gaol) == any published in @facts { published.fact.imprisons(person) }
  claim (result is :missing)
    == any published in @facts { published.fact is :missing(crime) and crime.victim == person }

  for published in @facts {
    match published.fact {
      :dead(victim) if victim == person => return :dead
      :missing(crime) if crime.victim == person => return :missing
      :gaoled(prisoner, _) if prisoner == person => return :in_gaol
      else => {}
    }
  }

  :present
}

// Whether someone can appear in a scene without a twist.
pub fn Canon.is_present(self, person: Person) -> Bool {
  claim result == every published in @facts { not published.fact.keeps_away(person) }

  @whereabouts(person) is :present
}

fn Canon.is_cleared(self, crime: Crime, person: Person) -> Bool {
  @facts.any(published => published.fact.rules_out(crime, person))
}

fn Canon.is_suspect(self, crime: Crime, person: Person) -> Bool {
  @is_present(person) and not @is_cleared(crime, person)
}

// Returns those who could confess to a crime without a twist.
pub fn Canon.suspects(self, crime: Crime) -> List<Person> {
  claim every person: Person {
    result.has(person)
      == (person < @headcount and every published in @facts {
        not published.fact.keeps_away(person) and not published.fact.rules_out(crime, person)
      })
  }

  @people().filter(person => @is_suspect(crime, person))
}

fn Canon.has_suspect(self, crime: Crime) -> Bool {
  @people().any(person => @is_suspect(crime, person))
}

// Returns the open questions that have no suspect, and had one at an earlier point in the story.
pub fn Canon.stranded_since(self, earlier: Canon) -> List<Question> {
  @unanswered().filter(
    question => not @has_suspect(question.crime)
      and earlier.has_suspect(question.crime)
      and earlier.is_open(question)
  )
}

pub fn Canon.culprit(self, crime: Crime) -> Person? {
  @people().first_where(person => @holds(:guilty(crime, person)))
}

pub fn Canon.scenes_of(self, chapter: Int) -> List<Scene> {
  @scenes.filter(scene => scene.chapter == chapter)
}

pub fn Canon.questions(self) -> List<Question> {
  claim every question: Question {
    result.has(question) == any scene in @scenes { scene.opens == question }
  }

  // The number that a player types or reads can mean only one question.
  claim every one in result {
    every other in result {
      if one.number == other.number { one == other }
    }
  }

  @scenes.filter_map(scene => scene.opens)
}

pub fn Canon.unanswered(self) -> List<Question> {
  claim every question: Question { result.has(question) == awaits_answer(question, @scenes) }

  // They're in order, and no number comes twice.
  claim every later in 0..result.size {
    every earlier in 0..later { result[earlier].number < result[later].number }
  }

  @questions().filter(question => not @scenes.any(scene => scene.move.answers(question)))
}

pub fn Canon.is_open(self, question: Question) -> Bool { @unanswered().has(question) }

// Returns the clues that earn credit if `culprit` confesses to the crime in `chapter`.
pub fn Canon.fair_clues(self, crime: Crime, culprit: Person, chapter: Int) -> List<Scene> {
  claim every scene: Scene {
    result.has(scene)
      == (@scenes.has(scene)
        and scene.chapter < chapter
        and scene.move.incriminates(crime, culprit))
  }

  @scenes.filter(
    scene => scene.chapter < chapter
      and scene.move is :clue(question, suspect)
      and question.crime == crime
      and suspect == culprit
  )
}
