// A plain model of what a story has established, which playthrough.tests compares with the game. It
// imports nothing from the game, so that one slip can't change both.

pub type Person = Int  // A position in the cast.
type Question = Int    // Its number.
type Crime = Int       // The number of the first question about it.

pub const full_cast_size = 16

pub table Verb | pages: Int | is_in_person: Bool {
  murder       | 1          | true
  vanish       | 1          | true
  theft        | 1          | true
  blackmail    | 1          | true
  haunt        | 1          | true
  clue         | 1          | false
  alibi        | 1          | false
  reveal       | 2          | true
  reopen       | 1          | false
  romance      | 1          | true
  quarrel      | 1          | true
  wedding      | 2          | true
  arrive       | 1          | false
}

pub data Step { verb: Verb, people: List<Person>, questions: List<Question> = [] }

// `asked` is how many questions there had been at the arrest or the arrival.
type Fact =
  | dead(Person)
  | missing(Person, Crime)
  | in_gaol(Person, asked: Int)
  | far_away(Person, asked: Int)
  | married(Person, Person)
  | innocent(Person, Crime)
  | guilty(Person, Crime)

fn Fact.keeps_away(self, person: Person) -> Bool {
  self is :dead(named) | :missing(named, _) | :in_gaol(named, _) and named == person
}

fn Fact.clears(self, person: Person, crime: Crime) -> Bool {
  self == :innocent(person, crime)
    or (self is :far_away(newcomer, asked) and newcomer == person and crime <= asked)
}

fn Fact.is_marriage_of(self, person: Person) -> Bool {
  self is :married(one, other) and (one == person or other == person)
}

pub data Model {
  crimes: List<Crime> = [],  // One for each question.
  open: List<Question> = [],
  facts: List<Fact> = [],
  headcount: Int = 7,
  surnames: List<Text>,
}

pub fn Model.people(self) -> List<Person> { List.filled_by(@headcount, at => Int(at)) }

fn Model.crime(self, question: Question) -> Crime { @crimes[question - 1] }

pub fn Model.makes_sense(self, step: Step) -> Bool {
  if step.people.any(person => person >= @headcount) { return false }
  are_open = step.questions.all(question => @open.has(question))
  match step.verb {
    :reopen => @needs_twist(step)  // There has to be a confession to take back.
    :arrive => @headcount < full_cast_size
    :alibi =>
      are_open and not @facts.any(fact => fact.clears(step.people[0], @crime(step.questions[0])))
    else => are_open
  }
}

pub fn Model.needs_twist(self, step: Step) -> Bool { @facts.any(fact => @contradicts(step, fact)) }

fn Model.contradicts(self, step: Step, fact: Fact) -> Bool {
  if step.verb.is_in_person and step.people.any(person => fact.keeps_away(person)) { return true }
  match step.verb {
    :reveal => step.questions.any(question => fact.clears(step.people[0], @crime(question)))
    :reopen => fact is :guilty(_, crime) and crime == @crime(step.questions[0])
    :wedding => step.people.any(person => fact.is_marriage_of(person))
    else => false
  }
}

// Returns those who could confess to an open question without a twist.
pub fn Model.suspects(self, question: Question) -> List<Person> {
  @people().filter(person => not @needs_twist(Step {
    verb: :reveal,
    people: [person],
    questions: [question],
  }))
}

pub fn Model.apply(edit self, step: Step, witnesses: [Person]) {
  overturned = @facts.filter(fact => @contradicts(step, fact))
  @facts.retain(fact => not overturned.has(fact))

  Step { verb, people, questions } = step
  match verb {
    :murder => @murder(people[0], witnesses)
    :vanish => @abduct(people[0], witnesses)
    :theft | :blackmail | :haunt => _ = @commit_crime(people[0], witnesses)
    :alibi => @facts.push(:innocent(people[0], @crime(questions[0])))
    :reveal => @reveal(people[0], questions)
    :reopen => @reopen(confession: overturned[0])
    :wedding => @marry(people[0], people[1])
    :arrive => @arrive()
    :clue | :romance | :quarrel => {}
  }
}

fn Model.ask_about(edit self, crime: Crime) {
  @crimes.push(crime)
  @open.push(@crimes.size)
}

fn Model.commit_crime(edit self, victim: Person, witnesses: [Person]) -> Crime {
  crime = @crimes.size + 1
  @ask_about(crime)
  for person in witnesses + [victim] { @facts.push(:innocent(person, crime)) }
  crime
}

fn Model.murder(edit self, victim: Person, witnesses: [Person]) {
  _ = @commit_crime(victim, witnesses)
  @facts.retain(fact => not fact.is_marriage_of(victim))
  @facts.push(:dead(victim))
}

fn Model.abduct(edit self, victim: Person, witnesses: [Person]) {
  crime = @commit_crime(victim, witnesses)
  @facts.push(:missing(victim, crime))
}

fn Model.reveal(edit self, culprit: Person, questions: [Question]) {
  @facts.push(:in_gaol(culprit, @crimes.size))
  @open.retain(question => not questions.has(question))
  for question in questions {
    crime = @crime(question)
    @facts.push(:guilty(culprit, crime))
    for fact in copy @facts {
      if fact is :missing(victim, abduction) and abduction == crime {
        @let_go(victim, held_by: fact, since: crime)
      }
    }
  }
}

fn Model.reopen(edit self, confession: Fact) {
  :guilty(accused, crime) = confession else panic("only a confession can be taken back")
  @facts.push(:innocent(accused, crime))
  @free_if_unaccused(accused)
  @ask_about(crime)
}

fn Model.free_if_unaccused(edit self, person: Person) {
  if @facts.any(fact => fact is :guilty(culprit, _) and culprit == person) { return }
  for fact in copy @facts {
    if fact is :in_gaol(prisoner, asked) and prisoner == person {
      @let_go(person, held_by: fact, since: asked)
    }
  }
}

// Ends a disappearance or a stay in gaol, which clears the person of every crime done during it.
fn Model.let_go(edit self, person: Person, held_by: Fact, since: Question) {
  @facts.retain(fact => fact != held_by)
  for crime in @crimes {
    if crime > since { @facts.push_unique(:innocent(person, crime)) }
  }
}

fn Model.marry(edit self, one: Person, other: Person) {
  @facts.push(:married(one, other))
  @surnames[one] = @surnames[other]
}

fn Model.arrive(edit self) {
  @facts.push(:far_away(@headcount, @crimes.size))
  @headcount += 1
}
