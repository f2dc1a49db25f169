// The vocabulary of a plot: crimes, the questions that they raise, the moves that fill a page, and
// the facts that those moves can contradict.
import ./cast { Person }

pub type Mystery = murder | disappearance | theft | blackmail | haunting

// `nth` counts the earlier crimes of the same kind, so no two crimes in a story are equal.
// `position` is that of the scene in which it's done.
pub data Crime { mystery: Mystery, nth: Size, victim: Person, position: Size }

// Asks who committed a crime. Questions are numbered from 1, in the order they're opened.
pub data Question { number: Int, crime: Crime, opened_in: Int }

pub type Move =
  | open(mystery: Mystery, victim: Person, witnesses: List<Person>)
  | clue(question: Question, suspect: Person)
  | alibi(question: Question, suspect: Person)
  | reveal(culprit: Person, questions: List<Question>)
  | reopen(crime: Crime, accused: Person)  // Takes back a confession, and asks again.
  | romance(Person, Person)
  | quarrel(Person, Person)
  | wedding(Person, Person)  // The first takes the second's surname.
  | arrive                   // Brings in the next newcomer.

pub table Kind | pages: Int {
  open         | 1
  clue         | 1
  alibi        | 1
  reveal       | 2
  reopen       | 1
  romance      | 1
  quarrel      | 1
  wedding      | 2
  arrive       | 1
}

pub fn Move.kind(self) -> Kind {
  match self {
    :open(_, _, _) => :open
    :clue(_, _) => :clue
    :alibi(_, _) => :alibi
    :reveal(_, _) => :reveal
    :reopen(_, _) => :reopen
    :romance(_, _) => :romance
    :quarrel(_, _) => :quarrel
    :wedding(_, _) => :wedding
    :arrive => :arrive
  }
}

pub type Fact =
  | dead(Person)
  | missing(Crime)           // Its victim stays away until the disappearance is explained.
  | married(Person, Person)  // Until death parts them.
  | innocent(Crime, Person)
  | guilty(Crime, Person)
  | far_away(Person, until: Size)  // They arrived in the scene at this position.
  | gaoled(Person, since: Size)    // They were arrested in the scene at this position.

// Whether the fact says that the person can't be behind the crime.
pub fn Fact.rules_out(self, crime: Crime, person: Person) -> Bool {
  self == :innocent(crime, person)
    or (self is :far_away(newcomer, until) and newcomer == person and crime.position < until)
}

pub spec fn Fact.keeps_away(self, person: Person) -> Bool {
  self == :dead(person)
    or (self is :missing(crime) and crime.victim == person)
    or @imprisons(person)
}

pub spec fn Fact.imprisons(self, person: Person) -> Bool {
  self is :gaoled(prisoner, _) and prisoner == person
}

// Whether the crime was done after the person was abducted or arrested, as this fact says they
// were.
pub spec fn Fact.detains_during(self, crime: Crime, person: Person) -> Bool {
  match self {
    :missing(abduction) => abduction.victim == person and abduction.position < crime.position
    :gaoled(prisoner, since) => prisoner == person and since < crime.position
    else => false
  }
}

pub spec fn Fact.names(self, person: Person) -> Bool {
  match self {
    :dead(named) | :innocent(_, named) | :guilty(_, named) => named == person
    :far_away(named, _) | :gaoled(named, _) => named == person
    :missing(crime) => crime.victim == person
    :married(one, other) => one == person or other == person
  }
}

pub spec fn Fact.is_marriage_of(self, person: Person) -> Bool {
  self is :married(one, other) and (person == one or person == other)
}

// Whether a reader would take the move for a clue that `person` committed the crime. A printed clue
// names its crime, and not its question's number. This checks `Canon.fair_clues`.
pub spec fn Move.incriminates(self, crime: Crime, person: Person) -> Bool {
  self is :clue(question, suspect) and question.crime == crime and suspect == person
}

// This checks `people`, so neither may be written in terms of the other.
pub spec fn Move.names(self, person: Person) -> Bool {
  match self {
    :open(_, victim, witnesses) => victim == person or witnesses.has(person)
    :clue(_, named) | :alibi(_, named) | :reveal(named, _) | :reopen(_, named) => named == person
    :romance(one, other) | :quarrel(one, other) | :wedding(one, other) =>
      one == person or other == person
    :arrive => false
  }
}

pub fn Move.answers(self, question: Question) -> Bool {
  self is :reveal(_, questions) and questions.has(question)
}

// Returns the question that a clue or an alibi is about.
pub fn Move.inquiry(self) -> Question? {
  match self {
    :clue(question, _) | :alibi(question, _) => question
    else => none
  }
}

// Returns those who appear in person. A clue can point at someone who isn't there.
pub fn Move.on_stage(self) -> List<Person> {
  match self {
    :open(_, victim, witnesses) => witnesses + [victim]
    :clue(_, _) | :alibi(_, _) | :reopen(_, _) | :arrive => []
    :reveal(culprit, _) => [culprit]
    :romance(one, other) | :quarrel(one, other) | :wedding(one, other) => [one, other]
  }
}

// Returns those whom the move names, whether they appear or not.
pub fn Move.people(self) -> List<Person> {
  claim every person: Person { result.has(person) == @names(person) }

  match self {
    :clue(_, person) | :alibi(_, person) | :reopen(_, person) => [person]
    else => @on_stage()
  }
}

pub fn Move.contradicts(self, fact: Fact) -> Bool {
  // The code goes fact by fact, and this says the same move by move.
  claim result == match self {
    :open(_, victim, witnesses) => fact.keeps_away(victim)
      or any witness in witnesses { fact.keeps_away(witness) }
    :clue(_, _) | :arrive => false
    :alibi(question, suspect) => fact == :guilty(question.crime, suspect)
    :reveal(culprit, questions) => fact.keeps_away(culprit)
      or any question in questions { fact.rules_out(question.crime, culprit) }
    :reopen(crime, accused) => fact == :guilty(crime, accused)
    :romance(one, other) | :quarrel(one, other) => fact.keeps_away(one) or fact.keeps_away(other)
    :wedding(one, other) => fact.keeps_away(one)
      or fact.keeps_away(other)
      or fact.is_marriage_of(one)
      or fact.is_marriage_of(other)
  }

  match fact {
    :dead(person) | :gaoled(person, _) => @on_stage().has(person)
    :missing(crime) => @on_stage().has(crime.victim)
    :married(one, other) =>
      self is :wedding(_, _) and (@on_stage().has(one) or @on_stage().has(other))
    :innocent(crime, person) => self is :reveal(culprit, questions)
      and culprit == person
      and questions.any(question => question.crime == crime)
    :guilty(crime, person) => @clears(crime, person)
    :far_away(person, until) => self is :reveal(culprit, questions)
      and culprit == person
      and questions.any(question => question.crime.position < until)
  }
}

fn Move.clears(self, crime: Crime, person: Person) -> Bool {
  self == :reopen(crime, person)
    or (self is :alibi(question, suspect) and question.crime == crime and suspect == person)
}

// Whether the fact runs out on its own terms with this move, which is no contradiction. `standing`
// is the record before the move.
pub fn Move.ends(self, fact: Fact, standing: [Published]) -> Bool {
  // Only three facts run out: a marriage at the murder of either spouse, a disappearance at its
  // answer, and a stay in gaol when the prisoner's last confession is taken back.
  claim result == match self {
    :open(:murder, victim, _) => fact.is_marriage_of(victim)
    :reveal(_, questions) => any question in questions { fact == :missing(question.crime) }
    :reopen(crime, accused) => fact.imprisons(accused) and every published in standing {
      if published.fact is :guilty(confessed, person) and person == accused { confessed == crime }
    }
    else => false
  }

  match fact {
    :missing(crime) =>
      self is :reveal(_, questions) and questions.any(question => question.crime == crime)
    :married(one, other) => self is :open(:murder, victim, _) and (victim == one or victim == other)
    :gaoled(prisoner, _) => self is :reopen(crime, accused)
      and accused == prisoner
      and not standing.any(
        published => published.fact is :guilty(other, person)
          and person == prisoner
          and other != crime
      )
    :dead(_) | :innocent(_, _) | :guilty(_, _) | :far_away(_, _) => false
  }
}

pub data Published { fact: Fact, chapter: Int }
