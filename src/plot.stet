// The vocabulary of a plot: crimes, the questions that they raise, and the moves that fill a page.
import ./cast { Person }

pub type Mystery = murder | disappearance | theft | blackmail | haunting

// `nth` counts the earlier crimes of the same kind, so no two crimes in a story are equal.
pub data Crime { mystery: Mystery, nth: Size, victim: Person }

// Asks who committed a crime. Questions are numbered from 1, in the order they're opened.
pub data Question { number: Int, crime: Crime, opened_in: Int }

pub type Move =
  | open(mystery: Mystery, victim: Person, witnesses: List<Person>)
  | clue(question: Question, suspect: Person)
  | reveal(culprit: Person, questions: List<Question>)
  | romance(Person, Person)
  | quarrel(Person, Person)
  | wedding(Person, Person)

pub fn Move.answers(self, question: Question) -> Bool {
  self is :reveal(_, questions) and questions.has(question)
}

// Returns those who appear in person. A clue can point at someone who isn't there.
pub fn Move.on_stage(self) -> List<Person> {
  match self {
    :open(_, victim, witnesses) => witnesses + [victim]
    :clue(_, _) => []
    :reveal(culprit, _) => [culprit]
    :romance(one, other) | :quarrel(one, other) | :wedding(one, other) => [one, other]
  }
}
