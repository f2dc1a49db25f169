// Helpers for the tests that need a story.
import ./canon { Canon }
import ./cast { Person }
import ./plot { Mystery, Question }

pub const ada: Person = 0
pub const barnaby: Person = 1
pub const clara: Person = 2

pub fn open(edit canon: Canon, mystery: Mystery, victim: Person) -> Question {
  canon.write(:open(mystery, victim, [])).opens else panic("a mystery opens a question")
}
