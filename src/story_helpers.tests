// Helpers for the tests that need a story.
import random
import ./canon { Canon }
import ./cast { Person }
import ./plot { Mystery, Question }
import ./prose { Serial }

pub const ada: Person = 0
pub const barnaby: Person = 1
pub const clara: Person = 2
pub const digby: Person = 3
pub const horace: Person = 7  // The first newcomer.

pub fn open(edit canon: Canon, mystery: Mystery, victim: Person) -> Question {
  canon.write(:open(mystery, victim, [])).opened()
}

const alphabet: List<Text> = [
  "Ada", "Barnaby", "Clara", "Digby", "Edith", "Felix", "Georgiana", "Horace", "Isolde", "Jasper",
  "Lydia", "Montague", "Octavia", "Percival", "Rosamund", "Silas",
]

// Returns a serial whose cast are Ada, Barnaby, Clara and so on.
pub fn alphabet_serial() -> Serial {
  var rng = random.new(1)
  var serial = Serial { ..Serial.generate(edit rng), phrasing: 0 }
  for person, name in alphabet {
    serial.cast.characters[person].name = name
    serial.cast.characters[person].gender = if person % 2 == 0 { :woman } else { :man }
  }

  serial
}
