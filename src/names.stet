// What people are called at some point in the story, and whom a typed name means.
import ./canon { Scene }
import ./cast { Cast, Headcount, Person, full_cast_size }

pub type Names { pub readonly cast: read Cast, pub readonly surnames: List<Str> }

// Traces someone's surname back through the weddings, to the person who was born with it. This
// checks `Names.after`, so neither may be written in terms of the other.
pub spec fn surname_after(cast: Cast, scenes: [Scene], person: Person) -> Str {
  last = scenes.last() else return cast.characters[person].birth_surname
  giver = if last.move is :wedding(one, other) and one == person { other } else { person }
  surname_after(cast, scenes[..scenes.size - 1], giver)
}

// Returns the names that people have once these scenes have been played.
pub fn Names.after(cast: Cast, scenes: [Scene]) -> Names {
  claim result.surnames.size == full_cast_size
  claim every person: Person {
    result.surnames[person] == surname_after(cast, scenes, person)
  }

  var surnames = cast.characters.map(character => character.birth_surname[..])
  for scene in scenes {
    if scene.move is :wedding(one, other) { surnames[one] = surnames[other] }
  }

  Names { cast, surnames }
}

pub fn Names.full_name(self, person: Person) -> Text { "{@cast.name(person)} {@surnames[person]}" }

// Finds all those who have arrived and answer to a word, in either case. That's their surname, or
// the start of their first name.
pub fn Names.find(self, word: Str, headcount: Headcount) -> List<Person> {
  claim every person in result { person < headcount }

  if word.is_empty() { return [] }
  wanted = word.lower_ascii()
  List
    .filled_by(headcount, at => Person(at))
    .filter(person => @starts_first_name(wanted, person) or @is_surname(wanted, person))
}

// Whether two lowercase words are the start of a person's first name, and then their surname.
pub fn Names.is_full_name(self, first: Str, second: Str, person: Person) -> Bool {
  @starts_first_name(first, person) and @is_surname(second, person)
}

fn Names.starts_first_name(self, lowercase: Str, person: Person) -> Bool {
  @cast.name(person).lower_ascii().starts_with(lowercase)
}

fn Names.is_surname(self, lowercase: Str, person: Person) -> Bool {
  // Comparing sizes first saves making a lowercase copy of most surnames.
  @surnames[person].size == lowercase.size and @surnames[person].lower_ascii() == lowercase
}
