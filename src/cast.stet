// The characters of the serial, who are drawn from a seed.
import random

pub const cast_size = 7

// A position in the cast.
pub type Person = Int where 0 <= it < cast_size

pub table Gender | subject: Str | object: Str | possessive: Str {
  woman          | "she"        | "her"       | "her"
  man            | "he"         | "him"       | "his"
}

pub data Character {
  name: Text,
  surname: Text,
  gender: Gender,
  role: Text,
  habit: Text,
  motive: Text,  // What they say if they're unmasked.
}

pub data Cast { characters: List<Character> } where characters.size == cast_size

// Each pair is a woman's and a man's. Each pair of names has an initial of its own, so that one
// letter is enough to name anyone in a cast.
const names: List<(Text, Text)> = [
  ("Ada", "Ambrose"),
  ("Beatrice", "Barnaby"),
  ("Clara", "Cornelius"),
  ("Dorothea", "Digby"),
  ("Edith", "Edmund"),
  ("Flora", "Felix"),
  ("Georgiana", "Gideon"),
  ("Hester", "Horace"),
  ("Isolde", "Ivor"),
  ("Judith", "Jasper"),
  ("Lydia", "Lucius"),
  ("Maud", "Montague"),
  ("Octavia", "Oswald"),
  ("Prudence", "Percival"),
  ("Rosamund", "Rupert"),
  ("Sybil", "Silas"),
]

const roles: List<(Text, Text)> = [
  ("heiress", "heir"),
  ("governess", "tutor"),
  ("housekeeper", "butler"),
  ("nurse", "doctor"),
  ("organist", "curate"),
  ("medium", "mesmerist"),
  ("retired soprano", "retired tenor"),
  ("explorer", "sea captain"),
  ("poor relation", "family solicitor"),
  ("botanist", "astronomer"),
]

const surnames: List<Text> = [
  "Ashgrove", "Blackwood", "Carstairs", "Dunmore", "Fairfax", "Grimsby", "Hallow", "Lovelace",
  "Marchmont", "Nettleship", "Pargeter", "Quill", "Ravenscroft", "Thorne", "Vane", "Winterbourne",
]

const habits: List<Text> = [
  "is never seen without gloves",
  "walks the moor at night",
  "will not speak of Trieste",
  "burns every letter unread",
  "keeps a raven",
  "laughs at funerals",
  "owes money in three counties",
  "always sits facing the door",
  "is too kind by half",
  "faints at the smell of violets",
]

const motives: List<Text> = [
  "It should all have been mine!",
  "I did it for love, and I would again.",
  "You have forgotten my mother. I have not.",
  "Have you any idea what I owe?",
  "Twenty years, and not one word of thanks!",
  "The winters here are so very long.",
  "Ask them what became of the first will!",
  "I swore it over my brother's grave.",
]

fn Gender.pick(self, pair: (Text, Text)) -> Text {
  if self is :woman { pair.0 } else { pair.1 }
}

pub fn Cast.generate(edit rng: random.Rng) -> Cast {
  name_pairs = rng.sample(names, cast_size).sorted()
  role_pairs = rng.sample(roles, cast_size)
  drawn_surnames = rng.sample(surnames, cast_size)
  drawn_habits = rng.sample(habits, cast_size)
  drawn_motives = rng.sample(motives, cast_size)
  var genders = List.filled_by(cast_size + 1, at => Gender.all[at % 2])
  rng.shuffle(edit genders)
  characters = List.filled_by(cast_size, at => Character {
    name: genders[at].pick(name_pairs[at]),
    surname: drawn_surnames[at],
    gender: genders[at],
    role: genders[at].pick(role_pairs[at]),
    habit: drawn_habits[at],
    motive: drawn_motives[at],
  })

  Cast { characters }
}

pub fn everyone() -> List<Person> { List.filled_by(cast_size, at => Person(at)) }

pub fn Cast.name(self, person: Person) -> Str { @characters[person].name }

// Finds someone by their surname or the start of their first name, in either case.
pub fn Cast.find(self, word: Str) -> Person? {
  if word.is_empty() { return none }
  wanted = word.lower_ascii()
  Person(try @characters.find_where(character => {
    character.name.lower_ascii().starts_with(wanted) or character.surname.lower_ascii() == wanted
  }))
}
