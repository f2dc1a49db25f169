// The characters of the serial, who are drawn from a seed.
import random

pub const first_cast_size = 7
pub const newcomer_count = 9
pub const full_cast_size = first_cast_size + newcomer_count

// A position in the cast. The newcomers come last, in the order that they arrive.
pub type Person = Int where 0 <= it < full_cast_size

// How many people a story has introduced, whatever has become of them since.
pub type Headcount = Int where first_cast_size <= it <= full_cast_size

pub table Gender | subject: Str | object: Str | possessive: Str {
  woman          | "she"        | "her"       | "her"
  man            | "he"         | "him"       | "his"
}

pub data Character {
  name: Text,
  birth_surname: Text,  // names.stet says what it is after any weddings.
  gender: Gender,
  role: Text,
  habit: Text,
  motive: Text,  // What they say if they're unmasked.
}

// It includes those who have yet to arrive. `Canon.people` says who may be shown.
pub data Cast { characters: List<Character> } where characters.size == full_cast_size

// Each pair is a woman's and a man's. Each pair of names has an initial of its own, so that one
// letter is enough to name anyone in a cast.
const names: List<(Text, Text)> = [
  ("Ada", "Ambrose"),
  ("Beatrice", "Barnaby"),
  ("Clara", "Cornelius"),
  ("Dorothea", "Digby"),
  ("Edith", "Edmund"),
  ("Flora", "Felix"),
  ("Georgiana", "Gideon"),
  ("Hester", "Horace"),
  ("Isolde", "Ivor"),
  ("Judith", "Jasper"),
  ("Lydia", "Lucius"),
  ("Maud", "Montague"),
  ("Octavia", "Oswald"),
  ("Prudence", "Percival"),
  ("Rosamund", "Rupert"),
  ("Sybil", "Silas"),
]

const roles: List<(Text, Text)> = [
  ("heiress", "heir"),
  ("governess", "tutor"),
  ("housekeeper", "butler"),
  ("nurse", "doctor"),
  ("organist", "curate"),
  ("medium", "mesmerist"),
  ("retired soprano", "retired tenor"),
  ("explorer", "sea captain"),
  ("poor relation", "family solicitor"),
  ("botanist", "astronomer"),
]

const surnames: List<Text> = [
  "Ashgrove", "Blackwood", "Carstairs", "Dunmore", "Fairfax", "Grimsby", "Hallow", "Lovelace",
  "Marchmont", "Nettleship", "Pargeter", "Quill", "Ravenscroft", "Thorne", "Vane", "Winterbourne",
]

const habits: List<Text> = [
  "is never seen without gloves",
  "walks the moor at night",
  "will not speak of Trieste",
  "burns every letter unread",
  "keeps a raven",
  "laughs at funerals",
  "owes money in three counties",
  "always sits facing the door",
  "is too kind by half",
  "faints at the smell of violets",
]

const motives: List<Text> = [
  "It should all have been mine!",
  "I did it for love, and I would again.",
  "You have forgotten my mother. I have not.",
  "Have you any idea what I owe?",
  "Twenty years, and not one word of thanks!",
  "The winters here are so very long.",
  "Ask them what became of the first will!",
  "I swore it over my brother's grave.",
]

// Only newcomers draw on these three, since a longer list above would change every seed's first
// cast.
const newcomer_roles: List<(Text, Text)> = [
  ("lady's companion", "private secretary"),
  ("portrait painter", "landscape gardener"),
  ("exiled countess", "exiled count"),
  ("missionary", "archdeacon"),
  ("lady novelist", "war correspondent"),
  ("rich widow", "half-pay colonel"),
]

const newcomer_habits: List<Text> = [
  "travels with a locked hatbox",
  "stops every clock at ten past four",
  "has never been seen to eat",
  "turns the mirrors to the wall",
  "talks Portuguese while asleep",
  "counts the spoons after dinner",
]

const newcomer_motives: List<Text> = [
  "I crossed two oceans for this!",
  "Not one of you remembered my face.",
  "This house was built with my father's money!",
  "You should have answered my letters.",
  "I was promised a room with a fire.",
  "It worked so well at Biarritz.",
  "Somebody had to pay for Trieste!",
  "I only wanted to be asked to stay.",
]

fn Gender.pick(self, pair: (Text, Text)) -> Text {
  if self is :woman { pair.0 } else { pair.1 }
}

// Returns a different item for each person. Only a newcomer can get one of the `extras`.
fn deal<T: Equal + Copy>(
  edit rng: random.Rng,
  edit newcomer_rng: random.Rng,
  items: [T],
  extras: [T],
) -> List<T> {
  first = rng.sample(items, first_cast_size)
  left = items.filter(item => not first.has(item)) + extras
  first + newcomer_rng.sample(left, newcomer_count)
}

// Returns as many women as men, in a random order.
fn balanced_genders(edit rng: random.Rng, count: Size) -> List<Gender> {
  var genders = List.filled_by(count, at => Gender.all[at % 2])
  rng.shuffle(edit genders)
  genders
}

pub fn Cast.generate(edit rng: random.Rng) -> Cast {
  // The newcomers take no draw from `rng`, which goes on to decide the first chapters and the
  // editor.
  var newcomer_rng = copy rng
  var name_pairs = deal(edit rng, edit newcomer_rng, names, [])
  name_pairs[..first_cast_size].sort()
  role_pairs = deal(edit rng, edit newcomer_rng, roles, newcomer_roles)
  drawn_surnames = deal(edit rng, edit newcomer_rng, surnames, [])
  drawn_habits = deal(edit rng, edit newcomer_rng, habits, newcomer_habits)
  drawn_motives = deal(edit rng, edit newcomer_rng, motives, newcomer_motives)

  // Seven can't be balanced, so the first newcomer gets the gender that they leave over.
  half = full_cast_size / 2
  genders = balanced_genders(edit rng, half) + balanced_genders(edit newcomer_rng, half)
  characters = List.filled_by(full_cast_size, at => Character {
    name: genders[at].pick(name_pairs[at]),
    birth_surname: drawn_surnames[at],
    gender: genders[at],
    role: genders[at].pick(role_pairs[at]),
    habit: drawn_habits[at],
    motive: drawn_motives[at],
  })

  Cast { characters }
}

pub fn Cast.name(self, person: Person) -> Str { @characters[person].name }
