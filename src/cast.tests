fn cast_of(seed: Int) -> Cast {
  var rng = random.new(seed)
  Cast.generate(edit rng)
}

// Finds a word in a story that has had no wedding.
fn Cast.find_unwed(self, word: Str, headcount: Headcount) -> List<Person> {
  @find(word, headcount, @characters.map(character => character.birth_surname[..]))
}

test "everyone answers to their name, their initial and their surname" (seed: Int) {
  cast = cast_of(seed)
  for person, character in cast.characters {
    expect cast.find_unwed(character.name.upper_ascii(), 16) == [person]
    expect cast.find_unwed(character.name.first_bytes(1), 16) == [person]
    expect cast.find_unwed(character.birth_surname, 16) == [person]
  }

  expect cast.find_unwed("", 16) == [] and cast.find_unwed("zebedee", 16) == []
}

test "the seed decides the cast" {
  expect cast_of(1) == cast_of(1)
  expect cast_of(1) != cast_of(2)
}

test "nobody answers to a name before arriving" (seed: Int, headcount: Headcount) {
  cast = cast_of(seed)
  for person, character in cast.characters {
    for word in [character.name[..], character.name.first_bytes(1), character.birth_surname[..]] {
      found = cast.find_unwed(word, headcount)
      expect if person < headcount { found == [person] } else { found == [] }
    }
  }
}

test "no two of the sixteen share an initial, a surname, a role, a habit or a motive" (seed: Int) {
  characters = cast_of(seed).characters
  expect Set.of(characters.map(character => character.name[0])).size == 16
  expect Set.of(characters.map(character => character.birth_surname)).size == 16
  expect Set.of(characters.map(character => character.role)).size == 16
  expect Set.of(characters.map(character => character.habit)).size == 16
  expect Set.of(characters.map(character => character.motive)).size == 16
}

test "no surname can be taken for the start of a first name" {
  for (woman, man) in names {
    for surname in surnames {
      expect not woman.starts_with(surname) and not man.starts_with(surname)
    }
  }
}
