pub fn cast_of(seed: Int) -> Cast {
  var rng = random.new(seed)
  Cast.generate(edit rng)
}

test "the seed decides the cast" {
  expect cast_of(1) == cast_of(1)
  expect cast_of(1) != cast_of(2)
}

test "no two of the sixteen share an initial, a surname, a role, a habit or a motive" (seed: Int) {
  characters = cast_of(seed).characters
  expect Set.of(characters.map(character => character.name[0])).size == 16
  expect Set.of(characters.map(character => character.birth_surname)).size == 16
  expect Set.of(characters.map(character => character.role)).size == 16
  expect Set.of(characters.map(character => character.habit)).size == 16
  expect Set.of(characters.map(character => character.motive)).size == 16
}

test "no surname can be taken for the start of a first name" {
  for (woman, man) in names {
    for surname in surnames {
      expect not woman.starts_with(surname) and not man.starts_with(surname)
    }
  }
}
