fn cast_of(seed: Int) -> Cast {
  var rng = random.new(seed)
  Cast.generate(edit rng)
}

test "everyone answers to their name, their initial and their surname" (seed: Int) {
  cast = cast_of(seed)
  for person, character in cast.characters {
    expect cast.find(character.name.upper_ascii()) == person
    expect cast.find(character.name.first_bytes(1)) == person
    expect cast.find(character.surname) == person
  }

  expect cast.find("") is none and cast.find("zebedee") is none
}

test "the seed decides the cast" {
  expect cast_of(1) == cast_of(1)
  expect cast_of(1) != cast_of(2)
}
