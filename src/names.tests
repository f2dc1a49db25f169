import ./cast { cast_of }

test "everyone answers to their name, their initial and their surname" (seed: Int) {
  cast = cast_of(seed)
  unwed = Names.after(cast, [])
  for person, character in cast.characters {
    expect unwed.find(character.name.upper_ascii(), 16) == [person]
    expect unwed.find(character.name.first_bytes(1), 16) == [person]
    expect unwed.find(character.birth_surname, 16) == [person]
  }

  expect unwed.find("", 16) == [] and unwed.find("zebedee", 16) == []
}

test "nobody answers to a name before arriving" (seed: Int, headcount: Headcount) {
  cast = cast_of(seed)
  unwed = Names.after(cast, [])
  for person, character in cast.characters {
    for word in [character.name[..], character.name.first_bytes(1), character.birth_surname[..]] {
      found = unwed.find(word, headcount)
      expect if person < headcount { found == [person] } else { found == [] }
    }
  }
}
