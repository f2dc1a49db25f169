// Whom the player means by a surname or a full name.
import ./helpers { last_reply, last_words }

test "a shared surname is refused, one that was given up is unknown, and an initial still works" {
  moves: List<Str> = ["wedding Judith Digby", "haunt marchmont", "haunt Nettleship", "haunt J"]
  expect last_words(moves[..2]) == "! Which Marchmont? Digby or Judith."
  expect last_reply(moves[..3]).starts_with("! Who? The cast are ")
  expect last_reply(moves[..3]).ends_with("1 page left]")
  expect last_reply(moves).contains("#4 Who is the Grey Nun that haunts Judith?")
}

test "a shared surname is refused even if only one of the two could make the move" {
  moves: List<Str> = ["wedding Judith Digby", each("murder Digby", "vanish Digby"), "print"]
  line = each("haunt Marchmont", "twist haunt Marchmont", "twist quarrel Digby and Marchmont")
  expect last_words(moves + [line]) == "! Which Marchmont? Digby or Judith."
}

test "a newcomer's surname can be taken once she has arrived" {
  expect last_reply(["wedding Ambrose Lovelace"]).starts_with("! Who? The cast are ")
  moves: List<Str> = ["wedding Ambrose Lovelace", "arrive", "wedding Ambrose Lovelace"]
  expect last_words(moves).ends_with(" He is Ambrose Lovelace now.")
  expect last_words(moves + ["print", "haunt Lovelace"]) == "! Which Lovelace? Ambrose or Lydia."
}

test "a full name writes the same scene as an initial" {
  (full, short) = each(
    ("haunt Ambrose Blackwood", "haunt A"),
    ("clue 1 g dunmore", "clue 1 G"),
    ("romance Ambrose Blackwood Georgiana Dunmore", "romance A G"),
  )
  expect last_reply([full]) == last_reply([short]) and last_reply([full]).starts_with("Draft: ")
}

test "someone else's surname after a first name is a second person" {
  expect last_reply(["romance Judith Blackwood"]) == last_reply(["romance Judith Ambrose"])
  expect last_words(["haunt Judith Blackwood"]) == "! Write it as `haunt NAME`."
}

test "after a wedding, a full name has the married surname, and says which of the two is meant" {
  wedding = "wedding Judith Digby"
  expect last_words([wedding, "haunt Marchmont"]) == "! Which Marchmont? Digby or Judith."
  expect last_words([wedding, "haunt Judith Nettleship"]).starts_with("! Who? The cast are ")
  expect last_words([wedding, "romance Judith Marchmont"]) == "! Write it as `romance NAME NAME`."
  expect last_words([wedding, "haunt Judith Marchmont"])
    .contains("#4 Who is the Grey Nun that haunts Judith?")
}

test "a comma inside a full name counts as a space, but `and` makes two names" {
  expect last_reply(["haunt Ambrose, Blackwood"]) == last_reply(["haunt A"])
  expect last_words(["quarrel Ambrose, Blackwood"]) == "! Write it as `quarrel NAME NAME`."
  expect last_words(["quarrel Ambrose and Blackwood"]) == "! That takes two different people."
}
