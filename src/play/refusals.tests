// What the writer is told of a move that makes no sense.
import ./helpers { last_reply, last_words }

test "a move that makes no sense is refused with its reason, and takes no page" {
  moves: List<Str> = ["reveal G", "reveal G 1 1", "clue 9 G", "twist haunt A"]
  expect last_words(moves[..1]) == "! Say which questions it answers, as in `reveal NAME 1 2`."
  expect last_words(moves[..2]) == "! Name each question only once."
  expect last_words(moves[..3]) == "! There is no question #9."
  expect last_words(moves) == "! That contradicts nothing, so write it without `twist`."
  expect last_reply(moves).ends_with("3 pages left]")
}

test "an answered question takes no more clues" {
  expect last_words(["reveal G 1", "clue 1 D"]) == "! Question #1 has been answered already."
}
