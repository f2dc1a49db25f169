// A serial that uses a written case again has to tell the two crimes apart.
import ./helpers { last_reply }

// With the racehorse of chapter six, this first uses up the four written thefts.
fn after_four_thefts(lines: [Str]) -> Text {
  start: List<Str> = ["theft Ambrose", "theft Edmund", "theft Judith", "print"]
  last_reply(start + lines)
}

test "a repeated case opens and asks under its new name" {
  expect after_four_thefts(["theft Digby"]).starts_with(
    "Draft: History repeats itself, in the affair of the second stolen racehorse. On the eve of the Cup, Digby unlocks the stall of his champion, Thunderer, and finds a goat. Ambrose and Edmund, in plain view throughout, cannot be behind it. #7 The second stolen racehorse: Who stole Digby's racehorse?"
  )
}

test "a use counts whoever the victim is, unless it was undone" {
  moves: List<Str> = ["theft Digby", "undo", "theft Montague", "clue 2 Judith", "clue 7 Judith"]
  expect after_four_thefts(moves[..3])
    .contains("#7 The second stolen racehorse: Who stole Montague's racehorse?")
  expect after_four_thefts(moves[..4]).starts_with("Draft: As to the stolen racehorse:")
  expect after_four_thefts(moves).starts_with("Draft: As to the second stolen racehorse:")
}

test "a witness of one theft can be behind its repeat, and the facts tell the two apart" {
  facts = after_four_thefts(["theft Digby", "reveal Georgiana 7", "print", "facts"])
  expect facts.contains("Georgiana was not behind the stolen racehorse (ch. 6)")
  expect not facts.contains("Georgiana was behind the stolen racehorse")
  expect facts.contains("Georgiana was behind the second stolen racehorse (ch. 10)")
}

test "refusals and the readers tell a repeat from the first crime" {
  expect after_four_thefts(["theft Digby", "reveal Edmund 2 7"]).starts_with(
    "! You have written that Edmund was not behind the stolen racehorse (ch. 6) and Edmund was not behind the second stolen racehorse (ch. 10)."
  )
  expect after_four_thefts(["theft Digby", "twist reopen 7"])
    .starts_with("! Nobody stands accused of the second stolen racehorse.")

  readers = after_four_thefts(["theft Digby", "print", "readers"])
  expect readers.count("the stolen racehorse") == 4
  expect readers.count("the second stolen racehorse") == 4
}

test "answering a repeat sells like any other answer, and leaves the first crime unanswered" {
  moves: List<Str> = ["theft Digby", "reveal Georgiana 7", "print"]
  issue = after_four_thefts(moves)
  expect issue.contains("Circulation 3,511 (-445)")
  expect issue.contains(
    "\"Not one prior clue supports your answer to the second stolen racehorse. I have checked twice.\" - Rev. Septimus Pike (Puzzlers)"
  )

  ending = after_four_thefts(moves + ["quit"])
  expect ending.words().filter_map(word => (try word.strip_prefix("#")).to_int())
    == [1, 2, 3, 4, 5, 6]
  expect ending.contains("#2 Who stole Digby's racehorse? (ch. 6)")
}

test "a reopened question keeps its crime's name and wording" {
  repeat = after_four_thefts(["theft Digby", "reveal Georgiana 7", "print", "twist reopen 7"])
  expect repeat.contains("Georgiana's confession about the second stolen racehorse was a lie")
  expect repeat.contains("#8 The second stolen racehorse: Who stole Digby's racehorse?")

  first = after_four_thefts(["theft Digby", "reveal Judith 2", "print", "twist reopen 2"])
  expect first.contains("Judith's confession about the stolen racehorse was a lie")
  expect first.contains("#8 Who stole Digby's racehorse?")
}

test "the ending lists each repeat under its own name" {
  chapter: List<Str> = ["haunt Digby", "haunt Digby", "haunt Digby", "print"]
  ending = last_reply(chapter + chapter + chapter + ["quit"])
  expect ending.count("#") == 12
  expect ending.contains(each([
    "#4 Who is the Grey Nun that haunts Digby? (ch. 9)",
    "#8 The second Grey Nun: Who is the Grey Nun that haunts Digby? (ch. 10)",
    "#11 The second voice in the well: Whose voice calls to Digby from the well? (ch. 11)",
    "#12 The third Grey Nun: Who is the Grey Nun that haunts Digby? (ch. 11)",
  ]))
}
