fn listed_numbers(game: Game) -> List<Int> {
  var sheet = Sheet()
  show_ending(edit sheet, game, :walked_out)
  sheet.lines.filter_map(line => (try line.strip_prefix("  #")).cut(' ').0.to_int())
}

test "the ending goes by what was published, and not by the draft" {
  var game = Game(1)
  question = game.published.unanswered()[1]
  suspect = game.published.suspects(question.crime)[0]
  _ = game.write(:reveal(suspect, [question]))
  _ = game.write(:open(:theft, suspect, []))
  expect listed_numbers(game) == [1, 2, 3]

  _ = game.print()
  expect listed_numbers(game) == [1, 3, 4]
}

test "each entry gives its question's number, words and chapter" {
  expect never_answered(Game(1))[1..] == [
    "  #1 Who sent Judith half a photograph? (ch. 4)",
    "  #2 Who stole Digby's racehorse? (ch. 6)",
    "  #3 Who carried Rosamund off the snowy lawn? (ch. 8)",
  ]
}
