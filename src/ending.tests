fn listed_numbers(game: Game) -> List<Int> {
  var sheet = Sheet()
  show_ending(edit sheet, game, :walked_out)
  sheet.lines.filter_map(line => (try line.strip_prefix("  #")).cut(' ').0.to_int())
}

test "the ending goes by what was published, and not by the draft" {
  var game = Game(1)
  question = game.published.unanswered()[1]
  suspect = game.published.suspects(question.crime)[0]
  _ = game.write(:reveal(suspect, [question]))
  _ = game.write(:open(:theft, question.crime.victim, []))
  expect listed_numbers(game) == [1, 2, 3]

  _ = game.print()
  expect listed_numbers(game) == [1, 3, 4]
}

test "each entry gives its question's number, words and chapter" {
  expect never_answered(Game(1))[1..] == [
    "  #1 Who sent Judith half a photograph? (ch. 4)",
    "  #2 Who stole Digby's racehorse? (ch. 6)",
    "  #3 Who carried Rosamund off the snowy lawn? (ch. 8)",
  ]
}

test "the critics' notice agrees with the figures below it" {
  opened = each(1, 3, 12)
  answered = each(0..=opened)
  fair = each(0..=answered)
  circulation = each(0, 4999, 5000, 6999, 7000)
  notice = Tally { opened, answered, fair }.notice(circulation)
  expect notice.contains("loose ends") == (circulation >= 7000 and answered < opened)
  expect ["talk of the age", "clockwork", "faultless"].any(praise => notice.contains(praise))
    == (fair == opened)
}
