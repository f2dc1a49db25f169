test "an issue shows its chapter, letters, circulation, rent and memo" {
  var game = Game(1)
  _ = game.write(:clue(game.published.unanswered()[2], 0))
  issue = Issue { ..game.print(), memo: Memo { reason: :selling_well, was: 20, now: 22 } }
  var sheet = Sheet()
  show_issue(edit sheet, game, issue, [Letter { circle: :gossips, text: "Well!" }])
  text = sheet.lines.join("\n")
  fee = game.circulation() / 100
  expect text.contains(each([
    ", CHAPTER 9 ==",
    "As to {game.serial.label(game.published.unanswered()[2])}:",
    "  \"Well!\"\n      - Mrs. Crumb, cook (Gossips)",
    "Circulation {game.circulation().with_commas()} ({game.circulation() - 4000})",
    "You earn {fee}s. and the rent is 45s. You have {fee - 10}s. left.",
    "You now end at chapter 22, not 20.",
  ]))
}

test "the story so far leaves out the draft" {
  var game = Game(1), sheet = Sheet()
  _ = game.write(:clue(game.published.unanswered()[0], 0))
  show_story(edit sheet, game)
  expect sheet.lines.filter_map(line => line.cut('.').0.trim().to_int()) == [1, 2, 3, 4, 5, 6, 7, 8]
}
