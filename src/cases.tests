test "every case names its victim and its culprit, and has evidence for any number of clues" {
  case = of(each(Mystery.all), each(0..5), start: 0)
  expect case.question.contains("<victim>") and case.opening.contains("<victim>")
  expect case.solution.contains("<culprit>")
  expect Set.of(List.filled_by(50, earlier => case.evidence(earlier))).size == 8
}

test "a first use keeps its written words, wherever the serial starts" {
  start = each(0..9)
  first_round = List.filled_by(4, nth => of(:theft, nth, start))
  expect thefts.all(case => first_round.has(case))
}

test "a repeat counts the uses of its own case, as far as the longest run goes" {
  expect of(:murder, 4, start: 3).label == "the second body in the lake"
  expect of(:murder, 7, start: 3).label == "the second locked library"
  expect of(:murder, 8, start: 3).label == "the third body in the lake"
  expect of(:murder, 66, start: 3).label == "the seventeenth fall from the tower"
}

test "a solution that names its crime gives the repeat's name" {
  expect of(:haunting, 4, start: 0).solution
    == "<culprit> was the second Grey Nun, in muslin and on wheels."
}
