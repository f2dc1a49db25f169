test "every case names its victim and its culprit, and has evidence for any number of clues" {
  case = of(each(Mystery.all), each(0..5))
  expect case.question.contains("<victim>") and case.opening.contains("<victim>")
  expect case.solution.contains("<culprit>")
  expect Set.of(List.filled_by(50, earlier => case.evidence(earlier))).size == 8
}
