import ./stories { ada, barnaby, clara, open }

test "one revelation answers several questions, and leaves the others open" {
  var canon = Canon()
  theft = open(edit canon, :theft, ada)
  ghost = open(edit canon, :haunting, ada)
  second_theft = open(edit canon, :theft, ada)
  expect canon.unanswered().map(question => question.number) == [1, 2, 3]
  expect theft.crime != second_theft.crime

  _ = canon.write(:reveal(barnaby, [second_theft, theft]))
  expect canon.unanswered() == [ghost]
}

test "a clue is fair if it's in an earlier chapter, and names that question and that culprit" {
  var canon = Canon()
  theft = open(edit canon, :theft, ada)
  ghost = open(edit canon, :haunting, ada)
  fair = canon.write(:clue(theft, barnaby))
  _ = canon.write(:clue(theft, clara))
  _ = canon.write(:clue(ghost, barnaby))
  canon.end_chapter()
  _ = canon.write(:clue(theft, barnaby))
  expect canon.fair_clues(theft, barnaby, 1).is_empty()
  expect canon.fair_clues(theft, barnaby, 2) == [fair]
}

test "moves that make no sense are refused" {
  var canon = Canon()
  theft = open(edit canon, :theft, ada)
  expect canon.write(:wedding(ada, ada)) fails :same_person
  expect canon.write(:reveal(clara, [])) fails :no_questions
  expect canon.write(:reveal(clara, [theft, theft])) fails :repeated_question

  _ = canon.write(:reveal(clara, [theft]))
  expect canon.write(:reveal(barnaby, [theft])) fails :not_open(_)
  expect canon.write(:clue(theft, clara)) fails :not_open(_)
}
