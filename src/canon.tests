import ./plot { Mystery }
import ./story_helpers { ada, barnaby, clara, digby, horace, open }

test "one revelation answers several questions, and leaves the others open" {
  var canon = Canon()
  theft = open(edit canon, :theft, ada)
  ghost = open(edit canon, :haunting, ada)
  second_theft = open(edit canon, :theft, ada)
  expect canon.unanswered().map(question => question.number) == [1, 2, 3]
  expect theft.crime != second_theft.crime

  _ = canon.write(:reveal(barnaby, [second_theft, theft]))
  expect canon.unanswered() == [ghost]
}

test "a clue is fair if it's in an earlier chapter, and names that crime and that culprit" {
  var canon = Canon()
  theft = open(edit canon, :theft, ada)
  ghost = open(edit canon, :haunting, ada)
  fair = canon.write(:clue(theft, barnaby))
  _ = canon.write(:clue(theft, clara))
  _ = canon.write(:clue(ghost, barnaby))
  canon.end_chapter()
  _ = canon.write(:clue(theft, barnaby))
  expect canon.fair_clues(theft.crime, barnaby, 1).is_empty()
  expect canon.fair_clues(theft.crime, barnaby, 2) == [fair]
}

test "moves that make no sense are refused" {
  var canon = Canon()
  theft = open(edit canon, :theft, ada)
  expect canon.write(:wedding(ada, ada)) fails :same_person
  expect canon.write(:reveal(clara, [])) fails :no_questions
  expect canon.write(:reveal(clara, [theft, theft])) fails :repeated_question

  _ = canon.write(:reveal(clara, [theft]))
  expect canon.write(:reveal(barnaby, [theft])) fails :not_open(_)
  expect canon.write(:clue(theft, clara)) fails :not_open(_)
}

test "a witness can only be the culprit by a twist, which overturns just that alibi" {
  var canon = Canon()
  theft = canon.write(:open(:theft, ada, [barnaby])).opened()
  alibi = Published { fact: :innocent(theft.crime, barnaby), chapter: 1 }
  expect canon.suspects(theft.crime) == [2, 3, 4, 5, 6]
  expect canon.write(:reveal(barnaby, [theft])) fails :contradicts(_)
  expect canon.write(:reveal(clara, [theft]), is_twist: true) fails :needless_twist

  expect canon.write(:reveal(barnaby, [theft]), is_twist: true).overturns == [alibi]
  expect canon.culprit(theft.crime) == barnaby and not canon.holds(alibi.fact)
  expect canon.holds(:innocent(theft.crime, ada))
}

test "the dead and the missing need a twist to appear, and then they stay, or go to gaol" {
  var canon = Canon()
  question = open(edit canon, each(Mystery.murder, Mystery.disappearance), ada)
  _ = canon.write(:clue(question, ada))
  moves: List<Move> = [
    :romance(clara, ada),
    :quarrel(ada, clara),
    :wedding(clara, ada),
    :open(:theft, ada, []),
    :open(:theft, clara, [ada]),
    :reveal(ada, [question]),
  ]
  move = each(moves)
  expect canon.write(move) fails :contradicts(_)
  expect not canon.is_present(ada)

  _ = canon.write(move, is_twist: true)
  expect canon.is_present(ada) == (move is not :reveal(_, _))
  expect (canon.whereabouts(ada) is :in_gaol) == (move is :reveal(_, _))
  expect not canon.holds(:dead(ada)) and not canon.holds(:missing(question.crime))
}

test "an answer brings back the missing, but not the dead" {
  var canon = Canon()
  disappearance = open(edit canon, :disappearance, ada)
  murder = open(edit canon, :murder, barnaby)
  _ = canon.write(:reveal(clara, [disappearance, murder]))
  expect canon.is_present(ada) and not canon.is_present(barnaby)
}

test "a widow can marry again, and a wife can't" {
  var canon = Canon()
  _ = canon.write(:wedding(ada, barnaby))
  expect canon.write(:wedding(clara, ada)) fails :contradicts(_)

  _ = open(edit canon, :murder, barnaby)
  expect not canon.write(:wedding(clara, ada)).is_twist()
}

test "taking back a confession opens a new question, and the old alibis still stand" {
  var canon = Canon()
  theft = open(edit canon, :theft, ada)
  _ = canon.write(:alibi(theft, barnaby))
  expect canon.write(:alibi(theft, barnaby)) fails :already_cleared
  expect canon.write(:reopen(theft.crime, clara), is_twist: true) fails :no_confession

  _ = canon.write(:reveal(clara, [theft]))
  expect canon.write(:reopen(theft.crime, clara)) fails :contradicts(_)
  _ = canon.write(:reopen(theft.crime, clara), is_twist: true)
  again = Question { ..theft, number: 2 }
  expect canon.unanswered() == [again]
  expect canon.write(:reveal(each(ada, barnaby, clara), [again])) fails :contradicts(_)
}

test "a rescue clears its victim once of each crime since, and of no other" {
  var canon = Canon()
  before = open(edit canon, :theft, barnaby)
  _ = canon.write(:reveal(clara, [before]))
  abduction = open(edit canon, :disappearance, ada)
  _ = canon.write(:reopen(before.crime, clara), is_twist: true)
  during = open(edit canon, :theft, barnaby)
  _ = canon.write(:alibi(open(edit canon, :haunting, barnaby), ada))

  rescue = canon.write(:reveal(digby, [abduction]))
  expect rescue.absences == [Absence { crime: during.crime, person: ada }]
  after = open(edit canon, :theft, barnaby)
  expect [before, during, after].map(question => canon.suspects(question.crime).has(ada))
    == [true, false, true]
}

test "someone who crept home by a twist has no alibi" {
  var canon = Canon()
  abduction = open(edit canon, :disappearance, ada)
  theft = open(edit canon, :theft, barnaby)
  if each(true, false) {
    _ = canon.write(:reveal(ada, [abduction]), is_twist: true)
    _ = canon.write(:quarrel(ada, clara), is_twist: true)  // She slips her escort.
  } else {
    _ = canon.write(:quarrel(ada, clara), is_twist: true)
    _ = canon.write(:reveal(clara, [abduction]))
  }

  expect not canon.write(:reveal(ada, [theft])).is_twist()
}

test "no move can name a newcomer before they arrive, and any can afterward" {
  var canon = Canon()
  theft = open(edit canon, :theft, ada)
  moves: List<Move> = [
    :open(:murder, horace, []),
    :open(:theft, ada, [horace]),
    :clue(theft, horace),
    :romance(horace, ada),
    :quarrel(ada, horace),
    :wedding(ada, horace),
  ]
  move = each(moves)
  expect canon.write(move, is_twist: each(false, true)) fails :not_arrived

  expect canon.write(:arrive).newcomer() == horace
  expect canon.write(move).move == move
}

test "a newcomer is cleared of the crimes on earlier pages, even once they're reopened" {
  var canon = Canon()
  solved = open(edit canon, :theft, ada)
  _ = canon.write(:reveal(clara, [solved]))
  before = open(edit canon, :theft, ada)
  _ = canon.write(:arrive)
  after = open(edit canon, :theft, ada)
  reopened = canon.write(:reopen(solved.crime, clara), is_twist: true).opened()

  earlier = each(before, reopened)
  expect not canon.suspects(earlier.crime).has(horace)
  expect canon.write(:alibi(earlier, horace)) fails :already_cleared
  expect canon.write(:reveal(horace, [after, earlier])) fails :contradicts(_)
  expect canon.suspects(after.crime).has(horace)
  expect not canon.write(:reveal(horace, [after])).is_twist()
}

test "a prisoner's marriage lasts" {
  var canon = Canon()
  _ = canon.write(:wedding(ada, barnaby))
  _ = canon.write(:reveal(barnaby, [open(edit canon, :theft, ada)]))
  expect canon.write(:wedding(ada, clara)) fails :contradicts(_)
}

test "someone who slipped their escort has no alibi" {
  var canon = Canon()
  _ = canon.write(:reveal(clara, [open(edit canon, :theft, ada)]))
  ghost = open(edit canon, :haunting, ada)
  _ = canon.write(:quarrel(ada, clara), is_twist: true)
  expect not canon.write(:reveal(clara, [ghost])).is_twist()
}

test "a release clears the crimes of the last stay, and not those of one that was overturned" {
  var canon = Canon()
  first = open(edit canon, :theft, ada)
  second = open(edit canon, :theft, ada)
  _ = canon.write(:reveal(clara, [first]))
  at_large = open(edit canon, :haunting, ada)
  _ = canon.write(:reveal(clara, [second]), is_twist: true)
  locked_up = open(edit canon, :haunting, ada)
  _ = canon.write(:reveal(barnaby, [locked_up]))

  expect canon.write(:reopen(second.crime, clara), is_twist: true).ends.is_empty()
  release = canon.write(:reopen(first.crime, clara), is_twist: true)
  expect release.absences == [Absence { crime: locked_up.crime, person: clara }]
  expect canon.suspects(at_large.crime).has(clara) and canon.whereabouts(barnaby) is :in_gaol
}

test "a prisoner who is killed or abducted by a twist has left gaol, and can't be freed from it" {
  var canon = Canon()
  theft = open(edit canon, :theft, ada)
  _ = canon.write(:reveal(clara, [theft]))
  _ = canon.write(:open(each(Mystery.murder, Mystery.disappearance), clara, []), is_twist: true)
  expect canon.whereabouts(clara) is not :in_gaol

  retraction = canon.write(:reopen(theft.crime, clara), is_twist: true)
  expect retraction.ends.is_empty() and retraction.absences.is_empty()
  expect not canon.is_present(clara)
}
