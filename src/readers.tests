import ./story_helpers { ada, barnaby, clara, open }

fn topics(circle: Circle, canon: Canon) -> List<Topic> {
  Readers { circle }.read(canon).feelings.map(feeling => feeling.topic)
}

test "different readers remember different threads" {
  var canon = Canon()
  ghost = open(edit canon, :haunting, ada)
  letters = open(edit canon, :blackmail, ada)
  expect Circle.romantics.stance(canon, ghost, 5) is :hooked
  expect Circle.romantics.stance(canon, letters, 5) is :forgotten
  expect Circle.gossips.stance(canon, ghost, 5) is :forgotten
  expect Circle.gossips.stance(canon, letters, 5) is :hooked
}

test "a clue renews memory, and only exposing a red herring renews patience" {
  var canon = Canon()
  theft = open(edit canon, :theft, ada)
  for _ in 0..6 { canon.end_chapter() }
  expect topics(:gossips, canon) == [:bored]
  _ = canon.write(:clue(theft, clara))
  expect topics(:gossips, canon) == [:forgot, :impatient]

  canon.end_chapter()
  _ = canon.write(:alibi(theft, barnaby))
  expect Circle.gossips.stance(canon, theft, 8) is :impatient
  _ = canon.write(:alibi(theft, clara))
  expect Circle.gossips.stance(canon, theft, 8) is :hooked
}

test "readers cheer one revelation of two clued questions, but not two revelations or late clues" {
  var canon = Canon()
  questions: List<Question> = [open(edit canon, :theft, ada), open(edit canon, :haunting, ada)]
  for question in questions { _ = canon.write(:clue(question, clara)) }
  var rushed = copy canon
  _ = canon.write(:clue(questions[0], barnaby))
  canon.end_chapter()
  var separate = copy canon

  _ = canon.write(:reveal(clara, questions))
  _ = rushed.write(:reveal(clara, questions))
  _ = separate.write(:reveal(barnaby, [questions[0]]))
  _ = separate.write(:reveal(clara, [questions[1]]))
  circle = each(Circle.all)
  expect topics(circle, canon) == [:fair, :fair, :cheer, :bored]
  expect topics(circle, separate) == [:fair, :fair, :bored]
  expect topics(circle, rushed)
    == [:sensation, :sensation, :evidence, :evidence, :unfair, :unfair, :bored]
}

test "a twist costs trust even when it's a fair answer" {
  var canon = Canon()
  theft = open(edit canon, :theft, ada)
  _ = canon.write(:clue(theft, ada))
  canon.end_chapter()
  _ = canon.write(:reveal(ada, [theft]), is_twist: true)
  expect Circle.all.map(circle => Readers { circle }.read(canon).after.trust) == [38, 42, 47, 44]
}

test "a wedding needs a courtship in an earlier chapter" {
  var canon = Canon()
  _ = canon.write(:romance(barnaby, ada))
  has_waited = each(false, true)
  if has_waited { canon.end_chapter() }
  _ = canon.write(:wedding(ada, barnaby))
  expect topics(:romantics, canon).has(if has_waited { :wedding } else { :hasty_wedding })
}

test "a question keeps readers, unless the serial ends on it" {
  var canon = Canon()
  readers = Readers { circle: :thrill_seekers }
  expect readers.read(canon).after.copies == 803
  _ = open(edit canon, :murder, ada)
  expect readers.read(canon).after.copies == 1031
  expect readers.read(canon, is_finale: true).after == Readers { ..readers, copies: 836, trust: 45 }
}

test "a fifth question at once is a muddle" {
  var canon = Canon()
  for _ in 0..5 { _ = open(edit canon, :theft, ada) }
  expect topics(each(Circle.all), canon)[3..5] == [:sensation, :muddled]
}

test "memory and patience last just as many weeks as `readers` says" {
  circle = each(Circle.all)
  mystery = each(Mystery.all)
  var canon = Canon()
  question = open(edit canon, mystery, ada)
  memory = circle.memory + (if is_favourite(circle, mystery) { 2 } else { 0 })
  expect circle.stance(canon, question, 1 + memory) is not :forgotten
  expect circle.stance(canon, question, 2 + memory) is :forgotten

  for _ in 0..=circle.patience {
    canon.end_chapter()
    _ = canon.write(:clue(question, clara))
  }

  expect circle.stance(canon, question, 1 + circle.patience) is :hooked
  expect circle.stance(canon, question, 2 + circle.patience) is :impatient
}

// Writes a scene, and returns how much the romantics enjoy it.
fn romantic_points(edit canon: Canon, move: Move) -> Int {
  scene = canon.write(move)
  Circle.romantics.feelings_about(canon, scene).sum(feeling => feeling.points)
}

test "a kind of scene pleases less if it's in this chapter or the last already" {
  var canon = Canon()
  expect romantic_points(edit canon, :romance(ada, barnaby)) == 8
  (chapters_later, points) = each((0, 4), (1, 4), (2, 8))
  for _ in 0..chapters_later { canon.end_chapter() }
  expect romantic_points(edit canon, :romance(barnaby, clara)) == points
}

test "a wedding pays for up to three of the couple's romances" {
  var canon = Canon()
  (romances, points) = each((0, -3), (1, 12), (2, 24), (3, 36), (4, 36))
  _ = canon.write(:romance(barnaby, clara))
  for _ in 0..romances { _ = canon.write(:romance(ada, barnaby)) }
  canon.end_chapter()
  expect romantic_points(edit canon, :wedding(ada, barnaby)) == points
}

test "an arrival pleases Gossips like a quarrel, Romantics like half a romance, and less each time" {
  var canon = Canon()
  for points in [[0, 4, 0, 7], [0, 2, 0, 3], [0, 1, 0, 2]] {
    scene = canon.write(:arrive)
    expect Circle.all.map(
      circle => circle.feelings_about(canon, scene).sum(feeling => feeling.points)
    ) == points
  }
}

test "forgotten questions cost trust too, even in the last chapter" {
  var canon = Canon()
  (questions, trust) = each((4, 50), (5, 47), (7, 41))
  for _ in 0..questions { _ = open(edit canon, :theft, ada) }
  for _ in 0..9 { canon.end_chapter() }
  circle = each(Circle.all)
  expect topics(circle, canon) == [:bored]
  expect Readers { circle }.read(canon, is_finale: each(false, true)).after.trust == trust
}

test "fair answers are set against the open questions before a twist's price is taken" {
  var canon = Canon()
  (left_open, trust) = each((5, 38), (6, 36))
  for _ in 0..left_open + 2 { _ = open(edit canon, :theft, ada) }
  questions = canon.unanswered()
  for question in questions[..2] { _ = canon.write(:clue(question, clara)) }
  _ = canon.write(:alibi(questions[0], clara))
  canon.end_chapter()
  _ = canon.write(:reveal(clara, questions[..2]), is_twist: true)
  expect Readers { circle: :puzzlers }.read(canon).after.trust == trust
}
