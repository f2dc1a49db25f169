fn some_clue(game: Game) -> Move { :clue(game.published.unanswered()[0], 0) }

test "a chapter holds three pages, and a revelation takes two" {
  var game = Game(1)
  question = game.published.unanswered()[0]
  revelation = Move.reveal(game.published.suspects(question.crime)[0], [question])
  for _ in 0..2 { _ = game.write(some_clue(game)) }
  expect game.write(revelation) fails DeskError.no_room(2, 1)

  game.undo()
  _ = game.write(revelation)
  expect game.pages_left() == 0
}

test "a draft is published only by printing, and then can't be undone" {
  var game = Game(1)
  expect game.print() fails :blank_draft
  scene = game.write(some_clue(game))
  expect game.published.scenes == Game(1).published.scenes

  expect game.print().chapter == 9
  expect game.undo() fails :blank_draft
  expect game.published.scenes_of(9) == [scene] and game.pages_left() == 3
}

test "a writer who only stalls is evicted" (seed: u64) {
  var game = Game(seed)
  while game.ending() is none {
    _ = game.write(some_clue(game))
    _ = game.print()
  }

  expect game.ending() == :evicted
}
