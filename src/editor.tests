// Returns the memos of a whole run whose sales change by `trend` each week.
fn memos_of(seed: Int, trend: i8) -> List<Memo> {
  var editor = Editor(4000, random.new(seed)), memos = List<Memo>(), chapter = 9
  while chapter <= editor.last_chapter {
    if editor.review(chapter, 4000 + chapter * trend) is some(memo) { memos.push(memo) }
    chapter += 1
  }

  memos
}

test "no run keeps its first length" (seed: Int, trend: i8) {
  expect not memos_of(seed, trend).is_empty()
}

test "rising sales tend to lengthen a run, and falling sales to shorten it" {
  rising = List.filled_by(100, seed => memos_of(seed, 10)).join([])
  falling = List.filled_by(100, seed => memos_of(seed, -10)).join([])
  expect rising.sum(memo => memo.now - memo.was) > 0 and rising.any(memo => memo.now < memo.was)
  expect falling.sum(memo => memo.now - memo.was) < 0 and falling.any(memo => memo.now > memo.was)
}
