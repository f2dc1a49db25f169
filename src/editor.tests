fn new_editor(seed: Int) -> Editor { Editor(Sales { chapter: 8, copies: 4000 }, random.new(seed)) }

// Whether the editor will look at this chapter's sales, which only a test may know beforehand.
pub fn looks_at(editor: Editor, chapter: Int) -> Bool { chapter == editor.next_review }

// Returns the memos of a whole run whose sales change by `trend` each week.
fn memos_of(seed: Int, trend: i8) -> List<Memo> {
  var editor = new_editor(seed), memos = List<Memo>(), chapter = 9
  while chapter <= editor.last_chapter {
    if editor.review(chapter, 4000 + chapter * trend) is some(memo) { memos.push(memo) }
    chapter += 1
  }

  memos
}

test "no run keeps its first length" (seed: Int, trend: i8) {
  expect not memos_of(seed, trend).is_empty()
}

test "rising sales tend to lengthen a run, and falling sales to shorten it" {
  rising = List.filled_by(100, seed => memos_of(seed, 10)).join([])
  falling = List.filled_by(100, seed => memos_of(seed, -10)).join([])
  expect rising.sum(memo => memo.now - memo.was) > 0 and rising.any(memo => memo.now < memo.was)
  expect falling.sum(memo => memo.now - memo.was) < 0 and falling.any(memo => memo.now > memo.was)
}

test "the editor looks every two to four weeks, and one time in three goes against the sales" {
  runs = List.filled_by(900, seed => memos_of(seed, 10))

  // A first look always changes the run. The margin is three standard deviations.
  expect (runs.count(memos => memos[0].now < memos[0].was) - 300).abs() <= 42

  var gaps = Set<Int>()
  for seed in 0..100 {
    var editor = new_editor(seed)
    expect editor.review(10, 4100) is none and editor.review(11, 4100) is not none
    gaps.add(editor.next_review - 11)
  }

  expect gaps.keys().sorted() == [2, 3, 4]
}

test "sales are compared with those at the editor's last look" (seed: Int) {
  var editor = new_editor(seed)
  _ = editor.review(11, 6000)
  expect editor.review(editor.next_review, 5000)?.reason is none
    | some(:selling_badly | :gap_to_fill)
}

test "a note cites the last look, even if that one brought no note" {
  // The longest run can't be spun out, so a look brings a note only if it cuts the run.
  var cited = List<Sales>()
  for seed in 0..20 {
    var editor = Editor { ..new_editor(seed), last_chapter: longest_run }
    if editor.review(11, 6000) is none and editor.review(editor.next_review, 5000) is some(memo) {
      cited.push_unique(memo.last_look)
    }
  }

  expect cited == [Sales { chapter: 11, copies: 6000 }]
}
