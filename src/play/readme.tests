// The example that README.md walks a new player through.
import ../sheet { as_printed }
import ./helpers { last_reply, session_after }

const first_draft: List<Str> = ["clue 1 Georgiana", "clue 3 Georgiana", "romance Georgiana Judith"]

test "the first week's figures are as README.md shows them" {
  var session = session_after(first_draft)
  figures = """
    -- Circulation 4,052 (+52) ---------------------------------------------------
      Puzzlers        1,055   +55  trust 50  +0  in suspense
      Romantics       1,079   +79  trust 50  +0  in suspense
      Thrill-seekers    851  -149  trust 50  +0  losing patience
      Gossips         1,067   +67  trust 50  +0  in suspense

      You earn 40s. and the rent is 45s. You have 30s. left.
    """
  expect as_printed(session.respond("print")).contains(figures)
}

test "the second week brings a cheer, and leaves Ambrose needing a twist" {
  moves = first_draft + ["print", "reveal Georgiana 1 3", "murder Ambrose", "print"]
  expect last_reply(moves).contains(each("Circulation 5,000 ", "it all fits!"))
  expect last_reply(moves + ["quarrel Ambrose Digby"])
    .starts_with("! You have written that Ambrose is dead")
  expect last_reply(moves + ["twist quarrel Ambrose Digby"])
    .starts_with("Draft: A TWIST! Ambrose is alive")
}
