// What the readers remember, what costs their trust, and what that does to sales.
import ../session { Session }
import ./helpers { last_reply, reply, trust_after }

fn never_answering(weeks: Size) -> List<Str> {
  var lines = List<Str>()
  for _ in 0..weeks { lines += ["haunt A", "romance A D", "quarrel A D", "print"] }
  lines
}

test "the desk and `readers` say that a question is forgotten just when its answer would go unfelt" {
  // The Gossips last heard of the racehorse in chapter 7, and remember it for three quiet weeks.
  (weeks, is_forgotten) = each((2, false), (3, true))
  var session = Session(1)
  for _ in 0..weeks {
    for line in ["clue 1 Digby", "clue 3 Judith", "print"] { _ = session.respond(line) }
  }

  notes = reply(edit session, "desk").cut_text("#2").1 else panic("the racehorse is on the desk")
  expect notes.cut_text("#3").0.contains("Gossips") == is_forgotten
  gossips =
    reply(edit session, "readers").cut_text("Gossips").1 else panic("the Gossips are readers")
  expect gossips.contains("forgotten: the stolen racehorse") == is_forgotten

  for line in ["reveal Montague 2", "print"] { _ = session.respond(line) }
  expect session.game.readership[3].trust == if is_forgotten { 50 } else { 52 }
}

test "each open question beyond four costs trust every week, as a line under the rows says" {
  (weeks, trust, circulation, last_line) = each(
    (1, 50, "4,388", "in suspense"),
    (2, 47, "4,417", "5 questions are open, which costs every circle 3 trust."),
    (3, 41, "4,539", "6 questions are open, which costs every circle 6 trust."),
  )
  expect trust_after(never_answering(weeks)) == [trust, trust, trust, trust]
  issue = last_reply(never_answering(weeks))
  expect issue.contains("Circulation {circulation} ") and issue.contains(" {last_line}  You earn")
}

test "a fifth question costs nothing if its chapter leaves only four open" {
  moves: List<Str> = ["haunt A", "print", "theft D", "reveal G 1", "print"]
  expect trust_after(moves) == [52, 50, 50, 52]
  expect last_reply(moves).contains("Circulation 4,294 ")
  expect not last_reply(moves).contains("questions are open")
}

test "a twist's price comes on top of the cost of open questions" {
  moves: List<Str> = ["murder A", "theft D", "print", "twist quarrel A D", "print"]
  expect trust_after(moves[..3]) == [47, 47, 47, 47]
  expect trust_after(moves) == [32, 36, 41, 38]
  expect last_reply(moves).contains("Circulation 3,983 ")
}

test "a good chapter isn't blamed for the sales that lost trust costs, and a thin one still is" {
  moves: List<Str> = [
    "twist reveal R 1 2 3",
    "print",
    "haunt A",
    "romance G J",
    "quarrel A D",
    "print",
  ]
  expect last_reply(moves[..2]).contains("Puzzlers        146  -854  trust -13  -63  lied to")
  expect last_reply(moves).contains(each([
    "Puzzlers          0  -146  trust -13  +0  no longer trust you",
    "Romantics       440   -18  trust 3    +0  no longer trust you",
    "Thrill-seekers  818   +24  trust 23   +0  a new sensation",
    "Gossips         569    -9  trust 11   +0  no longer trust you",
  ]))
  expect last_reply(["romance A D", "print"])
    .contains("Thrill-seekers    911  -89  trust 50  +0  too little to hold them")
}

test "a writer who pleases every circle and never answers is evicted" {
  ending = last_reply(never_answering(9))
  expect ending.contains("You owe 43s. Your trunk is on the pavement.")
  expect ending.contains("breaks off at chapter 17")
}
