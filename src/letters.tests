import ./readers { Charge, Reaction, Readers }
import ./story_helpers { ada, alphabet_serial, barnaby }

fn reaction(circle: Circle, felt: [(Topic, Int)]) -> Reaction {
  feelings =
    felt.map(((topic, points)) => Feeling { topic, subject: :people([ada, barnaby]), points })
  Reaction { before: Readers { circle }, after: Readers { circle }, feelings, charge: Charge(0) }
}

fn texts(edit postbag: Postbag, take reactions: List<Reaction>) -> List<Text> {
  postbag.open(alphabet_serial(), Issue { chapter: 9, reactions, memo: none })
    .map(letter => letter.text)
}

test "the two who feel most strongly write, whether pleased or not" {
  var postbag = Postbag()
  expect texts(edit postbag, [
    reaction(:puzzlers, [(:hasty_wedding, -5)]),
    reaction(:romantics, [(:hasty_wedding, -3), (:romance, 8)]),
    reaction(:gossips, [(:romance, 3)]),
  ])
    == [
      "Oh, Ada and Barnaby! I have pressed the page in my prayer book.",
      "When, pray, were the banns read for Ada and Barnaby?",
    ]
}

test "the unmoved don't write, and nobody sends the same letter twice running" {
  var postbag = Postbag()
  expect texts(edit postbag, [reaction(:puzzlers, [(:romance, 0)])]).is_empty()
  moved = reaction(:gossips, [(:quarrel, 5)])
  first = texts(edit postbag, [moved])
  second = texts(edit postbag, [moved])
  expect first[0] != second[0]
}
