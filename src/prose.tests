import ./cast { full_cast_size }
import ./editor { longest_run }
import ./game { pages_per_chapter }
import ./plot { Move, Mystery }
import ./story_helpers { ada, alphabet_serial, barnaby, clara, open }

expect listed([]) == "" and listed(["a"]) == "a" and listed(["a", "b", "c"]) == "a, b and c"
expect spelled(4) == "four" and spelled(9) == "nine" and spelled(10) == "10"

test "a revelation cites the clues of earlier chapters, and no others" {
  var canon = Canon()
  question = open(edit canon, :disappearance, ada)
  _ = canon.write(:clue(question, clara))
  _ = canon.write(:clue(question, barnaby))
  canon.end_chapter()
  _ = canon.write(:clue(question, barnaby))
  scene = canon.write(:reveal(barnaby, [question]))
  text = alphabet_serial().scene(canon, scene)
  expect text.contains("in a hamper. The proof: a timetable marked at the tunnel (ch. 1). ")
  expect text.ends_with("Ada is brought home, thinner but alive.")
}

test "a homecoming says so if it clears someone" {
  var canon = Canon()
  questions: List<Question> = [
    open(edit canon, :disappearance, ada),
    open(edit canon, :disappearance, clara),
  ]
  scene = canon.write(:reveal(barnaby, questions))
  expect alphabet_serial()
    .scene(canon, scene)
    .ends_with(
      "Ada is brought home, thinner but alive, and cannot be behind any crime done in the meantime. Clara is brought home, thinner but alive."
    )
}

test "a twist is announced, and explains what it overturns" {
  var canon = Canon()
  _ = open(edit canon, :murder, ada)
  scene = canon.write(:quarrel(ada, clara), is_twist: true)
  expect alphabet_serial()
    .scene(canon, scene)
    .starts_with("A TWIST! Ada is alive: it was only catalepsy. Ada calls Clara a viper")
}

// Writes a scene, and returns its summary.
fn told(serial: Serial, edit canon: Canon, move: Move, is_twist: Bool = false) -> Text {
  scene = canon.write(move, is_twist)
  serial.scene(canon, scene)
}

fn everyone() -> List<Person> { List.filled_by(full_cast_size, at => Person(at)) }

fn named_in(serial: Serial, text: Str) -> List<Person> {
  everyone().filter(person => text.contains(serial.cast.name(person)))
}

test "a summary names the people that the move was about" {
  serial = Serial { ..alphabet_serial(), phrasing: u8(each(0..7)) }
  var canon = Canon()
  expect named_in(serial, told(serial, edit canon, :open(:theft, ada, [clara]))) == [ada, clara]
  theft = canon.questions()[0]
  moves: List<(Move, List<Person>)> = [
    (:clue(theft, barnaby), [barnaby]),
    (:alibi(theft, 3), [3]),
    (:romance(4, 5), [4, 5]),
    (:quarrel(5, 6), [5, 6]),
    (:wedding(4, 6), [4, 6]),
    (:arrive, [7]),
    (:arrive, [8]),
  ]
  for (move, people) in moves {
    expect named_in(serial, told(serial, edit canon, move)) == people
  }

  expect told(serial, edit canon, :reveal(barnaby, [theft])).starts_with("Barnaby ")
  retraction = told(serial, edit canon, :reopen(theft.crime, barnaby), is_twist: true)
  expect named_in(serial, retraction) == [barnaby]
}

test "a marriage is told of when it begins, and when a murder ends it" {
  serial = Serial { ..alphabet_serial(), phrasing: u8(each(0..3)) }
  var canon = Canon()
  expect told(serial, edit canon, :wedding(ada, clara)).contains(" marrie")
  expect told(serial, edit canon, :open(:murder, clara, []))
    .ends_with("So death parts Ada and Clara.")
}

test "every blank in every template is filled" {
  serial = Serial { ..alphabet_serial(), phrasing: u8(each(0..64)) }
  for mystery in Mystery.all {
    var canon = Canon()
    _ = canon.write(:romance(ada, clara))
    _ = canon.write(:wedding(ada, clara))
    _ = canon.write(:quarrel(ada, clara))
    _ = canon.write(:arrive)
    question = open(edit canon, mystery, ada)
    _ = canon.write(:clue(question, clara))
    _ = canon.write(:alibi(question, clara))
    _ = canon.write(:reveal(barnaby, [question]))
    expect not serial.question(question).contains("<")
    for scene in canon.scenes { expect not serial.scene(canon, scene).contains("<") }
  }
}

// The first eight chapters have a scene each, and any later page can open a mystery.
const most_crimes = 8 + (longest_run - 8) * pages_per_chapter

test "no two crimes share a name or a question's wording, whoever their victims are" {
  serial = Serial { ..alphabet_serial(), phrasing: u8(each(0..64)) }
  var crime_called = Map<Text, (Mystery, Int)>()
  for mystery in Mystery.all {
    for nth in 0..most_crimes {
      for victim in everyone() {
        crime = Crime { mystery, nth, victim, position: nth }
        question = Question { number: 1, crime, opened_in: 9 }
        for words in [serial.label(question), serial.question(question)] {
          expect crime_called.get_or_insert(words, (mystery, nth)) == (mystery, nth)
        }
      }
    }
  }
}

test "nobody confesses to a crime under another one's name" {
  serial = alphabet_serial()
  mystery = each(Mystery.all)
  questions = List.filled_by(most_crimes, nth => Question {
    number: nth + 1,
    crime: Crime { mystery, nth, victim: ada, position: nth },
    opened_in: 9,
  })

  culprit = each(ada, barnaby)
  var canon = Canon()
  unmasking = canon.write(:reveal(culprit, [open(edit canon, :theft, clara)]))
  for question in questions {
    confession = serial.revelation(canon, unmasking, culprit, [question])
    for other in questions {
      if other != question { expect not confession.contains(serial.label(other)) }
    }
  }
}
