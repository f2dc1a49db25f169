// The editor's notes, the rent and the ending.
import ../session { Session }
import ./helpers { last_reply, reply }

test "a cut in a week of rising sales gives the figures that the editor compared" {
  issue = last_reply([
    "reveal G 1", "clue 2 J", "print", "reveal J 2", "clue 3 E", "print", "reveal E 3", "haunt D",
    "print",
  ])
  expect issue.contains("Circulation 3,954 (+95)")
  expect issue.contains(
    "\"Chapter 8 sold 4,000 copies, and this one 3,954. I have seen the figures, and have had to lie down. Wind it up. You now end at chapter 16, not 20.\""
  )
}

test "a longer run in a week of falling sales gives the figures that the editor compared" {
  moves: List<Str> = [
    "reveal Felix 1", "haunt Dorothea", "print", "reveal Silas 2", "clue 3 Barnaby", "print",
    "reveal Barnaby 3", "clue 4 Lydia", "print",
  ]
  issue = last_reply(moves, seed: 20)
  expect issue.contains("Circulation 4,190 (-117)")
  expect issue.contains(
    "\"Chapter 8 sold 4,000 copies, and this one 4,190. It sells! Spin it out. You now end at chapter 22, not 20.\""
  )
}

test "a writer in debt is warned a week before the eviction" {
  var session = Session(1), issues = List<Text>()
  while session.ending() is none {
    _ = session.respond("clue 1 Digby")
    issue = reply(edit session, "print")
    balance = session.game.purse.shillings
    expect issue.contains(
      if balance < 0 { "You owe {-balance}s." } else { "You have {balance}s. left." }
    )
    issues.push(issue)
  }

  expect issues.find_where(issue => issue.contains("THE LANDLADY GIVES YOU ONE WEEK"))
    == issues.size - 2
  expect issues[issues.size - 1].contains("no longer a table to write on")
}

test "the ending counts the questions, answers and twists that were printed" {
  ending = last_reply([
    "reveal Georgiana 1",
    "murder Ambrose",
    "print",
    "reveal Judith 2",
    "twist quarrel Ambrose Digby",
    "print",
    "twist reopen 1",
    "quit",
  ])
  expect ending.contains("4 opened, 2 answered, 1 of them fairly Twists       1 ")
}

test "a famous writer who answered everything isn't told of loose ends" {
  chapters: List<Str> = [
    "clue 1 L; clue 3 L; clue 1 L",
    "reveal L 1 2 3; theft I",
    "clue 4 D; theft I; haunt E",
    "clue 4 R; clue 5 R; clue 6 R",
    "reveal R 4 5 6; theft B",
    "clue 7 D; haunt P; clue 8 D",
    "haunt I; clue 9 D; clue 7 D",
    "reveal D 7 8 9; haunt I",
    "clue 10 E; haunt I; clue 11 E",
    "theft I; clue 12 E; clue 10 E",
    "reveal E 10 11 12; arrive",
    "theft B; reveal I 13",
  ]
  var session = Session(764), issue = ""
  for chapter in chapters {
    for move in chapter.split(';') { _ = session.respond(move) }
    issue = reply(edit session, "print")
  }

  expect issue.contains("13 opened, 13 answered, 12 of them fairly")
  expect issue.contains("You are famous") and not issue.contains("loose ends")
}

test "a writer who is evicted in the week of the last chapter has still finished the serial" {
  week: List<Str> = ["haunt Ambrose", "romance Ambrose Clara", "quarrel Ambrose Clara", "print"]
  ending = last_reply(List.filled(9, week).join([]), seed: 12)
  expect ending.contains("You owe 50s. Your trunk is on the pavement.")
  expect ending.contains(
    "The Curse of Mourne Hall concludes with chapter 17. The fishmongers speak well of the paper that it was printed on."
  )
}
