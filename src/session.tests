import ./play/helpers { last_reply, reply, trust_after }

test "a contradiction is refused with the fact that it breaks, and goes through as a twist" {
  var session = Session(1)
  question = session.game.published.unanswered()[0]
  victim = copy session.game.serial.cast.name(question.crime.victim)
  fact = "{victim} was not behind {session.game.serial.label(question)} (ch. 4)"
  expect reply(edit session, "reveal {victim} 1").starts_with("! You have written that {fact}.")
  expect reply(edit session, "print").starts_with("! You haven't written anything")
  expect reply(edit session, "twist reveal {victim} 1").starts_with("Draft: A TWIST!")

  issue = reply(edit session, "print")
  expect issue.contains("You stated in print that {fact}.") and issue.contains("trust 33  -17")
}

test "a clue against someone who has been cleared gets a warning while it can still be undone" {
  var session = Session(1)
  victim = copy session.game.serial.cast.name(session.game.published.unanswered()[0].crime.victim)
  expect reply(edit session, "clue 1 {victim}").contains("By a twist: {victim}+.")
}

// With the racehorse of chapter six, this first uses up the four written thefts.
fn after_four_thefts(lines: [Str]) -> Text {
  start: List<Str> = ["theft Ambrose", "theft Edmund", "theft Judith", "print"]
  last_reply(start + lines)
}

test "a witness of one theft can be behind its repeat, and the facts tell the two apart" {
  facts = after_four_thefts(["theft Digby", "reveal Georgiana 7", "print", "facts"])
  expect facts.contains("Georgiana was not behind the stolen racehorse (ch. 6)")
  expect not facts.contains("Georgiana was behind the stolen racehorse")
  expect facts.contains("Georgiana was behind the second stolen racehorse (ch. 10)")
}

test "a repeated case opens and asks under its new name" {
  expect after_four_thefts(["theft Digby"]).starts_with(
    "Draft: History repeats itself, in the affair of the second stolen racehorse. On the eve of the Cup, Digby unlocks the stall of his champion, Thunderer, and finds a goat. Ambrose and Edmund, in plain view throughout, cannot be behind it. #7 The second stolen racehorse: Who stole Digby's racehorse?"
  )
}

test "answering a repeat sells like any other answer, and leaves the first crime unanswered" {
  moves: List<Str> = ["theft Digby", "reveal Georgiana 7", "print"]
  issue = after_four_thefts(moves)
  expect issue.contains("Circulation 3,511 (-445)")
  expect issue.contains(
    "\"Not one prior clue supports your answer to the second stolen racehorse. I have checked twice.\" - Rev. Septimus Pike (Puzzlers)"
  )

  ending = after_four_thefts(moves + ["quit"])
  expect ending.words().filter_map(word => (try word.strip_prefix("#")).to_int())
    == [1, 2, 3, 4, 5, 6]
  expect ending.contains("#2 Who stole Digby's racehorse? (ch. 6)")
}

test "a use counts whoever the victim is, unless it was undone" {
  moves: List<Str> = ["theft Digby", "undo", "theft Montague", "clue 2 Judith", "clue 7 Judith"]
  expect after_four_thefts(moves[..3])
    .contains("#7 The second stolen racehorse: Who stole Montague's racehorse?")
  expect after_four_thefts(moves[..4]).starts_with("Draft: As to the stolen racehorse:")
  expect after_four_thefts(moves).starts_with("Draft: As to the second stolen racehorse:")
}

test "refusals and the readers tell a repeat from the first crime" {
  expect after_four_thefts(["theft Digby", "reveal Edmund 2 7"]).starts_with(
    "! You have written that Edmund was not behind the stolen racehorse (ch. 6) and Edmund was not behind the second stolen racehorse (ch. 10)."
  )
  expect after_four_thefts(["theft Digby", "twist reopen 7"])
    .starts_with("! Nobody stands accused of the second stolen racehorse.")

  readers = after_four_thefts(["theft Digby", "print", "readers"])
  expect readers.count("the stolen racehorse") == 4
  expect readers.count("the second stolen racehorse") == 4
}

test "a reopened question keeps its crime's name and wording" {
  repeat = after_four_thefts(["theft Digby", "reveal Georgiana 7", "print", "twist reopen 7"])
  expect repeat.contains("Georgiana's confession about the second stolen racehorse was a lie")
  expect repeat.contains("#8 The second stolen racehorse: Who stole Digby's racehorse?")

  first = after_four_thefts(["theft Digby", "reveal Judith 2", "print", "twist reopen 2"])
  expect first.contains("Judith's confession about the stolen racehorse was a lie")
  expect first.contains("#8 Who stole Digby's racehorse?")
}

test "the ending lists each repeat under its own name" {
  chapter: List<Str> = ["haunt Digby", "haunt Digby", "haunt Digby", "print"]
  ending = last_reply(chapter + chapter + chapter + ["quit"])
  expect ending.count("#") == 12
  expect ending.contains(each([
    "#4 Who is the Grey Nun that haunts Digby? (ch. 9)",
    "#8 The second Grey Nun: Who is the Grey Nun that haunts Digby? (ch. 10)",
    "#11 The second voice in the well: Whose voice calls to Digby from the well? (ch. 11)",
    "#12 The third Grey Nun: Who is the Grey Nun that haunts Digby? (ch. 11)",
  ]))
}

test "`facts` words each kind of fact, and includes the draft's" {
  facts = last_reply([
    "reveal Georgiana 1",
    "murder Ambrose",
    "print",
    "wedding Digby Judith",
    "alibi 2 Judith",
    "facts",
  ])
  expect facts.contains(each([
    "Rosamund is missing (ch. 8)",
    "Georgiana was behind the torn photograph (ch. 9)",
    "Ambrose is dead (ch. 9)",
    "Digby and Judith are married (ch. 10)",
    "Judith was not behind the stolen racehorse (ch. 10)",
  ]))
}

test "the ending counts the questions, answers and twists that were printed" {
  ending = last_reply([
    "reveal Georgiana 1",
    "murder Ambrose",
    "print",
    "reveal Judith 2",
    "twist quarrel Ambrose Digby",
    "print",
    "twist reopen 1",
    "quit",
  ])
  expect ending.contains("4 opened, 2 answered, 1 of them fairly Twists       1 ")
}

test "a writer in debt is warned a week before the eviction" {
  var session = Session(1), issues = List<Text>()
  while session.ending() is none {
    _ = session.respond("clue 1 Digby")
    issue = reply(edit session, "print")
    balance = session.game.purse.shillings
    expect issue.contains(
      if balance < 0 { "You owe {-balance}s." } else { "You have {balance}s. left." }
    )
    issues.push(issue)
  }

  expect issues.find_where(issue => issue.contains("THE LANDLADY GIVES YOU ONE WEEK"))
    == issues.size - 2
  expect issues[issues.size - 1].contains("no longer a table to write on")
}

test "a printed clue still counts once its case has been reopened" {
  moves: List<Str> = ["clue 1 Digby", "print", "reveal Georgiana 1", "print", "twist reopen 1"]
  issue = last_reply(moves + ["print", "reveal Digby 4", "print"])
  expect issue.contains("The proof: a cuff stained with silver nitrate (ch. 9).")
  expect issue.contains("trust 42  +2 ")
  expect last_reply(moves).contains("Could be: Digby*, Edmund.")
}

test "someone who was carried off can be behind a crime in her absence only by a twist" {
  moves: List<Str> = ["murder Ambrose", "print", "reveal Georgiana 3", "print"]
  expect last_reply(moves + ["reveal Rosamund 4"])
    .starts_with("! You have written that Rosamund was not behind the body in the lake (ch. 10).")
  expect last_reply(moves + ["twist reveal Rosamund 4"]).starts_with("Draft: A TWIST!")
}

test "a famous writer who answered everything isn't told of loose ends" {
  chapters: List<Str> = [
    "clue 1 L; clue 3 L; clue 1 L",
    "reveal L 1 2 3; theft I",
    "clue 4 D; theft I; haunt E",
    "clue 4 R; clue 5 R; clue 6 R",
    "reveal R 4 5 6; theft B",
    "clue 7 D; haunt P; clue 8 D",
    "haunt I; clue 9 D; clue 7 D",
    "reveal D 7 8 9; haunt I",
    "clue 10 E; haunt I; clue 11 E",
    "theft I; clue 12 E; clue 10 E",
    "reveal E 10 11 12; arrive",
    "theft B; reveal I 13",
  ]
  var session = Session(764), issue = ""
  for chapter in chapters {
    for move in chapter.split(';') { _ = session.respond(move) }
    issue = reply(edit session, "print")
  }

  expect issue.contains("13 opened, 13 answered, 12 of them fairly")
  expect issue.contains("You are famous") and not issue.contains("loose ends")
}

test "the desk and `readers` say that a question is forgotten just when its answer would go unfelt" {
  // The Gossips last heard of the racehorse in chapter 7, and remember it for three quiet weeks.
  (weeks, is_forgotten) = each((2, false), (3, true))
  var session = Session(1)
  for _ in 0..weeks {
    for line in ["clue 1 Digby", "clue 3 Judith", "print"] { _ = session.respond(line) }
  }

  notes = reply(edit session, "desk").cut_text("#2").1 else panic("the racehorse is on the desk")
  expect notes.cut_text("#3").0.contains("Gossips") == is_forgotten
  gossips =
    reply(edit session, "readers").cut_text("Gossips").1 else panic("the Gossips are readers")
  expect gossips.contains("forgotten: the stolen racehorse") == is_forgotten

  for line in ["reveal Montague 2", "print"] { _ = session.respond(line) }
  expect session.game.readership[3].trust == if is_forgotten { 50 } else { 52 }
}

test "a scene that takes a question's last suspect is accepted, with a warning outside the story" {
  moves: List<Str> = ["alibi 3 Edmund", "alibi 3 Judith", "print", "reveal Georgiana 1"]
  expect last_reply(moves).starts_with("Draft: ")
  expect last_reply(moves).count("Nobody is left to answer for #3.") == 1
  expect not last_reply(moves + [each("clue 3 Judith", "desk", "print")]).contains("Nobody is left")
  expect not last_reply(moves + ["print", "story"]).contains("Nobody is left")

  both = last_reply(moves + ["undo", "reveal Georgiana 1 3"])
  expect both.contains("Georgiana is arrested, and sent to gaol. Rosamund is brought home")
  expect not both.contains("Nobody is left")
}

test "any kind of scene warns, once for each question that it strands" {
  moves: List<Str> = [
    "alibi 3 Judith", "alibi 1 Digby", "alibi 1 Edmund", "print", "alibi 3 Edmund",
  ]
  expect last_reply(moves + [each("murder Georgiana", "vanish Georgiana")])
    .contains(". Nobody is left to answer for #1. Nobody is left to answer for #3.  [Chapter")
  alibi = last_reply(moves + ["alibi 1 Georgiana"])
  expect alibi.count("Nobody is left") == 1 and alibi.contains("to answer for #1.")
}

fn never_answering(weeks: Size) -> List<Str> {
  var lines = List<Str>()
  for _ in 0..weeks { lines += ["haunt A", "romance A D", "quarrel A D", "print"] }
  lines
}

test "each open question beyond four costs trust every week, as a line under the rows says" {
  (weeks, trust, circulation, last_line) = each(
    (1, 50, "4,388", "in suspense"),
    (2, 47, "4,417", "5 questions are open, which costs every circle 3 trust."),
    (3, 41, "4,539", "6 questions are open, which costs every circle 6 trust."),
  )
  expect trust_after(never_answering(weeks)) == [trust, trust, trust, trust]
  issue = last_reply(never_answering(weeks))
  expect issue.contains("Circulation {circulation} ") and issue.contains(" {last_line}  You earn")
}

test "a writer who pleases every circle and never answers is evicted" {
  ending = last_reply(never_answering(9))
  expect ending.contains("You owe 43s. Your trunk is on the pavement.")
  expect ending.contains("breaks off at chapter 17")
}

test "a fifth question costs nothing if its chapter leaves only four open" {
  moves: List<Str> = ["haunt A", "print", "theft D", "reveal G 1", "print"]
  expect trust_after(moves) == [52, 50, 50, 52]
  expect last_reply(moves).contains("Circulation 4,294 ")
  expect not last_reply(moves).contains("questions are open")
}

test "a twist's price comes on top of the cost of open questions" {
  moves: List<Str> = ["murder A", "theft D", "print", "twist quarrel A D", "print"]
  expect trust_after(moves[..3]) == [47, 47, 47, 47]
  expect trust_after(moves) == [32, 36, 41, 38]
  expect last_reply(moves).contains("Circulation 3,983 ")
}

test "`help` gives the cost of open questions" {
  expect last_reply(["help"])
    .contains("costs every circle 3 trust for each question beyond four that it leaves open")
}

test "a cut in a week of rising sales gives the figures that the editor compared" {
  issue = last_reply([
    "reveal G 1", "clue 2 J", "print", "reveal J 2", "clue 3 E", "print", "reveal E 3", "haunt D",
    "print",
  ])
  expect issue.contains("Circulation 3,954 (+95)")
  expect issue.contains(
    "\"Chapter 8 sold 4,000 copies, and this one 3,954. I have seen the figures, and have had to lie down. Wind it up. You now end at chapter 16, not 20.\""
  )
}

test "a longer run in a week of falling sales gives the figures that the editor compared" {
  moves: List<Str> = [
    "reveal Felix 1", "haunt Dorothea", "print", "reveal Silas 2", "clue 3 Barnaby", "print",
    "reveal Barnaby 3", "clue 4 Lydia", "print",
  ]
  issue = last_reply(moves, seed: 20)
  expect issue.contains("Circulation 4,190 (-117)")
  expect issue.contains(
    "\"Chapter 8 sold 4,000 copies, and this one 4,190. It sells! Spin it out. You now end at chapter 22, not 20.\""
  )
}

test "a good chapter isn't blamed for the sales that lost trust costs, and a thin one still is" {
  moves: List<Str> = [
    "twist reveal R 1 2 3",
    "print",
    "haunt A",
    "romance G J",
    "quarrel A D",
    "print",
  ]
  expect last_reply(moves[..2]).contains("Puzzlers        146  -854  trust -13  -63  lied to")
  expect last_reply(moves).contains(each([
    "Puzzlers          0  -146  trust -13  +0  no longer trust you",
    "Romantics       440   -18  trust 3    +0  no longer trust you",
    "Thrill-seekers  818   +24  trust 23   +0  a new sensation",
    "Gossips         569    -9  trust 11   +0  no longer trust you",
  ]))
  expect last_reply(["romance A D", "print"])
    .contains("Thrill-seekers    911  -89  trust 50  +0  too little to hold them")
}

test "`help` says how to name someone, and who changes surname at a wedding" {
  expect last_reply(["help"]).contains(
    each(
      "a full name or an unshared surname will do for a NAME",
      "The first named at a wedding takes the other's surname.",
    )
  )
}

test "`help` warns that a career isn't saved, and says how to replay one" {
  expect last_reply(["help"]).contains(
    each(
      "A career isn't saved",
      "Ctrl-D ends it for good.",
      "The same seed and the same lines replay a game",
    )
  )
}

test "the warning in `help` names each command that ends a career, and no other" {
  action = each(Action.all)
  var session = Session(1)
  help = reply(edit session, "help")
  warning = help.cut_text("A career isn't saved").1?.cut('.').0 else ""
  _ = session.respond(action.name)
  expect warning.contains("`{action.name}`") == (session.ending() is not none)
}
