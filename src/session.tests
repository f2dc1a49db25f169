import ./play/helpers { last_reply, last_words, reply, session_after, trust_after, trust_lost }

test "a contradiction is refused with the fact that it breaks, and goes through as a twist" {
  var session = Session(1)
  question = session.game.published.unanswered()[0]
  victim = copy session.game.serial.cast.name(question.crime.victim)
  fact = "{victim} was not behind {session.game.serial.label(question)} (ch. 4)"
  expect reply(edit session, "reveal {victim} 1").starts_with("! You have written that {fact}.")
  expect reply(edit session, "print").starts_with("! You haven't written anything")
  expect reply(edit session, "twist reveal {victim} 1").starts_with("Draft: A TWIST!")

  issue = reply(edit session, "print")
  expect issue.contains("You stated in print that {fact}.") and issue.contains("trust 33  -17")
}

test "a clue against someone who has been cleared gets a warning while it can still be undone" {
  var session = Session(1)
  victim = copy session.game.serial.cast.name(session.game.published.unanswered()[0].crime.victim)
  expect reply(edit session, "clue 1 {victim}").contains("By a twist: {victim}+.")
}

// With the racehorse of chapter six, this first uses up the four written thefts.
fn after_four_thefts(lines: [Str]) -> Text {
  start: List<Str> = ["theft Ambrose", "theft Edmund", "theft Judith", "print"]
  last_reply(start + lines)
}

test "a witness of one theft can be behind its repeat, and the facts tell the two apart" {
  facts = after_four_thefts(["theft Digby", "reveal Georgiana 7", "print", "facts"])
  expect facts.contains("Georgiana was not behind the stolen racehorse (ch. 6)")
  expect not facts.contains("Georgiana was behind the stolen racehorse")
  expect facts.contains("Georgiana was behind the second stolen racehorse (ch. 10)")
}

test "a repeated case opens and asks under its new name" {
  expect after_four_thefts(["theft Digby"]).starts_with(
    "Draft: History repeats itself, in the affair of the second stolen racehorse. On the eve of the Cup, Digby unlocks the stall of his champion, Thunderer, and finds a goat. Ambrose and Edmund, in plain view throughout, cannot be behind it. #7 The second stolen racehorse: Who stole Digby's racehorse?"
  )
}

test "answering a repeat sells like any other answer, and leaves the first crime unanswered" {
  moves: List<Str> = ["theft Digby", "reveal Georgiana 7", "print"]
  issue = after_four_thefts(moves)
  expect issue.contains("Circulation 3,511 (-445)")
  expect issue.contains(
    "\"Not one prior clue supports your answer to the second stolen racehorse. I have checked twice.\" - Rev. Septimus Pike (Puzzlers)"
  )

  ending = after_four_thefts(moves + ["quit"])
  expect ending.words().filter_map(word => (try word.strip_prefix("#")).to_int())
    == [1, 2, 3, 4, 5, 6]
  expect ending.contains("#2 Who stole Digby's racehorse? (ch. 6)")
}

test "a use counts whoever the victim is, unless it was undone" {
  moves: List<Str> = ["theft Digby", "undo", "theft Montague", "clue 2 Judith", "clue 7 Judith"]
  expect after_four_thefts(moves[..3])
    .contains("#7 The second stolen racehorse: Who stole Montague's racehorse?")
  expect after_four_thefts(moves[..4]).starts_with("Draft: As to the stolen racehorse:")
  expect after_four_thefts(moves).starts_with("Draft: As to the second stolen racehorse:")
}

test "refusals and the readers tell a repeat from the first crime" {
  expect after_four_thefts(["theft Digby", "reveal Edmund 2 7"]).starts_with(
    "! You have written that Edmund was not behind the stolen racehorse (ch. 6) and Edmund was not behind the second stolen racehorse (ch. 10)."
  )
  expect after_four_thefts(["theft Digby", "twist reopen 7"])
    .starts_with("! Nobody stands accused of the second stolen racehorse.")

  readers = after_four_thefts(["theft Digby", "print", "readers"])
  expect readers.count("the stolen racehorse") == 4
  expect readers.count("the second stolen racehorse") == 4
}

test "a reopened question keeps its crime's name and wording" {
  repeat = after_four_thefts(["theft Digby", "reveal Georgiana 7", "print", "twist reopen 7"])
  expect repeat.contains("Georgiana's confession about the second stolen racehorse was a lie")
  expect repeat.contains("#8 The second stolen racehorse: Who stole Digby's racehorse?")

  first = after_four_thefts(["theft Digby", "reveal Judith 2", "print", "twist reopen 2"])
  expect first.contains("Judith's confession about the stolen racehorse was a lie")
  expect first.contains("#8 Who stole Digby's racehorse?")
}

test "the ending lists each repeat under its own name" {
  chapter: List<Str> = ["haunt Digby", "haunt Digby", "haunt Digby", "print"]
  ending = last_reply(chapter + chapter + chapter + ["quit"])
  expect ending.count("#") == 12
  expect ending.contains(each([
    "#4 Who is the Grey Nun that haunts Digby? (ch. 9)",
    "#8 The second Grey Nun: Who is the Grey Nun that haunts Digby? (ch. 10)",
    "#11 The second voice in the well: Whose voice calls to Digby from the well? (ch. 11)",
    "#12 The third Grey Nun: Who is the Grey Nun that haunts Digby? (ch. 11)",
  ]))
}

test "`facts` words each kind of fact, and includes the draft's" {
  facts = last_reply([
    "reveal Georgiana 1",
    "murder Ambrose",
    "print",
    "wedding Digby Judith",
    "alibi 2 Judith",
    "facts",
  ])
  expect facts.contains(each([
    "Rosamund is missing (ch. 8)",
    "Georgiana was behind the torn photograph (ch. 9)",
    "Ambrose is dead (ch. 9)",
    "Digby and Judith are married (ch. 10)",
    "Judith was not behind the stolen racehorse (ch. 10)",
  ]))
}

test "the ending counts the questions, answers and twists that were printed" {
  ending = last_reply([
    "reveal Georgiana 1",
    "murder Ambrose",
    "print",
    "reveal Judith 2",
    "twist quarrel Ambrose Digby",
    "print",
    "twist reopen 1",
    "quit",
  ])
  expect ending.contains("4 opened, 2 answered, 1 of them fairly Twists       1 ")
}

test "a writer in debt is warned a week before the eviction" {
  var session = Session(1), issues = List<Text>()
  while session.ending() is none {
    _ = session.respond("clue 1 Digby")
    issue = reply(edit session, "print")
    balance = session.game.purse.shillings
    expect issue.contains(
      if balance < 0 { "You owe {-balance}s." } else { "You have {balance}s. left." }
    )
    issues.push(issue)
  }

  expect issues.find_where(issue => issue.contains("THE LANDLADY GIVES YOU ONE WEEK"))
    == issues.size - 2
  expect issues[issues.size - 1].contains("no longer a table to write on")
}

test "a printed clue still counts once its case has been reopened" {
  moves: List<Str> = ["clue 1 Digby", "print", "reveal Georgiana 1", "print", "twist reopen 1"]
  issue = last_reply(moves + ["print", "reveal Digby 4", "print"])
  expect issue.contains("The proof: a cuff stained with silver nitrate (ch. 9).")
  expect issue.contains("trust 42  +2 ")
  expect last_reply(moves).contains("Could be: Digby*, Edmund.")
}

test "someone who was carried off can be behind a crime in her absence only by a twist" {
  moves: List<Str> = ["murder Ambrose", "print", "reveal Georgiana 3", "print"]
  expect last_reply(moves + ["reveal Rosamund 4"])
    .starts_with("! You have written that Rosamund was not behind the body in the lake (ch. 10).")
  expect last_reply(moves + ["twist reveal Rosamund 4"]).starts_with("Draft: A TWIST!")
}

test "a famous writer who answered everything isn't told of loose ends" {
  chapters: List<Str> = [
    "clue 1 L; clue 3 L; clue 1 L",
    "reveal L 1 2 3; theft I",
    "clue 4 D; theft I; haunt E",
    "clue 4 R; clue 5 R; clue 6 R",
    "reveal R 4 5 6; theft B",
    "clue 7 D; haunt P; clue 8 D",
    "haunt I; clue 9 D; clue 7 D",
    "reveal D 7 8 9; haunt I",
    "clue 10 E; haunt I; clue 11 E",
    "theft I; clue 12 E; clue 10 E",
    "reveal E 10 11 12; arrive",
    "theft B; reveal I 13",
  ]
  var session = Session(764), issue = ""
  for chapter in chapters {
    for move in chapter.split(';') { _ = session.respond(move) }
    issue = reply(edit session, "print")
  }

  expect issue.contains("13 opened, 13 answered, 12 of them fairly")
  expect issue.contains("You are famous") and not issue.contains("loose ends")
}

test "the desk and `readers` say that a question is forgotten just when its answer would go unfelt" {
  // The Gossips last heard of the racehorse in chapter 7, and remember it for three quiet weeks.
  (weeks, is_forgotten) = each((2, false), (3, true))
  var session = Session(1)
  for _ in 0..weeks {
    for line in ["clue 1 Digby", "clue 3 Judith", "print"] { _ = session.respond(line) }
  }

  notes = reply(edit session, "desk").cut_text("#2").1 else panic("the racehorse is on the desk")
  expect notes.cut_text("#3").0.contains("Gossips") == is_forgotten
  gossips =
    reply(edit session, "readers").cut_text("Gossips").1 else panic("the Gossips are readers")
  expect gossips.contains("forgotten: the stolen racehorse") == is_forgotten

  for line in ["reveal Montague 2", "print"] { _ = session.respond(line) }
  expect session.game.readership[3].trust == if is_forgotten { 50 } else { 52 }
}

// The first to arrive with seed 1.
fn newcomer() -> Text { Game(1).serial.cast.name(7) }

// Returns the initial of each person that `cast` then lists.
fn initials_after(lines: [Str]) -> List<u8> {
  var session = session_after(lines)
  session.respond("cast").lines.filter(line => line.contains(", the ")).map(line => line[2])
}

test "an undone arrival leaves no trace, and the same newcomer comes again" {
  moves: List<Str> = ["arrive", "undo"]
  expect initials_after(moves).size == 7
  expect last_reply(moves + ["{each("haunt", "twist haunt")} {newcomer()}"]).starts_with(
    "! Who? The cast are Ambrose, Digby, Edmund, Georgiana, Judith, Montague and Rosamund."
  )

  expect last_reply(["arrive"]).contains(newcomer())
  expect last_reply(moves + ["arrive"]) == last_reply(["arrive"])
  expect initials_after(moves + ["arrive"]).size == 8
  expect last_reply(moves + ["arrive", "cast"]).contains("8 newcomers may still come.")
  expect last_reply(["arrive", "haunt {newcomer()}"]).starts_with("Draft: ")
}

test "nine newcomers may come, and a tenth is refused" {
  chapter: List<Str> = ["arrive", "arrive", "arrive", "print"]
  moves = chapter + chapter + chapter
  initials = initials_after(moves)
  expect initials.size == 16 and Set.of(initials).size == 16
  expect last_reply(moves + ["cast"]).contains(" 0 newcomers may still come.")

  refusal = last_reply(moves + [each("arrive", "twist arrive")])
  expect refusal.starts_with("! All 9 newcomers have arrived")
  expect refusal.contains("[Chapter 12 ") and refusal.ends_with("3 pages left]")
}

test "`help` and `readers` tell of arrivals" {
  expect last_reply(["help"]).contains("bring a newcomer into the cast")
  expect last_reply(["arrive Digby"]).starts_with("! Write it as `arrive`.")
  expect last_reply(["readers"]).split_text("They like").map(part => part.contains("arrivals"))
    == [false, false, true, false, true]
}

test "a newcomer is no suspect for the crimes before their arrival" {
  questions = last_reply(["desk"]).cut_text("[Chapter").0.trim()
  expect last_reply(["arrive", "desk"]).contains(questions)
  expect last_reply(["arrive", "reveal {newcomer()} 1"])
    .starts_with("! You have written that {newcomer()} was far away until arriving (ch. 9). ")
  expect last_reply(["arrive", "alibi 1 {newcomer()}"])
    .starts_with("! They have been cleared of that already.")
}

test "one twist unmasks a newcomer for several earlier crimes, at one price" {
  name = newcomer()
  moves: List<Str> = [
    "arrive",
    "clue 1 {name}",
    "clue 2 {name}",
    "print",
    "twist reveal {name} 1 2",
  ]
  summary = last_reply(moves)
  expect summary.starts_with("Draft: A TWIST! {name} was here all along, in disguise. ")
  expect summary.count("The proof: ") == 2 and summary.count("(ch. 9)") == 2
  expect trust_lost(moves) == [12, 8, 3, 6]

  facts = last_reply(moves + ["print", "facts"])
  expect facts.contains("{name} is in gaol (ch. 10)") and not facts.contains("far away")
}

test "a revelation sends its culprit to gaol, where only clues and alibis concern her" {
  moves: List<Str> = ["reveal Georgiana 1", "print"]
  expect last_reply(moves).contains("Georgiana is arrested, and sent to gaol.")
  expect last_reply(moves).contains("snowy lawn? Could be: Edmund, Judith.")
  expect last_reply(moves + ["cast"]).contains("Georgiana Dunmore (in gaol)")
  expect last_reply(moves + ["facts"]).contains("Georgiana is in gaol (ch. 9)")
  expect last_reply(moves + [each("reveal Georgiana 3", "romance Georgiana Judith")])
    .starts_with("! You have written that Georgiana is in gaol (ch. 9). ")
  expect last_reply(moves + [each("clue 3 Georgiana", "alibi 3 Georgiana")]).starts_with("Draft: ")
  expect last_reply(["help"]).contains("sends its culprit to gaol")
}

test "a twist lets a prisoner slip her escort, and her confession and arrest stay in print" {
  moves: List<Str> = ["reveal Georgiana 1", "print", "twist quarrel Georgiana Digby", "print"]
  expect trust_lost(moves[..3]) == [12, 8, 3, 6]
  expect last_reply(moves).contains("A TWIST! Georgiana slipped her escort at once.")
  expect last_reply(moves).contains("snowy lawn? Could be: Edmund, Georgiana, Judith.")

  facts = last_reply(moves + ["facts"])
  expect facts.contains("Georgiana was behind the torn photograph (ch. 9)")
  expect not facts.contains("gaol")
  expect last_reply(moves + ["story"]).contains("Georgiana is arrested, and sent to gaol. 10. ")
}

test "a prisoner who is unmasked again goes back to gaol from that chapter" {
  moves: List<Str> = ["reveal Georgiana 1", "clue 3 G", "print", "twist reveal Georgiana 3"]
  expect trust_lost(moves) == [12, 8, 3, 6]
  facts = last_reply(moves + ["facts"])
  expect facts.count("in gaol") == 1 and facts.contains("Georgiana is in gaol (ch. 10)")
}

test "taking back a prisoner's only confession frees her, and clears her of the crimes since" {
  moves: List<Str> = ["reveal Georgiana 1", "haunt Digby", "print", "twist reopen 1", "print"]
  haunting = last_reply(moves[..2])
  witnesses = ["Ambrose", "Edmund", "Georgiana", "Judith", "Montague", "Rosamund"].filter(
    name => haunting.cut_text("in plain view").0.contains(name)
  )
  expect witnesses.size == 2 and not witnesses.has(each("Georgiana", "Rosamund"))

  expect trust_lost(moves[..4]) == [12, 8, 3, 6]
  expect last_reply(moves)
    .contains("Georgiana is freed from gaol, and cleared of every crime done in the meantime.")
  facts = last_reply(moves + ["facts"])
  expect facts.contains("Georgiana was not behind the Grey Nun (ch. 10)")
  expect not facts.contains("gaol")

  // The desk lists #2 to #5.
  desk = last_reply(moves + ["desk"])
  expect desk.split_text("Could be:")
      .list()[1..]
      .map(names => names.cut('.').0.contains("Georgiana"))
    == [false, true, false, false]
}

test "a prisoner stays in gaol while another confession stands" {
  moves: List<Str> = ["reveal Georgiana 1 3", "print", "twist reopen 1"]
  expect not last_reply(moves).contains("freed")
  expect last_reply(moves + ["facts"]).contains("Georgiana is in gaol (ch. 9)")
  expect last_reply(moves + ["twist reopen 3"]).contains("Georgiana is freed from gaol. ")
  expect last_reply(moves + ["twist reopen 3", "quarrel Georgiana Digby"]).starts_with("Draft: ")
}

test "a scene that takes a question's last suspect is accepted, with a warning outside the story" {
  moves: List<Str> = ["alibi 3 Edmund", "alibi 3 Judith", "print", "reveal Georgiana 1"]
  expect last_reply(moves).starts_with("Draft: ")
  expect last_reply(moves).count("Nobody is left to answer for #3.") == 1
  expect not last_reply(moves + [each("clue 3 Judith", "desk", "print")]).contains("Nobody is left")
  expect not last_reply(moves + ["print", "story"]).contains("Nobody is left")

  both = last_reply(moves + ["undo", "reveal Georgiana 1 3"])
  expect both.contains("Georgiana is arrested, and sent to gaol. Rosamund is brought home")
  expect not both.contains("Nobody is left")
}

test "any kind of scene warns, once for each question that it strands" {
  moves: List<Str> = [
    "alibi 3 Judith", "alibi 1 Digby", "alibi 1 Edmund", "print", "alibi 3 Edmund",
  ]
  expect last_reply(moves + [each("murder Georgiana", "vanish Georgiana")])
    .contains(". Nobody is left to answer for #1. Nobody is left to answer for #3.  [Chapter")
  alibi = last_reply(moves + ["alibi 1 Georgiana"])
  expect alibi.count("Nobody is left") == 1 and alibi.contains("to answer for #1.")
}

test "the first named at a wedding takes the other's surname, which is no fact and takes no page" {
  moves: List<Str> = ["wedding Judith Digby"]
  expect last_words(moves)
    == "Draft: Judith and Digby fly by night to Gretna Green, and are married over the anvil. She is Judith Marchmont now."
  expect last_reply(moves).ends_with("1 page left]")
  expect last_reply(moves + ["cast"]).contains(each("Digby Marchmont,", "Judith Marchmont,"))
  expect last_words(moves + ["facts"])
    == "{last_words(["facts"])} Judith and Digby are married (ch. 9)"
}

test "a man takes a surname too, and `undo` gives back the one that he had before" {
  moves: List<Str> = ["wedding Blackwood and Pargeter"]
  expect last_words(moves).ends_with(" He is Ambrose Pargeter now.")
  expect last_reply(moves + ["undo", "cast"]).contains("Ambrose Blackwood,")
  expect last_words(moves + ["undo", "quarrel Blackwood Pargeter"])
    == last_words(["quarrel Ambrose Montague"])

  again = moves + ["print", "twist wedding Ambrose Judith"]
  expect last_words(again).ends_with(" He is Ambrose Nettleship now.")
  expect last_reply(again + ["undo", "cast"]).contains("Ambrose Pargeter,")
}

test "a culprit is unmasked and gaoled under her married name" {
  moves: List<Str> = ["wedding Georgiana Edmund", "print", "reveal Georgiana 1"]
  expect last_reply(moves).starts_with("Draft: Georgiana Carstairs, the housekeeper, is unmasked!")
  expect last_reply(moves + ["cast"]).contains("Georgiana Carstairs (in gaol)")
  expect last_words(moves + ["haunt Carstairs"]) == "! Which Carstairs? Edmund or Georgiana."
}

test "a widow keeps her married name, and can pass it on" {
  moves: List<Str> = ["wedding Judith Digby", "murder Digby", "print"]
  expect last_reply(moves + ["cast"]).contains("Judith Marchmont,")
  expect last_words(moves + ["wedding Edmund Judith"]).ends_with(" He is Edmund Marchmont now.")
  expect last_words(moves + ["wedding Edmund Judith", "clue 1 Marchmont"])
    == "! Which Marchmont? Digby, Edmund or Judith."
}

test "a married name outlasts a twist, and doesn't follow the partner's next wedding" {
  moves: List<Str> = ["wedding Judith Digby", "print", "twist wedding Digby Georgiana"]
  expect last_words(moves).ends_with(" He is Digby Dunmore now.")
  expect last_reply(moves + ["cast"])
    .contains(each("Digby Dunmore,", "Georgiana Dunmore,", "Judith Marchmont,"))
  expect last_reply(moves + ["haunt Marchmont"])
    .contains("#4 Who is the Grey Nun that haunts Judith?")
}

test "a wedding that's refused changes no name" {
  bigamy: List<Str> = ["wedding Judith Digby", "print", "wedding Edmund Judith"]
  expect last_reply(bigamy).starts_with("! You have written that Judith and Digby are married")
  expect last_reply(bigamy + ["cast"]).contains("Edmund Carstairs,")

  too_long: List<Str> = ["wedding Judith Digby", "wedding Edmund Georgiana"]
  expect last_reply(too_long).starts_with("! That takes 2 pages")
  expect last_reply(too_long + ["cast"]).contains("Edmund Carstairs,")
}

test "a couple who share a surname already are married without a word about it" {
  moves: List<Str> = ["wedding Judith Digby", "print", "twist wedding Digby Judith"]
  expect last_words(moves).ends_with("and even the sexton weeps.")
  expect last_reply(moves + ["cast"]).contains(each("Digby Marchmont,", "Judith Marchmont,"))
}

test "an arrival, an unmasking and a wedding keep the names that they were printed with" {
  story = last_reply([
    "arrive",
    "reveal Georgiana 1",
    "print",
    "twist wedding Georgiana Lydia",
    "print",
    "twist wedding Lydia Digby",
    "print",
    "story",
  ])
  expect story.contains(each([
    "Lydia Lovelace, the rich widow, has come from far away",
    "Georgiana Dunmore, the housekeeper, is unmasked!",
    "She is Georgiana Lovelace now. 11. ",
    "She is Lydia Marchmont now.",
  ]))
}

test "a shared surname is refused, one that was given up is unknown, and an initial still works" {
  moves: List<Str> = ["wedding Judith Digby", "haunt marchmont", "haunt Nettleship", "haunt J"]
  expect last_words(moves[..2]) == "! Which Marchmont? Digby or Judith."
  expect last_reply(moves[..3]).starts_with("! Who? The cast are ")
  expect last_reply(moves[..3]).ends_with("1 page left]")
  expect last_reply(moves).contains("#4 Who is the Grey Nun that haunts Judith?")
}

test "a shared surname is refused even if only one of the two could make the move" {
  moves: List<Str> = ["wedding Judith Digby", each("murder Digby", "vanish Digby"), "print"]
  line = each("haunt Marchmont", "twist haunt Marchmont", "twist quarrel Digby and Marchmont")
  expect last_words(moves + [line]) == "! Which Marchmont? Digby or Judith."
}

test "a newcomer's surname can be taken once she has arrived" {
  expect last_reply(["wedding Ambrose Lovelace"]).starts_with("! Who? The cast are ")
  moves: List<Str> = ["wedding Ambrose Lovelace", "arrive", "wedding Ambrose Lovelace"]
  expect last_words(moves).ends_with(" He is Ambrose Lovelace now.")
  expect last_words(moves + ["print", "haunt Lovelace"]) == "! Which Lovelace? Ambrose or Lydia."
}

fn never_answering(weeks: Size) -> List<Str> {
  var lines = List<Str>()
  for _ in 0..weeks { lines += ["haunt A", "romance A D", "quarrel A D", "print"] }
  lines
}

test "each open question beyond four costs trust every week, as a line under the rows says" {
  (weeks, trust, circulation, last_line) = each(
    (1, 50, "4,388", "in suspense"),
    (2, 47, "4,417", "5 questions are open, which costs every circle 3 trust."),
    (3, 41, "4,539", "6 questions are open, which costs every circle 6 trust."),
  )
  expect trust_after(never_answering(weeks)) == [trust, trust, trust, trust]
  issue = last_reply(never_answering(weeks))
  expect issue.contains("Circulation {circulation} ") and issue.contains(" {last_line}  You earn")
}

test "a writer who pleases every circle and never answers is evicted" {
  ending = last_reply(never_answering(9))
  expect ending.contains("You owe 43s. Your trunk is on the pavement.")
  expect ending.contains("breaks off at chapter 17")
}

test "a fifth question costs nothing if its chapter leaves only four open" {
  moves: List<Str> = ["haunt A", "print", "theft D", "reveal G 1", "print"]
  expect trust_after(moves) == [52, 50, 50, 52]
  expect last_reply(moves).contains("Circulation 4,294 ")
  expect not last_reply(moves).contains("questions are open")
}

test "a twist's price comes on top of the cost of open questions" {
  moves: List<Str> = ["murder A", "theft D", "print", "twist quarrel A D", "print"]
  expect trust_after(moves[..3]) == [47, 47, 47, 47]
  expect trust_after(moves) == [32, 36, 41, 38]
  expect last_reply(moves).contains("Circulation 3,983 ")
}

test "`help` gives the cost of open questions" {
  expect last_reply(["help"])
    .contains("costs every circle 3 trust for each question beyond four that it leaves open")
}

test "a cut in a week of rising sales gives the figures that the editor compared" {
  issue = last_reply([
    "reveal G 1", "clue 2 J", "print", "reveal J 2", "clue 3 E", "print", "reveal E 3", "haunt D",
    "print",
  ])
  expect issue.contains("Circulation 3,954 (+95)")
  expect issue.contains(
    "\"Chapter 8 sold 4,000 copies, and this one 3,954. I have seen the figures, and have had to lie down. Wind it up. You now end at chapter 16, not 20.\""
  )
}

test "a longer run in a week of falling sales gives the figures that the editor compared" {
  moves: List<Str> = [
    "reveal Felix 1", "haunt Dorothea", "print", "reveal Silas 2", "clue 3 Barnaby", "print",
    "reveal Barnaby 3", "clue 4 Lydia", "print",
  ]
  issue = last_reply(moves, seed: 20)
  expect issue.contains("Circulation 4,190 (-117)")
  expect issue.contains(
    "\"Chapter 8 sold 4,000 copies, and this one 4,190. It sells! Spin it out. You now end at chapter 22, not 20.\""
  )
}

test "a good chapter isn't blamed for the sales that lost trust costs, and a thin one still is" {
  moves: List<Str> = [
    "twist reveal R 1 2 3",
    "print",
    "haunt A",
    "romance G J",
    "quarrel A D",
    "print",
  ]
  expect last_reply(moves[..2]).contains("Puzzlers        146  -854  trust -13  -63  lied to")
  expect last_reply(moves).contains(each([
    "Puzzlers          0  -146  trust -13  +0  no longer trust you",
    "Romantics       440   -18  trust 3    +0  no longer trust you",
    "Thrill-seekers  818   +24  trust 23   +0  a new sensation",
    "Gossips         569    -9  trust 11   +0  no longer trust you",
  ]))
  expect last_reply(["romance A D", "print"])
    .contains("Thrill-seekers    911  -89  trust 50  +0  too little to hold them")
}

test "a full name writes the same scene as an initial" {
  (full, short) = each(
    ("haunt Ambrose Blackwood", "haunt A"),
    ("clue 1 g dunmore", "clue 1 G"),
    ("romance Ambrose Blackwood Georgiana Dunmore", "romance A G"),
  )
  expect last_reply([full]) == last_reply([short]) and last_reply([full]).starts_with("Draft: ")
}

test "someone else's surname after a first name is a second person" {
  expect last_reply(["romance Judith Blackwood"]) == last_reply(["romance Judith Ambrose"])
  expect last_words(["haunt Judith Blackwood"]) == "! Write it as `haunt NAME`."
}

test "after a wedding, a full name has the married surname, and says which of the two is meant" {
  wedding = "wedding Judith Digby"
  expect last_words([wedding, "haunt Marchmont"]) == "! Which Marchmont? Digby or Judith."
  expect last_words([wedding, "haunt Judith Nettleship"]).starts_with("! Who? The cast are ")
  expect last_words([wedding, "romance Judith Marchmont"]) == "! Write it as `romance NAME NAME`."
  expect last_words([wedding, "haunt Judith Marchmont"])
    .contains("#4 Who is the Grey Nun that haunts Judith?")
}

test "`help` says how to name someone, and who changes surname at a wedding" {
  expect last_reply(["help"]).contains(
    each(
      "a full name or an unshared surname will do for a NAME",
      "The first named at a wedding takes the other's surname.",
    )
  )
}

test "`help` warns that a career isn't saved, and says how to replay one" {
  expect last_reply(["help"]).contains(
    each(
      "A career isn't saved",
      "Ctrl-D ends it for good.",
      "The same seed and the same lines replay a game",
    )
  )
}

test "the warning in `help` names each command that ends a career, and no other" {
  action = each(Action.all)
  var session = Session(1)
  help = reply(edit session, "help")
  warning = help.cut_text("A career isn't saved").1?.cut('.').0 else ""
  _ = session.respond(action.name)
  expect warning.contains("`{action.name}`") == (session.ending() is not none)
}
