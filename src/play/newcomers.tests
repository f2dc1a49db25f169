// Arrivals, and the crimes that a newcomer was far away for.
import ../game { Game }
import ./helpers { last_reply, session_after, trust_lost }

// The first to arrive with seed 1.
fn newcomer() -> Text { Game(1).serial.cast.name(7) }

// Returns the initial of each person that `cast` then lists.
fn initials_after(lines: [Str]) -> List<u8> {
  var session = session_after(lines)
  session.respond("cast").lines.filter(line => line.contains(", the ")).map(line => line[2])
}

test "an undone arrival leaves no trace, and the same newcomer comes again" {
  moves: List<Str> = ["arrive", "undo"]
  expect initials_after(moves).size == 7
  expect last_reply(moves + ["{each("haunt", "twist haunt")} {newcomer()}"]).starts_with(
    "! Who? The cast are Ambrose, Digby, Edmund, Georgiana, Judith, Montague and Rosamund."
  )

  expect last_reply(["arrive"]).contains(newcomer())
  expect last_reply(moves + ["arrive"]) == last_reply(["arrive"])
  expect initials_after(moves + ["arrive"]).size == 8
  expect last_reply(moves + ["arrive", "cast"]).contains("8 newcomers may still come.")
  expect last_reply(["arrive", "haunt {newcomer()}"]).starts_with("Draft: ")
}

test "nine newcomers may come, and a tenth is refused" {
  chapter: List<Str> = ["arrive", "arrive", "arrive", "print"]
  moves = chapter + chapter + chapter
  initials = initials_after(moves)
  expect initials.size == 16 and Set.of(initials).size == 16
  expect last_reply(moves + ["cast"]).contains(" 0 newcomers may still come.")

  refusal = last_reply(moves + [each("arrive", "twist arrive")])
  expect refusal.starts_with("! All 9 newcomers have arrived")
  expect refusal.contains("[Chapter 12 ") and refusal.ends_with("3 pages left]")
}

test "`help` and `readers` tell of arrivals" {
  expect last_reply(["help"]).contains("bring a newcomer into the cast")
  expect last_reply(["arrive Digby"]).starts_with("! Write it as `arrive`.")
  expect last_reply(["readers"]).split_text("They like").map(part => part.contains("arrivals"))
    == [false, false, true, false, true]
}

test "a newcomer is no suspect for the crimes before their arrival" {
  questions = last_reply(["desk"]).cut_text("[Chapter").0.trim()
  expect last_reply(["arrive", "desk"]).contains(questions)
  expect last_reply(["arrive", "reveal {newcomer()} 1"])
    .starts_with("! You have written that {newcomer()} was far away until arriving (ch. 9). ")
  expect last_reply(["arrive", "alibi 1 {newcomer()}"])
    .starts_with("! They have been cleared of that already.")
}

test "one twist unmasks a newcomer for several earlier crimes, at one price" {
  name = newcomer()
  moves: List<Str> = [
    "arrive",
    "clue 1 {name}",
    "clue 2 {name}",
    "print",
    "twist reveal {name} 1 2",
  ]
  summary = last_reply(moves)
  expect summary.starts_with("Draft: A TWIST! {name} was here all along, in disguise. ")
  expect summary.count("The proof: ") == 2 and summary.count("(ch. 9)") == 2
  expect trust_lost(moves) == [12, 8, 3, 6]

  facts = last_reply(moves + ["print", "facts"])
  expect facts.contains("{name} is in gaol (ch. 10)") and not facts.contains("far away")
}

test "taking back a newcomer's confession doesn't put her far away again" {
  moves: List<Str> = ["arrive", "twist reveal Lydia 1", "print", "twist reopen 1"]
  expect last_reply(moves).contains("Lydia is freed from gaol. #4 ")
  expect not last_reply(moves + ["facts"]).contains("far away")

  desk = last_reply(moves + ["desk"])
  entries = desk.cut_text("Draft:").0.split('#').list()[1..]
  expect entries.map(entry => entry.cut(' ').0) == ["2", "3", "4"]
  expect entries.map(entry => entry.cut('.').0.contains("Lydia")) == [true, true, false]
}
