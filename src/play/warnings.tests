// What the writer is warned of while a scene can still be undone.
import ../session { Session }
import ./helpers { last_reply, reply }

test "a clue against someone who has been cleared gets a warning while it can still be undone" {
  var session = Session(1)
  victim = copy session.game.serial.cast.name(session.game.published.unanswered()[0].crime.victim)
  expect reply(edit session, "clue 1 {victim}").contains("By a twist: {victim}+.")
}

test "a scene that takes a question's last suspect is accepted, with a warning outside the story" {
  moves: List<Str> = ["alibi 3 Edmund", "alibi 3 Judith", "print", "reveal Georgiana 1"]
  expect last_reply(moves).starts_with("Draft: ")
  expect last_reply(moves).count("Nobody is left to answer for #3.") == 1
  expect not last_reply(moves + [each("clue 3 Judith", "desk", "print")]).contains("Nobody is left")
  expect not last_reply(moves + ["print", "story"]).contains("Nobody is left")

  both = last_reply(moves + ["undo", "reveal Georgiana 1 3"])
  expect both.contains("Georgiana is arrested, and sent to gaol. Rosamund is brought home")
  expect not both.contains("Nobody is left")
}

test "any kind of scene warns, once for each question that it strands" {
  moves: List<Str> = [
    "alibi 3 Judith", "alibi 1 Digby", "alibi 1 Edmund", "print", "alibi 3 Edmund",
  ]
  expect last_reply(moves + [each("murder Georgiana", "vanish Georgiana")])
    .contains(". Nobody is left to answer for #1. Nobody is left to answer for #3.  [Chapter")
  alibi = last_reply(moves + ["alibi 1 Georgiana"])
  expect alibi.count("Nobody is left") == 1 and alibi.contains("to answer for #1.")
}

test "the warning comes again if a question regains a suspect and loses her" {
  warning = "Nobody is left to answer for #3."
  moves: List<Str> = ["alibi 3 E", "alibi 3 J", "murder G", "print", "twist quarrel G D"]
  expect last_reply(moves[..3]).contains(warning)
  expect last_reply(moves).starts_with("Draft: ")
    and not last_reply(moves).contains("Nobody is left")
  expect last_reply(moves + ["murder G"]).contains(warning)
}
