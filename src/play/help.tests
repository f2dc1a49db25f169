// What `help` tells a player.
import ../commands { Action }
import ../session { Session }
import ./helpers { last_reply, reply }

test "`help` gives the cost of open questions" {
  expect last_reply(["help"])
    .contains("costs every circle 3 trust for each question beyond four that it leaves open")
}

test "`help` says how many questions are a muddle" {
  expect last_reply(["help"]).contains("More than four at once are a muddle.")
}

test "`help` says how to name someone, and who changes surname at a wedding" {
  expect last_reply(["help"]).contains(
    each(
      "a full name or an unshared surname will do for a NAME",
      "The first named at a wedding takes the other's surname.",
    )
  )
}

test "`help` warns that a career isn't saved, and says how to replay one" {
  expect last_reply(["help"]).contains(
    each(
      "A career isn't saved",
      "Ctrl-D ends it for good.",
      "The same seed and the same lines replay a game",
    )
  )
}

test "the warning in `help` names each command that ends a career, and no other" {
  action = each(Action.all)
  var session = Session(1)
  help = reply(edit session, "help")
  warning = help.cut_text("A career isn't saved").1?.cut('.').0 else ""
  _ = session.respond(action.name)
  expect warning.contains("`{action.name}`") == (session.ending() is not none)
}
