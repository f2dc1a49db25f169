// Shows what has gone to press, and what came of it.
import ./editor { Memo, Sales }
import ./game { Game, Issue }
import ./letters { Letter }
import ./purse
import ./readers { Reaction, Topic }
import ./sheet { Sheet }
import ./voices

pub fn show_story(edit sheet: Sheet, game: Game) {
  sheet.heading("{game.serial.title}: the story so far")
  for chapter in game.published.scenes.chunks_by(scene => scene.chapter) {
    for at, scene in chapter {
      lead = if at == 0 { "{scene.chapter}. " } else { "" }
      sheet.say(game.serial.scene(game.published, scene), lead.pad_start(5))
    }
  }
}

// `game` is as it stands once the issue has been printed.
pub fn show_issue(edit sheet: Sheet, game: Game, issue: Issue, letters: [Letter]) {
  sheet.banner("{game.serial.title.upper_ascii()}, CHAPTER {issue.chapter}")
  for scene in game.published.scenes_of(issue.chapter) {
    sheet.gap()
    sheet.say(game.serial.scene(game.published, scene), lead: "  ")
  }

  sheet.heading("Letters")
  if letters.is_empty() { sheet.say("Nobody writes.", lead: "  ") }
  for letter in letters {
    sheet.say("\"{letter.text}\"", lead: "  ")
    sheet.say("{voices.signature(letter.circle)} ({letter.circle.title})", lead: "      - ")
  }

  show_circulation(edit sheet, game, issue.reactions)
  show_accounts(edit sheet, game)
  if issue.memo is some(memo) {
    sheet.heading("A note from the editor")
    sheet.say("\"{memo_text(memo, game.circulation())}\"", lead: "  ")
  }
}

fn show_circulation(edit sheet: Sheet, game: Game, reactions: [Reaction]) {
  change = reactions.sum(reaction => reaction.after.copies - reaction.before.copies)
  sheet.heading("Circulation {game.circulation().with_commas()} ({signed(change)})")
  sheet.columns(reactions.map(circulation_row), [:left, :right, :right, :left, :right])

  charge = reactions[0].charge  // Every circle is charged alike.
  if charge.trust > 0 {
    sheet.say(
      "{charge.open_questions} questions are open, which costs every circle {charge.trust} trust.",
      lead: "  ",
    )
  }
}

fn circulation_row(reaction: Reaction) -> List<Text> {
  Reaction { before, after, .. } = reaction
  [
    after.circle.title,
    after.copies.with_commas(),
    signed(after.copies - before.copies),
    "trust {after.trust}",
    signed(after.trust - before.trust),
    mood(reaction),
  ]
}

// Names what did most to move sales the way that they went.
fn mood(reaction: Reaction) -> Text {
  direction = if reaction.after.copies > reaction.before.copies { 1 } else { -1 }
  var weights = Map<Topic, Int>()
  for feeling in reaction.feelings {
    weights.get_or_insert(feeling.topic, 0) += direction * feeling.points
  }

  if weights.entry_list().max_by(entry => entry.value) is some(top) and top.value > 0 {
    return top.key.summary
  }

  if direction > 0 { return "buying on faith" }
  if reaction.would_rise_at_neutral_trust() {
    "no longer trust you"
  } else {
    "too little to hold them"
  }
}

fn signed(change: Int) -> Text {
  if change < 0 { "{change}" } else { "+{change}" }
}

fn show_accounts(edit sheet: Sheet, game: Game) {
  sums = "You earn {purse.fee(game.circulation())}s. and the rent is {purse.rent}s."
  balance = game.purse.shillings
  sheet.gap()
  sheet.say(
    match game.purse.standing {
      :paid_up => "{sums} You have {balance}s. left."
      :warned => "{sums} You owe {-balance}s. THE LANDLADY GIVES YOU ONE WEEK."
      :evicted => "{sums} You owe {-balance}s. Your trunk is on the pavement."
    },
    lead: "  ",
  )
}

fn memo_text(memo: Memo, circulation: Int) -> Text {
  Sales { chapter, copies } = memo.last_look
  figures = "Chapter {chapter} sold {copies.with_commas()} copies, and this one {circulation.with_commas()}."
  reason = match memo.reason {
    :selling_well => "{figures} It sells! Spin it out."
    :selling_badly => "{figures} I have seen the figures, and have had to lie down. Wind it up."
    :gap_to_fill => "Our next author has been arrested, so you must go on a little."
    :space_wanted => "Splendid work, but the proprietor's niece has written a novel."
  }

  "{reason} You now end at chapter {memo.now}, not {memo.was}."
}
