import random
import ./balance { Writer, fill_chapter }
import ./editor { looks_at }
import ./readers { Charge, Feeling, Readers }
import ./sheet { as_printed, unwrapped }

test "an issue shows its chapter, letters, circulation, rent and memo" {
  var game = Game(1)
  _ = game.write(:clue(game.published.unanswered()[2], 0))
  last_look = Sales { chapter: 8, copies: 4000 }
  issue = Issue {
    ..game.print(),
    memo: Memo { reason: :selling_well, was: 20, now: 22, last_look },
  }

  var sheet = Sheet()
  show_issue(edit sheet, game, issue, [Letter { circle: :gossips, text: "Well!" }])
  text = as_printed(sheet)
  fee = game.circulation() / 100
  expect text.contains(each([
    ", CHAPTER 9 ==",
    "As to {game.serial.label(game.published.unanswered()[2])}:",
    "  \"Well!\"\n      - Mrs. Crumb, cook (Gossips)",
    "Circulation {game.circulation().with_commas()} ({game.circulation() - 4000})",
    "You earn {fee}s. and the rent is 45s. You have {fee - 10}s. left.",
    "It sells! Spin it out. You\n  now end at chapter 22, not 20.",
  ]))
}

test "the story so far leaves out the draft" {
  var game = Game(1), sheet = Sheet()
  _ = game.write(:clue(game.published.unanswered()[0], 0))
  show_story(edit sheet, game)
  expect sheet.lines.filter_map(line => line.cut('.').0.trim().to_int()) == [1, 2, 3, 4, 5, 6, 7, 8]
}

fn issue_text(game: Game, issue: Issue) -> Text {
  var sheet = Sheet()
  show_issue(edit sheet, game, issue, [])
  unwrapped(sheet)
}

test "a note about sales begins with those at the last look and now, and they bear it out" (
  seed: u64,
) {
  var game = Game(seed), rng = random.new(seed), last_look = 8, sold_then = 4000
  while game.ending() is none {
    is_look = looks_at(game.editor, game.published.chapter)
    fill_chapter(:planner, edit game, edit rng)
    issue = game.print()
    sold = game.circulation()
    page = issue_text(game, issue)
    if page.cut_text("A note from the editor").1?.cut('"').1 is some(note) {
      figures = "Chapter {last_look} sold {sold_then.with_commas()} copies, and this one {sold.with_commas()}."
      expect if sold > sold_then {
        note.starts_with("{figures} It sells!") or note.starts_with("Splendid work")
      } else {
        note.starts_with("{figures} I have seen the figures") or note.starts_with("Our next author")
      }
    }

    if is_look {
      last_look = issue.chapter
      sold_then = sold
    }
  }
}

test "a fall that nothing annoying explains is put down to trust just when 50 would have sold more" (
  seed: u64,
  writer: Writer,
) {
  var game = Game(seed), rng = random.new(seed)
  while game.ending() is none {
    fill_chapter(writer, edit game, edit rng)
    manuscript = copy game.manuscript()
    is_finale = manuscript.chapter == game.editor.last_chapter
    for reaction in game.print().reactions {
      Reaction { before, after, feelings, .. } = reaction
      is_annoyed = Topic.all.any(
        topic => feelings.filter(feeling => feeling.topic == topic).sum(feeling => feeling.points)
          < 0
      )
      if is_annoyed or after.copies > before.copies {
        expect mood(reaction) is not "no longer trust you" | "too little to hold them"
        continue
      }

      // These readers take the same chapter, and end the week with a trust of 50.
      trusting = Readers { ..before, trust: before.trust + 50 - after.trust }
      would_rise = trusting.read(manuscript, is_finale).after.copies > before.copies
      expect mood(reaction)
        == if would_rise { "no longer trust you" } else { "too little to hold them" }
    }
  }
}

test "trust isn't blamed if 50 would only have held sales level" {
  // Ten points win back the 120 readers in 960 who drift away.
  (points, words) = each((10, "too little to hold them"), (11, "no longer trust you"))
  before = Readers { circle: :gossips, copies: 960, trust: 40 }
  after = Readers { ..before, copies: 810 + 12 * points }
  feeling = Feeling { topic: :quarrel, subject: :serial, points }
  expect mood(Reaction { before, after, feelings: [feeling], charge: Charge(0) }) == words
}
