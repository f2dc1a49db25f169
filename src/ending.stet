// The last page: how the run ended, what the critics thought, and what was never answered.
import ./canon { Canon }
import ./game { Ending, Game }
import ./plot { Question }
import ./prose { Serial }
import ./readers { credit, earlier_clues }
import ./sheet { Sheet, paragraph, ruled }

const nothing_unanswered: Text = "  Nothing. Every question has its answer."

// How many questions were opened, how many of those were answered, and how many of those fairly.
data Tally { opened: Int, answered: Int, fair: Int }

pub fn show_ending(edit sheet: Sheet, game: Game, ending: Ending) {
  claim sheet.ends_with(never_answered(game))

  canon = game.published
  opened = canon.questions().size
  tally = Tally { opened, answered: opened - canon.unanswered().size, fair: fair_answers(canon) }
  twists = canon.scenes.count(scene => scene.is_twist())

  sheet.banner("THE END")
  sheet.gap()
  sheet.say(
    match ending {
      :completed => "{game.serial.title} concludes with chapter {canon.chapter - 1}. {tally.notice(game.circulation())}"
      :evicted => "{game.serial.title} breaks off at chapter {canon.chapter - 1}, its author having no longer a table to write on."
      :walked_out => "{game.serial.title} breaks off at chapter {canon.chapter - 1}. Its author was last seen boarding the boat train."
    },
    lead: "  ",
  )
  sheet.gap()
  sheet.columns([
    ["Circulation", game.circulation().with_commas()],
    ["Purse", "{game.purse.shillings}s."],
    ["Questions", "{opened} opened, {tally.answered} answered, {tally.fair} of them fairly"],
    ["Twists", "{twists}"],
  ])

  sheet.gap()
  sheet.add(never_answered(game))
}

// Returns the ending's last lines.
pub fn never_answered(game: Game) -> List<Text> {
  // Below the heading is an entry for each question that the published story leaves open.
  spec questions = game.published.unanswered()
  claim result
    == [ruled("Never answered")]
      + if questions.is_empty() {
        [nothing_unanswered]
      } else {
        questions.flat_map(question => entry(game.serial, question))
      }

  unanswered = game.published.unanswered()
  var lines: List<Text> = [ruled("Never answered")]
  if unanswered.is_empty() { lines.push(nothing_unanswered) }
  for question in unanswered { lines += entry(game.serial, question) }
  lines
}

fn entry(serial: Serial, question: Question) -> List<Text> {
  paragraph("{serial.question(question)} (ch. {question.opened_in})", lead: "  ")
}

fn fair_answers(canon: Canon) -> Int {
  claim result == canon.scenes.sum(scene => match scene.move {
    :reveal(culprit, questions) =>
      questions.count(question => earlier_clues(canon, scene.chapter, culprit, question) > 0)
    else => 0
  })

  canon.scenes.sum(scene => {
    :reveal(culprit, questions) = scene.move else return 0
    questions.count(question => credit(canon, question, culprit, scene.chapter) > 0)
  })
}

fn Tally.notice(self, circulation: Int) -> Text {
  notice_for(100 * @fair / @opened, @answered == @opened, circulation)
}

table notice_for(percent_fair: Int, is_all_answered: Bool, circulation: Int) -> Str {
  100     | _     | 7000.. => "Crowds meet the mail boat for the last number. You are the talk of the age."
  _       | true  | 7000.. => "You are famous, and strangers will stop you to say that they could never have guessed."
  _       | false | 7000.. => "You are famous, and strangers will stop you about the loose ends until you die."
  100     | _     | 5000.. => "It comes out in three volumes, and the critics call it a piece of clockwork."
  _       | _     | 5000.. => "It does well on the railway bookstalls, and the editor asks what else you have."
  100     | _     | _      => "It is faultless, and is remembered fondly by several clergymen."
  50..=99 | _     | _      => "The Athenaeum notes that it has stopped."
  _       | _     | _      => "The fishmongers speak well of the paper that it was printed on."
}
