// The conversation with the player: a line comes in, and a sheet of lines goes out.
import ./canon { Refusal }
import ./cast { Person, newcomer_count }
import ./commands { Action, Mistake }
import ./desk
import ./ending { never_answered, show_ending }
import ./game { DeskError, Ending, Game, pages_per_chapter }
import ./letters { Postbag }
import ./magazine
import ./prose { listed }
import ./sheet { Sheet }

pub type Session { pub readonly game: Game, postbag: Postbag = Postbag(), has_quit: Bool = false }
  // No line that's typed swaps the game for one with another past.
  claim every method { @game.carries_on_from(old @game) }

// A session uses no ports, so the same seed and the same lines replay a game, as `help` promises.
pub fn Session.new(seed: u64) -> Session uses nothing { Session { game: Game(seed) } }

pub fn Session.ending(self) -> Ending? {
  claim (result is none) == (not @has_quit and @game.ending() is none)

  if @has_quit { :walked_out } else { @game.ending() }
}

pub fn Session.welcome(self) -> Sheet uses nothing {
  claim if @ending() is not none { result.ends_with(never_answered(@game)) }

  var sheet = Sheet()
  sheet.banner("THE WEEKLY SERIAL (seed {@game.seed})")
  sheet.gap()
  sheet.say(
    "The rent is due, and so is chapter nine. Open mysteries to keep your readers, plant clues, and find room to answer it all before the editor ends the run.",
    lead: "  ",
  )
  desk.show_cast(edit sheet, @game)
  magazine.show_story(edit sheet, @game)
  desk.show_desk(edit sheet, @game)

  question = @game.published.unanswered()[0]
  name = @game.serial.cast.name(@game.published.suspects(question.crime)[0])
  sheet.gap()
  sheet.say(
    "Each * is a clue in print. Fill {pages_per_chapter} pages with moves such as `clue {question.number} {name}` or `haunt {name}`, and then type `print`. `help` lists every move.",
    lead: "  ",
  )
  @finish_reply(edit sheet)
  sheet
}

pub fn Session.respond(edit self, line: Str) -> Sheet uses nothing {
  require @ending() is none
  proved require @ending() is none
  claim if @ending() is not none { result.ends_with(never_answered(@game)) }

  var sheet = Sheet()
  if not line.is_blank() {
    @obey(edit sheet, line) catch e {
      sheet.say(
        match e {
          Mistake(mistake) => explain_mistake(@game, mistake)
          Refusal(refusal) => explain_refusal(@game, refusal)
          DeskError(problem) => explain_desk_error(problem)
        },
        lead: "  ! ",
      )
    }
  }

  @finish_reply(edit sheet)
  sheet
}

fn Session.obey(edit self, edit sheet: Sheet, line: Str) {
  match commands.parse(@game, line) {
    :write(move, is_twist) => {
      scene = @game.write(move, is_twist)
      desk.show_scene(edit sheet, @game, scene)
      if (scene.opens else scene.move.inquiry()) is some(question) {
        desk.show_question(edit sheet, @game, question)
      }

      desk.show_warnings(edit sheet, @game)
    }
    :act(action) => @act(edit sheet, action)
  }
}

fn Session.act(edit self, edit sheet: Sheet, action: Action) {
  match action {
    :print => {
      issue = @game.print()
      letters = @postbag.open(@game.serial, issue)
      magazine.show_issue(edit sheet, @game, issue, letters)
      if @ending() is none { desk.show_desk(edit sheet, @game) }
    }
    :undo => {
      @game.undo()
      sheet.say("You strike out the last scene.", lead: "  ")
    }
    :desk => desk.show_desk(edit sheet, @game)
    :cast => desk.show_cast(edit sheet, @game)
    :facts => desk.show_facts(edit sheet, @game)
    :story => magazine.show_story(edit sheet, @game)
    :readers => desk.show_readers(edit sheet, @game)
    :help => desk.show_help(edit sheet)
    :quit => @has_quit = true
  }
}

// Every reply ends with the prompt, which is a whole line, or else with the ending.
fn Session.finish_reply(self, edit sheet: Sheet) {
  if @ending() is some(ending) {
    show_ending(edit sheet, @game, ending)
    return
  }

  chapter = @game.published.chapter
  last_chapter = @game.editor.last_chapter
  place = if chapter == last_chapter {
    "Chapter {chapter}, THE LAST"
  } else {
    "Chapter {chapter} of {last_chapter}"
  }

  pages = @game.pages_left()
  room = if pages == 0 {
    "full, so `print` or `undo`"
  } else {
    "{pages.with_noun("page", "pages")} left"
  }

  sheet.gap()
  sheet.say("[{place}: {room}]")
}

fn ask_who(game: Game) -> Text {
  "Who? The cast are {game.serial.names(game.manuscript().people())}."
}

fn ask_which(game: Game, namesakes: [Person]) -> Text {
  "Which {game.names().surnames[namesakes[0]]}? {game.serial.names(namesakes, conjunction: "or")}."
}

fn explain_mistake(game: Game, mistake: Mistake) -> Text {
  match mistake {
    :unknown_command => "That isn't a command. Type `help` for the list."
    :usage(verb) => "Write it as `{verb.usage()}`."
    :unknown_name => ask_who(game)
    :shared_surname(namesakes) => ask_which(game, namesakes)
    :unknown_question(number) => "There is no question #{number}."
    :nobody_accused(question) => "Nobody stands accused of {game.serial.label(question)}."
  }
}

fn explain_refusal(game: Game, refusal: Refusal) -> Text {
  match refusal {
    :same_person => "That takes two different people."
    :no_questions => "Say which questions it answers, as in `reveal NAME 1 2`."
    :not_open(question) => "Question #{question.number} has been answered already."
    :repeated_question => "Name each question only once."
    :already_cleared => "They have been cleared of that already."
    :no_confession => "There is no such confession to take back."
    :not_arrived => ask_who(game)
    :no_more_newcomers =>
      "All {newcomer_count} newcomers have arrived, and the house has no room for more."
    :contradicts(facts) => "You have written that {listed(facts.map(published => game.serial.fact(published)))}. To contradict that, put `twist` before the move. It will cost your readers' trust."
    :needless_twist => "That contradicts nothing, so write it without `twist`."
  }
}

fn explain_desk_error(problem: DeskError) -> Text {
  match problem {
    :no_room(needed, left) =>
      "That takes {needed.with_noun("page", "pages")}, and you have {left} left."
    :blank_draft => "You haven't written anything this week."
  }
}
