// The postbag: one reader writes for each circle, about whatever moved them most.
import ./game { Issue }
import ./prose { Serial }
import ./readers { Circle, Feeling, Subject, Topic }
import ./voices

const letters_per_week = 2

pub data Letter { circle: Circle, text: Text }
pub type Postbag { printed: List<(Circle, Topic)> = [] }

pub fn Postbag.new() -> Postbag { Postbag {} }

pub fn Postbag.open(edit self, serial: Serial, issue: Issue) -> List<Letter> {
  var candidates = issue.reactions.filter_map(reaction => {
    circle = reaction.after.circle
    stirred = reaction.feelings.filter(feeling => @urge(circle, feeling) > 0)
    (circle, copy try stirred.max_by(feeling => @urge(circle, feeling)))
  })

  candidates.sort_by(((circle, feeling)) => -@urge(circle, feeling))

  var letters = List<Letter>()
  for (circle, feeling) in candidates.first_items(letters_per_week) {
    template = voices.templates(circle, feeling.topic)[@times_printed(circle, feeling.topic) % 2]
    letters.push(Letter {
      circle,
      text: template.replace("<it>", words_for(serial, feeling.subject)),
    })

    @printed.push((circle, feeling.topic))
  }

  letters
}

// A twist is always worth a stamp, and readers tire of saying the same thing.
fn Postbag.urge(self, circle: Circle, feeling: Feeling) -> Int {
  strength = if feeling.topic is :twist { 30 } else { feeling.points.abs() }
  100 * strength / (1 + @times_printed(circle, feeling.topic)).pow(2)
}

fn Postbag.times_printed(self, circle: Circle, topic: Topic) -> Size {
  @printed.count(letter => letter == (circle, topic))
}

fn words_for(serial: Serial, subject: Subject) -> Text {
  match subject {
    :thread(question) => serial.label(question)
    :people(people) => serial.names(people)
    :fact(published) => serial.fact(published)
    :serial => serial.title
  }
}
