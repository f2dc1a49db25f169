// The record of what the serial has said. Scenes can be added to it, and never changed.
import ./cast { Person }
import ./plot { Crime, Move, Question }

pub data Scene {
  position: Size,  // How many scenes come before it.
  chapter: Int,
  move: Move,
  opens: Question?,
}

pub type Refusal = same_person | no_questions | not_open(Question) | repeated_question

pub type Canon {
  pub readonly chapter: Int = 1,  // The one that's being written.
  pub readonly scenes: List<Scene> = [],
}
  // Nothing that has been written is changed or removed.
  claim every method { continues(old @scenes, @scenes) }

pub spec fn continues(earlier: [Scene], later: [Scene]) -> Bool {
  earlier.size <= later.size and later[..earlier.size] == earlier
}

pub fn Canon.new() -> Canon { Canon {} }

pub fn Canon.end_chapter(edit self) { @chapter += 1 }

// Adds a scene to the current chapter, or fails with a Refusal.
pub fn Canon.write(edit self, move: Move) -> Scene {
  claim if fails { identical(self, old self) }
  claim if succeeds {
    @scenes == old @scenes + [result] and result.move == move and result.chapter == @chapter
  }

  if @refusal(move) is some(refusal) { fail refusal }
  scene = Scene {
    position: @scenes.size,
    chapter: @chapter,
    move,
    opens: @question_raised_by(move),
  }

  @scenes.push(scene)
  scene
}

// Says why a move makes no sense at this point in the story.
fn Canon.refusal(self, move: Move) -> Refusal? {
  on_stage = move.on_stage()
  if Set.of(on_stage).size < on_stage.size { return :same_person }
  match move {
    :clue(question, _) => if @is_open(question) { none } else { :not_open(question) }
    :reveal(_, questions) => {
      if questions.is_empty() { return :no_questions }
      if Set.of(questions).size < questions.size { return :repeated_question }
      :not_open(try questions.first_where(question => not @is_open(question)))
    }
    :open(_, _, _) | :romance(_, _) | :quarrel(_, _) | :wedding(_, _) => none
  }
}

fn Canon.question_raised_by(self, move: Move) -> Question? {
  :open(mystery, victim, _) = move else return none
  nth = @scenes.count(scene => scene.move is :open(earlier, _, _) and earlier == mystery)
  crime = Crime { mystery, nth, victim }
  Question { number: @questions().size + 1, crime, opened_in: @chapter }
}

pub fn Canon.scenes_of(self, chapter: Int) -> List<Scene> {
  @scenes.filter(scene => scene.chapter == chapter)
}

pub fn Canon.questions(self) -> List<Question> { @scenes.filter_map(scene => scene.opens) }

pub fn Canon.unanswered(self) -> List<Question> {
  // These are exactly the questions that some scene opened and no scene answered.
  claim every question: Question {
    result.has(question)
      == ((any scene in @scenes { scene.opens == question })
        and not (any scene in @scenes {
          scene.move is :reveal(_, answered) and answered.has(question)
        }))
  }

  @questions().filter(question => not @scenes.any(scene => scene.move.answers(question)))
}

pub fn Canon.is_open(self, question: Question) -> Bool { @unanswered().has(question) }

// Returns the clues that earn credit if `culprit` is revealed as the answer in `chapter`.
pub fn Canon.fair_clues(self, question: Question, culprit: Person, chapter: Int) -> List<Scene> {
  claim every scene: Scene {
    result.has(scene)
      == (@scenes.has(scene) and scene.chapter < chapter and scene.move == :clue(question, culprit))
  }

  @scenes.filter(scene => scene.chapter < chapter and scene.move == :clue(question, culprit))
}
