// The readership: what each circle of it remembers, how it takes a chapter, and what it then buys.
import ./canon { Canon, Scene }
import ./cast { Person }
import ./plot { Kind, Move, Mystery, Published, Question }

pub const max_credit = 3    // The most clues that count toward one answer.
const threads_followed = 3  // The most questions that keep one reader in suspense.
const neutral_trust = 50

// A twist is a thrill as well as a lie, so each overturned fact pleases a circle by this much, less
// its `twist_cost`. Thrill-seekers come out ahead, Gossips even, and the others annoyed.
const twist_thrill = 6

// Two separate rules limit open questions. A circle is muddled by a new one that leaves it with too
// many in mind. And every circle is charged for too many, whether it remembers them or not.
pub const muddle_limit = 4
pub const charge_limit = 4
pub const trust_per_extra_question = 3

// `memory` is how many chapters a question can go unmentioned, and `patience` how many it can drag
// on. `payoff` is their pleasure in each clue that's borne out, and `twist_cost` the trust that
// they lose for each overturned fact.
pub table Circle | title: Str       | memory: Int | patience: Int | payoff: Int | twist_cost: Int {
  puzzlers       | "Puzzlers"       | 6           | 7             | 5           | 12
  romantics      | "Romantics"      | 2           | 6             | 3           | 8
  thrill_seekers | "Thrill-seekers" | 1           | 3             | 2           | 3
  gossips        | "Gossips"        | 3           | 5             | 3           | 6
}

pub table is_favourite(circle: Circle, mystery: Mystery) -> Bool {
  :puzzlers       | :murder or :theft            => true
  :romantics      | :disappearance or :haunting  => true
  :thrill_seekers | :murder or :haunting         => true
  :gossips        | :blackmail or :disappearance => true
  _               | _                            => false
}

// How much a circle enjoys a kind of scene for its own sake. A revelation has to earn its points.
table taste(circle: Circle, kind: Kind) -> Int {
  :puzzlers       | :clue or :alibi                 => 3
  :romantics      | :romance                        => 8
  :romantics      | :wedding                        => 12
  :romantics      | :arrive                         => 4
  :thrill_seekers | :open or :reopen                => 8
  :thrill_seekers | :quarrel                        => 4
  :gossips        | :quarrel or :wedding or :arrive => 7
  :gossips        | :romance                        => 3
  _               | :open or :reopen                => 2
  _               | _                               => 0
}

pub type Stance = hooked | impatient | forgotten

// Says how a circle feels about an open question, once it has read up to the end of `chapter`.
pub fn Circle.stance(self, canon: Canon, question: Question, chapter: Int) -> Stance {
  var mentioned_in = question.opened_in, waiting_since = question.opened_in
  for scene in canon.scenes {
    if scene.chapter > chapter { break }
    if scene.move.inquiry() == question { mentioned_in = scene.chapter }
    if scene.move.inquiry() == question and exposes_red_herring(canon, scene) {
      waiting_since = scene.chapter
    }
  }

  memory = @memory + (if is_favourite(self, question.crime.mystery) { 2 } else { 0 })
  if chapter - mentioned_in > memory { return :forgotten }
  if chapter - waiting_since > @patience { :impatient } else { :hooked }
}

fn exposes_red_herring(canon: Canon, scene: Scene) -> Bool {
  scene.move is :alibi(question, suspect) and credit(canon, question, suspect, scene.chapter) > 0
}

// Returns what it's worth to name `culprit` as the answer to a question in `chapter`.
pub fn credit(canon: Canon, question: Question, culprit: Person, chapter: Int) -> Int {
  claim result == min(3, earlier_clues(canon, chapter, culprit, question))

  min(canon.fair_clues(question.crime, culprit, chapter).size, max_credit)
}

pub table Topic | summary: Str              | trust: Int {
  hooked        | "in suspense"             | 0
  impatient     | "losing patience"         | 0
  forgot        | "had lost the thread"     | 0
  bored         | "nothing to wonder about" | 0
  abandoned     | "left wondering"          | -5
  sensation     | "a new sensation"         | 0
  muddled       | "too many mysteries"      | 0
  evidence      | "weighing the evidence"   | 0
  romance       | "a courtship"             | 0
  quarrel       | "a good row"              | 0
  wedding       | "a wedding at last"       | 0
  hasty_wedding | "a wedding of strangers"  | 0
  arrival       | "a new face"              | 0
  fair          | "a fair answer"           | 2
  unfair        | "an answer with no clues" | -5
  cheer         | "it all fits!"            | 0
  twist         | "lied to"                 | 0
}

pub type Subject = thread(Question) | people(List<Person>) | fact(Published) | serial
pub data Feeling { topic: Topic, subject: Subject, points: Int }

fn Circle.feelings_about(self, canon: Canon, scene: Scene) -> List<Feeling> {
  claim if scene.move is :reveal(culprit, questions) {
    result == @judge_revelation(canon, scene.chapter, culprit, questions)
  } else {
    every feeling in result { feeling.topic is not :fair | :cheer }
  }

  claim if any feeling in result { feeling.topic.trust > 0 } { is_clued_revelation(canon, scene) }

  points = taste(self, scene.move.kind()) / (1 + recent_repeats(canon, scene))
  match scene.move {
    :open(_, _, _) | :reopen(_, _) => {
      subject = Subject.thread(scene.opened())
      if @is_one_too_many(canon, scene.opened()) {
        return [Feeling { topic: :muddled, subject, points: -3 }]
      }

      [Feeling { topic: :sensation, subject, points }]
    }
    :clue(question, _) | :alibi(question, _) => {
      if @stance(canon, question, scene.chapter - 1) is :forgotten { return [forgot(question)] }
      [Feeling { topic: :evidence, subject: :thread(question), points }]
    }
    :reveal(culprit, questions) => @judge_revelation(canon, scene.chapter, culprit, questions)
    :romance(one, other) => [Feeling { topic: :romance, subject: :people([one, other]), points }]
    :quarrel(one, other) => [Feeling { topic: :quarrel, subject: :people([one, other]), points }]
    :arrive => [Feeling { topic: :arrival, subject: :people([scene.newcomer()]), points }]
    :wedding(one, other) => {
      subject = Subject.people([one, other])
      courtship = min(courtship_before(canon, scene, one, other), 3)
      if courtship == 0 {
        return [Feeling { topic: :hasty_wedding, subject, points: -3 }]
      }

      [Feeling { topic: :wedding, subject, points: points * courtship }]
    }
  }
}

fn Circle.is_one_too_many(self, canon: Canon, new: Question) -> Bool {
  in_mind = canon.unanswered().count(
    question => question.number < new.number
      and @stance(canon, question, new.opened_in) is not :forgotten
  )
  in_mind + 1 > muddle_limit
}

fn forgot(question: Question) -> Feeling {
  Feeling { topic: :forgot, subject: :thread(question), points: -2 }
}

// Counts the scenes of the same kind that come before this one, in its chapter or the last.
fn recent_repeats(canon: Canon, scene: Scene) -> Size {
  canon.scenes[..scene.position].count(
    earlier => earlier.chapter >= scene.chapter - 1 and earlier.move.kind() == scene.move.kind()
  )
}

fn courtship_before(canon: Canon, wedding: Scene, one: Person, other: Person) -> Size {
  romances: List<Move> = [:romance(one, other), :romance(other, one)]
  canon.scenes.count(scene => scene.chapter < wedding.chapter and romances.has(scene.move))
}

pub spec fn earlier_clues(canon: Canon, chapter: Int, culprit: Person, question: Question) -> Int {
  canon.scenes.count(
    scene => scene.chapter < chapter and scene.move.incriminates(question.crime, culprit)
  )
}

spec fn is_clued_revelation(canon: Canon, scene: Scene) -> Bool {
  scene.move is :reveal(culprit, questions)
    and any question in questions { earlier_clues(canon, scene.chapter, culprit, question) > 0 }
}

// Whether an answer pleases a circle: it was clued, and they still remember the question.
spec fn Circle.enjoys(
  self,
  canon: Canon,
  chapter: Int,
  culprit: Person,
  question: Question,
) -> Bool {
  earlier_clues(canon, chapter, culprit, question) > 0
    and @stance(canon, question, chapter - 1) is not :forgotten
}

fn Circle.judge_revelation(
  self,
  canon: Canon,
  chapter: Int,
  culprit: Person,
  questions: [Question],
) -> List<Feeling> {
  // If no earlier chapter pointed at the culprit, a revelation wins neither readers nor trust.
  claim if every question in questions {
    every scene in canon.scenes {
      scene.chapter >= chapter or not scene.move.incriminates(question.crime, culprit)
    }
  } {
    every feeling in result { feeling.points < 0 and feeling.topic.trust < 0 }
  }

  // Each answer is judged by its own clues, so one that was clued can't carry one that wasn't.
  claim result.size >= questions.size
  claim every at, question in questions {
    feeling = result[at]
    clues = earlier_clues(canon, chapter, culprit, question)
    feeling.subject == :thread(question)
      and if @enjoys(canon, chapter, culprit, question) {
        feeling.topic is :fair
          and feeling.points == min(clues, 3) * @payoff
          and feeling.points > 0
          and feeling.topic.trust > 0
      } else if clues == 0 {
        feeling.topic is :unfair and feeling.points < 0 and feeling.topic.trust < 0
      } else {
        feeling.topic is :forgot and feeling.points <= 0 and feeling.topic.trust == 0
      }
  }

  // They cheer once if they enjoy two answers or more, by ten points for each after the first.
  spec enjoyed = questions.count(question => @enjoys(canon, chapter, culprit, question))
  claim if enjoyed >= 2 {
    result[questions.size..] is [cheer]
      and cheer.topic is :cheer
      and cheer.points == 10 * (enjoyed - 1)
  } else {
    result.size == questions.size
  }

  var feelings = questions.map(question => @judge_answer(canon, chapter, culprit, question))
  settled = feelings.count(feeling => feeling.topic is :fair)
  if settled > 1 {
    feelings.push(Feeling {
      topic: :cheer,
      subject: :people([culprit]),
      points: 10 * (settled - 1),
    })
  }

  feelings
}

fn Circle.judge_answer(
  self,
  canon: Canon,
  chapter: Int,
  culprit: Person,
  question: Question,
) -> Feeling {
  clues = credit(canon, question, culprit, chapter)
  if clues == 0 {
    return Feeling { topic: :unfair, subject: :thread(question), points: -@payoff }
  }

  if @stance(canon, question, chapter - 1) is :forgotten { return forgot(question) }
  Feeling { topic: :fair, subject: :thread(question), points: clues * @payoff }
}

// Returns the feelings about the questions that the latest chapter leaves open.
fn Circle.suspense(self, canon: Canon, is_finale: Bool) -> List<Feeling> {
  claim every feeling in result { feeling.topic is :hooked | :impatient | :bored | :abandoned }

  var hooks = List<Feeling>(), complaints = List<Feeling>()
  for question in reverse canon.unanswered() {
    subject = Subject.thread(question)
    interest = if is_favourite(self, question.crime.mystery) { 5 } else { 3 }
    match @stance(canon, question, canon.chapter) {
      :forgotten => {}
      :hooked | :impatient if is_finale =>
        complaints.push(Feeling { topic: :abandoned, subject, points: -2 * interest })
      :impatient => complaints.push(Feeling { topic: :impatient, subject, points: -interest })
      :hooked => hooks.push(Feeling { topic: :hooked, subject, points: interest })
    }
  }

  if hooks.is_empty() and complaints.is_empty() and not is_finale {
    return [Feeling { topic: :bored, subject: :serial, points: -6 }]
  }

  hooks.sort_by(hook => -hook.points)
  complaints + hooks.first_items(threads_followed)
}

// Returns all that a circle feels about the latest chapter, given its scenes and the facts that
// they overturn.
fn Circle.feelings_about_chapter(
  self,
  canon: Canon,
  scenes: [Scene],
  overturned: [Published],
  is_finale: Bool,
) -> List<Feeling> {
  // Each scene is felt once, and nothing else counts as a fair answer or a cheer.
  spec felt = scenes.flat_map(scene => @feelings_about(canon, scene))
  claim felt.is_prefix_of(result)
    and every feeling in result[felt.size..] { feeling.topic is not :fair | :cheer }

  // Only an answer with a clue in an earlier chapter adds to trust.
  claim every feeling in result {
    if feeling.topic.trust > 0 {
      any scene in scenes { is_clued_revelation(canon, scene) }
    }
  }

  scenes.flat_map(scene => @feelings_about(canon, scene))
    + overturned.map(published => @feeling_about_twist(published))
    + @suspense(canon, is_finale)
}

fn Circle.feeling_about_twist(self, overturned: Published) -> Feeling {
  Feeling { topic: :twist, subject: :fact(overturned), points: twist_thrill - @twist_cost }
}

// The trust that a chapter costs a circle for the questions that it leaves open.
pub data Charge { open_questions: Size, trust: Int }

pub fn Charge.new(open_questions: Size) -> Charge {
  Charge { open_questions, trust: trust_per_extra_question * max(open_questions - charge_limit, 0) }
}

fn Circle.trust_change(self, feelings: [Feeling], charge: Charge, facts_overturned: Size) -> Int {
  earned = feelings.sum(feeling => feeling.topic.trust) - charge.trust
  if facts_overturned == 0 { return earned }

  // Fair answers can offset the charge, but nothing can make up for a twist.
  min(earned, 0) - facts_overturned * @twist_cost
}

pub data Readers { circle: Circle, copies: Int = 1000, trust: Int = neutral_trust }
pub data Reaction { before: Readers, after: Readers, feelings: List<Feeling>, charge: Charge }

// Reads the canon's current chapter.
pub fn Readers.read(self, canon: Canon, is_finale: Bool = false) -> Reaction {
  spec latest = canon.scenes.filter(scene => scene.chapter == canon.chapter)
  spec open = canon.unanswered().size
  claim result.before == self and result.after.circle == @circle and result.after.copies >= 0
  claim result.feelings == @circle.feelings_about_chapter(
    canon,
    latest,
    latest.flat_map(scene => scene.overturns),
    is_finale,
  )

  // The charge is 3 for each open question beyond four, whether they remember it or not.
  claim result.charge.open_questions == open and result.charge.trust == 3 * max(open - 4, 0)

  // All of their feelings count toward trust, less the charge. The price of each overturned fact
  // comes on top of that sum, which then can't be a gain.
  spec net = result.feelings.sum(feeling => feeling.topic.trust) - result.charge.trust
  spec price = latest.sum(scene => scene.overturns.size) * @circle.twist_cost
  claim result.after.trust == @trust + if canon.has_new_twist() { min(net, 0) - price } else { net }

  // However much a chapter pleases them, a twist lowers their trust. And it takes a clued answer to
  // raise it, or even to keep it with more than four questions open.
  claim if canon.has_new_twist() { result.after.trust < @trust }
  claim if result.after.trust > @trust or (open > 4 and result.after.trust == @trust) {
    any scene in latest { is_clued_revelation(canon, scene) }
  }

  // All of their feelings count toward sales, and so does the trust that this chapter leaves.
  claim result.after.copies
    == copies_sold(@copies, result.feelings.sum(feeling => feeling.points), result.after.trust)

  scenes = canon.scenes_of(canon.chapter)
  overturned = scenes.flat_map(scene => scene.overturns)
  prove identical(scenes, latest)
  prove overturned.size == latest.sum(scene => scene.overturns.size)

  feelings = @circle.feelings_about_chapter(canon, scenes, overturned, is_finale)
  charge = Charge(canon.unanswered().size)
  trust = @trust + @circle.trust_change(feelings, charge, overturned.size)
  copies = copies_sold(@copies, feelings.sum(feeling => feeling.points), trust)
  Reaction { before: self, after: Readers { circle: @circle, copies, trust }, feelings, charge }
}

// Whether they'd have bought more than last week, if their trust were now what it started at.
pub fn Reaction.would_rise_at_neutral_trust(self) -> Bool {
  points = @feelings.sum(feeling => feeling.points)
  copies_sold(@before.copies, points, neutral_trust) > @before.copies
}

// An eighth of the readers drift away each week, and a chapter has to win their places back.
fn copies_sold(last_week: Int, points: Int, trust: Int) -> Int {
  max(last_week - last_week / 8 + 12 * points + 3 * (trust - neutral_trust), 0)
}

// A better chapter, or more trust, sells more copies, unless it still sells none.
pub proof fn pleasing_pays(
  last_week: Int,
  points: Int,
  trust: Int,
  more_points: Int,
  more_trust: Int,
) {
  require more_points >= points and more_trust >= trust
  require more_points > points or more_trust > trust

  claim if copies_sold(last_week, more_points, more_trust) returns better
      and copies_sold(last_week, points, trust) returns worse {
    better > worse or (better == 0 and worse == 0)
  }
}
