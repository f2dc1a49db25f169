// Puts scenes, questions and facts into words.
import random
import ./canon { Canon, Scene, continues }
import ./cases { Case }
import ./cast { Cast, Person }
import ./names { Names }
import ./plot { Crime, Fact, Published, Question }

// The names and other particulars that make one serial read differently from another. `phrasing` is
// a random number that says where the serial starts in each list of stock scenes and of cases.
pub data Serial { title: Text, cast: Cast, phrasing: u8 }

const title_nouns: List<Text> = ["Secret", "Curse", "Shadow", "Heirs", "Sorrows", "Riddle"]

const houses: List<Text> = [
  "Gallowmere", "Harrow Grange", "Crake Abbey", "Withering Court", "Mourne Hall",
]

pub fn Serial.generate(edit rng: random.Rng) -> Serial {
  title = "The {title_nouns[rng.below(title_nouns.size)]} of {houses[rng.below(houses.size)]}"
  Serial { title, cast: Cast.generate(edit rng), phrasing: u8(rng.below(256)) }
}

// Clues and alibis never say what anyone did or where they were, since the person may have been
// dead or missing at the time, and the words would then contradict a fact.
const clue_scenes: List<Text> = [
  "a maid finds <evidence> under <one>'s mattress.",
  "<one>'s trunk bursts open on the stairs, and out falls <evidence>.",
  "the spaniel digs up <evidence> beneath <one>'s window.",
  "the inspector forces <one>'s wardrobe, and discovers <evidence>.",
  "a parcel addressed to <one> is opened by mistake. Inside is <evidence>.",
  "a loose board in <one>'s room is found to hide <evidence>.",
  "the sweep puts his brush up <one>'s chimney, and brings down <evidence>.",
]

const alibi_scenes: List<Text> = [
  "the culprit's footprint is measured, and is nothing like <one>'s.",
  "a bloodhound is given the culprit's scent, and yawns at <one>'s slippers.",
  "a professor proves, by a new science, that the guilty thumbmark is not <one>'s.",
]

const romance_scenes: List<Text> = [
  "<one> and <other> shelter from the rain in the summerhouse, and stay long after it stops.",
  "<one> turns the pages while <other> plays. Neither notices that the music is upside down.",
  "<one> sprains an ankle, with some care, just where <other> is bound to pass.",
  "<one> and <other> dance three times running. The county counts.",
  "<one> lends <other> a book of sonnets, with one line underscored.",
]

const quarrel_scenes: List<Text> = [
  "<one> calls <other> a viper before the whole table. The soup is thrown.",
  "<one> finds <other> listening at a keyhole, and opens the door very suddenly.",
  "<one> cuts <other> dead on the church steps, and goes back to do it again.",
  "<one> and <other> have words about money. A Ming vase does not survive them.",
]

const wedding_scenes: List<Text> = [
  "<one> marries <other>. At \"any just impediment\" the whole church turns to the door, but it is only the wind.",
  "<one> and <other> fly by night to Gretna Green, and are married over the anvil.",
  "Bells! <one> and <other> are married in a thunderstorm, and even the sexton weeps.",
]

const arrival_scenes: List<Text> = [
  "A fly from the station sets down <one> and eleven trunks.",
  "A knock at midnight! It is <one>, wet through, with a letter of introduction.",
  "A carriage loses a wheel at the gates, and <one> must be asked to stay.",
  "There is one too many at dinner. It proves to be <one>.",
]

// Returns the summary of one of the canon's scenes.
pub fn Serial.scene(self, canon: Canon, scene: Scene) -> Text {
  action = match scene.move {
    :open(_, _, witnesses) => @opening(scene.opened().crime, witnesses)
    :clue(question, suspect) => {
      text = @stock_scene(clue_scenes, canon, scene, suspect)
        .replace("<evidence>", @evidence(canon, scene))
      "As to {@label(question)}: {text}"
    }
    :alibi(question, suspect) =>
      "As to {@label(question)}: {@stock_scene(alibi_scenes, canon, scene, suspect)}"
    :reveal(culprit, questions) => @revelation(canon, scene, culprit, questions)
    :reopen(_, accused) => "{@cast.name(accused)} is innocent, and the case is open again."
    :romance(one, other) => @stock_scene(romance_scenes, canon, scene, one, other)
    :quarrel(one, other) => @stock_scene(quarrel_scenes, canon, scene, one, other)
    :wedding(one, other) => @wedding(canon, scene, one, other)
    :arrive => @arrival(canon, scene)
  }

  var sentences = List<Text>()
  if scene.is_twist() { sentences.push("A TWIST!") }
  sentences += scene.overturns.map(published => @excuse(published.fact))
  sentences.push(action)
  sentences += scene.ends.filter_map(published => @aftermath(scene, published.fact))
  sentences.join(" ")
}

// Whatever is written later, a scene's summary keeps its words.
pub proof fn reads_the_same_ever_after(serial: Serial, earlier: Canon, later: Canon, scene: Scene) {
  require earlier.scenes.has(scene) and continues(earlier.scenes, later.scenes)
  require every added in later.scenes[earlier.scenes.size..] { added.chapter >= scene.chapter }

  claim if serial.scene(earlier, scene) returns first and serial.scene(later, scene) returns again {
    again == first
  }

  if scene.move is :reveal(culprit, questions) {
    revelation_reads_the_same(serial, earlier, later, scene, culprit, questions)
  }
}

proof fn revelation_reads_the_same(
  serial: Serial,
  earlier: Canon,
  later: Canon,
  scene: Scene,
  culprit: Person,
  questions: [Question],
) {
  require earlier.scenes.has(scene) and continues(earlier.scenes, later.scenes)
  require every added in later.scenes[earlier.scenes.size..] { added.chapter >= scene.chapter }

  claim if serial.revelation(earlier, scene, culprit, questions) returns first
      and serial.revelation(later, scene, culprit, questions) returns again {
    again == first
  }

  // No later scene is a clue from before this chapter.
  chapter = scene.chapter
  prove every question in questions {
    later.fair_clues(question.crime, culprit, chapter)
      == earlier.fair_clues(question.crime, culprit, chapter)
  }

  prove every question in questions {
    if serial.answer(earlier, chapter, culprit, question) returns first
        and serial.answer(later, chapter, culprit, question) returns again {
      again == first
    }
  }
}

// Takes the templates in turn, so that each is used before any is repeated.
fn Serial.stock_scene(
  self,
  templates: [Text],
  canon: Canon,
  scene: Scene,
  one: Person,
  other: Person? = none,
) -> Text {
  earlier = canon.scenes[..scene.position].count(each => each.move.kind() == scene.move.kind())
  text = templates[(earlier + @phrasing) % templates.size].replace("<one>", @cast.name(one))
  if other is some(person) { text.replace("<other>", @cast.name(person)) } else { text }
}

fn Serial.opening(self, crime: Crime, witnesses: [Person]) -> Text {
  text = @about_victim(@case(crime).opening, crime)
  if witnesses.is_empty() { return text }
  "{text} {@names(witnesses)}, in plain view throughout, cannot be behind it."
}

fn Serial.wedding(self, canon: Canon, scene: Scene, one: Person, other: Person) -> Text {
  ceremony = @stock_scene(wedding_scenes, canon, scene, one, other)
  surnames = Names.after(@cast, canon.scenes[..scene.position]).surnames
  if surnames[one] == surnames[other] { return ceremony }
  "{ceremony} {@pronoun(one)} is {@full_name(canon, scene, one)} now."
}

fn Serial.arrival(self, canon: Canon, scene: Scene) -> Text {
  character = @cast.characters[scene.newcomer()]
  entrance = @stock_scene(arrival_scenes, canon, scene, scene.newcomer())
  "{entrance} {@full_name(canon, scene, scene.newcomer())}, the {character.role}, has come from far away, and {character.habit}."
}

fn Serial.revelation(
  self,
  canon: Canon,
  scene: Scene,
  culprit: Person,
  questions: [Question],
) -> Text {
  character = @cast.characters[culprit]
  answers = questions.map(question => @answer(canon, scene.chapter, culprit, question))
  unmasking = "{@full_name(canon, scene, culprit)}, the {character.role}, is unmasked!"
  outburst = "{quoted(character.motive)} {character.gender.subject} cries."
  "{unmasking} {answers.join(" ")} {outburst} {character.name} is arrested, and sent to gaol."
}

// Quotes a speech that its sentence goes on from, so a closing full stop becomes a comma.
fn quoted(speech: Str) -> Text {
  if speech.strip_suffix(".") is some(words) { "\"{words},\"" } else { "\"{speech}\"" }
}

// Tells how the culprit did it, and cites the clues.
fn Serial.answer(self, canon: Canon, chapter: Int, culprit: Person, question: Question) -> Text {
  solution = if question.crime.victim == culprit {
    "<culprit> staged the whole affair of {@label(question)}."
  } else {
    @about_victim(@case(question.crime).solution, question.crime)
  }

  exhibits = canon.fair_clues(question.crime, culprit, chapter).map(clue => @exhibit(canon, clue))
  solution.replace("<culprit>", @pronoun(culprit))
    + if exhibits.is_empty() { " No proof is offered." } else { " The proof: {listed(exhibits)}." }
}

// Returns the name that someone has at the end of a scene, which a later wedding mustn't change.
fn Serial.full_name(self, canon: Canon, scene: Scene, person: Person) -> Text {
  Names.after(@cast, canon.scenes[..scene.position + 1]).full_name(person)
}

// Returns the pronoun that starts a sentence about someone.
fn Serial.pronoun(self, person: Person) -> Str {
  if @cast.characters[person].gender is :woman { "She" } else { "He" }
}

fn Serial.exhibit(self, canon: Canon, clue: Scene) -> Text {
  "{@evidence(canon, clue)} (ch. {clue.chapter})"
}

fn Serial.evidence(self, canon: Canon, clue: Scene) -> Text {
  :clue(question, _) = clue.move else panic("only a clue has evidence")
  earlier = canon.scenes[..clue.position].count(
    scene => scene.move is :clue(about, _) and about.crime == question.crime
  )
  @case(question.crime).evidence(earlier)
}

// Explains away a fact that a twist overturns.
fn Serial.excuse(self, fact: Fact) -> Text {
  match fact {
    :dead(person) => "{@cast.name(person)} is alive: it was only catalepsy."
    :missing(crime) =>
      "{@cast.name(crime.victim)} crept home at once, and has been living in the attic."
    :married(one, other) => "{@names([one, other])} were never married: an actor took the service."
    :innocent(crime, person) =>
      "{@cast.name(person)}'s innocence of {@case(crime).label} was a sham."
    :guilty(crime, person) => "{@cast.name(person)}'s confession about {@case(crime).label} was a lie, told to shield another."
    :far_away(person, _) => "{@cast.name(person)} was here all along, in disguise."
    :gaoled(person, _) =>
      "{@cast.name(person)} slipped {@cast.characters[person].gender.possessive} escort at once."
  }
}

fn Serial.aftermath(self, scene: Scene, ended: Fact) -> Text? {
  match ended {
    :missing(crime) if scene.absences.any(absence => absence.person == crime.victim) => "{@cast.name(crime.victim)} is brought home, thinner but alive, and cannot be behind any crime done in the meantime."
    :missing(crime) => "{@cast.name(crime.victim)} is brought home, thinner but alive."
    :gaoled(person, _) if not scene.absences.is_empty() =>
      "{@cast.name(person)} is freed from gaol, and cleared of every crime done in the meantime."
    :gaoled(person, _) => "{@cast.name(person)} is freed from gaol."
    :married(one, other) => "So death parts {@names([one, other])}."
    :dead(_) | :innocent(_, _) | :guilty(_, _) | :far_away(_, _) => none
  }
}

pub fn Serial.fact(self, published: Published) -> Text {
  statement = match published.fact {
    :dead(person) => "{@cast.name(person)} is dead"
    :missing(crime) => "{@cast.name(crime.victim)} is missing"
    :married(one, other) => "{@names([one, other])} are married"
    :innocent(crime, person) => "{@cast.name(person)} was not behind {@case(crime).label}"
    :guilty(crime, person) => "{@cast.name(person)} was behind {@case(crime).label}"
    :far_away(person, _) => "{@cast.name(person)} was far away until arriving"
    :gaoled(person, _) => "{@cast.name(person)} is in gaol"
  }

  "{statement} (ch. {published.chapter})"
}

pub fn Serial.question(self, question: Question) -> Text {
  "#{question.number} {@about_victim(@case(question.crime).question, question.crime)}"
}

// Returns a few words for a question, such as "the poisoned sherry".
pub fn Serial.label(self, question: Question) -> Text { @case(question.crime).label }

pub fn Serial.names(self, people: [Person], conjunction: Str = "and") -> Text {
  listed(people.map(person => "{@cast.name(person)}"), conjunction)
}

fn Serial.case(self, crime: Crime) -> Case {
  // Each kind of mystery reads different bits of `phrasing`. Without the shift, all five would
  // start at the same place in their lists, and the same cases would always come together.
  cases.of(crime.mystery, crime.nth, start: @phrasing >> Int(crime.mystery))
}

fn Serial.about_victim(self, template: Str, crime: Crime) -> Text {
  victim = @cast.characters[crime.victim]
  template
    .replace("<victim>", victim.name)
    .replace("<he>", victim.gender.subject)
    .replace("<him>", victim.gender.object)
    .replace("<his>", victim.gender.possessive)
}

// Joins items as in "a, b and c".
pub fn listed(items: [Text], conjunction: Str = "and") -> Text {
  if items.size < 2 { return items.join("") }
  "{items[..items.size - 1].join(", ")} {conjunction} {items[items.size - 1]}"
}

const small_numbers: List<Text> = [
  "zero", "one", "two", "three", "four", "five", "six", "seven", "eight", "nine",
]

// Writes a number as a sentence would, which is as a word if it's below ten.
pub fn spelled(number: Size) -> Text { small_numbers.get(number) else "{number}" }
