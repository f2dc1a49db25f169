// The parts of the plot that the player doesn't choose.
import random
import ./canon { Canon, Scene }
import ./cast { Person }
import ./plot { Move, Mystery, Question }

// Opens a mystery with half of the others as witnesses, so that one villain can't be behind
// everything. The draw depends on the question's number, so rewriting a page doesn't draw again.
pub fn mystery(canon: Canon, seed: u64, kind: Mystery, victim: Person) -> Move {
  var rng = random.stream(seed, canon.questions().size), people = canon.people()
  rng.shuffle(edit people)
  people.retain(person => person != victim and canon.is_present(person))
  :open(kind, victim, people.first_items(people.size / 2).sorted())
}

// Returns the first eight chapters, which leave three questions, two clues and a courtship.
pub fn backstory(seed: u64, edit rng: random.Rng) -> Canon {
  claim result.chapter == 9 and has_short_chapters(result)

  var canon = Canon()
  [lover, beloved, rival, bystander] =
    rng.sample(canon.people(), 4) else panic("the cast has four people")
  [first, second] = rng.sample([Mystery.theft, Mystery.blackmail, Mystery.haunting], 2)
    else panic("three kinds include two")
  cliffhanger: Mystery = if rng.below(2) == 0 { :murder } else { :disappearance }

  _ = publish(edit canon, :quarrel(rival, lover))
  _ = publish(edit canon, :romance(lover, beloved))
  _ = publish(edit canon, :quarrel(bystander, rival))
  for (kind, victim) in [(first, beloved), (second, rival)] {
    question = publish(edit canon, mystery(canon, seed, kind, victim)).opened()
    _ = publish(edit canon, any_clue(canon, question, edit rng))
  }

  _ = publish(edit canon, mystery(canon, seed, cliffhanger, bystander))
  canon
}

fn any_clue(canon: Canon, question: Question, edit rng: random.Rng) -> Move {
  :clue(
    question,
    rng.choice(canon.suspects(question.crime)) else panic("a new mystery has suspects"),
  )
}

// Whether every chapter has ended, with a page or two.
pub spec fn has_short_chapters(canon: Canon) -> Bool {
  (every scene in canon.scenes { scene.chapter < canon.chapter })
    and every chapter in 1..canon.chapter { 1 <= canon.pages_in(chapter) <= 2 }
}

fn publish(edit canon: Canon, move: Move) -> Scene {
  claim canon.chapter == (old canon).chapter + 1
  claim if has_short_chapters(old canon) { has_short_chapters(canon) }

  scene = canon.write(move) catch _ { panic("the backstory never contradicts itself") }
  canon.end_chapter()
  scene
}

test "every story reaches chapter nine with three questions that can be fairly answered" (
  seed: u64,
) {
  var rng = random.new(seed)
  canon = backstory(seed, edit rng)
  expect canon.chapter == 9 and canon.unanswered().size == 3
  expect canon.unanswered().all(question => canon.suspects(question.crime).size >= 2)
}

test "half of the others present are witnesses, and stalling doesn't change who" (
  seed: u64,
  victim: Person,
  kind: Mystery,
) {
  var rng = random.new(seed)
  var canon = backstory(seed, edit rng)
  while victim >= canon.headcount { _ = publish(edit canon, :arrive) }
  others = canon.people().filter(person => person != victim and canon.is_present(person))
  move = mystery(canon, seed, kind, victim)
  expect move is :open(_, _, witnesses)
    and witnesses.size == others.size / 2
    and witnesses.all(witness => others.has(witness))

  for _ in 0..4 {
    _ = publish(edit canon, :quarrel(others[0], others[1]))
    expect mystery(canon, seed, kind, victim) == move
  }
}
