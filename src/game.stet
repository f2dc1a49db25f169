// One career: drafting a chapter, printing it, and living with the result.
import random
import ./canon { Canon, Scene, continues }
import ./cast { Person }
import ./editor { Editor, Memo, Sales }
import ./generator
import ./names { Names, surname_after }
import ./plot { Move, Question }
import ./prose { Serial }
import ./purse { Purse }
import ./readers { Circle, Reaction, Readers }

pub const pages_per_chapter = 3

pub type Ending = completed | evicted | walked_out
pub type DeskError = no_room(needed: Int, left: Int) | blank_draft

// What came of printing a chapter.
pub data Issue { chapter: Int, reactions: List<Reaction>, memo: Memo? }

pub type Game {
  pub readonly seed: u64,
  pub readonly serial: Serial,
  pub readonly published: Canon,
  drafts: List<Canon> = [],  // The story as it would stand after each scene of the draft.
  pub readonly readership: List<Readers>,
  pub readonly editor: Editor,
  pub readonly purse: Purse = Purse(),
}
  claim every draft in @drafts {
    continues(@published.scenes, draft.scenes) and draft.chapter == @published.chapter
  }
  // Each draft is the one before it, and one more scene.
  claim every at, draft in @drafts {
    draft.scenes.size == @published.scenes.size + at + 1
      and (at == 0 or continues(@drafts[at - 1].scenes, draft.scenes))
  }
  // No chapter has more than three pages, in print or in draft, and no printed one is empty.
  claim every chapter in 1..@published.chapter { 1 <= @published.pages_in(chapter) <= 3 }
  claim every draft in @drafts { 1 <= draft.pages_in(draft.chapter) <= 3 }
  // The published story has only ended chapters, and a draft adds only to this week's.
  claim every scene in @published.scenes { scene.chapter < @published.chapter }
  claim every draft in @drafts {
    every scene in draft.scenes[@published.scenes.size..] { scene.chapter == draft.chapter }
  }
  // Nothing that the player does, undoing included, changes a published scene.
  claim every method { @carries_on_from(old self) }
  // Only printing a chapter moves the money, the readers, the editor or the published facts.
  claim every method {
    if @published.chapter == (old @published).chapter {
      identical(self, Game { ..old self, drafts: @drafts })
    }
  }
  // Each circle is counted once, and none buys fewer than no copies.
  claim @readership.map(readers => readers.circle) == Circle.all
  claim every readers in @readership { readers.copies >= 0 }

// Whether this is the same serial, with the same chapters in print and perhaps some more.
pub spec fn Game.carries_on_from(self, earlier: Game) -> Bool {
  @serial == earlier.serial
    and continues(earlier.published.scenes, @published.scenes)
    and @published.chapter >= earlier.published.chapter
    and every added in @published.scenes[earlier.published.scenes.size..] {
      added.chapter >= earlier.published.chapter
    }
}

pub spec fn Game.surname_of(self, person: Person) -> Str {
  surname_after(@serial.cast, @manuscript().scenes, person)
}

pub fn Game.new(seed: u64) -> Game {
  var rng = random.new(seed)
  serial = Serial.generate(edit rng)
  published = generator.backstory(seed, edit rng)
  readership = Circle.all.map(circle => Readers { circle })
  copies = readership.sum(readers => readers.copies)
  editor = Editor(Sales { chapter: published.chapter - 1, copies }, rng)
  Game { seed, serial, published, readership, editor }
}

pub fn Game.circulation(self) -> Int { @readership.sum(readers => readers.copies) }

// Returns how the run has ended, or none while there's a chapter to write.
pub fn Game.ending(self) -> Ending? {
  // A run ends after its last chapter or at an eviction, and is finished if it's both.
  claim (result == :completed) == (@published.chapter > @editor.last_chapter)
  claim (result is none)
    == (@published.chapter <= @editor.last_chapter and @purse.standing is not :evicted)

  // However the editor stretches the run, there's never a chapter 31.
  claim if @published.chapter > 30 { result is not none }

  if @published.chapter > @editor.last_chapter { return :completed }
  if @purse.standing is :evicted { :evicted } else { none }
}

// Returns the published story followed by the draft.
pub fn Game.manuscript(self) -> read Canon { @drafts.last() else @published }

pub fn Game.draft(self) -> List<Scene> { @manuscript().scenes_of(@published.chapter) }

// Returns the names that people have now, counting the draft.
pub fn Game.names(self) -> Names {
  claim every person: Person { result.surnames[person] == @surname_of(person) }

  Names.after(@serial.cast, @manuscript().scenes)
}

// Returns the open questions whose last suspect was taken away by the draft's last scene.
pub fn Game.newly_stranded(self) -> List<Question> {
  @manuscript().stranded_since(@drafts.get(@drafts.size - 2) else @published)
}

pub fn Game.pages_left(self) -> Int {
  claim result == 3 - @manuscript().pages_in(@published.chapter)

  pages_per_chapter - @draft().sum(scene => scene.move.kind().pages)
}

// Adds a scene to the draft, or fails with a DeskError or the canon's Refusal.
pub fn Game.write(edit self, move: Move, is_twist: Bool = false) -> Scene {
  claim if fails { identical(self, old self) }
  claim if succeeds {
    result.is_twist() == is_twist
      and result.move == move
      and result.chapter == @published.chapter
      and @manuscript().scenes == (old self).manuscript().scenes + [result]
  }

  // A move that the story allows is accepted if, and only if, it fits.
  claim succeeds
    == ((old self).manuscript().makes_sense(move)
      and is_twist
        == (any published in (old self).manuscript().facts { move.contradicts(published.fact) })
      and (old self).pages_left() >= if move is :reveal(_, _) | :wedding(_, _) { 2 } else { 1 })

  // The first named at a wedding takes the surname that the other has then. No other surname
  // changes.
  claim every person: Person {
    if succeeds and move is :wedding(one, other) and one == person {
      @surname_of(person) == (old self).surname_of(other)
    } else {
      @surname_of(person) == (old self).surname_of(person)
    }
  }

  var manuscript = copy @manuscript()
  scene = manuscript.write(move, is_twist)
  if move.kind().pages > @pages_left() { fail DeskError.no_room(move.kind().pages, @pages_left()) }
  @drafts.push(manuscript)
  scene
}

pub fn Game.undo(edit self) {
  // It strikes out the draft's last scene, and no other.
  claim fails == ((old self).pages_left() == 3)
  claim if succeeds {
    continues(@manuscript().scenes, (old self).manuscript().scenes)
      and @manuscript().scenes.size == (old self).manuscript().scenes.size - 1
  }

  // Everyone has the surname that they had before that scene, which is a change only if it was
  // their own wedding.
  spec scenes = (old self).manuscript().scenes
  claim if succeeds {
    every person: Person {
      @surname_of(person) == surname_after(@serial.cast, scenes[..scenes.size - 1], person)
    }
  }

  claim every person: Person {
    @surname_of(person) == (old self).surname_of(person)
      or (succeeds and scenes[scenes.size - 1].move is :wedding(one, _) and one == person)
  }

  _ = @drafts.pop() else fail DeskError.blank_draft
}

// Publishes the draft, and ends the week.
pub fn Game.print(edit self) -> Issue {
  claim fails == ((old self).pages_left() == 3)
  claim if fails { identical(self, old self) }
  claim if succeeds {
    @published.scenes == (old self).manuscript().scenes
      and @published.chapter == (old @published).chapter + 1
      and result.chapter == (old @published).chapter
  }

  // The facts go to press with the scenes, and the editor's memo reaches the writer.
  claim if succeeds { @published.facts == (old self).manuscript().facts }
  claim if succeeds and result.memo is none { @editor.last_chapter == (old @editor).last_chapter }
  claim if succeeds and result.memo is some(memo) {
    memo.was == (old @editor).last_chapter
      and memo.now == @editor.last_chapter
      and memo.now >= result.chapter + 2
  }

  // Nobody finds out afterward that the chapter they've just written was the last.
  claim if succeeds and @ending() == :completed { result.chapter >= (old @editor).last_chapter }

  // The purse moves by the fee for this week's sales, less the rent. So no week costs more than the
  // rent, and it takes two weeks running in debt to be evicted.
  claim if succeeds {
    @purse.shillings
      == (old @purse).shillings + @readership.sum(readers => readers.copies) / 100 - 45
  }

  claim @purse.shillings >= (old @purse).shillings - 45
  claim if succeeds {
    (@purse.standing is :evicted) == (@purse.shillings < 0 and (old @purse).shillings < 0)
  }

  // Each circle reads the chapter that goes to press, and what it makes of that lasts.
  claim if succeeds {
    every at, readers in old @readership {
      reaction = readers.read(
        (old self).manuscript(),
        (old @published).chapter == (old @editor).last_chapter,
      )
      result.reactions.get(at) == reaction and @readership.get(at) == reaction.after
    }
  }

  // A twist costs the trust of every circle of readers.
  claim @readership.size == (old @readership).size
  claim if succeeds and (old self).manuscript().has_new_twist() {
    every at, readers in @readership { readers.trust < (old @readership)[at].trust }
  }

  // Going to press changes no surname.
  claim every person: Person { @surname_of(person) == (old self).surname_of(person) }

  if @drafts.is_empty() { fail DeskError.blank_draft }
  var manuscript = copy @manuscript()
  chapter = manuscript.chapter

  // The draft adds no page to an earlier chapter.
  prove every earlier in 1..chapter { manuscript.pages_in(earlier) == @published.pages_in(earlier) }

  is_finale = chapter == @editor.last_chapter
  reactions = @readership.map(readers => readers.read(manuscript, is_finale))
  manuscript.end_chapter()
  @drafts.clear()
  @published = manuscript
  @readership = reactions.map(reaction => reaction.after)

  circulation = @circulation()
  @purse.settle_week(circulation)
  memo = if @ending() is none { @editor.review(chapter, circulation) } else { none }
  Issue { chapter, reactions, memo }
}
