// The editor, who keeps changing the length of the run.
import random

pub const longest_run = 30  // The magazine's volume ends here.
const least_notice = 2      // The chapters that are left after the harshest cut.

pub type Reason = selling_well | selling_badly | gap_to_fill | space_wanted
pub data Sales { chapter: Int, copies: Int }

// `was` and `now` are the last chapter, and `last_look` is what this week's sales were compared
// with.
pub data Memo { reason: Reason, was: Int, now: Int, last_look: Sales }

pub type Editor {
  pub readonly last_chapter: Int = 20,
  next_review: Int = 11,
  last_look: Sales,
  rng: random.Rng,
}
  claim @last_chapter <= 30

pub fn Editor.new(last_look: Sales, take rng: random.Rng) -> Editor { Editor { last_look, rng } }

// Looks at the sales of the chapter that was just printed, and may change the run.
pub fn Editor.review(edit self, printed: Int, circulation: Int) -> Memo? {
  // Every change is announced, and leaves at least two chapters to write.
  claim if result is some(memo) {
    memo.was == old @last_chapter
      and memo.now == @last_chapter
      and memo.now != memo.was
      and memo.now >= printed + 2
  } else {
    @last_chapter == old @last_chapter
  }

  claim if printed >= old @last_chapter { result is none }

  if printed < @next_review or printed >= @last_chapter { return none }
  last_look = replace(edit @last_look, Sales { chapter: printed, copies: circulation })
  reason = reason_for(circulation > last_look.copies, is_whim: @rng.below(3) == 0)
  @next_review = printed + @rng.between(2, 4)

  was = @last_chapter
  chapters = @rng.between(2, 3)
  @last_chapter = match reason {
    :selling_well | :gap_to_fill => min(was + chapters, longest_run)
    :selling_badly | :space_wanted => min(was, max(was - chapters - 1, printed + least_notice))
  }

  if @last_chapter == was { none } else { Memo { reason, was, now: @last_chapter, last_look } }
}

table reason_for(is_rising: Bool, is_whim: Bool) -> Reason {
  true  | false => :selling_well
  true  | true  => :space_wanted
  false | false => :selling_badly
  false | true  => :gap_to_fill
}
