# Notes

## Open questions about the spec
- Does a solution such as "She was the Grey Nun" name its crime? We say yes, so a repeat's reads "She
  was the second Grey Nun", and likewise for the violet letters, the parrot and the black coach.
  Otherwise someone who was cleared of the first crime would seem to confess to it.
- Should the other sixteen solutions name a repeat too? We say no, since they name no crime. So "She
  dyed Thunderer brown" answers either stolen racehorse, and is printed twice if she confesses to
  both. The alternative is to start a repeat's with "As to the second stolen racehorse:".
- Should a twist that brings back a murdered spouse bring back the marriage? We say no, so either
  may marry someone else with no second twist.
- Should a culprit who has confessed leave the cast? We say no, so a murderer may marry or be a
  witness the next week. The alternative is an arrest, which only a twist could undo.
- Is a writer who is evicted in the week of the last chapter finished, or evicted? We say finished,
  so "Your trunk is on the pavement" is followed by the critics' notice.

## Rules that must always hold
1. What I've published never changes, and a printed chapter reads the same ever after.
2. I can't contradict a published fact unless I ask for a twist.
3. A twist always costs me the trust of every reader.
4. A revelation earns credit only for clues that I printed in earlier chapters, and not for those on
   an earlier page of its own.
5. The ending lists every question that I opened and never answered, and no other.
6. The editor never ends the run without warning, and never keeps it going forever.
7. Two different crimes in one serial never share a name or a question's wording.
8. `facts` never says that someone both was and was not behind the same thing.

## Other rules that a player would notice
- Play begins at chapter nine. The first eight chapters are generated, and their facts, clues and
  questions count like any others.
- A twist that takes back an answer opens a new question, with the same crime's name and wording.
  The crime's earlier clues and alibis still count. The ending lists the new question unless it's
  answered too, and its totals still count the answer that was taken back.
- Each kind of mystery has four written cases, which a serial uses in turn. The first eight chapters
  count as uses, and an undone scene doesn't. A first use keeps its written words for good.
- From a case's second use, whoever the victim is, its name has an ordinal wherever it's named: "the
  second stolen racehorse". Its opening starts "History repeats itself, in the affair of the second
  stolen racehorse.", and its question starts "The second stolen racehorse:".
- A new mystery clears its victim and half of the others present, who are its witnesses. Undoing it
  and writing it again gives the same witnesses.
- The dead and the missing can't appear without a twist, but clues and alibis may concern them.
- The missing come home when their disappearance is answered, and are cleared of every crime that
  was done while they were gone. Someone whom a twist brings back has no such alibi.
- A marriage ends at the murder of either spouse.
- Scenes in the draft bind the later pages of the same draft, but only printed ones count in the
  ending.
- `twist` is refused on a move that contradicts nothing. It costs trust for each fact overturned,
  and a chapter with a twist can't win any back. Trust can fall below zero.
- Readers who have forgotten a question are a little annoyed by its clues, alibis and fair answer,
  and don't count it when they cheer. A reminder comes too late for an answer in its own chapter.
- An alibi renews readers' patience only if an earlier chapter pointed at that person.
- A kind of scene pleases less if it's in this chapter or the last already. A wedding pays for up to
  three romances between the couple in earlier chapters, and annoys readers if there were none.
- A chapter may be short, but not empty.
- The editor looks at sales every two to four weeks, and one time in three goes against them.
- The end of the input is the same as `quit`: it prints the ending. Games aren't saved, but the same
  seed and the same lines replay one exactly.
