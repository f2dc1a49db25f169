# Notes

## Open questions about the spec
- Does a solution such as "She was the Grey Nun" name its crime? We say yes, so a repeat's reads "She
  was the second Grey Nun", and likewise for the violet letters, the parrot and the black coach.
  Otherwise someone who was cleared of the first crime would seem to confess to it.

## Rules that must always hold
1. What I've published never changes, and a printed chapter reads the same ever after.
2. I can't contradict a published fact unless I ask for a twist.
3. A twist always costs me the trust of every reader.
4. A revelation earns credit only for clues that I printed in earlier chapters, and not for those on
   an earlier page of its own.
5. The ending lists every question that I opened and never answered, and no other.
6. The editor never ends the run without warning, and never keeps it going forever.
7. Two different crimes in one serial never share a name or a question's wording.
8. `facts` never says that someone both was and was not behind the same thing.

## Other rules that a player would notice
- Play begins at chapter nine. The first eight chapters are generated, and their facts, clues and
  questions count like any others.
- A twist that takes back an answer opens a new question, with the same crime's name and wording.
  The crime's earlier clues and alibis still count. The ending lists the new question unless it's
  answered too.
- Each kind of mystery has four written cases, which a serial uses in turn. The first eight chapters
  count as uses, and an undone scene doesn't. A first use keeps its written words for good.
- From a case's second use, whoever the victim is, its name has an ordinal wherever it's named: "the
  second stolen racehorse". Its opening starts "History repeats itself, in the affair of the second
  stolen racehorse.", and its question starts "The second stolen racehorse:".
- A new mystery clears its victim and half of the others present, who are its witnesses. Undoing it
  and writing it again gives the same witnesses.
- The dead and the missing can't appear without a twist, but clues and alibis may concern them.
  A culprit who has confessed stays in the cast.
- The missing come home when their disappearance is answered, and are cleared of every crime that
  was done while they were gone. Someone whom a twist brings back has no such alibi.
- A marriage ends at a murder, and stays ended if a twist brings the victim back.
- Scenes in the draft bind the later pages of the same draft, but only printed ones count in the
  ending.
- `twist` is refused on a move that contradicts nothing. It costs trust for each fact overturned,
  and a chapter with a twist can't win any back. Trust can fall below zero.
- Readers who have forgotten a question take no pleasure in its answer, and don't count it when they
  cheer.
- A kind of scene pleases less if it's in this chapter or the last already. A wedding pays for up to
  three romances between the couple in earlier chapters, and annoys readers if there were none.
- A chapter may be short, but not empty.
- The editor looks at sales every two to four weeks, and one time in three goes against them.
- A serial whose last chapter is printed counts as finished, even if its writer is evicted that week.
- The end of the input is the same as `quit`: it prints the ending. Games aren't saved, but the same
  seed and the same lines replay one exactly.
