# Notes

## Open questions about the spec
- Is a clue on an earlier page of the same chapter "printed earlier"? We say no: a chapter goes to
  press whole, so only the clues of earlier chapters earn credit.
- Is a question whose answer a twist takes back "never answered"? We say no. The twist opens a new
  question about the same crime, and the ending lists that one unless it's answered too.
- Does play begin at chapter nine? We say yes. The first eight chapters are generated, and their
  facts, clues and questions count like any others.

## Rules that must always hold
1. What I've published never changes.
2. I can't contradict a published fact unless I ask for a twist.
3. A twist always costs me the trust of every reader.
4. A revelation earns credit only for clues that I printed in earlier chapters.
5. The ending lists every question that I opened and never answered, and no other.
6. The editor never ends the run without warning, and never keeps it going forever.

## Other rules that a player would notice
- A new mystery clears its victim and half of the others present, who are its witnesses. Undoing it
  and writing it again gives the same witnesses.
- The dead and the missing can't appear without a twist, but clues and alibis may concern them.
  Having been away is no alibi, and a culprit who has confessed stays in the cast.
- The missing come home when their disappearance is answered. A marriage ends at a murder, and stays
  ended if a twist brings the victim back.
- Scenes in the draft bind the later pages of the same draft, but only printed ones count in the
  ending.
- `twist` is refused on a move that contradicts nothing. It costs trust for each fact overturned,
  and a chapter with a twist can't win any back. Trust can fall below zero.
- Readers who have forgotten a question take no pleasure in its answer, and don't count it when they
  cheer.
- A kind of scene pleases less if it's in this chapter or the last already. A wedding pays for up to
  three romances between the couple in earlier chapters, and annoys readers if there were none.
- A chapter may be short, but not empty.
- The editor looks at sales every two to four weeks, and one time in three goes against them.
- A serial whose last chapter is printed counts as finished, even if its writer is evicted that week.
- The end of the input is the same as `quit`: it prints the ending. Games aren't saved, but the same
  seed and the same lines replay one exactly.
