# Notes

## Open questions about the spec
- Is 3 trust a question enough for rule 16? The same three moves every week nearly always end in debt.
  But a writer who never answers, and varies the mysteries, romances, quarrels, arrivals and weddings,
  ended in debt in only 84 careers of 100. In the others the editor cut the run to chapter 17 or sooner.
- Should fair answers pay for open questions in a chapter with a twist? Today they do, since the cost
  is summed with the chapter's gains before the twist cancels any gain that's left. So a twist with two
  fair answers (+4) that leaves five open (-3) loses just the twist's price, as it would with four open.

## Rules that must always hold
1. What I've published never changes, and a printed chapter reads the same ever after.
2. I can't contradict a published fact unless I ask for a twist.
3. A twist always costs me the trust of every reader.
4. A revelation earns credit only for clues that I printed in earlier chapters, and not for those on
   an earlier page of its own.
5. The ending lists every question that I opened and never answered, and no other.
6. The editor never ends the run without warning, and never keeps it going forever.
7. Two different crimes in one serial never share a name or a question's wording.
8. `facts` never says that someone both was and was not behind the same thing.
9. Until a twist overturns the fact, no prisoner takes part in a scene, and nobody confesses to a
   crime done before they arrived or while they were in gaol.
10. Nobody is in a scene or a fact before arriving, and nobody is ever two of dead, missing and in
    gaol.
11. If I plant clues, tie questions together and never twist, I usually finish the run.
12. A character's surname changes only at their own wedding, or when I undo it.
13. A surname that I type never chooses between two people for me.
14. A married name is no fact, and makes no difference to pages, sales or trust.
15. Every question beyond four that I leave open costs trust every week. The first four are never
    charged for in that way.
16. If I open a mystery every week and answer none, I nearly always end in debt.
17. A full name, as `cast` prints it now, always means that one person.

## Other rules that a player would notice
- Play begins at chapter nine. The first eight chapters are generated, and their facts, clues and
  questions count like any others.
- A twist that takes back an answer opens a new question, with the same crime's name and wording.
  The crime's earlier clues and alibis still count. The ending lists the new question unless it's
  answered too, and its totals still count the answer that was taken back.
- Each kind of mystery has four written cases, which a serial uses in turn. The first eight chapters
  count as uses, and an undone scene doesn't. A first use keeps its written words for good.
- From a case's second use, whoever the victim is, its name has an ordinal wherever it's named: "the
  second stolen racehorse". Its opening starts "History repeats itself, in the affair of the second
  stolen racehorse.", and its question starts "The second stolen racehorse:".
- A repeat's solution takes the ordinal if it names its crime, as in "She was the second Grey Nun".
  The other solutions keep their words.
- A new mystery clears its victim and half of the others present, who are its witnesses. Undoing it
  and writing it again gives the same witnesses.
- The dead, the missing and prisoners can't appear without a twist, and are neither witnesses nor
  suspects, but clues and alibis may concern them.
- The missing come home when their disappearance is answered, and are cleared of every crime that
  was done while they were gone. Someone whom a twist brings back has no such alibi.
- Every revelation sends its culprit to gaol. A prisoner whom a twist brings into a scene slipped
  their escort at once: their confessions stand, and they have no alibi. If that scene unmasks them,
  a new stay begins.
- Taking back a prisoner's last standing confession frees them, and clears them of every crime done
  during that stay. Only the confession costs trust. As at a homecoming, the summary speaks of the
  clearing only if there's a crime left to clear them of.
- `arrive` brings the next of nine newcomers, whom the seed fixes. Until then they're shown nowhere,
  and their names are unknown. They're listed after the first seven, in the order they came. No two
  characters share an initial, a role or a habit, or start with the same surname.
- A newcomer was far away until arriving. That one fact clears them of every crime done on an earlier
  page, even if it's reopened later, so an alibi for it is refused. Unmasking them for any of those
  overturns the fact, at one price, for all of them. Taking back that confession doesn't put them far
  away again.
- An arrival pleases Gossips as much as a quarrel, Romantics half as much as a romance, and no others.
- A scene that takes away an open question's last suspect is accepted with a warning, which is only
  in the reply to that move. It comes again if the question regains a suspect and loses them. A
  question that opens with no suspect gets no warning.
- A marriage ends at the murder of either spouse, and a twist that revives them doesn't revive it.
  It lasts through gaol.
- At a wedding, the person named first takes the surname that the other has then, whatever their
  genders. The summary ends "She is Judith Marchmont now.", unless the two already share a surname.
- A married name outlasts the marriage, whether a murder ends it or a twist overturns it, and doesn't
  follow the partner's later changes. `undo` of the wedding gives back the surname before it.
- `cast` gives the surnames that people have now, counting the draft. An unmasking or an arrival
  keeps the surname that they had in that scene.
- A first name or the start of one, directly followed by the surname that this person has now, names
  that one person. A number or "and" between them makes two names, but a comma counts as a space.
- Any other typed surname means whoever has it now, counting the draft, even if they're dead, missing
  or in gaol. If nobody has it, the reply is "Who?". If several do, the move is refused with "Which
  Marchmont? Digby, Edmund or Judith.", in the order of `cast`, even if only one could make the move.
- Scenes in the draft bind the later pages of the same draft, but only printed ones count in the
  ending.
- `twist` is refused on a move that contradicts nothing. It costs trust for each fact overturned,
  and a chapter with a twist can't win any back. Trust can fall below zero.
- When a chapter is charged for its open questions, a line under the circles' rows says so: "6
  questions are open, which costs every circle 6 trust."
- Readers who have forgotten a question are a little annoyed by its clues, alibis and fair answer,
  and don't count it when they cheer. A reminder comes too late for an answer in its own chapter.
- An alibi renews readers' patience only if an earlier chapter pointed at that person.
- A kind of scene pleases less if it's in this chapter or the last already, except for a revelation.
- A wedding pays for up to three romances between the couple in earlier chapters, and annoys readers
  if there were none.
- A crime's ninth clue may repeat the evidence of an earlier one.
- A circle's row names what did most to move its sales. If they didn't rise and nothing annoyed it, the
  row says "no longer trust you" where a trust of 50 would have sold more than last week, and otherwise
  "too little to hold them".
- A chapter may be short, but not empty.
- The editor looks at sales every two to four weeks, and one time in three goes against them. He
  compares them with those at his last look, even if it brought no note, or at first with chapter 8's.
  A note that goes with the sales begins "Chapter 8 sold 4,000 copies, and this one 3,954."
- A writer who is evicted in the week of the last chapter has still finished the serial.
- The end of the input is the same as `quit`: it prints the ending.
