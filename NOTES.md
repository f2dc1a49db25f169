# Notes

## Rules that must always hold
1. What I've published never changes, and a printed chapter reads the same ever after.
2. I can't contradict a published fact unless I ask for a twist. So until a twist overturns the fact,
   no prisoner takes part in a scene, and nobody confesses to a crime done before they arrived or while
   they were in gaol.
3. A twist always costs me the trust of every reader.
4. A revelation earns credit only for clues that I printed in earlier chapters, and not for those on
   an earlier page of its own.
5. The ending lists every question that I opened and never answered, and no other.
6. The editor never ends the run without warning, and never keeps it going forever.
7. Two different crimes in one serial never share a name or a question's wording.
8. The facts agree with each other. `facts` never says that someone both was and was not behind the
   same thing, and nobody is ever two of dead, missing and in gaol.
9. Nobody is in a scene or a fact before arriving.
10. A character's surname changes only at their own wedding, or when I undo it. A married name is no
    fact, and makes no difference to pages, sales or trust.
11. A name that I type never chooses between two people for me, and a full name, as `cast` prints it
    now, always means that one person.
12. Every question beyond four that I leave open costs trust every week, and the first four are free
    of that charge.
13. If I plant clues, tie questions together and never twist, I usually finish the run.
14. If I open a mystery every week and answer none, I nearly always end in debt.

## Other rules that a player would notice

### Chapters and twists
- The facts, clues and questions of the first eight chapters count like any others.
- Scenes in the draft bind the later pages of the same draft, but only printed ones count in the
  ending.
- A twist that takes back an answer opens a new question, with the same crime's name and wording, and
  the crime's alibis still stand. The ending's totals still count the answer that was taken back.

### Repeated cases
- Each kind of mystery has four written cases, which a serial uses in turn. The first eight chapters
  count as uses, and an undone scene doesn't.
- From a case's second use, whoever the victim is, its name has an ordinal wherever it's named, even in
  its solution: "She was the second Grey Nun". Its opening starts "History repeats itself, in the affair
  of the second Grey Nun.", and its question starts "The second Grey Nun:".
- A crime's ninth clue may repeat the evidence of an earlier one.

### Witnesses and suspects
- A new mystery's witnesses are half of those present, besides its victim. Undoing it and writing it
  again gives the same witnesses.
- The warning that a scene has taken away a question's last suspect is only in the reply to that move.
  It comes again if the question regains a suspect and loses them. A question that opens with no suspect
  gets no warning.

### The dead, the missing and prisoners
- Clues and alibis may concern them without a twist.
- Someone whom a twist brings back was never held, and so has no alibi for the time between. A prisoner
  slipped their escort at once, and their confessions stand. If that scene unmasks them, a new stay in
  gaol begins.
- When taking back a confession frees a prisoner, only the confession costs trust.
- The summary of a homecoming or a release speaks of clearing someone only if there's a crime left to
  clear them of.

### Newcomers
- The seed fixes who they are. Until they arrive they're shown nowhere, and their names are unknown.
  They're listed after the first seven, in the order they came.
- Having been far away is one fact, which clears a newcomer of every crime done on an earlier page, even
  if it's reopened later, so an alibi for it is refused. Unmasking them for any of those overturns the
  fact, at one price, for all of them. Taking back that confession doesn't put them far away again.
- No two characters share an initial, a role or a habit, or start with the same surname.

### Marriages and names
- A twist that revives a murdered spouse doesn't revive the marriage.
- A wedding's summary ends "She is Judith Marchmont now.", or the like for a man, unless the two already
  share a surname.
- `cast` gives the surnames that people have now, counting the draft.
- A first name or the start of one, directly followed by the surname that this person has now, names
  that one person. A number or "and" between them makes two names, but a comma counts as a space.
- Any other typed surname means whoever has it now, even if they're dead, missing or in gaol. If nobody
  has it, the reply is "Who?". If several do, it's "Which Marchmont? Digby, Edmund or Judith.", in the
  order of `cast`, even if only one could make the move.

### Readers
- Trust can fall below zero.
- Readers who have forgotten a question are a little annoyed by its clues, alibis and fair answer. A
  reminder comes too late for an answer in its own chapter.
- An alibi renews readers' patience only if an earlier chapter pointed at that person.
- A kind of scene pleases less if it's in this chapter or the last already, except for a revelation.
- A wedding pays for up to three romances between the couple in earlier chapters, and annoys readers
  if there were none.
- An arrival pleases Gossips as much as a quarrel, Romantics half as much as a romance, and no others.
- A circle's row names what did most to move its sales. If they didn't rise and nothing annoyed it, the
  row says "no longer trust you" where a trust of 50 would have sold more than last week, and otherwise
  "too little to hold them".
- When a chapter is charged for its open questions, a line under the circles' rows says so: "6
  questions are open, which costs every circle 6 trust."

### The editor and the ending
- The editor looks at sales every two to four weeks, and one time in three goes against them. He
  compares them with those at his last look, even if it brought no note, or at first with chapter 8's.
  A note that goes with the sales begins "Chapter 8 sold 4,000 copies, and this one 3,954."
- A writer who is evicted in the week of the last chapter has still finished the serial.
- The end of the input is the same as `quit`: it prints the ending.
