# The Weekly Serial

The rent is due, and so is chapter nine. In this terminal game you fill three pages a week with plot
moves for a generated cast. Open mysteries to keep four circles of readers buying, plant clues, and
find room to answer everything, while the editor keeps moving the last chapter. Each week prints the
chapter's summary, readers' letters and the circulation.

    stet build
    tmp/main             # a new serial
    tmp/main --seed 1    # the same serial every time

Type one command on each line. `help` lists them all. With seed 1, these lines plant two clues, and
a week later settle two questions with one revelation and open another:

    clue 1 Georgiana
    clue 3 Georgiana
    romance Georgiana Judith
    print
    reveal Georgiana 1 3
    murder Ambrose
    print

Ambrose is now dead in print, so `quarrel Ambrose Digby` is refused. `twist quarrel Ambrose Digby`
brings him back, and costs you your readers' trust. Georgiana is out of reach too, since every
revelation sends its culprit to gaol. To refill the house, `arrive` brings in one of nine newcomers,
who can be a suspect for any later crime. You're warned when a scene leaves a question with no suspect.

At a wedding, the person named first takes the other's surname, and keeps it if the marriage ends.
After `wedding Judith Digby` she's Judith Marchmont, so `haunt Marchmont` is refused with "Which
Marchmont? Digby or Judith." A first name or an initial will always do.

## What's proved
The proofs start from a move, a `print` or an `undo`. Getting there from a typed line is only tested,
except for who a name means.

**The story**
- No move, undo or later chapter changes a published scene, or adds one to a printed chapter. A
  scene's summary keeps its words whatever is written later. That `story` shows those summaries is
  only tested.
- A printed chapter has one to three pages, of which a revelation or a wedding takes two. A move is
  accepted if, and only if, it fits, makes sense, and is a twist just when it has to be. `undo`
  takes back the draft's last scene and no other.

**The facts**
- A scene puts on record all that it states, and nothing else: a death, a disappearance, a marriage,
  a confession and its culprit's arrest, a newcomer's having been far away, or the innocence of a
  victim, a witness or someone who is cleared.
- A move that contradicts a standing fact is refused unless it's a twist. Those are the moves in
  which the dead, the missing or prisoners take part, the married marry, the cleared confess, a
  newcomer confesses to a crime from before their arrival, or the guilty are cleared, and no others.
- A fact stands until a twist contradicts it or it runs out. Only three run out: a marriage at the
  murder of either spouse, a disappearance at its answer, and a stay in gaol when the prisoner's last
  standing confession is taken back. Nobody is in gaol without one.
- Someone who is brought home by their abductor's unmasking, or freed from gaol in that way, is
  cleared of the crimes that were done while they were gone. Their return clears them of no others.
- Nobody is ever on record as guilty of a crime that they're innocent of or were far away for, as two
  of dead, missing and in gaol, as both dead and married, or as in two marriages. No crime has two
  culprits. That different crimes have different names in print, even when a written case is used
  again, is only tested.

**The cast**
- Nine newcomers can arrive, one at a time and in order, and no more. Nobody is in a scene or a fact
  before arriving. That they're shown nowhere else, and that no two characters share an initial, a
  role or a habit, or start with the same surname, is only tested.
- At a wedding, the person named first takes the surname that the other has then, and its `undo`
  gives back the one before. No other move, `undo` or `print` changes a surname. That `cast` and the
  summaries show the right one is only tested.
- A typed name is accepted if, and only if, just one person who has arrived answers to it, by the
  start of their first name or by the surname that they have now, counting the draft. It then means
  that person. The words of the "Who?" and "Which?" replies are only tested.
- A crime's suspects are all those who have arrived, aren't dead, missing or in gaol, and aren't
  cleared of it. The warning that none is left is only tested.

**The readers**
- Printing a chapter with a twist in it lowers the trust of every circle of readers, by at least
  that circle's price for each fact overturned.
- Each answer in a revelation earns credit for the clues, up to three, that earlier chapters pointed
  at that culprit for that crime, even if its case has been reopened since. One with no such clue
  counts against you, even beside a fair one, and one that a circle has forgotten earns nothing from
  it. Which questions a circle remembers is only tested.
- A circle cheers if, and only if, one revelation has two or more answers that earn its credit.
- Trust rises only in a chapter that gives an answer with an earlier clue. Every reward and penalty
  counts toward sales, and a better total or more trust sells more copies, unless it still sells
  none. What scenes other than revelations are worth is only tested.

**The money and the run**
- The purse moves only when a chapter is printed, by a shilling for each full hundred copies sold
  that week, less 45 in rent. You're evicted if, and only if, you end two weeks running in debt.
- Each change to the run comes with a memo and leaves at least two chapters to write. That the memo
  is shown is only tested.
- Every run is over by the end of chapter 30, and no line is obeyed once it's over.

**The ending**
- Questions are numbered from 1 in the order they're opened, and no two share a number.
- The last lines of a game that's played to its end, or quit, are an entry for each question that
  the published story opened and never answered: each once, in order, and no others. An entry's
  words, and their wrapping, are only tested.

## What's only tested
Besides what's named above: the printed words and figures, readers' patience and suspense, the
choice of witnesses and letters, when and why the editor changes the run, and the game's balance,
which six simple automatic writers check. Random playthroughs are compared with a plain model of the
facts, questions and surnames. The names and questions of all the crimes that the longest run can hold
are compared with each other.

## What's checked at run time
Indexes, arithmetic, and a few assumptions such as that the first eight chapters don't contradict
themselves. If one failed, the program would stop with a panic, and the proofs say nothing of that
turn.
