# The Weekly Serial

The rent is due, and so is chapter nine. In this terminal game you fill three pages a week with plot
moves for a generated cast. Open mysteries to keep four circles of readers buying, plant clues, and
find room to answer everything, while the editor keeps moving the last chapter. Each week prints the
chapter's summary, readers' letters and the circulation.

    stet build
    tmp/main             # a new serial
    tmp/main --seed 1    # the same serial every time

A career isn't saved, so `quit` or Ctrl-D ends it for good. The same seed and the same lines replay a
game, and its opening banner shows the seed.

Type one command on each line. `help` lists them all. With seed 1, these lines plant two clues, and
a week later settle two questions with one revelation and open another:

    clue 1 Georgiana
    clue 3 Georgiana
    romance Georgiana Judith
    print
    reveal Georgiana 1 3
    murder Ambrose
    print

Ambrose is now dead in print, so `quarrel Ambrose Digby` is refused. `twist quarrel Ambrose Digby`
brings him back, and costs you your readers' trust. Georgiana is out of reach too, since every
revelation sends its culprit to gaol. To refill the house, `arrive` brings in one of nine newcomers,
who can be a suspect for any later crime. You're warned when a scene leaves a question with no suspect.

Don't let the questions pile up. Each printed chapter, even the last, costs every circle 3 trust for
each question beyond four that it leaves open, forgotten or not. That's summed with the chapter's other
gains and losses of trust, and a twist's price comes on top. Lost trust costs sales from that week on.

At a wedding, the person named first takes the other's surname, and keeps it if the marriage ends.
After `wedding Judith Digby` she's Judith Marchmont, so `haunt Marchmont` is refused with "Which
Marchmont? Digby or Judith." A first name, an initial or a full name as `cast` prints it will always
do.

## What's proved
The proofs are about what a move, a `print` or an `undo` does. Reading the line that you type, and
putting the result into words and figures, are only tested, except where a rule below says otherwise.

**The story**
- No move, undo or later chapter changes a published scene, or adds one to a printed chapter. A
  scene's summary keeps its words whatever is written later. That `story` shows those summaries is
  only tested.
- A printed chapter has one to three pages. A revelation or a wedding takes two, and other moves one.
- A move is accepted if, and only if, it fits, makes sense, and has `twist` just when it contradicts a
  fact. A quarrel with oneself makes no sense, for example, and nor does a clue to an answered question.
- `undo` takes back the draft's last scene and no other. That it puts the facts back as they were is
  only tested.

**The facts**
- A scene puts on record all that it states: a death, a disappearance, a marriage, a confession and
  its culprit's arrest, a newcomer's having been far away, or the innocence of a victim, a witness or
  someone who is cleared. Nothing is on record that no scene stated.
- A move that contradicts a standing fact is refused unless it's a twist. Those are the moves in
  which the dead, the missing or prisoners take part, the married marry, the cleared confess, a
  newcomer confesses to a crime from before their arrival, or the guilty are cleared, and no others.
- A fact stands until a twist contradicts it or it runs out. Only three run out: a marriage at the
  murder of either spouse, a disappearance at its answer, and a stay in gaol when the prisoner's last
  standing confession is taken back. That a fact then stays off the record, until a scene states it
  again, is only tested.
- Someone who is brought home by their abductor's unmasking, or freed from gaol when their confession
  is taken back, is cleared of the crimes that were done while they were gone. Their return clears
  them of no others.
- Nobody is on record as guilty of a crime that they're cleared of or were far away for. No crime has
  two culprits, and nobody is in gaol without a standing confession.
- Nobody is ever two of dead, missing and in gaol, or both dead and married, or in two marriages.

**The cast**
- Nine newcomers can arrive, one at a time and in order, and no more. Nobody is in a scene or a fact
  before arriving. That they're shown nowhere else, and that no two characters share an initial, a
  role or a habit, or start with the same surname, is only tested.
- At a wedding, the person named first takes the surname that the other has then, and its `undo`
  gives back the one before. No other move, `undo` or `print` changes a surname.
- A one-word name is the start of a first name, or the surname that someone has now, counting the
  draft. If it fits just one person who has arrived, it means that person. If it fits nobody, or
  several, it's refused. That a full name is read as one person is only tested.
- A crime's suspects are all those who have arrived, aren't dead, missing or in gaol, and aren't
  cleared of it. The warning that none is left is only tested.

**The readers**
- Printing a chapter with a twist in it lowers the trust of every circle of readers, by at least
  that circle's price for each fact overturned.
- Each answer in a revelation earns credit for the clues, up to three, that earlier chapters pointed
  at that culprit for that crime, even if its case has been reopened since. An answer with no such
  clue counts against you, even beside a fair one. A circle gives no credit for a question that it has
  forgotten. Which questions it remembers is only tested.
- A circle cheers if, and only if, one revelation has two or more answers that earn its credit.
- A chapter costs every circle 3 trust for each question beyond four that it leaves open, summed with
  its other gains and losses. A twist cancels any gain that's left, and its price comes on top.
- Trust rises only in a chapter that gives an answer with an earlier clue. In any other chapter that
  leaves more than four questions open, it falls.
- All that pleases or annoys a circle counts toward its sales. It buys more copies than it would have
  with a worse chapter or less trust, unless it still buys none. What scenes other than revelations
  are worth is only tested.

**The money and the run**
- The purse moves only when a chapter is printed, by a shilling for each full hundred copies sold
  that week, less 45 in rent. You're evicted if, and only if, you end two weeks running in debt.
- Whenever the editor moves the last chapter, there's a memo, and at least two chapters are left to
  write. That the memo is shown is only tested.
- Every run is over by the end of chapter 30, and no line is obeyed once it's over.

**The ending**
- Questions are numbered from 1 in the order they're opened, and no two share a number.
- The last lines of a game that's played to its end, or quit, are an entry for each question that
  the published story opened and never answered: each once, in order, and no others. An entry's
  words, and their wrapping, are only tested.

## What's only tested
Besides what's named above: readers' patience and suspense, the choice of witnesses and letters, when
and why the editor changes the run, the figures in his notes, the words that end each circle's row, and
the game's balance, which is checked by six simple automatic writers and thirty routines that never
answer. Random playthroughs are compared with a plain model of the facts, questions and surnames. That
no two crimes share a name or a question's wording is tested for all the crimes that the longest run
can hold.

## What's checked at run time
Indexes, arithmetic, and a few assumptions such as that the first eight chapters don't contradict
themselves. If one failed, the program would stop with a panic, and the proofs say nothing of that
turn.
