# The Weekly Serial

The Weekly Serial is a terminal game about making a living by writing a magazine serial. Each week you
fill a chapter with plot moves for a generated cast. You open mysteries to keep four circles of readers
buying, plant clues, and try to find room to answer everything, while the editor keeps moving the last
chapter. Sales pay your rent, and if you end two weeks running in debt, you're evicted.

## Starting a game
Build the program, and run it:

    stet build
    tmp/main --seed 1

The seed chooses the cast and the first eight chapters, and you take over at chapter nine. Leave out
`--seed` to get a new serial, whose opening banner shows its seed. A career isn't saved, so `quit` or
Ctrl-D ends it for good, but the same seed and the same lines always replay it.

## Playing a week
Type one command on each line. A chapter has room for three pages. A revelation or a wedding takes two
of them, and any other move takes one. `undo` strikes out your last scene, and `print` sends the chapter
to press. `desk` shows the open questions and their suspects, and `help` lists every command.

With seed 1, three questions are open. These lines point questions 1 and 3 at Georgiana, add a romance,
and end the week:

    clue 1 Georgiana
    clue 3 Georgiana
    romance Georgiana Judith
    print

The game prints the chapter's summary and the readers' letters, and then the week's figures:

    -- Circulation 4,052 (+52) ---------------------------------------------------
      Puzzlers        1,055   +55  trust 50  +0  in suspense
      Romantics       1,079   +79  trust 50  +0  in suspense
      Thrill-seekers    851  -149  trust 50  +0  losing patience
      Gossips         1,067   +67  trust 50  +0  in suspense

      You earn 40s. and the rent is 45s. You have 30s. left.

Now that the clues are in print, one revelation can answer both questions fairly, and a murder can open
another. The readers cheer, and circulation rises to 5,000:

    reveal Georgiana 1 3
    murder Ambrose
    print

## Staying out of trouble
What you've published is fixed. Ambrose is now dead, so `quarrel Ambrose Digby` is refused.
`twist quarrel Ambrose Digby` brings him back, but it costs your readers' trust, and lost trust costs
sales every week.

Keep some suspects in the house. Every revelation sends its culprit to gaol, so Georgiana is out of
reach too. You're warned when a scene leaves a question with no suspect, and `arrive` brings in one of
nine newcomers, who can be behind any later crime.

Don't let the questions pile up. Each chapter, even the last, costs every circle 3 trust for each
question beyond four that it leaves open, forgotten or not. Fair answers offset that charge, even in a
chapter with a twist. A writer who never answers usually ends in debt, though an early cut by the editor
can save such a writer.

A wedding changes a name. After `wedding Judith Digby` she's Judith Marchmont, even if the marriage
ends, so `Marchmont` alone no longer says whom you mean. A first name, an initial or a full name as
`cast` prints it will always do.

## What's proved
`stet prove` proves these rules for every game. They're about what a move, a `print` or an `undo` does,
and the next section says what they leave to the tests.

**The story**
- No move, undo or later chapter changes a published scene, or adds one to a printed chapter. A
  scene's summary keeps its words whatever is written later.
- A printed chapter has one to three pages.
- A move is accepted if, and only if, it fits, makes sense, and has `twist` just when it contradicts a
  fact. A quarrel with oneself makes no sense, for example, and nor does a clue to an answered question.
- `undo` takes back the draft's last scene and no other.

**The facts**
- A scene puts on record all that it states: a death, a disappearance, a marriage, a confession and
  its culprit's arrest, a newcomer's having been far away, or the innocence of a victim, a witness or
  someone who is cleared. Nothing is on record that no scene stated.
- A move that contradicts a standing fact is refused unless it's a twist. Those are the moves in
  which the dead, the missing or prisoners take part, the married marry, the cleared confess, a
  newcomer confesses to a crime from before their arrival, or the guilty are cleared, and no others.
- A fact stands until a twist contradicts it or it runs out. Only three run out: a marriage at the
  murder of either spouse, a disappearance at its answer, and a stay in gaol when the prisoner's last
  standing confession is taken back.
- Someone who is brought home by their abductor's unmasking, or freed from gaol when their confession
  is taken back, is cleared of the crimes that were done while they were gone. Their return clears
  them of no others.
- Nobody is on record as guilty of a crime that they're cleared of or were far away for. No crime has
  two culprits, and nobody is in gaol without a standing confession.
- Nobody is ever two of dead, missing and in gaol, or both dead and married, or in two marriages.

**The cast**
- Nine newcomers can arrive, one at a time and in order, and no more. Nobody is in a scene or a fact
  before arriving.
- At a wedding, the person named first takes the surname that the other has then, whatever their
  genders, and its `undo` gives back the one before. No other move, `undo` or `print` changes a surname.
- A one-word name is the start of a first name, or the surname that someone has now, counting the
  draft. If it fits just one person who has arrived, it means that person. If it fits nobody, or
  several, it's refused.
- A crime's suspects are all those who have arrived, aren't dead, missing or in gaol, and aren't
  cleared of it.

**The readers**
- Each answer in a revelation earns credit for the clues, up to three, that earlier chapters pointed
  at that culprit for that crime, even if its case has been reopened since. An answer with no such
  clue counts against you, even beside a fair one. A circle gives no credit for a question that it has
  forgotten.
- A circle cheers if, and only if, one revelation has two or more answers that earn its credit.
- A chapter costs every circle 3 trust for each question beyond four that it leaves open, summed with
  its other gains and losses.
- A chapter with a twist always lowers every circle's trust. The twist cancels any gain that's left in
  that sum, and the circle's price for each overturned fact comes on top.
- Trust rises only in a chapter that gives an answer with an earlier clue. In any other chapter that
  leaves more than four questions open, it falls.
- All that pleases or annoys a circle counts toward its sales. It buys more copies than it would have
  with a worse chapter or less trust, unless it still buys none.

**The money and the run**
- The purse moves only when a chapter is printed, by a shilling for each full hundred copies sold
  that week, less 45 in rent. You're evicted if, and only if, you end two weeks running in debt.
- Whenever the editor moves the last chapter, there's a memo, and at least two chapters are left to
  write.
- Every run is over by the end of chapter 30, and no line is obeyed once it's over.

**The ending**
- Questions are numbered from 1 in the order they're opened, and no two share a number.
- The last lines of a game that's played to its end, or quit, are an entry for each question that
  the published story opened and never answered: each once, in order, and no others.

## What's only tested
`stet test --scripts` runs the tests. Those in src/play/ type lines as a player would, with a file for
each topic, and random playthroughs are compared with a plain model of the facts, questions and
surnames. Only tests cover the following.

- **Your lines.** They check how a line is read as a move, and that a full name is read as one person.
- **What's shown.** They check how results are put into words and figures. That includes the summaries
  in `story`, the warning that no suspect is left, the words that end each circle's row, and the words
  and wrapping of the ending's entries. They also check that the editor's memo is shown with the right
  figures, and that a newcomer is shown nowhere before arriving.
- **The facts.** They check that `undo` puts the facts back as they were, and that a fact which has left
  the record stays off it until a scene states it again.
- **The cast and the crimes.** They check the choice of witnesses, and that no two characters share an
  initial, a role or a habit, or start with the same surname. For all the crimes that the longest run
  can hold, they check that no two share a name or a question's wording.
- **The readers.** They check which questions a circle remembers, its patience and suspense, what scenes
  other than revelations are worth to it, and which letters are printed.
- **The run.** They check when and why the editor changes it. They check the game's balance with six
  simple automatic writers, and thirty routines that never answer.

## What's checked at run time
The program checks its indexes and arithmetic as it runs, and a few assumptions, such as that the first
eight chapters don't contradict themselves. If one of those checks failed, it would stop with a panic,
and the proofs say nothing of that turn.
