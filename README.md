# The Weekly Serial

The rent is due, and so is chapter nine. In this terminal game you fill three pages a week with plot
moves for a generated cast. Open mysteries to keep four circles of readers buying, plant clues, and
find room to answer everything, while the editor keeps moving the last chapter. Each week prints the
chapter's summary, readers' letters and the circulation.

    stet build
    tmp/main             # a new serial
    tmp/main --seed 1    # the same serial every time

Type one command on each line. `help` lists them all. With seed 1, these lines plant two clues, and
a week later settle two questions with one revelation and open another:

    clue 1 Georgiana
    clue 3 Georgiana
    romance Georgiana Judith
    print
    reveal Georgiana 1 3
    murder Ambrose
    print

Ambrose is now dead in print, so `quarrel Ambrose Digby` is refused. `twist quarrel Ambrose Digby`
brings him back, and costs you your readers' trust.

## What's proved
- No move, undo or later chapter changes a published scene. A fact stands until a twist overturns it
  or it runs out, as a marriage does at a death.
- A move that contradicts a standing fact is refused unless it's a twist. In particular, nobody who
  is on record as dead or as innocent of a crime confesses to it, and nobody on record as married
  marries again. Which facts each scene puts on record, and the other contradictions, are only
  tested.
- Nobody is ever on record as both guilty and innocent of one crime. That different crimes have
  different names in print, even when a written case is used again, is only tested.
- Printing a chapter with a twist in it lowers the trust of every circle of readers.
- An answer's credit is the number of clues, up to three, that earlier chapters pointed at that
  culprit for that question. A revelation with no such clues counts against you. Turning credit
  into sales is only tested.
- The list of unanswered questions has exactly those that were opened and never answered. That the
  ending prints this list is only tested.
- Each change to the run comes with a memo and leaves at least two chapters to write, and every run
  counts as over by the end of chapter 30. That the program then stops is only tested.
- You're evicted if, and only if, you end two weeks running in debt.

## What's only tested
Reading commands, all of the printed words, readers' memory, patience and cheering, the choice of
letters, and the game's balance, which six simple automatic writers check. Random playthroughs are
compared with a plain model of the facts and questions. The names and questions of all the crimes
that the longest run can hold are compared with each other. Indexes and arithmetic are checked at
run time.
