# Reviews

## 2027-01-08, after married names (2f303f7)
**No bug found.**

What I tried, all on the built program:
- 3,000 random games (19,800 chapters), against a separate model of NOTES.md that reads only what's
  printed. They mixed every move with twists, `undo`, initials and surnames. The model agreed on which
  moves are refused, the "Which?" replies, `facts`, `cast`, suspects, warnings, homecomings, the clues
  that a revelation cites, the price of twists, the purse, memos and the ending. No printed chapter
  changed.
- 400 careers by a writer who plants clues, ties questions together and never twists. 399 finished,
  and 33 reached chapter 30. Each replayed exactly. All had the same facts, sales and trust as in the
  program before married names, including the 228 with a wedding.
- Random bytes, tabs, CR LF, accents, huge and negative numbers, lines of a million words, the
  smallest and largest seeds, and the game's output piped into itself.

For the owner to decide. None breaks a rule, and each example starts afresh with `--seed 1`.
1. **A full name isn't understood, and the reply can now be puzzling.** After `wedding Judith Digby`,
   `haunt Judith Marchmont` gets "Which Marchmont? Digby or Judith.", though the player has said which.
   Answering `Judith` gets "That isn't a command." Only retyping the move, as `haunt Judith`, works.
2. **A career can be lost by one key.** Ctrl-D, like `quit`, ends the game at once, and nothing is
   saved. NOTES.md says so, but `help` and README.md don't. The game keeps no list of lines to replay.
3. **An answer that was taken back still counts as fair, and its clues earn credit again.** Type
   `reveal G 1`, `print`, `twist reopen 1`, `twist reveal G 4`, `print`, `quit`. One crime with one clue
   gives "2 answered, 2 of them fairly". NOTES.md allows it, and the two twists do cost trust.
4. **A crime's ninth clue repeats its fourth.** Print `clue 1 G` eight times, and `reveal G 1` cites
   "a purse of hush money" twice.

## 2027-01-08, the readers, the desk and the balance (efc910b)
**No bug found.**

What I tried on the built program, where the last review didn't look:
- 1,500 random games (13,217 chapters, 533 finales), against a separate model of the readers. It agreed
  on every circle's copies and trust each week, on who is impatient or has forgotten, on the desk's
  `*` and `+`, and on the ending's totals. The model takes its scoring from the code, since NOTES.md
  gives few figures, so it would share a mistake in that design. Memos came two to four weeks apart.
- Four lazy writers, for 300 careers each. See 1 below.
- 300 careers that open the same kind of crime every week. No two questions shared their wording, the
  ending listed as many as were opened, and a mystery that was undone and written again read the same.
- Letters and summaries where two rules meet, read by hand: a lover murdered or married in the chapter
  of the romance, a couple wed twice, and a missing victim unmasked for her own disappearance.
- Play on a terminal, with Ctrl-C, Ctrl-D in mid-line and an arrow key. Also closed input, a folder as
  input, and output to a full disk, each of which gives an error message.

For the owner to decide, weightiest first. Each example starts afresh with `--seed 1`.
1. **A writer can make a living without ever answering a question.** Type `haunt A`, `romance A D`,
   `quarrel A D`, `print` every week. Sales rise each week until the last, the editor stretches the run
   to chapter 27, and it concludes with 98s. and "22 opened, 0 answered". This routine finished the
   run on all 300 seeds that I tried. Its only lasting penalty is the worst of the critics' notices.
   No rule forbids it, but SPEC.md makes resolving the mysteries half of the game, and
   src/balance.tests says that lazy writing mustn't pay. Those tests try mysteries alone, and romances
   and quarrels alone, which do end in eviction, but not the two together.
2. **Lost trust isn't named as the reason for falling sales.** Type `twist reveal R 1 2 3`, `print`,
   then `haunt A`, `romance G J`, `quarrel A D`, `print`. Romantics and Gossips fall, with "too little
   to hold them", though they'd have risen but for last week's lost trust. The trust is in the same
   row, but the words blame the new chapter.
3. **A second revelation running pleases no less.** NOTES.md says that a kind of scene pleases less if
   it was in the last chapter, and names no exception. In chapter 10, `reveal M 2` sells six more
   copies to Puzzlers than `quarrel A D` does, whether chapter 9 was `reveal G 1` or `quarrel A D`. That
   fits README.md's rule for credit, so it's probably the note that needs the exception.
