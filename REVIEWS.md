# Reviews

## 2027-01-08, after married names (2f303f7)
**No bug found.**

What I tried, all on the built program:
- 3,000 random games (19,800 chapters), against a separate model of NOTES.md that reads only what's
  printed. They mixed every move with twists, `undo`, initials and surnames. The model agreed on which
  moves are refused, the "Which?" replies, `facts`, `cast`, suspects, warnings, homecomings, the clues
  that a revelation cites, the price of twists, the purse, memos and the ending. No printed chapter
  changed.
- 400 careers by a writer who plants clues, ties questions together and never twists. 399 finished,
  and 33 reached chapter 30. Each replayed exactly. All had the same facts, sales and trust as in the
  program before married names, including the 228 with a wedding.
- Random bytes, tabs, CR LF, accents, huge and negative numbers, lines of a million words, the
  smallest and largest seeds, and the game's output piped into itself.

For the owner to decide. None breaks a rule, and each example starts afresh with `--seed 1`.
1. **A full name isn't understood, and the reply can now be puzzling.** After `wedding Judith Digby`,
   `haunt Judith Marchmont` gets "Which Marchmont? Digby or Judith.", though the player has said which.
   Answering `Judith` gets "That isn't a command." Only retyping the move, as `haunt Judith`, works.
2. **A career can be lost by one key.** Ctrl-D, like `quit`, ends the game at once, and nothing is
   saved. NOTES.md says so, but `help` and README.md don't. The game keeps no list of lines to replay.
3. **An answer that was taken back still counts as fair, and its clues earn credit again.** Type
   `reveal G 1`, `print`, `twist reopen 1`, `twist reveal G 4`, `print`, `quit`. One crime with one clue
   gives "2 answered, 2 of them fairly". NOTES.md allows it, and the two twists do cost trust.
4. **A crime's ninth clue repeats its fourth.** Print `clue 1 G` eight times, and `reveal G 1` cites
   "a purse of hush money" twice.
