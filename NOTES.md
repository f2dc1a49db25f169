# Notes

## Open questions about the spec
- Is a clue on an earlier page of the same chapter "printed earlier"? We say no: a chapter goes to
  press whole, so only the clues of earlier chapters earn credit.
- Is a question whose answer a twist takes back "never answered"? We say no. The twist opens a new
  question about the same crime, and the ending lists that one unless it's answered too.
- Does play begin at chapter nine? We say yes. The first eight chapters are generated, and their
  facts, clues and questions count like any others.

## Rules that must always hold
1. What I've published never changes.
2. I can't contradict a published fact unless I ask for a twist.
3. A twist always costs me the trust of every reader.
4. A revelation earns credit only for clues that I printed in earlier chapters.
5. The ending lists every question that I opened and never answered, and no other.
6. The editor never ends the run without warning, and never keeps it going forever.
