# Notes

## Open questions
- The spec doesn't say how to judge "the likely winner". The program treats every point still to
  play as a coin toss, so the odds depend on the score alone, and not on who the players are.
- The spec doesn't mention doubles. A match has two names, so a pair needs one, such as `Ann&Cy`.

## Rules that must always hold
1. The score is the one that the rules of tennis give for the points we entered.
2. Every streak, tally and record that's quoted agrees exactly with the points we entered.
3. When we correct a point, whatever it made false is withdrawn, in later matches too.
4. We never hear a statistic twice in a match, unless something new hangs on it.
5. A theory that fails is eaten, and one that hasn't failed isn't.
6. The report tells the points that most changed the likely winner.
7. A point that the program has acknowledged is never lost.
