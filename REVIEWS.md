# Reviews

## 2027-01-09, after `rename`
Tried on the built program:
- 600 random seasons of points, gaps, corrections, renames and reopened matches. None panicked, each
  read the same after a restart, and renaming there and back kept the points and records.
- Names with accents, in other scripts and with punctuation, and 60,000 lines of random words.
- An archive that's cut short, replaced while in use or reached by a link, a second copy of the
  program, CR LF, odd time zones, and the program piped into itself.
- 1,000 matches (about 0.2 s to correct or rename the first), a game of 3,000 points, and a 20 MB
  line.

`rename` showed no bug of its own. In the inputs below, `;` separates lines.

### Bugs, worst first
1. **A correction that ends the match sooner makes Ida withdraw figures that are still true.**
   - Input: `Ann v Bob, one set; set ann 6-3; Ann v Bob, one set, short sets; game ann; game ann;
     game ann; a; b; a; a; a; fix 5 a`.
   - Right: point 8 is flagged, and nothing is withdrawn. Ann has still won both matches, and had by
     the time that Ida said so. Rule 3 in NOTES.md withdraws what's false, and "Nothing else".
   - Seen: `I take this back, from match 2: "Ann has won both matches in this rivalry."`
   - Records go the same way. Leave out the first two lines, and one answer says both `The record
     for the most games in a row stands at 4, by Ann` and `I take this back, from match 1: "A record
     for the most games in a row: 4, by Ann."` With `delete 5` for the `fix`, the record is kept.
   - It's common, and needs no gaps. In random seasons of three matches, giving the winner a point
     that they'd lost in the last game withdrew a figure about matches won 30 times in 37.
2. **Acknowledged points are lost if the folder is moved or its archive replaced during a run.**
   - Input: type `Ann v Bob; a`, and leave the program running. Move `tennis` to `old`. In a second
     copy, type `Cy v Di; c`, and quit. Type `b` in the first.
   - Right: Cy's point is kept, or one copy stops with an error. Rule 7 says that an acknowledged
     point is never lost, and NOTES.md that only one copy can use a folder at a time.
   - Seen: both copies answer as usual, and Cy's match is then in neither folder. A `matches.json`
     that's copied in during a run, as from a backup, is also overwritten without a word.
3. **The initial V doesn't work at the end of a point.**
   - Input: `Vic v Bob; bob passes v`, or `bob beats v` or `b loses to v`.
   - Right: Bob's point, or Vic's for the last. NOTES.md allows the other player's initial there.
   - Seen: `? Start a match with a one-word name for each player, as in "Ann v Bob".`
4. **A theory that's struck out comes back.** This does little harm, and the rule may be at fault.
   - Input: `Ann v Bob`, `a; b` six times, `bob backhand long` three times, and then
     `undo; bob backhand long`.
   - Right: NOTES.md says that "A theory that's struck out doesn't come back, even if its evidence
     does."
   - Seen: `Then strike "Bob is haunted" from match 1`, and on the next point Monty gives the same
     theory in the same words. `theories` lists it again.

### For the owner to decide
Each of these looks deliberate, but could hurt.
- **A name that's misspelt in two matches can't be mended without losing Monty's pick.** After
  `Anne v Bob, one set; set anne 6-3; Anne v Bob, one set; set anne 6-1`, rename Anne in both. Match
  2's pick is struck out for good, though the last meeting is true again, and Monty's career goes
  from 1 eaten to 0. This is the open question in NOTES.md.
- **Capitals that are wrong in two matches can't be mended directly.** With `mcenroe` in both,
  `rename mcenroe McEnroe` answers `Mcenroe is now Mcenroe` in each, as the ticket's rule requires.
- **The old name can give the opponent the point.** After `Anne v Bob; rename anne ann`, the line
  `anne forehand winner, bob stranded` is Bob's winner, since `anne` is now an unknown word.
- **Other lines are misread too,** as README.md warns. `bob watches a winner` and
  `ann forehand, his volley long` are Bob's points, and `bob calls it out` is Ann's.
  `ann wins the game` is one point, and `ann winner, twelve shots` has no length.
- **A figure that only the Gazette gave is never withdrawn.** Type `Ann v Bob, one set; a 9 shots;
  set ann 6-3; Ann v Bob, one set, short sets; game ann; game ann; game ann; a; a; a; a 20 shots;
  open 1; fix 2 set bob 6-3`. Match 2's report said "Ann has won both matches in this rivalry", and
  nothing says that this report has changed. Monty's "I proved as much in match 1" isn't taken back
  either.
- **A small correction can wipe out a theory that Monty has eaten.** In bug 4's match, in place of
  the `undo`, type `bob backhand winner` twice and then `fix 13 bob forehand long`. No point changes
  hands, but the theory is struck out and his career goes from 1 eaten to 0.

## 2027-01-09, a second look
The program hasn't changed since the review above, so its findings stand. Tried on the built
program, where that review didn't look:
- Archives from four earlier builds, 300 random seasons each. All opened and read the same, and
  seasons without gaps were told word for word as they were before gaps and `rename`.
- `odds` at 67,000 scores in best-of-3 matches, against exact fractions. All agreed.
- Corrections just before a comeback or a new favorite, against a separate scorer.
- 400 random sessions with gaps, corrections and reopened matches. No figure was repeated against
  the rule, and Ida took back nothing that she hadn't said.
- Points made only of words that the box knows, emoji, a byte order mark, and the longest rally
  that a number can hold.
- A save that fails, another program's `matches.json`, odd folder arguments, closed input and
  output, and Ctrl-C, Ctrl-D and a hangup at a terminal. No acknowledged point was lost.
- An 18 MB archive of 1,000 matches, which takes 0.1 s to open and about 20 ms a point.

### Bugs, worst first
1. **Ida takes back a comeback or a new favorite that's still true, if a correction brings it about
   sooner.** Unlike bug 1 above, this happens in the middle of a match, and every point still counts.
   - Input: `Ann v Bob; game b; game b; game b; game a; game a; b; a; a; a; a; fix 6 a`.
   - Right: nothing is withdrawn. After point 10, where Ida said it, Ann has still come from 0-3 to
     3-all. Rule 3 in NOTES.md withdraws what's false, and "Nothing else". The figure is neither
     premature nor too small to remark on.
   - Seen: `Point 6 is now: Ann won the point. [3-all in the first set: 15-love, Ann serving.]`, and
     then `I take this back, from match 1: "Ann has come from 0-3 down to 3-all."`
   - Likewise, `Ann v Bob, one set; game b; game b; game a; game a; a; insert 5 a` takes back "Ann is
     now the favorite, after being down to 25%", though she was, and `odds` now gives her 60%.
   - It needs no gaps. In random matches, giving the player a point that they'd lately lost withdrew
     146 of 146 comebacks that were still true, and 225 of 228 new favorites.
2. **`unforced` without `error` gives the point to the player who made the error.**
   - Input: `Ann v Bob; bob forehand unforced, 14 shots`. So too `bob unforced`,
     `bob unforced backhand` and `unforced by bob`.
   - Right: Ann's point, or a refusal, as `bob sloppy forehand` gets. In tennis only an error is
     unforced, and nothing in these lines says that Bob won. README.md's warning is about words that
     the box doesn't know, and it knows this one.
   - Seen: `1. Bob won it with a forehand (14 shots). [love-15, Ann serving.]`, and
     `A record for the longest rally: 14 shots, won by Bob.`

### For the owner to decide
Each of these looks deliberate, but could hurt.
- **Monty can gloat over a prediction that the score has disproved.** After `Ann v Bob` and `a` 16
  times, he says at 4-0 that "Ann will win at least 2 of the next 3 games". Type `set bob 6-4`, so
  Bob won the next six, and then `game a; game a`. Monty says "What did I tell you?" and is marked
  Right, since the games that a `set` adds aren't trials.
- **A record can be smaller than a streak that the scores prove.** After `Ann v Bob; set ann 6-0;
  set ann 6-0; Ann v Bob, one set; game b; game b; game b; b; b; b; b`, Ida says "A record for the
  most games in a row: 4, by Bob". Ann must have won 12 in a row, and a record has no caveat.
- **A one-point correction can award a whole set that was never played.** Type `Ann v Bob`, `game a`
  five times, and `b; a; a; a; set ann 6-0; fix 6 a`. The points now finish the first set, so the gap
  becomes the second, and the answer is `Ann beat Bob 6-0, 6-0`. Nothing flags the gap as having
  moved. Inserting the points of a `game` gap ahead of it adds a game in the same way.
- **`undo` after a mistaken correction takes away another point.** `Ann v Bob; a; b; a; delete 2;
  undo` leaves one point of the three. It does say which has gone, but nothing brings either back
  except typing it again.
- **A few more lines give a point where a refusal would be safer.** With Ann serving, `bob smash into
  the net cord`, `bob forehand long rally of 12` and `bob to return` are all Bob's winners.
  `ann v lucky`, meant as "very lucky", starts a match against Lucky.
- **The Gazette quotes a corrected point without its punctuation.** `fix 1 bob lob, out of reach,
  winner!` is quoted as "bob lob out of reach winner". A new point is quoted as it was typed.
