# Reviews

## 2027-01-09, after `rename`
Tried on the built program:
- 600 random seasons of points, gaps, corrections, renames and reopened matches. None panicked, each
  read the same after a restart, and renaming there and back kept the points and records.
- Names with accents, in other scripts and with punctuation, and 60,000 lines of random words.
- An archive that's cut short, replaced while in use or reached by a link, a second copy of the
  program, CR LF, odd time zones, and the program piped into itself.
- 1,000 matches (about 0.2 s to correct or rename the first), a game of 3,000 points, and a 20 MB
  line.

`rename` showed no bug of its own. In the inputs below, `;` separates lines.

### Bugs, worst first
1. **A correction that ends the match sooner makes Ida withdraw figures that are still true.**
   - Input: `Ann v Bob, one set; set ann 6-3; Ann v Bob, one set, short sets; game ann; game ann;
     game ann; a; b; a; a; a; fix 5 a`.
   - Right: point 8 is flagged, and nothing is withdrawn. Ann has still won both matches, and had by
     the time that Ida said so. Rule 3 in NOTES.md withdraws what's false, and "Nothing else".
   - Seen: `I take this back, from match 2: "Ann has won both matches in this rivalry."`
   - Records go the same way. Leave out the first two lines, and one answer says both `The record
     for the most games in a row stands at 4, by Ann` and `I take this back, from match 1: "A record
     for the most games in a row: 4, by Ann."` With `delete 5` for the `fix`, the record is kept.
   - It's common, and needs no gaps. In random seasons of three matches, giving the winner a point
     that they'd lost in the last game withdrew a figure about matches won 30 times in 37.
2. **Acknowledged points are lost if the folder is moved or its archive replaced during a run.**
   - Input: type `Ann v Bob; a`, and leave the program running. Move `tennis` to `old`. In a second
     copy, type `Cy v Di; c`, and quit. Type `b` in the first.
   - Right: Cy's point is kept, or one copy stops with an error. Rule 7 says that an acknowledged
     point is never lost, and NOTES.md that only one copy can use a folder at a time.
   - Seen: both copies answer as usual, and Cy's match is then in neither folder. A `matches.json`
     that's copied in during a run, as from a backup, is also overwritten without a word.
3. **The initial V doesn't work at the end of a point.**
   - Input: `Vic v Bob; bob passes v`, or `bob beats v` or `b loses to v`.
   - Right: Bob's point, or Vic's for the last. NOTES.md allows the other player's initial there.
   - Seen: `? Start a match with a one-word name for each player, as in "Ann v Bob".`
4. **A theory that's struck out comes back.** This does little harm, and the rule may be at fault.
   - Input: `Ann v Bob`, `a; b` six times, `bob backhand long` three times, and then
     `undo; bob backhand long`.
   - Right: NOTES.md says that "A theory that's struck out doesn't come back, even if its evidence
     does."
   - Seen: `Then strike "Bob is haunted" from match 1`, and on the next point Monty gives the same
     theory in the same words. `theories` lists it again.

### For the owner to decide
Each of these looks deliberate, but could hurt.
- **A name that's misspelt in two matches can't be mended without losing Monty's pick.** After
  `Anne v Bob, one set; set anne 6-3; Anne v Bob, one set; set anne 6-1`, rename Anne in both. Match
  2's pick is struck out for good, though the last meeting is true again, and Monty's career goes
  from 1 eaten to 0. This is the open question in NOTES.md.
- **Capitals that are wrong in two matches can't be mended directly.** With `mcenroe` in both,
  `rename mcenroe McEnroe` answers `Mcenroe is now Mcenroe` in each, as the ticket's rule requires.
- **The old name can give the opponent the point.** After `Anne v Bob; rename anne ann`, the line
  `anne forehand winner, bob stranded` is Bob's winner, since `anne` is now an unknown word.
- **Other lines are misread too,** as README.md warns. `bob watches a winner` and
  `ann forehand, his volley long` are Bob's points, and `bob calls it out` is Ann's.
  `ann wins the game` is one point, and `ann winner, twelve shots` has no length.
- **A figure that only the Gazette gave is never withdrawn.** Type `Ann v Bob, one set; a 9 shots;
  set ann 6-3; Ann v Bob, one set, short sets; game ann; game ann; game ann; a; a; a; a 20 shots;
  open 1; fix 2 set bob 6-3`. Match 2's report said "Ann has won both matches in this rivalry", and
  nothing says that this report has changed. Monty's "I proved as much in match 1" isn't taken back
  either.
- **A small correction can wipe out a theory that Monty has eaten.** In bug 4's match, in place of
  the `undo`, type `bob backhand winner` twice and then `fix 13 bob forehand long`. No point changes
  hands, but the theory is struck out and his career goes from 1 eaten to 0.
