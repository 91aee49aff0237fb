# Notes

## Rules that must always hold
1. The score is the one that the rules of tennis give for the points and gaps we entered. After a
   gap, it's one that real points could have reached, with the right player serving. Renaming never
   changes the score or the server.
2. Every streak, tally and record that's quoted agrees exactly with the points and gaps we entered.
   No figure counts a point that nobody entered, and no streak or record runs across a gap that
   could have broken it.
3. A correction or a rename withdraws whatever it made false, in later matches too, and any figure
   that now needs "as far as we saw" and was given without it. It withdraws nothing else, so a
   figure that the rules under Corrections keep is kept. Ida never takes back the same sentence of a
   match twice in one answer.
4. We never hear a statistic twice in a match, unless something new hangs on it.
5. A theory that fails is eaten, and one that hasn't failed isn't. Monty is never judged on games
   later than those he predicted.
6. The report tells the points that most changed the likely winner.
7. A point, a gap or a new name that the program has acknowledged is never lost, whichever copy took
   it. Saved matches always open.
8. "Net", "long", "wide" and "out" cost a player the point only where README.md's rule for a miss
   says so.
9. A refused line changes nothing.
10. No newly entered point ends in a serve or a return after more than 2 shots.

## Other rules
### Names and matches
- A name is one word that begins with a letter, in any case. It can't be a command or a tennis word
  such as `ace` or `unforced`, though it can be Game or Set. A doubles pair plays under one name,
  such as `Ann&Cy`.
- Starting a match leaves the last one unfinished, or replaces it if it has no points or gaps. An
  unfinished match's points, games and sets count toward records and rivalries.
- The initial V works as a point's first word, and in a gap such as `game v`. Anywhere else in a
  point, as in `bob passes v`, the line is taken for the start of a match, and refused.
- Where neither player leads, the one whose name sorts first is named first, and a rename can change
  who that is. That goes for `matches`, `odds`, level sets in `score`, and a level tally, even one
  that's being quoted.

### Who hit the last shot
- A player's initial works as a line's first word, if no name is in the line and the initials
  differ.
- A name that comes after a word such as `over`, `on` or `lost` in its clause isn't the hitter's, so
  `lob over bob` and `lost to bob` are refused, and `on the run, bob wins` needs its comma.
  `point to bob` is Bob's.
- A line that has the other player's name, a part of it or their initial is refused. But a line that
  begins with one player may end with the other after `aces`, `beats`, `passes`, `lobs` or `past`,
  and `b loses to a` and `down the T` are allowed.
- `a` is the other player's initial before punctuation, the end of the line or a verb such as
  `misses`, and where it begins a shot of its own, as in `a winner, bob stranded` or
  `b lob, a forehand long`. Otherwise it's the article, as in `a winner by bob` or
  `bob lob, a winner`. So it is in `bob lob, a forehand long`, where Bob's name is spelled out, and
  that's Bob's miss.
- `he`, `she`, `they`, `cannot` and `by` count with punctuation attached, as in `lob/he` or
  `drive-by`, but not as a player's name or a part of one that's written in full.
- An opening initial comes before a `by` even if the name follows, unless it's `a` or `I`. So
  `b beaten by a winner, poor bob` is refused, and `a lob, winner by ann` isn't.
- An ace or a double fault with an unknown word needs the server's name, so `wide ace` and `df net`
  do too. An ace by the receiver is refused.

### How the point ended
- A line that could be either player's point is refused. That includes one that awards a player the
  point and has a miss in it, as `point to ann, lob long` does.
- A line with an unknown word has to give its outcome, and the report may quote it.
- With no outcome given, `ann to serve` and `bob to return` are refused. `bob return` is Bob's
  winner, and so is `point to bob, return`.
- `unforced` is read just as `error` is.
- The punctuation after a miss is any of `, . ; : ! ? ( )`, or a space and then `–`, `—` or `…`. The
  length after one is a number and `shots`, and not `shot` or `strokes`. Punctuation before `net` is
  ignored, so `bob backhand, net` is a miss.
- A miss doesn't begin a set phrase, and `inside` and `out` aren't one with punctuation (not a
  hyphen) or a name between them. So `bob backhand long, rally of 12` and `ann lob from inside, out`
  are misses.
- A rally's length may also be written `12-shot`, `12 strokes`, `rally 12` or `rally of 12`. A line
  with any other number, such as `long rally, 30-all` or `rally of 45 seconds`, is refused.
- `wins the game` and `wins the set` count with punctuation in or around them, but `the game's` and
  `the set's` don't. A tiebreak is a game. Every other refusal comes first.

### Gaps
- A gap's line has only spaces between its words, so `game, ann` and `set ann 6-3!` are read as
  points, and refused. Punctuation may follow a correction's number, as in `fix 3: game ann`.
- After `set ann`, a word of digits and hyphens is taken for the score. With any other word, as in
  `set ann winner`, the line is read as a point.
- A `set` that ends 7-6, or 5-4 in short sets, counts as a tiebreak for its winner.
- A gap isn't a break point, a set point or a saved match point, whatever the score was before it.
- Records have no "as far as we saw". Aces and double faults add up across a gap, and `game` can
  extend the record for games in a row.
- A gap takes as long as one point, for how soon Ida returns to a subject or Monty has a new theory.

### Commentary
- Ida gives at most one statistic a point, and two before play, besides the evidence for a theory.
  She marks a subject down if she has used it lately, and keeps quiet if nothing is surprising.
- What can newly hang on an unchanged statistic is a break point, a set point, a match point, a
  tiebreak, the start of a match or a theory, each once in a match. Two chances that round to the
  same percentage are the same figure. The report, a correction and an answer may restate a figure.
- A comeback runs from the first score at which the player was furthest behind. So "from 1-4 down to
  4-all" is withdrawn if a correction shows that the player was 0-3 or 0-4 down first.
- A record takes at least 8 shots, 6 points or 4 games in a row, a game of 12 points, 3 aces or 3
  double faults. A record streak is within one match.
- A match keeps its place in history, whenever it's finished. Its commentary and report know only
  the matches up to it, and a 25-shot rally in a reopened match 1 withdraws match 2's record of 20.
  `records` covers every match, whichever is open.
- Monty picks a winner before play. His other theories are settled by the best of their next three
  trials, and stay Untested if the match ends first.
- A theory that a `set` leaves Untested counts like a settled one for what he says next: he still
  waits 14 points from when he gave it, and doesn't give it twice in a match.

### The report
- It tells the three biggest swings, and adds the biggest from other games until it covers three
  games. Among equal swings, one that ended a game comes first, and then the later one.
- Its lead says `and won the only point` or `despite losing every point` where that's so. After a
  gap, it counts the `points that we saw`, in an unfinished match too.
- Monty says "nothing has disproved it" of any Untested theory, even if the score of a `set` has.

### Corrections
- Later points keep their winners, and are scored again. One that becomes a plain point is flagged.
- Points and gaps that then fall after the end of the match are kept and flagged, but don't count.
  Until such a gap counts again, its score isn't checked and it puts "as far as we saw" on nothing.
- Every record that's lost is named. Of other withdrawn figures, five are quoted and the rest
  counted. A sentence that was given twice in a match is one figure, and in two matches it's two.
  With and without "as far as we saw", it's two sentences.
- A figure is judged at the moment when it was given, so one that a correction makes premature is
  withdrawn. If Ann wins the first 7 points and we delete the third, Ida takes back "Ann has won all
  5 points".
- If that moment now falls after the end of the match, the figure is judged as if given on the last
  point or gap, until its own point counts again. A theory that rests on such a figure stays with
  it, Untested.
- A swing, a new favorite or a comeback stays only if it's still big enough to remark on. The last
  two are judged whichever point or gap brought them about. A comeback stays if the games then stood
  level as it says, having come level from that score. A new favorite stays if their chance was then
  over half, as it is once they've won, and their lowest so far rounds to the figure given.
- A result that Ida gave as `7-6` stays when a correction shows it as `7-6 (7-4)`. The other way
  round, it's withdrawn.
- A theory or a pick whose evidence is withdrawn is struck out. No correction or rename brings it
  back, even if its evidence comes back. Monty may think of it afresh on a new point, unless it was
  his pick for the match.

### Renaming
- The refusals come in this order: no match, not two names or no such player, and then the new name.
- `Rename v Bob` is taken for the start of a match, and refused for its first name. `rename ann v`
  is refused for its new name.
- A saved player who's called Rename keeps the name, but a line that begins with it is the command.
  Their initial still works, and so does `rename rename Ren`.
- A name that comes out just as it was is accepted, as in `Ann is now Ann`.
- A rename brings no new figure, theory or pick. What it withdrew stays withdrawn if we rename back.
- A figure or a theory that's withdrawn is quoted with the names that its match has now.

### Saving
- A saved point keeps its meaning, even if its line would now be refused or read another way.
- Only one copy of the program can use a folder at a time. It exits with 1 if another has it, if
  the archive can't be read, or if a line can't be saved.
- A missing archive is written again by the next line that needs saving. If its folder is missing
  too, that line can't be saved.
