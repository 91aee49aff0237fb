# The Backyard Commentary Box

Type how each point of a friendly tennis match went. The program keeps score, and two commentators
talk about it. Ida searches this match and earlier ones for the most surprising true thing to say.
Monty commits to theories about character, and eats his words when they fail. When the match ends,
they write it up for the Backyard Gazette.

    stet build
    tmp/main            # keeps the matches in ./tennis
    tmp/main club       # or in a folder that you name

The lines after `>` are typed:

    > Ann v Bob, one set
    Match 1: Ann v Bob, one set. Ann to serve.
      MONTY: Ann is a born winner. I watched Ann open the tube of balls, and there was no doubt in it.
      MONTY: Write this down: Ann will win this match.
    > ace
    1. Ann served an ace. [15-love, Ann serving.]
      MONTY: A serve like that is how Ann avoids talking about feelings.
    > bob backhand into the net
    2. Bob put a backhand into the net. [30-love, Ann serving.]
    > bob lob winner, 14 shots
    3. Bob won it with a lob (14 shots). [30-15, Ann serving.]
      IDA: A record for the longest rally: 14 shots, won by Bob.
    > fix 3 bob lob winner, 4 shots
    Point 3 is now: Bob won it with a lob (4 shots). [0-all in the set: 30-15, Ann serving.]
      IDA: Record withdrawn, for the longest rally: 14 shots, won by Bob against Ann in match 1.
      IDA: That leaves no record for the longest rally.

## What to type
- **A match:** `Ann v Bob`. The first name serves. It's best of three sets, with a tiebreak at
  6-all, unless you add `one set`, `best of 5`, `short sets` (to 4 games) or `no-ad`.
- **A point:** name whoever hit the last shot, and say how it went, as in `ann forehand winner` or
  `bob volley long`. `ann` or just `a` gives Ann the point. `ace` and `df` are the server's. Add
  `12 shots` for a rally's length: at most 2 if it ends in a serve or a return, and 1 for an ace or
  a double fault. The more you say, the more there is to talk about.
- **A gap,** for play that nobody saw: `game ann` if Ann won the current game or tiebreak, or
  `set ann 6-3` if she won the current set, with the winner's games first.
- **A correction:** `undo`, `fix 12 bob winner`, `insert 12 ace` or `delete 12`. `points` shows the
  numbers. `open 2` goes back to match 2, to correct it or finish it. For the last point of an
  earlier match, use `fix` and not `undo`. Undoing a match point takes back the result, and any
  theory that Monty has built on it is struck out for good, even if you enter the point again.
- **A new name:** `rename Anne Ann` mends a player's name in the open match.
- **A question:** `score`, `odds`, `report`, `theories`, `records`, `matches` or `help`.
- `quit` leaves. Every point is saved as it's entered, and the next run opens the latest match.

A line that's refused is answered with `?`, and changes nothing.

In a line with no name, an opening `a` is taken for the initial of a player such as Ann. So
`a lob winner` is Ann's lob.

Some words can turn a line round, so a new point, a `fix` or an `insert` is refused if it has:
- `he`, `she` or `they`, as in `ann lob, he misses` or `ann lob and he's out`. A player who's called
  He still works.
- `cannot` or `can't`, as in `bob cannot reach a winner`.
- `by` anywhere after the name or initial of the player who'd get the point, as in
  `bob is beaten by a winner`, or even `ann wins by a lob`. `winner by bob` and
  `bob misses by inches` are fine.

It's also refused if it has `wins` or `won` just before `the game` or `the set`, unless that point
does win one. For play that nobody saw, type a gap.

The box passes over other words that it doesn't know, so it can still misread a line. It takes
`bob watches a winner` for Bob's winner. It answers each point with what it understood, so glance at
that.

### What counts as a miss
In a new point, a `fix` or an `insert`:
- `net`, `long`, `wide` or `out` says that the shot missed only if it ends the line, or comes just
  before punctuation (not a hyphen), or just before a length written like `12 shots`. `out wide`
  counts as one such word.
- `net` must also come straight after the player's name or initial, the name of a shot, `in`,
  `into`, `in the` or `into the`.
- Anywhere else, it's like any word that the box doesn't know. `ann lob out of reach` is refused,
  and `ann lob out of reach, winner` is Ann's point.
- Set phrases such as `long rally`, `at the net`, `inside-out`, `inside out` and `ace out wide`
  aren't misses. `nets` and `netted` are misses wherever they stand.
- If `loses` or `lost` is all that gives the outcome, as in `bob loses to a drop shot`, the other
  player gets a plain point. No shot is counted for anyone, but a rally's length is.

The rule goes by where a word stands, so `ann forehand out wide` is a miss even if you meant a
winner. For that, type `ann forehand winner`.

### Gaps
A gap is numbered, saved and corrected like a point, and the serve goes on as if every game had been
entered. The commentators add nothing about it but Monty's verdicts.
- It counts as any tiebreak, set or match that it decides, and never as a point. `game` also counts
  as a game, and outside a tiebreak as a hold or a break. The games that `set` adds count only in
  tallies of games and toward the report's headline.
- Streaks of points, rallies and shots start again after any gap, in the rivalry too. After `set`,
  so do streaks of games and service games. A game that ends unseen can't be the longest.
- A tally, or a count of aces or double faults, ends with `as far as we saw` once its match or
  rivalry has had a gap. Tallies of games, tiebreaks, sets and matches never do, and those of
  service games only after `set`. A correction withdraws a figure that now needs those words and
  lacked them.
- A theory about games or service games that's undecided at a `set` stays Untested, and no longer
  holds up new theories. A verdict that was saved before this rule stands until Monty next reviews
  that match, which he does on a point, a gap or a correction in it.
- Only points have swings, so the report tells only points. Lowest chances and comebacks go by the
  scores that we know.
- After a correction, each later gap ends whichever game or set is then under way. If that would
  make a later `set`'s score impossible, the correction is refused.

### Renaming
`rename Anne Ann` takes a player's whole name, in any case, and then a name that could start a
match. It changes only the open match, finished or not.
- If another match has the new name, its spelling is used. Otherwise it's as you typed it, with a
  capital first letter, so `rename mcenroe McEnroe` mends just the capitals.
- The player's points and records go with them, and so do Monty's theories. Lines that the report
  quotes from the scorebook stay as you typed them.
- The match now belongs to another rivalry. Ida takes back any figure that this makes false, in
  later matches too, and Monty strikes out a theory that rested on one.
- `undo` still takes back the last point. To take back a name, rename again.

### If the archive changes during a run
The matches are in the folder's `matches.json`. If a line needs saving, and that file isn't what
this copy last read or saved, the box leaves it alone. It doesn't answer the line, says that the
archive has changed, and exits with 1. Start it again to go on from what's there now.

The box looks just before it saves. Copies of the box on one machine take turns, but a change that
anything else makes in the instant between the look and the save can still be overwritten. So it's
safest to quit before you move the folder or copy in a backup.

## What's proved, and what's tested
The rules below are proved for every input, provided that the program doesn't panic or run out of
memory. Two jobs are only tested throughout: reading what you type, which includes choosing the
lines to refuse, and putting scores, figures and theories into words. Ida's *log* is the list of
figures that she has given in a match and hasn't withdrawn.
- **The score.** Games, tiebreaks, sets and matches are won by the rules of tennis, and the right
  player serves each point, in a tiebreak too. The score follows the entered points in order. If a
  correction leaves an ace, a double fault, a serve or a return with the wrong player, it becomes a
  plain point with the same winner and length.
- **The score after a gap.** `game` gives its winner one game, and whatever that wins. `set` counts
  only with a score that wins the set on its last game and takes no game from either player. The
  serve changes once for each game. That real points reach the same scores is only tested.
- **Ida's counts.** Each tally, running streak and count of aces or double faults that she logs
  agrees with the points and gaps. A gap adds nothing to a tally of points, no running streak
  reaches back past a gap that could have broken it, and a count is logged with `as far as we saw`
  exactly when that's due. She logs nothing new on a gap. A rivalry's figure goes on from the pair's
  earlier results, but adding those up is only tested. So are ended streaks, turning points and the
  last meeting.
- **Records.** A feat goes in the record book exactly when it's big enough and beats all before it.
  Measuring the feats, around gaps too, carrying the book from match to match, and the records that
  Ida quotes are only tested.
- **Repeats.** In the commentary on a point, the figures that Ida gives are just those that she
  logs. A figure is never in the log twice, unless something new hangs on it, such as a break point.
  She may restate one to withdraw it, and give it again after that. What hangs on a figure, that she
  says the most surprising thing or anything at all, and that her lines reach the screen are only
  tested.
- **Corrections.** A correction changes only one point or gap. When a match's log is checked again,
  a tally, a running streak or a count of aces or double faults stays exactly if it agrees with the
  points up to where it was given, and has any `as far as we saw` that it needs. If it was given on
  a point that now falls after the end of the match, that's all the points that count. Judging the
  other figures, checking every later match, and that Ida tells you of each lost record and dropped
  figure are only tested.
- **Renaming.** A rename changes at most one name in the open match, and no other match's names or
  points. So long as the two names differ, each player has the same sets, games and points as
  before, and the same one is serving. That the right player gets the right name, that each point
  keeps its shot, length and scorebook line, carrying records and theories over, and withdrawing
  what's now false are only tested.
- **Theories.** A theory is tried on the next points or gaps that count toward it, and fails exactly
  when the trials that remain can't save it. One about games or service games is never tried on
  the games that a later `set` adds, or on any after those. When Monty reviews his theories, each
  gets the verdict that the points give, with one line for each change. That he does so after every
  point, gap and correction, when he offers a new theory, and that he strikes one out with its
  evidence are only tested.
- **The report.** It tells all the points that were chosen for it, and no others. They include three
  with the biggest swings, or every point if there are fewer, and never a gap. The odds that give
  the swings, which points are added from other games, and the numbers that it prints are only
  tested.
- **Saving.** A line that changes the matches has no answer until they've been saved. Only a
  correction takes away a point, and only from the open match. Reading the archive back, that a
  changed archive is left alone, and that a save survives a crash are only tested.
- **Lengths.** No command enters a point that ends in a serve or a return after more than 2 shots,
  or in an ace or a double fault after more than 1. The proof leaves out a point that's just like
  one the match already has, since an old archive may break this rule.
- **Refusals.** A refused line changes nothing.

Checked as the program runs: an archive is refused when it's read if its log repeats a figure, or if
it has a `set` with an impossible score.

Tested:
- Every kind of fact, against a slow recount of random seasons, with and without gaps.
- Random corrections, against the same recount, including ones that move a turning point or the end
  of a match. Each lost record is named, each figure that's now false is quoted or counted once, and
  no other is withdrawn.
- Random renames, in the same way. The match's points and its own figures read as they did, but for
  the name.
- The record book of a random season, against the recount, with each of its matches open.
- Random points in a reopened match, which get the commentary that they would in the latest one.
- Every score that a `set` can end on, from every score in games, against playing it out by points.
- A season in all twelve formats, first without gaps and then with them, played through the built
  program and checked by a separate scorer (test/season.py): every call, every figure of Ida's, the
  record book, Monty's verdicts after each point, and the figures in each report. One player is then
  renamed in each of her matches, and keeps her points and records.
- Several copies of the program, while the folder is moved and the archive replaced or removed at
  random, and two copies that save at the same moment.
- The reading of points, the wording, and saving through kills and power cuts.
