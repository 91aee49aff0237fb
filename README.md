# The Backyard Commentary Box

This is a terminal program for friends who want their weekend tennis treated as history. You type
how each point went, in a few words. The box keeps score, and two commentators talk about it.

Ida searches this match and earlier ones for the most surprising true thing to say. Monty commits to
theories about character, and eats his words when they fail. When the match ends, they write it up
for the Backyard Gazette.

## Scoring a match
Build the box, and start it:

    stet build
    tmp/main            # keeps the matches in ./tennis
    tmp/main club       # or in a folder that you name

Here is the start of a first match. You type what comes after each `>`.

    The Backyard Commentary Box. Start a match with "Ann v Bob", or type "help".
    > Ann v Bob, one set
    Match 1: Ann v Bob, one set. Ann to serve.
      MONTY: Ann is a born winner. I watched Ann open the tube of balls, and there was no doubt in it.
      MONTY: Write this down: Ann will win this match.
    > ace
    1. Ann served an ace. [15-love, Ann serving.]
      MONTY: A serve like that is how Ann avoids talking about feelings.
    > bob backhand into the net
    2. Bob put a backhand into the net. [30-love, Ann serving.]
    > bob lob winner, 14 shots
    3. Bob won it with a lob (14 shots). [30-15, Ann serving.]
      IDA: A record for the longest rally: 14 shots, won by Bob.
    > fix 3 bob lob winner, 4 shots
    Point 3 is now: Bob won it with a lob (4 shots). [0-all in the set: 30-15, Ann serving.]
      IDA: Record withdrawn, for the longest rally: 14 shots, won by Bob against Ann in match 1.
      IDA: That leaves no record for the longest rally.
    > a
    4. Ann won the point. [40-15, Ann serving.]
    > game ann
    5. Ann won the game, unseen. [Game Ann. 1-0 to Ann in the set. Bob to serve.]
    > quit

**Start a match** by typing `Ann v Bob`. The first name serves. A match is the best of three sets,
with a tiebreak at 6-all, unless you add `one set`, `best of 5`, `short sets` (to 4 games) or
`no-ad`.

**Enter a point** by naming whoever hit the last shot and saying how it went, as in
`ann forehand winner` or `bob volley long`. `ann`, or just `a`, gives Ann the point. `ace` and `df`
need no name, since they're the server's. Add `12 shots` to give a rally's length. The more you say,
the more there is to talk about.

The box answers each point with what it understood, so glance at that. If it refuses a line, the
answer begins with `?`, and nothing changes.

**If nobody saw some of the play,** enter a *gap*. Type `game ann` if Ann won the current game or
tiebreak. Type `set ann 6-3` if she won the current set, with the winner's games first.

**To mend a mistake,** type one of these. Ida withdraws any record or figure that the change makes
false.

| Type | To |
|-|-|
| `undo` | take back the last point |
| `fix 12 bob winner` | correct point 12 |
| `insert 12 ace` | add a forgotten point before point 12 |
| `delete 12` | remove point 12 |
| `open 2` | go back to match 2, to correct it or finish it |
| `rename Anne Ann` | mend a player's name in the open match |

**To ask a question,** type one of these.

| Type | To see |
|-|-|
| `score` | the whole score |
| `points` | this match's points, with their numbers |
| `odds` | who's likely to win |
| `report` | the Gazette's report |
| `theories` | Monty's theories, and how they've fared |
| `records` | the record book |
| `matches` | every match |
| `help` | all that you can type |

**To leave,** type `quit`. Every point is saved as it's entered, and the next run opens the latest
match.

## The fine print

### How a point is read
The box passes over words that it doesn't know, so it can misread a line. It takes
`bob watches a winner` for Bob's winner.

In a line with no name, an opening `a` is taken for the initial of a player such as Ann. So
`a lob winner` is Ann's lob.

A rally that ends in a serve or a return can have at most 2 shots. An ace or a double fault has 1.

Some words can turn a line round, so a new point, a `fix` or an `insert` is refused if it has:
- `he`, `she` or `they`, as in `ann lob, he misses` or `ann lob and he's out`. A player who's called
  He still works.
- `cannot` or `can't`, as in `bob cannot reach a winner`.
- `by` anywhere after the name or initial of the player who'd get the point, as in
  `bob is beaten by a winner`, or even `ann wins by a lob`. `winner by bob` and
  `bob misses by inches` are fine.

It's also refused if it has `wins` or `won` just before `the game` or `the set`, unless that point
does win one. The box doesn't catch other ways of saying so: `ann wins the match`,
`ann wins the tiebreak` and `ann wins game` are each one point. For play that nobody saw, type a
gap.

### What counts as a miss
These rules apply to a new point, a `fix` or an `insert`.
- `net`, `long`, `wide` or `out` says that the shot missed only if it ends the line, or comes just
  before punctuation (not a hyphen), or just before a length written like `12 shots`. `out wide`
  counts as one such word.
- `net` must also come straight after the player's name or initial, the name of a shot, `in`,
  `into`, `in the` or `into the`.
- Anywhere else, it's like any word that the box doesn't know. `ann lob out of reach` is refused,
  and `ann lob out of reach, winner` is Ann's point.
- Set phrases such as `long rally`, `at the net`, `inside-out`, `inside out` and `ace out wide`
  aren't misses. `nets` and `netted` are misses wherever they stand.
- If `loses` or `lost` is all that gives the outcome, as in `bob loses to a drop shot`, the other
  player gets a plain point. No shot is counted for anyone, but a rally's length is.

The rule goes by where a word stands, so `ann forehand out wide` is a miss even if you meant a
winner. For that, type `ann forehand winner`.

### The odds
The odds treat every point as a coin toss, whoever is playing or serving. The chances that Ida and
the report quote come from the same odds.

### Correcting an earlier match
To change the last point of an earlier match, use `fix` and not `undo`. Undoing a match point takes
back the result. Any theory that Monty has built on that result is struck out for good, even if you
enter the point again.

### Gaps
A gap is numbered, saved and corrected like a point, and the serve goes on as if every game had been
entered. The commentators add nothing about it but Monty's verdicts.
- It counts as any tiebreak, set or match that it decides, and never as a point. `game` also counts
  as a game, and outside a tiebreak as a hold or a break. The games that `set` adds count only in
  tallies of games and toward the report's headline.
- Streaks of points, rallies and shots start again after any gap, in the rivalry too. After `set`,
  so do streaks of games and service games. A game that ends unseen can't be the longest.
- A tally, or a count of aces or double faults, ends with `as far as we saw` once its match or
  rivalry has had a gap. Tallies of games, tiebreaks, sets and matches never do, and those of
  service games only after `set`. A correction withdraws a figure that now needs those words and
  lacked them.
- A theory about games or service games that's undecided at a `set` stays Untested, and no longer
  holds up new theories. An older archive may have a verdict on such a theory. That stands until
  Monty next reviews the match, which he does on a point, a gap or a correction in it.
- Only points have swings, so the report tells only points. Lowest chances and comebacks go by the
  scores that we know.
- After a correction, each later gap ends whichever game or set is then under way. If that would
  make a later `set`'s score impossible, the correction is refused.

### Renaming
`rename Anne Ann` takes a player's whole name, in any case, and then a name that could start a
match. It changes only the open match, finished or not.
- If another match has the new name, its spelling is used. Otherwise it's as you typed it, with a
  capital first letter, so `rename mcenroe McEnroe` mends just the capitals.
- The player's points and records go with them, and so do Monty's theories. Lines that the report
  quotes from the scorebook stay as you typed them.
- The match now belongs to another rivalry. Ida takes back any figure that this makes false, in
  later matches too, and Monty strikes out a theory that rested on one.
- `undo` still takes back the last point. To take back a name, rename again.

### If the archive changes during a run
The matches are in the folder's `matches.json`. If a line needs saving, and that file isn't what
this copy last read or saved, the box leaves it alone. It doesn't answer the line, says that the
archive has changed, and exits with 1. Start it again to go on from what's there now.

The box looks just before it saves. Copies of the box on one machine take turns, but a change that
anything else makes in the instant between the look and the save can still be overwritten. So it's
safest to quit before you move the folder or copy in a backup.

## What's proved, and what's only tested
A rule that's *proved* holds for every input, provided that the program doesn't panic or run out of
memory. One that's *tested* has held for the examples and random inputs that we tried. To check them
all, run `stet prove --thorough` and then `stet test --thorough --scripts`.

Two jobs are only tested throughout. One is reading what you type, which includes choosing the lines
to refuse. The other is putting scores, figures and theories into words.

### The score
**Proved.** Games, tiebreaks, sets and matches are won by the rules of tennis, and the right player
serves each point, in a tiebreak too. The score follows the entered points in order. If a correction
leaves an ace, a double fault, a serve or a return with the wrong player, it becomes a plain point
with the same winner and length.

`game` gives its winner one game, and whatever that wins. `set` counts only with a score that wins
the set on its last game and takes no game from either player. The serve changes once for each game.

**Only tested.** The score after a gap is one that real points could reach.

### Ida's figures
Ida keeps a *log* of the figures that she has given in a match and hasn't withdrawn.

**Proved.** Each tally, running streak and count of aces or double faults that she logs agrees with
the points and gaps. A rivalry's figure goes on from the pair's earlier results. A gap adds nothing
to a tally of points, and no running streak reaches back past a gap that could have broken it. A
count is logged with `as far as we saw` exactly when that's due. She logs nothing new on a gap.

In the commentary on a point, the figures that she gives are just those that she logs. A figure is
never in the log twice, unless something new hangs on it, such as a break point. She may restate one
to withdraw it, and give it again after that.

**Only tested.** The pair's earlier results are added up correctly. Ended streaks, turning points
and the last meeting are true. The box knows what hangs on a figure. Ida says the most surprising
thing, or indeed anything at all, and her lines reach the screen.

### Records
**Proved.** A feat goes in the record book exactly when it's big enough and beats all before it.

**Only tested.** The feats are measured correctly, around gaps too. The book is carried from match
to match, and the records that Ida quotes are true.

### Corrections
**Proved.** A correction changes only one point or gap. When a match's log is checked again, a
tally, a running streak or a count of aces or double faults stays exactly if it's still right. That
means that it agrees with the points up to where it was given, and has any `as far as we saw` that
it needs. If it was given on a point that now falls after the end of the match, it's judged on all
the points that count.

**Only tested.** The other figures are judged correctly, and every later match is checked. Ida tells
you of each lost record and dropped figure.

### New names
**Proved.** A rename changes at most one name in the open match, and no other match's names or
points. So long as the two names differ, each player has the same sets, games and points as before,
and the same one is serving.

**Only tested.** The right player gets the right name, and each point keeps its shot, length and
scorebook line. Records and theories are carried over, and what's now false is withdrawn.

### Monty's theories
**Proved.** A theory is tried on the next points or gaps that count toward it, and fails exactly
when the trials that remain can't save it. One about games or service games is never tried on the
games that a later `set` adds, or on any after those. When Monty reviews his theories, each gets the
verdict that the points give, with one line for each change.

**Only tested.** He reviews them after every point, gap and correction. He offers a new theory at
the right time, and strikes one out when its evidence goes.

### The report
**Proved.** It tells all the points that were chosen for it, and no others. They include three with
the biggest swings, or every point if there are fewer, and never a gap.

**Only tested.** The odds that give the swings are right, and so are the numbers that it prints. The
right points are added from other games.

### Entering and saving
**Proved.** A refused line changes nothing. A line that changes the matches has no answer until
they've been saved. Only a correction takes away a point, and only from the open match.

No command enters a point that ends in a serve or a return after more than 2 shots, or in an ace or
a double fault after more than 1. That proof leaves out a point that's just like one the match
already has, since an old archive may break the rule.

**Checked as the program runs.** An archive is refused when it's read if its log repeats a figure,
or if it has a `set` with an impossible score.

**Only tested.** The archive reads back as it was saved, a changed archive is left alone, and a save
survives a crash.

### How the tests check
- Every kind of fact is compared with a slow recount of random seasons, with and without gaps. So is
  the record book, with each of a season's matches open.
- Random corrections are held to the same recount, including ones that move a turning point or the
  end of a match. Each lost record has to be named, each figure that's now false has to be quoted or
  counted once, and no other may be withdrawn.
- Random renames are checked in the same way. The match's points and its own figures have to read as
  they did, but for the name.
- Random points in a reopened match have to get the commentary that they would in the latest one.
- Every score that a `set` can end on, from every score in games, is compared with playing the set
  out by points.
- test/season.py plays a season in all twelve formats through the built program, first without gaps
  and then with them. A separate scorer checks every call, every figure of Ida's, the record book,
  Monty's verdicts after each point, and the figures in each report. One player is then renamed in
  each of her matches, and has to keep her points and records.
- Several copies of the program run while the folder is moved and the archive is replaced or removed
  at random. Two copies also save at the same moment.
- Other tests cover the reading of points, the wording, saving through kills and power cuts, and the
  example at the top of this page.
