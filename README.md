# The Backyard Commentary Box

Type how each point of a friendly tennis match went. The program keeps score, and two commentators
talk about it. Ida searches this match and earlier ones for the most surprising true thing to say.
Monty commits to theories about character, and eats his words when they fail. When the match ends,
they write it up for the Backyard Gazette.

    stet build
    tmp/main            # keeps the matches in ./tennis
    tmp/main club       # or in a folder that you name

The lines after `>` are typed:

    > Ann v Bob, one set
    Match 1: Ann v Bob, one set. Ann to serve.
      MONTY: Ann is a born winner. I watched Ann open the tube of balls, and there was no doubt in it.
      MONTY: Write this down: Ann will win this match.
    > ace
    1. Ann served an ace. [15-love, Ann serving.]
      MONTY: A serve like that is how Ann avoids talking about feelings.
    > bob backhand into the net
    2. Bob put a backhand into the net. [30-love, Ann serving.]
    > bob lob winner, 14 shots
    3. Bob won it with a lob (14 shots). [30-15, Ann serving.]
      IDA: A record for the longest rally: 14 shots, won by Bob.
    > fix 3 bob lob winner, 4 shots
    Point 3 is now: Bob won it with a lob (4 shots). [0-all in the set: 30-15, Ann serving.]
      IDA: Record withdrawn, for the longest rally: 14 shots, won by Bob against Ann in match 1.
      IDA: That leaves no record for the longest rally.

## What to type
- **A match:** `Ann v Bob`. The first name serves. It's best of three sets, with a tiebreak at 6-all,
  unless you add `one set`, `best of 5`, `short sets` (to 4 games) or `no-ad`.
- **A point:** name whoever hit the last shot, and say how it went, as in `ann forehand winner` or
  `bob volley long`. `ann` or just `a` gives Ann the point. `ace` and `df` are the server's. Add
  `12 shots` for a rally's length. The more you say, the more there is to talk about.
- **A correction:** `undo`, `fix 12 bob winner`, `insert 12 ace` or `delete 12`. `points` shows the
  numbers. `open 2` goes back to match 2, to correct it or finish it.
- **A question:** `score`, `odds`, `report`, `theories`, `records`, `matches` or `help`.
- `quit` leaves. Every point is saved as it's entered, and the next run carries on from there.

A line that's refused is answered with `?`, and changes nothing.

In a line with no name, an opening `a` is taken for the initial of a player such as Ann. So
`a lob winner` is Ann's lob.

### What counts as a miss
In a new point, a `fix` or an `insert`:
- `net`, `long`, `wide` or `out` says that the shot missed only if it ends the line, or comes just
  before punctuation (not a hyphen), or just before a length written like `12 shots`. `out wide`
  counts as one such word.
- `net` must also come straight after the player's name or initial, the name of a shot, `in`,
  `into`, `in the` or `into the`.
- Anywhere else, it's like any word that the box doesn't know. `ann lob out of reach` is refused,
  and `ann lob out of reach, winner` is Ann's point.
- Set phrases such as `long rally`, `at the net` and `ace out wide` aren't misses. `nets` and
  `netted` are misses wherever they stand.
- If `loses` or `lost` is all that gives the outcome, as in `bob loses to a drop shot`, the other
  player gets a plain point. No shot is counted for anyone, but a rally's length is.

The rule goes by where a word stands, so `ann forehand out wide` is a miss even if you meant a
winner. For that, type `ann forehand winner`.

## What's proved, and what's tested
Proved for every input:
- Games, tiebreaks, sets and matches are won by the rules of tennis, and the score follows the
  entered points in order. Who serves within a tiebreak, and the words of the call, are only tested.
- A tally or a streak is exactly that of the results that it was given. Which points count toward
  which statistic is only tested.
- A feat goes in the record book exactly when it's big enough and beats all before it. Measuring
  the feats is only tested.
- Ida's log of a match never has the same figure twice, unless something new hangs on it, and she
  picks the highest-rated candidate that isn't a repeat. Finding and rating the candidates, and that
  she logs each figure that she gives, are only tested.
- After a correction, each logged figure is either among those confirmed as true, or is withdrawn.
  Confirming them, and doing so in every later match, is only tested.
- A theory fails exactly when its remaining trials can't save it. Finding its trials is only tested.
- No point that's left out of the report has a bigger swing than its top three. The odds that give
  the swings are only tested.
- A refused line changes nothing that the box holds. Which lines are refused, including by the rule
  for a miss, and that a refused point isn't saved, are only tested.

Tested: every kind of fact against a slow recount of random seasons, random corrections, a season's
printed calls and commonest figures against a separate scorer, the reading of points, the wording,
and saving through kills, power cuts and a second copy of the program.
