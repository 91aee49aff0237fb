"""Checks a quoted figure by reading its words, and counting the points again."""
import functools
import itertools
import re
from fractions import Fraction

HALF = Fraction(1, 2)
TALLY_OR_STREAK = re.compile(
    r"(?:That ends a streak: )?(\w+) ha[sd] (\w+)"
    r" (the last \d+|\d+ straight|\d+ of \d+|both|all \d+)"
    r" (.+?)( in this match| in this rivalry)?(, as far as we saw)?\."
)
COUNT = re.compile(r"That's (\d+) (ace|double fault)s? for (\w+)(, as far as we saw)?\.")


@functools.cache
def race(won, lost, target, margin):
    """The chance of winning a race by coin tosses."""
    if max(won, lost) >= target and abs(won - lost) >= margin:
        return int(won > lost)
    if won == lost:
        return HALF
    return HALF * (race(won + 1, lost, target, margin) + race(won, lost + 1, target, margin))


def chance(score, name):
    """The chance of winning the match. A set's tiebreak is as even as any other level score."""
    if score.winner:
        return int(score.winner == name)
    format = score.format
    sets, games, points = (
        (counts[name], counts[score.other(name)])
        for counts in (score.sets, score.games, score.points)
    )

    def then(share, counts, target, margin):
        won, lost = counts
        if_won, if_lost = race(won + 1, lost, target, margin), race(won, lost + 1, target, margin)
        return share * if_won + (1 - share) * if_lost

    if score.is_tiebreak:
        of_set = race(*points, 7, 2)
    else:
        of_set = then(race(*points, 4, 2 if format.has_advantage else 1), games, format.games, 2)
    return then(of_set, sets, format.sets, 1)


def swing(point):
    return chance(point.after, point.winner) - chance(point.before, point.winner)


def percent(share):
    whole = round(100 * share)
    if 0 < share < 1 and whole in (0, 100):
        return "over 99%" if whole else "under 1%"
    return f"{whole}%"


def rise(point):
    before, after = (percent(chance(score, point.winner)) for score in (point.before, point.after))
    return f"from {before} to {after}"


def seen(points):
    return [point for point in points if not point.gap]


def breaks(things, point):
    """Whether it's a gap after which a streak of these things starts again."""
    if things in ("games", "service games"):
        return point.gap == "set"
    return bool(point.gap) and things not in ("tiebreaks", "sets", "matches")


def since_break(things, points):
    return points[len(points) - trailing([not breaks(things, point) for point in points]):]


def is_one_of(things, name, verb, point, previous):
    """Whether a point is one of the things in "Ann has saved 3 of 4 break points"."""
    if breaks(things, point):
        return False
    if point.gap == "set" and things == "tiebreaks":
        return min(point.after.finished_sets[-1][0][name] for name in point.after.players) == (
            point.after.format.games
        )
    score, is_game = point.before, point.prize != "point"
    holder = name if verb in ("convert", "converted") else score.other(name)
    shot = point.shot if point.hitter == name else ""
    return {
        "points": lambda: True,
        "games": lambda: is_game,
        "tiebreaks": lambda: is_game and score.is_tiebreak,
        "sets": lambda: point.prize in ("set", "match"),
        "matches": lambda: point.prize == "match",
        "rallies of 9 shots or more": lambda: point.shots >= 9,
        "points at deuce": lambda: score.is_deuce,
        "points on serve": lambda: score.server == name,
        f"points on {score.other(name)}'s serve": lambda: score.server != name,
        "service games": lambda: is_game and score.server == name and not score.is_tiebreak,
        "break points": lambda: (
            score.server != holder and not score.is_tiebreak and score.play(holder)[1] != "point"
        ),
        "set points": lambda: score.play(holder)[1] in ("set", "match"),
        "points following their own errors": lambda: (
            previous and previous.hitter == previous.loser == name
        ),
        "point-ending forehands": lambda: "forehand" in shot,
        "point-ending backhands": lambda: "backhand" in shot,
        "point-ending volleys and smashes": lambda: "volley" in shot or "smash" in shot,
        "point-ending drop shots": lambda: "drop shot" in shot,
    }[things]()


def outcomes(name, verb, things, points, start=0):
    """For each of these things from the start on, whether the player did as the verb says."""
    is_loss = verb in ("lose", "lost", "miss", "missed")
    return [
        (point.winner == name) != is_loss
        for previous, point in list(zip([None] + points, points))[start:]
        if is_one_of(things, name, verb, point, previous)
    ]


def unseen_games(name, points):
    """For each game that a set added, whether the player won it."""
    return [
        winner == name
        for point in points
        if point.gap == "set"
        for winner in (point.after.finished_sets[-1][0] - point.before.games).elements()
    ]


def trailing(flags):
    return len(list(itertools.takewhile(bool, reversed(flags))))


# Each record's title, the least that counts, and how its feat is worded.
RECORDS = {
    "the longest rally": (8, "{} shots, won by {}"),
    "the most points in a row": (6, "{}, by {}"),
    "the most games in a row": (4, "{}, by {}"),
    "the longest game": (12, "{} points, won by {}"),
    "the most aces in a match": (3, "{}, by {}"),
    "the most double faults in a match": (3, "{}, by {}"),
}


def feats(points):
    """Yields what the last point achieved: a title, a value, whose it is, and where it began."""
    last, count = points[-1], len(points)
    yield "the longest rally", last.shots, last.winner, count
    run = trailing([point.winner == last.winner for point in since_break("points", points)])
    yield "the most points in a row", run, last.winner, count - run
    if last.shot in ("ace", "double fault"):
        total = sum((point.shot, point.hitter) == (last.shot, last.hitter) for point in points)
        yield f"the most {last.shot}s in a match", total, last.hitter, 0
    if last.prize != "point":
        run = trailing(outcomes(last.winner, "won", "games", since_break("games", points)))
        games = sum(point.prize != "point" for point in points)
        yield "the most games in a row", run, last.winner, games - run
        if not last.before.is_tiebreak and not last.gap:
            length = 1 + trailing([point.prize == "point" for point in points[:-1]])
            yield "the longest game", length, last.winner, count


class Season:
    """The points that have been played so far. The last match is the current one."""

    def __init__(self):
        self.matches, self.players = [], []
        self.book = {title: [] for title in RECORDS}  # Each feat that set a record, at its best.

    def start(self, players):
        self.matches.append([])
        self.players.append(sorted(players))

    def add(self, point):
        self.matches[-1].append(point)
        number = len(self.matches)
        for title, value, holder, began in feats(self.matches[-1]):
            marks, (least, wording) = self.book[title], RECORDS[title]
            if value < least or (marks and value <= marks[-1]["value"]):
                continue
            key = (number, holder, began)
            if marks and marks[-1]["key"] == key:
                marks.pop()
            feat = wording.format(value, holder)
            text = f"{feat} against {point.before.other(holder)} in match {number}"
            marks.append(dict(key=key, value=value, number=number, feat=feat, text=text))

    def meetings(self):
        """This pair's matches, by their numbers."""
        numbered = enumerate(zip(self.players, self.matches), 1)
        return {number: points for number, (pair, points) in numbered if pair == self.players[-1]}

    def check(self, text):
        """Checks a sentence of Ida's. Returns its kind of figure, or None if it has none."""
        today = self.matches[-1]
        if found := TALLY_OR_STREAK.fullmatch(text):
            name, verb, amount, things, span, caveat = found.groups()
            matches = self.meetings().values() if span == " in this rivalry" else [today]
            did = [flag for points in matches for flag in outcomes(name, verb, things, points)]
            streak = []
            for points in matches:
                recent = since_break(things, points)
                streak = streak * (recent == points) + outcomes(name, verb, things, recent)
            if things == "games":
                did += [flag for points in matches for flag in unseen_games(name, points)]
            is_tally = "straight" not in amount and "the last" not in amount
            has_gap = any(breaks(things, point) for points in matches for point in points)
            assert bool(caveat) == (is_tally and has_gap and things != "games"), text
            if text.startswith("That ends"):
                assert outcomes(name, verb, things, today, len(today) - 1) == [False], text
                assert amount == f"{trailing(streak[:-1])} straight", text
            elif amount.startswith("the last"):
                assert amount == f"the last {trailing(streak)}", text
            elif all(did):
                assert amount == ("both" if len(did) == 2 else f"all {len(did)}"), text
            else:
                assert amount == f"{sum(did)} of {len(did)}", text
            return re.sub(r"\w+'s", "the other's", things)
        if found := COUNT.fullmatch(text):
            count, shot, name, caveat = found.groups()
            assert bool(caveat) == any(point.gap for point in today), text
            hitters = [point.hitter for point in today if point.shot == shot]
            assert hitters.count(name) == int(count), text
            return shot
        if found := re.match(r"A record for (.+?): ", text):
            *earlier, best = self.book[found[1]]
            old_mark = f" The old mark was {earlier[-1]['text']}." if earlier else ""
            assert text == f"{found[0]}{best['feat']}.{old_mark}", text
            assert best["number"] == len(self.matches), text
            return found[1]
        if "the last one they finished" in text:
            number, points = list(self.meetings().items())[-2]
            winner, sets = points[-1].winner, points[-1].after.sets_text(points[-1].winner)
            expected = f"{winner} won the last one they finished, {sets}, in match {number}."
            assert text == expected, text
            return "last meeting"
        return self.check_turn(text)

    def check_turn(self, text):
        today = self.matches[-1]
        if "the biggest swing" in text:
            *earlier, last = today
            assert text.startswith(f"That point took {last.winner}'s chances {rise(last)},"), text
            assert all(swing(point) < swing(last) for point in seen(earlier)), text
            return "swing"
        if found := re.fullmatch(r"(\w+) is now the favorite, after being down to (.+)\.", text):
            chances = [chance(point.after, found[1]) for point in today]
            assert chances[-2] <= HALF < chances[-1] and found[2] == percent(min(chances)), text
            return "favorite"
        if found := re.fullmatch(r"(\w+) has come from (\S+) down to (\S+)\.", text):
            now = today[-1].after
            this_set = [point.after for point in today if point.after.sets == now.sets]
            assert found[2] in [score.pair_text(score.games, found[1]) for score in this_set], text
            assert found[3] == now.lead_text(now.games) and today[-1].winner == found[1], text
            return "comeback"
        assert not re.search(r"\d|\bboth\b", text), f"a figure that this script can't read: {text}"
        return None
