"""A separate scorer for season.py, written from the rules of tennis and README.md."""
from collections import Counter, namedtuple

Format = namedtuple("Format", "words sets games has_advantage")

# `prize` is "point", "game", "set" or "match". `shot` and `hitter` are those of the last shot.
# `gap` is "game" or "set" for play that nobody saw, and "" for a point.
Point = namedtuple(
    "Point", "line story winner loser before after prize hitter shot shots gap", defaults=[""]
)


class Score(namedtuple("Score", "format players opener sets games points finished_sets")):
    """`opener` serves this game's first point. A finished set is its games and its tiebreak."""

    @classmethod
    def opening(cls, format, server, receiver):
        return cls(format, sorted([server, receiver]), server, Counter(), Counter(), Counter(), [])

    def other(self, name):
        return self.players[1 - self.players.index(name)]

    @property
    def is_tiebreak(self):
        return all(self.games[name] == self.format.games for name in self.players)

    @property
    def is_deuce(self):
        first, second = (self.points[name] for name in self.players)
        return not self.is_tiebreak and first == second >= 3

    @property
    def server(self):
        has_changed = self.is_tiebreak and (sum(self.points.values()) + 1) // 2 % 2
        return self.other(self.opener) if has_changed else self.opener

    @property
    def winner(self):
        return next((name for name in self.players if self.sets[name] == self.format.sets), None)

    def play(self, winner):
        """Returns the next score, and the largest thing that the point won."""
        loser, one = self.other(winner), Counter([winner])
        points, games = self.points + one, self.games + one
        margin = 2 if self.is_tiebreak or self.format.has_advantage else 1
        if points[winner] < max(7 if self.is_tiebreak else 4, points[loser] + margin):
            return self._replace(points=points), "point"

        score = self._replace(points=Counter(), games=games, opener=self.other(self.opener))
        if not self.is_tiebreak and games[winner] < max(self.format.games, games[loser] + 2):
            return score, "game"

        finished = self.finished_sets + [(games, points if self.is_tiebreak else None)]
        score = score._replace(games=Counter(), sets=self.sets + one, finished_sets=finished)
        return score, "match" if score.winner else "set"

    def big_point(self, name):
        prize = self.play(name)[1]
        if prize in ("set", "match"):
            return f"{prize} point"
        return "break point" if prize == "game" and name != self.server else None

    def pair_text(self, counts, name):
        return f"{counts[name]}-{counts[self.other(name)]}"

    def lead_text(self, counts):
        leader = max(self.players, key=lambda name: counts[name])
        if counts[leader] == counts[self.other(leader)]:
            return f"{counts[leader]}-all"
        return f"{self.pair_text(counts, leader)} to {leader}"

    def points_text(self):
        if self.is_tiebreak:
            return self.lead_text(self.points)
        if self.is_deuce:
            return "deuce"
        if max(self.points.values(), default=0) > 3:
            return f"advantage {self.points.most_common()[0][0]}"
        served, received = (
            ["love", "15", "30", "40"][self.points[name]]
            for name in (self.server, self.other(self.server))
        )
        return f"{served}-{'all' if served == received else received}"

    def games_text(self):
        ordinal = ["first", "second", "third", "fourth", "fifth"][len(self.finished_sets)]
        name = "set" if self.format.sets == 1 else f"{ordinal} set"
        return f"{self.lead_text(self.games)} in the {name}"

    def sets_text(self, name):
        return ", ".join(
            self.pair_text(games, name) + (f" ({self.pair_text(points, name)})" if points else "")
            for games, points in self.finished_sets
        )


def call(point):
    """What the umpire says after a point."""
    score, winner = point.after, point.winner
    if point.prize == "match":
        return f"Game, set and match {winner}: {score.sets_text(winner)}."
    if point.prize == "set":
        return f"Game and set {winner}: {score.sets_text(winner)}. {score.server} to serve."
    if point.prize == "game":
        tiebreak = "Tiebreak, " if score.is_tiebreak else ""
        return f"Game {winner}. {score.games_text()}. {tiebreak}{score.server} to serve."
    chances = [f"{score.big_point(name)} {name}" for name in score.players if score.big_point(name)]
    return ", ".join([score.points_text(), f"{score.server} serving"] + chances) + "."


def play_gap(rng, before, gap):
    """Plays out a game or a set by real points, and reports only how it ended."""
    score, prize = before, "point"
    while prize == "point" or (gap == "set" and prize == "game"):
        winner = rng.choice(score.players)
        score, prize = score.play(winner)
    result = ""
    if prize != "game":
        games = score.finished_sets[-1][0]
        score = score._replace(finished_sets=before.finished_sets + [(games, None)])
        result = f" {score.pair_text(games, winner)}" * (gap == "set")
    line, story = f"{gap} {winner}{result}", f"{winner} won the {gap}{result}, unseen"
    return Point(line, story, winner, score.other(winner), before, score, prize, None, "", 0, gap)


def play_match(rng, score, gap_share):
    """Returns the points and gaps of a random match."""
    points = []
    serve = rng.choice([0.55, 0.55, 0.75])  # Strong servers reach tiebreaks.
    while not score.winner:
        if gap_share and rng.random() < gap_share:
            points.append(play_gap(rng, score, rng.choice(["game"] * 5 + ["set"])))
            score = points[-1].after
            continue
        winner = score.server if rng.random() < serve else score.other(score.server)
        loser = score.other(winner)
        shot = rng.choice(["forehand", "backhand", "volley", "backhand smash", "drop shot"])
        length = rng.randint(2, 30)
        line, story, hitter, shot, shots = rng.choice([
            ("ace", f"{winner} served an ace", winner, "ace", 0)
            if winner == score.server
            else ("df", f"{loser} double-faulted", loser, "double fault", 0),
            (f"{winner} {shot} winner", f"{winner} won it with a {shot}", winner, shot, 0),
            (f"{loser} {shot} long", f"{loser} put a {shot} long", loser, shot, 0),
            (f"{loser} {shot} into the net", f"{loser} put a {shot} into the net", loser, shot, 0),
            (f"{winner} wins, {length} shots", f"{winner} won the point ({length} shots)",
             winner, "", length),
        ] + [(winner, f"{winner} won the point", winner, "", 0)] * 3)

        after, prize = score.play(winner)
        points.append(Point(line, story, winner, loser, score, after, prize, hitter, shot, shots))
        score = after
    return points
