#!/usr/bin/env python3
"""Plays a season through the built program, and checks what it prints against a separate scorer."""
import os
import random
import re
import subprocess

MATCHES = 12
NAMES = ["Ann", "Bob", "Cy"]
rng = random.Random(1)


def play(server, receiver):
    """Yields each point of a best-of-three match, with the things that it decides."""
    other = {server: receiver, receiver: server}
    sets, games, points = ({server: 0, receiver: 0} for _ in range(3))
    while max(sets.values()) < 2:
        is_tiebreak = min(games.values()) == 6
        serving = other[server] if is_tiebreak and (sum(points.values()) + 1) // 2 % 2 else server
        winner = serving if rng.random() < 0.55 else other[serving]
        loser = other[winner]
        line = rng.choice([
            "ace" if winner == serving else "df",
            f"{winner} forehand winner",
            f"{loser} backhand long",
            f"{loser} volley into the net",
            f"{winner} wins, {rng.randint(2, 30)} shots",
        ] + [winner] * 4)

        decided = ["points"]
        points[winner] += 1
        if points[winner] >= (7 if is_tiebreak else 4) and points[winner] - points[loser] >= 2:
            decided.append("games")
            games[winner] += 1
            points, server = dict.fromkeys(points, 0), other[server]
            if games[winner] == 7 or (games[winner] == 6 and games[loser] < 5):
                decided.append("sets")
                sets[winner] += 1
                games = dict.fromkeys(games, 0)
                if sets[winner] == 2:
                    decided.append("matches")
        yield dict(line=line, winner=winner, serving=serving, decided=decided)


def run(lines):
    typed = "".join(f"{line}\n" for line in lines)
    done = subprocess.run([os.environ["PROGRAM"]], input=typed, capture_output=True, text=True)
    assert (done.returncode, done.stderr) == (0, ""), done.stderr
    return done.stdout.splitlines()


def check_figure(text, today, rivalry):
    """Checks a sentence of Ida's, and returns whether it's of a kind that this script knows."""
    points = rivalry + today if "in this rivalry" in text else today
    kinds = r"(points|games|sets|matches)(?: in this \w+)?\.$"
    if found := re.search(r"(\w+) has won the last (\d+) " + kinds, text):
        name, length, kind = found.groups()
        wins = "".join("01"[p["winner"] == name] for p in points if kind in p["decided"])
        assert wins.endswith("0" + "1" * int(length)), text
    elif found := re.search(r"(\w+) has won (\d+) of (\d+) " + kinds, text):
        name, won, total, kind = found.groups()
        winners = [p["winner"] for p in points if kind in p["decided"]]
        assert (winners.count(name), len(winners)) == (int(won), int(total)), text
    elif found := re.search(r"That's (\d+) (ace|double fault)s for (\w+)", text):
        count, kind, name = found.groups()
        line = "ace" if kind == "ace" else "df"
        assert sum(p["line"] == line and p["serving"] == name for p in today) == int(count), text
    return found is not None


def check_call(text, point):
    calls = {"games": "Game", "sets": "Game and set", "matches": "Game, set and match"}
    call = calls.get(point["decided"][-1])
    assert f"[{call} {point['winner']}" in text if call else "[Game" not in text, text


rivalries, figures_checked = {}, 0
for _ in range(MATCHES):
    pair = rng.sample(NAMES, 2)
    points = list(play(*pair))
    rivalry = rivalries.setdefault(frozenset(pair), [])
    today, heard = [], set()

    # Each match is a new run, so the history has to come from the archive.
    for text in run([" v ".join(pair)] + [p["line"] for p in points]):
        assert not text.startswith("?"), text
        if re.match(r"\d+\. .*\]$", text):
            today.append(points[len(today)])
            check_call(text, today[-1])
        elif text.startswith("  IDA: "):
            assert text not in heard, f"repeated: {text}"
            heard.add(text)
            figures_checked += check_figure(text, today, rivalry)
    assert len(today) == len(points)
    rivalry += points

assert figures_checked > 100, figures_checked

# A correction to the season's first point reaches every later record for a rally.
first_winner = next(iter(rivalries.values()))[0]["winner"]
said = "\n".join(run(["open 1", f"fix 1 {first_winner} 31 shots"]))
assert "Record withdrawn, for the longest rally: 30 shots" in said, said
assert f"the longest rally stands at 31 shots, won by {first_winner}" in said, said
