#!/usr/bin/env python3
"""Plays a season through the built program, and checks what it prints against a separate scorer."""
import os
import random
import re
import subprocess

from tennis import Format, Score, call, play_match

NAMES = ["Ann", "Bob", "Cy"]
FORMATS = [Format("", 2, 6, True)] * 12 + [
    Format(f"{length} {size} {scoring}", sets, games, not scoring)
    for length, sets in [("one set", 1), ("best of 3", 2), ("best of 5", 3)]
    for size, games in [("", 6), ("short sets", 4)]
    for scoring in ["", "no-ad"]
]
rng = random.Random(1)
rng.shuffle(FORMATS)


def run(lines):
    typed = "".join(f"{line}\n" for line in lines)
    done = subprocess.run([os.environ["PROGRAM"]], input=typed, capture_output=True, text=True)
    assert (done.returncode, done.stderr) == (0, ""), done.stderr
    return done.stdout.splitlines()


def check_figure(text, today, rivalry):
    """Checks a sentence of Ida's, and returns whether it's of a kind that this script knows."""
    points = rivalry + today if "in this rivalry" in text else today
    prizes = ["points", "games", "sets", "matches"]
    rank = ["point", "game", "set", "match"].index
    kinds = r"(points|games|sets|matches)(?: in this \w+)?\.$"
    if found := re.search(r"(\w+) has won the last (\d+) " + kinds, text):
        name, length, kind = found.groups()
        wins = "".join("01"[p.winner == name] for p in points if rank(p.prize) >= prizes.index(kind))
        assert wins.endswith("0" + "1" * int(length)), text
    elif found := re.search(r"(\w+) has won (\d+) of (\d+) " + kinds, text):
        name, won, total, kind = found.groups()
        winners = [p.winner for p in points if rank(p.prize) >= prizes.index(kind)]
        assert (winners.count(name), len(winners)) == (int(won), int(total)), text
    elif found := re.search(r"That's (\d+) (ace|double fault)s for (\w+)", text):
        count, kind, name = found.groups()
        assert sum(p.shot == kind and p.hitter == name for p in today) == int(count), text
    return found is not None


rivalries, figures_checked = {}, 0
for format in FORMATS:
    pair = rng.sample(NAMES, 2)
    points = play_match(rng, Score.opening(format, *pair))
    rivalry = rivalries.setdefault(frozenset(pair), [])
    today, heard = [], set()

    # Each match is a new run, so the history has to come from the archive.
    for text in run([f"{pair[0]} v {pair[1]} {format.words}"] + [p.line for p in points]):
        assert not text.startswith("?"), text
        if re.match(r"\d+\. .*\]$", text):
            today.append(points[len(today)])
            assert text == f"{len(today)}. {today[-1].story}. [{call(today[-1])}]", text
        elif text.startswith("  IDA: "):
            assert text not in heard, f"repeated: {text}"
            heard.add(text)
            figures_checked += check_figure(text, today, rivalry)
    assert len(today) == len(points)
    rivalry += points

assert figures_checked > 100, figures_checked

# A correction to the season's first point reaches every later record for a rally.
first_winner = next(iter(rivalries.values()))[0].winner
said = "\n".join(run(["open 1", f"fix 1 {first_winner} 31 shots"]))
assert "Record withdrawn, for the longest rally: 30 shots" in said, said
assert f"the longest rally stands at 31 shots, won by {first_winner}" in said, said
