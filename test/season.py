#!/usr/bin/env python3
"""Plays a season through the built program, and checks what it prints against a separate scorer."""
import os
import random
import re
import subprocess
from collections import Counter

from figures import Season
from gazette import check_report
from tennis import Format, Score, call, play_match
from theories import Theories

NAMES = ["Ann", "Bob", "Cy"]
FORMATS = [Format("", 2, 6, True)] * 12 + [
    Format(f"{length} {size} {scoring}", sets, games, not scoring)
    for length, sets in [("one set", 1), ("best of 3", 2), ("best of 5", 3)]
    for size, games in [("", 6), ("short sets", 4)]
    for scoring in ["", "no-ad"]
]
rng = random.Random(1)
rng.shuffle(FORMATS)

# Each match's format and its share of gaps. The first half of the season has none.
MATCHES = [(format, 0) for format in FORMATS] + list(zip(FORMATS, [0.02, 0, 0.05, 0.2] * 6))


def run(lines):
    typed = "".join(f"{line}\n" for line in lines)
    done = subprocess.run([os.environ["PROGRAM"]], input=typed, capture_output=True, text=True)
    assert (done.returncode, done.stderr) == (0, ""), done.stderr
    return done.stdout.splitlines()


def without_lead_in(text, score):
    """Checks what Ida says is at stake, and returns the rest of her line."""
    prizes = [score.play(name)[1] for name in score.players]
    stakes = {
        "Going into the tiebreak: ": score.is_tiebreak and not score.points,
        "With a break point coming: ": score.big_point(score.other(score.server)) == "break point",
        "With the set on the line: ": "set" in prizes,
        "With the match on the line: ": "match" in prizes,
        "The evidence, such as it is: ": True,
    }
    for lead_in, is_true in stakes.items():
        if text.startswith(lead_in):
            assert is_true, text
            return text.removeprefix(lead_in)
    return text


season, theories, checked, caveats = Season(), Theories(), Counter(), 0
for format, gap_share in MATCHES:
    pair = rng.sample(NAMES, 2)
    score = Score.opening(format, *pair)
    points = play_match(rng, score, gap_share)
    season.start(pair)
    theories.start()
    today, heard = season.matches[-1], set()

    # Each match is a new run, so the history has to come from the archive.
    said = run([f"{pair[0]} v {pair[1]} {format.words}"] + [point.line for point in points])
    blank = said.index("")
    for text in said[:blank]:
        assert not text.startswith("?"), text
        if re.match(r"\d+\. .*\]$", text):
            theories.check(today)
            point = points[len(today)]
            season.add(point)
            score = point.after
            assert text == f"{len(today)}. {point.story}. [{call(point)}]", text
        elif text.startswith("  IDA: "):
            assert not (today and today[-1].gap), f"said of a gap: {text}"
            figure = text.replace(", as far as we saw", "")
            assert figure not in heard, f"repeated: {text}"
            heard.add(figure)
            caveats += figure != text
            checked[season.check(without_lead_in(text.removeprefix("  IDA: "), score))] += 1
        elif text.startswith("  MONTY: "):
            is_verdict = text.startswith(("  MONTY: I said", "  MONTY: What did I tell you?"))
            assert is_verdict or not (today and today[-1].gap), f"said of a gap: {text}"
            theories.hear(text.removeprefix("  MONTY: "), len(today))
    assert today == points
    theories.check(today)
    check_report(said[blank + 1:], season, theories.verdicts[-1])

    book = [
        f"The record for {title}: {marks[-1]['text']}."
        for title, marks in season.book.items()
        if marks
    ]
    assert run(["records"])[2:] == book, book

# The season has to reach every kind of figure: 17 that are tallied, 6 records and 6 others.
del checked[None]
assert len(checked) == 29 and checked.total() > 100, checked
assert caveats > 20, caveats

right, eaten, untested = (theories.count(verdict) for verdict in ("held", "failed", "untested"))
assert min(right, eaten, untested) >= 10, theories.verdicts
career = f"Monty's career: {right} right, {eaten} eaten, {untested} untested."
assert run(["theories"])[-1] == career, career

# A correction to the season's first point reaches every later record for a rally.
first_winner = season.matches[0][0].winner
said = "\n".join(run(["open 1", f"fix 1 {first_winner} 31 shots"]))
assert "Record withdrawn, for the longest rally: 30 shots" in said, said
assert f"the longest rally stands at 31 shots, won by {first_winner}" in said, said

# Ann becomes Zoe, one match at a time. Her points and records go with her.
hers = [number for number, pair in enumerate(season.players, 1) if "Ann" in pair]
questions = [line for number in hers for line in (f"open {number}", "points")] + ["records"]
before = [text for text in run(questions) if not text.startswith("Match ")]
said = run([line for number in hers for line in (f"open {number}", "rename ann zoe")])
assert sum(text.startswith("Ann is now Zoe in match ") for text in said) == len(hers), said
assert not any("record" in text for text in said), said
after = [text for text in run(questions) if not text.startswith("Match ")]
assert after[1:] == [text.replace("Ann", "Zoe") for text in before[1:]]
