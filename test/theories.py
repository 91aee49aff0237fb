"""Holds Monty to his predictions, as he worded them."""
import re

from figures import outcomes

PREDICTION = re.compile(r": (\w+) will (\w+) (?:this match|at least 2 of the next 3 (.+))\.$")
PRECEDENT = re.compile(r"I (proved as much|ate these words) in match (\d+)")
VERDICT = re.compile(r'I said "(.+?)", and I was wrong\.|What did I tell you\? (.+?)\.')


class Theories:
    def __init__(self):
        self.verdicts = []  # For each match, each thesis and what Monty has said of it.
        self.predictions, self.previous_line = {}, ""

    def start(self):
        self.verdicts.append({})
        self.predictions = {}

    def hear(self, text, point_count):
        verdicts = self.verdicts[-1]
        if found := PREDICTION.search(text):
            name, verb, things = found.groups()
            thesis = self.previous_line.partition(". ")[0]
            assert thesis not in verdicts, text
            verdicts[thesis] = "untested"
            self.predictions[thesis] = (name, verb, things or "matches", point_count)
            if past := PRECEDENT.search(self.previous_line):
                claimed = "held" if past[1] == "proved as much" else "failed"
                assert self.verdicts[int(past[2]) - 1][thesis] == claimed, self.previous_line
        elif found := VERDICT.match(text):
            thesis = found[1] or found[2]
            assert verdicts[thesis] == "untested", text
            verdicts[thesis] = "failed" if found[1] else "held"
        self.previous_line = text

    def check(self, points):
        """Checks that he has owned up to just the verdicts that these points give."""
        for thesis, (name, verb, things, start) in self.predictions.items():
            needed = 1 if things == "matches" else 2
            end = len(points)
            if things in ("games", "service games"):
                end = next((at for at in range(start, end) if points[at].gap == "set"), end)
            trials = outcomes(name, verb, things, points[:end], start)[:3]
            right, wrong = trials.count(True), trials.count(False)
            due = "held" if right >= needed else "failed" if wrong >= needed else "untested"
            assert self.verdicts[-1][thesis] == due, (thesis, trials)

    def count(self, verdict):
        return sum(list(verdicts.values()).count(verdict) for verdicts in self.verdicts)
