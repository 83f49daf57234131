#!/usr/bin/env python3
# Plays the built program, $PROGRAM, from the quarrel that it prints. The olives go where the hints
# say, and a search written from the spec's words decides whom to name.
import re
import sys

from model import after_olive, rings, strangers
from player import one_line, read_notes, start, suggested_eater

SEEDS = range(int(sys.argv[1]) if len(sys.argv) > 1 else 100)
FOOD = r"\b(?:figs|fish|eggs|honey|cheese|onions)\b"


class Morning:
    """A game in which each answer is read before the next line is typed."""

    def __init__(self, seed):
        self.process = start(f"--seed {seed}")
        self.opening = self.listen()

    def listen(self):
        text = ""
        for line in self.process.stdout:
            if line.endswith(("What now?\n", "will you name?\n")):
                break
            text += line
        return text

    def say(self, line):
        print(line, file=self.process.stdin, flush=True)
        return self.listen()


def read_quarrel(text):
    """Returns what each snake eats, and what it says it tastes."""
    dishes, tastes = {}, {}
    for snake, manner, speech in re.findall(r'^  (\w+), (.*): "(.*)"$', text.replace("\n    ", " "), re.M):
        [dishes[snake]] = re.findall(FOOD, manner)
        foods = list(dict.fromkeys(re.findall(FOOD, speech)))
        speaks_of_both_sides = re.search(r"\b(both|side|left)\b", speech, re.I)
        tastes[snake] = foods * 2 if len(foods) == 1 and speaks_of_both_sides else foods
    return dishes, tastes


def solve(seed):
    morning = Morning(seed)
    dishes, tastes = read_quarrel(morning.opening)
    assert len(dishes) == 12
    assert read_notes(morning.say("notes")) == (dishes, tastes), "the notes should match the quarrel"
    assert morning.say("look").strip() in morning.opening, "a second look should show the same"
    possible = list(rings(dishes, tastes))
    assert len(strangers(possible, dishes)) == 6, "breakfast should leave something for the olives to do"

    olives = 0
    for _ in range(20):
        hint = one_line(morning.say("hint"))
        if "That leaves only" in hint:
            break
        if eater := suggested_eater(hint):
            olives += 1
            objectors = set(re.findall(r'^  (\w+): "', morning.say(f"olive {eater}"), re.M))
            possible = after_olive(possible, eater, objectors)

    assert olives <= 3 and len(strangers(possible, dishes)) == 1, "three olives should leave one answer"
    ending = morning.say(f"name {strangers(possible, dishes).pop()}")
    assert morning.process.wait() == 0
    assert "you are right" in ending and "enough to be sure" in one_line(ending)

    top, bottom = (re.findall(r"\w+", line) for line in ending.splitlines() if "---" in line)
    drawn = top + bottom[::-1]
    at = drawn.index(min(drawn))
    assert drawn[at:] + drawn[:at] in possible, "the ring that's drawn should fit all that was said"


for seed in SEEDS:
    try:
        solve(seed)
    except AssertionError:
        print(f"seed {seed} failed")
        raise
