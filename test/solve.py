#!/usr/bin/env python3
# Plays the built program, $PROGRAM, from the quarrel that it prints. The olives go where the hints
# say, and a search written from the spec's words decides whom to name.
import os
import re
import subprocess
import sys

from model import neighbors, read_notes, rings

SEEDS = range(int(sys.argv[1]) if len(sys.argv) > 1 else 100)
FOOD = r"\b(?:figs|fish|eggs|honey|cheese|onions)\b"


class Morning:
    def __init__(self, seed):
        command = [os.environ["PROGRAM"], "--seed", str(seed)]
        self.process = subprocess.Popen(command, stdin=subprocess.PIPE, stdout=subprocess.PIPE, text=True)
        self.opening = self.listen()

    def listen(self):
        text = ""
        for line in self.process.stdout:
            if line.endswith(("What now?\n", "will you name?\n")):
                break
            text += line
        return text

    def say(self, line):
        print(line, file=self.process.stdin, flush=True)
        return self.listen()


def read_quarrel(text):
    """Returns what each snake eats, and what it says it tastes."""
    dishes, tastes = {}, {}
    for snake, manner, speech in re.findall(r'^  (\w+), (.*): "(.*)"$', text.replace("\n    ", " "), re.M):
        [dishes[snake]] = re.findall(FOOD, manner)
        foods = list(dict.fromkeys(re.findall(FOOD, speech)))
        speaks_of_both_sides = re.search(r"\b(both|side|left)\b", speech, re.I)
        tastes[snake] = foods * 2 if len(foods) == 1 and speaks_of_both_sides else foods
    return dishes, tastes


def play(seed):
    morning = Morning(seed)
    dishes, tastes = read_quarrel(morning.opening)
    assert len(dishes) == 12
    assert read_notes(morning.say("notes")) == (dishes, tastes), "the notes should match the quarrel"
    assert morning.say("look").strip() in morning.opening, "a second look should show the same"
    possible = list(rings(dishes, tastes))

    def strangers():
        return {snake for ring in possible for snake in dishes if snake not in ring}

    assert len(strangers()) == 6, "breakfast should leave something for the olives to do"

    olives = 0
    for _ in range(20):
        hint = " ".join(morning.say("hint").split())
        if "That leaves only" in hint:
            break
        if advice := re.search(r"Give (\w+) an olive", hint):
            olives += 1
            objectors = set(re.findall(r'^  (\w+): "', morning.say(f"olive {advice[1]}"), re.M))
            possible = [ring for ring in possible if neighbors(ring, advice[1]) == objectors & set(ring)]

    assert olives <= 3 and len(strangers()) == 1, "three olives should leave one answer"
    ending = morning.say(f"name {strangers().pop()}")
    assert morning.process.wait() == 0
    assert "you are right" in ending and "enough to be sure" in " ".join(ending.split())

    top, bottom = (re.findall(r"\w+", line) for line in ending.splitlines() if "---" in line)
    drawn = top + bottom[::-1]
    at = drawn.index(min(drawn))
    assert drawn[at:] + drawn[:at] in possible, "the ring that's drawn should fit all that was said"


for seed in SEEDS:
    try:
        play(seed)
    except AssertionError:
        print(f"seed {seed} failed")
        raise
