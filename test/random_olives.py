#!/usr/bin/env python3
# Plays the built program, $PROGRAM, with one to three olives given at random, and asks for every hint
# after each. It counts the games in which Medusa has to say that she has tried every ring.
import os
import random
import re
import subprocess
import sys
from concurrent.futures import ThreadPoolExecutor

SEEDS = range(int(sys.argv[1]) if len(sys.argv) > 1 else 400)
FLAGS = sys.argv[2:]
OLIVES = 2 if "--hard" in FLAGS else 3


def names_in(text):
    return set(re.findall(r"[A-Z]\w+", text))


def play(seed):
    """Returns whether the hints, and whether the ending, tried every ring."""
    eaters = random.Random(seed).sample("abcdefghijkl", 1 + seed % OLIVES)
    lines = "".join(f"olive {eater}\n" + "hint\n" * 12 for eater in eaters) + "name a\n"
    command = [os.environ["PROGRAM"], "--seed", str(seed), *FLAGS]
    output = subprocess.run(command, input=lines, capture_output=True, text=True, check=True).stdout
    hints, ending = " ".join(output.split()).split("HOW IT COULD BE KNOWN")

    left = names_in(re.findall(r"That leaves ([^.]*)\.", hints)[-1])
    mine = ending.split("Had you given")[0]
    cleared = names_in(" ".join(re.findall(r"\* ([\w, ]+) (?:is|are) attached", mine)))
    assert len(left) + len(cleared) == 12 and not left & cleared, f"seed {seed}: hints and ending differ"
    return "tried every way" in hints, "tried every way" in ending


with ThreadPoolExecutor(4) as pool:
    games = list(pool.map(play, SEEDS))

in_hints, in_endings = map(sum, zip(*games))
in_either = sum(map(any, games))
print(f"tried every ring in {in_either} of {len(games)} games: {in_hints} in hints, {in_endings} in endings")
assert in_either * 100 <= 2 * len(games)
