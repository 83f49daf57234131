#!/usr/bin/env python3
# Plays the built program, $PROGRAM, with one to three olives given at random, and asks for every hint
# after each. It counts the games in which Medusa has to say that she has tried every ring.
import random
import re
import sys
from concurrent.futures import ThreadPoolExecutor

from player import EVERY_HINT, INITIALS, cleared_by, names_in, one_line, play

SEEDS = range(int(sys.argv[1]) if len(sys.argv) > 1 else 400)
FLAGS = sys.argv[2:]
OLIVES = 2 if "--hard" in FLAGS else 3


def try_seed(seed):
    """Returns whether the hints, and whether the ending, tried every ring."""
    eaters = random.Random(seed).sample(INITIALS, 1 + seed % OLIVES)
    lines = [line for eater in eaters for line in [f"olive {eater}", *EVERY_HINT]] + ["name a"]
    output = play(" ".join([f"--seed {seed}", *FLAGS]), lines)
    hints, ending = one_line(output).split("HOW IT COULD BE KNOWN")

    left = names_in(re.findall(r"That leaves ([^.]*)\.", hints)[-1])
    cleared = cleared_by(ending.split("Had you given")[0])
    assert len(left) + len(cleared) == 12 and not left & cleared, f"seed {seed}: hints and ending differ"
    return "tried every way" in hints, "tried every way" in ending


with ThreadPoolExecutor(4) as pool:
    games = list(pool.map(try_seed, SEEDS))

in_hints, in_endings = map(sum, zip(*games))
in_either = sum(map(any, games))
print(f"tried every ring in {in_either} of {len(games)} games: {in_hints} in hints, {in_endings} in endings")
assert in_either * 100 <= 2 * len(games)
