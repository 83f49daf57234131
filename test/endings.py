#!/usr/bin/env python3
# Reads endings of the built program, $PROGRAM, a paragraph at a time, as a player who's checking
# their reasoning would. The model says who could be the stranger at each point.
import random
import re
import sys
from multiprocessing import Pool

from model import after_olive, rings, strangers
from player import INITIALS, cleared_by, names_in, one_line, play, read_notes

SEEDS = range(int(sys.argv[1]) if len(sys.argv) > 1 else 60)

# Few olives rule out a snake that has no step yet. These first olives do, so every way to go on from
# them is tried.
HARD_TO_SHOW = [("--seed 505", "e"), ("--seed 905", "k"), ("--seed 1965", "f"), ("--hard --seed 21399", "j")]


def listed(snakes):
    *others, last = sorted(snakes)
    return f"{', '.join(others)} and {last}" if others else last


def check_ending(text, snakes, fitting):
    """`fitting` is the rings that fit breakfast."""
    explanation = re.search(r"HOW IT COULD BE KNOWN(.*)Under the tangle", text, re.S)[1]
    breakfast, *paragraphs, last = (one_line(each) for each in explanation.strip().split("\n\n"))
    uncleared = snakes - cleared_by(breakfast)
    points = {"breakfast": (fitting, uncleared)}
    for paragraph in paragraphs:
        left = strangers(fitting, snakes)
        opening = f"That leaves {'only ' * (len(left) == 1)}{listed(left)}"
        if back := re.search(r"go back to (.*)\.", paragraph):
            assert paragraph.startswith(f"{opening}, and nothing") and uncleared == left, paragraph
            fitting, uncleared = points[back[1]]
            continue

        if waiting := uncleared - left:
            verb = "is" if len(waiting) == 1 else "are"
            opening += f". {listed(waiting)} {verb} ruled out too, but that's hard to show yet"
        olive = re.match(rf"{re.escape(opening)}\. (?:You gave|Had you given) (\w+) an olive,([^.]*)\.(.*)", paragraph)
        assert olive, f"expected {opening!r} and an olive, not {paragraph!r}"
        eater, objectors, steps = olive[1], names_in(olive[2]), olive[3]
        fitting = after_olive(fitting, eater, objectors)
        uncleared = uncleared - cleared_by(steps)
        if cleared_by(steps):
            assert "nobody new" not in steps, paragraph
        else:
            assert steps == (" * That clears nobody new." if strangers(fitting, snakes) == left else ""), paragraph
        points[f"just after {eater}'s olive"] = fitting, uncleared

    [stranger] = strangers(fitting, snakes)
    assert last == f"That leaves only {stranger}, who made up every complaint.", last
    assert uncleared == {stranger}, "every other snake should have had a step"


def check_morning(options, orders):
    dishes, tastes = read_notes(play(options, ["notes"]))
    fitting = list(rings(dishes, tastes))
    for eaters in orders:
        text = play(options, [f"olive {eater}" for eater in eaters] + ["name a"])
        try:
            check_ending(text, set(dishes), fitting)
        except AssertionError as failure:
            raise AssertionError(f"{options}, with olives to {' '.join(eaters)}: {failure}") from None


def mornings():
    for options, first in HARD_TO_SHOW:
        others = INITIALS.replace(first, "")
        thirds = [""] if "--hard" in options else ["", *others]
        yield options, [first + second + third for second in others for third in thirds if third != second]
    for seed in SEEDS:
        rng = random.Random(seed)
        options, olives = (f"--hard --seed {seed}", 2) if seed % 3 == 0 else (f"--seed {seed}", 3)
        yield options, [rng.sample(INITIALS, count) for count in [*range(olives), *[olives] * 8]]


if __name__ == "__main__":
    with Pool(2) as pool:
        pool.starmap(check_morning, mornings(), chunksize=1)
