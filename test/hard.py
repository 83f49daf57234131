#!/usr/bin/env python3
# Plays hard mornings with the built program, $PROGRAM.
import re
from collections import Counter
from concurrent.futures import ThreadPoolExecutor

from player import EVERY_HINT, INITIALS, one_line, play, suggested_eater


def play_in_time(seed, lines):
    """The opening may take five seconds, and here the whole game has to fit in them."""
    return one_line(play(f"--hard --seed {seed}", lines, timeout=5))


def last_advice(seed, lines):
    return play_in_time(seed, lines).rsplit("Medusa whispers", 1)[1]


def try_every_first_olive(seed):
    lines, eaters = EVERY_HINT, []
    while eater := suggested_eater(last_advice(seed, lines)):
        eaters.append(eater)
        assert len(eaters) <= 2, seed
        lines = [*lines, f"olive {eater}", *EVERY_HINT]

    stranger = re.search(r"That leaves only (\w+)", last_advice(seed, lines))[1]
    ending = play_in_time(seed, [*lines, f"name {stranger}"])
    assert f"None of your olives was a gamble. You found {stranger}, and" in ending, seed

    for initial in INITIALS.upper().replace(eaters[0][0], ""):
        ending = play_in_time(seed, [f"olive {initial}", f"name {stranger}"])
        assert re.search(rf"Your olive to {initial}\w+ was a gamble\.", ending), seed
        assert f"The only safe one was {eaters[0]}." in ending, seed


def survey(seed):
    """Returns where the stranger and the safe snake come in the orders that a player sees."""
    text = play_in_time(seed, [*EVERY_HINT, "name a"])
    left, safe = re.search(r"That leaves ([^.]*)\. Give (\w+) an olive", text).groups()
    suspects = re.findall(r"[A-Z]\w+", left)
    speakers = re.findall(r'([A-Z]\w+), [a-z -]+: "', text)
    assert len(suspects) == 6 and len(speakers) == 12, seed
    stranger = re.search(r"That leaves only (\w+)", text)[1]
    return suspects.index(stranger), safe[0], speakers.index(safe), safe in suspects


def is_even(draws, choices):
    counts, share = Counter(draws), len(draws) / choices
    return len(counts) == choices and all(abs(n - share) < 3.5 * share**0.5 for n in counts.values())


with ThreadPoolExecutor(4) as pool:
    list(pool.map(try_every_first_olive, range(1, 21)))
    strangers, initials, turns, is_suspect = zip(*pool.map(survey, range(1, 1001)))

assert is_even(strangers, 6), "each suspect should be as likely as another"
assert is_even(initials, 12) and is_even(turns, 12), "manner shouldn't give the safe snake away"
assert any(is_suspect) and not all(is_suspect), "the safe snake needn't be a suspect"
print(f"the safe snake was a suspect on {sum(is_suspect)} of {len(is_suspect)} mornings")
