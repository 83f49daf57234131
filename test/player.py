# Plays the built program, $PROGRAM, and reads what it prints, for the scripts here.
import os
import re
import subprocess

INITIALS = "abcdefghijkl"

# This is more hints than Medusa can have steps.
EVERY_HINT = ["hint"] * 12


def start(options):
    command = [os.environ["PROGRAM"], *options.split()]
    return subprocess.Popen(command, stdin=subprocess.PIPE, stdout=subprocess.PIPE, text=True)


def play(options, lines, timeout=None):
    """Types these lines, ends the input, and returns all that was printed."""
    with start(options) as process:
        try:
            output, _ = process.communicate("".join(f"{line}\n" for line in lines), timeout)
        except subprocess.TimeoutExpired:
            process.kill()
            raise
    assert process.returncode == 0, f"{options}: the exit code was {process.returncode}"
    return output


def one_line(text):
    return " ".join(text.split())


def names_in(text):
    return set(re.findall(r"[A-Z]\w+", text))


def read_notes(text):
    """Returns what each snake eats, and what it says it tastes."""
    rows = re.findall(r"^  ([a-z]+) +(\w+) +(\w+) and (\S+)$", text, re.M)
    dishes = {snake: dish for dish, snake, _, _ in rows}
    tastes = {snake: [food for food in foods if food != "?"] for _, snake, *foods in rows}
    return dishes, tastes


def cleared_by(steps):
    """Those whom these steps of an ending call attached."""
    return names_in(" ".join(re.findall(r"\* ([\w, ]+) (?:is|are) attached", steps)))


def suggested_eater(hint):
    """The snake to which this hint would give an olive, or None."""
    advice = re.search(r"Give (\w+) an olive", hint)
    return advice and advice[1]
