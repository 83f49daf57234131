#!/usr/bin/env python3
# Plays the example in README.md with the built program, $PROGRAM, to see that it runs as shown.
import re
from pathlib import Path

from player import play

TYPED = r"(?<=What now\?\n)(.*)\n"

readme = (Path(__file__).parent.parent / "README.md").read_text()
options, example = re.search(r"```console\n\$ tmp/main (.*?)\n(.*?)```", readme, re.S).groups()
output = play(options, re.findall(TYPED, example))
shown = re.sub(TYPED, "", example).split("[...]\n")
assert re.fullmatch(r"(?:.*\n)+".join(map(re.escape, shown)), output), output
