#!/bin/sh
# Plays the built program, $PROGRAM, in an empty folder.
set -eu

"$PROGRAM" --help | grep -q usage

for seed in 0 -1 9223372036854775807 -9223372036854775808; do
  "$PROGRAM" --seed "$seed" < /dev/null > first
  "$PROGRAM" --seed "$seed" < /dev/null > second
  test -s first
  cmp first second
done
