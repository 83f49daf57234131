#!/bin/sh
# Plays the built program, $PROGRAM, in an empty folder.
set -eu

"$PROGRAM" --help | grep -q usage

for seed in 0 -1 9223372036854775807 -9223372036854775808; do
  "$PROGRAM" --seed "$seed" < /dev/null > first
  "$PROGRAM" --seed "$seed" < /dev/null > second
  test -s first
  cmp first second
done

# With no seed, it chooses one and says which.
"$PROGRAM" < /dev/null > first
seed=$(sed -n '1s/.*(seed \([0-9]*\))/\1/p' first)
"$PROGRAM" --seed "$seed" < /dev/null | cmp - first

"$PROGRAM" --hard < /dev/null > first
seed=$(sed -n '1s/.*(hard, seed \([0-9]*\))/\1/p' first)
"$PROGRAM" --hard --seed "$seed" < /dev/null | cmp - first

# Input that can't be read is reported after the opening and the first prompt.
status=0
"$PROGRAM" --seed 7 < . > out 2> error || status=$?
test "$status" = 2
"$PROGRAM" --seed 7 < /dev/null | sed '/What now?$/q' | cmp - out
test "$(wc -l < error)" = 1
grep -q '^snakes:' error

# A very long line is just another line that isn't understood.
{ head -c 10000000 /dev/zero | tr '\0' s; printf '\r\nname h\r\n'; } | "$PROGRAM" --seed 7 > out
grep -q 'you are right' out

# There's no limit to how many times a line may name a snake to cross off.
{ printf 'x'; yes ' l a' | head -n 500000 | tr -d '\n'; echo; } | "$PROGRAM" --seed 7 > out
grep -q '^Crossed off: Audrey and Lois\.$' out

{ printf 'x'; yes ',off l, and a' | head -n 500000 | tr -d '\n'; echo; } | "$PROGRAM" --seed 7 > out
grep -q '^Crossed off: Audrey and Lois\.$' out
