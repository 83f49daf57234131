#!/bin/sh
# Hard mornings come nearer to the limit of 2 games in 100, so it takes more of them to tell.
exec "$(dirname "$0")/../test/random_olives.py" 10000 --hard
