#!/bin/sh
# Plays the built program, $PROGRAM.
set -eu

"$PROGRAM" < /dev/null > out
grep -q 'A SUMMER CHASING SPRITES' out
