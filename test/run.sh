#!/bin/sh
# Plays the built program, $PROGRAM.
set -eu

# It answers each line before it gets the next, even through a pipe.
mkfifo typed printed
"$PROGRAM" --seed 1 < typed > printed &
exec 3> typed 4< printed
wait_for() {
  while IFS= read -r line <&4; do
    case $line in *"$1"*) return ;; esac
  done
  echo "it never printed '$1'"
  exit 1
}
wait_for 'Next: scout'
echo 'ada kiowa s7' >&3
wait_for 'This burns 17 L'
echo quit >&3
wait_for '--seed 1.'
wait $!

# Bytes that aren't text, and a line of 10 MB, are only mistakes.
{ printf '\377\000\n'; head -c 10000000 /dev/zero | tr '\0' x; echo; } | "$PROGRAM" > out
[ "$(grep -c "That isn't a command" out)" = 2 ]

# A summer spent in bed ends by itself.
yes go | head -n 100 | "$PROGRAM" --seed 4294967295 > out
grep -q 'In 14 nights and 0 km' out

# There's no limit to how many orders can be taken back.
{ yes 'ada long
ada wide' | head -n 100000; yes undo | head -n 100001; } | "$PROGRAM" --seed 1 > out
[ "$(grep -c 'Order taken back' out)" = 100000 ]
[ "$(grep -c "There's no order to take back" out)" = 1 ]
