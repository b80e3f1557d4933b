#!/bin/sh
# Saves summers on a real disk with the built program, $PROGRAM.
set -eu

# The game has to exit 2, and print just one line, which has these words.
is_refused() {
  words=$1
  shift
  code=0
  echo go | "$PROGRAM" "$@" > refused.out 2> refused.err || code=$?
  [ $code = 2 ] && [ ! -s refused.out ] && [ "$(wc -l < refused.err)" -eq 1 ] &&
    grep -q "$words" refused.err || { echo "not refused with '$words':"; cat refused.err; exit 1; }
}
wait_for() {
  for _ in $(seq 600); do
    if grep -q "$1" played; then return; fi
    sleep 0.1
  done
  echo "it never printed '$1'"
  exit 1
}

# No second game gets in while the first saves again and again. A kill frees the file.
mkdir saves
mkfifo typed
: > played
"$PROGRAM" --seed 1 --save saves/july < typed > played &
game=$!
exec 3> typed
wait_for 'Next: scout'
for _ in $(seq 100); do
  printf 'ada kiowa\nada rest\n' >&3
  is_refused 'saves/july: another running game' --save saves/july
done
echo go >&3
wait_for '== Night 1'
kill -9 $game
wait $game 2> /dev/null || true
"$PROGRAM" --save saves/july < /dev/null | grep -q 'Saved on day 2 of 28'

# A write that stops partway changes nothing, and leaves nothing behind.
cp saves/july before
(ulimit -f 8; is_refused "saves/july: it can't be written" --save saves/july)
(ulimit -f 8; is_refused "saves/new: it can't be written" --save saves/new)
cmp before saves/july
[ "$(ls -A saves)" = july ]

# A pipe isn't waited on, and a huge file isn't read whole.
mkfifo pipe
is_refused "pipe: it can't be read" --save pipe
dd if=/dev/null of=huge bs=1048576 seek=100000 2> /dev/null
is_refused "huge: it isn't a saved summer" --save huge
rm huge

# A long afternoon's orders can all be taken back in the next sitting, which leaves no trace of them.
"$PROGRAM" --seed 1 --save long < /dev/null > played
cp long before
yes 'ada long
ada wide' | head -n 300 | "$PROGRAM" --save long > played
yes undo | head -n 301 | "$PROGRAM" --save long > played
[ "$(grep -c 'Order taken back' played)" = 300 ]
cmp before long

# A real shell goes on from the words that leaving prints, whichever ASCII character is in the name.
mkdir names
cd names
for code in $(seq 46) $(seq 48 127); do
  name=$(printf "\\$(printf %o "$code")x")
  echo go | "$PROGRAM" --seed 1 --save="$name" > ../played
  words=$(sed -n '/^Saved on day/,$p' ../played)
  words=${words#*start with }
  (eval "\"\$PROGRAM\" ${words%.}") < /dev/null | grep -q '== Day 2 of 28' ||
    { echo "it didn't go on with $words"; exit 1; }
done
cd ..

# Of games that start together on a new file, one plays on, and those that don't have shown nothing.
for _ in $(seq 100); do
  rm -f raced
  for game in 1 2 3 4; do
    echo go | "$PROGRAM" --save raced > raced.$game 2> /dev/null &
  done
  wait
  for game in 1 2 3 4; do
    [ ! -s raced.$game ] || grep -q 'Saved on day' raced.$game || { echo "a game was stopped"; exit 1; }
  done
  [ "$(cat raced.? | grep -c '== Night 1,')" = 1 ] || { echo "not one first night"; exit 1; }
done
