#!/bin/sh
# Saves summers where a mode forbids it, with the built program, $PROGRAM. The runtime can add a line
# of its own to a refusal, which it doesn't do on a simulated disk.
set -eu

# Root has to give up its right to ignore modes.
limited=
if [ "$(id -u)" = 0 ]; then limited='setpriv --bounding-set=-dac_override,-dac_read_search'; fi
mkdir saves
trap 'chmod 755 saves' EXIT
chmod 555 saves
if ! $limited sh -c '[ ! -w saves ]'; then
  echo "a folder can't be made read-only here" > "$SKIP_FILE"
  exit 0
fi
chmod 755 saves

"$PROGRAM" --seed 1 --save saves/july < /dev/null > out
chmod 555 saves
code=0
$limited "$PROGRAM" --save saves/july < /dev/null > out 2> err || code=$?
[ $code = 2 ] && [ ! -s out ] &&
  [ "$(cat err)" = "sprites: saves/july: it can't be written: access is denied" ] ||
  { cat err; exit 1; }
