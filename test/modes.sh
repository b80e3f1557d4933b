#!/bin/sh
# Saves summers where a mode forbids it, with the built program, $PROGRAM. The runtime can add a line
# of its own to a refusal, which it doesn't do on a simulated disk.
set -eu

# Root has to give up its right to ignore modes.
limited=
if [ "$(id -u)" = 0 ]; then limited='setpriv --bounding-set=-dac_override,-dac_read_search'; fi
mkdir saves
trap 'chmod 755 saves' EXIT
chmod 555 saves
if ! $limited sh -c '[ ! -w saves ]'; then
  echo "a folder can't be made read-only here" > "$SKIP_FILE"
  exit 0
fi
chmod 755 saves

"$PROGRAM" --seed 1 --save day1 < /dev/null > out
ln -s saves/july link
mkfifo typed

# Plays one night on $name, or only leaves, and sets the modes $when says.
play() {
  rm -f saves/july
  if [ $when != new ]; then cp day1 saves/july; fi
  if [ $when = new ] || [ $when = old ]; then set_modes; fi
  : > out
  $limited "$PROGRAM" --save $name < typed > out 2> err &
  exec 3> typed
  if [ $when != new ] && [ $when != old ]; then
    for _ in $(seq 6000); do
      if grep -q 'Next: scout' out; then break; fi
      sleep 0.01
    done
    if [ $when != playing ]; then rm saves/july; fi
    set_modes
  fi
  if [ $when != leaving ]; then (echo go >&3) 2> /dev/null || true; fi
  exec 3>&-
  code=0
  wait $! || code=$?
  chmod 755 saves
}
set_modes() {
  if [ -e saves/july ]; then chmod $file saves/july; fi
  chmod $folder saves
}
is_saved() { [ $code = 0 ] && [ ! -s err ] && grep -q 'Saved on day' out; }
is_refused() {
  [ $code = 2 ] && ! grep -q 'Night 1\|Saved on day' out && [ "$(wc -l < err)" -eq 1 ] &&
    grep -q "^sprites: $name: it can't be [a-z]*: access is denied$" err
}

# The runtime can't tell where a link leads if that folder can't be entered, and says so first.
is_outside_limits() { grep -q '^Limits: denied a read of "link"' err && sed -i 1d err && is_refused; }

# The file is `new` or `old` at the start. Or the modes change while `playing`, perhaps after it's
# `removed`, which it also is before `leaving`.
for when in new old playing removed leaving; do
  for name in saves/july link; do
    for folder in 755 555 333 111 666 000; do
      for file in 644 444; do
        play
        case $when.$name.$folder.$file in
          new.link.666.* | new.link.000.* | old.link.666.* | old.link.000.*) is_outside_limits ;;
          old.*.444 | playing.*.444) is_refused ;;
          *.755.*) is_saved ;;
          *) is_refused ;;
        esac || { echo "$when, $name, folder $folder, file $file: exit $code"; cat err; exit 1; }
      done
    done
  done
done
