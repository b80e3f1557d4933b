# Reviews

## 2027-01-07, at d1156f7

Three bugs, all with `--save`. I found none in the game's rules or in `undo`.

### Bugs, worst first

1. **A file that's copied onto FILE during a game is overwritten without warning.**

       yes go | head -n 9 | tmp/main --seed 2 --save other
       { sleep 1; cp other july; rm other; echo ada kiowa; } | tmp/main --seed 1 --save july
       tmp/main --save july < /dev/null

   - Right: `ada kiowa` is refused, and july still holds the summer on day 10. NOTES.md says "If
     another file has taken its name, that one is left alone and the command is refused." That's
     what happens with `mv` in place of `cp`.
   - Seen: the order is answered, and the game exits with 0. july is on day 1, and the other summer
     is gone. A text put there by `echo notes > july` is lost in the same way.

2. **`quit` says that the summer is saved when FILE no longer holds it, and the summer is lost.**

       { echo go; echo go; sleep 1; rm june; echo quit; } | tmp/main --seed 1 --save june
       tmp/main --save june < /dev/null

   - Right: the game says "Saved" only if the player can go on from FILE. Rule 10 says that stopping
     never loses an answered command. NOTES.md does say that `quit` writes nothing, but not that it
     may report a save that isn't there. Any new order before `quit` would have kept the summer.
   - Seen: `Saved on day 3 of 28. To go on, start with --save june.`, and exit code 0. The next start
     is a new summer on day 1. `quit` says the same after `truncate -s 100 june`, and then the next
     start refuses the file as damaged. It also says so after another save is moved onto FILE.

3. **Two games that start together on a new FILE can both be refused.** Nothing is lost.

       rm -f s; echo go | tmp/main --save s & echo go | tmp/main --save s; wait

   - Right: one is refused, and the one that has FILE plays on, since no other game has it open.
   - Seen, in 51 of 600 tries: one is refused at the start. The other shows the first day, and then
     ends at `go` with `sprites: s: another running game has it open`. Both exit with 2. It didn't
     happen in 1,200 tries on a FILE that already existed.

### For the owner to decide

- A finished summer shows only its ending, as README.md says. The ending doesn't tell whether the
  last grant was won. So a player who misses the reply to the last `go` can't see that verdict, or
  that night's log.
- Without `--save`, one Ctrl-D ends the summer for good, with no question asked, as NOTES.md says.
- With `--save 'my july'`, `quit` says to `start with --save my july`, which is refused if it's
  typed that way.

### What I tried

- 300 summers (7,331 nights) of random and well-aimed orders, against a separate model that was
  given the real weather. It checked refusals, fuel, points, grants, endings and each line of the
  logs. Only two flashes differed, both within 0.003 degrees of the frame's edge, which is rounding.
- 8,533 `undo`s in those summers, among refused orders, orders that change nothing and looking
  around. Each printed the earlier plan byte for byte, or rightly had nothing to take back. A save
  from before `undo` behaves as NOTES.md says.
- 40 of those summers again, in 1,601 sittings. The replies were those of one sitting.
- 150 kills during saved `undo`s, which lost no answered one. 2,400 starts of two or six games at
  once, which never played a night twice. 4,000 saved orders in one afternoon took 1.7 s.
- A save that's removed, moved, replaced or cut short while in use. Links that are chained, dangling
  or looped, odd and long names, devices, closed streams and seeds out of range. The game's own
  output, and its save, as its input.

## 2027-01-07, second review, at a40260e

This one looked where the review above didn't, and found one small bug, which loses nothing. The
code hasn't changed since that review, so its three bugs are still open.

### Bug

1. **The refusal of a save in a read-only folder is two lines, and the first doesn't name FILE.**

       mkdir ro; tmp/main --seed 1 --save ro/july < /dev/null; chmod 555 ro
       tmp/main --save ro/july < /dev/null

   Root ignores the folder's mode, so as root put `setpriv --bounding-set=-dac_override` before the
   second line.

   - Right: only the second of the lines below. NOTES.md says "A refusal is one line on standard
     error that names FILE". A read-only file gets just that line.
   - Seen: both lines, with exit code 2 and FILE unchanged. It's the same if the folder is made
     read-only during a game.

         A save was denied, because the file's folder isn't writable. The new contents have to be written there before they replace the old. (said once)
         sprites: ro/july: it can't be written: access is denied

   - Some refusals on a failing disk get an extra line too, such as `A file failed to close as it
     was dropped, so its last writes may be lost. To handle that, call Disk.close. (said once)`.

### For the owner to decide

- README.md says it's tested that "no forecaster tells the truth on any night". By luck, one does:
  with `--seed 3809`, `map hattie` on day 2 draws just the sky that `map last` shows next morning.
  That happened in 77 of 20,000 summers, and never on a night with a storm. The test allows such
  luck, so it's the sentence that says too much.
- `record` gives a direction for no distance. With `--seed 207`, after one `go`, it says that real
  storms lay `0 km NW of the call` for Hattie.
- NOTES.md says that a hard link is a summer of its own. But one that's made during a game is refused
  with `another running game has it open` if that game hasn't saved since. It opens well afterward.

### What I tried

- 210 whole summers, against a separate model of the pages that was given the weather and forecasts:
  5,880 briefings with their maps, moon and outlook, a forecaster's map each day, `map last`, `log`,
  `record`, 24,712 `scout`s, the previews in 33,887 plans, and the ending's totals. The only oddity
  was the `0 km NW` above. No line was wider than 80 columns, and no road hides a hill on the map.
- The weather of seeds 0 to 19,999 against NOTES.md: each week's kinds of night, the first night,
  the step between storms, the forecast wind and moon, and strong storms never overlooked. All held.
- The 20 of those seeds with the poorest last week. The best places would score at least 74 points
  of the 45 needed, leaving fuel and sleep aside.
- 626 runs of the built program with `strace` failing its file calls, one at a time and from each
  one on, for a new and an old FILE. FILE always held just what had been answered, or else the
  refusal said that it may hold the last command, and it was never damaged.
- Unfinished and finished saves under seven mixes of file and folder modes, modes changed and a
  folder moved during a game, and seven games with like names saving in one folder at once. A save
  keeps its mode. 200 kills left 97 hidden files, and the next save removed each.
- A real terminal: closing it, with and without a half-typed `go`, Ctrl-C, Ctrl-D, and stopping and
  resuming. Also a full output device, and 21 odd command lines.
- 47 odd input lines, with hours and squares at their edges, huge numbers, tabs, CRLF, a BOM, NUL,
  accents and bad UTF-8, and one line of 100 MB.
