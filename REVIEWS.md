# Reviews

## 2027-01-07, at d1156f7

Three bugs, all with `--save`. I found none in the game's rules or in `undo`.

### Bugs, worst first

1. **A file that's copied onto FILE during a game is overwritten without warning.**

       yes go | head -n 9 | tmp/main --seed 2 --save other
       { sleep 1; cp other july; rm other; echo ada kiowa; } | tmp/main --seed 1 --save july
       tmp/main --save july < /dev/null

   - Right: `ada kiowa` is refused, and july still holds the summer on day 10. NOTES.md says "If
     another file has taken its name, that one is left alone and the command is refused." That's
     what happens with `mv` in place of `cp`.
   - Seen: the order is answered, and the game exits with 0. july is on day 1, and the other summer
     is gone. A text put there by `echo notes > july` is lost in the same way.

2. **`quit` says that the summer is saved when FILE no longer holds it, and the summer is lost.**

       { echo go; echo go; sleep 1; rm june; echo quit; } | tmp/main --seed 1 --save june
       tmp/main --save june < /dev/null

   - Right: the game says "Saved" only if the player can go on from FILE. Rule 10 says that stopping
     never loses an answered command. NOTES.md does say that `quit` writes nothing, but not that it
     may report a save that isn't there. Any new order before `quit` would have kept the summer.
   - Seen: `Saved on day 3 of 28. To go on, start with --save june.`, and exit code 0. The next start
     is a new summer on day 1. `quit` says the same after `truncate -s 100 june`, and then the next
     start refuses the file as damaged. It also says so after another save is moved onto FILE.

3. **Two games that start together on a new FILE can both be refused.** Nothing is lost.

       rm -f s; echo go | tmp/main --save s & echo go | tmp/main --save s; wait

   - Right: one is refused, and the one that has FILE plays on, since no other game has it open.
   - Seen, in 51 of 600 tries: one is refused at the start. The other shows the first day, and then
     ends at `go` with `sprites: s: another running game has it open`. Both exit with 2. It didn't
     happen in 1,200 tries on a FILE that already existed.

### For the owner to decide

- A finished summer shows only its ending, as README.md says. The ending doesn't tell whether the
  last grant was won. So a player who misses the reply to the last `go` can't see that verdict, or
  that night's log.
- Without `--save`, one Ctrl-D ends the summer for good, with no question asked, as NOTES.md says.
- With `--save 'my july'`, `quit` says to `start with --save my july`, which is refused if it's
  typed that way.

### What I tried

- 300 summers (7,331 nights) of random and well-aimed orders, against a separate model that was
  given the real weather. It checked refusals, fuel, points, grants, endings and each line of the
  logs. Only two flashes differed, both within 0.003 degrees of the frame's edge, which is rounding.
- 8,533 `undo`s in those summers, among refused orders, orders that change nothing and looking
  around. Each printed the earlier plan byte for byte, or rightly had nothing to take back. A save
  from before `undo` behaves as NOTES.md says.
- 40 of those summers again, in 1,601 sittings. The replies were those of one sitting.
- 150 kills during saved `undo`s, which lost no answered one. 2,400 starts of two or six games at
  once, which never played a night twice. 4,000 saved orders in one afternoon took 1.7 s.
- A save that's removed, moved, replaced or cut short while in use. Links that are chained, dangling
  or looped, odd and long names, devices, closed streams and seeds out of range. The game's own
  output, and its save, as its input.
