# Notes

## What must always hold
1. A camera records a flash only when it's in frame with a clear line of sight.
2. Two pictures count as a pair only if they show the same flash.
3. The night's weather is fixed before I choose where to go. Nothing that I type changes it.
4. Standing under the storm is useless.
5. Only pairs from different angles earn a grant. A pair scores by its printed degrees. By where the
   crews and the flash really are, that's nothing below 19 degrees, single from 21 to 59, and double
   from 61.
6. I never spend fuel or sleep that I don't have, and a night costs just what its plan said.
7. The morning log accounts for every flash, even those that nobody was awake for, and the reason
   that it gives for a miss is true.
8. Until a night has passed, nothing that I read gives away its real weather, beyond the forecasts.
   Plans and scouting use only those.
9. After `undo`, both crews' orders and the plan are exactly as they were before the order that it
   took back.

With `--save FILE`:

10. A summer played in several sittings is the same summer as one played straight through: each
    command but `quit` gets the same reply, wherever I stopped. That includes `undo`.
11. Stopping the game, in any way, never loses a command that was answered.
12. No night is played twice, however I stop the game, and however many games I start on FILE.
13. The game never changes a file that it refuses, and it refuses to save or leave if FILE holds
    anything but what it last saved there. README.md gives the limits.
14. The game says "Saved" only if I can go on from FILE, just where I left off.
15. Of games that start together on a usable FILE, one plays on. A game that has shown its first day
    is never stopped because another tried to open its FILE.

## Other rules
The game's `rules` command (src/manual.stet) gives the numbers for lenses, range, cloud, hills, the
moon, fuel, sleep, pairs and grants. These aren't there, or in SPEC.md or README.md.

### Weather and forecasts
- Each week has the same seven kinds of night in a shuffled order, and one of them has no storm.
  The first night of a game always has one.
- A night's main storm forms 80 to 260 km from last night's. A quiet night takes such a step too,
  unseen, so the storm after it may be nearer or farther.
- Every forecaster is right about the wind and the moon, and none overlooks a strong or severe storm.
- Tomorrow's outlook is the strongest storm in the Bureau's forecast for tomorrow.
- A track record matches each night's calls with its storms so as to give the most hits, and then
  the least error. A call counts for one storm at most.
- The main map shows cloud where two or more forecasts agree on it at 01:00.

### Scouting, orders and plans
- Scouting lists the towns from 110 to 420 km away, though a lens may reach farther, and even those
  that there's no fuel for. It warns of moonlight that takes 25% of the range or more. Where hills
  are in the way, it names nothing else.
- A crew without a square to watch rests.
- A watch may be ordered to the minute, as in `22:30-03:30`. It isn't refused for lack of sleep, but
  ends when the sleep runs out.
- A camera can't be pointed at the square that it stands in.
- A plan's share of pairs includes those too narrow to score, and its angle is the middle pair's.
- For `undo`, an order counts if it changed either crew's town, square, lens or hours, even where
  the plan reads the same, as it does for a lens with no square to watch.

### The morning log
- Where a miss has several causes, the log gives the first of: under the storm, out of frame, too
  close, hills, cloud, too far, moonlight.
- The angle of a pair is measured at the flash, to the nearest degree. Opposite sides count as wide.

### Leaving and going on
- The way to go on works as it's printed. A name that begins with `-` gets `./` before it. Then a
  name made only of a-z, A-Z, digits, `.`, `_`, `-` and `/` stays bare. Any other goes in single
  quotes, with each `'` in it written as `'\''`. Refusals don't quote FILE.
- Going on shows the map, and then the plan if a crew has a drive or a watch ordered. A lens or
  hours alone are kept, but bring no plan.
- A finished summer shows its ending even if FILE can't be written.
- A file that was saved before the game had `undo` keeps its orders, but only those given since can
  be taken back.

### The saved file
- A refusal goes to standard error and names FILE, and the command gets no reply.
- A command that changes nothing writes nothing, and doesn't look at FILE, unless it's `quit`.
  `quit` writes nothing if FILE holds this summer, even if FILE has become read-only.
- Only FILE's bytes count, so the game plays on if it's touched, or the same bytes are copied or
  moved onto it. But if a second game has since opened such a new file, it's that game's.
- If two games start together on a new FILE, the winner's save may wait for the loser to give up.
- If FILE is a symbolic link, the file that it leads to is saved.
- A copy of FILE is a summer of its own. So is a hard link to it, but one that's made during a game
  is refused as in use until that game next saves or ends.
- A kill during a save may leave a hidden file beside FILE, which the next save removes.
