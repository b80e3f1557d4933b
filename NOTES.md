# Notes

## Open questions
- Is `./` right before a FILE that begins with `-`? After `--save=-july`, the name would stay bare,
  but `--save -july` is refused as an option. So leaving says `--save ./-july`, which works.

## What must always hold
1. A camera records a flash only when it's in frame with a clear line of sight.
2. Two pictures count as a pair only if they show the same flash.
3. The night's weather is fixed before I choose where to go. Nothing that I type changes it.
4. Standing under the storm is useless.
5. Only pairs from different angles earn a grant.
6. I never spend fuel or sleep that I don't have, and a night costs just what its plan said.
7. The morning log accounts for every flash, and the reason that it gives for a miss is true.
8. Until a night has passed, nothing that I read gives away its real weather, beyond the forecasts.
9. A summer played in several sittings is the same summer as one played straight through: each
   command but `quit` gets the same reply, wherever I stopped.
10. Stopping a saved game, in any way, never loses a command that was answered, and never lets me
    play a night again.
11. A file that's refused is never changed. This has one limit. If the disk fails at a save's very
    last step, the game puts the old file back. If that fails too, FILE may hold the whole summer
    from just after the unanswered command, and the refusal says so.
12. A pair scores by its printed degrees. By where the crews and the flash really are, that's nothing
    below 19 degrees, single from 21 to 59, and double from 61.
13. After `undo`, both crews' orders and the plan are exactly as they were before the order that it
    took back.
14. If I never type `undo`, it makes no difference to any reply but `help`.
15. The game never overwrites something else that was put in FILE while I played. This has one limit:
    a write at the very instant of a save can be missed.
16. The game says "Saved" only if I can go on from FILE, just where I left off.
17. Of games that start together on a usable FILE, one plays on, and no night is played twice. A game
    that has shown its first day is never stopped because another tried to open its FILE.

## Other rules
The game's `rules` command (src/manual.stet) gives the numbers for lenses, range, cloud, hills, the
moon, fuel, sleep, pairs and grants. These aren't there:
- Each week has the same seven kinds of night in a shuffled order, and one of them has no storm.
  The first night of a game always has one.
- A night's main storm forms 80 to 260 km from last night's. A quiet night takes such a step too,
  unseen, so the storm after it may be nearer or farther.
- Every forecaster is right about the wind and the moon, and none overlooks a strong or severe storm.
- Tomorrow's outlook is the strongest storm in the Bureau's forecast for tomorrow.
- A track record matches each night's calls with its storms so as to give the most hits, and then
  the least error. A call counts for one storm at most.
- The main map shows cloud where two or more forecasts agree on it at 01:00.
- Plans and scouting use only the forecasts, never the real weather.
- Scouting lists the towns from 110 to 420 km away, though a lens may reach farther, and even those
  that there's no fuel for. It warns of moonlight that takes 25% of the range or more. Where hills
  are in the way, it names nothing else.
- A plan's share of pairs includes those too narrow to score, and its angle is the middle pair's.
- Orders last for one night. A crew without a square to watch rests.
- A watch may be ordered to the minute, as in `22:30-03:30`.
- A drive without enough sleep is refused, but a watch just ends when the sleep runs out.
- A camera can't be pointed at the square that it stands in.
- If an order for both crews is refused for one, it changes neither.
- `undo` can't take back a night, or the orders of a night that has passed (rules 6 and 10).
- For `undo`, an order counts if it changed either crew's town, square, lens or hours, even where
  the plan reads the same, as it does for a lens with no square to watch.
- The log lists every flash, even those that nobody was awake for. Where a miss has several causes,
  it gives the first of: under the storm, out of frame, too close, hills, cloud, too far, moonlight.
- The angle of a pair is measured at the flash, to the nearest degree. Opposite sides count as wide.
- The fourth grant is for next summer, so it brings no fuel.
- The end of the input is the same as `quit`, which never asks for confirmation.

With `--save FILE`:
- Leaving an unfinished summer says only which day it's saved on, and not the seed.
- The way to go on works as it's printed. A name made only of a-z, A-Z, digits, `.`, `_`, `-` and
  `/` stays bare. Any other goes in single quotes, with each `'` in it written as `'\''`. Refusals
  don't quote FILE.
- Going on shows the map, and then the plan if a crew has a drive or a watch ordered. A lens or
  hours alone are kept, but bring no plan.
- `undo` reaches tonight's orders from earlier sittings too (rule 9). A file that was saved before
  the game had `undo` keeps its orders, but only those given since can be taken back.
- A refusal is one line on standard error that names FILE, and the command gets no reply. README.md
  says when the runtime can add a line.
- An unfinished summer that can't be written is refused as it's opened. A finished one still shows
  its ending.
- A command that changes nothing writes nothing, and doesn't look at FILE, unless it's `quit`.
- `quit` writes nothing if FILE holds this summer, even if FILE has become read-only.
- If FILE is removed during a game, the next save or `quit` makes it again. If it holds anything but
  what this game last saved there, it's left alone and the command is refused.
- Only FILE's bytes count, so the game plays on if it's touched, or the same bytes are copied or
  moved onto it. But if a second game has since opened such a new file, it's that game's.
- If two games start together on a new FILE, the winner's save may wait for the loser to give up.
- If FILE is a symbolic link, the file that it leads to is saved. A copy of FILE, or a hard link to
  it, is a summer of its own.
- A kill during a save may leave a hidden file beside FILE, which the next save removes.
