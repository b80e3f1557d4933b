# Notes

## Open questions
- The spec doesn't say what happens when a grant isn't earned. Here the expedition goes on with the
  fuel that it has left, and a second miss ends it.
- The spec doesn't ask for saved games, so a summer is played in one sitting. `quit` or Ctrl-D ends
  it without asking.
- Should a storm's cloud block the view outside the storm's hours? Here it drifts along all night.
  With `--seed 3`, `ada otis s4` and `go`, Ada is "under the storm" at 04:04, and that storm ended
  at 02:30. It could form and clear with the storm, which would save about one picture in 150.

## What must always hold
1. A camera records a flash only when it's in frame with a clear line of sight.
2. Two pictures count as a pair only if they show the same flash.
3. The night's weather is fixed before I choose where to go. Nothing that I type changes it.
4. Standing under the storm is useless.
5. Only pairs from different angles earn a grant.
6. I never spend fuel or sleep that I don't have, and a night costs just what its plan said.
7. The morning log accounts for every flash, and the reason that it gives for a miss is true.
8. Until a night has passed, nothing that I read gives away its real weather, beyond the forecasts.

## Other rules
The game's `rules` command (src/manual.stet) gives the numbers for lenses, range, cloud, hills, the
moon, fuel, sleep, pairs and grants. These aren't there:
- Each week has the same seven kinds of night in a shuffled order, and one of them has no storm.
  The first night of a game always has one.
- A night's main storm forms 80 to 260 km from last night's. A quiet night takes such a step too,
  unseen, so the storm after it may be nearer or farther.
- Every forecaster is right about the wind and the moon, and none overlooks a strong or severe storm.
- Tomorrow's outlook is the strongest storm in the Bureau's forecast for tomorrow.
- A track record matches each night's calls with its storms so as to give the most hits, and then
  the least error. A call counts for one storm at most.
- The main map shows cloud where two or more forecasts agree on it at 01:00.
- Plans and scouting use only the forecasts, never the real weather.
- Scouting lists the towns from 110 to 420 km away, though a lens may reach farther, and even those
  that there's no fuel for. It warns of moonlight that takes 25% of the range or more. Where hills
  are in the way, it names nothing else.
- A plan's share of pairs includes those too narrow to score, and its angle is the middle pair's.
- Orders last for one night. A crew without a square to watch rests.
- A watch may be ordered to the minute, as in `22:30-03:30`.
- A drive without enough sleep is refused, but a watch just ends when the sleep runs out.
- A camera can't be pointed at the square that it stands in.
- If an order for both crews is refused for one, it changes neither.
- The log lists every flash, even those that nobody was awake for. Where a miss has several causes,
  it gives the first of: under the storm, out of frame, too close, hills, cloud, too far, moonlight.
- The angle of a pair is measured at the flash, to the nearest degree. Opposite sides count as wide.
- The fourth grant is for next summer, so it brings no fuel.
- The end of the input is the same as `quit`.
