# A Summer Chasing Sprites

This is a terminal game about photographing sprites, which are brief red glows high above a
thunderstorm. They can be seen only from far away through clear air, so standing under the storm is
useless.

You lead two camera crews, Ada's and Ben's, for 28 nights. Each afternoon you study three forecasts
that disagree, and spend fuel and sleep to place the crews on a road map. The morning log says what
each camera caught, and why it missed the rest. When both crews catch the same flash, that's a pair,
and a pair from different angles scores points. Enough points in a week earn a grant, which buys the
fuel to go on. If you miss two grants, the expedition ends early.

## Your first night

Build the game, and start it with seed 1, so that you get the weather that's described here. Without
`--seed`, each game has a new summer.

    stet build
    tmp/main --seed 1

The game shows a map and three forecasts, and waits for you to type a line. The forecasts put
tonight's storm at the squares R6, T9 and Q6. Type these four lines, one at a time:

    scout r6
    ada kiowa s7
    ben otis s7 22-04
    go

1. `scout r6` lists the towns that look toward R6, with the drive to each and what's in the way.
2. `ada kiowa s7` sends Ada to the town of Kiowa, and points her camera at S7, between the three
   forecasts. The game shows what the plan will cost, and what it might catch.
3. `ben otis s7 22-04` sends Ben to Otis, to watch the same square from another side. He only
   watches from 22:00 to 04:00, which saves sleep.
4. `go` lets the night pass. Nothing is spent until then.

The morning log has a row for each flash, with what Ada and Ben made of it. Its last rows are these:

      03:29  column     T8    behind cloud  CAPTURED
      03:45  carrot     S9    CAPTURED      CAPTURED      51 deg, +2

    12 flashes, 11 pictures, 1 pair: 2 points.

Both crews caught the last flash, from 51 degrees apart. That's 2 of the 15 points that the first
week needs, and you can do better. Type `map last` to see where the storm really was, and then press
Enter for the next day's forecasts.

## Playing on

`help` lists the commands, and `rules` gives the numbers. `record` shows how each forecaster has
done. Once you know how one errs, you can risk the narrow long lens, which reaches farther.

`undo` takes back your last order, for both crews if it named both, and shows the plan. Type it again
for the one before, as far back as the day's first. An order that was refused or changed nothing
doesn't count. There's no redo, and `go` is final.

`quit` leaves the game without asking, and so does the end of the input (Ctrl-D). That ends the
summer, unless you're saving it.

## Saving a summer

To play a summer over several sittings, start with `--save FILE` each time:

    tmp/main --save july.summer

If there's no FILE yet, a new summer starts, from `--seed` if you give one. Otherwise you go on where
you were, and a finished summer shows only its ending. Without `--save`, the game touches no file.

Each order, `undo` and night is saved before you see its reply. So you can leave by `quit`, Ctrl-D or
closing the terminal, and nothing is lost or undone. If FILE is removed as you play, the game makes
it again at the next save, or when you leave by `quit` or Ctrl-D. It only says "Saved" once FILE
holds your summer.

### When a file is refused

In these cases, the game says what's wrong in one line, exits with 2 and leaves FILE as it was:

- You give `--seed`, and FILE already exists.
- FILE can't be read, or isn't a whole, undamaged save.
- FILE can't be written, at the start or later. Its folder has to exist, and be writable too.
- Another running game has FILE open.
- FILE holds anything but what this game last saved there, when it's about to save or you leave.

### The limits of saving

- If the disk fails at a save's last step, and again as the old file is put back, FILE may hold the
  command that wasn't answered. The game then says so.
- The game checks FILE just before it replaces it. What another program writes at that very instant
  is lost, and so is what it writes later if it had FILE open from before the save.
- Stet's runtime can add a line of its own to a refusal: if the disk is failing, if the folder is
  made read-only at the very instant of a save, if FILE is a link into a folder that you can't
  enter, or if its name isn't UTF-8, which is always refused.

## What's proved, and what's only tested

The game is written in Stet, whose compiler can prove a rule for every possible game. A test only
tries some games. `stet prove --thorough` checks the proofs, and `stet test --thorough --scripts`
runs the tests.

### Cameras

This is proved:

- A camera records a flash exactly when its crew is watching, the flash is in frame and in range,
  and no hill or cloud hides it. Only the hills next to the town count, and only the cloud on the
  nearest quarter of the way.
- A camera that's under a storm records nothing, and so makes no pair.
- The reason given for a miss is true, and of several it's the first in NOTES.md's order.

Those proofs take some things as given, which are only tested. They are the compass points, the hills
that stand by each town, the moon's phase and path, how wide each lens is, and how near and far it
sees each kind of sprite.

### Pairs, points and grants

This is proved:

- A night's log has one entry for each flash, and an entry is a pair exactly when both cameras
  recorded that flash. Two crews in one town score nothing.
- A pair's points follow from its sprite and the degrees in its log entry: none below 20, and double
  from 60. So they follow from where the crews and the flash really are, allowing a degree for
  rounding: none below 19 degrees, single from 21 to 59, and double from 61.
- The points toward the next grant, and those that a review counts, are just that week's.
- Fuel comes only from a weekly review that meets its target, and never without a pair from
  different angles. A grant is 150 L, and 1 L a point, but the fourth brings no fuel.
- The expedition is over exactly when 28 nights have passed or a second grant is missed. Play goes
  on until then, unless you quit.

It's only tested that a pair's printed degrees are the nearest ones, and that the proofs use the
right tangents for 19, 21, 59 and 61 degrees. The difficulty is only tested too. Simulated players go
through whole summers, to check that careful forecasting usually wins, and that driving to the storm
or staying at home seldom or never does.

### Weather and forecasts

This is proved:

- The summer's weather is made from the seed before the first order. Nothing that you type changes
  any night's weather or forecasts, and each log is of the weather that was fixed for its night.
- The real weather stays hidden. If two games differ only in their real weather, they open alike,
  and every command but `go` gets the same reply in both. So does `go`, if that night's weather is
  the same. No such reply depends on the seed until the game ends.
- Each afternoon's forecasts are the ones made for that night, and the outlook is from the Bureau's
  for the next. A track record counts as many real storms as the past nights had.

The compiler also checks the limits in package.stet, which keep the maps, plans and logs from
remaking the weather or playing a night ahead.

Making the weather and the forecasts is only tested. So is judging which of a forecaster's calls were
hits, and how far off they were.

The proofs wouldn't notice a forecaster who just told the truth, so a test adds up the errors of 40
summers. For each forecaster and each of the 28 nights, it checks that the hits are 45 to 130 km off
on average, and that the cloud is exactly right in one of those summers at most. A single forecast
can still be right by luck.

### Orders, fuel and sleep

This is proved:

- An order reaches all the crews that it names, or none of them. It lasts for one night.
- A drive is refused for fuel or sleep exactly when there's too little, and that refusal changes
  nothing.
- Only `go` passes a night or costs anything. A night costs just what was planned, which is never
  more than you have.
- After an order that changed something, `undo` brings back the whole game as it was, with its
  orders, its plan and what's left to take back. Looking at things doesn't count, and nor does an
  order that's refused or changes nothing. At the start of a day, `undo` does nothing.

It's only tested that a valid order is accepted, that the crews get the town, square, lens and hours
that you typed, and that each drive is the shortest one.

### Saving

This is proved:

- A save's bytes read back as exactly the game that was saved, and are refused if any one byte is
  changed.
- With `--save`, each command but `quit` gets the reply that it would get without, and only once
  saving has reported success.
- "Saved" is only shown once a last check of FILE has reported success.
- Leaving an unfinished saved summer shows only the day and the file's name. Going on with it gives
  away neither its weather nor its seed.

All that happens on the disk is only tested, including that those reports of success are right. The
tests check these things:

- Every change is written to FILE, and each save is whole and lasts. A simulation kills the game,
  cuts the power and fails the disk as it saves, and scripts try a real disk.
- A file that's cut short or can't be written is refused, and a refused file isn't changed. A script
  tries read-only files and folders.
- A second game is kept out, even if several start at once.
- The game never overwrites what else was put in FILE, and you can go on after "Saved". A test mixes
  commands with copies, moves, touches and removals of FILE.
- Several sittings print what one would, and saves from before there was `undo` still open.
- The way to go on works as it's printed, for generated names and in a real shell.

### What you type and read

The proofs cover what each command does once it reaches the game. Reading your line and passing on
just that command is partly left to tests, so the proofs wouldn't notice if `plan` also ran `undo`.

It's only tested that a reply has the right words and figures:

- One test types in whole summers, and keeps its own accounts of fuel, sleep, points and grants from
  the text, including the "Next grant" line.
- Others check the maps, outlook, records, scouting, plans and logs on every day of a few summers,
  and the replies to mistakes and to `undo`.
- Saved transcripts hold the wording of several first nights and of a whole summer, and the numbers
  in `rules`.

### Crashes

The proofs don't rule out a crash. Arithmetic and indexes that aren't proved safe are checked as the
game runs.
