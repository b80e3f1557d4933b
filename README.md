# A Summer Chasing Sprites

A terminal game that reads and prints whole lines. You lead two camera crews for 28 nights, to
photograph sprites: brief red glows that can be seen above a thunderstorm only from far away.

Each afternoon you study three disagreeing forecasts, and spend fuel and sleep to place the crews
on a road map. The morning log says what each camera caught, and why it missed the rest. A flash
that both crews catch from different angles scores, and each week's points earn the next grant.

## Running it

    stet build
    tmp/main                       # a new summer
    tmp/main --seed 1              # the same weather each time
    tmp/main --save july.summer    # a summer that you can leave, and go on with another day

With `--seed 1`, type these lines for a first night. It catches one pair, and you can do better.

    scout r6
    ada kiowa s7
    ben otis s7 22-04
    go

`undo` takes back your last order, for both crews if it named both, and shows the plan. Type it again
for the one before, as far back as the day's first. An order that was refused or changed nothing
doesn't count. There's no redo, and `go` is final.

`help` lists the commands, and `rules` gives the numbers. Watch `record`: once you know how a
forecaster errs, you can risk the narrow long lens, which reaches farther.

## Saving a summer

With `--save FILE`, each order, `undo` and night is saved before you see its reply. So you can leave
by `quit`, Ctrl-D or closing the terminal, and nothing is lost or undone. Start with the same option
to go on where you were. A finished summer shows only its ending. If there's no FILE yet, a new
summer starts, from `--seed` if you give one. Without `--save`, the game touches no file.

If FILE is removed as you play, the game makes it again at the next save, or when you leave by `quit`
or Ctrl-D. It only says "Saved" once FILE holds your summer.

The game says what's wrong in one line, exits with 2 and leaves FILE as it was if:

- you give `--seed` and FILE exists
- FILE can't be read, or isn't a whole, undamaged save
- another running game has FILE open
- FILE can't be written, at the start or later. Its folder has to exist, and be writable too.
- it's about to save or you leave, and FILE holds anything but what this game last saved there

That has these limits:

- If the disk fails at a save's last step, and again as the old file is put back, FILE may hold the
  command that wasn't answered. The game then says so.
- The game checks FILE just before it replaces it. What another program writes at that very instant
  is lost, and so is what it writes later if it had FILE open from before the save.
- Stet's runtime can add a line of its own to a refusal: if the disk is failing, if the folder is
  made read-only at the very instant of a save, if FILE is a link into a folder that you can't
  enter, or if its name isn't UTF-8, which is always refused.

## What's proved

- A camera records a flash exactly when its crew is watching, the flash is in frame and in range,
  and no hill or cloud hides it. Only the hills next to the town count, and only the cloud on the
  nearest quarter of the way. The reason given for a miss is true, and of several it's the first in
  NOTES.md's order.
- A camera that's under a storm records nothing, and so makes no pair.
- A night's log has one entry for each flash, and an entry is a pair exactly when both cameras
  recorded that flash. Two crews in one town score nothing.
- The summer's weather is made from the seed before the first order. Nothing that you type changes
  any night's weather or forecasts, and each log is of the weather that was fixed for its night.
- The real weather stays hidden. If two games differ only in their real weather, they open alike,
  and every command but `go` gets the same reply in both. So does `go`, if that night's weather is
  the same. No such reply depends on the seed until the game ends.
- Each afternoon's forecasts are the ones made for that night, and the outlook is from the Bureau's
  for the next. A track record counts as many real storms as the past nights had.
- A drive is refused for fuel or sleep exactly when there's too little, and that refusal changes
  nothing. An order lasts for one night.
- An order is taken whole or not at all. What's proved is that it reaches all the crews that it
  names or none. That they get the town, square, lens and hours that you typed is only tested.
- After an order that changed something, `undo` brings back the whole game as it was, with its
  orders, its plan and what's left to take back. Looking at things doesn't count, and nor does an
  order that's refused or changes nothing. At the start of a day, `undo` does nothing.
- Only `go` passes a night or costs anything. A night costs just what was planned, which is never
  more than you have.
- A pair's points follow from its sprite and the degrees in its log entry: none below 20, and double
  from 60. So they follow from where the crews and the flash really are, allowing a degree for
  rounding: none below 19 degrees, single from 21 to 59, and double from 61.
- The points toward the next grant, and those that a review counts, are just that week's.
- Fuel comes only from a weekly review that meets its target, and never without a pair from
  different angles. A grant is 150 L, and 1 L a point, but the fourth brings no fuel.
- The expedition is over exactly when 28 nights have passed or a second grant is missed. Play goes
  on until then, unless you quit.
- A save's bytes read back as exactly the game that was saved, and are refused if any one byte is
  changed.
- With `--save`, each command but `quit` gets the reply that it would get without, and only once
  saving has reported success. That every change is really written to FILE is only tested.
- Leaving an unfinished saved summer shows only the day and the file's name. Going on with it gives
  away neither its weather nor its seed.
- "Saved" is only shown once a last check of FILE has reported success. That the check is right is
  only tested.

## Where the proofs stop

They cover what each command does once it reaches the game. Reading your line and passing on just
that command is partly left to tests, so the proofs wouldn't notice if `plan` also ran `undo`.

They say that a reply hides the real weather, but not that it prints the right words and figures.
They take the forecasts as they were made, so they wouldn't notice a forecaster who just told the
truth. They also take as given:

- the compass points, and the tangents of 19, 21, 59 and 61 degrees
- that a pair's printed degrees are the nearest ones
- which hills stand by a town, and the shortest drives
- the moon's phase and path
- how wide each lens is, and how near and far it sees each kind of sprite

They don't rule out a crash. Arithmetic and indexes that aren't proved safe are checked at run time.
The limits in package.stet, which the compiler checks, keep the maps, plans and logs from remaking
the weather or playing a night ahead.

## What's only tested

- All that the proofs take as given, above.
- Making the weather and the forecasts, including that no forecaster tells the truth on any night.
- Which of a forecaster's calls count as hits, and how far off they were.
- Reading commands and passing them on, the replies to mistakes, and that a valid order is accepted.
- What `undo` prints, and that saves from before there was `undo` still open.
- All that a save does on the disk: that it's whole and lasts, that a second game is kept out, and
  that a refused file isn't changed. A simulation kills the game, cuts the power and fails the disk
  as it saves, and others start two or three games at once. Scripts try a real disk, and read-only
  files and folders.
- That the game never overwrites what else was put in FILE, and that you can go on after "Saved". A
  test mixes commands with copies, moves, touches and removals of FILE.
- That the way to go on works as it's printed, for generated names and in a real shell.
- That a save that's cut short is refused, and that several sittings print what one would.
- All that's printed. One test types in whole summers, and keeps its own accounts of fuel, sleep,
  points and grants from the text, including the "Next grant" line. Others check the maps, outlook,
  records, scouting, plans and logs on every day of a few summers. A saved transcript of the first
  night holds the wording, and the numbers in `rules`.
- The difficulty. Simulated players go through whole summers, to check that careful forecasting
  wins, and that driving to the storm or staying at home doesn't.
