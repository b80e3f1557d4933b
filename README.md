# A Summer Chasing Sprites

A terminal game that reads and prints whole lines. You lead two camera crews for 28 nights, to
photograph sprites: brief red glows that can be seen above a thunderstorm only from far away.

Each afternoon you study three disagreeing forecasts, and spend fuel and sleep to place the crews
on a road map. The morning log says what each camera caught, and why it missed the rest. A flash
that both crews catch from different angles scores, and each week's points earn the next grant.

## Running it

    stet build
    tmp/main             # a new summer
    tmp/main --seed 1    # the same weather each time

With `--seed 1`, type these lines for a first night. It catches one pair, and you can do better.

    scout r6
    ada kiowa s7
    ben otis s7 22-04
    go

`help` lists the commands, and `rules` gives the numbers. Watch `record`: once you know how a
forecaster errs, you can risk the narrow long lens, which reaches farther.

## What's proved

- A camera records a flash exactly when its crew is watching, the flash is in frame and in range,
  and no hill or cloud is in the line of sight. The reason given for a miss is true.
- A camera that's under a storm records nothing.
- A night's log has one entry for each flash, and an entry is a pair exactly when both cameras
  recorded that flash. Two crews in one town score nothing.
- Nothing that you type changes any night's weather or forecasts, and each log is of the weather
  that was fixed for its night.
- A drive is refused for fuel or sleep exactly when there's too little, and that refusal changes
  nothing. A night costs just what was planned, which is never more than you have.
- Fuel comes only from a weekly review that meets its target, and never without a pair from
  different angles.

## What's only tested

The proofs take some measurements as given, and those are tested: distances and compass points,
which hills stand by a town, where a cloud has drifted, the moon's glare and the shortest drives.
So are making the weather and forecasts, reading commands, and all that's printed. Simulated players
go through whole summers, to check that careful forecasting wins, and that driving to the storm or
staying at home doesn't. Arithmetic and indexes that aren't proved safe are checked at run time.
