// These tests run the real main on a simulated machine. Those of `--save` are in saving_*.tests.
import server/scenarios { CommandResult, run_command }
import ./machine { finish, start_game, with_game }

// The transcripts hold the wording of every page, and each number that `rules` gives. If you mean
// to change one, play a test's lines with its seed, save what's printed, and read the difference.
const first_night: [u8] = embed "golden/first_night.txt"

// These leave out the opening, which is the same as in first_night.txt.
const maps_and_rules: [u8] = embed "golden/maps_and_rules.txt"
const mistakes: [u8] = embed "golden/mistakes.txt"
const one_town: [u8] = embed "golden/one_town.txt"
const under_the_storm: [u8] = embed "golden/under_the_storm.txt"
const too_little_sleep: [u8] = embed "golden/too_little_sleep.txt"

// These hold what's typed in a whole summer, and all that's printed.
const winning_lines: [u8] = embed "golden/every_grant.typed"
const every_grant: [u8] = embed "golden/every_grant.txt"

test "a night's orders lead to a morning log with a pair" with scenarios {
  with_game(() => {
    played =
      run_command("--seed 1", input: "scout r6\r\nada kiowa s7\nben otis s7 22-04\ngo\nquit\n")
    expect played.exit_code == 0 and played.stderr == ""
    expect played.stdout.contains(
      "  03:45  carrot     S9    CAPTURED      CAPTURED      51 deg, +2\n"
    )
    expect played.stdout.ends_with("start with --seed 1.\n\n")
  })
}

test "the end of the input quits, and nothing is read after quit" with scenarios {
  with_game(() => {
    expect run_command("--seed 7", input: "go") == run_command("--seed 7", input: "go\nquit\ngo\n")
  })
}

test "a game without a seed names the one that replays it" with scenarios {
  with_game(() => {
    first = run_command("", input: "go\n")
    (_, seed) = first.stdout.trim().trim_suffix(".").cut_last(' ')
    expect run_command("--seed {seed else "none"}", input: "go\n") == first
  })
}

test "a bad seed is refused" with scenarios {
  with_game(() => {
    expect run_command(each("--seed x", "--seed -1", "--seed 4294967296")).exit_code == 2
  })
}

test "the help describes saving" with scenarios {
  with_game(() => {
    expect run_command("--help").stdout.contains("--save FILE  save the summer")
  })
}

test "the README's first night, and every page around it, read as they should" with scenarios {
  with_game(() => {
    played = run_command(
      "--seed 1",
      input: "log\nscout r6\nada kiowa s7\nben otis s7 22-04\ngo\nmap last\n\nrecord\nmap hattie\nhelp\nrules\n",
    )
    expect played.stdout == first_night.utf8()
  })
}

test "maps, mistakes and badly planned nights read as they should" with scenarios {
  (lines, replies) = each(
    ("log\nmap last\nmap hattie\nmap 2\nrules\n", maps_and_rules),
    ("map 4\nscout z9\nada\nada 03-23\nada k3 k4\nada rest k3\nplan\n", mistakes),
    ("both kio s7 22:30-04:15\ngo\n", one_town),
    ("ada lamar s7\nben otis s7 long\ngo\n", under_the_storm),
    ("ada alder a9\ngo\nada pawnee\nada a9\n", too_little_sleep),
  )

  with_game(() => {
    expect finish(start_game("--seed 1"), lines) == CommandResult { stdout: replies.utf8_lossy() }
  })
}

test "a summer that wins every grant reads as it should" with scenarios {
  with_game(() => {
    expect run_command("--seed 5", input: winning_lines.utf8_lossy())
      == CommandResult { stdout: every_grant.utf8_lossy() }
  })
}
