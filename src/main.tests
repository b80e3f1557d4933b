// These tests run the real main on a simulated machine.
import server/scenarios { run_command }

fn with_game(scene: fn()) { scenarios.run(main, autostart: false, scene) }

test "a night's orders lead to a morning log with a pair" with scenarios {
  with_game(() => {
    played =
      run_command("--seed 1", input: "scout r6\r\nada kiowa s7\nben otis s7 22-04\ngo\nquit\n")
    expect played.exit_code == 0 and played.stderr == ""
    expect played.stdout.contains(
      "  03:45  carrot     S9    CAPTURED      CAPTURED      51 deg, +2\n"
    )
    expect played.stdout.ends_with("start with --seed 1.\n\n")
  })
}

test "the end of the input quits, and nothing is read after quit" with scenarios {
  with_game(() => {
    expect run_command("--seed 7", input: "go") == run_command("--seed 7", input: "go\nquit\ngo\n")
  })
}

test "a game without a seed names the one that replays it" with scenarios {
  with_game(() => {
    first = run_command("", input: "go\n")
    (_, seed) = first.stdout.trim().trim_suffix(".").cut_last(' ')
    expect run_command("--seed {seed else "none"}", input: "go\n") == first
  })
}

test "a bad seed is refused" with scenarios {
  with_game(() => {
    expect run_command(each("--seed x", "--seed -1", "--seed 4294967296")).exit_code == 2
  })
}

// This holds the wording of every page, and each number that `rules` gives. If you mean to change
// one, play these lines with `--seed 1`, save what's printed, and read the difference.
const first_night: [u8] = embed "golden/first_night.txt"

test "the README's first night, and every page around it, read as they should" with scenarios {
  with_game(() => {
    played = run_command(
      "--seed 1",
      input: "log\nscout r6\nada kiowa s7\nben otis s7 22-04\ngo\nmap last\n\nrecord\nmap hattie\nhelp\nrules\n",
    )
    expect played.stdout == first_night.utf8()
  })
}
