// Leaving a saved summer says how to go on, in words that work whatever the file is called.
import shlex
import server/scenarios { CommandResult, run_command }
import ./machine { goodbye, printed_before, refusal, with_game }

// A file's name, without its folder.
type FileName = Text
  where 1 <= it.size <= 40
    and not it.has('/')
    and not it.has(0)
    and it != "."
    and it != ".."
    and it != "-"

test "leaving names the file as a shell needs it" with scenarios {
  (seed, name, lines, day) = each(
    (1, "'my july'", "ada kiowa s7\nquit\n", 1),
    (2, `'ben'\''s july'`, "quit\n", 1),
    (1, "'july$2'", "go\ngo\nquit\n", 3),
    (1, "'été'", "", 1),
    (1, "'a,b=c+d:e@f%'", "", 1),
    (1, "./Summer_2-b.v1", "quit\n", 1),
  )

  with_game(() => {
    replies = printed_before(run_command("--seed {seed}", input: lines), "== The end of the summer")
    expect run_command("--seed {seed} --save {name}", input: lines)
      == CommandResult { stdout: replies + goodbye(day, name).stdout }
  })
}

test "a name with a space goes on as it's printed, and a refusal names it bare" with scenarios {
  with_game(() => {
    _ = run_command("--seed 1 --save 'my july'", input: "ada kiowa s7\nquit\n")
    resumed = run_command("--save 'my july'", input: "ben otis s7 22-04\ngo\n").stdout
    expect resumed.contains("51 deg, +2") and resumed.ends_with(goodbye(2, "'my july'").stdout)
    expect run_command("--seed 1 --save 'my july'", input: "go\n")
      == refusal("it already exists, and --seed is only for a new summer", "my july")
  })
}

test "a name that begins with a dash goes on as it's printed" with scenarios {
  with_game(() => {
    replies = printed_before(run_command("--seed 1", input: "go\n"), "== The end of the summer")
    last_page = goodbye(2, "./-july").stdout
    expect run_command("--seed 1 --save=-july", input: "go\n")
      == CommandResult { stdout: replies + last_page }

    with_map =
      printed_before(run_command("--seed 1", input: "go\nmap\n"), "== The end of the summer")
    expect run_command("--save ./-july", input: "quit\n")
      == CommandResult { stdout: "Welcome back.\n\n{with_map[replies.size..]}{last_page}" }
  })
}

test "whatever the file is called, the words that leaving prints go on with its summer" (
  name: FileName,
) with scenarios {
  with_game(() => {
    left = run_command(shlex.join(["--seed", "1", "--save={name}"]), input: "go\n")
    (_, words) = left.stdout.cut_text("To go on, start with ")
    resumed = run_command((words else panic("it wasn't saved")).trim_suffix(".\n\n"))
    expect resumed.stdout.starts_with("Welcome back.\n\n== Day 2 of 28")
  })
}
