// A saved summer goes on, in a later sitting, just where it left off.
import server/scenarios { read_file_bytes, run_command, write_file }
import ./machine { new_summer, printed_before, same_summer, with_game }
import ./typing { SavingLine }

// This holds what each sitting of the first test prints.
const sittings: [u8] = embed "golden/sittings.txt"

// The last version without `undo` saved this, after the lines that its test types. Don't renew it.
const before_undo: [u8] = embed "golden/before_undo.summer"

// Fourteen nights would be needed to end the summer.
type Lines = List<SavingLine> where it.size <= 12

test "a summer is played in four sittings, and then shows only its ending" with scenarios {
  with_game(() => {
    played = [
      run_command(new_summer, input: "ada kiowa s7\nquit\n"),
      run_command(same_summer, input: "ben otis s7 22-04\ngo\n"),
      run_command(same_summer, input: "log\nmap last\nrecord\n{"go\n".repeat(6)}quit\n"),
      run_command(same_summer, input: "go\n".repeat(7)),
      run_command(same_summer, input: "go\n"),
    ]
    expect played.all(sitting => sitting.exit_code == 0 and sitting.stderr == "")
    expect played.map(sitting => sitting.stdout).join("(a new sitting)\n") == sittings.utf8()
  })
}

test "going on shows the plan just when a crew has a drive or a watch" with scenarios {
  (orders, has_plan) = each(
    ("ada kiowa", true),
    ("ben s7", true),
    ("both long 23-03", false),
    ("both kiowa s7\nboth rest", false),
    ("ada kiowa s7\ngo", false),
  )

  with_game(() => {
    _ = run_command(new_summer, input: orders)
    expect run_command(same_summer).stdout.contains("This burns") == has_plan
  })
}

test "a sitting for each command gets the replies of a game played straight through" (
  seed: u32,
  lines: Lines,
) with scenarios {
  with_game(() => {
    straight = run_command("--seed {seed}", input: lines.map(line => "{line.text}\n").join(""))
    var replies = printed_before(run_command("--seed {seed} {same_summer}"), "Saved on day")
    for line in lines {
      greeting = printed_before(run_command(same_summer), "Saved on day")
      sitting = printed_before(run_command(same_summer, input: line.text), "Saved on day")
      replies.add(sitting.strip_prefix(greeting) else panic("it opened another way"))
    }

    expect replies == printed_before(straight, "== The end of the summer")
  })
}

test "undo reaches the orders of earlier sittings, and is saved itself" with scenarios {
  with_game(() => {
    _ = run_command(new_summer, input: "ada kiowa s7\n")
    before = read_file_bytes("july.summer")
    _ = run_command(same_summer, input: "both otis long\nboth rest\n")
    expect run_command(same_summer, input: "undo\n").stdout
      .contains("Order taken back.\n\nAda: drives 538 km to Otis")
    expect run_command(same_summer, input: "undo\n").stdout
      .contains("Order taken back.\n\nAda: drives 169 km to Kiowa")
    expect read_file_bytes("july.summer") == before
  })
}

test "a save from before undo goes on, and only newer orders can be taken back" with scenarios {
  with_game(() => {
    _ = run_command(new_summer, input: "ada kiowa s7\nben otis s7 22-04\ngo\nada lamar r6 long\n")
    write_file("old.summer", before_undo)
    lines = "log\nada rest\nundo\n"
    newer = printed_before(run_command(same_summer, input: lines), "Saved on day")
    older = run_command("--save old.summer", input: "{lines}undo\n")
    expect newer.contains("Order taken back.\n\nAda: drives 200 km to Lamar")
    expect printed_before(older, "Saved on day") == "{newer}There's no order to take back.\n\n"
  })
}
