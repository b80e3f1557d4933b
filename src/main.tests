// These tests run the real main on a simulated machine.
import file_changes
import file_details
import server/scenarios {
  CommandResult, HostProcess, read_file, read_file_bytes, run_command, start_command, write_file,
}
import shlex
import sim
import ./machine {
  finish, goodbye, new_summer, printed_before, refusal, same_summer, start_game, wait_for,
  wait_for_result, with_game,
}
import ./saved

test "a night's orders lead to a morning log with a pair" with scenarios {
  with_game(() => {
    played =
      run_command("--seed 1", input: "scout r6\r\nada kiowa s7\nben otis s7 22-04\ngo\nquit\n")
    expect played.exit_code == 0 and played.stderr == ""
    expect played.stdout.contains(
      "  03:45  carrot     S9    CAPTURED      CAPTURED      51 deg, +2\n"
    )
    expect played.stdout.ends_with("start with --seed 1.\n\n")
  })
}

test "the end of the input quits, and nothing is read after quit" with scenarios {
  with_game(() => {
    expect run_command("--seed 7", input: "go") == run_command("--seed 7", input: "go\nquit\ngo\n")
  })
}

test "a game without a seed names the one that replays it" with scenarios {
  with_game(() => {
    first = run_command("", input: "go\n")
    (_, seed) = first.stdout.trim().trim_suffix(".").cut_last(' ')
    expect run_command("--seed {seed else "none"}", input: "go\n") == first
  })
}

test "a bad seed is refused" with scenarios {
  with_game(() => {
    expect run_command(each("--seed x", "--seed -1", "--seed 4294967296")).exit_code == 2
  })
}

// This holds the wording of every page, and each number that `rules` gives. If you mean to change
// one, play these lines with `--seed 1`, save what's printed, and read the difference.
const first_night: [u8] = embed "golden/first_night.txt"

test "the README's first night, and every page around it, read as they should" with scenarios {
  with_game(() => {
    played = run_command(
      "--seed 1",
      input: "log\nscout r6\nada kiowa s7\nben otis s7 22-04\ngo\nmap last\n\nrecord\nmap hattie\nhelp\nrules\n",
    )
    expect played.stdout == first_night.utf8()
  })
}

// Each holds what the test below gets after the opening, which is the same as in first_night.txt.
const maps_and_rules: [u8] = embed "golden/maps_and_rules.txt"
const mistakes: [u8] = embed "golden/mistakes.txt"
const one_town: [u8] = embed "golden/one_town.txt"
const under_the_storm: [u8] = embed "golden/under_the_storm.txt"
const too_little_sleep: [u8] = embed "golden/too_little_sleep.txt"

test "maps, mistakes and badly planned nights read as they should" with scenarios {
  (lines, replies) = each(
    ("log\nmap last\nmap hattie\nmap 2\nrules\n", maps_and_rules),
    ("map 4\nscout z9\nada\nada 03-23\nada k3 k4\nada rest k3\nplan\n", mistakes),
    ("both kio s7 22:30-04:15\ngo\n", one_town),
    ("ada lamar s7\nben otis s7 long\ngo\n", under_the_storm),
    ("ada alder a9\ngo\nada pawnee\nada a9\n", too_little_sleep),
  )

  with_game(() => {
    expect finish(start_game("--seed 1"), lines) == CommandResult { stdout: replies.utf8_lossy() }
  })
}

// These hold what's typed in a whole summer, and all that's printed.
const winning_lines: [u8] = embed "golden/every_grant.typed"
const every_grant: [u8] = embed "golden/every_grant.txt"

test "a summer that wins every grant reads as it should" with scenarios {
  with_game(() => {
    expect run_command("--seed 5", input: winning_lines.utf8_lossy())
      == CommandResult { stdout: every_grant.utf8_lossy() }
  })
}

test "the help describes saving" with scenarios {
  with_game(() => {
    expect run_command("--help").stdout.contains("--save FILE  save the summer")
  })
}

// This holds what each of the sittings below prints.
const sittings: [u8] = embed "golden/sittings.txt"

test "a summer is played in four sittings, and then shows only its ending" with scenarios {
  with_game(() => {
    played = [
      run_command(new_summer, input: "ada kiowa s7\nquit\n"),
      run_command(same_summer, input: "ben otis s7 22-04\ngo\n"),
      run_command(same_summer, input: "log\nmap last\nrecord\n{"go\n".repeat(6)}quit\n"),
      run_command(same_summer, input: "go\n".repeat(7)),
      run_command(same_summer, input: "go\n"),
    ]
    expect played.all(sitting => sitting.exit_code == 0 and sitting.stderr == "")
    expect played.map(sitting => sitting.stdout).join("(a new sitting)\n") == sittings.utf8()
  })
}

test "going on shows the plan just when a crew has a drive or a watch" with scenarios {
  (orders, has_plan) = each(
    ("ada kiowa", true),
    ("ben s7", true),
    ("both long 23-03", false),
    ("both kiowa s7\nboth rest", false),
    ("ada kiowa s7\ngo", false),
  )

  with_game(() => {
    _ = run_command(new_summer, input: orders)
    expect run_command(same_summer).stdout.contains("This burns") == has_plan
  })
}

test "undo reaches the orders of earlier sittings, and is saved itself" with scenarios {
  with_game(() => {
    _ = run_command(new_summer, input: "ada kiowa s7\n")
    before = read_file_bytes("july.summer")
    _ = run_command(same_summer, input: "both otis long\nboth rest\n")
    expect run_command(same_summer, input: "undo\n").stdout
      .contains("Order taken back.\n\nAda: drives 538 km to Otis")
    expect run_command(same_summer, input: "undo\n").stdout
      .contains("Order taken back.\n\nAda: drives 169 km to Kiowa")
    expect read_file_bytes("july.summer") == before
  })
}

// The last version without `undo` saved this, after the lines in the test below. Don't renew it.
const before_undo: [u8] = embed "golden/before_undo.summer"

test "a save from before undo goes on, and only newer orders can be taken back" with scenarios {
  with_game(() => {
    _ = run_command(new_summer, input: "ada kiowa s7\nben otis s7 22-04\ngo\nada lamar r6 long\n")
    write_file("old.summer", before_undo)
    lines = "log\nada rest\nundo\n"
    newer = printed_before(run_command(same_summer, input: lines), "Saved on day")
    older = run_command("--save old.summer", input: "{lines}undo\n")
    expect newer.contains("Order taken back.\n\nAda: drives 200 km to Lamar")
    expect printed_before(older, "Saved on day") == "{newer}There's no order to take back.\n\n"
  })
}

test "a seed is refused for a file that exists, whatever is in it" with scenarios {
  with_game(() => {
    if each(true, false) { _ = run_command(new_summer) } else { write_file("july.summer", "") }
    before = read_file_bytes("july.summer")
    expect run_command("--seed {each(1, 2)} {same_summer}", input: "go\n")
      == refusal("it already exists, and --seed is only for a new summer")
    expect read_file_bytes("july.summer") == before
  })
}

test "a file that isn't a whole save is refused, and left as it was" with scenarios {
  with_game(() => {
    _ = run_command(new_summer)
    saved = read_file_bytes("july.summer") else panic("it wasn't saved")
    contents: List<u8> = match each(0..4) {
      0 => []
      1 => copy "buy more film\n".bytes
      2 => copy saved[..saved.size - 1]
      else => concat([saved[..500], [saved[500] ^ 1], saved[501..]])
    }

    write_file("notes.txt", contents)
    expect run_command("--save notes.txt", input: "go\n")
      == refusal("it isn't a saved summer, or it's damaged", "notes.txt")
    expect read_file_bytes("notes.txt") == contents
  })
}

test "a read-only save is refused at the start, unless its summer is over" with scenarios {
  is_over = each(true, false)
  with_game(() => {
    _ = run_command(new_summer, input: "go\n".repeat(if is_over { 14 } else { 13 }))
    writable = run_command(same_summer)
    scenarios.main_host().run_function(() => file_details.chmod("july.summer", 0o444))
    expect run_command(same_summer)
      == if is_over { writable } else { refusal("it can't be written: access is denied") }
  })
}

test "a missing folder isn't made, and a folder isn't a save" with scenarios {
  with_game(() => {
    expect run_command("--seed 1 --save nowhere/july.summer", input: "go\n")
      == refusal("it can't be written: no such file or folder", "nowhere/july.summer")
    expect read_file("nowhere/july.summer") is none
    write_file("saves/notes.txt", "")
    expect run_command("--save saves") == refusal("it can't be read: it's a folder", "saves")
  })
}

test "a second game is refused until the first is killed, which loses nothing" with scenarios {
  with_game(() => {
    first = start_game()
    first.type_text("go\n")
    wait_for(first, "== Night 1")
    before = read_file_bytes("july.summer")
    expect run_command(same_summer, input: "go\n") == refusal("another running game has it open")
    expect read_file_bytes("july.summer") == before

    first.type_text("ada kiowa\n")
    wait_for(first, "This burns")
    first.signal(:kill)
    _ = first.wait_for_exit(1s)
    resumed = run_command(same_summer).stdout
    expect resumed.contains("== Day 2 of 28") and resumed.contains("Ada: drives 169 km to Kiowa")
  })
}

test "two games at once never play the same night" with scenarios {
  with_game(() => {
    _ = run_command(new_summer)
    scenarios.check_concurrent(
      same_summer,
      same_summer,
      busy: ["another running game"],
      first_input: "go\ngo\n",
      second_input: "go\n",
    )
  })
}

test "a command that can't be saved gets no reply, and leaves the file as it was" with scenarios {
  with_game(() => {
    game = start_game()
    game.type_text("ben otis\n")
    wait_for(game, "leaves 200 L.\n\n")
    before = read_file_bytes("july.summer")
    scenarios.set_disk_fault(:full)
    full = refusal("it can't be written: the disk is full")
    expect finish(game, each("go\n", "ada kiowa\n", "undo\n"), ends_input: false) == full
    expect run_command(same_summer) == full
    expect read_file_bytes("july.summer") == before
  })
}

test "whatever fails, the file holds each command that was answered, and at most one more"
    with scenarios {
  with_game(() => {
    lines = ["ada kiowa s7\n", "go\n"]

    // These are the files after the opening and after each line, when nothing fails.
    var saves: List<List<u8>?> = [none]
    for count in 0..=lines.size {
      _ = run_command("--seed 1 --save {count}", input: lines[..count].join(""))
      saves.push(read_file_bytes("{count}"))
    }

    played = simulate(() => run_command(new_summer, input: lines.join("")))
    answered = ["== Day 1", "This burns", "== Night 1"].count(text => played.stdout.contains(text))

    // A disk that fails again as a save is taken back may keep it, and then the game says so.
    is_refused = played.exit_code == 2 and not played.stderr.contains("may hold the last command")
    if is_refused { expect read_file_bytes("july.summer") == saves[answered] }
    scenarios.power_loss()
    expect saves[answered..].first_items(2).has(read_file_bytes("july.summer"))
  })
}

table Line | text: Str {
  go       | "go"
  far      | "ada dunning p8 long"
  near     | "ben jasper"
  aim      | "both p8 22:15-04"
  lens     | "ben long"
  rest     | "both rest"
  undo     | "undo"
  map      | "map hattie"
  plan     | "plan"
  log      | "log"
  last     | "map last"
  record   | "record"
  mistake  | "ada nowhere"
}

// Fourteen nights would be needed to end the summer.
type Lines = List<Line> where it.size <= 12

test "a sitting for each command gets the replies of a game played straight through" (
  seed: u32,
  lines: Lines,
) with scenarios {
  with_game(() => {
    straight = run_command("--seed {seed}", input: lines.map(line => "{line.text}\n").join(""))
    var replies = printed_before(run_command("--seed {seed} {same_summer}"), "Saved on day")
    for line in lines {
      greeting = printed_before(run_command(same_summer), "Saved on day")
      sitting = printed_before(run_command(same_summer, input: line.text), "Saved on day")
      replies.add(sitting.strip_prefix(greeting) else panic("it opened another way"))
    }

    expect replies == printed_before(straight, "== The end of the summer")
  })
}

// As `cp` or `>` does, this writes into the file that's there.
fn copy_onto_save(contents: [u8]) {
  scenarios.main_host()
    .run_function(() => file_changes.create("july.summer", durable: false).add(contents))
}

fn summer_on_day(day: Int) -> List<u8> {
  var session = Session(2)
  for _ in 1..day { _ = session.respond("go") }
  saved.encode(session)
}

const replaced = "it can't be written: another file has been put in its place"

test "what's copied onto the file during a game is left, and the order refused" with scenarios {
  with_game(() => {
    game = start_game()
    other = if each(true, false) { summer_on_day(10) } else { copy "notes\n".bytes }
    copy_onto_save(other)
    expect finish(game, "ada kiowa\n") == refusal(replaced)
    expect read_file_bytes("july.summer") == other
  })
}

// What another program may do to the file during a game.
type Meddling = copy_onto(Contents) | move_onto(Contents) | touch | remove
type Contents = same | first_day | other_summer | flipped(u16) | cut_short(u16) | longer | empty

// Returns what's in the file afterward. `ours` is what the game last saved.
fn meddle(meddling: Meddling, ours: [u8]) -> List<u8>? {
  host = scenarios.main_host()
  match meddling {
    :copy_onto(contents) => copy_onto_save(contents.bytes(ours))
    :move_onto(contents) =>
      host.run_function(() => io.save("july.summer", contents.bytes(ours), durable: false))
    :touch => if read_file_bytes("july.summer") is not none {
      time = system.FileTime.from_seconds(1)
      host.run_function(() => file_details.set_times("july.summer", time, time))
    }
    :remove => scenarios.remove_file("july.summer")
  }

  read_file_bytes("july.summer")
}

fn Contents.bytes(self, ours: [u8]) -> List<u8> {
  match self {
    :same => copy ours
    :first_day => saved.encode(Session(1))
    :other_summer => summer_on_day(2)
    :flipped(from_end) => {
      at = ours.size - 1 - Int(from_end) % ours.size
      concat([ours[..at], [ours[at] ^ 1], ours[at + 1..]])
    }
    :cut_short(by) => copy ours[..ours.size - 1 - Int(by) % ours.size]
    :longer => concat([ours, "\n"])
    :empty => []
  }
}

fn stat_of_save() -> system.Stat? {
  scenarios.main_host().run_function(() => io.stat("july.summer"))
}

type Step = play(Line) | meddle(Meddling)
type Steps = List<Step> where it.size <= 12

test "whatever is done to the file, a game replaces only its own save, and Saved is true" (
  steps: Steps,
  types_quit: Bool,
) with scenarios {
  with_game(() => {
    game = start_game()
    var session = Session(1)
    var ours = saved.encode(session)
    var there: List<u8>? = copy ours
    for step in steps {
      match step {
        :meddle(meddling) => there = meddle(meddling, ours)
        :play(line) => {
          reply = session.respond(line.text)
          next = saved.encode(session)
          if next != ours {
            if there is not none and there != ours {
              expect finish(game, "{line.text}\n") == refusal(replaced)
              expect read_file_bytes("july.summer") == there
              return
            }

            ours = next
            there = copy ours
          }

          printed = game.stdout()
          game.type_text("{line.text}\n")
          scenarios.wait(1s)
          expect game.stdout() == "{printed}{reply.lines.join("\n")}\n\n"
          expect read_file_bytes("july.summer") == there
        }
      }
    }

    before = stat_of_save()
    left = finish(game, if types_quit { "quit\n" } else { "" })
    if there is not none { expect stat_of_save() == before }
    if there is none or there == ours {
      expect left == goodbye(session.game.day() + 1)
      expect run_command(same_summer).stdout.starts_with(session.reopening().lines.join("\n"))
    } else {
      expect left == refusal(replaced)
    }

    expect read_file_bytes("july.summer") == (there else ours)
  })
}

test "what's put in the file while a slow disk is writing a save is left" with scenarios {
  meddling: Meddling = each(:copy_onto(:flipped(0)), :move_onto(:flipped(0)))
  with_game(() => {
    game = start_game()
    scenarios.set_disk_fault(:slow(500ms))
    game.type_text("go\n")
    scenarios.wait(100ms)
    scenarios.set_disk_fault(:ok)
    there = meddle(meddling, saved.encode(Session(1)))
    expect finish(game, "") == refusal(replaced)
    expect read_file_bytes("july.summer") == there
  })
}

test "a save that fails at its last step isn't taken back over what was put there" with scenarios {
  with_game(() => {
    game = start_game()
    scenarios.set_disk_fault(:slow(500ms))
    game.type_text("go\n")
    scenarios.wait(700ms)
    expect read_file_bytes("july.summer") != saved.encode(Session(1))
    copy_onto_save("notes\n")
    scenarios.set_disk_fault(:ok)
    scenarios.main_host().edit_disk(disk => { disk.failing_syncs = 1 })
    expect finish(game, "").exit_code == 2
    expect read_file("july.summer") == "notes\n"
  })
}

test "leaving makes a removed file again, and is refused for one that's cut short or replaced"
    with scenarios {
  meddling: Meddling = each(:remove, :copy_onto(:cut_short(100)), :move_onto(:other_summer))
  with_game(() => {
    game = start_game()
    game.type_text("go\ngo\n")
    wait_for(game, "== Night 2")
    ours = read_file_bytes("july.summer") else panic("it wasn't saved")
    there = meddle(meddling, ours)
    expect finish(game, each("quit\n", ""))
      == if there is none { goodbye(3) } else { refusal(replaced) }
    expect read_file_bytes("july.summer") == (there else ours)
  })
}

test "leaving is refused if the file's folder is gone too" with scenarios {
  with_game(() => {
    write_file("saves/notes.txt", "")
    game = start_game("--save saves/july")
    scenarios.main_host().run_function(() => io.remove_tree("saves"))
    expect finish(game, each("quit\n", ""))
      == refusal("it can't be written: no such file or folder", "saves/july")
  })
}

test "whatever fails as a removed file is made again, Saved means that it lasts" with scenarios {
  with_game(() => {
    game = start_game()
    ours = read_file_bytes("july.summer")
    scenarios.remove_file("july.summer")
    scenarios.main_host().run_function(() => io.sync("."))
    simulate(() => {
      game.close_input()
      _ = game.wait_for_exit(1m)
    })

    is_saved = game.stdout().contains("Saved")
    if game.exit_code() == 0 { expect is_saved }
    scenarios.power_loss()
    there = read_file_bytes("july.summer")
    expect there == ours or (there is none and not is_saved)
  })
}

test "leaving names the file as a shell needs it" with scenarios {
  (seed, name, lines, day) = each(
    (1, "'my july'", "ada kiowa s7\nquit\n", 1),
    (2, `'ben'\''s july'`, "quit\n", 1),
    (1, "'july$2'", "go\ngo\nquit\n", 3),
    (1, "'été'", "", 1),
    (1, "'a,b=c+d:e@f%'", "", 1),
    (1, "./Summer_2-b.v1", "quit\n", 1),
  )

  with_game(() => {
    replies = printed_before(run_command("--seed {seed}", input: lines), "== The end of the summer")
    expect run_command("--seed {seed} --save {name}", input: lines)
      == CommandResult { stdout: replies + goodbye(day, name).stdout }
  })
}

test "a name with a space goes on as it's printed, and a refusal names it bare" with scenarios {
  with_game(() => {
    _ = run_command("--seed 1 --save 'my july'", input: "ada kiowa s7\nquit\n")
    resumed = run_command("--save 'my july'", input: "ben otis s7 22-04\ngo\n").stdout
    expect resumed.contains("51 deg, +2") and resumed.ends_with(goodbye(2, "'my july'").stdout)
    expect run_command("--seed 1 --save 'my july'", input: "go\n")
      == refusal("it already exists, and --seed is only for a new summer", "my july")
  })
}

test "a name that begins with a dash goes on as it's printed" with scenarios {
  with_game(() => {
    replies = printed_before(run_command("--seed 1", input: "go\n"), "== The end of the summer")
    last_page = goodbye(2, "./-july").stdout
    expect run_command("--seed 1 --save=-july", input: "go\n")
      == CommandResult { stdout: replies + last_page }

    with_map =
      printed_before(run_command("--seed 1", input: "go\nmap\n"), "== The end of the summer")
    expect run_command("--save ./-july", input: "quit\n")
      == CommandResult { stdout: "Welcome back.\n\n{with_map[replies.size..]}{last_page}" }
  })
}

expect as_typed("-july") == "./-july" and as_typed("-my july") == "'./-my july'"

// A file's name, without its folder.
type FileName = Text
  where 1 <= it.size <= 40
    and not it.has('/')
    and not it.has(0)
    and it != "."
    and it != ".."
    and it != "-"

test "whatever the file is called, the words that leaving prints go on with its summer" (
  name: FileName,
) with scenarios {
  with_game(() => {
    left = run_command(shlex.join(["--seed", "1", "--save={name}"]), input: "go\n")
    (_, words) = left.stdout.cut_text("To go on, start with ")
    resumed = run_command((words else panic("it wasn't saved")).trim_suffix(".\n\n"))
    expect resumed.stdout.starts_with("Welcome back.\n\n== Day 2 of 28")
  })
}

test "a game plays on though one that started with it is still trying to make the file"
    with scenarios {
  with_game(() => {
    game = start_game()

    // This is the other game, which saw no file, and is slow to find out that it has lost.
    scenarios.main_host()
      .run_function(() => file_details.with_parent("july.summer", (folder, name) => {
        :ok(draft) = system.Disk.draft(folder.handle, name, :nothing, 0o666) else panic("no draft")
        game.type_text("go\n")
        scenarios.wait(1m)
        _ = system.Disk.unlink(draft)
      }))

    played = finish(game, "")
    expect played.stderr == "" and played.stdout.ends_with(goodbye(2).stdout)
  })
}

test "of games that start together, one plays on, and no night is played twice" with scenarios {
  (count, is_new) = (each(2, 3), each(true, false))
  with_game(() => {
    if not is_new { _ = run_command(new_summer) }
    played = simulate(only: [], () => {
      sim.set_max_delay(4s)
      games = List.filled_by(count, _ => start_command(same_summer, piped_input: "go\n".bytes))
      games.map(game => wait_for_result(game, 1h))
    })

    // A game that's refused has shown nothing. One that starts late may play the next night.
    in_use = refusal("another running game has it open")
    nights = played.count(game => game.exit_code == 0)
    expect nights >= 1 and played.all(game => game.exit_code == 0 or game == in_use)
    for night in 1..=nights {
      expect played.count(game => game.stdout.contains("== Night {night},")) == 1
    }

    expect run_command(same_summer).stdout.ends_with(goodbye(nights + 1).stdout)
  })
}
