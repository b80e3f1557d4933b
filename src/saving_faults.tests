// The disk fails, the game is killed or the power is cut during a save.
import io
import server/scenarios { read_file_bytes, run_command }
import ./machine { finish, new_summer, refusal, same_summer, start_game, wait_for, with_game }

test "a command that can't be saved gets no reply, and leaves the file as it was" with scenarios {
  with_game(() => {
    game = start_game()
    game.type_text("ben otis\n")
    wait_for(game, "leaves 200 L.\n\n")
    before = read_file_bytes("july.summer")
    scenarios.set_disk_fault(:full)
    full = refusal("it can't be written: the disk is full")
    expect finish(game, each("go\n", "ada kiowa\n", "undo\n"), ends_input: false) == full
    expect run_command(same_summer) == full
    expect read_file_bytes("july.summer") == before
  })
}

test "whatever fails, the file holds each command that was answered, and at most one more"
    with scenarios {
  with_game(() => {
    lines = ["ada kiowa s7\n", "go\n"]

    // These are the files after the opening and after each line, when nothing fails.
    var saves: List<List<u8>?> = [none]
    for count in 0..=lines.size {
      _ = run_command("--seed 1 --save {count}", input: lines[..count].join(""))
      saves.push(read_file_bytes("{count}"))
    }

    played = simulate(() => run_command(new_summer, input: lines.join("")))
    answered = ["== Day 1", "This burns", "== Night 1"].count(text => played.stdout.contains(text))

    // A disk that fails again as a save is taken back may keep it, and then the game says so.
    is_refused = played.exit_code == 2 and not played.stderr.contains("may hold the last command")
    if is_refused { expect read_file_bytes("july.summer") == saves[answered] }
    scenarios.power_loss()
    expect saves[answered..].first_items(2).has(read_file_bytes("july.summer"))
  })
}

test "whatever fails as a removed file is made again, Saved means that it lasts" with scenarios {
  with_game(() => {
    game = start_game()
    ours = read_file_bytes("july.summer")
    scenarios.remove_file("july.summer")
    scenarios.main_host().run_function(() => io.sync("."))
    simulate(() => {
      game.close_input()
      _ = game.wait_for_exit(1m)
    })

    is_saved = game.stdout().contains("Saved")
    if game.exit_code() == 0 { expect is_saved }
    scenarios.power_loss()
    there = read_file_bytes("july.summer")
    expect there == ours or (there is none and not is_saved)
  })
}
