// Several games try to use one file.
import file_details
import sim
import system
import server/scenarios { read_file_bytes, run_command, start_command }
import ./machine {
  finish, goodbye, new_summer, refusal, same_summer, start_game, wait_for, wait_for_result,
  with_game,
}

test "a second game is refused until the first is killed, which loses nothing" with scenarios {
  with_game(() => {
    first = start_game()
    first.type_text("go\n")
    wait_for(first, "== Night 1")
    before = read_file_bytes("july.summer")
    expect run_command(same_summer, input: "go\n") == refusal("another running game has it open")
    expect read_file_bytes("july.summer") == before

    first.type_text("ada kiowa\n")
    wait_for(first, "This burns")
    first.signal(:kill)
    _ = first.wait_for_exit(1s)
    resumed = run_command(same_summer).stdout
    expect resumed.contains("== Day 2 of 28") and resumed.contains("Ada: drives 169 km to Kiowa")
  })
}

test "two games at once never play the same night" with scenarios {
  with_game(() => {
    _ = run_command(new_summer)
    scenarios.check_concurrent(
      same_summer,
      same_summer,
      busy: ["another running game"],
      first_input: "go\ngo\n",
      second_input: "go\n",
    )
  })
}

test "of games that start together, one plays on, and no night is played twice" with scenarios {
  (count, is_new) = (each(2, 3), each(true, false))
  with_game(() => {
    if not is_new { _ = run_command(new_summer) }
    played = simulate(only: [], () => {
      sim.set_max_delay(4s)
      games = List.filled_by(count, _ => start_command(same_summer, piped_input: "go\n".bytes))
      games.map(game => wait_for_result(game, 1h))
    })

    // A game that's refused has shown nothing. One that starts late may play the next night.
    in_use = refusal("another running game has it open")
    nights = played.count(game => game.exit_code == 0)
    expect nights >= 1 and played.all(game => game.exit_code == 0 or game == in_use)
    for night in 1..=nights {
      expect played.count(game => game.stdout.contains("== Night {night},")) == 1
    }

    expect run_command(same_summer).stdout.ends_with(goodbye(nights + 1).stdout)
  })
}

test "a game plays on though one that started with it is still trying to make the file"
    with scenarios {
  with_game(() => {
    game = start_game()

    // This is the other game, which saw no file, and is slow to find out that it has lost.
    scenarios.main_host()
      .run_function(() => file_details.with_parent("july.summer", (folder, name) => {
        :ok(draft) = system.Disk.draft(folder.handle, name, :nothing, 0o666) else panic("no draft")
        game.type_text("go\n")
        scenarios.wait(1m)
        _ = system.Disk.unlink(draft)
      }))

    played = finish(game, "")
    expect played.stderr == "" and played.stdout.ends_with(goodbye(2).stdout)
  })
}
