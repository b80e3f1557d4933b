// A file that can't be used is refused at the start, and left as it was.
import file_details
import server/scenarios { read_file, read_file_bytes, run_command, write_file }
import ./machine { new_summer, refusal, same_summer, with_game }

test "a seed is refused for a file that exists, whatever is in it" with scenarios {
  with_game(() => {
    if each(true, false) { _ = run_command(new_summer) } else { write_file("july.summer", "") }
    before = read_file_bytes("july.summer")
    expect run_command("--seed {each(1, 2)} {same_summer}", input: "go\n")
      == refusal("it already exists, and --seed is only for a new summer")
    expect read_file_bytes("july.summer") == before
  })
}

test "a file that isn't a whole save is refused, and left as it was" with scenarios {
  with_game(() => {
    _ = run_command(new_summer)
    saved = read_file_bytes("july.summer") else panic("it wasn't saved")
    contents: List<u8> = match each(0..4) {
      0 => []
      1 => copy "buy more film\n".bytes
      2 => copy saved[..saved.size - 1]
      else => concat([saved[..500], [saved[500] ^ 1], saved[501..]])
    }

    write_file("notes.txt", contents)
    expect run_command("--save notes.txt", input: "go\n")
      == refusal("it isn't a saved summer, or it's damaged", "notes.txt")
    expect read_file_bytes("notes.txt") == contents
  })
}

test "a read-only save is refused at the start, unless its summer is over" with scenarios {
  is_over = each(true, false)
  with_game(() => {
    _ = run_command(new_summer, input: "go\n".repeat(if is_over { 14 } else { 13 }))
    writable = run_command(same_summer)
    scenarios.main_host().run_function(() => file_details.chmod("july.summer", 0o444))
    expect run_command(same_summer)
      == if is_over { writable } else { refusal("it can't be written: access is denied") }
  })
}

test "a missing folder isn't made, and a folder isn't a save" with scenarios {
  with_game(() => {
    expect run_command("--seed 1 --save nowhere/july.summer", input: "go\n")
      == refusal("it can't be written: no such file or folder", "nowhere/july.summer")
    expect read_file("nowhere/july.summer") is none
    write_file("saves/notes.txt", "")
    expect run_command("--save saves") == refusal("it can't be read: it's a folder", "saves")
  })
}
