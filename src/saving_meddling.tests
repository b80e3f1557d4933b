// Another program changes or removes the file during a game, before a save or before leaving.
import file_changes
import file_details
import io
import system
import server/scenarios { read_file, read_file_bytes, run_command, write_file }
import ./machine { finish, goodbye, refusal, same_summer, start_game, wait_for, with_game }
import ./saved
import ./session { Session }
import ./typing { SavingLine, on_day }

const changed = "it can't be written: another file has been put in its place"

// What another program may do to the file during a game.
type Meddling = copy_onto(Contents) | move_onto(Contents) | touch | remove
type Contents = same | first_day | other_summer | flipped(u16) | cut_short(u16) | longer | empty

type Step = play(SavingLine) | meddle(Meddling)
type Steps = List<Step> where it.size <= 12

// Returns what's in the file afterward. `ours` is what the game last saved.
fn meddle(meddling: Meddling, ours: [u8]) -> List<u8>? {
  host = scenarios.main_host()
  match meddling {
    :copy_onto(contents) => copy_onto_save(contents.bytes(ours))
    :move_onto(contents) =>
      host.run_function(() => io.save("july.summer", contents.bytes(ours), durable: false))
    :touch => if read_file_bytes("july.summer") is not none {
      time = system.FileTime.from_seconds(1)
      host.run_function(() => file_details.set_times("july.summer", time, time))
    }
    :remove => scenarios.remove_file("july.summer")
  }

  read_file_bytes("july.summer")
}

fn Contents.bytes(self, ours: [u8]) -> List<u8> {
  match self {
    :same => copy ours
    :first_day => saved.encode(Session(1))
    :other_summer => saved.encode(on_day(2, seed: 2))
    :flipped(from_end) => {
      at = ours.size - 1 - Int(from_end) % ours.size
      concat([ours[..at], [ours[at] ^ 1], ours[at + 1..]])
    }
    :cut_short(by) => copy ours[..ours.size - 1 - Int(by) % ours.size]
    :longer => concat([ours, "\n"])
    :empty => []
  }
}

// As `cp` or `>` does, this writes into the file that's there.
fn copy_onto_save(contents: [u8]) {
  scenarios.main_host()
    .run_function(() => file_changes.create("july.summer", durable: false).add(contents))
}

fn stat_of_save() -> system.Stat? {
  scenarios.main_host().run_function(() => io.stat("july.summer"))
}

test "what's copied onto the file during a game is left, and the order refused" with scenarios {
  with_game(() => {
    game = start_game()
    other = if each(true, false) { saved.encode(on_day(10, seed: 2)) } else { copy "notes\n".bytes }
    copy_onto_save(other)
    expect finish(game, "ada kiowa\n") == refusal(changed)
    expect read_file_bytes("july.summer") == other
  })
}

test "what's put in the file while a slow disk is writing a save is left" with scenarios {
  meddling: Meddling = each(:copy_onto(:flipped(0)), :move_onto(:flipped(0)))
  with_game(() => {
    game = start_game()
    scenarios.set_disk_fault(:slow(500ms))
    game.type_text("go\n")
    scenarios.wait(100ms)
    scenarios.set_disk_fault(:ok)
    there = meddle(meddling, saved.encode(Session(1)))
    expect finish(game, "") == refusal(changed)
    expect read_file_bytes("july.summer") == there
  })
}

test "a save that fails at its last step isn't taken back over what was put there" with scenarios {
  with_game(() => {
    game = start_game()
    scenarios.set_disk_fault(:slow(500ms))
    game.type_text("go\n")
    scenarios.wait(700ms)
    expect read_file_bytes("july.summer") != saved.encode(Session(1))
    copy_onto_save("notes\n")
    scenarios.set_disk_fault(:ok)
    scenarios.main_host().edit_disk(disk => { disk.failing_syncs = 1 })
    expect finish(game, "").exit_code == 2
    expect read_file("july.summer") == "notes\n"
  })
}

test "leaving makes a removed file again, and is refused for one that's cut short or replaced"
    with scenarios {
  meddling: Meddling = each(:remove, :copy_onto(:cut_short(100)), :move_onto(:other_summer))
  with_game(() => {
    game = start_game()
    game.type_text("go\ngo\n")
    wait_for(game, "== Night 2")
    ours = read_file_bytes("july.summer") else panic("it wasn't saved")
    there = meddle(meddling, ours)
    expect finish(game, each("quit\n", ""))
      == if there is none { goodbye(3) } else { refusal(changed) }
    expect read_file_bytes("july.summer") == (there else ours)
  })
}

test "leaving is refused if the file's folder is gone too" with scenarios {
  with_game(() => {
    write_file("saves/notes.txt", "")
    game = start_game("--save saves/july")
    scenarios.main_host().run_function(() => io.remove_tree("saves"))
    expect finish(game, each("quit\n", ""))
      == refusal("it can't be written: no such file or folder", "saves/july")
  })
}

test "whatever is done to the file, a game replaces only its own save, and Saved is true" (
  steps: Steps,
  types_quit: Bool,
) with scenarios {
  with_game(() => {
    game = start_game()
    var session = Session(1)
    var ours = saved.encode(session)
    var there: List<u8>? = copy ours
    for step in steps {
      match step {
        :meddle(meddling) => there = meddle(meddling, ours)
        :play(line) => {
          reply = session.respond(line.text)
          next = saved.encode(session)
          if next != ours {
            if there is not none and there != ours {
              expect finish(game, "{line.text}\n") == refusal(changed)
              expect read_file_bytes("july.summer") == there
              return
            }

            ours = next
            there = copy ours
          }

          printed = game.stdout()
          game.type_text("{line.text}\n")
          scenarios.wait(1s)
          expect game.stdout() == "{printed}{reply.lines.join("\n")}\n\n"
          expect read_file_bytes("july.summer") == there
        }
      }
    }

    before = stat_of_save()
    left = finish(game, if types_quit { "quit\n" } else { "" })
    if there is not none { expect stat_of_save() == before }
    if there is none or there == ours {
      expect left == goodbye(session.game.day() + 1)
      expect run_command(same_summer).stdout.starts_with(session.reopening().lines.join("\n"))
    } else {
      expect left == refusal(changed)
    }

    expect read_file_bytes("july.summer") == (there else ours)
  })
}
