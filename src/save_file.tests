import system { FakeDisk }
import ./typing { on_day }

with Fs, Disk, FileInfo, FileControl = FakeDisk.new()

fn holding(session: Session) -> SaveFile {
  var file = open("july").0
  file.save(session)
  file
}

fn files() -> List<(Text, List<u8>)> { io.list_names(".").map(name => (name, io.read("./{name}"))) }

fn saved_day() -> Int? { (try open("july").1).game.day() + 1 }

test "opening makes no file, and a save can be opened once its game has ended" {
  expect saved_day() is none and files().is_empty()
  _ = holding(on_day(2))
  expect saved_day() == 2 and io.list_names(".") == ["july"]
}

test "a file stays locked from one save to the next, under any name" {
  file_details.make_symlink("july", "link")
  var file = open(if each(true, false) { "july" } else { "link" }).0
  for day in 1..=3 {
    file.save(on_day(day))
    expect open("july") fails Refusal.in_use
    expect open("link") fails Refusal.in_use
  }

  _ = take file
  expect saved_day() == 3 and io.is_same_file("july", "link")
}

test "a hard link that's made during a game is in use until that game next saves or ends" {
  var file = holding(on_day(1))
  file_details.make_hard_link("july", "link")
  expect open("link") fails Refusal.in_use
  if each(true, false) { file.save(on_day(2)) } else { _ = take file }
  expect open("link").1?.game.day() == 0
}

test "of two games that start on one new name, only one saves" {
  var second = open("july").0
  _ = holding(on_day(2))
  expect second.save(on_day(1)) fails Refusal.in_use
  expect saved_day() == 2 and io.list_names(".") == ["july"]
}

test "a file that's removed during a game is made again, but another in its place is left" {
  var file = holding(on_day(1))
  io.remove("july")
  file.save(on_day(2))
  expect io.read("july") == saved.encode(on_day(2))
  io.save("july", "buy more film\n")
  expect file.save(on_day(3)) fails Refusal.changed
  expect io.read_text("july") == "buy more film\n"
}

test "a read-only save opens, and isn't saved over" {
  _ = holding(on_day(2))
  file_details.chmod("july", 0o444)
  expect holding(on_day(3)) fails Refusal.unwritable(:denied)
  expect saved_day() == 2
}

test "a save that fails at any step leaves the file as it was" {
  var file = if each(true, false) { holding(on_day(1)) } else { open("july").0 }
  before = files()
  step = each(0..12)
  Fs.failing_changes = [step]
  file.save(on_day(2)) catch refusal {
    expect refusal is :unwritable(_) and files() == before
    return
  }

  expect step > 0 and io.read("july") == saved.encode(on_day(2))
}

test "a copy with the same bytes is saved over, unless another game has opened it" {
  var file = holding(on_day(1))
  io.save("july", io.read("july"))
  other = open("july")
  expect file.save(on_day(2)) fails Refusal.in_use
  expect io.read("july") == saved.encode(on_day(1))

  _ = take other
  file.save(on_day(2))
  expect io.read("july") == saved.encode(on_day(2))
  expect open("july") fails Refusal.in_use
}
