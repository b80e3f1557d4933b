import ./typing { after_typing }

test "a summer goes on from its save with the same replies" {
  var straight = Session(1), saved = encode(straight)
  for line in ["ada kiowa s7", "ben otis s7 22-04", "go", "log", "map last", "record", "ada long"] {
    var resumed = decode(saved) else panic("that was a save")
    expect resumed.respond(line) == straight.respond(line)
    saved = encode(resumed)
  }
}

test "a save that's cut short, added to or has a byte changed is refused" {
  var saved = encode(after_typing(["ada kiowa s7", "go", "ben otis"]))
  for at in 0..saved.size {
    expect decode(saved[..at]) is none
    saved[at] ^= 0x20
    expect decode(saved) is none
    saved[at] ^= 0x20
  }

  expect decode(saved) is not none
  expect decode(concat([saved, "\n"])) is none
}

test "other files are refused, even with a right checksum" (contents: List<u8>) {
  expect decode(contents) is none
  var forged = concat([each("", header), contents])
  forged.put_le32(crc.crc32(0, forged))
  expect decode(forged) is none
}
