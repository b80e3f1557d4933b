// A summer as the bytes of a save: a header, the whole session, and a checksum of both.
//
// The weather and the logs are saved too, and not made again from the seed, so a later version
// that makes them differently still goes on with the same summer.
import bytes
import crc
import ./session { Session }

pub const header = "A Summer Chasing Sprites, saved\n"

pub fn encode(session: Session) -> List<u8> {
  var saved = concat([header, bytes.encode(session)])
  saved.put_le32(crc.crc32(0, saved))
  saved
}

// Returns none for anything but a whole, undamaged save.
pub fn decode(saved: [u8]) -> Session? {
  checksum = try saved.le32(saved.size - 4)
  checked = saved[..saved.size - 4]
  if crc.crc32(0, checked) != checksum { return none }
  bytes.try_decode<Session>(try checked.strip_prefix(header))
}

// Nothing is lost or changed by saving, so every later command gets the same reply.
pub proof fn reads_back(session: Session) {
  claim decode(encode(session)) is some(read_back) and identical(read_back, session)
}

// Of two files that differ in just one byte, at most one is a save.
pub proof fn a_changed_byte_is_refused(saved: [u8], damaged: [u8], at: Size, byte: u8) {
  require at < saved.size, byte != saved[at], damaged == saved.with_item_at(at, byte)
  claim decode(saved) is none or decode(damaged) is none

  end = saved.size - 4
  if at < end { crc.crc32_shows_change(0, saved[..end], at, byte) }
}
