// Wraps saved bytes so that damage to them shows. An envelope is laid out like this, with its
// numbers little-endian:
//
//     version (4 bytes) | size of the contents (8) | contents | CRC-64 of all that (8)
//
// Every version has to keep this layout, or an older release would call a newer save damaged.

import crc

const header_size = 12
const checksum_size = 8

pub data Envelope { version: u32, contents: [u8] }

pub fn sealed(version: u32, contents: [u8]) -> List<u8> {
  claim opened(result) is some(envelope)
    and envelope.version == version
    and envelope.contents == contents

  var saved = List<u8>()
  saved.reserve_exact(header_size + contents.size + checksum_size)
  saved.put_le32(version)
  saved.put_le64(u64(contents.size))
  saved.extend(contents)
  saved.put_le64(crc.crc64(0, saved))
  saved
}

// Returns none unless the bytes are one whole, undamaged envelope.
pub fn opened(saved: [u8]) -> Envelope? {
  end = saved.size - checksum_size

  // A checksum alone would only make it unlikely that missing or extra bytes go unnoticed.
  if end < header_size or saved.le64(4) != u64(end - header_size) { return none }
  if saved.le64(end) != crc.crc64(0, saved[..end]) { return none }
  Envelope { version: try saved.le32(0), contents: saved[header_size..end] }
}

// Of some bytes and a shorter start of them, at most one is an envelope. So it always shows if one
// is cut short or has extra bytes.
pub proof fn a_changed_size_always_shows(saved: [u8], size: Int) {
  require 0 <= size < saved.size

  claim opened(saved) is none or opened(saved[..size]) is none
}

pub proof fn a_changed_byte_always_shows(saved: [u8], changed: [u8], at: Int, byte: u8) {
  require 0 <= at < saved.size, byte != saved[at], changed == saved.with_item_at(at, byte)

  claim opened(saved) is none or opened(changed) is none

  end = saved.size - checksum_size
  if at < end { crc.crc64_shows_change(0, saved[..end], at, byte) }
}
