// The record that the spare holds while a sector is unfinished.
//
// It's a body, and then the body with each bit flipped. A program or an erase that's cut short
// leaves ones where the record has zeros, and never the reverse, so the halves no longer match.

// `checksum` is the CRC-32 of the sector's new bytes, and `first_byte` is the first of them.
pub data Record { sector: Size, checksum: u32, first_byte: u8 }

// Tells a record from old data whose halves happen to match, such as zeros before erased bytes.
const tag = "update/1"

const body_size = 21

pub const record_size = 2 * body_size

pub fn Record.encode(self) -> List<u8> {
  claim result.size == record_size

  body = concat([tag, u64(@sector).be_bytes(), @checksum.be_bytes(), [@first_byte]])
  body + body.map(byte => ~byte)
}

// Returns none unless the bytes are all of a record.
pub fn Record.decode(bytes: [u8]) -> Record? {
  require bytes.size == record_size

  if not bytes.starts_with(tag) { return none }
  for at in 0..body_size {
    if bytes[body_size + at] != ~bytes[at] { return none }
  }

  sector = try Size.of(bytes.load_be64(8))
  Record { sector, checksum: bytes.load_be32(16), first_byte: bytes[20] }
}
