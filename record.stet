// The record that the spare holds while a sector is unfinished.
//
// It's a body, and then the body with each bit flipped. A program or an erase that's cut short
// leaves ones where the record has zeros, and never the reverse, so the halves no longer match.

// `checksum` is the CRC-32 of the sector's new bytes, and `first_byte` is the first of them.
pub data Record { sector: Size, checksum: u32, first_byte: u8 }

// Tells a record from old data whose halves happen to match, such as zeros before erased bytes.
const tag = "update/1"

const body_size = 21

pub const record_size = 2 * body_size

pub fn Record.encode(self) -> [u8; record_size] {
  claim result.starts_with(tag) and has_matching_halves(result)
  claim result.load_be64(8) == @sector and result.load_be32(16) == @checksum
  claim result[20] == @first_byte

  var bytes: [u8; record_size] = [0; record_size]
  bytes[..8].copy_from(tag)
  bytes.store_be64(8, u64(@sector))
  bytes.store_be32(16, @checksum)
  bytes[20] = @first_byte
  for at in 0..body_size { bytes[body_size + at] = ~bytes[at] }
  bytes
}

// Returns none unless the bytes are all of a record.
pub fn Record.decode(bytes: [u8]) -> Record? {
  require bytes.size == record_size
  claim if result is not none { has_matching_halves(bytes) }
  claim every record: Record {
    if bytes == record.encode() { result == record }
  }

  if not bytes.starts_with(tag) { return none }
  for at in 0..body_size {
    if bytes[body_size + at] != ~bytes[at] { return none }
  }

  sector = try Size.of(bytes.load_be64(8))
  Record { sector, checksum: bytes.load_be32(16), first_byte: bytes[20] }
}

spec fn has_matching_halves(bytes: [u8]) -> Bool {
  bytes.size == record_size and every at in 0..body_size { bytes[body_size + at] == ~bytes[at] }
}

// `torn` has a one bit wherever the record has, as it does however a program of the record or an
// erase of it is cut short.
pub proof fn is_whole_or_no_record(record: Record, torn: [u8]) {
  require torn.size == record_size
  require every at in 0..record_size { (torn[at] & record.encode()[at]) == record.encode()[at] }
  claim torn == record.encode() or Record.decode(torn) is none
}
