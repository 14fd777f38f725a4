// The record that the spare holds while a sector is unfinished.
//
// It's a body, and then the body with each bit flipped. A program or an erase that's cut short
// leaves ones where the record has zeros, and never the reverse, so the halves differ in each bit
// that it left wrong. If they differ in just one, the body's parity says which half is right.

// `checksum` is the CRC-32 of the sector's new bytes, and `first_byte` is the first of them.
pub data Record { sector: Size, checksum: u32, first_byte: u8 }

// Tells a record from old data whose halves happen to match, such as zeros before erased bytes.
const tag = "update/"

// The parity is a digit after the tag. Earlier drivers always wrote this one, which says nothing.
const no_parity: u8 = '1'

const body_size = 21

pub const record_size = 2 * body_size

fn Record.parity(self) -> u8 {
  ones = (u64(@sector) ^ u64(@checksum) ^ u64(@first_byte)).count_ones()
  if ones % 2 == 0 { '2' } else { '3' }
}

pub fn Record.encode(self) -> [u8; record_size] {
  claim result.starts_with(tag) and result[7] == @parity() and has_matching_halves(result)
  claim result.load_be64(8) == @sector and result.load_be32(16) == @checksum
  claim result[20] == @first_byte

  var bytes: [u8; record_size] = [0; record_size]
  bytes[..7].copy_from(tag)
  bytes[7] = @parity()
  bytes.store_be64(8, u64(@sector))
  bytes.store_be32(16, @checksum)
  bytes[20] = @first_byte
  for at in 0..body_size { bytes[body_size + at] = ~bytes[at] }
  bytes
}

// Returns each record that the bytes are, give or take one bit. There can only be two if an earlier
// driver wrote it, and then a bit went wrong.
pub fn Record.decode(bytes: [u8]) -> List<Record> {
  require bytes.size == record_size
  claim every record: Record {
    if bytes == record.encode() { result == [record] }
  }

  var second_body: [u8; body_size] = [0; body_size], wrong_bits = 0
  for at in 0..body_size {
    second_body[at] = ~bytes[body_size + at]
    wrong_bits += (bytes[at] ^ second_body[at]).count_ones()
  }

  var records = List<Record>()
  if wrong_bits > 1 { return records }
  if decode_body(bytes[..body_size]) is some(record) { records.push(record) }
  if decode_body(second_body) is some(record) { records.push_unique(record) }
  records
}

fn decode_body(body: [u8]) -> Record? {
  require body.size == body_size

  if not body.starts_with(tag) { return none }
  sector = try Size.of(body.load_be64(8))
  record = Record { sector, checksum: body.load_be32(16), first_byte: body[20] }
  if body[7] == record.parity() or body[7] == no_parity { record } else { none }
}

spec fn has_matching_halves(bytes: [u8]) -> Bool {
  bytes.size == record_size and every at in 0..body_size { bytes[body_size + at] == ~bytes[at] }
}

// `torn` has a one bit wherever the record has, as it does however a program of the record or an
// erase of it is cut short.
pub proof fn is_itself_or_no_record(record: Record, torn: [u8]) {
  require torn.size == record_size
  require every at in 0..record_size { (torn[at] & record.encode()[at]) == record.encode()[at] }
  claim Record.decode(torn) == [record] or Record.decode(torn).is_empty()
}
