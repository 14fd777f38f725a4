// The record that the spare holds while a sector is unfinished.
//
// It's a body, and then the body with each bit flipped. A program or an erase that's cut short
// leaves ones where the record has zeros, and never the reverse, so the halves differ in each bit
// that it left wrong. If they differ in just one, the body's parity says which half is right.

import crc
import ./geometry { Geometry }

// `checksum` is the CRC-32 of the sector's new bytes, and `first_byte` is the first of them.
pub data Record { sector: Size, checksum: u32, first_byte: u8 }

// A body begins with a head, which tells it from old data whose halves happen to match, such as
// zeros before erased bytes. The head also gives the parity of the rest, unless an earlier driver
// wrote it.
const even_head = "update/2".bytes.load_be64(0)
const odd_head = "update/3".bytes.load_be64(0)
const earlier_head = "update/1".bytes.load_be64(0)

const body_size = 21

pub const record_size = 2 * body_size

pub fn Record.encode(self) -> [u8; record_size] {
  claim Body.load(result, 0) == @body() and Body.load(result, body_size) == @body().flipped()

  var bytes: [u8; record_size] = [0; record_size]
  @body().store(edit bytes, 0)
  @body().flipped().store(edit bytes, body_size)
  bytes
}

// Returns what the bytes are, give or take one bit, or none if they're no record.
pub fn Record.decode(bytes: [u8]) -> Finding? {
  require bytes.size == record_size

  first = Body.load(bytes, 0)
  second = Body.load(bytes, body_size).flipped()
  if first.distance(second) > 1 { return none }
  Finding.of(first.record(), second.record())
}

fn Record.describes(self, image: [u8]) -> Bool {
  require image.size > 0

  image[0] == @first_byte and crc.crc32(0, image) == @checksum
}

fn Record.completes(self, edit image: [u8]) -> Bool {
  require image.size > 0

  image[0] = @first_byte
  @describes(image)
}

// A record as it was found. It's only in doubt if an earlier driver wrote it, and then a bit went
// wrong, since nothing then says which half is right. The methods below deal with that, so that
// their callers needn't.
pub type Finding = certain(Record) | in_doubt(Record, Record)

fn Finding.of(first: Record?, second: Record?) -> Finding? {
  one = first else return :certain(try second)
  if second is some(other) and other != one { :in_doubt(one, other) } else { :certain(one) }
}

// Rules out any reading whose sector isn't a possible one.
pub fn Finding.among(self, is_possible: pure fn(Size) -> Bool) -> Finding? {
  match self {
    :certain(record) => if is_possible(record.sector) { self } else { none }
    :in_doubt(one, other) => Finding.of(
      if is_possible(one.sector) { one } else { none },
      if is_possible(other.sector) { other } else { none },
    )
  }
}

// Returns a sector that may be the unfinished one, and that the range touches.
pub fn Finding.sector_touching(self, geometry: Geometry, address: Size, size: Size) -> Size? {
  match self {
    :certain(one) | :in_doubt(one, _) if geometry.touches(address, size, one.sector) => one.sector
    :in_doubt(_, other) if geometry.touches(address, size, other.sector) => other.sector
    else => none
  }
}

// Whether `image` is the sector's new bytes. The checksum settles any doubt about those.
pub fn Finding.describes(self, image: [u8]) -> Bool {
  require image.size > 0

  match self {
    :certain(record) => record.describes(image)
    :in_doubt(one, other) => one.describes(image) or other.describes(image)
  }
}

// Puts the first byte back in a copy, and returns whether that makes it the sector's new bytes.
pub fn Finding.completes(self, edit image: [u8]) -> Bool {
  require image.size > 0

  match self {
    :certain(record) => record.completes(edit image)
    :in_doubt(one, other) => one.completes(edit image) or other.completes(edit image)
  }
}

// Each record that may be the one that was written.
pub spec fn readings(found: Finding?) -> [Record] {
  match found {
    none => []
    some(:certain(record)) => [record]
    some(:in_doubt(one, other)) => [one, other]
  }
}

// One half of a record, which may be damaged.
data Body { head: u64, sector: u64, checksum: u32, first_byte: u8 }

fn Body.load(bytes: [u8], at: Size) -> Body {
  require at + body_size <= bytes.size

  Body {
    head: bytes.load_be64(at),
    sector: bytes.load_be64(at + 8),
    checksum: bytes.load_be32(at + 16),
    first_byte: bytes[at + 20],
  }
}

fn Body.store(self, edit bytes: [u8], at: Size) {
  require at + body_size <= bytes.size

  bytes.store_be64(at, @head)
  bytes.store_be64(at + 8, @sector)
  bytes.store_be32(at + 16, @checksum)
  bytes[at + 20] = @first_byte
}

fn Body.flipped(self) -> Body {
  Body { head: ~@head, sector: ~@sector, checksum: ~@checksum, first_byte: ~@first_byte }
}

// In how many bits the two differ.
fn Body.distance(self, other: Body) -> Int {
  (@head ^ other.head).count_ones()
    + (@sector ^ other.sector).count_ones()
    + (@checksum ^ other.checksum).count_ones()
    + (@first_byte ^ other.first_byte).count_ones()
}

fn Body.record(self) -> Record? {
  record = Record { sector: try Size.of(@sector), checksum: @checksum, first_byte: @first_byte }
  if @head == record.head() or @head == earlier_head { record } else { none }
}

fn Record.head(self) -> u64 {
  ones = u64(@sector).count_ones() + @checksum.count_ones() + @first_byte.count_ones()
  if ones % 2 == 0 { even_head } else { odd_head }
}

fn Record.body(self) -> Body {
  Body { head: @head(), sector: u64(@sector), checksum: @checksum, first_byte: @first_byte }
}

// One half is as it was written, and the other is at most one bit from it.
spec fn is_within_one_bit(bytes: [u8], record: Record) -> Bool {
  bytes.size == record_size
    and Body.load(bytes, 0).distance(Body.load(bytes, body_size).flipped()) <= 1
    and (Body.load(bytes, 0) == record.body()
      or Body.load(bytes, body_size).flipped() == record.body())
}

pub proof fn survives_one_wrong_bit(record: Record, bytes: [u8]) {
  require is_within_one_bit(bytes, record)
  claim Record.decode(bytes) == some(:certain(record))

  first = Body.load(bytes, 0)
  second = Body.load(bytes, body_size).flipped()
  if first == record.body() {
    is_no_other_record(record, second)
  } else {
    is_no_other_record(record, first)
  }
}

pub proof fn reads_back(record: Record) {
  claim Record.decode(record.encode()) == some(:certain(record))

  prove record.body().distance(record.body()) == 0
}

// `torn` has a one bit wherever the record has, as it does however a program of the record or an
// erase of it is cut short.
pub proof fn is_itself_or_no_record(record: Record, torn: [u8]) {
  require torn.size == record_size
  require every at in 0..record_size { (torn[at] & record.encode()[at]) == record.encode()[at] }
  claim Record.decode(torn) == some(:certain(record)) or Record.decode(torn) is none

  loading_keeps_ones(torn, record.encode(), 0)
  loading_keeps_ones(torn, record.encode(), body_size)
  if Body.load(torn, 0).distance(Body.load(torn, body_size).flipped()) <= 1 {
    has_a_whole_half(record.body(), Body.load(torn, 0), Body.load(torn, body_size))
    survives_one_wrong_bit(record, torn)
  }
}

// One wrong bit in a field changes the parity, so the head no longer fits.
proof fn is_no_other_record(record: Record, body: Body) {
  require record.body().distance(body) <= 1
  claim body.record() is none or body.record() == record

  good = record.body()
  prove if (good.head ^ body.head).count_ones() == 0 { good.head == body.head }
  counts_differences(good.sector, body.sector)
  counts_differences(good.checksum, body.checksum)
  counts_differences(good.first_byte, body.first_byte)
  prove (u64(good.checksum) ^ u64(body.checksum)).count_ones()
    == (good.checksum ^ body.checksum).count_ones()
  prove (u64(good.first_byte) ^ u64(body.first_byte)).count_ones()
    == (good.first_byte ^ body.first_byte).count_ones()
  prove u64(good.checksum).count_ones() == good.checksum.count_ones()
  prove u64(body.checksum).count_ones() == body.checksum.count_ones()
  prove u64(good.first_byte).count_ones() == good.first_byte.count_ones()
  prove u64(body.first_byte).count_ones() == body.first_byte.count_ones()
}

proof fn counts_differences(a: u64, b: u64) {
  claim if (a ^ b).count_ones() == 0 { a == b }
  claim if (a ^ b).count_ones() == 1 { a.count_ones() % 2 != b.count_ones() % 2 }
}

spec fn Body.has_ones_of(self, other: Body) -> Bool {
  (@head & other.head) == other.head
    and (@sector & other.sector) == other.sector
    and (@checksum & other.checksum) == other.checksum
    and (@first_byte & other.first_byte) == other.first_byte
}

proof fn loading_keeps_ones(torn: [u8], whole: [u8], at: Size) {
  require torn.size == record_size, whole.size == record_size, at == 0 or at == body_size
  require every i in 0..record_size { (torn[i] & whole[i]) == whole[i] }
  claim Body.load(torn, at).has_ones_of(Body.load(whole, at))
}

proof fn has_a_whole_half(good: Body, first: Body, second: Body) {
  require first.has_ones_of(good), second.has_ones_of(good.flipped())
  require first.distance(second.flipped()) <= 1
  claim first == good or second.flipped() == good

  other = second.flipped()
  lies_between(first.head, good.head, other.head)
  lies_between(first.sector, good.sector, other.sector)
  lies_between(first.checksum, good.checksum, other.checksum)
  lies_between(first.first_byte, good.first_byte, other.first_byte)
}

proof fn lies_between(more: u64, good: u64, fewer: u64) {
  require (more & good) == good, (good & fewer) == fewer
  claim if (more ^ fewer).count_ones() == 0 { more == good and fewer == good }
  claim if (more ^ fewer).count_ones() == 1 { more == good or fewer == good }
}
