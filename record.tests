const sample = Record { sector: 4096, checksum: 0x0102_0304, first_byte: 7 }

fn with_second_half(body: [u8]) -> List<u8> { body + body.map(byte => 0xff - byte) }

// A chip may be cut off under one version of the driver, and recovered under the next.
test "a record's layout stays the same" {
  expect sample.encode()
    == with_second_half(concat(["update/3", [0, 0, 0, 0, 0, 0, 16, 0, 1, 2, 3, 4, 7]]))
  expect Record { ..sample, sector: 0 }.encode()
    == with_second_half(concat(["update/2", [0, 0, 0, 0, 0, 0, 0, 0, 1, 2, 3, 4, 7]]))
}

test "an earlier driver's record is still read" {
  bytes = with_second_half(concat(["update/1", [0, 0, 0, 0, 0, 0, 16, 0, 1, 2, 3, 4, 7]]))
  expect Record.decode(bytes) == some(:certain(sample))
}

test "a record reads back the same" (record: Record) {
  expect Record.decode(record.encode()) == some(:certain(record))
}

fn flipped(bytes: [u8], bit: Size) -> List<u8> {
  var changed = copy bytes
  changed[bit / 8] ^= 1 << (bit % 8)
  changed
}

test "a record with any one bit changed reads the same" (record: Record) {
  for bit in 0..8 * record_size {
    expect Record.decode(flipped(record.encode(), bit)) == some(:certain(record))
  }
}

test "a record with any two bits changed isn't taken for another" {
  for one in 0..8 * record_size {
    for other in 0..one {
      found = Record.decode(flipped(flipped(sample.encode(), one), other))
      expect found is none or (other + 8 * 21 == one and found == some(:certain(sample)))
    }
  }
}

test "ordinary old data isn't a record" {
  bytes = each(
    List.filled(record_size, u8(0)),
    List.filled(record_size, u8(0xff)),
    List.filled(21, u8(0)) + List.filled(21, u8(0xff)),
    copy "old log;".repeat(6).bytes[..record_size],
    copy "update/1".repeat(6).bytes[..record_size],
  )
  expect Record.decode(bytes) is none
}

test "an address that no chip has isn't a record's" {
  var bytes = sample.encode()
  bytes[8] = 0xff
  bytes[21 + 8] = 0
  expect Record.decode(bytes) is none
}
