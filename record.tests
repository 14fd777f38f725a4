const sample = Record { sector: 4096, checksum: 0x0102_0304, first_byte: 7 }

// A chip may be cut off under one version of the driver, and recovered under the next.
test "a record's layout stays the same" {
  expect sample.encode()[..21] == concat(["update/1", [0, 0, 0, 0, 0, 0, 16, 0, 1, 2, 3, 4, 7]])
  expect sample.encode()[21..] == sample.encode()[..21].map(byte => 0xff - byte)
}

test "a record reads back the same" (record: Record) {
  expect Record.decode(record.encode()) == record
}

test "a record with any one bit changed isn't a record" {
  var bytes = sample.encode()
  bytes[each(0..record_size)] ^= 1 << each(0..8)
  expect Record.decode(bytes) is none
}

test "ordinary old data isn't a record" {
  bytes = each(
    List.filled(record_size, u8(0)),
    List.filled(record_size, u8(0xff)),
    List.filled(21, u8(0)) + List.filled(21, u8(0xff)),
    copy "old log;".repeat(6).bytes[..record_size],
    copy "update/1".repeat(6).bytes[..record_size],
  )
  expect Record.decode(bytes) is none
}

test "an address that no chip has isn't a record's" {
  var bytes = sample.encode()
  bytes[8] = 0xff
  bytes[21 + 8] = 0
  expect Record.decode(bytes) is none
}
