// Reads a range as the chip holds it, a page at a time. The chip has to be idle.

part of flash

fn read_range(geometry: Geometry, address: Size, size: Size) -> List<u8> {
  require geometry.holds(address, size)

  // The range is read in order, a page at most at a time, and the result is what the chip answered.
  claim before Bus.read(at, count) { is_next_read(geometry, address, size, at, count) }
  claim if succeeds { result.size == size }
  claim if succeeds { bytes_read() == size }
  claim if succeeds {
    every Bus.read(at, count) returned reply {
      reply is :ok(stored)
        and address <= at
        and at + count <= address + result.size
        and stored == result[at - address..at - address + count]
    }
  }

  // It only reads, and stops at its first fault.
  claim never uses Bus except [Bus.read]
  claim before Bus.read { bus_has_worked() }
  claim bus_has_worked() or fails Fault(_)
  claim if fails Fault(fault) { is_bus_fault(fault) and has_cause(:helper, fault) }

  var bytes = List<u8>()
  while bytes.size < size {
    at = address + bytes.size
    bytes.append(read_piece(at, geometry.piece_size(at, size - bytes.size)))
  }

  bytes
}

// Returns what the range holds, if two reads agree on that. A bus can't always tell that an answer
// is wrong, and acting on one could lose a sector.
fn read_twice(geometry: Geometry, address: Size, size: Size) -> List<u8> {
  require geometry.holds(address, size)

  claim never uses Bus except [read_range]
  claim before read_range(_, at, count) { at == address and count == size }
  claim if succeeds { result.size == size }
  claim if succeeds { read_range.calls.size == 2 }
  claim if succeeds {
    every read_range returned stored { stored == result }
  }

  claim if fails Fault.misread(at) {
    address <= at < address + size
      and last read_range returned latest
      and any read_range returned stored { stored[at - address] != latest[at - address] }
  }

  // It stays in the range, and stops at its first fault.
  claim before Bus.read(at, count) {
    address <= at and at + count <= address + size and geometry.is_in_one_page(at, count)
  }

  claim before Bus.read { bus_has_worked() }
  claim bus_has_worked() or fails Fault(_)
  claim if fails Fault(fault) {
    fault is :misread(_) or (is_bus_fault(fault) and has_cause(:helper, fault))
  }

  first = read_range(geometry, address, size)
  second = read_range(geometry, address, size)
  for index, byte in second {
    if first[index] != byte { fail Fault.misread(address + index) }
  }

  second
}

spec fn bytes_read() -> Int { Bus.read.calls.sum(call => call.args.size) }

// Reading `count` bytes at `at` carries on where the last read ended, and stays within one page,
// the chip, and the `size` bytes that start at `address`.
spec fn is_next_read(geometry: Geometry, address: Int, size: Int, at: Int, count: Int) -> Bool {
  at == address + bytes_read()
    and at + count <= min(address + size, geometry.size)
    and count <= geometry.page_size
    and geometry.is_in_one_page(at, count)
}
