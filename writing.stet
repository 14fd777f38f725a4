// Programs a range a page at a time, and reads each piece back.

part of flash

// Does the work of a write. The chip has to be idle.
fn write_range(geometry: Geometry, polling: Polling, address: Size, bytes: [u8]) {
  require geometry.holds(address, bytes.size)

  // Each piece is in one page, starts where the one before ended, and has the bytes for that place.
  claim before Bus.program(at, piece) { geometry.is_in_one_page(at, piece.size) }
  claim before Bus.program(at, piece) {
    at == address + programmed_size()
      and at + piece.size <= address + bytes.size
      and piece == bytes[at - address..at - address + piece.size]
  }

  claim if succeeds { Bus.program.calls.flat_map(call => call.args.bytes) == bytes }
  claim if succeeds {
    every Bus.program returned reply { reply is :done }
  }

  // The write only goes on, or succeeds, once each piece so far has been read back as it was sent.
  claim before Bus.write_enable { programs_were_read_back() }
  claim if succeeds { programs_were_read_back() }

  // The range is read once in order, and from then on each piece is read once, after its program.
  claim before Bus.read(at, count) {
    if Bus.program never called {
      is_next_read(geometry, address, bytes.size, at, count)
    } else {
      was_last_programmed(at, count) and bytes_read() + count == bytes.size + programmed_size()
    }
  }

  // The address that's named is the first of its piece that was read back wrong.
  claim if fails Fault.not_stored(wrong) {
    last Bus.read(at, count) returned :ok(stored)
      and was_last_programmed(at, count)
      and bytes_read() == bytes.size + programmed_size()
      and address <= at <= wrong < min(at + stored.size, address + bytes.size)
      and stored[wrong - at] != bytes[wrong - address]
      and stored[..wrong - at] == bytes[at - address..wrong - address]
  }

  // Nothing is programmed until all of the range has been read, and none of it needs an erase.
  claim before Bus.program { bytes_read() == bytes.size + programmed_size() }
  claim before Bus.program {
    every Bus.read(at, size) returned reply {
      reply is :ok(stored)
        and stored.size == size
        and address <= at
        and at + size <= address + bytes.size
        and can_become(stored, bytes[at - address..at - address + size])
    }
  }

  // It's refused only if a zero bit is in the way, at the address that's named.
  claim if fails Refusal.needs_erase(conflict) {
    any Bus.read(at, _) returned :ok(stored) {
      at <= conflict < at + stored.size
        and address <= conflict < address + bytes.size
        and (stored[conflict - at] & bytes[conflict - address]) != bytes[conflict - address]
    }
  }

  // No address before the one that's named is in the way. The reads leave no gaps, as claimed
  // above.
  claim if fails Refusal.needs_erase(conflict) {
    every Bus.read(at, size) returned reply {
      reply is :ok(stored)
        and stored.size == size
        and address <= at
        and at + size <= address + bytes.size
        and every index in 0..min(size, conflict - at) {
          (stored[index] & bytes[at - address + index]) == bytes[at - address + index]
        }
    }
  }

  // The whole range is checked before any of it is programmed, so that a refusal changes nothing.
  check_programmable(geometry, address, bytes)

  var done = 0
  while done < bytes.size {
    // The claims on where each piece starts, and on the reads, rest on these.
    invariant done == programmed_size() and bytes_read() == bytes.size + done
    invariant has_settled() and Bus.program.calls.flat_map(call => call.args.bytes) == bytes[..done]

    size = geometry.piece_size(address + done, bytes.size - done)
    program_piece(geometry, polling, address + done, bytes[done..done + size])
    done += size
  }
}

// The chip has to be idle, and is left so unless this fails.
fn program_piece(geometry: Geometry, polling: Polling, address: Size, piece: [u8]) {
  require geometry.holds(address, piece.size)

  // There's one write-enable, one program, and one read once that has finished.
  claim never uses Bus.erase
  claim Bus.write_enable.calls.size <= 1 and Bus.program.calls.size <= 1
  claim before Bus.write_enable { Bus.status never called }
  claim before Bus.program(at, bytes) {
    at == address and bytes == piece and is_ready_for_operation()
  }

  claim before Bus.read {
    Bus.program called and programs_have_finished() and has_settled()
  }

  claim if succeeds {
    Bus.program called and programs_have_finished() and has_settled()
  }

  claim if succeeds {
    was_last_programmed(address, piece.size) and programs_were_read_back()
  }

  // It stops at its first fault, and reports that one. The claims on `Flash` say so for a write,
  // and these say it for an update or a recovery too.
  claim before Bus.status { is_status_due(:helper) }
  claim before Bus.pause { is_pause_due() }
  claim if fails Fault(fault) { has_cause(:helper, fault) }
  claim if fails Fault.not_stored(wrong) {
    last Bus.read(at, _) returned :ok(stored)
      and at == address
      and stored.size == piece.size
      and address <= wrong < address + piece.size
      and stored[wrong - at] != piece[wrong - at]
      and stored[..wrong - at] == piece[..wrong - at]
  }

  claim if succeeds {
    programmed_size() == piece.size and bytes_read() == piece.size
  }

  claim if succeeds { Bus.program.calls.flat_map(call => call.args.bytes) == piece }

  enable_writing(polling)
  send_program(address, piece)
  wait_until_finished(polling)
  check_programmed(geometry, address, piece)
}

fn check_programmable(geometry: Geometry, address: Size, bytes: [u8]) {
  require geometry.holds(address, bytes.size)

  var done = 0
  while done < bytes.size {
    // The claims of `write_range` about its reads rest on this.
    invariant done == bytes_read() and done <= bytes.size
    invariant every Bus.read(at, size) returned reply {
      reply is :ok(stored)
        and stored.size == size
        and address <= at
        and at + size <= address + done
        and can_become(stored, bytes[at - address..at - address + size])
    }

    size = geometry.piece_size(address + done, bytes.size - done)
    stored = read_piece(address + done, size)
    if find_conflict(stored, bytes[done..done + size]) is some(index) {
      fail Refusal.needs_erase(address + done + index)
    }

    done += size
  }
}

// Returns the first position where `wanted` has a one bit that's zero in `stored`.
fn find_conflict(stored: [u8], wanted: [u8]) -> Size? {
  require stored.size == wanted.size
  claim (result is none) == can_become(stored, wanted)
  claim if result is some(at) { at < wanted.size and (stored[at] & wanted[at]) != wanted[at] }
  claim if result is some(at) { at < wanted.size and can_become(stored[..at], wanted[..at]) }

  for index, byte in wanted {
    if (byte & ~stored[index]) != 0 { return index }
  }

  none
}

// The status can't show that the work was done. It's the same after a reset, or with a worn cell.
fn check_programmed(geometry: Geometry, address: Size, piece: [u8]) {
  require geometry.holds(address, piece.size)

  stored = read_piece(address, piece.size)
  for index, byte in piece {
    if stored[index] != byte { fail Fault.not_stored(address + index) }
  }
}

// After each program, a read of the same place gave the same bytes.
spec fn programs_were_read_back() -> Bool {
  after Bus.program(at, piece) returned _ {
    any Bus.read(from, _) returned :ok(stored) { from == at and stored == piece }
  }
}

spec fn was_last_programmed(at: Int, count: Int) -> Bool {
  last Bus.program(from, piece) returned :done and from == at and piece.size == count
}

spec fn programmed_size() -> Int { Bus.program.calls.sum(call => call.args.bytes.size) }

// Programming leaves the AND of the old byte and the new, so this says that it would leave
// `wanted`.
spec fn can_become(stored: [u8], wanted: [u8]) -> Bool {
  stored.size == wanted.size
    and every at in 0..wanted.size { (stored[at] & wanted[at]) == wanted[at] }
}
