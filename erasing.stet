// Erases a range a sector at a time, and reads each sector back.

part of flash

// Does the work of an erase. The chip has to be idle.
fn erase_range(geometry: Geometry, polling: Polling, address: Size, size: Size) {
  require geometry.holds(address, size),
    address % geometry.sector_size == 0,
    size % geometry.sector_size == 0

  // The sectors of the range are erased in order, and no others are.
  claim before Bus.erase(at) {
    at == address + Bus.erase.calls.size * geometry.sector_size
      and at % geometry.sector_size == 0
      and at + geometry.sector_size <= address + size
  }

  claim if succeeds { Bus.erase.calls.size * geometry.sector_size == size }
  claim if succeeds {
    every Bus.erase returned reply { reply is :done }
  }

  // The erase only goes on, or succeeds, once each sector so far has been read back as all 0xff.
  claim before Bus.write_enable {
    bytes_read() == Bus.erase.calls.size * geometry.sector_size and has_read_only_erased()
  }

  claim if succeeds { bytes_read() == size and has_read_only_erased() }

  // The range is read in order, a page at most at a time, and each sector only after its erase.
  claim before Bus.read(at, count) {
    is_next_read(geometry, address, size, at, count)
      and at + count <= address + Bus.erase.calls.size * geometry.sector_size
  }

  // The first byte that isn't 0xff ends the reading, and is the one that's named.
  claim before Bus.read { has_read_only_erased() }
  claim if fails Fault.not_stored(wrong) {
    last Bus.read(at, _) returned :ok(stored)
      and at <= wrong < at + stored.size
      and stored[wrong - at] != 0xff
      and every index in 0..wrong - at { stored[index] == 0xff }
  }

  sector_size = geometry.sector_size
  var at = address
  while at < address + size {
    invariant at <= address + size and at % sector_size == 0
    invariant at == address + Bus.erase.calls.size * sector_size

    // The claims on reading back, and on which fault is reported, rest on these.
    invariant bytes_read() == at - address and has_read_only_erased()
    invariant has_settled() and (Bus.erase never called or erases_have_finished())

    erase_sector(geometry, polling, at)
    at += sector_size
  }
}

// The chip has to be idle, and is left so unless this fails.
fn erase_sector(geometry: Geometry, polling: Polling, sector: Size) {
  require geometry.holds(sector, geometry.sector_size)

  // There's one write-enable and one erase. Once that has finished, the sector is read in order.
  claim never uses Bus.program
  claim Bus.write_enable.calls.size <= 1 and Bus.erase.calls.size <= 1
  claim before Bus.write_enable { Bus.status never called }
  claim before Bus.erase(at) { at == sector and is_ready_for_operation() }
  claim before Bus.read {
    Bus.erase called and erases_have_finished() and has_settled()
  }

  claim before Bus.read(at, count) {
    is_next_read(geometry, sector, geometry.sector_size, at, count)
  }

  claim if succeeds {
    Bus.erase called and erases_have_finished() and has_settled()
  }

  claim if succeeds {
    bytes_read() == geometry.sector_size and has_read_only_erased()
  }

  // It stops at its first fault, and reports that one. The claims on `Flash` say so for an erase,
  // and these say it for an update or a recovery too.
  claim before Bus.status { is_status_due(:helper) }
  claim before Bus.pause { is_pause_due() }
  claim if fails Fault(fault) { has_cause(:helper, fault) }
  claim if fails Fault.not_stored(wrong) {
    last Bus.read(at, _) returned :ok(stored)
      and at <= wrong < at + stored.size
      and stored[wrong - at] != 0xff
      and every index in 0..wrong - at { stored[index] == 0xff }
  }

  enable_writing(polling)
  send_erase(sector)
  wait_until_finished(polling)
  check_erased(geometry, sector)
}

fn check_erased(geometry: Geometry, sector: Size) {
  require geometry.holds(sector, geometry.sector_size)

  var done = 0
  while done < geometry.sector_size {
    // The claims of `erase_sector` and `erase_range` about their reads rest on this.
    invariant done == bytes_read() and done <= geometry.sector_size and has_read_only_erased()

    size = geometry.piece_size(sector + done, geometry.sector_size - done)
    if read_piece(sector + done, size).find_where(byte => byte != 0xff) is some(index) {
      fail Fault.not_stored(sector + done + index)
    }

    done += size
  }
}

spec fn has_read_only_erased() -> Bool {
  every Bus.read returned reply {
    reply is :ok(stored) and every byte in stored { byte == 0xff }
  }
}
