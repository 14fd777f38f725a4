// The spare, and what every call has to know about a sector that an update left unfinished.
//
// While a sector is unfinished, the spare's second sector holds a copy of its new bytes, and the
// first holds a record of which sector they're for. update.stet puts them there.

part of flash

// The settings of a driver that's known to have a spare.
type Journal { geometry: Geometry, spare: Size, polling: Polling } where geometry.can_spare(spare)

fn Journal.record_sector(self) -> Size { @spare }

fn Journal.copy_sector(self) -> Size { @spare + @geometry.sector_size }

fn Flash.journal(self) -> Journal? {
  Journal { geometry: @geometry, spare: try @spare, polling: @polling }
}

// Returns the range as a recovery would leave it. The unfinished sector may hold a mixture, so its
// bytes have to pass the record's checksum.
fn Journal.read_as_recovered(self, address: Size, size: Size) -> List<u8> {
  require @geometry.holds(address, size)

  // It looks in the spare once, and fetches the copy just if the range touches the sector it finds.
  claim before Journal.find_unfinished(journal) {
    journal == self and Journal.find_unfinished never called
  }

  claim if succeeds and size > 0 { Journal.find_unfinished returned _ }
  claim before settle_sector(wanted) {
    last Journal.find_unfinished returned found
      and found == wanted
      and any record in readings(found) { @geometry.touches(address, size, record.sector) }
  }

  claim before Journal.read_new_bytes(journal, sector, wanted) {
    journal == self
      and last Journal.find_unfinished returned found
      and found == wanted
      and is_unfinished(sector)
      and @geometry.touches(address, size, sector)
  }

  claim if succeeds {
    Journal.read_new_bytes called or avoids_unfinished(@geometry, address, size)
  }

  // That sector's bytes are the checked ones, and all others are what the chip gave.
  claim if succeeds {
    last read_range(_, at, count) returned stored
      and at == address
      and count == size
      and result.size == size
      and if Journal.read_new_bytes never called {
        result == stored
      } else {
        last Journal.read_new_bytes(_, sector, found) returned image
          and is_described(image, found)
          and every index in 0..size {
            offset = address + index - sector
            result[index]
              == if 0 <= offset < @geometry.sector_size { image[offset] } else { stored[index] }
          }
      }
  }

  if size > 0
      and @find_unfinished() is some(found)
      and found.sector_touching(@geometry, address, size) is not none {
    sector = settle_sector(found)
    image = @read_new_bytes(sector, found)
    var bytes = read_range(@geometry, address, size)
    start = max(address, sector)
    end = min(address + size, sector + image.size)
    bytes[start - address..end - address].copy_from(image[start - sector..end - sector])
    return bytes
  }

  read_range(@geometry, address, size)
}

// Refuses a range that touches the unfinished sector.
fn Flash.check_finished(self, address: Size, size: Size) {
  // It only reads the spare, so a driver without one sends nothing here.
  claim never uses Bus except [read_twice]
  claim before Bus.read(at, count) {
    size > 0 and is_in_spare(@geometry, @spare, at, count) and @geometry.is_in_one_page(at, count)
  }

  claim if succeeds and size > 0 and @spare is not none { Journal.find_unfinished returned _ }
  claim before Journal.find_unfinished(journal) { journal.spare == @spare }
  claim if succeeds { avoids_unfinished(@geometry, address, size) }
  claim if fails Refusal(refusal) {
    any Journal.find_unfinished returned found {
      refusal is :needs_recovery(sector)
        and (any record in readings(found) { record.sector == sector })
        and @geometry.touches(address, size, sector)
    }
  }

  journal = @journal() else return
  if size == 0 { return }
  found = journal.find_unfinished() else return
  if found.sector_touching(@geometry, address, size) is some(sector) {
    fail Refusal.needs_recovery(sector)
  }
}

// Returns the unfinished sector's record, or none if no sector is unfinished. The spare is read
// every time, since it may be another driver that left it so.
fn Journal.find_unfinished(self) -> Finding? {
  // The callers' guards rest on this. If it used `readings`, they'd need the full prover, and
  // `stet add` would then prove all of the package's claims in each user's project.
  claim if succeeds {
    match result {
      none => true
      some(:certain(record)) => @can_change(record.sector)
      some(:in_doubt(one, other)) => @can_change(one.sector) and @can_change(other.sector)
    }
  }

  // It only reads the spare, and stops at its first fault, in an update or a recovery too.
  claim never uses Bus except [read_twice]
  claim before read_range(geometry, at, size) {
    geometry == @geometry and is_in_spare(@geometry, @spare, at, size)
  }

  claim before Bus.read(at, size) {
    is_in_spare(@geometry, @spare, at, size) and @geometry.is_in_one_page(at, size)
  }

  claim before Bus.read { bus_has_worked() }
  claim bus_has_worked() or fails Fault(_)
  claim if fails Fault(fault) {
    has_cause(:helper, fault) and (is_bus_fault(fault) or fault is :misread(_))
  }

  claim if succeeds { no_step_has_failed() }

  decoded = try Record.decode(read_twice(@geometry, @record_sector(), record_size))
  found = try decoded.among(sector => @can_change(sector))

  // A record only counts while the copy has its marker. update.stet says why.
  if read_twice(@geometry, @copy_sector(), 1)[0] == 0xff { return none }
  found
}

// Whether a sector starts at the address, and is outside the spare.
fn Journal.can_change(self, sector: Size) -> Bool {
  @geometry.holds(sector, @geometry.sector_size)
    and sector % @geometry.sector_size == 0
    and sector != @record_sector()
    and sector != @copy_sector()
}

// Returns the unfinished sector's address. It never guesses which of two is meant.
fn settle_sector(found: Finding) -> Size {
  claim (fails Fault.bad_record(_, _))
    == any record in readings(found) { record.sector != readings(found)[0].sector }
  claim if fails Fault(fault) { fault is :bad_record(_, _) }
  claim if succeeds {
    every record in readings(found) { record.sector == result }
  }

  match found {
    :in_doubt(one, other) if one.sector != other.sector =>
      fail Fault.bad_record(min(one.sector, other.sector), max(one.sector, other.sector))
    :certain(record) | :in_doubt(record, _) => record.sector
  }
}

// Returns the unfinished sector's new bytes. If the copy has gone bad, the checksum can't say
// where, so they're lost unless the sector already holds them.
fn Journal.read_new_bytes(self, sector: Size, found: Finding) -> List<u8> {
  require @can_change(sector)

  claim if succeeds { result.size == @geometry.sector_size }
  claim if succeeds { is_described(result, found) }

  // It gives what the copy holds if that fits, or else what the sector does, and finds fault only
  // if neither fits.
  claim never uses Bus except [read_twice]
  claim before read_twice(_, at, size) {
    size == @geometry.sector_size
      and if read_twice never called {
        at == @copy_sector()
      } else {
        at == sector
          and last read_twice returned saved
          and every record in readings(found) { not is_copy_for(saved, record) }
      }
  }

  claim if succeeds {
    last read_twice(_, at, _) returned stored
      and if at == @copy_sector() { result[1..] == stored[1..] } else { result == stored }
  }

  claim if fails Fault.bad_copy(named) {
    last read_twice(_, at, _) returned stored
      and named == at == sector
      and not is_described(stored, found)
  }

  // It only reads those two sectors, and stops at its first fault, in a recovery too.
  claim before read_range(geometry, at, size) {
    geometry == @geometry
      and size == @geometry.sector_size
      and (at == @copy_sector() or at == sector)
  }

  claim before Bus.read(at, size) {
    is_in_spare(@geometry, @spare, at, size)
      or (sector <= at and at + size <= sector + @geometry.sector_size)
  }

  claim before Bus.read { bus_has_worked() }
  claim bus_has_worked() or fails Fault(_)
  claim if succeeds { no_step_has_failed() }
  claim if fails Fault(fault) {
    fault is :bad_copy(_)
      or (has_cause(:helper, fault) and (is_bus_fault(fault) or fault is :misread(_)))
  }

  var image = read_twice(@geometry, @copy_sector(), @geometry.sector_size)
  if found.completes(edit image) { return image }
  stored = read_twice(@geometry, sector, @geometry.sector_size)
  if found.describes(stored) { return stored }
  fail Fault.bad_copy(sector)
}

spec fn is_in_spare(geometry: Geometry, spare: Size?, address: Int, size: Int) -> Bool {
  spare is some(start) and start <= address and address + size <= start + 2 * geometry.sector_size
}

// The spare names this sector, and no other.
spec fn is_unfinished(sector: Size) -> Bool {
  last Journal.find_unfinished returned some(found)
    and every record in readings(found) { record.sector == sector }
}

spec fn is_in_unfinished_sector(geometry: Geometry, address: Int, size: Int) -> Bool {
  last Journal.find_unfinished returned some(found) and every record in readings(found) {
    record.sector <= address and address + size <= record.sector + geometry.sector_size
  }
}

// The range touches no sector that the spare was found to name.
spec fn avoids_unfinished(geometry: Geometry, address: Size, size: Size) -> Bool {
  every Journal.find_unfinished returned found {
    every record in readings(found) { not geometry.touches(address, size, record.sector) }
  }
}

spec fn is_copy_for(saved: [u8], record: Record) -> Bool {
  saved.size > 0 and crc.crc32(0, [record.first_byte] + saved[1..]) == record.checksum
}

spec fn is_described(image: [u8], found: Finding?) -> Bool {
  image.size > 0 and any record in readings(found) {
    image[0] == record.first_byte and crc.crc32(0, image) == record.checksum
  }
}
