// The spare, and what every call has to know about a sector that an update left unfinished.
//
// While a sector is unfinished, the spare's second sector holds a copy of its new bytes, and the
// first holds a record of which sector they're for. update.stet puts them there.

part of flash

// The settings of a driver that's known to have a spare.
type Journal { geometry: Geometry, spare: Size, polling: Polling } where geometry.can_spare(spare)

fn Journal.record_sector(self) -> Size { @spare }

fn Journal.copy_sector(self) -> Size { @spare + @geometry.sector_size }

fn Flash.journal(self) -> Journal? {
  Journal { geometry: @geometry, spare: try @spare, polling: @polling }
}

// Returns the range as a recovery would leave it. The unfinished sector may hold a mixture, so its
// bytes have to pass the record's checksum.
fn Journal.read_as_recovered(self, address: Size, size: Size) -> List<u8> {
  require @geometry.holds(address, size)

  // It looks in the spare once, and fetches the copy just if the range touches the sector it finds.
  claim before Journal.find_unfinished(journal) {
    journal == self and Journal.find_unfinished never called
  }

  claim if succeeds and size > 0 { Journal.find_unfinished returned _ }
  claim before Journal.read_new_bytes(journal, wanted) {
    journal == self
      and last Journal.find_unfinished returned records
      and wanted == records
      and any record in records { @geometry.touches(address, size, record.sector) }
  }

  claim if succeeds {
    Journal.read_new_bytes called
      or every Journal.find_unfinished returned found {
        every record in found { not @geometry.touches(address, size, record.sector) }
      }
  }

  // That sector's bytes are the checked ones, and all others are what the chip gave.
  claim if succeeds {
    last read_range(_, at, count) returned stored
      and at == address
      and count == size
      and result.size == size
      and if Journal.read_new_bytes never called {
        result == stored
      } else {
        last Journal.read_new_bytes(_, unfinished) returned image
          and is_described(image, unfinished)
          and every index in 0..size {
            offset = address + index - unfinished[0].sector
            result[index]
              == if 0 <= offset < @geometry.sector_size { image[offset] } else { stored[index] }
          }
      }
  }

  records: List<Record> = if size > 0 { @find_unfinished() } else { [] }
  record = records.first_where(found => @geometry.touches(address, size, found.sector))
    else return read_range(@geometry, address, size)
  image = @read_new_bytes(records)
  var bytes = read_range(@geometry, address, size)
  start = max(address, record.sector)
  end = min(address + size, record.sector + image.size)
  bytes[start - address..end - address].copy_from(image[start - record.sector..end - record.sector])
  bytes
}

// Refuses a range that touches the unfinished sector.
fn Flash.check_finished(self, address: Size, size: Size) {
  // It only reads the spare, so a driver without one sends nothing here.
  claim never uses Bus except [read_twice]
  claim before Bus.read(at, count) {
    size > 0 and is_in_spare(@geometry, @spare, at, count) and @geometry.is_in_one_page(at, count)
  }

  claim if succeeds and size > 0 and @spare is not none { Journal.find_unfinished returned _ }
  claim before Journal.find_unfinished(journal) { journal.spare == @spare }
  claim if succeeds {
    every Journal.find_unfinished returned found {
      every record in found { not @geometry.touches(address, size, record.sector) }
    }
  }

  claim if fails Refusal(refusal) {
    any Journal.find_unfinished returned found {
      refusal is :needs_recovery(sector)
        and (any record in found { record.sector == sector })
        and @geometry.touches(address, size, sector)
    }
  }

  // It stops at its first fault.
  claim before Bus.read { bus_has_worked() }
  claim bus_has_worked() or fails Fault(_)
  claim if fails Fault(fault) { is_bus_fault(fault) or is_misread(fault) }

  journal = @journal() else return
  if size == 0 { return }
  for record in journal.find_unfinished() {
    if @geometry.touches(address, size, record.sector) {
      fail Refusal.needs_recovery(record.sector)
    }
  }
}

// Returns the unfinished sector's record, if there is one, or both readings of a record that's in
// doubt. The spare is read every time, since it may be another driver that left it so.
fn Journal.find_unfinished(self) -> List<Record> {
  claim if succeeds {
    every record in result { @can_change(record.sector) }
  }

  // It only reads the spare, and stops at its first fault.
  claim never uses Bus except [read_twice]
  claim before read_range(geometry, at, size) {
    geometry == @geometry and is_in_spare(@geometry, @spare, at, size)
  }

  claim before Bus.read(at, size) {
    is_in_spare(@geometry, @spare, at, size) and @geometry.is_in_one_page(at, size)
  }

  claim before Bus.read { bus_has_worked() }
  claim bus_has_worked() or fails Fault(_)
  claim if fails Fault(fault) { is_bus_fault(fault) or is_misread(fault) }
  claim if succeeds { no_step_has_failed() }

  records = Record.decode(read_twice(@geometry, @record_sector(), record_size))
    .filter(record => @can_change(record.sector))
  if records.is_empty() or read_twice(@geometry, @copy_sector(), 1)[0] == 0xff { return [] }
  records
}

// Whether a sector starts at the address, and is outside the spare.
fn Journal.can_change(self, sector: Size) -> Bool {
  @geometry.holds(sector, @geometry.sector_size)
    and sector % @geometry.sector_size == 0
    and sector != @record_sector()
    and sector != @copy_sector()
}

// Returns the unfinished sector's new bytes. The checksum settles any doubt about the record,
// except which sector it names. If the copy has gone bad, the checksum can't say where, so they're
// lost unless the sector already holds them.
fn Journal.read_new_bytes(self, records: [Record]) -> List<u8> {
  require records.size > 0, @can_change(records[0].sector)

  claim if succeeds { result.size == @geometry.sector_size }
  claim if succeeds { is_described(result, records) }

  // It never guesses which sector is meant.
  claim (fails Fault.bad_record(_, _))
    == any record in records { record.sector != records[0].sector }

  // It gives what the copy holds if that fits, or else what the sector does, and finds fault only
  // if neither fits.
  claim never uses Bus except [read_twice]
  claim before read_twice(_, at, size) {
    size == @geometry.sector_size
      and if read_twice never called {
        at == @copy_sector()
      } else {
        at == records[0].sector
          and last read_twice returned saved
          and every record in records { not is_copy_for(saved, record) }
      }
  }

  claim if succeeds {
    last read_twice(_, at, _) returned stored
      and if at == @copy_sector() { result[1..] == stored[1..] } else { result == stored }
  }

  claim if fails Fault.bad_copy(named) {
    last read_twice(_, at, _) returned stored
      and named == at == records[0].sector
      and not is_described(stored, records)
  }

  // It only reads those two sectors, and stops at its first fault.
  claim before read_range(geometry, at, size) {
    geometry == @geometry
      and size == @geometry.sector_size
      and (at == @copy_sector() or at == records[0].sector)
  }

  claim before Bus.read(at, size) {
    is_in_spare(@geometry, @spare, at, size)
      or (records[0].sector <= at and at + size <= records[0].sector + @geometry.sector_size)
  }

  claim before Bus.read { bus_has_worked() }
  claim bus_has_worked() or fails Fault(_)
  claim if succeeds { no_step_has_failed() }
  claim if fails Fault(fault) {
    is_bus_fault(fault) or is_misread(fault) or fault is :bad_copy(_) | :bad_record(_, _)
  }

  sector = records[0].sector
  if records.first_where(record => record.sector != sector) is some(other) {
    fail Fault.bad_record(min(sector, other.sector), max(sector, other.sector))
  }

  var image = read_twice(@geometry, @copy_sector(), @geometry.sector_size)
  spec as_read = image
  for index, record in records {
    // The claim on when the sector itself is read rests on these.
    invariant image.size == as_read.size and image[1..] == as_read[1..]
    invariant every earlier in records[..index] { not is_copy_for(as_read, earlier) }

    image[0] = record.first_byte
    prove image == [record.first_byte] + as_read[1..]
    if crc.crc32(0, image) == record.checksum { return image }
  }

  stored = read_twice(@geometry, sector, @geometry.sector_size)
  for record in records {
    if stored[0] == record.first_byte and crc.crc32(0, stored) == record.checksum { return stored }
  }

  fail Fault.bad_copy(sector)
}

spec fn is_in_spare(geometry: Geometry, spare: Size?, address: Int, size: Int) -> Bool {
  spare is some(start) and start <= address and address + size <= start + 2 * geometry.sector_size
}

spec fn is_misread(fault: Fault) -> Bool {
  fault is :misread(at) and read_twice failed Fault.misread(at)
}

spec fn is_bad_spare(fault: Fault) -> Bool {
  (fault is :bad_copy(at) and Journal.read_new_bytes failed Fault.bad_copy(at))
    or (fault is :bad_record(one, other)
      and Journal.read_new_bytes failed Fault.bad_record(one, other))
}

spec fn is_in_unfinished_sector(geometry: Geometry, address: Int, size: Int) -> Bool {
  last Journal.find_unfinished returned records
    and records.size > 0
    and records[0].sector <= address
    and address + size <= records[0].sector + geometry.sector_size
}

spec fn is_copy_for(saved: [u8], record: Record) -> Bool {
  saved.size > 0 and crc.crc32(0, [record.first_byte] + saved[1..]) == record.checksum
}

spec fn is_described(image: [u8], records: [Record]) -> Bool {
  image.size > 0 and any record in records {
    image[0] == record.first_byte and crc.crc32(0, image) == record.checksum
  }
}
