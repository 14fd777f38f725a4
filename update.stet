// Changes stored bytes in place, by way of the spare, so that a power cut can't lose a sector.
//
// The spare's second sector takes a copy of the new bytes, and its first then takes a record of
// which sector they're for. Only then is that sector changed, and last of all the record is erased.
// It isn't just marked as done, since an erase that's cut short could take the mark off again.
//
// An erase that's cut short can also turn old data into anything at all, even a record. So a record
// only counts while the copy's first byte isn't erased, and the copy is erased before old data is.
// That byte is a marker, and the record holds the byte that belongs in its place.

part of flash

const copy_marker: u8 = 0

// A driver's spare, with all that it takes to use it.
type Journal { geometry: Geometry, polling: Polling, record_sector: Size }
  where geometry.can_spare(record_sector)

fn Journal.copy_sector(self) -> Size { @record_sector + @geometry.sector_size }

fn Flash.journal(self) -> Journal? {
  Journal { geometry: @geometry, polling: @polling, record_sector: try @spare }
}

// Stores `bytes` at `address`, whatever was there, and leaves every other byte outside the spare as
// it was. Each sector's change is all or nothing, but the range's as a whole isn't. It recovers
// first, so it's safe to repeat.
pub fn Flash.update(edit self, address: Int, bytes: [u8]) fails Fault | Refusal uses Bus {
  require @spare is not none

  // It recovers, and then hands over the range in order, with no gaps, a sector at a time.
  claim never uses Bus except [Flash.recover, Journal.update_sector]
  claim before Journal.update_sector(journal, at, piece) {
    Flash.recover returned _
      and journal.record_sector == old @spare
      and has_updated(address, at)
      and (at == address or at % old @geometry.sector_size == 0)
      and at + piece.size <= address + bytes.size
      and piece == bytes[at - address..at - address + piece.size]
  }

  claim if succeeds {
    Flash.recover returned _ and has_updated(address, address + bytes.size)
  }

  // An update is refused only for a reason, and then it has sent nothing.
  claim (fails Refusal.off_the_chip) == not @geometry.holds(address, bytes.size)
  claim (fails Refusal.in_spare)
    == (@geometry.holds(address, bytes.size) and @overlaps_spare(address, bytes.size))
  claim if fails Refusal(refusal) {
    refusal is :off_the_chip | :in_spare
      and Bus.status never called
      and Bus.write_enable never called
  }

  // Apart from reading back, it acts only on bytes that two reads agree on.
  claim never uses read_range except [read_twice]

  // It works only by these steps, each of which begins and ends with the chip idle. The first one
  // to fail is the last.
  claim never uses Bus except [wait_until_idle, read_range, program_piece, erase_sector]
  claim before read_range(layout, _, _) { layout == old @geometry and is_ready_for_step() }
  claim before program_piece(layout, _, at, piece) {
    layout.is_in_one_page(at, piece.size) and layout == old @geometry and is_ready_for_step()
  }

  claim before erase_sector(layout, _, _) { layout == old @geometry and is_ready_for_step() }
  claim no_step_has_failed() or fails Fault(_)
  claim if fails Fault.not_stored(wrong) { was_read_back_wrong(wrong) }

  // It waits as the driver was told to, and leaves its settings alone.
  claim never uses Bus.pause except [wait_until_idle]
  claim before wait_until_idle(polling) { polling == old @polling }
  claim identical(self, old self)

  journal = @journal() else panic("only a driver with a spare can update")
  if not @geometry.holds(address, bytes.size) { fail Refusal.off_the_chip }
  if @touches_spare(address, bytes.size) { fail Refusal.in_spare }
  _ = @recover()

  var done = 0
  while done < bytes.size {
    invariant is_ready_for_step()

    size = min(bytes.size - done, @geometry.sector_size - (address + done) % @geometry.sector_size)
    journal.update_sector(address + done, bytes[done..done + size])
    done += size
  }
}

// Finishes the sector that an update left unfinished, and returns its address. If there's none, it
// returns none and changes nothing.
pub fn Flash.recover(edit self) -> Size? fails Fault uses Bus {
  require @spare is not none

  // It only changes the sector that the record names, to bytes that have the record's checksum.
  claim never uses Bus except [
    wait_until_idle,
    Journal.find_unfinished,
    Journal.read_new_bytes,
    Journal.finish_change,
  ]
  claim before Journal.finish_change(journal, sector, image) {
    journal.record_sector == old @spare
      and last Journal.find_unfinished returned records
      and (every record in records { record.sector == sector })
      and is_described(image, records)
  }

  claim if succeeds { is_ready_for_step() }
  claim if succeeds {
    match result {
      some(sector) => last Journal.finish_change(_, at, _) returned _ and at == sector
      none => last Journal.find_unfinished returned records
        and records.is_empty()
        and Bus.write_enable never called
    }
  }

  // Apart from reading back, it acts only on bytes that two reads agree on.
  claim never uses read_range except [read_twice]

  // It works only by these steps, each of which begins and ends with the chip idle. The first one
  // to fail is the last.
  claim never uses Bus except [wait_until_idle, read_range, program_piece, erase_sector]
  claim before read_range(layout, _, _) { layout == old @geometry and is_ready_for_step() }
  claim before program_piece(layout, _, at, piece) {
    layout.is_in_one_page(at, piece.size) and layout == old @geometry and is_ready_for_step()
  }

  claim before erase_sector(layout, _, _) { layout == old @geometry and is_ready_for_step() }
  claim no_step_has_failed() or fails Fault(_)
  claim if fails Fault.not_stored(wrong) { was_read_back_wrong(wrong) }

  // It waits as the driver was told to, and leaves its settings alone.
  claim never uses Bus.pause except [wait_until_idle]
  claim before wait_until_idle(polling) { polling == old @polling }
  claim identical(self, old self)

  journal = @journal() else panic("only a driver with a spare can recover")
  _ = wait_until_idle(@polling)
  records = journal.find_unfinished()
  record = try records.first()
  journal.finish_change(record.sector, journal.read_new_bytes(records))
  record.sector
}

// Returns the range as a recovery would leave it. The unfinished sector may hold a mixture, so its
// bytes have to pass the record's checksum.
fn Journal.read_as_recovered(self, address: Size, size: Size) -> List<u8> {
  require @geometry.holds(address, size)

  // It looks in the spare once, and fetches the copy just if the range touches the sector it finds.
  claim before Journal.find_unfinished(journal) {
    journal == self and Journal.find_unfinished never called
  }

  claim if succeeds and size > 0 { Journal.find_unfinished returned _ }
  claim before Journal.read_new_bytes(journal, wanted) {
    journal == self
      and last Journal.find_unfinished returned records
      and wanted == records
      and any record in records { @geometry.touches(address, size, record.sector) }
  }

  claim if succeeds {
    Journal.read_new_bytes called
      or every Journal.find_unfinished returned found {
        every record in found { not @geometry.touches(address, size, record.sector) }
      }
  }

  // That sector's bytes are the checked ones, and all others are what the chip gave.
  claim if succeeds {
    last read_range(_, at, count) returned stored
      and at == address
      and count == size
      and result.size == size
      and if Journal.read_new_bytes never called {
        result == stored
      } else {
        last Journal.read_new_bytes(_, unfinished) returned image
          and is_described(image, unfinished)
          and every index in 0..size {
            offset = address + index - unfinished[0].sector
            result[index]
              == if 0 <= offset < @geometry.sector_size { image[offset] } else { stored[index] }
          }
      }
  }

  records: List<Record> = if size > 0 { @find_unfinished() } else { [] }
  record = records.first_where(found => @geometry.touches(address, size, found.sector))
    else return read_range(@geometry, address, size)
  image = @read_new_bytes(records)
  var bytes = read_range(@geometry, address, size)
  start = max(address, record.sector)
  end = min(address + size, record.sector + image.size)
  bytes[start - address..end - address].copy_from(image[start - record.sector..end - record.sector])
  bytes
}

// Refuses a range that touches the unfinished sector.
fn Flash.check_finished(self, address: Size, size: Size) {
  // It only reads the spare, so a driver without one sends nothing here.
  claim never uses Bus except [read_twice]
  claim before Bus.read(at, count) {
    size > 0 and @is_in_spare(at, count) and @geometry.is_in_one_page(at, count)
  }

  claim if succeeds and size > 0 and @spare is not none { Journal.find_unfinished returned _ }
  claim before Journal.find_unfinished(journal) { journal.record_sector == @spare }
  claim if succeeds {
    every Journal.find_unfinished returned found {
      every record in found { not @geometry.touches(address, size, record.sector) }
    }
  }

  claim if fails Refusal(refusal) {
    any Journal.find_unfinished returned found {
      refusal is :needs_recovery(sector)
        and (any record in found { record.sector == sector })
        and @geometry.touches(address, size, sector)
    }
  }

  // It stops at its first fault.
  claim before Bus.read { bus_has_worked() }
  claim bus_has_worked() or fails Fault(_)
  claim if fails Fault(fault) { is_bus_fault(fault) or is_misread(fault) }

  journal = @journal() else return
  if size == 0 { return }
  for record in journal.find_unfinished() {
    if @geometry.touches(address, size, record.sector) {
      fail Refusal.needs_recovery(record.sector)
    }
  }
}

// Returns the unfinished sector's record, if there is one, or both readings of a record that's in
// doubt. The spare is read every time, since it may be another driver that left it so.
fn Journal.find_unfinished(self) -> List<Record> {
  claim if succeeds {
    every record in result { @can_change(record.sector) }
  }

  // It only reads the spare, and stops at its first fault.
  claim never uses Bus except [read_twice]
  claim before read_range(layout, at, size) { layout == @geometry and @is_in_spare(at, size) }
  claim before Bus.read(at, size) {
    @is_in_spare(at, size) and @geometry.is_in_one_page(at, size)
  }

  claim before Bus.read { bus_has_worked() }
  claim bus_has_worked() or fails Fault(_)
  claim if fails Fault(fault) { is_bus_fault(fault) or is_misread(fault) }
  claim if succeeds { no_step_has_failed() }

  records = Record.decode(read_twice(@geometry, @record_sector, record_size))
    .filter(record => @can_change(record.sector))
  if records.is_empty() or read_twice(@geometry, @copy_sector(), 1)[0] == 0xff { return [] }
  records
}

// Whether a sector starts at the address, and is outside the spare.
fn Journal.can_change(self, sector: Size) -> Bool {
  @geometry.holds(sector, @geometry.sector_size)
    and sector % @geometry.sector_size == 0
    and sector != @record_sector
    and sector != @copy_sector()
}

// Returns the unfinished sector's new bytes. The checksum settles any doubt about the record,
// except which sector it names. If the copy has gone bad, the checksum can't say where, so they're
// lost unless the sector already holds them.
fn Journal.read_new_bytes(self, records: [Record]) -> List<u8> {
  require records.size > 0, @can_change(records[0].sector)

  claim if succeeds { result.size == @geometry.sector_size }
  claim if succeeds { is_described(result, records) }

  // It never guesses which sector is meant.
  claim (fails Fault.bad_record(_, _))
    == any record in records { record.sector != records[0].sector }

  // It gives what the copy holds if that fits, or else what the sector does, and finds fault only
  // if neither fits.
  claim never uses Bus except [read_twice]
  claim before read_twice(_, at, size) {
    size == @geometry.sector_size
      and if read_twice never called {
        at == @copy_sector()
      } else {
        at == records[0].sector
          and last read_twice returned saved
          and every record in records { not is_copy_for(saved, record) }
      }
  }

  claim if succeeds {
    last read_twice(_, at, _) returned stored
      and if at == @copy_sector() { result[1..] == stored[1..] } else { result == stored }
  }

  claim if fails Fault.bad_copy(named) {
    last read_twice(_, at, _) returned stored
      and named == at == records[0].sector
      and not is_described(stored, records)
  }

  // It only reads those two sectors, and stops at its first fault.
  claim before read_range(layout, at, size) {
    layout == @geometry
      and size == @geometry.sector_size
      and (at == @copy_sector() or at == records[0].sector)
  }

  claim before Bus.read(at, size) {
    @is_in_spare(at, size)
      or (records[0].sector <= at and at + size <= records[0].sector + @geometry.sector_size)
  }

  claim before Bus.read { bus_has_worked() }
  claim bus_has_worked() or fails Fault(_)
  claim if succeeds { no_step_has_failed() }
  claim if fails Fault(fault) {
    is_bus_fault(fault) or is_misread(fault) or fault is :bad_copy(_) | :bad_record(_, _)
  }

  sector = records[0].sector
  if records.first_where(record => record.sector != sector) is some(other) {
    fail Fault.bad_record(min(sector, other.sector), max(sector, other.sector))
  }

  var image = read_twice(@geometry, @copy_sector(), @geometry.sector_size)
  spec as_read = image
  for index, record in records {
    // The claim on when the sector itself is read rests on these.
    invariant image.size == as_read.size and image[1..] == as_read[1..]
    invariant every earlier in records[..index] { not is_copy_for(as_read, earlier) }

    image[0] = record.first_byte
    prove image == [record.first_byte] + as_read[1..]
    if crc.crc32(0, image) == record.checksum { return image }
  }

  stored = read_twice(@geometry, sector, @geometry.sector_size)
  for record in records {
    if stored[0] == record.first_byte and crc.crc32(0, stored) == record.checksum { return stored }
  }

  fail Fault.bad_copy(sector)
}

// Stores a piece that's all in one sector.
fn Journal.update_sector(self, address: Size, piece: [u8]) {
  require piece.size <= @geometry.sector_size - address % @geometry.sector_size
  require @can_change(address - address % @geometry.sector_size)

  spec start = address % @geometry.sector_size

  // The new bytes are the sector as it was read, with the piece laid over it, and they differ.
  claim before Journal.begin_change(_, sector, image) {
    last read_range(_, at, size) returned stored
      and sector == address - start
      and at == sector
      and size == @geometry.sector_size
      and image == stored[..start] + piece + stored[start + piece.size..]
      and image != stored
  }

  // The sector is only changed once the spare holds those bytes.
  claim never uses Bus except [read_range, Journal.begin_change, Journal.finish_change]
  claim before Journal.finish_change(_, sector, image) {
    last Journal.begin_change(_, at, saved) returned _ and at == sector and saved == image
  }

  claim Journal.begin_change.calls.size <= 1 and Journal.finish_change.calls.size <= 1
  claim if succeeds {
    Journal.finish_change returned _
      or (Journal.begin_change never called
        and last read_range(_, at, size) returned stored
        and at == address - start
        and size == @geometry.sector_size
        and stored[start..start + piece.size] == piece)
  }

  // Each step begins with the chip idle, and the first one to fail is the last.
  claim before read_range(layout, _, _) { layout == @geometry and is_still_ready() }
  claim before program_piece(layout, _, at, bytes) {
    layout == @geometry and layout.is_in_one_page(at, bytes.size) and is_still_ready()
  }

  claim before erase_sector(layout, _, _) { layout == @geometry and is_still_ready() }
  claim if succeeds { is_still_ready() } else { fails Fault(_) }
  claim if fails Fault.not_stored(wrong) { was_read_back_wrong(wrong) }

  offset = address % @geometry.sector_size
  sector = address - offset
  var image = read_twice(@geometry, sector, @geometry.sector_size)
  if image[offset..offset + piece.size] == piece { return }
  image[offset..offset + piece.size].copy_from(piece)
  @begin_change(sector, image)
  @finish_change(sector, image)
}

// Saves a sector's new bytes in the spare. It's unfinished from then on.
fn Journal.begin_change(self, sector: Size, image: [u8]) {
  require image.size == @geometry.sector_size

  // Only the spare is changed.
  claim before Bus.program(at, piece) { @is_in_spare(at, piece.size) }
  claim before Bus.erase(at) { at == @record_sector or at == @copy_sector() }

  // The record is stored last, once all of the copy has been.
  claim before Journal.store_sector(_, at, bytes) {
    at == @copy_sector()
      or (at == @record_sector
        and bytes[..record_size]
          == Record { sector, checksum: crc.crc32(0, image), first_byte: image[0] }.encode()
        and last Journal.store_sector(_, earlier, saved) returned _
        and earlier == @copy_sector()
        and saved[0] != 0xff
        and saved[1..] == image[1..])
  }

  claim if succeeds {
    last Journal.store_sector(_, at, _) returned _ and at == @record_sector
  }

  erased = List.filled(@geometry.sector_size, u8(0xff))
  if read_twice(@geometry, @record_sector, record_size) != erased[..record_size] {
    @store_sector(@copy_sector(), erased)
    erase_sector(@geometry, @polling, @record_sector)
  }

  record = Record { sector, checksum: crc.crc32(0, image), first_byte: image[0] }
  var marked_copy = copy image, padded_record = erased
  marked_copy[0] = copy_marker
  padded_record[..record_size].copy_from(record.encode())
  @store_sector(@copy_sector(), marked_copy)
  @store_sector(@record_sector, padded_record)
}

fn Journal.finish_change(self, sector: Size, image: [u8]) {
  require image.size == @geometry.sector_size, @can_change(sector)

  // The record is only erased once the sector holds its new bytes, and nothing else is changed.
  claim before Journal.store_sector(_, at, bytes) { at == sector and bytes == image }
  claim before Bus.program(at, piece) { sector <= at and at + piece.size <= sector + image.size }
  claim before Bus.erase(at) {
    at == sector or (at == @record_sector and Journal.store_sector returned _)
  }

  claim if succeeds {
    last erase_sector(_, _, at) returned _ and at == @record_sector
  }

  // Each step begins with the chip idle, and the first one to fail is the last.
  claim before read_range(layout, _, _) { layout == @geometry and is_still_ready() }
  claim before program_piece(layout, _, at, bytes) {
    layout == @geometry and layout.is_in_one_page(at, bytes.size) and is_still_ready()
  }

  claim before erase_sector(layout, _, _) { layout == @geometry and is_still_ready() }
  claim if succeeds { is_ready_for_step() } else { fails Fault(_) }
  claim if fails Fault.not_stored(wrong) { was_read_back_wrong(wrong) }

  @store_sector(sector, image)
  erase_sector(@geometry, @polling, @record_sector)
}

// Makes a sector hold `image`. It's only erased if it has to be, and only the pages that are wrong
// are programmed.
fn Journal.store_sector(self, sector: Size, image: [u8]) {
  require image.size == @geometry.sector_size, @geometry.holds(sector, image.size)

  // The sector is erased once at most, before any program, and just if it has to be.
  claim before Bus.erase(at) {
    at == sector
      and Bus.erase never called
      and Bus.program never called
      and last read_range(_, from, _) returned stored
      and from == sector
      and not can_become(stored, image)
  }

  claim before Bus.program {
    erase_sector returned _ or (last read_range returned stored and can_become(stored, image))
  }

  // Each program is in one page, and has the image's bytes for that place.
  claim before Bus.program(at, piece) {
    @geometry.is_in_one_page(at, piece.size)
      and sector <= at
      and at + piece.size <= sector + image.size
      and piece == image[at - sector..at - sector + piece.size]
  }

  // Each byte was read back from a program, or else was right without one.
  claim if succeeds {
    last read_range(_, from, _) returned stored
      and from == sector
      and stored.size == image.size
      and every index in 0..image.size {
        was_programmed(sector + index)
          or image[index] == if erase_sector returned _ { 0xff } else { stored[index] }
      }
  }

  // Each step begins with the chip idle, and the first one to fail is the last.
  claim before read_range(layout, _, _) { layout == @geometry and is_still_ready() }
  claim before program_piece(layout, _, at, bytes) {
    layout == @geometry and layout.is_in_one_page(at, bytes.size) and is_still_ready()
  }

  claim before erase_sector(layout, _, _) { layout == @geometry and is_still_ready() }
  claim if succeeds { is_still_ready() } else { fails Fault(_) }
  claim if fails Fault.not_stored(wrong) { was_read_back_wrong(wrong) }

  var stored = read_twice(@geometry, sector, image.size)
  if find_conflict(stored, image) is not none {
    erase_sector(@geometry, @polling, sector)
    stored.fill(0xff)
  }

  var done = 0
  while done < image.size {
    invariant is_still_ready()
    invariant done <= image.size and every index in 0..done {
      was_programmed(sector + index) or image[index] == stored[index]
    }

    end = done + @geometry.piece_size(sector + done, image.size - done)
    if stored[done..end] != image[done..end] {
      program_piece(@geometry, @polling, sector + done, image[done..end])
    }

    done = end
  }
}

// Returns what the range holds, if two reads agree on that. A bus can't always tell that an answer
// is wrong, and acting on one could lose a sector.
fn read_twice(layout: Geometry, address: Size, size: Size) -> List<u8> {
  require layout.holds(address, size)

  claim never uses Bus except [read_range]
  claim before read_range(_, at, count) { at == address and count == size }
  claim if succeeds { result.size == size }
  claim if succeeds { read_range.calls.size == 2 }
  claim if succeeds {
    every read_range returned stored { stored == result }
  }

  claim if fails Fault.misread(at) {
    address <= at < address + size
      and last read_range returned latest
      and any read_range returned stored { stored[at - address] != latest[at - address] }
  }

  // It stays in the range, and stops at its first fault.
  claim before Bus.read(at, count) {
    address <= at and at + count <= address + size and layout.is_in_one_page(at, count)
  }

  claim before Bus.read { bus_has_worked() }
  claim bus_has_worked() or fails Fault(_)
  claim if fails Fault(fault) { fault is :misread(_) or is_bus_fault(fault) }

  first = read_range(layout, address, size)
  second = read_range(layout, address, size)
  for index, byte in second {
    if first[index] != byte { fail Fault.misread(address + index) }
  }

  second
}

spec fn Journal.is_in_spare(self, address: Int, size: Int) -> Bool {
  @record_sector <= address and address + size <= @record_sector + 2 * @geometry.sector_size
}

spec fn is_misread(fault: Fault) -> Bool {
  fault is :misread(at) and read_twice failed Fault.misread(at)
}

spec fn is_bad_spare(fault: Fault) -> Bool {
  (fault is :bad_copy(at) and Journal.read_new_bytes failed Fault.bad_copy(at))
    or (fault is :bad_record(one, other)
      and Journal.read_new_bytes failed Fault.bad_record(one, other))
}

spec fn is_in_unfinished_sector(layout: Geometry, address: Int, size: Int) -> Bool {
  last Journal.find_unfinished returned records
    and records.size > 0
    and records[0].sector <= address
    and address + size <= records[0].sector + layout.sector_size
}

spec fn is_copy_for(saved: [u8], record: Record) -> Bool {
  saved.size > 0 and crc.crc32(0, [record.first_byte] + saved[1..]) == record.checksum
}

spec fn is_described(image: [u8], records: [Record]) -> Bool {
  image.size > 0 and any record in records {
    image[0] == record.first_byte and crc.crc32(0, image) == record.checksum
  }
}

spec fn was_read_back_wrong(address: Size) -> Bool {
  program_piece failed Fault.not_stored(address) or erase_sector failed Fault.not_stored(address)
}

spec fn was_programmed(address: Int) -> Bool {
  any program_piece(_, _, at, piece) returned _ { at <= address < at + piece.size }
}

// The pieces of an update that began at `start` have got as far as `end`.
spec fn has_updated(start: Int, end: Int) -> Bool {
  if Journal.update_sector never called {
    end == start
  } else {
    last Journal.update_sector(_, at, piece) returned _ and end == at + piece.size
  }
}

spec fn no_step_has_failed() -> Bool {
  wait_until_idle never failed
    and read_range never failed
    and read_twice never failed
    and program_piece never failed
    and erase_sector never failed
}

spec fn is_ready_for_step() -> Bool { no_step_has_failed() and was_last_seen_idle() }

// The same, for a helper that's called on an idle chip, and may not read its status.
spec fn is_still_ready() -> Bool {
  no_step_has_failed() and (Bus.status never called or was_last_seen_idle())
}
