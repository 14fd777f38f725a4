// Changes stored bytes in place, by way of the spare, so that a power cut can't lose a sector.
//
// The spare's second sector takes a copy of the new bytes, and its first then takes a record of
// which sector they're for. Only then is that sector changed, and last of all the record is erased.
// It isn't just marked as done, since an erase that's cut short could take the mark off again.
//
// An erase that's cut short can also turn old data into anything at all, even a record. So a record
// only counts while the copy's first byte isn't erased, and the copy is erased before old data is.
// That byte is a marker, and the record holds the byte that belongs in its place.

part of flash

const copy_marker: u8 = 0

// Stores `bytes` at `address`, whatever was there, and leaves every other byte outside the spare as
// it was. Each sector's change is all or nothing, but the range's as a whole isn't. It recovers
// first, so it's safe to repeat.
pub fn Flash.update(edit self, address: Int, bytes: [u8]) fails Fault | Refusal uses Bus {
  require @spare is not none

  // It recovers, and then hands over the range in order, with no gaps, a sector at a time.
  claim never uses Bus except [Flash.recover, Journal.update_sector]
  claim before Journal.update_sector(journal, at, piece) {
    Flash.recover returned _
      and journal.spare == old @spare
      and has_updated(address, at)
      and (at == address or at % old @geometry.sector_size == 0)
      and at + piece.size <= address + bytes.size
      and piece == bytes[at - address..at - address + piece.size]
  }

  claim if succeeds {
    Flash.recover returned _ and has_updated(address, address + bytes.size)
  }

  // An update is refused only for a reason, and then it has sent nothing.
  claim (fails Refusal.off_the_chip) == not @geometry.holds(address, bytes.size)
  claim (fails Refusal.in_spare)
    == (@geometry.holds(address, bytes.size) and @overlaps_spare(address, bytes.size))
  claim if fails Refusal(refusal) {
    refusal is :off_the_chip | :in_spare
      and Bus.status never called
      and Bus.write_enable never called
  }

  // Apart from reading back, it acts only on bytes that two reads agree on.
  claim never uses read_range except [read_twice]

  // It works only by these steps, which the claims on `Flash` put in order.
  claim never uses Bus except [wait_until_idle, read_range, program_piece, erase_sector]

  journal = @journal() else panic("only a driver with a spare can update")
  if not @geometry.holds(address, bytes.size) { fail Refusal.off_the_chip }
  if @touches_spare(address, bytes.size) { fail Refusal.in_spare }
  _ = @recover()

  var done = 0
  while done < bytes.size {
    // The claims on where each piece starts, and on the steps, rest on these.
    invariant done == 0 or done == bytes.size or (address + done) % @geometry.sector_size == 0
    invariant is_ready_for_step(:whole_call)

    size = min(bytes.size - done, @geometry.sector_size - (address + done) % @geometry.sector_size)
    journal.update_sector(address + done, bytes[done..done + size])
    done += size
  }
}

// Finishes the sector that an update left unfinished, and returns its address. If there's none, it
// returns none and changes nothing.
pub fn Flash.recover(edit self) -> Size? fails Fault uses Bus {
  require @spare is not none

  // It only changes the sector that the record names, to bytes that have the record's checksum.
  claim never uses Bus except [
    wait_until_idle,
    Journal.find_unfinished,
    Journal.read_new_bytes,
    Journal.finish_change,
  ]
  claim before Journal.finish_change(journal, sector, image) {
    journal.spare == old @spare
      and is_unfinished(sector)
      and last Journal.find_unfinished returned found
      and is_described(image, found)
  }

  claim if succeeds {
    match result {
      some(sector) => last Journal.finish_change(_, at, _) returned _ and at == sector
      none => last Journal.find_unfinished returned none and Bus.write_enable never called
    }
  }

  // Apart from reading back, it acts only on bytes that two reads agree on.
  claim never uses read_range except [read_twice]

  // It works only by these steps, which the claims on `Flash` put in order.
  claim never uses Bus except [wait_until_idle, read_range, program_piece, erase_sector]

  journal = @journal() else panic("only a driver with a spare can recover")
  _ = wait_until_idle(@polling)
  found = try journal.find_unfinished()
  sector = settle_sector(found)
  journal.finish_change(sector, journal.read_new_bytes(sector, found))
  sector
}

// Stores a piece that's all in one sector.
fn Journal.update_sector(self, address: Size, piece: [u8]) {
  require piece.size <= @geometry.sector_size - address % @geometry.sector_size
  require @can_change(address - address % @geometry.sector_size)

  spec start = address % @geometry.sector_size

  // The new bytes are the sector as it was read, with the piece laid over it, and they differ.
  claim before Journal.begin_change(_, sector, image) {
    last read_range(_, at, size) returned stored
      and sector == address - start
      and at == sector
      and size == @geometry.sector_size
      and image == stored[..start] + piece + stored[start + piece.size..]
      and image != stored
  }

  // The sector is only changed once the spare holds those bytes.
  claim never uses Bus except [read_range, Journal.begin_change, Journal.finish_change]
  claim before Journal.finish_change(_, sector, image) {
    last Journal.begin_change(_, at, saved) returned _ and at == sector and saved == image
  }

  claim Journal.begin_change.calls.size <= 1 and Journal.finish_change.calls.size <= 1
  claim if succeeds {
    Journal.finish_change returned _
      or (Journal.begin_change never called
        and last read_range(_, at, size) returned stored
        and at == address - start
        and size == @geometry.sector_size
        and stored[start..start + piece.size] == piece)
  }

  // The claims on `Flash` say this too, but their proofs need it here to get past `update`'s loop.
  claim before read_range(geometry, _, _) { geometry == @geometry and is_ready_for_step(:helper) }
  claim before erase_sector(geometry, _, _) { geometry == @geometry and is_ready_for_step(:helper) }
  claim before program_piece(geometry, _, at, bytes) {
    geometry == @geometry and is_ready_for_step(:helper) and geometry.is_in_one_page(at, bytes.size)
  }

  claim if succeeds { is_ready_for_step(:helper) }

  offset = address % @geometry.sector_size
  sector = address - offset
  var image = read_twice(@geometry, sector, @geometry.sector_size)
  if image[offset..offset + piece.size] == piece { return }
  image[offset..offset + piece.size].copy_from(piece)
  @begin_change(sector, image)
  @finish_change(sector, image)
}

// Saves a sector's new bytes in the spare. It's unfinished from then on.
fn Journal.begin_change(self, sector: Size, image: [u8]) {
  require image.size == @geometry.sector_size

  // Only the spare is changed.
  claim before Bus.program(at, piece) { is_in_spare(@geometry, @spare, at, piece.size) }
  claim before Bus.erase(at) { at == @record_sector() or at == @copy_sector() }

  // The record is stored last, once all of the copy has been.
  claim before Journal.store_sector(_, at, bytes) {
    at == @copy_sector()
      or (at == @record_sector()
        and bytes[..record_size]
          == Record { sector, checksum: crc.crc32(0, image), first_byte: image[0] }.encode()
        and last Journal.store_sector(_, earlier, saved) returned _
        and earlier == @copy_sector()
        and saved[0] != 0xff
        and saved[1..] == image[1..])
  }

  claim if succeeds {
    last Journal.store_sector(_, at, _) returned _ and at == @record_sector()
  }

  erased = List.filled(@geometry.sector_size, u8(0xff))
  if read_twice(@geometry, @record_sector(), record_size) != erased[..record_size] {
    @store_sector(@copy_sector(), erased)
    erase_sector(@geometry, @polling, @record_sector())
  }

  record = Record { sector, checksum: crc.crc32(0, image), first_byte: image[0] }
  var marked_copy = copy image, padded_record = erased
  marked_copy[0] = copy_marker
  padded_record[..record_size].copy_from(record.encode())
  @store_sector(@copy_sector(), marked_copy)
  @store_sector(@record_sector(), padded_record)
}

fn Journal.finish_change(self, sector: Size, image: [u8]) {
  require image.size == @geometry.sector_size, @can_change(sector)

  // The record is only erased once the sector holds its new bytes, and nothing else is changed.
  claim before Journal.store_sector(_, at, bytes) { at == sector and bytes == image }
  claim before Bus.program(at, piece) { sector <= at and at + piece.size <= sector + image.size }
  claim before Bus.erase(at) {
    at == sector or (at == @record_sector() and Journal.store_sector returned _)
  }

  claim if succeeds {
    last erase_sector(_, _, at) returned _ and at == @record_sector()
  }

  @store_sector(sector, image)
  erase_sector(@geometry, @polling, @record_sector())
}

// Makes a sector hold `image`. It's only erased if it has to be, and only the pages that are wrong
// are programmed.
fn Journal.store_sector(self, sector: Size, image: [u8]) {
  require image.size == @geometry.sector_size, @geometry.holds(sector, image.size)

  // The sector is erased once at most, before any program, and just if it has to be.
  claim before Bus.erase(at) {
    at == sector
      and Bus.erase never called
      and Bus.program never called
      and last read_range(_, from, _) returned stored
      and from == sector
      and not can_become(stored, image)
  }

  claim before Bus.program {
    erase_sector returned _ or (last read_range returned stored and can_become(stored, image))
  }

  // Each program is in one page, and has the image's bytes for that place.
  claim before Bus.program(at, piece) {
    @geometry.is_in_one_page(at, piece.size)
      and sector <= at
      and at + piece.size <= sector + image.size
      and piece == image[at - sector..at - sector + piece.size]
  }

  // Each byte was read back from a program, or else was right without one.
  claim if succeeds {
    last read_range(_, from, _) returned stored
      and from == sector
      and stored.size == image.size
      and every index in 0..image.size {
        was_programmed(sector + index)
          or image[index] == if erase_sector returned _ { 0xff } else { stored[index] }
      }
  }

  // The claims on `Flash` say this too, but their proofs need it here to get past the loop.
  claim before read_range(geometry, _, _) { geometry == @geometry and is_ready_for_step(:helper) }
  claim before erase_sector(geometry, _, _) { geometry == @geometry and is_ready_for_step(:helper) }
  claim before program_piece(geometry, _, at, bytes) {
    geometry == @geometry and is_ready_for_step(:helper) and geometry.is_in_one_page(at, bytes.size)
  }

  claim if succeeds { is_ready_for_step(:helper) }
  claim if fails Fault.not_stored(wrong) { was_read_back_wrong(wrong) }

  var stored = read_twice(@geometry, sector, image.size)
  if find_conflict(stored, image) is not none {
    erase_sector(@geometry, @polling, sector)
    stored.fill(0xff)
  }

  var done = 0
  while done < image.size {
    invariant is_ready_for_step(:helper)
    invariant done <= image.size and every index in 0..done {
      was_programmed(sector + index) or image[index] == stored[index]
    }

    end = done + @geometry.piece_size(sector + done, image.size - done)
    if stored[done..end] != image[done..end] {
      program_piece(@geometry, @polling, sector + done, image[done..end])
    }

    done = end
  }
}

spec fn was_read_back_wrong(address: Size) -> Bool {
  program_piece failed Fault.not_stored(address) or erase_sector failed Fault.not_stored(address)
}

spec fn was_programmed(address: Int) -> Bool {
  any program_piece(_, _, at, piece) returned _ { at <= address < at + piece.size }
}

// The pieces of an update that began at `start` have got as far as `end`.
spec fn has_updated(start: Int, end: Int) -> Bool {
  if Journal.update_sector never called {
    end == start
  } else {
    last Journal.update_sector(_, at, piece) returned _ and end == at + piece.size
  }
}

spec fn no_step_has_failed() -> Bool {
  wait_until_idle never failed
    and read_range never failed
    and read_twice never failed
    and program_piece never failed
    and erase_sector never failed
}

// A helper is called on an idle chip, so it needn't have read the status itself.
spec fn is_ready_for_step(scope: Scope) -> Bool {
  no_step_has_failed() and ((scope is :helper and Bus.status never called) or was_last_seen_idle())
}
