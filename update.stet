// Changes stored bytes in place, by way of the spare, so that a power cut can't lose a sector.
//
// The spare's second sector takes a copy of the new bytes, and its first then takes a record of
// which sector they're for. Only then is that sector changed, and last of all the record is erased.
// It isn't just marked as done, since an erase that's cut short could take the mark off again.
//
// An erase that's cut short can also turn old data into anything at all, even a record. So a record
// only counts while the copy's first byte isn't erased, and the copy is erased before old data is.
// That byte is a marker, and the record holds the byte that belongs in its place.

part of flash

const copy_marker: u8 = 0

// A driver's spare, with all that it takes to use it.
type Journal { geometry: Geometry, polling: Polling, record_sector: Size }
  where geometry.can_spare(record_sector)

fn Journal.copy_sector(self) -> Size { @record_sector + @geometry.sector_size }

fn Flash.journal(self) -> Journal? {
  Journal { geometry: @geometry, polling: @polling, record_sector: try @spare }
}

// Stores `bytes` at `address`, whatever was there, and leaves every other byte outside the spare as
// it was. Each sector's change is all or nothing, but the range's as a whole isn't. It recovers
// first, so it's safe to repeat.
pub fn Flash.update(edit self, address: Int, bytes: [u8]) fails Fault | Refusal uses Bus {
  require @spare is not none

  journal = @journal() else panic("only a driver with a spare can update")
  if not @geometry.holds(address, bytes.size) { fail Refusal.off_the_chip }
  if @touches_spare(address, bytes.size) { fail Refusal.in_spare }
  _ = @recover()

  var done = 0
  while done < bytes.size {
    offset = (address + done) % @geometry.sector_size
    sector = address + done - offset
    size = min(bytes.size - done, @geometry.sector_size - offset)
    var image = read_range(@geometry, sector, @geometry.sector_size)
    if image[offset..offset + size] != bytes[done..done + size] {
      image[offset..offset + size].copy_from(bytes[done..done + size])
      journal.begin_change(sector, image)
      journal.finish_change(sector, image)
    }

    done += size
  }
}

// Finishes the sector that an update left unfinished, and returns its address. If there's none, it
// returns none and changes nothing.
pub fn Flash.recover(edit self) -> Size? fails Fault uses Bus {
  require @spare is not none

  journal = @journal() else panic("only a driver with a spare can recover")
  _ = wait_until_idle(@polling)
  record = try journal.find_unfinished()
  journal.finish_change(record.sector, journal.read_copy(record))
  record.sector
}

// Refuses a range that touches the unfinished sector. The spare is read every time, since it may be
// another driver that left it so.
fn Flash.check_finished(self, address: Size, size: Size) {
  // It only reads the spare, so a driver without one sends nothing here.
  claim never uses Bus except [Bus.read]
  claim before Bus.read(at, count) {
    size > 0 and @is_in_spare(at, count) and @geometry.is_in_one_page(at, count)
  }

  claim if succeeds and size > 0 and @spare is not none { Journal.find_unfinished returned _ }
  claim before Journal.find_unfinished(journal) { journal.record_sector == @spare }
  claim if succeeds {
    every Journal.find_unfinished returned found {
      if found is some(record) { not @geometry.touches(address, size, record.sector) }
    }
  }

  claim if fails Refusal(refusal) {
    any Journal.find_unfinished returned some(record) {
      refusal is :needs_recovery(sector)
        and sector == record.sector
        and @geometry.touches(address, size, sector)
    }
  }

  if size == 0 { return }
  journal = @journal() else return
  record = journal.find_unfinished() else return
  if @geometry.touches(address, size, record.sector) { fail Refusal.needs_recovery(record.sector) }
}

fn Journal.find_unfinished(self) -> Record? {
  record = try Record.decode(read_range(@geometry, @record_sector, record_size))
  if not @can_change(record.sector) { return none }
  if read_piece(@copy_sector(), 1)[0] == 0xff { return none }
  record
}

// Whether a sector starts at the address, and is outside the spare.
fn Journal.can_change(self, sector: Size) -> Bool {
  @geometry.holds(sector, @geometry.sector_size)
    and sector % @geometry.sector_size == 0
    and sector != @record_sector
    and sector != @copy_sector()
}

// Returns the unfinished sector's new bytes. If the copy has gone bad, the checksum can't say
// where.
fn Journal.read_copy(self, record: Record) -> List<u8> {
  claim if succeeds { result.size == @geometry.sector_size }

  var image = read_range(@geometry, @copy_sector(), @geometry.sector_size)
  image[0] = record.first_byte
  if crc.crc32(0, image) != record.checksum { fail Fault.not_stored(@copy_sector()) }
  image
}

// Saves a sector's new bytes in the spare. It's unfinished from then on.
fn Journal.begin_change(self, sector: Size, image: [u8]) {
  require image.size == @geometry.sector_size

  erased = List.filled(@geometry.sector_size, u8(0xff))
  if read_range(@geometry, @record_sector, record_size) != erased[..record_size] {
    @store_sector(@copy_sector(), erased)
    erase_sector(@geometry, @polling, @record_sector)
  }

  record = Record { sector, checksum: crc.crc32(0, image), first_byte: image[0] }
  @store_sector(@copy_sector(), concat([[copy_marker], image[1..]]))
  @store_sector(@record_sector, concat([record.encode(), erased[record_size..]]))
}

fn Journal.finish_change(self, sector: Size, image: [u8]) {
  require image.size == @geometry.sector_size, @geometry.holds(sector, image.size)

  @store_sector(sector, image)
  erase_sector(@geometry, @polling, @record_sector)
}

// Makes a sector hold `image`. It's only erased if it has to be, and only the pages that are wrong
// are programmed.
fn Journal.store_sector(self, sector: Size, image: [u8]) {
  require image.size == @geometry.sector_size, @geometry.holds(sector, image.size)

  var stored = read_range(@geometry, sector, image.size)
  if find_conflict(stored, image) is not none {
    erase_sector(@geometry, @polling, sector)
    stored.fill(0xff)
  }

  var done = 0
  while done < image.size {
    end = done + @geometry.piece_size(sector + done, image.size - done)
    if stored[done..end] != image[done..end] {
      program_piece(@geometry, @polling, sector + done, image[done..end])
    }

    done = end
  }
}
