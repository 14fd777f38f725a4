// A driver for a serial flash chip.

pub module

must not panic

part reading, journal, update

import crc
import ./geometry
import ./record { Record, record_size }

// The rules about commands are claimed on these, so nothing else may reach the bus.
claim never uses Bus except [Flash.read, Flash.write, Flash.erase, Flash.update, Flash.recover]

pub type Geometry = geometry.Geometry

// The chip's status register. The write-enable latch clears when a program or an erase finishes.
pub data Status { is_busy: Bool, is_write_enabled: Bool }

// The way to one chip. A provider sends each command as it's given, and returns without waiting for
// the chip to finish it. It sets its own time limit on a transfer, and returns `:failed` with the
// reason if one goes wrong, or `:canceled` if its caller's cancel or deadline interrupts it.
// Commands have to reach the chip in order, even after a failure.
//
// No operation is `readonly`. A chip only answers when it's sent a command, and that word would
// stop a provider from sending one, or from changing its own state.
pub port Bus {
  write_enable() within forever -> done | failed(Text)
  program(address: Size, bytes: [u8]) keeps within forever -> done | failed(Text)

  // Erases the sector that holds the address.
  erase(address: Size) keeps within forever -> done | failed(Text)
  status() within forever -> ok(Status) | failed(Text)
  read(address: Size, size: Size) within forever -> ok(List<u8>) | failed(Text)

  // Waits for at least this long between two status reads, and sends nothing. It's here so that the
  // package needs no grant for a clock.
  pause(time: Duration) within forever -> done
}

// Why a call was turned down. The chip holds what it did before.
pub type Refusal =
  | off_the_chip
  | not_whole_sectors
  | in_spare
  | needs_recovery(Size)  // The address of the sector that an update left unfinished.
  | needs_erase(Size)     // The first address where a zero bit would have to become one.

// Why a call stopped. Any part of a write or an erase may have been done, and it's safe to repeat.
pub type Fault =
  | bus_failed(Text)
  | bad_reply
  | timed_out  // The caller's deadline passed, or the bus's did.
  | canceled   // The caller was canceled, or its deadline passed. Only the caller can ask which.
  | still_busy(Duration)
  | not_enabled  // The latch wasn't set by a write-enable, as happens when there's no chip.
  | ignored  // The latch was still set after a program or an erase, so the chip hadn't run it.
  | not_stored(Size)  // The first address that was wrong when it was read back.
  | misread(Size)  // The first address where two reads of the same bytes differed.
  | bad_copy(Size)  // The address of the unfinished sector, whose copy in the spare has gone bad.
  | bad_record(Size, Size)  // An earlier driver's record is damaged, and may name either sector.

Refusal is Shown {
  fn text(self) -> Text {
    match self {
      :off_the_chip => "the range isn't on the flash chip"
      :not_whole_sectors => "an erase has to start and end on sector boundaries"
      :in_spare => "the range overlaps the flash chip's spare sectors"
      :needs_recovery(address) => "the flash sector at {address} has to be recovered first"
      :needs_erase(address) => "the sector of flash address {address} has to be erased first"
    }
  }
}

Fault is Shown {
  fn text(self) -> Text {
    match self {
      :bus_failed(reason) => "the flash bus failed: {reason}"
      :bad_reply => "the flash bus gave a malformed reply"
      :timed_out => "the flash bus timed out"
      :canceled => "the flash call was canceled, or its deadline passed"
      :still_busy(limit) => "the flash chip was still busy after its busy_limit of {limit}"
      :not_enabled => "the flash chip didn't accept a write-enable"
      :ignored => "the flash chip ignored a program or an erase, and may be write-protected"
      :not_stored(address) => "the flash chip holds the wrong byte at address {address}"
      :misread(address) => "two reads of flash address {address} gave different bytes"
      :bad_copy(address) =>
        "the flash sector at {address} is unfinished, and its copy in the spare has gone bad"
      :bad_record(one, other) =>
        "the flash spare's record is damaged, so the sector at {one} or {other} is unfinished"
    }
  }
}

pub type PollInterval = Duration where it > 0s

// The driver for one chip. Two calls at once would mix their commands, so it can't be copied, and
// its methods take `edit self`.
pub unique type Flash {
  pub readonly geometry: Geometry,
  pub readonly spare: Size?,
  polling: Polling,
} where if spare is some(address) { geometry.can_spare(address) }

type Polling { busy_limit: Duration, interval: PollInterval }

// Between status reads, the driver pauses for `poll_interval`, or for an eighth of what that wait
// has paused so far if that's longer. It gives up on a busy chip once the pauses of one wait add up
// to `busy_limit`.
//
// `spare` is the address of the first of two adjacent sectors, of at least 64 bytes each, that the
// driver may use as it likes.
pub fn Flash.new(
  geometry: Geometry,
  busy_limit: Duration = 5s,
  poll_interval: PollInterval = 100us,
  spare: Size? = none,
) -> Flash {
  require if spare is some(address) { geometry.can_spare(address) }
  claim result.geometry == geometry and result.spare == spare
  claim result.polling.busy_limit == busy_limit and result.polling.interval == poll_interval

  Flash { geometry, spare, polling: Polling { busy_limit, interval: poll_interval } }
}

// Returns the `size` bytes that start at `address`. It asks the bus for a page at most at a time.
// An unfinished sector reads as it will once it has been recovered, and stays unfinished.
pub fn Flash.read(edit self, address: Int, size: Int) -> List<u8> fails Fault | Refusal uses Bus {
  claim before Bus.read { was_last_seen_idle() }
  claim never uses Bus except [Bus.status, Bus.read, Bus.pause]

  // Apart from looking in the spare and checking the unfinished sector, it only reads the range.
  claim never uses Bus.read except [read_range]
  claim before Bus.read(at, count) {
    (address <= at and at + count <= address + size)
      or (old self).is_in_spare(at, count)
      or is_in_unfinished_sector(old @geometry, at, count)
  }

  claim before read_range(layout, at, count) {
    layout == old @geometry
      and ((at == address and count == size)
        or (size > 0 and (old self).is_in_spare(at, count))
        or (size > 0 and is_in_unfinished_sector(layout, at, count)))
  }

  // Without a spare, it returns what it found there. With one, `read_as_recovered` does the work.
  claim if old @spare is none { read_range.calls.size <= 1 }
  claim if succeeds and old @spare is none {
    last read_range(_, at, count) returned stored
      and at == address
      and count == size
      and stored == result
  }

  claim if succeeds and old @spare is not none {
    last Journal.read_as_recovered(journal, at, count) returned bytes
      and journal.geometry == old @geometry
      and journal.record_sector == old @spare
      and at == address
      and count == size
      and bytes == result
  }

  // A read is refused only if it's off the chip, and then nothing has been sent.
  claim (fails Refusal.off_the_chip) == not (old @geometry).holds(address, size)
  claim if fails Refusal.off_the_chip { Bus.status never called and Bus.read never called }
  claim if fails Refusal(refusal) { refusal is :off_the_chip }

  // The call stops at its first fault, and reports that one.
  claim before Bus.status { bus_has_worked() }
  claim before Bus.pause { bus_has_worked() }
  claim before Bus.read { bus_has_worked() }
  claim before Bus.status { Bus.status.calls.size + 1 == status_reads_due() }
  claim before Bus.pause { was_last_seen_busy() }
  claim bus_has_worked() or fails Fault(_)
  claim if fails Fault(fault) {
    has_happened(fault) or is_misread(fault) or is_bad_spare(fault)
  }

  // It stores nothing, so there's nothing to read back.
  claim never fails Fault.not_stored(_)

  // It waits as the driver was told to, and leaves those settings and the geometry alone.
  claim never uses Bus.pause except [wait_until_idle]
  claim before wait_until_idle(polling) { polling == old @polling }
  claim if fails Fault.still_busy(limit) { wait_until_idle failed :still_busy(limit) }
  claim identical(self, old self)

  if not @geometry.holds(address, size) { fail Refusal.off_the_chip }
  _ = wait_until_idle(@polling)
  journal = @journal() else return read_range(@geometry, address, size)
  journal.read_as_recovered(address, size)
}

// Stores `bytes` at `address`, a page at a time, and reads each piece back once the chip has
// finished it. It never erases, and is refused if any bit would have to go from zero to one.
pub fn Flash.write(edit self, address: Int, bytes: [u8]) fails Fault | Refusal uses Bus {
  // Only the status is read while the chip may be busy.
  claim before Bus.read { programs_have_finished() }
  claim before Bus.write_enable { programs_have_finished() }
  claim before Bus.program { programs_have_finished() }
  claim if succeeds { programs_have_finished() }
  claim never uses Bus.erase

  // A chip that ignored a program is idle too, so the latch has to be seen to clear after each.
  claim before Bus.read { Bus.program never called or was_last_seen_disabled() }
  claim before Bus.write_enable { Bus.program never called or was_last_seen_disabled() }
  claim if succeeds { Bus.program never called or was_last_seen_disabled() }

  // Each program has a write-enable of its own.
  claim before Bus.program { Bus.write_enable returned :done and was_seen_to_enable() }
  claim before Bus.program {
    after Bus.program returned _ { Bus.write_enable returned :done }
  }

  // There's no other write-enable, so one that the chip missed isn't sent again.
  claim before Bus.write_enable { Bus.write_enable.calls.size == Bus.program.calls.size }
  claim if succeeds { Bus.write_enable.calls.size == Bus.program.calls.size }

  // Once the range is known not to touch an unfinished sector, `write_range` does all the rest.
  claim never uses Bus except [wait_until_idle, Flash.check_finished, write_range]
  claim before Flash.check_finished(chip, at, count) {
    identical(chip, old self) and at == address and count == bytes.size
  }

  claim before write_range(layout, _, at, wanted) {
    Flash.check_finished returned _
      and write_range never called
      and layout == old @geometry
      and at == address
      and wanted == bytes
  }

  claim if succeeds { write_range returned _ }
  claim if fails Fault.not_stored(wrong) { write_range failed Fault.not_stored(wrong) }

  // A write is refused only for a reason, and then it has changed nothing.
  claim (fails Refusal.off_the_chip) == not (old @geometry).holds(address, bytes.size)
  claim (fails Refusal.in_spare)
    == (@geometry.holds(address, bytes.size) and @overlaps_spare(address, bytes.size))
  claim if fails Refusal.needs_recovery(sector) {
    Flash.check_finished failed Refusal.needs_recovery(sector)
  }

  claim if fails Refusal.needs_erase(conflict) { write_range failed Refusal.needs_erase(conflict) }
  claim never fails Refusal.not_whole_sectors
  claim if fails Refusal(_) { Bus.write_enable never called and Bus.program never called }

  // The call stops at its first fault, and reports that one.
  claim before Bus.status { bus_has_worked() }
  claim before Bus.pause { bus_has_worked() }
  claim before Bus.read { bus_has_worked() }
  claim before Bus.write_enable { bus_has_worked() }
  claim before Bus.program { bus_has_worked() }
  claim before Bus.read { Bus.write_enable.calls.size == Bus.program.calls.size }
  claim before Bus.status { Bus.status.calls.size + 1 == status_reads_due() }
  claim before Bus.pause { was_last_seen_busy() }
  claim bus_has_worked() or fails Fault(_)
  claim if fails Fault(fault) { has_happened(fault) or is_misread(fault) }

  // It waits as the driver was told to, and leaves those settings and the geometry alone.
  claim never uses Bus.pause except [wait_until_idle]
  claim before wait_until_idle(polling) { polling == old @polling }
  claim if fails Fault.still_busy(limit) { wait_until_idle failed :still_busy(limit) }
  claim identical(self, old self)

  if not @geometry.holds(address, bytes.size) { fail Refusal.off_the_chip }
  if @touches_spare(address, bytes.size) { fail Refusal.in_spare }
  _ = wait_until_idle(@polling)
  @check_finished(address, bytes.size)
  write_range(@geometry, @polling, address, bytes)
}

// Does the work of a write. The chip has to be idle.
fn write_range(layout: Geometry, polling: Polling, address: Size, bytes: [u8]) {
  require layout.holds(address, bytes.size)

  // Each piece is in one page, starts where the one before ended, and has the bytes for that place.
  claim before Bus.program(at, piece) { layout.is_in_one_page(at, piece.size) }
  claim before Bus.program(at, piece) {
    at == address + programmed_size()
      and at + piece.size <= address + bytes.size
      and piece == bytes[at - address..at - address + piece.size]
  }

  claim if succeeds { Bus.program.calls.flat_map(call => call.args.bytes) == bytes }
  claim if succeeds {
    every Bus.program returned reply { reply is :done }
  }

  // The write only goes on, or succeeds, once each piece so far has been read back as it was sent.
  claim before Bus.write_enable { programs_were_read_back() }
  claim if succeeds { programs_were_read_back() }

  // The range is read once in order, and from then on each piece is read once, after its program.
  claim before Bus.read(at, count) {
    if Bus.program never called {
      is_next_read(layout, address, bytes.size, at, count)
    } else {
      was_last_programmed(at, count) and bytes_read() + count == bytes.size + programmed_size()
    }
  }

  // The address that's named is the first of its piece that was read back wrong.
  claim if fails Fault.not_stored(wrong) {
    last Bus.read(at, count) returned :ok(stored)
      and was_last_programmed(at, count)
      and bytes_read() == bytes.size + programmed_size()
      and address <= at <= wrong < min(at + stored.size, address + bytes.size)
      and stored[wrong - at] != bytes[wrong - address]
      and stored[..wrong - at] == bytes[at - address..wrong - address]
  }

  // Nothing is programmed until all of the range has been read, and none of it needs an erase.
  claim before Bus.program { bytes_read() == bytes.size + programmed_size() }
  claim before Bus.program {
    every Bus.read(at, size) returned reply {
      reply is :ok(stored)
        and stored.size == size
        and address <= at
        and at + size <= address + bytes.size
        and can_become(stored, bytes[at - address..at - address + size])
    }
  }

  // It's refused only if a zero bit is in the way, at the address that's named.
  claim if fails Refusal.needs_erase(conflict) {
    any Bus.read(at, _) returned :ok(stored) {
      at <= conflict < at + stored.size
        and address <= conflict < address + bytes.size
        and (stored[conflict - at] & bytes[conflict - address]) != bytes[conflict - address]
    }
  }

  // No address before the one that's named is in the way. The reads leave no gaps, as claimed
  // above.
  claim if fails Refusal.needs_erase(conflict) {
    every Bus.read(at, size) returned reply {
      reply is :ok(stored)
        and stored.size == size
        and address <= at
        and at + size <= address + bytes.size
        and every index in 0..min(size, conflict - at) {
          (stored[index] & bytes[at - address + index]) == bytes[at - address + index]
        }
    }
  }

  // It stops at its first fault, and reports that one.
  claim before Bus.status {
    bus_has_worked() and Bus.status.calls.size + 2 == status_reads_due()
  }

  claim before Bus.pause { bus_has_worked() and was_last_seen_busy() }
  claim before Bus.read { bus_has_worked() }
  claim bus_has_worked() or fails Fault(_)
  claim if fails Fault(fault) { has_happened_after(1, fault) }

  // The whole range is checked before any of it is programmed, so that a refusal changes nothing.
  check_programmable(layout, address, bytes)

  var done = 0
  while done < bytes.size {
    // The claims on where each piece starts, and on the reads, rest on these.
    invariant done == programmed_size() and bytes_read() == bytes.size + done
    invariant has_settled() and Bus.program.calls.flat_map(call => call.args.bytes) == bytes[..done]

    size = layout.piece_size(address + done, bytes.size - done)
    program_piece(layout, polling, address + done, bytes[done..done + size])
    done += size
  }
}

// Sets the `size` bytes that start at `address` to 0xff, and reads each sector back once the chip
// has finished it. They have to be whole sectors, since rounding the range would erase its
// neighbors.
pub fn Flash.erase(edit self, address: Int, size: Int) fails Fault | Refusal uses Bus {
  // Only the status is read while the chip may be busy.
  claim before Bus.read { erases_have_finished() }
  claim before Bus.write_enable { erases_have_finished() }
  claim before Bus.erase { erases_have_finished() }
  claim if succeeds { erases_have_finished() }
  claim never uses Bus except [Bus.write_enable, Bus.erase, Bus.status, Bus.read, Bus.pause]

  // A chip that ignored an erase is idle too, so the latch has to be seen to clear after each.
  claim before Bus.read { Bus.erase never called or was_last_seen_disabled() }
  claim before Bus.write_enable { Bus.erase never called or was_last_seen_disabled() }
  claim if succeeds { Bus.erase never called or was_last_seen_disabled() }

  // Each erase has a write-enable of its own.
  claim before Bus.erase { Bus.write_enable returned :done and was_seen_to_enable() }
  claim before Bus.erase {
    after Bus.erase returned _ { Bus.write_enable returned :done }
  }

  // There's no other write-enable, so one that the chip missed isn't sent again.
  claim before Bus.write_enable { Bus.write_enable.calls.size == Bus.erase.calls.size }
  claim if succeeds { Bus.write_enable.calls.size == Bus.erase.calls.size }

  // Once the range is known not to touch an unfinished sector, `erase_range` does all the rest.
  claim never uses Bus except [wait_until_idle, Flash.check_finished, erase_range]
  claim before Flash.check_finished(chip, at, count) {
    identical(chip, old self) and at == address and count == size
  }

  claim before erase_range(layout, _, at, count) {
    Flash.check_finished returned _
      and erase_range never called
      and layout == old @geometry
      and at == address
      and count == size
  }

  claim if succeeds { erase_range returned _ }
  claim if fails Fault.not_stored(wrong) { erase_range failed Fault.not_stored(wrong) }

  // An erase is refused only for a reason, and then it has changed nothing.
  claim (fails Refusal.off_the_chip) == not (old @geometry).holds(address, size)
  claim (fails Refusal.not_whole_sectors)
    == (@geometry.holds(address, size) and not @geometry.is_whole_sectors(address, size))
  claim (fails Refusal.in_spare)
    == (@geometry.holds(address, size)
      and @geometry.is_whole_sectors(address, size)
      and @overlaps_spare(address, size))
  claim if fails Refusal.needs_recovery(sector) {
    Flash.check_finished failed Refusal.needs_recovery(sector)
  }

  claim never fails Refusal.needs_erase(_)
  claim if fails Refusal(_) { Bus.write_enable never called and Bus.erase never called }

  // The call stops at its first fault, and reports that one.
  claim before Bus.status { bus_has_worked() }
  claim before Bus.pause { bus_has_worked() }
  claim before Bus.read { bus_has_worked() }
  claim before Bus.write_enable { bus_has_worked() }
  claim before Bus.erase { bus_has_worked() }
  claim before Bus.read { Bus.write_enable.calls.size == Bus.erase.calls.size }
  claim before Bus.status { Bus.status.calls.size + 1 == status_reads_due() }
  claim before Bus.pause { was_last_seen_busy() }
  claim bus_has_worked() or fails Fault(_)
  claim if fails Fault(fault) { has_happened(fault) or is_misread(fault) }

  // It waits as the driver was told to, and leaves those settings and the geometry alone.
  claim never uses Bus.pause except [wait_until_idle]
  claim before wait_until_idle(polling) { polling == old @polling }
  claim if fails Fault.still_busy(limit) { wait_until_idle failed :still_busy(limit) }
  claim identical(self, old self)

  if not @geometry.holds(address, size) { fail Refusal.off_the_chip }
  sector_size = @geometry.sector_size
  if address % sector_size != 0 or size % sector_size != 0 { fail Refusal.not_whole_sectors }
  if @touches_spare(address, size) { fail Refusal.in_spare }
  _ = wait_until_idle(@polling)
  @check_finished(address, size)
  erase_range(@geometry, @polling, address, size)
}

// Does the work of an erase. The chip has to be idle.
fn erase_range(layout: Geometry, polling: Polling, address: Size, size: Size) {
  require layout.holds(address, size),
    address % layout.sector_size == 0,
    size % layout.sector_size == 0

  // The sectors of the range are erased in order, and no others are.
  claim before Bus.erase(at) {
    at == address + Bus.erase.calls.size * layout.sector_size
      and at % layout.sector_size == 0
      and at + layout.sector_size <= address + size
  }

  claim if succeeds { Bus.erase.calls.size * layout.sector_size == size }
  claim if succeeds {
    every Bus.erase returned reply { reply is :done }
  }

  // The erase only goes on, or succeeds, once each sector so far has been read back as all 0xff.
  claim before Bus.write_enable {
    bytes_read() == Bus.erase.calls.size * layout.sector_size and has_read_only_erased()
  }

  claim if succeeds { bytes_read() == size and has_read_only_erased() }

  // The range is read in order, a page at most at a time, and each sector only after its erase.
  claim before Bus.read(at, count) {
    is_next_read(layout, address, size, at, count)
      and at + count <= address + Bus.erase.calls.size * layout.sector_size
  }

  // The first byte that isn't 0xff ends the reading, and is the one that's named.
  claim before Bus.read { has_read_only_erased() }
  claim if fails Fault.not_stored(wrong) {
    last Bus.read(at, _) returned :ok(stored)
      and at <= wrong < at + stored.size
      and stored[wrong - at] != 0xff
      and every index in 0..wrong - at { stored[index] == 0xff }
  }

  // It stops at its first fault, and reports that one.
  claim before Bus.status {
    bus_has_worked() and Bus.status.calls.size + 2 == status_reads_due()
  }

  claim before Bus.pause { bus_has_worked() and was_last_seen_busy() }
  claim before Bus.read { bus_has_worked() }
  claim bus_has_worked() or fails Fault(_)
  claim if fails Fault(fault) { has_happened_after(1, fault) }

  sector_size = layout.sector_size
  var at = address
  while at < address + size {
    invariant at <= address + size and at % sector_size == 0
    invariant at == address + Bus.erase.calls.size * sector_size

    // The claims on reading back, and on which fault is reported, rest on these.
    invariant bytes_read() == at - address and has_read_only_erased()
    invariant has_settled() and (Bus.erase never called or erases_have_finished())

    erase_sector(layout, polling, at)
    at += sector_size
  }
}

fn Flash.touches_spare(self, address: Size, size: Size) -> Bool {
  spare = @spare else return false
  @geometry.touches(address, size, spare)
    or @geometry.touches(address, size, spare + @geometry.sector_size)
}

// The chip has to be idle, and is left so unless this fails.
fn program_piece(layout: Geometry, polling: Polling, address: Size, piece: [u8]) {
  require layout.holds(address, piece.size)

  // There's one write-enable, one program, and one read once that has finished.
  claim never uses Bus.erase
  claim Bus.write_enable.calls.size <= 1 and Bus.program.calls.size <= 1
  claim before Bus.write_enable { Bus.status never called }
  claim before Bus.program(at, bytes) {
    at == address and bytes == piece and is_ready_for_operation()
  }

  claim before Bus.read {
    Bus.program called and programs_have_finished() and has_settled()
  }

  claim if succeeds {
    Bus.program called and programs_have_finished() and has_settled()
  }

  claim if succeeds {
    was_last_programmed(address, piece.size) and programs_were_read_back()
  }

  claim before Bus.status {
    bus_has_worked() and Bus.status.calls.size + 2 == status_reads_due()
  }

  claim before Bus.pause { bus_has_worked() and was_last_seen_busy() }
  claim if fails Fault(fault) { has_happened_after(1, fault) }
  claim if fails Fault.not_stored(wrong) {
    last Bus.read(at, _) returned :ok(stored)
      and at == address
      and stored.size == piece.size
      and address <= wrong < address + piece.size
      and stored[wrong - at] != piece[wrong - at]
      and stored[..wrong - at] == piece[..wrong - at]
  }

  claim if succeeds {
    programmed_size() == piece.size and bytes_read() == piece.size
  }

  claim if succeeds { Bus.program.calls.flat_map(call => call.args.bytes) == piece }

  enable_writing(polling)
  send_program(address, piece)
  wait_until_finished(polling)
  check_programmed(layout, address, piece)
}

// The chip has to be idle, and is left so unless this fails.
fn erase_sector(layout: Geometry, polling: Polling, sector: Size) {
  require layout.holds(sector, layout.sector_size)

  // There's one write-enable and one erase. Once that has finished, the sector is read in order.
  claim never uses Bus.program
  claim Bus.write_enable.calls.size <= 1 and Bus.erase.calls.size <= 1
  claim before Bus.write_enable { Bus.status never called }
  claim before Bus.erase(at) { at == sector and is_ready_for_operation() }
  claim before Bus.read {
    Bus.erase called and erases_have_finished() and has_settled()
  }

  claim before Bus.read(at, count) { is_next_read(layout, sector, layout.sector_size, at, count) }
  claim if succeeds {
    Bus.erase called and erases_have_finished() and has_settled()
  }

  claim if succeeds {
    bytes_read() == layout.sector_size and has_read_only_erased()
  }

  claim before Bus.status {
    bus_has_worked() and Bus.status.calls.size + 2 == status_reads_due()
  }

  claim before Bus.pause { bus_has_worked() and was_last_seen_busy() }
  claim if fails Fault(fault) { has_happened_after(1, fault) }
  claim if fails Fault.not_stored(wrong) {
    last Bus.read(at, _) returned :ok(stored)
      and at <= wrong < at + stored.size
      and stored[wrong - at] != 0xff
      and every index in 0..wrong - at { stored[index] == 0xff }
  }

  enable_writing(polling)
  send_erase(sector)
  wait_until_finished(polling)
  check_erased(layout, sector)
}

fn check_programmable(layout: Geometry, address: Size, bytes: [u8]) {
  require layout.holds(address, bytes.size)

  var done = 0
  while done < bytes.size {
    // The claims of `write` about its reads rest on this.
    invariant done == bytes_read() and done <= bytes.size
    invariant every Bus.read(at, size) returned reply {
      reply is :ok(stored)
        and stored.size == size
        and address <= at
        and at + size <= address + done
        and can_become(stored, bytes[at - address..at - address + size])
    }

    size = layout.piece_size(address + done, bytes.size - done)
    stored = read_piece(address + done, size)
    if find_conflict(stored, bytes[done..done + size]) is some(index) {
      fail Refusal.needs_erase(address + done + index)
    }

    done += size
  }
}

// Returns the first position where `wanted` has a one bit that's zero in `stored`.
fn find_conflict(stored: [u8], wanted: [u8]) -> Size? {
  require stored.size == wanted.size
  claim (result is none) == can_become(stored, wanted)
  claim if result is some(at) { at < wanted.size and (stored[at] & wanted[at]) != wanted[at] }
  claim if result is some(at) { at < wanted.size and can_become(stored[..at], wanted[..at]) }

  for index, byte in wanted {
    if (byte & ~stored[index]) != 0 { return index }
  }

  none
}

// The status can't show that the work was done. It's the same after a reset, or with a worn cell.
fn check_programmed(layout: Geometry, address: Size, piece: [u8]) {
  require layout.holds(address, piece.size)

  stored = read_piece(address, piece.size)
  for index, byte in piece {
    if stored[index] != byte { fail Fault.not_stored(address + index) }
  }
}

fn check_erased(layout: Geometry, sector: Size) {
  require layout.holds(sector, layout.sector_size)

  var done = 0
  while done < layout.sector_size {
    // The claims of `erase` about its reads rest on this.
    invariant done == bytes_read() and done <= layout.sector_size and has_read_only_erased()

    size = layout.piece_size(sector + done, layout.sector_size - done)
    if read_piece(sector + done, size).find_where(byte => byte != 0xff) is some(index) {
      fail Fault.not_stored(sector + done + index)
    }

    done += size
  }
}

// A chip drops a program or an erase silently if its latch isn't set, so this checks that it is.
fn enable_writing(polling: Polling) {
  send_write_enable()
  if not wait_until_idle(polling).is_write_enabled { fail Fault.not_enabled }
}

fn wait_until_finished(polling: Polling) {
  if wait_until_idle(polling).is_write_enabled { fail Fault.ignored }
}

// Polls until the chip isn't busy, and returns that status. Each call of the driver begins with
// this, since a restart or a fault may have left an operation running.
fn wait_until_idle(polling: Polling) -> Status {
  // The pauses grow with the wait, so a long one takes few status reads.
  claim before Bus.pause(time) {
    time.micros() == max(polling.interval.micros(), time_paused() / 8)
  }

  // It gives up once its pauses add up to the limit, and no sooner.
  claim before Bus.pause { time_paused() < polling.busy_limit.micros() }
  claim if fails Fault.still_busy(limit) {
    limit == polling.busy_limit and time_paused() >= limit.micros()
  }

  var paused = 0s
  loop {
    // The callers' counts of status reads rest on this.
    invariant Bus.status.calls.size == Bus.pause.calls.size

    // A sum of Durations stops at the longest one, which no limit is above.
    invariant paused.micros() == min(time_paused(), 1 << 60)

    status = read_status()
    if not status.is_busy { return status }
    if paused >= polling.busy_limit { fail Fault.still_busy(polling.busy_limit) }
    time = max(polling.interval, paused / 8)
    pause(time)
    paused += time
  }
}

fn send_write_enable() {
  match Bus.write_enable() {
    :done => {}
    :failed(reason) => fail Fault.bus_failed(reason)
    :malformed => fail Fault.bad_reply
    :timed_out => fail Fault.timed_out
    :canceled => fail Fault.canceled
  }
}

fn send_program(address: Size, bytes: [u8]) {
  match Bus.program(address, bytes) {
    :done => {}
    :failed(reason) => fail Fault.bus_failed(reason)
    :malformed => fail Fault.bad_reply
    :timed_out => fail Fault.timed_out
    :canceled => fail Fault.canceled
  }
}

fn send_erase(address: Size) {
  match Bus.erase(address) {
    :done => {}
    :failed(reason) => fail Fault.bus_failed(reason)
    :malformed => fail Fault.bad_reply
    :timed_out => fail Fault.timed_out
    :canceled => fail Fault.canceled
  }
}

fn read_status() -> Status {
  match Bus.status() {
    :ok(status) => status
    :failed(reason) => fail Fault.bus_failed(reason)
    :malformed => fail Fault.bad_reply
    :timed_out => fail Fault.timed_out
    :canceled => fail Fault.canceled
  }
}

fn read_piece(address: Size, size: Size) -> List<u8> {
  claim if succeeds { result.size == size }

  match Bus.read(address, size) {
    :ok(bytes) if bytes.size == size => bytes
    :failed(reason) => fail Fault.bus_failed(reason)
    :ok(_) | :malformed => fail Fault.bad_reply
    :timed_out => fail Fault.timed_out
    :canceled => fail Fault.canceled
  }
}

fn pause(time: Duration) {
  match Bus.pause(time) {
    :done => {}
    :malformed => fail Fault.bad_reply
    :timed_out => fail Fault.timed_out
    :canceled => fail Fault.canceled
  }
}

// The claims above are written in terms of these definitions.

spec fn Flash.overlaps_spare(self, address: Int, size: Int) -> Bool {
  @spare is some(start)
    and size > 0
    and start < address + size
    and address < start + 2 * @geometry.sector_size
}

spec fn Flash.is_in_spare(self, address: Int, size: Int) -> Bool {
  @spare is some(start) and start <= address and address + size <= start + 2 * @geometry.sector_size
}

spec fn was_last_seen_idle() -> Bool { last Bus.status returned :ok(status) and not status.is_busy }

spec fn was_last_seen_busy() -> Bool { last Bus.status returned :ok(status) and status.is_busy }

spec fn was_last_seen_enabled() -> Bool {
  last Bus.status returned :ok(status) and status.is_write_enabled
}

spec fn was_last_seen_disabled() -> Bool {
  last Bus.status returned :ok(status) and not status.is_write_enabled
}

// The status has been read since each write-enable, and the latch was then set.
spec fn was_seen_to_enable() -> Bool {
  was_last_seen_enabled() and after Bus.write_enable returned _ { Bus.status called }
}

spec fn is_ready_for_operation() -> Bool {
  bus_has_worked() and was_last_seen_idle() and Bus.write_enable called and was_seen_to_enable()
}

// The status has been read since each program, and the chip was then idle.
spec fn programs_have_finished() -> Bool {
  was_last_seen_idle() and after Bus.program returned _ { Bus.status called }
}

spec fn erases_have_finished() -> Bool {
  was_last_seen_idle() and after Bus.erase returned _ { Bus.status called }
}

// After each program, a read of the same place gave the same bytes.
spec fn programs_were_read_back() -> Bool {
  after Bus.program(at, piece) returned _ {
    any Bus.read(from, _) returned :ok(stored) { from == at and stored == piece }
  }
}

spec fn was_last_programmed(at: Int, count: Int) -> Bool {
  last Bus.program(from, piece) returned :done and from == at and piece.size == count
}

spec fn has_read_only_erased() -> Bool {
  every Bus.read returned reply {
    reply is :ok(stored) and every byte in stored { byte == 0xff }
  }
}

spec fn programmed_size() -> Int { Bus.program.calls.sum(call => call.args.bytes.size) }

spec fn bytes_read() -> Int { Bus.read.calls.sum(call => call.args.size) }

// Reading `count` bytes at `at` carries on where the last read ended, and stays within one page,
// the chip, and the `size` bytes that start at `address`.
spec fn is_next_read(layout: Geometry, address: Int, size: Int, at: Int, count: Int) -> Bool {
  at == address + bytes_read()
    and at + count <= min(address + size, layout.size)
    and count <= layout.page_size
    and layout.is_in_one_page(at, count)
}

// Programming leaves the AND of the old byte and the new, so this says that it would leave
// `wanted`.
spec fn can_become(stored: [u8], wanted: [u8]) -> Bool {
  stored.size == wanted.size
    and every at in 0..wanted.size { (stored[at] & wanted[at]) == wanted[at] }
}

// Every transfer and pause so far has ended well.
spec fn bus_has_worked() -> Bool {
  (every Bus.write_enable returned reply { reply is :done })
    and (every Bus.program returned reply { reply is :done })
    and (every Bus.erase returned reply { reply is :done })
    and (every Bus.status returned reply { reply is :ok(_) })
    and (every Bus.read(_, size) returned reply { reply is :ok(stored) and stored.size == size })
    and (every Bus.pause returned reply { reply is :done })
}

spec fn operation_count() -> Int { Bus.program.calls.size + Bus.erase.calls.size }

// The status is read once as a call begins, and once after each write-enable, operation or pause.
// So a latch that's wrong can't be asked about again.
spec fn status_reads_due() -> Int {
  1 + Bus.write_enable.calls.size + operation_count() + Bus.pause.calls.size
}

// Holds between the operations of a helper that's called on an idle chip. Nothing has gone wrong,
// and the latest operation was seen to finish.
spec fn has_settled() -> Bool {
  bus_has_worked()
    and Bus.write_enable.calls.size == operation_count()
    and Bus.status.calls.size + 1 == status_reads_due()
    and (if operation_count() == 0 {
      Bus.status never called
    } else {
      was_last_seen_idle() and was_last_seen_disabled()
    })
}

// Whether the bus or the chip has done what the fault says.
spec fn has_happened(fault: Fault) -> Bool { has_happened_after(0, fault) }

// The same, for a helper, whose claims don't see the status read that its caller began with.
spec fn has_happened_after(earlier_status_reads: Int, fault: Fault) -> Bool {
  match fault {
    :bus_failed(reason) => Bus.write_enable returned :failed(reason)
      or Bus.program returned :failed(reason)
      or Bus.erase returned :failed(reason)
      or Bus.status returned :failed(reason)
      or Bus.read returned :failed(reason)
    :bad_reply => Bus.write_enable returned :malformed
      or Bus.program returned :malformed
      or Bus.erase returned :malformed
      or Bus.status returned :malformed
      or Bus.read returned :malformed
      or Bus.pause returned :malformed
      or any Bus.read(_, size) returned :ok(stored) { stored.size != size }
    :timed_out => Bus.write_enable returned :timed_out
      or Bus.program returned :timed_out
      or Bus.erase returned :timed_out
      or Bus.status returned :timed_out
      or Bus.read returned :timed_out
      or Bus.pause returned :timed_out
    :canceled => Bus.write_enable returned :canceled
      or Bus.program returned :canceled
      or Bus.erase returned :canceled
      or Bus.status returned :canceled
      or Bus.read returned :canceled
      or Bus.pause returned :canceled
    :still_busy(_) => has_fresh_status(earlier_status_reads) and was_last_seen_busy()
    :not_enabled => has_fresh_status(earlier_status_reads)
      and was_last_seen_idle()
      and was_last_seen_disabled()
      and Bus.write_enable.calls.size == operation_count() + 1
    :ignored => has_fresh_status(earlier_status_reads)
      and was_last_seen_idle()
      and was_last_seen_enabled()
      and 0 < operation_count() == Bus.write_enable.calls.size
    :not_stored(_) => has_fresh_status(earlier_status_reads) and operation_count() > 0
    :misread(_) | :bad_copy(_) | :bad_record(_, _) => false  // See `is_misread` and `is_bad_spare`.
  }
}

// The bus itself has done what the fault says, and not the chip.
spec fn is_bus_fault(fault: Fault) -> Bool {
  fault is :bus_failed(_) | :bad_reply | :timed_out | :canceled and has_happened(fault)
}

// The bus has worked, and nothing has happened since the last status read.
spec fn has_fresh_status(earlier_status_reads: Int) -> Bool {
  bus_has_worked() and earlier_status_reads + Bus.status.calls.size == status_reads_due()
}

// In microseconds.
spec fn time_paused() -> Int { Bus.pause.calls.sum(call => call.args.time.micros()) }
