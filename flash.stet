// A driver for a serial flash chip.
//
// This file has the types that a caller uses, and `read`, `write` and `erase`. Its parts are:
// - update.stet, which has `update` and `recover`
// - journal.stet, which finds a sector that an update left unfinished, and its new bytes
// - reading.stet, writing.stet and erasing.stet, which work on pages and sectors
// - commands.stet, which sends single commands and polls the chip
// - history.stet, which defines the terms that the claims share

pub module

must not panic

part update, journal, reading, writing, erasing, commands, history

import crc
import ./geometry
import ./record { Finding, Record, readings, record_size }

// The rules about commands are claimed on these, so nothing else may reach the bus.
claim never uses Bus except [Flash.read, Flash.write, Flash.erase, Flash.update, Flash.recover]
claim never uses Bus.pause except [wait_until_idle]

pub type Geometry = geometry.Geometry

// The chip's status register. The write-enable latch clears when a program or an erase finishes.
pub data Status { is_busy: Bool, is_write_enabled: Bool }

// The way to one chip. A provider sends each command as it's given, and returns without waiting for
// the chip to finish it. It sets its own time limit on a transfer, and returns `:failed` with the
// reason if one goes wrong, or `:canceled` if its caller's cancel or deadline interrupts it.
// Commands have to reach the chip in order, even after a failure.
//
// No operation is `readonly`. A chip only answers when it's sent a command, and that word would
// stop a provider from sending one, or from changing its own state.
pub port Bus {
  write_enable() within forever -> done | failed(Text)
  program(address: Size, bytes: [u8]) keeps within forever -> done | failed(Text)

  // Erases the sector that holds the address.
  erase(address: Size) keeps within forever -> done | failed(Text)
  status() within forever -> ok(Status) | failed(Text)
  read(address: Size, size: Size) within forever -> ok(List<u8>) | failed(Text)

  // Waits for at least this long between two status reads, and sends nothing. It's here so that the
  // package needs no grant for a clock.
  pause(time: Duration) within forever -> done
}

// Why a call was turned down. The chip holds what it did before.
pub type Refusal =
  | off_the_chip
  | not_whole_sectors
  | in_spare
  | needs_recovery(Size)  // The address of the sector that an update left unfinished.
  | needs_erase(Size)     // The first address where a zero bit would have to become one.

// Why a call stopped. Any part of a write, an erase, an update or a recovery may have been done,
// and it's safe to repeat the call.
pub type Fault =
  | bus_failed(Text)
  | bad_reply
  | timed_out  // The caller's deadline passed, or the bus's did.
  | canceled   // The caller was canceled, or its deadline passed. Only the caller can ask which.
  | still_busy(Duration)
  | not_enabled  // The latch wasn't set by a write-enable, as happens when there's no chip.
  | ignored  // The latch was still set after a program or an erase, so the chip hadn't run it.
  | not_stored(Size)  // The first address that was wrong when it was read back.
  | misread(Size)  // The first address where two reads of the same bytes differed.
  | bad_copy(Size)  // The address of the unfinished sector, whose copy in the spare has gone bad.
  | bad_record(Size, Size)  // An earlier driver's record is damaged, and may name either sector.

Refusal is Shown {
  fn text(self) -> Text {
    match self {
      :off_the_chip => "the range isn't on the flash chip"
      :not_whole_sectors => "an erase has to start and end on sector boundaries"
      :in_spare => "the range overlaps the flash chip's spare sectors"
      :needs_recovery(address) => "the flash sector at {address} has to be recovered first"
      :needs_erase(address) => "the sector of flash address {address} has to be erased first"
    }
  }
}

Fault is Shown {
  fn text(self) -> Text {
    match self {
      :bus_failed(reason) => "the flash bus failed: {reason}"
      :bad_reply => "the flash bus gave a malformed reply"
      :timed_out => "the flash bus timed out"
      :canceled => "the flash call was canceled, or its deadline passed"
      :still_busy(limit) => "the flash chip was still busy after its busy_limit of {limit}"
      :not_enabled => "the flash chip didn't accept a write-enable"
      :ignored => "the flash chip ignored a program or an erase, and may be write-protected"
      :not_stored(address) => "the flash chip holds the wrong byte at address {address}"
      :misread(address) => "two reads of flash address {address} gave different bytes"
      :bad_copy(address) =>
        "the flash sector at {address} is unfinished, and its copy in the spare has gone bad"
      :bad_record(one, other) =>
        "the flash spare's record is damaged, so the sector at {one} or {other} is unfinished"
    }
  }
}

pub type PollInterval = Duration where it > 0s

// The driver for one chip. Two calls at once would mix their commands, so it can't be copied, and
// its methods take `edit self`.
pub unique type Flash {
  pub readonly geometry: Geometry,
  pub readonly spare: Size?,
  polling: Polling,
} where if spare is some(address) { geometry.can_spare(address) }
  // Every call waits as the driver was told to, and leaves its settings alone.
  claim every pub method {
    before wait_until_idle(polling) { polling == old @polling }
  }
  claim every pub method { identical(self, old self) }

  // A read, a write or an erase stops at its first fault.
  claim every pub method except [update, recover] {
    before Bus.status { is_status_due(:whole_call) }
  }
  claim every pub method except [update, recover] {
    before Bus.pause { is_pause_due() }
  }
  claim every pub method except [update, recover] {
    before Bus.read { bus_has_worked() }
  }
  claim every pub method except [update, recover] {
    before Bus.write_enable { bus_has_worked() }
  }
  claim every pub method except [update, recover] {
    before Bus.program { bus_has_worked() }
  }
  claim every pub method except [update, recover] {
    before Bus.erase { bus_has_worked() }
  }

  // It reports that fault, and no other.
  claim every pub method except [update, recover] { bus_has_worked() or fails Fault(_) }
  claim every pub method except [update, recover] {
    if fails Fault(fault) { has_cause(:whole_call, fault) }
  }

  claim every pub method except [update, recover] {
    if fails Fault.still_busy(limit) { wait_until_idle failed :still_busy(limit) }
  }

  // An update or a recovery works by steps, each of which begins and ends with the chip idle.
  claim every pub method except [read, write, erase] {
    before read_range(geometry, _, _) {
      geometry == old @geometry and is_ready_for_step(:whole_call)
    }
  }

  claim every pub method except [read, write, erase] {
    before erase_sector(geometry, _, _) {
      geometry == old @geometry and is_ready_for_step(:whole_call)
    }
  }

  claim every pub method except [read, write, erase] {
    before program_piece(geometry, _, at, piece) {
      geometry == old @geometry
        and is_ready_for_step(:whole_call)
        and geometry.is_in_one_page(at, piece.size)
    }
  }

  claim every pub method except [read, write, erase] {
    if succeeds { is_ready_for_step(:whole_call) }
  }

  // The first step to fail is the last, and its fault is passed on.
  claim every pub method except [read, write, erase] { no_step_has_failed() or fails Fault(_) }
  claim every pub method except [read, write, erase] {
    if fails Fault.not_stored(wrong) { was_read_back_wrong(wrong) }
  }

// Between status reads, the driver pauses for `poll_interval`, or for an eighth of what that wait
// has paused so far if that's longer. It gives up on a busy chip once the pauses of one wait add up
// to `busy_limit`.
//
// `spare` is the address of the first of two adjacent sectors, of at least 64 bytes each, that the
// driver may use as it likes.
pub fn Flash.new(
  geometry: Geometry,
  busy_limit: Duration = 5s,
  poll_interval: PollInterval = 100us,
  spare: Size? = none,
) -> Flash {
  require if spare is some(address) { geometry.can_spare(address) }
  claim result.geometry == geometry and result.spare == spare
  claim result.polling.busy_limit == busy_limit and result.polling.interval == poll_interval

  Flash { geometry, spare, polling: Polling { busy_limit, interval: poll_interval } }
}

// Returns the `size` bytes that start at `address`. It asks the bus for a page at most at a time.
// An unfinished sector reads as it will once it has been recovered, and stays unfinished.
pub fn Flash.read(edit self, address: Int, size: Int) -> List<u8> fails Fault | Refusal uses Bus {
  claim before Bus.read { was_last_seen_idle() }
  claim never uses Bus except [Bus.status, Bus.read, Bus.pause]

  // Apart from looking in the spare and checking the unfinished sector, it only reads the range.
  claim never uses Bus.read except [read_range]
  claim before Bus.read(at, count) {
    (address <= at and at + count <= address + size)
      or is_in_spare(old @geometry, old @spare, at, count)
      or is_in_unfinished_sector(old @geometry, at, count)
  }

  claim before read_range(geometry, at, count) {
    geometry == old @geometry
      and ((at == address and count == size)
        or (size > 0 and is_in_spare(old @geometry, old @spare, at, count))
        or (size > 0 and is_in_unfinished_sector(geometry, at, count)))
  }

  // Without a spare, it returns what it found there. With one, `read_as_recovered` does the work.
  claim if old @spare is none { read_range.calls.size <= 1 }
  claim if succeeds and old @spare is none {
    last read_range(_, at, count) returned stored
      and at == address
      and count == size
      and stored == result
  }

  claim if succeeds and old @spare is not none {
    last Journal.read_as_recovered(journal, at, count) returned bytes
      and journal.geometry == old @geometry
      and journal.spare == old @spare
      and at == address
      and count == size
      and bytes == result
  }

  // A read is refused only if it's off the chip, and then nothing has been sent.
  claim (fails Refusal.off_the_chip) == not (old @geometry).holds(address, size)
  claim if fails Refusal.off_the_chip { Bus.status never called and Bus.read never called }
  claim if fails Refusal(refusal) { refusal is :off_the_chip }

  // It stores nothing, so there's nothing to read back.
  claim never fails Fault.not_stored(_)

  if not @geometry.holds(address, size) { fail Refusal.off_the_chip }
  _ = wait_until_idle(@polling)
  journal = @journal() else return read_range(@geometry, address, size)
  journal.read_as_recovered(address, size)
}

// Stores `bytes` at `address`, a page at a time, and reads each piece back once the chip has
// finished it. It never erases, and is refused if any bit would have to go from zero to one.
pub fn Flash.write(edit self, address: Int, bytes: [u8]) fails Fault | Refusal uses Bus {
  // Only the status is read while the chip may be busy.
  claim before Bus.read { programs_have_finished() }
  claim before Bus.write_enable { programs_have_finished() }
  claim before Bus.program { programs_have_finished() }
  claim if succeeds { programs_have_finished() }
  claim never uses Bus.erase

  // A chip that ignored a program is idle too, so the latch has to be seen to clear after each.
  claim before Bus.read { Bus.program never called or was_last_seen_disabled() }
  claim before Bus.write_enable { Bus.program never called or was_last_seen_disabled() }
  claim if succeeds { Bus.program never called or was_last_seen_disabled() }

  // Each program has a write-enable of its own.
  claim before Bus.program { Bus.write_enable returned :done and was_seen_to_enable() }
  claim before Bus.program {
    after Bus.program returned _ { Bus.write_enable returned :done }
  }

  // There's no other write-enable, so one that the chip missed isn't sent again.
  claim before Bus.write_enable { Bus.write_enable.calls.size == Bus.program.calls.size }
  claim before Bus.read { Bus.write_enable.calls.size == Bus.program.calls.size }
  claim if succeeds { Bus.write_enable.calls.size == Bus.program.calls.size }

  // Once the range is known not to touch an unfinished sector, `write_range` does all the rest.
  claim never uses Bus except [wait_until_idle, Flash.check_finished, write_range]
  claim before Flash.check_finished(chip, at, count) {
    identical(chip, old self) and at == address and count == bytes.size
  }

  claim before write_range(geometry, _, at, wanted) {
    Flash.check_finished returned _
      and write_range never called
      and geometry == old @geometry
      and at == address
      and wanted == bytes
  }

  claim if succeeds { write_range returned _ }
  claim if fails Fault.not_stored(wrong) { write_range failed Fault.not_stored(wrong) }

  // A write is refused only for a reason, and then it has changed nothing.
  claim (fails Refusal.off_the_chip) == not (old @geometry).holds(address, bytes.size)
  claim (fails Refusal.in_spare)
    == (@geometry.holds(address, bytes.size) and @overlaps_spare(address, bytes.size))
  claim if fails Refusal.needs_recovery(sector) {
    Flash.check_finished failed Refusal.needs_recovery(sector)
  }

  claim if fails Refusal.needs_erase(conflict) { write_range failed Refusal.needs_erase(conflict) }
  claim never fails Refusal.not_whole_sectors
  claim if fails Refusal(_) { Bus.write_enable never called and Bus.program never called }

  // It never fetches the copy, or has to know which sector a record means.
  claim never fails Fault.bad_copy(_) | Fault.bad_record(_, _)

  if not @geometry.holds(address, bytes.size) { fail Refusal.off_the_chip }
  if @touches_spare(address, bytes.size) { fail Refusal.in_spare }
  _ = wait_until_idle(@polling)
  @check_finished(address, bytes.size)
  write_range(@geometry, @polling, address, bytes)
}

// Sets the `size` bytes that start at `address` to 0xff, and reads each sector back once the chip
// has finished it. They have to be whole sectors, since rounding the range would erase its
// neighbors.
pub fn Flash.erase(edit self, address: Int, size: Int) fails Fault | Refusal uses Bus {
  // Only the status is read while the chip may be busy.
  claim before Bus.read { erases_have_finished() }
  claim before Bus.write_enable { erases_have_finished() }
  claim before Bus.erase { erases_have_finished() }
  claim if succeeds { erases_have_finished() }
  claim never uses Bus except [Bus.write_enable, Bus.erase, Bus.status, Bus.read, Bus.pause]

  // A chip that ignored an erase is idle too, so the latch has to be seen to clear after each.
  claim before Bus.read { Bus.erase never called or was_last_seen_disabled() }
  claim before Bus.write_enable { Bus.erase never called or was_last_seen_disabled() }
  claim if succeeds { Bus.erase never called or was_last_seen_disabled() }

  // Each erase has a write-enable of its own.
  claim before Bus.erase { Bus.write_enable returned :done and was_seen_to_enable() }
  claim before Bus.erase {
    after Bus.erase returned _ { Bus.write_enable returned :done }
  }

  // There's no other write-enable, so one that the chip missed isn't sent again.
  claim before Bus.write_enable { Bus.write_enable.calls.size == Bus.erase.calls.size }
  claim before Bus.read { Bus.write_enable.calls.size == Bus.erase.calls.size }
  claim if succeeds { Bus.write_enable.calls.size == Bus.erase.calls.size }

  // Once the range is known not to touch an unfinished sector, `erase_range` does all the rest.
  claim never uses Bus except [wait_until_idle, Flash.check_finished, erase_range]
  claim before Flash.check_finished(chip, at, count) {
    identical(chip, old self) and at == address and count == size
  }

  claim before erase_range(geometry, _, at, count) {
    Flash.check_finished returned _
      and erase_range never called
      and geometry == old @geometry
      and at == address
      and count == size
  }

  claim if succeeds { erase_range returned _ }
  claim if fails Fault.not_stored(wrong) { erase_range failed Fault.not_stored(wrong) }

  // An erase is refused only for a reason, and then it has changed nothing.
  claim (fails Refusal.off_the_chip) == not (old @geometry).holds(address, size)
  claim (fails Refusal.not_whole_sectors)
    == (@geometry.holds(address, size) and not @geometry.is_whole_sectors(address, size))
  claim (fails Refusal.in_spare)
    == (@geometry.holds(address, size)
      and @geometry.is_whole_sectors(address, size)
      and @overlaps_spare(address, size))
  claim if fails Refusal.needs_recovery(sector) {
    Flash.check_finished failed Refusal.needs_recovery(sector)
  }

  claim never fails Refusal.needs_erase(_)
  claim if fails Refusal(_) { Bus.write_enable never called and Bus.erase never called }

  // It never fetches the copy, or has to know which sector a record means.
  claim never fails Fault.bad_copy(_) | Fault.bad_record(_, _)

  if not @geometry.holds(address, size) { fail Refusal.off_the_chip }
  sector_size = @geometry.sector_size
  if address % sector_size != 0 or size % sector_size != 0 { fail Refusal.not_whole_sectors }
  if @touches_spare(address, size) { fail Refusal.in_spare }
  _ = wait_until_idle(@polling)
  @check_finished(address, size)
  erase_range(@geometry, @polling, address, size)
}

fn Flash.touches_spare(self, address: Size, size: Size) -> Bool {
  spare = @spare else return false
  @geometry.touches(address, size, spare)
    or @geometry.touches(address, size, spare + @geometry.sector_size)
}

spec fn Flash.overlaps_spare(self, address: Int, size: Int) -> Bool {
  @spare is some(start)
    and size > 0
    and start < address + size
    and address < start + 2 * @geometry.sector_size
}
