// A fake chip for tests. It shares no arithmetic with the driver, so that it can catch its slips.
//
// Inside `simulate`, any transfer may fail, either before it reaches the chip or after.

import random
import sim

// The layout of the chip that a test gets by saying `with flash`.
pub const fake_geometry = Geometry { page_size: 256, sector_size: 4096, size: 65_536 }

// A command that a real chip would drop, or carry out wrongly, without a word.
pub type Misuse =
  | sent_while_busy  // The command is dropped.
  | no_write_enable  // The command is dropped.
  | off_the_chip     // The command is dropped.
  | crossed_page     // The bytes wrap around to the start of the page.
  | zero_to_one      // The bit stays zero.

// How much of a program or an erase is done when the power is cut.
pub type Progress =
  | nothing
  | everything
  | scatter(Int)  // About half of its bits, which are the same ones for the same seed.

type PlannedCut { operations_before: Size, progress: Progress }

// The chip's time passes only on its bus, in a pause or a status read.
pub shared type FakeChip {
  pub readonly geometry: Geometry,
  pub memory: List<u8>,
  pub program_time: Duration = 700us,
  pub erase_time: Duration = 45ms,

  // A strict chip fails the test at the first misuse. Any other lists it, and acts as a real one.
  pub is_strict: Bool = true,
  pub readonly misuses: List<Misuse> = [],

  // How long the chip will stay busy. Set it to start a test in the middle of an operation, or to
  // 0s to end one.
  pub busy_for: Duration = 0s,

  // How many erases each sector has begun, in address order.
  pub erase_counts: List<Int>,
  pub readonly has_power: Bool = true,
  planned_cut: PlannedCut? = none,

  // A write-enable has come, and no operation has used it up.
  has_write_enable: Bool = false,
}

with Bus = replaceable(FakeChip.new())

// A status read takes some time, so that a loop which polls with no pause still ends.
const status_read_time = 10us

const lost_command = "the command was lost"
const lost_reply = "the reply was lost"
const no_power = "the power is off"

// Returns a chip that's idle and wholly erased.
pub fn FakeChip.new(geometry: Geometry = fake_geometry) -> FakeChip {
  FakeChip {
    geometry,
    memory: List.filled(geometry.size, u8(0xff)),
    erase_counts: List.filled(geometry.size / geometry.sector_size, 0),
  }
}

// Plans to cut the power during a program or an erase. They're counted together, and the next one
// is 1. That transfer fails, and so does every other until `restore_power`.
pub fn FakeChip.cut_power_during(edit self, operation: Size, progress: Progress) {
  require operation >= 1

  @planned_cut = PlannedCut { operations_before: operation - 1, progress }
}

// Leaves the chip idle with its latch clear, and calls off a cut that hasn't come yet.
pub fn FakeChip.restore_power(edit self) {
  @has_power = true
  @planned_cut = none
  @busy_for = 0s
  @has_write_enable = false
}

pub FakeChip is Bus {
  fn write_enable(edit self) -> Bus.write_enable {
    if not @has_power { return :failed(no_power) }
    if sim.should_fail("write_enable") { return :failed(lost_command) }
    if @accepts_command() { @has_write_enable = true }
    if sim.should_fail("write_enable's reply") { :failed(lost_reply) } else { :done }
  }

  fn program(edit self, address: Size, bytes: [u8]) -> Bus.program {
    if not @has_power { return :failed(no_power) }
    if sim.should_fail("program") { return :failed(lost_command) }
    if @accepts_change(address) {
      start = address - address % @geometry.page_size
      before = copy @memory[start..start + @geometry.page_size]
      @program_page(address, bytes)
      if @loses_power(start, before) { return :failed(no_power) }
      @start_work(@program_time)
    }

    if sim.should_fail("program's reply") { :failed(lost_reply) } else { :done }
  }

  fn erase(edit self, address: Size) -> Bus.erase {
    if not @has_power { return :failed(no_power) }
    if sim.should_fail("erase") { return :failed(lost_command) }
    if @accepts_change(address) {
      start = address - address % @geometry.sector_size
      before = copy @memory[start..start + @geometry.sector_size]
      @memory[start..start + @geometry.sector_size].fill(0xff)
      @erase_counts[start / @geometry.sector_size] += 1
      if @loses_power(start, before) { return :failed(no_power) }
      @start_work(@erase_time)
    }

    if sim.should_fail("erase's reply") { :failed(lost_reply) } else { :done }
  }

  fn status(edit self) -> Bus.status {
    if not @has_power { return :failed(no_power) }
    if sim.should_fail("status") { return :failed(lost_reply) }
    status = Status { is_busy: @is_busy(), is_write_enabled: @is_write_enabled() }
    @pass_time(status_read_time)
    :ok(status)
  }

  fn read(edit self, address: Size, size: Size) -> Bus.read {
    if not @has_power { return :failed(no_power) }
    if sim.should_fail("read") { return :failed(lost_reply) }
    if @accepts_command() and @accepts_range(address, size) {
      :ok(copy @memory[address..address + size])
    } else {
      :ok(List.filled(size, u8(0xff)))  // Nothing drives the data line.
    }
  }

  fn pause(edit self, time: Duration) -> Bus.pause {
    @pass_time(time)
    :done
  }
}

pub fn FakeChip.is_busy(self) -> Bool { @busy_for > 0s }

// The latch, which stays set until an operation ends.
pub fn FakeChip.is_write_enabled(self) -> Bool { @has_write_enable or @is_busy() }

fn FakeChip.accepts_command(edit self) -> Bool { @demand(not @is_busy(), :sent_while_busy) }

fn FakeChip.accepts_range(edit self, address: Size, size: Size) -> Bool {
  @demand(address + size <= @geometry.size, :off_the_chip)
}

fn FakeChip.accepts_change(edit self, address: Size) -> Bool {
  @accepts_command() and @demand(@has_write_enable, :no_write_enable) and @accepts_range(address, 1)
}

// Reports a misuse unless `is_met`, and returns `is_met`.
fn FakeChip.demand(edit self, is_met: Bool, misuse: Misuse) -> Bool {
  if not is_met {
    if @is_strict { fail_test(misuse) }
    @misuses.push(misuse)
  }

  is_met
}

// A panic's message is shown as it's written, with nothing filled in, so each kind has its own.
fn fail_test(misuse: Misuse) -> never {
  match misuse {
    :sent_while_busy => panic("the flash chip was misused: sent_while_busy")
    :no_write_enable => panic("the flash chip was misused: no_write_enable")
    :off_the_chip => panic("the flash chip was misused: off_the_chip")
    :crossed_page => panic("the flash chip was misused: crossed_page")
    :zero_to_one => panic("the flash chip was misused: zero_to_one")
  }
}

// A real chip collects the bytes in a buffer of one page, whose position wraps around. So if there
// are more than a page of them, only the last page's worth is programmed.
fn FakeChip.program_page(edit self, address: Size, bytes: [u8]) {
  page_size = @geometry.page_size
  offset = address % page_size
  _ = @demand(offset + bytes.size <= page_size, :crossed_page)

  var is_stored = true
  for index in max(0, bytes.size - page_size)..bytes.size {
    edit cell = @memory[address - offset + (offset + index) % page_size]
    cell &= bytes[index]
    if cell != bytes[index] { is_stored = false }
  }

  _ = @demand(is_stored, :zero_to_one)
}

// Counts an operation that has just changed the bytes at `start`. If the power is to be cut during
// it, this puts back the bits that it didn't get to, and returns true.
fn FakeChip.loses_power(edit self, start: Size, before: [u8]) -> Bool {
  edit cut = @planned_cut else return false
  if cut.operations_before > 0 {
    cut.operations_before -= 1
    return false
  }

  undone_bits = match cut.progress {
    :nothing => List.filled(before.size, u8(0xff))
    :everything => List.filled(before.size, u8(0))
    :scatter(seed) => {
      var rng = random.new(seed)
      rng.bytes(before.size)
    }
  }

  for index, undone in undone_bits {
    @memory[start + index] = (@memory[start + index] & ~undone) | (before[index] & undone)
  }

  @has_power = false
  true
}

fn FakeChip.start_work(edit self, time: Duration) {
  @busy_for = time
  @has_write_enable = false
}

fn FakeChip.pass_time(edit self, time: Duration) {
  if not @is_busy() { return }
  @busy_for = max(@busy_for - time, 0s)
  @has_write_enable = false  // An operation that a test started uses one up too.
}
