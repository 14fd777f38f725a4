// These tests send commands straight to the fake chip, as a faulty driver might.
import flash { Bus, FakeChip, Misuse, Status }
import runtime
import sim
import tasks

with Bus = lenient_chip()

fn lenient_chip() -> FakeChip {
  var chip = FakeChip.new()
  chip.is_strict = false
  chip
}

fn program_and_wait(address: Size, bytes: [u8]) {
  _ = Bus.write_enable()
  _ = Bus.program(address, bytes)
  _ = Bus.pause(1s)
}

test "the latch is set by a write-enable, and clears when the program finishes" {
  expect Bus.status() == :ok(Status { is_busy: false, is_write_enabled: false })
  _ = Bus.write_enable()
  _ = Bus.pause(1s)
  expect Bus.status() == :ok(Status { is_busy: false, is_write_enabled: true })
  _ = Bus.program(1, [7])
  _ = Bus.pause(699us)
  expect Bus.status() == :ok(Status { is_busy: true, is_write_enabled: true })
  expect Bus.status() == :ok(Status { is_busy: false, is_write_enabled: false })
  expect Bus.read(0, 3) == :ok([0xff, 7, 0xff])
  expect Bus.misuses == []
}

test "one write-enable is good for one operation" {
  Bus.program_time = each(0s, 700us)
  program_and_wait(0, [1])
  _ = Bus.program(1, [2])
  _ = Bus.erase(0)
  expect Bus.memory[..2] == [1, 0xff]
  expect Bus.misuses == [:no_write_enable, :no_write_enable]
}

test "a busy chip drops everything but a status read" {
  _ = Bus.write_enable()
  _ = Bus.program(0, [1])
  _ = Bus.program(1, [2])
  _ = Bus.erase(0)
  _ = Bus.write_enable()
  expect Bus.read(0, 1) == :ok([0xff])
  _ = Bus.pause(1s)
  expect Bus.memory[..2] == [1, 0xff] and not Bus.is_write_enabled()
  expect Bus.misuses == List.filled(4, Misuse.sent_while_busy)
}

test "a program wraps around to the start of its page" {
  program_and_wait(510, [1, 2, 3, 4])
  expect Bus.memory[510..514] == [1, 2, 0xff, 0xff]
  expect Bus.memory[255..259] == [0xff, 3, 4, 0xff]
  expect Bus.misuses == [:crossed_page]
}

test "of more than a page, only the last bytes are programmed" {
  program_and_wait(0, List.filled(256, u8(0x0f)) + [0xf0])
  expect Bus.memory[..2] == [0xf0, 0x0f] and Bus.memory[256] == 0xff
  expect Bus.misuses == [:crossed_page]
}

test "a program only turns ones to zeros" {
  program_and_wait(0, [0b1110])
  program_and_wait(0, [0b1100])
  expect Bus.misuses == []
  program_and_wait(0, [0b0101])
  expect Bus.memory[0] == 0b0100
  expect Bus.misuses == [:zero_to_one]
}

test "an erase fills one whole sector with ones, and takes its time" {
  Bus.memory.fill(0)
  _ = Bus.write_enable()
  _ = Bus.erase(5000)
  _ = Bus.pause(45ms - 1us)
  expect Bus.is_busy()
  _ = Bus.pause(1us)
  expect not Bus.is_busy() and not Bus.is_write_enabled()
  expect Bus.memory.count(byte => byte == 0xff) == 4096
  expect Bus.memory[4096..8192].all(byte => byte == 0xff)
}

test "a command for an address that's off the chip is dropped" {
  program_and_wait(65_536, [0])
  _ = Bus.erase(65_536)
  _ = Bus.read(65_535, 2)
  expect Bus.memory.all(byte => byte == 0xff)
  expect Bus.misuses == List.filled(3, Misuse.off_the_chip)
}

test "a chip is strict unless it's told not to be" {
  sim.allow_panics(1)
  expect tasks.isolated(() => with Bus = FakeChip.new() { program_and_wait(255, [1]) }) succeeds
  expect tasks.isolated(() => with Bus = FakeChip.new() {
    program_and_wait(255, [1, 2])
  }) fails tasks.StopReport { reason: :panic, .. }
}

fn provoke(misuse: Misuse) {
  match misuse {
    :sent_while_busy => {
      _ = Bus.write_enable()
      _ = Bus.erase(0)
      _ = Bus.write_enable()
    }
    :no_write_enable => _ = Bus.program(0, [1])
    :off_the_chip => _ = Bus.read(65_535, 2)
    :crossed_page => program_and_wait(255, [1, 2])
    :zero_to_one => {
      program_and_wait(0, [1])
      program_and_wait(0, [2])
    }
  }
}

test "a strict chip fails the test for every kind of misuse" {
  misuse = each(Misuse.all)
  provoke(misuse)
  expect Bus.misuses == [misuse]

  sim.allow_panics(1)
  expect tasks.isolated(() => with Bus = FakeChip.new() {
    provoke(misuse)
  }) fails tasks.StopReport { reason: :panic, .. }
}

// Returns the message that a strict chip fails a test with.
fn complaint_about(misuse: Misuse) -> Text {
  sim.allow_panics(1)
  tasks.isolated(() => with Bus = FakeChip.new() { provoke(misuse) }) catch _ {
    return runtime.last_stop()?.message else panic("the call was stopped")
  }

  panic("a strict chip stops at a misuse")
}

test "a strict chip names every kind of misuse" {
  misuse = each(Misuse.all)
  expect complaint_about(misuse) == "the flash chip was misused: {misuse}"
}

test "a write-enable that a busy chip drops doesn't set the latch" {
  Bus.busy_for = 1ms
  _ = Bus.write_enable()
  Bus.busy_for = 0s
  expect not Bus.is_write_enabled()
}

test "a test can set how long each operation takes" {
  Bus.program_time = 2ms
  Bus.erase_time = 3s
  _ = Bus.write_enable()
  _ = Bus.program(0, [1])
  expect Bus.busy_for == 2ms
  _ = Bus.pause(1s)
  expect Bus.busy_for == 0s
  _ = Bus.write_enable()
  _ = Bus.erase(0)
  expect Bus.busy_for == 3s
}

test "the chip's time passes in a status read, and not in a sleep" {
  Bus.busy_for = 1ms
  _ = tasks.sleep(1s)
  expect Bus.busy_for == 1ms
  _ = Bus.status()
  expect Bus.busy_for == 990us
}

test "an operation that a test cuts short has still used up its write-enable" {
  _ = Bus.write_enable()
  _ = Bus.erase(0)
  Bus.busy_for = 0s
  expect Bus.status() == :ok(Status { is_busy: false, is_write_enabled: false })
  _ = Bus.program(0, [1])
  expect Bus.memory[0] == 0xff and Bus.misuses == [:no_write_enable]
}

test "an operation that a test starts uses up a write-enable only once time has passed in it" {
  is_paused = each(true, false)
  _ = Bus.write_enable()
  Bus.busy_for = 1s
  if is_paused { _ = Bus.pause(1ms) }
  Bus.busy_for = 0s
  expect Bus.status() == :ok(Status { is_busy: false, is_write_enabled: not is_paused })
}
