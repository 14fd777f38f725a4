// Users' own tests rely on the fake chip's transfers failing inside `simulate`. A test that has to
// hold whatever fails would still pass if none did, so these ask for each fault by name.
import flash { Bus }

with flash

const lost_command = "the command was lost"
const lost_reply = "the reply was lost"

// Runs `transfer` with the fault that the fake offers at `place`, and no other.
fn with_fault<T: Owned>(place: Str, transfer: fn() -> T) -> T {
  simulate(only: [:error], replay: "error({place}, 1)", transfer)
}

test "a write-enable can be lost on its way to the chip" {
  expect with_fault("write_enable", () => Bus.write_enable()) == :failed(lost_command)
  expect not Bus.is_write_enabled()
}

test "a write-enable can set the latch, and lose its reply" {
  expect with_fault("write_enable_s_reply", () => Bus.write_enable()) == :failed(lost_reply)
  expect Bus.is_write_enabled()
}

test "a program can be lost on its way to the chip" {
  _ = Bus.write_enable()
  expect with_fault("program", () => Bus.program(0, [7])) == :failed(lost_command)
  expect Bus.memory[0] == 0xff and not Bus.is_busy() and Bus.is_write_enabled()
}

test "a program can start, and lose its reply" {
  _ = Bus.write_enable()
  expect with_fault("program_s_reply", () => Bus.program(0, [7])) == :failed(lost_reply)
  expect Bus.memory[0] == 7 and Bus.is_busy()
}

test "an erase can be lost on its way to the chip" {
  Bus.memory[0] = 7
  _ = Bus.write_enable()
  expect with_fault("erase", () => Bus.erase(0)) == :failed(lost_command)
  expect Bus.memory[0] == 7 and not Bus.is_busy() and Bus.is_write_enabled()
}

test "an erase can start, and lose its reply" {
  Bus.memory[0] = 7
  _ = Bus.write_enable()
  expect with_fault("erase_s_reply", () => Bus.erase(0)) == :failed(lost_reply)
  expect Bus.memory[0] == 0xff and Bus.is_busy()
}

test "a status read can lose its reply" {
  expect with_fault("status", () => Bus.status()) == :failed(lost_reply)
}

test "a data read can lose its reply" {
  expect with_fault("read", () => Bus.read(0, 1)) == :failed(lost_reply)
}
