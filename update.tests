// The fake chip is strict, so each test here also fails if the driver misuses it.
import sim
import tasks

with flash

const spare = 57_344

fn new_driver() -> Flash { Flash.new(fake_geometry, poll_interval: 20ms, spare: spare) }

// All that's outside the spare, on a chip that holds two settings.
fn settings(volume: Str) -> List<u8> {
  var bytes = List.filled(spare, u8(0xff))
  bytes[..8].copy_from("volume={volume}")
  bytes[1000..1010].copy_from("serial=A17")
  bytes
}

fn store_settings() { Bus.memory[..spare].copy_from(settings("3")) }

fn programs_outside_spare() -> List<Size> {
  Bus.program.calls.map(call => call.args.address).filter(address => address < spare)
}

fn erases_outside_spare() -> List<Size> {
  Bus.erase.calls.map(call => call.args.address).filter(address => address < spare)
}

test "an update changes one setting, and keeps the other" {
  var chip = new_driver()
  store_settings()
  chip.update(7, "4")
  expect Bus.memory[..spare] == settings("4") and not Bus.is_busy()
  expect erases_outside_spare() == [0] and programs_outside_spare() == [0, 768]
  expect Bus.erase_counts[14] <= 1 and Bus.erase_counts[15] <= 1

  write_enables = Bus.write_enable.calls.size
  chip.update(7, "4")
  expect Bus.write_enable.calls.size == write_enables

  chip.update(7, "0")
  expect Bus.memory[..spare] == settings("0")
  expect erases_outside_spare() == [0] and programs_outside_spare() == [0, 768, 0]
}

test "an update goes through its sectors in order, and skips one that's already right" {
  var chip = new_driver()
  Bus.memory[..12_288].fill(0)
  bytes = concat(["ab", List.filled(4096, u8(0)), "cd"])
  chip.update(4094, bytes)
  expect Bus.memory[..12_288] == concat([List.filled(4094, u8(0)), bytes, List.filled(4094, u8(0))])
  expect Bus.memory[12_288..spare].all(byte => byte == 0xff)
  expect erases_outside_spare() == [0, 8192]
  expect not programs_outside_spare().any(address => 4096 <= address < 8192)
  expect Bus.erase_counts[14] <= 2 and Bus.erase_counts[15] <= 2
}

test "an update may leave a sector wholly erased" {
  var chip = new_driver()
  Bus.memory[4096] = 0
  chip.update(4096, [0xff])
  expect Bus.memory[..spare].all(byte => byte == 0xff)
  expect programs_outside_spare() == []
}

test "an update has to be on the chip, and outside the spare" {
  var chip = new_driver()
  store_settings()
  expect chip.update(57_343, [1, 2]) fails Refusal.in_spare
  expect chip.write(65_535, [1]) fails Refusal.in_spare
  expect chip.erase(0, 65_536) fails Refusal.in_spare
  expect chip.update(65_535, [1, 2]) fails Refusal.off_the_chip
  expect chip.update(each(-1, Int.min_value(), Int.max_value()), [1]) fails Refusal.off_the_chip
  expect Bus.status never called and Bus.write_enable never called

  chip.update(57_343, [1])
  chip.update(60_000, [])
  expect chip.read(0, 65_536) == Bus.memory
  expect Bus.memory[..spare] == concat([settings("3")[..57_343], [1]])
}

test "an update waits for a chip that was left busy" {
  var chip = new_driver()
  Bus.busy_for = 3ms
  chip.update(0, "x")
  expect chip.read(0, 1) == "x".bytes
}

test "old data in the spare is ignored" {
  var chip = new_driver()
  store_settings()
  old_data = each("\0".repeat(8192), "old log;".repeat(1024))
  Bus.memory[spare..].copy_from(old_data)
  chip.update(7, "4")
  expect Bus.memory[..spare] == settings("4")
}

// Every bit of the spare is stuck at one.
type WornSpare {}

WornSpare is Bus {
  fn program(self, address: Size, bytes: [u8]) -> Bus.program {
    reply = Bus.program(address, bytes)
    Bus.memory[spare..].fill(0xff)
    reply
  }

  forward write_enable, erase, status, read, pause
}

test "a worn spare stops an update before it touches my sector" {
  var chip = new_driver()
  store_settings()
  with Bus = WornSpare {} {
    expect chip.update(7, "4") fails Fault.not_stored(address) and address >= spare
    expect chip.read(0, 8) == "volume=3".bytes
  }

  expect erases_outside_spare() == [] and programs_outside_spare() == []
}

test "only a driver with a spare can update" {
  sim.allow_panics(1)
  expect tasks.isolated(() => {
    var chip = Flash.new(fake_geometry)
    chip.update(0, "x")
  }) fails tasks.StopReport { reason: :panic, .. }
}
