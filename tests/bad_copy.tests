// The spare's copy of an unfinished sector goes bad, which isn't the same as a worn spare.
import flash { Bus, Fault, Flash, fake_geometry }
import ./settings_chip { cut_the_change, make_the_cut, new_driver, settings, spare, store_settings }

with flash

fn spoil_the_copy() { Bus.memory[64_440] &= 0xfe }

test "a bad copy is reported as that, with its sector's address" {
  make_the_cut()
  spoil_the_copy()
  var chip = new_driver()
  before = copy Bus.memory
  expect chip.read(1000, 10) fails Fault.bad_copy(0)
  expect chip.recover() fails Fault.bad_copy(0)
  expect chip.update(4096, "LOG") fails Fault.bad_copy(0)
  expect Bus.memory == before and chip.read(4096, 3) == "log".bytes
}

test "a bad copy doesn't matter if its sector is already right" {
  cut_the_change(7, :nothing)
  expect last Bus.erase(address) returned _ and address == spare
  spoil_the_copy()
  var chip = new_driver()
  programs = Bus.program.calls.size
  Bus.erase_counts.fill(0)
  expect chip.read(0, 8) == "volume=4".bytes
  expect chip.recover() == 0
  expect Bus.program.calls.size == programs and Bus.erase_counts[0] == 0
  expect chip.recover() is none

  chip.update(7, "5")
  expect Bus.memory[..spare] == settings("5")
}

// The lowest bit of the copy's first byte is stuck at one.
type WornCopy {}

WornCopy is Bus {
  fn program(self, address: Size, bytes: [u8]) -> Bus.program {
    reply = Bus.program(address, bytes)
    Bus.memory[spare + 4096] |= 1
    reply
  }

  forward write_enable, erase, status, read, pause
}

test "a worn spare is reported as a wrong byte, and moving the spare cures it" {
  store_settings()
  var chip = new_driver(), moved = Flash.new(fake_geometry, spare: 49_152)
  with Bus = WornCopy {} {
    expect chip.update(7, "4") fails Fault.not_stored(61_440)
    expect chip.read(0, 8) == "volume=3".bytes
    moved.update(7, "4")
    expect moved.read(0, 8) == "volume=4".bytes and moved.read(1000, 10) == "serial=A17".bytes
  }
}
