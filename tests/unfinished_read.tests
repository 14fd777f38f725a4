// Reading a chip that a power cut left with an unfinished sector, without recovering it.
import flash { Bus, Fault, Flash, Refusal, fake_geometry }
import ./settings_chip { cut_the_change, make_the_cut, new_driver, settings, spare, store_settings }

with flash

test "a setting in the unfinished sector can be read, and the chip isn't changed" {
  cut_the_change(:erase(0), each(:nothing, :everything, :scatter(1)))
  var chip = new_driver()
  before = copy Bus.memory
  write_enables = Bus.write_enable.calls.size
  expect chip.read(1000, 10) == "serial=A17".bytes
  expect Bus.write_enable.calls.size == write_enables and Bus.memory == before
}

test "a read may cover the unfinished sector's neighbors too, and leaves it unfinished" {
  cut_the_change(:erase(0), each(:nothing, :everything, :scatter(1)))
  var chip = new_driver()
  expect chip.read(1000, 10) == "serial=A17".bytes
  expect chip.read(4094, 5) == concat([[0xff, 0xff], "log"])
  dump = chip.read(0, 65_536)
  expect dump.size == 65_536
  expect dump[1000..1010] == "serial=A17".bytes and dump[4096..4099] == "log".bytes
  expect dump[4096..] == Bus.memory[4096..]

  expect chip.write(2000, "x") fails Refusal.needs_recovery(0)
  expect chip.erase(0, 4096) fails Refusal.needs_recovery(0)
  expect chip.recover() == 0
  expect chip.read(0, 8) == "volume=4".bytes
  expect dump[..spare] == Bus.memory[..spare]
}

// The chip ignores a program or an erase at any address below this.
type WriteProtected { below: Size }

WriteProtected is Bus {
  fn program(self, address: Size, bytes: [u8]) -> Bus.program {
    if address < @below { :done } else { Bus.program(address, bytes) }
  }

  fn erase(self, address: Size) -> Bus.erase {
    if address < @below { :done } else { Bus.erase(address) }
  }

  forward write_enable, status, read, pause
}

test "a write-protected chip can't be recovered, but can be read" {
  cut_the_change(:erase(0), each(:nothing, :everything, :scatter(1)))
  var chip = new_driver()
  with Bus = WriteProtected { below: fake_geometry.size } {
    expect chip.recover() fails Fault.ignored
    expect chip.read(1000, 10) == "serial=A17".bytes
  }
}

test "an update of a protected sector reads as done, and blocks others until that's lifted" {
  store_settings()
  var chip = new_driver()
  with Bus = WriteProtected { below: 4096 } {
    expect chip.update(7, "4") fails Fault.ignored
    expect chip.read(0, 8) == "volume=4".bytes
    expect chip.update(4096, "LOG") fails Fault.ignored
  }

  expect Bus.memory[..spare] == settings("3")
  expect chip.recover() == 0
  expect Bus.memory[..spare] == settings("4")
}

test "a sector that's already right stays unfinished when it's read" {
  cut_the_change(:program(768), :everything)
  expect Bus.memory[..spare] == settings("4")
  var chip = new_driver()
  expect chip.read(0, 8) == "volume=4".bytes
  expect chip.read(7, 0) == []
  expect chip.read(65_535, 2) fails Refusal.off_the_chip
  expect chip.recover() == 0
}

fn reads_since(count: Size) -> List<(Size, Size)> {
  Bus.read.calls[count..].map(call => (call.args.address, call.args.size))
}

test "a read of another sector doesn't fetch the copy" {
  make_the_cut()
  var chip = new_driver()
  reads = Bus.read.calls.size
  expect chip.read(4096, 3) == "log".bytes
  expect reads_since(reads)
    == [(spare, 42), (spare, 42), (spare + 4096, 1), (spare + 4096, 1), (4096, 3)]
}

test "a driver without a spare reads just what the unfinished sector holds" {
  make_the_cut()
  var plain = Flash.new(fake_geometry)
  reads = Bus.read.calls.size
  expect plain.read(7, 1) == [0xff]
  expect reads_since(reads) == [(7, 1)]
}
