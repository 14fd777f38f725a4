// The chip resets or wears out, and its status shows nothing wrong.
import flash { Bus, Fault, Flash, fake_geometry }

with flash

data StuckBit { address: Size, mask: u8 = 1, is_one: Bool }

// Gives flaws to the strict fake chip that it wraps. `resets` says which programs and erases,
// counted together from 1, have a reset just before them.
type Flaws { resets: List<Int> = [], stuck_bits: List<StuckBit> = [], operations: Int = 0 }

Flaws is Bus {
  fn program(edit self, address: Size, bytes: [u8]) -> Bus.program {
    reply = if @resets_now() { :done } else { Bus.program(address, bytes) }
    stick(@stuck_bits)
    reply
  }

  fn erase(edit self, address: Size) -> Bus.erase {
    reply = if @resets_now() { :done } else { Bus.erase(address) }
    stick(@stuck_bits)
    reply
  }

  forward write_enable, status, read, pause
}

fn Flaws.resets_now(edit self) -> Bool {
  @operations += 1
  if not @resets.has(@operations) { return false }

  // The end of an operation leaves the fake as a reset would: idle, with its latch clear.
  Bus.busy_for = 1us
  _ = Bus.pause(1us)
  true
}

fn stick(bits: [StuckBit]) {
  for bit in bits {
    if bit.is_one {
      Bus.memory[bit.address] |= bit.mask
    } else {
      Bus.memory[bit.address] &= ~bit.mask
    }
  }
}

test "a write that loses a program to a reset fails there, and can be repeated" {
  var chip = Flash.new(fake_geometry)
  zeros = List.filled(300, u8(0))
  with Bus = Flaws { resets: [2] } { expect chip.write(250, zeros) fails Fault.not_stored(256) }
  expect Bus.memory[250..550] == zeros[..6] + List.filled(294, u8(0xff))
  expect Bus.write_enable.calls.size == 2

  chip.write(250, zeros)
  expect Bus.memory[250..550] == zeros
}

test "a write fails at the first stuck bit that makes a difference" {
  var chip = Flash.new(fake_geometry)
  stuck_bits = [260, 261].map(address => StuckBit { address, is_one: true })
  with Bus = Flaws { stuck_bits } {
    expect chip.write(250, "hello, flash") fails Fault.not_stored(261)
  }
}

test "an erase that loses a sector to a reset fails there, and can be repeated" {
  var chip = Flash.new(fake_geometry)
  Bus.memory[5000] = 7
  Bus.memory[9000] = 7
  with Bus = Flaws { resets: [2] } { expect chip.erase(0, 12_288) fails Fault.not_stored(5000) }
  expect Bus.memory[9000] == 7

  chip.erase(0, 12_288)
  expect Bus.memory.all(byte => byte == 0xff)
}

test "a dropped erase that would have changed nothing isn't a fault" {
  var chip = Flash.new(fake_geometry)
  Bus.memory[9000] = 7
  with Bus = Flaws { resets: [2] } { chip.erase(0, 12_288) }
  expect Bus.erase.calls.map(call => call.args.address) == [0, 8192]
  expect Bus.memory.all(byte => byte == 0xff)
}

test "an erase fails at a stuck bit in the last byte of its sector" {
  var chip = Flash.new(fake_geometry)
  with Bus = Flaws { stuck_bits: [StuckBit { address: 4095, is_one: false }] } {
    expect chip.erase(0, 4096) fails Fault.not_stored(4095)
  }
}
