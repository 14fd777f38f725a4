// A driver for a serial flash chip.

pub module

import ./geometry

pub type Geometry = geometry.Geometry

// The chip's status register. The write-enable latch clears when a program or an erase finishes.
pub data Status { is_busy: Bool, is_write_enabled: Bool }

// The way to one chip. A provider sends each command as it's given, and returns without waiting for
// the chip to finish it. It sets its own time limit on a transfer, and returns `:failed` with the
// reason if one goes wrong. Commands have to reach the chip in order, even after a failure.
pub port Bus {
  write_enable() within forever -> done | failed(Text)
  program(address: Size, bytes: [u8]) keeps within forever -> done | failed(Text)

  // Erases the sector that holds the address.
  erase(address: Size) keeps within forever -> done | failed(Text)
  status() readonly within forever -> ok(Status) | failed(Text)
  read(address: Size, size: Size) readonly within forever -> ok(List<u8>) | failed(Text)

  // Waits for at least this long between two status reads, and sends nothing. It's here so that the
  // package needs no grant for a clock.
  pause(time: Duration) within forever -> done
}
