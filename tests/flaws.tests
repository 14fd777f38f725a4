// Ways for the fake chip to go wrong, and what a call is then told.
import flash { Bus, Fault, Flash, Progress, Refusal }

with flash

// Returns the fault that stops a call, or none if it succeeds.
pub fn fault_of(call: fn() fails Fault | Refusal) -> Fault? {
  call() catch Fault(fault) { return fault }
  none
}

pub data StuckBit { address: Size, mask: u8 = 1, is_one: Bool }

// Gives flaws to the strict fake chip that it wraps. `resets` says which programs and erases,
// counted together from 1, have a reset just before them.
pub data Flaws { resets: List<Int> = [], stuck_bits: List<StuckBit> = [], operations: Int = 0 }

pub Flaws is Bus {
  fn program(edit self, address: Size, bytes: [u8]) -> Bus.program {
    reply = if @resets_now() { :done } else { Bus.program(address, bytes) }
    stick(@stuck_bits)
    reply
  }

  fn erase(edit self, address: Size) -> Bus.erase {
    reply = if @resets_now() { :done } else { Bus.erase(address) }
    stick(@stuck_bits)
    reply
  }

  forward write_enable, status, read, pause
}

fn Flaws.resets_now(edit self) -> Bool {
  @operations += 1
  if not @resets.has(@operations) { return false }

  // The end of an operation leaves the fake as a reset would: idle, with its latch clear.
  Bus.busy_for = 1us
  _ = Bus.pause(1us)
  true
}

pub fn stick(bits: [StuckBit]) {
  for bit in bits {
    if bit.is_one {
      Bus.memory[bit.address] |= bit.mask
    } else {
      Bus.memory[bit.address] &= ~bit.mask
    }
  }
}

// A program or an erase, by its address.
pub type Operation = program(Size) | erase(Size)

type PowerCut { during: Operation, progress: Progress }

PowerCut is Bus {
  fn program(self, address: Size, bytes: [u8]) -> Bus.program {
    if @during == :program(address) { Bus.cut_power_during(1, @progress) }
    Bus.program(address, bytes)
  }

  fn erase(self, address: Size) -> Bus.erase {
    if @during == :erase(address) { Bus.cut_power_during(1, @progress) }
    Bus.erase(address)
  }

  forward write_enable, status, read, pause
}

// Makes an update, cuts the power when it comes to that operation, and restores the power.
pub fn cut_an_update(
  edit chip: Flash,
  address: Size,
  bytes: [u8],
  during: Operation,
  progress: Progress,
) {
  with Bus = PowerCut { during, progress } {
    expect chip.update(address, bytes) fails Fault.bus_failed(_)
  }

  expect not Bus.has_power
  Bus.restore_power()
}
