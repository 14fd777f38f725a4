// Small chips and calls to draw, for tests that compare a call with and without a flaw.
import codec
import flash { Bus, FakeChip, Fault, Flash, Geometry, Progress, Refusal }

with flash

// The drawn chips have two sectors, and then the spare.
pub const small_spare = 128

pub type PageBits = Int where 4 <= it <= 6
pub type Address = Int where 0 <= it < small_spare
pub type Turn = Int where 1 <= it <= 16

pub data Fill { address: Address, size: Address, byte: u8 }

fn Fill.bytes(self) -> List<u8> { List.filled(min(@size + 1, small_spare - @address), @byte) }

// A chip that was full of `old_byte`, until an update that may have been cut.
pub data Scene { page_bits: PageBits, old_byte: u8, update: Fill, cut: Turn }

fn Scene.geometry(self) -> Geometry {
  Geometry { page_size: 1 << @page_bits, sector_size: 64, size: 256 }
}

pub fn Scene.driver(self) -> Flash { Flash.new(@geometry(), spare: small_spare) }

pub fn Scene.chip(self, progress: Progress) -> FakeChip {
  var fake = FakeChip.new(@geometry()), driver = @driver()
  fake.program_time = 0s
  fake.erase_time = 0s
  fake.memory.fill(@old_byte)
  fake.cut_power_during(@cut, progress)
  with Bus = edit fake {
    driver.update(@update.address, @update.bytes()) catch Fault.bus_failed(_) {}
  }

  fake.restore_power()
  fake
}

pub type Call = update(Fill) | recover | read(Address) | write(Fill) | erase(Address)

// Returns what the caller is told.
pub fn Call.make(self, edit chip: Flash) -> Text {
  {
    match self {
      :update(fill) => chip.update(fill.address, fill.bytes())
      :recover => return "{chip.recover() else -1}"
      :read(address) => return codec.hex(chip.read(address, small_spare - address))
      :write(fill) => chip.write(fill.address, fill.bytes())
      :erase(address) => chip.erase(address - address % 64, 64)
    }
  } catch Refusal(refusal) {
    return "{refusal}"
  }

  "done"
}

// Lists the programs and erases that reach the chip.
pub data Changes { sent: List<Text> = [] }

pub Changes is Bus {
  fn program(edit self, address: Size, bytes: [u8]) -> Bus.program {
    @sent.push("program {codec.hex(bytes)} at {address}")
    Bus.program(address, bytes)
  }

  fn erase(edit self, address: Size) -> Bus.erase {
    @sent.push("erase {address}")
    Bus.erase(address)
  }

  forward write_enable, status, read, pause
}
