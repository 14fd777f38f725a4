// A 16 MiB chip in memory, whose bus never waits.
import acme/flash { Bus, Geometry, Status }

pub const geometry = Geometry { page_size: 256, sector_size: 4096, size: 16 << 20 }
pub const spare = geometry.size - 2 * geometry.sector_size

pub data MemoryBus { memory: List<u8>, erases: List<Int>, is_write_enabled: Bool = false }

// The chip holds zeros, apart from an erased spare.
pub fn MemoryBus.new() -> MemoryBus {
  var bus = MemoryBus { memory: List.filled(geometry.size, u8(0)), erases: List.filled(4096, 0) }
  bus.memory[spare..].fill(0xff)
  bus
}

pub MemoryBus is Bus {
  fn write_enable(edit self) -> Bus.write_enable {
    @is_write_enabled = true
    :done
  }

  fn program(edit self, address: Size, bytes: [u8]) -> Bus.program {
    for index, byte in bytes { @memory[address + index] &= byte }
    @is_write_enabled = false
    :done
  }

  fn erase(edit self, address: Size) -> Bus.erase {
    @memory[address..address + geometry.sector_size].fill(0xff)
    @erases[address / geometry.sector_size] += 1
    @is_write_enabled = false
    :done
  }

  fn status(self) -> Bus.status {
    :ok(Status { is_busy: false, is_write_enabled: @is_write_enabled })
  }

  fn read(self, address: Size, size: Size) -> Bus.read {
    :ok(copy @memory[address..address + size])
  }

  fn pause(self, _time: Duration) -> Bus.pause { :done }
}
