// Updates every byte outside the spare of a 16 MiB chip in memory, in one call. Then it reads all
// of the chip in one call, while a sector is unfinished.
import acme/flash { Bus, Fault, Flash }
import ./memory_bus { MemoryBus, geometry, spare }

// The power is lost once the sector in the middle of the chip has been erased.
type CutInTheMiddle {}

const middle = geometry.size / 2

CutInTheMiddle is Bus {
  fn erase(self, address: Size) -> Bus.erase {
    reply = Bus.erase(address)
    if address == middle { :failed("the power is off") } else { reply }
  }

  forward write_enable, program, status, read, pause
}

fn main() {
  var chip = Flash.new(geometry, spare: spare)
  var bus = MemoryBus.new()
  bytes = List.filled_by(spare, index => u8(index % 251))
  with Bus = edit bus { chip.update(0, bytes) }

  is_stored = bus.memory[..spare] == bytes
  most = bus.erases[..4094].max() else 0
  most_in_spare = max(bus.erases[4094], bus.erases[4095])
  Console.print(
    "stored: {is_stored}, most erases of a sector: {most}, of a spare sector: {most_in_spare}"
  )

  dump = with Bus = edit bus {
    with Bus = CutInTheMiddle {} {
      chip.update(middle, [0xff]) catch Fault.bus_failed(_) {}
    }

    chip.read(0, geometry.size)
  }

  is_erased = bus.memory[middle..middle + geometry.sector_size].all(byte => byte == 0xff)
  is_new = dump == concat([bytes[..middle], [0xff], bytes[middle + 1..], bus.memory[spare..]])
  Console.print("left erased: {is_erased}, read as new: {is_new}")
}
