// Runs out of time on a 16 MiB chip in memory, and prints how each call ended.
import acme/flash { Bus, Flash }
import ./deadline { with_deadline }
import ./memory_bus { MemoryBus, geometry, spare }

fn main() {
  var chip = Flash.new(geometry, spare: spare)
  bytes = List.filled(spare, u8(1))
  for _ in 0..20 {
    with Bus = MemoryBus.new() {
      with_deadline(10ms, () => chip.update(0, bytes)) catch e { Console.print("{e}") }
      _ = with_deadline(0s, () => chip.read(0, 1)) catch e { Console.print("{e}") }
    }
  }
}
