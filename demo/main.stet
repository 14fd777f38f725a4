// A data logger that uses the package. It stores two readings, tries to store over them, and then
// does so properly. Its bus leads to a chip in memory, and prints each command that changes it.
import flash { Bus, Flash, Geometry, Refusal, Status }
import tasks

// The pages are tiny, so that a short line has to be split.
const geometry = Geometry { page_size: 16, sector_size: 64, size: 256 }

const no_such_address = "no such address"

// On real hardware, each method would be one transfer on the wire. This chip is never busy.
type PrintingBus { memory: List<u8>, is_write_enabled: Bool = false }

PrintingBus is Bus {
  fn write_enable(edit self) -> Bus.write_enable {
    Console.print("  write-enable")
    @is_write_enabled = true
    :done
  }

  fn program(edit self, address: Size, bytes: [u8]) -> Bus.program {
    if address + bytes.size > @memory.size { return :failed(no_such_address) }
    Console.print("  program {bytes.size} bytes at {address}")
    for index, byte in bytes { @memory[address + index] &= byte }
    @is_write_enabled = false
    :done
  }

  fn erase(edit self, address: Size) -> Bus.erase {
    if address + geometry.sector_size > @memory.size { return :failed(no_such_address) }
    Console.print("  erase the sector at {address}")
    @memory[address..address + geometry.sector_size].fill(0xff)
    @is_write_enabled = false
    :done
  }

  fn status(self) -> Bus.status {
    :ok(Status { is_busy: false, is_write_enabled: @is_write_enabled })
  }

  fn read(self, address: Size, size: Size) -> Bus.read {
    if address + size > @memory.size { return :failed(no_such_address) }
    :ok(copy @memory[address..address + size])
  }

  fn pause(self, time: Duration) -> Bus.pause {
    match tasks.sleep(time) {
      :woke => :done
      :timed_out => :timed_out
      :canceled => :canceled
      :malformed => :malformed
    }
  }
}

// The log is text in the first sector, and ends at the first erased byte. UTF-8 has no 0xff.
fn read_log(edit chip: Flash) -> List<u8> {
  var log = chip.read(0, chip.geometry.sector_size)
  log.truncate(log.find_or_end(0xff))
  log
}

fn run_logger(edit chip: Flash) {
  for reading in ["09:00 21.5;", "09:10 22.0;"] {
    Console.print("append a reading")
    end = read_log(edit chip).size
    chip.write(end, reading)
  }

  Console.print("log: {read_log(edit chip).utf8_lossy()}")

  Console.print("start the log again")
  chip.write(0, "new day;") catch Refusal(refusal) {
    Console.print("  refused: {refusal}")
    chip.erase(0, chip.geometry.sector_size)
    chip.write(0, "new day;")
  }

  Console.print("log: {read_log(edit chip).utf8_lossy()}")
}

fn main() {
  var chip = Flash.new(geometry)
  with Bus = PrintingBus { memory: List.filled(geometry.size, u8(0xff)) } { run_logger(edit chip) }
}
