// A chip that's simulated in an ordinary program, by a bus that keeps count in its own state.
import acme/flash { Bus, Flash, Geometry, Status }

const geometry = Geometry { page_size: 256, sector_size: 4096, size: 65_536 }

// The chip stays erased, and is busy for two status reads after each erase.
type CountingBus {
  is_write_enabled: Bool = false,
  busy_reads_left: Size = 0,
  status_reads: Int = 0,
  read_sizes: List<Size> = [],
  erased: List<Size> = [],
  pauses: Int = 0,
}

CountingBus is Bus {
  fn write_enable(edit self) -> Bus.write_enable {
    @is_write_enabled = true
    :done
  }

  fn program(self, _address: Size, _bytes: [u8]) -> Bus.program { :failed("unexpected program") }

  fn erase(edit self, address: Size) -> Bus.erase {
    @erased.push(address)
    @is_write_enabled = false
    @busy_reads_left = 2
    :done
  }

  fn status(edit self) -> Bus.status {
    @status_reads += 1
    is_busy = @busy_reads_left > 0
    if is_busy { @busy_reads_left -= 1 }
    :ok(Status { is_busy, is_write_enabled: @is_write_enabled })
  }

  fn read(edit self, _address: Size, size: Size) -> Bus.read {
    @read_sizes.push(size)
    :ok(List.filled(size, u8(0xff)))
  }

  fn pause(edit self, _time: Duration) -> Bus.pause {
    @pauses += 1
    :done
  }
}

fn main() {
  var chip = Flash.new(geometry)

  var reading = CountingBus {}
  with Bus = edit reading { _ = chip.read(250, 300) }
  Console.print("status reads: {reading.status_reads}, data reads: {reading.read_sizes}")

  var erasing = CountingBus {}
  with Bus = edit erasing { chip.erase(4096, 8192) }
  Console.print("erases: {erasing.erased}, pauses: {erasing.pauses}")
}
