// Writes 0xff at 256 and then erases the first sector, through the README's bus. It prints each
// command that the driver asks for, and how each call ends.
import cli
import net
import settings
import acme/flash { Bus, Flash, Geometry }
import ./programmer { Programmer }
import ./report { report }

data Options is cli.Cli { programmer: settings.Peer }

// The chip can't see what's asked of a bus that has lost its connection, so this prints it.
type Traced {}

Traced is Bus {
  fn write_enable(self) -> Bus.write_enable {
    Console.print("write_enable")
    Bus.write_enable()
  }

  fn program(self, address: Size, bytes: [u8]) -> Bus.program {
    Console.print("program")
    Bus.program(address, bytes)
  }

  fn erase(self, address: Size) -> Bus.erase {
    Console.print("erase")
    Bus.erase(address)
  }

  fn status(self) -> Bus.status {
    Console.print("status")
    Bus.status()
  }

  fn read(self, address: Size, size: Size) -> Bus.read {
    Console.print("read")
    Bus.read(address, size)
  }

  forward pause
}

fn main() -> u8 {
  options = cli.read<Options>("over_tcp") catch e { return cli.report(e) }
  connection = net.connect(options.programmer.host, options.programmer.port)
  var chip = Flash.new(Geometry { page_size: 256, sector_size: 4096, size: 65_536 })
  with Bus = Programmer { connection }, Bus = Traced {} {
    report(() => chip.write(256, [0xff]))
    report(() => chip.erase(0, 4096))
  }

  0
}
