// Reads 16 MiB through the README's bus, is interrupted after 100ms, and prints how that ended.
import cli
import net
import tasks
import acme/flash { Bus, Flash, Geometry }
import ./deadline { with_deadline }
import ./interruption { Options }
import ./programmer { Programmer }

fn read_all(limit: Duration) {
  var chip = Flash.new(Geometry { page_size: 256, sector_size: 4096, size: 16 << 20 })
  _ = with_deadline(limit, () => chip.read(0, 16 << 20)) catch e { Console.print("{e}") }
}

fn main() -> u8 {
  options = cli.read<Options>("long_read") catch e { return cli.report(e) }
  connection = net.connect(options.programmer.host, options.programmer.port)
  with Bus = Programmer { connection } {
    match options.by {
      :deadline => read_all(100ms)
      :cancel => tasks.cancel_when(() => read_all(forever), () => { _ = tasks.sleep(100ms) })
    }
  }

  0
}
