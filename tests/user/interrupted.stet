// Writes and then erases through the README's bus, is interrupted after a second, and prints how
// that ended. It then tries a read.
import cli
import net
import tasks
import acme/flash { Bus, Flash, Geometry }
import ./interruption { Options }
import ./programmer { Programmer }
import ./report { report }

fn write_and_erase(edit chip: Flash) {
  chip.write(0, [1])
  chip.erase(0, 4096)
}

fn main() -> u8 {
  options = cli.read<Options>("interrupted") catch e { return cli.report(e) }
  connection = net.connect(options.programmer.host, options.programmer.port)
  var chip = Flash.new(Geometry { page_size: 256, sector_size: 4096, size: 65_536 })
  with Bus = Programmer { connection } {
    report(() => match options.by {
      :deadline => tasks.limit_waits(1s, () => write_and_erase(edit chip))
      :cancel => tasks.cancel_when(() => write_and_erase(edit chip), () => { _ = tasks.sleep(1s) })
    })

    report(() => { _ = chip.read(0, 1) })
  }

  0
}
