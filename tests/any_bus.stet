// A bus may send, receive, wait, save and change its own state in every one of its operations. This
// one does, so the project stops building if the port or the driver rules any of that out.
//
// It's never run. It can't be a .tests file, since a provider there is let off a port's limits.
import flash { Bus, Flash, Geometry }
import io
import net
import tasks

type DemandingBus { connection: net.Conn, received: List<u8> = [] }

fn DemandingBus.do_everything(edit self) -> Text {
  _ = Net.write(@connection, [0])
  _ = Net.read(@connection, edit @received, 1)
  _ = tasks.sleep(1ms)
  io.save("transfers.log", @received) catch e { return "{e}" }
  "no chip"
}

DemandingBus is Bus {
  fn write_enable(edit self) -> Bus.write_enable { :failed(@do_everything()) }
  fn program(edit self, _address: Size, _bytes: [u8]) -> Bus.program { :failed(@do_everything()) }
  fn erase(edit self, _address: Size) -> Bus.erase { :failed(@do_everything()) }
  fn status(edit self) -> Bus.status { :failed(@do_everything()) }
  fn read(edit self, _address: Size, _size: Size) -> Bus.read { :failed(@do_everything()) }

  fn pause(edit self, _time: Duration) -> Bus.pause {
    _ = @do_everything()
    :done
  }
}

// A limit is checked along each call that reaches the bus, so this makes all of the driver's.
fn main() {
  var chip = Flash.new(Geometry { page_size: 1, sector_size: 64, size: 192 }, spare: 64)
  with Bus = DemandingBus { connection: net.connect("127.0.0.1", 1) } {
    chip.erase(0, 64)
    chip.write(0, [0])
    chip.update(0, [1])
    _ = chip.recover()
    _ = chip.read(0, 1)
  }
}
