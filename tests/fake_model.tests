// Compares the fake chip with a plain model of a real one, on tiny chips of many layouts. The
// commands are often misuses, since those are what the fake is there to catch.
import flash { Bus, FakeChip, Geometry, Misuse }

type Count = Int where 1 <= it <= 3
type Address = Int where 0 <= it <= 12
type ShortBytes = List<u8> where it.size <= 5

// Each way that a test can bring an operation to its end.
type Ending = pause | poll | set_busy_for

type Command =
  | write_enable
  | program(Address, ShortBytes)
  | erase(Address)
  | read(Address, Count)
  | start_busy  // The test puts the chip in the middle of an operation.
  | finish(Ending)

// Either one command, or a change with a write-enable before it and a wait after it.
type Step =
  | bare(Command)
  | careful_program(Address, ShortBytes, Ending)
  | careful_erase(Address, Ending)

fn Step.commands(self) -> List<Command> {
  match self {
    :bare(command) => [command]
    :careful_program(at, bytes, ending) => [:write_enable, :program(at, bytes), :finish(ending)]
    :careful_erase(at, ending) => [:write_enable, :erase(at), :finish(ending)]
  }
}

type Model {
  geometry: Geometry,
  cells: List<u8>,
  is_busy: Bool = false,
  is_write_enabled: Bool = false,
  misuses: List<Misuse> = [],
}

fn Model.reason_to_drop(self, command: Command) -> Misuse? {
  match command {
    :start_busy | :finish(_) => none
    _ if @is_busy => :sent_while_busy
    :program(_, _) | :erase(_) if not @is_write_enabled => :no_write_enable
    :program(address, _) | :erase(address) if address >= @cells.size => :off_the_chip
    :read(address, size) if address + size > @cells.size => :off_the_chip
    else => none
  }
}

fn Model.program(edit self, address: Int, bytes: [u8]) {
  // The chip's buffer, where a byte that wraps around replaces an earlier one.
  var buffer = Map<Int, u8>(), at = address, has_wrapped = false
  for byte in bytes {
    if at / @geometry.page_size != address / @geometry.page_size {
      at -= @geometry.page_size
      has_wrapped = true
    }

    buffer[at] = byte
    at += 1
  }

  if has_wrapped { @misuses.push(:crossed_page) }
  if buffer.any((cell, byte) => (byte & ~@cells[cell]) != 0) { @misuses.push(:zero_to_one) }
  for cell, byte in buffer { @cells[cell] &= byte }
}

fn Model.erase(edit self, address: Int) {
  for at in 0..@cells.size {
    if at / @geometry.sector_size == address / @geometry.sector_size { @cells[at] = 0xff }
  }
}

fn Model.run(edit self, command: Command) {
  if @reason_to_drop(command) is some(misuse) {
    @misuses.push(misuse)
    return
  }

  match command {
    :write_enable | :start_busy => @is_write_enabled = true
    :program(address, bytes) => @program(address, bytes)
    :erase(address) => @erase(address)
    :read(_, _) => {}
    :finish(_) => if @is_busy { @is_write_enabled = false }
  }

  @is_busy = command is :program(_, _) | :erase(_) | :start_busy
}

fn Model.answer(self, address: Address, size: Count) -> List<u8> {
  if @reason_to_drop(:read(address, size)) is none {
    copy @cells[address..address + size]
  } else {
    List.filled(size, u8(0xff))
  }
}

test "the fake chip does what a real one would, and lists each misuse" (
  page_size: Count,
  pages: Count,
  sectors: Count,
  steps: List<Step>,
) {
  sector_size = page_size * pages
  geometry = Geometry { page_size, sector_size, size: sector_size * sectors }
  var model = Model { geometry, cells: List.filled(geometry.size, u8(0xff)) }
  with Bus = FakeChip.new(geometry) {
    Bus.is_strict = false
    Bus.erase_time = 1ms  // So that polling it to its end is quick.
    for command in steps.flat_map(step => step.commands()) {
      match command {
        :write_enable => expect Bus.write_enable() == :done
        :program(address, bytes) => expect Bus.program(address, bytes) == :done
        :erase(address) => expect Bus.erase(address) == :done
        :read(address, size) => expect Bus.read(address, size) == :ok(model.answer(address, size))
        :start_busy => {
          Bus.busy_for = 2ms
          expect Bus.pause(1ms) == :done
        }
        :finish(:pause) => expect Bus.pause(1s) == :done
        :finish(:poll) => while Bus.is_busy() { _ = Bus.status() }
        :finish(:set_busy_for) => Bus.busy_for = 0s
      }

      model.run(command)
      expect Bus.memory == model.cells
      expect Bus.misuses == model.misuses
      expect Bus.is_busy() == model.is_busy and Bus.is_write_enabled() == model.is_write_enabled
    }
  }
}
