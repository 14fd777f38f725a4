// The bus fails, or tasks share it. The fake chip is strict, so any misuse fails these tests too.
import flash { Bus, FakeChip, Fault, Flash, Geometry, fake_geometry }
import semaphore
import tasks
import ./flaws { cut_an_update, fault_of }

with flash

fn plain_driver() -> Flash { Flash.new(fake_geometry, poll_interval: 20ms) }

const record = List.filled_by(300, index => u8(index % 251))

// Tries the action under faults, either once or again straight after a fault, and returns whether
// it worked. A late request would reach the chip after the second try's commands. A serial bus
// keeps its order, and no driver could tell that from a lost request, so it's left out there.
fn works_under_faults(action: fn() fails Fault | flash.Refusal) -> Bool {
  if each(false, true) {
    simulate(except: [:late_request], () => fault_of(action) is none or fault_of(action) is none)
  } else {
    simulate(() => fault_of(action) is none)
  }
}

test "a write that's cut off stores no wrong byte, and can be repeated" {
  var chip = plain_driver()
  worked = works_under_faults(() => chip.write(250, record))
  expect if worked { Bus.memory[250..550] == record and not Bus.is_busy() }
  expect every index, byte in Bus.memory[250..550] { byte == record[index] or byte == 0xff }

  chip.write(250, record)
  expect Bus.memory[250..550] == record
  expect Bus.memory.count(byte => byte != 0xff) == record.size
}

test "an erase that's cut off harms no other sector, and can be repeated" {
  var chip = plain_driver()
  Bus.memory.fill(0)
  worked = works_under_faults(() => chip.erase(4096, 8192))
  expect if worked {
    Bus.memory[4096..12_288].all(byte => byte == 0xff) and not Bus.is_busy()
  }

  chip.erase(4096, 8192)
  expect Bus.memory[4096..12_288].all(byte => byte == 0xff)
  expect Bus.memory.count(byte => byte == 0xff) == 8192
}

// An update takes many transfers, so this chip needs as few as it can.
const small = Geometry { page_size: 64, sector_size: 64, size: 256 }

fn small_chip() -> FakeChip {
  var chip = FakeChip.new(small)
  chip.program_time = 0s
  chip.memory[..128].fill(0)
  chip
}

fn driver_with_spare() -> Flash { Flash.new(small, poll_interval: 50ms, spare: 128) }

test "an update that's cut off leaves each sector old or new, and can be repeated"
    with Bus = small_chip() {
  var chip = driver_with_spare()
  worked = works_under_faults(() => chip.update(63, "ab"))
  unfinished = chip.recover()
  expect if worked { unfinished is none and Bus.memory[63..65] == "ab".bytes }
  expect Bus.memory[63..65] is [0, 0] | ['a', 0] | ['a', 'b']
  expect (Bus.memory[..63] + Bus.memory[65..128]).all(byte => byte == 0)

  chip.update(63, "ab")
  expect Bus.memory[63..65] == "ab".bytes
}

// The sector is left erased. Its new bytes are an "a" and then zeros.
fn leave_sector_0_unfinished() {
  var chip = driver_with_spare()
  cut_an_update(edit chip, 0, "a", :erase(0), :everything)
  expect Bus.memory[..64].all(byte => byte == 0xff)
}

test "a read of an unfinished sector that's cut off gives no wrong byte, and changes nothing"
    with Bus = small_chip() {
  leave_sector_0_unfinished()
  var chip = driver_with_spare()
  before = copy Bus.memory
  _ = works_under_faults(() => {
    bytes = chip.read(0, 65)
    expect bytes == concat(["a", List.filled(64, u8(0))])
  })

  expect Bus.memory == before
}

type Transfer = status | read | write_enable | program | erase

fn write_and_erase(edit chip: Flash) {
  chip.write(0, [1])
  chip.erase(0, 4096)
}

fn nth<Reply: Copy + Owned>(n: Size, replies: [Reply]) -> Reply { replies[n] }

// Each transfer's reply has a type of its own, so one list of replies won't do for them all.
test "a transfer that fails, is canceled, times out or breaks is reported as that" {
  var chip = plain_driver()
  faults = [Fault.bus_failed("cut"), :canceled, :timed_out, :bad_reply]
  n = each(0..faults.size)
  match each(Transfer.all) {
    :status => Bus.status.answer_next(nth(n, [:failed("cut"), :canceled, :timed_out, :malformed]))
    :read => Bus.read.answer_next(nth(n, [:failed("cut"), :canceled, :timed_out, :malformed]))
    :write_enable =>
      Bus.write_enable.answer_next(nth(n, [:failed("cut"), :canceled, :timed_out, :malformed]))
    :program => Bus.program.answer_next(nth(n, [:failed("cut"), :canceled, :timed_out, :malformed]))
    :erase => Bus.erase.answer_next(nth(n, [:failed("cut"), :canceled, :timed_out, :malformed]))
  }

  expect fault_of(() => write_and_erase(edit chip)) == faults[n]
}

test "a write stops when its pause is cut short" {
  var chip = plain_driver()
  Bus.pause.answer_next(:canceled)
  expect chip.write(250, record) fails Fault.canceled
  Bus.pause.answer_next(:timed_out)
  expect chip.write(250, record) fails Fault.timed_out
  Bus.pause.answer_next(:malformed)
  expect chip.write(250, record) fails Fault.bad_reply
  expect Bus.program.calls.size == 1
}

shared port Turns = semaphore.Semaphore

test "tasks that take turns can share a chip" with Turns = semaphore.Semaphore.new(1) {
  simulate(only: [:slow], () => tasks.each_index(3, task => semaphore.with_permit(Turns, () => {
    var chip = plain_driver()
    chip.write(task * record.size, record)
  })))

  expect Bus.memory[..900] == record + record + record
}

test "tasks that take turns can share a sector and a spare"
    with Turns = semaphore.Semaphore.new(1), Bus = small_chip() {
  simulate(only: [:slow], () => tasks.each_index(3, task => semaphore.with_permit(Turns, () => {
    var chip = driver_with_spare()
    chip.update(task, [u8(task + 1)])
  })))

  expect Bus.memory[..64] == concat([[1, 2, 3], List.filled(61, u8(0))])
}

test "tasks that take turns read the same bytes before and after one of them recovers"
    with Turns = semaphore.Semaphore.new(1), Bus = small_chip() {
  leave_sector_0_unfinished()
  simulate(only: [:slow], () => tasks.each_index(3, task => semaphore.with_permit(Turns, () => {
    var chip = driver_with_spare()
    if task == 1 { expect chip.recover() == 0 }
    expect chip.read(0, 2) == ['a', 0]
  })))
}
