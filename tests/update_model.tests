// Compares a driver that has a spare with a plain list of sectors, while the power is cut.
import flash { Bus, FakeChip, Fault, Flash, Geometry, Refusal }
import ./flaws { fault_of }

with flash

// There are three sectors besides the spare, so that steps often meet in one.
const sector_size = 64
const sector_count = 5

type Address = Int where 0 <= it < sector_size * sector_count
type Length = Int where 0 <= it <= 140
type SectorNumber = Int where 0 <= it < sector_count
type SpareNumber = Int where 0 <= it < sector_count - 1
type PageBits = Int where 0 <= it <= 6
type Seed = u16

// A scatter hardly ever leaves an operation just begun or nearly done, so those are drawn too.
type Tear = nothing | everything | scatter(Seed) | one_bit(Seed) | all_but_one_bit(Seed)
data Cut { turn: Size, tear: Tear }
type Turn = Int where 1 <= it <= 24

type Step =
  | update(Address, Length, u8)
  | cut_update(Address, Length, u8, Turn, Tear)
  | recover
  | cut_recover(Turn, Tear)
  | write(Address, Length, u8)
  | erase(SectorNumber)
  | read(Address, Length)

type Steps = List<Step> where it.size <= 12

// Remembers what the chip held before its latest program or erase.
type Witness { before: List<u8> = [] }

Witness is Bus {
  fn program(edit self, address: Size, bytes: [u8]) -> Bus.program {
    @before = Bus.memory
    Bus.program(address, bytes)
  }

  fn erase(edit self, address: Size) -> Bus.erase {
    @before = Bus.memory
    Bus.erase(address)
  }

  forward write_enable, status, read, pause
}

// Returns `from` with one of the bits in which it differs from `to` changed.
fn one_bit_toward(from: [u8], to: [u8], seed: Seed) -> List<u8> {
  var bits = List<(Size, u8)>(), bytes = copy from
  for at in 0..from.size {
    for bit in 0..8 {
      if (from[at] >> bit) % 2 != (to[at] >> bit) % 2 { bits.push((at, 1 << bit)) }
    }
  }

  (at, mask) = bits[seed % bits.size]
  bytes[at] ^= mask
  bytes
}

fn plan(cut: Cut?) {
  Cut { turn, tear } = cut else return
  Bus.cut_power_during(turn, match tear {
    :nothing => :nothing
    :scatter(seed) => :scatter(seed)
    else => :everything
  })
}

// Finishes tearing the operation that was cut, if one was, and restores the power.
fn restore(cut: Cut?, witness: Witness) {
  if not Bus.has_power and cut is some(Cut { tear, .. }) {
    if tear is :one_bit(seed) {
      Bus.memory = one_bit_toward(witness.before, Bus.memory, seed)
    }

    if tear is :all_but_one_bit(seed) {
      Bus.memory = one_bit_toward(Bus.memory, witness.before, seed)
    }
  }

  Bus.restore_power()
}

// `cells` is what the chip will hold outside the spare once it has been recovered.
type Model { geometry: Geometry, spare: Size, cells: List<u8>, unfinished: Size? = none }

fn Model.driver(self) -> Flash { Flash.new(@geometry, poll_interval: 50ms, spare: @spare) }

fn Model.is_spare(self, at: Int) -> Bool { @spare <= at < @spare + 2 * sector_size }

fn Model.sectors(self) -> List<Size> {
  List.filled_by(sector_count, n => Size(n * sector_size)).filter(at => not @is_spare(at))
}

fn Model.refusal_to_update(self, address: Size, size: Size) -> Refusal? {
  if address + size > @cells.size { return :off_the_chip }
  for at in address..address + size {
    if @is_spare(at) { return :in_spare }
  }

  none
}

fn Model.refusal_to_erase(self, address: Size, size: Size) -> Refusal? {
  if @refusal_to_update(address, size) is some(refusal) { return refusal }
  for at in address..address + size {
    if at - at % sector_size == @unfinished { return :needs_recovery(at - at % sector_size) }
  }

  none
}

fn Model.refusal_to_write(self, address: Size, size: Size, byte: u8) -> Refusal? {
  if @refusal_to_erase(address, size) is some(refusal) { return refusal }
  for at in address..address + size {
    if (@cells[at] | byte) != @cells[at] { return :needs_erase(at) }
  }

  none
}

fn expect_refused(expected: Refusal, call: fn() fails Fault | Refusal) {
  write_enables = Bus.write_enable.calls.size
  expect call() fails Refusal(found) and found == expected
  expect Bus.write_enable.calls.size == write_enables
}

// The spare reads as it is, and the rest as it will be once it has been recovered.
fn Model.read(self, address: Size, size: Size) {
  var chip = @driver()
  if address + size > @cells.size {
    expect_refused(:off_the_chip, () => { _ = chip.read(address, size) })
    return
  }

  before = copy Bus.memory
  write_enables = Bus.write_enable.calls.size
  expect chip.read(address, size)
    == range_of(address, size).map(at => if @is_spare(at) { before[at] } else { @cells[at] })
  expect Bus.write_enable.calls.size == write_enables and Bus.memory == before
}

// Returns what a recovery would report and leave, which it finds out on a second chip.
fn Model.rehearse_recovery(self) -> (Size?, List<u8>) {
  var twin = FakeChip.new(@geometry), chip = @driver()
  twin.memory = Bus.memory
  reported = with Bus = edit twin { chip.recover() }
  (reported, twin.memory)
}

fn Model.recover(edit self, cut: Cut?) {
  var chip = @driver(), witness = Witness {}
  write_enables = Bus.write_enable.calls.size
  plan(cut)
  with Bus = edit witness {
    reported = chip.recover() catch Fault.bus_failed(_) { @unfinished }
    expect reported == @unfinished
  }

  was_cut = not Bus.has_power
  restore(cut, witness)
  expect @unfinished is not none or Bus.write_enable.calls.size == write_enables
  if not (was_cut and @rehearse_recovery().0 == @unfinished) { @unfinished = none }
}

fn Model.update(edit self, address: Size, bytes: [u8], cut: Cut?) {
  var chip = @driver(), witness = Witness {}, wanted = copy @cells
  if @refusal_to_update(address, bytes.size) is some(refusal) {
    expect_refused(refusal, () => chip.update(address, bytes))
    return
  }

  wanted[address..address + bytes.size].copy_from(bytes)
  plan(cut)
  fault = with Bus = edit witness { fault_of(() => chip.update(address, bytes)) }
  has_worked = fault is none
  expect if Bus.has_power { has_worked } else { fault is some(:bus_failed(_)) }
  restore(cut, witness)
  @cells = if has_worked { wanted } else { @outcome_of_cut(wanted) }
  @unfinished = if has_worked { none } else { @rehearse_recovery().0 }
}

// Returns what recovering would leave. That has to be the new bytes up to some sector, and the old
// ones from there on.
fn Model.outcome_of_cut(self, wanted: [u8]) -> List<u8> {
  (_, recovered) = @rehearse_recovery()
  for count in 0..=sector_count {
    cells = wanted[..count * sector_size] + @cells[count * sector_size..]
    if @sectors().all(at => cells[at..at + sector_size] == recovered[at..at + sector_size]) {
      return cells
    }
  }

  panic("a sector holds neither its old bytes nor its new ones")
}

fn Model.run(edit self, step: Step) {
  var chip = @driver()
  match step {
    :update(address, size, byte) => @update(address, List.filled(size, byte), none)
    :cut_update(address, size, byte, turn, tear) => {
      @update(address, List.filled(size, byte), Cut { turn, tear })
    }
    :recover => @recover(none)
    :cut_recover(turn, tear) => @recover(Cut { turn, tear })
    :write(address, size, byte) => match @refusal_to_write(address, size, byte) {
      some(refusal) => expect_refused(refusal, () => chip.write(address, List.filled(size, byte)))
      none => {
        chip.write(address, List.filled(size, byte))
        @cells[address..address + size].fill(byte)
      }
    }
    :erase(n) => match @refusal_to_erase(n * sector_size, sector_size) {
      some(refusal) => expect_refused(refusal, () => chip.erase(n * sector_size, sector_size))
      none => {
        chip.erase(n * sector_size, sector_size)
        @cells[n * sector_size..(n + 1) * sector_size].fill(0xff)
      }
    }
    :read(address, size) => @read(address, size)
  }
}

fn Model.expect_same(self) {
  var chip = @driver()
  @read(0, @cells.size)
  for at in @sectors() {
    @read(at, sector_size)
    if at == @unfinished {
      expect_refused(:needs_recovery(at), () => chip.erase(at, sector_size))
    } else {
      expect Bus.memory[at..at + sector_size] == @cells[at..at + sector_size]
    }
  }
}

// Every byte starts as `old_byte`, in the spare too.
fn new_model(page_bits: PageBits, spare: SpareNumber, old_byte: u8) -> Model {
  size = sector_size * sector_count
  Model {
    geometry: Geometry { page_size: 1 << page_bits, sector_size, size },
    spare: spare * sector_size,
    cells: List.filled(size, old_byte),
  }
}

test "no cut leaves a mixture, or undoes a call that worked" (
  page_bits: PageBits,
  spare: SpareNumber,
  old_byte: u8,
  steps: Steps,
) {
  var model = new_model(page_bits, spare, old_byte)
  with Bus = FakeChip.new(model.geometry) {
    Bus.memory.fill(old_byte)
    for step in steps + [:recover] {
      model.run(step)
      model.expect_same()
    }
  }
}

test "an update erases and programs no more than it has to" (
  page_bits: PageBits,
  old_byte: u8,
  updates: List<(Address, Length, u8)>,
) {
  var model = new_model(page_bits, 3, old_byte)
  page_size = model.geometry.page_size
  with Bus = FakeChip.new(model.geometry) {
    Bus.memory[..model.spare].fill(old_byte)
    for (place, length, byte) in updates.first_items(6) {
      address = place % model.spare
      before = copy model.cells
      programs = Bus.program.calls.size
      Bus.erase_counts.fill(0)
      model.update(address, List.filled(min(length, model.spare - address), byte), none)

      var changed_sectors = 0, wrong_pages = List<Size>()
      for sector in model.sectors() {
        range = range_of(sector, sector_size)
        needs_erase = range.any(at => (before[at] | model.cells[at]) != before[at])
        expect Bus.erase_counts[sector / sector_size] == if needs_erase { 1 } else { 0 }
        if range.any(at => before[at] != model.cells[at]) { changed_sectors += 1 }
        for page in sector..sector + sector_size by page_size {
          if range_of(page, page_size)
              .any(at => model.cells[at] != if needs_erase { 0xff } else { before[at] }) {
            wrong_pages.push(page)
          }
        }
      }

      programmed = Bus.program.calls[programs..].map(call => call.args.address)
      expect programmed.filter(at => at < model.spare) == wrong_pages
      expect changed_sectors > 0 or programmed == []
      expect Bus.erase_counts[3] <= changed_sectors and Bus.erase_counts[4] <= changed_sectors
      model.expect_same()
    }
  }
}

fn range_of(start: Size, size: Size) -> List<Size> { List.filled_by(size, index => start + index) }

// With small pages, the record takes several programs, and the drawn cuts seldom get past it.
test "an update of two sectors may be cut in any operation, whatever the size of a page" {
  page_bits = each(0, 3, 6)
  tear: Tear = each(:nothing, :everything, :scatter(1), :one_bit(5), :all_but_one_bit(5))
  old_byte: u8 = each(0, 0xff)
  var model = new_model(page_bits, 0, old_byte), turn = 0
  while model.cells[191..193] != [7, 7] or model.unfinished is not none {
    turn += 1
    model = new_model(page_bits, 0, old_byte)
    with Bus = FakeChip.new(model.geometry) {
      Bus.memory.fill(old_byte)
      model.update(191, [7, 7], Cut { turn, tear })
      model.expect_same()
    }
  }

  expect turn >= 8
}

// No two bytes of a sector are the same here, so one that's read from the wrong place shows.
test "any range around an unfinished sector can be read" (
  spare: SpareNumber,
  seed: Seed,
  ranges: List<(Address, Length)>,
) {
  var model = new_model(4, spare, 0)
  sector = model.sectors()[each(0..3)]
  model.cells = List.filled_by(model.cells.size, at => u8(at % 251))
  with Bus = FakeChip.new(model.geometry) {
    for at in model.sectors() {
      Bus.memory[at..at + sector_size].copy_from(model.cells[at..at + sector_size])
    }

    // Four pages of the copy and three of the record are programmed before the sector's erase.
    model.update(sector, [0xff], Cut { turn: 8, tear: :scatter(seed) })
    expect model.unfinished == sector
    for (address, size) in ranges.first_items(8) { model.read(address, size) }
    model.expect_same()
  }
}
