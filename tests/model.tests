// Compares the driver, on the strict fake chip, with a plain list of bytes.
import flash { Bus, FakeChip, Flash, Geometry, Refusal }

// The chips are tiny, so that steps often overlap and cross boundaries.
type Count = Int where 1 <= it <= 4
type Number = Int where -1 <= it <= 24
type ShortBytes = List<u8> where it.size <= 12

type Step =
  | read(Number, Number)
  | write(Number, ShortBytes)
  | erase(Number, Number)
  | erase_sector(Count)
  | stay_busy

type Model { sector_size: Int, cells: List<u8> }

fn Model.write(edit self, address: Int, bytes: [u8]) -> Refusal? {
  if address < 0 or address + bytes.size > @cells.size { return :off_the_chip }
  for index, byte in bytes {
    for bit in 0..8 {
      if (@cells[address + index] >> bit) % 2 == 0 and (byte >> bit) % 2 == 1 {
        return :needs_erase(address + index)
      }
    }
  }

  for index, byte in bytes { @cells[address + index] = byte }
  none
}

fn Model.erase(edit self, address: Int, size: Int) -> Refusal? {
  if address < 0 or size < 0 or address + size > @cells.size { return :off_the_chip }
  if [address, address + size].any(edge => edge % @sector_size != 0) { return :not_whole_sectors }
  for at in address..address + size { @cells[at] = 0xff }
  none
}

fn read_both(edit chip: Flash, model: Model, address: Int, size: Int) {
  if address < 0 or size < 0 or address + size > model.cells.size {
    expect chip.read(address, size) fails Refusal.off_the_chip
  } else {
    expect chip.read(address, size) == model.cells[address..address + size]
  }
}

fn write_both(edit chip: Flash, edit model: Model, address: Int, bytes: [u8]) {
  match model.write(address, bytes) {
    some(expected) => expect chip.write(address, bytes) fails Refusal(found) and found == expected
    none => chip.write(address, bytes)
  }
}

fn erase_both(edit chip: Flash, edit model: Model, address: Int, size: Int) {
  match model.erase(address, size) {
    some(expected) => expect chip.erase(address, size) fails Refusal(found) and found == expected
    none => chip.erase(address, size)
  }
}

test "the chip holds what a plain list would" (
  page_size: Count,
  pages: Count,
  sectors: Count,
  steps: List<Step>,
) {
  sector_size = page_size * pages
  geometry = Geometry { page_size, sector_size, size: sector_size * sectors }
  var chip = Flash.new(geometry, poll_interval: 20ms)
  var model = Model { sector_size, cells: List.filled(geometry.size, u8(0xff)) }
  with Bus = FakeChip.new(geometry) {
    for step in steps {
      match step {
        :read(address, size) => read_both(edit chip, model, address, size)
        :write(address, bytes) => write_both(edit chip, edit model, address, bytes)
        :erase(address, size) => erase_both(edit chip, edit model, address, size)
        :erase_sector(n) => erase_both(edit chip, edit model, (n - 1) * sector_size, sector_size)
        :stay_busy => Bus.busy_for = 30ms
      }

      expect Bus.memory == model.cells
    }

    expect chip.read(0, geometry.size) == model.cells
  }
}

test "every range of a small chip can be written and read back" {
  geometry = Geometry { page_size: each(1, 3, 4, 12), sector_size: 12, size: 24 }
  var chip = Flash.new(geometry, poll_interval: 1ms)
  for start in 0..=24 {
    for end in start..=24 {
      bytes = List.filled_by(end - start, index => u8(index))
      with Bus = FakeChip.new(geometry) {
        chip.write(start, bytes)
        expect Bus.memory == List.filled(start, u8(0xff)) + bytes + List.filled(24 - end, u8(0xff))
        expect chip.read(start, bytes.size) == bytes
      }
    }
  }
}
