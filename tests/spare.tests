// Which spares a driver takes, and how it keeps other calls out of one.
import flash { Bus, Flash, Geometry, Refusal, fake_geometry }
import sim
import tasks
import ./settings_chip { make_the_cut, new_driver }

with flash

fn spare_of(sector_size: Size, spare: Int) -> Size? {
  geometry = Geometry { page_size: 1, sector_size, size: 4 * sector_size }
  Flash.new(geometry, spare: spare).spare
}

test "a spare may be any two whole sectors of at least 64 bytes" {
  spare = each(0, 64, 128)
  expect spare_of(64, spare) == spare
  expect Flash.new(fake_geometry).spare is none
}

test "any other spare is turned down as a bad geometry is" {
  (sector_size, spare) = each((64, -64), (64, 1), (64, 192), (64, 256), (64, 1 << 60), (63, 0))
  sim.allow_panics(1)
  expect tasks.isolated(() => spare_of(sector_size, spare)) fails tasks.StopReport {
    reason: :panic,
    ..,
  }
}

test "a write or an erase that touches the spare is refused, and sends nothing" {
  var chip = Flash.new(fake_geometry, spare: 8192)
  expect chip.write(each(8191, 12_287, 16_383), [0, 0]) fails Refusal.in_spare
  expect chip.write(8191, List.filled(8194, u8(0))) fails Refusal.in_spare
  expect chip.erase(each(4096, 8192, 12_288), 8192) fails Refusal.in_spare
  expect chip.erase(0, 65_536) fails Refusal.in_spare
  expect Bus.status never called and Bus.write_enable never called
}

test "a range may end at the spare, start after it, or be empty inside it" {
  var chip = Flash.new(fake_geometry, spare: 8192)
  chip.write(8191, [1])
  chip.write(16_384, [2])
  chip.write(9000, [])
  expect chip.read(8191, 8194) == concat([[1], List.filled(8192, u8(0xff)), [2]])
  chip.erase(4096, 4096)
  chip.erase(16_384, 4096)
  chip.erase(12_288, 0)
  expect Bus.erase.calls.map(call => call.args.address) == [4096, 16_384]
}

test "in_spare ranks after off_the_chip and not_whole_sectors, and before needs_erase" {
  var chip = Flash.new(fake_geometry, spare: 57_344)
  Bus.memory.fill(0)
  expect chip.write(65_535, [1, 1]) fails Refusal.off_the_chip
  expect chip.erase(61_440, 8192) fails Refusal.off_the_chip
  expect chip.erase(57_344, 1) fails Refusal.not_whole_sectors
  expect chip.write(57_343, [1, 1]) fails Refusal.in_spare
}

test "a dump of a spare passes for the real thing, unless it's erased before the spare is moved" {
  make_the_cut()
  var chip = new_driver(), moved = Flash.new(fake_geometry, spare: 16_384)
  dump = chip.read(57_344, 8192)
  chip.update(7, "9")
  chip.write(16_384, dump)
  expect moved.read(0, 8) == "volume=4".bytes

  chip.erase(16_384, 8192)
  expect moved.read(0, 8) == "volume=9".bytes and moved.recover() is none
}
