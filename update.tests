// The fake chip is strict, so each test here also fails if the driver misuses it.
import sim
import tasks
import ./tests/flaws { Flaws, StuckBit, cut_an_update }
import ./tests/settings_chip { cut_the_change, new_driver, settings, spare, store_settings }

with flash

fn programs_outside_spare() -> List<Size> {
  Bus.program.calls.map(call => call.args.address).filter(address => address < spare)
}

fn erases_outside_spare() -> List<Size> {
  Bus.erase.calls.map(call => call.args.address).filter(address => address < spare)
}

test "an update changes one setting, and keeps the other" {
  var chip = new_driver()
  store_settings()
  chip.update(7, "4")
  expect Bus.memory[..spare] == settings("4") and not Bus.is_busy()
  expect erases_outside_spare() == [0] and programs_outside_spare() == [0, 768]
  expect Bus.erase_counts[14] <= 1 and Bus.erase_counts[15] <= 1

  write_enables = Bus.write_enable.calls.size
  chip.update(7, "4")
  expect Bus.write_enable.calls.size == write_enables

  chip.update(7, "0")
  expect Bus.memory[..spare] == settings("0")
  expect erases_outside_spare() == [0] and programs_outside_spare() == [0, 768, 0]
}

test "an update stores the copy, the record and the sector, and then erases the record" {
  var chip = new_driver()
  store_settings()
  chip.update(7, "4")
  expect Bus.program.calls.map(call => call.args.address) == [61_440, 62_208, spare, 0, 768]
  expect Bus.erase.calls.map(call => call.args.address) == [0, spare]
  expect before Bus.erase(address) {
    Bus.program.calls.size == if address == 0 { 3 } else { 5 }
  }
}

test "an update goes through its sectors in order, and skips one that's already right" {
  var chip = new_driver()
  Bus.memory[..12_288].fill(0)
  bytes = concat(["ab", List.filled(4096, u8(0)), "cd"])
  chip.update(4094, bytes)
  expect Bus.memory[..12_288] == concat([List.filled(4094, u8(0)), bytes, List.filled(4094, u8(0))])
  expect Bus.memory[12_288..spare].all(byte => byte == 0xff)
  expect erases_outside_spare() == [0, 8192]
  expect not programs_outside_spare().any(address => 4096 <= address < 8192)
  expect Bus.erase_counts[14] <= 2 and Bus.erase_counts[15] <= 2
}

test "an update may leave a sector wholly erased" {
  var chip = new_driver()
  Bus.memory[4096] = 0
  chip.update(4096, [0xff])
  expect Bus.memory[..spare].all(byte => byte == 0xff)
  expect programs_outside_spare() == []
}

test "an update has to be on the chip, and outside the spare" {
  var chip = new_driver()
  store_settings()
  expect chip.update(57_343, [1, 2]) fails Refusal.in_spare
  expect chip.write(65_535, [1]) fails Refusal.in_spare
  expect chip.erase(0, 65_536) fails Refusal.in_spare
  expect chip.update(65_535, [1, 2]) fails Refusal.off_the_chip
  expect chip.update(each(-1, Int.min_value(), Int.max_value()), [1]) fails Refusal.off_the_chip
  expect Bus.status never called and Bus.write_enable never called

  chip.update(57_343, [1])
  chip.update(60_000, [])
  expect chip.read(0, 65_536) == Bus.memory
  expect Bus.memory[..spare] == concat([settings("3")[..57_343], [1]])
}

test "an update waits for a chip that was left busy" {
  var chip = new_driver()
  Bus.busy_for = 3ms
  chip.update(0, "x")
  expect chip.read(0, 1) == "x".bytes
}

test "old data in the spare is ignored" {
  var chip = new_driver()
  store_settings()
  old_data = each("\0".repeat(8192), "old log;".repeat(1024))
  Bus.memory[spare..].copy_from(old_data)
  expect chip.recover() is none
  expect Bus.write_enable never called

  chip.update(7, "4")
  expect Bus.memory[..spare] == settings("4")
}

test "a worn spare stops an update before it touches my sector" {
  var chip = new_driver()
  store_settings()
  stuck_bits =
    List.filled_by(8192, at => StuckBit { address: spare + at, mask: 0xff, is_one: true })
  with Bus = Flaws { stuck_bits } {
    expect chip.update(7, "4") fails Fault.not_stored(address) and address >= spare
    expect chip.read(0, 8) == "volume=3".bytes
  }

  expect erases_outside_spare() == [] and programs_outside_spare() == []
}

test "only a driver with a spare can update or recover" {
  is_update = each(true, false)
  sim.allow_panics(1)
  expect tasks.isolated(() => {
    var chip = Flash.new(fake_geometry)
    if is_update { chip.update(0, "x") } else { _ = chip.recover() }
  }) fails tasks.StopReport { reason: :panic, .. }
}

// Makes a call with a driver of its own, cuts the power during one of the call's programs and
// erases, and restores it. Returns false if the call had fewer, and so succeeded.
fn is_cut(operation: Size, progress: Progress, call: fn(edit Flash) fails Fault | Refusal) -> Bool {
  var chip = new_driver()
  Bus.cut_power_during(operation, progress)
  call(edit chip) catch Fault.bus_failed(_) {
    expect not Bus.has_power
    Bus.restore_power()
    return true
  }

  expect Bus.has_power
  Bus.restore_power()
  false
}

fn make_change(edit chip: Flash) { chip.update(7, "4") }

fn recover(edit chip: Flash) { _ = chip.recover() }

// Calls `check` after each way that the power can be cut in `call`, and after it has run whole.
// Each run starts from what the chip holds now.
fn after_each_cut(
  call: fn(edit Flash) fails Fault | Refusal,
  check: fn(edit Flash) fails Fault | Refusal,
) {
  before = copy Bus.memory
  for progress in [Progress.nothing, :everything, :scatter(1)] {
    var operation = 1, was_cut = true
    while was_cut {
      Bus.memory = before
      was_cut = is_cut(operation, progress, call)
      var chip = new_driver()
      check(edit chip)
      operation += 1
    }
  }
}

// The write would change nothing, so it only shows whether sector 0 has to be recovered first.
fn refuses_a_write(edit chip: Flash) -> Bool {
  chip.write(2000, [0xff]) catch Refusal.needs_recovery(0) { return true }
  false
}

fn expect_either_volume(edit chip: Flash) {
  write_enables = Bus.write_enable.calls.size
  seen = chip.read(0, spare)
  expect Bus.write_enable.calls.size == write_enables

  is_refused = refuses_a_write(edit chip)
  unfinished = chip.recover()
  expect unfinished == if is_refused { 0 } else { none }
  expect seen == Bus.memory[..spare]
  expect Bus.memory[..spare] == settings("4")
    or (unfinished is none and Bus.memory[..spare] == settings("3"))
}

test "wherever a change is cut, recovering leaves the old setting or the new" {
  store_settings()
  after_each_cut(make_change, expect_either_volume)
}

test "a recovery may be cut too, and repeated" {
  store_settings()
  after_each_cut(make_change, (edit _) => after_each_cut(recover, expect_either_volume))
}

test "a change that was cut may be repeated in place of recovering" {
  store_settings()
  after_each_cut(make_change, (edit chip) => {
    make_change(edit chip)
    expect Bus.memory[..spare] == settings("4")
    expect chip.recover() is none
  })
}

test "recovering doesn't undo a write to a sector that an earlier update changed" {
  var first = new_driver()
  store_settings()
  make_change(edit first)
  first.write(2000, "x")
  var wanted = settings("4")
  wanted[2000] = 'x'
  after_each_cut(
    (edit chip) => chip.update(8192, "y"),
    (edit chip) => {
      recover(edit chip)
      expect Bus.memory[8192] is 0xff | 'y'
      expect Bus.memory[..8192] == wanted[..8192] and Bus.memory[8193..spare] == wanted[8193..]
    },
  )
}

fn leave_sector_0_a_mixture() {
  cut_the_change(:erase(0), :scatter(1))
  expect erases_outside_spare() == [0] and programs_outside_spare() == []
  expect Bus.memory[..8] != "volume=3".bytes and Bus.memory[..8].any(byte => byte != 0xff)
}

test "an unfinished sector can't be changed until it's recovered, and the others can" {
  leave_sector_0_a_mixture()
  var chip = new_driver()
  var write_enables = Bus.write_enable.calls.size
  expect chip.read(1000, 10) == "serial=A17".bytes
  expect chip.write(2000, "x") fails Refusal.needs_recovery(0)
  expect chip.erase(0, 4096) fails Refusal.needs_recovery(0)
  expect Bus.write_enable.calls.size == write_enables

  chip.write(8192, "more")
  expect chip.recover() == 0
  var wanted = settings("4")
  wanted[8192..8196].copy_from("more")
  expect Bus.memory[..spare] == wanted

  write_enables = Bus.write_enable.calls.size
  expect chip.recover() is none
  expect Bus.write_enable.calls.size == write_enables
}

test "a write or an erase is refused if any byte of it is in the unfinished sector" {
  var chip = new_driver(), other = new_driver()
  expect chip.read(8192, 1) succeeds  // What this driver saw mustn't be remembered.
  cut_an_update(edit other, 8192, "y", :program(8192), :nothing)
  expect chip.read(8191, 2) == [0xff, 'y'] and chip.read(12_287, 2) == [0xff, 0xff]
  expect chip.read(0, 65_536) == concat([Bus.memory[..8192], "y", Bus.memory[8193..]])
  expect chip.write(each(8191, 12_287), [0, 0]) fails Refusal.needs_recovery(8192)
  expect chip.erase(4096, 12_288) fails Refusal.needs_recovery(8192)

  expect chip.read(each(8191, 12_288), 1) == [0xff]
  expect chip.read(spare, 8192) == Bus.memory[spare..]
  chip.erase(each(4096, 12_288), 4096)

  reads = Bus.read.calls.size
  expect chip.read(9000, 0) == []
  chip.write(9000, [])
  chip.erase(8192, 0)
  expect Bus.read.calls.size == reads
  expect chip.recover() == 8192
}

test "needs_recovery ranks after every refusal but needs_erase" {
  var chip = new_driver()
  Bus.memory[..spare].fill(0)
  Bus.memory[53_248..spare].fill(0xff)
  cut_an_update(edit chip, 53_248, "y", :program(53_248), :nothing)
  expect chip.read(53_248, 65_536) fails Refusal.off_the_chip
  expect chip.erase(53_248, 1) fails Refusal.not_whole_sectors
  expect chip.erase(53_248, 8192) fails Refusal.in_spare
  expect chip.write(57_343, [1, 1]) fails Refusal.in_spare
  expect chip.write(53_247, [1, 1]) fails Refusal.needs_recovery(53_248)
}

test "any update that isn't refused recovers first" {
  leave_sector_0_a_mixture()
  var chip = new_driver()
  before = copy Bus.memory
  expect chip.update(65_535, [1, 2]) fails Refusal.off_the_chip
  expect chip.update(spare, [1]) fails Refusal.in_spare
  expect Bus.memory == before

  bytes: List<u8> = each([], [0xff], [7])
  chip.update(8192, bytes)
  expect Bus.memory[..8192] == settings("4")[..8192] and chip.read(8192, bytes.size) == bytes
}

test "a copy that has gone bad isn't taken for the sector's new bytes" {
  leave_sector_0_a_mixture()
  Bus.memory[spare + 4096 + 1000] ^= 1
  before = copy Bus.memory
  var chip = new_driver()
  expect chip.recover() fails Fault.bad_copy(0)
  expect chip.read(each(0, 1000, 4095), 2) fails Fault.bad_copy(0)
  expect chip.read(0, 0) == [] and chip.read(4096, 61_440) == before[4096..]
  expect Bus.memory == before
}

test "a record is old data if it names no sector that could have been changed" {
  var chip = new_driver()
  image = List.filled(4096, u8(0))
  sector = each(1, spare, spare + 4096, 65_536)
  record = Record { sector, checksum: crc.crc32(0, image), first_byte: 0 }
  Bus.memory[spare..spare + record_size].copy_from(record.encode())
  Bus.memory[spare + 4096..].copy_from(image)
  expect chip.recover() is none
  expect Bus.write_enable never called
}

// An erase of zeros that's cut short may leave any bytes at all. Here it leaves the worst.
test "old data that a cut erase turns into a record isn't believed" {
  var chip = new_driver()
  store_settings()
  Bus.memory[spare..].fill(0)
  cut_an_update(edit chip, 7, "4", :erase(spare), :nothing)
  expect Bus.erase.calls.map(call => call.args.address) == [spare + 4096, spare]
  expect Bus.program never called

  first_byte: u8 = each(0, 0xff)
  checksum = crc.crc32(0, concat([[first_byte], Bus.memory[spare + 4097..]]))
  record = Record { sector: 0, checksum, first_byte }
  Bus.memory[spare..spare + record_size].copy_from(record.encode())
  after_each_cut(make_change, expect_either_volume)
}
