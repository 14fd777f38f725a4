// The chip resets or wears out, and its status shows nothing wrong.
import flash { Bus, FakeChip, Fault, Flash, Geometry, Refusal, fake_geometry }
import ./flaws { Flaws, StuckBit, fault_of, stick }
import ./settings_chip { new_driver, store_settings }

with flash

// The calls so far in order, leaving out status reads and pauses.
fn commands() -> List<Text> {
  var calls = List<(Int, Text)>()
  for call in Bus.write_enable.calls { calls.push((call.start_index, "write-enable")) }
  for call in Bus.erase.calls { calls.push((call.start_index, "erase {call.args.address}")) }
  for call in Bus.read.calls {
    calls.push((call.start_index, "read {call.args.size} at {call.args.address}"))
  }

  for call in Bus.program.calls {
    calls.push((call.start_index, "program {call.args.bytes.size} at {call.args.address}"))
  }

  calls.sorted_by(call => call.0).map(call => call.1)
}

test "each piece of a write is read back before the next write-enable" {
  var chip = Flash.new(fake_geometry)
  chip.write(250, "hello, flash")
  expect commands() == [
    "read 6 at 250", "read 6 at 256",
    "write-enable", "program 6 at 250", "read 6 at 250",
    "write-enable", "program 6 at 256", "read 6 at 256",
  ]
}

test "each erased sector is read back, a page at a time, before the next write-enable" {
  var chip = Flash.new(Geometry { page_size: 2, sector_size: 4, size: 16 })
  with Bus = FakeChip.new(chip.geometry) { chip.erase(4, 8) }
  expect commands() == [
    "write-enable", "erase 4", "read 2 at 4", "read 2 at 6",
    "write-enable", "erase 8", "read 2 at 8", "read 2 at 10",
  ]
}

test "a write's read-back that the bus fails is a bus fault, and nothing more is sent" {
  var chip = Flash.new(fake_geometry)
  for _ in 0..2 { Bus.read.answer_next(:ok(List.filled(6, u8(0xff)))) }
  Bus.read.answer_next(:failed("cut"))
  expect chip.write(250, "hello, flash") fails Fault.bus_failed("cut")
  expect commands()
    == ["read 6 at 250", "read 6 at 256", "write-enable", "program 6 at 250", "read 6 at 250"]
  expect after Bus.read returned :failed(_) { Bus.status never called and Bus.pause never called }
}

test "an erase's read-back fails as any other read does" {
  var chip = Flash.new(fake_geometry)
  (reply, fault): (Bus.read, Fault) = each(
    (:failed("cut"), :bus_failed("cut")),
    (:ok([0xff]), :bad_reply),
    (:malformed, :bad_reply),
    (:timed_out, :timed_out),
    (:canceled, :canceled),
  )
  Bus.read.answer_next(reply)
  expect chip.erase(0, 8192) fails Fault(found) and found == fault
  expect commands() == ["write-enable", "erase 0", "read 256 at 0"]
}

test "a write that loses a program to a reset fails there, and can be repeated" {
  var chip = Flash.new(fake_geometry)
  zeros = List.filled(300, u8(0))
  with Bus = Flaws { resets: [2] } { expect chip.write(250, zeros) fails Fault.not_stored(256) }
  expect Bus.memory[250..550] == zeros[..6] + List.filled(294, u8(0xff))
  expect Bus.write_enable.calls.size == 2

  chip.write(250, zeros)
  expect Bus.memory[250..550] == zeros
}

test "a write fails at the first stuck bit that makes a difference" {
  var chip = Flash.new(fake_geometry)
  stuck_bits = [260, 261].map(address => StuckBit { address, is_one: true })
  with Bus = Flaws { stuck_bits } {
    expect chip.write(250, "hello, flash") fails Fault.not_stored(261)
  }
}

test "an erase that loses a sector to a reset fails there, and can be repeated" {
  var chip = Flash.new(fake_geometry)
  Bus.memory[5000] = 7
  Bus.memory[9000] = 7
  with Bus = Flaws { resets: [2] } { expect chip.erase(0, 12_288) fails Fault.not_stored(5000) }
  expect Bus.memory[9000] == 7

  chip.erase(0, 12_288)
  expect Bus.memory.all(byte => byte == 0xff)
}

test "a dropped erase that would have changed nothing isn't a fault" {
  var chip = Flash.new(fake_geometry)
  Bus.memory[9000] = 7
  with Bus = Flaws { resets: [2] } { chip.erase(0, 12_288) }
  expect Bus.erase.calls.map(call => call.args.address) == [0, 8192]
  expect Bus.memory.all(byte => byte == 0xff)
}

test "an erase fails at a stuck bit in the last byte of its sector" {
  var chip = Flash.new(fake_geometry)
  with Bus = Flaws { stuck_bits: [StuckBit { address: 4095, is_one: false }] } {
    expect chip.erase(0, 4096) fails Fault.not_stored(4095)
  }
}

// The chips are tiny, so that the flaws often land in the range, and at the edges of its pieces.
type Count = Int where 1 <= it <= 3
type Place = Int where 0 <= it <= 26
type Bit = Int where 0 <= it <= 7
type Turn = Int where 1 <= it <= 6
type ShortBytes = List<u8> where it.size <= 12

type Flaw = reset(Turn) | stuck(Place, Bit, Bool)
type FewFlaws = List<Flaw> where it.size <= 3

fn small_geometry(page_size: Count, pages: Count) -> Geometry {
  Geometry { page_size, sector_size: page_size * pages, size: page_size * pages * 3 }
}

fn flaws_of(drawn: [Flaw], geometry: Geometry) -> Flaws {
  var flaws = Flaws {}
  for flaw in drawn {
    match flaw {
      :reset(turn) => flaws.resets.push(turn)
      :stuck(place, bit, is_one) => {
        flaws.stuck_bits.push(StuckBit { address: place % geometry.size, mask: 1 << bit, is_one })
      }
    }
  }

  flaws
}

// The fault that names the first wrong byte, if there is one.
fn fault_due(memory: [u8], address: Size, wanted: [u8]) -> Fault? {
  for index, byte in wanted {
    if memory[address + index] != byte { return :not_stored(address + index) }
  }

  none
}

test "a write succeeds just if the chip holds its bytes, and else names the first that's wrong" (
  page_size: Count,
  pages: Count,
  place: Place,
  drawn_bytes: ShortBytes,
  drawn_flaws: FewFlaws,
) {
  geometry = small_geometry(page_size, pages)
  address = place % geometry.size
  var bytes = copy drawn_bytes.first_items(geometry.size - address)
  var flaws = flaws_of(drawn_flaws, geometry)
  var chip = Flash.new(geometry)
  with Bus = FakeChip.new(geometry) {
    // A one over a bit that's stuck at zero would be refused, before anything is programmed.
    stick(flaws.stuck_bits)
    for index in 0..bytes.size { bytes[index] &= Bus.memory[address + index] }

    reported = with Bus = edit flaws { fault_of(() => chip.write(address, bytes)) }
    expect reported == fault_due(Bus.memory, address, bytes)
    expect if reported is some(:not_stored(wrong)) {
      Bus.program.calls.all(call => call.args.address <= wrong)
    }
  }
}

test "an erase succeeds just if its range is 0xff, and else names the first byte that isn't" (
  page_size: Count,
  pages: Count,
  first: Count,
  last: Count,
  stored: List<(Place, u8)>,
  drawn_flaws: FewFlaws,
) {
  geometry = small_geometry(page_size, pages)
  address = (min(first, last) - 1) * geometry.sector_size
  size = max(first, last) * geometry.sector_size - address
  var chip = Flash.new(geometry, poll_interval: 20ms)
  with Bus = FakeChip.new(geometry) {
    for (place, byte) in stored { Bus.memory[place % geometry.size] = byte }
    reported = with Bus = flaws_of(drawn_flaws, geometry) {
      fault_of(() => chip.erase(address, size))
    }

    expect reported == fault_due(Bus.memory, address, List.filled(size, u8(0xff)))
    expect if reported is some(:not_stored(wrong)) {
      Bus.erase.calls.all(call => call.args.address <= wrong)
    }
  }
}

const with_spare = Geometry { page_size: 32, sector_size: 64, size: 192 }

type ChipPlace = Int where 0 <= it < 192
type UpdateTurn = Int where 1 <= it <= 10

test "an update on a flawed chip succeeds only if it's stored, and a mixture is never read" (
  old_byte: u8,
  new_byte: u8,
  resets: List<UpdateTurn>,
  stuck: List<(ChipPlace, Bit, Bool)>,
) {
  var flaws = Flaws { resets: resets.first_items(2).map(turn => Int(turn)) }
  for (address, bit, is_one) in stuck.first_items(2) {
    flaws.stuck_bits.push(StuckBit { address, mask: 1 << bit, is_one })
  }

  var chip = Flash.new(with_spare, poll_interval: 50ms, spare: 64)
  with Bus = FakeChip.new(with_spare) {
    Bus.memory.fill(old_byte)
    stick(flaws.stuck_bits)
    before = copy Bus.memory[..64]
    wanted = concat([before[..40], [new_byte], before[41..]])
    reported = with Bus = edit flaws { fault_of(() => chip.update(40, [new_byte])) }
    seen = chip.read(0, 64)
    expect seen == wanted or (reported is not none and seen == before)

    unrecovered = with Bus = edit flaws {
      fault_of(() => { _ = chip.recover() })
    }

    expect [reported, unrecovered].all(fault => fault is none | some(:not_stored(_)))
    expect if reported is none or unrecovered is none { Bus.memory[..64] == seen }
    expect chip.read(0, 64) == seen
  }
}

test "a reset in any operation of an update fails it there, and it can be repeated" {
  var chip = Flash.new(with_spare, poll_interval: 50ms, spare: 64)
  turn = each(1..=10)
  with Bus = FakeChip.new(with_spare) {
    Bus.memory.fill(0)
    with Bus = Flaws { resets: [turn] } { expect chip.update(40, "x") fails Fault.not_stored(_) }
    expect Bus.write_enable.calls.size == turn

    chip.update(40, "x")
    expect chip.read(0, 64) == concat([List.filled(40, u8(0)), "x", List.filled(23, u8(0))])
  }
}

test "a worn sector blocks updates until it's given up on, by erasing the spare" {
  var chip = Flash.new(fake_geometry, spare: 57_344)
  with Bus = Flaws { stuck_bits: [StuckBit { address: 7, is_one: true }] } {
    expect chip.update(7, "4") fails Fault.not_stored(7)
    expect chip.recover() fails Fault.not_stored(7)
    expect chip.update(4096, "y") fails Fault.not_stored(7)
    expect chip.write(8, "x") fails Refusal.needs_recovery(0)
    expect chip.read(7, 1) == "4".bytes

    var plain = Flash.new(fake_geometry)
    plain.erase(57_344, 8192)
    expect chip.recover() is none
    chip.update(4096, "y")
    expect chip.read(4096, 1) == "y".bytes and chip.read(7, 1) == "5".bytes
  }
}

test "a stuck bit in an unused byte leaves its sector erased, and its bytes only in the copy" {
  store_settings()
  var chip = new_driver()
  with Bus = Flaws { stuck_bits: [StuckBit { address: 3000, is_one: false }] } {
    expect chip.update(7, "4") fails Fault.not_stored(3000)
    expect chip.recover() fails Fault.not_stored(3000)
  }

  expect Bus.erase_counts[0] == 2 and Bus.memory[..3000].all(byte => byte == 0xff)
  expect chip.read(1000, 10) == "serial=A17".bytes
}
