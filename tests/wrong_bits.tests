// A bit of the spare's record goes wrong while a sector is unfinished.
import flash { Bus, Fault, Refusal }
import ./drawn_calls { Call, Scene, small_spare }
import ./flaws { Flaws, StuckBit }
import ./settings_chip { make_the_cut, new_driver, settings, spare, store_settings }

with flash

const record_bits = 42 * 8

type RecordBit = Int where 0 <= it < record_bits

fn flip(record_at: Size, bit: Size) { Bus.memory[record_at + bit / 8] ^= 1 << (bit % 8) }

test "a sector stays unfinished, whichever bit of its record is wrong" {
  make_the_cut()
  flip(spare, each(0..record_bits))
  var chip = new_driver()
  expect chip.read(1000, 10) == "serial=A17".bytes
  expect chip.write(2000, "x") fails Refusal.needs_recovery(0)
  expect chip.recover() == 0
  expect Bus.memory[..spare] == settings("4")
}

test "a stuck bit in the record fails an update, but leaves its sector unfinished" {
  store_settings()
  var chip = new_driver()
  var worn = Flaws { stuck_bits: [StuckBit { address: spare, mask: 2, is_one: true }] }
  with Bus = edit worn {
    expect chip.update(7, "4") fails Fault.not_stored(spare)
    expect chip.read(0, 8) == "volume=4".bytes
    expect chip.write(2000, "x") fails Refusal.needs_recovery(0)
  }

  expect Bus.memory[..spare] == settings("3")
  with Bus = edit worn { expect chip.recover() == 0 }
  expect Bus.memory[..spare] == settings("4")
}

test "a call does the same with one wrong bit in the record as with none" (
  scene: Scene,
  call: Call,
  bits: List<RecordBit>,
) {
  var chip = scene.driver()
  with Bus = scene.chip(:everything) {
    before = copy Bus.memory
    answer = call.make(edit chip)
    wanted = copy Bus.memory[..small_spare]
    for bit in bits.first_items(12) {
      Bus.memory = before
      flip(small_spare, bit)
      expect call.make(edit chip) == answer
      expect Bus.memory[..small_spare] == wanted
    }
  }
}

// The driver from before records had a parity left the same bytes, but for the digit in each half.
fn make_an_earlier_cut() {
  make_the_cut()
  Bus.memory[spare + 7] = '1'
  Bus.memory[spare + 28] = 0xff - '1'
}

test "a sector that an earlier driver left unfinished is recovered" {
  make_an_earlier_cut()
  var chip = new_driver()
  expect chip.recover() == 0
  expect Bus.memory[..spare] == settings("4")
}

// Four bits in each half of the record turn address 0 into another sector's.
fn other_sector(bit: Size) -> Size? {
  if bit / 8 is 14 | 35 and bit % 8 >= 4 { 256 << (bit % 8) } else { none }
}

test "one wrong bit in an earlier driver's record is put right, or else no sector is guessed" {
  make_an_earlier_cut()
  bit = each(0..record_bits)
  flip(spare, bit)
  var chip = new_driver()
  expect chip.write(2000, "x") fails Refusal.needs_recovery(0)
  if other_sector(bit) is some(other) {
    before = copy Bus.memory
    expect chip.read(1000, 10) fails Fault.bad_record(0, other)
    expect chip.read(other, 1) fails Fault.bad_record(0, other)
    expect chip.erase(other, 4096) fails Refusal.needs_recovery(other)
    expect chip.recover() fails Fault.bad_record(0, other)
    expect chip.update(12_288, "x") fails Fault.bad_record(0, other)
    expect chip.read(12_288, 1) == [0xff] and Bus.memory == before
  } else {
    expect chip.read(1000, 10) == "serial=A17".bytes
    expect chip.recover() == 0
    expect Bus.memory[..spare] == settings("4")
  }
}
