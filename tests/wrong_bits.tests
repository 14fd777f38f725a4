// A bit of the spare's record goes wrong while a sector is unfinished.
import flash { Bus, Refusal }
import ./drawn_calls { Call, Scene, small_spare }
import ./settings_chip { make_the_cut, new_driver, settings, spare }

with flash

const record_bits = 42 * 8

type RecordBit = Int where 0 <= it < record_bits

fn flip(record_at: Size, bit: Size) { Bus.memory[record_at + bit / 8] ^= 1 << (bit % 8) }

test "a sector stays unfinished, whichever bit of its record is wrong" {
  make_the_cut()
  flip(spare, each(0..record_bits))
  var chip = new_driver()
  expect chip.read(1000, 10) == "serial=A17".bytes
  expect chip.write(2000, "x") fails Refusal.needs_recovery(0)
  expect chip.recover() == 0
  expect Bus.memory[..spare] == settings("4")
}

test "a call does the same with one wrong bit in the record as with none" (
  scene: Scene,
  call: Call,
  bits: List<RecordBit>,
) {
  var chip = scene.driver()
  with Bus = scene.chip(:everything) {
    before = copy Bus.memory
    answer = call.make(edit chip)
    wanted = copy Bus.memory[..small_spare]
    for bit in bits.first_items(12) {
      Bus.memory = before
      flip(small_spare, bit)
      expect call.make(edit chip) == answer
      expect Bus.memory[..small_spare] == wanted
    }
  }
}
