// The spare's copy of an unfinished sector goes bad, which isn't the same as a worn spare.
import crc
import flash { Bus, Fault, Flash, fake_geometry }
import ./drawn_calls { Address, Call, Scene, small_spare }
import ./flaws { Flaws, StuckBit, cut_an_update, fault_of }
import ./settings_chip {
  cut_the_change, make_the_cut, new_driver, settings, spare, spoil_the_copy, store_settings,
}

with flash

test "a bad copy is reported as that, with its sector's address" {
  make_the_cut()
  spoil_the_copy()
  var chip = new_driver()
  before = copy Bus.memory
  expect chip.read(1000, 10) fails Fault.bad_copy(0)
  expect chip.recover() fails Fault.bad_copy(0)
  expect chip.update(4096, "LOG") fails Fault.bad_copy(0)
  expect Bus.memory == before and chip.read(4096, 3) == "log".bytes
}

test "a bad copy doesn't matter if its sector is already right" {
  cut_the_change(:erase(spare), :nothing)
  spoil_the_copy()
  var chip = new_driver()
  programs = Bus.program.calls.size
  Bus.erase_counts.fill(0)
  expect chip.read(0, 8) == "volume=4".bytes
  expect chip.recover() == 0
  expect Bus.program.calls.size == programs and Bus.erase_counts[0] == 0
  expect chip.recover() is none

  chip.update(7, "5")
  expect Bus.memory[..spare] == settings("5")
}

test "a wrong bit in the copy's marker doesn't make the copy bad" {
  make_the_cut()
  Bus.memory[61_440] |= 1
  var chip = new_driver()
  expect chip.read(0, 8) == "volume=4".bytes
  expect chip.recover() == 0
  expect Bus.memory[..spare] == settings("4")
}

test "what's left of a bad copy can be saved, and its sector given up on and stored afresh" {
  make_the_cut()
  spoil_the_copy()
  var plain = Flash.new(fake_geometry), chip = new_driver()
  expect plain.read(57_364, 1) == "v".bytes and plain.read(61_441, 7) == "olume=4".bytes
  expect plain.read(62_440, 10) == "serial=A17".bytes

  plain.erase(spare, 8192)
  expect chip.recover() is none
  expect chip.read(1000, 10) == List.filled(10, u8(0xff))
  chip.update(1000, "serial=A17")
  expect chip.read(1000, 10) == "serial=A17".bytes and chip.read(4096, 3) == "log".bytes
}

// Every sector that ends in its own CRC-32 has the same CRC-32 as a whole.
fn sector_with_checksum(volume: Str) -> List<u8> {
  bytes = copy settings(volume)[..4092]
  concat([bytes, crc.crc32(0, bytes).le_bytes()])
}

test "an untouched sector that has the checksum of its bad copy is recovered as wholly old" {
  store_settings()
  Bus.memory[..4096].copy_from(sector_with_checksum("3"))
  var chip = new_driver()
  cut_an_update(edit chip, 0, sector_with_checksum("4"), :erase(0), :nothing)
  spoil_the_copy()
  programs = Bus.program.calls.size
  erases = Bus.erase.calls.size
  expect chip.read(0, 8) == "volume=3".bytes
  expect chip.recover() == 0
  expect Bus.program.calls.size == programs
  expect Bus.erase.calls[erases..].map(call => call.args.address) == [spare]
  expect Bus.memory[..4096] == sector_with_checksum("3")
}

type Bit = Int where 0 <= it <= 7

test "a bad copy changes no call's outcome, unless the sector's new bytes are nowhere else" (
  scene: Scene,
  call: Call,
  place: Address,
  bit: Bit,
) {
  var chip = scene.driver()
  with Bus = scene.chip(each(:everything, :scatter(1))) {
    before = copy Bus.memory
    unfinished = chip.recover()
    is_only_in_copy = Bus.memory[..small_spare] != before[..small_spare]

    Bus.memory = before
    answer = call.make(edit chip)
    wanted = copy Bus.memory[..small_spare]

    // The copy's first byte is only a marker.
    var spoiled = before
    spoiled[small_spare + 65 + place % 63] ^= 1 << bit
    Bus.memory = spoiled
    fault = fault_of(() => {
      told = call.make(edit chip)
      expect told == answer and Bus.memory[..small_spare] == wanted
    })

    if fault is some(found) {
      expect is_only_in_copy and found is :bad_copy(sector) and sector == unfinished
      expect Bus.memory == spoiled
    }
  }
}

test "a worn spare is reported as a wrong byte, and moving the spare cures it" {
  store_settings()
  var chip = new_driver(), moved = Flash.new(fake_geometry, spare: 49_152)
  with Bus = Flaws { stuck_bits: [StuckBit { address: 61_440, is_one: true }] } {
    expect chip.update(7, "4") fails Fault.not_stored(61_440)
    expect chip.read(0, 8) == "volume=3".bytes
    moved.update(7, "4")
    expect moved.read(0, 8) == "volume=4".bytes and moved.read(1000, 10) == "serial=A17".bytes
  }
}
