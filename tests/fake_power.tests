// The fake chip's power cuts, and its counts of erases.
import flash { Bus, FakeChip, Progress, Status }

with flash

const no_power = "the power is off"

fn program(address: Size, bytes: [u8]) -> Bus.program {
  _ = Bus.write_enable()
  reply = Bus.program(address, bytes)
  _ = Bus.pause(1s)
  reply
}

fn erase(address: Size) -> Bus.erase {
  _ = Bus.write_enable()
  reply = Bus.erase(address)
  _ = Bus.pause(1s)
  reply
}

test "the power is cut in the chosen operation, counting programs and erases from then on" {
  _ = program(0, [1])
  Bus.cut_power_during(3, :nothing)
  expect program(1, [2]) == :done
  expect erase(4096) == :done and Bus.has_power
  expect program(2, [3]) == :failed(no_power) and not Bus.has_power
  expect Bus.memory[..3] == [1, 2, 0xff]
}

test "a cut may leave none of an operation done, or all of it" {
  (progress, programmed, erased): (Progress, u8, u8) =
    each((:nothing, 0xff, 0), (:everything, 7, 0xff))
  Bus.cut_power_during(1, progress)
  expect program(300, [7]) == :failed(no_power)
  expect Bus.memory[300] == programmed

  Bus.restore_power()
  Bus.memory[4096..8192].fill(0)
  Bus.cut_power_during(1, progress)
  expect erase(5000) == :failed(no_power)
  expect Bus.memory[4096..8192].all(byte => byte == erased)
}

test "a scatter clears some of the bits that a program was clearing, and no others" {
  Bus.memory.fill(0b0111_1111)
  Bus.cut_power_during(1, :scatter(each(0..3)))
  _ = program(260, List.filled(200, u8(0b0111_1100)))
  expect Set.of(Bus.memory[260..460])
    == Set.of<u8>([0b0111_1100, 0b0111_1101, 0b0111_1110, 0b0111_1111])
  expect (Bus.memory[..260] + Bus.memory[460..]).all(byte => byte == 0b0111_1111)
}

test "a scatter sets some of the zero bits of an erase's sector, and no others" {
  Bus.memory.fill(0b1111_1100)
  Bus.cut_power_during(1, :scatter(each(0..3)))
  _ = erase(5000)
  expect Set.of(Bus.memory[4096..8192]) == Set.of<u8>([0xfc, 0xfd, 0xfe, 0xff])
  expect (Bus.memory[..4096] + Bus.memory[8192..]).all(byte => byte == 0b1111_1100)
}

fn scattered_page(seed: Int) -> List<u8> {
  with Bus = FakeChip.new() {
    Bus.cut_power_during(1, :scatter(seed))
    _ = program(0, List.filled(256, u8(0)))
    copy Bus.memory[..256]
  }
}

test "a scatter is the same for the same seed" {
  expect scattered_page(1) == scattered_page(1)
  expect scattered_page(1) != scattered_page(2)
}

test "every transfer fails until the power is restored, and the chip is then idle" {
  Bus.cut_power_during(1, each(:nothing, :everything, :scatter(0)))
  _ = Bus.write_enable()
  _ = Bus.erase(4096)
  expect Bus.status() == :failed(no_power)
  expect Bus.read(0, 1) == :failed(no_power)
  expect Bus.write_enable() == :failed(no_power)
  expect Bus.program(0, [0]) == :failed(no_power)
  expect Bus.erase(0) == :failed(no_power)
  expect Bus.memory[0] == 0xff and Bus.erase_counts[..2] == [0, 1]

  Bus.restore_power()
  expect Bus.status() == :ok(Status { is_busy: false, is_write_enabled: false })
  expect program(0, [7]) == :done
  expect Bus.read(0, 1) == :ok([7])
}

test "restoring the power calls off a cut that hasn't come" {
  Bus.cut_power_during(2, :nothing)
  _ = Bus.write_enable()
  _ = Bus.program(0, [7])
  Bus.restore_power()
  expect not Bus.is_busy() and not Bus.is_write_enabled()
  expect program(1, [7]) == :done
}

test "each sector's erases are counted" {
  for address in [4096, 8191, 65_535] { _ = erase(address) }
  expect Bus.erase_counts == [0, 2] + List.filled(13, 0) + [1]
}

test "a command that's dropped counts neither as an erase nor toward a cut" {
  Bus.is_strict = false
  Bus.cut_power_during(1, :everything)
  expect Bus.erase(0) == :done
  expect Bus.program(0, [0]) == :done
  expect Bus.has_power and Bus.erase_counts.sum() == 0
}

test "a program that's cut is judged by what it asked for" {
  Bus.is_strict = false
  Bus.memory[255] = 0
  Bus.cut_power_during(1, :nothing)
  _ = program(255, [1, 2])
  expect Bus.misuses == [:crossed_page, :zero_to_one]
  expect Bus.memory[0] == 0xff
}
