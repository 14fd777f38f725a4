// The fake chip is strict, so each test here also fails if the driver misuses it.
with flash

test "a test that says `with flash` gets a strict, idle and erased chip of 64 KiB" {
  expect Bus.is_strict and not Bus.is_busy() and not Bus.is_write_enabled()
  expect Bus.geometry == fake_geometry and Bus.memory == List.filled(65_536, u8(0xff))
}

test "a read returns the bytes of several pages" {
  var chip = Flash.new(fake_geometry)
  for at in 0..1024 { Bus.memory[at] = u8(at % 251) }
  expect chip.read(250, 300) == Bus.memory[250..550]
  expect Bus.read.calls.map(call => call.args.size) == [6, 256, 38]
}

test "a read may reach the end of the chip, but not pass it" {
  var chip = Flash.new(fake_geometry)
  expect chip.read(65_535, 2) fails Refusal.off_the_chip
  expect chip.read(-1, 1) fails Refusal.off_the_chip
  expect chip.read(0, -1) fails Refusal.off_the_chip
  expect Bus.status never called
  expect chip.read(65_535, 1) == [0xff]
  expect chip.read(65_536, 0) == []
}

test "a read waits for a chip that was left busy" {
  var chip = Flash.new(fake_geometry)
  Bus.memory[0] = 7
  Bus.busy_for = 3ms
  expect chip.read(0, 1) == [7]
}

test "an empty range only waits for the chip to be idle" {
  var chip = Flash.new(fake_geometry)
  Bus.busy_for = 1ms
  match each("read", "write", "erase") {
    "read" => expect chip.read(0, 0) == []
    "write" => chip.write(0, [])
    else => chip.erase(0, 0)
  }

  expect not Bus.is_busy()
  expect Bus.read never called and Bus.write_enable never called
}

test "a chip that stays busy is given up on at the limit" {
  var chip = Flash.new(fake_geometry, busy_limit: 10ms, poll_interval: 1ms)
  Bus.busy_for = 1h
  expect chip.read(0, 1) fails Fault.still_busy(10ms)
  expect Bus.pause.calls.map(call => call.args.time) == List.filled(9, 1ms) + [1125us]
  expect Bus.read never called
}

test "a chip that finishes just at the limit isn't given up on" {
  var chip = Flash.new(fake_geometry, busy_limit: 10ms, poll_interval: 1ms)
  Bus.busy_for = 10ms
  expect chip.read(0, 1) succeeds
}

test "by default, the first pause is 100us and the limit is 5s" {
  var chip = Flash.new(fake_geometry)
  Bus.busy_for = 100us
  _ = chip.read(0, 1)
  expect Bus.pause.calls.map(call => call.args.time) == [100us]

  var coarse = Flash.new(fake_geometry, poll_interval: 1s)
  Bus.busy_for = 1h
  expect coarse.read(0, 1) fails Fault.still_busy(5s)
}

test "the last pause may pass a limit that the interval doesn't divide" {
  var chip = Flash.new(fake_geometry, busy_limit: 10ms, poll_interval: 4ms)
  Bus.busy_for = 1h
  expect chip.read(0, 1) fails Fault.still_busy(10ms)
  expect Bus.pause.calls.size == 3
}

test "with no time to wait, a chip is asked once" {
  limit = each(0s, -1s)
  var chip = Flash.new(fake_geometry, busy_limit: limit)
  expect chip.read(0, 1) succeeds
  Bus.busy_for = 1ms
  expect chip.read(0, 1) fails Fault.still_busy(limit)
  expect Bus.status.calls.size == 2 and Bus.pause never called
}

// With no pause, the limit would never be reached.
test "a poll interval has to be positive" {
  expect PollInterval.of(each(0s, -1us)) is none
  expect PollInterval.of(1us) is not none
}

test "the limit is for each wait, and not for the whole call" {
  var chip = Flash.new(fake_geometry, busy_limit: 50ms, poll_interval: 10ms)
  expect chip.erase(0, 12_288) succeeds
  Bus.erase_time = 60ms
  expect chip.erase(0, 12_288) fails Fault.still_busy(50ms)
  expect Bus.erase.calls.size == 4
}

test "a reply of the wrong size is a fault" {
  var chip = Flash.new(fake_geometry)
  Bus.read.answer_next(:ok(List.filled(each(0, 1, 3), u8(0))))
  expect chip.read(0, 2) fails Fault.bad_reply
}

test "an erase clears its sectors and no others, and waits for the last" {
  var chip = Flash.new(fake_geometry)
  Bus.memory.fill(0)
  chip.erase(4096, 8192)
  expect not Bus.is_busy()
  expect Bus.memory[4096..12_288].all(byte => byte == 0xff)
  expect Bus.memory.count(byte => byte == 0xff) == 8192
}

test "each erase has a write-enable of its own" {
  var chip = Flash.new(fake_geometry, poll_interval: 10ms)
  chip.erase(0, 12_288)
  expect Bus.erase.calls.map(call => call.args.address) == [0, 4096, 8192]
  expect before Bus.erase { Bus.write_enable.calls.size == Bus.erase.calls.size + 1 }
  expect before Bus.write_enable { last Bus.status returned :ok(status) and not status.is_busy }
}

test "an erase of part of a sector, or off the chip, is refused" {
  var chip = Flash.new(fake_geometry)
  expect chip.erase(1, 4096) fails Refusal.not_whole_sectors
  expect chip.erase(0, 4097) fails Refusal.not_whole_sectors
  expect chip.erase(61_440, 8192) fails Refusal.off_the_chip
  expect chip.erase(-4096, 4096) fails Refusal.off_the_chip
  expect chip.erase(4096, -4096) fails Refusal.off_the_chip
  expect chip.erase(4096, 0) succeeds
  expect Bus.write_enable never called
}

// The fake never gets a call that `answer_next` has answered.
test "a write-enable that the chip missed is noticed" {
  var chip = Flash.new(fake_geometry)
  Bus.write_enable.answer_next(:done)
  expect chip.erase(0, 4096) fails Fault.not_enabled
  expect Bus.erase never called and Bus.read never called
}

test "an erase that the chip ignored is noticed" {
  var chip = Flash.new(fake_geometry)
  Bus.erase.answer_next(:done)
  expect chip.erase(0, 8192) fails Fault.ignored
  expect Bus.erase.calls.size == 1 and Bus.read never called
}

fn counting_bytes(size: Size) -> List<u8> { List.filled_by(size, index => u8(index % 251)) }

test "a write is split at each page boundary, even between sectors" {
  var chip = Flash.new(fake_geometry)
  bytes = counting_bytes(300)
  chip.write(4090, bytes)
  expect not Bus.is_busy()
  expect Bus.program.calls.map(call => (call.args.address, call.args.bytes.size))
    == [(4090, 6), (4096, 256), (4352, 38)]
  expect Bus.program.calls.flat_map(call => call.args.bytes) == bytes
  expect Bus.memory[4089..4391] == concat([[0xff], bytes, [0xff]])
}

test "each program has a write-enable of its own, sent once the chip is idle" {
  var chip = Flash.new(fake_geometry)
  Bus.busy_for = each(0s, 1ms)
  chip.write(255, counting_bytes(258))
  expect Bus.program.calls.size == 3
  expect before Bus.program { Bus.write_enable.calls.size == Bus.program.calls.size + 1 }
  expect before Bus.write_enable { last Bus.status returned :ok(status) and not status.is_busy }
}

test "a write may reach the end of the chip, but not pass it" {
  var chip = Flash.new(fake_geometry)
  expect chip.write(65_535, [1, 2]) fails Refusal.off_the_chip
  expect chip.write(each(-1, Int.min_value(), Int.max_value()), [1]) fails Refusal.off_the_chip
  expect chip.write(65_536, []) succeeds
  expect Bus.write_enable never called
  chip.write(65_534, [1, 2])
  expect Bus.memory[65_534..] == [1, 2]
}

test "a zero bit can't become one until its sector is erased" {
  var chip = Flash.new(fake_geometry)
  chip.write(10, [0b0110])
  chip.write(10, [0b0110])
  chip.write(10, [0b0100])
  expect chip.write(10, [0b0010]) fails Refusal.needs_erase(10)
  chip.erase(4096, 4096)
  expect chip.write(10, [0b0010]) fails Refusal.needs_erase(10)
  chip.erase(0, 4096)
  chip.write(10, [0b0010])
  expect chip.read(10, 1) == [0b0010]

  // One erase doesn't excuse every later write.
  expect chip.write(10, [0b0100]) fails Refusal.needs_erase(10)
}

test "a write that's refused for its last page programs none of the others" {
  var chip = Flash.new(fake_geometry)
  Bus.memory[598] = 0
  Bus.memory[599] = 0
  expect chip.write(0, counting_bytes(600)) fails Refusal.needs_erase(598)
  expect Bus.write_enable never called and Bus.program never called
}

test "a program that the chip ignored is noticed" {
  var chip = Flash.new(fake_geometry)
  Bus.program.answer_next(:done)
  expect chip.write(255, [1, 2]) fails Fault.ignored
  expect Bus.program.calls.size == 1
  expect after Bus.program returned _ { Bus.read never called }
}
