// The fake chip is strict, so each test here also fails if the driver misuses it.
with flash

test "a read returns the bytes of several pages" {
  var chip = Flash.new(fake_geometry)
  for at in 0..1024 { Bus.memory[at] = u8(at % 251) }
  expect chip.read(250, 300) == Bus.memory[250..550]
  expect Bus.read.calls.map(call => call.args.size) == [6, 256, 38]
}

test "a read may reach the end of the chip, but not pass it" {
  var chip = Flash.new(fake_geometry)
  expect chip.read(65_535, 2) fails Refusal.off_the_chip
  expect chip.read(-1, 1) fails Refusal.off_the_chip
  expect chip.read(0, -1) fails Refusal.off_the_chip
  expect Bus.status never called
  expect chip.read(65_535, 1) == [0xff]
  expect chip.read(65_536, 0) == []
}

test "a read waits for a chip that was left busy" {
  var chip = Flash.new(fake_geometry)
  Bus.memory[0] = 7
  Bus.busy_for = 3ms
  expect chip.read(0, 1) == [7]
}

test "a chip that stays busy is given up on at the limit" {
  var chip = Flash.new(fake_geometry, busy_limit: 10ms, poll_interval: 1ms)
  Bus.busy_for = 1h
  expect chip.read(0, 1) fails Fault.still_busy(10ms)
  expect Bus.pause.calls.map(call => call.args.time) == List.filled(10, 1ms)
  expect Bus.read never called
}

test "a chip that finishes just at the limit isn't given up on" {
  var chip = Flash.new(fake_geometry, busy_limit: 10ms, poll_interval: 1ms)
  Bus.busy_for = 10ms
  expect chip.read(0, 1) succeeds
}

test "a reply of the wrong size is a fault" {
  var chip = Flash.new(fake_geometry)
  Bus.read.answer_next(:ok(List.filled(each(0, 1, 3), u8(0))))
  expect chip.read(0, 2) fails Fault.bad_reply
}
