// How often a busy chip is asked for its status.
import flash { Bus, FakeChip, Fault, Flash, Geometry, fake_geometry }

with flash

fn pauses() -> List<Duration> { Bus.pause.calls.map(call => call.args.time) }

test "by default, a chip that stays busy is asked 84 times" {
  var chip = Flash.new(fake_geometry)
  Bus.busy_for = 1h
  expect chip.read(0, 1) fails Fault.still_busy(5s)
  expect Bus.status.calls.size == 84 and pauses().size == 83
  expect pauses()[..11] == List.filled(9, 100us) + [112us, 126us]
  expect pauses().sum(time => time.micros()) == 5_471_899
}

test "a short wait pauses for the poll interval each time" {
  var chip = Flash.new(fake_geometry, busy_limit: 25ms, poll_interval: 10ms)
  Bus.busy_for = 1h
  expect chip.read(0, 1) fails Fault.still_busy(25ms)
  expect pauses() == [10ms, 10ms, 10ms] and Bus.status.calls.size == 4
}

test "the wait for each erase starts afresh" {
  var chip = Flash.new(fake_geometry)
  chip.erase(0, 8192)
  first_pauses = Bus.erase.calls.map(erase => {
    Bus.pause.calls.first_where(pause => pause.start_index > erase.start_index)?.args.time
  })

  expect first_pauses == [100us, 100us]
  expect Bus.status.calls.size < 100
}

test "all of a 16 MiB chip can be erased with the default times" {
  geometry = Geometry { page_size: 256, sector_size: 4096, size: 16 << 20 }
  var chip = Flash.new(geometry)
  with Bus = FakeChip.new(geometry) {
    Bus.memory.fill(0)
    chip.erase(0, geometry.size)
    expect Bus.memory.all(byte => byte == 0xff)
  }
}
