// How often a busy chip is asked for its status.
import flash { Bus, FakeChip, Fault, Flash, Geometry, PollInterval, Status, fake_geometry }

with flash

fn pauses() -> List<Duration> { Bus.pause.calls.map(call => call.args.time) }

test "by default, a chip that stays busy is asked 84 times" {
  var chip = Flash.new(fake_geometry)
  Bus.busy_for = 1h
  expect chip.read(0, 1) fails Fault.still_busy(5s)
  expect Bus.status.calls.size == 84 and pauses().size == 83
  expect pauses()[..11] == List.filled(9, 100us) + [112us, 126us]
  expect pauses().sum(time => time.micros()) == 5_471_899
}

test "a short wait pauses for the poll interval each time" {
  var chip = Flash.new(fake_geometry, busy_limit: 25ms, poll_interval: 10ms)
  Bus.busy_for = 1h
  expect chip.read(0, 1) fails Fault.still_busy(25ms)
  expect pauses() == [10ms, 10ms, 10ms] and Bus.status.calls.size == 4
}

test "the wait for each erase starts afresh" {
  var chip = Flash.new(fake_geometry)
  chip.erase(0, 8192)
  first_pauses = Bus.erase.calls.map(erase => {
    Bus.pause.calls.first_where(pause => pause.start_index > erase.start_index)?.args.time
  })

  expect first_pauses == [100us, 100us]
  expect Bus.status.calls.size < 100
}

test "all of a 16 MiB chip can be erased with the default times" {
  geometry = Geometry { page_size: 256, sector_size: 4096, size: 16 << 20 }
  var chip = Flash.new(geometry)
  with Bus = FakeChip.new(geometry) {
    Bus.memory.fill(0)
    chip.erase(0, geometry.size)
    expect Bus.memory.all(byte => byte == 0xff)
  }
}

// A chip that never finishes, however long the pauses are. Its bus fails if it's asked too often.
type Stuck { reads_left: Int }

Stuck is Bus {
  fn status(edit self) -> Bus.status {
    if @reads_left == 0 { return :failed("asked too often") }
    @reads_left -= 1
    :ok(Status { is_busy: true, is_write_enabled: true })
  }

  forward write_enable, program, erase, read, pause
}

// Twice as long a wait may cost only eight more status reads, and a wait may pass its limit only by
// an eighth or by one interval.
fn expect_sparing_wait(limit: Duration, interval: PollInterval) {
  var most_reads = 9, covered = interval * 8
  while covered < limit {
    most_reads += 8
    covered *= 2
  }

  var chip = Flash.new(fake_geometry, busy_limit: limit, poll_interval: interval)
  with Bus = Stuck { reads_left: most_reads } {
    expect chip.read(0, 1) fails Fault.still_busy(limit)
  }

  total = pauses().sum(time => time.micros())
  expect limit.micros() <= total <= max(limit.micros(), 0) + max(interval, limit / 8).micros()
}

test "a stuck chip is asked sparingly, and given up on soon after the limit" (
  limit: Duration,
  interval: PollInterval,
) {
  expect_sparing_wait(limit, interval)
}

test "a wait ends even at the longest limit" {
  longest = Duration.from_ms(Int.max_value())
  expect_sparing_wait(longest, each(1us, 100us, longest - 1us, longest))
}
