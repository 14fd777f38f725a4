// Sends single commands to the bus, and waits for the chip to be idle.

part of flash

type Polling { busy_limit: Duration, interval: PollInterval }

// A chip drops a program or an erase silently if its latch isn't set, so this checks that it is.
fn enable_writing(polling: Polling) {
  send_write_enable()
  if not wait_until_idle(polling).is_write_enabled { fail Fault.not_enabled }
}

fn wait_until_finished(polling: Polling) {
  if wait_until_idle(polling).is_write_enabled { fail Fault.ignored }
}

// Polls until the chip isn't busy, and returns that status. Each call of the driver begins with
// this, since a restart or a fault may have left an operation running.
fn wait_until_idle(polling: Polling) -> Status {
  // The pauses grow with the wait, so a long one takes few status reads.
  claim before Bus.pause(time) {
    time.micros() == max(polling.interval.micros(), time_paused() / 8)
  }

  // It gives up once its pauses add up to the limit, and no sooner.
  claim before Bus.pause { time_paused() < polling.busy_limit.micros() }
  claim if fails Fault.still_busy(limit) {
    limit == polling.busy_limit and time_paused() >= limit.micros()
  }

  var paused = 0s
  loop {
    // The callers' counts of status reads rest on this.
    invariant Bus.status.calls.size == Bus.pause.calls.size

    // A sum of Durations stops at the longest one, which no limit is above.
    invariant paused.micros() == min(time_paused(), 1 << 60)

    status = read_status()
    if not status.is_busy { return status }
    if paused >= polling.busy_limit { fail Fault.still_busy(polling.busy_limit) }
    time = max(polling.interval, paused / 8)
    pause(time)
    paused += time
  }
}

fn send_write_enable() {
  match Bus.write_enable() {
    :done => {}
    :failed(reason) => fail Fault.bus_failed(reason)
    other => fail fault_for(other.name)
  }
}

fn send_program(address: Size, bytes: [u8]) {
  match Bus.program(address, bytes) {
    :done => {}
    :failed(reason) => fail Fault.bus_failed(reason)
    other => fail fault_for(other.name)
  }
}

fn send_erase(address: Size) {
  match Bus.erase(address) {
    :done => {}
    :failed(reason) => fail Fault.bus_failed(reason)
    other => fail fault_for(other.name)
  }
}

fn read_status() -> Status {
  match Bus.status() {
    :ok(status) => status
    :failed(reason) => fail Fault.bus_failed(reason)
    other => fail fault_for(other.name)
  }
}

fn read_piece(address: Size, size: Size) -> List<u8> {
  claim if succeeds { result.size == size }

  match Bus.read(address, size) {
    :ok(bytes) if bytes.size == size => bytes
    :failed(reason) => fail Fault.bus_failed(reason)
    other => fail fault_for(other.name)
  }
}

fn pause(time: Duration) {
  match Bus.pause(time) {
    :done => {}
    other => fail fault_for(other.name)
  }
}

// The fault for a reply that has neither an answer nor a reason. Each of the bus's operations has
// its own type of reply, and all that they share is the names of their cases. The claims that each
// fault has a cause would catch a name that was misspelled.
fn fault_for(reply_name: Str) -> Fault {
  match reply_name {
    "timed_out" => :timed_out
    "canceled" => :canceled
    else => :bad_reply  // It's malformed, or has the wrong number of bytes.
  }
}

// In microseconds.
spec fn time_paused() -> Int { Bus.pause.calls.sum(call => call.args.time.micros()) }
