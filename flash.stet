// A driver for a serial flash chip.

pub module

import ./geometry

pub type Geometry = geometry.Geometry

// The chip's status register. The write-enable latch clears when a program or an erase finishes.
pub data Status { is_busy: Bool, is_write_enabled: Bool }

// The way to one chip. A provider sends each command as it's given, and returns without waiting for
// the chip to finish it. It sets its own time limit on a transfer, and returns `:failed` with the
// reason if one goes wrong. Commands have to reach the chip in order, even after a failure.
pub port Bus {
  write_enable() within forever -> done | failed(Text)
  program(address: Size, bytes: [u8]) keeps within forever -> done | failed(Text)

  // Erases the sector that holds the address.
  erase(address: Size) keeps within forever -> done | failed(Text)
  status() readonly within forever -> ok(Status) | failed(Text)
  read(address: Size, size: Size) readonly within forever -> ok(List<u8>) | failed(Text)

  // Waits for at least this long between two status reads, and sends nothing. It's here so that the
  // package needs no grant for a clock.
  pause(time: Duration) within forever -> done
}

// Why a call was turned down. The chip holds what it did before.
pub type Refusal = | off_the_chip

// Why a call stopped. Any part of a write or an erase may have been done, and it's safe to repeat.
pub type Fault =
  | bus_failed(Text)
  | bad_reply
  | timed_out  // The caller's deadline passed, or the bus's did.
  | canceled
  | still_busy(Duration)

Refusal is Shown {
  fn text(self) -> Text {
    match self {
      :off_the_chip => "the range isn't on the flash chip"
    }
  }
}

Fault is Shown {
  fn text(self) -> Text {
    match self {
      :bus_failed(reason) => "the flash bus failed: {reason}"
      :bad_reply => "the flash bus gave a malformed reply"
      :timed_out => "the flash bus timed out"
      :canceled => "the flash call was canceled"
      :still_busy(limit) => "the flash chip was still busy after its busy_limit of {limit}"
    }
  }
}

pub type PollInterval = Duration where it > 0s

// The driver for one chip. Two calls at once would mix their commands, so it can't be copied, and
// its methods take `edit self`.
pub unique type Flash { pub readonly geometry: Geometry, polling: Polling }

type Polling { busy_limit: Duration, interval: PollInterval }

// The driver pauses for `poll_interval` between status reads, and gives up on a busy chip once the
// pauses of one wait add up to `busy_limit`.
pub fn Flash.new(
  geometry: Geometry,
  busy_limit: Duration = 5s,
  poll_interval: PollInterval = 100us,
) -> Flash {
  Flash { geometry, polling: Polling { busy_limit, interval: poll_interval } }
}

// Returns the `size` bytes that start at `address`. It asks the bus for a page at most at a time.
pub fn Flash.read(edit self, address: Int, size: Int) -> List<u8> fails Fault | Refusal uses Bus {
  if not @geometry.holds(address, size) { fail Refusal.off_the_chip }
  _ = wait_until_idle(@polling)

  var bytes = List<u8>()
  while bytes.size < size {
    at = address + bytes.size
    bytes.append(read_piece(at, @geometry.piece_size(at, size - bytes.size)))
  }

  bytes
}

// Polls until the chip isn't busy, and returns that status. Each call of the driver begins with
// this, since a restart or a fault may have left an operation running.
fn wait_until_idle(polling: Polling) -> Status {
  var time_left = polling.busy_limit
  loop {
    status = read_status()
    if not status.is_busy { return status }
    if time_left <= 0s { fail Fault.still_busy(polling.busy_limit) }
    pause(polling.interval)
    time_left -= polling.interval
  }
}

fn read_status() -> Status {
  match Bus.status() {
    :ok(status) => status
    :failed(reason) => fail Fault.bus_failed(reason)
    :malformed => fail Fault.bad_reply
    :timed_out => fail Fault.timed_out
    :canceled => fail Fault.canceled
  }
}

fn read_piece(address: Size, size: Size) -> List<u8> {
  match Bus.read(address, size) {
    :ok(bytes) if bytes.size == size => bytes
    :failed(reason) => fail Fault.bus_failed(reason)
    :ok(_) | :malformed => fail Fault.bad_reply
    :timed_out => fail Fault.timed_out
    :canceled => fail Fault.canceled
  }
}

fn pause(time: Duration) {
  match Bus.pause(time) {
    :done => {}
    :malformed => fail Fault.bad_reply
    :timed_out => fail Fault.timed_out
    :canceled => fail Fault.canceled
  }
}
