// The terms in which claims say what has happened on the bus so far. None of this is ever run.

part of flash

spec fn was_last_seen_idle() -> Bool { last Bus.status returned :ok(status) and not status.is_busy }

spec fn was_last_seen_busy() -> Bool { last Bus.status returned :ok(status) and status.is_busy }

spec fn was_last_seen_enabled() -> Bool {
  last Bus.status returned :ok(status) and status.is_write_enabled
}

spec fn was_last_seen_disabled() -> Bool {
  last Bus.status returned :ok(status) and not status.is_write_enabled
}

// The status has been read since each write-enable, and the latch was then set.
spec fn was_seen_to_enable() -> Bool {
  was_last_seen_enabled() and after Bus.write_enable returned _ { Bus.status called }
}

spec fn is_ready_for_operation() -> Bool {
  bus_has_worked() and was_last_seen_idle() and Bus.write_enable called and was_seen_to_enable()
}

// The status has been read since each program, and the chip was then idle.
spec fn programs_have_finished() -> Bool {
  was_last_seen_idle() and after Bus.program returned _ { Bus.status called }
}

spec fn erases_have_finished() -> Bool {
  was_last_seen_idle() and after Bus.erase returned _ { Bus.status called }
}

// Every transfer and pause so far has ended well.
spec fn bus_has_worked() -> Bool {
  (every Bus.write_enable returned reply { reply is :done })
    and (every Bus.program returned reply { reply is :done })
    and (every Bus.erase returned reply { reply is :done })
    and (every Bus.status returned reply { reply is :ok(_) })
    and (every Bus.read(_, size) returned reply { reply is :ok(stored) and stored.size == size })
    and (every Bus.pause returned reply { reply is :done })
}

spec fn operation_count() -> Int { Bus.program.calls.size + Bus.erase.calls.size }

// A claim only sees the commands that its own function sends. A helper is called on an idle chip,
// so it doesn't see the status read that the whole call began with.
spec type Scope = whole_call | helper

// The status is read once as a call begins, and once after each write-enable, operation or pause.
// So a latch that's wrong can't be asked about again.
spec fn status_reads_due(scope: Scope) -> Int {
  (if scope is :whole_call { 1 } else { 0 })
    + Bus.write_enable.calls.size
    + operation_count()
    + Bus.pause.calls.size
}

// The bus has worked, and just one status read is owed.
spec fn is_status_due(scope: Scope) -> Bool {
  bus_has_worked() and Bus.status.calls.size + 1 == status_reads_due(scope)
}

spec fn is_pause_due() -> Bool { bus_has_worked() and was_last_seen_busy() }

// The bus has worked, and nothing has happened since the last status read.
spec fn has_fresh_status(scope: Scope) -> Bool {
  bus_has_worked() and Bus.status.calls.size == status_reads_due(scope)
}

// Holds between the operations of a helper that's called on an idle chip. Nothing has gone wrong,
// and the latest operation was seen to finish.
spec fn has_settled() -> Bool {
  has_fresh_status(:helper)
    and Bus.write_enable.calls.size == operation_count()
    and (if operation_count() == 0 {
      Bus.status never called
    } else {
      was_last_seen_idle() and was_last_seen_disabled()
    })
}

// Whether the bus or the chip has done what the fault says.
spec fn has_cause(scope: Scope, fault: Fault) -> Bool {
  match fault {
    :bus_failed(reason) => Bus.write_enable returned :failed(reason)
      or Bus.program returned :failed(reason)
      or Bus.erase returned :failed(reason)
      or Bus.status returned :failed(reason)
      or Bus.read returned :failed(reason)
    :bad_reply => Bus.write_enable returned :malformed
      or Bus.program returned :malformed
      or Bus.erase returned :malformed
      or Bus.status returned :malformed
      or Bus.read returned :malformed
      or Bus.pause returned :malformed
      or any Bus.read(_, size) returned :ok(stored) { stored.size != size }
    :timed_out => Bus.write_enable returned :timed_out
      or Bus.program returned :timed_out
      or Bus.erase returned :timed_out
      or Bus.status returned :timed_out
      or Bus.read returned :timed_out
      or Bus.pause returned :timed_out
    :canceled => Bus.write_enable returned :canceled
      or Bus.program returned :canceled
      or Bus.erase returned :canceled
      or Bus.status returned :canceled
      or Bus.read returned :canceled
      or Bus.pause returned :canceled
    :still_busy(_) => has_fresh_status(scope) and was_last_seen_busy()
    :not_enabled => has_fresh_status(scope)
      and was_last_seen_idle()
      and was_last_seen_disabled()
      and Bus.write_enable.calls.size == operation_count() + 1
    :ignored => has_fresh_status(scope)
      and was_last_seen_idle()
      and was_last_seen_enabled()
      and 0 < operation_count() == Bus.write_enable.calls.size
    :not_stored(_) => has_fresh_status(scope) and operation_count() > 0

    // Each of these comes from one function, whose own claims say when.
    :misread(at) => read_twice failed Fault.misread(at)
    :bad_copy(sector) => Journal.read_new_bytes failed Fault.bad_copy(sector)
    :bad_record(one, other) => settle_sector failed Fault.bad_record(one, other)
  }
}

spec fn is_bus_fault(fault: Fault) -> Bool {
  fault is :bus_failed(_) | :bad_reply | :timed_out | :canceled
}
