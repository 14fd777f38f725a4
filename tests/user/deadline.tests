// Tests the README's src/deadline.stet on the fake, where an update of one byte takes over 200ms.
import acme/flash { Bus, Flash, fake_geometry }

with flash

test "a deadline of zero is told as a timeout" {
  var chip = Flash.new(fake_geometry)
  expect with_deadline(0s, () => chip.read(0, 1)) fails Fault.timed_out
  expect with_deadline(1s, () => chip.read(0, 1)) == [0xff]
}

test "a deadline or a cancel is told as that, whenever it comes" {
  var chip = Flash.new(fake_geometry, spare: 57_344)
  time = Duration.from_ms(each(0..200))
  if each(true, false) {
    expect with_deadline(time, () => chip.update(0, "x")) fails Fault.timed_out
  } else {
    expect tasks.cancel_when(
      () => with_deadline(1h, () => chip.update(0, "x")),
      () => { _ = tasks.sleep(time) },
    ) fails Fault.canceled
  }

  chip.update(0, "x")
  expect Bus.memory[0] == 'x'
}
