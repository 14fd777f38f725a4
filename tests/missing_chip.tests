// There's no chip, and the data line is low.
import flash { Bus, Fault, Refusal, Status }
import ./settings_chip { new_driver }

type NoChip {}

NoChip is Bus {
  fn write_enable(self) -> Bus.write_enable { :done }
  fn program(self, _address: Size, _bytes: [u8]) -> Bus.program { :done }
  fn erase(self, _address: Size) -> Bus.erase { :done }
  fn status(self) -> Bus.status { :ok(Status { is_busy: false, is_write_enabled: false }) }
  fn read(self, _address: Size, size: Size) -> Bus.read { :ok(List.filled(size, u8(0))) }
  fn pause(self, _time: Duration) -> Bus.pause { :done }
}

with Bus = NoChip {}

test "a missing chip passes for one that holds zeros" {
  var chip = new_driver()
  expect chip.read(0, 2) == [0, 0]
  expect chip.update(0, [0, 0]) succeeds
  expect chip.recover() is none
  expect chip.write(0, "x") fails Refusal.needs_erase(0)
}

test "a missing chip is found out by a write-enable" {
  var chip = new_driver()
  expect chip.write(0, [0, 0]) fails Fault.not_enabled
  expect chip.erase(0, 4096) fails Fault.not_enabled
}
