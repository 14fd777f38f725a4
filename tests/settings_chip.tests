// A chip that holds a few settings, and the change that many tests make to it.
import flash { Bus, Fault, Flash, Progress, fake_geometry }

with flash

pub const spare = 57_344

pub fn new_driver() -> Flash { Flash.new(fake_geometry, poll_interval: 50ms, spare: spare) }

// All that's outside the spare.
pub fn settings(volume: Str) -> List<u8> {
  var bytes = List.filled(spare, u8(0xff))
  bytes[..8].copy_from("volume={volume}")
  bytes[1000..1010].copy_from("serial=A17")
  bytes[4096..4099].copy_from("log")
  bytes
}

pub fn store_settings() { Bus.memory = settings("3") + List.filled(8192, u8(0xff)) }

// Cuts the change once sector 0 is erased. Two pages of the copy and the record come before that.
pub fn make_the_cut() {
  cut_the_change(4, :everything)
  expect Bus.memory[..4096].all(byte => byte == 0xff)
}

pub fn cut_the_change(operation: Size, progress: Progress) {
  var chip = new_driver()
  store_settings()
  Bus.cut_power_during(operation, progress)
  expect chip.update(7, "4") fails Fault.bus_failed(_)
  Bus.restore_power()
}
