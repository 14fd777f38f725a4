// A chip that holds a few settings, and the change that many tests make to it.
import flash { Bus, Flash, Progress, fake_geometry }
import ./flaws { Operation, cut_an_update }

with flash

pub const spare = 57_344

// The interval is long so that the tests run quickly, but an erase still takes several pauses.
pub fn new_driver() -> Flash { Flash.new(fake_geometry, poll_interval: 20ms, spare: spare) }

// All that's outside the spare.
pub fn settings(volume: Str) -> List<u8> {
  var bytes = List.filled(spare, u8(0xff))
  bytes[..8].copy_from("volume={volume}")
  bytes[1000..1010].copy_from("serial=A17")
  bytes[4096..4099].copy_from("log")
  bytes
}

pub fn store_settings() { Bus.memory = settings("3") + List.filled(8192, u8(0xff)) }

// Stores the settings, and cuts the power during one operation of an update to "volume=4".
pub fn cut_the_change(during: Operation, progress: Progress) {
  var chip = new_driver()
  store_settings()
  cut_an_update(edit chip, 7, "4", during, progress)
}

// Cuts the change once sector 0 is erased.
pub fn make_the_cut() {
  cut_the_change(:erase(0), :everything)
  expect Bus.memory[..4096].all(byte => byte == 0xff)
}

// Clears a bit of the spare's copy, in a byte that holds no setting.
pub fn spoil_the_copy() { Bus.memory[64_440] &= 0xfe }
