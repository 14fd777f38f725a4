import system { FakeLog, FakeStdout }

test "the demo prints each command that changes the chip" {
  var stdout = FakeStdout.new()
  code = with Console = edit stdout, Log = FakeLog.new() { main() }
  expect code == 0
  expect stdout.out.utf8_lossy() == """
    append a reading
      write-enable
      program 11 bytes at 0
    append a reading
      write-enable
      program 5 bytes at 11
      write-enable
      program 6 bytes at 16
    log: 09:00 21.5;09:10 22.0;
    start the log again
      refused: the sector of flash address 0 has to be erased first
      write-enable
      erase the sector at 0
      write-enable
      program 8 bytes at 0
    log: new day;

    """
}

// This is how a user's test gets the fake chip.
test "the logger doesn't misuse the chip" with flash, Console = FakeStdout.new() {
  var chip = Flash.new(flash.fake_geometry)
  run_logger(edit chip)
  expect Bus.memory[..9] == concat(["new day;", [0xff]])
}

test "the logger runs on a fake of its own geometry"
    with flash, Bus = flash.FakeChip.new(geometry), Console = FakeStdout.new() {
  var chip = Flash.new(geometry)
  run_logger(edit chip)
  expect Bus.memory == concat(["new day;", List.filled(geometry.size - 8, u8(0xff))])
}
