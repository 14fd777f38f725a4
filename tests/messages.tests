// What a user reads when a call fails.
import flash { Fault, Refusal }

test "each refusal has its own message" {
  expect "{Refusal.off_the_chip}" == "the range isn't on the flash chip"
  expect "{Refusal.not_whole_sectors}" == "an erase has to start and end on sector boundaries"
  expect "{Refusal.in_spare}" == "the range overlaps the flash chip's spare sectors"
  expect "{Refusal.needs_recovery(4096)}" == "the flash sector at 4096 has to be recovered first"
  expect "{Refusal.needs_erase(4097)}" == "the sector of flash address 4097 has to be erased first"
}

test "each fault has its own message" {
  expect "{Fault.bus_failed("unplugged")}" == "the flash bus failed: unplugged"
  expect "{Fault.bad_reply}" == "the flash bus gave a malformed reply"
  expect "{Fault.timed_out}" == "the flash bus timed out"
  expect "{Fault.canceled}" == "the flash call was canceled, or its deadline passed"
  expect "{Fault.still_busy(5s)}" == "the flash chip was still busy after its busy_limit of 5s"
  expect "{Fault.not_enabled}" == "the flash chip didn't accept a write-enable"
  expect "{Fault.ignored}"
    == "the flash chip ignored a program or an erase, and may be write-protected"
  expect "{Fault.not_stored(256)}" == "the flash chip holds the wrong byte at address 256"
  expect "{Fault.misread(768)}" == "two reads of flash address 768 gave different bytes"
  expect "{Fault.bad_copy(4096)}"
    == "the flash sector at 4096 is unfinished, and its copy in the spare has gone bad"
  expect "{Fault.bad_record(0, 4096)}"
    == "the flash spare's record is damaged, so the sector at 0 or 4096 is unfinished"
}
