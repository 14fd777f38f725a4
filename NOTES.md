# Notes

## Rules that always hold
1. The pieces of my write join back into the bytes that I gave, at the address that I gave, and none crosses a page boundary.
2. Every program or erase follows a write-enable that was sent after the previous operation finished.
3. Nothing but a status read is sent while the chip is busy.
4. A write that needs a zero bit to become one is refused, and a refused call changes nothing.
5. A write or an erase programs or erases no byte outside the range that I named. After an update, every other byte outside the spare has the value that it had.
6. I'm told that a write or an erase worked only if every byte of my range was read back as it should be, after the chip had finished with it. An update or a recovery reads back all that it programs or erases, in the spare too.
7. The package needs no grants, and only my bus touches the connection. My bus may send, receive, wait and update its own state in every operation.
8. A wait never gives up before its pauses add up to `busy_limit`.
9. Wherever an update or a recovery is cut short, once I've recovered, each sector outside the spare holds exactly its old bytes or exactly its new ones, and no call that I was told had worked is undone. This needs every driver of the chip to have the same spare.
10. Until I've recovered an unfinished sector, I can't write or erase it, and a read of it gives what the recovery will store, and never a mixture.
11. A read never changes the chip, and sends no write-enable.
12. A driver without a spare sends nothing on a spare's account, and can't update or recover.
13. One wrong bit in the spare's record never loses my data. Nor does one wrong read in an update, a recovery or any call's look for an unfinished sector: the call does what it would have done, or stops with a fault and is safe to repeat.
14. A chip that an earlier driver left unfinished still recovers.

## Other rules
- A write is judged by what the bytes hold now, and not by whether their sector was once erased. It may go over stored bytes if it only turns ones to zeros, or changes nothing. `needs_erase` names one address, and later sectors of the range may need erasing too.
- Refusals rank in this order: `off_the_chip`, `not_whole_sectors`, `in_spare`, `needs_recovery`, `needs_erase`. An update that's refused doesn't recover, and reads, writes and erases never do.
- An empty range is accepted anywhere from address 0 to the chip's size, though an erase's still has to be on a sector boundary. It touches neither the spare nor an unfinished sector. It only waits for the chip to be idle, except that an empty update still recovers.
- The driver retries nothing. There's no third read to settle two that differ, and a read-back is made once, so a wrong one is `not_stored`.
- Only the bytes count in reading back, so a dropped command that would have changed nothing isn't a fault.
- If the latch isn't set after a write-enable, the call fails with `not_enabled`. If it's still set after a program or an erase, the call fails with `ignored`. Any fault can leave it set, since the chip has no command that clears it.
- A pause is never shortened, so the last one of a wait may pass `busy_limit`. With a limit of zero or less, a busy chip is asked once.
- On a missing chip whose data line is low, a write of anything but zeros is refused as `needs_erase`. A write of zeros, or an erase, fails with `not_enabled`.
- An update programs whole pages, however few of their bytes change.
- A sector is unfinished from when the spare holds all of its new bytes until the record has been erased, even if the sector itself is untouched or already right.
- A sector whose copy has gone bad counts as holding its new bytes if it has the record's checksum and first byte. Otherwise any read that touches it fails, even if those bytes of the copy are good, since the checksum can't say which are.
- A driver remembers nothing between calls, so it sees a sector that another driver left unfinished.
- The spare may be read, and old data in it stays until an update has a sector to change.
- The fake shows its latch as set whenever it's busy. A program or an erase uses up the write-enable, even if a test ends it early by setting `busy_for`. An operation that a test starts that way uses it up only at a status read or a pause, so after a write-enable, setting `busy_for` to 1s and straight back to 0s leaves the latch set.
- The fake counts only the programs and erases that it accepts, both toward a power cut and in its counts of erases. An erase that's cut counts, however little of it was done. A pause never fails for want of power.
