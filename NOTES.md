# Notes

## Open questions
- An earlier driver's record holds its sector's address only twice, so one wrong bit there can leave two sectors that fit equally well. It can't be treated as it would be with none, so I fail as `bad_record` and change nothing. Is that enough?
- An earlier driver took a record that a cut or a stuck bit left one bit from whole for none, and let writes into its sector. This one can't tell that from a faded bit, so its first recovery would undo them, against rule 12. I went with the faded bit, as the ticket allows. Should an upgrade have to recover and erase the spare first?

## Rules that always hold
1. The pieces of my write join back into the bytes that I gave, at the address that I gave.
2. No piece crosses a page boundary.
3. Every program or erase follows a write-enable that was sent after the previous operation finished.
4. Nothing but a status read is sent while the chip is busy, and that includes reading back.
5. A write that needs a zero bit to become one is refused, and a refused call changes nothing.
6. A write or an erase programs or erases no byte outside the range that I named. After an update, every other byte outside the spare has the value that it had.
7. I'm told that a write or an erase worked only if every byte of my range was read back as it should be, after the chip had finished with it. An update or a recovery reads back all that it programs or erases, in the spare too.
8. I can connect the driver to a chip that only answers when it's sent something. My bus may send, receive, wait and update its own state in every operation.
9. The package needs no grants of its own. Only my bus touches the connection.
10. A wait never gives up before its pauses add up to `busy_limit`.
11. Wherever an update or a recovery is cut short, once I've recovered, each sector outside the spare holds exactly its old bytes or exactly its new ones. Until then, no read gives me a mixture.
12. Recovering never undoes a call that I was told had worked.
13. A driver without a spare sends nothing on a spare's account, and can't update or recover.
14. A read never changes the chip. It sends no write-enable, and an unfinished sector stays unfinished.
15. I can't write or erase an unfinished sector until I've recovered it.
16. One wrong read in an update, a recovery or any call's look for an unfinished sector never loses my data. The call does what it would have done, or stops with a fault and is safe to repeat.
17. One wrong bit in the spare's record never loses my data.
18. A chip that an earlier driver left unfinished still recovers.

## Other rules
- A write is judged by what the bytes hold now, and not by whether their sector was once erased. It may go over stored bytes without an erase if it only turns ones to zeros, or changes nothing.
- `needs_erase` holds the first address that's in the way. Later sectors of the range may need erasing too.
- An erase of part of a sector is refused, and never rounded up.
- An empty range is accepted anywhere from address 0 to the chip's size, though an erase's still has to be on a sector boundary. It touches neither the spare nor an unfinished sector. It only waits for the chip to be idle, except that an empty update still recovers.
- A call stops at its first fault, and the driver retries nothing. So two reads that differ are a fault, `misread`, and there's no third to settle it. A read-back is made once, so a wrong one is `not_stored`.
- Every wait starts afresh, so its first pause is `poll_interval`.
- A pause is never shortened, so the last one of a wait may pass `busy_limit`. With a limit of zero or less, a busy chip is asked once.
- If the latch isn't set after a write-enable, the call fails with `not_enabled`. If it's still set after a program or an erase, the call fails with `ignored`. Nothing is read back after either.
- Only the bytes count in reading back, so a dropped command that would have changed nothing isn't a fault. Reading back can't be turned off.
- A fault can leave the latch set, since the chip has no command that clears it.
- No transfer is longer than a page, reads included.
- On a missing chip whose data line is low, a write of anything but zeros is refused as `needs_erase`. A write of zeros, or an erase, fails with `not_enabled`.
- The fake shows its latch as set whenever it's busy, and as clear once that ends, even if a test starts or ends the operation by setting `busy_for`.
- An update goes through its sectors in address order, and one that's already right costs no program or erase. A sector is erased only if a zero bit has to become one. Pages are programmed whole, and only if they're wrong.
- Refusals rank in this order: `off_the_chip`, `not_whole_sectors`, `in_spare`, `needs_recovery`, `needs_erase`. A read is only ever refused as `off_the_chip`. An update that's refused doesn't recover, and reads, writes and erases never do.
- A sector is unfinished from when the spare holds all of its new bytes until the spare has been cleared, even if the sector itself is untouched or already right. Recovering always gives it the new bytes. A record that's one bit from whole counts, whether that's from fading, a stuck bit or a cut.
- A read of an unfinished sector gives those new bytes, from the spare's copy, whatever the sector itself holds. That keeps rule 11, and a recovery changes nothing that I've read outside the spare.
- A driver remembers nothing between calls, so it sees a sector that another driver left unfinished.
- Updating or recovering without a spare is my mistake, and panics as a bad geometry does. It isn't a refusal.
- If the spare's copy of an unfinished sector goes bad, but the sector itself has the record's checksum and first byte, it counts as holding its new bytes, and every call works as usual. Otherwise recovering fails with `bad_copy`, and changes nothing. So does a read that touches the sector, even if its own bytes of the copy are good, since the checksum can't say which are. The sector stays unfinished.
- Rules 11 and 12 need every driver of a chip to have the same spare. What one without it does to an unfinished sector can't be told from a cut.
- The spare may be read, and old data in it stays until an update has a sector to change.
- The fake counts only the programs and erases that it accepts, both toward a power cut and in its counts of erases. An erase that's cut counts, however little of it was done. The transfer that's cut fails too, and a pause never does.
