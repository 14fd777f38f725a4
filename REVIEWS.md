# Reviews

## 2027-01-07, at b2c8339
**No bug found.**

### What I tried
- 600 runs of 30 random updates, writes and recoveries, with power cuts, and a read of the whole chip after each. They had pages of 1 to 264 bytes, sizes that aren't powers of two, random old data, bytes copied from the spare, and a spare that moved. Every sector was wholly old or new, no read changed the chip, and no call that worked was undone.
- The smallest and largest Ints as addresses, sizes and scatter seeds, and empty ranges at the chip's end and inside the spare.
- Updating and then dumping a 16 MiB chip from a project that adds the package, with sectors of up to 256 KiB. It took 0.1s, or 2.7s with pages of one byte. Also a megabyte on a large fake, the demo, and README.md's examples.
- The gaps that README.md and NOTES.md name, and some beside them, which are listed below.

### For the owner to decide
Each of these was seen, and could hurt a user. The silent losses come first. The chip is the ticket's, with "volume=3" at 0, "serial=A17" at 1000 and the spare at 57,344. "The cut" is an update of "4" at 7, cut once sector 0 has been erased.

1. **An update trusts one read of the bytes that it keeps.** If the chip doesn't answer the read of page 768, so that it comes back as 0xff, an update of "4" at 7 succeeds and the serial number is gone for good. The same goes for the look at the record: after the cut, a write of "x" at 2000 then succeeds, and the next recovery undoes it. Is it enough to require a faithful bus and a chip that always answers?
2. **A damaged record hides an unfinished sector.** After the cut, set one zero bit of the record. A read at 1000 gives 0xff with no fault, and `recover` returns none. The spare still has the serial number, until the next update overwrites it. The read and `recover` do the same if the copy's first byte, at 61,440, reads 0xff, though NOTES.md says that a copy which goes bad fails as `not_stored`. I don't count that as a bug, since all eight of its bits have to fail, or another driver has to erase it.
3. **Drivers that disagree or overlap lose data.** After the cut, one without a spare reads 0xff at 1000, and its write at 2000 succeeds and is undone by the recovery. A boot loader or a field tool could easily leave `spare` out. And if one driver updates address 100 while another is updating address 0, both succeed and the first is lost.
4. **Old data in the spare isn't ignored if it's a dump of a spare that was in use.** After the cut, read the spare, recover, update to "volume=9", and write those 8,192 bytes at 16,384. A driver whose spare is moved there reads "volume=4", and its recovery stores that. No driver could tell this from a cut, so should README.md say to erase a new pair first?
5. **A missing chip can pass for a working one.** With its data line low, a read gives zeros, and an update to zeros succeeds.
6. **An update across sectors can be left half done.** "bbbb" over "aaaa" at 4094 reads "bbaa" after a power cut and a recovery.
7. **An update of a protected sector fails, but reads as done.** If only sector 0 is write-protected, an update of "4" at 7 fails as `ignored`. The chip holds "volume=3", reads give "volume=4", and updates of other sectors fail too, until the protection is lifted or the spare is erased.
8. **One bad bit in the copy stops a dump.** After the cut, clear a bit at 64,440. A read of the serial number or of the whole chip fails as `not_stored`, which is the lockout that the ticket wanted to end. A driver without a spare can still dump the raw bytes.
9. **Costs.** 100 one-byte updates of erased bytes erase the spare's first sector 100 times. A one-byte read of an unfinished sector fetches 4,140 bytes.

### What's called proved
Each of these slips, made in a scratch copy, passes `stet prove` and is caught only by the tests. README.md called them proved, or could be read so, and now doesn't.
- `finish_change` always erases the sector before it stores it.
- `finish_change` erases the sector after it has stored it.
- `begin_change` erases the record straight after it has stored it.
- `update` fails with a `Fault` that has no cause.

## 2027-01-07, at cc5dd65
**One bug found.** It gives the wrong fault, and loses no data.

### Bug: a deadline that passes is often reported as a cancel
- **Input.** Build README.md's src/programmer.stet and src/main.stet, with `import tasks`, a `size` of `16 << 20`, and this line inside the `with`. Run it against test/own_bus.py's `Chip`, with 16 MiB of memory, which answers every command. Nothing cancels the call.
  ```stet
  _ = tasks.limit_waits(100ms, () => chip.read(0, 16 << 20)) catch e { Console.print("{e}") }
  ```
- **Right answer.** `Fault.timed_out`, which prints "the flash bus timed out". README.md recommends `tasks.limit_waits` for a limit by the clock, and says that the caller's deadline "reaches the driver as `:timed_out`". flash.stet describes that fault as "The caller's deadline passed, or the bus's did". A program that retries after a timeout, but stops quietly at a cancel, would drop its work.
- **What it did.** 81 of 100 runs failed with `Fault.canceled`, and printed "the flash call was canceled". The other 19 timed out.
- **Where else.** On a TCP chip that's busy in real time, it happened in 21 of 40 writes (50,000 bytes, 100ms) and 17 of 40 erases (64 KiB, 200ms). It isn't just README.md's bus: with the `MemoryBus` of tests/user/large.stet, an update of all but the spare under a 10ms limit was `canceled` in 20 of 20 runs. A stuck chip always gave `timed_out`. So did the fake, at every positive limit that I tried, so a user's tests wouldn't show it.

### What I tried
- 10,000 calls of a built program through README.md's TCP bus, each in a new process, on chips with random old data, real busy times and replies in two parts. About 3,300 were ended by a kill, a deadline or a power cut. The cuts were harsher than the fake's: one bit done or left, a prefix, a suffix, or an erase that leaves zeros or noise. Every sector read as wholly old or new, no call that worked was undone, and the chip was never misused.
- 20,000 random calls at ceb51cf and now, comparing every command and answer. Only the reads that were refused as `needs_recovery` differ, as the ticket asks.
- The fake, from a project that adds the package: a deadline and a cancel at each millisecond of an update, `sim.with_crashes`, a cut while giving up on a sector, writing all of 16 MiB (1.2s), and 2,000 updates (0.7s).
- Pages of 256 KiB and the top of a 4 GiB chip over TCP, and `stet release`.

### For the owner to decide
These were seen too, and aren't in the list above. The chip and "the cut" are the same as there.

1. **A wrong geometry destroys other data, mostly without a fault.** If the chip's sectors are 64 KiB and the driver is told 4,096, an update of "4" at 7 succeeds and erases "log" at 4096. Even a strict fake doesn't object. If the driver is told 128 KiB, and the 64 KiB chip wraps its addresses, that update succeeds and wipes what was written at 60,000. With pages of 512 in place of 256, a write of 12 bytes at 250 fails as `not_stored`, but has already garbled "volume=3". README.md requires the right geometry. Should the strict fake at least reject an erase that isn't at the start of a sector?
2. **A worn spare and a bad copy give the same fault, and the cure for one loses data in the other.** With a stuck bit at 61,440, an update fails as `not_stored(61440)`, and README.md says to give the driver another pair. After the cut and a bad bit in the copy, it fails in just the same way. With another pair, the update then succeeds, and the serial number reads as 0xff. README.md does say to recover before moving the spare, but not that this is how to tell the two apart.
3. **One stuck bit in an unused byte empties its sector.** With a bit stuck at zero at 3000, an update of "4" at 7 erases sector 0, fails, and programs nothing back. Each recovery erases it again. Reads still give the serial number, but giving up as README.md shows loses it, though its own cells are good.
4. **A bad copy locks out a sector that's already right.** Cut the update as it erases the record, with none of that done, and clear a bit at 64,440. Sector 0 holds all of its new bytes, but a read at 1000 and `recover` both fail as `not_stored`.
5. **An erase can succeed and erase nothing.** If the chip drops the erase, clears its latch, and doesn't answer the read-back, so that it comes back as 0xff, the serial number is still there. README.md names this gap.
6. **The fake can keep its latch through an operation.** After a write-enable, set `Bus.busy_for` to 1s and then to 0s. The status shows the latch set, though NOTES.md says that it's clear once a test ends an operation that way. I don't count that as a bug, since it takes a test that both starts and ends the operation, with no status read or pause between.
