# Reviews

## 2027-01-07, at b2c8339
**No bug found.**

### What I tried
- 600 runs of 30 random updates, writes and recoveries, with power cuts, and a read of the whole chip after each. They had pages of 1 to 264 bytes, sizes that aren't powers of two, random old data, bytes copied from the spare, and a spare that moved. Every sector was wholly old or new, no read changed the chip, and no call that worked was undone.
- The smallest and largest Ints as addresses, sizes and scatter seeds, and empty ranges at the chip's end and inside the spare.
- Updating and then dumping a 16 MiB chip from a project that adds the package, with sectors of up to 256 KiB. It took 0.1s, or 2.7s with pages of one byte. Also a megabyte on a large fake, the demo, and README.md's examples.
- The gaps that README.md and NOTES.md name, and some beside them, which are listed below.

### For the owner to decide
Each of these was seen, and could hurt a user. The silent losses come first. The chip is the ticket's, with "volume=3" at 0, "serial=A17" at 1000 and the spare at 57,344. "The cut" is an update of "4" at 7, cut once sector 0 has been erased.

1. **An update trusts one read of the bytes that it keeps.** If the chip doesn't answer the read of page 768, so that it comes back as 0xff, an update of "4" at 7 succeeds and the serial number is gone for good. The same goes for the look at the record: after the cut, a write of "x" at 2000 then succeeds, and the next recovery undoes it. Is it enough to require a faithful bus and a chip that always answers?
2. **A damaged record hides an unfinished sector.** After the cut, set one zero bit of the record. A read at 1000 gives 0xff with no fault, and `recover` returns none. The spare still has the serial number, until the next update overwrites it. The read and `recover` do the same if the copy's first byte, at 61,440, reads 0xff, though NOTES.md says that a copy which goes bad fails as `not_stored`. I don't count that as a bug, since all eight of its bits have to fail, or another driver has to erase it.
3. **Drivers that disagree or overlap lose data.** After the cut, one without a spare reads 0xff at 1000, and its write at 2000 succeeds and is undone by the recovery. A boot loader or a field tool could easily leave `spare` out. And if one driver updates address 100 while another is updating address 0, both succeed and the first is lost.
4. **Old data in the spare isn't ignored if it's a dump of a spare that was in use.** After the cut, read the spare, recover, update to "volume=9", and write those 8,192 bytes at 16,384. A driver whose spare is moved there reads "volume=4", and its recovery stores that. No driver could tell this from a cut, so should README.md say to erase a new pair first?
5. **A missing chip can pass for a working one.** With its data line low, a read gives zeros, and an update to zeros succeeds.
6. **An update across sectors can be left half done.** "bbbb" over "aaaa" at 4094 reads "bbaa" after a power cut and a recovery.
7. **An update of a protected sector fails, but reads as done.** If only sector 0 is write-protected, an update of "4" at 7 fails as `ignored`. The chip holds "volume=3", reads give "volume=4", and updates of other sectors fail too, until the protection is lifted or the spare is erased.
8. **One bad bit in the copy stops a dump.** After the cut, clear a bit at 64,440. A read of the serial number or of the whole chip fails as `not_stored`, which is the lockout that the ticket wanted to end. A driver without a spare can still dump the raw bytes.
9. **Costs.** 100 one-byte updates of erased bytes erase the spare's first sector 100 times. A one-byte read of an unfinished sector fetches 4,140 bytes.

### What's called proved
Each of these slips, made in a scratch copy, passes `stet prove` and is caught only by the tests. README.md called them proved, or could be read so, and now doesn't.
- `finish_change` always erases the sector before it stores it.
- `finish_change` erases the sector after it has stored it.
- `begin_change` erases the record straight after it has stored it.
- `update` fails with a `Fault` that has no cause.
