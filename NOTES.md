# Notes

## Open questions
None.

## Rules that always hold
1. The pieces of my write join back into the bytes that I gave, at the address that I gave.
2. No piece crosses a page boundary.
3. Every program or erase follows a write-enable that was sent after the previous operation finished.
4. Nothing but a status read is sent while the chip is busy, and that includes reading back.
5. A write that needs a zero bit to become one is refused, and a refused call changes nothing.
6. No byte outside the range that I named is programmed or erased.
7. I'm told that a write or an erase worked only if every byte of my range was read back as it should be, after the chip had finished with it.
8. I can connect the driver to a chip that only answers when it's sent something. My bus may send, receive, wait and update its own state in every operation.
9. The package needs no grants of its own. Only my bus touches the connection.
10. A wait never gives up before its pauses add up to `busy_limit`.

## Other rules
- A write is judged by what the bytes hold now, and not by whether their sector was once erased. It may go over stored bytes without an erase if it only turns ones to zeros, or changes nothing.
- `needs_erase` holds the first address that's in the way. Later sectors of the range may need erasing too.
- An erase of part of a sector is refused, and never rounded up.
- An empty range is accepted anywhere from address 0 to the chip's size, though an erase's still has to be on a sector boundary. It only waits for the chip to be idle.
- A call stops at its first fault, and the driver retries nothing.
- Every wait starts afresh, so its first pause is `poll_interval`.
- A pause is never shortened, so the last one of a wait may pass `busy_limit`. With a limit of zero or less, a busy chip is asked once.
- If the latch isn't set after a write-enable, the call fails with `not_enabled`. If it's still set after a program or an erase, the call fails with `ignored`. Nothing is read back after either.
- Only the bytes count in reading back, so a dropped command that would have changed nothing isn't a fault. Reading back can't be turned off.
- A fault can leave the latch set, since the chip has no command that clears it.
- No transfer is longer than a page, reads included.
- On a missing chip whose data line is low, a write of anything but zeros is refused as `needs_erase`. A write of zeros, or an erase, fails with `not_enabled`.
- The fake shows its latch as set whenever it's busy, and as clear once that ends, even if a test starts or ends the operation by setting `busy_for`.
