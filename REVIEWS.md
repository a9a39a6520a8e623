# Reviews

## 2027-01-06, at ec24da7: no bug found
I tried these from callers that aren't committed:
- **The sender against a model of my own,** written from the tickets and rule 11. It agreed on every
  error, listing, request and stall in 900,000 random calls for each of nine kinds of identifier, among
  them optionals, empty text and byte lists. Amounts went up to 2^63 - 1, and some credit was stale.
- **Both sides, added to another project by `stet add`,** with credit and requests lost, late and
  repeated, and with additions, resizes and reused identifiers. In 400 runs nothing was turned away, no
  buffer passed its room, and every stream kept getting turns.
- **Speed,** with up to 800,000 streams and Int, text, tuple and record identifiers. Times grew about in
  step with the number of streams, and calls were as quick as ever once those had closed.
- **Timing.** On the real clock, with repeats from 1 µs to 1 h apart, the shuffle kept bringing each
  window to each place. Durations that are 0, negative or huge did no harm.
- **The proofs.** `stet prove` lists steps of `Line.raise` and `Line.places` as not proved, so I broke
  each of those functions in a copy. It refused both.

### For the owner to decide
Each of these is as a ticket, README.md or NOTES.md says, but could hurt a user. The worst is first.

1. **One short pause can stop every stream for good, if a stream adds to its cost.** Take the busy log
   in tests/usage.tests: a shared window of 1,000, streams of 10,000, three uploads of 300, and a log
   that adds 10 every 10 ms. Stop consuming from 1 s to 2 s. The log's cost passes 1,000, and additions
   succeed up to 10,000. The last send was at 2.09 s. At 600 s the buffer was empty, and the line was
   log 1000/10000 with nothing for the uploads. All four were reported as stalled. README.md says to keep
   the cost within the shared size, but the sender isn't told that size, and the example has no cap.
   With streams of 1,000, the line recovered from a pause of 2 s.
2. **A job that costs 0 stops its queue, with no stall.** Give the serving loop in README.md the jobs
   5, 0 and 5, with windows of 100. The first is sent. A wait for 0 isn't in line, so after 600 s the
   other two were still unsent, and `stalls` was empty.
3. **An addition can be refused in a way that the ticket doesn't list.** With a shared limit of 20 and
   a 10/10, b 10/10, a's adding 5 fails with `no_credit(:shared)`. This is the open question in NOTES.md.
   It isn't rare: with six streams, it was 14% of the random additions that their own windows covered.
4. **Lost data can hold up the line, even though every cost fits the shared window.** With a shared
   window of 100, a sends 20 that's lost, and b and c line up for 90 and 1. After 600 s the line was
   b 80/90, c 0/1, both reported as stalled. Closing a freed it, but no report names a. Neither rule 12
   nor the line's "two limits" in README.md mentions this.
5. **A ready stream that never sends stays next, and there may be no stall at all.** With a 10/10 and
   b 10/10, a caller that serves only `next_in_line` never gets to b. Neither was reported at 600 s.
6. **One credit message from before a restart breaks the new pair.** A sender with a shared window of
   100 accepted an old shared limit of 1,000,000. After a had sent 100, b's send of 100 succeeded, and
   the receiver refused both that data and b's closing. Nothing in a message says which pair it's from.
7. **A request doesn't help a job that's short of its own window.** With a window of 100, and 30 sent
   and consumed, a job of 80 wasn't in line until the next repeat, though the buffer was empty.
