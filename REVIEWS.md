# Reviews
These are as they were written. Since then, the second review's bug has been fixed, and README.md and
NOTES.md have settled cases 1 to 4 of each list. The owner has accepted case 7 of the first.

## 2027-01-06, at ec24da7: no bug found
I tried these from callers that aren't committed:
- **The sender against a model of my own,** written from the tickets and rule 11. It agreed on every
  error, listing, request and stall in 900,000 random calls for each of nine kinds of identifier, among
  them optionals, empty text and byte lists. Amounts went up to 2^63 - 1, and some credit was stale.
- **Both sides, added to another project by `stet add`,** with credit and requests lost, late and
  repeated, and with additions, resizes and reused identifiers. In 400 runs nothing was turned away, no
  buffer passed its room, and every stream kept getting turns.
- **Speed,** with up to 800,000 streams and Int, text, tuple and record identifiers. Times grew about in
  step with the number of streams, and calls were as quick as ever once those had closed.
- **Timing.** On the real clock, with repeats from 1 µs to 1 h apart, the shuffle kept bringing each
  window to each place. Durations that are 0, negative or huge did no harm.
- **The proofs.** `stet prove` lists steps of `Line.raise` and `Line.places` as not proved, so I broke
  each of those functions in a copy. It refused both.

### For the owner to decide
Each of these is as a ticket, README.md or NOTES.md says, but could hurt a user. The worst is first.

1. **One short pause can stop every stream for good, if a stream adds to its cost.** Take the busy log
   in tests/usage.tests: a shared window of 1,000, streams of 10,000, three uploads of 300, and a log
   that adds 10 every 10 ms. Stop consuming from 1 s to 2 s. The log's cost passes 1,000, and additions
   succeed up to 10,000. The last send was at 2.09 s. At 600 s the buffer was empty, and the line was
   log 1000/10000 with nothing for the uploads. All four were reported as stalled. README.md says to keep
   the cost within the shared size, but the sender isn't told that size, and the example has no cap.
   With streams of 1,000, the line recovered from a pause of 2 s.
2. **A job that costs 0 stops its queue, with no stall.** Give the serving loop in README.md the jobs
   5, 0 and 5, with windows of 100. The first is sent. A wait for 0 isn't in line, so after 600 s the
   other two were still unsent, and `stalls` was empty.
3. **An addition can be refused in a way that the ticket doesn't list.** With a shared limit of 20 and
   a 10/10, b 10/10, a's adding 5 fails with `no_credit(:shared)`. This is the open question in NOTES.md.
   It isn't rare: with six streams, it was 14% of the random additions that their own windows covered.
4. **Lost data can hold up the line, even though every cost fits the shared window.** With a shared
   window of 100, a sends 20 that's lost, and b and c line up for 90 and 1. After 600 s the line was
   b 80/90, c 0/1, both reported as stalled. Closing a freed it, but no report names a. Neither rule 12
   nor the line's "two limits" in README.md mentions this.
5. **A ready stream that never sends stays next, and there may be no stall at all.** With a 10/10 and
   b 10/10, a caller that serves only `next_in_line` never gets to b. Neither was reported at 600 s.
6. **One credit message from before a restart breaks the new pair.** A sender with a shared window of
   100 accepted an old shared limit of 1,000,000. After a had sent 100, b's send of 100 succeeded, and
   the receiver refused both that data and b's closing. Nothing in a message says which pair it's from.
7. **A request doesn't help a job that's short of its own window.** With a window of 100, and 30 sent
   and consumed, a job of 80 wasn't in line until the next repeat, though the buffer was empty.

## 2027-01-06, at 6c467ab: one bug

### A program that calls `add_to_cost` can't be released
**Input.** Make a project with `stet new app tool`, run `stet add DIR scope/credit` in it as README.md
says, and replace its sample code and tests with this src/main.stet. Then run `stet release`.

    import scope/credit { Receiver, Sender }

    fn main() {
      now = Clock.monotonic()
      var sender = Sender<Text>.new(5s), receiver = Receiver<Text>.new(100, 1s)
      receiver.open(sender.open("log"), size: 60)
      for message in receiver.announcements(now) { sender.accept(message) }
      sender.wait_in_line("log", 10, now)
      sender.add_to_cost("log", 15)
      sender.send("log", 25)
    }

**The right answer** is a release in out/main. SPEC.md asks for a package that other programs import,
and a release is how a program ships. Without the `add_to_cost` line, this one is released.

**What happened.** It ended with "FAILED: 17 errors. Nothing was built." All 17 are in the package, 16 in
line.stet and one at sender.stet:271. The first is:

    deps/scope.credit/line.stet:125:16: error: unproved: This index may be out of range, and
    `must not panic` covers it. This is in package `scope/credit`. Its author needs to fix it.

It fails the same way with Int, Text, record and variant identifiers, and after `stet prove deps`. A
program that makes every other call of `Sender` and `Receiver` is released. `stet build` and `stet prove`
pass on the program above, and so does the package's own `stet release`, so none of those shows it.

### What else I tried
These were from callers that aren't committed, and found no bug:
- **A hostile sender.** In two million random calls on a receiver, with false serials, totals and
  requests, and amounts up to 2^63 - 1, its buffers matched my own count and stayed within their room.
- **Messages as bytes and as JSON,** with variant identifiers, odd text and the largest totals. All read
  back, and every binary message that was cut short was refused. Errors print properly in a caller.
- **Three million short-lived streams** through a line of up to 131,071, with identifiers as far as 2^40
  apart. They kept their order, and took under 1 µs each and 74 MB in all.

### For the owner to decide
These follow from README.md or NOTES.md, and aren't in the list above. The worst is first.

1. **README.md's advice for `not_in_line` can stop a log for good.** It says to call `wait_in_line` with
   the whole cost. Take the busy log in tests/usage.tests, with every window at 1,000 and refused additions
   held over, and stop consuming from 1 s to 3 s. The log's backlog passed its own window. Its last send
   was at 3.09 s, and at 600 s it was still stalled, while the uploads went on. So the smaller streams
   in the first review's case 1 save the line, but not the log.
2. **A keepalive can keep a large job from ever going.** With a full shared window of 100, and 5 consumed
   a second, one stream keeps lining up for 30 and four others for 5. In 600 s, 60 large jobs went. When
   that stream also sent 1 every 4 s, if it could, none did, since each keepalive ends its turn. It was
   reported as stalled. A reader of rule 12 would expect the job to go.
3. **A stream that isn't in line gets nothing while the line is busy.** Beside two streams that kept
   lining up for a full buffer, one with a plain wait for 1 had nothing available for 600 s. It was
   reported as stalled.
4. **The receiver can stop the line by shrinking the shared window.** With a full window of 100, a and b
   line up for 60 and 1. It's resized to 50, and all is consumed. At 600 s the line was a 50/60, b 0/1,
   both stalled. README.md names only a wait or an addition as the cause, and these fitted when made.
5. **If a repeat takes longer than `repeat_every`, every call of `announcements` is a repeat.** With
   200,000 streams, the real clock and a call after each send, 2 s had over 10 million sends with repeats
   100 ms apart, and under 150 with repeats 10 ms apart.
6. **A stream's lost limit can take minutes to be made up.** With 10,000 streams and a link that carries
   256 messages of each burst, a fifth of the streams had no credit after 60 repeats, and the last got
   it after 344. `Receiver.new` says that a lost announcement costs about `repeat_every`.
