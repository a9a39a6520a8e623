# credit
Credit-based flow control. A `Sender` and a `Receiver` work out how much may pass between them, so
that the receiver's buffer never overflows, even if credit is lost, repeated or reordered. Each
stream has a resizable window, and all of them draw on a shared one.

You bring the stream identifiers (any map key), the unit of cost (bytes, pages) and the time, and you
carry the messages. The package does no input or output.

Add it with `stet add DIR scope/credit`, where DIR is this folder, and write
`import scope/credit { Receiver, Sender }`. Then, in a test:

    now = Clock.monotonic()
    var sender = Sender<Text>.new(stall_after: 5s)
    var receiver = Receiver<Text>.new(shared_size: 100, repeat_every: 1s)

    receiver.open(sender.open("logs"), size: 60)
    for message in receiver.announcements(now) { sender.accept(message) }

    sender.send("logs", 50)
    receiver.receive("logs", 50)

    // Only 10 are left. A refusal changes nothing, so say that the stream is waiting.
    sender.send("logs", 20) catch :no_credit(_) { sender.wait("logs", 20, now) }
    expect sender.stalls(now + 5s)[0].window == :stream

    receiver.consume("logs", 50)
    for message in receiver.announcements(now + 5s) { sender.accept(message) }
    expect sender.available("logs") == 60

    receiver.close(sender.close("logs"))

demo/main.stet is a whole program: a print server with a lossy link and a jammed printer.

## The calls
| Sender | |
|-|-|
| `open(stream)`, `close(stream)` | Return an `Opening` or a `Closing` for the receiver. A closed identifier can be reused at once. |
| `accept(credit)` | Takes in a `Credit` from the receiver. |
| `available(stream)` | The most that the stream can send now. |
| `send(stream, cost)` | Spends credit, or fails with the window that's short: `:stream`, `:shared` or `:both`. |
| `wait(stream, cost, now)` | Starts the stall clock, which runs until the stream sends, closes or calls `stop_waiting(stream)`. |
| `stalls(now)` | The streams that have waited `stall_after` and still can't send, each with the window responsible. |

| Receiver | |
|-|-|
| `open(opening, size)`, `close(closing)` | Take in the sender's messages. A closed stream's data can still be consumed. |
| `receive(stream, cost)` | Counts data that has arrived, or fails if the sender had no credit for it. |
| `consume(stream, amount)` | Counts data that has left the buffer. |
| `resize(stream, size)`, `resize_shared(size)` | A window grows at once, and shrinks as data is consumed. |
| `announcements(now)` | The `Credit` messages to carry now. Call it after changes, and at `next_repeat`. |
| `window(stream)`, `shared` | A window's `size`, its `room` (the most it may have to hold) and what's `buffered`. |

`stalls` and a repeat look at every stream. The rest take constant time for each stream involved.

## What you have to do
- **Carry a stream's `Opening`, data and `Closing` in order, and at most once,** and those of an
  identifier's next stream after them. The `Opening` and `Closing` have to arrive. Data that's lost
  holds its credit until the stream closes.
- **Let some credit through,** in any order, and only to the sender that it's meant for. If either
  side restarts, make a new pair, and drop the old pair's messages.
- **Keep each send within its windows' sizes,** or split it by `available`. A larger one never fits,
  and shows up as a stall.
- **Share out the shared window.** Whichever stream sends first gets the credit, and one that isn't
  being consumed can hold up to its own size of it.

## When credit is announced
A window is announced when it's new or resized, when freed room would at least double the credit that
the sender has left, and every `repeat_every` regardless. So a send of more than half of the free room
may have to wait for a repeat. Repeats are shuffled, so that a link which drops the end of every burst
doesn't always drop the same streams.

## What's proved
- A buffer never exceeds its room, for a stream or for all together, and room never grows beyond a
  size that you asked for.
- The receiver accepts every opening, closing and piece of data from a sender that uses this package,
  however credit is lost, repeated or reordered, and whatever is resized or reused (proved.stet).
- An open window's limit never falls. A resize never lowers the room, and consuming lowers it by no
  more than what was consumed.
- A send succeeds exactly when both windows have the credit, and a refused one changes nothing.
- One repeat that gets through brings the sender up to date. The two sides' shared totals differ only
  by data that hasn't arrived, and closing a stream settles its part.
- A stream is reported exactly when it has waited long enough and still can't send, with the right
  window.
- No call panics, given amounts that aren't negative. An amount from outside can be checked with
  `Amount.of(n)`.

The proofs are checked for Int identifiers. Other identifiers, data that costs 0, which error a
refusal gives, the shuffling, and that credit isn't announced too often are only tested. The tests
include a plain model of both sides, and a run with 200,000 streams.
