# credit
This package keeps a sender from overflowing a receiver's buffer, even if the messages between them are
lost, repeated or reordered. The `Receiver` sets room aside and grants *credit* for it, and the `Sender`
only sends what it has credit for. Each stream has its own *window* of room, which you can resize, and
all of them draw on a shared one. A stream that's kept waiting too long is reported as *stalled*.

You bring the stream identifiers (any map key), the unit of cost (such as bytes in a tunnel, or pages in a
print server) and the time. The package does no input or output, so you carry its messages yourself.

## A first program
Make a project and add the package to it, where DIR is the full path of this folder:

```sh
stet new app tool empty
cd app
stet add DIR scope/credit
```

Replace src/main.stet with this program. It keeps both sides together, and hands each message straight
from one to the other, where yours would carry it over a network.

```stet
import scope/credit { Receiver, Sender }

fn main() {
  var sender = Sender<Text>.new(stall_after: 5s)
  var receiver = Receiver<Text>.new(shared_size: 100, repeat_every: 1s)
  var now = Clock.monotonic()

  // Open a stream, and carry its credit to the sender.
  receiver.open(sender.open("logs"), size: 60)
  for message in receiver.announcements(now) { sender.accept(message) }

  sender.send("logs", 50)
  receiver.receive("logs", 50)
  Console.print("sent 50, and {sender.available("logs") else 0} more can go")

  // A refusal changes nothing, so say that the stream is waiting.
  sender.send("logs", 20) catch :no_credit(_) { sender.wait("logs", 20, now) }
  now += 5s
  for stall in sender.stalls(now) {
    Console.print("{stall.stream} has waited {stall.waited} for the {stall.window} window")
  }

  // Consuming frees room, which the receiver announces as more credit.
  receiver.consume("logs", 50)
  for message in receiver.announcements(now) { sender.accept(message) }
  Console.print("consumed 50, and {sender.available("logs") else 0} more can go")

  // Waiting sends nothing, so try again.
  sender.send("logs", 20)
  receiver.receive("logs", 20)
  receiver.close(sender.close("logs"))
  Console.print("{receiver.shared.received} arrived in all")
}
```

Run it:

```sh
stet run
```

It prints:

```text
sent 50, and 10 more can go
logs has waited 5s for the stream window
consumed 50, and 60 more can go
70 arrived in all
```

demo/main.stet is a longer program: a print server with a lossy link and a jammed printer.

## The calls
| Sender | |
|-|-|
| `open(stream)`, `close(stream)` | Return an `Opening` or a `Closing` for the receiver. Closing gives up the stream's unspent credit, and its identifier can be reused at once. |
| `accept(credit)` | Takes in a `Credit` from the receiver. |
| `available(stream)` | The most that the stream can send now: the shared credit that's set aside for it or free, within its own window. |
| `send(stream, cost)` | Spends credit, or fails with the window that's short: `:stream`, `:shared` or `:both`. A cost of 0 needs no credit. |
| `wait(stream, cost, now)` | Starts the stall clock, which runs until the stream makes one send of more than 0 that's at least `cost`, closes or calls `stop_waiting(stream)`. Calling it again changes the cost and keeps the clock. |
| `wait_in_line(stream, cost, now)` | The same, and the stream takes its turn at the shared window. A stream has one wait at most, and the latest call sets its kind. |
| `add_to_cost(stream, amount)` | Adds to the cost that a stream is in line for. |
| `next_in_line()` | The front stream and its cost, as a `Turn`, if it's ready. |
| `line()` | A `Place` for each stream in line, front first, with its cost and what's set aside for it. |
| `request()` | The `Request` to carry to the receiver, if the line needs more credit. |
| `stalls(now)` | The streams that have waited `stall_after` and still can't send what they're waiting for, each with the window responsible. |

| Receiver | |
|-|-|
| `open(opening, size)`, `close(closing)` | Take in the sender's messages. A closed stream's data can still be consumed. |
| `accept(request)` | Takes in a `Request` from the sender. |
| `receive(stream, cost)` | Counts data that has arrived, or fails if the sender had no credit for it. |
| `consume(stream, amount)` | Counts data that has left the buffer. An amount of 0 always succeeds. |
| `resize(stream, size)`, `resize_shared(size)` | A window grows at once, and shrinks as data is consumed. |
| `announcements(now)` | The `Credit` messages to carry now. Call it after changes, including data or a request arriving, and at `next_repeat`. |
| `window(stream)`, `shared` | A window's `size`, its `room` (the most it may have to hold) and what's `buffered`. |
| `is_open(stream)` | Whether a stream's opening has arrived and its closing hasn't. |

An amount can't be negative, and the call that's given one panics, so check one from outside with
`Amount.of(n)`. Totals never wrap: a pair carries at most 2^63 - 1 in its life, no credit is granted or
requested past that, and a send that would pass it fails with `:exhausted`.

`stalls` and a repeat look at every stream, and `line` at every one in line. The rest take constant
time for each stream involved. That includes each stream that a call makes ready, which happens once
for each place that it takes in line, and at most once more for each addition to its cost.

## What you have to do
- **Carry a stream's `Opening`, data and `Closing` in order, and at most once,** and those of an
  identifier's next stream after them. The `Opening` and `Closing` have to arrive.
- **Close any stream that has lost data.** That data holds its credit until then, and can hold up other
  streams too.
- **Let some credit through,** in any order, and only to the sender that it's meant for.
- **If either side restarts, make a new pair, and drop the old pair's messages.** Nothing in a message
  says which pair it's from, so one old credit can make the new sender overrun its receiver.
- **If you can split your data, wait for the smallest piece that you'd send,** often 1. Any progress
  then ends the wait. Smaller sends don't add up, so a stream that waits for the whole and sends it in
  parts stays waiting, and can be reported as stalled with nothing left to send.
- **Don't call `wait` for a small send that passes a blocked one,** even if it's refused. Only a stream's
  latest wait counts, so the small send would then end it.
- **Share out the shared window.** Unless streams take turns, whichever sends first gets the credit.
  One that isn't being consumed can hold up to its own size of it either way.
- **Expect more data after a pause.** A stream that's resized to 0 may still send all of its free room,
  which can be more than it had been told of. With a window of 100, and 40 sent and consumed, the sender
  may know of only 60, and has 100 after the next repeat.

### Keep each cost within its windows
**Pick the most that a stream sends in one turn, within both its own window's size and the shared one's.**
Never send or wait for more, or add past it. Split the data by `available`, or hold the rest over. **The
receiver mustn't shrink either window below that amount** while it wants such turns to go.

The sender isn't told the sizes, so it can't check this for you. A cost that's too large never fits, and
waiting for it shows up as a stall, whatever smaller sends the stream makes. If it's in line and too
large for the shared window, it stalls every stream behind it, until that window grows or you change or
end the wait. So if a cost can grow without limit, one short pause can stop every stream for good.

## When credit is announced
A window is announced when it's new or resized, and when freed room would at least double the credit
that the sender has left. The receiver takes what's left to be the last limit that it announced, less
the data that has arrived. A *repeat* announces every open window regardless. The first call is one, and
so is the first that's `repeat_every` or more after the last. A send of more than half of the free room
may have to wait for a repeat, and so may any send once credit or data has been lost.

The shared window is also announced when its limit has reached the request that the receiver
remembers (see "Requests"). That's the lowest request above the shared limit that it last announced, and
any announcement that reaches it makes the receiver forget it.

Every stream depends on the shared limit, so it's the first message whenever it's given. The rest of a
repeat is each open stream's limit and the shared limit again, shuffled, so that a link which drops the
same places of every burst doesn't always drop the same windows. Between repeats, nothing is given
twice. With many streams, repeats have two limits:
- **If a repeat takes longer than `repeat_every`, every call of `announcements` is a repeat,** and little
  else gets done. So make `repeat_every` well above the time that one takes.
- **On a link that carries only part of each burst, a stream's lost limit can take hundreds of repeats
  to be made up,** as with 10,000 streams and 256 messages carried.

## Taking turns
Taking turns keeps a busy stream of small sends from starving a large one. A stream that isn't in line
may get nothing while the line is busy, so if some streams take turns, have them all do so.

A stream that calls `wait_in_line` is in line while its cost is above 0 and its own window covers that.
It joins at the back. Waiting in line again for the same or less keeps its place, and for more sends it
to the back. A send of more than 0 ends its turn, and if it's still waiting then, it goes to the back.

Unspent shared credit is set aside for the line from the front: each stream gets its cost, or all
that's left. Only the rest is free for any stream to spend. A stream is *ready* once its whole cost is
set aside, and its send of that cost then succeeds.

Serve the line whenever credit arrives or you've changed a wait, sent or closed a stream. This example
has a queue of jobs for each stream, and sends each job whole, in one turn. It imports `Amount` too.

```stet
data Link {
  sender: Sender<Text>,
  receiver: Receiver<Text>,

  // The costs of each stream's unsent jobs, and of those that have arrived, oldest first.
  jobs: Map<Text, Deque<Amount>> = Map(),
  buffer: Deque<(Text, Amount)> = Deque(),
}

fn Link.open(edit self, stream: Text, size: Amount) {
  @receiver.open(@sender.open(stream), size)
  @jobs[stream] = Deque()
}

fn Link.add_job(edit self, stream: Text, cost: Amount, now: MonotonicTime) {
  @jobs[stream].push_back(cost)
  @line_up(stream, now)
}

fn Link.line_up(edit self, stream: Text, now: MonotonicTime) {
  // A job that costs 0 needs no credit, and would never get a turn, so it goes at once.
  while @jobs[stream].first() == 0 { @send_first_job(stream) }
  if @jobs[stream].first() is some(cost) { @sender.wait_in_line(stream, cost, now) }
}

fn Link.send_first_job(edit self, stream: Text) {
  cost = @jobs[stream].pop_front() else panic("the stream has no job")
  @sender.send(stream, cost)
  @receiver.receive(stream, cost)
  @buffer.push_back((stream, cost))
}

fn Link.serve(edit self, now: MonotonicTime) {
  // A send or a request can make more credit due, which only the next pass brings. A pass that
  // sends nothing may still make a request, so it takes two in a row to show that no more can go.
  var quiet_passes = 0
  while quiet_passes < 2 {
    quiet_passes += 1
    for message in @receiver.announcements(now) { @sender.accept(message) }
    while @sender.next_in_line() is some(turn) {
      @send_first_job(turn.stream)
      quiet_passes = 0

      // That send ended the wait, so line up again for the stream's next job.
      @line_up(turn.stream, now)
    }

    if @sender.request() is some(request) { @receiver.accept(request) }
  }
}
```

As you take data out of its buffer, tell the receiver by `consume`. Call `serve` after you've added,
consumed or resized anything, and at the receiver's `next_repeat`. Close a stream only once its queue is
empty.

One `serve` sends all that serving again and again at that time would. Don't loop until `announcements`
is empty instead: if `repeat_every` is 0, it never is.

### When a stream gets its turn
A stream in line gets its turn, even if every request is lost, so long as all of these hold:
- **Every stream's data is consumed, and credit is announced and gets through.**
- **You carry messages, close streams that have lost data and keep costs within the shared window** as
  "What you have to do" says.
- **Ready streams send.** One that doesn't keeps what's set aside for it, and stays next, so a loop that
  serves only `next_in_line` never gets past it. It could send, so it isn't reported as stalled.
- **The stream keeps its place.** Until its turn, it doesn't send more than 0, wait in line for more or
  for 0, call `wait` or `stop_waiting`, or close.
- **The pair's running total has room for the costs in line.**

### Requests
The request asks for the shared limit that would make the first unready stream ready, so that a large
job needn't wait for a repeat. It's only for shared credit, so a job that's short of its own window may
still have to.

**Carry the request after serving the line, whenever it has changed or a shared limit has arrived,**
since the receiver remembers only one, and forgets that once it's answered. It's safe to carry it more
often, and it may be lost, repeated or reordered. If it or its answer is lost, the line may have to
wait for a repeat. **The answer comes from `announcements`,** so call that once the request has arrived.

### Adding to a cost
If more data arrives for a stream that's in line, `add_to_cost` lets it go in the same turn. The stream
keeps its place and its stall clock, and from then on it's waiting in line for the new cost. If it was
ready, it may have to wait for the rest.

This goes with the `Link` above, whose `serve` then serves logs and other jobs alike. With windows of
1,000, a log might call `link.add_bytes("log", 10, most_per_turn: 300, now: now)` for each new 10 bytes.
Each turn is for its oldest unsent bytes.

```stet
// Adds data that can be split anywhere, such as a log's. Each of its jobs is one turn's worth.
fn Link.add_bytes(
  edit self,
  stream: Text,
  amount: Amount,
  most_per_turn: Amount,
  now: MonotonicTime,
) {
  require most_per_turn > 0

  var left = amount
  if @jobs[stream].last() is some(last) and last < most_per_turn {
    extra = min(left, most_per_turn - last)
    if @add_to_last_job(stream, extra) { left -= extra }
  }

  // Whatever didn't fit, or was refused, is held over for later turns.
  while left > 0 {
    cost = min(left, most_per_turn)
    @add_job(stream, cost, now)
    left -= cost
  }
}

// Returns false if the sender refuses. It only knows of a stream's first job.
fn Link.add_to_last_job(edit self, stream: Text, amount: Amount) -> Bool {
  edit queue = @jobs[stream]
  if queue.size == 1 {
    @sender.add_to_cost(stream, amount) catch :not_in_line | :no_credit(_) { return false }
  }

  queue[queue.size - 1] += amount
  true
}
```

A refused addition changes nothing, and nor does adding 0. The error is the first of these that applies:

| Error | Cause |
|-|-|
| `:not_open` | The stream isn't open. |
| `:not_in_line` | It isn't in line, whatever its wait. Hold the addition over, or call `wait_in_line` for one turn's worth at most. |
| `:no_credit(:stream)` | Its own window doesn't cover the new cost. Hold the addition over. |
| `:no_credit(:shared)` | The addition would take credit that's set aside for a stream behind it. This only happens to a ready stream, so send what it's in line for, and line up again for the rest. |

### Keeping a stream alive
**A keepalive that costs more than 0 can keep a large job from ever going.** Like any such send, it ends
the stream's turn, so the job goes to the back and loses what was set aside for it. If keepalives come
sooner than the job can become ready, it never does, and is reported as stalled. So count them as 0 on
both sides:

```stet
// It costs 0, so it needs no credit, and the stream keeps its place in line.
fn Link.keep_alive(edit self, stream: Text) {
  @sender.send(stream, 0)
  @receiver.receive(stream, 0)
}
```

Don't wait for one, or add it as a job, where it would be behind the large one. No window limits what
costs 0, so have the receiver handle it without buffering it. If a keepalive has to cost something, add
it as a job on a stream of its own, which then takes turns like any other.

## What's proved
Here a pair is *idle* when nothing is buffered or yet to arrive. One that has lost data isn't idle until
that data's stream closes.

- **Room.** A buffer never exceeds its room, for a stream or for all together. An open window's size is
  the last one that you asked for. Its room never grows beyond that size, but after a shrink it stays
  above it until enough is consumed.
- **An obedient sender.** The receiver accepts every opening, closing and piece of data from a sender
  that uses this package, however credit and requests are lost, repeated or reordered, and whatever is
  resized or reused.
- **Consuming.** The receiver counts as buffered just what has arrived and hasn't been consumed. Any
  part of that can be consumed, even after its stream has closed, and no more.
- **Credit is kept.** An open window's limit never falls, on either side. A resize never lowers the
  room, and consuming lowers it by no more than what was consumed.
- **Other streams are left alone.** A call about one stream doesn't open or close another, or change
  that other's own credit, wait, size, room or buffer. It can use up shared credit that's free.
- **Opening.** A sender can open any identifier that isn't open, up to 2^63 - 1 streams in all.
- **Sending.** A send succeeds exactly when the stream is open, and both its own window and the shared
  credit that's set aside for it or free cover the cost. It takes just that from each window, and a
  refused one changes nothing.
- **The line.** Streams join it, keep their places, go to the back and leave exactly as "Taking turns"
  says. Credit is always set aside from the front. `line` lists every stream in line, in order, and
  `next_in_line` gives the front stream exactly when it's ready.
- **A place is safe.** While a stream keeps its place, no stream gets ahead of it, and neither a credit
  message nor a call about another stream lessens what's set aside for it. A ready stream's send
  of its cost succeeds. One that isn't ready can still be made to wait longer, if a stream ahead of it
  adds to its cost.
- **Additions.** An addition is refused exactly as the table in "Adding to a cost" says, and then changes
  nothing. Otherwise the stream is in line for just that much more, with the same place and clock. No
  addition spends credit, changes a limit, lessens what's set aside for any stream or hides a stall.
- **Requests.** The sender asks for just the limit that "Requests" says, and the receiver remembers just
  the one that "When credit is announced" says. A request changes nothing else.
- **The front stream gets its turn.** If the pair is idle and the stream's cost fits the shared window,
  the first message of a repeat makes it ready, with no request. Idle or not, one request and its answer
  make it ready, if the receiver has room for the cost and the last shared limit that it announced got
  through.
- **Closing.** A closed stream keeps room for just what it has buffered. In the shared window, its data
  that never arrived counts as consumed, and nothing else lowers the room when it closes.
- **Announcing.** `announcements` gives an open window's current limit exactly when and as often as
  "When credit is announced" says, with the shared limit first.
- **Catching up.** One repeat that gets through brings the sender up to date, and its first message
  alone does so for the shared limit. The two sides' shared totals differ only by data that hasn't
  arrived, and closing a stream settles its part. If the pair is idle, that repeat gives the sender the
  whole shared window.
- **Stalls.** Each call of `stalls` lists just the stalled streams, once each and with the right window.
  Only `wait` or `wait_in_line` starts a clock, and it runs as "The calls" says, for the latest wait's cost
  with all that was added to it. So no send can hide a stream that's stuck.
- **Errors.** Each refusal gives the error for its cause. A refused send on an open stream is
  `exhausted` if the shared total would pass the largest Int, and otherwise names the window that's
  short. Shared credit that's set aside for other streams counts as short, here and in stalls.
- **Timing.** `stall_after` and `repeat_every` are, and stay, what you gave.
- **No call panics,** given amounts that aren't negative, and enough memory.

"An obedient sender", "The front stream gets its turn" and "Catching up" are about both sides together.
They assume that you carry messages as "What you have to do" says, and don't alter them. The rest hold
whatever the other side sends.

The proofs are about the package's counts, so it's up to you to pass the true costs and time, and to keep
calling `announcements` and `stalls`. They're checked for Int identifiers, and for Text in the calls that
the demo makes, and they rely on the claims of Stet's own libraries.

## What's only tested
These are tested, but not proved:
- **That every stream in line reaches the front in the end.**
- **The shuffling,** which keeps loss at the same places of each repeat from starving a window.
- **Other identifiers, messages as JSON, and speed,** which is tried with 200,000 streams.
- **That a program which uses the package can be released.** Scripts release and run programs that make
  every call, with Int and with record identifiers, alone and beside other work, and one that says
  `must not panic`. With Text, they release one that adds to a cost, and one that copies the `Link`.
- **The examples on this page.** A script runs the first program by the commands shown. The `Link` is
  code that the tests run, to see that all of its data goes in order after pauses, resizes and lost
  credit, that busy streams keep getting turns, and that one serving returns and leaves nothing for a
  second to send, however close together the repeats are.

The tests also compare both sides with a plain model. AGENTS.md says where each check is, and what to
know before you change the package.
