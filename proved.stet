// This file is only here for its proofs, and the package's users can't import it.
//
// A Network joins the real Sender and Receiver, and treats their messages as badly as is allowed.
// Its methods are all the things that can happen, in any order. Each preserves the Network's
// claims, and those that deliver to the receiver claim that it never turns away what the sender
// sent. Whatever it accepts can be consumed.

// A step that panicked would satisfy its claims for nothing.
must not panic

// If this imports the private modules instead, `stet prove` lists their loop invariants as not
// proved.
import ./credit { Amount, Closing, Credit, Opening, Receiver, Request, Sender }

// A stream that was closed before its opening had arrived.
data Unopened { opening: Opening<Int>, closing: Closing<Int> }

// What's on its way to the receiver for one identifier, in the order that it was sent.
data Path {
  cost: Amount = 0,
  closing: Closing<Int>? = none,
  unopened: List<Unopened> = [],
  opening: Opening<Int>? = none,
}

pub type Network {
  sender: Sender<Int>,
  receiver: Receiver<Int>,
  paths: Map<Int, Path>,

  // All that was ever announced. Any of it may arrive at any time, as often as it likes, or never.
  credits: List<Credit<Int>>,

  // What's really in the user's buffer, for each identifier that any data has arrived for.
  buffers: Map<Int, Amount>,
}
  // No shared credit goes missing, and the sender never has more than was granted.
  claim @sender.shared.sent == @receiver.shared.received + @paths.values().sum(path => path.cost)
  claim @sender.shared.limit <= @receiver.shared.limit()
  claim every id: Int { @agrees_on(id) }
  claim every credit in @credits { @is_harmless(credit) }

  // The receiver's count, which never exceeds its room, is of just what the buffer holds.
  claim every id: Int {
    (@receiver.window(id)?.buffered else 0) == (@buffers.get(id) else 0)
  }

// Whether the two sides' accounts of a stream differ by just what's on its way.
spec fn Network.agrees_on(self, id: Int) -> Bool {
  path = @paths.get(id) else return not @sender.streams.has(id) and not @receiver.is_open(id)

  // The serial of the stream that the sender has open, if the receiver hasn't heard of it yet.
  newest = path.opening?.serial else @sender.next_serial

  sender_agrees = match @sender.streams.get(id) {
    some(sending) => sending.serial < @sender.next_serial and match path.opening {
      some(opening) =>
        opening.stream == id and opening.serial == sending.serial and sending.allowance.limit == 0
      none => path.closing is none
        and path.unopened.is_empty()
        and @receiver.streams.get(id) is some(receiving)
        and receiving.is_open
        and sending.serial == receiving.serial
        and sending.allowance.sent == receiving.window.received + path.cost
        and sending.allowance.limit <= receiving.window.limit()
    }
    none => path.opening is none
  }

  receiver_agrees = match path.closing {
    some(closing) => @receiver.streams.get(id) is some(receiving)
      and receiving.is_open
      and closing.stream == id
      and closing.serial == receiving.serial
      and closing.serial < newest
      and closing.total == receiving.window.received + path.cost
      and closing.total <= receiving.window.limit()
    none => (@sender.streams.has(id) and path.opening is none)
      or (not @receiver.is_open(id) and path.cost == 0)
  }

  sender_agrees and receiver_agrees and every stream in path.unopened {
    stream.opening.stream == id
      and stream.opening.serial < newest
      and stream.closing == Closing { stream: id, serial: stream.opening.serial, total: 0 }
  }
}

// Whether the sender would either ignore this credit or stay within what's granted.
spec fn Network.is_harmless(self, credit: Credit<Int>) -> Bool {
  match credit {
    :shared(limit) => limit <= @receiver.shared.limit()
    :stream(granted) => granted.serial < @sender.next_serial
      and if @sender.streams.get(granted.stream) is some(sending)
          and sending.serial == granted.serial {
            @paths.get(granted.stream) is some(path)
              and path.opening is none
              and @receiver.window(granted.stream) is some(window)
              and granted.limit <= window.limit()
          }
  }
}

spec fn Network.has_heard(self, credit: Credit<Int>) -> Bool {
  match credit {
    :shared(limit) => @sender.shared.limit >= limit
    :stream(granted) => if @sender.streams.get(granted.stream) is some(sending) {
      sending.serial != granted.serial or sending.allowance.limit >= granted.limit
    }
  }
}

pub fn Network.new(shared_size: Amount, repeat_every: Duration, stall_after: Duration) -> Network {
  Network {
    sender: Sender.new(stall_after),
    receiver: Receiver.new(shared_size, repeat_every),
    paths: Map(),
    credits: [],
    buffers: Map(),
  }
}

pub fn Network.open(edit self, stream: Int) {
  opening = @sender.open(stream) catch _ { return }
  @paths.get_or_insert(stream, Path {}).opening = opening
}

pub fn Network.send(edit self, stream: Int, cost: Amount) {
  @sender.send(stream, cost) catch _ { return }
  @paths[stream].cost += cost
}

pub fn Network.close(edit self, stream: Int) {
  closing = @sender.close(stream) catch _ { return }
  edit path = @paths[stream]
  match path.opening.take() {
    some(opening) => path.unopened.push(Unopened { opening, closing })
    none => path.closing = closing
  }
}

pub fn Network.wait(edit self, stream: Int, cost: Amount, now: MonotonicTime) {
  @sender.wait(stream, cost, now) catch _ {}
}

pub fn Network.wait_in_line(edit self, stream: Int, cost: Amount, now: MonotonicTime) {
  @sender.wait_in_line(stream, cost, now) catch _ {}
}

pub fn Network.add_to_cost(edit self, stream: Int, amount: Amount) {
  @sender.add_to_cost(stream, amount) catch _ {}
}

// The stream that's next in line sends what it's in line for.
pub fn Network.serve_next(edit self) {
  claim succeeds

  turn = @sender.next_in_line() else return
  @sender.send(turn.stream, turn.cost)
  @paths[turn.stream].cost += turn.cost
}

pub fn Network.stop_waiting(edit self, stream: Int) {
  @sender.stop_waiting(stream) catch _ {}
}

// Any part of what has arrived leaves the buffer, whether or not its stream is still open.
pub fn Network.consume(edit self, stream: Int, amount: Amount) {
  claim succeeds

  edit buffer = @buffers.get(stream) else return
  if amount > buffer { return }
  @receiver.consume(stream, amount)
  buffer -= amount
}

pub fn Network.resize(edit self, stream: Int, size: Amount) {
  @receiver.resize(stream, size) catch _ {}
}

pub fn Network.resize_shared(edit self, size: Amount) { @receiver.resize_shared(size) }

pub fn Network.announce(edit self, now: MonotonicTime) {
  @credits.append(@receiver.announcements(now))
}

// Any request may arrive at any time, even one that the sender never made.
pub fn Network.deliver_request(edit self, request: Request) { @receiver.accept(request) }

// Once there's room for the front stream, a request that gets through, and its answer, give that
// stream its turn without waiting for a repeat. That takes the sender to have heard the last
// answer.
pub fn Network.ask_for_credit(edit self, now: MonotonicTime) {
  claim every id: Int {
    if (old @sender).waiting_line.is_at_front(id)
        and (old @sender).waiting_line.cost_of(id) is some(cost)
        and old @sender.shared.sent + cost <= (old @receiver).shared.limit()
        and old @sender.shared.limit >= old @receiver.shared.announced {
      @sender.next_in_line() is some(turn) and turn.stream == id
    }
  }

  spec needed = @sender.request()?.limit
  prove every id: Int {
    if @sender.waiting_line.is_at_front(id) and @sender.waiting_line.cost_of(id) is some(cost) {
      @sender.waiting_line.cost_ahead_of(id) == 0
        and if @sender.shared.limit < @sender.shared.sent + cost <= Int.max_value() {
          needed == @sender.shared.sent + cost
        }
    }
  }

  if @sender.request() is some(request) { @receiver.accept(request) }
  if @receiver.announcements(now).first() is some(credit) { @sender.accept(credit) }
  prove if needed is some(limit)
      and old @receiver.shared.announced < limit <= (old @receiver).shared.limit() {
    @sender.shared.limit >= limit
  }

  prove every id: Int {
    if (old @sender).waiting_line.is_at_front(id) {
      @sender.waiting_line.is_at_front(id)
        and @sender.waiting_line.cost_of(id) == (old @sender).waiting_line.cost_of(id)
    }
  }
}

pub fn Network.deliver_credit(edit self, at: Int) {
  if @credits.get(at) is some(credit) { @sender.accept(credit) }
}

// One repeat that gets through makes up for all the credit that was lost before it.
pub fn Network.catch_up(edit self, stream: Int) {
  claim if @paths.get(stream) is some(path) and path == Path {} and @sender.streams.has(stream) {
    @sender.streams[stream].allowance.credit() == @receiver.streams[stream].window.credit()
  }

  // That holds with data still on its way too, once the stream's opening has arrived.
  claim if @paths.get(stream) is some(path)
      and path.opening is none
      and @sender.streams.has(stream) {
    @sender.streams[stream].allowance.limit == @receiver.streams[stream].window.limit()
  }

  claim @sender.shared.limit == @receiver.shared.limit()

  // Whatever has happened, an idle pair has its whole shared window, until its total runs out.
  claim if @receiver.shared.buffered == 0 and @paths.values().sum(path => path.cost) == 0 {
    @sender.shared.limit >= min(@sender.shared.sent + @receiver.shared.size, Int.max_value())
  }

  credits = @receiver.announcements(@receiver.next_repeat)
  for at, credit in credits {
    invariant every id: Int { @agrees_on(id) }

    // No message of the repeat takes the sender past what's granted.
    invariant every each in credits { @is_harmless(each) }

    // So its shared limit stays within the receiver's.
    invariant @sender.shared.limit <= @receiver.shared.limit()
    invariant every heard in credits[..at] { @has_heard(heard) }

    @sender.accept(credit)
  }
}

// Every stream depends on the shared limit, so it gets through even if a repeat is cut off after
// one message, however many streams there are.
pub fn Network.deliver_first_credit(edit self, now: MonotonicTime) {
  claim if now >= old @receiver.next_repeat { @sender.shared.limit == @receiver.shared.limit() }

  // With no request at all, a repeat to an idle pair gives the front stream its turn if it fits.
  claim every id: Int {
    if now >= old @receiver.next_repeat
        and @receiver.shared.buffered == 0
        and @paths.values().sum(path => path.cost) == 0
        and (old @sender).waiting_line.is_at_front(id)
        and (old @sender).waiting_line.cost_of(id) is some(cost)
        and cost <= @receiver.shared.size
        and @sender.shared.sent + cost <= Int.max_value() {
      @sender.next_in_line() is some(turn) and turn.stream == id
    }
  }

  if @receiver.announcements(now).first() is some(credit) { @sender.accept(credit) }
}

// Any part of the data that's on its way arrives.
pub fn Network.deliver_data(edit self, stream: Int, cost: Amount) {
  claim succeeds

  edit path = @paths.get(stream) else return
  if not (0 < cost <= path.cost) { return }
  @receiver.receive(stream, cost)
  path.cost -= cost
  @buffers.get_or_insert(stream, 0) += cost
}

// Data that costs 0 needs no credit, so it may arrive at any time between an opening and its
// closing.
pub fn Network.deliver_empty_data(edit self, stream: Int) {
  claim succeeds

  path = @paths.get(stream) else return
  if path.closing is not none or (path.opening is none and @sender.streams.has(stream)) {
    @receiver.receive(stream, 0)
    _ = @buffers.get_or_insert(stream, 0)
  }
}

// The next opening or closing arrives. Any data that was ahead of a closing has been lost.
pub fn Network.deliver_control(edit self, stream: Int, size: Amount) {
  claim succeeds

  edit path = @paths.get(stream) else return
  if path.closing.take() is some(closing) {
    @receiver.close(closing)
    path.cost = 0
  } else if not path.unopened.is_empty() {
    next = path.unopened.remove(0)
    @receiver.open(next.opening, size)
    path.closing = next.closing
  } else if path.opening.take() is some(opening) {
    @receiver.open(opening, size)
  }
}
