// Serves a line of 200,000 streams. It would take minutes if any call but listing looked at the
// whole line. Build it to see the times.
import credit { Amount, Receiver, Request, Sender, StreamCredit, Turn }
import ./helpers/timing { timed }

const streams = 200_000

// Every stream is in line for 1, with no shared credit.
fn lined_up(now: MonotonicTime, own_limit: Amount = 1) -> Sender<Int> {
  var sender = Sender<Int>.new(stall_after: 5s)
  for stream in 0..streams {
    opening = sender.open(stream)
    sender.accept(:stream(StreamCredit { stream, serial: opening.serial, limit: own_limit }))
    sender.wait_in_line(stream, 1, now)
  }

  sender
}

fn serve_every_second_stream() {
  var sender = lined_up(Clock.monotonic())
  for stream in 1..streams by 2 { _ = sender.close(stream) }
  for limit in 1..=streams / 2 {
    if sender.request() != (Request { limit }) { panic("the request is wrong") }
    sender.accept(:shared(limit))
    stream = 2 * (limit - 1)
    if sender.next_in_line() != (Turn { stream, cost: 1 }) { panic("a stream is out of turn") }
    sender.send(stream, 1)
  }

  if not sender.line().is_empty() { panic("a stream was left in line") }
}

// Half of the line is ready, so each call is about a stream that's far from both of its ends.
fn work_in_the_middle() {
  now = Clock.monotonic()
  var sender = lined_up(now)
  half = streams / 2
  sender.accept(:shared(half))
  if sender.stalls(now + 5s).size != half { panic("the stalls are wrong") }
  if sender.line().sum(place => place.set_aside) != half { panic("the listing is wrong") }

  // Each stream that gives up its place makes the first unready one ready.
  for stream in half - 1..streams - 1 {
    if sender.available(stream + 1) != 0 { panic("an unready stream has credit") }
    if sender.request() != (Request { limit: half + 1 }) { panic("the request is wrong") }
    sender.stop_waiting(stream)
    sender.wait_in_line(stream, 1, now)
    if sender.available(stream + 1) != 1 { panic("credit wasn't passed on") }
  }
}

// The shared window holds 1, and time stands still, so there's no repeat to wait for.
fn serve_through_a_receiver() {
  now = Clock.monotonic()
  var sender = Sender<Int>.new(stall_after: 5s)
  var receiver = Receiver<Int>.new(shared_size: 1, repeat_every: 1s)
  for stream in 0..streams {
    receiver.open(sender.open(stream), size: 1)
    sender.wait_in_line(stream, 1, now)
    for message in receiver.announcements(now) { sender.accept(message) }
  }

  for stream in 0..streams {
    if sender.next_in_line() != (Turn { stream, cost: 1 }) { panic("a stream is out of turn") }
    sender.send(stream, 1)
    receiver.receive(stream, 1)
    receiver.consume(stream, 1)
    if sender.request() is some(request) { receiver.accept(request) }
    for message in receiver.announcements(now) { sender.accept(message) }
  }
}

fn add_to_every_cost() {
  var sender = lined_up(Clock.monotonic(), own_limit: 2)
  for stream in reverse 0..streams { sender.add_to_cost(stream, 1) }
  for stream in 0..streams {
    sender.accept(:shared(2 * (stream + 1)))
    if sender.next_in_line() != (Turn { stream, cost: 2 }) { panic("a stream is out of turn") }
    sender.send(stream, 2)
  }
}

// The whole line is ready, and the front stream adds first the free credit and then far more.
fn add_ahead_of_a_ready_line() {
  var sender = lined_up(Clock.monotonic(), own_limit: 3 * streams)
  for added in 1..=streams {
    sender.accept(:shared(streams + added))
    sender.add_to_cost(0, 1)
    sender.add_to_cost(0, streams) catch :no_credit(:shared) { continue }
    panic("credit was taken from the streams behind")
  }

  if sender.line().any(place => place.set_aside < place.cost) { panic("a stream isn't ready") }
}

fn main() {
  timed("serve every second stream", streams, () => serve_every_second_stream(), limit: 2s)
  timed("work in the middle", streams, () => work_in_the_middle(), limit: 2s)
  timed("serve through a receiver", streams, () => serve_through_a_receiver(), limit: 2s)
  timed("add to every cost", streams, () => add_to_every_cost(), limit: 2s)
  timed("add ahead of a ready line", streams, () => add_ahead_of_a_ready_line(), limit: 2s)
}
