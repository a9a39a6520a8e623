// Runs a sender and a receiver over an unreliable network, as a user would, beside a plain model
// that follows SPEC.md's words and calls nothing of the package's.
import credit { Closing, Credit, Opening, Receiver, Sender, Shortage, Stall, StreamCredit }
import random

const repeat_every = 1s
const stall_after = 3s
const names: List<Text> = ["a", "b", "c"]

// A window as a heap of tokens. Each is either held by data or out on credit, and a consumed one is
// thrown away if there are too many.
data ModelWindow {
  size: Int = 0,
  held: Int = 0,
  free: Int = 0,

  // How many were ever put out on credit, and how many of those haven't been announced.
  granted: Int = 0,
  untold: Int = 0,
  is_resized: Bool = false,
}

fn ModelWindow.top_up(edit self) {
  while @held + @free < @size {
    @free += 1
    @granted += 1
    @untold += 1
  }
}

fn ModelWindow.resize(edit self, size: Int) {
  @size = size
  @is_resized = true
  @top_up()
}

fn ModelWindow.fill(edit self, cost: Int) {
  @free -= cost
  @held += cost
  expect @free >= 0
}

fn ModelWindow.drain(edit self, amount: Int) {
  for _ in 0..amount {
    @held -= 1
    @top_up()
  }
}

// The limit to announce, if README.md says that it's time to.
fn ModelWindow.announce(edit self, is_repeat: Bool) -> Int? {
  would_double = @untold > 0 and @free >= 2 * (@free - @untold)
  if not (is_repeat or @is_resized or would_double) { return none }
  @untold = 0
  @is_resized = false
  @granted
}

// What the sender knows of a window.
data ModelAllowance { heard: List<Int> = [], sent: Int = 0 }

fn ModelAllowance.left(self) -> Int { (@heard.max() else 0) - @sent }

type Message = opening(Opening<Text>) | payload(Int) | closing(Closing<Text>)

data ModelStream {
  // The sender's side. The serial is none while the stream is closed.
  serial: Int? = none,
  allowance: ModelAllowance = ModelAllowance {},
  wait: (Int, MonotonicTime)? = none,

  in_flight: List<Message> = [],

  // The receiver's side. It keeps the opening until the closing arrives.
  opening: Opening<Text>? = none,
  window: ModelWindow = ModelWindow {},
  lost: Int = 0,

  // What's left of each message in the buffer, oldest first.
  buffer: List<Int> = [],
}

data World {
  sender: Sender<Text>,
  receiver: Receiver<Text>,
  now: MonotonicTime,
  last_repeat: MonotonicTime = MonotonicTime.distant_past(),
  credits: List<Credit<Text>> = [],
  streams: Map<Text, ModelStream>,
  allowance: ModelAllowance = ModelAllowance {},
  shared: ModelWindow,
}

fn World.new(size: Int) -> World {
  World {
    sender: Sender.new(stall_after),
    receiver: Receiver.new(size, repeat_every),
    now: Clock.monotonic(),
    streams: Map.of(names, name => (name, ModelStream {})),
    shared: ModelWindow { size, free: size, granted: size },
  }
}

fn World.shortage(self, name: Str, cost: Int) -> Shortage? {
  is_stream_short = cost > @streams[name].allowance.left()
  if cost > @allowance.left() {
    return if is_stream_short { :both } else { :shared }
  }

  if is_stream_short { :stream } else { none }
}

fn World.open_or_close(edit self, name: Text) {
  edit stream = @streams[name]
  if stream.serial is none {
    opening = @sender.open(name)
    stream.serial = opening.serial
    stream.in_flight.push(:opening(opening))
  } else {
    stream.in_flight.push(:closing(@sender.close(name)))
    stream.serial = none
    stream.allowance = ModelAllowance {}
    stream.wait = none
  }
}

fn World.send(edit self, name: Text, cost: Int) {
  if @streams[name].serial is none { return }
  shortage = @shortage(name, cost)
  edit stream = @streams[name]
  if shortage is some(window) {
    expect @sender.send(name, cost) fails :no_credit(blamed) and blamed == window
    @sender.wait(name, cost, @now)
    stream.wait = (cost, stream.wait?.1 else @now)
    return
  }

  @sender.send(name, cost)
  stream.allowance.sent += cost
  @allowance.sent += cost
  if stream.wait is some((wanted, _)) and cost >= max(wanted, 1) { stream.wait = none }
  stream.in_flight.push(:payload(cost))
}

fn World.stop_waiting(edit self, name: Text) {
  if @streams[name].serial is none { return }
  @sender.stop_waiting(name)
  @streams[name].wait = none
}

// If the receiver refuses anything here, the test fails.
fn World.deliver(edit self, name: Text, size: Int, loses_data: Bool) {
  edit stream = @streams[name]
  if stream.in_flight.is_empty() { return }
  match stream.in_flight.remove(0) {
    :opening(opening) => {
      @receiver.open(opening, size)
      stream.opening = opening
      stream.window.resize(size)
    }
    :payload(cost) if loses_data => stream.lost += cost
    :payload(cost) => {
      @receiver.receive(name, cost)
      stream.buffer.push(cost)
      stream.window.fill(cost)
      @shared.fill(cost)
    }
    :closing(closing) => {
      @receiver.close(closing)
      stream.opening = none
      stream.window = ModelWindow { held: stream.window.held }
      @shared.fill(stream.lost)
      @shared.drain(stream.lost)
      stream.lost = 0
    }
  }
}

// Consumes the oldest messages in one call, and the last of them perhaps only in part.
fn World.consume(edit self, name: Text, messages: Int, most: Int) {
  edit stream = @streams[name]
  if stream.buffer.is_empty() { return }

  var amount = 0
  for _ in 0..min(messages, stream.buffer.size) {
    part = min(stream.buffer[0], most - amount)
    amount += part
    stream.buffer[0] -= part
    if stream.buffer[0] == 0 { _ = stream.buffer.remove(0) }
  }

  @receiver.consume(name, amount)
  stream.window.drain(amount)
  @shared.drain(amount)
}

fn World.resize(edit self, name: Text, size: Int) {
  if @streams[name].opening is none { return }
  @receiver.resize(name, size)
  @streams[name].window.resize(size)
}

fn World.announce(edit self) {
  is_repeat = @now - @last_repeat >= repeat_every
  if is_repeat { @last_repeat = @now }

  var expected = List<Credit<Text>>()
  shared_limit = @shared.announce(is_repeat)
  if shared_limit is some(limit) {
    expected.push(:shared(limit))
    if is_repeat { expected.push(:shared(limit)) }
  }

  for name in names {
    edit stream = @streams[name]
    opening = stream.opening else continue
    if stream.window.announce(is_repeat) is some(limit) {
      expected.push(:stream(StreamCredit { stream: name, serial: opening.serial, limit }))
    }
  }

  messages = @receiver.announcements(@now)
  expect messages.size == expected.size
  for message in expected {
    expect messages.count(other => other == message) == expected.count(other => other == message)
  }

  if shared_limit is some(limit) { expect messages[0] == :shared(limit) }
  @credits.append(messages)
}

fn World.hear(edit self, message: Credit<Text>) {
  @sender.accept(message)
  match message {
    :shared(limit) => @allowance.heard.push(limit)
    :stream(granted) => if @streams[granted.stream].serial == granted.serial {
      @streams[granted.stream].allowance.heard.push(granted.limit)
    }
  }
}

fn World.step(edit self, edit rng: random.Rng) {
  name = names[rng.below(names.size)]
  match rng.below(25) {
    0 => @open_or_close(name)
    1..=5 => @send(name, rng.below(6))
    6..=10 => @deliver(name, rng.below(12), rng.below(20) == 0)
    11..=13 => @consume(name, 1 + rng.below(4), rng.below(8))
    14 => @resize(name, rng.below(12))
    15 => {
      size = rng.below(20)
      @receiver.resize_shared(size)
      @shared.resize(size)
    }
    16..=18 => {
      @now += rng.below(1000) * 1ms
      @announce()
    }
    // Credit is never removed from the network, so any of it can come again, however old.
    19 => if rng.choice(@credits) is some(message) { @hear(message) }
    20 => @stop_waiting(name)
    else => if rng.choice(@credits.last_items(4)) is some(message) { @hear(message) }
  }
}

fn World.check(self) {
  expect @receiver.shared.size == @shared.size
  expect @receiver.shared.buffered == @shared.held
  expect @receiver.shared.room == @shared.held + @shared.free

  stalls = @sender.stalls(@now)
  for name, stream in @streams {
    window = @receiver.window(name)
    expect (window is not none) == (stream.opening is not none or stream.window.held > 0)
    expect @receiver.is_open(name) == (stream.opening is not none)
    expect (window?.size else 0) == stream.window.size
    expect (window?.buffered else 0) == stream.window.held
    expect (window?.room else 0) == stream.window.held + stream.window.free

    available = stream.serial.map(_ => min(stream.allowance.left(), @allowance.left()))
    expect @sender.available(name) == available

    var expected = List<Stall<Text>>()
    if stream.wait is some((cost, since)) and @now - since >= stall_after {
      if @shortage(name, cost) is some(short) {
        expected.push(Stall { stream: name, window: short, cost, waited: @now - since })
      }
    }

    expect stalls.filter(stall => stall.stream == name) == expected
  }
}

// Closes and drains every stream, and lets one repeat through.
fn World.settle(edit self) {
  for name in names {
    if @streams[name].serial is not none { @open_or_close(name) }
    while not @streams[name].in_flight.is_empty() { @deliver(name, 5, false) }
    while not @streams[name].buffer.is_empty() { @consume(name, 1, Int.max_value()) }
  }

  for message in @receiver.announcements(@now + repeat_every) { @hear(message) }
}

test "both sides agree with a plain model, and no shared credit goes missing" (seed: u32) {
  var rng = random.new(seed), world = World(15)
  for _ in 0..500 {
    world.step(edit rng)
    world.check()
  }

  world.settle()
  world.check()
  expect world.allowance.left() == world.shared.free >= world.shared.size
}
