// Runs a sender and a receiver over an unreliable network, as a user would, beside a plain model
// that follows SPEC.md's words and calls nothing of the package's.
import credit { Closing, Credit, Opening, Receiver, Sender, Shortage }
import random

const repeat_every = 1s
const stall_after = 3s
const names: List<Text> = ["a", "b", "c"]

// A window as a heap of tokens. Each is either held by data or out on credit, and a consumed one is
// thrown away if there are too many.
data ModelWindow { size: Int = 0, held: Int = 0, free: Int = 0 }

fn ModelWindow.resize(edit self, size: Int) {
  @size = size
  while @held + @free < size { @free += 1 }
}

fn ModelWindow.fill(edit self, cost: Int) {
  @free -= cost
  @held += cost
  expect @free >= 0
}

fn ModelWindow.drain(edit self, amount: Int) {
  for _ in 0..amount {
    @held -= 1
    if @held + @free < @size { @free += 1 }
  }
}

// What the sender knows of a window.
data ModelAllowance { heard: List<Int> = [], sent: Int = 0 }

fn ModelAllowance.left(self) -> Int { (@heard.max() else 0) - @sent }

type Message = opening(Opening<Text>) | payload(Int) | closing(Closing<Text>)

data ModelStream {
  // The sender's side. The serial is none while the stream is closed.
  serial: Int? = none,
  allowance: ModelAllowance = ModelAllowance {},
  wait: (Int, MonotonicTime)? = none,

  in_flight: List<Message> = [],

  // The receiver's side.
  is_open: Bool = false,
  window: ModelWindow = ModelWindow {},
  lost: Int = 0,
}

data World {
  sender: Sender<Text>,
  receiver: Receiver<Text>,
  now: MonotonicTime,
  credits: List<Credit<Text>> = [],
  streams: Map<Text, ModelStream>,
  allowance: ModelAllowance = ModelAllowance {},
  shared: ModelWindow,
}

fn World.new(size: Int) -> World {
  World {
    sender: Sender.new(stall_after),
    receiver: Receiver.new(size, repeat_every),
    now: Clock.monotonic(),
    streams: Map.of(names, name => (name, ModelStream {})),
    shared: ModelWindow { size, free: size },
  }
}

fn World.shortage(self, name: Str, cost: Int) -> Shortage? {
  is_stream_short = cost > @streams[name].allowance.left()
  if cost > @allowance.left() {
    return if is_stream_short { :both } else { :shared }
  }

  if is_stream_short { :stream } else { none }
}

fn World.open_or_close(edit self, name: Text) {
  edit stream = @streams[name]
  if stream.serial is none {
    opening = @sender.open(name)
    stream.serial = opening.serial
    stream.in_flight.push(:opening(opening))
  } else {
    stream.in_flight.push(:closing(@sender.close(name)))
    stream.serial = none
    stream.allowance = ModelAllowance {}
    stream.wait = none
  }
}

fn World.send(edit self, name: Text, cost: Int) {
  if @streams[name].serial is none { return }
  shortage = @shortage(name, cost)
  edit stream = @streams[name]
  if shortage is some(window) {
    expect @sender.send(name, cost) fails :no_credit(blamed) and blamed == window
    @sender.wait(name, cost, @now)
    stream.wait = (cost, stream.wait?.1 else @now)
    return
  }

  @sender.send(name, cost)
  stream.allowance.sent += cost
  @allowance.sent += cost
  if cost > 0 { stream.wait = none }
  stream.in_flight.push(:payload(cost))
}

// If the receiver refuses anything here, the test fails.
fn World.deliver(edit self, name: Text, size: Int, loses_data: Bool) {
  edit stream = @streams[name]
  if stream.in_flight.is_empty() { return }
  match stream.in_flight.remove(0) {
    :opening(opening) => {
      @receiver.open(opening, size)
      stream.is_open = true
      stream.window.resize(size)
    }
    :payload(cost) if loses_data => stream.lost += cost
    :payload(cost) => {
      @receiver.receive(name, cost)
      stream.window.fill(cost)
      @shared.fill(cost)
    }
    :closing(closing) => {
      @receiver.close(closing)
      stream.is_open = false
      stream.window = ModelWindow { held: stream.window.held }
      @shared.fill(stream.lost)
      @shared.drain(stream.lost)
      stream.lost = 0
    }
  }
}

fn World.consume(edit self, name: Text, most: Int) {
  amount = min(most, @streams[name].window.held)
  if amount == 0 { return }
  @receiver.consume(name, amount)
  @streams[name].window.drain(amount)
  @shared.drain(amount)
}

fn World.resize(edit self, name: Text, size: Int) {
  if not @streams[name].is_open { return }
  @receiver.resize(name, size)
  @streams[name].window.resize(size)
}

fn World.hear(edit self, message: Credit<Text>) {
  @sender.accept(message)
  match message {
    :shared(limit) => @allowance.heard.push(limit)
    :stream(granted) => if @streams[granted.stream].serial == granted.serial {
      @streams[granted.stream].allowance.heard.push(granted.limit)
    }
  }
}

fn World.step(edit self, edit rng: random.Rng) {
  name = names[rng.below(names.size)]
  match rng.below(24) {
    0 => @open_or_close(name)
    1..=5 => @send(name, rng.below(6))
    6..=10 => @deliver(name, rng.below(12), rng.below(20) == 0)
    11..=13 => @consume(name, rng.below(8))
    14 => @resize(name, rng.below(12))
    15 => {
      size = rng.below(20)
      @receiver.resize_shared(size)
      @shared.resize(size)
    }
    16..=18 => {
      @now += rng.below(1000) * 1ms
      @credits.append(@receiver.announcements(@now))
    }
    // Credit is never removed from the network, so any of it can come again, however old.
    19 => if rng.choice(@credits) is some(message) { @hear(message) }
    else => if rng.choice(@credits.last_items(4)) is some(message) { @hear(message) }
  }
}

fn World.check(self) {
  expect @receiver.shared.buffered == @shared.held
  expect @receiver.shared.room == @shared.held + @shared.free

  stalls = @sender.stalls(@now)
  for name, stream in @streams {
    window = @receiver.window(name)
    expect (window is not none) == (stream.is_open or stream.window.held > 0)
    expect (window?.buffered else 0) == stream.window.held
    expect (window?.room else 0) == stream.window.held + stream.window.free

    available = stream.serial.map(_ => min(stream.allowance.left(), @allowance.left()))
    expect @sender.available(name) == available

    var blamed = List<Shortage>()
    if stream.wait is some((cost, since)) and @now - since >= stall_after {
      if @shortage(name, cost) is some(short) { blamed.push(short) }
    }

    expect stalls.filter(stall => stall.stream == name).map(stall => stall.window) == blamed
  }
}

// Closes and drains every stream, and lets one repeat through.
fn World.settle(edit self) {
  for name in names {
    if @streams[name].serial is not none { @open_or_close(name) }
    while not @streams[name].in_flight.is_empty() { @deliver(name, 5, false) }
    @consume(name, Int.max_value())
  }

  for message in @receiver.announcements(@now + repeat_every) { @hear(message) }
}

test "both sides agree with a plain model, and no shared credit goes missing" (seed: u32) {
  var rng = random.new(seed), world = World(15)
  for _ in 0..500 {
    world.step(edit rng)
    world.check()
  }

  world.settle()
  world.check()
  expect world.allowance.left() == world.shared.free >= world.shared.size
}
