// Runs a sender and a receiver over an unreliable network, as a user would, beside a plain model
// that follows SPEC.md's words and calls nothing of the package's.
import credit {
  Closing, Credit, Opening, Place, Receiver, Request, Sender, Shortage, Stall, StreamCredit, Turn,
}
import random

const repeat_every = 1s
const stall_after = 3s
const names: List<Text> = ["a", "b", "c"]

// A window as a heap of tokens. Each is either held by data or out on credit, and a consumed one is
// thrown away if there are too many.
data ModelWindow {
  size: Int = 0,
  held: Int = 0,
  free: Int = 0,

  // How many were ever put out on credit, and how many of those haven't been announced.
  granted: Int = 0,
  untold: Int = 0,
  is_resized: Bool = false,
}

fn ModelWindow.top_up(edit self) {
  while @held + @free < @size {
    @free += 1
    @granted += 1
    @untold += 1
  }
}

fn ModelWindow.resize(edit self, size: Int) {
  @size = size
  @is_resized = true
  @top_up()
}

fn ModelWindow.fill(edit self, cost: Int) {
  @free -= cost
  @held += cost
  expect @free >= 0
}

fn ModelWindow.drain(edit self, amount: Int) {
  for _ in 0..amount {
    @held -= 1
    @top_up()
  }
}

// The limit to announce, if README.md says that it's time to.
fn ModelWindow.announce(edit self, is_forced: Bool) -> Int? {
  would_double = @untold > 0 and @free >= 2 * (@free - @untold)
  if not (is_forced or @is_resized or would_double) { return none }
  @untold = 0
  @is_resized = false
  @granted
}

// What the sender knows of a window.
data ModelAllowance { heard: List<Int> = [], sent: Int = 0 }

fn ModelAllowance.left(self) -> Int { (@heard.max() else 0) - @sent }

type Message = opening(Opening<Text>) | payload(Int) | closing(Closing<Text>)

data ModelStream {
  // The sender's side. The serial is none while the stream is closed.
  serial: Int? = none,
  allowance: ModelAllowance = ModelAllowance {},
  wait: (Int, MonotonicTime)? = none,
  waits_in_line: Bool = false,

  in_flight: List<Message> = [],

  // The receiver's side. It keeps the opening until the closing arrives.
  opening: Opening<Text>? = none,
  window: ModelWindow = ModelWindow {},
  lost: Int = 0,

  // What's left of each message in the buffer, oldest first.
  buffer: List<Int> = [],
}

data World {
  sender: Sender<Text>,
  receiver: Receiver<Text>,
  now: MonotonicTime,
  last_repeat: MonotonicTime = MonotonicTime.distant_past(),
  credits: List<Credit<Text>> = [],
  streams: Map<Text, ModelStream>,
  allowance: ModelAllowance = ModelAllowance {},
  shared: ModelWindow,
  line: List<Text> = [],

  // Every request that the sender has made, and the receiver's side of them.
  requests: List<Request> = [],
  last_announced: Int = 0,
  remembered: Int? = none,
}

fn World.new(size: Int) -> World {
  World {
    sender: Sender.new(stall_after),
    receiver: Receiver.new(size, repeat_every),
    now: Clock.monotonic(),
    streams: Map.of(names, name => (name, ModelStream {})),
    shared: ModelWindow { size, free: size, granted: size },
  }
}

fn World.belongs_in_line(self, name: Str) -> Bool {
  stream = @streams[name]
  stream.waits_in_line and stream.wait is some((cost, _)) and 0 < cost <= stream.allowance.left()
}

// Called after every step. Those that no longer belong in line leave, and the others join the back.
fn World.mend_line(edit self) {
  @line = @line.filter(name => @belongs_in_line(name))
  for name in names {
    if @belongs_in_line(name) { @line.push_unique(name) }
  }
}

// Hands out the unspent shared credit from the front of the line.
fn World.places(self) -> List<Place<Text>> {
  var places = List<Place<Text>>(), left = @allowance.left()
  for name in @line {
    cost = @streams[name].wait?.0 else panic("it's in line without a wait")
    places.push(Place { stream: name, cost, set_aside: min(cost, left) })
    left -= min(cost, left)
  }

  places
}

// All of the unspent shared credit but what's set aside for other streams.
fn World.shared_left_for(self, name: Str) -> Int {
  @allowance.left() - @places().sum(place => if place.stream == name { 0 } else { place.set_aside })
}

fn World.request(self) -> Request? {
  var limit = @allowance.sent
  for place in @places() {
    limit += place.cost
    if place.set_aside < place.cost { return Request { limit } }
  }

  none
}

fn World.shortage(self, name: Str, cost: Int) -> Shortage? {
  is_stream_short = cost > @streams[name].allowance.left()
  if cost > @shared_left_for(name) {
    return if is_stream_short { :both } else { :shared }
  }

  if is_stream_short { :stream } else { none }
}

fn World.open_or_close(edit self, name: Text) {
  edit stream = @streams[name]
  if stream.serial is none {
    opening = @sender.open(name)
    stream.serial = opening.serial
    stream.in_flight.push(:opening(opening))
  } else {
    stream.in_flight.push(:closing(@sender.close(name)))
    stream.serial = none
    stream.allowance = ModelAllowance {}
    stream.wait = none
  }
}

fn World.wait(edit self, name: Text, cost: Int, in_line: Bool) {
  edit stream = @streams[name]
  if stream.serial is none { return }
  if in_line { @sender.wait_in_line(name, cost, @now) } else { @sender.wait(name, cost, @now) }
  if stream.wait is some((before, _)) and cost > before { @line.retain(other => other != name) }
  stream.wait = (cost, stream.wait?.1 else @now)
  stream.waits_in_line = in_line
}

// Tries the new cost, and takes it back if any stream would have less set aside.
fn World.add_to_cost(edit self, name: Text, amount: Int) {
  if @streams[name].serial is none {
    expect @sender.add_to_cost(name, amount) fails :not_open
    return
  }

  if not @line.has(name) {
    expect @sender.add_to_cost(name, amount) fails :not_in_line
    return
  }

  (cost, since) = @streams[name].wait else panic("it's in line without a wait")
  if cost + amount > @streams[name].allowance.left() {
    expect @sender.add_to_cost(name, amount) fails :no_credit(:stream)
    return
  }

  before = @places()
  @streams[name].wait = (cost + amount, since)
  for at, place in @places() {
    if place.set_aside < before[at].set_aside {
      @streams[name].wait = (cost, since)
      expect @sender.add_to_cost(name, amount) fails :no_credit(:shared)
      return
    }
  }

  @sender.add_to_cost(name, amount)
}

fn World.send(edit self, name: Text, cost: Int, may_line_up: Bool) {
  if @streams[name].serial is none { return }
  if @shortage(name, cost) is some(window) {
    expect @sender.send(name, cost) fails :no_credit(blamed) and blamed == window
    @wait(name, cost, may_line_up)
    return
  }

  @sender.send(name, cost)
  if cost > 0 { @line.retain(other => other != name) }
  edit stream = @streams[name]
  stream.allowance.sent += cost
  @allowance.sent += cost
  if stream.wait is some((wanted, _)) and cost >= max(wanted, 1) { stream.wait = none }
  stream.in_flight.push(:payload(cost))
}

fn World.stop_waiting(edit self, name: Text) {
  if @streams[name].serial is none { return }
  @sender.stop_waiting(name)
  @streams[name].wait = none
}

// If the receiver refuses anything here, the test fails.
fn World.deliver(edit self, name: Text, size: Int, loses_data: Bool) {
  edit stream = @streams[name]
  if stream.in_flight.is_empty() { return }
  match stream.in_flight.remove(0) {
    :opening(opening) => {
      @receiver.open(opening, size)
      stream.opening = opening
      stream.window.resize(size)
    }
    :payload(cost) if loses_data => stream.lost += cost
    :payload(cost) => {
      @receiver.receive(name, cost)
      stream.buffer.push(cost)
      stream.window.fill(cost)
      @shared.fill(cost)
    }
    :closing(closing) => {
      @receiver.close(closing)
      stream.opening = none
      stream.window = ModelWindow { held: stream.window.held }
      @shared.fill(stream.lost)
      @shared.drain(stream.lost)
      stream.lost = 0
    }
  }
}

// Consumes the oldest messages in one call, and the last of them perhaps only in part.
fn World.consume(edit self, name: Text, messages: Int, most: Int) {
  edit stream = @streams[name]
  if stream.buffer.is_empty() { return }

  var amount = 0
  for _ in 0..min(messages, stream.buffer.size) {
    part = min(stream.buffer[0], most - amount)
    amount += part
    stream.buffer[0] -= part
    if stream.buffer[0] == 0 { _ = stream.buffer.remove(0) }
  }

  @receiver.consume(name, amount)
  stream.window.drain(amount)
  @shared.drain(amount)
}

fn World.resize(edit self, name: Text, size: Int) {
  if @streams[name].opening is none { return }
  @receiver.resize(name, size)
  @streams[name].window.resize(size)
}

fn World.announce(edit self) {
  is_repeat = @now - @last_repeat >= repeat_every
  if is_repeat { @last_repeat = @now }

  var expected = List<Credit<Text>>()
  is_reached = @remembered is some(wanted) and @shared.granted >= wanted
  shared_limit = @shared.announce(is_repeat or is_reached)
  if shared_limit is some(limit) {
    @last_announced = limit
    if @remembered is some(wanted) and limit >= wanted { @remembered = none }
    expected.push(:shared(limit))
    if is_repeat { expected.push(:shared(limit)) }
  }

  for name in names {
    edit stream = @streams[name]
    opening = stream.opening else continue
    if stream.window.announce(is_repeat) is some(limit) {
      expected.push(:stream(StreamCredit { stream: name, serial: opening.serial, limit }))
    }
  }

  messages = @receiver.announcements(@now)
  expect messages.size == expected.size
  for message in expected {
    expect messages.count(other => other == message) == expected.count(other => other == message)
  }

  if shared_limit is some(limit) { expect messages[0] == :shared(limit) }
  @credits.append(messages)
}

fn World.hear(edit self, message: Credit<Text>) {
  @sender.accept(message)
  match message {
    :shared(limit) => @allowance.heard.push(limit)
    :stream(granted) => if @streams[granted.stream].serial == granted.serial {
      @streams[granted.stream].allowance.heard.push(granted.limit)
    }
  }
}

fn World.hear_request(edit self, request: Request) {
  @receiver.accept(request)
  if request.limit <= @last_announced { return }
  if @remembered is some(lowest) and lowest < request.limit { return }
  @remembered = request.limit
}

fn World.step_in_line(edit self, edit rng: random.Rng) {
  name = names[rng.below(names.size)]
  match rng.below(13) {
    0..=3 => @wait(name, rng.below(9), in_line: true)
    4 => @wait(name, rng.below(9), in_line: false)
    5 => if @sender.next_in_line() is some(turn) { @send(turn.stream, turn.cost, true) }
    6..=7 => if @sender.request() is some(request) {
      @requests.push(request)
      if rng.below(4) > 0 { @hear_request(request) }
    }
    // Any request can come again, and a broken sender might ask for anything.
    8 => if rng.choice(@requests) is some(request) { @hear_request(request) }
    9 => @hear_request(Request { limit: @last_announced + rng.below(6) })
    10 => @add_to_cost(name, rng.below(5))
    else => @add_to_cost(rng.choice(@line) else name, rng.below(5))
  }
}

fn World.step(edit self, edit rng: random.Rng, uses_line: Bool) {
  if uses_line and rng.below(3) == 0 { return @step_in_line(edit rng) }

  name = names[rng.below(names.size)]
  match rng.below(25) {
    0 => @open_or_close(name)
    1..=5 => @send(name, rng.below(6), uses_line and rng.below(4) > 0)
    6..=10 => @deliver(name, rng.below(12), rng.below(20) == 0)
    11..=13 => @consume(name, 1 + rng.below(4), rng.below(8))
    14 => @resize(name, rng.below(12))
    15 => {
      size = rng.below(20)
      @receiver.resize_shared(size)
      @shared.resize(size)
    }
    16..=18 => {
      @now += rng.below(1000) * 1ms
      @announce()
    }
    // Credit is never removed from the network, so any of it can come again, however old.
    19 => if rng.choice(@credits) is some(message) { @hear(message) }
    20 => @stop_waiting(name)
    else => if rng.choice(@credits.last_items(4)) is some(message) { @hear(message) }
  }
}

fn World.check(self) {
  expect @receiver.shared.size == @shared.size
  expect @receiver.shared.buffered == @shared.held
  expect @receiver.shared.room == @shared.held + @shared.free

  places = @places()
  expect @sender.line() == places and @sender.request() == @request()
  if places.first() is some(front) and front.set_aside == front.cost {
    expect @sender.next_in_line() == Turn { stream: front.stream, cost: front.cost }
  } else {
    expect @sender.next_in_line() is none
  }

  stalls = @sender.stalls(@now)
  for name, stream in @streams {
    window = @receiver.window(name)
    expect (window is not none) == (stream.opening is not none or stream.window.held > 0)
    expect @receiver.is_open(name) == (stream.opening is not none)
    expect (window?.size else 0) == stream.window.size
    expect (window?.buffered else 0) == stream.window.held
    expect (window?.room else 0) == stream.window.held + stream.window.free

    available = stream.serial.map(_ => min(stream.allowance.left(), @shared_left_for(name)))
    expect @sender.available(name) == available

    var expected = List<Stall<Text>>()
    if stream.wait is some((cost, since)) and @now - since >= stall_after {
      if @shortage(name, cost) is some(short) {
        expected.push(Stall { stream: name, window: short, cost, waited: @now - since })
      }
    }

    expect stalls.filter(stall => stall.stream == name) == expected
  }
}

// Closes and drains every stream, and lets one repeat through.
fn World.settle(edit self) {
  for name in names {
    if @streams[name].serial is not none { @open_or_close(name) }
    while not @streams[name].in_flight.is_empty() { @deliver(name, 5, false) }
    while not @streams[name].buffer.is_empty() { @consume(name, 1, Int.max_value()) }
  }

  for message in @receiver.announcements(@now + repeat_every) { @hear(message) }
}

fn run(seed: u32, uses_line: Bool) {
  var rng = random.new(seed), world = World(15)
  for _ in 0..500 {
    world.step(edit rng, uses_line)
    world.mend_line()
    world.check()
  }

  world.settle()
  world.mend_line()
  world.check()
  expect world.allowance.left() == world.shared.free >= world.shared.size
}

test "both sides agree with a plain model, and no shared credit goes missing" (seed: u32) {
  run(seed, uses_line: false)
}

test "both sides agree with a plain model when streams wait in line and ask for credit" (
  seed: u32,
) {
  run(seed, uses_line: true)
}

// A random run seldom has the whole line ready, so this tries every small one.
test "an addition agrees with a plain model anywhere in a line, whatever credit there is" {
  var world = World(each(0..=10))
  for name in names {
    world.open_or_close(name)
    world.deliver(name, 5, false)
  }

  world.announce()
  for message in copy world.credits { world.hear(message) }
  for name in names { world.wait(name, 2, in_line: true) }
  world.mend_line()
  expect world.line == names

  world.now += stall_after
  world.add_to_cost(each("a", "b", "c"), each(0..=4))
  world.check()
}
