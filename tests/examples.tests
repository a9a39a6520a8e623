// What happens to a user who copies README.md's Link, whose code is in link.tests.
// test/readme_program.sh runs its first program.
import credit { Amount, Place, Request, Stall }
import random
import ./link { Link, link_with }

// 30 have been sent and consumed, which is too little to be announced unasked.
fn link_after_one_job(
  shared_size: Amount,
  size: Amount,
  start: MonotonicTime,
  repeat_every: Duration = 1s,
) -> Link {
  var link = link_with(shared_size, ["a", "b", "c"], size, repeat_every)
  link.add_job("a", 30, start)
  link.serve(start)
  link.consume(30)
  link.serve(start)
  link
}

// A slow model of serving, which carries messages and takes turns far more often than it needs to.
fn Link.serve_many_times(edit self, now: MonotonicTime) {
  for _ in 0..20 {
    for message in @receiver.announcements(now) { @sender.accept(message) }
    while @sender.next_in_line() is some(turn) {
      @send_first_job(turn.stream)
      @line_up(turn.stream, now)
    }

    if @sender.request() is some(request) { @receiver.accept(request) }
  }
}

const queues: List<Text> = ["a", "b", "c"]
const logs: List<Text> = ["log", "trace"]
const all_streams: List<Text> = queues + logs

// A user who copies the examples, and what they've added to and consumed from each stream.
data User {
  link: Link,
  now: MonotonicTime,
  most_per_turn: Amount,
  loses_credit: Bool = true,
  added: Map<Text, List<Amount>> = Map(),
  consumed: Map<Text, List<Amount>> = Map(),
}

// Repeats are so close that every call is one, or so far apart that only the first is, or between.
fn any_user(edit rng: random.Rng, loses_credit: Bool) -> User {
  repeat_every = [-1s, 0s, 1us, 100ms, 1s, 1h][rng.below(6)]
  link = link_with(rng.below(60), all_streams, rng.below(60), repeat_every)
  User { link, now: Clock.monotonic(), most_per_turn: 1 + rng.below(20), loses_credit }
}

// A job has to stay whole, but a log may be split anywhere, so each of its bytes is a piece.
fn pieces(stream: Text, cost: Amount) -> List<Amount> {
  if logs.has(stream) { List<Amount>.filled(cost, 1) } else { [cost] }
}

// Sizes are often the least that README.md allows.
fn allowed_size(most_per_turn: Amount, edit rng: random.Rng) -> Amount {
  most_per_turn + if rng.below(2) == 0 { 0 } else { rng.below(60) }
}

fn User.consume_oldest(edit self) {
  (stream, cost) = @link.buffer.pop_front() else return
  @link.receiver.consume(stream, cost)
  @consumed.get_or_insert(stream, []).extend(pieces(stream, cost))
  expect cost <= @most_per_turn
}

fn User.step(edit self, edit rng: random.Rng, is_paused: Bool) {
  stream = all_streams[rng.below(all_streams.size)]
  match rng.below(12) {
    0..=2 if logs.has(stream) => {
      // A burst may be larger than any window.
      amount = rng.below(if rng.below(8) == 0 { 100 } else { 6 })
      @link.add_bytes(stream, amount, @most_per_turn, @now)
      @added.get_or_insert(stream, []).extend(pieces(stream, amount))
    }
    0..=2 => {
      cost = rng.below(@most_per_turn + 1)
      @link.add_job(stream, cost, @now)
      @added.get_or_insert(stream, []).push(cost)
    }
    3..=5 => if not is_paused { @consume_oldest() }
    6 => @link.receiver.resize(stream, rng.below(60))
    7 => @link.receiver.resize_shared(rng.below(60))
    8 if @loses_credit => _ = @link.receiver.announcements(@now)
    else => @link.serve(@now)
  }

  @now += rng.below(100) * 1ms
  expect @link.jobs.all((_, queue) => queue.first() != 0)
}

// A busy link that's often resized keeps little credit unannounced, so a few passes would do for
// it. Small batches, with the buffer mostly emptied in between, take more.
fn User.add_batch(edit self, edit rng: random.Rng) {
  @link.serve(@now)
  for _ in 0..rng.below(10) { @consume_oldest() }
  @link.serve(@now)
  for _ in 0..rng.below(6) {
    @link.add_job(queues[rng.below(queues.size)], rng.below(@most_per_turn + 1), @now)
  }
}

// The windows get sizes that README.md allows, and from then on everything is consumed.
fn User.catch_up(edit self, edit rng: random.Rng) {
  @link.receiver.resize_shared(allowed_size(@most_per_turn, edit rng))
  for stream in @link.jobs.keys() {
    @link.receiver.resize(stream, allowed_size(@most_per_turn, edit rng))
  }

  loop {
    while not @link.buffer.is_empty() { @consume_oldest() }
    @now += 1s
    @link.serve(@now)
    if @link.buffer.is_empty() { return }
  }
}

test "the loop in README.md that serves the line" {
  now = Clock.monotonic()
  var link = link_with(50, ["big", "small"], size: 100)
  link.serve(now)
  for _ in 0..2 {
    link.add_job("big", 30, now)
    link.add_job("small", 5, now)
  }

  // Each has one turn. The 15 that's left would do for a small job, but it's the big one's.
  link.serve(now)
  expect link.unsent("big") == [30] and link.unsent("small") == [5]
  expect link.sender.available("small") == 0 and link.sender.request() == Request { limit: 65 }

  link.consume(15)
  for message in link.receiver.announcements(now) { link.sender.accept(message) }
  expect link.sender.next_in_line()?.stream == "big"
}

test "a job that needs an answer to its request goes in one serving" {
  start = Clock.monotonic()
  now = start + 100ms
  var link = link_after_one_job(shared_size: 100, size: 1000, start: start)
  link.add_job("a", 80, now)
  link.serve(now)
  expect link.receiver.shared.buffered == 80 and link.sender.line().is_empty()
}

test "one serving sends all that there's room for, in order, even if every call is a repeat" {
  start = Clock.monotonic()
  now = start + 100ms
  var link = link_after_one_job(100, size: 1000, start: start, repeat_every: each(1s, 0s))
  for (stream, cost) in [("a", 75), ("b", 20), ("c", 10)] { link.add_job(stream, cost, now) }
  expect link.sent_by_serving(now) == [("a", 75), ("b", 20)]
  expect link.receiver.shared.buffered == 95
  expect link.sender.line() == [Place { stream: "c", cost: 10, set_aside: 5 }]
  expect link.sent_by_serving(now) == []

  link.receiver.consume("a", 5)
  expect link.sent_by_serving(now) == [("c", 10)]
  expect link.receiver.shared.buffered == 100
}

test "a job goes in the same serving as the send that makes its credit due" {
  start = Clock.monotonic()
  now = start + 100ms
  var link = link_after_one_job(shared_size: 1000, size: 100, start: start)
  link.add_jobs("a", [70, 20], now)
  expect link.sent_by_serving(now) == [("a", 70), ("a", 20)]
  expect link.receiver.shared.buffered == 90
}

test "a job that gets into line only after a send has its request answered in the same serving" {
  start = Clock.monotonic()
  now = start + 100ms
  var link = link_after_one_job(shared_size: 125, size: 100, start: start)

  // The 60 leaves 10 of a's credit, so more is due, and 35 of the shared credit, so none is.
  link.add_jobs("a", [60, 40], now)
  expect link.sent_by_serving(now) == [("a", 60), ("a", 40)]
}

test "none of 1,000 jobs waits for a repeat while the buffer is empty" {
  var rng = random.new(1), now = Clock.monotonic()
  var link = link_with(100, ["a"], size: 1000)
  for _ in 0..1000 {
    cost = 1 + rng.below(100)
    link.add_job("a", cost, now)
    expect link.sent_by_serving(now) == [("a", cost)]
    link.consume(cost)
    link.serve(now)
    now += 100ms
  }
}

test "jobs that cost 0 go in order, wherever they are in a queue" {
  now = Clock.monotonic()
  var link = link_with(100, ["a", "b", "c"], size: 100)
  link.add_jobs("a", [5, 0, 5], now)
  link.add_jobs("b", [0, 0, 7, 0], now)
  link.add_jobs("c", [0], now)
  link.serve(now)

  expect link.buffered("a") == [5, 0, 5]
  expect link.buffered("b") == [0, 0, 7, 0] and link.buffered("c") == [0]
  expect link.receiver.shared.buffered == 17
  expect link.sender.line().is_empty() and link.sender.stalls(now + 600s).is_empty()
}

test "a job that costs 0 needs no credit, but doesn't pass the job ahead of it" {
  now = Clock.monotonic()
  var link = link_with(0, ["a"], size: 100)
  link.add_jobs("a", [0, 5, 0], now)
  expect link.buffered("a") == [0]

  link.serve(now)
  expect link.buffered("a") == [0]
  expect link.sender.line() == [Place { stream: "a", cost: 5, set_aside: 0 }]
  expect link.sender.stalls(now + 5s)
    == [Stall { stream: "a", window: :shared, cost: 5, waited: 5s }]

  link.receiver.resize_shared(5)
  link.serve(now + 5s)
  expect link.buffered("a") == [0, 5, 0] and link.sender.stalls(now + 600s).is_empty()
}

test "as many large jobs go with keepalives as without" {
  (sends_keepalives, expected_keepalives) = each((false, 0), (true, 150))
  start = Clock.monotonic()
  var link = link_with(100, ["big", "a", "b", "c", "d"], size: 100)
  link.add_job("a", 100, start)
  link.serve(start)

  // That's more than any of them can send in the time.
  link.add_jobs("big", [30; 200], start)
  for stream in ["a", "b", "c", "d"] { link.add_jobs(stream, [5; 200], start) }

  var large_jobs = 0, keepalives = 0
  for second in 1..=600 {
    link.consume(5)
    large_jobs += link.sent_by_serving(start + second * 1s).count(((stream, _)) => stream == "big")
    if sends_keepalives and second % 4 == 0 {
      link.keep_alive("big")
      keepalives += 1
    }
  }

  expect large_jobs == 60
  expect keepalives == expected_keepalives
}

test "all data goes, in order, once the receiver consumes again" (seed: u32) {
  var rng = random.new(seed)
  link = link_with(rng.below(60), all_streams, size: rng.below(60))
  var user = User { link, now: Clock.monotonic(), most_per_turn: 1 + rng.below(20) }
  for _ in 0..6 {
    is_paused = rng.below(3) == 0
    for _ in 0..rng.below(50) { user.step(edit rng, is_paused) }
  }

  user.catch_up(edit rng)
  for stream in all_streams {
    expect (user.consumed.get(stream) else []) == (user.added.get(stream) else [])
  }

  expect user.link.sender.line().is_empty() and user.link.sender.stalls(user.now + 600s).is_empty()
}

test "with nothing lost, serving never leaves a stream in line that there's room for" (seed: u32) {
  var rng = random.new(seed)
  var user = any_user(edit rng, loses_credit: false)
  is_busy = each(true, false)
  for _ in 0..100 {
    if is_busy { user.step(edit rng, is_paused: false) } else { user.add_batch(edit rng) }
    var link = copy user.link
    link.serve(user.now)
    if link.sender.line().first() is some(front) {
      expect front.cost > link.receiver.shared.credit()
    }
  }
}

test "one serving sends what many would, in order, and a second sends nothing" (seed: u32) {
  var rng = random.new(seed)
  var user = any_user(edit rng, loses_credit: rng.below(2) == 0)
  is_busy = each(true, false)
  for _ in 0..100 {
    if is_busy { user.step(edit rng, is_paused: false) } else { user.add_batch(edit rng) }
    var link = copy user.link, model = copy user.link
    link.serve(user.now)
    model.serve_many_times(user.now)
    expect link.buffer == model.buffer and link.sender.line() == model.sender.line()
    expect link.sent_by_serving(user.now) == []
  }
}

test "busy streams all keep getting turns, whenever they send keepalives" (seed: u32) {
  var rng = random.new(seed), now = Clock.monotonic()
  most_per_turn = 1 + rng.below(20)
  shared_size = allowed_size(most_per_turn, edit rng)
  var link = link_with(shared_size, all_streams, allowed_size(most_per_turn, edit rng))

  // One is consumed each second. At worst, a stream's own window is short until the whole buffer
  // has been consumed, and then it's behind a full turn of every other stream.
  longest_wait = shared_size + all_streams.size * most_per_turn
  var last_turns = Map<Text, Int>()
  for second in 1..=3 * longest_wait {
    now += 1s
    for log in logs { link.add_bytes(log, 1 + rng.below(3), most_per_turn, now) }
    for queue in queues {
      if link.jobs[queue].is_empty() { link.add_job(queue, 1 + rng.below(most_per_turn), now) }
    }

    link.consume(1)
    for (stream, _) in link.sent_by_serving(now) { last_turns[stream] = second }
    for stream in all_streams {
      expect second - (last_turns.get(stream) else 0) <= longest_wait
      if rng.below(4) == 0 { link.keep_alive(stream) }
    }
  }
}
