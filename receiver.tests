import ./tests/helpers { credit_for }

// Streams "a" and "b" have windows of 10 each, and share one of 15.
fn receiver_with_streams() -> Receiver<Text> {
  var receiver = Receiver<Text>.new(15, 1s)
  for serial, stream in ["a", "b"] { receiver.open(Opening { stream, serial }, 10) }
  receiver
}

test "data counts against its stream's window and the shared one" {
  var receiver = receiver_with_streams()
  receiver.receive("a", 6)
  receiver.receive("b", 9)
  receiver.consume("a", 2)
  expect receiver.window("a")?.buffered == 4 and receiver.window("a")?.limit() == 12
  expect receiver.window("b")?.buffered == 9 and receiver.window("b")?.limit() == 10
  expect receiver.shared.buffered == 13 and receiver.shared.limit() == 17
}

test "what's refused changes nothing" {
  var receiver = receiver_with_streams()
  receiver.receive("a", 6)
  before = copy receiver
  expect receiver.receive("a", 5) fails :stream_overrun
  expect receiver.receive("b", 10) fails :shared_overrun
  expect receiver.consume("a", 7) fails :not_buffered
  expect receiver.consume("b", 1) fails :not_buffered
  expect receiver.open(Opening { stream: "a", serial: 2 }, 99) fails :already_open
  expect receiver.receive("c", 1) fails :not_open
  expect receiver.consume("c", 1) fails :not_open
  expect receiver.resize("c", 1) fails :not_open
  expect receiver == before
}

test "credit that was granted before a shrink is honored" {
  var receiver = receiver_with_streams()
  receiver.resize("a", 2)
  receiver.resize_shared(3)
  receiver.receive("a", 10)
  receiver.receive("b", 5)
  receiver.consume("a", 10)
  expect receiver.window("a")?.room == 2 and receiver.shared.room == 5
}

// What's announced, with each window's name and limit, in order of name.
fn announced(edit receiver: Receiver<Text>, now: MonotonicTime) -> Text {
  receiver.announcements(now)
    .map(credit => match credit {
      :shared(limit) => "shared={limit}"
      :stream(granted) => "{granted.stream}={granted.limit}"
    })
    .sorted()
    .join(" ")
}

test "new and resized windows are announced at once" {
  now = Clock.monotonic()
  var receiver = receiver_with_streams()
  expect announced(edit receiver, now) == "a=10 b=10 shared=15 shared=15"
  expect announced(edit receiver, now) == ""
  receiver.open(Opening { stream: "c", serial: 2 }, 4)
  receiver.resize("a", 11)
  receiver.resize_shared(16)
  expect announced(edit receiver, now) == "a=11 c=4 shared=16"
}

test "freed room is announced once it would double the sender's credit" {
  now = Clock.monotonic()
  var receiver = receiver_with_streams()
  _ = receiver.announcements(now)
  receiver.receive("a", 4)
  receiver.consume("a", 4)
  expect announced(edit receiver, now) == ""
  receiver.receive("a", 2)
  expect announced(edit receiver, now) == "a=14"
  receiver.consume("a", 2)
  receiver.receive("b", 3)
  expect announced(edit receiver, now) == "shared=21"
}

test "a stuck stream that holds most of the shared window doesn't delay the others' credit" {
  now = Clock.monotonic()
  var receiver = receiver_with_streams()
  _ = receiver.announcements(now)
  receiver.receive("a", 10)
  receiver.receive("b", 5)
  receiver.consume("b", 1)
  expect announced(edit receiver, now) == "shared=16"
}

test "every window is repeated on time, with its latest limit" {
  start = Clock.monotonic()
  var receiver = receiver_with_streams()
  _ = receiver.announcements(start)
  receiver.receive("a", 1)
  receiver.consume("a", 1)
  expect announced(edit receiver, start + 999ms) == ""
  expect announced(edit receiver, start + 1s) == "a=11 b=10 shared=16 shared=16"
  expect receiver.next_repeat == start + 2s
}

test "a repeat takes as long as the user asked, and other announcements don't put it off" {
  start = Clock.monotonic()
  repeat_every = each(2us, 1_000_000h)
  var receiver = Receiver<Text>.new(15, repeat_every)
  expect announced(edit receiver, start) == "shared=15 shared=15"
  receiver.open(Opening { stream: "a", serial: 0 }, 10)
  expect announced(edit receiver, start + repeat_every - 1us) == "a=10"
  expect announced(edit receiver, MonotonicTime.distant_past()) == ""
  expect announced(edit receiver, start + repeat_every) == "a=10 shared=15 shared=15"
}

test "a full window has nothing to announce" {
  now = Clock.monotonic()
  var receiver = receiver_with_streams()
  _ = receiver.announcements(now)
  receiver.receive("a", 10)
  receiver.receive("b", 5)
  expect announced(edit receiver, now) == ""
}

test "a closed stream gets no more credit, and is forgotten once it's drained" {
  var receiver = receiver_with_streams()
  receiver.receive("a", 6)
  receiver.close(Closing { stream: "a", serial: 0, total: 6 })
  expect receiver.window("a")?.room == 6 and not receiver.is_open("a")
  expect receiver.receive("a", 0) fails :not_open
  expect receiver.resize("a", 20) fails :not_open
  receiver.consume("a", 4)
  expect announced(edit receiver, Clock.monotonic()) == "b=10 shared=19 shared=19"
  receiver.consume("a", 2)
  expect receiver.window("a") is none and receiver.shared.credit() == 15
}

test "a closed stream's last message can be consumed even if it costs 0" {
  var receiver = receiver_with_streams()
  first = each(0, 5)
  for cost in [first, 0] { receiver.receive("a", cost) }
  receiver.close(Closing { stream: "a", serial: 0, total: first })
  for cost in [first, 0] { receiver.consume("a", cost) }
  expect receiver.window("a") is none and receiver.shared.credit() == 15
}

test "closing frees the shared credit of data that never arrived" {
  var receiver = receiver_with_streams()
  receiver.close(Closing { stream: "a", serial: 0, total: 9 })
  expect receiver.window("a") is none and receiver.shared.limit() == 24
}

test "during a shrink, closing lowers the shared room by just what never arrived" {
  (total, room) = each((2, 15), (5, 12), (10, 9))
  var receiver = receiver_with_streams()
  receiver.receive("a", 2)
  receiver.receive("b", 3)
  receiver.resize_shared(9)
  other = receiver.window("b")
  receiver.close(Closing { stream: "a", serial: 0, total })
  expect receiver.shared.room == room and receiver.shared.size == 9
  expect receiver.is_open("b") and receiver.window("b") == other
}

test "a closing that can't be true changes nothing" {
  var receiver = receiver_with_streams()
  receiver.receive("a", 6)
  before = copy receiver
  expect receiver.close(Closing { stream: "a", serial: 0, total: 5 }) fails :total_too_low
  expect receiver.close(Closing { stream: "a", serial: 0, total: 11 }) fails :stream_overrun
  expect receiver.close(Closing { stream: "b", serial: 1, total: 10 }) fails :shared_overrun
  expect receiver.close(Closing { stream: "a", serial: 1, total: 6 }) fails :not_open
  expect receiver.close(Closing { stream: "c", serial: 2, total: 0 }) fails :not_open
  expect receiver == before
}

test "a repeated closing doesn't free lost data twice" {
  var receiver = receiver_with_streams()
  closing = Closing<Text> { stream: "a", serial: 0, total: 5 }
  receiver.receive("a", each(0, 2))
  receiver.close(closing)
  expect receiver.close(closing) fails :not_open
  expect receiver.shared.received == 5
}

test "data that a closed stream left counts against the next one with its identifier" {
  var receiver = receiver_with_streams()
  receiver.receive("a", 6)
  receiver.close(Closing { stream: "a", serial: 0, total: 6 })
  receiver.open(Opening { stream: "a", serial: 2 }, 4)
  expect receiver.window("a")?.room == 6 and receiver.window("a")?.limit() == 0
  receiver.consume("a", 5)
  expect receiver.window("a")?.room == 4 and receiver.window("a")?.limit() == 3
}

test "loss that always hits the same places starves no window, if a later place is spared" {
  survivor = each(1..=3)
  var receiver = receiver_with_streams(), now = Clock.monotonic(), heard = List<Credit<Text>>()
  for _ in 0..30 {
    heard.push_unique(receiver.announcements(now)[survivor])
    now += 1s
  }

  expect heard.size == 3
}

test "the shared limit comes first, and only a repeat gives it twice" {
  start = Clock.monotonic()
  var receiver = Receiver<Text>.new(100, 1s)
  expect receiver.announcements(start) == [:shared(100), :shared(100)]

  for serial, stream in ["a", "b", "c"] { receiver.open(Opening { stream, serial }, 10) }
  expect announced(edit receiver, start + 500ms) == "a=10 b=10 c=10"

  repeat = receiver.announcements(start + 1s)
  expect repeat.size == 5 and repeat[0] == :shared(100) and repeat[1..].has(:shared(100))
  for serial, stream in ["a", "b", "c"] { expect repeat.has(credit_for(stream, serial, 10)) }

  receiver.resize("b", 20)
  receiver.resize_shared(150)
  expect receiver.announcements(start + 1500ms) == [:shared(150), credit_for("b", 1, 20)]
}

// Checks 400 repeats, which is enough that a fair shuffle won't miss a place by chance.
fn check_places(streams: Int, start: MonotonicTime, repeat_every: Duration) {
  var receiver = Receiver<Int>.new(100, repeat_every), now = start
  for stream in 0..streams { receiver.open(Opening { stream, serial: stream }, 10) }

  var seen = Set<(Int, Credit<Int>)>()
  for _ in 0..400 {
    messages = receiver.announcements(now)
    expect messages[0] == :shared(100)
    for place in 1..messages.size { seen.add((place, messages[place])) }
    now += repeat_every
  }

  windows = streams + 1
  expect seen.size == windows * windows
}

test "with three streams, each of the four windows turns up in the second to the fifth place" {
  check_places(3, Clock.monotonic(), 1s)
}

type FewStreams = Int where 0 <= it <= 6

test "a repeat leads with the shared limit, and every window turns up in every later place" (
  streams: FewStreams,
  start: u32,
  extra_micros: u32,
) {
  check_places(streams, Clock.monotonic() + start * 1s, 1us + extra_micros * 1us)
}

// A shared window of 100 that was announced at `start`, since when 45 has arrived and been
// consumed.
fn receiver_with_freed_room(start: MonotonicTime) -> Receiver<Text> {
  var receiver = Receiver<Text>.new(100, 1s)
  receiver.open(Opening { stream: "a", serial: 0 }, 200)
  _ = receiver.announcements(start)
  pass_through(edit receiver, 45)
  receiver
}

fn pass_through(edit receiver: Receiver<Text>, cost: Amount) {
  receiver.receive("a", cost)
  receiver.consume("a", cost)
}

test "the shared limit is announced once it has reached the lowest unanswered request" {
  start = Clock.monotonic()
  var receiver = receiver_with_freed_room(start)
  expect announced(edit receiver, start + 100ms) == ""
  for limit in [160, 140, 100] { receiver.accept(Request { limit }) }
  expect announced(edit receiver, start + 200ms) == "shared=145"

  for limit in [140, 160] { receiver.accept(Request { limit }) }
  pass_through(edit receiver, 14)
  expect announced(edit receiver, start + 300ms) == ""
  expect announced(edit receiver, start + 1s) == "a=259 shared=159 shared=159"
  pass_through(edit receiver, 1)
  expect announced(edit receiver, start + 1100ms) == "shared=160"
  expect announced(edit receiver, start + 1200ms) == ""
}

test "a repeat that reaches a request makes the receiver forget it" {
  start = Clock.monotonic()
  var receiver = receiver_with_freed_room(start)
  receiver.accept(Request { limit: 145 })
  expect announced(edit receiver, start + 1s) == "a=245 shared=145 shared=145"
  pass_through(edit receiver, 1)
  expect announced(edit receiver, start + 1s) == ""
}

test "an answered request is still ignored after a resize, so it can't displace a new one" {
  start = Clock.monotonic()
  var receiver = receiver_with_freed_room(start)
  receiver.resize_shared(100)
  for limit in [100, 146] { receiver.accept(Request { limit }) }
  expect announced(edit receiver, start) == "shared=145"
  pass_through(edit receiver, 1)
  expect announced(edit receiver, start) == "shared=146"
}

test "a request changes no window, however much it asks for" {
  var receiver = receiver_with_freed_room(Clock.monotonic())
  before = copy receiver
  receiver.accept(Request { limit: each(0, 145, Int.max_value()) })
  expect receiver.shared == before.shared and receiver.streams == before.streams
}
