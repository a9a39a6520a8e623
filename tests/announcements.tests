// When credit is announced and repeated, and in what order.
import credit { Closing, Credit, Opening, Receiver, Sender }
import ./helpers { announced, credit_for, receiver_with }

type FewStreams = Int where 0 <= it <= 6

// Checks 400 repeats, which is enough that a fair shuffle won't miss a place by chance.
fn check_places(streams: Int, start: MonotonicTime, repeat_every: Duration) {
  var receiver = Receiver<Int>.new(100, repeat_every), now = start
  for stream in 0..streams { receiver.open(Opening { stream, serial: stream }, 10) }

  var seen = Set<(Int, Credit<Int>)>()
  for _ in 0..400 {
    messages = receiver.announcements(now)
    expect messages[0] == :shared(100)
    for place in 1..messages.size { seen.add((place, messages[place])) }
    now += repeat_every
  }

  windows = streams + 1
  expect seen.size == windows * windows
}

test "new and resized windows are announced at once" {
  now = Clock.monotonic()
  var receiver = receiver_with(15, [10, 10])
  expect announced(edit receiver, now) == "a=10 b=10 shared=15 shared=15"
  expect announced(edit receiver, now) == ""
  receiver.open(Opening { stream: "c", serial: 2 }, 4)
  receiver.resize("a", 11)
  receiver.resize_shared(16)
  expect announced(edit receiver, now) == "a=11 c=4 shared=16"
}

test "freed room is announced once it would double the sender's credit" {
  now = Clock.monotonic()
  var receiver = receiver_with(15, [10, 10])
  _ = receiver.announcements(now)
  receiver.receive("a", 4)
  receiver.consume("a", 4)
  expect announced(edit receiver, now) == ""
  receiver.receive("a", 2)
  expect announced(edit receiver, now) == "a=14"
  receiver.consume("a", 2)
  receiver.receive("b", 3)
  expect announced(edit receiver, now) == "shared=21"
}

test "a stuck stream that holds most of the shared window doesn't delay the others' credit" {
  now = Clock.monotonic()
  var receiver = receiver_with(15, [10, 10])
  _ = receiver.announcements(now)
  receiver.receive("a", 10)
  receiver.receive("b", 5)
  receiver.consume("b", 1)
  expect announced(edit receiver, now) == "shared=16"
}

test "a full window has nothing to announce" {
  now = Clock.monotonic()
  var receiver = receiver_with(15, [10, 10])
  _ = receiver.announcements(now)
  receiver.receive("a", 10)
  receiver.receive("b", 5)
  expect announced(edit receiver, now) == ""
}

test "every window is repeated on time, with its latest limit" {
  start = Clock.monotonic()
  var receiver = receiver_with(15, [10, 10])
  _ = receiver.announcements(start)
  receiver.receive("a", 1)
  receiver.consume("a", 1)
  expect announced(edit receiver, start + 999ms) == ""
  expect announced(edit receiver, start + 1s) == "a=11 b=10 shared=16 shared=16"
  expect receiver.next_repeat == start + 2s
}

test "a repeat takes as long as the user asked, and other announcements don't put it off" {
  start = Clock.monotonic()
  repeat_every = each(2us, 1_000_000h)
  var receiver = Receiver<Text>.new(15, repeat_every)
  expect announced(edit receiver, start) == "shared=15 shared=15"
  receiver.open(Opening { stream: "a", serial: 0 }, 10)
  expect announced(edit receiver, start + repeat_every - 1us) == "a=10"
  expect announced(edit receiver, MonotonicTime.distant_past()) == ""
  expect announced(edit receiver, start + repeat_every) == "a=10 shared=15 shared=15"
}

test "only open streams are announced, and a late repeat sets the time of the next" {
  start = Clock.monotonic()
  var receiver = receiver_with(100, [200])
  _ = receiver.announcements(start)
  receiver.open(Opening { stream: "b", serial: 1 }, 60)
  receiver.close(Closing { stream: "b", serial: 1, total: 0 })
  receiver.open(Opening { stream: "b", serial: 2 }, 30)
  receiver.open(Opening { stream: "c", serial: 3 }, 40)
  receiver.receive("c", 5)
  receiver.close(Closing { stream: "c", serial: 3, total: 5 })
  expect receiver.announcements(start + 100ms) == [credit_for("b", 2, 30)]

  repeat = receiver.announcements(start + 3500ms)
  expect repeat.size == 4 and repeat[0] == :shared(100) and repeat[1..].has(:shared(100))
  expect repeat.has(credit_for("a", 0, 200)) and repeat.has(credit_for("b", 2, 30))
  expect announced(edit receiver, start + 4499ms) == ""
  expect announced(edit receiver, start + 4500ms) == "a=200 b=30 shared=100 shared=100"
}

test "the shared limit comes first, and only a repeat gives it twice" {
  start = Clock.monotonic()
  var receiver = Receiver<Text>.new(100, 1s)
  expect receiver.announcements(start) == [:shared(100), :shared(100)]

  for serial, stream in ["a", "b", "c"] { receiver.open(Opening { stream, serial }, 10) }
  expect announced(edit receiver, start + 500ms) == "a=10 b=10 c=10"

  repeat = receiver.announcements(start + 1s)
  expect repeat.size == 5 and repeat[0] == :shared(100) and repeat[1..].has(:shared(100))
  for serial, stream in ["a", "b", "c"] { expect repeat.has(credit_for(stream, serial, 10)) }

  receiver.resize("b", 20)
  receiver.resize_shared(150)
  expect receiver.announcements(start + 1500ms) == [:shared(150), credit_for("b", 1, 20)]
}

test "loss that always hits the same places starves no window, if a later place is spared" {
  survivor = each(1..=3)
  var receiver = receiver_with(15, [10, 10]), now = Clock.monotonic(), heard = List<Credit<Text>>()
  for _ in 0..30 {
    heard.push_unique(receiver.announcements(now)[survivor])
    now += 1s
  }

  expect heard.size == 3
}

test "with three streams, each of the four windows turns up in the second to the fifth place" {
  check_places(3, Clock.monotonic(), 1s)
}

test "a repeat leads with the shared limit, and every window turns up in every later place" (
  streams: FewStreams,
  start: u32,
  extra_micros: u32,
) {
  check_places(streams, Clock.monotonic() + start * 1s, 1us + extra_micros * 1us)
}

test "the shared limit gets through a link that carries 256 messages of each repeat of 10,002" {
  var sender = Sender<Int>.new(5s), receiver = Receiver<Int>.new(0, 1s), now = Clock.monotonic()
  for stream in 0..10_000 { receiver.open(sender.open(stream), size: 1000) }
  for message in receiver.announcements(now) { sender.accept(message) }

  // The shared window grows before each repeat, so the sender shows whether it heard that one.
  for size in 1..=400 {
    now += 1s
    receiver.resize_shared(size)
    messages = receiver.announcements(now)
    for message in messages[..256] { sender.accept(message) }
    expect sender.available(0) == size
    expect messages.size == 10_002 and messages[0] == :shared(size)
  }
}
