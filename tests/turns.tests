// Streams taking turns at the shared window.
import credit { Request, Sender, Turn }
import ./helpers { credit_for, lined_up, listed, names, sender_with, stalled }
import ./link { link_with }

fn available(sender: Sender<Text>) -> Text {
  names.map(name => "{sender.available(name) else panic("it's closed")}").join(" ")
}

// A small queue has filled a shared window of 100 with jobs of 5, and a big one has jobs of 30.
// Each lines up again when it has sent. Returns the turns that were taken, and when.
fn print_jobs(duration: Duration, carries_requests: Bool) -> List<(Duration, Turn<Text>)> {
  start = Clock.monotonic()
  var link = link_with(100, ["small", "big"], size: 200)
  link.add_jobs("small", [5; 20], start)
  expect link.serve_once(start).size == 20

  // That's more than either can send in the time.
  link.add_jobs("big", [30; 100], start)
  link.add_jobs("small", [5; 100], start)

  var turns = List<(Duration, Turn<Text>)>(), elapsed = 0s
  while elapsed < duration {
    elapsed += 10ms
    link.consume(5)
    for turn in link.serve_once(start + elapsed, carries_requests) { turns.push((elapsed, turn)) }
  }

  turns
}

fn alternates(turns: [(Duration, Turn<Text>)]) -> Bool {
  streams = List<Text>.filled_by(turns.size, at => if at % 2 == 0 { "big" } else { "small" })
  turns.map(((_, turn)) => turn.stream) == streams
}

test "shared credit is set aside for the line, and only the rest is free" {
  start = Clock.monotonic()
  var sender = sender_with(20)
  sender.wait_in_line("a", 30, start)
  sender.wait_in_line("b", 5, start)
  expect listed(sender) == "a 20/30, b 0/5" and sender.next_in_line() is none
  expect sender.request() == Request { limit: 30 } and available(sender) == "20 0 0"
  expect sender.send("b", 5) fails :no_credit(:shared)
  sender.send("c", 0)

  sender.accept(:shared(33))
  expect sender.next_in_line() == Turn { stream: "a", cost: 30 } and sender.available("b") == 3
  expect sender.request() == Request { limit: 35 }

  sender.accept(:shared(40))
  expect sender.request() is none and available(sender) == "35 10 5"

  sender.send("a", 30)
  expect listed(sender) == "b 5/5" and sender.available("c") == 5
}

test "a stream is in line only while its own window covers a cost above 0" {
  start = Clock.monotonic()
  var sender = sender_with(20, [10, 100, 100])
  sender.wait_in_line("a", 30, start)
  sender.wait_in_line("c", 0, start)
  expect listed(sender) == "" and sender.request() is none and sender.available("b") == 20

  sender.wait_in_line("b", 15, start)
  expect stalled(sender, start + 5s) == "a 30 both 5s"

  sender.accept(credit_for("a", serial: 0, limit: 30))
  expect listed(sender) == "b 15/15, a 5/30" and sender.request() == Request { limit: 45 }

  sender.wait_in_line("c", 1, start + 5s)
  for limit in [30, 50] { sender.accept(credit_for("a", serial: 0, limit: limit)) }
  expect listed(sender) == "b 15/15, a 5/30, c 0/1"

  sender.wait_in_line("a", 51, start + 5s)
  expect listed(sender) == "b 15/15, c 1/1"
}

test "waiting for more, or a smaller send, goes to the back and keeps the clock" {
  start = Clock.monotonic()
  var sender = sender_with(20)
  for (stream, cost) in [("a", 15), ("b", 10), ("c", 10)] {
    sender.wait_in_line(stream, cost, start)
  }

  sender.wait_in_line("a", 12, start + 1s)
  expect listed(sender) == "a 12/12, b 8/10, c 0/10"
  sender.wait_in_line("a", 13, start + 2s)
  expect listed(sender) == "b 10/10, c 10/10, a 0/13"

  sender.send("b", 0)
  expect sender.send("b", 11) fails :no_credit(:shared)
  expect listed(sender) == "b 10/10, c 10/10, a 0/13"

  sender.send("b", 4)
  expect listed(sender) == "c 10/10, a 6/13, b 0/10" and sender.request() == Request { limit: 27 }
  expect stalled(sender, start + 5s) == "a 13 shared 5s, b 10 shared 5s"
}

test "a stream may send what's set aside for it before those ahead have sent" {
  start = Clock.monotonic()
  var sender = lined_up(25, [10, 10, 10], start)
  sender.send("b", 10)
  expect listed(sender) == "a 10/10, c 5/10" and sender.request() == Request { limit: 30 }
  sender.send("c", 5)
  expect listed(sender) == "a 10/10, c 0/10" and sender.request() == Request { limit: 35 }
  expect stalled(sender, start + 5s) == "c 10 shared 5s"
}

test "a ready stream may send the free credit too, but none of another's" {
  start = Clock.monotonic()
  var sender = lined_up(50, [10, 10], start)
  expect sender.send("a", 41) fails :no_credit(:shared)
  sender.send("a", 40)
  expect listed(sender) == "b 10/10" and sender.next_in_line() == Turn { stream: "b", cost: 10 }
  expect sender.available("c") == 0 and stalled(sender, start + 5s) == ""
}

test "waiting for less, or for 0, passes credit to those behind" {
  start = Clock.monotonic()
  var sender = lined_up(20, [30, 5, 10], start)
  sender.wait_in_line("a", 12, start + 1s)
  expect listed(sender) == "a 12/12, b 5/5, c 3/10" and sender.request() == Request { limit: 27 }
  sender.wait_in_line("a", 0, start + 2s)
  expect listed(sender) == "b 5/5, c 10/10" and sender.request() is none
  expect sender.available("a") == 5
}

test "a stream that's opened again has a new place and clock, and needs its own credit to line up" {
  start = Clock.monotonic()
  var sender = lined_up(20, [15, 10], start)
  _ = sender.close("a")
  expect sender.open("a").serial == 3
  sender.wait_in_line("a", 15, start + 1s)
  sender.accept(credit_for("a", serial: 0, limit: 100))
  expect listed(sender) == "b 10/10" and stalled(sender, start + 6s) == "a 15 both 5s"

  sender.accept(credit_for("a", serial: 3, limit: 15))
  expect listed(sender) == "b 10/10, a 10/15"
  expect stalled(sender, start + 5999ms) == "" and stalled(sender, start + 6s) == "a 15 shared 5s"
}

test "a wait that's too large holds up the others until it's changed or ended" {
  start = Clock.monotonic()
  var sender = sender_with(50)
  sender.wait_in_line("a", 80, start)
  sender.wait_in_line("b", 5, start + 1s)
  now = start + 6s
  expect stalled(sender, now) == "a 80 shared 6s, b 5 shared 5s"

  sender.wait("a", 80, now)
  expect listed(sender) == "b 5/5" and sender.available("c") == 45
  expect stalled(sender, now) == "a 80 shared 6s"

  sender.wait_in_line("a", 80, now)
  expect listed(sender) == "b 5/5, a 45/80"
  _ = sender.close("b")
  expect listed(sender) == "a 50/80"
  _ = sender.open("b")
  expect listed(sender) == "a 50/80"
  sender.stop_waiting("a")
  expect sender.available("c") == 50

  expect sender.wait_in_line("d", 1, now) fails :not_open
  expect listed(sender) == "" and available(sender) == "50 0 50" and stalled(sender, now + 9s) == ""
}

test "costs may add up to more than the largest total" {
  most = Int.max_value()
  var sender = sender_with(most, [most, most, most])
  for stream in names { sender.wait_in_line(stream, most, Clock.monotonic()) }
  expect listed(sender) == "a {most}/{most}, b 0/{most}, c 0/{most}"
  expect sender.next_in_line() == Turn { stream: "a", cost: most } and sender.request() is none
  _ = sender.close("a")
  expect sender.next_in_line() == Turn { stream: "b", cost: most }
  sender.stop_waiting("b")
  expect sender.next_in_line() == Turn { stream: "c", cost: most }
}

test "a smaller send takes a stream out of line if its own window no longer covers the wait" {
  start = Clock.monotonic()
  var sender = sender_with(20, [10, 100, 100])
  sender.wait_in_line("a", 10, start)
  sender.send("a", 1)
  sender.wait_in_line("b", 15, start)
  expect listed(sender) == "b 15/15" and stalled(sender, start + 5s) == "a 10 both 5s"
  sender.accept(credit_for("a", serial: 0, limit: 11))
  expect listed(sender) == "b 15/15, a 4/10"
}

test "a large job takes turns with a busy queue of small ones" {
  turns = print_jobs(700ms, carries_requests: true)
  expect turns[0] == (60ms, Turn { stream: "big", cost: 30 })
  expect turns[1] == (70ms, Turn { stream: "small", cost: 5 })
  expect turns.size == 20 and alternates(turns)
}

test "each stream gets its turn even if every request is lost" {
  var earlier = 0
  for seconds in 1..=5 {
    turns = print_jobs(seconds * 1s, carries_requests: false)
    expect turns.size >= earlier + 2 and alternates(turns)
    earlier = turns.size
  }
}
