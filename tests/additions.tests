// Adding to the cost that a stream is in line for, and logs that do so.
import credit { Receiver, Request, Sender, Turn }
import ./helpers { lined_up, listed, names, sender_with, stalled }
import ./link { link_with }

test "a stream that adds to its cost keeps its place and its clock" {
  start = Clock.monotonic()
  var sender = lined_up(20, [30, 5, 5], start)
  sender.add_to_cost("a", 10)
  sender.add_to_cost("b", 2)
  expect listed(sender) == "a 20/40, b 0/7, c 0/5" and sender.request() == Request { limit: 40 }
  expect stalled(sender, start + 5s) == "a 40 shared 5s, b 7 shared 5s, c 5 shared 5s"

  sender.accept(:shared(30))
  expect sender.next_in_line() is none
  sender.accept(:shared(47))
  expect listed(sender) == "a 40/40, b 7/7, c 0/5"
  sender.send("a", 40)
  expect sender.next_in_line() == Turn { stream: "b", cost: 7 }
}

test "free credit covers an addition, and a send has to reach the new cost" {
  var sender = lined_up(50, [10, 10], Clock.monotonic())
  sender.add_to_cost("a", 25)
  expect listed(sender) == "a 35/35, b 10/10" and sender.available("c") == 5
  expect sender.next_in_line() == Turn { stream: "a", cost: 35 }
  sender.add_to_cost("a", 0)
  expect listed(sender) == "a 35/35, b 10/10"
  sender.send("a", 10)
  expect listed(sender) == "b 10/10, a 30/35"
}

test "a ready stream that adds to its cost may have to wait for the rest" {
  start = Clock.monotonic()
  var sender = lined_up(20, [10, 5], start)
  sender.add_to_cost("b", 10)
  expect listed(sender) == "a 10/10, b 10/15" and sender.available("c") == 0
  expect sender.next_in_line() == Turn { stream: "a", cost: 10 }
  expect sender.request() == Request { limit: 25 }
  expect stalled(sender, start + 5s) == "b 15 shared 5s"
  sender.accept(:shared(25))
  expect listed(sender) == "a 10/10, b 15/15" and sender.request() is none
}

test "a stream's own window has to cover an addition, and waiting for more still goes to the back" {
  start = Clock.monotonic()
  var sender = lined_up(20, [30, 5], start)
  expect sender.add_to_cost("a", 71) fails :no_credit(:stream)
  expect listed(sender) == "a 20/30, b 0/5"
  sender.add_to_cost("a", 70)
  expect listed(sender) == "a 20/100, b 0/5"
  expect sender.add_to_cost("a", 1) fails :no_credit(:stream)
  sender.wait_in_line("a", 99, start)
  expect listed(sender) == "a 20/99, b 0/5"
  sender.wait_in_line("a", 100, start)
  expect listed(sender) == "b 5/5, a 15/100"
}

test "only a stream that's in line can add to its cost" {
  start = Clock.monotonic()
  var sender = sender_with(20)
  sender.wait("a", 30, start)
  sender.wait_in_line("b", 101, start)
  for stream in names { expect sender.add_to_cost(stream, 1) fails :not_in_line }
  expect sender.add_to_cost("c", 0) fails :not_in_line
  expect sender.add_to_cost("d", 1) fails :not_open
  expect listed(sender) == ""
  expect stalled(sender, start + 5s) == "a 30 shared 5s, b 101 both 5s"

  sender.wait_in_line("c", 0, start)
  expect sender.add_to_cost("c", 1) fails :not_in_line
}

test "an addition may reach the largest total, but not pass it" {
  most = Int.max_value()
  var sender = sender_with(0, [most, most, most])
  for stream in ["a", "b"] { sender.wait_in_line(stream, 1, Clock.monotonic()) }
  expect sender.add_to_cost("a", most) fails :no_credit(:stream)
  for stream in ["a", "b"] { sender.add_to_cost(stream, most - 1) }
  expect listed(sender) == "a 0/{most}, b 0/{most}" and sender.request() == Request { limit: most }
}

test "an addition never takes what's set aside for a stream behind" {
  (shared, amount, expected) =
    each((20, 5, "a 10/10, b 10/10"), (11, 1, "a 10/10, b 1/10"), (24, 5, "a 10/10, b 10/10"))

  var sender = lined_up(shared, [10, 10], Clock.monotonic())
  expect sender.add_to_cost("a", amount) fails :no_credit(:shared)
  expect sender.add_to_cost("a", 91) fails :no_credit(:stream)
  sender.add_to_cost("a", 0)
  expect listed(sender) == expected and sender.next_in_line() == Turn { stream: "a", cost: 10 }
  sender.send("b", min(shared - 10, 10))
  sender.send("a", 10)
}

test "a stuck stream is reported however often it adds to its cost" {
  start = Clock.monotonic()
  var sender = lined_up(20, [30], start)
  for second in 1..=60 {
    waited = second * 1s
    sender.add_to_cost("a", 1)
    expected = if second < 5 { "" } else { "a {30 + second} shared {waited}" }
    expect stalled(sender, start + waited) == expected
  }
}

test "bytes that are added to a cost go in the same turn" {
  now = Clock.monotonic()
  var sender = Sender<Text>.new(5s), receiver = Receiver<Text>.new(0, 1s)
  for stream in ["log", "upload"] { receiver.open(sender.open(stream), size: 100) }
  for message in receiver.announcements(now) { sender.accept(message) }
  receiver.resize_shared(50)

  sender.wait_in_line("log", 10, now)
  sender.wait_in_line("upload", 30, now)

  // Another 15 bytes are logged. If they're refused, they go in the log's next turn.
  var held_over = 0
  sender.add_to_cost("log", 15) catch :no_credit(_) { held_over += 15 }

  for message in receiver.announcements(now) { sender.accept(message) }
  expect sender.next_in_line() == Turn { stream: "log", cost: 25 }
  expect held_over == 0
}

// This receiver never pauses. A real log needs a limit on its turns, as in the tests below.
test "a log that adds each new 10 bytes gets its turns beside three busy uploads" {
  start = Clock.monotonic()
  var link = link_with(1000, ["a", "b", "c", "log"], size: 10_000)
  _ = link.serve_once(start)

  // That's more than an upload can send in the time.
  for upload in ["a", "b", "c"] { link.add_jobs(upload, [300; 100], start) }
  link.add_job("log", 10, start)

  // Every 10 ms, 10 bytes are logged and 100 leave the buffer.
  var unsent = 10
  for tick in 1..=500 {
    now = start + tick * 10ms
    unsent += 10
    link.add_bytes("log", 10, most_per_turn: Int.max_value(), now: now)
    link.consume(100)
    for turn in link.serve_once(now) {
      if turn.stream == "log" {
        expect turn.cost == unsent
        unsent = 0
      }
    }

    // A round of the line takes about 100 ms.
    expect unsent <= 200
  }
}

test "a log fills its turn without losing its place, and holds the rest over" {
  now = Clock.monotonic()
  var link = link_with(0, ["log", "upload"], size: 100)
  link.serve(now)
  link.add_bytes("log", 10, 30, now)
  link.add_job("upload", 20, now)
  for amount in [15, 40, 1] { link.add_bytes("log", amount, 30, now) }

  link.receiver.resize_shared(100)
  expect link.sent_by_serving(now) == [("log", 30), ("upload", 20), ("log", 30), ("log", 6)]
}

// The log's backlog passes the shared window in the first case, and its own too in the second.
test "a log catches up after a pause, and the uploads beside it go on" {
  (size, pause_ends) = each((10_000, 2s), (1000, 3s))
  start = Clock.monotonic()
  var link = link_with(1000, ["a", "b", "c", "log"], size)
  link.serve(start)

  // That's more than an upload can send in the time.
  for upload in ["a", "b", "c"] { link.add_jobs(upload, [300; 1000], start) }
  link.add_bytes("log", 10, 300, start)

  var senders = Set<Text>()
  for tick in 1..=6000 {
    elapsed = tick * 10ms
    now = start + elapsed
    link.add_bytes("log", 10, most_per_turn: 300, now: now)
    expect elapsed < 10s or link.unsent("log").sum() <= 200
    if not (1s <= elapsed < pause_ends) { link.consume(100) }

    for (stream, cost) in link.sent_by_serving(now) {
      expect cost <= 300
      senders.add(stream)
    }

    expect link.sender.stalls(now) == []
    if tick % 100 == 0 {
      expect elapsed < 10s or senders.size == 4
      senders = Set()
    }
  }

  expect link.receiver.window("log")?.received == 60_010 - link.unsent("log").sum()
}
