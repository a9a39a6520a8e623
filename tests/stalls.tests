// When a wait begins and ends, and when it's reported as a stall.
import credit { Receiver, Sender, Stall }
import ./helpers { credit_for, sender_with, stalled }

test "a stall is reported on time, and retrying doesn't put it off" {
  start = Clock.monotonic()
  var sender = sender_with(15, [10, 10])
  sender.wait("a", 11, start)
  sender.wait("a", 12, start + 4s)
  expect sender.stalls(start + 4999ms).is_empty()
  expect sender.stalls(start + 5s) == [Stall { stream: "a", window: :stream, cost: 12, waited: 5s }]
}

test "a stall names the window that's short now" {
  start = Clock.monotonic()
  var sender = sender_with(15, [10, 10])
  sender.wait("b", 16, start)
  expect stalled(sender, start + 5s) == "b 16 both 5s"
  sender.accept(credit_for("b", serial: 1, limit: 16))
  expect stalled(sender, start + 5s) == "b 16 shared 5s"
  sender.accept(:shared(16))
  expect stalled(sender, start + 5s) == ""
}

test "a stream whose shared credit keeps going to another is stalled" {
  start = Clock.monotonic()
  var sender = sender_with(15, [10, 10])
  sender.send("a", 6)
  sender.wait("b", 10, start)
  sender.accept(:shared(16))
  sender.send("a", 4)
  expect stalled(sender, start + 5s) == "b 10 shared 5s"
}

test "a wait ends with a send of its cost, but not with an empty, refused or smaller one" {
  start = Clock.monotonic()
  var sender = sender_with(15, [10, 10])
  sender.wait("a", 11, start)
  sender.send("a", 0)
  expect sender.send("a", 11) fails :no_credit(:stream)
  expect stalled(sender, start + 5s) == "a 11 stream 5s"
  sender.send("a", 1)
  expect stalled(sender, start + 5s) == "a 11 stream 5s"
  sender.accept(credit_for("a", serial: 0, limit: 12))
  sender.send("a", 11)
  expect stalled(sender, start + 5s) == ""
}

test "a stream that stops waiting or closes isn't stalled" {
  start = Clock.monotonic()
  var sender = sender_with(15, [10, 10])
  for stream in ["a", "b"] { sender.wait(stream, 11, start) }
  sender.stop_waiting("a")
  _ = sender.close("b")
  expect stalled(sender, MonotonicTime.distant_future()) == ""
  expect sender.wait("b", 1, start) fails :not_open
  expect sender.stop_waiting("b") fails :not_open
}

test "a refused send doesn't start a wait" {
  var sender = sender_with(15, [10, 10])
  expect sender.send("a", 11) fails :no_credit(:stream)
  expect stalled(sender, MonotonicTime.distant_future()) == ""
}

test "a stream keeps its credit and its wait, whatever the others do" {
  start = Clock.monotonic()
  var sender = sender_with(15, [10, 10])
  sender.wait("b", 11, start)

  _ = sender.open("c")
  sender.wait("a", 12, start + 1s)
  sender.stop_waiting("a")
  sender.send("a", 1)
  _ = sender.close("a")

  expect sender.available("b") == 10
  expect sender.stalls(start + 5s) == [Stall { stream: "b", window: :stream, cost: 11, waited: 5s }]
}

test "a stall takes as long as the user asked, however short or long that is" {
  start = Clock.monotonic()
  stall_after = each(0s, 1us, 1_000_000h)
  var sender = Sender<Text>.new(stall_after)
  _ = sender.open("a")
  sender.wait("a", 1, start)
  expect stalled(sender, MonotonicTime.distant_past()) == ""
  expect stalled(sender, start + stall_after - 1us) == ""
  expect stalled(sender, start + stall_after) == "a 1 both {stall_after}"
}

test "keepalives don't hide a send that never fits" {
  start = Clock.monotonic()
  var sender = sender_with(100, [10])
  for second in 0..=600 {
    waited = second * 1s
    sender.wait("a", 20, start + waited)

    // Each keepalive is consumed at once, so the window of 10 is soon free again.
    if second % 4 == 0 {
      sender.send("a", 1)
      limit = 11 + second / 4
      sender.accept(credit_for("a", serial: 0, limit: limit))
      sender.accept(:shared(90 + limit))
    }

    expect stalled(sender, start + waited) == if second < 5 { "" } else { "a 20 stream {waited}" }
  }
}

test "a smaller send leaves a wait's cost and clock alone" {
  start = Clock.monotonic()
  var sender = sender_with(100, [10])
  sender.wait("a", 20, start)
  sender.send("a", 1)
  sender.wait("a", 20, start + 4s)
  expect sender.stalls(start + 4999ms).is_empty()
  expect stalled(sender, start + 5s) == "a 20 stream 5s"
  sender.send("a", 1)
  expect stalled(sender, start + 9s) == "a 20 stream 9s"
}

test "smaller sends don't add up to end a wait" {
  start = Clock.monotonic()
  var sender = sender_with(100, [10])
  sender.wait("a", 20, start)
  sender.accept(credit_for("a", serial: 0, limit: 60))
  for _ in 0..2 { sender.send("a", 19) }
  expect sender.available("a") == 22 and sender.stalls(start + 5s).is_empty()
  sender.send("a", 19)
  expect stalled(sender, start + 6s) == "a 20 stream 6s"
}

test "a send of at least the cost ends a wait, and the next wait has a new clock" {
  start = Clock.monotonic()
  var sender = sender_with(100, [10])
  sender.wait("a", 20, start)
  sender.accept(credit_for("a", serial: 0, limit: 25))
  sender.send("a", each(20, 25))
  expect sender.stalls(start + 60s).is_empty()
  sender.wait("a", 20, start + 60s)
  expect stalled(sender, start + 65s) == "a 20 stream 5s"
}

test "the latest wait's cost is the one to meet, and a send of 0 meets none" {
  start = Clock.monotonic()
  var sender = sender_with(100, [10])
  sender.wait("a", 20, start)
  sender.wait("a", 6, start + 2s)
  sender.send("a", 6)
  expect sender.stalls(start + 60s).is_empty()
  sender.wait("a", 0, start + 60s)
  sender.send("a", 0)
  sender.wait("a", 20, start + 63s)
  expect stalled(sender, start + 65s) == "a 20 stream 5s"
}

test "a stream that splits its data ends its wait by any progress only if it waited for a piece" {
  start = Clock.monotonic()
  (wanted, expected) = each((1, ""), (20, "a 20 stream 5s"))
  var sender = sender_with(100, [10])
  sender.send("a", 10)
  sender.wait("a", wanted, start)
  for limit in [20, 30] {
    sender.accept(credit_for("a", serial: 0, limit: limit))
    sender.send("a", 10)
  }

  expect stalled(sender, start + 5s) == expected
}

test "a stream that waits is stalled until the receiver consumes, and can then send" {
  now = Clock.monotonic()
  var sender = Sender<Text>.new(stall_after: 5s)
  var receiver = Receiver<Text>.new(shared_size: 100, repeat_every: 1s)

  receiver.open(sender.open("logs"), size: 60)
  for message in receiver.announcements(now) { sender.accept(message) }

  sender.send("logs", 50)
  receiver.receive("logs", 50)

  sender.send("logs", 20) catch :no_credit(_) { sender.wait("logs", 20, now) }
  expect sender.stalls(now + 5s)[0].window == :stream

  receiver.consume("logs", 50)
  for message in receiver.announcements(now + 5s) { sender.accept(message) }
  expect sender.available("logs") == 60

  sender.send("logs", 20)
  receiver.receive("logs", 20)

  receiver.close(sender.close("logs"))
}
