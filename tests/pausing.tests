// A receiver that pauses a stream, declines it or ignores its opening.
import credit { Receiver, Sender }

test "a paused stream may still send all of its free room, and then gets no more" {
  start = Clock.monotonic()
  var sender = Sender<Text>.new(5s), receiver = Receiver<Text>.new(100, 1s)
  receiver.open(sender.open("a"), size: 100)
  for message in receiver.announcements(start) { sender.accept(message) }

  sender.send("a", 40)
  receiver.receive("a", 40)
  receiver.consume("a", 40)
  for message in receiver.announcements(start) { sender.accept(message) }
  expect sender.available("a") == 60

  receiver.resize("a", 0)
  expect receiver.window("a")?.room == 100
  for message in receiver.announcements(start + 1s) { sender.accept(message) }
  expect sender.available("a") == 100

  sender.send("a", 100)
  receiver.receive("a", 100)
  receiver.consume("a", 100)
  expect receiver.window("a")?.room == 0
  for message in receiver.announcements(start + 2s) { sender.accept(message) }
  expect sender.available("a") == 0
}

test "a stream that's declined with a size of 0 gets no credit, and nothing of it is refused" {
  var sender = Sender<Text>.new(5s), receiver = Receiver<Text>.new(100, 1s)
  receiver.open(sender.open("spam"), size: 0)
  for message in receiver.announcements(Clock.monotonic()) { sender.accept(message) }
  expect sender.available("spam") == 0

  sender.send("spam", 0)
  receiver.receive("spam", 0)
  receiver.close(sender.close("spam"))
  expect receiver.window("spam") is none and receiver.shared.credit() == 100
}

test "a stream whose opening is ignored gets no credit, and its closing is refused harmlessly" {
  var sender = Sender<Text>.new(5s), receiver = Receiver<Text>.new(100, 1s)
  _ = sender.open("spam")
  for message in receiver.announcements(Clock.monotonic()) { sender.accept(message) }
  expect sender.available("spam") == 0

  expect receiver.receive("spam", 0) fails :not_open
  expect receiver.close(sender.close("spam")) fails :not_open
  expect receiver.window("spam") is none and receiver.shared.limit() == 100
}
