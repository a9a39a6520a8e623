// What a user of the package writes.
import credit { Closing, Credit, Opening, Receiver, Request, Sender, StreamCredit, Turn }
import json { Json }
import ./link { link_with }

test "the example in README.md" {
  now = Clock.monotonic()
  var sender = Sender<Text>.new(stall_after: 5s)
  var receiver = Receiver<Text>.new(shared_size: 100, repeat_every: 1s)

  receiver.open(sender.open("logs"), size: 60)
  for message in receiver.announcements(now) { sender.accept(message) }

  sender.send("logs", 50)
  receiver.receive("logs", 50)

  // Only 10 are left. A refusal changes nothing, so say that the stream is waiting.
  sender.send("logs", 20) catch :no_credit(_) { sender.wait("logs", 20, now) }
  expect sender.stalls(now + 5s)[0].window == :stream

  receiver.consume("logs", 50)
  for message in receiver.announcements(now + 5s) { sender.accept(message) }
  expect sender.available("logs") == 60

  // Waiting sends nothing, so try again once credit has arrived.
  sender.send("logs", 20)
  receiver.receive("logs", 20)

  receiver.close(sender.close("logs"))
}

data Connection { host: Text, port: u16 }

type Frame =
  | opening(Opening<Connection>)
  | granted(Credit<Connection>)
  | closing(Closing<Connection>)
  | request(Request)

Frame is Json

test "a record can identify a stream, and messages can travel as JSON" {
  stream = Connection { host: "example.org", port: 443 }
  var sender = Sender<Connection>.new(5s), receiver = Receiver<Connection>.new(100, 1s)
  opening = sender.open(stream)
  receiver.open(opening, 60)

  var frames: List<Frame> = [:opening(opening), :closing(sender.close(stream))]
  for message in receiver.announcements(Clock.monotonic()) { frames.push(:granted(message)) }
  expect frames.size == 5
  for frame in frames { expect json.decode<Frame>(json.encode(frame)) == frame }
}

test "a negative limit is refused as it's read" {
  expect json.decode<Frame>(`{"granted":{"shared":1}}`) == :granted(:shared(1))
  expect json.decode<Frame>(`{"granted":{"shared":-1}}`) fails _
}

test "a request can travel as JSON, and a negative one is refused as it's read" {
  text = json.encode(Frame.request(Request { limit: 7 }))
  expect json.decode<Frame>(text) == :request(Request { limit: 7 })
  expect json.decode<Frame>(text.replace("7", "-7")) fails _
}

test "a negative serial, stream limit or total is refused as it's read" {
  stream = Connection { host: "example.org", port: 443 }
  frame: Frame = each(
    Frame.opening(Opening { stream, serial: 7 }),
    Frame.granted(:stream(StreamCredit { stream, serial: 7, limit: 0 })),
    Frame.granted(:stream(StreamCredit { stream, serial: 0, limit: 7 })),
    Frame.closing(Closing { stream, serial: 7, total: 0 }),
    Frame.closing(Closing { stream, serial: 0, total: 7 }),
  )

  text = json.encode(frame)
  expect json.decode<Frame>(text) == frame
  expect json.decode<Frame>(text.replace("7", "-7")) fails _
}

test "a stream that's declined with a size of 0 gets no credit, and nothing of it is refused" {
  var sender = Sender<Text>.new(5s), receiver = Receiver<Text>.new(100, 1s)
  receiver.open(sender.open("spam"), size: 0)
  for message in receiver.announcements(Clock.monotonic()) { sender.accept(message) }
  expect sender.available("spam") == 0

  sender.send("spam", 0)
  receiver.receive("spam", 0)
  receiver.close(sender.close("spam"))
  expect receiver.window("spam") is none and receiver.shared.credit() == 100
}

test "a stream whose opening is ignored gets no credit, and its closing is refused harmlessly" {
  var sender = Sender<Text>.new(5s), receiver = Receiver<Text>.new(100, 1s)
  _ = sender.open("spam")
  for message in receiver.announcements(Clock.monotonic()) { sender.accept(message) }
  expect sender.available("spam") == 0

  expect receiver.receive("spam", 0) fails :not_open
  expect receiver.close(sender.close("spam")) fails :not_open
  expect receiver.window("spam") is none and receiver.shared.limit() == 100
}

test "a paused stream may still send all of its free room, and then gets no more" {
  start = Clock.monotonic()
  var sender = Sender<Text>.new(5s), receiver = Receiver<Text>.new(100, 1s)
  receiver.open(sender.open("a"), size: 100)
  for message in receiver.announcements(start) { sender.accept(message) }

  sender.send("a", 40)
  receiver.receive("a", 40)
  receiver.consume("a", 40)
  for message in receiver.announcements(start) { sender.accept(message) }
  expect sender.available("a") == 60

  receiver.resize("a", 0)
  expect receiver.window("a")?.room == 100
  for message in receiver.announcements(start + 1s) { sender.accept(message) }
  expect sender.available("a") == 100

  sender.send("a", 100)
  receiver.receive("a", 100)
  receiver.consume("a", 100)
  expect receiver.window("a")?.room == 0
  for message in receiver.announcements(start + 2s) { sender.accept(message) }
  expect sender.available("a") == 0
}
