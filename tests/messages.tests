// Carrying the messages as JSON.
import credit { Closing, Credit, Opening, Receiver, Request, Sender, StreamCredit }
import json { Json }

data Connection { host: Text, port: u16 }

type Frame =
  | opening(Opening<Connection>)
  | granted(Credit<Connection>)
  | closing(Closing<Connection>)
  | request(Request)

Frame is Json

test "a record can identify a stream, and messages can travel as JSON" {
  stream = Connection { host: "example.org", port: 443 }
  var sender = Sender<Connection>.new(5s), receiver = Receiver<Connection>.new(100, 1s)
  opening = sender.open(stream)
  receiver.open(opening, 60)

  var frames: List<Frame> = [:opening(opening), :closing(sender.close(stream))]
  for message in receiver.announcements(Clock.monotonic()) { frames.push(:granted(message)) }
  expect frames.size == 5
  for frame in frames { expect json.decode<Frame>(json.encode(frame)) == frame }
}

test "a negative limit is refused as it's read" {
  expect json.decode<Frame>(`{"granted":{"shared":1}}`) == :granted(:shared(1))
  expect json.decode<Frame>(`{"granted":{"shared":-1}}`) fails _
}

test "a request can travel as JSON, and a negative one is refused as it's read" {
  text = json.encode(Frame.request(Request { limit: 7 }))
  expect json.decode<Frame>(text) == :request(Request { limit: 7 })
  expect json.decode<Frame>(text.replace("7", "-7")) fails _
}

test "a negative serial, stream limit or total is refused as it's read" {
  stream = Connection { host: "example.org", port: 443 }
  frame: Frame = each(
    Frame.opening(Opening { stream, serial: 7 }),
    Frame.granted(:stream(StreamCredit { stream, serial: 7, limit: 0 })),
    Frame.granted(:stream(StreamCredit { stream, serial: 0, limit: 7 })),
    Frame.closing(Closing { stream, serial: 7, total: 0 }),
    Frame.closing(Closing { stream, serial: 0, total: 7 }),
  )

  text = json.encode(frame)
  expect json.decode<Frame>(text) == frame
  expect json.decode<Frame>(text.replace("7", "-7")) fails _
}
