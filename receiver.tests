// Streams "a" and "b" have windows of 10 each, and share one of 15.
fn receiver_with_streams() -> Receiver<Text> {
  var receiver = Receiver<Text>.new(15)
  for serial, stream in ["a", "b"] { receiver.open(Opening { stream, serial }, 10) }
  receiver
}

test "data counts against its stream's window and the shared one" {
  var receiver = receiver_with_streams()
  receiver.receive("a", 6)
  receiver.receive("b", 9)
  receiver.consume("a", 2)
  expect receiver.window("a")?.buffered == 4 and receiver.window("a")?.limit() == 12
  expect receiver.window("b")?.buffered == 9 and receiver.window("b")?.limit() == 10
  expect receiver.shared.buffered == 13 and receiver.shared.limit() == 17
}

test "what's refused changes nothing" {
  var receiver = receiver_with_streams()
  receiver.receive("a", 6)
  before = copy receiver
  expect receiver.receive("a", 5) fails :stream_overrun
  expect receiver.receive("b", 10) fails :shared_overrun
  expect receiver.consume("a", 7) fails :not_buffered
  expect receiver.consume("b", 1) fails :not_buffered
  expect receiver.open(Opening { stream: "a", serial: 2 }, 99) fails :already_open
  expect receiver.receive("c", 1) fails :not_open
  expect receiver.consume("c", 1) fails :not_open
  expect receiver.resize("c", 1) fails :not_open
  expect receiver == before
}

test "credit that was granted before a shrink is honored" {
  var receiver = receiver_with_streams()
  receiver.resize("a", 2)
  receiver.resize_shared(3)
  receiver.receive("a", 10)
  receiver.receive("b", 5)
  receiver.consume("a", 10)
  expect receiver.window("a")?.room == 2 and receiver.shared.room == 5
}
