// Opening, receiving, consuming, resizing and closing. The receiver's other rules are tested in
// tests/.
import ./tests/helpers { announced, receiver_with, receiver_with_freed_room }

test "data counts against its stream's window and the shared one" {
  var receiver = receiver_with(15, [10, 10])
  receiver.receive("a", 6)
  receiver.receive("b", 9)
  receiver.consume("a", 2)
  expect receiver.window("a")?.buffered == 4 and receiver.window("a")?.limit() == 12
  expect receiver.window("b")?.buffered == 9 and receiver.window("b")?.limit() == 10
  expect receiver.shared.buffered == 13 and receiver.shared.limit() == 17
}

test "what's refused changes nothing" {
  var receiver = receiver_with(15, [10, 10])
  receiver.receive("a", 6)
  before = copy receiver
  expect receiver.receive("a", 5) fails :stream_overrun
  expect receiver.receive("b", 10) fails :shared_overrun
  expect receiver.consume("a", 7) fails :not_buffered
  expect receiver.consume("b", 1) fails :not_buffered
  expect receiver.open(Opening { stream: "a", serial: 2 }, 99) fails :already_open
  expect receiver.receive("c", 1) fails :not_open
  expect receiver.consume("c", 1) fails :not_open
  expect receiver.resize("c", 1) fails :not_open
  expect receiver == before
}

// This isn't in tests/requests.tests, since it reads a private field.
test "a request changes no window, however much it asks for" {
  var receiver = receiver_with_freed_room(Clock.monotonic())
  before = copy receiver
  receiver.accept(Request { limit: each(0, 145, Int.max_value()) })
  expect receiver.shared == before.shared and receiver.streams == before.streams
}

test "credit that was granted before a shrink is honored" {
  var receiver = receiver_with(15, [10, 10])
  receiver.resize("a", 2)
  receiver.resize_shared(3)
  receiver.receive("a", 10)
  receiver.receive("b", 5)
  receiver.consume("a", 10)
  expect receiver.window("a")?.room == 2 and receiver.shared.room == 5
}

test "a closed stream gets no more credit, and is forgotten once it's drained" {
  var receiver = receiver_with(15, [10, 10])
  receiver.receive("a", 6)
  receiver.close(Closing { stream: "a", serial: 0, total: 6 })
  expect receiver.window("a")?.room == 6 and not receiver.is_open("a")
  expect receiver.receive("a", 0) fails :not_open
  expect receiver.resize("a", 20) fails :not_open
  receiver.consume("a", 4)
  expect announced(edit receiver, Clock.monotonic()) == "b=10 shared=19 shared=19"
  receiver.consume("a", 2)
  expect receiver.window("a") is none and receiver.shared.credit() == 15
}

test "a closed stream's last message can be consumed even if it costs 0" {
  var receiver = receiver_with(15, [10, 10])
  first = each(0, 5)
  for cost in [first, 0] { receiver.receive("a", cost) }
  receiver.close(Closing { stream: "a", serial: 0, total: first })
  for cost in [first, 0] { receiver.consume("a", cost) }
  expect receiver.window("a") is none and receiver.shared.credit() == 15
}

test "closing frees the shared credit of data that never arrived" {
  var receiver = receiver_with(15, [10, 10])
  receiver.close(Closing { stream: "a", serial: 0, total: 9 })
  expect receiver.window("a") is none and receiver.shared.limit() == 24
}

test "during a shrink, closing lowers the shared room by just what never arrived" {
  (total, room) = each((2, 15), (5, 12), (10, 9))
  var receiver = receiver_with(15, [10, 10])
  receiver.receive("a", 2)
  receiver.receive("b", 3)
  receiver.resize_shared(9)
  other = receiver.window("b")
  receiver.close(Closing { stream: "a", serial: 0, total })
  expect receiver.shared.room == room and receiver.shared.size == 9
  expect receiver.is_open("b") and receiver.window("b") == other
}

test "a closing that can't be true changes nothing" {
  var receiver = receiver_with(15, [10, 10])
  receiver.receive("a", 6)
  before = copy receiver
  expect receiver.close(Closing { stream: "a", serial: 0, total: 5 }) fails :total_too_low
  expect receiver.close(Closing { stream: "a", serial: 0, total: 11 }) fails :stream_overrun
  expect receiver.close(Closing { stream: "b", serial: 1, total: 10 }) fails :shared_overrun
  expect receiver.close(Closing { stream: "a", serial: 1, total: 6 }) fails :not_open
  expect receiver.close(Closing { stream: "c", serial: 2, total: 0 }) fails :not_open
  expect receiver == before
}

test "a repeated closing doesn't free lost data twice" {
  var receiver = receiver_with(15, [10, 10])
  closing = Closing<Text> { stream: "a", serial: 0, total: 5 }
  receiver.receive("a", each(0, 2))
  receiver.close(closing)
  expect receiver.close(closing) fails :not_open
  expect receiver.shared.received == 5
}

test "data that a closed stream left counts against the next one with its identifier" {
  var receiver = receiver_with(15, [10, 10])
  receiver.receive("a", 6)
  receiver.close(Closing { stream: "a", serial: 0, total: 6 })
  receiver.open(Opening { stream: "a", serial: 2 }, 4)
  expect receiver.window("a")?.room == 6 and receiver.window("a")?.limit() == 0
  receiver.consume("a", 5)
  expect receiver.window("a")?.room == 4 and receiver.window("a")?.limit() == 3
}
