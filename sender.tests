// Opening, taking in credit, sending and closing. The sender's other rules are tested in tests/.
import ./tests/helpers { credit_for, sender_with }

test "a stream needs credit from both windows" {
  var sender = Sender<Text>.new(5s)
  opening = sender.open("a")
  expect sender.send("a", 1) fails :no_credit(:both)
  sender.accept(credit_for("a", opening.serial, 10))
  expect sender.send("a", 1) fails :no_credit(:shared)
  sender.accept(:shared(50))
  expect sender.send("a", 11) fails :no_credit(:stream)
  sender.send("a", 10)
  expect sender.available("a") == 0
}

test "streams draw on the same shared credit" {
  var sender = sender_with(15, [10, 10])
  sender.send("a", 9)
  expect sender.available("a") == 1 and sender.available("b") == 6
}

test "a refused send changes nothing" {
  var sender = sender_with(15, [10, 10])
  sender.send("a", 9)
  before = copy sender
  expect sender.send(each("a", "b", "c"), each(7, 11, max_total)) fails _
  expect sender.shared == before.shared and sender.streams == before.streams
  expect sender.next_serial == before.next_serial and sender.stall_after == before.stall_after
  expect sender.line() == before.line()
}

test "the highest limit counts, in any order and however often it comes" (limits: List<u8>) {
  var sender = Sender<Text>.new(5s)
  opening = sender.open("a")
  for limit in limits + limits.reversed() {
    sender.accept(:shared(limit))
    sender.accept(credit_for("a", opening.serial, limit))
  }

  expect sender.available("a") == Int(limits.max() else 0)
}

test "a stream that isn't open can't send, and its credit is ignored" {
  var sender = sender_with(15, [10, 10])
  sender.accept(credit_for("c", serial: 2, limit: 10))
  expect sender.available("c") is none
  expect sender.send("c", 0) fails :not_open
}

test "a stream can't be opened twice" {
  var sender = sender_with(15, [10, 10])
  expect sender.open("a") fails :already_open
  expect sender.available("a") == 10
}

test "totals and serials are refused rather than wrapped" {
  var sender = sender_with(max_total, [max_total])
  sender.send("a", max_total)
  expect sender.send("a", 1) fails :exhausted
  sender.next_serial = max_total
  expect sender.open("b") fails :exhausted
}

test "a closing gives the stream's total, and the shared credit stays spent" {
  var sender = sender_with(15, [10, 10])
  sender.send("b", 7)
  expect sender.close("b") == Closing { stream: "b", serial: 1, total: 7 }
  expect sender.close("b") fails :not_open
  expect sender.available("a") == 8
}

test "late credit for a closed stream can't be spent by the next one with its identifier" {
  var sender = Sender<Text>.new(5s)
  sender.accept(:shared(100))
  first = sender.open("a")
  _ = sender.close("a")
  second = sender.open("a")
  sender.accept(credit_for("a", first.serial, 100))
  expect sender.available("a") == 0
  sender.accept(credit_for("a", second.serial, 5))
  expect sender.available("a") == 5
}
