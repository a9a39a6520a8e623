// What the sender asks for, and when the receiver answers. How a request follows the line is tested
// with the line, in turns.tests.
import credit { Request }
import ./helpers {
  announced, listed, pass_through, receiver_with, receiver_with_freed_room, sender_with,
}

test "a request may reach the largest total, but not pass it" {
  most = Int.max_value()
  var sender = sender_with(10, [most, most, most])
  sender.send("c", 7)
  sender.wait_in_line("a", most - 7, Clock.monotonic())
  expect sender.request() == Request { limit: most }
  sender.wait_in_line("a", most - 6, Clock.monotonic())
  expect sender.request() is none and listed(sender) == "a 3/{most - 6}"
}

test "the shared limit is announced once it has reached the lowest unanswered request" {
  start = Clock.monotonic()
  var receiver = receiver_with_freed_room(start)
  expect announced(edit receiver, start + 100ms) == ""
  for limit in [160, 140, 100] { receiver.accept(Request { limit }) }
  expect announced(edit receiver, start + 200ms) == "shared=145"

  for limit in [140, 160] { receiver.accept(Request { limit }) }
  pass_through(edit receiver, 14)
  expect announced(edit receiver, start + 300ms) == ""
  expect announced(edit receiver, start + 1s) == "a=259 shared=159 shared=159"
  pass_through(edit receiver, 1)
  expect announced(edit receiver, start + 1100ms) == "shared=160"
  expect announced(edit receiver, start + 1200ms) == ""
}

test "a repeat that reaches a request makes the receiver forget it" {
  start = Clock.monotonic()
  var receiver = receiver_with_freed_room(start)
  receiver.accept(Request { limit: 145 })
  expect announced(edit receiver, start + 1s) == "a=245 shared=145 shared=145"
  pass_through(edit receiver, 1)
  expect announced(edit receiver, start + 1s) == ""
}

test "an answered request is still ignored after a resize, so it can't displace a new one" {
  start = Clock.monotonic()
  var receiver = receiver_with_freed_room(start)
  receiver.resize_shared(100)
  for limit in [100, 146] { receiver.accept(Request { limit }) }
  expect announced(edit receiver, start) == "shared=145"
  pass_through(edit receiver, 1)
  expect announced(edit receiver, start) == "shared=146"
}

test "a request outlasts a resize that doesn't reach it, and a shrink is announced once" {
  start = Clock.monotonic()
  var receiver = receiver_with(100, [200])
  _ = receiver.announcements(start)
  receiver.accept(Request { limit: 150 })
  receiver.resize_shared(120)
  expect announced(edit receiver, start + 100ms) == "shared=120"
  pass_through(edit receiver, 29)
  expect announced(edit receiver, start + 200ms) == ""
  pass_through(edit receiver, 1)
  expect announced(edit receiver, start + 300ms) == "shared=150"

  receiver.resize_shared(50)
  expect announced(edit receiver, start + 400ms) == "shared=150"
  expect announced(edit receiver, start + 400ms) == ""
}

test "before any announcement, a request for 0 is ignored, but one for 1 displaces a higher one" {
  (second, expected) = each((0, "shared=130"), (1, ""))
  start = Clock.monotonic()
  var receiver = receiver_with(100, [200])
  for limit in [130, second] { receiver.accept(Request { limit }) }
  _ = receiver.announcements(start)
  pass_through(edit receiver, 30)
  expect announced(edit receiver, start + 100ms) == expected
}
