test "consuming data grants as much again" {
  var window = Window(10)
  window.receive(7)
  expect window.limit() == 10 and window.credit() == 3
  window.consume(4)
  expect window.limit() == 14 and window.credit() == 7
}

test "a window grows at once" {
  var window = Window(10)
  window.resize(25)
  expect window.room == 25 and window.limit() == 25
}

test "a window shrinks only as data is consumed" {
  var window = Window(10)
  window.resize(4)
  window.receive(10)
  expect window.room == 10
  window.consume(5)
  expect window.room == 5 and window.limit() == 10
  window.consume(5)
  expect window.room == 4 and window.limit() == 14
}

test "growing back cancels a pending shrink without granting twice" {
  var window = Window(10)
  window.resize(4)
  window.resize(10)
  expect window.limit() == 10
}

test "the limit stops at the largest total" {
  var window = Window(max_total)
  window.receive(5)
  window.consume(5)
  expect window.limit() == max_total and window.credit() == max_total - 5
}
