// Lines up "a", "b" and "c" for 10 each.
fn line_of_three(credit: Amount) -> Line<Text> {
  var line = Line<Text>.new()
  for stream in ["a", "b", "c"] { line.update(stream, 10, credit) }
  line
}

fn listed(line: Line<Text>, credit: Amount) -> Text {
  line.places(credit).map(place => "{place.stream} {place.set_aside}/{place.cost}").join(", ")
}

test "credit is set aside from the front, and only the rest is free" {
  (credit, expected, free) = each(
    (0, "a 0/10, b 0/10, c 0/10", 0),
    (10, "a 10/10, b 0/10, c 0/10", 0),
    (19, "a 10/10, b 9/10, c 0/10", 0),
    (30, "a 10/10, b 10/10, c 10/10", 0),
    (34, "a 10/10, b 10/10, c 10/10", 4),
  )

  line = line_of_three(credit)
  expect listed(line, credit) == expected and line.free(credit) == free
}

test "a stream can leave from anywhere, and its credit passes to those behind it" {
  (stream, expected) = each(
    ("a", "b 10/10, c 5/10, d 0/1"),
    ("b", "a 10/10, c 5/10, d 0/1"),
    ("c", "a 10/10, b 5/10, d 0/1"),
    ("stranger", "a 10/10, b 5/10, c 0/10, d 0/1"),
  )

  var line = line_of_three(15)
  line.update(stream, none, 15)
  line.update("d", 1, 15)
  expect listed(line, 15) == expected
}

test "the same cost or less keeps a place, and more goes to the back" {
  (cost, expected) = each(
    (10, "a 10/10, b 5/10, c 0/10"),
    (4, "a 4/4, b 10/10, c 1/10"),
    (11, "b 10/10, c 5/10, a 0/11"),
  )

  var line = line_of_three(15)
  line.update("a", cost, 15)
  expect listed(line, 15) == expected
}

test "the front stream has its turn once its whole cost is set aside" {
  expect Line<Text>.new().next_turn() is none
  var line = line_of_three(9)
  expect line.next_turn() is none
  line.share_out(10)
  expect line.next_turn() == Turn { stream: "a", cost: 10 }
}

test "a raised cost keeps its place, and is covered by the free credit or waits for the rest" {
  (credit, stream, amount, expected) = each(
    (34, "a", 4, "a 14/14, b 10/10, c 10/10"),
    (34, "c", 5, "a 10/10, b 10/10, c 14/15"),
    (20, "b", 1, "a 10/10, b 10/11, c 0/10"),
    (15, "a", 0, "a 10/10, b 5/10, c 0/10"),
    (15, "b", 1, "a 10/10, b 5/11, c 0/10"),
    (15, "c", 1, "a 10/10, b 5/10, c 0/11"),
  )

  var line = line_of_three(credit)
  expect line.can_raise(stream, amount, credit)
  line.raise(stream, amount, credit)
  expect listed(line, credit) == expected
}

test "a cost can't be raised with credit that's set aside for a stream behind" {
  (credit, stream, amount) = each((11, "a", 1), (20, "a", 1), (21, "b", 1), (34, "a", 5))
  expect not line_of_three(credit).can_raise(stream, amount, credit)
}
