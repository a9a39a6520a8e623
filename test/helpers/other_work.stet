// Work that has nothing to do with the package. release.sh gives this module to the programs that
// it releases.
import io
import json
import random

pub fn do_other_work() {
  input = io.read_stdin()
  var numbers = json.decode<List<Int>>("[3, 1, 2]")
  numbers.sort()
  Console.print("{1s * 2} {numbers} {input.size}")
  call_what_the_package_calls(numbers)
}

// What a release can prove of a library function can depend on whether the program runs it too. So
// this runs each one that the package names, even if only its claims do.
fn call_what_the_package_calls(take numbers: List<Int>) {
  var rng = random.new((Clock.monotonic() - MonotonicTime.distant_past()).micros())
  rng.shuffle(edit numbers)
  first = numbers.first().map(n => min(n, 2)) else 0
  numbers.insert(0, max(first.checked_add(1) else Int.max_value(), 0))
  numbers.push(numbers.filter_map(n => u8.of(n)).sum(n => Int(n) % 2))

  var counts = Map<Int, Int>(), seen = Set<Int>()
  for n in numbers { counts[n] = counts.get(first) else n }
  if counts.has(first) { counts.swap_remove(first) }
  for n in counts.keys() + counts.values() { seen.add(n) }
  if replace(edit seen, Set()).into_list().is_empty() { Console.print("no numbers are left") }
}
