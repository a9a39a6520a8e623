#!/bin/sh
# A program that adds to a cost is released, whether or not it goes on to do something unrelated.
set -eu

# Takes the program's last line, and what it has to print.
release() {
  sh test/helpers/release.sh "$2" <<PROGRAM
import scope/credit { Receiver, Sender }

fn main() {
  now = Clock.monotonic()
  var sender = Sender<Text>.new(5s), receiver = Receiver<Text>.new(100, 1s)
  receiver.open(sender.open("log"), size: 60)
  for message in receiver.announcements(now) { sender.accept(message) }
  sender.wait_in_line("log", 10, now)
  sender.add_to_cost("log", 15)
  sender.send("log", 25)
  $1
}
PROGRAM
}

release '' ''
release 'Console.print("{1s * 2}")' 2s
