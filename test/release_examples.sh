#!/bin/sh
# A program that copies README.md's examples, and works out a time by multiplying, is released.
set -eu

examples=$(sh test/helpers/readme_blocks.sh stet 2)

sh test/helpers/release.sh '1 buffered' <<PROGRAM
import scope/credit { Amount, Receiver, Sender }

$examples

fn main() {
  start = Clock.monotonic()
  var link = Link { sender: Sender.new(5s), receiver: Receiver.new(1000, 1s) }
  link.open("log", 1000)
  link.add_job("log", 1, start)
  link.serve(start + 2 * 1s)
  Console.print("{link.receiver.shared.buffered} buffered")
}
PROGRAM
