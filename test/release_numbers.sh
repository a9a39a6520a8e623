#!/bin/sh
# A program that makes every call, with whole numbers as identifiers, is released and runs, with and
# without other work.
set -eu

sh test/release/run.sh <<'PROGRAM'
import ./every_call { make_every_call }

fn main() { make_every_call(7) }
PROGRAM

sh test/release/run.sh <<'PROGRAM'
import ./every_call { make_every_call }
import ./other_work { do_other_work }

fn main() {
  make_every_call(7)
  do_other_work()
}
PROGRAM
