#!/bin/sh
# A program that makes every call, with records as identifiers, is released and runs, with and
# without other work.
set -eu

sh test/release/run.sh <<'PROGRAM'
import ./every_call { make_every_call }

data Connection { host: Text, port: u16 }

fn main() { make_every_call(Connection { host: "example.org", port: 443 }) }
PROGRAM

sh test/release/run.sh <<'PROGRAM'
import ./every_call { make_every_call }
import ./other_work { do_other_work }

data Connection { host: Text, port: u16 }

fn main() {
  make_every_call(Connection { host: "example.org", port: 443 })
  do_other_work()
}
PROGRAM
