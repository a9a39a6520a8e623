#!/bin/sh
# A program that says `must not panic` is released too. Its release proves more of the package's
# guards than another's does, since it doesn't take the package's word for any of them.
exec sh test/release/run.sh <<'PROGRAM'
must not panic

import ./every_call { make_every_call }
import ./other_work { do_other_work }

fn main() {
  make_every_call(7)
  do_other_work()
}
PROGRAM
