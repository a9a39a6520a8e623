#!/bin/sh
# A program that makes every call, with whole numbers as identifiers, is released and runs.
exec sh test/release/run.sh <<'PROGRAM'
import ./every_call { make_every_call }

fn main() { make_every_call(7) }
PROGRAM
