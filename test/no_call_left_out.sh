#!/bin/sh
# A release only proves the calls that its program makes, so a new call has to be added to the
# program that the release_ scripts use.
set -eu

program=test/helpers/every_call.stet

# Each is a pattern such as Sender(<Id>)?\.open, which also matches sender.open when case is ignored.
calls=$(sed -nE 's/^pub fn (Sender|Receiver)\.([a-z_0-9]+).*/\1(<Id>)?\\.\2/p' ./*.stet)
if [ -z "$calls" ]; then
  echo "found no calls"
  exit 1
fi

printf '%s\n' "$calls" | while read -r call; do
  if ! grep -qiE "$call\(" "$program"; then
    printf '%s\n' "$program has no call that matches $call"
    exit 1
  fi
done
