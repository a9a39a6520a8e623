#!/bin/sh
# A release can fail just because its program runs a library function that the package's claims name.
# So once the package names a new one, the other work of the release_ scripts has to run it.
set -eu

program=test/helpers/other_work.stet

# Users can't import proved.stet.
source=$(for file in ./*.stet line/*.stet; do
  [ "$file" = ./proved.stet ] || sed 's,//.*,,' "$file"
done)

# Cases of variants look like calls, and the last three can't be run.
own=$(printf '%s\n' "$source" | sed -nE 's/.*fn ([A-Za-z]+\.)?([a-z_0-9]+).*/\2/p'
  printf '%s\n' no_credit shared some stream all_distinct identical proof_only)

calls=$(printf '%s\n' "$source" | grep -oE '[A-Za-z_0-9]+\(' | grep '^[a-z]' | tr -d '(' |
  sort -u | grep -vxF "$own" || true)
if [ -z "$calls" ]; then
  echo "found no calls"
  exit 1
fi

for call in $calls; do
  if ! grep -qE "[^a-z_0-9]$call\(" "$program"; then
    echo "$program doesn't call $call"
    exit 1
  fi
done
