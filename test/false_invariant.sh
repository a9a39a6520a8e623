#!/bin/sh
# The claims of Receiver.announcements rest on its loop's invariants. This adds a false one to a copy
# of the package, and expects the proof run to refuse it. The copy has no demo or tests, so the
# refusal doesn't depend on what they happen to call.
set -eu

copy=$(mktemp -d)
trap 'rm -rf "$copy"' EXIT
cp -R ./*.stet proofs "$copy"

# It holds until the third message, so checking only the loop's start would miss it.
planted='    invariant credits.size < 3'
awk -v planted="$planted" '
  /^pub fn Receiver.announcements/ { is_inside = 1 }
  is_inside && /^    invariant / { print planted; is_inside = 0 }
  { print }
' receiver.stet >"$copy/receiver.stet"

cd "$copy"
line=$(grep -nxF "$planted" receiver.stet | cut -d: -f1)
if [ -z "$line" ]; then
  echo "found no invariant in Receiver.announcements"
  exit 1
fi

# 3 means that the code compiles, but something isn't proved.
status=0
report=$(stet prove --thorough 2>&1) || status=$?
if [ "$status" -ne 3 ] || ! printf '%s\n' "$report" | grep -q "^receiver.stet:$line: "; then
  printf '%s\n' "$report" "the false invariant at line $line wasn't refused (exit status $status)"
  exit 1
fi
