#!/bin/sh
# The claims of Receiver.announcements and Line.places rest on loops' invariants. This adds a false
# one to each loop in a copy of the package, and expects the proof run to refuse it. The copy has no
# demo, and none of tests/, so the refusal doesn't depend on what they happen to call.
set -eu

copy=$(mktemp -d)
trap 'rm -rf "$copy"' EXIT

# Takes a file, a function in it, and how many items its loop has added.
expect_refusal() {
  file=$1 function=$2 added=$3
  cp -R ./*.stet line proofs "$copy"

  # It holds until the third item, so checking only the loop's start would miss it.
  planted="    invariant $added < 3"
  awk -v planted="$planted" -v start="fn $function(" '
    index($0, start) { is_inside = 1 }
    is_inside && /^    invariant / { print planted; is_inside = 0 }
    { print }
  ' "$file" >"$copy/$file"

  line=$(grep -nxF "$planted" "$copy/$file" | cut -d: -f1)
  if [ -z "$line" ]; then
    echo "found no invariant in $function"
    exit 1
  fi

  # 3 means that the code compiles, but something isn't proved.
  status=0
  report=$(cd "$copy" && stet prove --thorough 2>&1) || status=$?
  if [ "$status" -ne 3 ] || ! printf '%s\n' "$report" | grep -q "^$file:$line: "; then
    printf '%s\n' "$report" "the false invariant at $file:$line wasn't refused (exit status $status)"
    exit 1
  fi
}

expect_refusal receiver.stet Receiver.announce_streams 'credits.size - start'
expect_refusal line.stet Line.places places.size
