#!/bin/sh
# Users copy README.md's examples, so each has to be code that the tests run, line for line. The
# first is a whole program, which readme_program.sh runs instead.
exec awk '
  { line = $0; sub(/^ *(pub )?/, "", line) }
  line == "" { next }
  FILENAME != "README.md" { tested = tested "\n" line; next }
  $0 == "```stet" { is_inside = 1; example = ""; examples++; next }
  !is_inside { next }
  $0 != "```" { example = example "\n" line; next }

  { is_inside = 0 }
  examples > 1 && !index(tested, example "\n") { print "no test has this example:" example; status = 1 }

  END {
    if (examples < 2) { print "found no examples"; status = 1 }
    exit status
  }
' tests/link.tests README.md
