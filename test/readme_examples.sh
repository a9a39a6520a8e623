#!/bin/sh
# Users copy README.md's examples, so each has to be code that the tests run, line for line.
exec awk '
  function end_example() {
    if (example == "") return
    if (!index(tested, example "\n")) { print "no test has this example:" example; status = 1 }
    example = ""
    examples++
  }

  { line = $0; sub(/^ *(pub )?/, "", line) }
  line == "" { next }
  FILENAME != "README.md" { tested = tested "\n" line; next }
  /^    / { example = example "\n" line; next }
  { end_example() }

  END {
    end_example()
    if (!examples) { print "found no examples"; status = 1 }
    exit status
  }
' tests/link.tests tests/examples.tests README.md
