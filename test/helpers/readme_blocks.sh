# Prints README.md's blocks of code in one language, each followed by a blank line. It takes the
# language, the number of the first block to print, from 1, and that of the last, if any are left out.
exec awk -v language="$1" -v first="$2" -v last="${3-}" '
  $0 == "```" language { number++; is_wanted = number >= first && (last == "" || number <= last); next }
  $0 == "```" && is_wanted { is_wanted = 0; found++; print "" }
  is_wanted { print }
  END { if (!found) { print "README.md has no such block" >"/dev/stderr"; exit 1 } }
' README.md
