# Adds this package to a new project, as README.md says, and releases and runs the program that's on
# standard input. That release proves the package's guards again, for the program's own identifiers,
# and may assume less than the package's own proof run does. The program gets no input, and what it
# prints is all that goes to standard output.
set -eu

package=$PWD
folder=$(mktemp -d)
trap 'rm -rf "$folder"' EXIT

cd "$folder"
stet new app tool empty >&2
cd app
stet add "$package" scope/credit >&2
sed 's,^import credit ,import scope/credit ,' "$package/test/release/every_call.stet" \
  >src/every_call.stet
cp "$package/test/release/other_work.stet" src
cat >src/main.stet
stet release >&2
out/main </dev/null
