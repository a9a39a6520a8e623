# Adds this package to a new project, as README.md says, and releases and runs the program that's on
# standard input. That release proves the package's guards again, for the program's own identifiers,
# and may assume less than the package's own proof run does. The program gets no input. If there's an
# argument, the program has to print just that.
set -eu

package=$PWD
folder=$(mktemp -d)
trap 'rm -rf "$folder"' EXIT

cd "$folder"
stet new app tool empty
cd app
stet add "$package" scope/credit
sed 's,^import credit ,import scope/credit ,' "$package/test/helpers/every_call.stet" \
  >src/every_call.stet
cp "$package/test/helpers/other_work.stet" src
cat >src/main.stet
stet release

printed=$(out/main </dev/null)
if [ $# -gt 0 ] && [ "$printed" != "$1" ]; then
  printf '%s\n' "expected:" "$1" "but the program printed:" "$printed"
  exit 1
fi
