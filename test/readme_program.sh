#!/bin/sh
# A newcomer who follows README.md's "A first program", word for word, sees just what it says.
set -eu

setup=$(sh test/helpers/readme_blocks.sh sh 1 1)
program=$(sh test/helpers/readme_blocks.sh stet 1 1)
run=$(sh test/helpers/readme_blocks.sh sh 2 2)
expected=$(sh test/helpers/readme_blocks.sh text 1 1)

package=$PWD
folder=$(mktemp -d)
trap 'rm -rf "$folder"' EXIT

cd "$folder"
eval "$(printf '%s\n' "$setup" | sed 's/DIR/"$package"/')"
printf '%s\n' "$program" >src/main.stet
printed=$(eval "$run")
if [ "$printed" != "$expected" ]; then
  printf '%s\n' "expected:" "$expected" "but the program printed:" "$printed"
  exit 1
fi
