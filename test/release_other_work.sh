#!/bin/sh
# Unrelated work doesn't stop a program that makes every call from being released.
set -eu

for identifiers in numbers records; do sh test/helpers/every_call.sh $identifiers other_work; done
