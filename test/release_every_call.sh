#!/bin/sh
# A program that makes every call, and does nothing else, is released and runs.
set -eu

for identifiers in numbers records; do sh test/helpers/every_call.sh $identifiers; done
