#!/bin/sh
# A program that says `must not panic` is released too. Its release proves more of the package's
# guards than another's does, since it doesn't take the package's word for any of them.
exec sh test/helpers/every_call.sh numbers other_work no_panics
