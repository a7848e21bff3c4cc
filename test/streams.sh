#!/bin/sh
# Runs the built program on streams that go wrong.
set -u

expect_exit() { [ "$1" = "$2" ] && grep -q -- "$3" err || { echo "exit $1:"; cat err; exit 1; }; }

# A word that never ends is refused, and doesn't fill the memory.
timeout 60 "$PROGRAM" - < /dev/zero 2> err
expect_exit $? 1 'line 1: expected an address'

printf 'root 1\n1 A\n' | "$PROGRAM" - > /dev/full 2> err
expect_exit $? 3 'the output is incomplete'
