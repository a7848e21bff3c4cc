#!/bin/sh
# Runs the built program on a listing that comes down a pipe.
set -eu

printf 'root 1\n1 Log 2\n2 Call\n' | "$PROGRAM" - > out
grep -q '2 objects' out
