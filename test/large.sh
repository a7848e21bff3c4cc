#!/bin/sh
# Runs the built program on millions of objects, in the shapes that are deepest and widest.
set -eu
. "$(dirname "$0")/checks.sh"

awk -v calls=1000000 -f "$(dirname "$0")/../examples/call_center.awk" | "$PROGRAM" - > out
expect_line '3,100,002 reachable from 1 root'
expect_line 'linked list  *1,000,000  Call  *10  *2 CallLog$'
expect_line 'narrow passage  *100,000  Stage, Handler'

# With the shortcuts, 32 workers are almost never idle: 3,100,002 / 32 is 96,875.06.
expect_line '^ *32  *1,0[0-9,]*  *96,8[0-9][0-9]  3,100,002 '

# The log has a million calls, and the passage 100,000 objects: 199 and 19 links.
awk -v calls=1000000 -f "$(dirname "$0")/../examples/call_center.awk" \
  | "$PROGRAM" - --every 5000 -l 218 > out
expect_line '^Recommended: 218 shortcuts'
expect_line '^ *995,002  1 Dispatcher  995010 Call$'

# One array, on one line, with a small object behind each item.
awk 'BEGIN {
  printf "root 0\n0 Array"
  for (i = 1; i <= 2000000; i++) printf " %d", i
  for (i = 1; i <= 2000000; i++) printf "\n%d Item %d\n%d Name", i, i + 2000000, i + 2000000
}' | "$PROGRAM" - > out
expect_line '^ *32  *125,001  *4,000,001  *31 '
expect_line '^No shortcuts are recommended'

# One object of mine, with a field for each of 400,000 lists.
awk 'BEGIN {
  printf "root 0\n0 Hub"
  for (i = 1; i <= 6400000; i += 16) printf " %d", i
  for (i = 1; i <= 6400000; i++) printf "\n%d Node %s", i, i % 16 ? i + 1 : ""
}' | timeout 60 "$PROGRAM" - -w 1000000 --mine Hub > out
expect_line '^  and 399,990 more fields'
