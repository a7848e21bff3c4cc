#!/bin/sh
# Runs the built program on a busy service's heap, which is large enough for every core to take part.
# The report mustn't depend on how many do, or on whether the snapshot is a file or a stream.
set -eu
. "$(dirname "$0")/checks.sh"

if ! command -v javac > /dev/null || ! command -v python3 > /dev/null; then
  echo "there's no JDK, or no Python" > "$SKIP_FILE"
  exit 0
fi

# Takes a snapshot, and prefixes for all of its classes.
check() {
  "$PROGRAM" "$1" > out
  STET_CORES=1 "$PROGRAM" "$1" | diff out -
  "$PROGRAM" - < "$1" | diff out -
  cat "$1" | "$PROGRAM" - | diff out -
  expect_line 'linked list  *200,000  .*Entry'
  expect_line 'linked list  *50,000  .*Node'
  expect_line 'narrow passage  *20,00.  .*Stage'

  # With --mine it's the same up to the fields, even if every class is mine.
  mine=$2
  "$PROGRAM" "$1" --mine $mine > with_mine
  cat "$1" | STET_CORES=1 "$PROGRAM" - --mine $mine | diff with_mine -
  sed '/^Shortcut sets/,$d' out > chains
  sed '/^Where they are/,$d' with_mine | diff chains -
  grep -q '^  steps bridged .* field$' with_mine
}

generators="$(dirname "$0")/../slow"
for layout in ordered scattered unsorted; do
  python3 "$generators/busy_service.py" 10 $layout > heap.txt
  check heap.txt C,E,H,I,L,N,S

  # Where the objects lie makes no difference to the ticks.
  sed 's/ *0x.*//' out > $layout
  diff ordered $layout
done

for layout in ordered scattered; do
  java -Xms512m -Xmn256m "$generators/BusyService.java" 10 $layout $layout.hprof
  check $layout.hprof B,c,j,s
done
