#!/bin/bash
# Times a build on a busy service's heap of twelve million objects, in each form and layout. Given
# an earlier build too, it times both and checks that their reports are the same.
#
#     slow/time_load.sh PROGRAM [EARLIER_PROGRAM]
set -eu

here="$(dirname "$0")"
work="$(mktemp -d)"
trap 'rm -r "$work"' EXIT

for snapshot in ordered.hprof scattered.hprof ordered.txt scattered.txt unsorted.txt; do
  file="$work/$snapshot"
  case $snapshot in
    *.hprof) java -Xms3g -Xmn2g "$here/BusyService.java" 100 "${snapshot%.*}" "$file" ;;
    *.txt) python3 "$here/busy_service.py" 100 "${snapshot%.*}" > "$file" ;;
  esac

  for program in "$@"; do
    TIMEFORMAT="$snapshot: %R s for $program"
    time "$program" "$file" > "$work/report"
    if [ "$program" = "$1" ]; then cp "$work/report" "$work/first"; fi
    diff "$work/first" "$work/report"
  done

  rm "$file"
done
