#!/bin/sh
# Measures the built program's peak memory where only real cores, files and pipes can show it.
set -eu
. "$(dirname "$0")/checks.sh"

if ! env time -f %M true 2> /dev/null; then
  echo "there's no GNU time" > "$SKIP_FILE"
  exit 0
fi

# Takes the most megabytes, and a snapshot and any options.
run_within() {
  most=$1
  shift
  STET_CORES=4 env time -f %M -o peak "$PROGRAM" "$@" > out
  [ "$(cat peak)" -le "${most}000" ] || { echo "$* took $(cat peak) KB, over $most MB"; exit 1; }
}

# Two lists each lead to a table of the same objects. With shortcuts the later table is met first,
# so every rerun has a long queue. One such queue makes 160 MB in all, and one a core makes 260.
awk 'BEGIN {
  size = 4000000; step = size / 40
  print "root 0\n0 Node 1", step + 1
  for (i = 1; i < size; i++) {
    printf "%d Node", i
    if (i == step) for (to = 5 * step + 1; to < size; to++) printf " %d", to
    if (i == 3 * step) for (to = size - 1; to > 5 * step; to--) printf " %d", to
    print (i < 5 * step && i != step ? " " i + 1 : "")
  }
}' > tables.txt
run_within 195 tables.txt
expect_line '4,000,000 reachable'
expect_line '^Recommended'

# Millions of spaced links are counted without being kept, if they're over the budget.
awk 'BEGIN {
  print "root 0\n0 Log 1"
  for (i = 1; i <= 4000000; i++) print i, "Node", (i < 4000000 ? i + 1 : "")
}' > list.txt
for mine in '' --mine=Log; do
  run_within 125 list.txt --every 1 $mine
  expect_line 'that spacing takes 3,999,999 links'
done

# With every other address a trillion higher, the same graph takes at most a quarter more.
for gap in 0 1e12; do
  awk -v gap=$gap 'function at(i) { return sprintf("%.0f", 16 * i + i % 2 * gap) }
    BEGIN { n = 500000; print "root 0"
      for (i = 0; i < n; i++) { s = at(i) " Node"
        for (k = 0; k < 30; k++) s = s " " at(int(rand() * n) % n); print s } }' > gap$gap.txt
done
run_within 120 gap0.txt
run_within $(($(cat peak) * 5 / 4000)) gap1e12.txt

# A dump with one array of 500 MB (0x1dcd6500 bytes), which is a root.
{
  printf 'JAVA PROFILE 1.0.2\0\0\0\0\4\0\0\0\0\0\0\0\0'
  printf '\14\0\0\0\0\35\315\145\23'
  printf '\5\0\0\0\20'
  printf '\43\0\0\0\20\0\0\0\0\35\315\145\0\10'
} > array.hprof
truncate -s +500000000 array.hprof
run_within 50 array.hprof
expect_line '1 reachable from 1 root'
cat array.hprof | run_within 50 -
expect_line '1 reachable from 1 root'

# With --mine, a busy service's dump takes at most a third more, even if every class is mine.
if command -v javac > /dev/null; then
  java -Xms1g -Xmn600m "$(dirname "$0")/../slow/BusyService.java" 30 scattered busy.hprof
  run_within 200 busy.hprof
  run_within $(($(cat peak) * 4 / 3000)) busy.hprof --mine B,c,j,s
  expect_line '^Where they are'
fi
