#!/bin/sh
# However far apart a heap's objects are, and whatever form it comes in, it has the same report and
# takes at most 40 more bytes for each object. A byte for each reference would be 30 of those.
set -eu

if ! command -v python3 > /dev/null || ! env time -f %M true 2> /dev/null; then
  echo "there's no Python, or no GNU time" > "$SKIP_FILE"
  exit 0
fi

objects=500000
for form in listing 1 150; do
  for layout in near halves scattered; do
    python3 "$(dirname "$0")/../slow/far_heap.py" $objects $layout $form > heap
    STET_CORES=4 env time -f %M -o $layout.file "$PROGRAM" heap > $layout.out
    cat heap | STET_CORES=4 env time -f %M -o $layout.pipe "$PROGRAM" - | diff $layout.out -
    diff near.out $layout.out

    for source in file pipe; do
      extra=$((($(cat $layout.$source) - $(cat near.$source)) * 1000 / objects))
      [ $extra -le 40 ] || { echo "$form, $layout, from a $source: $extra more bytes each"; exit 1; }
    done
  done
done
