#!/bin/sh
# Runs the built program with --mine, on a real JVM's dumps and on long lists.
set -eu
. "$(dirname "$0")/checks.sh"

if ! command -v javac > /dev/null; then
  echo "there's no JDK" > "$SKIP_FILE"
  exit 0
fi

rows_under() { sed -n "/^$1/,/^\$/p" out | sed '1,2d;$d'; }

# Takes the least gain, and a pattern that every link has to match.
expect_links() {
  expect_gain_over "$1"
  if rows_under Recommended | grep -E -v -- "$2"; then fail "those links don't match '$2'"; fi
}

# Takes a case and options. The young generation holds everything, so that nothing is collected.
report_on() {
  name=$1
  shift
  java -Xms256m -Xmn128m Keepers "$name" "$name.hprof"
  "$PROGRAM" "$name.hprof" --mine Keepers "$@" > out
  cat "$name.hprof" | "$PROGRAM" - --mine Keepers "$@" | diff out -
}

javac -d . "$(dirname "$0")/Keepers.java"

report_on desks -w 128 -l 32
rows_under Where | head -3 | awk '{ $1 = ""; print }' > rows
diff rows - << 'END'
 1 20,000 static Keepers.audit
 16 240,000 Keepers$Desk.history
 8 80,000 Keepers$Desk.waiting
END
expect_links 1.9 '^ *[0-9,]+  0x[0-9a-f]+ (Keepers\$Desk .*\.(history|waiting)|class Keepers .*\.audit)$'

# Those chains have 20,000, 15,000 and 10,000 objects, which take 3, 2 and 1 links each.
"$PROGRAM" desks.hprof --mine Keepers -w 128 --every 5000 > out
expect_line '^Recommended: 43 shortcuts'
expect_links 1.9 '^ *[0-9,]+  0x[0-9a-f]+ (Keepers\$Desk .*\.(history|waiting)|class Keepers .*\.audit)$'

report_on cache -w 16 -l 4
expect_line 'held only by a soft'
expect_links 4 '^ *[0-9,]+  0x[0-9a-f]+ Keepers\$Cache .* Keepers\$Cache.entries$'

report_on twice -w 16 -l 4
expect_line '%  *1  *100,000  static Keepers.soft$'
expect_links 4 '^ *[0-9,]+  0x[0-9a-f]+ class Keepers .* static Keepers.soft$'

# The upper shelf's list gets a link to its last object, and the soft one below gets none.
for links in 2 1; do
  rm -f shelves.hprof
  report_on shelves -l $links
  expect_links 1.44 '^ *90,000  0x[0-9a-f]+ Keepers\$Shelf .* Keepers\$Shelf.items$'
done

report_on handles -w 16 -l 4
expect_line 'linked list  *100,0..  java.lang.ref.Finalizer '
expect_line '%  *[0-9]*  *100,...  (not in your code)$'
if rows_under Recommended | grep Finalizer; then fail "a link leads to a finalizer"; fi

awk 'BEGIN {
  print "root 1 2\n1 acme.Log 100000\n2 jdk.Cleaner 200000"
  for (i = 100000; i < 200000; i++) print i, "jdk.Node", (i < 199999 ? i + 1 : "")
  for (i = 200000; i < 225000; i++) print i, "jdk.Entry", (i < 224999 ? i + 1 : "")
}' | "$PROGRAM" - -w 16 -l 4 --mine acme. > out
expect_links 3 '^ *[0-9,]+  1 acme.Log  1[0-9]{5} jdk.Node  acme.Log#1$'
