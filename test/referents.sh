#!/bin/sh
# Runs the built program on a real JVM's soft and finalizer references.
set -eu
. "$(dirname "$0")/checks.sh"

if ! command -v javac > /dev/null; then
  echo "there's no JDK" > "$SKIP_FILE"
  exit 0
fi

# Takes the class of a chain.
expect_held_softly() {
  address=$(awk -v class="Referents\$$1" '$2 == "linked" && $5 == class { print $6 }' out)
  expect_line "^  The chain at $address is held only by a soft or finalizer reference.$"
  expect_no_line "0x.*0x.* Referents\$$1$"
}

# The young generation holds everything, so that no collection finalizes the dropped object.
report_on() {
  java -Xms256m -Xmn128m Referents "$1" "$1.hprof"
  "$PROGRAM" "$1.hprof" -w 16 -l 4 > out
  cat "$1.hprof" | "$PROGRAM" - -w 16 -l 4 | diff out -
}

javac -d . "$(dirname "$0")/Referents.java"

for case in soft dropped; do
  report_on $case
  expect_held_softly Call
  expect_line '^No shortcuts are recommended'
done

for case in twice owned; do
  report_on $case
  expect_gain_over 4
  expect_no_line 'held only'
done

# The mark finds the owner through the queue of finalizers, which doesn't keep it alive.
expect_no_line 'Finalizer  *0x'

report_on beside
expect_gain_over 3
expect_held_softly Draft

"$PROGRAM" beside.hprof -w 16 --every 5000 > out
expect_gain_over 3
expect_held_softly Draft

# Links into the ordinary list spread to the soft one.
report_on views
"$PROGRAM" views.hprof > out
expect_gain_over 10
expect_held_softly Draft
