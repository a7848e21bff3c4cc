#!/bin/sh
# Runs the built program on a dump from a real JVM, whose lists have known lengths.
set -eu
. "$(dirname "$0")/checks.sh"

if ! command -v javac > /dev/null; then
  echo "there's no JDK" > "$SKIP_FILE"
  exit 0
fi

java "$(dirname "$0")/../examples/CallCenter.java" 100000 calls.hprof
"$PROGRAM" calls.hprof > out
expect_line 'linked list  *100,000  CallCenter$AuditEntry .* class CallCenter$'
expect_line 'linked list  *50,000  java.util.LinkedList$Node .* java.util.LinkedList$'
expect_line '^Recommended'

# Only a weak reference holds the drafts.
if grep 'CallCenter$Draft' out; then exit 1; fi

cat calls.hprof | "$PROGRAM" - | diff out -
