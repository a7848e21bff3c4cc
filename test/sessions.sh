#!/bin/sh
# Lists that many threads hold softly may take five times as long as those that they hold directly.
set -eu

if ! command -v javac > /dev/null || ! env time -f %U true 2> /dev/null; then
  echo "there's no JDK, or no GNU time" > "$SKIP_FILE"
  exit 0
fi

# Takes a dump and options. Other scripts run beside this one, so it goes by the processor's time.
seconds_for() {
  STET_CORES=1 env time -f '%U %S' -o times "$PROGRAM" "$@" > out
  grep -q '^Shortcut sets tried' out
  awk '{ print $1 + $2 }' times
}

javac -d . "$(dirname "$0")/Sessions.java"
for held in softly directly; do java -Xmx1g Sessions $held 400 $held.hprof; done

for options in '--every 5000 -l 400' '-l 800'; do
  soft=$(seconds_for softly.hprof $options)
  direct=$(seconds_for directly.hprof $options)
  awk "BEGIN { exit !($soft <= 5 * $direct) }" || { echo "$options: $soft s against $direct s"; exit 1; }
done
