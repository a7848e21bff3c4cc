# The checks that the scripts share. Each looks at the report in the file `out`.
# This file has no #! line, so it isn't run as a test.

fail() { echo "$1, in:"; cat out; exit 1; }

expect_line() { grep -q -- "$1" out || fail "expected '$1'"; }
expect_no_line() { ! grep -q -- "$1" out || fail "didn't expect '$1'"; }

# The gain for the most workers is the report's last word.
expect_gain_over() {
  tail -1 out | awk -v least="$1" '{ exit !($NF + 0 > least) }' || fail "expected a gain over $1"
}
