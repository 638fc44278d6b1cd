#!/bin/sh
# Tests the output and exit codes of the built program, $PROGRAM. It runs in an empty folder.
set -eu

# Runs a command, saves what it prints in the files out and err, and checks its exit code.
expect_exit() {
  expected_code=$1
  shift
  code=0
  "$@" > out 2> err || code=$?
  if [ "$code" != "$expected_code" ]; then
    echo "$*: expected exit code $expected_code, but got $code: $(cat err)"
    exit 1
  fi
}

expect_text() {
  grep -qF -- "$2" "$1" || { echo "expected '$2' in $1, but got: $(cat "$1")"; exit 1; }
}

example="$(dirname "$0")/../examples/coast.json"

expect_exit 0 "$PROGRAM" compare "$example"
expect_text out '10,000 years from seed 2027'
mv out first
expect_exit 0 "$PROGRAM" compare "$example"
diff first out

# The seed gives the figures that README.md shows, so a change to the draws can't go unnoticed.
sed -n '/^    Lowest funds/,/^$/s/^    //p' "$(dirname "$0")/../README.md" > shown
expect_text shown Tower
sed -n '/^Lowest funds/,/^$/{/./p;}' out | diff shown -

expect_exit 2 "$PROGRAM" compare missing
expect_text err 'no such file or folder'

expect_exit 0 "$PROGRAM" --help
expect_text out usage
