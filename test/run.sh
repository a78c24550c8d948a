#!/bin/sh
# Tests the output and exit codes of the built program, $PROGRAM. It runs in an empty folder.
set -eu
examples=$(dirname "$0")/../examples

# Runs a command, saves what it prints in the files out and err, and checks its exit code.
expect_exit() {
  expected_code=$1
  shift
  code=0
  "$@" > out 2> err || code=$?
  if [ "$code" != "$expected_code" ]; then
    echo "$*: expected exit code $expected_code, but got $code: $(cat err)"
    exit 1
  fi
}

expect_text() {
  grep -qF -- "$2" "$1" || { echo "expected '$2' in $1, but got: $(cat "$1")"; exit 1; }
}

expect_exit 0 "$PROGRAM" "$examples/rules.txt" "$examples/households.csv" --to 60000
expect_text out 'Worse off than on lower earnings: 32,000 <= earnings < 33,555 5/9'
expect_text out 'school_meals costs 1,400: it goes from 1,400 to 0, and depends on food_aid.'

printf 'benefit a\n  add b\nbenefit b\n  add a\n' > circle
expect_exit 1 "$PROGRAM" circle "$examples/households.csv" --to 100
expect_text err 'circle:1: rules depend on each other in a circle: a -> b -> a'

expect_exit 2 "$PROGRAM" missing "$examples/households.csv" --to 100
expect_text err 'no such file or folder'

expect_exit 0 "$PROGRAM" --help
expect_text out usage
