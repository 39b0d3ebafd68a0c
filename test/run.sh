#!/bin/sh
# Tests the output and exit codes of the built program, $PROGRAM. It runs in an empty folder.
set -eu

# Runs a command, saves what it prints in the files out and err, and checks its exit code.
expect_exit() {
  expected_code=$1
  shift
  code=0
  "$@" > out 2> err || code=$?
  if [ "$code" != "$expected_code" ]; then
    echo "$*: expected exit code $expected_code, but got $code: $(cat err)"
    exit 1
  fi
}

expect_text() {
  grep -qF -- "$2" "$1" || { echo "expected '$2' in $1, but got: $(cat "$1")"; exit 1; }
}

printf 'states: E, ES\nE + S <-> ES : k1, k-1\nES -> E + P : k2\n' > simple
expect_exit 0 "$PROGRAM" simple
expect_text out 'ES = k1 [S] / D'

{ cat simple; echo 'states: X'; } > split
expect_exit 1 "$PROGRAM" split
expect_text err 'group 1: E, ES'
expect_text err 'group 2: X'

expect_exit 2 "$PROGRAM" missing
expect_text err 'no such file or folder'

# Output is lost if the disk is full or standard output is closed. A short derivation is lost when
# it's flushed, and a long one while it's being written.
{ cat simple; for n in $(seq 2000); do echo "ES -> E + P : long_name_for_a_constant_$n"; done; } > long
for file in simple long; do
  expect_exit 3 sh -c '"$PROGRAM" "$1" >&-' sh "$file"
  expect_text err 'the output is incomplete'
  if [ -c /dev/full ]; then
    expect_exit 3 sh -c '"$PROGRAM" "$1" > /dev/full' sh "$file"
    expect_text err 'the output is incomplete'
  fi
done

expect_exit 0 "$PROGRAM" --help
expect_text out usage
