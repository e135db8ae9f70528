#!/bin/sh
# Tests the output and exit codes of the built program, $PROGRAM. It runs in an empty folder.
set -eu

# Runs a command, saves what it prints in the files out and err, and checks its exit code.
expect_exit() {
  expected_code=$1
  shift
  code=0
  "$@" > out 2> err || code=$?
  if [ "$code" != "$expected_code" ]; then
    echo "$*: expected exit code $expected_code, but got $code: $(cat err)"
    exit 1
  fi
}

expect_text() {
  grep -qF -- "$2" "$1" || { echo "expected '$2' in $1, but got: $(cat "$1")"; exit 1; }
}

printf 'days 1 from mon\nshift D 09:00-17:00\ncover 1 D\nrest 11h\n' > ward
expect_exit 0 "$PROGRAM" ward
expect_text out 'day 1 (mon), D: 1 short of the 1 needed'

expect_exit 2 "$PROGRAM" ward --moves many
expect_text err '--moves'

if [ -w /dev/full ]; then
  expect_exit 3 sh -c '"$PROGRAM" ward > /dev/full'
  expect_text err 'the output is incomplete'
fi

expect_exit 2 "$PROGRAM" missing
expect_text err 'no such file or folder'

expect_exit 0 "$PROGRAM" --help
expect_text out usage
