#!/bin/sh
# Tests the output and exit codes of the built program, $PROGRAM. It runs in an empty folder.
set -eu

# Runs a command, saves what it prints in the files out and err, and checks its exit code.
expect_exit() {
  expected_code=$1
  shift
  code=0
  "$@" > out 2> err || code=$?
  if [ "$code" != "$expected_code" ]; then
    echo "$*: expected exit code $expected_code, but got $code: $(cat err)"
    exit 1
  fi
}

expect_text() {
  grep -qF -- "$2" "$1" || { echo "expected '$2' in $1, but got: $(cat "$1")"; exit 1; }
}

printf 'bitrate 250000\nlimit 6.4%%\nvalue speed engine 64 10ms dash\n' > truck
expect_exit 0 "$PROGRAM" truck
expect_text out 'ACCEPTABLE: the bus load is 6.40%'
expect_text out 'dash, to read speed'

echo 'value oil engine 1 1s' >> truck
expect_exit 1 "$PROGRAM" < truck
expect_text out 'REJECTED: the bus load is 6.47%'

expect_exit 2 "$PROGRAM" missing
expect_text err 'no such file or folder'

expect_exit 0 "$PROGRAM" --help
expect_text out usage
