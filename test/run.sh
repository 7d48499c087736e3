#!/bin/sh
# Tests the output and exit codes of the built program, $PROGRAM. It runs in an empty folder.
set -eu

# Runs a command, saves what it prints in the files out and err, and checks its exit code.
expect_exit() {
  expected_code=$1
  shift
  code=0
  "$@" > out 2> err || code=$?
  if [ "$code" != "$expected_code" ]; then
    echo "$*: expected exit code $expected_code, but got $code: $(cat err)"
    exit 1
  fi
}

expect_text() {
  grep -qF -- "$2" "$1" || { echo "expected '$2' in $1, but got: $(cat "$1")"; exit 1; }
}

printf 'ncols 3\nnrows 1\nxllcorner 0\nyllcorner 0\ncellsize 1\n10 18 10\n' > tree.asc
expect_exit 0 "$PROGRAM" ground tree.asc
expect_text out '10.00 10.00 10.00'

expect_exit 2 "$PROGRAM" ground missing
expect_text err 'no such file or folder'

expect_exit 0 "$PROGRAM" --help
expect_text out usage

approach='--from 0,0.5 --to 3,0.5 --width 1 --slope 5 --splay 0'
expect_exit 0 "$PROGRAM" obstacles tree.asc $approach --height 18
expect_exit 1 "$PROGRAM" obstacles tree.asc $approach --height 12
expect_text out 'NOT CLEAR'

# A report that couldn't be written must not look like a clear approach.
if [ -w /dev/full ]; then
  expect_exit 3 sh -c '"$0" "$@" > /dev/full' "$PROGRAM" obstacles tree.asc $approach --height 18
fi
