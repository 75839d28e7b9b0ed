#!/bin/sh
# Tests the output and exit codes of the built program, $PROGRAM. It runs in an empty folder.
set -eu

# Runs a command, saves what it prints in the files out and err, and checks its exit code.
expect_exit() {
  expected_code=$1
  shift
  code=0
  "$@" > out 2> err || code=$?
  if [ "$code" != "$expected_code" ]; then
    echo "$*: expected exit code $expected_code, but got $code: $(cat err)"
    exit 1
  fi
}

expect_text() {
  grep -qF -- "$2" "$1" || { echo "expected '$2' in $1, but got: $(cat "$1")"; exit 1; }
}

printf 'section T 2 Tubas\nstart A\nline 0,0 to 4,0\nmove 4 to B\nline 0,8 to 4,8\n' > hurried
expect_exit 1 "$PROGRAM" hurried
expect_text out 'Overlong stride: T2 on beats 1-4, at 4 to 5'

# In this show for 1,000, the least walking would give 27 people an overlong stride.
{
  echo 'clearance 0.01'
  for letter in A B C D E F G H I J; do echo "section $letter 100 Winds"; done
  echo 'start Block'
  for rank in $(seq 4 4 80); do echo "line -49,$rank to 49,$rank"; done
  echo 'move 40 to Rings'
  for radius in 40 36 32 28 24 20 16 12; do echo "circle 0,42 radius $radius"; done
} > large
expect_exit 0 "$PROGRAM" large
expect_text out '0 collisions and 0 overlong strides remain.'

# A report that's lost mustn't pass for one that was read.
if [ -e /dev/full ]; then
  expect_exit 3 sh -c '"$PROGRAM" hurried > /dev/full'
  expect_text err 'the report is incomplete'
fi

expect_exit 2 "$PROGRAM" missing
expect_text err 'no such file or folder'

expect_exit 0 "$PROGRAM" --help
expect_text out usage
