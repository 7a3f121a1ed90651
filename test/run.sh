#!/bin/sh
# Tests the output and exit codes of the built program, $PROGRAM. It runs in an empty folder.
set -eu

# Runs a command, saves what it prints in the files out and err, and checks its exit code.
expect_exit() {
  expected_code=$1
  shift
  code=0
  "$@" > out 2> err || code=$?
  if [ "$code" != "$expected_code" ]; then
    echo "$*: expected exit code $expected_code, but got $code: $(cat err)"
    exit 1
  fi
}

expect_text() {
  grep -qF -- "$2" "$1" || { echo "expected '$2' in $1, but got: $(cat "$1")"; exit 1; }
}

printf 'id;date;amount\r\nR1;2026-03-01;10,50\r\nR2;2026-03-02;-0,25\r\nR3;2026-03-02;7\r\n' > records
printf 'id,total,from,to,items\nB1,10.25,2026-03-01,2026-03-02,2\n' > batches
expect_exit 0 "$PROGRAM" records batches
expect_text out 'Batch B1: resolved'
expect_text out '2 of 3 records placed'

printf 'batch,record,belongs\nB1,R1,yes\n' > monday
printf 'batch,record,belongs\nB1,R3,no\n' > tuesday
expect_exit 0 "$PROGRAM" --answers monday --answers=tuesday records batches
expect_text out 'ruled out'
expect_text out '2 of 3 records placed, 1 confirmed'

expect_exit 2 "$PROGRAM" records missing
expect_text err 'no such file or folder'

expect_exit 3 sh -c '"$PROGRAM" records batches > /dev/full'
expect_text err 'the report is incomplete'
expect_exit 3 sh -c '"$PROGRAM" --questions records batches > /dev/full'
expect_exit 3 sh -c '"$PROGRAM" --links records batches > /dev/full'

expect_exit 0 "$PROGRAM" --help
expect_text out usage
