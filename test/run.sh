#!/bin/sh
# Tests the output and exit codes of the built program, $PROGRAM. It runs in an empty folder.
set -eu

# Runs a command, saves what it prints in the files out and err, and checks its exit code.
expect_exit() {
  expected_code=$1
  shift
  code=0
  "$@" > out 2> err || code=$?
  if [ "$code" != "$expected_code" ]; then
    echo "$*: expected exit code $expected_code, but got $code: $(cat err)"
    exit 1
  fi
}

expect_text() {
  grep -qF -- "$2" "$1" || { echo "expected '$2' in $1, but got: $(cat "$1")"; exit 1; }
}

expect_exit 0 "$PROGRAM" sample day.rbat --fault bad-entry --fault wrong-tax
expect_exit 1 "$PROGRAM" check day.rbat
expect_exit 1 "$PROGRAM" split day.rbat day
expect_text out 'spoiling 2 of 10 calls'
expect_exit 0 "$PROGRAM" check day/accepted.rbat
expect_exit 0 "$PROGRAM" show day/returned.rret
expect_text out 'reason "bad_entry"'
expect_exit 2 "$PROGRAM" split day.rbat day
expect_text err 'day: it already exists'

mkdir empty
expect_exit 2 "$PROGRAM" split day.rbat empty
[ -z "$(ls empty)" ]

head -c 500 day.rbat > cut.rbat
expect_exit 3 "$PROGRAM" split cut.rbat cut
[ "$(ls cut)" = returned.rret ]

expect_exit 2 "$PROGRAM" show missing
expect_text err 'no such file or folder'

expect_exit 0 "$PROGRAM" --help
expect_text out usage

# A split with my number is still known by the partner's, and so is a copy of it.
mkdir splits
expect_exit 1 "$PROGRAM" split day.rbat splits/day --history splits
expect_exit 0 "$PROGRAM" sample late.rbat --sequence 41 --seed 3
expect_exit 0 "$PROGRAM" split late.rbat splits/late --history splits --sequence 3
cp -R splits/late splits/backup
expect_exit 3 "$PROGRAM" check late.rbat --history splits
expect_text out 'earlier batches: 2'
expect_text out 'batch 41 was already accepted'
