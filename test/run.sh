#!/bin/sh
# Tests the output and exit codes of the built program, $PROGRAM. It runs in an empty folder.
set -eu

# Runs a command, saves what it prints in the files stdout and stderr, and checks its exit code.
expect_exit() {
  expected_code=$1
  shift
  code=0
  "$@" > stdout 2> stderr || code=$?
  if [ "$code" != "$expected_code" ]; then
    echo "$*: expected exit code $expected_code, but got $code: $(cat stderr)"
    exit 1
  fi
}

expect_text() {
  grep -qF -- "$2" "$1" || { echo "expected '$2' in $1, but got: $(cat "$1")"; exit 1; }
}

printf 'NRRD0004\ntype: uint8\ndimension: 3\nsizes: 2 2 2\nspacings: 1 1 1\nencoding: raw\n\n' > scan
printf 'abcdefgh' >> scan
printf '0 0 0\n1 1 1\n' > core
expect_exit 0 "$PROGRAM" cut scan core -o out --radius 2 --every 1
expect_text out/section-02.nrrd 'sizes: 5 5'

expect_exit 1 "$PROGRAM" cut scan core -o out --radius 2 --every 1
expect_text stderr 'out: it already exists'

expect_exit 1 "$PROGRAM" cut missing core -o other --radius 2 --every 1
expect_text stderr 'no such file or folder'

expect_exit 2 "$PROGRAM" cut scan core -o other
expect_exit 0 "$PROGRAM" --help
expect_text stdout usage
