#!/bin/sh
# Tests the output and exit codes of the built program, $PROGRAM. It runs in an empty folder.
set -eu

# Runs a command, saves what it prints in the files out and err, and checks its exit code.
expect_exit() {
  expected_code=$1
  shift
  code=0
  "$@" > out 2> err || code=$?
  if [ "$code" != "$expected_code" ]; then
    echo "$*: expected exit code $expected_code, but got $code: $(cat err)"
    exit 1
  fi
}

expect_text() {
  grep -qF -- "$2" "$1" || { echo "expected '$2' in $1, but got: $(cat "$1")"; exit 1; }
}

printf 'unit zł\nunit gr\nrate 1 zł = 30 gr\npage 1 in zł gr\n1:25\n2:17\n' > book
expect_exit 0 "$PROGRAM" book
expect_text out '4 zł 12 gr'

echo 'total 4:13' >> book
expect_exit 1 "$PROGRAM" < book
expect_text out 'the total is 1 gr too high'

expect_exit 2 "$PROGRAM" missing
expect_text err 'no such file or folder'

expect_exit 0 "$PROGRAM" --help
expect_text out usage

if [ -w /dev/full ]; then
  expect_exit 3 sh -c '"$PROGRAM" book > /dev/full'
  expect_text err 'the report is incomplete'
fi
