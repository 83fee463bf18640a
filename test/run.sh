#!/bin/sh
# Tests the output and exit codes of the built program, $PROGRAM. It runs in an empty folder.
set -e
set -u

# Runs a command, saves what it prints in the files out and err, and checks its exit code.
expect_exit() {
  expected_code=$1
  shift
  code=0
  "$@" > out 2> err || code=$?
  if [ "$code" != "$expected_code" ]; then
    echo "$*: expected exit code $expected_code, but got $code: $(cat err)"
    exit 1
  fi
}

expect_text() {
  grep -qF -- "$2" "$1" || { echo "expected '$2' in $1, but got: $(cat "$1")"; exit 1; }
}

printf 'abczdefzghizjklz' > scan
expect_exit 0 "$PROGRAM" scan --width 2 --bits 8
cmp scan out

expect_exit 1 "$PROGRAM" scan --width 3 --bits 8
expect_text err 'the scan ends 4 bytes into row 1'

ln -s scan link
expect_exit 2 "$PROGRAM" scan --width 1 --out link
expect_text err 'the scan itself'

expect_exit 2 "$PROGRAM" --width 1 --out scan < scan
expect_text err 'the scan itself'

expect_exit 0 "$PROGRAM" --width 1 --out copy < scan
cmp scan copy

# The list of damage isn't lost silently.
if printf 'aaaz###!' | "$PROGRAM" --width 2 --bits 8 --out unlisted 2> /dev/full; then exit 1; fi
test ! -e unlisted

expect_exit 0 "$PROGRAM" --help
expect_text out usage
