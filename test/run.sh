#!/bin/sh
# Tests the output and exit codes of the built program, $PROGRAM. It runs in an empty folder.
set -eu

# Runs a command, saves what it prints in the files out and err, and checks its exit code.
expect_exit() {
  expected_code=$1
  shift
  code=0
  "$@" > out 2> err || code=$?
  if [ "$code" != "$expected_code" ]; then
    echo "$*: expected exit code $expected_code, but got $code: $(cat err)"
    exit 1
  fi
}

expect_text() {
  grep -qF -- "$2" "$1" || { echo "expected '$2' in $1, but got: $(cat "$1")"; exit 1; }
}

examples=$(dirname "$0")/../examples

expect_exit 1 "$PROGRAM" "$examples/routes.txt" "$examples/history.txt"
diff "$examples/report.txt" out

expect_exit 0 "$PROGRAM" "$examples/routes.txt" - --at 2027-01-08T09:00:00Z < "$examples/history.txt"
expect_text out '2027-01-08T09:30:00Z (30m left)'

printf '\377\n' > damaged
expect_exit 2 "$PROGRAM" "$examples/routes.txt" damaged
expect_text err "damaged:1: the line isn't UTF-8"

expect_exit 0 "$PROGRAM" --help
expect_text out usage
