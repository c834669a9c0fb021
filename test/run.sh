#!/bin/sh
# Tests the output and exit codes of the built program, $PROGRAM. It runs in an empty folder.
set -eu

# Runs a command, saves what it prints in the files out and err, and checks its exit code.
expect_exit() {
  expected_code=$1
  shift
  code=0
  "$@" > out 2> err || code=$?
  if [ "$code" != "$expected_code" ]; then
    echo "$*: expected exit code $expected_code, but got $code: $(cat err)"
    exit 1
  fi
}

expect_text() {
  grep -qF -- "$2" "$1" || { echo "expected '$2' in $1, but got: $(cat "$1")"; exit 1; }
}

cat > records.mrk <<'END'
=001  r1
=100  1\$aSachar, Louis.
=245  10$aHoles.
END
printf 'copy,record,status\n1,r1,in\n' > cart.csv

expect_exit 1 "$PROGRAM" records.mrk --inventory cart.csv --codes codes.json
expect_text err 'add --first-printing'

expect_exit 0 "$PROGRAM" records.mrk --inventory cart.csv --codes codes.json --first-printing
expect_text out '001B  Holes'

expect_exit 0 "$PROGRAM" records.mrk --inventory cart.csv --codes codes.json -o catalog.txt
expect_text catalog.txt '001B  Holes'

expect_exit 0 "$PROGRAM" --help
expect_text out usage
