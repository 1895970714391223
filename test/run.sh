#!/bin/sh
# Tests the output and exit codes of the built program, $PROGRAM. It runs in an empty folder.
set -eu

# Runs a command, saves what it prints in the files out and err, and checks its exit code.
expect_exit() {
  expected_code=$1
  shift
  code=0
  "$@" > out 2> err || code=$?
  if [ "$code" != "$expected_code" ]; then
    echo "$*: expected exit code $expected_code, but got $code: $(cat err)"
    exit 1
  fi
}

expect_text() {
  grep -qF -- "$2" "$1" || { echo "expected '$2' in $1, but got: $(cat "$1")"; exit 1; }
}

# An upside-down pyramid, 6 m square and 3 m deep.
printf 'x,y,z\n0,0,3\n6,0,3\n6,6,3\n0,6,3\n' > outline.csv
printf 'x,y,z\n0,0,3\n6,6,3\n' > diagonal.csv
printf 'x,y,z\n3,3,0\n' > survey.csv
expect_exit 0 "$PROGRAM" new outline.csv -o new.bps
expect_exit 0 "$PROGRAM" bank new.bps diagonal.csv --out banked.bps
expect_exit 0 "$PROGRAM" patch banked.bps survey.csv --out=patched.bps
expect_text out '3.000,36.000,36.000,1,brim'
expect_exit 0 "$PROGRAM" check patched.bps
expect_text out 'ok: 5 points, 4 triangles, 4 rim edges, 2 inner bank edges'

echo salt > junk.bps
expect_exit 1 "$PROGRAM" check junk.bps
expect_text err "junk.bps: this isn't a surface file"

expect_exit 2 "$PROGRAM" check missing
expect_text err 'no such file or folder'

expect_exit 0 "$PROGRAM" --help
expect_text out usage
