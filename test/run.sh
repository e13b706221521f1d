#!/bin/sh
# Tests the output and exit codes of the built program, $PROGRAM. It runs in an empty folder.
set -eu

# Runs a command, saves what it prints in the files out and err, and checks its exit code.
expect_exit() {
  expected_code=$1
  shift
  code=0
  "$@" > out 2> err || code=$?
  if [ "$code" != "$expected_code" ]; then
    echo "$*: expected exit code $expected_code, but got $code: $(cat err)"
    exit 1
  fi
}

expect_text() {
  grep -qF -- "$2" "$1" || { echo "expected '$2' in $1, but got: $(cat "$1")"; exit 1; }
}

echo 'POLYGON ((0 0, 4 0, 0 3))' > in
expect_exit 0 "$PROGRAM" in
expect_text out '1 outline'

echo 'POLYGON ((0 0, 4 0))' > flat
expect_exit 1 "$PROGRAM" flat
expect_text err 'line 1, column 10'

# A warning comes after the list, and one that can't be written changes nothing.
echo 'POLYGON ((1 1, 3 1, 1 2), (0 0, 12 0, 0 9))' > stray
expect_exit 0 "$PROGRAM" stray
expect_text err 'warning: line 1'
"$PROGRAM" stray > both 2>&1
cat out err | cmp - both
"$PROGRAM" stray > list 2>&-
cmp out list

expect_exit 2 "$PROGRAM" missing
expect_text err 'no such file or folder'

expect_exit 0 "$PROGRAM" --help
expect_text out usage
