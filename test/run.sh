#!/bin/sh
# Tests the output and exit codes of the built program, $PROGRAM. It runs in an empty folder.
set -eu

expect_exit() {
  expected=$1
  shift
  code=0
  "$PROGRAM" "$@" > out 2> err || code=$?
  [ "$code" = "$expected" ] || { echo "$*: exit code $code, not $expected: $(cat err)"; exit 1; }
}

expect_text() {
  grep -qF -- "$2" "$1" || { echo "expected '$2' in $1, but got: $(cat "$1")"; exit 1; }
}

echo '{"thickness": 0.4, "panels": [{"name": "a", "outline": [[0, 0], [1, 0], [0, 1]]}]}' > one.json
expect_exit 0 one.json
expect_text out 'a: (0, 0, 0) (1, 0, 0) (0, 1, 0)'

expect_exit 0 - --json < one.json
expect_text out '"held":"a"'

expect_exit 2 missing
expect_text err 'no such file or folder'

code=0
"$PROGRAM" one.json > /dev/full 2> err || code=$?
[ "$code" = 3 ] || { echo "a full disk: exit code $code, not 3"; exit 1; }
expect_text err 'the report is incomplete'

expect_exit 0 --help
expect_text out usage
