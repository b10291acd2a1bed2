#!/bin/sh
# Tests the output and exit codes of the built program, $PROGRAM. It runs in an empty folder.
set -eu

expect_exit() {
  expected=$1
  shift
  code=0
  "$PROGRAM" "$@" > out 2> err || code=$?
  [ "$code" = "$expected" ] || { echo "$*: exit code $code, not $expected: $(cat err)"; exit 1; }
}

expect_text() {
  grep -qF -- "$2" "$1" || { echo "expected '$2' in $1, but got: $(cat "$1")"; exit 1; }
}

cat > catalog <<'END'
fault 3: flat battery
fault 1: dead speaker
check 2: Does the screen light up?
  no: flat battery
  yes: *
END
cat > expected <<'END'
1. Does the screen light up?
   no: fix flat battery
   yes: fix dead speaker
---
Shortest script: average effort 2.00, total 8 over 4 cases
The checks tell every fault apart.
END
expect_exit 0 catalog
diff expected out

expect_exit 0 catalog --current expected
expect_text out 'Both scripts take the same effort.'

expect_exit 1 expected
expect_text err 'expected:1: expected `fault FREQUENCY: NAME`'

expect_exit 2 absent
expect_text err 'no such file or folder'

printf '\377\n' > binary
expect_exit 2 binary

if [ -c /dev/full ]; then
  code=0
  "$PROGRAM" catalog > /dev/full 2> err || code=$?
  [ "$code" = 3 ]
  expect_text err 'output was lost'
fi
