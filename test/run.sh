#!/bin/sh
# Tests the output and exit codes of the built program, $PROGRAM. It runs in an empty folder.
set -eu

expect_exit() {
  expected=$1
  shift
  code=0
  "$PROGRAM" "$@" > out 2> err || code=$?
  [ "$code" = "$expected" ] || { echo "$*: exit code $code, not $expected: $(cat err)"; exit 1; }
}

expect_text() {
  grep -qF -- "$2" "$1" || { echo "expected '$2' in $1, but got: $(cat "$1")"; exit 1; }
}

cat > catalog <<'END'
fault 3: flat battery
fault 1: dead speaker
check 2: Does the screen light up?
  no: flat battery
  yes: *
END
cat > expected <<'END'
1. Does the screen light up?
   no: fix flat battery
   yes: fix dead speaker
---
Shortest script: average effort 2.00, total 8 over 4 cases
The checks tell every fault apart.
END
expect_exit 0 catalog
diff expected out

expect_exit 0 catalog --current expected
expect_text out 'Both scripts take the same effort.'

expect_exit 1 expected
expect_text err 'expected:1: expected `fault FREQUENCY: NAME`'

expect_exit 2 absent
expect_text err 'no such file or folder'

printf '\377\n' > binary
expect_exit 2 binary

# The file has a mistake in its last line, and is passed after the other arguments. It gets no
# script, whether it's read as a file or through a pipe.
expect_refused() {
  file=$1
  shift
  line=$(($(wc -l < "$file")))
  expect_exit 1 "$@" "$file"
  expect_text err "$file:$line: "
  [ ! -s out ]
  cat "$file" | expect_exit 1 "$@" /dev/stdin
  expect_text err "/dev/stdin:$line: "
  [ ! -s out ]
}

{ cat catalog; printf '# fix 1: Mend it.\n  cures: dead speaker\n'; } > half-a-fix
expect_refused half-a-fix

{ cat catalog; printf '# a note\342\200\250fault 1: no signal\n'; } > pasted
expect_refused pasted

{ cat catalog; printf 'fix 1: Charge it.\n  cures: flat battery\n'; } > with-fix
printf '1. Charge it.\n  solved: go to 1\n' > sent-on
expect_refused sent-on with-fix --current

printf '1. Charge it.\n  # a note\342\200\251  not solved: fix dead speaker\n' > pasted
expect_refused pasted with-fix --current

if [ -c /dev/full ]; then
  code=0
  "$PROGRAM" catalog > /dev/full 2> err || code=$?
  [ "$code" = 3 ]
  expect_text err 'output was lost'
fi
