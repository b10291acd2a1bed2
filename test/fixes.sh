#!/bin/sh
# Runs twenty faults, 1,000 checks and 100 fixes through the built program, $PROGRAM.
#
# This is about the slowest that it gets. Every set can be reached, the checks have many answers,
# and the fixes are so dear that no check is ruled out for its effort. The total is the one that a
# separate plain program gave, by trying every step on every set.
set -eu

awk 'function below(n) { seed = seed * 16807 % 2147483647; return seed % n }
BEGIN {
  seed = 1
  for (f = 0; f < 20; f++) print "fault " int(5000 / (f + 1)) ": f" f
  for (c = 0; c < 1000; c++) {
    answers = 2 + below(30)
    print "check " 10 * answers + below(10) ": q" c
    for (a = 0; a < answers; a++) names[a] = ""
    for (f = 0; f < 20; f++) {
      a = below(answers)
      names[a] = names[a] (names[a] == "" ? "" : ", ") "f" f
    }
    for (a = 0; a < answers; a++) print "  a" a ": " names[a]
  }
  for (x = 0; x < 100; x++) {
    cured = "f" x % 19
    for (f = 0; f < 19; f++) if (f != x % 19 && below(8) == 0) cured = cured ", f" f
    print "fix " 1000 + below(1000) ": x" x "\n  cures: " cured
  }
}' > catalog

timeout 30 "$PROGRAM" catalog > script
grep -qxF 'Shortest script: average effort 1107.87, total 19922898 over 17983 cases' script

timeout 30 "$PROGRAM" catalog --current script > comparison
grep -qxF 'Both scripts take the same effort.' comparison
if grep -A 40 Flaws comparison; then exit 1; fi

timeout 30 "$PROGRAM" catalog --first x99 --first q0 > opened
grep -qF 'with this opening: average effort 2074.62, total 37307943 over 17983 cases' opened
