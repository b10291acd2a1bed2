#!/bin/sh
# Runs twenty faults, 1,000 checks and 100 fixes, which is the most with fixes that NOTES.md promises
# to solve within seconds. README.md lists catalogs that are slower.
#
# Every set can be reached, the checks have many answers, and the fixes are so dear that no check is
# ruled out for its effort. The totals are those that a separate plain program gave, by trying every
# action on every set.
set -eu
. "$(dirname "$0")/helpers.sh"

generate_catalog "$(twenty_faults f)"'
  for (c = 0; c < 1000; c++) {
    answers = 2 + below(30)
    print "check " 10 * answers + below(10) ": q" c
    for (a = 0; a < answers; a++) names[a] = ""
    for (f = 0; f < 20; f++) {
      a = below(answers)
      names[a] = names[a] (names[a] == "" ? "" : ", ") "f" f
    }
    for (a = 0; a < answers; a++) print "  a" a ": " names[a]
  }
  for (x = 0; x < 100; x++) {
    cured = "f" x % 19
    for (f = 0; f < 19; f++) if (f != x % 19 && below(8) == 0) cured = cured ", f" f
    print "fix " 1000 + below(1000) ": x" x "\n  cures: " cured
  }'

expect_total 'average effort 1107.87, total 19922898 over 17983 cases'
expect_read_back
expect_total 'average effort 2074.62, total 37307943 over 17983 cases' --first x99 --first q0
