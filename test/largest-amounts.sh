#!/bin/sh
# Runs twenty faults and 1,040 checks, whose frequencies and efforts give the largest product that
# the program accepts.
#
# There's a check for each single fault, so all 2^20 - 1 sets can be reached, and every check takes
# the same effort, so none is ruled out for being dear. The checks that cut the list in two can
# build any Huffman code for equal frequencies, and no yes-or-no script beats that. It asks twelve
# faults 4 questions and eight faults 5, which is 88 questions.
set -eu
. "$(dirname "$0")/helpers.sh"

generate_catalog '
  for (f = 0; f < 20; f++) print "fault 5000000: f" f
  for (c = 0; c < 1040; c++) {
    print "check 1000000000: q" c
    names = ""
    for (f = 0; f < 20; f++) {
      if (c < 1000 ? rand() < 0.5 : c < 1020 ? f == c - 1000 : f < c - 1020) {
        names = names (names == "" ? "" : ", ") "f" f
      }
    }
    print "  yes: " names "\n  no: *"
  }'

expect_total 'average effort 4400000000.00, total 440000000000000000 over 100000000 cases'
[ "$(grep -c '^[0-9]' script)" = 19 ]
expect_read_back
