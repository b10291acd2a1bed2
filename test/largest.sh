#!/bin/sh
# Runs twenty faults and over 1,000 checks through the built program, $PROGRAM.
#
# There's a check for each single fault, so all 2^20 - 1 sets can be reached, and every check takes
# the same effort, so none is ruled out for being dear. The checks that cut the list in two can
# build any Huffman code for equal frequencies, and no yes-or-no script beats that. It asks twelve
# faults 4 questions and eight faults 5, which is 88 questions. The frequencies and efforts are as
# large as the program accepts.
set -eu

awk 'BEGIN {
  for (f = 0; f < 20; f++) print "fault 5000000: f" f
  for (c = 0; c < 1040; c++) {
    print "check 1000000000: q" c
    names = ""
    for (f = 0; f < 20; f++) {
      if (c < 1000 ? rand() < 0.5 : c < 1020 ? f == c - 1000 : f < c - 1020) {
        names = names (names == "" ? "" : ", ") "f" f
      }
    }
    print "  yes: " names "\n  no: *"
  }
}' > catalog

timeout 30 "$PROGRAM" catalog > script
grep -qxF 'Shortest script: average effort 4400000000.00, total 440000000000000000 over 100000000 cases' script
[ "$(grep -c '^[0-9]' script)" = 19 ]

timeout 30 "$PROGRAM" catalog --current script > comparison
grep -qxF 'Both scripts take the same effort.' comparison
if grep -A 40 Flaws comparison; then exit 1; fi

# With only the checks for single faults, at different efforts, the bounds rule out too little and
# the whole table is filled. The total is the one that the program gave before it had a search.
awk 'BEGIN {
  for (f = 0; f < 20; f++) print "fault " int(5000 / (f + 1)) ": f" f
  for (f = 0; f < 20; f++) print "check " 2 + f * 7 % 5 ": q" f "\n  yes: f" f "\n  no: *"
}' > catalog

timeout 30 "$PROGRAM" catalog > script
grep -qxF 'Shortest script: average effort 19.75, total 355241 over 17983 cases' script

# The search gives up after an opening too. A separate plain program gave this total.
timeout 30 "$PROGRAM" catalog --first q2 > opened
grep -qF 'with this opening: average effort 21.93, total 394413 over 17983 cases' opened
