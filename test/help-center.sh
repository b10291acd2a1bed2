#!/bin/sh
# Runs a help center's catalog of 20,000 checks.
#
# A pipe goes to the plain reader and a file to the quick one, and the two have to agree. The total
# is the one that the program gave when it solved every reachable set.
set -eu
. "$(dirname "$0")/helpers.sh"

generate_catalog "$(twenty_faults 'fault number ')"'
  for (c = 0; c < 20000; c++) {
    print "check " 2 + below(5) ": What does test " c " show?"
    answers = below(2) ? 2 : 3 + below(3)
    choices = below(2) ? answers : 10
    for (a = 0; a < choices; a++) names[a] = ""
    for (f = 0; f < 20; f++) {
      a = below(choices)
      names[a] = names[a] (names[a] == "" ? "" : ", ") "fault number " f
    }
    for (a = 0; a < answers - 1; a++) print "  answer " a ": " names[a]
    print "  something else: *"
  }'

expect_total 'average effort 3.53, total 63546 over 17983 cases'
expect_read_back

cat catalog | run /dev/stdin > piped
cmp script piped

# The search goes on from each set that an opening leaves. A separate plain program gave this total.
expect_total 'average effort 10.20, total 183388 over 17983 cases' \
  --first 'What does test 19999 show?' --first 'What does test 0 show?'

# With every check in the opening, each is either in the script or named as left out.
sed -n 's/^check [0-9]*: //p' catalog > questions
(
  set -f
  IFS='
'
  run catalog $(sed 's/^/--first=/' questions) > opened
)
{
  sed -n 's/^[0-9]*\. //p' opened | sort -u
  sed -n 's/^Left out of the opening, as it would help nobody: //p' opened
} | sort > accounted
sort questions | cmp - accounted
