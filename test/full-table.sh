#!/bin/sh
# Runs twenty checks that each single out one fault, at different efforts. The search's bounds rule
# out too little, so it gives up and the whole table is filled.
set -eu
. "$(dirname "$0")/helpers.sh"

generate_catalog "$(twenty_faults f)"'
  for (f = 0; f < 20; f++) print "check " 2 + f * 7 % 5 ": q" f "\n  yes: f" f "\n  no: *"'

# This total is the one that the program gave before it had a search.
expect_total 'average effort 19.75, total 355241 over 17983 cases'

# The search gives up after an opening too. A separate plain program gave this total.
expect_total 'average effort 21.93, total 394413 over 17983 cases' --first q2
