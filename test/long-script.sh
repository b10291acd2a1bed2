#!/bin/sh
# Gives the built program, $PROGRAM, current scripts that are large in the same way as their
# catalogs. Each takes under a second, and would take minutes if the two sizes were multiplied.
set -eu
. "$(dirname "$0")/helpers.sh"

# Prints a line 500,000 times, with its number in place of each &.
many() { seq 500000 | sed "s/.*/$1/"; }

two_faults() { printf 'fault 1: a\nfault 1: b\ncheck 1: q\n y: a\n n: b\n'; }

expect_in_comparison() {
  timeout 20 "$PROGRAM" catalog --current script > comparison
  expect_line comparison "$1"
}

# One step lists all of a check's many answers.
{ two_faults; many ' unused &:'; } > catalog
{ printf '1. q\n y: fix a\n'; many ' unused &: fix a'; echo ' n: fix b'; } > script
expect_in_comparison 'Both scripts take the same effort.'

# Many steps each ask a different one of many checks.
{ two_faults; many 'check 1: q&| y: *' | tr '|' '\n'; } > catalog
many '&. q&' > script
expect_in_comparison '- b: step 1 has nowhere to go for "y"'

# Many steps ask one check that has many answers.
{ two_faults; many ' unused &:'; } > catalog
many '&. q| y: fix a| n: fix b' | tr '|' '\n' > script
expect_in_comparison 'Both scripts take the same effort.'
