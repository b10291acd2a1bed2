#!/bin/sh
# Gives the built program, $PROGRAM, current scripts that are large in the same way as their
# catalogs. Each takes under a second, and would take minutes if the two sizes were multiplied.
set -eu

# Prints a line 500,000 times, with its number in place of each &.
many() { seq 500000 | sed "s/.*/$1/"; }

two_faults() { printf 'fault 1: a\nfault 1: b\ncheck 1: q\n y: a\n n: b\n'; }

expect_line() {
  timeout 20 "$PROGRAM" catalog --current script > comparison
  grep -qxF -- "$1" comparison
}

# One step lists all of a check's many answers.
{ two_faults; many ' unused &:'; } > catalog
{ printf '1. q\n y: fix a\n'; many ' unused &: fix a'; echo ' n: fix b'; } > script
expect_line 'Both scripts take the same effort.'
