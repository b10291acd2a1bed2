# What the scripts here share. It has no #! line, so it isn't run as one of them. Each script starts
# in an empty folder, with the built program's path in $PROGRAM.

# Writes the file `catalog`, by running some awk statements. They can call below(n), whose random
# numbers are the same with any awk.
generate_catalog() {
  awk 'function below(n) { seed = seed * 16807 % 2147483647; return seed % n }
    BEGIN { seed = 1; '"$1"' }' > catalog
}

# The statements for twenty faults, of which the first few are common. Their names are $1 and a
# number.
twenty_faults() {
  echo 'for (f = 0; f < 20; f++) print "fault " int(5000 / (f + 1)) ": '"$1"'" f'
}

run() { timeout 30 "$PROGRAM" "$@"; }

expect_line() {
  grep -qxF -- "$2" "$1" || { echo "$1 doesn't have the line '$2'"; exit 1; }
}

# Solves `catalog` into the file `script`, and expects the figures $1. Any other arguments are
# --first options.
expect_total() {
  figures=$1
  shift
  run catalog "$@" > script
  expect_line script "Shortest script${1:+ with this opening}: $figures"
}

# The file `script` is as good as the shortest script, and has no flaws.
expect_read_back() {
  run catalog --current script > comparison
  expect_line comparison 'Both scripts take the same effort.'
  if grep -A 40 Flaws comparison; then exit 1; fi
}
