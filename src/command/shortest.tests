// The script and the summary that the command prints for a catalog alone.
import server/scenarios
import ../main { printed, run_on }
import ./catalogs {
  paper_check, printer, printer_output, router, router_output, with_cures, with_cures_output,
}

test "it prints the script and its summary" with scenarios {
  expect run_on(printer) == printed(printer_output)
}

test "a fix is tried when that's less bother than asking" with scenarios {
  expect run_on(with_cures) == printed(with_cures_output)
}

test "faults without a fix end as they would in a catalog with none" with scenarios {
  expect run_on(router) == printed(router_output)
}

test "a fault that never occurs is still cured" with scenarios {
  catalog = """
    fault 3: worn roller
    fault 2: dusty sensor
    fault 0: dead board
    fix 50: Swap the printer.
      cures: *
    fix 9: Replace the roller.
      cures: worn roller
    fix 2: Wipe the sensor.
      cures: dusty sensor

    """
  output = """
    1. Wipe the sensor.
       solved: done (dusty sensor)
       not solved: go to 2
    2. Replace the roller.
       solved: done (worn roller)
       not solved: go to 3
    3. Swap the printer.
       solved: done (dead board)
    ---
    Shortest script: average effort 7.40, total 37 over 5 cases
    No check separates: worn roller, dusty sensor, dead board

    """
  expect run_on(catalog) == printed(output)
}

test "a tie goes to the easier action, then to a fix, and then to the first listed" with scenarios {
  catalog = """
    fault 1: a
    fault 1: b
    fault 0: c
    fault 0: d
    fix 2: Mend b.
      cures: b
    fix 2: Mend a.
      cures: a
    check 1: Is it a?
      yes: a
      no: *
    check 1: Is it c?
      yes: c
      no: *
    fix 1: Mend d.
      cures: d
    fix 1: Mend c.
      cures: c

    """
  output = """
    1. Is it a?
       yes: go to 2
       no: go to 3
    2. Mend a.
       solved: done (a)
    3. Mend b.
       solved: done (b)
       not solved: go to 4
    4. Mend d.
       solved: done (d)
       not solved: go to 5
    5. Mend c.
       solved: done (c)
    ---
    Shortest script: average effort 3.00, total 6 over 2 cases
    No check separates: b, d

    """
  expect run_on(catalog) == printed(output)
}

test "if every frequency is 0, the easiest check is asked and there's no average" with scenarios {
  drop_check = "check 2: Is there an ink drop?\n  yes: ink\n  no: jam\n"
  output = """
    1. Is there an ink drop?
       yes: fix ink
       no: fix jam
    ---
    Shortest script: total effort 0, as every frequency is 0
    The checks tell every fault apart.

    """
  expect run_on("fault 0: jam\nfault 0: ink\n" + paper_check(3) + drop_check) == printed(output)
}

test "the tenth step's answers are indented as far as its question" with scenarios {
  var catalog = ""
  for n in 1..=11 { catalog.add("fault {12 - n}: error {n}\n") }
  for n in 1..=10 {
    catalog.add("check 1: Is light {n} on?\n  yes: error {n}\n  no: *\n")
  }

  var first_nine = ""
  for n in 1..=9 {
    first_nine.add("{n}. Is light {n} on?\n   yes: fix error {n}\n   no: go to {n + 1}\n")
  }

  rest = """
    10. Is light 10 on?
        yes: fix error 10
        no: fix error 11
    ---
    Shortest script: average effort 4.32, total 285 over 66 cases
    The checks tell every fault apart.

    """
  expect run_on(catalog) == printed(first_nine + rest)
}
