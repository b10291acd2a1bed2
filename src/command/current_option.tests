// What the command prints with --current.
import server/scenarios
import ../main { printed, run_on }
import ./catalogs {
  jam_and_ink, jam_fix, jam_ink_and_cable, light_and_paper, light_and_paper_output, light_check,
  paper_check, printer, printer_current, printer_output, router, router_output, with_cures,
  with_cures_output,
}

test "it compares the script with the current one" with scenarios {
  comparison = """

    Current script: average effort 13.92, total 1392 over 100 cases
    The shortest script saves 854, or 61.35%.

    Fault               Frequency  Current  Shortest
    printer is offline         34       14         5
    paper jam                  22       16         4
    out of ink                 18       16         4
    unplugged                  12       10         1
    stuck print queue           8        9        14
    old driver                  4       14        14
    corrupt driver              2       14        14

    Flaws in the current script:
    - corrupt driver: gets the wrong fix, for old driver

    """
  expect run_on(printer, current: printer_current) == printed(printer_output + comparison)
}

test "its own output can be the current script" with scenarios {
  again = run_on(printer, current: run_on(printer, current: printer_current).stdout).stdout
  expect again.contains("Both scripts take the same effort.") and not again.contains("Flaws")
}

test "a note below the current script may have colors in it" with scenarios {
  noted = "{printer_current}---\n\u{1b}[1mApproved\u{1b}[0m\n"
  expect run_on(printer, current: noted) == run_on(printer, current: printer_current)
}

const looping_script = """
  1. Light on?
     yes: go to 2
     no: fix cable
  2. Is paper stuck?
     yes: fix jam
     no: go to 1

  """

test "a current script with a loop has no total" with scenarios {
  comparison = """

    Current script: no total, as some faults never reach an ending

    Fault  Frequency  Current  Shortest
    jam            5        4         3
    ink            2        -         4
    cable          1        1         4

    Flaws in the current script:
    - ink: keeps coming back to step 1

    """
  expect run_on(light_and_paper, current: looping_script)
    == printed(light_and_paper_output + comparison)
}

fn as_on_windows(file: Str) -> Text { "\u{feff}" + file.replace("\n", "\r\n") }

test "an earlier output reads back with a byte-order mark and CR LF" with scenarios {
  earlier = run_on(light_and_paper, current: looping_script).stdout
  comparison = """

    Current script: average effort 3.38, total 27 over 8 cases
    Both scripts take the same effort.

    Fault  Frequency  Current  Shortest
    jam            5        3         3
    ink            2        4         4
    cable          1        4         4

    """
  expect run_on(as_on_windows(light_and_paper), current: as_on_windows(earlier))
    == printed(light_and_paper_output + comparison)
}

test "without an opening, a lower total is put down to flawed endings" with scenarios {
  script = "1. Light on?\n   yes: fix jam, ink\n   no: fix cable\n"
  comparison = """

    Current script: average effort 1.00, total 8 over 8 cases
    The current script takes less effort only because some of its endings are flawed.

    Fault  Frequency  Current  Shortest
    jam            5        1         3
    ink            2        1         4
    cable          1        1         4

    Flaws in the current script:
    - jam: its ending also lists ink, which the checks can rule out
    - ink: its ending also lists jam, which the checks can rule out

    """
  expect run_on(light_and_paper, current: script) == printed(light_and_paper_output + comparison)
}

test "the current script pays for the fixes at its endings" with scenarios {
  script = """
    1. Is the power light on?
       no: fix unplugged
       yes: go to 2
    2. Plug it in.
       not solved: go to 3
    3. Is any paper stuck?
       yes: fix unplugged, old driver, paper jam
       no: fix old driver

    """
  comparison = """

    Current script: average effort 14.45, total 159 over 11 cases
    The shortest script saves 86, or 54.09%.

    Fault           Frequency  Current  Shortest
    paper jam               6       20         6
    unplugged               3        3         3
    old driver              1       15        14
    corrupt driver          1       15        14

    Flaws in the current script:
    - step 2 rules nothing out for paper jam, old driver, corrupt driver

    """
  expect run_on(with_cures, current: script) == printed(with_cures_output + comparison)
}

test "the flaws of a current script with fixes are found" with scenarios {
  script = """
    1. Restart the router.
       solved: done
       not solved: go to 2
    2. Is your area on the outage map?
       yes: go to 3
       no: fix stale session, outage, bad cable
    3. Restart the router.
       solved: great, all done

    """
  comparison = """

    Current script: no total, as some faults never reach an ending

    Fault          Frequency  Current  Shortest
    stale session          5        2         2
    outage                 2        -         5
    bad cable              1        5         5
    bad socket             1        5         5

    Flaws in the current script:
    - outage: step 3 has nowhere to go for "not solved"
    - bad cable: its ending also lists outage, which the checks can rule out
    - bad socket: gets the wrong fix, for stale session, outage, bad cable
    - step 3 rules nothing out for outage

    """
  expect run_on(router, current: script) == printed(router_output + comparison)
}

test "the comparison is with the script that has the opening" with scenarios {
  catalog = """
    fault 5: stale session
    fault 2: outage
    fault 1: bad cable
    fault 1: bad socket
    check 2: Does another cable work?
      yes: bad cable
      no: stale session, outage, bad socket
    check 6: Is your area on the outage map?
      yes: outage
      no: stale session, bad cable, bad socket
    fix 2: Restart the router.
      cures: stale session

    """
  script = """
    1. Is your area on the outage map?
       yes: fix outage
       no: go to 2
    2. Does another cable work?
       yes: fix bad cable
       no: go to 3
    3. Restart the router.
       solved: done (stale session)
       not solved: fix bad socket

    """
  output = """
    1. Restart the router.
       solved: done (stale session)
       not solved: go to 2
    2. Is your area on the outage map?
       yes: fix outage
       no: go to 3
    3. Does another cable work?
       yes: fix bad cable
       no: fix bad socket
    ---
    Shortest script with this opening: average effort 5.11, total 46 over 9 cases
    No check separates: stale session, bad socket

    Current script: average effort 8.89, total 80 over 9 cases
    The shortest script saves 34, or 42.50%.

    Fault          Frequency  Current  Shortest
    stale session          5       10         2
    outage                 2        6         8
    bad cable              1        8        10
    bad socket             1       10        10

    """
  options = `--first "Restart the router." --first "Is your area on the outage map?"`
  expect run_on(catalog, options, current: script) == printed(output)
}

test "a current script without the opening may take less effort" with scenarios {
  script = """
    1. Is the power light on?
       no: go to 2
       yes: go to 3
    2. Plug it in.
       solved: done (unplugged)
    3. Clear the paper path.
       solved: done (paper jam)
       not solved: go to 4
    4. Reinstall the driver.
       solved: done (old driver, corrupt driver)

    """
  output = """
    1. Is any paper stuck?
       yes: go to 2
       no: go to 3
    2. Clear the paper path.
       solved: done (paper jam)
    3. Plug it in.
       solved: done (unplugged)
       not solved: go to 4
    4. Reinstall the driver.
       solved: done (old driver, corrupt driver)
    ---
    Shortest script with this opening: average effort 9.09, total 100 over 11 cases
    No check separates: old driver, corrupt driver

    Current script: average effort 6.64, total 73 over 11 cases
    The current script takes less effort, by 27.

    Fault           Frequency  Current  Shortest
    paper jam               6        6         9
    unplugged               3        3         6
    old driver              1       14        14
    corrupt driver          1       14        14

    """
  options = `--first "Is any paper stuck?"`
  expect run_on(with_cures, options, current: script) == printed(output)
}

test "with an opening, the verdict warns of a script that gives a wrong fix" with scenarios {
  catalog = jam_and_ink + paper_check(1)
  output = """
    1. Is paper stuck?
       yes: fix jam
       no: fix ink
    ---
    Shortest script with this opening: average effort 1.00, total 8 over 8 cases
    The checks tell every fault apart.

    Current script: average effort 0.00, total 0 over 8 cases
    The current script takes less effort, by 8, but some of its endings are flawed.

    Fault  Frequency  Current  Shortest
    jam            5        0         1
    ink            3        0         1

    Flaws in the current script:
    - ink: gets the wrong fix, for jam

    """
  options = `--first "Is paper stuck?"`
  expect run_on(catalog, options, current: "fix jam\n") == printed(output)
}

test "with an opening, the verdict warns of a vague ending, even for faults that never occur"
    with scenarios {
  blink_check = "check 1: Does it blink?\n  yes: jam\n  no: ink, cable\n"
  catalog =
    "fault 5: jam\nfault 0: ink\nfault 0: cable\n" + paper_check(4) + blink_check + light_check
  output = """
    1. Is paper stuck?
       yes: fix jam
       no: go to 2
    2. Light on?
       yes: fix ink
       no: fix cable
    ---
    Shortest script with this opening: average effort 4.00, total 20 over 5 cases
    The checks tell every fault apart.

    Current script: average effort 1.00, total 5 over 5 cases
    The current script takes less effort, by 15, but some of its endings are flawed.

    Fault  Frequency  Current  Shortest
    jam            5        1         4
    ink            0        1         5
    cable          0        1         5

    Flaws in the current script:
    - ink: its ending also lists cable, which the checks can rule out
    - cable: its ending also lists ink, which the checks can rule out

    """
  options = `--first "Is paper stuck?"`
  script = "1. Does it blink?\n   yes: fix jam\n   no: fix ink, cable\n"
  expect run_on(catalog, options, current: script) == printed(output)
}

test "a step that rules nothing out isn't a flawed ending" with scenarios {
  catalog = jam_ink_and_cable + paper_check(9) + light_check + jam_fix(2)
  script = """
    1. Clear it.
       solved: go to the survey
       not solved: go to 2
    2. Light on?
       yes: go to 3
       no: fix cable
    3. Light on?
       yes: fix ink

    """
  output = """
    1. Is paper stuck?
       yes: go to 2
       no: go to 3
    2. Clear it.
       solved: done (jam)
    3. Light on?
       yes: fix ink
       no: fix cable
    ---
    Shortest script with this opening: average effort 10.50, total 105 over 10 cases
    The checks tell every fault apart.

    Current script: average effort 2.80, total 28 over 10 cases
    The current script takes less effort, by 77.

    Fault  Frequency  Current  Shortest
    jam            5        2        11
    ink            3        4        10
    cable          2        3        10

    Flaws in the current script:
    - step 3 rules nothing out for ink

    """
  options = `--first "Is paper stuck?" --first "Light on?"`
  expect run_on(catalog, options, current: script) == printed(output)
}
