// The catalogs that several of the command's tests use, and what it prints for them.

pub const printer: Str = embed "../../examples/printer.txt"
pub const printer_current: Str = embed "../../examples/printer-current.txt"

pub const printer_output = """
  1. What does the power light show?
     nothing: fix unplugged
     it blinks: go to 2
     it's steady: go to 3
  2. Does the printer's screen show an ink drop?
     yes: fix out of ink
     no: fix paper jam
  3. Does your computer list the printer as ready?
     no: fix printer is offline
     yes: go to 4
  4. Restart your computer. Does it print now?
     yes: fix stuck print queue
     no: fix old driver, corrupt driver
  ---
  Shortest script: average effort 5.38, total 538 over 100 cases
  No check separates: old driver, corrupt driver

  """

const four_faults = """
  fault 6: paper jam
  fault 3: unplugged
  fault 1: old driver
  fault 1: corrupt driver

  """

pub const two_checks = four_faults + """
  check 1: Is the power light on?
    no: unplugged
    yes: paper jam, old driver, corrupt driver
  check 4: Is any paper stuck?
    yes: paper jam
    no: unplugged, old driver, corrupt driver

  """

pub const with_cures = four_faults + """

  check 1: Is the power light on?
    no: unplugged
    yes: *

  check 4: Is any paper stuck?
    yes: paper jam
    no: *

  fix 2: Plug it in.
    cures: unplugged
  fix 5: Clear the paper path.
    cures: paper jam
  fix 8: Reinstall the driver.
    cures: corrupt driver, old driver

  """

pub const with_cures_output = """
  1. Is the power light on?
     no: go to 2
     yes: go to 3
  2. Plug it in.
     solved: done (unplugged)
  3. Clear the paper path.
     solved: done (paper jam)
     not solved: go to 4
  4. Reinstall the driver.
     solved: done (old driver, corrupt driver)
  ---
  Shortest script: average effort 6.64, total 73 over 11 cases
  No check separates: old driver, corrupt driver

  """

pub const router = """
  fault 5: stale session
  fault 2: outage
  fault 1: bad cable
  fault 1: bad socket
  fix 2: Restart the router.
    cures: stale session
  check 3: Is your area on the outage map?
    yes: outage
    no: *

  """

pub const router_output = """
  1. Restart the router.
     solved: done (stale session)
     not solved: go to 2
  2. Is your area on the outage map?
     yes: fix outage
     no: fix bad cable, bad socket
  ---
  Shortest script: average effort 3.33, total 30 over 9 cases
  No check separates: stale session, bad cable, bad socket

  """

// A test adds up a small catalog from these pieces.
pub const jam_and_ink = "fault 5: jam\nfault 3: ink\n"
pub const jam_ink_and_cable = jam_and_ink + "fault 2: cable\n"
pub const light_check = "check 1: Light on?\n  yes: jam, ink\n  no: cable\n"

pub fn paper_check(effort: Int) -> Text { "check {effort}: Is paper stuck?\n  yes: jam\n  no: *\n" }

pub fn jam_fix(effort: Int, text: Str = "Clear it.") -> Text {
  "fix {effort}: {text}\n  cures: jam\n"
}

pub const light_and_paper =
  "fault 5: jam\nfault 2: ink\nfault 1: cable\n" + light_check + paper_check(3)

pub const light_and_paper_output = """
  1. Is paper stuck?
     yes: fix jam
     no: go to 2
  2. Light on?
     yes: fix ink
     no: fix cable
  ---
  Shortest script: average effort 3.38, total 27 over 8 cases
  The checks tell every fault apart.

  """
