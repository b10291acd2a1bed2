// These tests run the real main on a simulated machine.
import server/scenarios { CommandResult, run_command, write_file }
import ./command/catalogs {
  jam_and_ink, jam_fix, jam_ink_and_cable, paper_check, printer, printer_current, printer_output,
  router, router_output, with_cures, with_cures_output,
}
import ./planner

// Gives the scene a machine with the command on it, for a test that names its own files.
pub fn with_tool(scene: fn()) { scenarios.run(main, autostart: false, scene: scene) }

// Runs the command on a file named `catalog`. A current script goes in one named `current`.
pub fn run_on(catalog: Str, options: Str = "", current: Str? = none) -> CommandResult {
  var outcome = CommandResult {}
  with_tool(() => {
    write_file("catalog", catalog)
    if current is some(script) { write_file("current", script) }
    outcome =
      run_command("catalog {options}{if current is none { "" } else { " --current current" }}")
  })

  outcome
}

pub fn printed(output: Str) -> CommandResult { CommandResult { stdout: output } }

pub fn refused(exit_code: u8, message: Str) -> CommandResult {
  CommandResult { exit_code, stderr: "helpscript: {message}\n" }
}

test "it prints the script and its summary" with scenarios {
  expect run_on(printer) == printed(printer_output)
}

test "a catalog that the quick reader declines gets the same script" with scenarios {
  comment = "# This line is too long for its buffer{".".repeat(20_000)}\n"
  expect run_on(comment + printer) == printed(printer_output)
}

const too_large = "the total frequency times the largest effort is above 100000000000000000"

test "bad input gets a message and no script" with scenarios {
  typo = "fault 1: a\ncheck 1: q\n  yes: b\n"
  expect run_on(typo) == refused(1, "catalog:3: no fault is named \"b\"")
  expect run_on(printer, current: typo) == refused(1, "current:1: expected `1. QUESTION`")
  expect run_on("") == refused(1, "catalog: there are no faults")
  expect run_on("fault 1000000000: a\ncheck 1000000000: q\n  yes: a\n") == refused(1, too_large)
  with_tool(() => {
    expect run_command("absent") == refused(2, "\"absent\": no such file or folder")
    expect run_command("").exit_code == 2
  })
}

// Changes one byte of a file, or cuts the file off there.
fn damaged(file: [u8], position: u16, new_byte: u8?) -> Text {
  var bytes = copy file
  index = Int(position) % bytes.size
  if new_byte is some(byte) { bytes[index] = byte } else { bytes.truncate(index) }
  bytes.utf8_lossy()
}

test "a damaged catalog is solved or refused" (position: u16, new_byte: u8?) {
  catalog = catalog_file.read(damaged(printer, position, new_byte)) catch _ { return }
  shortest = planner.shortest_script(catalog)
  expect script_file.read(script_file.write(shortest, catalog), catalog) == shortest
}

// Random damage nearly always gets a script refused, so this tries every position.
test "a damaged script is compared or refused" {
  catalog = catalog_file.read(printer)
  shortest = planner.shortest_script(catalog)
  new_bytes: List<u8?> = [none, '1', '4', '#', ' ', '\n', 0xff]
  var accepted = 0
  for position in 0..printer_current.size {
    for new_byte in new_bytes {
      file = damaged(printer_current, u16(position), new_byte)
      script = script_file.read(file, catalog) catch _ { continue }
      accepted += 1
      comparison = report.comparison(catalog, shortest, script)
      expect comparison.contains("Flaws") or not comparison.contains("takes less effort")
    }
  }

  expect accepted > 100
}

fn long_catalog() -> Text {
  useless = List.filled_by(3000, i => "check 1: q{i}\n  yes: *\n").join("")
  "fault 1: a\nfault 2: b\n{useless}check 5: last\n  yes: a\n  no: b"
}

// The quick reader takes the file a buffer at a time, and main has to hand it every piece.
test "the check that matters can be at the end of a long file" with scenarios {
  expect run_on(long_catalog()).stdout.starts_with("1. last\n   yes: fix a\n   no: fix b\n---\n")
}

test "a failed read or write is reported, and never gives a different script" with scenarios {
  with_tool(() => {
    write_file("long", long_catalog())
    write_file("script", "1. last\n yes: fix a\n no: fix b")
    whole = run_command("long --current script")
    simulate(only: [:error], () => {
      outcome = run_command("long --current script")
      if outcome.exit_code == 0 {
        expect outcome == whole
      } else if outcome.stderr.contains("output was lost") {
        expect outcome.exit_code == 3
      } else {
        expect outcome.exit_code == 2 and outcome.stdout == ""
      }
    })
  })
}

test "a fix is tried when that's less bother than asking" with scenarios {
  expect run_on(with_cures) == printed(with_cures_output)
}

test "faults without a fix end as they would in a catalog with none" with scenarios {
  expect run_on(router) == printed(router_output)
}

test "a fault that never occurs is cured too" with scenarios {
  catalog = """
    fault 3: worn roller
    fault 2: dusty sensor
    fault 0: dead board
    fix 50: Swap the printer.
      cures: *
    fix 9: Replace the roller.
      cures: worn roller
    fix 2: Wipe the sensor.
      cures: dusty sensor

    """
  output = """
    1. Wipe the sensor.
       solved: done (dusty sensor)
       not solved: go to 2
    2. Replace the roller.
       solved: done (worn roller)
       not solved: go to 3
    3. Swap the printer.
       solved: done (dead board)
    ---
    Shortest script: average effort 7.40, total 37 over 5 cases
    No check separates: worn roller, dusty sensor, dead board

    """
  expect run_on(catalog) == printed(output)
}

test "a tie goes to the easier step, then to a fix, and then to the first listed" with scenarios {
  catalog = """
    fault 1: a
    fault 1: b
    fault 0: c
    fault 0: d
    fix 2: Mend b.
      cures: b
    fix 2: Mend a.
      cures: a
    check 1: Is it a?
      yes: a
      no: *
    check 1: Is it c?
      yes: c
      no: *
    fix 1: Mend d.
      cures: d
    fix 1: Mend c.
      cures: c

    """
  output = """
    1. Is it a?
       yes: go to 2
       no: go to 3
    2. Mend a.
       solved: done (a)
    3. Mend b.
       solved: done (b)
       not solved: go to 4
    4. Mend d.
       solved: done (d)
       not solved: go to 5
    5. Mend c.
       solved: done (c)
    ---
    Shortest script: average effort 3.00, total 6 over 2 cases
    No check separates: b, d

    """
  expect run_on(catalog) == printed(output)
}

test "a bad fix gets a message and no script" with scenarios {
  typo = "fault 1: paper jam\nfix 5: Clear the paper path.\n  cures: paper jam, toner\n"
  huge = "fault 2: paper jam\nfix 50000000000000001: Clear the paper path.\n  cures: paper jam\n"
  expect run_on(typo) == refused(1, "catalog:3: no fault is named \"toner\"")
  expect run_on(huge) == refused(1, too_large)
}

test "a fix whose first line is commented out doesn't answer the check above" with scenarios {
  catalog = jam_ink_and_cable + "check 1: Light on?\n  no: cable\n  yes: *\n\n# " + jam_fix(5)
  expect run_on(catalog)
    == refused(1, "catalog:9: `cures` can't be a check's answer. Is a fix's first line missing?")
}

test "a current script that sends cured customers on is refused" with scenarios {
  catalog = jam_and_ink + jam_fix(2) + "fix 4: Change the ink.\n  cures: ink\n"
  script = """
    1. Clear it.
       solved: go to 2
       not solved: go to 2
    2. Change the ink.
       solved: done (ink)

    """
  expect run_on(catalog, current: script)
    == refused(1, "current:2: cured customers stop here, so `solved` can't go to a step")
}

const pasted_break =
  "the line has a control character, U+2028 or U+2029, that may look like a break"

test "a fault isn't lost behind a comment and a pasted line break" with scenarios {
  catalog = "fault 5: jam\n# a note\u{2028}fault 3: cable\nfault 2: ink\n" + paper_check(1)
  expect run_on(catalog) == refused(1, "catalog:2: {pasted_break}")
}

test "nor is an answer in the current script" with scenarios {
  catalog = jam_and_ink + paper_check(1)
  script = "1. Is paper stuck?\n   yes: fix jam\n   # a note\u{2029}   no: fix ink\n"
  expect run_on(catalog, current: script) == refused(1, "current:3: {pasted_break}")
}
