// These tests run the real main on a simulated machine.
import server/scenarios { CommandResult, run_command, write_file }
import ./planner

const printer: [u8] = embed "../examples/printer.txt"
const current: [u8] = embed "../examples/printer-current.txt"

const printer_output = """
  1. What does the power light show?
     nothing: fix unplugged
     it blinks: go to 2
     it's steady: go to 3
  2. Does the printer's screen show an ink drop?
     yes: fix out of ink
     no: fix paper jam
  3. Does your computer list the printer as ready?
     no: fix printer is offline
     yes: go to 4
  4. Restart your computer. Does it print now?
     yes: fix stuck print queue
     no: fix old driver, corrupt driver
  ---
  Shortest script: average effort 5.38, total 538 over 100 cases
  No check separates: old driver, corrupt driver

  """

fn with_tool(scene: fn()) {
  scenarios.run(main, autostart: false, () => {
    write_file("printer", printer)
    write_file("current", current)
    scene()
  })
}

fn refused(exit_code: u8, message: Str) -> CommandResult {
  CommandResult { exit_code, stderr: "helpscript: {message}\n" }
}

test "it prints the script and its summary" with scenarios {
  with_tool(() => {
    expect run_command("printer") == CommandResult { stdout: printer_output }
  })
}

test "it compares the script with the current one" with scenarios {
  comparison = """

    Current script: average effort 13.92, total 1392 over 100 cases
    The shortest script saves 854, or 61.35%.

    Fault               Frequency  Current  Shortest
    printer is offline         34       14         5
    paper jam                  22       16         4
    out of ink                 18       16         4
    unplugged                  12       10         1
    stuck print queue           8        9        14
    old driver                  4       14        14
    corrupt driver              2       14        14

    Flaws in the current script:
    - corrupt driver: gets the wrong fix, for old driver

    """
  with_tool(() => {
    expect run_command("printer --current current")
      == CommandResult { stdout: printer_output + comparison }
  })
}

test "its own output can be the current script" with scenarios {
  with_tool(() => {
    write_file("saved", run_command("printer --current current").stdout)
    again = run_command("printer --current saved").stdout
    expect again.contains("Both scripts take the same effort.") and not again.contains("Flaws")
  })
}

test "a note below the current script may have colors in it" with scenarios {
  with_tool(() => {
    write_file("noted", concat([current, "---\n\u{1b}[1mApproved\u{1b}[0m\n"]))
    expect run_command("printer --current noted") == run_command("printer --current current")
  })
}

test "a catalog that the quick reader declines gets the same script" with scenarios {
  with_tool(() => {
    write_file("odd", concat([
      "# This line is too long for its buffer{".".repeat(20_000)}\n",
      printer,
    ]))
    expect run_command("odd") == CommandResult { stdout: printer_output }
  })
}

test "bad input gets a message and no script" with scenarios {
  with_tool(() => {
    write_file("typo", "fault 1: a\ncheck 1: q\n  yes: b\n")
    write_file("empty", "")
    write_file("huge", "fault 1000000000: a\ncheck 1000000000: q\n  yes: a\n")
    expect run_command("typo") == refused(1, "typo:3: no fault is named \"b\"")
    expect run_command("printer --current typo") == refused(1, "typo:1: expected `1. QUESTION`")
    expect run_command("empty") == refused(1, "empty: there are no faults")
    expect run_command("huge")
      == refused(1, "the total frequency times the largest effort is above 100000000000000000")
    expect run_command("absent") == refused(2, "\"absent\": no such file or folder")
    expect run_command("").exit_code == 2
  })
}

// Changes one byte of a file, or cuts the file off there.
fn damaged(file: [u8], position: u16, new_byte: u8?) -> Text {
  var bytes = copy file
  index = Int(position) % bytes.size
  if new_byte is some(byte) { bytes[index] = byte } else { bytes.truncate(index) }
  bytes.utf8_lossy()
}

test "a damaged catalog is solved or refused" (position: u16, new_byte: u8?) {
  catalog = catalog_file.read(damaged(printer, position, new_byte)) catch _ { return }
  shortest = planner.shortest_script(catalog)
  expect script_file.read(script_file.write(shortest, catalog), catalog) == shortest
}

// Random damage nearly always gets a script refused, so this tries every position.
test "a damaged script is compared or refused" {
  catalog = catalog_file.read(printer.utf8_lossy())
  shortest = planner.shortest_script(catalog)
  new_bytes: List<u8?> = [none, '1', '4', '#', ' ', '\n', 0xff]
  var accepted = 0
  for position in 0..current.size {
    for new_byte in new_bytes {
      file = damaged(current, u16(position), new_byte)
      script = script_file.read(file, catalog) catch _ { continue }
      accepted += 1
      comparison = report.comparison(catalog, shortest, script)
      expect comparison.contains("Flaws") or not comparison.contains("takes less effort")
    }
  }

  expect accepted > 100
}

fn long_catalog() -> Text {
  useless = List.filled_by(3000, i => "check 1: q{i}\n  yes: *\n").join("")
  "fault 1: a\nfault 2: b\n{useless}check 5: last\n  yes: a\n  no: b"
}

// The quick reader takes the file a buffer at a time, and main has to hand it every piece.
test "the check that matters can be at the end of a long file" with scenarios {
  with_tool(() => {
    write_file("long", long_catalog())
    expect run_command("long").stdout.starts_with("1. last\n   yes: fix a\n   no: fix b\n---\n")
  })
}

test "a failed read or write is reported, and never gives a different script" with scenarios {
  with_tool(() => {
    write_file("long", long_catalog())
    write_file("script", "1. last\n yes: fix a\n no: fix b")
    whole = run_command("long --current script")
    simulate(only: [:error], () => {
      outcome = run_command("long --current script")
      if outcome.exit_code == 0 {
        expect outcome == whole
      } else if outcome.stderr.contains("output was lost") {
        expect outcome.exit_code == 3
      } else {
        expect outcome.exit_code == 2 and outcome.stdout == ""
      }
    })
  })
}
