// The helpers here run the real main on a simulated machine, and the tests are about how it reads
// and writes its files. The tests of what it prints are in command/, by subject.
import server/scenarios { CommandResult, run_command, write_file }
import ./command/catalogs { printer, printer_output }

// Gives the scene a machine with the command on it, for a test that names its own files.
pub fn with_tool(scene: fn()) { scenarios.run(main, autostart: false, scene: scene) }

// Runs the command on a file named `catalog`. A current script goes in one named `current`.
pub fn run_on(catalog: Str, options: Str = "", current: Str? = none) -> CommandResult {
  var outcome = CommandResult {}
  with_tool(() => {
    write_file("catalog", catalog)
    if current is some(script) { write_file("current", script) }
    outcome =
      run_command("catalog {options}{if current is none { "" } else { " --current current" }}")
  })

  outcome
}

pub fn printed(output: Str) -> CommandResult { CommandResult { stdout: output } }

pub fn refused(exit_code: u8, message: Str) -> CommandResult {
  CommandResult { exit_code, stderr: "helpscript: {message}\n" }
}

test "a catalog that the quick reader declines gets the same script" with scenarios {
  comment = "# This line is too long for its buffer{".".repeat(20_000)}\n"
  expect run_on(comment + printer) == printed(printer_output)
}

fn long_catalog() -> Text {
  useless = List.filled_by(3000, i => "check 1: q{i}\n  yes: *\n").join("")
  "fault 1: a\nfault 2: b\n{useless}check 5: last\n  yes: a\n  no: b"
}

// The quick reader takes the file a buffer at a time, and main has to hand it every piece.
test "the check that matters can be at the end of a long file" with scenarios {
  expect run_on(long_catalog()).stdout.starts_with("1. last\n   yes: fix a\n   no: fix b\n---\n")
}

test "a failed read or write is reported, and never gives a different script" with scenarios {
  with_tool(() => {
    write_file("long", long_catalog())
    write_file("script", "1. last\n yes: fix a\n no: fix b")
    whole = run_command("long --current script")
    simulate(only: [:error], () => {
      outcome = run_command("long --current script")
      if outcome.exit_code == 0 {
        expect outcome == whole
      } else if outcome.stderr.contains("output was lost") {
        expect outcome.exit_code == 3
      } else {
        expect outcome.exit_code == 2 and outcome.stdout == ""
      }
    })
  })
}
