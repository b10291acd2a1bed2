// These tests run the real main on a simulated machine.
import server/scenarios { CommandResult, run_command, write_file }

const printer: [u8] = embed "../examples/printer.txt"

const printer_output = """
  1. What does the power light show?
     nothing: fix unplugged
     it blinks: go to 2
     it's steady: go to 3
  2. Does the printer's screen show an ink drop?
     yes: fix out of ink
     no: fix paper jam
  3. Does your computer list the printer as ready?
     no: fix printer is offline
     yes: go to 4
  4. Restart your computer. Does it print now?
     yes: fix stuck print queue
     no: fix old driver, corrupt driver
  ---
  Shortest script: average effort 5.38, total 538 over 100 cases
  No check separates: old driver, corrupt driver

  """

fn with_tool(scene: fn()) {
  scenarios.run(main, autostart: false, () => {
    write_file("printer", printer)
    scene()
  })
}

fn refused(exit_code: u8, message: Str) -> CommandResult {
  CommandResult { exit_code, stderr: "helpscript: {message}\n" }
}

test "it prints the script and its summary" with scenarios {
  with_tool(() => {
    expect run_command("printer") == CommandResult { stdout: printer_output }
  })
}

test "bad input gets a message and no script" with scenarios {
  with_tool(() => {
    write_file("typo", "fault 1: a\ncheck 1: q\n  yes: b\n")
    write_file("empty", "")
    write_file("huge", "fault 1000000000: a\ncheck 1000000000: q\n  yes: a\n")
    expect run_command("typo") == refused(1, "typo:3: no fault is named \"b\"")
    expect run_command("empty") == refused(1, "empty: there are no faults")
    expect run_command("huge")
      == refused(1, "the total frequency times the largest effort is above 100000000000000000")
    expect run_command("absent") == refused(2, "\"absent\": no such file or folder")
    expect run_command("").exit_code == 2
  })
}
