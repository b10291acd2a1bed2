// The messages and exit codes for files that the command can't use.
import server/scenarios { run_command }
import ../main { refused, run_on, with_tool }
import ./catalogs { jam_and_ink, jam_fix, jam_ink_and_cable, light_and_paper, paper_check, printer }

const too_large = "the total frequency times the largest effort is above 100000000000000000"

test "bad input gets a message and no script" with scenarios {
  typo = "fault 1: a\ncheck 1: q\n  yes: b\n"
  expect run_on(typo) == refused(1, "catalog:3: no fault is named \"b\"")
  expect run_on(printer, current: typo) == refused(1, "current:1: expected `1. QUESTION`")
  expect run_on("") == refused(1, "catalog: there are no faults")
  expect run_on("fault 1000000000: a\ncheck 1000000000: q\n  yes: a\n") == refused(1, too_large)
  with_tool(() => {
    expect run_command("absent") == refused(2, "\"absent\": no such file or folder")
    expect run_command("").exit_code == 2
  })
}

test "a twenty-first fault is refused" with scenarios {
  catalog = List.filled_by(21, n => "fault 1: error {n + 1}\n").join("")
  expect run_on(catalog) == refused(1, "catalog:21: there can be at most 20 faults")
}

test "a current script that isn't there gets a message and no script" with scenarios {
  expect run_on(light_and_paper, "--current absent.txt")
    == refused(2, `"absent.txt": no such file or folder`)
}

test "a bad fix gets a message and no script" with scenarios {
  typo = "fault 1: paper jam\nfix 5: Clear the paper path.\n  cures: paper jam, toner\n"
  huge = "fault 2: paper jam\nfix 50000000000000001: Clear the paper path.\n  cures: paper jam\n"
  expect run_on(typo) == refused(1, "catalog:3: no fault is named \"toner\"")
  expect run_on(huge) == refused(1, too_large)
}

test "a fix whose first line is commented out doesn't answer the check above" with scenarios {
  catalog = jam_ink_and_cable + "check 1: Light on?\n  no: cable\n  yes: *\n\n# " + jam_fix(5)
  expect run_on(catalog)
    == refused(1, "catalog:9: `cures` can't be a check's answer. Is a fix's first line missing?")
}

test "a current script that sends cured customers on is refused" with scenarios {
  catalog = jam_and_ink + jam_fix(2) + "fix 4: Change the ink.\n  cures: ink\n"
  script = """
    1. Clear it.
       solved: go to 2
       not solved: go to 2
    2. Change the ink.
       solved: done (ink)

    """
  expect run_on(catalog, current: script)
    == refused(1, "current:2: cured customers stop here, so `solved` can't go to a step")
}

const pasted_break =
  "the line has a control character, U+2028 or U+2029, that may look like a break"

test "a fault isn't lost behind a comment and a pasted line break" with scenarios {
  catalog = "fault 5: jam\n# a note\u{2028}fault 3: cable\nfault 2: ink\n" + paper_check(1)
  expect run_on(catalog) == refused(1, "catalog:2: {pasted_break}")
}

test "a current script's answer isn't lost behind a comment and a pasted line break"
    with scenarios {
  catalog = jam_and_ink + paper_check(1)
  script = "1. Is paper stuck?\n   yes: fix jam\n   # a note\u{2029}   no: fix ink\n"
  expect run_on(catalog, current: script) == refused(1, "current:3: {pasted_break}")
}
