import ./planner
import ./samples { Sample, catalog_of, twenty_faults, with_fixes }

test "it writes only the answers that a suspect can give" {
  catalog = catalog_of([5, 1, 1, 1], [(1, "1000"), (2, "2011")])
  expect write(planner.shortest_script(catalog), catalog) == """
    1. q0?
       a0: go to 2
       a1: fix f0
    2. q1?
       a0: fix f1
       a1: fix f2, f3

    """
}

expect write(Script { start: :ending(0b11, []), steps: [] }, catalog_of([1, 1], []))
  == "fix f0, f1\n"

test "a fix names the suspects that it cures, and has no `not solved` if that's all of them" {
  catalog = with_fixes(catalog_of([1, 1, 9], []), [(1, 0b100), (5, 0b111)])
  expect write(planner.shortest_script(catalog), catalog) == """
    1. x0.
       solved: done (f2)
       not solved: go to 2
    2. x1.
       solved: done (f0, f1)

    """
}

test "a script reads back as it was written" (sample: Sample) {
  catalog = sample.catalog()
  planned = planner.shortest_script(catalog)
  expect read(write(planned, catalog), catalog) == planned
}

test "a long script reads back, and what follows the end mark is ignored" {
  catalog = twenty_faults(1, 5)
  planned = planner.shortest_script(catalog)
  expect planned.steps.size >= 10
  expect read("{write(planned, catalog)}---\nanything\n", catalog) == planned
}

test "no text below the end mark changes the script" (notes: List<Char>) {
  catalog = catalog_of([1, 1], [(1, "01")])
  script = each("fix f0\n", "1. q0?\r\n a0: fix f0\r\n")
  mark = each("---\n", "--- \r\n", "  ---\n")
  below = notes.map(character => "{character}").join("")
  expect read("{script}{mark}{below}", catalog) == read(script, catalog)
}

test "a line or paragraph separator is refused anywhere above the end mark" {
  catalog = with_fixes(catalog_of([1, 1], []), [(1, 0b01)])
  file = "# note\n1. x0.\n solved: done\n\n not solved: fix f1\n---"
  (separator, at) = (each("\u{2028}", "\u{2029}"), each(0..=file.size))
  line = file[..at].count("\n") + 1
  expect read("{file[..at]}{separator}{file[at..]}\n", catalog) fails Mistake { line: line, .. }
  expect read("{file}\n{separator}", catalog) == read(file, catalog)
}

fn refusal(file: Str) -> Text {
  catalog = catalog_of([1, 1], [(1, "01")])
  _ = read(file, catalog) catch mistake { return "{mistake.line else 0}: {mistake.message}" }
  "accepted"
}

test "a script that can't be understood is refused" {
  expect refusal(each("", "---\n1. q0?")) == "0: the script is empty"
  expect refusal(each("2. q0?", "q0?", "fix f0\nfix f1")) == "1: expected `1. QUESTION`"
  expect refusal("1. q1?") == "1: no check asks \"q1?\""
  expect refusal(" a0: fix f0") == "1: an indented answer has to follow a step"
  expect refusal("1. q0?\n maybe: fix f0") == "2: this check has no answer \"maybe\""
  expect refusal("1. q0?\n a0: fix f0\n a0: fix f1") == "3: this answer is listed twice"
  expect refusal("1. q0?\n a0: fix f2") == "2: no fault is named \"f2\""
  expect refusal("1. q0?\n a0: fix f1, f1") == "2: \"f1\" is named twice"
  expect refusal("1. q0?\n a0: go to 0") == "2: there's no step 0"
  expect refusal("1. q0?\n a0: go to 2") == "2: there's no step 2"
  expect refusal("1. q0?\n a0: {each("", "fix", "go to one")}")
    == "2: expected `go to STEP` or `fix FAULT, FAULT`"
}

test "a branch's `go to` needs a plain space, and a number that fits an Int" {
  expect refusal("1. q0?\n a0: go to{each(" 1", " \t+01")}") == "accepted"
  expect refusal("1. q0?\n a0: go to -1") == "2: there's no step -1"
  expect refusal("1. q0?\n a0: go to{each("1", "\t1", " {"9".repeat(20)}")}")
    == "2: expected `go to STEP` or `fix FAULT, FAULT`"
}

test "a branch that nobody takes is still checked for mistakes" {
  expect refusal("1. q0?\n a9: fix f0\n a9: fix f1") == "3: this answer is listed twice"
  expect refusal("1. q0?\n a9: go to 2") == "2: there's no step 2"
  expect refusal("1. q0?\n a9: go to 2\n2. q0?\n a9: fix f0") == "accepted"
}

test "a script that's only a bad one is accepted" {
  expect refusal(each("1. q0?", "1. q0?\n a0: go to 1\n a1: fix f0")) == "accepted"
}

fn three_fixes() -> Catalog {
  with_fixes(catalog_of([1, 1, 1, 1], []), [(5, 0b0111), (2, 0b0100), (2, 0b0110)])
}

test "an ending has the easiest fix of each fault that has one, in the order written" {
  expect read("fix f2,f3 , f0, f1", three_fixes()).start == :ending(0b1111, [1, 0, 2])
}

test "cured customers stop at a fix, whatever words its step has for them" {
  line = each(
    "",
    " solved:\n",
    " solved: fix: it's done\n",
    " solved: {each("go to", "go to the survey", "go to 2 shops", "now go to 2", "go to -1")}\n",
  )
  expect read("1. x1.\n{line} not solved: go to 1", three_fixes()).steps
    == [Step { action: 1, branches: [:ending(0b0100, []), :step(0)] }]
}

const sent_on = "cured customers stop here, so `solved` can't go to a step"

test "`solved` can't go to any whole number, even if there's no such step" (number: u64) {
  digits = each("{number}", "00{number}", "{number}{"9".repeat(20)}")
  line = " solved{each(":", " : ")}go to{each(" ", "  ", "\t")}{digits}{each("", " \r")}"
  expect read("1. x0.\n not solved: fix f3\n2. x1.\n{line}\n", three_fixes()) fails Mistake {
    line: 4,
    message: sent_on,
  }
}

test "what would send other customers to a step is never ignored for cured ones" {
  pieces: List<Text> = ["", " ", "\t", "+", "-", "0", "1", "2", ".", "x"]
  for first in pieces {
    for second in pieces {
      for third in pieces {
        instruction = "go to{first}{second}{third}"
        _ = read("1. x0.\n not solved: {instruction}\n2. x1.", three_fixes()) catch _ { continue }
        expect read("1. x0.\n solved: {instruction}\n2. x1.", three_fixes()) fails Mistake {
          line: 2,
          message: sent_on,
        }
      }
    }
  }
}

test "under a check, `solved` is an ordinary answer" {
  catalog = catalog_file.read("fault 1: a\nfault 1: b\ncheck 1: q\n solved: a\n not solved: b")
  expect read("1. q\n solved: go to 2\n2. q", catalog).steps[0].branches == [:step(1), :missing]
}

test "a fix's step is checked for mistakes" {
  (lines, message) = each(
    (" yes: go to 1", "this fix has no answer \"yes\""),
    (" solved:\n solved:", "this answer is listed twice"),
    (" not solved: done", "expected `go to STEP` or `fix FAULT, FAULT`"),
  )
  expect read("1. x0.\n{lines}", three_fixes()) fails Mistake {
    line: 1 + lines.lines().size,
    message,
  }
}
