const two_faults = "fault 3: a\nfault 1: b\n"

fn refusal(file: Str) -> Text {
  _ = read(file) catch mistake { return "{mistake.line else 0}: {mistake.message}" }
  "accepted"
}

test "it reads faults and checks in any order" {
  file = """
    fault 40: error: E5
    check 2: Look: is it on?
      yes: *
      no :  paper jam ,error: E5
      can't tell:
    fault 0: paper jam
    fault 7: no ink
    """
  catalog = read(file)
  expect catalog.faults == [
    Fault { name: "error: E5", frequency: 40 },
    Fault { name: "paper jam", frequency: 0 },
    Fault { name: "no ink", frequency: 7 },
  ]
  expect catalog.actions.map(check => check.effort) == [2]
  expect catalog.prompt(0) == "Look: is it on?"
  expect catalog.answers(0) == ["yes", "no", "can't tell"]
  expect catalog.actions[0].answer_of[..3] == [1, 1, 0]
}

test "a no-break space is part of a name" {
  catalog = read("fault 1: jam\nfault 1: jam\u{a0}\ncheck 1: q\n y: jam\u{a0}\n n: jam")
  expect catalog.actions[0].answer_of[..2] == [1, 0]
}

test "a check can have any number of answers that no fault gives" {
  unused = List.filled_by(300, i => " unused {i}:\n").join("")
  catalog = read("{two_faults}check 1: q\n{unused} y: b\n n: a")
  expect catalog.answers(0).size == 302 and catalog.answers(0)[..3] == ["y", "n", "unused 0"]
  expect catalog.actions[0].answer_of[..2] == [1, 0]
}

test "there are from one to twenty faults" {
  faults = List.filled_by(21, i => "fault 1: f{i}\n")
  expect refusal("# nothing") == "0: there are no faults"
  expect read(faults[..20].join("")).faults.size == 20
  expect refusal(faults.join("")) == "21: there can be at most 20 faults"
}

test "a bad heading is refused" {
  expect refusal("yes: a")
    == "1: expected `fault FREQUENCY: NAME`, `check EFFORT: QUESTION`, `fix EFFORT: TEXT` or an indented answer"
  expect refusal(each("fault 1", "fault: a", "fault 1:", "faults 1: a", "fault 1 2: a"))
    == "1: expected `fault FREQUENCY: NAME`"
  expect refusal("check {each("-1", "1.5", "100000000000000001", "9".repeat(30))}: q")
    == "1: the effort has to be a whole number from 0 to 100000000000000000"
  expect refusal("fault 1: {each("a, b", "*")}") == "1: a fault's name can't have a comma, or be *"
  expect refusal("{two_faults}fault 2: a") == "3: this fault is listed twice"
  expect refusal(two_faults + "check 1: q\n y: *\n".repeat(2)) == "5: this question is listed twice"
}

test "each fault has exactly one answer to a check" {
  check = "{two_faults}check 1: q\n"
  expect refusal("{check} y: a") == "3: \"b\" has no answer"
  expect refusal("{check} y: a\n n: b, a") == "5: \"a\" has two answers"
  expect refusal("{check} y: a, a") == "4: \"a\" is named twice"
  expect refusal("{check} y: a, c") == "4: no fault is named \"c\""
  expect refusal("{check} y: *\n n: *") == "5: only one answer can have *"
  expect refusal("{check} y: a\n y: b") == "5: this answer is listed twice"
  expect refusal("{check} {each("y", ": a")}") == "4: expected `ANSWER: FAULT, FAULT`"
  expect refusal("{two_faults} y: a")
    == "3: an indented line is an answer, and has to follow a check or a fix"
}

test "a check isn't lost behind a comment that ends in a lone CR" {
  expect refusal("{two_faults}# new\rcheck 1: q\r y: a\r n: b\r")
    == "3: the line has a control character"
}

test "an answer that begins with # isn't taken for a comment" {
  expect refusal("{two_faults}check 1: Which light is on?\n  #1: a\n  none: *")
    == "4: an answer can't begin with #. If this is a comment, put a space after the #"
}

test "an answer is kept or refused, unless it's commented out with # and a space" (
  characters: List<Char>,
) {
  label = each("", "#") + characters.map(character => "{character}").join("")
  if label.has('\n') or "{label}:".words().first() == "#" { return }
  catalog = read("{two_faults}check 1: q\n {label}: a\n other: *") catch _ { return }
  expect catalog.answers(0) == [label.trim(), "other"] and catalog.inseparable_groups().is_empty()
}

test "only an answer that's exactly `cures` is refused" {
  check = "{two_faults}check 1: q\n y: *\n"
  expect refusal("{check} {each("cures: a", "cures :a", "cures:")}")
    == "5: `cures` can't be a check's answer. Is a fix's first line missing?"
  label = each("Cures", "cure", "cures it", "it cures", "cures\u{a0}", "solved")
  expect read("{check} {label}: a").answers(0) == ["y", label]
}

test "a fix can stand wherever a check can" {
  catalog =
    read("fix 8: Try: this.\n cures : b\n{two_faults}check 1: q\n y: *\nfix 0: a\n cures: *")
  expect catalog.actions.map(action => (action.is_fix, action.effort))
    == [(true, 8), (false, 1), (true, 0)]
  expect catalog.prompt(0) == "Try: this."
  expect catalog.actions.map(action => (action.cures(0), action.cures(1)))
    == [(false, true), (false, false), (true, true)]
}

test "a fix has exactly one list of faults" {
  fix = "{two_faults}fix 1: x\n"
  expect refusal(fix) == "3: this fix has no `cures` line"
  expect refusal("{fix} {each("cures", "helps: a", ": a")}") == "4: expected `cures: FAULT, FAULT`"
  expect refusal("{fix} cures: a\n {each("cures", "no")}: b")
    == "5: a fix has just one `cures` line"
  expect refusal("{fix} cures:") == "4: a fix has to cure some fault"
  expect refusal("{fix} cures: a, c") == "4: no fault is named \"c\""
  expect refusal("{fix} cures: a, *") == "4: no fault is named \"*\""
  expect refusal("{fix} cures: a, a") == "4: \"a\" is named twice"
}

test "a fix needs an effort and a text of its own" {
  expect refusal(each("fix 1", "fix: x", "fix 1:", "fixes 1: x"))
    == "1: expected `fix EFFORT: TEXT`"
  expect refusal("fix {each("-1", "100000000000000001")}: x")
    == "1: the effort has to be a whole number from 0 to 100000000000000000"
  (fix, check) = ("fix 1: x\n cures: a\n", "check 1: x\n y: *\n")
  expect refusal("{two_faults}{fix}{fix}") == "5: this fix is listed twice"
  expect refusal("{two_faults}{check}{fix}") == "5: this fix repeats a question"
  expect refusal("{two_faults}{fix}{check}") == "5: this question repeats a fix"
}
