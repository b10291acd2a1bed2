import ./planner
import ./samples { Sample, SampleWithFixes, catalog_of, with_fixes }
import ./script_file

fn flaws(script: Script, catalog: Catalog) -> List<Text> {
  find_flaws(script, catalog).map(flaw => describe(flaw, script, catalog))
}

fn flaws_of(file: Str) -> List<Text> {
  catalog = catalog_of([1, 1, 0], [(1, "100"), (1, "010")])
  flaws(script_file.read(file, catalog), catalog)
}

test "the shortest script has no flaws" (sample: Sample) {
  catalog = sample.catalog()
  expect flaws(planner.shortest_script(catalog), catalog).is_empty()
}

test "the shortest script with fixes has no flaws" (sample: SampleWithFixes) {
  catalog = sample.catalog()
  expect flaws(planner.shortest_script(catalog), catalog).is_empty()
}

test "a wrong or vague ending is a flaw, even for a fault that never occurs" {
  expect flaws_of("1. q0?\n a1: fix f0, f2\n a0: fix f1") == [
    "f0: its ending also lists f2, which the checks can rule out",
    "f2: gets the wrong fix, for f1",
  ]
}

test "a loop or a missing branch is a flaw" {
  expect flaws_of("1. q0?\n a1: fix f0\n a0: go to 2\n2. q1?\n a1: go to 1")
    == ["f1: keeps coming back to step 1", "f2: step 2 has nowhere to go for \"a0\""]
}

test "a shared step may be wasted on only some of those who reach it" {
  file = "1. q0?\n a0: go to 2\n a1: go to 2\n2. q1?\n a1: fix f1\n a0: fix f0"
  expect flaws_of(file) == ["f2: gets the wrong fix, for f0", "step 2 rules nothing out for f0"]
}

// Only f0 and f1 have fixes.
fn flaws_with_fixes(file: Str) -> List<Text> {
  catalog = with_fixes(catalog_of([1; 4], [(1, "0001")]), [(1, 0b0011), (2, 0b0010)])
  flaws(script_file.read(file, catalog), catalog)
}

test "a cured customer's ending is never wrong or vague, and no curable fault makes one vague" {
  expect flaws_with_fixes("fix f0, f2, f3") == [
    "f2: its ending also lists f3, which the checks can rule out",
    "f3: its ending also lists f2, which the checks can rule out",
  ]
}

test "a fix's step can rule nothing out, loop or have nowhere to go" {
  expect flaws_with_fixes("1. x0.\n not solved: go to 2\n2. x1.\n not solved: go to 1") == [
    "f2: keeps coming back to step 1",
    "f3: keeps coming back to step 1",
    "step 2 rules nothing out for f2, f3",
  ]
  expect flaws_with_fixes("1. q0?\n a1: fix f3\n a0: go to 2\n2. x0.")
    == ["f2: step 2 has nowhere to go for \"not solved\""]
}
