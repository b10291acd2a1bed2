import ./samples { catalog_of }

fn summary_of(catalog: Catalog) -> Text { summary(catalog, planner.shortest_script(catalog)) }

expect two_places(1, 8) == "0.13"
  and two_places(1, 30) == "0.03"
  and two_places(999, 1000) == "1.00"

test "the summary names each group that no check separates" {
  expect summary_of(catalog_of([3, 1, 1, 1, 1], [(1, "01111"), (2, "00101")])) == """
    Shortest script: average effort 2.14, total 15 over 7 cases
    No check separates: f1, f3
    No check separates: f2, f4

    """
}

test "with no cases, there's no average" {
  expect summary_of(catalog_of([0, 0], [(3, "01")]))
    == "Shortest script: total effort 0, as every frequency is 0\nThe checks tell every fault apart.\n"
}

fn comparison_with(catalog: Catalog, file: Str) -> Text {
  comparison(catalog, planner.shortest_script(catalog), script_file.read(file, catalog))
}

test "a script that gives up early isn't called better" {
  expect comparison_with(catalog_of([3, 1], [(2, "01")]), "fix f0") == """
    Current script: average effort 0.00, total 0 over 4 cases
    The current script takes less effort only because some of its endings are flawed.

    Fault  Frequency  Current  Shortest
    f0             3        0         2
    f1             1        0         2

    Flaws in the current script:
    - f1: gets the wrong fix, for f0

    """
}

test "a script that strands a fault has no total" {
  expect comparison_with(catalog_of([3, 1], [(2, "01")]), "1. q0?\n a0: fix f0") == """
    Current script: no total, as some faults never reach an ending

    Fault  Frequency  Current  Shortest
    f0             3        2         2
    f1             1        -         2

    Flaws in the current script:
    - f1: step 1 has nowhere to go for "a1"

    """
}

test "a long script's total is exact beyond 64 bits" {
  catalog = catalog_of([1], [(100_000_000_000_000_000, "0")])
  steps = List.filled_by(99, i => "{i + 1}. q0?\n a0: go to {i + 2}\n").join("")
  expect comparison_with(catalog, "{steps}100. q0?\n a0: fix f0").lines()[1]
    == "The shortest script saves 10000000000000000000, or 100.00%."
}
