import ./planner
import ./samples { catalog_of }

fn summary_of(catalog: Catalog) -> Text { summary(catalog, planner.shortest_script(catalog)) }

expect two_places(1, 8) == "0.13"
  and two_places(1, 30) == "0.03"
  and two_places(999, 1000) == "1.00"

test "the summary names each group that no check separates" {
  expect summary_of(catalog_of([3, 1, 1, 1, 1], [(1, "01111"), (2, "00101")])) == """
    Shortest script: average effort 2.14, total 15 over 7 cases
    No check separates: f1, f3
    No check separates: f2, f4

    """
}

test "with no cases, there's no average" {
  expect summary_of(catalog_of([0, 0], [(3, "01")]))
    == "Shortest script: total effort 0, as every frequency is 0\nThe checks tell every fault apart.\n"
}
