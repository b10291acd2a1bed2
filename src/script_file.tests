import ./planner
import ./samples { catalog_of }

test "it writes only the answers that a suspect can give" {
  catalog = catalog_of([5, 1, 1, 1], [(1, "1000"), (2, "2011")])
  expect write(planner.shortest_script(catalog), catalog) == """
    1. q0?
       a0: go to 2
       a1: fix f0
    2. q1?
       a0: fix f1
       a1: fix f2, f3

    """
}

expect write(Script { start: :ending(0b11), steps: [] }, catalog_of([1, 1], [])) == "fix f0, f1\n"
