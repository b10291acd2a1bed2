import ./samples { catalog_of }

fn three_faults() -> Catalog { catalog_of([5, 2, 1], [(1, "100"), (3, "010")]) }

// It asks q0, and then the given second step if the answer is a0.
fn script_with(second: Step) -> Script {
  Script {
    start: :step(0),
    steps: [Step { check: 0, branches: [:step(1), :ending(0b001)] }, second],
  }
}

test "a customer pays for each question on the way to an ending" {
  script = script_with(Step { check: 1, branches: [:ending(0b100), :ending(0b010)] })
  expect script.follow(three_faults(), 0)
    == Journey { effort: 1, outcome: :ending(0b001), suspects: 0b001, wasted_steps: [] }
  expect script.follow(three_faults(), 2)
    == Journey { effort: 4, outcome: :ending(0b100), suspects: 0b100, wasted_steps: [] }
  expect script.total_effort(three_faults()) == 5 * 1 + 2 * 4 + 1 * 4
}

test "a question that's asked again is wasted, and still paid for" {
  script = script_with(Step { check: 0, branches: [:ending(0b110), :missing] })
  expect script.follow(three_faults(), 1)
    == Journey { effort: 2, outcome: :ending(0b110), suspects: 0b110, wasted_steps: [1] }
}

test "a loop or a missing branch has no total" {
  script = script_with(Step { check: 1, branches: [:step(0), :missing] })
  expect script.follow(three_faults(), 1).outcome == :no_branch(1)
  expect script.follow(three_faults(), 2).outcome == :loops(0)
  expect script.total_effort(three_faults()) is none
}
