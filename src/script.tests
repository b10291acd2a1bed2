import ./samples { catalog_of, with_fixes }

fn three_faults() -> Catalog { catalog_of([5, 2, 1], [(1, "100"), (3, "010")]) }

// It asks q0, and then the given second step if the answer is a0.
fn script_with(second: Step) -> Script {
  Script {
    start: :step(0),
    steps: [Step { action: 0, branches: [:step(1), :ending(0b001, [])] }, second],
  }
}

test "a customer pays for each question on the way to an ending" {
  script = script_with(Step { action: 1, branches: [:ending(0b100, []), :ending(0b010, [])] })
  expect script.follow(three_faults(), 0)
    == Journey { effort: 1, outcome: :ending(0b001), wasted_steps: [] }
  expect script.follow(three_faults(), 2)
    == Journey { effort: 4, outcome: :ending(0b100), wasted_steps: [] }
  expect script.total_effort(three_faults()) == 5 * 1 + 2 * 4 + 1 * 4
}

test "a question that's asked again is wasted, and still paid for" {
  script = script_with(Step { action: 0, branches: [:ending(0b110, []), :missing] })
  expect script.follow(three_faults(), 1)
    == Journey { effort: 2, outcome: :ending(0b110), wasted_steps: [1] }
}

test "a loop or a missing branch has no total" {
  script = script_with(Step { action: 1, branches: [:step(0), :missing] })
  expect script.follow(three_faults(), 1).outcome == :no_branch(1)
  expect script.follow(three_faults(), 2).outcome == :loops(0)
  expect script.total_effort(three_faults()) is none
}

test "an ending's fixes are paid for until one cures, except those that were tried before" {
  catalog = with_fixes(catalog_of([1, 1, 1, 1], []), [(1, 0b0001), (10, 0b0010), (100, 0b0110)])
  script = Script {
    start: :step(0),
    steps: [Step { action: 0, branches: [:ending(0b0001, []), :ending(0b1111, [1, 0, 1, 2])] }],
  }

  journeys = List.filled_by(4, fault => script.follow(catalog, fault))
  expect journeys.map(journey => journey.effort) == [1, 11, 111, 111]
  expect journeys.map(journey => journey.is_cured) == [true, true, true, false]
  expect journeys.all(journey => journey.wasted_steps.is_empty())
}
