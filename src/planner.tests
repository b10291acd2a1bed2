import ./model
import ./samples { Sample, catalog_of, help_center, twenty_faults }

fn expect_shortest(catalog: Catalog) {
  planned = shortest_script(catalog)
  for fault in 0..catalog.faults.size {
    var alike: FaultSet = 0
    for other in 0..catalog.faults.size {
      if catalog.checks.all(check => check.answer_of[other] == check.answer_of[fault]) {
        alike |= fault_set.only(other)
      }
    }

    journey = planned.follow(catalog, fault)
    expect journey.outcome == :ending(alike)
    expect journey.wasted_steps.is_empty()
  }

  expect planned.total_effort(catalog) == i128(model.lowest_total(catalog))
  expect planned.steps.map(step => Int(step.check)) == model.checks_asked(catalog)
}

test "every fault reaches its ending, with no waste, at the lowest total" (sample: Sample) {
  expect_shortest(sample.catalog())
}

test "the same holds for twenty faults" {
  expect_shortest(twenty_faults(each(4, 5, 6), each(7, 40)))
}

test "the same holds for a help center's checks" {
  expect_shortest(help_center(each(1, 2), 9, each(12, 100)))
}

test "with nothing to ask, the script is one ending" {
  expect shortest_script(catalog_of([1, 2], [(0, "11")]))
    == Script { start: :ending(0b11), steps: [] }
}

test "a fault that never occurs is still told apart, by the easiest check" {
  planned = shortest_script(catalog_of([0, 0], [(0, "00"), (5, "01"), (2, "10"), (2, "01")]))
  expect planned.steps.map(step => step.check) == [2]
}
