import ./model
import ./samples {
  Sample, SampleWithFixes, any_opening, catalog_of, help_center, twenty_faults, with_any_fixes,
  with_fixes,
}

// The faults that would have given all the same answers as this one.
fn suspects_at_end(script: Script, catalog: Catalog, fault: FaultId) -> FaultSet {
  var suspects = catalog.all_faults(), next = script.start
  while next is :step(at) {
    action = catalog.actions[script.steps[at].action]
    suspects = action.faults_answering(action.answer_of[fault], suspects)
    next = script.steps[at].branches[action.answer_of[fault]]
  }

  suspects
}

fn expect_shortest(catalog: Catalog, opening: [Size] = []) {
  planned = shortest_script(catalog, opening)
  for fault in 0..catalog.faults.size {
    var alike: FaultSet = 0
    for other in 0..catalog.faults.size {
      if catalog.actions.all(action => action.answer_of[other] == action.answer_of[fault]) {
        alike |= fault_set.only(other)
      }
    }

    journey = planned.follow(catalog, fault)
    is_curable = catalog.actions.any(action => action.cures(fault))
    expect journey.outcome
      == :ending(if is_curable { suspects_at_end(planned, catalog, fault) } else { alike })
    expect journey.is_cured == is_curable
    expect journey.wasted_steps.is_empty()
  }

  expect planned.total_effort(catalog) == i128(model.lowest_total(catalog, opening))
  expect planned.steps.map(step => Int(step.action)) == model.actions_in_script(catalog, opening)
}

test "every fault reaches its ending, with no waste, at the lowest total" (sample: Sample) {
  expect_shortest(sample.catalog())
}

test "the script for twenty faults is the plain version's" {
  expect_shortest(twenty_faults(each(4, 5, 6), each(7, 40)))
}

test "the script for a help center's checks is the plain version's" {
  expect_shortest(help_center(each(1, 2), 9, each(12, 100)))
}

test "with fixes, every curable fault is cured, with no waste, at the lowest total" (
  sample: SampleWithFixes,
) {
  expect_shortest(sample.catalog())
}

test "the script for fixes that reach across the table's rows is the plain version's" (seed: u64) {
  catalog = help_center(seed, 5 + Int(seed % 4), Int(seed / 4 % 8))
  expect_shortest(with_any_fixes(catalog, seed, 1 + Int(seed / 32 % 10)))
}

test "the script for twenty faults and some fixes is the plain version's" {
  expect_shortest(with_any_fixes(twenty_faults(4, 5), each(1, 2), 4))
}

test "with nothing to ask, the script is one ending" {
  expect shortest_script(catalog_of([1, 2], [(0, "11")]))
    == Script { start: :ending(0b11, []), steps: [] }
}

test "a fault that never occurs is still told apart, by the easiest check" {
  planned = shortest_script(catalog_of([0, 0], [(0, "00"), (5, "01"), (2, "10"), (2, "01")]))
  expect planned.steps.map(step => step.action) == [2]
}

test "a lone fault's fix is tried, even if it never occurs" {
  planned = shortest_script(with_fixes(catalog_of([0], []), [(7, 1), (3, 1), (3, 1)]))
  expect planned.steps.map(step => step.action) == [1]
}

test "a fix wins a tie with a check, unless the check is easier" {
  as_easy = with_fixes(catalog_of([0, 0], [(2, "01")]), [(2, 0b01)])
  expect shortest_script(as_easy).steps.map(step => step.action) == [1]
  harder = with_fixes(catalog_of([0, 0], [(2, "01")]), [(3, 0b01)])
  expect shortest_script(harder).steps.map(step => step.action) == [0, 1]
}

test "an opening comes first, and the rest is as short as can be" (sample: Sample, seed: u64) {
  catalog = sample.catalog()
  expect_shortest(catalog, any_opening(catalog, seed))
}

test "an opening that may have fixes comes first, and the rest is as short as can be" (
  sample: SampleWithFixes,
  seed: u64,
) {
  catalog = sample.catalog()
  expect_shortest(catalog, any_opening(catalog, seed))
}

test "the script for twenty faults and an opening is the plain version's" {
  catalog = with_any_fixes(twenty_faults(4, 7), 1, each(0, 4))
  expect_shortest(catalog, any_opening(catalog, each(1, 2, 3)))
}

test "a branch skips an opening question that narrows nothing, and meets the next" {
  catalog = catalog_of([1, 1, 1, 1], [(1, "0123"), (5, "0011"), (6, "0001"), (7, "0101")])
  expect shortest_script(catalog, [1, 2, 3]).steps.map(step => step.action) == [1, 3, 2]
}

test "a branch skips an opening fix that cures none of its suspects" {
  catalog = with_fixes(catalog_of([1, 1], [(1, "01")]), [(1, 0b10), (9, 0b10)])
  planned = shortest_script(catalog, [0, 2])
  expect planned.steps.map(step => step.action) == [0, 2]
  expect planned.steps[0].branches == [:ending(0b01, []), :step(1)]
}

test "nothing follows an opening fix that cures everyone" {
  catalog = with_fixes(catalog_of([1, 1], [(1, "01")]), [(9, 0b11)])
  expect shortest_script(catalog, [1, 0]).steps.map(step => step.action) == [1]
}
