import random
import ./catalog { Catalog }
import ./full_table { FullTable }
import ./samples { Sample, catalog_of, help_center, with_efforts }
import ./splits { Splits }

fn bound_of(catalog: Catalog) -> Int {
  splits = Splits.of(catalog)
  Shapes.of(splits).bound(splits, splits.everyone())
}

test "it's exact for checks that single out one fault each" {
  checks = List.filled_by(5, fault => (3, (1 << fault).to_radix(2, 5)))
  expect bound_of(catalog_of([50, 40, 30, 20, 10], checks)) == 3 * (50 + 80 + 90 + 80 + 40)
}

test "it counts a wide check at its own effort" {
  expect bound_of(catalog_of([1; 4], [(2, "0011"), (2, "0101"), (5, "0123")])) == 4 * 4
  expect bound_of(catalog_of([1; 4], [(2, "0011"), (2, "0101"), (3, "0123")])) == 4 * 3
}

fn expect_bounds_hold(catalog: Catalog) {
  splits = Splits.of(catalog)
  shapes = Shapes.of(splits)
  full = FullTable.fill(splits)
  free = splits.efforts.count(effort => effort == 0)
  var sets = Set.of([splits.everyone()])
  for split in 0..splits.efforts.size {
    for set in sets.keys() { sets.extend(splits.parts(split, set)) }
  }

  for set in sets {
    if List.filled_by(free, split => splits.parts(split, set).size).any(n => n > 1) { continue }
    expect shapes.bound(splits, set) <= full.lowest(set)
  }
}

test "it's never above a set's lowest total" (sample: Sample) {
  expect_bounds_hold(sample.catalog())
}

test "the bound holds for a help center's checks, with efforts that differ widely" (seed: u64) {
  var rng = random.new(seed)
  catalog = help_center(seed, 2 + rng.below(8), rng.below(15))
  efforts = catalog.actions.map(check => check.answer_count() * rng.below(9))
  expect_bounds_hold(with_efforts(catalog, efforts))
}

test "it holds for the largest efforts" {
  checks = List.filled_by(19, fault => (100_000_000_000_000_000, (1 << fault).to_radix(2, 20)))
  frequencies = List.filled_by(20, fault => Int(fault == 0))
  expect bound_of(catalog_of(frequencies, checks)) == 100_000_000_000_000_000
}
