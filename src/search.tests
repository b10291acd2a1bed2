import random
import ./catalog { Catalog }
import ./full_table { FullTable }
import ./samples { Sample, any_opening, help_center, twenty_faults, with_efforts }
import ./splits { Splits }

// Whichever of the two is used, the script has to be the same.
fn expect_same_as_full_table(catalog: Catalog, opening: [Size] = []) {
  splits = Splits.of(catalog)
  memo = solve(splits, splits.left_by(opening), Int.max_value())
  full = FullTable.fill(splits)
  var waiting = splits.left_by(opening)
  while waiting.pop() is some(set) {
    if set.count_ones() < 2 { continue }
    split = full.best_split(splits, set)
    if splits.efforts[split] > 0 { expect bounds.of_set(splits, set) <= full.lowest(set) }
    expect memo.get(set) == :solved(full.lowest(set), split)
    waiting.append(splits.parts(split, set))
  }
}

test "it agrees with the full table" (sample: Sample) {
  expect_same_as_full_table(sample.catalog())
}

test "it agrees with the full table on a help center's catalogs" (seed: u64, size: u8) {
  var rng = random.new(seed)
  expect_same_as_full_table(help_center(seed, 6 + rng.below(6), 5 + Int(size) / 4))
}

test "it agrees with the full table on twenty faults" {
  expect_same_as_full_table(twenty_faults(each(7, 8), each(9, 25)))
}

test "it agrees with the full table on the sets that an opening leaves" (seed: u64, size: u8) {
  catalog = help_center(seed, 11, 5 + Int(size) / 4)
  expect_same_as_full_table(catalog, any_opening(catalog, seed))
}

test "a help center's catalog takes little searching" {
  splits = Splits.of(help_center(each(1, 2, 3), 20, each(40, 300)))
  expect solve(splits, [splits.everyone()], 20_000).get(splits.everyone()) is :solved(_, _)
  expect solve(splits, [splits.everyone()], 5) fails GaveUp {}
}

test "a free check doesn't slow the search" {
  catalog = help_center(1, 20, 300)
  var efforts = catalog.actions.map(check => Int(check.effort))
  efforts[7] = 0
  splits = Splits.of(with_efforts(catalog, efforts))
  expect solve(splits, [splits.everyone()], 20_000).get(splits.everyone()) is :solved(_, 0)
}
