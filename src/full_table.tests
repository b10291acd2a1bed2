import ./samples { catalog_of }

test "a first question's total includes the best way to go on" {
  splits = Splits.of(catalog_of([5, 2, 1], [(1, "100"), (3, "010")]))
  full = FullTable.fill(splits)
  expect full.starting_with(splits, 0, 0b111) == 8 * 1 + 3 * 3
  expect full.starting_with(splits, 1, 0b111) == 8 * 3 + 6 * 1
}
