import ./samples { catalog_of, with_fixes }

test "inseparable faults are merged, and the groups and splits are sorted" {
  splits = Splits.of(catalog_of([3, 9, 4, 5], [(7, "0102"), (2, "1110"), (7, "0000")]))
  expect splits.groups == [0b0010, 0b0101, 0b1000]
  expect splits.actions == [1, 0, 2]
  expect splits.groups_with(0b1101) == 0b110 and splits.frequency_of(0b110) == 12
  expect splits.parts(1, 0b111) == [0b010, 0b001, 0b100]
  expect splits.parts(0, 0b011) == [0b011]
}

test "an opening leaves the sets that answer it alike, without those that it cures" {
  catalog = catalog_of([4, 3, 2, 1], [(5, "0011"), (1, "0001"), (3, "0123")])
  splits = Splits.of(with_fixes(catalog, [(2, 0b0001), (9, 0b1111)]))
  expect splits.left_by([]) == [0b1111]
  expect splits.left_by([0]) == [0b0011, 0b1100]
  expect splits.left_by([0, 1]) == [0b0011, 0b0100, 0b1000]
  expect splits.left_by([0, 3]) == [0b0010, 0b1100]
  expect splits.left_by([4, 0]).is_empty()
}
