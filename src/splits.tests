import ./samples { catalog_of }

test "inseparable faults are merged, and the groups and splits are sorted" {
  splits = Splits.of(catalog_of([3, 9, 4, 5], [(7, "0102"), (2, "1110"), (7, "0000")]))
  expect splits.groups == [0b0010, 0b0101, 0b1000]
  expect splits.checks == [1, 0, 2]
  expect splits.groups_with(0b1101) == 0b110 and splits.frequency_of(0b110) == 12
  expect splits.parts(1, 0b111) == [0b010, 0b001, 0b100]
  expect splits.parts(0, 0b011) == [0b011]
}
