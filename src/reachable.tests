import ./samples { Sample, catalog_of }

test "two crossing checks reach their halves and each single fault" {
  expect sets_by_size(catalog_of([1, 1, 1, 1], [(1, "0011"), (1, "0101")]))
    == [[], [1, 2, 4, 8], [0b0011, 0b0101, 0b1010, 0b1100], [], [0b1111]]
}

test "it finds the same sets as trying each check in turn" (sample: Sample) {
  catalog = sample.catalog()
  var expected = Set.of([List.filled_by(catalog.faults.size, fault => fault)])
  for check in catalog.checks {
    for suspects in expected.keys() {
      for fault in suspects {
        expected.add(suspects.filter(other => check.answer_of[other] == check.answer_of[fault]))
      }
    }
  }

  var found = List<List<Int>>()
  for size, sets in sets_by_size(catalog) {
    expect sets.all(set => set.count_ones() == size)
    for set in sets { found.push(fault_set.members(set).map(fault => Int(fault))) }
  }

  expect found.sorted() == expected.keys().sorted()
}
