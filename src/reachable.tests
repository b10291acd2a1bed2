import ./samples { Sample }

test "two crossing checks reach their halves and each single fault" {
  expect sets(4, [0b0011, 0b1100, 0b0101, 0b1010])
    == [0, 1, 2, 0b0011, 4, 0b0101, 8, 0b1010, 0b1100, 0b1111]
}

test "it finds the same sets as trying each check in turn" (sample: Sample) {
  catalog = sample.catalog()
  var expected = Set.of([List.filled_by(catalog.faults.size, fault => fault)])
  for check in catalog.actions {
    for suspects in expected.keys() {
      for fault in suspects {
        expected.add(suspects.filter(other => check.answer_of[other] == check.answer_of[fault]))
      }
    }
  }

  expected.add([])
  answers = catalog.actions.flat_map(
    check => check.answer_of.map(a => check.faults_answering(a, catalog.all_faults()))
  )
  found = sets(catalog.faults.size, answers)
  expect found.is_sorted()
  expect found.map(set => fault_set.members(set).map(fault => Int(fault))).sorted()
    == expected.keys().sorted()
}
