import ./samples { Sample, SampleWithFixes, catalog_of, with_fixes }

test "a check narrows only suspects whose answers differ" {
  check = catalog_of([1, 1, 1, 1], [(1, "0120")]).actions[0]
  expect List.filled_by(check.answer_count(), a => check.faults_answering(a, 0b1111))
    == [0b1001, 0b0010, 0b0100]
  expect check.helps(0b0011) and check.helps(0b1111)
  expect not check.helps(each(0b1001, 0b0010, 0))
}

expect catalog_of([5, 70, 300], []).frequency_of(0b101) == 305

test "with no checks, all the faults are one group" {
  expect catalog_of([1, 1, 1], []).inseparable_groups() == [0b111]
  expect catalog_of([1], []).inseparable_groups().is_empty()
}

test "two faults share a group exactly when no check separates them" (sample: Sample) {
  catalog = sample.catalog()
  groups = catalog.inseparable_groups()
  expect groups.all(group => group.count_ones() > 1)
  for a in 0..catalog.faults.size {
    for b in 0..a {
      are_alike = catalog.actions.all(check => check.answer_of[a] == check.answer_of[b])
      shared = groups.count(group => fault_set.has(group, a) and fault_set.has(group, b))
      expect shared == Int(are_alike)
    }
  }
}

test "a fix helps if it cures any suspect, even the only one" {
  catalog = with_fixes(catalog_of([1, 1, 1], []), [(2, 0b011)])
  expect catalog.actions[0].helps(each(0b001, 0b011, 0b110))
  expect not catalog.actions[0].helps(each(0b100, 0))
  expect catalog.curable_faults() == 0b011
}

test "fixes don't change which faults are called inseparable" (fixed: SampleWithFixes) {
  expect fixed.catalog().inseparable_groups() == fixed.sample.catalog().inseparable_groups()
}
