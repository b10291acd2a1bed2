import ./catalog { max_amount }
import ./model
import ./samples { Sample, catalog_of, twenty_faults, with_fixes }
import ./splits { TooLarge }

// Returns the total that was found for all the faults together.
fn Costs.lowest(self) -> Int {
  set = @splits.everyone()
  match @solved {
    :searched(memo) => {
      if set.count_ones() < 2 { return 0 }
      :solved(total, _) = memo.get(set) else panic("the search starts from this set")
      total
    }
    :filled(full) => full.lowest(set)
  }
}

fn lowest_total(catalog: Catalog) -> Int { Costs.solve(catalog).lowest() }

test "the best first question needn't be the cheapest" {
  // The cheap checks together cost 4 + 3 + 2 efforts of 2, and the dear one costs 4 efforts of 4.
  checks: List<(Int, Text)> = [(2, "1000"), (2, "0100"), (2, "0010"), (4, "0123")]
  expect lowest_total(catalog_of([1, 1, 1, 1], checks)) == 16

  // With one common fault, it pays to rule that out first.
  expect lowest_total(catalog_of([10, 1, 1, 1], checks)) == 13 * 2 + 3 * 2 + 2 * 2
}

test "it finds the plain version's total" (sample: Sample) {
  catalog = sample.catalog()
  expect lowest_total(catalog) == model.lowest_total(catalog)
}

test "it finds the plain version's total for twenty faults" {
  catalog = twenty_faults(each(1, 2, 3), each(7, 40))
  expect lowest_total(catalog) == model.lowest_total(catalog)
}

test "it fills the whole table when the bounds rule out too little" {
  checks = List.filled_by(10, fault => (2 + fault * 7 % 5, (1 << fault).to_radix(2, 10)))
  catalog = catalog_of(List.filled_by(10, rank => 5000 / (rank + 1)), checks)
  costs = Costs.solve(catalog)
  expect costs.solved is :filled(_)
  expect costs.lowest() == model.lowest_total(catalog)
  expect costs.best_action(catalog.all_faults()) == model.actions_in_script(catalog)[0]
}

// If every yes-or-no question can be asked for an effort of 1, the best script is a Huffman code.
test "it finds the total of a Huffman code" {
  checks = List.filled_by(32, yes => (1, yes.to_radix(2, 6)))
  expect lowest_total(catalog_of([45, 13, 12, 16, 9, 5], checks)) == 224
}

test "the largest totals are exact, and larger ones are refused" {
  // Each check picks out one fault, so the last two faults are asked all seven.
  checks = List.filled_by(7, fault => (max_amount / 8, (1 << fault).to_radix(2, 8)))
  expect lowest_total(catalog_of([1; 8], checks))
    == max_amount / 8 * (1 + 2 + 3 + 4 + 5 + 6 + 7 + 7)
  expect Costs.solve(catalog_of([1, 1, 1, 1, 1, 1, 1, 2], checks)) fails TooLarge {}
  expect Costs.solve(catalog_of([max_amount; 2], [(max_amount, "01")])) fails TooLarge {}
}

test "a fix's effort has the same limit, though a customer may try twenty" {
  fixes = List.filled_by(20, fault => (max_amount / 20, u32(1) << fault))
  expect lowest_total(with_fixes(catalog_of([1; 20], []), fixes)) == max_amount / 20 * 210
  expect Costs.solve(with_fixes(catalog_of([2], []), [(max_amount / 2 + 1, 1)])) fails TooLarge {}
}
