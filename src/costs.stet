// Works out the lowest total effort for each reachable set of suspects, once, in a flat table.
//
// A check that narrows a set leaves only smaller sets. So the sets are solved in order of size, and
// those of one size are solved on all cores, since none of them depends on another.
import ./catalog { Amount, Catalog, Check, max_amount }
import ./fault_set { FaultSet, possible_sets }
import ./reachable

// This is above any real total. A check that doesn't narrow a set looks up that set itself, finds
// this, and so loses to every check that does, with no test in the inner loop.
const unsolved = 1 << 62

// Neighboring sets are solved side by side. Their lookups don't wait for each other, and mostly
// share cache lines.
const lanes = 16

// A set's mask is its index in the table.
pub type Costs { table: List<Int> } where table.size == possible_sets

// The part of a check that the search needs.
type Split { effort: Amount, answers: List<FaultSet> }

// The frequencies and efforts are so large that a total might not fit in the table.
pub data TooLarge {}

pub fn Costs.solve(catalog: Catalog) -> Costs {
  largest_effort = catalog.checks.map(check => check.effort).max() else 0
  if i128(catalog.frequency_of(catalog.all_faults())) * largest_effort > max_amount {
    fail TooLarge {}
  }

  splits = catalog.checks
    .map(check => Split { effort: check.effort, answers: check.answer_sets() })
    .sorted_by(split => split.effort)
  var table = List.filled(possible_sets, unsolved)
  table[0] = 0
  for sets in reachable.sets_by_size(catalog) {
    var solved = List.filled(sets.size, 0)
    solved.parallel_chunks(lanes, (start, edit batch) => {
      solve_batch(catalog, splits, table, sets[start..start + batch.size], edit batch)
    })

    for i, set in sets { table[set] = solved[i] }
  }

  Costs { table }
}

// Returns the lowest total effort that tells the suspects apart, as far as the checks can.
pub fn Costs.lowest(self, suspects: FaultSet) -> Int {
  if @table[suspects] == unsolved { panic("no answers leave these suspects") }
  @table[suspects]
}

// Returns the lowest total effort if the suspects are asked this check first.
pub fn Costs.starting_with(self, catalog: Catalog, check: Check, suspects: FaultSet) -> Int {
  check.effort * catalog.frequency_of(suspects)
    + check.answer_sets().sum(answer => @lowest(suspects & answer))
}

// The splits are in order of effort, and the table has every reachable set that's smaller than
// these.
fn solve_batch(
  catalog: Catalog,
  splits: [Split],
  table: [Int],
  sets: [FaultSet],
  edit solved: [Int],
) {
  require table.size == possible_sets, sets.size <= lanes, solved.size == sets.size

  // A spare lane holds the empty set, which costs nothing.
  var suspects: [FaultSet; lanes] = [0; lanes], frequencies = [0; lanes], best = [unsolved; lanes]
  for lane, set in sets {
    suspects[lane] = set
    frequencies[lane] = catalog.frequency_of(set)
  }

  for split in splits {
    var totals = [0; lanes], can_improve = false
    for lane in 0..lanes {
      totals[lane] = split.effort * frequencies[lane]
      can_improve |= totals[lane] < best[lane]
    }

    if not can_improve { break }  // Just asking this check, or any later one, costs too much.

    for answer in split.answers {
      for lane in 0..lanes { totals[lane] += table[suspects[lane] & answer] }
    }

    for lane in 0..lanes { best[lane] = min(best[lane], totals[lane]) }
  }

  // If no check narrows a set, it's an ending, and there's nothing more to ask.
  for lane in 0..solved.size {
    solved[lane] = if best[lane] == unsolved { 0 } else { best[lane] }
  }
}
