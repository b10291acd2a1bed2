// Finds the sets of suspects that some series of answers can leave.
//
// A set can be reached exactly when it's the intersection of all the answers that contain it. One
// pass over a flat table for each fault works out that intersection for every set at once, so the
// time doesn't depend on the number of checks.
import ./catalog { Catalog }
import ./fault_set { FaultSet }

// Item n of the result has the reachable sets of n faults, in rising order.
pub fn sets_by_size(catalog: Catalog) -> List<List<FaultSet>> {
  var by_size = List.filled(catalog.faults.size + 1, List<FaultSet>())
  for set, enclosing in enclosing_sets(catalog) {
    if enclosing == set and set != 0 { by_size[set.count_ones()].push(enclosing) }
  }

  by_size
}

// Item s of the result is the smallest reachable set that contains the set s.
fn enclosing_sets(catalog: Catalog) -> List<u32> {
  var enclosing = List.filled(1 << catalog.faults.size, u32(catalog.all_faults()))
  for check in catalog.checks {
    for set in check.answer_sets() { enclosing[set] = set }
  }

  // Whatever contains a set with one more fault also contains the set without it.
  for fault in 0..catalog.faults.size {
    half = 1 << fault
    for start in 0..enclosing.size by 2 * half {
      edit block = enclosing[start..start + 2 * half]
      intersect(edit block[..half], block[half..])
    }
  }

  enclosing
}

inline fn intersect(edit sets: [u32], others: [u32]) {
  require others.size == sets.size

  for i in 0..sets.size { sets[i] &= others[i] }
}
