// Finds the sets of suspects that some series of answers can leave.
//
// A set can be reached exactly when it's the intersection of all the answers that contain it. One
// pass over a flat table for each fault works out that intersection for every set at once, so the
// time doesn't depend on the number of checks.
import ./fault_set { FaultCount, FaultSet }

// Returns the empty set and all those that these answers can leave, in rising order.
pub fn sets(fault_count: FaultCount, answers: [FaultSet]) -> List<FaultSet> {
  var found = List<FaultSet>()
  for set, enclosing in enclosing_sets(fault_count, answers) {
    if enclosing == set or set == 0 { found.push(u32(set)) }
  }

  found
}

// Item s of the result is the smallest reachable set that contains the set s.
fn enclosing_sets(fault_count: FaultCount, answers: [FaultSet]) -> List<u32> {
  var enclosing = List.filled(1 << fault_count, u32(fault_set.first(fault_count)))
  for set in answers { enclosing[set] = set }

  // Whatever contains a set with one more fault also contains the set without it.
  for fault in 0..fault_count {
    half = 1 << fault
    for start in 0..enclosing.size by 2 * half {
      edit block = enclosing[start..start + 2 * half]
      intersect(edit block[..half], block[half..])
    }
  }

  enclosing
}

inline fn intersect(edit sets: [u32], others: [u32]) {
  require others.size == sets.size

  for i in 0..sets.size { sets[i] &= others[i] }
}
