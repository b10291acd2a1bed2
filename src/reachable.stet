// Finds the sets of suspects that some series of answers can leave.
//
// A set can be reached exactly when it's the intersection of all the answers that contain it. One
// pass over a flat table for each fault works out that intersection for every set at once, so the
// time doesn't depend on the number of actions.
part proofs/reachable

import ./fault_set { FaultCount, FaultId, FaultSet }

// Returns the empty set and all those that these answers can leave, in rising order.
pub fn sets(fault_count: FaultCount, answers: [FaultSet]) -> List<FaultSet> {
  proved require every answer in answers { answer < 1 << fault_count }
  claim result.has(0) and result.has(fault_set.first(fault_count))
  claim every set in result { set < 1 << fault_count }
  claim every j in 0..result.size {
    every i in 0..j { result[i] < result[j] }
  }

  // No answer leads out of the list.
  claim every set in result {
    every answer in answers { result.has(set & answer) }
  }

  var found = List<FaultSet>()
  enclosing = enclosing_sets(fault_count, answers)
  for set, smallest in enclosing {
    invariant every each in found { each < set and (enclosing[each] == each or each == 0) }
    invariant every each in 0..set {
      (enclosing[each] != each and each != 0) or found.has(u32(each))
    }

    if smallest == set or set == 0 { found.push(u32(set)) }
  }

  prove every set in found {
    every answer in answers { found.has(set & answer) }
  } by {
    prove enclosing[set & answer] & enclosing[set] == enclosing[set & answer]
    prove enclosing[set & answer] & enclosing[answer] == enclosing[set & answer]
    prove set == 0 or enclosing[set & answer] == set & answer
  }

  found
}

// Item s of the result is the smallest reachable set that contains the set s.
fn enclosing_sets(fault_count: FaultCount, answers: [FaultSet]) -> List<u32> {
  proved require every answer in answers { answer < 1 << fault_count }
  claim encloses(result, fault_count, answers) and is_nested(result, fault_count)

  var enclosing = List.filled(1 << fault_count, u32(fault_set.first(fault_count)))
  for set in answers { enclosing[set] = set }

  for fault in 0..fault_count {
    invariant encloses(enclosing, fault_count, answers) and is_nested(enclosing, fault)

    spec before = enclosing
    pass_down(edit enclosing, fault_count, fault)
    proof nests_further(before, enclosing, fault_count, answers, fault)
  }

  enclosing
}

// Whatever contains a set with one more fault also contains the set without it.
inline fn pass_down(edit enclosing: [u32], fault_count: FaultCount, fault: FaultId) {
  proved require fault < fault_count and enclosing.size == 1 << fault_count
  claim is_passed_down(old enclosing, enclosing, fault, enclosing.size)

  half = 1 << fault
  var start = 0
  while start < enclosing.size {
    decreases enclosing.size - start

    proof halves_differ_in_fault(fault_count, fault, start)
    spec before = enclosing
    edit block = enclosing[start..start + 2 * half]
    intersect(edit block[..half], block[half..])
    proof block_is_passed_down(old enclosing, before, enclosing, fault, start)
    start += 2 * half
  }
}

inline fn intersect(edit sets: [u32], others: [u32]) {
  require others.size == sets.size
  claim every i in 0..sets.size { sets[i] == (old sets)[i] & others[i] }

  for i in 0..sets.size { sets[i] &= others[i] }
}
