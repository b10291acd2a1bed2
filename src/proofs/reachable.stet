// Why no answer leads out of the sets that are found.
part of reachable

// Each item contains its own index, and an answer's item is that answer.
spec fn encloses(enclosing: [u32], fault_count: FaultCount, answers: [FaultSet]) -> Bool {
  enclosing.size == 1 << fault_count
    and (every set in 0..enclosing.size {
      enclosing[set] & u32(set) == set and enclosing[set] < 1 << fault_count
    })
    and every answer in answers { enclosing.get(answer) == answer }
}

// A set's item is within that of any larger set that differs from it only in the first faults.
spec fn is_nested(enclosing: [u32], first_faults: FaultCount) -> Bool {
  every set: FaultSet {
    every larger: FaultSet {
      if set < enclosing.size
          and larger < enclosing.size
          and set & larger == set
          and set >> first_faults == larger >> first_faults {
        enclosing[set] & enclosing[larger] == enclosing[set]
      }
    }
  }
}

spec fn with_fault(set: Int, fault: FaultId) -> Int {
  opaque

  if 0 <= set < fault_set.possible_sets { u32(set) | fault_set.only(fault) } else { -1 }
}

spec fn is_passed_down(before: [u32], after: [u32], fault: FaultId, end: Int) -> Bool {
  after.size == before.size and every set in 0..before.size {
    after[set]
      == if set < end {
        before[set] & (before.get(with_fault(set, fault)) else 0)
      } else {
        before[set]
      }
  }
}

proof fn halves_differ_in_fault(fault_count: FaultCount, fault: FaultId, start: Size) {
  spec half = 1 << fault

  require fault < fault_count, start < 1 << fault_count, start & (2 * half - 1) == 0

  claim start + 2 * half <= 1 << fault_count and (start + 2 * half) & (2 * half - 1) == 0 by bits
  claim every set in start..start + 2 * half {
    with_fault(set, fault) == if set < start + half { set + half } else { set }
  }
}

proof fn block_is_passed_down(
  first: [u32],
  before: [u32],
  after: [u32],
  fault: FaultId,
  start: Size,
) {
  spec half = 1 << fault

  require is_passed_down(first, before, fault, start),
    start + 2 * half <= before.size,
    after.size == before.size
  require every set in start..start + 2 * half {
    with_fault(set, fault) == if set < start + half { set + half } else { set }
  }

  require every set in 0..after.size {
    after[set]
      == if start <= set < start + half { before[set] & before[set + half] } else { before[set] }
  }

  claim is_passed_down(first, after, fault, start + 2 * half)

  prove every set in start..start + 2 * half {
    after[set] == first[set] & first[with_fault(set, fault)]
  } by {
    if set < start + half {} else { prove first[set] & first[set] == first[set] by bits }
  }
}

proof fn nests_further(
  before: [u32],
  after: [u32],
  fault_count: FaultCount,
  answers: [FaultSet],
  fault: FaultId,
) {
  require fault < fault_count, encloses(before, fault_count, answers), is_nested(before, fault)
  require is_passed_down(before, after, fault, before.size)
  claim encloses(after, fault_count, answers) and is_nested(after, fault + 1)

  bit = fault_set.only(fault)
  prove every set: FaultSet {
    if set < before.size {
      (set | bit) < before.size and after[set] == before[set] & before[set | bit]
    }
  }

  prove every set in 0..after.size {
    after[set] & u32(set) == set and after[set] <= before[set]
  } by {
    prove after[u32(set)] == before[set] & before[u32(set) | bit]
  }

  prove every set: FaultSet {
    every larger: FaultSet {
      if set < after.size
          and larger < after.size
          and set & larger == set
          and set >> (fault + 1) == larger >> (fault + 1) {
        after[set] & after[larger] == after[set]
      }
    }
  } by {
    prove (set | bit) & (larger | bit) == set | bit
      and (set | bit) >> fault == (larger | bit) >> fault by bits
    prove before[set | bit] & before[larger | bit] == before[set | bit]
    if larger & bit == 0 {
      prove set >> fault == larger >> fault by bits
      prove before[set] & before[larger] == before[set]
    } else {
      prove larger | bit == larger by bits
    }
  }
}
