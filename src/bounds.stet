// Lower bounds on the total effort that a set of suspects needs, if no free split narrows it.
//
// They all rest on one fact: no script does better than it would if every split took the least
// effort and had the most answers, and could divide the suspects in any way.
part proofs/bounds

import ./fault_set { FaultId, has, listed, max_faults, without_first }
import ./optimum { afterward, best_split, is_costly, optimum, starting_with }
import ./splits { GroupSet, Splits, lanes }

// No total is as high as this.
pub const unreachable = 1 << 62

// Returns the total in that ideal case, which is a Huffman code's.
pub inline fn of_set(splits: Splits, set: GroupSet) -> Int {
  size = set.count_ones()
  if size < 2 { return 0 }
  if size <= splits.width { return splits.least_effort * splits.frequency_of(set) }

  // The groups are already in order of frequency, and the merged nodes are made in order too.
  var leaves = [unreachable; max_faults + 1], nodes = [unreachable; max_faults], unplaced = size
  fault_set.each_member(set, group => {
    unplaced -= 1
    leaves[unplaced] = splits.least_effort * splits.frequency_of(fault_set.only(group))
  })

  var total = 0, leaf = 0, node = 0, made = 0, branches = (size - 2) % (splits.width - 1) + 2
  while leaf < size or node + 1 < made {
    var merged = 0
    for _ in 0..branches {
      is_leaf = leaves[leaf] <= nodes[node]
      merged += min(leaves[leaf], nodes[node])
      leaf += Int(is_leaf)
      node += Int(not is_leaf)
    }

    nodes[made] = merged
    made += 1
    total += merged
    branches = splits.width
  }

  total
}

// For each split of a block, returns a bound on the total if it's asked first, or `unreachable` if
// it doesn't narrow the set. This only counts each suspect's first three questions.
pub inline fn of_block(splits: Splits, block: Size, set: GroupSet) -> [Int; lanes] {
  proved require splits.has_all(set) and is_costly(splits, set)
  proved require block * lanes < splits.checks.size
  claim every lane in 0..lanes {
    split = block * lanes + lane
    if splits.narrows(split, set) {
      0 <= result[lane] <= starting_with(splits, split, set)
    } else {
      result[lane] == unreachable
    }
  }

  var asked_twice = [GroupSet(0); lanes]
  var asked_thrice = [GroupSet(0); lanes]
  var kept_whole = [u32(0); lanes]
  for answer, row in splits.block(block) {
    invariant every lane in 0..lanes {
      is_tallied(
        splits,
        block * lanes + lane,
        set,
        answer,
        asked_twice[lane],
        asked_thrice[lane],
        kept_whole[lane],
      )
    }

    var parts = [GroupSet(0); lanes]
    for lane in 0..lanes {
      parts[lane] = row[lane] & set
      kept_whole[lane] |= u32(parts[lane] == set)
      asked_twice[lane] |= unless_alone(parts[lane])
    }

    // A second question can single out only so many, and at best they're the most frequent.
    if set.count_ones() <= splits.width + 1 { continue }
    for dropped in 0..splits.width - 1 {
      invariant every lane in 0..lanes { parts[lane] == without_firsts(row[lane] & set, dropped) }

      for lane in 0..lanes { parts[lane] = without_first(parts[lane]) }
    }

    for lane in 0..lanes { asked_thrice[lane] |= unless_alone(parts[lane]) }
  }

  prove every lane in 0..lanes {
    is_block_bound(
      splits,
      block * lanes + lane,
      set,
      asked_twice[lane],
      asked_thrice[lane],
      kept_whole[lane],
    )
  } by {
    tally_is_bound(
      splits,
      block * lanes + lane,
      set,
      asked_twice[lane],
      asked_thrice[lane],
      kept_whole[lane],
    )
  }

  var bounds = [unreachable; lanes]
  frequency = splits.frequency_of(set)
  for lane in 0..lanes {
    if kept_whole[lane] != 0 { continue }
    later = splits.frequency_of(asked_twice[lane]) + splits.frequency_of(asked_thrice[lane])
    bounds[lane] = splits.efforts[block * lanes + lane] * frequency + splits.least_effort * later
  }

  bounds
}

inline fn unless_alone(set: GroupSet) -> GroupSet {
  if without_first(set) == 0 { 0 } else { set }
}
