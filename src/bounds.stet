// Lower bounds on the total effort that a set of suspects needs, if no free split helps it.
//
// They all rest on one fact: no script does better than it would if every split took the least
// effort and had the most answers, and could divide the suspects in any way.
part proofs/bounds, proofs/huffman

import ./catalog { max_amount }
import ./fault_set { FaultId, has, listed, max_faults, without_first }
import ./optimum { afterward, best_split, is_costly, optimum, starting_with }
import ./splits { CheckSplits, GroupSet, lanes }

// No total is as high as this.
pub const unreachable = 1 << 62

// Returns the total in that ideal case, which is a Huffman code's.
pub inline fn of_set(splits: CheckSplits, set: GroupSet) -> Int {
  proved require splits.has_all(set) and is_costly(splits, set)
  claim never panics
  claim 0 <= result <= optimum(splits, set)

  // No split can do better either, even if its own question took only the least effort.
  claim every split in 0..splits.actions.size {
    if splits.helps(split, set) {
      result
        <= splits.least_effort * splits.frequency(set) + afterward(splits, split, set, splits.width)
    }
  }

  proof huffman_is_a_bound(splits, set)
  size = set.count_ones()
  if size < 2 { return 0 }
  if size <= splits.width { return splits.least_effort * splits.frequency_of(set) }

  // The groups are already in order of frequency, and the merged nodes are made in order too.
  var leaves = [unreachable; max_faults + 1], nodes = [unreachable; max_faults]
  fault_set.each_member(set, (rank, group) => {
    invariant every at in 0..=max_faults {
      leaves[at] == if size - rank <= at < size { leaves_of(splits, set)[at] } else { unreachable }
    }

    proof splits.frequency_of_one(group)
    proof splits.members_are_groups(set)
    proof optimum.least_effort_is_limited(splits, fault_set.only(group))
    leaves[size - 1 - rank] = splits.least_effort * splits.frequency_of(fault_set.only(group))
  })

  var total = 0, leaf = 0, node = 0, made = 0, branches = (size - 2) % (splits.width - 1) + 2
  prove leaves[..size] == leaves_of(splits, set)
  spec whole = splits.least_effort * splits.frequency(set)
  spec width = splits.width
  spec var rounds = (size - 2) / (width - 1)
  while leaf < size or node + 1 < made {
    invariant 0 <= leaf <= size and 0 <= node <= made and total >= 0 and 2 <= branches <= width
    invariant total <= made * max_amount
    invariant leaves[leaf..size].sum() + nodes[node..made].sum() == whole
    invariant size - leaf + made - node == branches + rounds * (width - 1) and rounds >= -1
    invariant size - leaf + made - node + made <= size and (made > node or leaf == 0)
    invariant huffman(splits, set)
      == total
        + if rounds < 0 {
          0
        } else {
          merging(leaves[leaf..size], nodes[node..made], width, branches, 0)
        }

    decreases size - made

    var merged = 0
    for taken in 0..branches {
      invariant 0 <= leaf <= size and 0 <= node <= made and merged >= 0
      invariant leaves[leaf..size].sum() + nodes[node..made].sum() + merged == whole
      invariant size - leaf + made - node == branches - taken + rounds * (width - 1)
      invariant huffman(splits, set)
        == total + merging(leaves[leaf..size], nodes[node..made], width, branches - taken, merged)

      prove rounds * (width - 1) >= 0
      proof lighter_is_next(leaves, nodes, leaf, size, node, made, width, branches - taken, merged)
      is_leaf = leaves[leaf] <= nodes[node]
      merged += min(leaves[leaf], nodes[node])
      leaf += Int(is_leaf)
      node += Int(not is_leaf)
    }

    spec waiting = nodes[node..made]
    prove leaves[leaf..size].sum() >= 0 and waiting.sum() >= 0
    nodes[made] = merged
    made += 1
    total += merged
    branches = splits.width
    prove nodes[node..made] == waiting + [merged]
    spec rounds -= 1
  }

  total
}

// For each split of a block, returns a bound on the total if it's asked first, or `unreachable` if
// it doesn't help the set. This only counts each suspect's first three questions.
pub inline fn of_block(splits: CheckSplits, block: Size, set: GroupSet) -> [Int; lanes] {
  proved require splits.has_all(set) and is_costly(splits, set)
  proved require block * lanes < splits.actions.size
  claim never panics
  claim every lane in 0..lanes {
    split = block * lanes + lane
    if splits.helps(split, set) {
      0 <= result[lane] <= starting_with(splits, split, set)
    } else {
      result[lane] == unreachable
    }
  }

  var asked_twice = [GroupSet(0); lanes]
  var asked_thrice = [GroupSet(0); lanes]
  var kept_whole = [u32(0); lanes]
  for answer, row in splits.block(block) {
    invariant every lane in 0..lanes {
      is_tallied(
        splits,
        block * lanes + lane,
        set,
        answer,
        asked_twice[lane],
        asked_thrice[lane],
        kept_whole[lane],
      )
    }

    var parts = [GroupSet(0); lanes]
    for lane in 0..lanes {
      parts[lane] = row[lane] & set
      kept_whole[lane] |= u32(parts[lane] == set)
      asked_twice[lane] |= unless_alone(parts[lane])
    }

    // A second question can single out only so many, and at best they're the most frequent.
    if set.count_ones() <= splits.width + 1 { continue }
    for dropped in 0..splits.width - 1 {
      invariant every lane in 0..lanes { parts[lane] == without_firsts(row[lane] & set, dropped) }

      for lane in 0..lanes { parts[lane] = without_first(parts[lane]) }
    }

    for lane in 0..lanes { asked_thrice[lane] |= unless_alone(parts[lane]) }
  }

  prove every lane in 0..lanes {
    is_block_bound(
      splits,
      block * lanes + lane,
      set,
      asked_twice[lane],
      asked_thrice[lane],
      kept_whole[lane],
    )
  } by {
    tally_is_bound(
      splits,
      block * lanes + lane,
      set,
      asked_twice[lane],
      asked_thrice[lane],
      kept_whole[lane],
    )
  }

  var bounds = [unreachable; lanes]
  frequency = splits.frequency_of(set)
  for lane in 0..lanes {
    if kept_whole[lane] != 0 { continue }
    proof optimum.totals_fit(splits, block * lanes + lane, set)
    proof splits.frequency_is_limited(asked_twice[lane])
    proof splits.frequency_is_limited(asked_thrice[lane])
    later = splits.frequency_of(asked_twice[lane]) + splits.frequency_of(asked_thrice[lane])
    bounds[lane] = splits.efforts[block * lanes + lane] * frequency + splits.least_effort * later
  }

  bounds
}

inline fn unless_alone(set: GroupSet) -> GroupSet {
  if without_first(set) == 0 { 0 } else { set }
}
