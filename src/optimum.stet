// The lowest total effort for a set of suspects, as the spec defines it. Nothing here is compiled:
// it's what the search, its bounds and the full table are proved against.
part proofs/optimum

import ./catalog { max_amount }
import ./fault_set { FaultId, has, listed, max_faults, without_first }
import ./splits { GroupSet, Splits }

// The lowest total over every split that helps the set, or 0 if none does.
pub spec fn optimum(splits: Splits, set: GroupSet) -> Int {
  opaque

  decreases (set, 2, 0)
  claim result >= 0

  split = best_among(splits, set, splits.actions.size) else return 0
  total_if_helped(splits, split, set, splits.width)
}

// The best of the first `count` splits that help the set.
spec fn best_among(splits: Splits, set: GroupSet, count: Int) -> Int? {
  opaque

  decreases (set, 1, max(count, 0))
  claim if result is some(split) { splits.helps(split, set) and split < count }

  if count <= 0 { return none }
  earlier = best_among(splits, set, count - 1)
  if not splits.helps(count - 1, set) { return earlier }
  best = earlier else return count - 1
  if total_if_helped(splits, count - 1, set, splits.width)
      < total_if_helped(splits, best, set, splits.width) {
    count - 1
  } else {
    best
  }
}

// This is `starting_with` for the answers before `end`, in a form whose recursion plainly ends.
spec fn total_if_helped(splits: Splits, split: Int, set: GroupSet, end: Int) -> Int {
  opaque

  require splits.helps(split, set) and 0 <= end <= splits.width
  decreases (set, 0, end)
  claim result >= 0

  if end == 0 { return spent_on(splits, split, set) }
  total_if_helped(splits, split, set, end - 1) + optimum(splits, splits.part(split, end - 1, set))
}

// The effort that the set's customers spend on this one split.
pub spec fn spent_on(splits: Splits, split: Int, set: GroupSet) -> Int {
  claim result >= 0

  splits.effort(split) * splits.frequency(set)
}

// The least that those who give the answers before `end` spend afterward.
pub spec fn afterward(splits: Splits, split: Int, set: GroupSet, end: Int) -> Int {
  claim result >= 0

  range_list(0, end).sum(answer => optimum(splits, splits.part(split, answer, set)))
}

// The lowest total if this split comes first, whether or not it helps the set.
pub spec fn starting_with(splits: Splits, split: Int, set: GroupSet) -> Int {
  spent_on(splits, split, set) + afterward(splits, split, set, splits.width)
}

// Taking this split first gives the lowest total.
pub spec fn is_best(splits: Splits, split: Int, set: GroupSet) -> Bool {
  splits.helps(split, set) and starting_with(splits, split, set) == optimum(splits, set)
}

// It's also the first to do so, which settles a tie.
pub spec fn is_first_best(splits: Splits, split: Int, set: GroupSet) -> Bool {
  is_best(splits, split, set) and every earlier in 0..split { not is_best(splits, earlier, set) }
}

pub spec fn best_split(splits: Splits, set: GroupSet) -> Int {
  opaque

  claim if splits.has_all(set) and not splits.is_finished(set) {
    is_first_best(splits, result, set)
  } by {
    best_among_is_best(splits, set, splits.actions.size)
    splits.some_split_helps(set)
    unfold optimum(splits, set)
  }

  best_among(splits, set, splits.actions.size) else 0
}

// No free split helps the set.
pub spec fn is_costly(splits: Splits, set: GroupSet) -> Bool {
  opaque

  every split in 0..splits.actions.size { splits.effort(split) > 0 or not splits.helps(split, set) }
}
