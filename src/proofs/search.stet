// Why the search finds the lowest total. Every split is either tried, or ruled out by a bound.
part of search

spec fn is_sound(splits: CheckSplits, memo: Memo, shapes: Shapes?) -> Bool {
  is_all_true(splits, memo) and if shapes is some(sums) { sums.hold_for(splits) }
}

spec fn can_search(splits: CheckSplits, set: GroupSet, memo: Memo, shapes: Shapes?) -> Bool {
  splits.has_all(set) and is_costly(splits, set) and is_sound(splits, memo, shapes)
}

// No solution was lost, and nothing was learned about a set whose mask is above `top`.
spec fn extends(before: Memo, after: Memo, top: Int) -> Bool {
  every set: GroupSet {
    (not is_solved(before, set) or is_solved(after, set))
      and (set <= top or after.finding(set) == before.finding(set))
  }
}

spec fn can_record(splits: CheckSplits, memo: Memo, set: GroupSet, finding: Finding) -> Bool {
  match finding {
    :at_least(total) => 0 <= total <= optimum(splits, set) and not is_solved(memo, set)
    :solved(total, split) => total == optimum(splits, set)
      and is_first_best(splits, split, set)
      and parts_are_solved(splits, memo, split, set, splits.width)
  }
}

pub proof fn finding_is_true(splits: CheckSplits, memo: Memo, set: GroupSet) {
  require is_all_true(splits, memo)
  claim is_true(splits, memo, set)
}

spec fn is_limit(best: Choice) -> Bool {
  0 <= best.total and best.total + Int(best.split > 0) <= unreachable
}

spec fn is_found(splits: CheckSplits, memo: Memo, set: GroupSet, best: Choice) -> Bool {
  splits.helps(best.split, set)
    and best.total == starting_with(splits, best.split, set)
    and parts_are_solved(splits, memo, best.split, set, splits.width)
}

// The best so far is a real split's total, or else still the limit.
spec fn is_held(splits: CheckSplits, memo: Memo, set: GroupSet, best: Choice, limit: Int) -> Bool {
  (best.total == limit and best.split == 0)
    or (best.total < limit and is_found(splits, memo, set, best))
}

spec fn is_kept_or_bettered(
  splits: CheckSplits,
  memo: Memo,
  set: GroupSet,
  before: Choice,
  after: Choice,
) -> Bool {
  after == before
    or (after.total < before.total + Int(after.split < before.split)
      and is_found(splits, memo, set, after))
}

spec fn is_beaten(splits: CheckSplits, set: GroupSet, best: Choice, split: Int) -> Bool {
  starting_with(splits, split, set) >= best.total + Int(split < best.split)
}

// The split can't win. Unless another has come in below the limit, `bound` allows for it too.
spec fn is_ruled_out(
  splits: CheckSplits,
  set: GroupSet,
  best: Choice,
  limit: Int,
  bound: Int,
  split: Int,
) -> Bool {
  not splits.helps(split, set)
    or (is_beaten(splits, set, best, split)
      and (best.total < limit or bound <= starting_with(splits, split, set)))
}

spec fn is_settled(
  splits: CheckSplits,
  set: GroupSet,
  before: Choice,
  best: Choice,
  bound: Int,
  split: Int,
) -> Bool {
  is_beaten(splits, set, best, split)
    and (best != before or bound <= starting_with(splits, split, set))
}

spec fn is_candidate(
  splits: CheckSplits,
  set: GroupSet,
  best: Choice,
  next: Int,
  candidate: Choice,
) -> Bool {
  splits.helps(candidate.split, set)
    and candidate.split < next
    and candidate.total < best.total
    and candidate.total <= starting_with(splits, candidate.split, set)
}

spec fn is_by_split(candidates: [Choice]) -> Bool {
  every j in 0..candidates.size {
    every i in 0..j { candidates[i].split < candidates[j].split }
  }
}

// Each split before `next` is ruled out, or else is a candidate.
spec fn is_gathered(
  splits: CheckSplits,
  set: GroupSet,
  best: Choice,
  limit: Int,
  bound: Int,
  candidates: [Choice],
  most_promising: Choice,
  next: Int,
) -> Bool {
  opaque

  (if candidates.size == 0 {
    most_promising.total == unreachable
  } else {
    is_candidate(splits, set, best, next, most_promising)
  })
    and is_by_split(candidates)
    and (every candidate in candidates { is_candidate(splits, set, best, next, candidate) })
    and every split in 0..next {
      is_ruled_out(splits, set, best, limit, bound, split)
        or any candidate in candidates { candidate.split == split }
    }
}

proof fn one_more_is_gathered(
  splits: CheckSplits,
  set: GroupSet,
  best: Choice,
  limit: Int,
  bound: Int,
  candidates: [Choice],
  most_promising: Choice,
  new: Choice,
) {
  require is_gathered(splits, set, best, limit, bound, candidates, most_promising, new.split)
  require best.split <= new.split, best.total <= unreachable, bound <= unreachable
  require if splits.helps(new.split, set) {
    new.total <= starting_with(splits, new.split, set)
  } else {
    new.total == unreachable
  }

  claim if new.total >= best.total {
    is_gathered(
      splits,
      set,
      best,
      limit,
      min(bound, new.total),
      candidates,
      most_promising,
      new.split + 1,
    )
  } else {
    is_gathered(
      splits,
      set,
      best,
      limit,
      bound,
      candidates + [new],
      if new.total < most_promising.total { new } else { most_promising },
      new.split + 1,
    )
  }
}

// These two are lower bounds on what follows any first question, and on the whole.
spec fn is_floor(splits: CheckSplits, set: GroupSet, after_first: Int, known: Int) -> Bool {
  known <= optimum(splits, set) and every split in 0..splits.actions.size {
    not splits.helps(split, set) or after_first <= afterward(splits, split, set, splits.width)
  }
}

proof fn later_splits_lose(
  splits: CheckSplits,
  set: GroupSet,
  after_first: Int,
  known: Int,
  next: Int,
) {
  spec ideal = max(spent_on(splits, next, set) + after_first, known)

  require is_floor(splits, set, after_first, known), 0 <= next

  claim every split in next..splits.actions.size {
    not splits.helps(split, set) or ideal <= starting_with(splits, split, set)
  }

  prove every split in next..splits.actions.size {
    not splits.helps(split, set) or ideal <= starting_with(splits, split, set)
  } by {
    optimum.is_lowest(splits, split, set)
  }
}

proof fn no_split_is_left(
  splits: CheckSplits,
  memo: Memo,
  set: GroupSet,
  best: Choice,
  limit: Int,
  bound: Int,
) {
  require splits.has_all(set), set.count_ones() >= 2, is_held(splits, memo, set, best, limit)
  require every split in 0..splits.actions.size {
    is_ruled_out(splits, set, best, limit, bound, split)
  }

  claim if best.total < limit {
    best.total == optimum(splits, set) and is_first_best(splits, best.split, set)
  } else {
    bound <= optimum(splits, set)
  }

  prove is_ruled_out(splits, set, best, limit, bound, optimum.best_split(splits, set))

  if best.total < limit { optimum.is_lowest(splits, best.split, set) }
}

proof fn bounds_are_below(
  splits: CheckSplits,
  split: Int,
  set: GroupSet,
  part_bounds: [Int],
  from: Int,
) {
  require 0 <= from <= part_bounds.size
  require every answer in 0..part_bounds.size {
    0 <= part_bounds[answer] <= optimum(splits, splits.part(split, answer, set))
  }

  decreases part_bounds.size - from
  claim afterward(splits, split, set, from) + part_bounds[from..].sum()
    <= afterward(splits, split, set, part_bounds.size)
  claim part_bounds[from..].sum() >= 0
  claim if from < part_bounds.size {
    part_bounds[from..].sum() == part_bounds[from] + part_bounds[from + 1..].sum()
      and part_bounds[from + 1..].sum() >= 0
      and afterward(splits, split, set, from + 1)
        == afterward(splits, split, set, from) + optimum(splits, splits.part(split, from, set))
  }

  if from < part_bounds.size { bounds_are_below(splits, split, set, part_bounds, from + 1) }
}
