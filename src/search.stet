// Solves just the sets of suspects that could be part of the shortest script.
//
// It starts from everyone, or from each set that an opening leaves, and tries the most promising
// split first. A split is dropped as soon as the lower bounds on its parts show that it can't beat
// the best so far. For a help center's catalog, that leaves a few dozen of the million sets. A set
// that's been solved is only looked up.
part proofs/search

import ./bounds { unreachable }
import ./fault_set { max_faults }
import ./memo { Finding, Memo }
import ./optimum { afterward, is_costly, is_first_best, optimum, spent_on, starting_with }
import ./shapes { Shapes }
import ./splits { CheckSplits, GroupSet, lanes }

// A split, and its total or a lower bound on that.
type Choice { total: Int, split: Size }

// A tie goes to the earlier split. So this is what the split's total has to be below, to win.
fn Choice.limit_for(self, split: Size) -> Int { @total + Int(split < @split) }

// The bounds rule out too little, so filling the whole table would be quicker.
pub data GaveUp {}

// Most searches end within this many tries, and so don't spend time on the splits' shapes.
const tries_before_shapes = 200

type Search {
  memo: Memo,
  patience: Int,  // How many more blocks and splits may be tried.
  tries_until_shapes: Size = tries_before_shapes,
  shapes: Shapes? = none,
  candidates: List<Choice> = [],  // A stack, with a run for each set that's being solved.
}

pub spec fn is_solved(memo: Memo, set: GroupSet) -> Bool {
  set.count_ones() < 2 or memo.finding(set) is :solved(_, _)
}

// A bound is no higher than the lowest total. A solution has that total and the first split that
// gives it, and the parts that this split leaves are solved too.
pub spec fn is_true(splits: CheckSplits, memo: Memo, set: GroupSet) -> Bool {
  match memo.finding(set) {
    :at_least(total) => 0 <= total <= optimum(splits, set)
    :solved(total, split) => total == optimum(splits, set)
      and is_first_best(splits, split, set)
      and parts_are_solved(splits, memo, split, set, splits.width)
  }
}

pub spec fn parts_are_solved(
  splits: CheckSplits,
  memo: Memo,
  split: Int,
  set: GroupSet,
  end: Int,
) -> Bool {
  every answer in 0..end { is_solved(memo, splits.part(split, answer, set)) }
}

pub spec fn is_all_true(splits: CheckSplits, memo: Memo) -> Bool {
  opaque

  every set: GroupSet { is_true(splits, memo, set) }
}

pub fn solve(splits: CheckSplits, starts: [GroupSet], patience: Int) -> Memo {
  proved require every set in starts { splits.has_all(set) }
  claim if succeeds {
    is_all_true(splits, result) and every set in starts { is_solved(result, set) }
  }

  var search = Search { memo: Memo(), patience }
  for set in starts { _ = search.lowest_total(splits, set) }
  take search.memo
}

// A free split can't raise the total, and it wins a tie, so there's no choice to make until none
// helps the set. From then on, none helps any part of it either.
fn Search.lowest_total(edit self, splits: CheckSplits, set: GroupSet) -> Int {
  proved require splits.has_all(set) and is_sound(splits, @memo, @shapes)
  claim terminates
  claim never panics except ["deep recursion"]
  claim if succeeds {
    result == optimum(splits, set)
      and is_solved(@memo, set)
      and is_sound(splits, @memo, @shapes)
      and extends(old @memo, @memo, set)
  }

  decreases set

  proof optimum.fits_in_a_word(splits, set)
  for split, effort in splits.efforts {
    invariant every earlier in 0..split { not splits.helps(earlier, set) }

    if effort > 0 { break }
    parts = splits.parts(split, set)
    proof optimum.parts_stand_for_answers(splits, split, set, parts)
    if parts.size < 2 { continue }
    proof optimum.free_answer_helps(splits, split, set)
    var total = 0
    for done, part in parts {
      invariant is_sound(splits, @memo, @shapes) and extends(old @memo, @memo, set - 1)
      invariant total == parts[..done].sum(each => optimum(splits, each))
      invariant every each in parts[..done] { is_solved(@memo, each) }

      proof optimum.first_parts_cost_less(splits, parts, done + 1)
      total += @lowest_total(splits, part)
    }

    proof optimum.is_lowest(splits, split, set)
    record(edit @memo, proof_only(splits), set, :solved(total, split))
    return total
  }

  @total_below(splits, set, unreachable)
}

// Returns the set's lowest total if that's below the limit. Otherwise it returns a lower bound
// that's at least the limit.
simd fn Search.total_below(edit self, splits: CheckSplits, set: GroupSet, limit: Int) -> Int {
  proved require can_search(splits, set, @memo, @shapes) and 0 < limit <= unreachable
  claim terminates
  claim never panics except ["deep recursion"]
  claim if succeeds {
    0 <= result <= optimum(splits, set)
      and (result >= limit or (result == optimum(splits, set) and is_solved(@memo, set)))
  }

  claim if succeeds {
    is_sound(splits, @memo, @shapes)
      and extends(old @memo, @memo, set)
      and @candidates == old @candidates
  }

  decreases (set, 2)

  proof if set.count_ones() < 2 { optimum.finished_set_is_free(splits, set) }
  if set.count_ones() < 2 { return 0 }
  proof finding_is_true(splits, @memo, set)
  known = match @memo.get(set) {
    :solved(total, _) => return total
    :at_least(total) => max(total, @bound_by_shapes(splits, set))
  }

  proof optimum.least_effort_is_limited(splits, set)
  frequency = splits.frequency_of(set)
  after_first = bounds.of_set(splits, set) - splits.least_effort * frequency
  var best = Choice { total: limit, split: 0 }, lowest_bound = unreachable, next: Size = 0
  while next < splits.efforts.size {
    invariant next % lanes == 0 and best.split <= next and best.total <= lowest_bound <= unreachable
    invariant is_sound(splits, @memo, @shapes) and extends(old @memo, @memo, set - 1)
    invariant @candidates == old @candidates and is_held(splits, @memo, set, best, limit)
    invariant every split in 0..next { is_ruled_out(splits, set, best, limit, lowest_bound, split) }
    decreases splits.efforts.size + lanes - next

    proof optimum.totals_fit(splits, next, set)
    effort = splits.efforts[next]
    ideal = max(effort * frequency + after_first, known)  // No split from here on does better.
    if ideal >= best.total {
      lowest_bound = min(lowest_bound, ideal)
      proof later_splits_lose(splits, set, after_first, known, next)
      break
    }

    // Gather the splits of this effort that might win, or stop early at one that looks ideal.
    start = @candidates.size
    var most_promising = Choice { total: unreachable, split: 0 }
    spec first = next
    while next < splits.efforts.size and splits.efforts[next] == effort {
      invariant next % lanes == 0 and first <= next and best.total <= lowest_bound <= unreachable
      invariant is_gathered(
        splits,
        set,
        best,
        limit,
        lowest_bound,
        @candidates[start..],
        most_promising,
        next,
      )

      for lane, total in bounds.of_block(splits, next / lanes, set) {
        invariant (old @candidates).is_prefix_of(@candidates)
          and best.total <= lowest_bound <= unreachable
        invariant is_gathered(
          splits,
          set,
          best,
          limit,
          lowest_bound,
          @candidates[start..],
          most_promising,
          next + lane,
        )

        proof one_more_is_gathered(
          splits,
          set,
          best,
          limit,
          lowest_bound,
          @candidates[start..],
          most_promising,
          Choice { total, split: next + lane },
        )
        lowest_bound = min(lowest_bound, if total < best.total { unreachable } else { total })
        if total >= best.total { continue }
        candidate = Choice { total, split: next + lane }
        @candidates.push(candidate)
        if total < most_promising.total { most_promising = candidate }
      }

      next += lanes
      spend(edit @patience)
      if most_promising.total <= effort * frequency + after_first { break }
    }

    proof unfold is_gathered(
      splits,
      set,
      best,
      limit,
      lowest_bound,
      @candidates[start..],
      most_promising,
      next,
    )
    if @candidates.size > start {
      lowest_tried =
        @try_candidates(splits, set, start, most_promising.split, edit best, proof_only(next))
      lowest_bound = min(lowest_bound, lowest_tried)
    }
  }

  proof no_split_is_left(splits, @memo, set, best, limit, lowest_bound)
  if best.total < limit {
    record(edit @memo, proof_only(splits), set, :solved(best.total, best.split))
    return best.total
  }

  record(edit @memo, proof_only(splits), set, :at_least(lowest_bound))
  lowest_bound
}

// Tries the candidates from `start` on, in order of their bounds, and takes them off the stack.
// Returns the lowest of the totals and bounds that the tries gave.
inline fn Search.try_candidates(
  edit self,
  splits: CheckSplits,
  set: GroupSet,
  start: Size,
  most_promising: Size,
  edit best: Choice,
  next: ProofOnly<Size>,
) -> Int {
  spec gathered = (old @candidates)[start..]
  proved require can_search(splits, set, @memo, @shapes)
    and is_limit(best)
    and start <= @candidates.size
  proved require splits.helps(most_promising, set) and most_promising < next and best.split <= next
  proved require is_by_split(@candidates[start..])
  proved require every candidate in @candidates[start..] {
    is_candidate(splits, set, best, next, candidate)
  }

  claim if succeeds {
    is_sound(splits, @memo, @shapes)
      and extends(old @memo, @memo, set - 1)
      and @candidates == (old @candidates)[..start]
  }

  claim if succeeds {
    is_kept_or_bettered(splits, @memo, set, old best, best)
      and best.split <= next
      and result >= best.total
  }

  claim if succeeds {
    every candidate in gathered {
      is_settled(splits, set, old best, best, result, candidate.split)
    }
  }

  decreases (set, 1)

  // Trying one usually rules out most of the others, which then needn't be sorted.
  var lowest = @try_split(splits, set, most_promising, edit best), end = start
  for at in start..@candidates.size {
    invariant every i in 0..@candidates.size {
      start <= i < at or @candidates[i] == (old @candidates)[i]
    }

    invariant every i in start..end { is_candidate(splits, set, old best, next, @candidates[i]) }
    invariant is_by_split(@candidates[start..end])
    invariant end == start
      or (at > start and @candidates[end - 1].split <= (old @candidates)[at - 1].split)
    invariant every i in start..at {
      is_settled(splits, set, old best, best, lowest, (old @candidates)[i].split)
        or any j in start..end { @candidates[j] == (old @candidates)[i] }
    }

    candidate = @candidates[at]
    if candidate.split != most_promising and candidate.total < best.limit_for(candidate.split) {
      @candidates[end] = candidate
      end += 1
    }
  }

  @candidates.truncate(end)
  spec unsorted = @candidates[start..]
  @candidates[start..].sort_by(candidate => candidate.total)
  spec sorted = @candidates

  // The sort has to be stable, or the loop could stop short of a split that wins a tie.
  prove is_by_split(unsorted)
  prove every j in start..end {
    every i in start..j {
      (sorted[i].total, sorted[i].split) < (sorted[j].total, sorted[j].split)
    }
  }

  for at in start..end {
    invariant is_sound(splits, @memo, @shapes)
      and extends(old @memo, @memo, set - 1)
      and @candidates == sorted
    invariant is_kept_or_bettered(splits, @memo, set, old best, best)
      and best.split <= next
      and lowest >= best.total
    invariant every candidate in gathered {
      is_settled(splits, set, old best, best, lowest, candidate.split)
        or sorted[at..].has(candidate)
    }

    candidate = @candidates[at]
    if candidate.total >= best.limit_for(candidate.split) { break }
    lowest = min(lowest, @try_split(splits, set, candidate.split, edit best))
  }

  @candidates.truncate(start)
  lowest
}

// Makes the split the best if it wins. Returns its total, or a lower bound that shows that it
// loses.
inline fn Search.try_split(
  edit self,
  splits: CheckSplits,
  set: GroupSet,
  split: Size,
  edit best: Choice,
) -> Int {
  proved require can_search(splits, set, @memo, @shapes)
    and is_limit(best)
    and splits.helps(split, set)
  claim if succeeds {
    is_sound(splits, @memo, @shapes)
      and extends(old @memo, @memo, set - 1)
      and @candidates == old @candidates
  }

  claim if succeeds {
    is_kept_or_bettered(splits, @memo, set, old best, best)
      and (best == old best or best.split == split)
  }

  claim if succeeds {
    best.total <= result <= starting_with(splits, split, set)
      and is_beaten(splits, set, best, split)
  }

  decreases (set, 0)

  spend(edit @patience)
  if @tries_until_shapes > 0 {
    @tries_until_shapes -= 1
    if @tries_until_shapes == 0 { @shapes = Shapes.of(splits) }
  }

  proof optimum.totals_fit(splits, split, set)
  rows = splits.block(split / lanes)
  var total = splits.efforts[split] * splits.frequency_of(set), part_bounds = [0; max_faults + 1]
  for answer, row in rows {
    invariant total == spent_on(splits, split, set) + part_bounds[..answer].sum()
    invariant total <= spent_on(splits, split, set) + afterward(splits, split, set, answer)

    part = row[split % lanes] & set
    proof optimum.parts_stay_costly(splits, split, answer, set)
    proof finding_is_true(splits, @memo, part)
    part_bounds[answer] = match @memo.get(part) {
      :solved(lowest, _) => lowest
      :at_least(known) =>
        max(known, max(bounds.of_set(splits, part), @bound_by_shapes(splits, part)))
    }

    proof optimum.first_answers_cost_less(splits, split, set, answer + 1)
    total += part_bounds[answer]
  }

  limit = best.limit_for(split)
  for answer, row in rows {
    spec unsolved = part_bounds[answer..rows.size].sum()
    spec exact = spent_on(splits, split, set) + afterward(splits, split, set, answer) + unsolved

    invariant is_sound(splits, @memo, @shapes)
      and extends(old @memo, @memo, set - 1)
      and @candidates == old @candidates
    invariant 0 <= total <= exact
    invariant total >= limit
      or (total == exact and parts_are_solved(splits, @memo, split, set, answer))

    proof bounds_are_below(splits, split, set, part_bounds[..rows.size], answer)
    if total >= limit { return total }
    others = total - part_bounds[answer]
    prove row[split % lanes] & set == splits.part(split, answer, set)
    proof optimum.parts_stay_costly(splits, split, answer, set)
    total = others + @total_below(splits, row[split % lanes] & set, limit - others)
  }

  if total < limit { best = Choice { total, split } }
  total
}

inline fn spend(edit patience: Int) {
  if patience <= 0 { fail GaveUp {} }
  patience -= 1
}

// Nothing goes in the memo unless it's true.
inline fn record(edit memo: Memo, splits: ProofOnly<CheckSplits>, set: GroupSet, finding: Finding) {
  proved require set != 0 and is_all_true(splits, memo) and can_record(splits, memo, set, finding)
  claim is_all_true(splits, memo) and extends(old memo, memo, set) and memo.finding(set) == finding

  memo.put(set, finding)
  prove extends(old memo, memo, set)
}

inline fn Search.bound_by_shapes(self, splits: CheckSplits, set: GroupSet) -> Int {
  proved require can_search(splits, set, @memo, @shapes)
  claim 0 <= result <= optimum(splits, set)

  if @shapes is some(shapes) { shapes.bound(splits, set) } else { 0 }
}
