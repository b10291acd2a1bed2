// Solves just the sets of suspects that could be part of the shortest script.
//
// It starts from everyone, and tries the most promising split first. A split is dropped as soon as
// the lower bounds on its parts show that it can't beat the best so far. For a help center's
// catalog, that leaves a few dozen of the million sets. A set that's been solved is only looked up.
import ./bounds { unreachable }
import ./fault_set { max_faults }
import ./memo { Finding, Memo }
import ./optimum
import ./shapes { Shapes }
import ./splits { GroupSet, Splits, lanes }

// A split, and its total or a lower bound on that.
type Choice { total: Int, split: Size }

// A tie goes to the earlier split. So this is what the split's total has to be below, to win.
fn Choice.limit_for(self, split: Size) -> Int { @total + Int(split < @split) }

// The bounds rule out too little, so filling the whole table would be quicker.
pub data GaveUp {}

// Most searches end within this many tries, and so don't spend time on the splits' shapes.
const tries_before_shapes = 200

type Search {
  memo: Memo,
  patience: Int,  // How many more blocks and splits may be tried.
  tries: Int = 0,
  shapes: Shapes? = none,
  candidates: List<Choice> = [],  // A stack, with a run for each set that's being solved.
}

// Returns a memo in which every set that the shortest script asks about is solved.
pub fn solve(splits: Splits, patience: Int) -> Memo {
  var search = Search { memo: Memo(), patience }
  _ = search.lowest_total(splits, splits.everyone())
  take search.memo
}

// A free split can't raise the total, and it wins a tie, so there's no choice to make until none
// narrows the set. From then on, none narrows any part of it either.
fn Search.lowest_total(edit self, splits: Splits, set: GroupSet) -> Int {
  for split, effort in splits.efforts {
    if effort > 0 { break }
    parts = splits.parts(split, set)
    if parts.size < 2 { continue }
    var total = 0
    for part in parts { total += @lowest_total(splits, part) }
    @memo.put(set, :solved(total, split))
    return total
  }

  @total_below(splits, set, unreachable)
}

// Returns the set's lowest total if that's below the limit. Otherwise it returns a lower bound
// that's at least the limit.
simd fn Search.total_below(edit self, splits: Splits, set: GroupSet, limit: Int) -> Int {
  if set.count_ones() < 2 { return 0 }
  known = match @memo.get(set) {
    :solved(total, _) => return total
    :at_least(total) => max(total, @bound_by_shapes(splits, set))
  }

  frequency = splits.frequency_of(set)
  after_first = bounds.of_set(splits, set) - splits.least_effort * frequency
  var best = Choice { total: limit, split: 0 }, lowest_bound = unreachable, next: Size = 0
  while next < splits.efforts.size {
    effort = splits.efforts[next]
    ideal = max(effort * frequency + after_first, known)  // No split from here on does better.
    if ideal >= best.total {
      lowest_bound = min(lowest_bound, ideal)
      break
    }

    // Gather the splits of this effort that might win, or stop early at one that looks ideal.
    start = @candidates.size
    var most_promising = Choice { total: unreachable, split: 0 }
    while next < splits.efforts.size and splits.efforts[next] == effort {
      for lane, total in bounds.of_block(splits, next / lanes, set) {
        lowest_bound = min(lowest_bound, if total < best.total { unreachable } else { total })
        if total >= best.total { continue }
        candidate = Choice { total, split: next + lane }
        @candidates.push(candidate)
        if total < most_promising.total { most_promising = candidate }
      }

      next += lanes
      @patience -= 1
      if most_promising.total <= effort * frequency + after_first { break }
    }

    if @candidates.size > start {
      lowest_tried = @try_candidates(splits, set, start, most_promising.split, edit best)
      lowest_bound = min(lowest_bound, lowest_tried)
    }
  }

  if best.total < limit {
    @memo.put(set, :solved(best.total, best.split))
    return best.total
  }

  @memo.put(set, :at_least(lowest_bound))
  lowest_bound
}

// Tries the candidates from `start` on, in order of their bounds, and takes them off the stack.
// Returns the lowest of the totals and bounds that the tries gave.
inline fn Search.try_candidates(
  edit self,
  splits: Splits,
  set: GroupSet,
  start: Size,
  most_promising: Size,
  edit best: Choice,
) -> Int {
  // Trying one usually rules out most of the others, which then needn't be sorted.
  var lowest = @try_split(splits, set, most_promising, edit best), end = start
  for at in start..@candidates.size {
    candidate = @candidates[at]
    if candidate.split != most_promising and candidate.total < best.limit_for(candidate.split) {
      @candidates[end] = candidate
      end += 1
    }
  }

  @candidates.truncate(end)
  @candidates[start..].sort_by(candidate => candidate.total)
  for at in start..end {
    candidate = @candidates[at]
    if candidate.total >= best.limit_for(candidate.split) { break }
    lowest = min(lowest, @try_split(splits, set, candidate.split, edit best))
  }

  @candidates.truncate(start)
  lowest
}

// Makes the split the best if it wins. Returns its total, or a lower bound that shows that it
// loses.
inline fn Search.try_split(
  edit self,
  splits: Splits,
  set: GroupSet,
  split: Size,
  edit best: Choice,
) -> Int {
  @patience -= 1
  if @patience < 0 { fail GaveUp {} }
  @tries += 1
  if @tries == tries_before_shapes { @shapes = Shapes.of(splits) }

  rows = splits.block(split / lanes)
  var total = splits.efforts[split] * splits.frequency_of(set), part_bounds = [0; max_faults + 1]
  for answer, row in rows {
    part = row[split % lanes] & set
    part_bounds[answer] = match @memo.get(part) {
      :solved(lowest, _) => lowest
      :at_least(known) =>
        max(known, max(bounds.of_set(splits, part), @bound_by_shapes(splits, part)))
    }

    total += part_bounds[answer]
  }

  limit = best.limit_for(split)
  for answer, row in rows {
    if total >= limit { return total }
    others = total - part_bounds[answer]
    total = others + @total_below(splits, row[split % lanes] & set, limit - others)
  }

  if total < limit { best = Choice { total, split } }
  total
}

inline fn Search.bound_by_shapes(self, splits: Splits, set: GroupSet) -> Int {
  if @shapes is some(shapes) { shapes.bound(splits, set) } else { 0 }
}
