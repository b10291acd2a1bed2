// Why no split's total is below its bound in `of_block`.
part of bounds

spec fn without_firsts(set: GroupSet, count: Int) -> GroupSet {
  claim result & set == result

  if count <= 0 { set } else { without_first(without_firsts(set, count - 1)) }
}

// Those who are left with company in their part, once its first `skipped` members are taken out.
spec fn crowded(
  splits: CheckSplits,
  split: Int,
  set: GroupSet,
  skipped: Int,
  end: Int,
) -> GroupSet {
  if end <= 0 { return 0 }
  crowded(splits, split, set, skipped, end - 1)
    | unless_alone(without_firsts(splits.part(split, end - 1, set), skipped))
}

spec fn is_tallied(
  splits: CheckSplits,
  split: Int,
  set: GroupSet,
  end: Int,
  twice: GroupSet,
  thrice: GroupSet,
  kept_whole: u32,
) -> Bool {
  twice == crowded(splits, split, set, 0, end)
    and thrice
      == (if set.count_ones() <= splits.width + 1 {
        0
      } else {
        crowded(splits, split, set, splits.width - 1, end)
      })
    and (kept_whole == 0) == every answer in 0..end { splits.part(split, answer, set) != set }
}

spec fn is_block_bound(
  splits: CheckSplits,
  split: Int,
  set: GroupSet,
  twice: GroupSet,
  thrice: GroupSet,
  kept_whole: u32,
) -> Bool {
  later = splits.frequency(twice) + splits.frequency(thrice)
  (kept_whole == 0) == splits.helps(split, set)
    and splits.has_all(twice)
    and splits.has_all(thrice)
    and (kept_whole != 0
      or splits.least_effort * later <= afterward(splits, split, set, splits.width))
}

proof fn tally_is_bound(
  splits: CheckSplits,
  split: Int,
  set: GroupSet,
  twice: GroupSet,
  thrice: GroupSet,
  kept_whole: u32,
) {
  require splits.has_all(set),
    is_costly(splits, set),
    0 <= split < splits.actions.size.round_up(lanes)
  require is_tallied(splits, split, set, splits.width, twice, thrice, kept_whole)
  claim is_block_bound(splits, split, set, twice, thrice, kept_whole)

  crowd_is_from_parts(splits, split, set, 0, splits.width)
  crowd_is_from_parts(splits, split, set, splits.width - 1, splits.width)
  if split >= splits.actions.size {
    splits.spare_keeps_whole(split, set)
  } else {
    two_more_questions(splits, split, set, splits.width)
  }
}

proof fn crowd_is_from_parts(
  splits: CheckSplits,
  split: Int,
  set: GroupSet,
  skipped: Int,
  end: Int,
) {
  spec crowd = crowded(splits, split, set, skipped, end)

  require splits.has_all(set),
    0 <= split < splits.actions.size.round_up(lanes),
    0 <= end <= splits.width

  claim crowd & set == crowd and splits.has_all(crowd)
  claim every group in 0..max_faults { not has(crowd, group) or splits.answer(split, group) < end }

  if end > 0 {
    crowd_is_from_parts(splits, split, set, skipped, end - 1)
    splits.parts_follow_answers(split, end - 1, set)
    part = splits.part(split, end - 1, set)
    before = crowded(splits, split, set, skipped, end - 1)
    added = unless_alone(without_firsts(part, skipped))
    fault_set.union_is_within(before, added, part, set)
  }
}

proof fn crowd_grows(splits: CheckSplits, split: Int, set: GroupSet, skipped: Int, answer: Int) {
  spec before = crowded(splits, split, set, skipped, answer)
  spec after = crowded(splits, split, set, skipped, answer + 1)
  spec added = unless_alone(without_firsts(splits.part(split, answer, set), skipped))

  require splits.has_all(set), 0 <= split < splits.actions.size, 0 <= answer < splits.width

  claim splits.frequency(after) == splits.frequency(before) + splits.frequency(added)
  claim after.count_ones() == before.count_ones() + added.count_ones()

  crowd_is_from_parts(splits, split, set, skipped, answer)
  splits.parts_follow_answers(split, answer, set)
  splits.frequencies_add(before, added)
}

proof fn one_more_question(splits: CheckSplits, split: Int, set: GroupSet, end: Int) {
  spec crowd = crowded(splits, split, set, 0, end)

  require splits.has_all(set),
    is_costly(splits, set),
    0 <= split < splits.actions.size,
    0 <= end <= splits.width

  claim splits.least_effort * splits.frequency(crowd) <= afterward(splits, split, set, end)

  // Each answer singles out at most one suspect, and one that leaves several singles out none.
  claim range_list(0, end).sum(answer => splits.part(split, answer, set).count_ones())
    <= crowd.count_ones() + end - Int(crowd != 0)

  if end > 0 {
    one_more_question(splits, split, set, end - 1)
    crowd_grows(splits, split, set, 0, end - 1)
    part = splits.part(split, end - 1, set)
    alone_means_one(part)
    if part.count_ones() >= 2 {
      optimum.parts_stay_costly(splits, split, end - 1, set)
      optimum.takes_least_effort(splits, best_split(splits, part), part)
    }
  }
}

proof fn two_more_questions(splits: CheckSplits, split: Int, set: GroupSet, end: Int) {
  spec twice = crowded(splits, split, set, 0, end)
  spec thrice = crowded(splits, split, set, splits.width - 1, end)

  require splits.has_all(set),
    is_costly(splits, set),
    0 <= split < splits.actions.size,
    0 <= end <= splits.width

  claim splits.least_effort * (splits.frequency(twice) + splits.frequency(thrice))
    <= afterward(splits, split, set, end)

  if end > 0 {
    two_more_questions(splits, split, set, end - 1)
    crowd_grows(splits, split, set, 0, end - 1)
    crowd_grows(splits, split, set, splits.width - 1, end - 1)
    optimum.parts_stay_costly(splits, split, end - 1, set)
    first_two_questions(splits, splits.part(split, end - 1, set))
  }
}

proof fn first_two_questions(splits: CheckSplits, set: GroupSet) {
  spec rest = without_firsts(set, splits.width - 1)

  require splits.has_all(set), is_costly(splits, set)

  claim splits.least_effort
      * (splits.frequency(unless_alone(set)) + splits.frequency(unless_alone(rest)))
    <= optimum(splits, set)

  alone_means_one(set)
  alone_means_one(rest)
  fewer_without_firsts(set, splits.width - 1)
  if set.count_ones() >= 2 {
    best = best_split(splits, set)
    crowd = crowded(splits, best, set, 0, splits.width)
    optimum.takes_least_effort(splits, best, set)
    one_more_question(splits, best, set, splits.width)
    if set.count_ones() > splits.width {
      crowd_is_from_parts(splits, best, set, 0, splits.width)
      splits.parts_add_up(best, set)
      prove crowd | (set & ~crowd) == set
      splits.frequencies_add(crowd, set & ~crowd)
      firsts_are_most_frequent(splits, set, set & ~crowd, splits.width - 1)
      prove splits.frequency(rest) <= splits.frequency(crowd)
    }
  }
}

proof fn alone_means_one(set: GroupSet) {
  claim unless_alone(set) == if set.count_ones() < 2 { 0 } else { set }
}

proof fn fewer_without_firsts(set: GroupSet, count: Int) {
  require count >= 0
  claim without_firsts(set, count).count_ones() == max(set.count_ones() - count, 0)
  claim without_firsts(set, count + 1) == without_firsts(without_first(set), count)

  if count > 0 {
    fewer_without_firsts(set, count - 1)
    if without_firsts(set, count - 1) != 0 {
      fault_set.first_member(without_firsts(set, count - 1))
    }
  }
}

proof fn firsts_are_most_frequent(
  splits: CheckSplits,
  set: GroupSet,
  chosen: GroupSet,
  count: Int,
) {
  require chosen & set == chosen, chosen.count_ones() <= count
  decreases count
  claim splits.frequency(chosen) + splits.frequency(without_firsts(set, count))
    <= splits.frequency(set)

  if chosen == 0 {
    rest = without_firsts(set, count)
    prove rest | (set & ~rest) == set
    splits.frequencies_add(rest, set & ~rest)
  } else {
    splits.weights_fall(set.trailing_zeros(), chosen.trailing_zeros())
    splits.frequency_from_first(set)
    fewer_without_firsts(set, count - 1)
    firsts_are_most_frequent(splits, without_first(set), without_first(chosen), count - 1)
  }
}
