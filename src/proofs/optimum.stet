// What follows from the definition of the lowest total.
part of optimum

proof fn totals_agree(splits: Splits, split: Int, set: GroupSet, end: Int) {
  require splits.helps(split, set) and 0 <= end <= splits.width
  claim total_if_helped(splits, split, set, end)
    == spent_on(splits, split, set) + afterward(splits, split, set, end)

  if end > 0 { totals_agree(splits, split, set, end - 1) }
}

proof fn best_among_is_best(splits: Splits, set: GroupSet, count: Int) {
  claim if best_among(splits, set, count) is some(best) {
    total_if_helped(splits, best, set, splits.width) == starting_with(splits, best, set)
  }

  claim every split in 0..count {
    if splits.helps(split, set) {
      best_among(splits, set, count) is some(best)
        and starting_with(splits, best, set) + Int(split < best)
          <= starting_with(splits, split, set)
    }
  }

  if splits.helps(count - 1, set) { totals_agree(splits, count - 1, set, splits.width) }
  if count > 0 { best_among_is_best(splits, set, count - 1) }
}

pub proof fn is_lowest(splits: Splits, split: Int, set: GroupSet) {
  require 0 <= split < splits.actions.size
  claim optimum(splits, set) <= starting_with(splits, split, set)

  if splits.helps(split, set) {
    best_among_is_best(splits, set, splits.actions.size)
  } else if range_list(0, splits.width).find_where(answer => splits.part(split, answer, set) == set)
      is some(answer) {}
}

pub proof fn part_costs_no_more(splits: Splits, split: Int, set: GroupSet, answer: Int, end: Int) {
  require 0 <= answer < end
  claim optimum(splits, splits.part(split, answer, set)) <= afterward(splits, split, set, end)
}

pub proof fn finished_set_is_free(splits: Splits, set: GroupSet) {
  require splits.has_all(set), splits.is_finished(set)
  claim optimum(splits, set) == 0
  claim every split in 0..splits.actions.size { not splits.helps(split, set) }

  prove every split in 0..splits.actions.size { not splits.helps(split, set) } by {
    if set == 0 {} else {
      answer = splits.answer(split, set.trailing_zeros())
      splits.parts_follow_answers(split, answer, set)
      fault_set.same_members(splits.part(split, answer, set), set)
    }
  }
}

// Being told one answer for nothing, or given a fix, can't raise the total.
pub proof fn free_answer_helps(splits: Splits, split: Int, set: GroupSet) {
  require 0 <= split < splits.actions.size, splits.has_all(set)
  decreases set
  claim afterward(splits, split, set, splits.width) <= optimum(splits, set)

  answers = range_list(0, splits.width)
  if splits.is_finished(set) {
    prove every answer in answers { optimum(splits, splits.part(split, answer, set)) == 0 } by {
      finished_set_is_free(splits, splits.part(split, answer, set))
    }
  } else {
    // Ask each part the whole set's best split, and add up the same totals in the other order.
    best = best_split(splits, set)
    prove every other in answers {
      afterward(splits, split, splits.part(best, other, set), splits.width)
        <= optimum(splits, splits.part(best, other, set))
    } by {
      free_answer_helps(splits, split, splits.part(best, other, set))
    }

    prove every answer in answers {
      optimum(splits, splits.part(split, answer, set))
        <= starting_with(splits, best, splits.part(split, answer, set))
    } by {
      is_lowest(splits, best, splits.part(split, answer, set))
    }

    either_order(splits, split, best, set)
    spending_adds_up(splits, best, split, set)
    sum_le(
      answers,
      other => afterward(splits, split, splits.part(best, other, set), splits.width),
      other => optimum(splits, splits.part(best, other, set)),
    )
    sum_le(
      answers,
      answer => optimum(splits, splits.part(split, answer, set)),
      answer => spent_on(splits, best, splits.part(split, answer, set))
        + afterward(splits, best, splits.part(split, answer, set), splits.width),
    )
  }
}

proof fn either_order(splits: Splits, a: Int, b: Int, set: GroupSet) {
  spec answers = range_list(0, splits.width)
  claim answers.sum(x => afterward(splits, b, splits.part(a, x, set), splits.width))
    == answers.sum(y => afterward(splits, a, splits.part(b, y, set), splits.width))

  prove every x in answers {
    every y in answers {
      splits.part(b, y, splits.part(a, x, set)) == splits.part(a, x, splits.part(b, y, set))
    }
  }

  sum_by_rows_or_columns(
    answers,
    answers,
    (x, y) => optimum(splits, splits.part(b, y, splits.part(a, x, set))),
    x => afterward(splits, b, splits.part(a, x, set), splits.width),
    y => afterward(splits, a, splits.part(b, y, set), splits.width),
  )
}

pub proof fn spending_adds_up(splits: Splits, paid: Int, split: Int, set: GroupSet) {
  require 0 <= split < splits.actions.size, splits.has_all(set)
  claim spent_on(splits, paid, set)
    == spent_on(splits, paid, splits.cured(split, set)) + range_list(0, splits.width)
      .sum(answer => spent_on(splits, paid, splits.part(split, answer, set)))

  splits.parts_add_up(split, set)
  sum_scaled(
    range_list(0, splits.width),
    splits.effort(paid),
    answer => splits.frequency(splits.part(split, answer, set)),
    answer => spent_on(splits, paid, splits.part(split, answer, set)),
  )
}

pub proof fn parts_are_smaller(splits: Splits, split: Int, answer: Int, set: GroupSet) {
  spec part = splits.part(split, answer, set)
  claim part.count_ones() <= set.count_ones() and splits.frequency(part) <= splits.frequency(set)
  claim part == set or part.count_ones() < set.count_ones()

  prove part & (set & ~part) == 0 and part | (set & ~part) == set
  fault_set.sum_of_union(part, set & ~part, group => splits.weight(group))
  fault_set.lists_union(part, set & ~part)
}

// Nobody takes more than 20 steps.
pub proof fn fits_in_a_word(splits: Splits, set: GroupSet) {
  require splits.has_all(set)
  claim optimum(splits, set) <= max_faults * max_amount

  is_at_most(splits, set, max_faults)
  splits.spending_is_limited(splits.actions.size - 1, set)
}

proof fn is_at_most(splits: Splits, set: GroupSet, steps: Int) {
  spec dearest = splits.actions.size - 1

  require splits.has_all(set), 0 <= steps, set.count_ones() <= steps
  decreases steps

  claim optimum(splits, set) <= steps * spent_on(splits, dearest, set)

  if splits.is_finished(set) {
    finished_set_is_free(splits, set)
  } else {
    best = best_split(splits, set)
    answers = range_list(0, splits.width)
    prove every answer in answers {
      optimum(splits, splits.part(best, answer, set))
        <= (steps - 1) * spent_on(splits, dearest, splits.part(best, answer, set))
    } by {
      parts_are_smaller(splits, best, answer, set)
      is_at_most(splits, splits.part(best, answer, set), steps - 1)
    }

    spending_adds_up(splits, dearest, best, set)
    sum_scaled(
      answers,
      steps - 1,
      answer => spent_on(splits, dearest, splits.part(best, answer, set)),
      answer => (steps - 1) * spent_on(splits, dearest, splits.part(best, answer, set)),
    )
    sum_le(
      answers,
      answer => optimum(splits, splits.part(best, answer, set)),
      answer => (steps - 1) * spent_on(splits, dearest, splits.part(best, answer, set)),
    )
    easier_costs_less(splits, best, dearest, set)
  }
}

pub proof fn easier_costs_less(splits: Splits, a: Int, b: Int, set: GroupSet) {
  require 0 <= a <= b < splits.actions.size
  claim spent_on(splits, a, set) <= spent_on(splits, b, set)
}

pub proof fn parts_stay_costly(splits: Splits, split: Int, answer: Int, set: GroupSet) {
  require is_costly(splits, set)
  claim is_costly(splits, splits.part(split, answer, set))

  part = splits.part(split, answer, set)
  prove every other in 0..splits.actions.size {
    splits.effort(other) > 0 or not splits.helps(other, part)
  }
}

pub proof fn takes_least_effort(splits: Splits, split: Int, set: GroupSet) {
  require is_costly(splits, set), splits.helps(split, set)
  claim splits.effort(split) > 0 and splits.effort(split) >= splits.least_effort
  claim spent_on(splits, split, set) >= splits.least_effort * splits.frequency(set)
}

pub proof fn least_effort_is_limited(splits: Splits, set: GroupSet) {
  require splits.has_all(set)
  claim splits.least_effort * splits.frequency(set) <= max_amount

  if splits.efforts.find_where(effort => effort == splits.least_effort) is some(split) {
    splits.spending_is_limited(split, set)
  }
}

// Leaving out the empty parts changes nothing.
pub proof fn parts_stand_for_answers(splits: Splits, split: Int, set: GroupSet, parts: [GroupSet]) {
  require 0 <= split < splits.actions.size, splits.has_all(set)
  require parts == splits.parts_before(split, set, splits.width)
  claim splits.curable != 0 or (parts.size >= 2) == splits.helps(split, set)
  claim set == 0 or parts.has(set) == not splits.helps(split, set)
  claim parts.sum(part => optimum(splits, part)) == afterward(splits, split, set, splits.width)
  claim every part in parts {
    any answer in 0..splits.width { part == splits.part(split, answer, set) }
  }

  claim every part in parts { part <= set and (part != set or parts.size < 2) }
  claim every answer in 0..splits.width {
    splits.part(split, answer, set) == 0 or parts.has(splits.part(split, answer, set))
  }

  empty_parts_are_free(splits, split, set, splits.width)
  splits.parts_add_up(split, set)
  prove every part in parts { part != set or parts.size < 2 } by {
    if parts.find_where(each => each == set) is some(at) {
      sum_bounds(parts.without(at), each => each.count_ones(), 1, max_faults)
    }
  }

  if splits.curable == 0 and parts.size == 0 { prove splits.part(split, 0, set) == set }
  if splits.curable == 0 and parts.size == 1 {
    fault_set.subset_has_fewer(parts[0], set)
    prove set & ~parts[0] == 0
  }
}

pub proof fn empty_parts_are_free(splits: Splits, split: Int, set: GroupSet, end: Int) {
  spec parts = splits.parts_before(split, set, end)
  claim parts.sum(part => optimum(splits, part)) == afterward(splits, split, set, end)
  claim parts.sum(part => part.count_ones())
    == range_list(0, end).sum(answer => splits.part(split, answer, set).count_ones())
  claim every part in parts {
    part != 0 and any answer in 0..end { part == splits.part(split, answer, set) }
  }

  claim every answer in 0..end {
    splits.part(split, answer, set) == 0 or parts.has(splits.part(split, answer, set))
  }

  if end > 0 {
    empty_parts_are_free(splits, split, set, end - 1)
    finished_set_is_free(splits, 0)
    prove range_list(0, end) == range_list(0, end - 1) + [end - 1]
  }
}

// The first split tells apart any two of the set's members that the second does, and cures any
// that it cures.
pub spec fn is_as_fine(splits: Splits, split: Int, other: Int, set: GroupSet) -> Bool {
  every a in 0..max_faults {
    every b in 0..max_faults {
      if has(set, a) and has(set, b) and splits.keeps_together(split, a, b) {
        splits.keeps_together(other, a, b)
      }
    }
  }
}

pub proof fn finer_is_best(splits: Splits, split: Int, best: Int, set: GroupSet) {
  require splits.has_all(set), is_best(splits, best, set), 0 <= split < splits.actions.size
  require splits.effort(split) <= splits.effort(best), is_as_fine(splits, split, best, set)
  claim is_best(splits, split, set)

  answers = range_list(0, splits.width)
  prove every answer in answers {
    part = splits.part(split, answer, set)
    part != set and optimum(splits, part) <= afterward(splits, best, part, splits.width)
  } by {
    part_is_kept_whole(splits, split, answer, best, set)
  }

  prove every answer in answers {
    afterward(splits, split, splits.part(best, answer, set), splits.width)
      <= optimum(splits, splits.part(best, answer, set))
  } by {
    free_answer_helps(splits, split, splits.part(best, answer, set))
  }

  either_order(splits, split, best, set)
  sum_le(
    answers,
    answer => optimum(splits, splits.part(split, answer, set)),
    answer => afterward(splits, best, splits.part(split, answer, set), splits.width),
  )
  sum_le(
    answers,
    answer => afterward(splits, split, splits.part(best, answer, set), splits.width),
    answer => optimum(splits, splits.part(best, answer, set)),
  )
  is_lowest(splits, split, set)
  prove spent_on(splits, split, set) <= spent_on(splits, best, set)
}

proof fn part_is_kept_whole(splits: Splits, split: Int, answer: Int, other: Int, set: GroupSet) {
  spec part = splits.part(split, answer, set)

  require splits.has_all(set), 0 <= split < splits.actions.size, 0 <= answer < splits.width
  require splits.helps(other, set), is_as_fine(splits, split, other, set)

  claim part != set and optimum(splits, part) <= afterward(splits, other, part, splits.width)

  if part == 0 {} else {
    shared = splits.answer(other, part.trailing_zeros())
    splits.parts_follow_answers(split, answer, set)
    fault_set.first_member(part)
    splits.parts_follow_answers(other, shared, part)
    fault_set.same_members(splits.part(other, shared, part), part)
    part_costs_no_more(splits, other, part, shared, splits.width)
  }
}

// No total that's worked out for the set comes near the end of a word.
pub proof fn totals_fit(splits: Splits, split: Int, set: GroupSet) {
  require splits.has_all(set), 0 <= split < splits.actions.size
  claim spent_on(splits, split, set) <= max_amount
    and splits.frequency(set) <= max_faults * max_amount
  claim afterward(splits, split, set, splits.width)
    <= optimum(splits, set)
    <= max_faults * max_amount

  splits.spending_is_limited(split, set)
  splits.frequency_is_limited(set)
  free_answer_helps(splits, split, set)
  fits_in_a_word(splits, set)
}

pub proof fn first_parts_cost_less(splits: Splits, parts: [GroupSet], end: Int) {
  require 0 <= end <= parts.size
  claim parts[..end].sum(part => optimum(splits, part)) <= parts.sum(part => optimum(splits, part))
}

pub proof fn first_answers_cost_less(splits: Splits, split: Int, set: GroupSet, end: Int) {
  require 0 < end <= splits.width
  decreases splits.width - end
  claim afterward(splits, split, set, end) <= afterward(splits, split, set, splits.width)
  claim afterward(splits, split, set, end)
    == afterward(splits, split, set, end - 1) + optimum(splits, splits.part(split, end - 1, set))

  if end < splits.width { first_answers_cost_less(splits, split, set, end + 1) }
}
