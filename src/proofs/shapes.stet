// Why the sums that come from the splits' shapes give a lower bound.
part of shapes

spec fn answers_given(splits: CheckSplits, split: Int) -> Int {
  range_list(0, splits.width).count(answer => splits.part(split, answer, splits.everyone()) != 0)
}

proof fn counts_answers(splits: CheckSplits, split: Int, end: Int) {
  claim range_list(0, end)
      .map(answer => splits.part(split, answer, splits.everyone()))
      .filter(part => part != 0).size
    == range_list(0, end).count(answer => splits.part(split, answer, splits.everyone()) != 0)

  if end > 0 { counts_answers(splits, split, end - 1) }
}

spec fn most_alike(splits: CheckSplits, split: Int) -> Int {
  range_list(0, splits.width)
      .map(answer => splits.part(split, answer, splits.everyone()))
      .filter(part => part != 0)
      .map(part => Int(part.count_ones()))
      .max()
    else 0
}

// The table has an effort that's no higher than this split's, for each way that it can move groups.
spec fn has_shape(splits: CheckSplits, easiest: [Efforts], split: Int) -> Bool {
  k = answers_given(splits, split) - 2
  splits.effort(split) == 0
    or k < 0
    or k < easiest.size and every moved in 0..=max_faults {
      if moved + most_alike(splits, split) <= splits.groups.size {
        easiest[k][moved] is some(effort) and effort <= splits.effort(split)
      }
    }
}

spec fn is_spread(sums: [Sums], alone: Sums, size: FaultCount) -> Bool {
  every k in 1..sums.size {
    every taken in 0..=size { sums[k][size] <= sums[k - 1][size - taken] + alone[taken] }
  }
}

// No first question, of any shape, gives a lower sum for this many suspects.
spec fn is_settled(
  easiest: [Efforts],
  alone: [Sums],
  with_another: [Sums],
  size: FaultCount,
) -> Bool {
  opaque

  0 < easiest.size
    and alone.size == easiest.size
    and with_another.size == easiest.size
    and is_spread(alone, alone[0], size)
    and is_spread(with_another, alone[0], size)
    and (size != 1 or alone[0][size] == 0)
    and every k, efforts in easiest {
      every moved in 1..=size {
        if efforts[moved] is some(effort) {
          (moved == size
              or alone[0][size] <= effort * size + alone[0][size - moved] + alone[k][moved])
            and with_another[0][size]
              <= effort * size + with_another[0][size - moved] + alone[k][moved]
            and with_another[0][size]
              <= effort * size + alone[0][size + 1 - moved] + with_another[k][moved - 1]
        }
      }
    }
}

spec fn are_settled(easiest: [Efforts], alone: [Sums], with_another: [Sums], most: Int) -> Bool {
  most <= max_faults
    and (every sums in alone { sums[0] == 0 })
    and (every sums in with_another { sums[0] == 0 })
    and every size in 1..=most { is_settled(easiest, alone, with_another, size) }
}

spec fn agree_below(a: [Sums], b: [Sums], size: FaultCount) -> Bool {
  a.size == b.size and every k in 0..a.size {
    every n in 0..size { a[k][n] == b[k][n] }
  }
}

proof fn stay_settled(
  easiest: [Efforts],
  alone_before: [Sums],
  with_another_before: [Sums],
  alone: [Sums],
  with_another: [Sums],
  size: FaultCount,
) {
  require size >= 1, are_settled(easiest, alone_before, with_another_before, size - 1)
  require agree_below(alone_before, alone, size),
    agree_below(with_another_before, with_another, size)
  require is_settled(easiest, alone, with_another, size)
  claim are_settled(easiest, alone, with_another, size)
}

// The effort that a member spends in the shortest script for the set.
spec fn paid(splits: CheckSplits, set: GroupSet, group: Int) -> Int {
  opaque

  decreases set
  claim result >= 0

  if set.count_ones() < 2 or not splits.has_all(set) { return 0 }
  best = best_split(splits, set)
  splits.effort(best) + paid(splits, splits.part(best, splits.answer(best, group), set), group)
}

spec fn spent(splits: CheckSplits, set: GroupSet, chosen: GroupSet) -> Int {
  opaque

  claim result >= 0

  listed(chosen).sum(group => paid(splits, set, group))
}

spec fn weighted(splits: CheckSplits, set: GroupSet, chosen: GroupSet) -> Int {
  claim result >= 0

  listed(chosen).sum(group => splits.weight(group) * paid(splits, set, group))
}

// What the chosen suspects who give this answer to the best split spend afterward.
spec fn spent_after(splits: CheckSplits, set: GroupSet, chosen: GroupSet, answer: Int) -> Int {
  best = best_split(splits, set)
  spent(splits, splits.part(best, answer, set), splits.part(best, answer, chosen))
}

spec fn are_below(
  splits: CheckSplits,
  alone: Sums,
  with_another: Sums,
  set: GroupSet,
  chosen: GroupSet,
) -> Bool {
  alone[chosen.count_ones()] <= spent(splits, set, chosen)
    and (chosen == set or with_another[chosen.count_ones()] <= spent(splits, set, chosen))
}

proof fn paid_in_part(splits: CheckSplits, set: GroupSet, chosen: GroupSet, answer: Int) {
  spec best = best_split(splits, set)

  require splits.has_all(set),
    splits.has_all(chosen),
    set.count_ones() >= 2,
    0 <= answer < splits.width

  claim every group in listed(splits.part(best, answer, chosen)) {
    paid(splits, set, group)
      == splits.effort(best) + paid(splits, splits.part(best, answer, set), group)
  }

  splits.parts_follow_answers(best, answer, chosen)
}

proof fn spent_by_parts(splits: CheckSplits, set: GroupSet, chosen: GroupSet) {
  spec best = best_split(splits, set)

  require splits.has_all(set), splits.has_all(chosen), set.count_ones() >= 2

  claim spent(splits, set, chosen)
    == splits.effort(best) * chosen.count_ones()
      + range_list(0, splits.width).sum(answer => spent_after(splits, set, chosen, answer))

  answers = range_list(0, splits.width)
  effort = splits.effort(best)
  prove every answer in answers {
    listed(splits.part(best, answer, chosen)).sum(group => paid(splits, set, group))
      == effort * splits.part(best, answer, chosen).count_ones()
        + spent_after(splits, set, chosen, answer)
  } by {
    part = splits.part(best, answer, chosen)
    paid_in_part(splits, set, chosen, answer)
    sum_bounds(
      listed(part),
      group => paid(splits, set, group) - paid(splits, splits.part(best, answer, set), group),
      effort,
      effort,
    )
  }

  unfold spent(splits, set, chosen)
  splits.sum_by_parts(best, chosen, group => paid(splits, set, group))
  splits.parts_add_up(best, chosen)
  sum_same(
    answers,
    answer => listed(splits.part(best, answer, chosen)).sum(group => paid(splits, set, group)),
    answer => effort * splits.part(best, answer, chosen).count_ones()
      + spent_after(splits, set, chosen, answer),
  )
}

proof fn optimum_is_paid(splits: CheckSplits, set: GroupSet) {
  require splits.has_all(set)
  decreases set
  claim weighted(splits, set, set) == optimum(splits, set)

  if set.count_ones() < 2 {
    optimum.finished_set_is_free(splits, set)
    prove every group in listed(set) { paid(splits, set, group) == 0 } by {
      unfold paid(splits, set, group)
    }
  } else {
    answers = range_list(0, splits.width)
    best = best_split(splits, set)
    prove every answer in answers {
      part = splits.part(best, answer, set)
      weighted(splits, set, part) == optimum.spent_on(splits, best, part) + optimum(splits, part)
    } by {
      part = splits.part(best, answer, set)
      optimum_is_paid(splits, part)
      paid_in_part(splits, set, set, answer)
      unfold splits.frequency(part)
      sum_scaled(
        listed(part),
        splits.effort(best),
        group => splits.weight(group),
        group => splits.weight(group) * paid(splits, set, group)
          - splits.weight(group) * paid(splits, part, group),
      )
    }

    splits.sum_by_parts(best, set, group => splits.weight(group) * paid(splits, set, group))
    optimum.spending_adds_up(splits, best, best, set)
    sum_same(
      answers,
      answer => weighted(splits, set, splits.part(best, answer, set)),
      answer => optimum.spent_on(splits, best, splits.part(best, answer, set))
        + optimum(splits, splits.part(best, answer, set)),
    )
  }
}

// Over the answers before `end`, other than two: how many of them some group gives, how many of the
// chosen suspects give them, and what those spend afterward.
spec data Others { answers: Int, suspects: Int, spent: Int }

spec fn others(
  splits: CheckSplits,
  set: GroupSet,
  chosen: GroupSet,
  kept: Int,
  base: Int,
  end: Int,
) -> Others {
  claim result.answers >= 0 and result.suspects >= 0

  if end <= 0 { return Others { answers: 0, suspects: 0, spent: 0 } }
  before = others(splits, set, chosen, kept, base, end - 1)
  if end - 1 == kept or end - 1 == base { return before }
  best = best_split(splits, set)
  Others {
    answers: before.answers + Int(splits.part(best, end - 1, splits.everyone()) != 0),
    suspects: before.suspects + splits.part(best, end - 1, chosen).count_ones(),
    spent: before.spent + spent_after(splits, set, chosen, end - 1),
  }
}

proof fn others_are_the_rest(
  splits: CheckSplits,
  set: GroupSet,
  chosen: GroupSet,
  kept: Int,
  base: Int,
  end: Int,
) {
  spec best = best_split(splits, set)
  spec rest = others(splits, set, chosen, kept, base, end)

  require 0 <= kept, 0 <= base, kept != base, end >= 0
  require splits.part(best, kept, splits.everyone()) != 0,
    splits.part(best, base, splits.everyone()) != 0

  claim range_list(0, end).count(answer => splits.part(best, answer, splits.everyone()) != 0)
    == rest.answers + Int(kept < end) + Int(base < end)
  claim range_list(0, end).sum(answer => splits.part(best, answer, chosen).count_ones())
    == rest.suspects
      + (if kept < end { splits.part(best, kept, chosen).count_ones() } else { 0 })
      + (if base < end { splits.part(best, base, chosen).count_ones() } else { 0 })
  claim range_list(0, end).sum(answer => spent_after(splits, set, chosen, answer))
    == rest.spent
      + (if kept < end { spent_after(splits, set, chosen, kept) } else { 0 })
      + (if base < end { spent_after(splits, set, chosen, base) } else { 0 })

  if end > 0 {
    others_are_the_rest(splits, set, chosen, kept, base, end - 1)
    prove range_list(0, end) == range_list(0, end - 1) + [end - 1]
  }
}

spec fn are_spread(sums: [Sums], alone: Sums, most: FaultCount) -> Bool {
  opaque

  every size in 0..=most { is_spread(sums, alone, size) }
}

// Each further answer adds no less than `spread` allowed for.
proof fn others_are_spread(
  splits: CheckSplits,
  sums: [Sums],
  alone: Sums,
  set: GroupSet,
  chosen: GroupSet,
  kept: Int,
  base: Int,
  first: Int,
  end: Int,
) {
  spec best = best_split(splits, set)
  spec rest = others(splits, set, chosen, kept, base, end)

  require splits.has_all(chosen),
    are_spread(sums, alone, splits.groups.size),
    first >= 0,
    end <= splits.width
  require rest.answers < sums.size, first + rest.suspects <= splits.groups.size
  require every answer in 0..splits.width {
    alone[splits.part(best, answer, chosen).count_ones()]
      <= spent_after(splits, set, chosen, answer)
  }

  claim sums[rest.answers][first + rest.suspects] <= sums[0][first] + rest.spent

  if end > 0 {
    others_are_spread(splits, sums, alone, set, chosen, kept, base, first, end - 1)
    if end - 1 != kept and end - 1 != base {
      splits.everyone_has_part(best, end - 1, chosen)
      if splits.part(best, end - 1, splits.everyone()) != 0 {
        prove is_spread(sums, alone, first + rest.suspects)
      }
    }
  }
}

// An answer that some of the set give, and that leaves no more of them out than the shape says.
spec fn is_kept(splits: CheckSplits, split: Int, set: GroupSet, answer: Int) -> Bool {
  0 <= answer < splits.width
    and splits.part(split, answer, set) != 0
    and set.count_ones() - splits.part(split, answer, set).count_ones() + most_alike(splits, split)
      <= splits.groups.size
}

spec fn kept_answer(splits: CheckSplits, split: Int, set: GroupSet) -> Int {
  opaque

  require 0 <= split < splits.actions.size, splits.has_all(set), set != 0
  claim is_kept(splits, split, set, result) by { some_answer_is_kept(splits, split, set) }

  range_list(0, splits.width).first_where(answer => is_kept(splits, split, set, answer)) else 0
}

proof fn some_answer_is_kept(splits: CheckSplits, split: Int, set: GroupSet) {
  require 0 <= split < splits.actions.size, splits.has_all(set), set != 0
  claim any answer in range_list(0, splits.width) { is_kept(splits, split, set, answer) }

  everyone = splits.everyone()
  any_answer = splits.answer(split, set.trailing_zeros())
  splits.has_own_answer(split, set, set.trailing_zeros())
  splits.everyone_has_part(split, any_answer, set)
  prove any answer in 0..splits.width {
    splits.part(split, answer, everyone).count_ones() == most_alike(splits, split)
  } or most_alike(splits, split) == 0

  if range_list(0, splits.width).find_where(
    answer => splits.part(split, answer, everyone).count_ones() == most_alike(splits, split)
  ) is some(commonest) {
    splits.leaves_out_fewer(split, commonest, set)
    prove range_list(0, splits.width)[any_answer] == any_answer
    prove is_kept(splits, split, set, commonest) or is_kept(splits, split, set, any_answer)
  } else {
    splits.leaves_out_fewer(split, any_answer, set)
    prove is_kept(splits, split, set, range_list(0, splits.width)[any_answer])
  }
}

spec fn are_complete(
  splits: CheckSplits,
  easiest: [Efforts],
  alone: [Sums],
  with_another: [Sums],
) -> Bool {
  easiest.size == splits.width - 1
    and alone.size == easiest.size
    and with_another.size == easiest.size
    and are_settled(easiest, alone, with_another, splits.groups.size)
    and every split in 0..splits.efforts.size { has_shape(splits, easiest, split) }
}

proof fn complete_sums_are_spread(
  splits: CheckSplits,
  easiest: [Efforts],
  alone: [Sums],
  with_another: [Sums],
) {
  require are_complete(splits, easiest, alone, with_another)
  claim are_spread(alone, alone[0], splits.groups.size)
    and are_spread(with_another, alone[0], splits.groups.size)
}

spec fn parts_are_below(
  splits: CheckSplits,
  alone: Sums,
  with_another: Sums,
  set: GroupSet,
  chosen: GroupSet,
) -> Bool {
  best = best_split(splits, set)
  every answer in 0..splits.width {
    are_below(
      splits,
      alone,
      with_another,
      splits.part(best, answer, set),
      splits.part(best, answer, chosen),
    )
  }
}

// What the chosen suspects spend, when the answer `kept` has all but `moved` of them.
proof fn spent_by_shape(
  splits: CheckSplits,
  sums: [Sums],
  alone: Sums,
  with_another: Sums,
  set: GroupSet,
  chosen: GroupSet,
  kept: Int,
  base: Int,
) {
  spec best = best_split(splits, set)
  spec k = answers_given(splits, best) - 2
  spec moved = chosen.count_ones() - splits.part(best, kept, chosen).count_ones()

  require splits.has_all(set), splits.has_all(chosen), set.count_ones() >= 2
  require sums.size == splits.width - 1, are_spread(sums, alone, splits.groups.size)
  require parts_are_below(splits, alone, with_another, set, chosen)
  require 0 <= kept < splits.width, 0 <= base < splits.width, kept != base
  require splits.part(best, kept, splits.everyone()) != 0,
    splits.part(best, base, splits.everyone()) != 0
  require sums[0][splits.part(best, base, chosen).count_ones()]
    <= spent_after(splits, set, chosen, base)

  claim 0 <= k < sums.size
    and 0 <= moved <= max_faults
    and splits.effort(best) * chosen.count_ones()
        + spent_after(splits, set, chosen, kept)
        + sums[k][moved]
      <= spent(splits, set, chosen)

  spent_by_parts(splits, set, chosen)
  splits.parts_add_up(best, chosen)
  splits.has_few_members(chosen)
  others_are_the_rest(splits, set, chosen, kept, base, splits.width)
  others_are_spread(
    splits,
    sums,
    alone,
    set,
    chosen,
    kept,
    base,
    splits.part(best, base, chosen).count_ones(),
    splits.width,
  )
}

// If these suspects all give one answer, they spend at least what that answer's part does.
proof fn spent_in_part(splits: CheckSplits, set: GroupSet, chosen: GroupSet, answer: Int) {
  require splits.has_all(set),
    splits.has_all(chosen),
    set.count_ones() >= 2,
    0 <= answer < splits.width
  claim spent_after(splits, set, chosen, answer) <= spent(splits, set, chosen)

  spent_by_parts(splits, set, chosen)
  sum_without(range_list(0, splits.width), answer, each => spent_after(splits, set, chosen, each))
  prove range_list(0, splits.width)
      .without(answer)
      .sum(each => spent_after(splits, set, chosen, each))
    >= 0
}

proof fn shape_is_settled(
  splits: CheckSplits,
  easiest: [Efforts],
  alone: [Sums],
  with_another: [Sums],
  split: Int,
  size: Int,
  moved: Int,
) {
  spec k = answers_given(splits, split) - 2
  spec spent_on = splits.effort(split) * size

  require are_complete(splits, easiest, alone, with_another),
    0 <= split < splits.efforts.size,
    splits.effort(split) > 0
  require 0 <= k < easiest.size,
    1 <= moved <= size <= splits.groups.size,
    moved + most_alike(splits, split) <= splits.groups.size

  claim moved == size or alone[0][size] <= spent_on + alone[0][size - moved] + alone[k][moved]
  claim with_another[0][size] <= spent_on + with_another[0][size - moved] + alone[k][moved]
  claim with_another[0][size] <= spent_on + alone[0][size + 1 - moved] + with_another[k][moved - 1]

  unfold is_settled(easiest, alone, with_another, size)
  if easiest[k][moved] is some(effort) { prove effort * size <= spent_on }
}

proof fn alone_is_below(
  splits: CheckSplits,
  easiest: [Efforts],
  alone: [Sums],
  with_another: [Sums],
  set: GroupSet,
  chosen: GroupSet,
) {
  require are_complete(splits, easiest, alone, with_another)
  require splits.has_all(set),
    splits.has_all(chosen),
    is_costly(splits, set),
    set.count_ones() >= 2,
    chosen != 0
  require parts_are_below(splits, alone[0], with_another[0], set, chosen)
  claim alone[0][chosen.count_ones()] <= spent(splits, set, chosen)

  best = best_split(splits, set)
  kept = kept_answer(splits, best, chosen)
  staying = splits.part(best, kept, chosen)
  if staying == chosen {
    spent_in_part(splits, set, chosen, kept)
  } else {
    prove staying.count_ones() > 0
    base = splits.other_answer(best, kept, chosen)
    splits.has_few_members(chosen)
    complete_sums_are_spread(splits, easiest, alone, with_another)
    spent_by_shape(splits, alone, alone[0], with_another[0], set, chosen, kept, base)
    shape_is_settled(
      splits,
      easiest,
      alone,
      with_another,
      best,
      chosen.count_ones(),
      chosen.count_ones() - staying.count_ones(),
    )
  }
}

// The chosen suspects and one more from the set make `both`.
proof fn another_gives_one_answer(
  splits: CheckSplits,
  split: Int,
  answer: Int,
  set: GroupSet,
  chosen: GroupSet,
  both: GroupSet,
) {
  spec other = (set & ~chosen).trailing_zeros()

  require 0 <= split < splits.actions.size, 0 <= answer < splits.width, splits.has_all(set)
  require chosen & set == chosen,
    chosen != set,
    other < max_faults,
    both == chosen | fault_set.only(other)

  claim splits.has_all(both) and both.count_ones() == chosen.count_ones() + 1
  claim splits.part(split, answer, both).count_ones()
    == splits.part(split, answer, chosen).count_ones() + Int(splits.answer(split, other) == answer)
  claim splits.answer(split, other) != answer
    or splits.part(split, answer, chosen) != splits.part(split, answer, set)

  prove both & set == both and both <= set by bits
  splits.parts_follow_answers(split, answer, set)
  giving = splits.giving(split, answer)
  prove has(giving, other) == (splits.answer(split, other) == answer)
  if has(giving, other) {
    prove giving & both == (giving & chosen) | fault_set.only(other) by bits
    fault_set.adds_one(giving & chosen, other)
  }
}

proof fn with_another_is_below(
  splits: CheckSplits,
  easiest: [Efforts],
  alone: [Sums],
  with_another: [Sums],
  set: GroupSet,
  chosen: GroupSet,
) {
  require are_complete(splits, easiest, alone, with_another)
  require splits.has_all(set), splits.has_all(chosen), is_costly(splits, set), set.count_ones() >= 2
  require chosen & set == chosen, chosen != set, chosen != 0
  require parts_are_below(splits, alone[0], with_another[0], set, chosen)
  claim with_another[0][chosen.count_ones()] <= spent(splits, set, chosen)

  best = best_split(splits, set)
  other = (set & ~chosen).trailing_zeros()
  both: GroupSet = chosen | fault_set.only(other)
  its_answer = splits.answer(best, other)
  another_gives_one_answer(splits, best, its_answer, set, chosen, both)
  kept = kept_answer(splits, best, both)
  another_gives_one_answer(splits, best, kept, set, chosen, both)
  optimum.parts_are_smaller(splits, best, kept, chosen)
  optimum.parts_are_smaller(splits, best, kept, both)
  moved = both.count_ones() - splits.part(best, kept, both).count_ones()
  if moved == 0 {
    spent_in_part(splits, set, chosen, kept)
  } else {
    base = if kept == its_answer { splits.other_answer(best, kept, both) } else { its_answer }
    splits.everyone_has_part(best, kept, both)
    splits.everyone_has_part(best, base, both)
    splits.has_few_members(chosen)
    optimum.takes_least_effort(splits, best, set)
    complete_sums_are_spread(splits, easiest, alone, with_another)
    if kept == its_answer {
      spent_by_shape(splits, alone, alone[0], with_another[0], set, chosen, kept, base)
    } else {
      spent_by_shape(splits, with_another, alone[0], with_another[0], set, chosen, kept, base)
    }

    shape_is_settled(splits, easiest, alone, with_another, best, chosen.count_ones(), moved)
  }
}

proof fn sums_are_below(
  splits: CheckSplits,
  easiest: [Efforts],
  alone: [Sums],
  with_another: [Sums],
  set: GroupSet,
  chosen: GroupSet,
) {
  require are_complete(splits, easiest, alone, with_another)
  require splits.has_all(set), is_costly(splits, set), chosen & set == chosen
  decreases set
  claim are_below(splits, alone[0], with_another[0], set, chosen)

  if chosen != 0 and set.count_ones() >= 2 {
    best = best_split(splits, set)
    prove every answer in 0..splits.width {
      are_below(
        splits,
        alone[0],
        with_another[0],
        splits.part(best, answer, set),
        splits.part(best, answer, chosen),
      )
    } by {
      optimum.parts_stay_costly(splits, best, answer, set)
      sums_are_below(
        splits,
        easiest,
        alone,
        with_another,
        splits.part(best, answer, set),
        splits.part(best, answer, chosen),
      )
    }

    alone_is_below(splits, easiest, alone, with_another, set, chosen)
    if chosen != set {
      with_another_is_below(splits, easiest, alone, with_another, set, chosen)
    }
  } else if chosen != 0 {
    fault_set.first_member(set)
    prove chosen == set by bits
    unfold is_settled(easiest, alone, with_another, 1)
  }
}

proof fn settled_sums_hold(
  splits: CheckSplits,
  easiest: [Efforts],
  alone: [Sums],
  with_another: [Sums],
) {
  require are_complete(splits, easiest, alone, with_another)
  claim Shapes { alone: alone[0], with_another: with_another[0] }.hold_for(splits)

  prove every set: GroupSet {
    every chosen: GroupSet {
      if splits.has_all(set) and is_costly(splits, set) and chosen & set == chosen {
        are_below(splits, alone[0], with_another[0], set, chosen)
      }
    }
  } by {
    sums_are_below(splits, easiest, alone, with_another, set, chosen)
  }
}

// The least that the set's `count` most frequent members spend between them.
spec fn least_spent(shapes: Shapes, set: GroupSet, count: Int) -> Int {
  (if count == set.count_ones() { shapes.alone.get(count) } else { shapes.with_another.get(count) })
    else 0
}

// Each member's frequency, times what it adds to the least that's spent.
spec fn first_shares(shapes: Shapes, splits: CheckSplits, set: GroupSet, count: Int) -> Int {
  opaque

  claim count != 0 or result == 0

  group = listed(set).get(count - 1) else return 0
  first_shares(shapes, splits, set, count - 1)
    + (least_spent(shapes, set, count) - least_spent(shapes, set, count - 1)) * splits.weight(group)
}

// What the frequent members spend above their least can only count for less, as the frequencies
// fall.
proof fn later_shares_are_below(
  shapes: Shapes,
  splits: CheckSplits,
  set: GroupSet,
  done: GroupSet,
  rest: GroupSet,
) {
  spec count = done.count_ones()
  spec least = least_spent(shapes, set, count)
  spec weight = splits.weight(rest.trailing_zeros())
  spec shares = first_shares(shapes, splits, set, count)

  require shapes.hold_for(splits), splits.has_all(set), is_costly(splits, set)
  require done & rest == 0,
    done | rest == set,
    rest != 0,
    count + rest.count_ones() == set.count_ones()
  require listed(set)[count..] == listed(rest)
  require least * weight <= shares
  require shares + (spent(splits, set, done) - least) * weight + weighted(splits, set, rest)
    <= optimum(splits, set)
  decreases rest

  claim every n in count + 1..=set.count_ones() {
    0 <= first_shares(shapes, splits, set, n) <= optimum(splits, set)
  }

  fault_set.first_member(rest)
  group = rest.trailing_zeros()
  (now_done, now_rest) = (done | fault_set.only(group), without_first(rest))
  prove now_done & now_rest == 0
    and now_done | now_rest == set
    and now_done & set == now_done
    and not has(done, group) by bits
  fault_set.adds_one(done, group)
  spends_more(splits, set, done, group)
  prove are_below(splits, shapes.alone, shapes.with_another, set, now_done)
  prove listed(set)[count] == group
  prove weighted(splits, set, rest)
    == weight * paid(splits, set, group) + weighted(splits, set, now_rest)
  now_least = least_spent(shapes, set, count + 1)
  excess = spent(splits, set, now_done) - now_least
  prove now_rest != 0 or now_done == set
  prove excess >= 0 and now_least >= 0
  prove 0 <= now_least * weight <= first_shares(shapes, splits, set, count + 1)
  prove excess * weight >= 0
  prove first_shares(shapes, splits, set, count + 1)
      + excess * weight
      + weighted(splits, set, now_rest)
    <= optimum(splits, set)
  if now_rest != 0 {
    fault_set.first_member(now_rest)
    next_weight = splits.weight(now_rest.trailing_zeros())
    splits.weights_fall(group, now_rest.trailing_zeros())
    prove excess * next_weight <= excess * weight and now_least * next_weight <= now_least * weight
    later_shares_are_below(shapes, splits, set, now_done, now_rest)
  }
}

proof fn spends_more(
  splits: CheckSplits,
  set: GroupSet,
  chosen: GroupSet,
  group: fault_set.FaultId,
) {
  require not has(chosen, group)
  claim spent(splits, set, chosen | fault_set.only(group))
    == spent(splits, set, chosen) + paid(splits, set, group)

  fault_set.lists_one(group)
  fault_set.sum_of_union(chosen, fault_set.only(group), each => paid(splits, set, each))
}

proof fn shares_are_below(shapes: Shapes, splits: CheckSplits, set: GroupSet) {
  require shapes.hold_for(splits), splits.has_all(set), is_costly(splits, set)
  claim every n in 0..=set.count_ones() {
    0 <= first_shares(shapes, splits, set, n) <= optimum(splits, set)
  }

  if set != 0 {
    optimum_is_paid(splits, set)
    prove are_below(splits, shapes.alone, shapes.with_another, set, 0)
    unfold spent(splits, set, 0)
    later_shares_are_below(shapes, splits, set, 0, set)
  }
}

proof fn parts_are_few(splits: CheckSplits, split: Int) {
  claim 0 <= most_alike(splits, split) <= splits.groups.size
    and answers_given(splits, split) <= splits.width

  prove every answer in 0..splits.width {
    splits.part(split, answer, splits.everyone()).count_ones() <= splits.groups.size
  } by {
    splits.has_few_members(splits.part(split, answer, splits.everyone()))
  }
}
