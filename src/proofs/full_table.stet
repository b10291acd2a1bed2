// Why every total in the table is the lowest. None is ever too low, and each row's passes bring
// each of its sets down to what its best split gives.
part of full_table

spec fn set_in(high: GroupSet, lane: Int) -> GroupSet {
  ((high % (1 << (max_faults - row_bits))) << row_bits) | u32(lane.floor_mod(row_size))
}

spec fn is_high(splits: Splits, high: GroupSet) -> Bool {
  high < 1 << max(splits.groups.size - row_bits, 0)
}

proof fn lane_of_part(high: GroupSet, lane: Int, part: GroupSet) {
  spec low = u32(lane) & (part % row_size)

  require high < 1 << (max_faults - row_bits), 0 <= lane < row_size

  claim set_in(high & (part >> row_bits), low) == part & set_in(high, lane) by bits
  claim low == lane or low.count_ones() < lane.count_ones()
}

// A part of everyone has just the groups that go on with one answer.
proof fn parts_share_answers(splits: Splits, split: Int, a: FaultId, b: FaultId) {
  require 0 <= split < splits.actions.size, a < splits.groups.size, b < splits.groups.size
  claim every part in all_parts(splits, split) {
    splits.has_all(part)
      and if has(part, a) {
        not splits.cures(split, a) and has(part, b) == splits.keeps_together(split, a, b)
      }
  }

  claim splits.cures(split, a) or any part in all_parts(splits, split) { has(part, a) }

  everyone = splits.everyone()
  optimum.empty_parts_are_free(splits, split, everyone, splits.width)
  prove has(everyone, a) and has(everyone, b)
  if not splits.cures(split, a) { splits.has_own_answer(split, everyone, a) }
}

proof fn fix_has_one_part(splits: Splits, split: Int, end: Int) {
  require splits.is_fix(split), 0 <= end <= splits.width
  claim splits.parts_before(split, splits.everyone(), end).size <= Int(end > 1)

  if end > 0 {
    fix_has_one_part(splits, split, end - 1)
    if end != 2 { splits.fix_has_one_part(split, end - 1, splits.everyone()) }
  }
}

spec fn has_parts(splits: Splits, split: Int, parts: [GroupSet]) -> Bool {
  (every part in parts { all_parts(splits, split).has(part) })
    and every part in all_parts(splits, split) { parts.has(part) }
}

// The first split is no harder than the second, and divides everyone into the same parts.
spec fn is_twin(splits: Splits, twin: Int, split: Int) -> Bool {
  opaque

  0 <= twin < splits.actions.size
    and splits.effort(twin) <= splits.effort(split)
    and has_parts(splits, twin, all_parts(splits, split))
}

proof fn same_parts_make_twins(splits: Splits, split: Int, key: [GroupSet]) {
  require 0 <= split < splits.actions.size, is_permutation(key, all_parts(splits, split))
  claim has_parts(splits, split, key)
  claim every twin in 0..=split {
    not has_parts(splits, twin, key) or is_twin(splits, twin, split)
  }
}

proof fn twin_is_best(splits: Splits, twin: Int, best: Int, set: GroupSet) {
  require splits.has_all(set), is_twin(splits, twin, best), is_best(splits, best, set)
  claim is_best(splits, twin, set)

  unfold is_twin(splits, twin, best)
  prove every a in 0..max_faults {
    every b in 0..max_faults {
      if has(set, a) and has(set, b) and splits.keeps_together(twin, a, b) {
        splits.keeps_together(best, a, b)
      }
    }
  } by {
    parts_share_answers(splits, best, a, b)
    parts_share_answers(splits, twin, a, b)
  }

  optimum.finer_is_best(splits, twin, best, set)
}

spec fn has_twins(splits: Splits, all: Batches) -> Bool {
  every split in 0..splits.actions.size {
    any twin in 0..splits.actions.size { all.has(twin) and is_twin(splits, twin, split) }
  }
}

spec fn has_highs_of(splits: Splits, answers: [Answer], split: Int) -> Bool {
  opaque

  every part in all_parts(splits, split) {
    any answer in answers { answer.high == part >> row_bits }
  }
}

spec fn has_highs(splits: Splits, all: Batches) -> Bool {
  every split in 0..splits.actions.size { has_highs_of(splits, all.answers, split) }
}

proof fn answers_match_parts(splits: Splits, split: Int) {
  spec parts = all_parts(splits, split)
  claim every at, answer in answers_for(splits, split) {
    answer.high == parts[at] >> row_bits
      and answer.low == parts[at] % row_size
      and answer.pattern == u64(1) << (kind_of(parts) * row_size + answer.low)
  }

  unfold answers_from(parts)
}

proof fn highs_are_added(splits: Splits, answers: [Answer], split: Int) {
  spec added = answers_for(splits, split)

  require 0 <= split < splits.actions.size

  claim every answer in added { is_high(splits, answer.high) }
  claim has_highs_of(splits, answers + added, split)
  claim every other in 0..splits.actions.size {
    not has_highs_of(splits, answers, other) or has_highs_of(splits, answers + added, other)
  }

  answers_match_parts(splits, split)
}

proof fn twins_have_highs(splits: Splits, all: Batches) {
  require every split in 0..splits.actions.size {
    any twin in 0..splits.actions.size {
      is_twin(splits, twin, split) and has_highs_of(splits, all.answers, twin)
    }
  }

  claim has_highs(splits, all)
}

// Whether two members of a row's set go on together, going by a split's pattern.
spec fn are_together(pairs: u32, low: u32, a: FaultId, b: FaultId) -> Bool {
  if pairs != one_part and a == b { return true }
  if pairs != one_part and a < row_bits and b < row_bits { return (pairs >> (a + b - 1)) & 1 == 1 }
  (a >= row_bits or (low >> a) & 1 == 1) and (b >= row_bits or (low >> b) & 1 == 1)
}

proof fn pair_is_kept(parts: [GroupSet], a: FaultId, b: FaultId) {
  require a < row_bits, b < row_bits, a != b
  claim ((pairs_kept(parts) >> (a + b - 1)) & 1 == 1)
    == any part in parts { has(part, a) and has(part, b) }

  pair: u32 = if a + b == 1 { 0b011 } else if a + b == 2 { 0b101 } else { 0b110 }

  prove (pairs_kept(parts) >> (a + b - 1)) & 1 == keeps_pair(parts, pair)
}

// If 0 stays with 1 and with 2, then 1 stays with 2.
proof fn mark_is_free(splits: Splits, split: Int) {
  spec parts = all_parts(splits, split)

  require 0 <= split < splits.actions.size

  claim pairs_kept(parts) != one_part

  parts_share_answers(splits, split, 0, 0)
  if parts.first_where(part => has(part, 0) and has(part, 2)) is some(part) {
    parts_share_answers(splits, split, 0, 1)
  }
}

proof fn pattern_tells_all(
  splits: Splits,
  split: Int,
  part: GroupSet,
  high: GroupSet,
  lane: Int,
  a: FaultId,
  b: FaultId,
) {
  spec set = set_in(high, lane)

  require 0 <= split < splits.actions.size,
    all_parts(splits, split).has(part),
    high & (part >> row_bits) == high
  require splits.has_all(set), has(set, a), has(set, b)

  claim splits.keeps_together(split, a, b)
    == are_together(kind_of(all_parts(splits, split)), part % row_size, a, b)

  splits.members_are_groups(set)
  parts_share_answers(splits, split, a, b)
  parts_share_answers(splits, split, b, a)
  mark_is_free(splits, split)
  if splits.is_fix(split) { fix_has_one_part(splits, split, splits.width) }
  if all_parts(splits, split).size > 1 and a < row_bits and b < row_bits {
    if a != b { pair_is_kept(all_parts(splits, split), a, b) }
  } else {
    prove has(part, a) == (a >= row_bits or ((part % row_size) >> a) & 1 == 1) by bits
    prove has(part, b) == (b >= row_bits or ((part % row_size) >> b) & 1 == 1) by bits
  }
}

// Which answer gave a pattern that's in the mask.
spec fn source_of(high: GroupSet, answers: [Answer], mask: u64) -> Int {
  opaque

  claim if patterns_in(high, answers) & mask != 0 {
    0 <= result < answers.size
      and high & answers[result].high == high
      and answers[result].pattern & mask != 0
  } by {
    unfold patterns_in(high, answers)
  }

  last = answers.last() else return 0
  if high & last.high == high and last.pattern & mask != 0 {
    answers.size - 1
  } else {
    source_of(high, answers[..answers.size - 1], mask)
  }
}

proof fn no_pattern_is_left_out(high: GroupSet, answers: [Answer]) {
  require patterns_in(high, answers) == 0
  claim every answer in answers { high & answer.high != high or answer.pattern == 0 }

  if answers.size > 0 { no_pattern_is_left_out(high, answers[..answers.size - 1]) }
}

proof fn match_is_best(splits: Splits, other: Int, best: Int, high: GroupSet, lane: Int) {
  spec set = set_in(high, lane)

  require splits.has_all(set), is_best(splits, best, set), 0 <= other < splits.actions.size
  require splits.effort(other) <= splits.effort(best),
    patterns_of(splits, high, other) & patterns_of(splits, high, best) != 0

  claim is_best(splits, other, set)

  (others, bests) = (answers_for(splits, other), answers_for(splits, best))
  i = source_of(high, others, patterns_of(splits, high, best))
  j = source_of(high, bests, others[i].pattern)
  answers_match_parts(splits, other)
  answers_match_parts(splits, best)
  same_pattern(
    kind_of(all_parts(splits, other)),
    others[i].low,
    kind_of(all_parts(splits, best)),
    bests[j].low,
  )
  prove every a in 0..max_faults {
    every b in 0..max_faults {
      if has(set, a) and has(set, b) and splits.keeps_together(other, a, b) {
        splits.keeps_together(best, a, b)
      }
    }
  } by {
    pattern_tells_all(splits, other, all_parts(splits, other)[i], high, lane, a, b)
    pattern_tells_all(splits, best, all_parts(splits, best)[j], high, lane, a, b)
  }

  optimum.finer_is_best(splits, other, best, set)
}

proof fn same_pattern(pairs: u32, low: u32, other_pairs: u32, other_low: u32) {
  require pairs < row_size, low < row_size, other_pairs < row_size, other_low < row_size
  require (u64(1) << (other_pairs * row_size + other_low)) & (u64(1) << (pairs * row_size + low))
    != 0
  claim pairs == other_pairs and low == other_low by bits
}

// A lane is left out if there are too few groups for its set.
spec fn is_exact(splits: Splits, high: GroupSet, row: Row, lane: Int) -> Bool {
  not splits.has_all(set_in(high, lane)) or row.get(lane) == optimum(splits, set_in(high, lane))
}

spec fn is_exact_below(splits: Splits, high: GroupSet, row: Row, low_bits: Int) -> Bool {
  every lane in 0..row_size {
    lane.count_ones() >= low_bits or is_exact(splits, high, row, lane)
  }
}

spec fn is_solved_row(splits: Splits, rows: [Row], high: GroupSet) -> Bool {
  high < rows.size and every lane in 0..row_size { is_exact(splits, high, rows[high], lane) }
}

// Every other row that an answer leads to is solved.
spec fn is_ready(splits: Splits, rows: [Row], high: GroupSet) -> Bool {
  high < rows.size
    and high < 1 << (max_faults - row_bits)
    and every split in 0..splits.actions.size {
      every part in all_parts(splits, split) {
        high & (part >> row_bits) == high or is_solved_row(splits, rows, high & (part >> row_bits))
      }
    }
}

spec fn differ_only_at(before: [Row], after: [Row], high: GroupSet) -> Bool {
  after.size == before.size
    and every at in 0..before.size { at == high or identical(after[at], before[at]) }
}

spec fn is_begun(splits: Splits, high: GroupSet, lane: Int, frequency: Int, total: Int) -> Bool {
  set = set_in(high, lane)
  if splits.has_all(set) {
    frequency == splits.frequency(set)
      and total >= optimum(splits, set)
      and (not splits.is_finished(set) or total == 0)
  } else {
    true
  }
}

proof fn lane_is_begun(splits: Splits, high: GroupSet, lane: Int) {
  spec set = set_in(high, lane)

  require high < 1 << (max_faults - row_bits), 0 <= lane < row_size

  claim set == (high << row_bits) | u32(lane)
  claim is_begun(
    splits,
    high,
    lane,
    splits.frequency(set),
    if splits.is_finished(set) { 0 } else { unsolved },
  )

  if splits.has_all(set) {
    optimum.fits_in_a_word(splits, set)
    if splits.is_finished(set) { optimum.finished_set_is_free(splits, set) }
  }
}

spec fn are_frequencies(
  splits: Splits,
  high: GroupSet,
  frequencies: [Frequency; row_size],
) -> Bool {
  every lane in 0..row_size {
    not splits.has_all(set_in(high, lane))
      or frequencies[lane] == splits.frequency(set_in(high, lane))
  }
}

spec fn is_above(splits: Splits, high: GroupSet, row: Row) -> Bool {
  every lane in 0..row_size {
    not splits.has_all(set_in(high, lane)) or row[lane] >= optimum(splits, set_in(high, lane))
  }
}

proof fn parts_of_everyone(splits: Splits, split: Int, set: GroupSet, end: Int) {
  spec parts = splits.parts_before(split, splits.everyone(), end)

  require splits.has_all(set)

  claim parts.sum(part => optimum(splits, part & set)) == optimum.afterward(splits, split, set, end)
  claim every part in parts {
    any answer in 0..end { part & set == splits.part(split, answer, set) }
  }

  claim every answer in 0..end {
    splits.part(split, answer, set) == 0
      or any part in parts { part & set == splits.part(split, answer, set) }
  }

  if end > 0 {
    parts_of_everyone(splits, split, set, end - 1)
    optimum.finished_set_is_free(splits, 0)
    splits.has_few_members(set)
    prove range_list(0, end) == range_list(0, end - 1) + [end - 1]
    last = splits.part(split, end - 1, splits.everyone())
    prove last & set == splits.part(split, end - 1, set)
    prove parts
      == splits.parts_before(split, splits.everyone(), end - 1)
        + if last == 0 { [] } else { [last] }
  }
}

proof fn all_parts_stand_for_answers(splits: Splits, split: Int, set: GroupSet) {
  spec parts = all_parts(splits, split)

  require splits.has_all(set)

  claim parts.sum(part => optimum(splits, part & set))
    == optimum.afterward(splits, split, set, splits.width)
  claim every part in parts {
    any answer in 0..splits.width { part & set == splits.part(split, answer, set) }
  }

  claim every answer in 0..splits.width {
    splits.part(split, answer, set) == 0
      or any part in parts { part & set == splits.part(split, answer, set) }
  }

  parts_of_everyone(splits, split, set, splits.width)
  optimum.finished_set_is_free(splits, 0)
  if splits.parts_before(split, splits.everyone(), splits.width).size == 0 {
    prove splits.part(split, 0, set) == 0
  }
}

// A guess is never too low, and it's exact once the sets that it looks up are.
proof fn guess_is_close(
  splits: Splits,
  rows: [Row],
  high: GroupSet,
  frequencies: [Frequency; row_size],
  split: Int,
  lane: Int,
) {
  spec set = set_in(high, lane)
  spec total = optimum.starting_with(splits, split, set)

  require is_ready(splits, rows, high),
    is_above(splits, high, rows[high]),
    are_frequencies(splits, high, frequencies)
  require 0 <= split < splits.actions.size, 0 <= lane < row_size, splits.has_all(set)

  claim guess(splits, rows, high, frequencies, split, lane) >= total
  claim if splits.helps(split, set)
      and (patterns_of(splits, high, split) == 0
        or is_exact_below(splits, high, rows[high], lane.count_ones())) {
    guess(splits, rows, high, frequencies, split, lane) == total
  }

  (parts, answers) = (all_parts(splits, split), answers_for(splits, split))
  all_parts_stand_for_answers(splits, split, set)
  is_settled = splits.helps(split, set)
    and (patterns_of(splits, high, split) == 0
      or is_exact_below(splits, high, rows[high], lane.count_ones()))
  prove every at in 0..parts.size {
    entry_after(rows, high, answers[at], lane) >= optimum(splits, parts[at] & set)
      and (not is_settled
        or entry_after(rows, high, answers[at], lane) == optimum(splits, parts[at] & set))
  } by {
    answers_match_parts(splits, split)
    lane_of_part(high, lane, parts[at])
    prove splits.has_all(parts[at] & set)
    prove not splits.helps(split, set) or parts[at] & set != set
    if patterns_of(splits, high, split) == 0 { no_pattern_is_left_out(high, answers) }
  }
}

proof fn stays_above(
  splits: Splits,
  rows: [Row],
  high: GroupSet,
  frequencies: [Frequency; row_size],
  row: Row,
) {
  require is_ready(splits, rows, high),
    is_above(splits, high, rows[high]),
    are_frequencies(splits, high, frequencies)
  require is_lowered(splits, rows, high, frequencies, row)
  claim is_above(splits, high, row)

  prove every lane in 0..row_size {
    every split in 0..splits.actions.size {
      if splits.has_all(set_in(high, lane)) {
        guess(splits, rows, high, frequencies, split, lane) >= optimum(splits, set_in(high, lane))
      }
    }
  } by {
    guess_is_close(splits, rows, high, frequencies, split, lane)
    optimum.is_lowest(splits, split, set_in(high, lane))
  }
}

spec fn has_best(splits: Splits, tried: Batches, set: GroupSet) -> Bool {
  any split in 0..splits.actions.size { tried.has(split) and is_best(splits, split, set) }
}

// No total is too low, and any that's too high has a best split among those that are repeated.
spec fn is_under_way(splits: Splits, high: GroupSet, row: Row, repeated: Batches) -> Bool {
  is_above(splits, high, row) and every lane in 0..row_size {
    is_exact(splits, high, row, lane) or has_best(splits, repeated, set_in(high, lane))
  }
}

proof fn best_split_settles(
  splits: Splits,
  rows: [Row],
  high: GroupSet,
  frequencies: [Frequency; row_size],
  row: Row,
  gathers: Bool,
  gathered: Batches,
  best: Int,
  lane: Int,
) {
  spec set = set_in(high, lane)

  require is_ready(splits, rows, high),
    is_above(splits, high, rows[high]),
    are_frequencies(splits, high, frequencies)
  require is_above(splits, high, row),
    0 <= lane < row_size,
    splits.has_all(set),
    is_best(splits, best, set)
  require was_tried(splits, rows, high, frequencies, row, gathers, gathered, best)

  claim is_exact(splits, high, row, lane)
    or not is_exact_below(splits, high, rows[high], lane.count_ones())
  claim is_exact(splits, high, row, lane) or not gathers or has_best(splits, gathered, set)

  unfold was_tried(splits, rows, high, frequencies, row, gathers, gathered, best)
  guess_is_close(splits, rows, high, frequencies, best, lane)
  prove every other in 0..splits.actions.size {
    if splits.effort(other) <= splits.effort(best)
        and patterns_of(splits, high, other) & patterns_of(splits, high, best) != 0 {
      is_best(splits, other, set)
    }
  } by {
    match_is_best(splits, other, best, high, lane)
  }
}

proof fn first_pass_settles(
  splits: Splits,
  rows: [Row],
  high: GroupSet,
  frequencies: [Frequency; row_size],
  all: Batches,
  row: Row,
  repeated: Batches,
) {
  require is_ready(splits, rows, high),
    has_twins(splits, all),
    is_lowered(splits, rows, high, frequencies, row)
  require every lane in 0..row_size {
    is_begun(splits, high, lane, frequencies[lane], rows[high][lane])
  }

  require every split in 0..splits.actions.size {
    if all.has(split) {
      was_tried(splits, rows, high, frequencies, row, true, repeated, split)
    }
  }

  claim are_frequencies(splits, high, frequencies)
    and is_under_way(splits, high, row, repeated)
    and is_exact_below(splits, high, row, 1)

  stays_above(splits, rows, high, frequencies, row)
  prove every lane in 0..row_size {
    is_exact(splits, high, row, lane)
      or (lane.count_ones() > 0 and has_best(splits, repeated, set_in(high, lane)))
  } by {
    set = set_in(high, lane)
    if not splits.is_finished(set) {
      best = optimum.best_split(splits, set)
      prove every twin in 0..splits.actions.size {
        if all.has(twin) and is_twin(splits, twin, best) {
          lane.count_ones() > 0 and has_best(splits, repeated, set)
        }
      } by {
        twin_is_best(splits, twin, best, set)
        best_split_settles(splits, rows, high, frequencies, row, true, repeated, twin, lane)
      }
    }
  }
}

proof fn later_pass_settles(
  splits: Splits,
  rows: [Row],
  high: GroupSet,
  frequencies: [Frequency; row_size],
  repeated: Batches,
  row: Row,
  unused: Batches,
) {
  require is_ready(splits, rows, high),
    are_frequencies(splits, high, frequencies),
    is_under_way(splits, high, rows[high], repeated)
  require is_lowered(splits, rows, high, frequencies, row)
  require every split in 0..splits.actions.size {
    if repeated.has(split) {
      was_tried(splits, rows, high, frequencies, row, false, unused, split)
    }
  }

  claim is_under_way(splits, high, row, repeated)
  claim every bits in 0..=row_bits {
    not is_exact_below(splits, high, rows[high], bits)
      or is_exact_below(splits, high, row, bits + 1)
  }

  claim if identical(row, rows[high]) { is_solved_row(splits, rows, high) }

  stays_above(splits, rows, high, frequencies, row)

  prove every lane in 0..row_size {
    is_exact(splits, high, row, lane)
      or not is_exact_below(splits, high, rows[high], lane.count_ones())
  } by {
    prove every best in 0..splits.actions.size {
      not repeated.has(best) or not is_best(splits, best, set_in(high, lane))
    } by {
      best_split_settles(splits, rows, high, frequencies, row, false, unused, best, lane)
    }
  }

  if identical(row, rows[high]) {
    // A pass that changes nothing would do the same again, so each size follows from the last.
    prove is_exact_below(splits, high, row, 1)
    prove is_exact_below(splits, high, row, 2)
    prove is_exact_below(splits, high, row, 3)
    prove is_exact_below(splits, high, row, 4)
  }
}

// No answer leads out of these rows.
spec fn is_closed(splits: Splits, reached: [GroupSet]) -> Bool {
  opaque

  every high in reached {
    reached.has(0) and every split in 0..splits.actions.size {
      every part in all_parts(splits, split) { reached.has(high & (part >> row_bits)) }
    }
  }
}

proof fn rows_are_closed(splits: Splits, all: Batches, highs: [GroupSet], reached: [GroupSet]) {
  require has_highs(splits, all), highs == all.answers.map(answer => answer.high), reached.has(0)
  require every high in reached {
    every other in highs { reached.has(high & other) }
  }

  claim is_closed(splits, reached)
}

proof fn earlier_rows_are_enough(splits: Splits, rows: [Row], reached: [GroupSet], done: Int) {
  require is_closed(splits, reached),
    0 <= done < reached.size,
    reached[done] < rows.size,
    is_high(splits, reached[done])
  require every j in 0..reached.size {
    every i in 0..j { reached[i] < reached[j] }
  }

  require every i in 0..done { is_solved_row(splits, rows, reached[i]) }
  claim is_ready(splits, rows, reached[done])

  unfold is_closed(splits, reached)
}

proof fn table_is_right(splits: Splits, rows: [Row], reached: [GroupSet]) {
  require every high in reached { is_solved_row(splits, rows, high) }
  claim splits.everyone() >> row_bits == fault_set.first(max(splits.groups.size - row_bits, 0))

  claim every set: GroupSet {
    if splits.has_all(set) and reached.has(set >> row_bits) {
      set >> row_bits < rows.size and rows[set >> row_bits][set % row_size] == optimum(splits, set)
    }
  } by {
    prove set_in(set >> row_bits, set % row_size) == set by bits
  }
}

pub proof fn FullTable.has_parts(self, splits: Splits, split: Int, set: GroupSet) {
  require @is_right(splits), @has(splits, set), 0 <= split < splits.actions.size
  claim every answer in 0..splits.width { @has(splits, splits.part(split, answer, set)) }

  all_parts_stand_for_answers(splits, split, set)
  prove every part in all_parts(splits, split) { @reached.has((part & set) >> row_bits) } by {
    prove (part & set) >> row_bits == (set >> row_bits) & (part >> row_bits) by bits
  }
}

pub proof fn FullTable.has_sets_after(self, splits: Splits, opening: [Size], done: Int) {
  require @is_right(splits), @has(splits, splits.everyone())
  require splits.catalog.has_actions(opening), 0 <= done <= opening.size
  decreases done
  claim every set in splits.sets_after(opening, done) { @has(splits, set) }

  if done > 0 {
    @has_sets_after(splits, opening, done - 1)
    splits.sets_are_parts(opening, done - 1)
    split = splits.split_for(opening[done - 1])
    prove every set in splits.sets_after(opening, done - 1) {
      every answer in 0..splits.width { @has(splits, splits.part(split, answer, set)) }
    } by {
      @has_parts(splits, split, set)
    }
  }
}
