// What one pass over the batches does to a row, whatever the other rows hold.
part of full_table

spec fn keeps_pair(parts: [GroupSet], pair: u32) -> u32 {
  u32(parts.any(part => part & pair == pair))
}

spec fn pairs_kept(parts: [GroupSet]) -> u32 {
  claim result < row_size

  keeps_pair(parts, 0b011) + 2 * keeps_pair(parts, 0b101) + 4 * keeps_pair(parts, 0b110)
}

spec fn kind_of(parts: [GroupSet]) -> u32 {
  claim result < row_size

  if parts.size == 1 { one_part } else { pairs_kept(parts) }
}

spec fn answers_from(parts: [GroupSet]) -> List<Answer> {
  opaque

  claim result.size == parts.size

  parts.map(part => Answer {
    high: part >> row_bits,
    low: part % row_size,
    pattern: u64(1) << (kind_of(parts) * row_size + part % row_size),
  })
}

spec fn all_parts(splits: Splits, split: Int) -> List<GroupSet> {
  opaque

  claim result.size > 0

  parts = splits.parts_before(split, splits.everyone(), splits.width)
  if parts.size == 0 { [0] } else { parts }
}

spec fn answers_for(splits: Splits, split: Int) -> List<Answer> {
  answers_from(all_parts(splits, split))
}

spec fn is_entry(splits: Splits, split: Int, effort: Int, answers: [Answer]) -> Bool {
  0 <= split < splits.actions.size
    and effort == splits.effort(split)
    and identical(answers, answers_for(splits, split))
}

spec fn is_batch(splits: Splits, answers: [Answer], batch: Batch) -> Bool {
  opaque

  batch.end == batch.start + batch.members.size * batch.width
    and batch.end <= answers.size
    and batch.members.size > 0
    and every index, split in batch.members {
      at = batch.start + index * batch.width
      0 <= at
        and at + batch.width <= batch.end
        and is_entry(splits, split, batch.effort, answers[at..at + batch.width])
    }
}

spec fn are_batches(splits: Splits, all: Batches) -> Bool {
  (all.batches.last()?.end else 0) == all.answers.size
    and (every batch in all.batches { is_batch(splits, all.answers, batch) })
    and every j in 0..all.batches.size {
      every i in 0..j { all.batches[i].effort <= all.batches[j].effort }
    }
}

spec fn is_easier_than(all: Batches, effort: Int) -> Bool {
  every batch in all.batches { batch.effort <= effort }
}

spec fn Batches.has(self, split: Int) -> Bool {
  any batch in @batches {
    any member in batch.members { member == split }
  }
}

spec fn includes(splits: Splits, larger: Batches, smaller: Batches) -> Bool {
  every split in 0..splits.actions.size { not smaller.has(split) or larger.has(split) }
}

proof fn batch_has_entry(splits: Splits, answers: [Answer], batch: Batch, index: Int) {
  spec at = batch.start + index * batch.width

  require is_batch(splits, answers, batch), 0 <= index <= batch.members.size

  claim (at < batch.end) == (index < batch.members.size)
  claim if index < batch.members.size {
    0 <= at
      and at + batch.width <= batch.end
      and batch.end <= answers.size
      and is_entry(splits, batch.members[index], batch.effort, answers[at..at + batch.width])
  }
}

proof fn adding_keeps_batches(
  splits: Splits,
  before: Batches,
  after: Batches,
  split: Size,
  effort: Int,
  answers: [Answer],
) {
  spec last = after.batches.size - 1

  require are_batches(splits, before),
    is_easier_than(before, effort),
    is_entry(splits, split, effort, answers)
  require identical(after.answers, before.answers + answers),
    0 <= last,
    last <= before.batches.size <= last + 1
  require every i in 0..last { identical(after.batches[i], before.batches[i]) }
  require after.batches[last].effort == effort,
    after.batches[last].width == answers.size,
    after.batches[last].end == after.answers.size
  require if before.batches.get(last) is some(was) {
    was.effort == effort
      and was.width == answers.size
      and after.batches[last].start == was.start
      and after.batches[last].members == was.members + [split]
  } else {
    after.batches[last].start == before.answers.size and after.batches[last].members == [split]
  }

  claim are_batches(splits, after) and is_easier_than(after, effort)
  claim every other in 0..splits.actions.size {
    after.has(other) == (before.has(other) or other == split)
  }
}

// What the table says that one set of the row spends after giving one of these answers.
spec fn entry_after(rows: [Row], high: GroupSet, answer: Answer, lane: Int) -> Int {
  claim result >= 0

  row = rows.get(high & answer.high) else return 0
  if 0 <= lane < row_size { row[u32(lane) & answer.low] } else { 0 }
}

spec fn looked_up(rows: [Row], high: GroupSet, answers: [Answer], lane: Int) -> Int {
  opaque

  claim result >= 0 and (answers.size > 0 or result == 0)

  answers.sum(answer => entry_after(rows, high, answer, lane))
}

spec fn patterns_in(high: GroupSet, answers: [Answer]) -> u64 {
  opaque

  claim answers.size > 0 or result == 0

  last = answers.last() else return 0
  patterns_in(high, answers[..answers.size - 1])
    | if high & last.high == high { last.pattern } else { 0 }
}

spec fn patterns_of(splits: Splits, high: GroupSet, split: Int) -> u64 {
  patterns_in(high, answers_for(splits, split))
}

spec fn is_least(splits: Splits, rows: [Row], high: GroupSet, members: [Size], least: Row) -> Bool {
  every lane in 0..row_size {
    (every split in members {
      least[lane] <= looked_up(rows, high, answers_for(splits, split), lane)
    })
      and (least[lane] == unsolved or any split in members {
        least[lane] == looked_up(rows, high, answers_for(splits, split), lane)
      })
  }
}

// A split that's no harder, and has a pattern in common with this one, has been gathered.
spec fn has_match(
  splits: Splits,
  high: GroupSet,
  gathered: Batches,
  split: Int,
  effort: Int,
) -> Bool {
  any other in 0..splits.actions.size {
    gathered.has(other)
      and splits.effort(other) <= effort
      and patterns_of(splits, high, other) & patterns_of(splits, high, split) != 0
  }
}

spec fn is_repeated(splits: Splits, high: GroupSet, gathered: Batches, split: Int) -> Bool {
  patterns_of(splits, high, split) == 0
    or has_match(splits, high, gathered, split, splits.effort(split))
}

spec fn has_seen(
  splits: Splits,
  high: GroupSet,
  gathered: Batches,
  seen: u64,
  effort: Int,
) -> Bool {
  are_batches(splits, gathered)
    and is_easier_than(gathered, effort)
    and every split in 0..splits.actions.size {
      patterns_of(splits, high, split) & seen == 0
        or has_match(splits, high, gathered, split, effort)
    }
}

proof fn pattern_was_seen(
  splits: Splits,
  high: GroupSet,
  before: Batches,
  after: Batches,
  seen_before: u64,
  seen: u64,
  split: Int,
) {
  spec patterns = patterns_of(splits, high, split)
  spec effort = splits.effort(split)

  require 0 <= split < splits.actions.size, has_seen(splits, high, before, seen_before, effort)
  require are_batches(splits, after), is_easier_than(after, effort), includes(splits, after, before)
  require if patterns & ~seen_before != 0 {
    seen == seen_before | patterns and after.has(split)
  } else {
    seen == seen_before
  }

  claim has_seen(splits, high, after, seen, effort) and is_repeated(splits, high, after, split)
  claim every other in 0..splits.actions.size {
    not is_repeated(splits, high, before, other) or is_repeated(splits, high, after, other)
  }

  prove every other in 0..splits.actions.size {
    patterns_of(splits, high, other) & seen == 0 or has_match(splits, high, after, other, effort)
  }
}

// What the table says that a set of the row spends if this split comes first.
spec fn guess(
  splits: Splits,
  rows: [Row],
  high: GroupSet,
  frequencies: [Frequency; row_size],
  split: Int,
  lane: Int,
) -> Int {
  splits.effort(split) * (frequencies.get(lane) else 0)
    + looked_up(rows, high, answers_for(splits, split), lane)
}

// Some split's guess is no higher than this total.
spec fn is_reached(
  splits: Splits,
  rows: [Row],
  high: GroupSet,
  frequencies: [Frequency; row_size],
  lane: Int,
  total: Int,
) -> Bool {
  any split in 0..splits.actions.size {
    guess(splits, rows, high, frequencies, split, lane) <= total
  }
}

// Each total has been kept, or else lowered to what some split gives.
spec fn is_lowered(
  splits: Splits,
  rows: [Row],
  high: GroupSet,
  frequencies: [Frequency; row_size],
  row: Row,
) -> Bool {
  high < rows.size and every lane in 0..row_size {
    row[lane] == rows[high][lane]
      or (row[lane] < rows[high][lane]
        and is_reached(splits, rows, high, frequencies, lane, row[lane]))
  }
}

// The split can't lower the row. It's been gathered too, unless its effort alone is too much.
spec fn was_tried(
  splits: Splits,
  rows: [Row],
  high: GroupSet,
  frequencies: [Frequency; row_size],
  best: Row,
  gathers: Bool,
  gathered: Batches,
  split: Int,
) -> Bool {
  opaque

  (every lane in 0..row_size {
    best[lane] <= guess(splits, rows, high, frequencies, split, lane)
  })
    and (not gathers
      or is_repeated(splits, high, gathered, split)
      or every lane in 0..row_size { best[lane] <= splits.effort(split) * frequencies[lane] })
}

proof fn member_has_effort(splits: Splits, answers: [Answer], batch: Batch) {
  require is_batch(splits, answers, batch)
  claim every split in batch.members {
    split < splits.actions.size and splits.effort(split) == batch.effort
  }
}

proof fn later_batches_cost_more(
  splits: Splits,
  rows: [Row],
  high: GroupSet,
  frequencies: [Frequency; row_size],
  best: Row,
  gathers: Bool,
  gathered: Batches,
  tried: Batches,
  index: Int,
) {
  require are_batches(splits, tried), 0 <= index < tried.batches.size
  require every lane in 0..row_size {
    best[lane] <= tried.batches[index].effort * frequencies[lane]
  }

  claim every i in index..tried.batches.size {
    every split in tried.batches[i].members {
      was_tried(splits, rows, high, frequencies, best, gathers, gathered, split)
    }
  }

  prove every i in index..tried.batches.size {
    every split in tried.batches[i].members {
      was_tried(splits, rows, high, frequencies, best, gathers, gathered, split)
    }
  } by {
    member_has_effort(splits, tried.answers, tried.batches[i])
  }
}

proof fn batch_was_tried(
  splits: Splits,
  rows: [Row],
  high: GroupSet,
  frequencies: [Frequency; row_size],
  tried: Batches,
  index: Int,
  least: Row,
  before: Row,
  after: Row,
  gathers: Bool,
  gathered_before: Batches,
  gathered: Batches,
) {
  require are_batches(splits, tried), 0 <= index < tried.batches.size
  require is_least(splits, rows, high, tried.batches[index].members, least)
  require every lane in 0..row_size {
    after[lane] == min(before[lane], tried.batches[index].effort * frequencies[lane] + least[lane])
  }

  require not gathers
    or (includes(splits, gathered, gathered_before)
      and every split in tried.batches[index].members {
        is_repeated(splits, high, gathered, split)
      })

  require every i in 0..index {
    every split in tried.batches[i].members {
      was_tried(splits, rows, high, frequencies, before, gathers, gathered_before, split)
    }
  }

  claim every i in 0..index + 1 {
    every split in tried.batches[i].members {
      was_tried(splits, rows, high, frequencies, after, gathers, gathered, split)
    }
  }

  claim every lane in 0..row_size {
    after[lane] == before[lane] or is_reached(splits, rows, high, frequencies, lane, after[lane])
  }

  member_has_effort(splits, tried.answers, tried.batches[index])
  prove every i in 0..index + 1 {
    every split in tried.batches[i].members {
      was_tried(splits, rows, high, frequencies, after, gathers, gathered, split)
    }
  } by {
    unfold was_tried(splits, rows, high, frequencies, before, gathers, gathered_before, split)
  }
}

// No split takes so much effort that a set with this frequency would overflow.
spec fn is_affordable(splits: Splits, frequency: Int) -> Bool {
  opaque

  every split in 0..splits.actions.size { splits.effort(split) * frequency <= max_amount }
}

proof fn lane_is_limited(splits: Splits, set: GroupSet) {
  spec known = set & splits.everyone()
  claim splits.has_all(known) and (known == set or not splits.has_all(set))
  claim splits.frequency(known) <= max_faults * max_amount
    and is_affordable(splits, splits.frequency(known))

  splits.frequency_is_limited(known)
  prove every split in 0..splits.actions.size {
    splits.effort(split) * splits.frequency(known) <= max_amount
  } by {
    splits.spending_is_limited(split, known)
  }
}

proof fn batch_is_affordable(
  splits: Splits,
  answers: [Answer],
  batch: Batch,
  frequencies: [Frequency; row_size],
) {
  require is_batch(splits, answers, batch),
    every lane in 0..row_size { is_affordable(splits, frequencies[lane]) }
  claim every lane in 0..row_size { 0 <= batch.effort * frequencies[lane] <= max_amount } by {
    prove splits.effort(batch.members[0]) == batch.effort
  }
}

proof fn has_few_answers(splits: Splits, split: Int) {
  require 0 <= split < splits.actions.size
  claim 0 < answers_for(splits, split).size <= max_faults + 1
}
