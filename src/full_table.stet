// Works out the lowest total effort for each reachable set of suspects, once, in a flat table.
//
// A set's mask is its index. A split that helps a set leaves only lower indexes, so the table is
// filled in order. The eight sets that differ only in their lowest three bits make a row, and are
// solved together: an answer takes all of them to one other row, which a vector can read at once.
part proofs/batches, proofs/full_table

import ./catalog { Amount, max_amount }
import ./fault_set { FaultId, has, max_faults }
import ./optimum { is_best, is_first_best, optimum }
import ./reachable
import ./splits { Frequency, GroupSet, Splits }

const row_bits = 3
const row_size = 1 << row_bits

// This is above any real total.
const unsolved = 1 << 61

type Total = Int where 0 <= it <= unsolved
type Row = [Total; row_size]

pub type FullTable { rows: List<Row>, reached: ProofOnly<List<GroupSet>> }

// The set is in one of the rows that were solved.
pub spec fn FullTable.has(self, splits: Splits, set: GroupSet) -> Bool {
  splits.has_all(set) and @reached.has(set >> row_bits)
}

pub spec fn FullTable.total(self, set: GroupSet) -> Int? {
  @rows.get(set >> row_bits).map(row => row[set % row_size])
}

// Each set that it has is given its lowest total, and it has the parts of that set too.
pub spec fn FullTable.is_right(self, splits: Splits) -> Bool {
  is_closed(splits, @reached) and every set: GroupSet {
    if @has(splits, set) { @total(set) == optimum(splits, set) }
  }
}

// An answer's mask, in two pieces. `pattern` has one bit set, which says how the split divides a
// row whose high bits all give this answer.
type Answer { high: GroupSet, low: u32 where it < row_size, pattern: u64 }

// Splits in order of effort. Neighbors with the same effort and number of answers make a batch,
// so that the inner loop has no multiplication, and its length is easy to predict.
type Batches { batches: List<Batch> = [], answers: List<Answer> = [] }

type Batch {
  effort: Amount,
  width: Size where it > 0,
  start: Size,
  end: Size,
  members: ProofOnly<List<Size>>,
}

fn Batches.add(
  edit self,
  splits: ProofOnly<Splits>,
  split: ProofOnly<Size>,
  effort: Amount,
  answers: [Answer],
) {
  proved require 0 < answers.size <= max_faults + 1
  proved require are_batches(splits, self)
    and is_easier_than(self, effort)
    and is_entry(splits, split, effort, answers)
  claim are_batches(splits, self) and is_easier_than(self, effort)
  claim identical(@answers, old @answers + answers)
  claim every other in 0..splits.actions.size {
    @has(other) == ((old self).has(other) or other == split)
  }

  start = @answers.size
  @answers.extend(answers)
  if edit @batches.last() is some(last) and last.effort == effort and last.width == answers.size {
    last.end += answers.size
    last.members = proof_only(last.members + [split])
  } else {
    end = start + answers.size
    @batches.push(Batch { effort, width: answers.size, start, end, members: proof_only([split]) })
  }

  proof adding_keeps_batches(splits, old self, self, split, effort, answers)
}

// No check keeps just these two pairs together, so this value is free to mark a split with one
// part. That's a fix, which drops the low bits that a check would have sent to another part.
const one_part: u32 = 0b011

// A fix that cures everyone leads to the empty set, so that every split has an answer.
fn parts_of(splits: Splits, split: Size) -> List<GroupSet> {
  proved require split < splits.actions.size
  claim result == all_parts(splits, split)

  parts = splits.parts(split, splits.everyone())
  if parts.is_empty() { [0] } else { parts }
}

fn answers_of(parts: [GroupSet]) -> List<Answer> {
  claim result == answers_from(parts)

  var together: u32 = 0  // There's a bit for each pair of low bits that stay together.
  for bit, pair in [u32(0b011), 0b101, 0b110] {
    if parts.any(part => part & pair == pair) { together |= u32(1) << bit }
  }

  if parts.size == 1 { together = one_part }
  parts.map(part => Answer {
    high: part >> row_bits,
    low: part % row_size,
    pattern: u64(1) << (together * row_size + part % row_size),
  })
}

pub fn FullTable.fill(splits: Splits) -> FullTable {
  claim never panics
  claim result.is_right(splits) and result.has(splits, splits.everyone())

  all = batches_of(splits)
  high_bits = max(splits.groups.size - row_bits, 0)
  highs = all.answers.map(answer => answer.high)
  reachable_rows = reachable.sets(high_bits, highs)
  proof rows_are_closed(splits, all, highs, reachable_rows)
  var rows = List<Row>.filled(1 << high_bits, [0; row_size]), repeated = Batches {}
  for done, high in reachable_rows {
    // A row depends only on itself and on earlier ones, which stay solved.
    invariant every i in 0..done { is_solved_row(splits, rows, reachable_rows[i]) }

    proof earlier_rows_are_enough(splits, rows, reachable_rows, done)
    solve_row(splits, all, high, edit repeated, edit rows)
  }

  proof table_is_right(splits, rows, reachable_rows)
  FullTable { rows, reached: proof_only(reachable_rows) }
}

// A split that divides everyone as an earlier one does can never do better, so it's left out.
fn distinct_splits(splits: Splits) -> List<(Size, List<Answer>)> {
  claim every entry in result { is_entry(splits, entry.0, splits.effort(entry.0), entry.1) }
  claim every split in 0..splits.actions.size {
    any entry in result { is_twin(splits, entry.0, split) }
  }

  var found = List<(Size, List<Answer>)>(), seen = Set<List<GroupSet>>()
  for split in 0..splits.actions.size {
    invariant every entry in found {
      entry.0 < split and is_entry(splits, entry.0, splits.effort(entry.0), entry.1)
    }

    invariant every earlier in 0..split {
      any entry in found { is_twin(splits, entry.0, earlier) }
    }

    invariant every key in seen {
      any entry in found { has_parts(splits, entry.0, key) }
    }

    parts = parts_of(splits, split)
    key = parts.sorted()
    proof same_parts_make_twins(splits, split, key)
    if seen.add(key) { found.push((split, answers_of(parts))) }
  }

  found
}

fn batches_of(splits: Splits) -> Batches {
  claim never panics
  claim are_batches(splits, result) and has_twins(splits, result) and has_highs(splits, result)
  claim every answer in result.answers { is_high(splits, answer.high) }

  entries = distinct_splits(splits).sorted_by(entry => (splits.efforts[entry.0], entry.1.size))
  prove every entry in entries { is_entry(splits, entry.0, splits.effort(entry.0), entry.1) }
  prove every split in 0..splits.actions.size {
    any entry in entries { is_twin(splits, entry.0, split) }
  }

  var all = Batches {}
  for done, (split, answers) in entries {
    invariant are_batches(splits, all)
      and is_easier_than(all, if done == 0 { 0 } else { splits.effort(entries[done - 1].0) })
    invariant every i in 0..done {
      all.has(entries[i].0) and has_highs_of(splits, all.answers, entries[i].0)
    }

    proof highs_are_added(splits, all.answers, split)
    proof has_few_answers(splits, split)
    all.add(proof_only(splits), proof_only(split), splits.efforts[split], answers)
  }

  proof twins_have_highs(splits, all)
  all
}

// Returns the lowest total effort for the suspects. They have to be reachable.
pub fn FullTable.lowest(self, suspects: GroupSet) -> Int {
  require suspects >> row_bits < @rows.size

  @rows[suspects >> row_bits][suspects % row_size]
}

// Returns the lowest total effort if the suspects take this split first.
pub fn FullTable.starting_with(self, splits: Splits, split: Size, suspects: GroupSet) -> Int {
  proved require @is_right(splits) and @has(splits, suspects) and split < splits.actions.size
  claim never panics
  claim result == optimum.starting_with(splits, split, suspects)

  parts = splits.parts(split, suspects)
  proof optimum.parts_stand_for_answers(splits, split, suspects, parts)
  proof @has_parts(splits, split, suspects)
  prove every part in parts { @has(splits, part) and @total(part) == optimum(splits, part) }
  proof optimum.totals_fit(splits, split, suspects)
  var total = splits.efforts[split] * splits.frequency_of(suspects)
  for done, part in parts {
    invariant total
      == optimum.spent_on(splits, split, suspects)
        + parts[..done].sum(each => optimum(splits, each))

    proof optimum.first_parts_cost_less(splits, parts, done + 1)
    total += @lowest(part)
  }

  total
}

// Returns the first split that helps the suspects and gives the lowest total.
pub fn FullTable.best_split(self, splits: Splits, suspects: GroupSet) -> Size {
  proved require @is_right(splits) and @has(splits, suspects) and not splits.is_finished(suspects)
  claim never panics
  claim is_first_best(splits, result, suspects)

  for split in 0..splits.actions.size {
    invariant every earlier in 0..split { not is_best(splits, earlier, suspects) }

    if @starting_with(splits, split, suspects) != @lowest(suspects) { continue }
    parts = splits.parts(split, suspects)
    proof optimum.parts_stand_for_answers(splits, split, suspects, parts)
    if not parts.has(suspects) { return split }
  }

  prove not is_best(splits, optimum.best_split(splits, suspects), suspects)
  panic("every total in the table comes from some split")
}

// A split that keeps the high bits together leads back into this row, to sets that may not be
// solved yet. So the easiest one with each pattern is tried again, and each round settles the sets
// that have one more low bit.
simd fn solve_row(
  splits: Splits,
  all: Batches,
  high: GroupSet,
  edit repeated: Batches,
  edit rows: [Row],
) {
  proved require are_batches(splits, all)
    and has_twins(splits, all)
    and is_ready(splits, rows, high)
  claim never panics
  claim is_solved_row(splits, rows, high) and differ_only_at(old rows, rows, high)

  var frequencies: [Frequency; row_size] = [0; row_size], first: Row = [0; row_size]
  for lane in 0..row_size {
    set = (high << row_bits) | u32(lane)
    proof lane_is_limited(splits, set)
    frequencies[lane] = splits.frequency_of(set & splits.everyone())
    first[lane] = if splits.is_finished(set) { 0 } else { unsolved }
    proof lane_is_begun(splits, high, lane)
  }

  rows[high] = first
  repeated.batches.clear()
  repeated.answers.clear()
  spec begun = rows
  rows[high] = improved(proof_only(splits), rows, high, frequencies, all, true, edit repeated)
  proof first_pass_settles(splits, begun, high, frequencies, all, rows[high], repeated)

  var unused = Batches {}
  for round in 0..row_bits {
    invariant is_under_way(splits, high, rows[high], repeated)
      and is_exact_below(splits, high, rows[high], round + 1)

    row = improved(proof_only(splits), rows, high, frequencies, repeated, false, edit unused)
    proof later_pass_settles(splits, rows, high, frequencies, repeated, row, unused)
    if row == rows[high] { break }
    rows[high] = row
  }
}

// Returns the row with each total lowered to the best that these splits give. If `gathers` is true,
// the easiest split with each pattern is added to `same_row`.
inline fn improved(
  splits: ProofOnly<Splits>,
  rows: [Row],
  high: GroupSet,
  frequencies: [Frequency; row_size],
  tried: Batches,
  gathers: Bool,
  edit same_row: Batches,
) -> Row {
  proved require high < rows.size and are_batches(splits, tried)
  proved require every lane in 0..row_size { is_affordable(splits, frequencies[lane]) }
  proved require not gathers or (same_row.batches.is_empty() and same_row.answers.is_empty())
  claim is_lowered(splits, rows, high, frequencies, result)
  claim if gathers { are_batches(splits, same_row) }
  claim every split in 0..splits.actions.size {
    if tried.has(split) {
      was_tried(splits, rows, high, frequencies, result, gathers, same_row, split)
    }
  }

  var best = rows[high], seen_patterns: u64 = 0
  for index, batch in tried.batches {
    invariant if gathers {
      has_seen(
        splits,
        high,
        same_row,
        seen_patterns,
        if index == 0 { 0 } else { tried.batches[index - 1].effort },
      )
    }

    proof batch_is_affordable(splits, tried.answers, batch, frequencies)
    var spent = [0; row_size], can_improve = false
    for lane in 0..row_size {
      spent[lane] = batch.effort * frequencies[lane]
      can_improve |= spent[lane] < best[lane]
    }

    // The effort alone of one of these, or of any later split, is too much.
    if not can_improve {
      proof later_batches_cost_more(
        splits, rows, high, frequencies, best, gathers, same_row, tried, index,
      )
      break
    }

    spec (best_before, gathered_before) = (best, same_row)
    least = least_afterward(
      splits,
      rows,
      high,
      tried.answers,
      batch,
      gathers,
      edit same_row,
      edit seen_patterns,
    )
    for lane in 0..row_size { best[lane] = min(best[lane], spent[lane] + least[lane]) }
    proof batch_was_tried(
      splits, rows, high, frequencies, tried, index, least, best_before, best, gathers,
      gathered_before, same_row,
    )
  }

  best
}

// Returns the least that each set of the row spends after one of the batch's splits.
inline fn least_afterward(
  splits: ProofOnly<Splits>,
  rows: [Row],
  high: GroupSet,
  all_answers: [Answer],
  batch: Batch,
  gathers: Bool,
  edit same_row: Batches,
  edit seen_patterns: u64,
) -> Row {
  proved require high < rows.size and is_batch(splits, all_answers, batch)
  proved require not gathers or has_seen(splits, high, same_row, seen_patterns, batch.effort)
  claim is_least(splits, rows, high, batch.members, result)
  claim if gathers {
    has_seen(splits, high, same_row, seen_patterns, batch.effort)
      and includes(splits, same_row, old same_row)
      and every split in batch.members { is_repeated(splits, high, same_row, split) }
  }

  var least: Row = [unsolved; row_size], at = batch.start
  spec var done = 0
  while at < batch.end {
    invariant 0 <= done <= batch.members.size and at == batch.start + done * batch.width
    invariant is_least(splits, rows, high, batch.members[..done], least)
    invariant if gathers {
      has_seen(splits, high, same_row, seen_patterns, batch.effort)
        and includes(splits, same_row, old same_row)
        and every split in batch.members[..done] { is_repeated(splits, high, same_row, split) }
    }

    decreases batch.end - at

    proof batch_has_entry(splits, all_answers, batch, done)
    spec split = batch.members[done]
    answers = all_answers[at..at + batch.width]
    proof has_few_answers(splits, split)
    (totals, patterns) = lowered(rows, high, answers, least)
    least = totals
    spec (gathered_before, seen_before) = (same_row, seen_patterns)
    if gathers and patterns & ~seen_patterns != 0 {
      seen_patterns |= patterns
      same_row.add(splits, proof_only(split), batch.effort, answers)
    }

    proof if gathers {
      pattern_was_seen(splits, high, gathered_before, same_row, seen_before, seen_patterns, split)
    }

    at += batch.width
    spec done += 1
  }

  least
}

// Lowers each total to what follows one split, and returns the patterns of its answers that lead
// back into this row.
inline fn lowered(rows: [Row], high: GroupSet, answers: [Answer], least: Row) -> (Row, u64) {
  proved require high < rows.size
  claim every lane in 0..row_size {
    result.0[lane] == min(looked_up(rows, high, answers, lane), least[lane])
  }

  claim result.1 == patterns_in(high, answers)

  var totals: Row = [0; row_size], patterns: u64 = 0
  for done, answer in answers {
    // Capping a sum as it grows gives the same as capping it at the end.
    invariant every lane in 0..row_size {
      totals[lane] == min(looked_up(rows, high, answers[..done], lane), least[lane])
    }

    invariant patterns == patterns_in(high, answers[..done])

    next = high & answer.high
    patterns |= answer.pattern * u64(next == high)
    row = rows[next]
    for lane in 0..row_size {
      totals[lane] = min(totals[lane] + row[u32(lane) & answer.low], least[lane])
    }
  }

  (totals, patterns)
}
