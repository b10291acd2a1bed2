// Works out the lowest total effort for each reachable set of suspects, once, in a flat table.
//
// A set's mask is its index. A split that narrows a set leaves only lower indexes, so the table is
// filled in order. The eight sets that differ only in their lowest three bits make a row, and are
// solved together: an answer takes all of them to one other row, which a vector can read at once.
part proofs/batches

import ./catalog { Amount }
import ./fault_set { FaultSet }
import ./reachable
import ./splits { Frequency, GroupSet, Splits }

const row_bits = 3
const row_size = 1 << row_bits

// This is above any real total.
const unsolved = 1 << 61

type Total = Int where 0 <= it <= unsolved
type Row = [Total; row_size]

pub type FullTable { rows: List<Row> }

// An answer's mask, in two pieces. `pattern` has one bit set, which says how the split divides a
// row whose high bits all give this answer.
type Answer { high: u32, low: u32 where it < row_size, pattern: u64 }

// Splits in order of effort. Neighbors with the same effort and number of answers make a batch,
// so that the inner loop has no multiplication, and its length is easy to predict.
type Batches { batches: List<Batch> = [], answers: List<Answer> = [] }

type Batch {
  effort: Amount,
  width: Size where it > 0,
  start: Size,
  end: Size,
  members: ProofOnly<List<Size>>,
}

fn Batches.add(
  edit self,
  splits: ProofOnly<Splits>,
  split: ProofOnly<Size>,
  effort: Amount,
  answers: [Answer],
) {
  proved require are_batches(splits, self)
    and is_easier_than(self, effort)
    and is_entry(splits, split, effort, answers)
  claim are_batches(splits, self) and is_easier_than(self, effort)
  claim every other in 0..splits.checks.size {
    @has(other) == ((old self).has(other) or other == split)
  }

  start = @answers.size
  @answers.extend(answers)
  if edit @batches.last() is some(last) and last.effort == effort and last.width == answers.size {
    last.end += answers.size
    last.members = proof_only(last.members + [split])
  } else {
    end = start + answers.size
    @batches.push(Batch { effort, width: answers.size, start, end, members: proof_only([split]) })
  }

  proof adding_keeps_batches(splits, old self, self, split, effort, answers)
}

fn answers_of(parts: [GroupSet]) -> List<Answer> {
  claim result == answers_from(parts)

  var together: u32 = 0  // There's a bit for each pair of low bits that stay together.
  for bit, pair in [u32(0b011), 0b101, 0b110] {
    if parts.any(part => part & pair == pair) { together |= u32(1) << bit }
  }

  prove together == pairs_kept(parts)
  parts.map(part => Answer {
    high: part >> row_bits,
    low: part % row_size,
    pattern: u64(1) << (together * row_size + part % row_size),
  })
}

pub fn FullTable.fill(splits: Splits) -> FullTable {
  var unsorted = List<(Size, List<Answer>)>(), all = Batches {}, repeated = Batches {}
  var seen = Set<List<GroupSet>>()
  for split in 0..splits.efforts.size {
    // A split that divides everyone as an earlier one does can never do better.
    parts = splits.parts(split, splits.everyone())
    if seen.add(parts.sorted()) { unsorted.push((split, answers_of(parts))) }
  }

  for (split, answers) in unsorted.sorted_by(entry => (splits.efforts[entry.0], entry.1.size)) {
    all.add(proof_only(splits), proof_only(split), splits.efforts[split], answers)
  }

  high_bits = max(splits.groups.size - row_bits, 0)
  reachable_rows = reachable.sets(high_bits, all.answers.map(answer => FaultSet(answer.high)))
  var rows = List<Row>.filled(1 << high_bits, [0; row_size])
  for high in reachable_rows { solve_row(splits, all, high, edit repeated, edit rows) }

  FullTable { rows }
}

// Returns the lowest total effort that tells the suspects apart. They have to be reachable.
pub fn FullTable.lowest(self, suspects: GroupSet) -> Int {
  @rows[suspects >> row_bits][suspects % row_size]
}

// Returns the lowest total effort if the suspects are asked this split first.
pub fn FullTable.starting_with(self, splits: Splits, split: Size, suspects: GroupSet) -> Int {
  splits.efforts[split] * splits.frequency_of(suspects)
    + splits.parts(split, suspects).sum(part => @lowest(part))
}

// Returns the first split that narrows the suspects and gives the lowest total.
pub fn FullTable.best_split(self, splits: Splits, suspects: GroupSet) -> Size {
  for split in 0..splits.checks.size {
    if @starting_with(splits, split, suspects) != @lowest(suspects) { continue }
    if splits.parts(split, suspects).size > 1 { return split }
  }

  panic("every total in the table comes from some split")
}

// A split that keeps the high bits together leads back into this row, to sets that may not be
// solved yet. So the easiest one with each pattern is tried again, and each round settles the sets
// that have one more low bit.
simd fn solve_row(
  splits: Splits,
  all: Batches,
  high: GroupSet,
  edit repeated: Batches,
  edit rows: [Row],
) {
  var frequencies: [Frequency; row_size] = [0; row_size]
  for lane in 0..row_size {
    set = (high << row_bits) | u32(lane)
    frequencies[lane] = splits.frequency_of(set)
    rows[high][lane] = if set.count_ones() > 1 { unsolved } else { 0 }
  }

  repeated.batches.clear()
  repeated.answers.clear()
  rows[high] = improved(proof_only(splits), rows, high, frequencies, all, true, edit repeated)

  var unused = Batches {}
  for _ in 0..row_bits {
    row = improved(proof_only(splits), rows, high, frequencies, repeated, false, edit unused)
    if row == rows[high] { break }
    rows[high] = row
  }
}

// Returns the row with each total lowered to the best that these splits give. If `gathers` is true,
// the easiest split with each pattern is added to `same_row`.
inline fn improved(
  splits: ProofOnly<Splits>,
  rows: [Row],
  high: GroupSet,
  frequencies: [Frequency; row_size],
  tried: Batches,
  gathers: Bool,
  edit same_row: Batches,
) -> Row {
  proved require high < rows.size and are_batches(splits, tried)
  proved require not gathers or (same_row.batches.is_empty() and same_row.answers.is_empty())
  claim is_lowered(splits, rows, high, frequencies, result)
  claim if gathers { are_batches(splits, same_row) }
  claim every split in 0..splits.checks.size {
    if tried.has(split) {
      was_tried(splits, rows, high, frequencies, result, gathers, same_row, split)
    }
  }

  var best = rows[high], seen_patterns: u64 = 0
  for index, batch in tried.batches {
    invariant is_lowered(splits, rows, high, frequencies, best)
    invariant if gathers {
      has_seen(
        splits,
        high,
        same_row,
        seen_patterns,
        if index == 0 { 0 } else { tried.batches[index - 1].effort },
      )
    }

    invariant every i in 0..index {
      every split in tried.batches[i].members {
        was_tried(splits, rows, high, frequencies, best, gathers, same_row, split)
      }
    }

    var asking = [0; row_size], can_improve = false
    for lane in 0..row_size {
      asking[lane] = batch.effort * frequencies[lane]
      can_improve |= asking[lane] < best[lane]
    }

    // Just asking one of these, or any later split, costs too much.
    if not can_improve {
      proof later_batches_cost_more(
        splits, rows, high, frequencies, best, gathers, same_row, tried, index,
      )
      break
    }

    spec (best_before, gathered_before) = (best, same_row)
    least = least_afterward(
      splits,
      rows,
      high,
      tried.answers,
      batch,
      gathers,
      edit same_row,
      edit seen_patterns,
    )
    for lane in 0..row_size { best[lane] = min(best[lane], asking[lane] + least[lane]) }
    proof batch_was_tried(
      splits, rows, high, frequencies, tried, index, least, best_before, best, gathers,
      gathered_before, same_row,
    )
  }

  best
}

// Returns the least that each set of the row spends after one of the batch's splits.
inline fn least_afterward(
  splits: ProofOnly<Splits>,
  rows: [Row],
  high: GroupSet,
  all_answers: [Answer],
  batch: Batch,
  gathers: Bool,
  edit same_row: Batches,
  edit seen_patterns: u64,
) -> Row {
  proved require high < rows.size and is_batch(splits, all_answers, batch)
  proved require not gathers or has_seen(splits, high, same_row, seen_patterns, batch.effort)
  claim is_least(splits, rows, high, batch.members, result)
  claim if gathers {
    has_seen(splits, high, same_row, seen_patterns, batch.effort)
      and includes(splits, same_row, old same_row)
      and every split in batch.members { is_repeated(splits, high, same_row, split) }
  }

  var least: Row = [unsolved; row_size], at = batch.start
  spec var done = 0
  while at < batch.end {
    invariant 0 <= done <= batch.members.size and at == batch.start + done * batch.width
    invariant is_least(splits, rows, high, batch.members[..done], least)
    invariant if gathers {
      has_seen(splits, high, same_row, seen_patterns, batch.effort)
        and includes(splits, same_row, old same_row)
        and every split in batch.members[..done] { is_repeated(splits, high, same_row, split) }
    }

    decreases batch.end - at

    proof batch_has_entry(splits, all_answers, batch, done)
    spec split = batch.members[done]
    answers = all_answers[at..at + batch.width]
    (totals, patterns) = lowered(rows, high, answers, least)
    proof least_with_one_more(splits, rows, high, batch.members, done, least, totals)
    least = totals
    spec (gathered_before, seen_before) = (same_row, seen_patterns)
    if gathers and patterns & ~seen_patterns != 0 {
      seen_patterns |= patterns
      same_row.add(splits, proof_only(split), batch.effort, answers)
    }

    proof if gathers {
      pattern_was_seen(splits, high, gathered_before, same_row, seen_before, seen_patterns, split)
    }

    at += batch.width
    spec done += 1
  }

  least
}

// Lowers each total to what follows one split, and returns the patterns of its answers that lead
// back into this row.
inline fn lowered(rows: [Row], high: GroupSet, answers: [Answer], least: Row) -> (Row, u64) {
  proved require high < rows.size
  claim every lane in 0..row_size {
    result.0[lane] == min(looked_up(rows, high, answers, lane), least[lane])
  }

  claim result.1 == patterns_in(high, answers)

  var totals: Row = [0; row_size], patterns: u64 = 0
  for done, answer in answers {
    invariant every lane in 0..row_size {
      totals[lane] == min(looked_up(rows, high, answers[..done], lane), least[lane])
    }

    invariant patterns == patterns_in(high, answers[..done])

    proof one_more_answer(rows, high, answers, done)
    next = high & answer.high
    patterns |= answer.pattern * u64(next == high)
    row = rows[next]
    for lane in 0..row_size {
      totals[lane] = min(totals[lane] + row[u32(lane) & answer.low], least[lane])
    }
  }

  (totals, patterns)
}
