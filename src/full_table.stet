// Works out the lowest total effort for each reachable set of suspects, once, in a flat table.
//
// A set's mask is its index. A split that narrows a set leaves only lower indexes, so the table is
// filled in order. The eight sets that differ only in their lowest three bits make a row, and are
// solved together: an answer takes all of them to one other row, which a vector can read at once.
import ./catalog { Amount }
import ./fault_set { FaultSet }
import ./reachable
import ./splits { GroupSet, Splits }

const row_bits = 3
const row_size = 1 << row_bits

// This is above any real total.
const unsolved = 1 << 61

type Total = Int where 0 <= it <= unsolved
type Row = [Total; row_size]

pub type FullTable { rows: List<Row> }

// An answer's mask, in two pieces. `pattern` has one bit set, which says how the split divides a
// row whose high bits all give this answer.
type Answer { high: u32, low: u32 where it < row_size, pattern: u64 }

// Splits in order of effort. Neighbors with the same effort and number of answers make a batch,
// so that the inner loop has no multiplication, and its length is easy to predict.
type Batches { batches: List<Batch> = [], answers: List<Answer> = [] }
type Batch { effort: Amount, width: Size where it > 0, start: Size, end: Size }

fn Batches.add(edit self, effort: Amount, answers: [Answer]) {
  start = @answers.size
  @answers.extend(answers)
  if edit @batches.last() is some(last) and last.effort == effort and last.width == answers.size {
    last.end += answers.size
  } else {
    @batches.push(Batch { effort, width: answers.size, start, end: start + answers.size })
  }
}

fn answers_of(parts: [GroupSet]) -> List<Answer> {
  var together: u32 = 0  // There's a bit for each pair of low bits that stay together.
  for bit, pair in [u32(0b011), 0b101, 0b110] {
    if parts.any(part => part & pair == pair) { together |= u32(1) << bit }
  }

  parts.map(part => Answer {
    high: part >> row_bits,
    low: part % row_size,
    pattern: u64(1) << (together * row_size + part % row_size),
  })
}

pub fn FullTable.fill(splits: Splits) -> FullTable {
  var unsorted = List<(Amount, List<Answer>)>(), all = Batches {}, repeated = Batches {}
  var seen = Set<List<GroupSet>>()
  for split, effort in splits.efforts {
    // A split that divides everyone as an earlier one does can never do better.
    parts = splits.parts(split, splits.everyone())
    if seen.add(parts.sorted()) { unsorted.push((effort, answers_of(parts))) }
  }

  for (effort, answers) in unsorted.sorted_by(split => (split.0, split.1.size)) {
    all.add(effort, answers)
  }

  high_bits = max(splits.groups.size - row_bits, 0)
  reachable_rows = reachable.sets(high_bits, all.answers.map(answer => FaultSet(answer.high)))
  var rows = List<Row>.filled(1 << high_bits, [0; row_size])
  for high in reachable_rows { solve_row(splits, all, high, edit repeated, edit rows) }

  FullTable { rows }
}

// Returns the lowest total effort that tells the suspects apart. They have to be reachable.
pub fn FullTable.lowest(self, suspects: GroupSet) -> Int {
  @rows[suspects >> row_bits][suspects % row_size]
}

// Returns the lowest total effort if the suspects are asked this split first.
pub fn FullTable.starting_with(self, splits: Splits, split: Size, suspects: GroupSet) -> Int {
  splits.efforts[split] * splits.frequency_of(suspects)
    + splits.parts(split, suspects).sum(part => @lowest(part))
}

// Returns the first split that narrows the suspects and gives the lowest total.
pub fn FullTable.best_split(self, splits: Splits, suspects: GroupSet) -> Size {
  for split in 0..splits.checks.size {
    if @starting_with(splits, split, suspects) != @lowest(suspects) { continue }
    if splits.parts(split, suspects).size > 1 { return split }
  }

  panic("every total in the table comes from some split")
}

// A split that keeps the high bits together leads back into this row, to sets that may not be
// solved yet. So the easiest one with each pattern is tried again, and each round settles the sets
// that have one more low bit.
simd fn solve_row(
  splits: Splits,
  all: Batches,
  high: GroupSet,
  edit repeated: Batches,
  edit rows: [Row],
) {
  var frequencies = [0; row_size]
  for lane in 0..row_size {
    set = (high << row_bits) | u32(lane)
    frequencies[lane] = splits.frequency_of(set)
    rows[high][lane] = if set.count_ones() > 1 { unsolved } else { 0 }
  }

  repeated.batches.clear()
  repeated.answers.clear()
  rows[high] =
    improved(rows, high, frequencies, all, (effort, answers) => { repeated.add(effort, answers) })

  for _ in 0..row_bits {
    row = improved(rows, high, frequencies, repeated, (_, _) => {})
    if row == rows[high] { break }
    rows[high] = row
  }
}

// Returns the row with each total lowered to the best that these splits give.
inline fn improved(
  rows: [Row],
  high: GroupSet,
  frequencies: [Int; row_size],
  splits: Batches,
  on_same_row: fn(Amount, [Answer]),
) -> Row {
  var best = rows[high], seen_patterns: u64 = 0
  for batch in splits.batches {
    var asking = [0; row_size], can_improve = false
    for lane in 0..row_size {
      asking[lane] = batch.effort * frequencies[lane]
      can_improve |= asking[lane] < best[lane]
    }

    if not can_improve { break }  // Just asking one of these, or any later split, costs too much.

    var least: Row = [unsolved; row_size]
    for at in batch.start..batch.end by batch.width {
      answers = splits.answers[at..at + batch.width]
      var totals: Row = [0; row_size], patterns: u64 = 0
      for answer in answers {
        next = high & answer.high
        patterns |= answer.pattern * u64(next == high)
        row = rows[next]
        for lane in 0..row_size {
          totals[lane] = min(totals[lane] + row[u32(lane) & answer.low], least[lane])
        }
      }

      least = totals
      if patterns & ~seen_patterns != 0 {
        seen_patterns |= patterns
        on_same_row(batch.effort, answers)
      }
    }

    for lane in 0..row_size { best[lane] = min(best[lane], asking[lane] + least[lane]) }
  }

  best
}
