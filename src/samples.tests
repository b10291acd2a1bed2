// Small catalogs for tests. Their numbers are small too, so that ties and zeros are common.
import random
import ./catalog { AnswerOf, Catalog, Fault }
import ./fault_set { max_faults }

const most_faults = 7

type Small = Int where 0 <= it <= 9
type Choice = Int where 0 <= it < 3

data SampleCheck { effort: Small, answer_of: [Choice; most_faults] }

pub data Sample {
  omitted_faults: Int where 0 <= it < most_faults,
  frequencies: [Small; most_faults],
  checks: List<SampleCheck> where it.size <= 7,
}

pub fn Sample.catalog(self) -> Catalog {
  count = most_faults - @omitted_faults
  catalog_of(
    @frequencies[..count].map(frequency => Int(frequency)),
    @checks.map(check => (Int(check.effort), check.answer_of[..count].map(a => "{a}").join(""))),
  )
}

// A sample with some fixes too. Each has a mask, which is spread over the sets that aren't empty.
pub data SampleWithFixes { sample: Sample, fixes: List<(Small, u8)> where it.size <= 5 }

pub fn SampleWithFixes.catalog(self) -> Catalog {
  catalog = @sample.catalog()
  with_fixes(
    catalog,
    @fixes.map(((effort, mask)) => (Int(effort), 1 + u32(mask) % catalog.all_faults())),
  )
}

// Each fix is an effort and the faults that it cures. Their texts are x0., x1. and so on.
pub fn with_fixes(take catalog: Catalog, fixes: [(Int, u32)]) -> Catalog {
  for i, (effort, cured) in fixes { catalog.add_fix(effort, "x{i}.", cured) }
  catalog
}

// Adds fixes that each cure one fault, a few or many.
pub fn with_any_fixes(catalog: Catalog, seed: u64, count: Size) -> Catalog {
  var rng = random.new(seed), fixes = List<(Int, u32)>()
  for _ in 0..count {
    var cured: u32 = 0
    for _ in 0..1 << rng.below(4) { cured |= fault_set.only(rng.below(catalog.faults.size)) }
    fixes.push((rng.below(12), cured))
  }

  with_fixes(catalog, fixes)
}

// Each check is an effort and a digit for each fault's answer. The faults are named f0, f1 and so
// on, the questions q0?, q1?, and the answers a0 to a9.
pub fn catalog_of(frequencies: [Int], checks: [(Int, Text)]) -> Catalog {
  faults = List.filled_by(frequencies.size, i => Fault { name: "f{i}", frequency: frequencies[i] })
  var catalog = Catalog(faults)

  answers = List.filled_by(10, answer => "a{answer}")
  for i, (effort, digits) in checks {
    var answer_of: AnswerOf = [0; max_faults]
    for fault, digit in digits.bytes { answer_of[fault] = digit - '0' }
    catalog.add_action(effort, "q{i}?", answers, answer_of)
  }

  catalog
}

// Returns the same catalog with other efforts.
pub fn with_efforts(catalog: Catalog, efforts: [Int]) -> Catalog {
  var changed = Catalog(catalog.faults)
  for index, check in catalog.actions {
    answers = catalog.answers(index).map(answer => "{answer}")
    changed.add_action(efforts[index], catalog.prompt(index), answers, check.answer_of)
  }

  changed
}

// Generated samples have few faults, so this fills the whole word.
pub fn twenty_faults(seed: u64, check_count: Size) -> Catalog {
  var rng = random.new(seed), checks = List<(Int, Text)>()
  for _ in 0..check_count {
    answer_count = 2 + rng.below(3)
    checks.push((rng.below(30), List.filled_by(20, _ => "{rng.below(answer_count)}").join("")))
  }

  catalog_of(List.filled_by(20, _ => rng.below(1000)), checks)
}

// A catalog like a help center's. A few faults are common, and the efforts are close together. Half
// of the checks are yes-or-no, and half of each kind only single out a few faults.
pub fn help_center(seed: u64, fault_count: Size, check_count: Size) -> Catalog {
  var rng = random.new(seed), checks = List<(Int, Text)>()
  for _ in 0..check_count {
    answer_count = if rng.below(2) == 0 { 2 } else { 3 + rng.below(3) }
    choices = if rng.below(2) == 0 { answer_count } else { 10 }
    answers = List.filled_by(fault_count, _ => "{min(rng.below(choices), answer_count - 1)}")
    checks.push((2 + rng.below(5), answers.join("")))
  }

  var frequencies = List.filled_by(fault_count, rank => 5000 / (rank + 1))
  rng.shuffle(edit frequencies)
  catalog_of(frequencies, checks)
}

// Picks a few of the catalog's actions, in any order.
pub fn any_opening(catalog: Catalog, seed: u64) -> List<Size> {
  var rng = random.new(seed), actions = List<Size>.filled_by(catalog.actions.size, index => index)
  rng.shuffle(edit actions)
  actions.truncate(1 + rng.below(4))
  actions
}
