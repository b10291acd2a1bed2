// What the writers know: the faults, the checks that tell them apart, and the fixes that cure them.
//
// Throughout the program, an action is a check or a fix, and a check is never a fix. A step is one
// of a script's numbered steps, each of which has an action. An action's prompt is what the
// customer reads there: a check's question, or a fix's text.
//
// This file has the words that the claims use. catalog_wording.stet builds a catalog, and stores
// its text.
part catalog_wording, proofs/catalog_wording

import ./fault_set { FaultId, FaultSet, has, listed, max_faults }
import ./fingerprint

// The most that all the frequencies together, times the largest effort, may come to. A customer
// takes at most 20 steps, so this keeps every total that the solvers work out within 64 bits.
pub const max_amount = 100_000_000_000_000_000

pub type Amount = Int where 0 <= it <= max_amount

pub data Fault { name: Text, frequency: Amount }

// An answer's position in its action. Those that list no faults are put last, so no more than one
// for each fault and one for `*` have to be counted.
pub type AnswerId = u8 where it <= max_faults

// Fault f gives the answer answer_of[f]. The items past the catalog's last fault are 0.
pub type AnswerOf = [AnswerId; max_faults]

// Every fix has these two answers.
pub const solved: AnswerId = 0
pub const not_solved: AnswerId = 1

// A check or a fix. Its words are in the catalog's `wording`, from `wording_start` on.
pub data Action {
  effort: Amount,
  wording_start: Size,
  prompt_hash: u32,
  answer_of: AnswerOf,
  is_fix: Bool = false,
} where not is_fix or answer_of.all(answer => answer <= not_solved)

// An action as its writer put it. Fault f gives the answer labels[answer_of[f]].
pub spec data Written {
  effort: Int,
  prompt: List<u8>,
  labels: List<List<u8>>,
  answer_of: List<Int>,
  is_fix: Bool = false,
}

pub type Catalog {
  pub readonly faults: List<Fault>,
  pub readonly actions: List<Action>,
  // Each action's prompt and then its answers, in UTF-8, with a newline after each.
  pub readonly wording: List<u8>,
  pub readonly written: ProofOnly<List<Written>>,
} where 1 <= faults.size <= max_faults
  claim @written.size == @actions.size and stand_for(@faults.size, @actions, @wording, @written)

// Each fault's answer has a label, and the items past the last fault are 0.
pub spec fn Written.is_complete(self, fault_count: Int) -> Bool {
  is_line(@prompt)
    and (every label in @labels { is_line(label) })
    and @answer_of.size == max_faults
    and every fault, answer in @answer_of {
      0 <= answer < @labels.size and (fault < fault_count or answer == 0)
    }
}

// Nothing that a script prints could be taken for something else.
pub spec fn Catalog.is_unambiguous(self) -> Bool {
  opaque

  (every fault in @faults { not fault.name.has('\n') })
    and @written.all_distinct(written => written.prompt)
    and every written in @written { are_labels(written.labels) }
}

pub spec fn are_labels(labels: [List<u8>]) -> Bool {
  labels.all_distinct(label => label)
    and every label in labels { not label.has(':') and not label.starts_with(" ") }
}

pub spec fn is_line(text: [u8]) -> Bool { is_utf8(text) and not text.has('\n') }

pub inline fn Action.faults_answering(self, answer: Int, suspects: FaultSet) -> FaultSet {
  claim every fault in 0..max_faults {
    has(result, fault) == (has(suspects, fault) and @answer_of[fault] == answer)
  }

  var faults: FaultSet = 0
  for fault in 0..max_faults { faults |= u32(@answer_of[fault] == answer) << fault }
  faults & suspects
}

// No fault gives an answer from this one on.
pub inline fn Action.answer_count(self) -> Size {
  var last: AnswerId = 0
  for answer in @answer_of { last = max(last, answer) }
  Int(last) + 1
}

// Two of the suspects give different answers to the action.
pub spec fn tells_apart(action: Action, suspects: FaultSet) -> Bool {
  any a in 0..max_faults {
    any b in 0..max_faults {
      has(suspects, a) and has(suspects, b) and action.answer_of[a] != action.answer_of[b]
    }
  }
}

pub inline fn Action.cures(self, fault: FaultId) -> Bool { @is_fix and @answer_of[fault] == solved }

// A customer who gives this answer stops. Under a check, even one that's called `solved` doesn't
// mean that.
pub inline fn Action.means_cured(self, answer: Int) -> Bool { @is_fix and answer == solved }

// The suspects who give this answer, unless it means that they're cured.
pub spec fn Action.going_on(self, answer: Int, suspects: FaultSet) -> FaultSet {
  if @is_fix and answer == solved { 0 } else { @faults_answering(answer, suspects) }
}

// A check helps if it tells two of the suspects apart, and a fix if it cures one.
pub spec fn helps(action: Action, suspects: FaultSet) -> Bool {
  if action.is_fix {
    any fault in 0..max_faults { has(suspects, fault) and action.cures(fault) }
  } else {
    tells_apart(action, suspects)
  }
}

pub proof fn Action.helps_unless_all_answer(self, fault: FaultId, suspects: FaultSet) {
  require has(suspects, fault)
  claim helps(self, suspects)
    == (@cures(fault) or @faults_answering(@answer_of[fault], suspects) != suspects)
}

pub fn Action.helps(self, suspects: FaultSet) -> Bool {
  claim result == helps(self, suspects)

  if @is_fix { return @faults_answering(solved, suspects) != 0 }
  for a in 0..max_faults {
    if not has(suspects, a) { continue }
    for b in a + 1..max_faults {
      if has(suspects, b) and @answer_of[a] != @answer_of[b] { return true }
    }

    return false
  }

  false
}

// Each of the catalog's faults gives exactly one answer, which has a label, and nobody else gives
// any.
pub proof fn Catalog.answers_divide_faults(self, action: Size, answer: Int) {
  spec giving = @actions[action].faults_answering(answer, @all_faults())

  require action < @actions.size

  claim @written[action].is_complete(@faults.size)
    and @written[action].effort == @actions[action].effort
    and @written[action].is_fix == @actions[action].is_fix
  claim every fault in 0..max_faults {
    @written[action].answer_of[fault] == @actions[action].answer_of[fault]
  }

  claim every fault in 0..max_faults {
    has(giving, fault) == (fault < @faults.size and @written[action].answer_of[fault] == answer)
  }
}

pub fn Catalog.all_faults(self) -> FaultSet {
  claim every fault in 0..max_faults { has(result, fault) == (fault < @faults.size) }

  fault_set.first(@faults.size)
}

pub spec fn Catalog.effort(self, action: Int) -> Int { @actions.get(action)?.effort else 0 }

pub spec fn Catalog.is_fix(self, action: Int) -> Bool { @actions.get(action)?.is_fix else false }

pub spec fn Catalog.cures(self, fix: Int, fault: FaultId) -> Bool {
  @actions.get(fix) is some(action) and action.cures(fault)
}

pub spec fn Catalog.has_actions(self, positions: [Size]) -> Bool {
  every position in positions { position < @actions.size }
}

pub spec fn Catalog.action_helps(self, position: Int, suspects: FaultSet) -> Bool {
  @actions.get(position) is some(action) and helps(action, suspects)
}

pub spec fn Catalog.is_curable(self, fault: FaultId) -> Bool {
  fault < @faults.size and any action in @actions { action.cures(fault) }
}

pub spec fn Catalog.any_cures(self, fixes: [Size], fault: FaultId) -> Bool {
  any fix in fixes { @cures(fix, fault) }
}

pub fn Catalog.curable_faults(self) -> FaultSet {
  claim every fault in 0..max_faults { has(result, fault) == @is_curable(fault) }

  var curable: FaultSet = 0
  for action in @actions {
    if action.is_fix { curable |= action.faults_answering(solved, @all_faults()) }
  }

  curable
}

// Returns each fault's easiest fix, which is the first listed on a tie.
pub fn Catalog.easiest_fixes(self) -> [Size?; max_faults] {
  claim every fault in 0..@faults.size { @is_easiest_fix(result[fault], fault, @actions.size) }

  var easiest: [Size?; max_faults] = [none; max_faults]
  for index, action in @actions {
    invariant every fault in 0..@faults.size { @is_easiest_fix(easiest[fault], fault, index) }

    if not action.is_fix { continue }
    for fault in 0..@faults.size {
      is_easier = if easiest[fault] is some(fix) {
        action.effort < @actions[fix].effort
      } else {
        true
      }

      if action.cures(fault) and is_easier { easiest[fault] = index }
    }
  }

  easiest
}

// Among the first `count`, it cures the fault and beats the others that do. It's none if none do.
spec fn Catalog.is_easiest_fix(self, choice: Size?, fault: FaultId, count: Int) -> Bool {
  fix = choice else return every other in 0..count { not @cures(other, fault) }
  fix < count and @cures(fix, fault) and every other in 0..count {
    other == fix or not @cures(other, fault) or @wins_a_tie(fix, other)
  }
}

// A tie goes to the easier action, then to a fix before a check, and then to the one that's listed
// first.
pub spec fn Catalog.wins_a_tie(self, a: Int, b: Int) -> Bool {
  (@effort(a), Int(not @is_fix(a)), a) < (@effort(b), Int(not @is_fix(b)), b)
}

pub spec fn Catalog.frequency(self, fault: Int) -> Int { @faults.get(fault)?.frequency else 0 }

// How often any of these faults occurs.
pub spec fn Catalog.cases(self, faults: FaultSet) -> Int {
  claim result >= 0

  listed(faults).sum(fault => @frequency(fault))
}

pub spec fn Catalog.is_within_limits(self) -> Bool {
  every action in @actions { action.effort * @cases(@all_faults()) <= max_amount }
}

pub fn Catalog.frequency_of(self, faults: FaultSet) -> Int {
  require faults & ~@all_faults() == 0
  claim never panics
  claim result == @cases(faults) and result <= max_faults * max_amount

  var total = 0
  fault_set.each_member(faults, (rank, fault) => {
    invariant total == listed(faults)[..rank].sum(each => @frequency(each))
    invariant 0 <= total <= rank * max_amount

    total += @faults[fault].frequency
  })

  total
}

pub spec fn Catalog.name(self, fault: Int) -> List<u8> { @faults.get(fault)?.name.bytes else [] }

pub spec fn Catalog.names(self, faults: FaultSet) -> List<u8> {
  opaque

  listed(faults).map(fault => @name(fault)).join(", ")
}

pub fn Catalog.names_of(self, faults: FaultSet) -> Text {
  claim result.bytes == @names(faults)

  names = fault_set.members(faults).map(fault => @faults[fault].name)
  prove names.map(name => name.bytes) == listed(faults).map(fault => @name(fault))
  names.join(", ")
}

// What may separate two faults. A fix does if it cures just one of them.
pub type Means = checks_alone | checks_or_fixes

// Nothing separates the two faults.
pub spec fn Catalog.are_alike(self, a: FaultId, b: FaultId, means: Means) -> Bool {
  every action in @actions {
    (action.is_fix and means == :checks_alone) or action.answer_of[a] == action.answer_of[b]
  }
}

// The set has this fault, all those that nothing separates from it, and no others.
pub spec fn Catalog.is_group_of(self, set: FaultSet, fault: FaultId, means: Means) -> Bool {
  fault < @faults.size and every other in 0..max_faults {
    has(set, other) == (other < @faults.size and @are_alike(other, fault, means))
  }
}

pub spec fn Catalog.is_group(self, set: FaultSet, means: Means) -> Bool {
  set != 0 and set & ~@all_faults() == 0 and every fault in 0..max_faults {
    if has(set, fault) { @is_group_of(set, fault, means) }
  }
}

pub fn Catalog.answering_like(self, fault: FaultId, means: Means) -> FaultSet {
  require fault < @faults.size
  claim @is_group_of(result, fault, means) and @is_group(result, means)

  var alike = @all_faults()
  for action in @actions {
    if alike == fault_set.only(fault) { break }
    if action.is_fix and means == :checks_alone { continue }
    alike = action.faults_answering(action.answer_of[fault], alike)
  }

  proof fault_set.same_members(alike & ~@all_faults(), 0)
  alike
}

// Groups the faults that nothing separates.
pub fn Catalog.groups(self, means: Means) -> List<FaultSet> {
  claim result.size <= @faults.size and result.all_distinct(group => group)
  claim every group in result { @is_group(group, means) }
  claim every fault in 0..@faults.size {
    any group in result { has(group, fault) }
  }

  var groups = List<FaultSet>()
  for fault in 0..@faults.size { groups.push_unique(@answering_like(fault, means)) }
  groups
}

pub fn Catalog.inseparable_groups(self) -> List<FaultSet> {
  claim result.all_distinct(group => group)
  claim every group in result { @is_group(group, :checks_alone) and group.count_ones() > 1 }

  // Two faults are named together exactly when no check separates them.
  claim every a in 0..@faults.size {
    every b in 0..a {
      @are_alike(a, b, :checks_alone) == any group in result { has(group, a) and has(group, b) }
    }
  }

  @groups(:checks_alone).filter(group => group.count_ones() > 1)
}
