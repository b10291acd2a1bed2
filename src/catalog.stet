// What the writers know: the faults, and the checks that tell them apart.
import ./fault_set { FaultId, FaultSet, has, max_faults }

// The most that all the frequencies together, times the largest effort, may come to. A customer is
// asked at most 19 questions, so this keeps every total that the search works out within 64 bits.
pub const max_amount = 100_000_000_000_000_000

pub type Amount = Int where 0 <= it <= max_amount

pub data Fault { name: Text, frequency: Amount }

// Fault f gives the answer answers[answer_of[f]].
pub data Check { question: Text, effort: Amount, answers: List<Text>, answer_of: List<Size> }
  where answer_of.size <= max_faults, every answer in answer_of { answer < answers.size }

pub data Catalog { faults: List<Fault>, checks: List<Check> }
  where 1 <= faults.size <= max_faults,
    every check in checks { check.answer_of.size == faults.size }

pub fn Check.faults_answering(self, answer: Int) -> FaultSet {
  claim every fault in 0..max_faults {
    has(result, fault) == (fault < @answer_of.size and @answer_of[fault] == answer)
  }

  var faults: FaultSet = 0
  for fault, given in @answer_of {
    invariant every other in 0..max_faults {
      has(faults, other) == (other < fault and @answer_of[other] == answer)
    }

    if given == answer { faults = fault_set.adding(faults, fault) }
  }

  faults
}

// No fault gives an answer from this one on.
pub fn Check.answer_count(self) -> Size { (@answer_of.max() else 0) + 1 }

// Two of the suspects give different answers to the check.
pub spec fn tells_apart(check: Check, suspects: FaultSet) -> Bool {
  any a in 0..check.answer_of.size {
    any b in 0..check.answer_of.size {
      has(suspects, a) and has(suspects, b) and check.answer_of[a] != check.answer_of[b]
    }
  }
}

pub fn Check.narrows(self, suspects: FaultSet) -> Bool {
  claim result == tells_apart(self, suspects)

  for a in 0..@answer_of.size {
    if not has(suspects, a) { continue }
    for b in a + 1..@answer_of.size {
      if has(suspects, b) and @answer_of[a] != @answer_of[b] { return true }
    }

    return false
  }

  false
}

pub fn Catalog.all_faults(self) -> FaultSet {
  claim every fault in 0..max_faults { has(result, fault) == (fault < @faults.size) }

  fault_set.first(@faults.size)
}

pub fn Catalog.frequency_of(self, faults: FaultSet) -> Int {
  var total = 0
  fault_set.each_member(faults, fault => { total += @faults[fault].frequency })
  total
}

pub fn Catalog.names_of(self, faults: FaultSet) -> Text {
  fault_set.members(faults).map(fault => @faults[fault].name).join(", ")
}

// Returns the fault and all those that no check separates from it.
pub fn Catalog.answering_like(self, fault: FaultId) -> FaultSet {
  require fault < @faults.size
  tested claim every other in 0..@faults.size {
    has(result, other)
      == every check in @checks { check.answer_of[other] == check.answer_of[fault] }
  }

  var alike = @all_faults()
  for check in @checks {
    if alike == fault_set.only(fault) { break }
    alike = fault_set.common(alike, check.faults_answering(check.answer_of[fault]))
  }

  alike
}

// Groups the faults that give the same answer to every check.
pub fn Catalog.groups(self) -> List<FaultSet> {
  var groups = List<FaultSet>()
  for fault in 0..@faults.size { groups.push_unique(@answering_like(fault)) }
  groups
}

pub fn Catalog.inseparable_groups(self) -> List<FaultSet> {
  @groups().filter(group => group.count_ones() > 1)
}
