// Sets of faults, each held in one word. Bit i stands for the fault that's listed at position i.
part proofs/fault_set

pub const max_faults = 20  // This limit comes from the spec.
pub const possible_sets = 1 << max_faults

pub type FaultId = Int where 0 <= it < max_faults
pub type FaultByte = u8 where it < max_faults  // A FaultId, for where space matters.
pub type FaultCount = Int where 0 <= it <= max_faults
pub type FaultSet = u32 where it < possible_sets

pub inline fn has(set: FaultSet, fault: FaultId) -> Bool { (set >> fault) & 1 == 1 }

pub inline fn only(fault: FaultId) -> FaultSet { u32(1) << fault }

pub inline fn common(a: FaultSet, b: FaultSet) -> FaultSet {
  claim every fault in 0..max_faults {
    has(result, fault) == (has(a, fault) and has(b, fault))
  } by bits

  a & b
}

// Returns the set of the first `count` faults.
pub fn first(count: FaultCount) -> FaultSet {
  claim every fault in 0..max_faults { has(result, fault) == (fault < count) } by bits

  (u32(1) << count) - 1
}

// The subtraction wraps for the empty set, which stays empty.
pub inline fn without_first(set: FaultSet) -> FaultSet { set & (set -% 1) }

// The set's members, in rising order.
pub spec fn listed(set: FaultSet) -> List<FaultId> {
  opaque

  decreases set
  claim result.size == set.count_ones()
  claim every fault in result { has(set, fault) }

  if set == 0 { [] } else { [set.trailing_zeros()] + listed(without_first(set)) }
}

// Visits each member with its rank, which is how many members come before it.
pub inline fn each_member(set: FaultSet, visit: fn(Int, FaultId)) {
  var remaining = set, rank = 0
  while remaining != 0 {
    invariant rank >= 0 and rank + remaining.count_ones() == set.count_ones()
    invariant listed(set)[rank..] == listed(remaining)
    decreases remaining

    proof first_member(remaining)
    visit(rank, remaining.trailing_zeros())
    remaining = without_first(remaining)
    rank += 1
  }
}

pub fn members(set: FaultSet) -> List<FaultId> {
  claim result == listed(set)

  var faults = List<FaultId>()
  each_member(set, (rank, fault) => {
    invariant faults == listed(set)[..rank]

    faults.push(fault)
  })

  faults
}

expect first(0) == 0 and first(3) == 0b111 and first(20) == 0xf_ffff
expect members(only(0) | only(19)) == [0, 19]

test "the members are the faults that the set has" (set: FaultSet, fault: FaultId) {
  expect members(set).has(fault) == has(set, fault)
}
