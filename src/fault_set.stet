// Sets of faults, each held in one word. Bit i stands for the fault that's listed at position i.

pub const max_faults = 20  // This limit comes from the spec.
pub const possible_sets = 1 << max_faults

pub type FaultId = Int where 0 <= it < max_faults
pub type FaultByte = u8 where it < max_faults  // A FaultId, for where space matters.
pub type FaultCount = Int where 0 <= it <= max_faults
pub type FaultSet = u32 where it < possible_sets

pub inline fn has(set: FaultSet, fault: FaultId) -> Bool { (set >> fault) & 1 == 1 }

pub inline fn only(fault: FaultId) -> FaultSet { u32(1) << fault }

pub inline fn common(a: FaultSet, b: FaultSet) -> FaultSet {
  claim every fault in 0..max_faults {
    has(result, fault) == (has(a, fault) and has(b, fault))
  } by bits

  a & b
}

// Returns the set of the first `count` faults.
pub fn first(count: FaultCount) -> FaultSet {
  claim every fault in 0..max_faults { has(result, fault) == (fault < count) } by bits

  (u32(1) << count) - 1
}

pub inline fn each_member(set: FaultSet, visit: fn(FaultId)) {
  var remaining = set
  while remaining != 0 {
    visit(remaining.trailing_zeros())
    remaining &= remaining - 1  // This clears the lowest bit that's set.
  }
}

pub fn members(set: FaultSet) -> List<FaultId> {
  var faults = List<FaultId>()
  each_member(set, fault => faults.push(fault))
  faults
}

expect first(0) == 0 and first(3) == 0b111 and first(20) == 0xf_ffff
expect members(only(0) | only(19)) == [0, 19]

test "the members are the faults that the set has" (set: FaultSet, fault: FaultId) {
  expect members(set).has(fault) == has(set, fault)
}
