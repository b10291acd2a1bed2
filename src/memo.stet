// What a search has learned about each set of suspects, in a flat table.
//
// A search meets only a few of the million sets, and touching a page of memory for each would take
// longer than solving it. So a set's place comes from a hash of its mask, and the table grows.
part proofs/memo

import ./fingerprint
import ./probing
import ./splits { GroupSet }

pub type Finding = at_least(Int) | solved(total: Int, split: Size)

// The empty set marks a free slot.
type Slot { set: GroupSet = 0, finding: Finding = :at_least(0) }

pub type Memo { slots: List<Slot>, used: Size }
  claim is_well_placed(@slots) and @used == used_in(@slots) and 4 * @used <= 3 * @slots.size

// The latest finding that was put in for the set. Totals are never negative, so that much is known
// of a set that hasn't been met.
pub spec fn Memo.finding(self, set: GroupSet) -> Finding { finding_in(@slots, set) }

pub fn Memo.new() -> Memo {
  claim every set: GroupSet { result.finding(set) == :at_least(0) }

  Memo { slots: free_slots(64), used: 0 }
}

pub inline fn Memo.get(self, set: GroupSet) -> Finding {
  claim result == @finding(set)

  @slots[place(@slots, set)].finding
}

pub fn Memo.put(edit self, set: GroupSet, finding: Finding) {
  require set != 0
  claim never panics
  claim every other: GroupSet {
    @finding(other) == if other == set { finding } else { (old self).finding(other) }
  }

  @used += Int(store(edit @slots, Slot { set, finding }))
  if 4 * @used > 3 * @slots.size { @slots = doubled(@slots) }
}

fn free_slots(count: Size) -> List<Slot> {
  proved require is_table_size(count)
  claim result.size == count and is_well_placed(result) and used_in(result) == 0
  claim every set: GroupSet { finding_in(result, set) == :at_least(0) }

  List.filled(count, Slot {})
}

fn doubled(slots: [Slot]) -> List<Slot> {
  proved require is_well_placed(slots)
  claim result.size == 2 * slots.size and is_well_placed(result)
  claim used_in(result) == used_in(slots)
  claim every set: GroupSet { finding_in(result, set) == finding_in(slots, set) }

  var larger = free_slots(2 * slots.size)
  for at, slot in slots {
    // It answers every lookup as the slots that have been moved would.
    invariant every set: GroupSet { finding_in(larger, set) == finding_in(slots[..at], set) }
    invariant used_in(larger) == used_in(slots[..at])
    invariant every moved in larger {
      moved.set == 0 or any i in 0..at { slots[i].set == moved.set }
    }

    proof one_more_slot(slots, at)
    if slot.set != 0 { _ = store(edit larger, slot) }
  }

  larger
}

// Returns true if the set is new.
inline fn store(edit slots: [Slot], slot: Slot) -> Bool {
  proved require slot.set != 0 and is_well_placed(slots) and used_in(slots) < slots.size
  claim is_well_placed(slots) and used_in(slots) == used_in(old slots) + Int(result)
  claim result or any earlier in old slots { earlier.set == slot.set }
  claim every now in slots { now == slot or (old slots).has(now) }
  claim every set: GroupSet {
    finding_in(slots, set)
      == if set == slot.set { slot.finding } else { finding_in(old slots, set) }
  }

  at = place(slots, slot.set)
  is_new = slots[at].set == 0
  proof storing_keeps_places(slots, at, slot)
  slots[at] = slot
  is_new
}

// Returns the set's slot, or else the free one that it should take.
inline fn place(slots: [Slot], set: GroupSet) -> Int {
  proved require is_well_placed(slots) and used_in(slots) < slots.size
  claim is_place(slots, set, result) and slots[result].finding == finding_in(slots, set)

  var at = home(set, slots.size)
  spec free = free_slot(slots)
  while slots[at].set != set and slots[at].set != 0 {
    invariant 0 <= at < slots.size and is_on_the_way(slots, set, at)
    decreases slots.size - distance(slots.size, set, at)

    prove distance(slots.size, set, at) < distance(slots.size, set, free)
    at = probing.next_slot(at, slots.size)
  }

  proof place_has_finding(slots, set, at)
  at
}

inline fn home(set: GroupSet, size: Size) -> Int {
  claim if size > 0 { 0 <= result < size }

  Int((u64(set) *% fingerprint.multiplier) >> 40) & (size - 1)
}

test "it keeps the latest finding for each set as it grows" {
  var memo = Memo()
  for set in 1..=u32(1000) { memo.put(set * 1024, :at_least(1)) }
  for set in 1..=u32(500) { memo.put(set * 1024, :solved(set, 7)) }
  for set in 1..=u32(1000) {
    expect memo.get(set * 1024) == if set <= 500 { :solved(set, 7) } else { :at_least(1) }
    expect memo.get(set * 1024 + 1) == :at_least(0)
  }
}
