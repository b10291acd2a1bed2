// What a search has learned about each set of suspects, in a flat table.
//
// A search meets only a few of the million sets, and touching a page of memory for each would take
// longer than solving it. So a set's place comes from a hash of its mask, and the table grows.
import ./splits { GroupSet }

pub type Finding = at_least(Int) | solved(total: Int, split: Size)

// The empty set marks a free slot.
type Slot { set: GroupSet = 0, finding: Finding = :at_least(0) }

pub type Memo { slots: List<Slot>, used: Size }

pub fn Memo.new() -> Memo { Memo { slots: List.filled(64, Slot {}), used: 0 } }

// Totals are never negative, so that much is known of a set that hasn't been met.
pub inline fn Memo.get(self, set: GroupSet) -> Finding { @slots[place(@slots, set)].finding }

pub fn Memo.put(edit self, set: GroupSet, finding: Finding) {
  require set != 0

  at = place(@slots, set)
  @used += Int(@slots[at].set == 0)
  @slots[at] = Slot { set, finding }
  if 4 * @used > 3 * @slots.size { @grow() }
}

fn Memo.grow(edit self) {
  var larger = List.filled(2 * @slots.size, Slot {})
  for slot in @slots {
    if slot.set != 0 { larger[place(larger, slot.set)] = slot }
  }

  @slots = larger
}

// Returns the set's slot, or else the free one that it should take. The size is a power of two.
inline fn place(slots: [Slot], set: GroupSet) -> Int {
  last = slots.size - 1
  var at = Int((u64(set) *% 0x9e37_79b9_7f4a_7c15) >> 40) & last
  while slots[at].set != set and slots[at].set != 0 { at = (at + 1) & last }
  at
}

test "it keeps the latest finding for each set as it grows" {
  var memo = Memo()
  for set in 1..=u32(1000) { memo.put(set * 1024, :at_least(1)) }
  for set in 1..=u32(500) { memo.put(set * 1024, :solved(set, 7)) }
  for set in 1..=u32(1000) {
    expect memo.get(set * 1024) == if set <= 500 { :solved(set, 7) } else { :at_least(1) }
    expect memo.get(set * 1024 + 1) == :at_least(0)
  }
}
