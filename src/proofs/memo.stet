// Why a set is always found again. It's in the first slot from its home that was free.
part of memo

spec fn is_table_size(size: Int) -> Bool { size >= 4 and size & (size - 1) == 0 }

spec fn used_in(slots: [Slot]) -> Int { slots.count(slot => slot.set != 0) }

spec fn finding_in(slots: [Slot], set: GroupSet) -> Finding {
  opaque

  slots.first_where(slot => slot.set == set)?.finding else :at_least(0)
}

// How many slots a search for the set passes on its way to this one.
spec fn distance(size: Size, set: GroupSet, at: Int) -> Int {
  start = home(set, size)
  if at >= start { at - start } else { at + size - start }
}

spec fn is_on_the_way(slots: [Slot], set: GroupSet, at: Int) -> Bool {
  slots.size < 1 << 56 and every i in 0..slots.size {
    if distance(slots.size, set, i) < distance(slots.size, set, at) {
      slots[i].set != set and slots[i].set != 0
    }
  }
}

spec fn is_place(slots: [Slot], set: GroupSet, at: Int) -> Bool {
  0 <= at < slots.size
    and (slots[at].set == set or slots[at].set == 0)
    and is_on_the_way(slots, set, at)
}

spec fn is_well_placed(slots: [Slot]) -> Bool {
  is_table_size(slots.size) and every at, slot in slots {
    if slot.set == 0 { slot.finding == :at_least(0) } else { is_on_the_way(slots, slot.set, at) }
  }
}

spec fn free_slot(slots: [Slot]) -> Int {
  opaque

  require used_in(slots) < slots.size
  claim 0 <= result < slots.size and slots[result].set == 0

  slots.find_where(slot => slot.set == 0) else 0
}

proof fn place_has_finding(slots: [Slot], set: GroupSet, at: Int) {
  require is_well_placed(slots), is_place(slots, set, at)
  claim slots[at].finding == finding_in(slots, set)
}

proof fn storing_keeps_places(slots: [Slot], at: Int, slot: Slot) {
  spec after = slots.with_item_at(at, slot)

  require is_well_placed(slots), is_place(slots, slot.set, at), slot.set != 0

  claim is_well_placed(after)
  claim every set: GroupSet {
    finding_in(after, set) == if set == slot.set { slot.finding } else { finding_in(slots, set) }
  }
}

proof fn one_more_slot(slots: [Slot], at: Int) {
  require is_well_placed(slots), 0 <= at < slots.size
  claim slots[at].set == 0 or every i in 0..at { slots[i].set != slots[at].set }
  claim every set: GroupSet {
    finding_in(slots[..at + 1], set)
      == if set == slots[at].set and set != 0 {
        slots[at].finding
      } else {
        finding_in(slots[..at], set)
      }
  }
}
