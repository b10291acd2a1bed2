// How the bits of a set relate to the list of its members, and to sums over that list.
part of fault_set

pub proof fn first_member(set: FaultSet) {
  require set != 0
  claim set.trailing_zeros() < max_faults and has(set, set.trailing_zeros())
  claim without_first(set) < set and without_first(set).count_ones() == set.count_ones() - 1
  claim every fault in 0..max_faults {
    has(without_first(set), fault) == (has(set, fault) and fault > set.trailing_zeros())
  }

  claim every fault in 0..max_faults {
    if has(set, fault) { fault >= set.trailing_zeros() }
  }

  claim listed(set) == [set.trailing_zeros()] + listed(without_first(set))
}

pub proof fn same_members(a: FaultSet, b: FaultSet) {
  require every fault in 0..max_faults { has(a, fault) == has(b, fault) }
  claim a == b by bits
}

pub proof fn lists_all(set: FaultSet) {
  decreases set
  claim every fault in 0..max_faults { listed(set).has(fault) == has(set, fault) }
  claim every j in 0..listed(set).size {
    every i in 0..j { listed(set)[i] < listed(set)[j] }
  }

  if set != 0 {
    first_member(set)
    lists_all(without_first(set))
  }
}

pub proof fn sum_within(a: FaultSet, b: FaultSet, term: fn(FaultId) -> Int) {
  decreases a
  claim listed(a & b).sum(term)
    == listed(a).sum(fault => if has(b, fault) { term(fault) } else { 0 })

  if a != 0 {
    first_member(a)
    sum_within(without_first(a), b, term)
    if has(b, a.trailing_zeros()) {
      prove (a & b) != 0 and (a & b).trailing_zeros() == a.trailing_zeros() by bits
      prove without_first(a & b) == without_first(a) & b by bits
      first_member(a & b)
    } else {
      prove a & b == without_first(a) & b by bits
    }
  }
}
