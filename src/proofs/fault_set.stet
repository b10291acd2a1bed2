// How the bits of a set relate to the list of its members, and to sums over that list.
part of fault_set

pub proof fn first_member(set: FaultSet) {
  require set != 0
  claim set.trailing_zeros() < max_faults and has(set, set.trailing_zeros())
  claim without_first(set) < set and without_first(set).count_ones() == set.count_ones() - 1
  claim every fault in 0..max_faults {
    has(without_first(set), fault) == (has(set, fault) and fault > set.trailing_zeros())
  }

  claim every fault in 0..max_faults {
    if has(set, fault) { fault >= set.trailing_zeros() }
  }

  claim listed(set) == [set.trailing_zeros()] + listed(without_first(set))
}

pub proof fn same_members(a: FaultSet, b: FaultSet) {
  require every fault in 0..max_faults { has(a, fault) == has(b, fault) }
  claim a == b by bits
}

pub proof fn lists_all(set: FaultSet) {
  decreases set
  claim every fault in 0..max_faults { listed(set).has(fault) == has(set, fault) }
  claim every j in 0..listed(set).size {
    every i in 0..j { listed(set)[i] < listed(set)[j] }
  }

  if set != 0 {
    first_member(set)
    lists_all(without_first(set))
  }
}

// The lowest member of two sets that have none in common is the lowest of one of them.
proof fn first_of_union(a: FaultSet, b: FaultSet) {
  require a & b == 0 and has(a, (a | b).trailing_zeros() % max_faults) and a != 0
  claim without_first(a) < a and without_first(a) & b == 0
  claim listed(a) == [listed(a)[0]] + listed(without_first(a))
  claim listed(a | b) == [listed(a)[0]] + listed(without_first(a) | b)

  first_member(a)
  first_member(a | b)
  prove without_first(a | b) == without_first(a) | b by bits
}

pub proof fn lists_union(a: FaultSet, b: FaultSet) {
  require a & b == 0
  decreases Int(a) + b
  claim is_permutation(listed(a | b), listed(a) + listed(b))

  if a != 0 and b != 0 {
    if has(a, (a | b).trailing_zeros()) {
      first_of_union(a, b)
      lists_union(without_first(a), b)
    } else {
      first_of_union(b, a)
      lists_union(a, without_first(b))
      prove b | a == a | b and without_first(b) | a == a | without_first(b)
    }
  }
}

pub proof fn sum_of_union(a: FaultSet, b: FaultSet, term: fn(FaultId) -> Int) {
  require a & b == 0
  claim listed(a | b).sum(term) == listed(a).sum(term) + listed(b).sum(term)

  lists_union(a, b)
  permutation_sum(listed(a | b), listed(a) + listed(b), term)
  sum_join(listed(a), listed(b), term)
}

pub proof fn lists_one(fault: FaultId) { claim listed(only(fault)) == [fault] }

pub proof fn union_is_within(a: FaultSet, b: FaultSet, part: FaultSet, whole: FaultSet) {
  require a & whole == a, b & part == b, part & whole == part
  claim (a | b) & whole == a | b and a | b <= whole by bits
  claim every fault in 0..max_faults {
    not has(a | b, fault) or has(a, fault) or has(part, fault)
  } by bits
}

pub proof fn adds_one(set: FaultSet, fault: FaultId) {
  require not has(set, fault)
  claim (set | only(fault)).count_ones() == set.count_ones() + 1
}

pub proof fn subset_has_fewer(part: FaultSet, whole: FaultSet) {
  require part & whole == part
  claim part.count_ones() + (whole & ~part).count_ones() == whole.count_ones()
}

pub proof fn lists_first(count: FaultCount) {
  claim listed(first(count)) == range_list(0, count)

  lists_all(first(count))
  prove first(count).count_ones() == count
  prove every at in 0..count { listed(first(count))[at] >= at }
  prove every back in 0..count { listed(first(count))[count - 1 - back] <= count - 1 - back }
}
