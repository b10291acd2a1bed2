// Why no script beats a Huffman code.
//
// The numbers of questions that a script asks its suspects obey Kraft's inequality. Given any
// depths that do, the lightest leaves can trade places with the deepest, and then be merged into
// one that's a level higher. That leaves a smaller problem of the same kind.
part of bounds

// What's left of the total, with `wanted` more items to take from the two queues into `merged`.
spec fn merging(leaves: [Int], nodes: [Int], width: Int, wanted: Int, merged: Int) -> Int {
  opaque

  require width >= 2
  decreases 3 * (leaves.size + nodes.size)
    + if wanted <= 0 { 4 } else if wanted == 1 { 2 } else { 0 }

  if leaves.size + nodes.size == 0 { return merged }
  if wanted <= 0 {
    return merged + merging(leaves, nodes + [merged], width, width, 0)
  }

  if is_leaf_next(leaves, nodes) {
    merging(leaves[1..], nodes, width, wanted - 1, merged + leaves[0])
  } else {
    merging(leaves, nodes[1..], width, wanted - 1, merged + nodes[0])
  }
}

spec fn is_leaf_next(leaves: [Int], nodes: [Int]) -> Bool {
  leaves.size > 0 and (nodes.size == 0 or leaves[0] <= nodes[0])
}

// What each member spends on a question of the least effort, from the rarest up.
spec fn leaves_of(splits: CheckSplits, set: GroupSet) -> List<Int> {
  opaque

  claim result.size == set.count_ones()
  claim every at in 0..result.size {
    result[at] >= 0
      and result[at] == splits.least_effort * splits.weight(listed(set)[result.size - 1 - at])
  }

  listed(set).reversed().map(group => splits.least_effort * splits.weight(group))
}

spec fn huffman(splits: CheckSplits, set: GroupSet) -> Int {
  require set.count_ones() >= 2

  merging(
    leaves_of(splits, set),
    [],
    splits.width,
    (set.count_ones() - 2) % (splits.width - 1) + 2,
    0,
  )
}

// The code marks the end of each queue with `unreachable`, which is above every item.
proof fn lighter_is_next(
  leaves: [Int],
  nodes: [Int],
  leaf: Int,
  size: Int,
  node: Int,
  made: Int,
  width: Int,
  wanted: Int,
  merged: Int,
) {
  require 0 <= leaf <= size < leaves.size, 0 <= node <= made < nodes.size, width >= 2, wanted > 0
  require leaves[size] == unreachable, nodes[made] == unreachable, leaf < size or node < made
  require every at in 0..size { leaves[at] >= 0 }
  require every at in 0..made { nodes[at] >= 0 }
  require leaves[leaf..size].sum() + nodes[node..made].sum() < unreachable
  claim if leaves[leaf] <= nodes[node] {
    leaf < size
      and leaves[leaf..size].sum() == leaves[leaf] + leaves[leaf + 1..size].sum()
      and merging(leaves[leaf..size], nodes[node..made], width, wanted, merged) == merging(
        leaves[leaf + 1..size],
        nodes[node..made],
        width,
        wanted - 1,
        merged + leaves[leaf],
      )
  } else {
    node < made
      and nodes[node..made].sum() == nodes[node] + nodes[node + 1..made].sum()
      and merging(leaves[leaf..size], nodes[node..made], width, wanted, merged) == merging(
        leaves[leaf..size],
        nodes[node + 1..made],
        width,
        wanted - 1,
        merged + nodes[node],
      )
  }
}

// How much of a full tree lies below a node at this depth.
spec fn room(width: Int, depth: Int) -> Int {
  opaque

  decreases max(max_faults - depth, 0)
  claim if width >= 2 { result >= 1 }

  if depth >= max_faults { 1 } else { width * room(width, depth + 1) }
}

// How many times a node has to be split, to bring all that's below it down to the level `last`.
spec fn forks(width: Int, depth: Int, last: Int) -> Int {
  opaque

  decreases max(last - depth, 0)

  if depth >= last { 0 } else { 1 + width * forks(width, depth + 1, last) }
}

proof fn room_by_forks(width: Int, depth: Int, last: Int) {
  require width >= 2, depth <= last <= max_faults
  decreases last - depth
  claim room(width, depth)
    == room(width, last) + room(width, last) * (width - 1) * forks(width, depth, last)

  if depth < last { room_by_forks(width, depth + 1, last) }
}

spec data Item { weight: Int, depth: Int }

spec fn room_for(items: [Item], width: Int) -> Int {
  require width >= 2
  claim result >= 0

  items.sum(item => room(width, item.depth))
}

spec fn cost_of(items: [Item]) -> Int { items.sum(item => item.weight * item.depth) }

proof fn rooms_by_forks(items: [Item], width: Int, last: Int) {
  require width >= 2, last <= max_faults, every item in items { item.depth <= last }
  claim room_for(items, width)
    == room(width, last) * items.size
      + room(width, last) * (width - 1) * items.sum(item => forks(width, item.depth, last))

  if items.size > 0 {
    rooms_by_forks(items[1..], width, last)
    room_by_forks(width, items[0].depth, last)
  }
}

// If more than one node's room is free at the deepest level, then a whole fork's is.
proof fn a_fork_fits(items: [Item], width: Int, last: Int, rounds: Int) {
  require width >= 2, 0 <= last <= max_faults, every item in items { item.depth <= last }
  require items.size == rounds * (width - 1)
  require room_for(items, width) + room(width, last) < room(width, 0)
  claim last > 0 and room_for(items, width) + room(width, last - 1) <= room(width, 0)

  rooms_by_forks(items, width, last)
  room_by_forks(width, 0, last)
  step = room(width, last) * (width - 1)
  made = rounds + items.sum(item => forks(width, item.depth, last))
  prove room_for(items, width) == step * made
}

// Takes out the item at `light`, and moves the deepest item to its depth.
spec fn traded(items: [Item], light: Int, deep: Int) -> List<Item> {
  require 0 <= light < items.size, 0 <= deep < items.size

  items.with_item_at(deep, Item { weight: items[deep].weight, depth: items[light].depth })
    .without(light)
}

proof fn trading_costs_nothing(items: [Item], width: Int, light: Int, deep: Int) {
  require width >= 2, 0 <= light < items.size, 0 <= deep < items.size
  require items[light].weight <= items[deep].weight,
    every item in items { 0 <= item.depth <= items[deep].depth }
  claim room_for(traded(items, light, deep), width) + room(width, items[deep].depth)
    == room_for(items, width)
  claim cost_of(traded(items, light, deep)) + items[light].weight * items[deep].depth
    <= cost_of(items)
  claim every item in traded(items, light, deep) { 0 <= item.depth <= items[deep].depth }

  moved = Item { weight: items[deep].weight, depth: items[light].depth }
  sum_with(items, deep, moved, item => item.weight * item.depth)
}

spec fn deepest(items: [Item]) -> Int {
  opaque

  require items.size > 0
  claim 0 <= result < items.size and every item in items { item.depth <= items[result].depth }

  if items.size == 1 { return 0 }
  earlier = deepest(items[..items.size - 1])
  if items[earlier].depth >= items[items.size - 1].depth { earlier } else { items.size - 1 }
}

spec fn rises_from(floor: Int, queue: [Int]) -> Bool {
  every j in 0..queue.size {
    floor <= queue[j] and every i in 0..j { queue[i] <= queue[j] }
  }
}

spec fn weighs(items: [Item], leaves: [Int], nodes: [Int]) -> Bool {
  items.size == leaves.size + nodes.size and every at in 0..items.size {
    items[at].weight == if at < leaves.size { leaves[at] } else { nodes[at - leaves.size] }
  }
}

// A merge that's under way. The last item that it took weighed `floor` and had the depth `last`,
// and those that it has taken had the room `used`.
spec data Merge { wanted: Int, merged: Int, rounds: Int, floor: Int, last: Int, used: Int }

// Each queue is in order, and the node that's being made will be the heaviest yet.
spec fn is_in_order(leaves: [Int], nodes: [Int], width: Int, merge: Merge) -> Bool {
  merge.floor >= 0
    and 0 <= merge.merged <= (width - merge.wanted) * merge.floor
    and rises_from(merge.floor, leaves)
    and rises_from(merge.floor, nodes)
    and (merge.wanted > 0 or merge.floor <= merge.merged)
    and every node in nodes { node <= merge.merged + merge.wanted * merge.floor }
}

proof fn taking_keeps_order(leaves: [Int], nodes: [Int], width: Int, merge: Merge, next: Merge) {
  require 0 < merge.wanted <= width,
    leaves.size + nodes.size > 0,
    is_in_order(leaves, nodes, width, merge)
  require next.floor == if is_leaf_next(leaves, nodes) { leaves[0] } else { nodes[0] }
  require next.wanted == merge.wanted - 1, next.merged == merge.merged + next.floor
  claim if is_leaf_next(leaves, nodes) {
    is_in_order(leaves[1..], nodes, width, next)
  } else {
    is_in_order(leaves, nodes[1..], width, next)
  }

  claim rises_from(next.floor, leaves) and rises_from(next.floor, nodes)
}

proof fn merging_is_lowest(leaves: [Int], nodes: [Int], items: [Item], width: Int, merge: Merge) {
  require width >= 2, 0 <= merge.wanted <= width, merge.rounds >= 0, 0 <= merge.last <= max_faults
  require weighs(items, leaves, nodes), is_in_order(leaves, nodes, width, merge)
  require items.size == merge.wanted + merge.rounds * (width - 1)
  require every item in items { 0 <= item.depth <= merge.last }
  require room_for(items, width) + merge.used <= room(width, 0)
  require merge.used >= 0,
    merge.wanted != 1 or merge.used > 0,
    merge.wanted > 0 or merge.used > room(width, merge.last)
  decreases (merge.rounds, merge.wanted)
  claim merging(leaves, nodes, width, merge.wanted, merge.merged)
    <= merge.merged * merge.last + cost_of(items)

  if merge.wanted == 0 {
    a_fork_fits(items, width, merge.last, merge.rounds)
    if items.size > 0 {
      parent = Item { weight: merge.merged, depth: merge.last - 1 }
      next = Merge { ..merge, wanted: width, merged: 0, rounds: merge.rounds - 1, used: 0 }
      merging_is_lowest(leaves, nodes + [merge.merged], items + [parent], width, next)
    }
  } else {
    light = if is_leaf_next(leaves, nodes) { 0 } else { leaves.size }
    deep = deepest(items)
    (floor, last) = (items[light].weight, items[deep].depth)
    next = Merge {
      ..merge,
      wanted: merge.wanted - 1,
      merged: merge.merged + floor,
      floor,
      last,
      used: merge.used + room(width, last),
    }

    taking_keeps_order(leaves, nodes, width, merge, next)
    trading_costs_nothing(items, width, light, deep)
    if is_leaf_next(leaves, nodes) {
      merging_is_lowest(leaves[1..], nodes, traded(items, light, deep), width, next)
    } else {
      merging_is_lowest(leaves, nodes[1..], traded(items, light, deep), width, next)
    }
  }
}

// How many questions a member is asked, if this split comes first and the best ones follow.
spec fn questions_for(splits: CheckSplits, split: Int, set: GroupSet, group: Int) -> Int {
  opaque

  decreases set
  claim result >= 1

  part = splits.part(split, splits.answer(split, group), set)
  if part == set or part.count_ones() < 2 { return 1 }
  1 + questions_for(splits, best_split(splits, part), part, group)
}

spec fn room_of_members(
  splits: CheckSplits,
  split: Int,
  set: GroupSet,
  members: GroupSet,
  depth: Int,
) -> Int {
  listed(members).sum(group => room(splits.width, depth + questions_for(splits, split, set, group)))
}

spec fn questions_in_all(splits: CheckSplits, split: Int, set: GroupSet, members: GroupSet) -> Int {
  listed(members).sum(group => splits.weight(group) * questions_for(splits, split, set, group))
}

proof fn questions_in_part(splits: CheckSplits, split: Int, answer: Int, set: GroupSet) {
  spec part = splits.part(split, answer, set)

  require splits.has_all(set), splits.helps(split, set), 0 <= answer < splits.width

  claim every group in listed(part) {
    questions_for(splits, split, set, group)
      == 1
        + if part.count_ones() < 2 {
          0
        } else {
          questions_for(splits, best_split(splits, part), part, group)
        }
  }

  splits.parts_follow_answers(split, answer, set)
}

proof fn questions_are_few(splits: CheckSplits, split: Int, set: GroupSet, group: FaultId) {
  require set.count_ones() >= 2
  decreases set
  claim questions_for(splits, split, set, group) < set.count_ones()

  part = splits.part(split, splits.answer(split, group), set)
  optimum.parts_are_smaller(splits, split, splits.answer(split, group), set)
  if part != set and part.count_ones() >= 2 {
    questions_are_few(splits, best_split(splits, part), part, group)
  }
}

// This is Kraft's inequality.
proof fn script_fits(splits: CheckSplits, split: Int, set: GroupSet, depth: Int) {
  require splits.has_all(set),
    splits.helps(split, set),
    set.count_ones() >= 2,
    depth + set.count_ones() <= max_faults
  decreases set
  claim room_of_members(splits, split, set, set, depth) <= room(splits.width, depth)

  answers = range_list(0, splits.width)
  prove every answer in answers {
    room_of_members(splits, split, set, splits.part(split, answer, set), depth)
      <= room(splits.width, depth + 1)
  } by {
    part = splits.part(split, answer, set)
    questions_in_part(splits, split, answer, set)
    if part.count_ones() >= 2 {
      best = best_split(splits, part)
      optimum.parts_are_smaller(splits, split, answer, set)
      script_fits(splits, best, part, depth + 1)
      sum_same(
        listed(part),
        group => room(splits.width, depth + questions_for(splits, split, set, group)),
        group => room(splits.width, depth + 1 + questions_for(splits, best, part, group)),
      )
    } else {
      sum_bounds(
        listed(part),
        group => room(splits.width, depth + questions_for(splits, split, set, group)),
        0,
        room(splits.width, depth + 1),
      )
    }
  }

  splits.sum_by_parts(
    split,
    set,
    group => room(splits.width, depth + questions_for(splits, split, set, group)),
  )
  sum_bounds(
    answers,
    answer => room_of_members(splits, split, set, splits.part(split, answer, set), depth),
    0,
    room(splits.width, depth + 1),
  )
  unfold room(splits.width, depth)
}

proof fn questions_take_effort(splits: CheckSplits, split: Int, set: GroupSet) {
  spec least = splits.least_effort

  require splits.has_all(set), splits.helps(split, set), is_costly(splits, set)
  decreases set

  claim least * questions_in_all(splits, split, set, set)
    <= least * splits.frequency(set) + afterward(splits, split, set, splits.width)

  answers = range_list(0, splits.width)
  prove every answer in answers {
    part = splits.part(split, answer, set)
    least * questions_in_all(splits, split, set, part)
      <= least * splits.frequency(part) + optimum(splits, part)
  } by {
    part = splits.part(split, answer, set)
    questions_in_part(splits, split, answer, set)
    unfold splits.frequency(part)
    if part.count_ones() >= 2 {
      best = best_split(splits, part)
      optimum.parts_stay_costly(splits, split, answer, set)
      optimum.takes_least_effort(splits, best, part)
      questions_take_effort(splits, best, part)
      sum_same(
        listed(part),
        group => splits.weight(group) * questions_for(splits, split, set, group),
        group => splits.weight(group)
          + splits.weight(group) * questions_for(splits, best, part, group),
      )
      prove questions_in_all(splits, split, set, part)
        == splits.frequency(part) + questions_in_all(splits, best, part, part)
    }
  }

  splits.sum_by_parts(
    split,
    set,
    group => splits.weight(group) * questions_for(splits, split, set, group),
  )
  splits.parts_add_up(split, set)
  prove questions_in_all(splits, split, set, set)
    == answers.sum(answer => questions_in_all(splits, split, set, splits.part(split, answer, set)))
  sum_scaled(
    answers,
    least,
    answer => questions_in_all(splits, split, set, splits.part(split, answer, set)),
    answer => least * questions_in_all(splits, split, set, splits.part(split, answer, set)),
  )
  sum_le(
    answers,
    answer => least * questions_in_all(splits, split, set, splits.part(split, answer, set)),
    answer => least * splits.frequency(splits.part(split, answer, set))
      + optimum(splits, splits.part(split, answer, set)),
  )
}

proof fn leaves_are_in_order(splits: CheckSplits, set: GroupSet) {
  spec leaves = leaves_of(splits, set)
  claim rises_from(0, leaves) and leaves.sum() == splits.least_effort * splits.frequency(set)

  fault_set.lists_all(set)
  prove every j in 0..leaves.size {
    every i in 0..j { leaves[i] <= leaves[j] }
  } by {
    splits.weights_fall(listed(set)[leaves.size - 1 - j], listed(set)[leaves.size - 1 - i])
  }

  unfold leaves_of(splits, set)
  sum_scaled(
    listed(set),
    splits.least_effort,
    group => splits.weight(group),
    group => splits.least_effort * splits.weight(group),
  )
}

proof fn no_split_beats_huffman(splits: CheckSplits, split: Int, set: GroupSet) {
  spec least = splits.least_effort

  require splits.has_all(set),
    splits.helps(split, set),
    is_costly(splits, set),
    set.count_ones() >= 2

  claim huffman(splits, set)
    <= least * splits.frequency(set) + afterward(splits, split, set, splits.width)

  (size, width) = (set.count_ones(), splits.width)
  items = listed(set).reversed().map(group => Item {
    weight: least * splits.weight(group),
    depth: questions_for(splits, split, set, group),
  })

  prove every group in listed(set) { questions_for(splits, split, set, group) < size } by {
    questions_are_few(splits, split, set, group)
  }

  script_fits(splits, split, set, 0)
  sum_scaled(
    listed(set),
    least,
    group => splits.weight(group) * questions_for(splits, split, set, group),
    group => least * splits.weight(group) * questions_for(splits, split, set, group),
  )
  prove cost_of(items) == least * questions_in_all(splits, split, set, set)
  questions_take_effort(splits, split, set)
  leaves_are_in_order(splits, set)
  merge = Merge {
    wanted: (size - 2) % (width - 1) + 2,
    merged: 0,
    rounds: (size - 2) / (width - 1),
    floor: 0,
    last: max_faults,
    used: 0,
  }

  merging_is_lowest(leaves_of(splits, set), [], items, width, merge)
}

proof fn huffman_is_a_bound(splits: CheckSplits, set: GroupSet) {
  spec whole = splits.least_effort * splits.frequency(set)

  require splits.has_all(set), is_costly(splits, set)

  claim leaves_of(splits, set).sum() == whole and 0 <= whole <= max_amount
  claim if set.count_ones() >= 2 {
    whole <= optimum(splits, set)
      and huffman(splits, set) <= optimum(splits, set)
      and every split in 0..splits.actions.size {
        if splits.helps(split, set) {
          huffman(splits, set) <= whole + afterward(splits, split, set, splits.width)
        }
      }
  }

  leaves_are_in_order(splits, set)
  optimum.least_effort_is_limited(splits, set)
  if set.count_ones() >= 2 {
    optimum.takes_least_effort(splits, best_split(splits, set), set)
    no_split_beats_huffman(splits, best_split(splits, set), set)
    prove every split in 0..splits.actions.size {
      if splits.helps(split, set) {
        huffman(splits, set) <= whole + afterward(splits, split, set, splits.width)
      }
    }
  }
}
