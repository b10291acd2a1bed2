// How each field of Splits stands for the catalog.
part of splits

spec fn are_the_groups(catalog: Catalog, groups: [FaultSet]) -> Bool {
  opaque

  groups.all_distinct(group => group)
    and (every group in groups { catalog.is_group(group, :checks_or_fixes) })
    and every fault in 0..catalog.faults.size {
      any group in groups { has(group, fault) }
    }
}

spec fn are_the_curable(catalog: Catalog, groups: [FaultSet], curable: GroupSet) -> Bool {
  opaque

  every group in 0..max_faults {
    has(curable, group) == (group < groups.size and groups[group] & catalog.curable_faults() != 0)
  }
}

spec fn weight_in(catalog: Catalog, groups: [FaultSet], group: Int) -> Int {
  opaque

  claim result >= 0

  catalog.cases(groups.get(group) else 0)
}

spec fn is_by_frequency(catalog: Catalog, groups: [FaultSet]) -> Bool {
  opaque

  every j in 0..groups.size {
    every i in 0..j { catalog.cases(groups[i]) >= catalog.cases(groups[j]) }
  }
}

spec fn are_the_actions(catalog: Catalog, order: [Size], efforts: [Amount], width: Int) -> Bool {
  opaque

  (every index in 0..catalog.actions.size { order.has(index) })
    and (every action in catalog.actions { action.answer_count() <= width })
    and every split, index in order {
      index < catalog.actions.size and efforts.get(split) == catalog.actions[index].effort
    }
}

spec fn is_in_tie_order(catalog: Catalog, order: [Size]) -> Bool {
  opaque

  every j in 0..order.size {
    every i in 0..j { catalog.wins_a_tie(order[i], order[j]) }
  }
}

spec fn are_the_efforts(catalog: Catalog, efforts: [Amount], least_effort: Int) -> Bool {
  opaque

  (every j in 0..efforts.size {
    every i in 0..j { efforts[i] <= efforts[j] }
  })
    and (every effort in efforts { effort == 0 or effort >= least_effort })
    and (least_effort == 0 or any effort in efforts { effort == least_effort })
    and (efforts.last() else 0) * catalog.cases(catalog.all_faults()) <= max_amount
}

// A spare lane's answer is 0.
spec fn answer_in(
  actions: [Action],
  order: [Size],
  groups: [FaultSet],
  split: Int,
  group: Int,
) -> Int {
  opaque

  claim result >= 0

  index = order.get(split) else return 0
  action = actions.get(index) else return 0
  faults = groups.get(group) else return 0
  action.answer_of.get(faults.trailing_zeros()) else 0
}

spec fn cures_in(
  actions: [Action],
  order: [Size],
  groups: [FaultSet],
  split: Int,
  group: Int,
) -> Bool {
  index = order.get(split) else return false
  action = actions.get(index) else return false
  action.is_fix and answer_in(actions, order, groups, split, group) == solved
}

spec fn row_in(rows: [[GroupSet; lanes]], width: Int, split: Int, answer: Int) -> GroupSet {
  opaque

  if split < 0 { return 0 }
  row = rows.get(split / lanes * width + answer) else return 0
  row[split % lanes]
}

spec fn is_row(
  actions: [Action],
  order: [Size],
  groups: [FaultSet],
  split: Int,
  answer: Int,
  row: GroupSet,
) -> Bool {
  every group in 0..max_faults {
    has(row, group)
      == (group < groups.size
        and answer_in(actions, order, groups, split, group) == answer
        and not cures_in(actions, order, groups, split, group))
  }
}

// The rows are right before this split's answer, and empty from there on.
spec fn is_filled_to(
  actions: [Action],
  order: [Size],
  groups: [FaultSet],
  width: Int,
  rows: [[GroupSet; lanes]],
  next_split: Int,
  next_answer: Int,
) -> Bool {
  every split in 0..order.size.round_up(lanes) {
    every answer in 0..width {
      if split < next_split or (split == next_split and answer < next_answer) {
        is_row(actions, order, groups, split, answer, row_in(rows, width, split, answer))
      } else {
        row_in(rows, width, split, answer) == 0
      }
    }
  }
}

spec fn are_the_rows(
  actions: [Action],
  order: [Size],
  groups: [FaultSet],
  width: Int,
  rows: [[GroupSet; lanes]],
) -> Bool {
  opaque

  is_filled_to(actions, order, groups, width, rows, order.size.round_up(lanes), 0)
}

proof fn row_is_filled(
  actions: [Action],
  order: [Size],
  groups: [FaultSet],
  width: Int,
  before: [[GroupSet; lanes]],
  after: [[GroupSet; lanes]],
  split: Int,
  answer: Int,
  row: GroupSet,
) {
  spec at = split / lanes * width + answer

  require 0 <= split, 0 <= answer < width, at < before.size, after.size == before.size
  require every i in 0..before.size {
    every lane in 0..lanes {
      after[i][lane] == if i == at and lane == split % lanes { row } else { before[i][lane] }
    }
  }

  require is_row(actions, order, groups, split, answer, row)
  require is_filled_to(actions, order, groups, width, before, split, answer)

  claim is_filled_to(actions, order, groups, width, after, split, answer + 1)
}

spec fn frequency_in(catalog: Catalog, groups: [FaultSet], set: GroupSet) -> Int {
  listed(set).sum(group => weight_in(catalog, groups, group))
}

proof fn frequencies_add(catalog: Catalog, groups: [FaultSet], a: GroupSet, b: GroupSet) {
  require a & b == 0
  claim frequency_in(catalog, groups, a | b)
    == frequency_in(catalog, groups, a) + frequency_in(catalog, groups, b)

  fault_set.sum_of_union(a, b, group => weight_in(catalog, groups, group))
}

spec fn piece_of(set: GroupSet, piece: Int) -> GroupSet {
  if piece == 0 { set & 0x7f } else if piece == 1 { set & 0x3f80 } else { set & 0xf_c000 }
}

spec fn entry_for(table: FrequencyTable, set: GroupSet, piece: Int) -> Int {
  if piece == 0 {
    table[0][set % 128]
  } else if piece == 1 {
    table[1][(set >> 7) % 128]
  } else {
    table[2][set >> 14]
  }
}

// The table is right for every set of the first `count` groups.
spec fn are_the_frequencies(
  catalog: Catalog,
  groups: [FaultSet],
  count: Int,
  table: FrequencyTable,
) -> Bool {
  opaque

  0 <= count <= max_faults and every set: GroupSet {
    every piece in 0..3 {
      if set < 1 << count {
        entry_for(table, set, piece) == frequency_in(catalog, groups, piece_of(set, piece))
      }
    }
  }
}

proof fn table_grows(
  catalog: Catalog,
  groups: [FaultSet],
  group: FaultId,
  before: FrequencyTable,
  after: FrequencyTable,
) {
  spec bit = 1 << (group % piece_bits)

  require are_the_frequencies(catalog, groups, group, before)
  require every piece in 0..3 {
    if piece != group / piece_bits { after[piece] == before[piece] }
  }

  require every lower in 0..bit {
    after[group / piece_bits][lower] == before[group / piece_bits][lower]
  }

  require every lower in 0..bit {
    after[group / piece_bits][bit + lower]
      == before[group / piece_bits][lower] + weight_in(catalog, groups, group)
  }

  claim are_the_frequencies(catalog, groups, group + 1, after)

  prove every set: GroupSet {
    every piece in 0..3 {
      if set < 1 << (group + 1) {
        entry_for(after, set, piece) == frequency_in(catalog, groups, piece_of(set, piece))
      }
    }
  } by {
    rest = set & ~fault_set.only(group)
    prove rest < 1 << group by bits
    prove entry_for(before, rest, piece) == frequency_in(catalog, groups, piece_of(rest, piece))
    if piece == group / piece_bits and has(set, group) {
      prove piece_of(set, piece) == piece_of(rest, piece) | fault_set.only(group) by bits
      prove piece_of(rest, piece) & fault_set.only(group) == 0 by bits
      prove frequency_in(catalog, groups, piece_of(set, piece))
          == frequency_in(catalog, groups, piece_of(rest, piece))
            + weight_in(catalog, groups, group) by {
        frequencies_add(catalog, groups, piece_of(rest, piece), fault_set.only(group))
      }

      prove entry_for(after, set, piece)
        == entry_for(before, rest, piece) + weight_in(catalog, groups, group)
    } else {
      prove piece_of(set, piece) == piece_of(rest, piece) by bits
      prove frequency_in(catalog, groups, piece_of(set, piece))
        == frequency_in(catalog, groups, piece_of(rest, piece))
      prove entry_for(after, set, piece) == entry_for(before, rest, piece)
    }
  }
}

proof fn pieces_add_up(splits: Splits, set: GroupSet) {
  claim if splits.has_all(set) {
    splits.frequency(set)
      == entry_for(splits.frequencies, set, 0)
        + entry_for(splits.frequencies, set, 1)
        + entry_for(splits.frequencies, set, 2)
  }

  (low, middle, high) = (piece_of(set, 0), piece_of(set, 1), piece_of(set, 2))
  prove low & middle == 0 and (low | middle) & high == 0 and low | middle | high == set by bits
  frequencies_add(splits.catalog, splits.groups, low, middle)
  frequencies_add(splits.catalog, splits.groups, low | middle, high)
  prove splits.frequency(set) == frequency_in(splits.catalog, splits.groups, set)
}

proof fn cured_is_curable(splits: Splits, split: Int, group: FaultId) {
  require group < splits.groups.size
  claim not cures_in(splits.catalog.actions, splits.actions, splits.groups, split, group)
    or has(splits.curable, group)
}

// Under a fix, each group is either cured or in the row for `not solved`.
proof fn fix_has_two_answers(splits: Splits, split: Int) {
  claim if splits.is_fix(split) {
    every group in 0..splits.groups.size {
      splits.answer(split, group) == if splits.cures(split, group) { solved } else { not_solved }
        and has(splits.giving(split, not_solved), group) == not splits.cures(split, group)
    }
  }

  claim every group in splits.groups.size..max_faults { not has(splits.curable, group) }
}

// Both groups go on after the split, in the same part.
pub spec fn Splits.keeps_together(self, split: Int, a: FaultId, b: FaultId) -> Bool {
  not @cures(split, a) and not @cures(split, b) and @answer(split, a) == @answer(split, b)
}

// A fix leaves at most one part.
pub proof fn Splits.fix_has_one_part(self, split: Int, answer: Int, set: GroupSet) {
  require @is_fix(split), 0 <= answer < @width, answer != not_solved, @has_all(set)
  claim @part(split, answer, set) == 0

  @members_are_groups(set)
  @parts_follow_answers(split, answer, set)
}

// A spare lane counts as a split here.
pub proof fn Splits.parts_follow_answers(self, split: Int, answer: Int, set: GroupSet) {
  require 0 <= split < @actions.size.round_up(lanes), 0 <= answer < @width, @has_all(set)
  claim every group in 0..max_faults {
    has(@part(split, answer, set), group)
      == (has(set, group) and @answer(split, group) == answer and not @cures(split, group))
  }
}

pub proof fn Splits.members_are_groups(self, set: GroupSet) {
  claim @has_all(set)
    == every group in 0..max_faults { not has(set, group) or group < @groups.size }
}

pub proof fn Splits.spare_keeps_whole(self, split: Int, set: GroupSet) {
  require @actions.size <= split < @actions.size.round_up(lanes), @has_all(set)
  claim @part(split, 0, set) == set

  @parts_follow_answers(split, 0, set)
}

pub proof fn Splits.helps_if_answers_differ(
  self,
  split: Int,
  set: GroupSet,
  a: FaultId,
  b: FaultId,
) {
  require 0 <= split < @actions.size, @has_all(set), has(set, a), has(set, b)
  require not @keeps_together(split, a, b)
  claim @helps(split, set)
}

pub proof fn Splits.some_split_helps(self, set: GroupSet) {
  require @has_all(set), not @is_finished(set)
  claim any split in 0..@actions.size { @helps(split, set) }

  if set & @curable != 0 { some_fix_helps(self, set) } else { @some_pair_is_parted(set) }
}

proof fn some_fix_helps(splits: Splits, set: GroupSet) {
  require splits.has_all(set), set & splits.curable != 0
  claim any split in 0..splits.actions.size { splits.helps(split, set) }

  group = (set & splits.curable).trailing_zeros()
  splits.curable_is_by_member(group)
  member = splits.member_of(group)
  if splits.catalog.actions.find_where(action => action.cures(member)) is some(index) {
    splits.helps_if_answers_differ(splits.split_for(index), set, group, group)
  }
}

pub proof fn Splits.curable_is_by_member(self, group: FaultId) {
  require group < @groups.size
  claim has(@curable, group) == @catalog.is_curable(@member_of(group))

  both = @groups[group] & @catalog.curable_faults()
  if both != 0 {
    @is_in_one_group(group, both.trailing_zeros())
    @is_like_its_group(both.trailing_zeros())
  }
}

proof fn Splits.some_pair_is_parted(self, set: GroupSet) {
  require @has_all(set), set.count_ones() >= 2
  claim any split in 0..@actions.size { @helps(split, set) }

  fault_set.lists_all(set)
  (a, b) = (listed(set)[0], listed(set)[1])
  (of_a, of_b) = (@groups[a], @groups[b])
  prove of_a != of_b
    and @catalog.is_group(of_a, :checks_or_fixes)
    and @catalog.is_group(of_b, :checks_or_fixes)
  fault_set.first_member(of_a)
  fault_set.first_member(of_b)
  (first_a, first_b) = (of_a.trailing_zeros(), of_b.trailing_zeros())
  if @catalog.are_alike(first_a, first_b, :checks_or_fixes) { fault_set.same_members(of_a, of_b) }
  if @catalog.actions.find_where(action => action.answer_of[first_a] != action.answer_of[first_b])
      is some(index) {
    prove @actions.has(index)
    if @actions.find_where(each => each == index) is some(split) {
      @helps_if_answers_differ(split, set, a, b)
    }
  }
}

pub proof fn Splits.weights_fall(self, a: Int, b: Int) {
  require 0 <= a <= b
  claim @weight(a) >= @weight(b)
}

pub proof fn Splits.efforts_rise(self) {
  claim every j in 0..@efforts.size {
    every i in 0..j { @efforts[i] <= @efforts[j] }
  }

  claim every effort in @efforts { effort == 0 or effort >= @least_effort }
  claim @least_effort == 0 or any effort in @efforts { effort == @least_effort }
}

// The members of the set that are cured, or whose answers come before this one.
spec fn members_before(splits: Splits, split: Int, end: Int, set: GroupSet) -> GroupSet {
  if end <= 0 {
    splits.cured(split, set)
  } else {
    members_before(splits, split, end - 1, set) | splits.part(split, end - 1, set)
  }
}

proof fn parts_join(splits: Splits, split: Int, end: Int, set: GroupSet) {
  require 0 <= split < splits.actions.size, 0 <= end <= splits.width, splits.has_all(set)
  claim every group in 0..max_faults {
    has(members_before(splits, split, end, set), group)
      == (has(set, group) and (splits.cures(split, group) or splits.answer(split, group) < end))
  }

  claim is_permutation(
    listed(members_before(splits, split, end, set)),
    by_answer(splits, split, end, set),
  )

  if end > 0 {
    parts_join(splits, split, end - 1, set)
    splits.parts_follow_answers(split, end - 1, set)
    fault_set.same_members(
      members_before(splits, split, end - 1, set) & splits.part(split, end - 1, set),
      0,
    )
    fault_set.lists_union(
      members_before(splits, split, end - 1, set),
      splits.part(split, end - 1, set),
    )
  }
}

// The members that are cured, and then those of each part, one part after another.
spec fn by_answer(splits: Splits, split: Int, end: Int, set: GroupSet) -> List<FaultId> {
  if end <= 0 {
    listed(splits.cured(split, set))
  } else {
    by_answer(splits, split, end - 1, set) + listed(splits.part(split, end - 1, set))
  }
}

proof fn sum_by_answer(
  splits: Splits,
  split: Int,
  end: Int,
  set: GroupSet,
  term: fn(FaultId) -> Int,
) {
  claim by_answer(splits, split, end, set).sum(term)
    == listed(splits.cured(split, set)).sum(term)
      + range_list(0, end).sum(answer => listed(splits.part(split, answer, set)).sum(term))

  if end > 0 {
    sum_by_answer(splits, split, end - 1, set, term)
    sum_join(by_answer(splits, split, end - 1, set), listed(splits.part(split, end - 1, set)), term)
  }
}

proof fn parts_cover(splits: Splits, split: Int, set: GroupSet) {
  require 0 <= split < splits.actions.size, splits.has_all(set)
  claim is_permutation(listed(set), by_answer(splits, split, splits.width, set))

  parts_join(splits, split, splits.width, set)
  fault_set.same_members(members_before(splits, split, splits.width, set), set)
}

// A sum over a set can be taken one part at a time.
pub proof fn Splits.sum_by_parts(self, split: Int, set: GroupSet, term: fn(FaultId) -> Int) {
  require 0 <= split < @actions.size, @has_all(set)
  claim listed(set).sum(term)
    == listed(@cured(split, set)).sum(term)
      + range_list(0, @width).sum(answer => listed(@part(split, answer, set)).sum(term))
  claim @curable != 0 or listed(@cured(split, set)).sum(term) == 0

  parts_cover(self, split, set)
  permutation_sum(listed(set), by_answer(self, split, @width, set), term)
  sum_by_answer(self, split, @width, set, term)
}

pub proof fn Splits.parts_add_up(self, split: Int, set: GroupSet) {
  require 0 <= split < @actions.size, @has_all(set)
  claim @frequency(set)
    == @frequency(@cured(split, set))
      + range_list(0, @width).sum(answer => @frequency(@part(split, answer, set)))
  claim set.count_ones()
    == @cured(split, set).count_ones()
      + range_list(0, @width).sum(answer => @part(split, answer, set).count_ones())

  @sum_by_parts(split, set, group => @weight(group))
  @sum_by_parts(split, set, _ => 1)
}

pub proof fn Splits.spending_is_limited(self, split: Int, set: GroupSet) {
  require @has_all(set)
  claim @effort(split) * @frequency(set) <= max_amount

  @frequency_is_limited(set)
}

// The faults in these groups.
pub spec fn Splits.faults_in(self, set: GroupSet) -> FaultSet {
  opaque

  decreases set

  if set == 0 {
    0
  } else {
    (@groups.get(set.trailing_zeros()) else 0) | @faults_in(fault_set.without_first(set))
  }
}

// The group that a fault is in.
pub spec fn Splits.group_of(self, fault: FaultId) -> FaultId {
  opaque

  claim if fault < @catalog.faults.size { result < @groups.size and has(@groups[result], fault) }

  @groups.find_where(faults => has(faults, fault)) else 0
}

pub proof fn Splits.is_in_one_group(self, group: Int, fault: FaultId) {
  require 0 <= group < @groups.size
  claim has(@groups[group], fault) == (fault < @catalog.faults.size and @group_of(fault) == group)

  prove @catalog.is_group(@groups[group], :checks_or_fixes)

  if has(@groups[group], fault) {
    prove @catalog.is_group(@groups[@group_of(fault)], :checks_or_fixes)
    fault_set.same_members(@groups[group], @groups[@group_of(fault)])
  }
}

pub proof fn Splits.has_whole_groups(self, set: GroupSet) {
  require @has_all(set)
  decreases set
  claim every fault in 0..max_faults {
    has(@faults_in(set), fault) == (fault < @catalog.faults.size and has(set, @group_of(fault)))
  }

  claim @frequency(set) == @catalog.cases(@faults_in(set))

  if set != 0 {
    fault_set.first_member(set)
    (first, rest) = (set.trailing_zeros(), fault_set.without_first(set))
    @has_whole_groups(rest)
    prove every fault in 0..max_faults {
      has(@groups[first], fault) == (fault < @catalog.faults.size and @group_of(fault) == first)
    } by {
      @is_in_one_group(first, fault)
    }

    fault_set.same_members(@groups[first] & @faults_in(rest), 0)
    fault_set.sum_of_union(@groups[first], @faults_in(rest), fault => @catalog.frequency(fault))
    prove @frequency(set) == @weight(first) + @frequency(rest)
  }
}

pub proof fn Splits.frequency_is_limited(self, set: GroupSet) {
  require @has_all(set)
  claim @frequency(set) <= @catalog.cases(@catalog.all_faults()) <= max_faults * max_amount

  @has_whole_groups(set)
  sum_is_limited(@catalog, @catalog.all_faults())
  (faults, all) = (@faults_in(set), @catalog.all_faults())
  fault_set.same_members(faults | (all & ~faults), all)
  fault_set.sum_of_union(faults, all & ~faults, fault => @catalog.frequency(fault))
}

pub proof fn Splits.frequencies_add(self, a: GroupSet, b: GroupSet) {
  require a & b == 0
  claim @frequency(a | b) == @frequency(a) + @frequency(b)
  claim (a | b).count_ones() == a.count_ones() + b.count_ones()

  fault_set.sum_of_union(a, b, group => @weight(group))
}

pub proof fn Splits.frequency_from_first(self, set: GroupSet) {
  require set != 0
  claim @frequency(set) == @weight(set.trailing_zeros()) + @frequency(fault_set.without_first(set))
}

pub proof fn Splits.frequency_of_one(self, group: FaultId) {
  claim @frequency(fault_set.only(group)) == @weight(group)

  fault_set.lists_one(group)
}

pub proof fn Splits.has_few_members(self, set: GroupSet) {
  require @has_all(set)
  claim set & @everyone() == set
  claim set.count_ones() <= @groups.size and @everyone().count_ones() == @groups.size
}

pub proof fn Splits.everyone_has_part(self, split: Int, answer: Int, set: GroupSet) {
  require @has_all(set)
  claim @part(split, answer, set) == 0 or @part(split, answer, @everyone()) != 0
}

// An answer leaves out no more of a set than it does of everyone.
pub proof fn Splits.leaves_out_fewer(self, split: Int, answer: Int, set: GroupSet) {
  require @has_all(set)
  claim set.count_ones() - @part(split, answer, set).count_ones()
    <= @groups.size - @part(split, answer, @everyone()).count_ones()

  @has_few_members(set)
  (part, whole_part) = (@part(split, answer, set), @part(split, answer, @everyone()))
  fault_set.subset_has_fewer(part, set)
  fault_set.subset_has_fewer(whole_part, @everyone())
  fault_set.subset_has_fewer(set & ~part, @everyone() & ~whole_part)
}

pub proof fn Splits.has_own_answer(self, split: Int, set: GroupSet, group: FaultId) {
  require 0 <= split < @actions.size, @has_all(set), has(set, group), not @cures(split, group)
  claim has(@part(split, @answer(split, group), set), group)

  @parts_follow_answers(split, @answer(split, group), set)
}

// Another answer that some of the set give, unless they all give this one.
pub spec fn Splits.other_answer(self, split: Int, answer: Int, set: GroupSet) -> Int {
  opaque

  require 0 <= split < @actions.size, 0 <= answer < @width, @has_all(set)
  require @part(split, answer, set) != set, @curable == 0
  claim 0 <= result < @width and result != answer and @part(split, result, set) != 0 by {
    rest = set & ~@part(split, answer, set)
    fault_set.first_member(rest)
    @parts_follow_answers(split, answer, set)
    @has_own_answer(split, set, rest.trailing_zeros())
  }

  @answer(split, (set & ~@part(split, answer, set)).trailing_zeros())
}

// The fault that stands for a group.
pub spec fn Splits.member_of(self, group: Int) -> FaultId {
  opaque

  claim if 0 <= group < @groups.size {
    has(@groups[group], result) and result < @catalog.faults.size
  } by {
    prove @catalog.is_group(@groups[group], :checks_or_fixes)
    fault_set.first_member(@groups[group])
  }

  min((@groups.get(group) else 0).trailing_zeros(), max_faults - 1)
}

pub proof fn Splits.stands_for_action(self, split: Int) {
  require 0 <= split < @actions.size
  claim @actions[split] < @catalog.actions.size
    and @effort(split) == @catalog.actions[@actions[split]].effort
  claim @catalog.actions[@actions[split]].answer_count() <= @width
  claim every group in 0..@groups.size {
    @answer(split, group) == @catalog.actions[@actions[split]].answer_of[@member_of(group)]
      and @cures(split, group) == @catalog.actions[@actions[split]].cures(@member_of(group))
  }
}

// The split that stands for an action.
pub spec fn Splits.split_for(self, action: Int) -> Int {
  opaque

  claim if 0 <= action < @catalog.actions.size {
    0 <= result < @actions.size and @actions[result] == action
  }

  @actions.find_where(index => index == action) else 0
}

pub proof fn Splits.is_like_its_group(self, fault: FaultId) {
  require fault < @catalog.faults.size
  claim @catalog.are_alike(fault, @member_of(@group_of(fault)), :checks_or_fixes)
}

pub proof fn Splits.groups_come_back(self, set: GroupSet) {
  require @has_all(set)
  claim @groups_with(@faults_in(set)) == set
  claim every group in 0..max_faults {
    not has(set, group) or has(@faults_in(set), @member_of(group))
  }

  @has_whole_groups(set)
  @members_are_groups(set)
  prove every group in 0..@groups.size { @group_of(@member_of(group)) == group } by {
    @is_in_one_group(group, @member_of(group))
  }

  prove every group in 0..@groups.size {
    (@groups[group] & @faults_in(set) != 0) == has(set, group)
  } by {
    both = @groups[group] & @faults_in(set)
    if both != 0 {
      @is_in_one_group(group, both.trailing_zeros())
    } else {
      prove not has(both, @member_of(group))
    }
  }

  fault_set.same_members(@groups_with(@faults_in(set)), set)
}

pub proof fn Splits.everyone_has_all_faults(self) {
  claim @faults_in(@everyone()) == @catalog.all_faults()

  @has_whole_groups(@everyone())
  fault_set.same_members(@faults_in(@everyone()), @catalog.all_faults())
}

pub proof fn Splits.part_has_its_faults(self, split: Int, answer: Int, set: GroupSet) {
  require 0 <= split < @actions.size, 0 <= answer < @width, @has_all(set)
  claim @actions[split] < @catalog.actions.size
  claim @faults_in(@part(split, answer, set))
    == @catalog.actions[@actions[split]].going_on(answer, @faults_in(set))

  @stands_for_action(split)
  @has_whole_groups(set)
  @has_whole_groups(@part(split, answer, set))
  @parts_follow_answers(split, answer, set)
  action = @catalog.actions[@actions[split]]
  prove every fault in 0..@catalog.faults.size {
    action.answer_of[fault] == @answer(split, @group_of(fault))
      and action.cures(fault) == @cures(split, @group_of(fault))
  } by {
    @is_like_its_group(fault)
  }

  fault_set.same_members(
    @faults_in(@part(split, answer, set)),
    action.going_on(answer, @faults_in(set)),
  )
}

pub proof fn Splits.helps_its_faults(self, split: Int, set: GroupSet) {
  require @has_all(set), @helps(split, set)
  claim @actions[split] < @catalog.actions.size
  claim catalog.helps(@catalog.actions[@actions[split]], @faults_in(set))

  prove @part(split, 0, set) != set

  fault_set.first_member(set)
  first = set.trailing_zeros()
  @stands_for_action(split)
  @groups_come_back(set)
  @parts_follow_answers(split, @answer(split, first), set)

  // Some member doesn't go on with the first.
  rest = set & ~@part(split, @answer(split, first), set)
  prove rest != 0
  other = rest.trailing_zeros()
  prove has(set, other) and not @keeps_together(split, first, other)
}

// No action helps the faults of a finished set.
pub proof fn Splits.nothing_helps(self, set: GroupSet) {
  require @has_all(set), @is_finished(set)
  claim every action in @catalog.actions { not catalog.helps(action, @faults_in(set)) }

  prove every a in 0..max_faults {
    every b in 0..max_faults {
      if has(@faults_in(set), a) and has(@faults_in(set), b) {
        @catalog.are_alike(a, b, :checks_or_fixes)
      }
    }
  } by {
    @one_group_is_alike(set, a, b)
  }

  @none_is_curable(set)
}

pub proof fn Splits.none_is_curable(self, set: GroupSet) {
  require @has_all(set), set & @curable == 0
  claim every fault in 0..max_faults {
    if has(@faults_in(set), fault) {
      fault < @catalog.faults.size and not @catalog.is_curable(fault)
    }
  } by {
    @has_whole_groups(set)
    @is_like_its_group(fault)
    @curable_is_by_member(@group_of(fault))
  }
}

pub proof fn Splits.one_group_is_alike(self, set: GroupSet, a: FaultId, b: FaultId) {
  require @has_all(set), set.count_ones() < 2, has(@faults_in(set), a), has(@faults_in(set), b)
  claim @catalog.are_alike(a, b, :checks_or_fixes)

  @has_whole_groups(set)
  @is_like_its_group(a)
  @is_like_its_group(b)
  fault_set.first_member(set)
  prove fault_set.without_first(set) == 0
}

pub proof fn Splits.first_group_is_apart(self, set: GroupSet) {
  spec group = set.trailing_zeros()

  require @has_all(set), set != 0

  claim group < @groups.size and @groups[group] & @faults_in(fault_set.without_first(set)) == 0
  claim @weight(group) == @catalog.cases(@groups[group])

  fault_set.first_member(set)
  @members_are_groups(set)
  @has_whole_groups(fault_set.without_first(set))
  prove every fault in 0..max_faults {
    not has(@groups[group], fault) or @group_of(fault) == group
  } by {
    @is_in_one_group(group, fault)
  }

  fault_set.same_members(@groups[group] & @faults_in(fault_set.without_first(set)), 0)
}

pub proof fn Splits.groups_differ(self, a: Int, b: Int) {
  require 0 <= a < b < @groups.size
  claim not @catalog.are_alike(@member_of(b), @member_of(a), :checks_or_fixes)

  @is_in_one_group(b, @member_of(b))
}

// A set has at most twenty faults, and each has a limited frequency.
proof fn sum_is_limited(catalog: Catalog, faults: FaultSet) {
  claim catalog.cases(faults) <= max_faults * max_amount

  sum_bounds(listed(faults), fault => catalog.frequency(fault), 0, max_amount)
}

// The faults of the groups before `end`.
spec fn faults_before(groups: [FaultSet], end: Int) -> FaultSet {
  group = groups.get(end - 1) else return 0
  faults_before(groups, end - 1) | group
}

proof fn weights_are_limited(catalog: Catalog, groups: [FaultSet], end: Int) {
  require are_the_groups(catalog, groups), 0 <= end <= groups.size
  claim range_list(0, end).sum(group => weight_in(catalog, groups, group))
    == catalog.cases(faults_before(groups, end))
  claim every later in end..groups.size { faults_before(groups, end) & groups[later] == 0 }

  if end > 0 {
    weights_are_limited(catalog, groups, end - 1)
    fault_set.sum_of_union(
      faults_before(groups, end - 1),
      groups[end - 1],
      fault => catalog.frequency(fault),
    )
    prove every later in end..groups.size { groups[end - 1] & groups[later] == 0 } by {
      both = groups[end - 1] & groups[later]
      prove groups[end - 1] != groups[later]
        and catalog.is_group(groups[end - 1], :checks_or_fixes)
        and catalog.is_group(groups[later], :checks_or_fixes)
      fault_set.first_member(both)
      prove has(groups[end - 1], both.trailing_zeros())
        and has(groups[later], both.trailing_zeros())
      fault_set.same_members(groups[end - 1], groups[later])
    }
  }
}

proof fn entries_fit(catalog: Catalog, groups: [FaultSet], group: FaultId, table: FrequencyTable) {
  require are_the_groups(catalog, groups),
    group < groups.size,
    are_the_frequencies(catalog, groups, group, table)
  claim catalog.is_group(groups[group], :checks_or_fixes)
  claim every lower in 0..1 << (group % piece_bits) {
    table[group / piece_bits][lower] + catalog.cases(groups[group]) <= max_faults * max_amount
  } by {
    set = GroupSet(lower << (piece_bits * (group / piece_bits)))
    earlier = fault_set.first(group)
    prove set < 1 << group
        and piece_of(set, group / piece_bits) == set
        and entry_for(table, set, group / piece_bits) == table[group / piece_bits][lower] by {
      cases group
    }

    prove set | (earlier & ~set) == earlier by bits
    fault_set.sum_of_union(set, earlier & ~set, each => weight_in(catalog, groups, each))
    fault_set.lists_first(group)
    weights_are_limited(catalog, groups, group + 1)
    sum_is_limited(catalog, faults_before(groups, group + 1))
    prove frequency_in(catalog, groups, set)
      <= range_list(0, group).sum(each => weight_in(catalog, groups, each))
  }
}

// The sets that go on after so many of the opening's actions.
pub spec fn Splits.sets_after(self, opening: [Size], done: Int) -> List<GroupSet> {
  opaque

  decreases max(done, 0)

  action = opening.get(done - 1) else return [@everyone()]
  @parts_of_each(@split_for(action), @sets_after(opening, done - 1))
}

spec fn Splits.parts_of_each(self, split: Int, sets: [GroupSet]) -> List<GroupSet> {
  sets.flat_map(set => @parts_before(split, set, @width))
}

proof fn Splits.lists_parts(self, split: Int, set: GroupSet, end: Int) {
  spec parts = @parts_before(split, set, end)
  claim every part in parts {
    part != 0 and any answer in 0..end { part == @part(split, answer, set) }
  }

  claim every answer in 0..end {
    @part(split, answer, set) == 0 or parts.has(@part(split, answer, set))
  }

  if end > 0 { @lists_parts(split, set, end - 1) }
}

proof fn Splits.lists_parts_of_each(self, split: Int, sets: [GroupSet]) {
  spec parts = @parts_of_each(split, sets)

  decreases sets.size

  claim every part in parts {
    part != 0 and any set in sets {
      any answer in 0..@width { part == @part(split, answer, set) }
    }
  }

  claim every set in sets {
    every answer in 0..@width {
      @part(split, answer, set) == 0 or parts.has(@part(split, answer, set))
    }
  }

  if sets.last() is some(last) {
    earlier = sets[..sets.size - 1]
    @lists_parts_of_each(split, earlier)
    @lists_parts(split, last, @width)
  }
}

pub proof fn Splits.sets_are_parts(self, opening: [Size], done: Int) {
  require 0 <= done < opening.size
  claim every part in @sets_after(opening, done + 1) {
    part != 0 and any set in @sets_after(opening, done) {
      any answer in 0..@width { part == @part(@split_for(opening[done]), answer, set) }
    }
  }

  @lists_parts_of_each(@split_for(opening[done]), @sets_after(opening, done))
}

pub proof fn Splits.part_goes_on(self, opening: [Size], done: Int, set: GroupSet, answer: Int) {
  spec part = @part(@split_for(opening[done]), answer, set)

  require 0 <= done < opening.size, 0 <= answer < @width, @sets_after(opening, done).has(set)

  claim part == 0 or @sets_after(opening, done + 1).has(part)

  @lists_parts_of_each(@split_for(opening[done]), @sets_after(opening, done))
}

pub proof fn Splits.sets_are_groups(self, opening: [Size], done: Int) {
  require 0 <= done <= opening.size
  decreases done
  claim every set in @sets_after(opening, done) { set != 0 and @has_all(set) }

  if done > 0 {
    @sets_are_groups(opening, done - 1)
    @sets_are_parts(opening, done - 1)
  }
}
