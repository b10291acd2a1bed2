// The catalog as the solvers see it.
//
// Faults that no action separates are merged into one group, so any two members of a set can
// be told apart. The groups are numbered from the most frequent down, and a mask here has a bit for
// each group. A split stands for an action, and the splits are in the order that settles a tie.
//
// A split's parts are the suspects who go on after each answer. Those that a fix cures are in none.
part proofs/splits

import masks
import ./catalog { Action, Amount, Catalog, max_amount, not_solved, solved }
import ./fault_set { FaultByte, FaultId, FaultSet, has, listed, max_faults }

pub type GroupSet = FaultSet

// Splits are kept in blocks, so that a vector can hold one answer from each split of a block.
pub const lanes = 8

// A set's frequency is looked up seven bits at a time.
const piece_bits = 7
const piece_values = 1 << piece_bits

// The frequency of all the faults is at most this, even when no action takes any effort.
pub type Frequency = Int where 0 <= it <= max_faults * max_amount

pub type Splits {
  pub readonly groups: List<FaultSet>,
  // The groups that some fix cures.
  pub readonly curable: GroupSet,
  // The most answers that a split has, and at least two.
  pub readonly width: Size,
  // Each split's position in the catalog, and its effort.
  pub readonly actions: List<Size>,
  pub readonly efforts: List<Amount>,
  // The least effort of a split that isn't free, or 0 if they all are.
  pub readonly least_effort: Amount,
  // There are `width` rows for each block. A spare lane has only one answer, so it never helps.
  rows: List<[GroupSet; lanes]>,
  frequencies: FrequencyTable,
  pub readonly catalog: ProofOnly<Catalog>,
}
  claim 1 <= @groups.size <= max_faults and 2 <= @width <= max_faults + 1
  claim @efforts.size == @actions.size and @actions.size == @catalog.actions.size
  claim @rows.size == @actions.size.ceil_div(lanes) * @width
  claim are_the_groups(@catalog, @groups) and is_by_frequency(@catalog, @groups)
  claim are_the_curable(@catalog, @groups, @curable)
  claim are_the_actions(@catalog, @actions, @efforts, @width)
    and is_in_tie_order(@catalog, @actions)
  claim are_the_efforts(@catalog, @efforts, @least_effort)
  claim are_the_rows(@catalog.actions, @actions, @groups, @width, @rows)
  claim are_the_frequencies(@catalog, @groups, @groups.size, @frequencies)

// The search's bounds count questions, so they hold only if there are no fixes.
pub type CheckSplits = Splits where it.curable == 0

type FrequencyTable = [[Frequency; piece_values]; 3]

// The frequencies and efforts are so large that a total might not fit in 64 bits.
pub data TooLarge {}

pub fn Splits.of(catalog: Catalog) -> Splits {
  claim never panics
  claim if succeeds { identical(result.catalog, catalog) }
  claim succeeds == catalog.is_within_limits()

  var actions = List<Size>.filled_by(catalog.actions.size, index => index)
  actions.sort_by_int(index => rank_of(catalog.actions[index]))
  efforts = actions.map(index => catalog.actions[index].effort)
  prove every index in 0..catalog.actions.size { actions.has(index) }
  prove every j in 0..efforts.size {
    every i in 0..j { efforts[i] <= efforts[j] }
  }

  prove every action in catalog.actions { action.effort <= (efforts.last() else 0) }
  if i128(catalog.frequency_of(catalog.all_faults())) * (efforts.last() else 0) > max_amount {
    fail TooLarge {}
  }

  groups = groups_by_frequency(catalog)
  var width: Size = 2
  for action in catalog.actions { width = max(width, action.answer_count()) }

  Splits {
    groups,
    curable: groups_having(groups, catalog.curable_faults()),
    width,
    actions,
    efforts,
    least_effort: efforts.first_where(effort => effort > 0) else 0,
    rows: answer_rows(catalog.actions, actions, groups, width),
    frequencies: frequency_table(catalog, groups),
    catalog: proof_only(catalog),
  }
}

// Easier actions come first, and a fix comes before a check that's as easy.
inline fn rank_of(action: Action) -> Int { 2 * action.effort + Int(not action.is_fix) }

fn groups_by_frequency(catalog: Catalog) -> List<FaultSet> {
  claim 1 <= result.size <= max_faults
  claim are_the_groups(catalog, result) and is_by_frequency(catalog, result)

  catalog.groups(:checks_or_fixes).sorted_by(group => -catalog.frequency_of(group))
}

fn frequency_table(catalog: Catalog, groups: [FaultSet]) -> FrequencyTable {
  proved require groups.size <= max_faults and are_the_groups(catalog, groups)
  claim never panics
  claim are_the_frequencies(catalog, groups, groups.size, result)

  var table: FrequencyTable = [[0; piece_values]; 3]
  for group, faults in groups {
    invariant are_the_frequencies(catalog, groups, group, table)

    spec before = table
    edit piece = table[group / piece_bits]
    frequency = catalog.frequency_of(faults)
    bit = 1 << (group % piece_bits)
    proof entries_fit(catalog, groups, group, before)
    for lower in 0..bit {
      invariant every each in 0..bit { piece[each] == before[group / piece_bits][each] }

      piece[bit + lower] = piece[lower] + frequency
    }

    proof table_grows(catalog, groups, group, before, table)
  }

  table
}

simd fn answer_rows(
  actions: [Action],
  order: [Size],
  groups: [FaultSet],
  width: Size,
) -> List<[GroupSet; lanes]> {
  proved require groups.size <= max_faults and 2 <= width <= max_faults + 1
  proved require order.size == actions.size and every index in order { index < actions.size }
  proved require every faults in groups { faults != 0 }
  claim never panics
  claim result.size == order.size.ceil_div(lanes) * width
  claim are_the_rows(actions, order, groups, width, result)

  everyone = fault_set.first(groups.size)
  var member: [FaultByte; 32] = [0; 32]
  for group, faults in groups { member[group] = u8(faults.trailing_zeros()) }

  var rows = List<[GroupSet; lanes]>.filled(order.size.ceil_div(lanes) * width, [0; lanes])
  for split, index in order {
    var by_fault = [u8(0); 32], given = [u8(0); 32]
    for fault in 0..max_faults { by_fault[fault] = actions[index].answer_of[fault] }
    for group in 0..32 { given[group] = by_fault[member[group]] }

    for answer in 0..width {
      wanted = u8(answer)
      going_on = if actions[index].means_cured(wanted) { 0 } else { everyone }
      giving = masks.bitmask_x32(group => given[group] == wanted) & going_on
      spec before = rows
      rows[split / lanes * width + answer][split % lanes] = giving
      proof row_is_filled(actions, order, groups, width, before, rows, split, answer, giving)
    }
  }

  for spare in order.size..order.size.round_up(lanes) {
    spec before = rows
    rows[spare / lanes * width][spare % lanes] = everyone
    proof row_is_filled(actions, order, groups, width, before, rows, spare, 0, everyone)
  }

  rows
}

// How often the faults of a group occur, and of a set of groups.
pub spec fn Splits.weight(self, group: Int) -> Int { weight_in(@catalog, @groups, group) }

pub spec fn Splits.frequency(self, set: GroupSet) -> Int {
  opaque

  claim result >= 0 and (set != 0 or result == 0)

  listed(set).sum(group => @weight(group))
}

// The answer that a group gives to a split.
pub spec fn Splits.answer(self, split: Int, group: Int) -> Int {
  claim 0 <= result < @width

  answer_in(@catalog.actions, @actions, @groups, split, group)
}

pub spec fn Splits.cures(self, split: Int, group: FaultId) -> Bool {
  opaque

  claim not result or (has(@curable, group) and @is_fix(split)) by {
    if group < @groups.size { cured_is_curable(self, split, group) }
  }

  group < @groups.size and cures_in(@catalog.actions, @actions, @groups, split, group)
}

pub spec fn Splits.is_fix(self, split: Int) -> Bool {
  @actions.get(split) is some(index) and @catalog.is_fix(index)
}

// The members of the set that the split cures.
pub spec fn Splits.cured(self, split: Int, set: GroupSet) -> GroupSet {
  opaque

  claim every group in 0..max_faults {
    has(result, group) == (has(set, group) and @cures(split, group))
  } by {
    fix_has_two_answers(self, split)
  }

  claim result == 0 or (@curable != 0 and @is_fix(split))

  if @is_fix(split) { set & @curable & ~@giving(split, not_solved) } else { 0 }
}

pub spec fn Splits.giving(self, split: Int, answer: Int) -> GroupSet {
  row_in(@rows, @width, split, answer)
}

// The members of the set that give this answer and go on.
pub spec fn Splits.part(self, split: Int, answer: Int, set: GroupSet) -> GroupSet {
  claim result <= set

  @giving(split, answer) & set
}

// The parts that aren't empty, for the answers before `end`.
pub spec fn Splits.parts_before(self, split: Int, set: GroupSet, end: Int) -> List<GroupSet> {
  range_list(0, end).map(answer => @part(split, answer, set)).filter(part => part != 0)
}

pub spec fn Splits.effort(self, split: Int) -> Int { @efforts.get(split) else 0 }

// Whatever the answer, fewer of the set's members go on.
pub spec fn Splits.helps(self, split: Int, set: GroupSet) -> Bool {
  0 <= split < @actions.size and every answer in 0..@width { @part(split, answer, set) != set }
}

// No split helps the set, so the script ends there.
pub inline fn Splits.is_finished(self, set: GroupSet) -> Bool {
  set.count_ones() < 2 and set & @curable == 0
}

pub spec fn Splits.has_all(self, set: GroupSet) -> Bool { set < 1 << @groups.size }

pub fn Splits.everyone(self) -> GroupSet {
  claim result == (1 << @groups.size) - 1

  fault_set.first(@groups.size)
}

// Returns the groups that have any of these faults.
pub fn Splits.groups_with(self, faults: FaultSet) -> GroupSet {
  claim every group in 0..max_faults {
    has(result, group) == (group < @groups.size and @groups[group] & faults != 0)
  }

  groups_having(@groups, faults)
}

fn groups_having(groups: [FaultSet], faults: FaultSet) -> GroupSet {
  proved require groups.size <= max_faults
  claim every group in 0..max_faults {
    has(result, group) == (group < groups.size and groups[group] & faults != 0)
  }

  var set: GroupSet = 0
  for group, members in groups {
    if members & faults != 0 { set |= fault_set.only(group) }
  }

  set
}

pub inline fn Splits.frequency_of(self, set: GroupSet) -> Int {
  claim if @has_all(set) { result == @frequency(set) } by { pieces_add_up(self, set) }
  claim 0 <= result <= 3 * max_faults * max_amount

  @frequencies[0][set % piece_values]
    + @frequencies[1][(set >> piece_bits) % piece_values]
    + @frequencies[2][set >> (2 * piece_bits)]
}

// Returns a row for each answer, with a lane for each of the block's splits.
pub inline fn Splits.block(self, block: Size) -> [[GroupSet; lanes]] {
  proved require block * lanes < @actions.size
  claim never panics
  claim result.size == @width
  claim every answer in 0..@width {
    every lane in 0..lanes {
      result[answer][lane] == @giving(block * lanes + lane, answer)
    }
  }

  prove block + 1 <= @actions.size.ceil_div(lanes)
  prove (block + 1) * @width <= @rows.size
  @rows[block * @width..(block + 1) * @width]
}

// Returns the parts that a split divides a set into.
pub fn Splits.parts(self, split: Size, set: GroupSet) -> List<GroupSet> {
  proved require split < @actions.size
  claim never panics
  claim result == @parts_before(split, set, @width)

  @block(split / lanes)
    .map(row => fault_set.common(row[split % lanes], set))
    .filter(part => part != 0)
}

// Returns the sets of suspects who go on after these actions. One that can't help a set
// leaves it whole, just as skipping it would.
pub fn Splits.left_by(self, opening: [Size]) -> List<GroupSet> {
  proved require @catalog.has_actions(opening)
  claim never panics
  claim result == @sets_after(opening, opening.size)

  var sets: List<GroupSet> = [@everyone()]
  for action in opening { sets = @divide_each(@split_of(action), sets) }

  sets
}

fn Splits.divide_each(self, split: Size, sets: [GroupSet]) -> List<GroupSet> {
  proved require split < @actions.size
  claim never panics
  claim result == @parts_of_each(split, sets)

  var parts = List<GroupSet>()
  for set in sets { parts.append(@parts(split, set)) }
  parts
}

fn Splits.split_of(self, action: Size) -> Size {
  proved require action < @catalog.actions.size
  claim never panics
  claim result == @split_for(action)

  @actions.find_where(index => index == action) else panic("every action has a split")
}
