// The catalog as the solvers see it.
//
// Faults that no check separates are merged into one group, so any two members of a set can be told
// apart. The groups are numbered from the most frequent down, and a mask here has a bit for each
// group. A split is a check, and the splits are in the order that settles a tie: the easiest first,
// and then as listed.
import masks
import ./catalog { Amount, Catalog, Check, max_amount }
import ./fault_set { FaultByte, FaultSet, max_faults }

pub type GroupSet = FaultSet

// Splits are kept in blocks, so that a vector can hold one answer from each split of a block.
pub const lanes = 8

// A set's frequency is looked up seven bits at a time.
const piece_bits = 7
const piece_values = 1 << piece_bits

// The frequency of all the faults is at most this, even when no check takes any effort.
pub type Frequency = Int where 0 <= it <= max_faults * max_amount

pub type Splits {
  pub readonly groups: List<FaultSet>,
  // The most answers that a split has, and at least two.
  pub readonly width: Size,
  // Each split's position in the catalog, and its effort.
  pub readonly checks: List<Size>,
  pub readonly efforts: List<Amount>,
  // The least effort of a split that isn't free, or 0 if they all are.
  pub readonly least_effort: Amount,
  // There are `width` rows for each block. A spare lane has only one answer, so it narrows nothing.
  rows: List<[GroupSet; lanes]>,
  frequencies: [[Frequency; piece_values]; 3],
}

// The frequencies and efforts are so large that a total might not fit in 64 bits.
pub data TooLarge {}

pub fn Splits.of(catalog: Catalog) -> Splits {
  var checks = List<Size>.filled_by(catalog.checks.size, index => index)
  checks.sort_by_int(index => catalog.checks[index].effort)
  efforts = checks.map(index => catalog.checks[index].effort)
  if i128(catalog.frequency_of(catalog.all_faults())) * (efforts.last() else 0) > max_amount {
    fail TooLarge {}
  }

  groups = catalog.groups().sorted_by(group => -catalog.frequency_of(group))
  var width: Size = 2
  for check in catalog.checks { width = max(width, check.answer_count()) }

  var frequencies: [[Frequency; piece_values]; 3] = [[0; piece_values]; 3]
  for group, faults in groups {
    edit piece = frequencies[group / piece_bits]
    frequency = catalog.frequency_of(faults)
    bit = 1 << (group % piece_bits)
    for lower in 0..bit { piece[bit + lower] = piece[lower] + frequency }
  }

  rows = answer_rows(catalog.checks, checks, groups, width)
  least_effort = efforts.first_where(effort => effort > 0) else 0
  Splits { groups, width, checks, efforts, least_effort, rows, frequencies }
}

simd fn answer_rows(
  checks: [Check],
  order: [Size],
  groups: [FaultSet],
  width: Size,
) -> List<[GroupSet; lanes]> {
  everyone = fault_set.first(groups.size)
  var member: [FaultByte; 32] = [0; 32]
  for group, faults in groups { member[group] = u8(faults.trailing_zeros()) }

  var rows = List<[GroupSet; lanes]>.filled(order.size.ceil_div(lanes) * width, [0; lanes])
  for split, index in order {
    var by_fault = [u8(0); 32], given = [u8(0); 32]
    for fault in 0..max_faults { by_fault[fault] = checks[index].answer_of[fault] }
    for group in 0..32 { given[group] = by_fault[member[group]] }
    for answer in 0..width {
      wanted = u8(answer)
      rows[split / lanes * width + answer][split % lanes] =
        masks.bitmask_x32(group => given[group] == wanted) & everyone
    }
  }

  for spare in order.size..order.size.round_up(lanes) {
    rows[spare / lanes * width][spare % lanes] = everyone
  }

  rows
}

pub fn Splits.everyone(self) -> GroupSet { fault_set.first(@groups.size) }

// Returns the groups that have any of these faults.
pub fn Splits.groups_with(self, faults: FaultSet) -> GroupSet {
  var set: GroupSet = 0
  for group, members in @groups {
    if members & faults != 0 { set |= fault_set.only(group) }
  }

  set
}

pub inline fn Splits.frequency_of(self, set: GroupSet) -> Int {
  @frequencies[0][set % piece_values]
    + @frequencies[1][(set >> piece_bits) % piece_values]
    + @frequencies[2][set >> (2 * piece_bits)]
}

// Returns a row for each answer, with a lane for each of the block's splits.
pub inline fn Splits.block(self, block: Size) -> [[GroupSet; lanes]] {
  @rows[block * @width..(block + 1) * @width]
}

// Returns the parts that a split divides a set into.
pub fn Splits.parts(self, split: Size, set: GroupSet) -> List<GroupSet> {
  @block(split / lanes)
    .map(row => fault_set.common(row[split % lanes], set))
    .filter(part => part != 0)
}
