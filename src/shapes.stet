// A second lower bound, from the shapes of the splits: their efforts, how many answers they have,
// and how many groups they set apart from their commonest answer.
//
// It's far closer than a Huffman code where wide or even checks take more effort, or there are
// none. It works out the least effort that any n suspects can spend between them, as if all were
// equally frequent. A set's n most frequent members spend at least that, for every n.
part proofs/shapes

import ./catalog { Amount }
import ./fault_set { FaultCount, has, listed, max_faults, without_first }
import ./optimum { best_split, is_costly, optimum }
import ./splits { CheckSplits, GroupSet }

// This stands for a sum that no shape gives. Where that's too low, the bound is still a bound.
const no_way = 1 << 61

type Sum = Int where 0 <= it <= no_way

// Item n is for n suspects.
type Sums = [Sum; max_faults + 1]
type Efforts = [Amount?; max_faults + 1]

// The suspects are `alone`, or else have to be told from one more, whose own effort isn't counted.
pub type Shapes { alone: Sums, with_another: Sums }

// No shortest script asks less of any of its suspects than these sums say.
pub spec fn Shapes.hold_for(self, splits: CheckSplits) -> Bool {
  opaque

  every set: GroupSet {
    every chosen: GroupSet {
      if splits.has_all(set) and is_costly(splits, set) and chosen & set == chosen {
        are_below(splits, @alone, @with_another, set, chosen)
      }
    }
  }
}

// The free splits are left out, as they are from the other bounds.
pub fn Shapes.of(splits: CheckSplits) -> Shapes {
  claim never panics
  claim result.hold_for(splits)

  easiest = easiest_efforts(splits)

  // Item k of these is for suspects who have already been spread over k + 1 answers.
  var alone = List<Sums>.filled(splits.width - 1, [0; max_faults + 1]), with_another = copy alone
  for size in 1..splits.groups.size + 1 {
    invariant are_settled(easiest, alone, with_another, size - 1)

    spec (alone_before, with_another_before) = (alone, with_another)

    // A first question leaves the rest with its commonest answer, and spreads those that it moves.
    alone[0][size] = if size == 1 {
      0
    } else {
      lowest(easiest, size, size - 1, (k, moved) => alone[0][size - moved] + alone[k][moved])
    }

    spread(edit alone, copy alone[0], size)

    with_another[0][size] = min(
      lowest(easiest, size, size, (k, moved) => with_another[0][size - moved] + alone[k][moved]),
      lowest(easiest, size, size, (k, moved) => {
        alone[0][size + 1 - moved] + with_another[k][moved - 1]
      }),
    )
    spread(edit with_another, alone[0], size)
    proof stay_settled(easiest, alone_before, with_another_before, alone, with_another, size)
  }

  proof settled_sums_hold(splits, easiest, alone, with_another)
  Shapes { alone: alone[0], with_another: with_another[0] }
}

pub inline fn Shapes.bound(self, splits: CheckSplits, set: GroupSet) -> Int {
  proved require @hold_for(splits) and splits.has_all(set) and is_costly(splits, set)
  claim never panics
  claim 0 <= result <= optimum(splits, set)

  proof shares_are_below(self, splits, set)
  proof optimum.fits_in_a_word(splits, set)
  size = set.count_ones()
  var total = 0
  fault_set.each_member(set, (rank, group) => {
    invariant total == first_shares(self, splits, set, rank)

    proof splits.frequency_of_one(group)
    proof splits.members_are_groups(set)
    proof splits.members_are_groups(fault_set.only(group))
    sum = if rank + 1 == size { @alone[size] } else { @with_another[rank + 1] }
    prove total + (sum - @with_another[rank]) * splits.weight(group)
      == first_shares(self, splits, set, rank + 1)
    total += (sum - @with_another[rank]) * splits.frequency_of(fault_set.only(group))
  })

  total
}

// Item [k][moved] is the least effort of a split that has k + 2 answers, and at least that many
// groups outside the commonest one.
fn easiest_efforts(splits: CheckSplits) -> List<Efforts> {
  claim result.size == splits.width - 1
  claim every split in 0..splits.efforts.size { has_shape(splits, result, split) }

  proof splits.efforts_rise()
  var easiest = List<Efforts>.filled(splits.width - 1, [none; max_faults + 1])
  for split, effort in reverse splits.efforts {
    invariant easiest.size == splits.width - 1
    invariant every later in split..splits.efforts.size { has_shape(splits, easiest, later) }

    sizes = splits.parts(split, splits.everyone()).map(part => Int(part.count_ones()))
    proof counts_answers(splits, split, splits.width)
    prove sizes.size == answers_given(splits, split)
      and (sizes.max() else 0) == most_alike(splits, split)
    proof parts_are_few(splits, split)
    if effort == 0 or sizes.size < 2 { continue }
    easiest[sizes.size - 2][..=splits.groups.size - (sizes.max() else 0)].fill(effort)
  }

  easiest
}

// Returns the lowest sum for `size` suspects, over all the shapes of their first question.
inline fn lowest(
  easiest: [Efforts],
  size: FaultCount,
  most_moved: FaultCount,
  afterward: fn(Int, Int) -> Int,
) -> Sum {
  claim every k, efforts in easiest {
    every moved in 1..=most_moved {
      if efforts[moved] is some(effort) { result <= effort * size + afterward(k, moved) }
    }
  }

  var least: Sum = no_way
  for k, efforts in easiest {
    for moved in 1..=most_moved {
      effort = efforts[moved] else continue
      least = min(least, effort * size + afterward(k, moved))
    }
  }

  least
}

// Given the sum for one answer, fills in those for more. Each further answer takes some of the
// suspects, who are then alone.
fn spread(edit sums: [Sums], alone: Sums, size: FaultCount) {
  claim sums.size == (old sums).size and is_spread(sums, alone, size)
  claim every k in 0..sums.size {
    every n in 0..=max_faults { (k > 0 and n == size) or sums[k][n] == (old sums)[k][n] }
  }

  for k in 1..sums.size {
    var least: Sum = no_way
    for taken in 0..=size { least = min(least, sums[k - 1][size - taken] + alone[taken]) }
    sums[k][size] = least
  }
}
