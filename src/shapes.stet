// A second lower bound, from the shapes of the splits: their efforts, how many answers they have,
// and how many groups they set apart from their commonest answer.
//
// It's far closer than a Huffman code where wide or even checks take more effort, or there are
// none. It works out the least effort that any n suspects can spend between them, as if all were
// equally frequent. A set's n most frequent members spend at least that, for every n.
import ./fault_set { max_faults }
import ./splits { GroupSet, Splits }

// This stands for a sum that no shape gives. Where that's too low, the bound is still a bound.
const no_way = 1 << 61

// Item n is for n suspects.
type Sums = [Int; max_faults + 1]

// The suspects are `alone`, or else have to be told from one more, whose own effort isn't counted.
pub type Shapes { alone: Sums, with_another: Sums }

// The free splits are left out, as they are from the other bounds.
pub fn Shapes.of(splits: Splits) -> Shapes {
  easiest = easiest_efforts(splits)

  // Item k of these is for suspects who have already been spread over k + 1 answers.
  var alone = List<Sums>.filled(splits.width - 1, [0; max_faults + 1]), with_another = copy alone
  for size in 1..=splits.groups.size {
    // A first question leaves the rest with its commonest answer, and spreads those that it moves.
    alone[0][size] = if size == 1 {
      0
    } else {
      lowest(easiest, size, size - 1, (k, moved) => alone[0][size - moved] + alone[k][moved])
    }

    spread(edit alone, copy alone[0], size)

    with_another[0][size] = min(
      lowest(easiest, size, size, (k, moved) => with_another[0][size - moved] + alone[k][moved]),
      lowest(easiest, size, size, (k, moved) => {
        alone[0][size + 1 - moved] + with_another[k][moved - 1]
      }),
    )
    spread(edit with_another, alone[0], size)
  }

  Shapes { alone: alone[0], with_another: with_another[0] }
}

pub inline fn Shapes.bound(self, splits: Splits, set: GroupSet) -> Int {
  size = set.count_ones()
  var total = 0
  fault_set.each_member(set, (rank, group) => {
    sum = if rank + 1 == size { @alone[size] } else { @with_another[rank + 1] }
    total += (sum - @with_another[rank]) * splits.frequency_of(fault_set.only(group))
  })

  total
}

// Item [k][moved] is the least effort of a split that has k + 2 answers, and at least that many
// groups outside the commonest one.
fn easiest_efforts(splits: Splits) -> List<[Int?; max_faults + 1]> {
  var easiest = List<[Int?; max_faults + 1]>.filled(splits.width - 1, [none; max_faults + 1])
  for split, effort in reverse splits.efforts {
    sizes = splits.parts(split, splits.everyone()).map(part => Int(part.count_ones()))
    if effort == 0 or sizes.size < 2 { continue }
    easiest[sizes.size - 2][..=splits.groups.size - (sizes.max() else 0)].fill(effort)
  }

  easiest
}

// Returns the lowest sum for `size` suspects, over all the shapes of their first question.
fn lowest(
  easiest: [[Int?; max_faults + 1]],
  size: Int,
  most_moved: Int,
  afterward: fn(Int, Int) -> Int,
) -> Int {
  var least = no_way
  for k, efforts in easiest {
    for moved in 1..=most_moved {
      effort = efforts[moved] else break
      least = min(least, effort * size + afterward(k, moved))
    }
  }

  least
}

// Given the sum for one answer, fills in those for more. Each further answer takes some of the
// suspects, who are then alone.
fn spread(edit sums: [Sums], alone: Sums, size: Int) {
  for k in 1..sums.size {
    var least = no_way
    for taken in 0..=size { least = min(least, sums[k - 1][size - taken] + alone[taken]) }
    sums[k][size] = least
  }
}
