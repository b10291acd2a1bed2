// The lowest total effort for the sets of suspects in the shortest script, and what to ask them.
import ./catalog { Catalog }
import ./fault_set { FaultSet }
import ./full_table { FullTable }
import ./memo { Memo }
import ./search
import ./splits { GroupSet, Splits }

pub type Costs { splits: Splits, solved: Solved }

type Solved = searched(Memo) | filled(FullTable)

pub fn Costs.solve(catalog: Catalog) -> Costs {
  splits = Splits.of(catalog)
  solved = Solved.searched(search.solve(splits, patience_for(splits))) catch _ {
    Solved.filled(FullTable.fill(splits))
  }

  Costs { splits, solved }
}

// The search gives up after roughly half of the time that a table of every set would take. With
// thousands of checks it gives up sooner, as a failed search would then waste seconds.
fn patience_for(splits: Splits) -> Int {
  checks = splits.checks.size
  (1 << splits.groups.size).ceil_div(256) * min(checks + 32, checks / 8 + 1000)
}

// Returns the lowest total effort that tells the suspects apart, as far as the checks can.
pub fn Costs.lowest(self, suspects: FaultSet) -> Int {
  set = @splits.groups_with(suspects)
  match @solved {
    :searched(memo) => if set.count_ones() < 2 { 0 } else { solution(memo, set).0 }
    :filled(full) => full.lowest(set)
  }
}

// Returns the check that gives the lowest total, for suspects that some check narrows. A tie goes
// to the easier check, and then to the one that's listed first.
pub fn Costs.best_check(self, suspects: FaultSet) -> Size {
  set = @splits.groups_with(suspects)
  split = match @solved {
    :searched(memo) => solution(memo, set).1
    :filled(full) => full.best_split(@splits, set)
  }

  @splits.checks[split]
}

fn solution(memo: Memo, set: GroupSet) -> (Int, Size) {
  :solved(total, split) = memo.get(set) else panic("the shortest script never has these suspects")
  (total, split)
}
