// The lowest total effort for the sets of suspects in the shortest script, and what to ask them.
import ./catalog { Catalog }
import ./fault_set { FaultSet }
import ./full_table { FullTable }
import ./splits { Splits }

pub type Costs { splits: Splits, solved: FullTable }

pub fn Costs.solve(catalog: Catalog) -> Costs {
  splits = Splits.of(catalog)
  solved = FullTable.fill(splits)
  Costs { splits, solved }
}

// Returns the lowest total effort that tells the suspects apart, as far as the checks can.
pub fn Costs.lowest(self, suspects: FaultSet) -> Int {
  @solved.lowest(@splits.groups_with(suspects))
}

// Returns the check that gives the lowest total, for suspects that some check narrows. A tie goes
// to the easier check, and then to the one that's listed first.
pub fn Costs.best_check(self, suspects: FaultSet) -> Size {
  @splits.checks[@solved.best_split(@splits, @splits.groups_with(suspects))]
}
