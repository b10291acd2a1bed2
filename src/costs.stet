// The lowest total effort for the sets of suspects in the shortest script, and their best action.
import ./catalog { Catalog }
import ./fault_set { FaultSet }
import ./full_table { FullTable }
import ./memo { Memo }
import ./optimum { best_split, is_best }
import ./search
import ./splits { GroupSet, Splits }

// The sets are solved from where the opening leaves off. Its actions are positions in the catalog.
pub type Costs { pub readonly splits: Splits, pub readonly opening: List<Size>, solved: Solved }
  claim is_right(@splits, @solved)

type Solved = searched(Memo) | filled(FullTable)

spec fn is_right(splits: Splits, solved: Solved) -> Bool {
  match solved {
    :searched(memo) => splits.curable == 0 and search.is_all_true(splits, memo)
    :filled(full) => full.is_right(splits)
  }
}

pub spec fn Costs.has_solved(self, set: GroupSet) -> Bool {
  opaque

  claim not result or @splits.has_all(set)

  match @solved {
    :searched(memo) => @splits.has_all(set) and search.is_solved(memo, set)
    :filled(full) => full.has(@splits, set)
  }
}

// The suspects are whole groups, and their set has been solved.
pub spec fn Costs.covers(self, suspects: FaultSet) -> Bool {
  set = @splits.groups_with(suspects)
  @has_solved(set) and @splits.faults_in(set) == suspects
}

// Each set that the opening leaves has been solved. With no opening, that's the set of everyone.
pub spec fn Costs.covers_opening(self) -> Bool {
  @splits.catalog.has_actions(@opening)
    and every set in @splits.sets_after(@opening, @opening.size) { @has_solved(set) }
}

pub fn Costs.solve(catalog: Catalog, opening: [Size] = []) -> Costs {
  proved require catalog.has_actions(opening)
  claim never panics except ["deep recursion"]
  claim succeeds == catalog.is_within_limits()
  claim if succeeds {
    identical(result.splits.catalog, catalog)
      and result.opening == opening
      and result.covers_opening()
  }

  splits = Splits.of(catalog)
  proof splits.sets_are_groups(opening, opening.size)
  solved = searched(splits, splits.left_by(opening)) else Solved.filled(FullTable.fill(splits))

  proof if solved is :filled(full) { full.has_sets_after(splits, opening, opening.size) }
  Costs { splits, opening, solved }
}

// Returns none if there are fixes, which the search can't bound, or if it gives up.
fn searched(splits: Splits, starts: [GroupSet]) -> Solved? {
  proved require every set in starts { splits.has_all(set) }
  claim if result is some(solved) {
    is_right(splits, solved)
      and solved is :searched(memo)
      and every set in starts { search.is_solved(memo, set) }
  }

  if splits.curable != 0 { return none }
  Solved.searched(search.solve(splits, starts, patience_for(splits))) catch _ { none }
}

// The search gives up after roughly half of the time that a table of every set would take. With
// thousands of checks it gives up sooner, as a failed search would then waste seconds.
fn patience_for(splits: Splits) -> Int {
  actions = splits.actions.size
  (1 << splits.groups.size).ceil_div(256) * min(actions + 32, actions / 8 + 1000)
}

// Returns the action that gives the lowest total and wins any tie, for suspects that some
// action helps.
pub fn Costs.best_action(self, suspects: FaultSet) -> Size {
  spec groups = @splits.groups_with(suspects)
  proved require @covers(suspects) and not @splits.is_finished(groups)
  claim never panics
  claim result == @splits.actions[best_split(@splits, groups)]
  claim every split, action in @splits.actions {
    if is_best(@splits, split, groups) {
      action == result or @splits.catalog.wins_a_tie(result, action)
    }
  }

  set = @splits.groups_with(suspects)
  proof if @solved is :searched(memo) { search.finding_is_true(@splits, memo, set) }
  split = match @solved {
    :searched(memo) => solved_split(memo, set)
    :filled(full) => full.best_split(@splits, set)
  }

  @splits.actions[split]
}

fn solved_split(memo: Memo, set: GroupSet) -> Size {
  proved require memo.finding(set) is :solved(_, _)
  claim memo.finding(set) is :solved(_, split) and result == split

  :solved(_, split) = memo.get(set) else panic("the shortest script never has these suspects")
  split
}

// Whatever answer the best action gets, the suspects who are left have been solved too.
pub proof fn Costs.has_solved_parts(self, set: GroupSet, answer: Int) {
  require @has_solved(set), not @splits.is_finished(set), 0 <= answer < @splits.width
  claim @has_solved(@splits.part(best_split(@splits, set), answer, set))

  if @solved is :searched(memo) { search.finding_is_true(@splits, memo, set) }

  if @solved is :filled(full) { full.has_parts(@splits, best_split(@splits, set), set) }
}
