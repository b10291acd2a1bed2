// The plain version, written from the spec's words. It tries every check and fix on every group
// of suspects, and has no masks, no batches and no cutoff.
import ./catalog { Catalog, Check }

type Known = Map<List<Int>, Int>

pub fn lowest_total(catalog: Catalog) -> Int {
  var known = Known()
  lowest_for(catalog, everyone(catalog), edit known)
}

// Returns the check or fix of each step in the shortest script. A tie goes to the easier step, then
// to a fix, and then to the one that's listed first.
pub fn checks_asked(catalog: Catalog) -> List<Int> {
  var known = Known(), waiting = Deque<List<Int>>(), asked = List<Int>()
  waiting.push_back(everyone(catalog))
  while waiting.pop_front() is some(suspects) {
    var ranks = List<(Int, Int, Bool, Int)>()
    for index, check in catalog.checks {
      total = total_asking(catalog, check, suspects, edit known) else continue
      ranks.push((total, check.effort, not check.is_fix, index))
    }

    (_, _, _, best) = ranks.min() else continue
    asked.push(best)
    check = catalog.checks[best]
    for group in groups_of(check, suspects).sorted_by(group => check.answer_of[group[0]]) {
      waiting.push_back(group)
    }
  }

  asked
}

fn everyone(catalog: Catalog) -> List<Int> { List.filled_by(catalog.faults.size, fault => fault) }

// Those that a fix cures don't go on.
fn groups_of(check: Check, suspects: [Int]) -> List<List<Int>> {
  suspects
    .filter(fault => not check.cures(fault))
    .group_by(fault => check.answer_of[fault])
    .values()
}

fn lowest_for(catalog: Catalog, suspects: [Int], edit known: Known) -> Int {
  if known.get(suspects) is some(total) { return total }
  var totals = List<Int>()
  for check in catalog.checks {
    if total_asking(catalog, check, suspects, edit known) is some(total) { totals.push(total) }
  }

  lowest = totals.min() else 0
  known[copy suspects] = lowest
  lowest
}

// Returns none if the check doesn't narrow the suspects, or the fix cures none.
fn total_asking(catalog: Catalog, check: Check, suspects: [Int], edit known: Known) -> Int? {
  groups = groups_of(check, suspects)
  is_useful = if check.is_fix { suspects.any(fault => check.cures(fault)) } else { groups.size > 1 }
  if not is_useful { return none }
  asking = suspects.sum(fault => catalog.faults[fault].frequency * check.effort)
  asking + groups.sum(group => lowest_for(catalog, group, edit known))
}
