// The plain version, written from the spec's words. It tries every check on every group of
// suspects, and has no masks, no batches and no cutoff.
import ./catalog { Catalog, Check }

type Known = Map<List<Int>, Int>

pub fn lowest_total(catalog: Catalog) -> Int {
  var known = Known()
  lowest_for(catalog, everyone(catalog), edit known)
}

// Returns the check of each step in the shortest script. A tie goes to the easier check, and then
// to the one that's listed first.
pub fn checks_asked(catalog: Catalog) -> List<Int> {
  var known = Known(), waiting = Deque<List<Int>>(), asked = List<Int>()
  waiting.push_back(everyone(catalog))
  while waiting.pop_front() is some(suspects) {
    var ranks = List<(Int, Int, Int)>()
    for index, check in catalog.checks {
      total = total_asking(catalog, check, suspects, edit known) else continue
      ranks.push((total, check.effort, index))
    }

    (_, _, best) = ranks.min() else continue
    asked.push(best)
    check = catalog.checks[best]
    for group in groups_of(check, suspects).sorted_by(group => check.answer_of[group[0]]) {
      waiting.push_back(group)
    }
  }

  asked
}

fn everyone(catalog: Catalog) -> List<Int> { List.filled_by(catalog.faults.size, fault => fault) }

fn groups_of(check: Check, suspects: [Int]) -> List<List<Int>> {
  suspects.group_by(fault => check.answer_of[fault]).values()
}

fn lowest_for(catalog: Catalog, suspects: [Int], edit known: Known) -> Int {
  if known.get(suspects) is some(total) { return total }
  var totals = List<Int>()
  for check in catalog.checks {
    if total_asking(catalog, check, suspects, edit known) is some(total) { totals.push(total) }
  }

  lowest = totals.min() else 0
  known[copy suspects] = lowest
  lowest
}

// Returns none if the check doesn't narrow the suspects.
fn total_asking(catalog: Catalog, check: Check, suspects: [Int], edit known: Known) -> Int? {
  groups = groups_of(check, suspects)
  if groups.size < 2 { return none }
  asking = suspects.sum(fault => catalog.faults[fault].frequency * check.effort)
  asking + groups.sum(group => lowest_for(catalog, group, edit known))
}
