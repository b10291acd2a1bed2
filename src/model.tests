// The plain version, written from the spec's words. It tries every check on every group of
// suspects, and has no masks, no batches and no cutoff.
import ./catalog { Catalog }

pub fn lowest_total(catalog: Catalog) -> Int {
  var known = Map<List<Int>, Int>()
  lowest_for(catalog, List.filled_by(catalog.faults.size, fault => fault), edit known)
}

fn lowest_for(catalog: Catalog, suspects: [Int], edit known: Map<List<Int>, Int>) -> Int {
  if known.get(suspects) is some(total) { return total }
  var totals = List<Int>()
  for check in catalog.checks {
    groups = suspects.group_by(fault => check.answer_of[fault]).values()
    if groups.size < 2 { continue }
    asking = suspects.sum(fault => catalog.faults[fault].frequency * check.effort)
    totals.push(asking + groups.sum(group => lowest_for(catalog, group, edit known)))
  }

  lowest = totals.min() else 0
  known[copy suspects] = lowest
  lowest
}
