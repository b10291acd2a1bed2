// The plain version, written from the spec's words. It tries every script, and has no masks, no
// table and no shortcuts.
import ./catalog { Catalog }

pub fn lowest_total(catalog: Catalog) -> Int {
  lowest_for(catalog, List.filled_by(catalog.faults.size, fault => fault))
}

fn lowest_for(catalog: Catalog, suspects: [Int]) -> Int {
  var totals = List<Int>()
  for check in catalog.checks {
    groups = suspects.group_by(fault => check.answer_of[fault]).values()
    if groups.size < 2 { continue }
    asking = suspects.sum(fault => catalog.faults[fault].frequency * check.effort)
    totals.push(asking + groups.sum(group => lowest_for(catalog, group)))
  }

  totals.min() else 0
}
