// The plain version, written from the spec's words. It tries every check and fix on every group
// of suspects, and has no masks, no batches and no cutoff.
import ./catalog { Action, Catalog }

type Known = Map<List<Int>, Int>

pub fn lowest_total(catalog: Catalog, opening: [Size] = []) -> Int {
  var known = Known(), branches: List<List<Int>> = [everyone(catalog)], total = 0
  for index in opening {
    action = catalog.actions[index]
    for suspects in branches {
      if is_useful(action, suspects) { total += spent_on(catalog, action, suspects) }
    }

    branches = branches.flat_map(suspects => groups_of(action, suspects))
  }

  total + branches.sum(suspects => lowest_for(catalog, suspects, edit known))
}

// Returns the action of each step in the shortest script. A tie goes to the easier action, then
// to a fix, and then to the one that's listed first.
pub fn actions_in_script(catalog: Catalog, opening: [Size] = []) -> List<Int> {
  // Each branch has its suspects, and the opening's actions that it hasn't come to yet.
  var known = Known(), waiting = Deque<(List<Int>, List<Size>)>(), actions = List<Int>()
  waiting.push_back((everyone(catalog), copy opening))
  while waiting.pop_front() is some((suspects, unmet)) {
    var ahead = copy unmet
    while ahead.first() is some(index) and not is_useful(catalog.actions[index], suspects) {
      _ = ahead.remove(0)
    }

    next: Int = if ahead.is_empty() {
      best_action(catalog, suspects, edit known) else continue
    } else {
      ahead.remove(0)
    }

    actions.push(next)
    action = catalog.actions[next]
    for group in groups_of(action, suspects).sorted_by(group => action.answer_of[group[0]]) {
      waiting.push_back((group, ahead))
    }
  }

  actions
}

fn best_action(catalog: Catalog, suspects: [Int], edit known: Known) -> Int? {
  var ranks = List<(Int, Int, Bool, Int)>()
  for index, action in catalog.actions {
    total = total_starting_with(catalog, action, suspects, edit known) else continue
    ranks.push((total, action.effort, not action.is_fix, index))
  }

  (_, _, _, best) = try ranks.min()
  best
}

fn everyone(catalog: Catalog) -> List<Int> { List.filled_by(catalog.faults.size, fault => fault) }

// Those that a fix cures don't go on.
fn groups_of(action: Action, suspects: [Int]) -> List<List<Int>> {
  suspects
    .filter(fault => not action.cures(fault))
    .group_by(fault => action.answer_of[fault])
    .values()
}

fn lowest_for(catalog: Catalog, suspects: [Int], edit known: Known) -> Int {
  if known.get(suspects) is some(total) { return total }
  var totals = List<Int>()
  for action in catalog.actions {
    if total_starting_with(catalog, action, suspects, edit known) is some(total) {
      totals.push(total)
    }
  }

  lowest = totals.min() else 0
  known[copy suspects] = lowest
  lowest
}

// Returns none if the check doesn't narrow the suspects, or the fix cures none.
fn total_starting_with(
  catalog: Catalog,
  action: Action,
  suspects: [Int],
  edit known: Known,
) -> Int? {
  if not is_useful(action, suspects) { return none }
  spent_on(catalog, action, suspects)
    + groups_of(action, suspects).sum(group => lowest_for(catalog, group, edit known))
}

fn is_useful(action: Action, suspects: [Int]) -> Bool {
  if action.is_fix { return suspects.any(fault => action.cures(fault)) }
  suspects.any(fault => action.answer_of[fault] != action.answer_of[suspects[0]])
}

fn spent_on(catalog: Catalog, action: Action, suspects: [Int]) -> Int {
  suspects.sum(fault => catalog.faults[fault].frequency * action.effort)
}
