// Turns the table of costs into the shortest script.
part proofs/shortest_with_opening, proofs/planner, proofs/shortest

import ./catalog { Action, Catalog, helps, solved }
import ./costs { Costs }
import ./fault_set { FaultId, FaultSet, has, listed }
import ./opening { actions_behind, next_action }
import ./optimum { best_split, optimum, spent_on }
import ./script { Next, Script, Step, fixes_at, is_right_ending, spent_trying }
import ./splits { GroupSet, Splits }

// A step that has its number and its action, and may not have its branches yet.
type Stub { action: Size, suspects: FaultSet }

// A customer with this fault is sent to `next` while these are the suspects. From there they only
// go forward, every step helps, and they reach an ending that lists the suspects who are left. It
// includes their fault. Either a fix has just cured them, or no action could help any more.
pub spec fn guides(
  catalog: Catalog,
  steps: [Step],
  fault: FaultId,
  next: Next,
  suspects: FaultSet,
  earliest_step: Int,
) -> Bool {
  decreases max(steps.size - earliest_step, 0)

  match next {
    :missing => false
    :ending(faults, fixes) =>
      faults == suspects and fixes.size == 0 and has(faults, fault) and is_finished(catalog, faults)
    :step(at) => {
      if at < earliest_step or at >= steps.size { return false }
      action = catalog.actions.get(steps[at].action) else return false
      answer = action.answer_of[fault]
      branch = steps[at].branches.get(answer) else return false
      remaining = action.faults_answering(answer, suspects)
      helps(action, suspects)
        and if action.cures(fault) {
          branch == :ending(remaining, []) and has(remaining, fault)
        } else {
          guides(catalog, steps, fault, branch, remaining, at + 1)
        }
    }
  }
}

pub spec fn guides_everyone(catalog: Catalog, script: Script) -> Bool {
  every fault in 0..catalog.faults.size {
    guides(catalog, script.steps, fault, script.start, catalog.all_faults(), 0)
  }
}

// The customer's ending names their fault, and costs nothing more. Their last step cured them if
// any fix could, and no step before it had.
pub spec fn ends_well(catalog: Catalog, script: Script, fault: FaultId) -> Bool {
  tried = script.tried(catalog, fault, script.steps.size)
  script.destination(catalog, fault) is :ending(faults, fixes)
    and has(faults, fault)
    and fixes.size == 0
    and script.has_just_cured(catalog, fault, script.steps.size) == catalog.is_curable(fault)
    and every at in 0..tried.size - 1 { not catalog.cures(tried[at], fault) }
}

pub spec fn all_end_well(catalog: Catalog, script: Script) -> Bool {
  every fault in 0..catalog.faults.size { ends_well(catalog, script, fault) }
}

// No check narrows the suspects, and no fix cures any.
pub spec fn is_finished(catalog: Catalog, suspects: FaultSet) -> Bool {
  every action in catalog.actions { not helps(action, suspects) }
}

// Steps are numbered in the order that they're first mentioned, so a script never goes back.
pub fn shortest_script(catalog: Catalog, opening: [Size] = []) -> Script {
  proved require catalog.has_actions(opening)
  claim terminates
  claim never panics except ["deep recursion"]
  claim succeeds == catalog.is_within_limits()
  claim if succeeds {
    guides_everyone(catalog, result) and all_end_well(catalog, result)
  }

  claim if succeeds {
    result.is_shortest(catalog, opening) and result.start is :ending(_, _) | :step(0)
  }

  costs = Costs.solve(catalog, opening)
  var stubs = List<Stub>(), steps = List<Step>()
  proof everyone_is_expected(costs)
  start = plan_next(catalog, costs, catalog.all_faults(), edit stubs)
  while steps.size < stubs.size {
    // Stubs are only ever added, so a step that's been planned stays right.
    invariant every at in 0..steps.size { is_planned(catalog, stubs, steps[at], at) }
    decreases work_in(stubs[steps.size..])

    spec before = stubs
    steps.push(plan_step(catalog, costs, steps.size, edit stubs))
    proof work_gets_done(before, stubs, steps.size - 1)
  }

  prove every fault in 0..catalog.faults.size {
    guides(catalog, steps, fault, start, catalog.all_faults(), 0)
  } by {
    plan_guides(catalog, costs, stubs, steps, fault, start, catalog.all_faults(), 0)
  }

  script = Script { start, steps }
  prove every fault in 0..catalog.faults.size { ends_well(catalog, script, fault) } by {
    guided_customer_ends_well(catalog, script, fault, 0, catalog.all_faults(), 0)
  }

  prove every fault in 0..catalog.faults.size {
    script.meets(catalog, fault, opening, script.start, catalog.all_faults())
  } by {
    plan_meets_opening(catalog, costs, stubs, script, fault, script.start, catalog.all_faults(), 0)
  }

  proof plan_has_lowest_total(catalog, costs, stubs, script)
  prove every other: Script {
    if other.serves_everyone(catalog) and other.opens_with(catalog, opening) {
      script.total(catalog) <= other.total(catalog)
    }
  } by {
    no_script_is_shorter(costs.splits, other, opening)
  }

  script
}

fn plan_step(catalog: Catalog, costs: Costs, at: Size, edit stubs: List<Stub>) -> Step {
  proved require at < stubs.size and all_best(catalog, costs, stubs)
  claim (old stubs).is_prefix_of(stubs) and all_best(catalog, costs, stubs)
  claim is_planned(catalog, stubs, result, at)
  claim work_in(stubs) < work_in(old stubs) + work_for((old stubs)[at].suspects)

  stub = stubs[at]
  action = catalog.actions[stub.action]
  var branches = List<Next>()
  for answer in 0..action.answer_count() {
    invariant 32 * (work_in(stubs) - work_in(old stubs)) <= answer * work_for(stub.suspects)

    remaining = action.faults_answering(answer, stub.suspects)
    if action.means_cured(answer) {
      branches.push(:ending(remaining, []))
      continue
    }

    proof answer_leaves_less_work(action, answer, stub.suspects)
    proof answers_stay_expected(catalog, costs, stub, answer)
    branches.push(plan_next(catalog, costs, remaining, edit stubs))
  }

  Step { action: stub.action, branches }
}

// Returns where these suspects go next, and adds a stub if they need a step.
fn plan_next(catalog: Catalog, costs: Costs, suspects: FaultSet, edit stubs: List<Stub>) -> Next {
  proved require all_best(catalog, costs, stubs) and (suspects == 0 or is_expected(costs, suspects))
  claim (old stubs).is_prefix_of(stubs) and all_best(catalog, costs, stubs)
  claim receives(catalog, stubs, result, suspects, (old stubs).size)
  claim work_in(stubs) <= work_in(old stubs) + work_for(suspects)
  claim if result is :step(at) { at == (old stubs).size }

  if suspects == 0 { return :missing }
  action = next_action(catalog, costs.opening, suspects)
    else best_action(catalog, costs, suspects)
    else return :ending(suspects, [])
  stubs.push(Stub { action, suspects })
  :step(stubs.size - 1)
}

// Returns none if no check narrows the suspects, and no fix cures any.
fn best_action(catalog: Catalog, costs: Costs, suspects: FaultSet) -> Size? {
  proved require identical(costs.splits.catalog, catalog) and costs.covers(suspects)
  proved require actions_behind(catalog, costs.opening, suspects) == costs.opening.size
  claim if result is some(action) {
    is_best(catalog, costs, Stub { action, suspects })
  } else {
    is_finished(catalog, suspects)
  }

  proof if costs.splits.curable == 0 {
    costs.splits.none_is_curable(costs.splits.groups_with(suspects))
  }

  if suspects.count_ones() < 2 and costs.splits.curable == 0 { return none }
  if not catalog.actions.any(action => action.helps(suspects)) { return none }

  proof best_action_helps(catalog, costs, suspects)
  costs.best_action(suspects)
}
