// Why the planned script guides every customer. Each step is right for the suspects that its
// stub records, and each branch hands its suspects on to a later stub or to an ending.
part of planner

// The stub has the opening's next action, or else the action that gives its suspects the lowest
// total. Either way, it helps them.
spec fn is_best(catalog: Catalog, costs: Costs, stub: Stub) -> Bool {
  groups = costs.splits.groups_with(stub.suspects)
  done = actions_behind(catalog, costs.opening, stub.suspects)
  is_expected(costs, stub.suspects)
    and stub.action < catalog.actions.size
    and helps(catalog.actions[stub.action], stub.suspects)
    and if done < costs.opening.size {
      costs.opening[done] == stub.action
    } else {
      not costs.splits.is_finished(groups)
        and costs.splits.actions.get(best_split(costs.splits, groups)) == stub.action
    }
}

spec fn all_best(catalog: Catalog, costs: Costs, stubs: [Stub]) -> Bool {
  identical(costs.splits.catalog, catalog)
    and costs.covers_opening()
    and every stub in stubs { is_best(catalog, costs, stub) }
}

proof fn best_action_helps(catalog: Catalog, costs: Costs, suspects: FaultSet) {
  spec splits = costs.splits
  spec groups = splits.groups_with(suspects)

  require identical(splits.catalog, catalog),
    costs.covers(suspects),
    not is_finished(catalog, suspects)

  claim not splits.is_finished(groups)
  claim catalog.action_helps(splits.actions[best_split(splits, groups)], suspects)

  if splits.is_finished(groups) { splits.nothing_helps(groups) }
  splits.helps_its_faults(best_split(splits, groups), groups)
}

proof fn answers_stay_expected(catalog: Catalog, costs: Costs, stub: Stub, answer: Int) {
  spec splits = costs.splits
  spec groups = splits.groups_with(stub.suspects)
  spec remaining = catalog.actions[stub.action].going_on(answer, stub.suspects)

  require identical(splits.catalog, catalog), costs.covers_opening(), is_best(catalog, costs, stub)
  require 0 <= answer < catalog.actions[stub.action].answer_count()

  claim remaining == 0 or is_expected(costs, remaining)

  done = actions_behind(catalog, costs.opening, stub.suspects)
  split = split_at(splits, costs.opening, done, groups)
  part = splits.part(split, answer, groups)
  splits.part_has_its_faults(split, answer, groups)
  splits.groups_come_back(part)
  opening.answer_moves_on(catalog, costs.opening, stub.suspects, stub.action, answer)
  if done == costs.opening.size {
    costs.has_solved_parts(groups, answer)
  } else if part != 0 {
    splits.part_goes_on(costs.opening, done, groups, answer)
    left_set_is_expected(costs, done + 1, part)
  }
}

// `next` was planned for just these suspects.
spec fn receives(
  catalog: Catalog,
  stubs: [Stub],
  next: Next,
  suspects: FaultSet,
  earliest_step: Int,
) -> Bool {
  match next {
    :missing => suspects == 0
    :ending(faults, fixes) =>
      faults == suspects and fixes.size == 0 and is_finished(catalog, faults)
    :step(at) => earliest_step <= at < stubs.size and stubs[at].suspects == suspects
  }
}

spec fn is_planned(catalog: Catalog, stubs: [Stub], step: Step, at: Int) -> Bool {
  stub = stubs.get(at) else return false
  action = catalog.actions.get(stub.action) else return false
  step.action == stub.action
    and step.branches.size == action.answer_count()
    and every answer in 0..step.branches.size {
      remaining = action.faults_answering(answer, stub.suspects)
      if action.is_fix and answer == solved {
        step.branches[answer] == :ending(remaining, [])
      } else {
        receives(catalog, stubs, step.branches[answer], remaining, at + 1)
      }
    }
}

proof fn plan_guides(
  catalog: Catalog,
  costs: Costs,
  stubs: [Stub],
  steps: [Step],
  fault: FaultId,
  next: Next,
  suspects: FaultSet,
  earliest_step: Int,
) {
  require steps.size == stubs.size, all_best(catalog, costs, stubs)
  require every at in 0..steps.size { is_planned(catalog, stubs, steps[at], at) }
  require fault < catalog.faults.size, has(suspects, fault)
  require receives(catalog, stubs, next, suspects, earliest_step)
  claim guides(catalog, steps, fault, next, suspects, earliest_step)
  decreases max(steps.size - earliest_step, 0)

  if next is :step(at) and not catalog.actions[steps[at].action].cures(fault) {
    action = catalog.actions[steps[at].action]
    answer = action.answer_of[fault]
    remaining = action.faults_answering(answer, suspects)
    plan_guides(catalog, costs, stubs, steps, fault, steps[at].branches[answer], remaining, at + 1)
  }
}

proof fn stays_put(catalog: Catalog, script: Script, fault: FaultId, taken: Int, later: Int) {
  require 0 <= taken <= later, script.place(catalog, fault, taken) is :ending(_, _)
  decreases later
  claim script.place(catalog, fault, later) == script.place(catalog, fault, taken)
  claim script.tried(catalog, fault, later) == script.tried(catalog, fault, taken)

  if later > taken { stays_put(catalog, script, fault, taken, later - 1) }
}

proof fn guided_customer_ends_well(
  catalog: Catalog,
  script: Script,
  fault: FaultId,
  taken: Int,
  suspects: FaultSet,
  earliest_step: Int,
) {
  spec place = script.place(catalog, fault, taken)

  require fault < catalog.faults.size, 0 <= taken <= earliest_step <= script.steps.size
  require guides(catalog, script.steps, fault, place, suspects, earliest_step)
  require not catalog.any_cures(script.tried(catalog, fault, taken), fault)
  decreases script.steps.size - earliest_step

  claim ends_well(catalog, script, fault)

  if place is :step(at) {
    action = catalog.actions[script.steps[at].action]
    if action.cures(fault) {
      stays_put(catalog, script, fault, taken + 1, script.steps.size)
    } else {
      remaining = action.faults_answering(action.answer_of[fault], suspects)
      guided_customer_ends_well(catalog, script, fault, taken + 1, remaining, at + 1)
    }
  } else {
    stays_put(catalog, script, fault, taken, script.steps.size)
  }
}

// Planning ends, since an action has fewer than 32 answers, and each leaves fewer suspects.
spec fn work_for(suspects: FaultSet) -> Int {
  opaque

  claim result >= 1

  1 << (5 * suspects.count_ones())
}

spec fn work_in(stubs: [Stub]) -> Int {
  claim result >= 0

  stubs.sum(stub => work_for(stub.suspects))
}

proof fn answer_leaves_less_work(action: Action, answer: Int, suspects: FaultSet) {
  spec remaining = action.faults_answering(answer, suspects)

  require helps(action, suspects), not action.is_fix or answer != solved

  claim 32 * work_for(remaining) <= work_for(suspects)

  fault_set.subset_has_fewer(remaining, suspects)
  prove remaining != suspects
  prove suspects & ~remaining != 0
  shift_of_sum(
    5 * remaining.count_ones() + 5,
    5 * (suspects.count_ones() - remaining.count_ones() - 1),
  )
}

proof fn work_gets_done(before: [Stub], after: [Stub], at: Int) {
  require 0 <= at < before.size,
    before.is_prefix_of(after),
    work_in(after) < work_in(before) + work_for(before[at].suspects)
  claim work_in(after[at + 1..]) < work_in(before[at..])

  prove before == before[..at] + before[at..]
    and after == before[..at] + [before[at]] + after[at + 1..]
}
