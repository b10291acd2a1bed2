// Why the planned script is the shortest. Its total is the optimum for all the groups, and that of
// any other script with the same opening is at least as high.
part of planner

// Where a customer is, what they've tried, and how many more numbered steps they may take.
spec data Stage { place: Next, tried: List<Size>, left: Int }

spec fn Stage.is_at_step(self) -> Bool { @left > 0 and @place is :step(_) }

spec fn Stage.moved_to(self, script: Script, next: Next) -> Stage {
  Stage { place: next, tried: @tried + script.tried_at(@place), left: @left - 1 }
}

spec fn first_stage(script: Script) -> Stage {
  Stage { place: script.start, tried: [], left: script.steps.size }
}

// What a customer spends from this stage on, and whether they get to a right ending.
spec fn spent_from(script: Script, catalog: Catalog, fault: FaultId, stage: Stage) -> Int {
  decreases max(stage.left, 0)
  claim result >= 0

  if not stage.is_at_step() {
    return spent_trying(catalog, fault, fixes_at(stage.place), stage.tried)
  }

  next = stage.moved_to(script, script.after(catalog, fault, stage.place))
  (script.action_at(catalog, stage.place)?.effort else 0) + spent_from(script, catalog, fault, next)
}

spec fn is_served_from(script: Script, catalog: Catalog, fault: FaultId, stage: Stage) -> Bool {
  decreases max(stage.left, 0)

  if not stage.is_at_step() {
    return is_right_ending(catalog, fault, stage.place, stage.tried)
  }

  next = stage.moved_to(script, script.after(catalog, fault, stage.place))
  is_served_from(script, catalog, fault, next)
}

proof fn journeys_join(script: Script, catalog: Catalog, fault: FaultId, taken: Int) {
  spec stage = Stage {
    place: script.place(catalog, fault, taken),
    tried: script.tried(catalog, fault, taken),
    left: script.steps.size - taken,
  }

  require 0 <= taken <= script.steps.size
  decreases script.steps.size - taken

  claim is_served_from(script, catalog, fault, stage) == script.serves(catalog, fault)
  claim script.spent(catalog, fault, taken) + spent_from(script, catalog, fault, stage)
    == script.effort(catalog, fault)

  if taken < script.steps.size { journeys_join(script, catalog, fault, taken + 1) }
}

proof fn alike_try_the_same(
  catalog: Catalog,
  a: FaultId,
  b: FaultId,
  fixes: [Size],
  tried: [Size],
) {
  require catalog.are_alike(a, b, :checks_or_fixes)
  decreases fixes.size
  claim spent_trying(catalog, a, fixes, tried) == spent_trying(catalog, b, fixes, tried)

  if fixes.size > 0 {
    alike_try_the_same(catalog, a, b, fixes[1..], tried + [fixes[0]])
  }
}

proof fn alike_spend_the_same(
  script: Script,
  catalog: Catalog,
  a: FaultId,
  b: FaultId,
  stage: Stage,
) {
  require catalog.are_alike(a, b, :checks_or_fixes)
  decreases max(stage.left, 0)
  claim spent_from(script, catalog, a, stage) == spent_from(script, catalog, b, stage)

  if stage.is_at_step() {
    next = stage.moved_to(script, script.after(catalog, a, stage.place))
    alike_spend_the_same(script, catalog, a, b, next)
  } else {
    alike_try_the_same(catalog, a, b, fixes_at(stage.place), stage.tried)
  }
}

spec fn share_of(splits: Splits, script: Script, stage: Stage, group: Int) -> Int {
  opaque

  claim result >= 0

  splits.weight(group) * spent_from(script, splits.catalog, splits.member_of(group), stage)
}

spec fn total_from(splits: Splits, script: Script, set: GroupSet, stage: Stage) -> Int {
  claim result >= 0

  listed(set).sum(group => share_of(splits, script, stage, group))
}

spec fn faults_total(catalog: Catalog, script: Script, faults: FaultSet) -> Int {
  listed(faults).sum(
    fault => catalog.frequency(fault) * spent_from(script, catalog, fault, first_stage(script))
  )
}

proof fn groups_stand_for_faults(splits: Splits, script: Script, set: GroupSet) {
  require splits.has_all(set)
  decreases set
  claim total_from(splits, script, set, first_stage(script))
    == faults_total(splits.catalog, script, splits.faults_in(set))

  (catalog, start) = (splits.catalog, first_stage(script))
  if set != 0 {
    fault_set.first_member(set)
    (group, rest) = (set.trailing_zeros(), fault_set.without_first(set))
    groups_stand_for_faults(splits, script, rest)
    splits.first_group_is_apart(set)
    fault_set.sum_of_union(
      splits.groups[group],
      splits.faults_in(rest),
      fault => catalog.frequency(fault) * spent_from(script, catalog, fault, start),
    )
    each_spends = spent_from(script, catalog, splits.member_of(group), start)
    prove every fault in listed(splits.groups[group]) {
      spent_from(script, catalog, fault, start) == each_spends
    } by {
      splits.is_in_one_group(group, fault)
      splits.is_like_its_group(fault)
      alike_spend_the_same(script, catalog, fault, splits.member_of(group), start)
    }

    sum_scaled(
      listed(splits.groups[group]),
      each_spends,
      fault => catalog.frequency(fault),
      fault => catalog.frequency(fault) * spent_from(script, catalog, fault, start),
    )
    prove share_of(splits, script, start, group)
      == faults_total(catalog, script, splits.groups[group])
  }
}

proof fn total_is_by_groups(splits: Splits, script: Script) {
  claim script.total(splits.catalog)
    == total_from(splits, script, splits.everyone(), first_stage(script))

  catalog = splits.catalog
  groups_stand_for_faults(splits, script, splits.everyone())
  splits.everyone_has_all_faults()
  fault_set.lists_first(catalog.faults.size)
  prove every fault in 0..catalog.faults.size {
    script.effort(catalog, fault) == spent_from(script, catalog, fault, first_stage(script))
  } by {
    journeys_join(script, catalog, fault, 0)
  }

  prove listed(catalog.all_faults()) == range_list(0, catalog.faults.size)
}

spec fn branch_of(script: Script, at: Int, answer: Int) -> Next {
  step = script.steps.get(at) else return :missing
  step.branches.get(answer) else :missing
}

// The stage after this answer. Each of an ending's fixes counts as a step with just one way on.
spec fn Stage.after(self, script: Script, answer: Int) -> Stage {
  if @place is :step(at) { return @moved_to(script, branch_of(script, at, answer)) }
  :ending(faults, fixes) = @place else return self
  fix = fixes.first() else return self
  Stage { place: :ending(faults, fixes[1..]), tried: @tried + [fix], left: @left }
}

// The action that's paid for at this stage.
spec fn Stage.action(self, script: Script) -> Size? {
  if @place is :step(at) {
    return if @left > 0 { script.steps.get(at)?.action } else { none }
  }

  fix = fixes_at(@place).first() else return none
  if @tried.has(fix) { none } else { fix }
}

spec fn are_uncured(splits: Splits, set: GroupSet, stage: Stage) -> Bool {
  every group in listed(set) {
    not splits.catalog.any_cures(stage.tried, splits.member_of(group))
  }
}

// All of the set take this split next. At an ending, that's only so if none of them is cured yet.
spec fn takes(splits: Splits, script: Script, set: GroupSet, stage: Stage, split: Int) -> Bool {
  splits.has_all(set)
    and 0 <= split < splits.actions.size
    and stage.action(script) == splits.actions[split]
    and (stage.is_at_step() or are_uncured(splits, set, stage))
}

proof fn cures_add_up(catalog: Catalog, fault: FaultId, tried: [Size], fixes: [Size]) {
  require fixes.size > 0
  claim catalog.any_cures(tried + [fixes[0]], fault)
    == (catalog.any_cures(tried, fault) or catalog.cures(fixes[0], fault))
  claim catalog.any_cures(fixes, fault)
    == (catalog.cures(fixes[0], fault) or catalog.any_cures(fixes[1..], fault))
}

proof fn group_takes_step(
  splits: Splits,
  script: Script,
  set: GroupSet,
  stage: Stage,
  split: Int,
  group: FaultId,
) {
  spec (catalog, fault) = (splits.catalog, splits.member_of(group))
  spec next = stage.after(script, splits.answer(split, group))

  require takes(splits, script, set, stage, split), has(set, group)

  claim spent_from(script, catalog, fault, stage)
    == splits.effort(split) + spent_from(script, catalog, fault, next)
  claim is_served_from(script, catalog, fault, stage)
    == is_served_from(script, catalog, fault, next)
  claim catalog.any_cures(next.tried, fault)
    == (catalog.any_cures(stage.tried, fault) or splits.cures(split, group))

  splits.stands_for_action(split)
  splits.members_are_groups(set)
  fault_set.lists_all(set)
  prove next.tried == stage.tried + [splits.actions[split]]
  if stage.is_at_step() {
    cures_add_up(catalog, fault, stage.tried, [splits.actions[split]])
    prove next == stage.moved_to(script, script.after(catalog, fault, stage.place))
  } else {
    prove listed(set).has(group)
    cures_add_up(catalog, fault, stage.tried, fixes_at(stage.place))
  }
}

// What those who give this answer, and go on, spend afterward.
spec fn total_after(
  splits: Splits,
  script: Script,
  set: GroupSet,
  stage: Stage,
  split: Int,
  answer: Int,
) -> Int {
  total_from(splits, script, splits.part(split, answer, set), stage.after(script, answer))
}

// Everyone pays for the step, and then those it cures and each part go their own way.
proof fn one_step(splits: Splits, script: Script, set: GroupSet, stage: Stage, split: Int) {
  require takes(splits, script, set, stage, split)
  claim total_from(splits, script, set, stage)
    == spent_on(splits, split, set)
      + total_from(splits, script, splits.cured(split, set), stage.after(script, solved))
      + range_list(0, splits.width)
        .sum(answer => total_after(splits, script, set, stage, split, answer))

  answers = range_list(0, splits.width)
  prove every answer in answers {
    part = splits.part(split, answer, set)
    total_from(splits, script, part, stage)
      == spent_on(splits, split, part) + total_after(splits, script, set, stage, split, answer)
  } by {
    splits.parts_follow_answers(split, answer, set)
    one_answer(splits, script, set, stage, split, answer, splits.part(split, answer, set))
  }

  splits.stands_for_action(split)
  splits.members_are_groups(set)
  one_answer(splits, script, set, stage, split, solved, splits.cured(split, set))
  splits.sum_by_parts(split, set, group => share_of(splits, script, stage, group))
  optimum.spending_adds_up(splits, split, split, set)
  sum_same(
    answers,
    answer => total_from(splits, script, splits.part(split, answer, set), stage),
    answer => spent_on(splits, split, splits.part(split, answer, set))
      + total_after(splits, script, set, stage, split, answer),
  )
}

proof fn one_answer(
  splits: Splits,
  script: Script,
  set: GroupSet,
  stage: Stage,
  split: Int,
  answer: Int,
  part: GroupSet,
) {
  spec next = stage.after(script, answer)

  require takes(splits, script, set, stage, split)
  require every group in listed(part) { has(set, group) and splits.answer(split, group) == answer }

  claim total_from(splits, script, part, stage)
    == spent_on(splits, split, part) + total_from(splits, script, part, next)

  prove every group in listed(part) {
    share_of(splits, script, stage, group) - share_of(splits, script, next, group)
      == splits.effort(split) * splits.weight(group)
  } by {
    group_takes_step(splits, script, set, stage, split, group)
  }

  sum_scaled(
    listed(part),
    splits.effort(split),
    group => splits.weight(group),
    group => share_of(splits, script, stage, group) - share_of(splits, script, next, group),
  )
}

// None of the set is cured yet, and all of them get to a right ending.
spec fn serves_all(splits: Splits, script: Script, set: GroupSet, stage: Stage) -> Bool {
  are_uncured(splits, set, stage) and every group in listed(set) {
    is_served_from(script, splits.catalog, splits.member_of(group), stage)
  }
}

proof fn part_is_served(
  splits: Splits,
  script: Script,
  set: GroupSet,
  stage: Stage,
  split: Int,
  answer: Int,
) {
  spec part = splits.part(split, answer, set)
  spec next = stage.after(script, answer)

  require takes(splits, script, set, stage, split), 0 <= answer < splits.width
  require serves_all(splits, script, set, stage)

  claim serves_all(splits, script, part, next)

  splits.parts_follow_answers(split, answer, set)
  prove every group in listed(part) {
    is_served_from(script, splits.catalog, splits.member_of(group), next)
      and not splits.catalog.any_cures(next.tried, splits.member_of(group))
  } by {
    fault_set.lists_all(set)
    prove listed(set).has(group)
    group_takes_step(splits, script, set, stage, split, group)
  }
}

// An ending's fix that has been tried, or isn't in the catalog, changes nothing.
proof fn fix_is_skipped(splits: Splits, script: Script, set: GroupSet, stage: Stage) {
  spec next = stage.after(script, 0)
  spec fixes = fixes_at(stage.place)

  require serves_all(splits, script, set, stage), fixes.size > 0
  require stage.tried.has(fixes[0]) or fixes[0] >= splits.catalog.actions.size

  claim serves_all(splits, script, set, next)
  claim total_from(splits, script, set, stage) == total_from(splits, script, set, next)

  prove every group in listed(set) {
    fault = splits.member_of(group)
    is_served_from(script, splits.catalog, fault, next)
      and not splits.catalog.any_cures(next.tried, fault)
      and share_of(splits, script, stage, group) == share_of(splits, script, next, group)
  } by {
    fault = splits.member_of(group)
    cures_add_up(splits.catalog, fault, stage.tried, fixes)
    prove spent_from(script, splits.catalog, fault, stage)
      == spent_from(script, splits.catalog, fault, next)
  }
}

// With nothing more to try, nobody can have a fix, and two groups can't share a right ending.
proof fn last_stage_is_finished(splits: Splits, script: Script, set: GroupSet, stage: Stage) {
  require splits.has_all(set), serves_all(splits, script, set, stage)
  require fixes_at(stage.place).size == 0
  require not stage.is_at_step() or script.action_at(splits.catalog, stage.place) is none
  claim splits.is_finished(set)

  catalog = splits.catalog
  fault_set.lists_all(set)
  splits.members_are_groups(set)
  prove every group in listed(set) {
    is_right_ending(catalog, splits.member_of(group), stage.place, stage.tried)
      and not catalog.is_curable(splits.member_of(group))
      and not has(splits.curable, group)
  } by {
    splits.curable_is_by_member(group)
    prove not is_served_from(
      script,
      catalog,
      splits.member_of(group),
      stage.moved_to(script, :missing),
    )
  }

  fault_set.same_members(set & splits.curable, 0)
  if set.count_ones() >= 2 {
    (a, b) = (splits.member_of(listed(set)[0]), splits.member_of(listed(set)[1]))
    splits.groups_differ(listed(set)[0], listed(set)[1])
    prove is_right_ending(catalog, a, stage.place, stage.tried)
      and is_right_ending(catalog, b, stage.place, stage.tried)
    prove catalog.are_alike(b, a, :checks_alone)
  }
}

proof fn costs_at_least_optimum(splits: Splits, script: Script, set: GroupSet, stage: Stage) {
  require splits.has_all(set), serves_all(splits, script, set, stage)
  decreases (max(stage.left, 0), fixes_at(stage.place).size)
  claim optimum(splits, set) <= total_from(splits, script, set, stage)

  if stage.action(script) is some(action) and action < splits.catalog.actions.size {
    split = splits.split_for(action)
    answers = range_list(0, splits.width)
    prove every answer in answers {
      optimum(splits, splits.part(split, answer, set))
        <= total_after(splits, script, set, stage, split, answer)
    } by {
      part_is_served(splits, script, set, stage, split, answer)
      part = splits.part(split, answer, set)
      costs_at_least_optimum(splits, script, part, stage.after(script, answer))
    }

    one_step(splits, script, set, stage, split)
    optimum.is_lowest(splits, split, set)
    sum_le(
      answers,
      answer => optimum(splits, splits.part(split, answer, set)),
      answer => total_after(splits, script, set, stage, split, answer),
    )
  } else if fixes_at(stage.place).size > 0 {
    fix_is_skipped(splits, script, set, stage)
    costs_at_least_optimum(splits, script, set, stage.after(script, 0))
  } else {
    last_stage_is_finished(splits, script, set, stage)
    optimum.finished_set_is_free(splits, set)
  }
}

proof fn no_script_is_shorter(splits: Splits, script: Script, opening: [Size]) {
  require splits.catalog.has_actions(opening)
  require script.serves_everyone(splits.catalog), script.opens_with(splits.catalog, opening)
  claim optimum_from(splits, opening, 0, splits.everyone()) <= script.total(splits.catalog)

  splits.members_are_groups(splits.everyone())
  prove every group in listed(splits.everyone()) {
    is_served_from(script, splits.catalog, splits.member_of(group), first_stage(script))
  } by {
    journeys_join(script, splits.catalog, splits.member_of(group), 0)
  }

  splits.everyone_has_all_faults()
  opening_is_paid(splits, script, opening, 0, splits.everyone(), first_stage(script))
  total_is_by_groups(splits, script)
}

spec fn is_plan(catalog: Catalog, costs: Costs, stubs: [Stub], steps: [Step]) -> Bool {
  steps.size == stubs.size
    and all_best(catalog, costs, stubs)
    and every at in 0..steps.size { is_planned(catalog, stubs, steps[at], at) }
}

proof fn stopping_is_free(splits: Splits, script: Script, set: GroupSet, stage: Stage) {
  require set == 0 or (stage.place is not :step(_) and fixes_at(stage.place).size == 0)
  claim total_from(splits, script, set, stage) == 0

  prove every group in listed(set) { share_of(splits, script, stage, group) == 0 } by {
    unfold share_of(splits, script, stage, group)
  }
}

proof fn plan_costs_optimum(
  catalog: Catalog,
  costs: Costs,
  stubs: [Stub],
  script: Script,
  set: GroupSet,
  stage: Stage,
  earliest_step: Int,
  done: Int,
) {
  spec splits = costs.splits
  spec behind = actions_behind(catalog, costs.opening, splits.faults_in(set))

  require is_plan(catalog, costs, stubs, script.steps),
    splits.has_all(set),
    stage.left >= script.steps.size - earliest_step
  require receives(catalog, stubs, stage.place, splits.faults_in(set), earliest_step)
  require 0 <= done <= behind
  decreases (max(script.steps.size - earliest_step, 0), costs.opening.size - done)

  claim total_from(splits, script, set, stage) <= optimum_from(splits, costs.opening, done, set)

  if done < behind {
    plan_costs_optimum(catalog, costs, stubs, script, set, stage, earliest_step, done + 1)
  } else if stage.place is :step(at) {
    splits.groups_come_back(set)
    prove is_best(catalog, costs, stubs[at]) and is_planned(catalog, stubs, script.steps[at], at)
    (best, later) = (split_at(splits, costs.opening, done, set), min(done + 1, costs.opening.size))
    action = catalog.actions[splits.actions[best]]
    answers = range_list(0, splits.width)
    prove every answer in answers {
      total_after(splits, script, set, stage, best, answer)
        <= optimum_from(splits, costs.opening, later, splits.part(best, answer, set))
    } by {
      (part, next) = (splits.part(best, answer, set), stage.after(script, answer))
      splits.part_has_its_faults(best, answer, set)
      if answer >= action.answer_count() or (action.is_fix and answer == solved) {
        stopping_is_free(splits, script, part, next)
      } else {
        suspects = splits.faults_in(set)
        opening.answer_moves_on(catalog, costs.opening, suspects, splits.actions[best], answer)
        plan_costs_optimum(catalog, costs, stubs, script, part, next, at + 1, later)
      }
    }

    stopping_is_free(splits, script, splits.cured(best, set), stage.after(script, solved))
    one_step(splits, script, set, stage, best)
    optimum_takes_step(splits, costs.opening, done, set)
  } else {
    stopping_is_free(splits, script, set, stage)
  }
}

proof fn guided_customer_is_served(
  catalog: Catalog,
  script: Script,
  fault: FaultId,
  stage: Stage,
  suspects: FaultSet,
  earliest_step: Int,
) {
  require guides(catalog, script.steps, fault, stage.place, suspects, earliest_step),
    stage.left >= script.steps.size - earliest_step
  require every other in 0..fault_set.max_faults {
    not has(suspects, other) or other < catalog.faults.size
  }

  decreases max(script.steps.size - earliest_step, 0)
  claim is_served_from(script, catalog, fault, stage)

  if stage.place is :step(at) {
    action = catalog.actions[script.steps[at].action]
    next = stage.moved_to(script, script.after(catalog, fault, stage.place))
    if not action.cures(fault) {
      remaining = action.faults_answering(action.answer_of[fault], suspects)
      guided_customer_is_served(catalog, script, fault, next, remaining, at + 1)
    }
  }
}

proof fn plan_has_lowest_total(catalog: Catalog, costs: Costs, stubs: [Stub], script: Script) {
  spec splits = costs.splits

  require is_plan(catalog, costs, stubs, script.steps),
    receives(catalog, stubs, script.start, catalog.all_faults(), 0)
  require every fault in 0..catalog.faults.size {
    guides(catalog, script.steps, fault, script.start, catalog.all_faults(), 0)
  }

  claim script.serves_everyone(catalog)
    and script.total(catalog) <= optimum_from(splits, costs.opening, 0, splits.everyone())

  prove every fault in 0..catalog.faults.size { script.serves(catalog, fault) } by {
    guided_customer_is_served(catalog, script, fault, first_stage(script), catalog.all_faults(), 0)
    journeys_join(script, catalog, fault, 0)
  }

  splits.everyone_has_all_faults()
  plan_costs_optimum(catalog, costs, stubs, script, splits.everyone(), first_stage(script), 0, 0)
  total_is_by_groups(splits, script)
}
