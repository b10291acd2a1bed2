// Why the planned script is the shortest. Its total is the optimum for all the groups, and that of
// any other script is at least as high.
part of planner

// Where a customer gets to from this place within so many questions, and what they spend on it.
spec fn onward(
  script: Script,
  catalog: Catalog,
  fault: FaultId,
  place: Next,
  questions: Int,
) -> Next {
  if questions <= 0 { return place }
  onward(script, catalog, fault, script.after(catalog, fault, place), questions - 1)
}

spec fn spent_from(
  script: Script,
  catalog: Catalog,
  fault: FaultId,
  place: Next,
  questions: Int,
) -> Int {
  claim result >= 0

  if questions <= 0 { return 0 }
  (script.check_at(catalog, place)?.effort else 0)
    + spent_from(script, catalog, fault, script.after(catalog, fault, place), questions - 1)
}

proof fn journeys_join(script: Script, catalog: Catalog, fault: FaultId, asked: Int, more: Int) {
  spec place = script.place(catalog, fault, asked)

  require asked >= 0, more >= 0
  decreases more

  claim onward(script, catalog, fault, place, more) == script.place(catalog, fault, asked + more)
  claim script.spent(catalog, fault, asked) + spent_from(script, catalog, fault, place, more)
    == script.spent(catalog, fault, asked + more)

  if more > 0 { journeys_join(script, catalog, fault, asked + 1, more - 1) }
}

proof fn stays_put(script: Script, catalog: Catalog, fault: FaultId, place: Next, questions: Int) {
  require place is not :step(_) or questions <= 0
  claim onward(script, catalog, fault, place, questions) == place
    and spent_from(script, catalog, fault, place, questions) == 0

  if questions > 0 { stays_put(script, catalog, fault, place, questions - 1) }
}

proof fn alike_spend_the_same(
  script: Script,
  catalog: Catalog,
  a: FaultId,
  b: FaultId,
  place: Next,
  questions: Int,
) {
  require catalog.are_alike(a, b, :checks_or_fixes)
  claim spent_from(script, catalog, a, place, questions)
    == spent_from(script, catalog, b, place, questions)

  if questions > 0 {
    alike_spend_the_same(script, catalog, a, b, script.after(catalog, a, place), questions - 1)
  }
}

spec fn share_of(splits: Splits, script: Script, place: Next, questions: Int, group: Int) -> Int {
  opaque

  claim result >= 0

  splits.weight(group)
    * spent_from(script, splits.catalog, splits.member_of(group), place, questions)
}

spec fn total_from(
  splits: Splits,
  script: Script,
  set: GroupSet,
  place: Next,
  questions: Int,
) -> Int {
  claim result >= 0

  listed(set).sum(group => share_of(splits, script, place, questions, group))
}

spec fn faults_total(catalog: Catalog, script: Script, faults: FaultSet) -> Int {
  listed(faults).sum(
    fault => catalog.frequency(fault)
      * spent_from(script, catalog, fault, script.start, script.steps.size)
  )
}

proof fn groups_stand_for_faults(splits: Splits, script: Script, set: GroupSet) {
  require splits.has_all(set)
  decreases set
  claim total_from(splits, script, set, script.start, script.steps.size)
    == faults_total(splits.catalog, script, splits.faults_in(set))

  (catalog, start, size) = (splits.catalog, script.start, script.steps.size)
  if set != 0 {
    fault_set.first_member(set)
    (group, rest) = (set.trailing_zeros(), fault_set.without_first(set))
    groups_stand_for_faults(splits, script, rest)
    splits.first_group_is_apart(set)
    fault_set.sum_of_union(
      splits.groups[group],
      splits.faults_in(rest),
      fault => catalog.frequency(fault) * spent_from(script, catalog, fault, start, size),
    )
    each_spends = spent_from(script, catalog, splits.member_of(group), start, size)
    prove every fault in listed(splits.groups[group]) {
      spent_from(script, catalog, fault, start, size) == each_spends
    } by {
      splits.is_in_one_group(group, fault)
      splits.is_like_its_group(fault)
      alike_spend_the_same(script, catalog, fault, splits.member_of(group), start, size)
    }

    sum_scaled(
      listed(splits.groups[group]),
      each_spends,
      fault => catalog.frequency(fault),
      fault => catalog.frequency(fault) * spent_from(script, catalog, fault, start, size),
    )
    prove share_of(splits, script, start, size, group)
      == faults_total(catalog, script, splits.groups[group])
  }
}

proof fn total_is_by_groups(splits: Splits, script: Script) {
  claim script.total(splits.catalog)
    == total_from(splits, script, splits.everyone(), script.start, script.steps.size)

  catalog = splits.catalog
  groups_stand_for_faults(splits, script, splits.everyone())
  splits.everyone_has_all_faults()
  fault_set.lists_first(catalog.faults.size)
  prove every fault in 0..catalog.faults.size {
    script.spent(catalog, fault, script.steps.size)
      == spent_from(script, catalog, fault, script.start, script.steps.size)
  } by {
    journeys_join(script, catalog, fault, 0, script.steps.size)
  }

  prove listed(catalog.all_faults()) == range_list(0, catalog.faults.size)
}

spec fn branch_of(script: Script, at: Int, answer: Int) -> Next {
  step = script.steps.get(at) else return :missing
  step.branches.get(answer) else :missing
}

spec fn asks(splits: Splits, script: Script, at: Size, split: Int) -> Bool {
  0 <= split < splits.checks.size
    and at < script.steps.size
    and script.steps[at].check == splits.checks[split]
}

proof fn part_takes_branch(
  splits: Splits,
  script: Script,
  at: Size,
  split: Int,
  answer: Int,
  set: GroupSet,
) {
  require splits.has_all(set), asks(splits, script, at, split), 0 <= answer < splits.width
  claim script.check_at(splits.catalog, :step(at))?.effort == splits.effort(split)
  claim every group in listed(splits.part(split, answer, set)) {
    has(set, group)
      and script.after(splits.catalog, splits.member_of(group), :step(at))
        == branch_of(script, at, answer)
  }

  splits.stands_for_check(split)
  splits.members_are_groups(set)
}

// Everyone pays for the question, and then each part goes its own way.
proof fn one_question(
  splits: Splits,
  script: Script,
  at: Size,
  split: Int,
  set: GroupSet,
  questions: Int,
) {
  require splits.has_all(set), asks(splits, script, at, split), questions > 0
  claim total_from(splits, script, set, :step(at), questions)
    == asking(splits, split, set) + range_list(0, splits.width).sum(
      answer => total_from(
        splits,
        script,
        splits.part(split, answer, set),
        branch_of(script, at, answer),
        questions - 1,
      )
    )

  answers = range_list(0, splits.width)
  prove every answer in answers {
    part = splits.part(split, answer, set)
    total_from(splits, script, part, :step(at), questions)
      == asking(splits, split, part)
        + total_from(splits, script, part, branch_of(script, at, answer), questions - 1)
  } by {
    one_answer(splits, script, at, split, answer, set, questions)
  }

  splits.sum_by_parts(split, set, group => share_of(splits, script, :step(at), questions, group))
  optimum.asking_adds_up(splits, split, split, set)
  sum_same(
    answers,
    answer => total_from(splits, script, splits.part(split, answer, set), :step(at), questions),
    answer => asking(splits, split, splits.part(split, answer, set)) + total_from(
      splits,
      script,
      splits.part(split, answer, set),
      branch_of(script, at, answer),
      questions - 1,
    ),
  )
}

proof fn one_answer(
  splits: Splits,
  script: Script,
  at: Size,
  split: Int,
  answer: Int,
  set: GroupSet,
  questions: Int,
) {
  spec part = splits.part(split, answer, set)
  spec branch = branch_of(script, at, answer)

  require splits.has_all(set),
    asks(splits, script, at, split),
    questions > 0,
    0 <= answer < splits.width

  claim total_from(splits, script, part, :step(at), questions)
    == asking(splits, split, part) + total_from(splits, script, part, branch, questions - 1)

  part_takes_branch(splits, script, at, split, answer, set)
  prove every group in listed(part) {
    share_of(splits, script, :step(at), questions, group)
        - share_of(splits, script, branch, questions - 1, group)
      == splits.effort(split) * splits.weight(group)
  } by {
    prove spent_from(script, splits.catalog, splits.member_of(group), :step(at), questions)
      == splits.effort(split)
        + spent_from(script, splits.catalog, splits.member_of(group), branch, questions - 1)
  }

  sum_scaled(
    listed(part),
    splits.effort(split),
    group => splits.weight(group),
    group => share_of(splits, script, :step(at), questions, group)
      - share_of(splits, script, branch, questions - 1, group),
  )
}

spec fn serves_all(
  splits: Splits,
  script: Script,
  set: GroupSet,
  place: Next,
  questions: Int,
) -> Bool {
  every group in listed(set) {
    is_right_ending(
      splits.catalog,
      splits.member_of(group),
      onward(script, splits.catalog, splits.member_of(group), place, questions),
      [],
    )
  }
}

proof fn part_is_served(
  splits: Splits,
  script: Script,
  at: Size,
  split: Int,
  answer: Int,
  set: GroupSet,
  questions: Int,
) {
  spec part = splits.part(split, answer, set)

  require splits.has_all(set),
    asks(splits, script, at, split),
    questions > 0,
    0 <= answer < splits.width
  require serves_all(splits, script, set, :step(at), questions)

  claim serves_all(splits, script, part, branch_of(script, at, answer), questions - 1)

  part_takes_branch(splits, script, at, split, answer, set)
  prove every group in listed(part) {
    listed(set).has(group)
      and onward(script, splits.catalog, splits.member_of(group), :step(at), questions) == onward(
        script,
        splits.catalog,
        splits.member_of(group),
        branch_of(script, at, answer),
        questions - 1,
      )
  } by {
    fault_set.lists_all(set)
  }
}

proof fn costs_at_least_optimum(
  splits: Splits,
  script: Script,
  set: GroupSet,
  place: Next,
  questions: Int,
) {
  require splits.has_all(set), serves_all(splits, script, set, place, questions), questions >= 0
  decreases questions
  claim optimum(splits, set) <= total_from(splits, script, set, place, questions)

  catalog = splits.catalog
  if set.count_ones() < 2 {
    optimum.lone_suspect_is_free(splits, set)
  } else if questions > 0 and place is :step(at) and script.check_at(catalog, place) is not none {
    split = splits.split_for(script.steps[at].check)
    answers = range_list(0, splits.width)
    prove every answer in answers {
      optimum(splits, splits.part(split, answer, set)) <= total_from(
        splits,
        script,
        splits.part(split, answer, set),
        branch_of(script, at, answer),
        questions - 1,
      )
    } by {
      part_is_served(splits, script, at, split, answer, set, questions)
      costs_at_least_optimum(
        splits,
        script,
        splits.part(split, answer, set),
        branch_of(script, at, answer),
        questions - 1,
      )
    }

    one_question(splits, script, at, split, set, questions)
    optimum.is_lowest(splits, split, set)
    sum_le(
      answers,
      answer => optimum(splits, splits.part(split, answer, set)),
      answer => total_from(
        splits,
        script,
        splits.part(split, answer, set),
        branch_of(script, at, answer),
        questions - 1,
      ),
    )
  } else {
    // With nothing more asked, two groups would share an ending, which can't be right for both.
    fault_set.lists_all(set)
    (a, b) = (splits.member_of(listed(set)[0]), splits.member_of(listed(set)[1]))
    splits.groups_differ(listed(set)[0], listed(set)[1])
    stop: Next = if questions > 0 and place is :step(_) { :missing } else { place }
    stays_put(script, catalog, a, stop, questions - 1)
    stays_put(script, catalog, b, stop, questions - 1)
    prove is_right_ending(catalog, a, stop, []) and is_right_ending(catalog, b, stop, [])
  }
}

proof fn no_script_is_shorter(splits: Splits, script: Script) {
  require script.serves_everyone(splits.catalog)
  claim optimum(splits, splits.everyone()) <= script.total(splits.catalog)

  splits.members_are_groups(splits.everyone())
  prove every group in listed(splits.everyone()) {
    is_right_ending(
      splits.catalog,
      splits.member_of(group),
      onward(script, splits.catalog, splits.member_of(group), script.start, script.steps.size),
      [],
    )
  } by {
    journeys_join(script, splits.catalog, splits.member_of(group), 0, script.steps.size)
  }

  costs_at_least_optimum(splits, script, splits.everyone(), script.start, script.steps.size)
  total_is_by_groups(splits, script)
}

spec fn is_plan(catalog: Catalog, costs: Costs, questions: [Question], steps: [Step]) -> Bool {
  steps.size == questions.size
    and all_best(catalog, costs, questions)
    and every at in 0..steps.size { is_planned(catalog, questions, steps[at], at) }
}

proof fn plan_costs_optimum(
  catalog: Catalog,
  costs: Costs,
  questions: [Question],
  script: Script,
  set: GroupSet,
  place: Next,
  earliest_step: Int,
  left: Int,
) {
  spec splits = costs.splits

  require is_plan(catalog, costs, questions, script.steps),
    splits.has_all(set),
    left >= script.steps.size - earliest_step
  require receives(catalog, questions, place, splits.faults_in(set), earliest_step)
  decreases max(script.steps.size - earliest_step, 0)

  claim total_from(splits, script, set, place, left) <= optimum(splits, set)

  if place is :step(at) {
    splits.groups_come_back(set)
    prove is_best(catalog, costs, questions[at])
      and is_planned(catalog, questions, script.steps[at], at)
    best = best_split(splits, set)
    answers = range_list(0, splits.width)
    prove every answer in answers {
      total_from(
        splits,
        script,
        splits.part(best, answer, set),
        branch_of(script, at, answer),
        left - 1,
      ) <= optimum(splits, splits.part(best, answer, set))
    } by {
      splits.part_has_its_faults(best, answer, set)
      check = catalog.checks[splits.checks[best]]
      if answer >= check.answer_count() {
        fault_set.same_members(check.faults_answering(answer, splits.faults_in(set)), 0)
      }

      plan_costs_optimum(
        catalog,
        costs,
        questions,
        script,
        splits.part(best, answer, set),
        branch_of(script, at, answer),
        at + 1,
        left - 1,
      )
    }

    one_question(splits, script, at, best, set, left)
    sum_le(
      answers,
      answer => total_from(
        splits,
        script,
        splits.part(best, answer, set),
        branch_of(script, at, answer),
        left - 1,
      ),
      answer => optimum(splits, splits.part(best, answer, set)),
    )
  } else {
    prove every group in listed(set) { share_of(splits, script, place, left, group) == 0 } by {
      stays_put(script, splits.catalog, splits.member_of(group), place, left)
      unfold share_of(splits, script, place, left, group)
    }
  }
}

proof fn guided_customer_is_served(
  catalog: Catalog,
  script: Script,
  fault: FaultId,
  place: Next,
  suspects: FaultSet,
  earliest_step: Int,
  left: Int,
) {
  require guides(catalog, script.steps, fault, place, suspects, earliest_step),
    left >= script.steps.size - earliest_step
  require every other in 0..fault_set.max_faults {
    not has(suspects, other) or other < catalog.faults.size
  }

  decreases max(script.steps.size - earliest_step, 0)
  claim is_right_ending(catalog, fault, onward(script, catalog, fault, place, left), [])

  if place is :step(at) {
    check = catalog.checks[script.steps[at].check]
    remaining = check.faults_answering(check.answer_of[fault], suspects)
    guided_customer_is_served(
      catalog,
      script,
      fault,
      script.after(catalog, fault, place),
      remaining,
      at + 1,
      left - 1,
    )
  } else {
    stays_put(script, catalog, fault, place, left)
  }
}

proof fn plan_has_lowest_total(
  catalog: Catalog,
  costs: Costs,
  questions: [Question],
  script: Script,
) {
  spec splits = costs.splits

  require is_plan(catalog, costs, questions, script.steps),
    receives(catalog, questions, script.start, catalog.all_faults(), 0)
  require every fault in 0..catalog.faults.size {
    guides(catalog, script.steps, fault, script.start, catalog.all_faults(), 0)
  }

  claim script.serves_everyone(catalog)
    and script.total(catalog) <= optimum(splits, splits.everyone())

  prove every fault in 0..catalog.faults.size { script.serves(catalog, fault) } by {
    guided_customer_is_served(
      catalog,
      script,
      fault,
      script.start,
      catalog.all_faults(),
      0,
      script.steps.size,
    )
    journeys_join(script, catalog, fault, 0, script.steps.size)
  }

  splits.everyone_has_all_faults()
  plan_costs_optimum(
    catalog,
    costs,
    questions,
    script,
    splits.everyone(),
    script.start,
    0,
    script.steps.size,
  )
  total_is_by_groups(splits, script)
}
