// Why the planned script has its opening, and what any script with that opening has to cost.
// Throughout, `done` is how many of the opening's actions have been taken or skipped.
part of planner

// The opening leads to these suspects. Or else they're past it, and have been solved.
spec fn is_expected(costs: Costs, suspects: FaultSet) -> Bool {
  splits = costs.splits
  set = splits.groups_with(suspects)
  done = actions_behind(splits.catalog, costs.opening, suspects)
  if done == costs.opening.size { return costs.covers(suspects) }
  splits.has_all(set)
    and splits.faults_in(set) == suspects
    and splits.sets_after(costs.opening, done).has(set)
}

// The actions that a set skips leave it whole.
proof fn left_set_is_expected(costs: Costs, done: Int, set: GroupSet) {
  spec splits = costs.splits
  spec behind = actions_behind(splits.catalog, costs.opening, splits.faults_in(set))

  require costs.covers_opening(), 0 <= done <= behind
  require splits.sets_after(costs.opening, done).has(set)
  decreases behind - done

  claim is_expected(costs, splits.faults_in(set))

  splits.sets_are_groups(costs.opening, done)
  splits.groups_come_back(set)
  if done < behind {
    split = splits.split_for(costs.opening[done])
    if splits.helps(split, set) { splits.helps_its_faults(split, set) }
    prove not splits.helps(split, set)
    answer = range_list(0, splits.width).find_where(each => splits.part(split, each, set) == set)
    splits.part_goes_on(costs.opening, done, set, answer else 0)
    left_set_is_expected(costs, done + 1, set)
  }
}

proof fn everyone_is_expected(costs: Costs) {
  require costs.covers_opening()
  claim is_expected(costs, costs.splits.catalog.all_faults())

  costs.splits.everyone_has_all_faults()
  left_set_is_expected(costs, 0, costs.splits.everyone())
}

proof fn plan_meets_opening(
  catalog: Catalog,
  costs: Costs,
  stubs: [Stub],
  script: Script,
  fault: FaultId,
  next: Next,
  suspects: FaultSet,
  done: Int,
) {
  spec behind = actions_behind(catalog, costs.opening, suspects)

  require is_plan(catalog, costs, stubs, script.steps), 0 <= done <= behind
  require has(suspects, fault), receives(catalog, stubs, next, suspects, 0)
  decreases costs.opening.size - done

  claim script.meets(catalog, fault, costs.opening[done..], next, suspects)

  if done < costs.opening.size {
    action = catalog.actions[costs.opening[done]]
    if done < behind {
      plan_meets_opening(catalog, costs, stubs, script, fault, next, suspects, done + 1)
    } else if not action.cures(fault) {
      answer = action.answer_of[fault]
      (after, remaining) =
        (script.after(catalog, fault, next), action.faults_answering(answer, suspects))
      opening.answer_moves_on(catalog, costs.opening, suspects, costs.opening[done], answer)
      plan_meets_opening(catalog, costs, stubs, script, fault, after, remaining, done + 1)
    }
  }
}

// The lowest total for a set that still has the rest of the opening ahead of it.
spec fn optimum_from(splits: Splits, opening: [Size], done: Int, set: GroupSet) -> Int {
  opaque

  decreases max(opening.size - done, 0)
  claim result >= 0

  action = opening.get(done) else return optimum(splits, set)
  if not splits.catalog.action_helps(action, splits.faults_in(set)) {
    return optimum_from(splits, opening, done + 1, set)
  }

  split = splits.split_for(action)
  spent_on(splits, split, set) + range_list(0, splits.width)
    .sum(answer => optimum_from(splits, opening, done + 1, splits.part(split, answer, set)))
}

spec fn split_at(splits: Splits, opening: [Size], done: Int, set: GroupSet) -> Int {
  if opening.get(done) is some(action) { splits.split_for(action) } else { best_split(splits, set) }
}

proof fn optimum_takes_step(splits: Splits, opening: [Size], done: Int, set: GroupSet) {
  spec (split, later) = (split_at(splits, opening, done, set), min(done + 1, opening.size))

  require splits.has_all(set),
    done == actions_behind(splits.catalog, opening, splits.faults_in(set))
  require done < opening.size or not splits.is_finished(set)

  claim optimum_from(splits, opening, done, set)
    == spent_on(splits, split, set) + range_list(0, splits.width)
      .sum(answer => optimum_from(splits, opening, later, splits.part(split, answer, set)))

  unfold optimum_from(splits, opening, done, set)
  if done == opening.size {
    sum_same(
      range_list(0, splits.width),
      answer => optimum_from(splits, opening, later, splits.part(split, answer, set)),
      answer => optimum(splits, splits.part(split, answer, set)),
    )
  }
}

spec fn all_meet(
  splits: Splits,
  script: Script,
  opening: [Size],
  set: GroupSet,
  place: Next,
) -> Bool {
  every group in listed(set) {
    script.meets(splits.catalog, splits.member_of(group), opening, place, splits.faults_in(set))
  }
}

proof fn set_takes_first_step(
  splits: Splits,
  script: Script,
  opening: [Size],
  set: GroupSet,
  stage: Stage,
) {
  require splits.has_all(set), serves_all(splits, script, set, stage)
  require opening.size > 0, splits.catalog.action_helps(opening[0], splits.faults_in(set))
  require all_meet(splits, script, opening, set, stage.place)
  claim stage.is_at_step() and takes(splits, script, set, stage, splits.split_for(opening[0]))

  prove set != 0

  fault = splits.member_of(listed(set)[0])
  prove script.meets(splits.catalog, fault, opening, stage.place, splits.faults_in(set))
  prove script.tried_at(stage.place) == [opening[0]]
  prove is_served_from(script, splits.catalog, fault, stage)
}

proof fn part_meets_the_rest(
  splits: Splits,
  script: Script,
  opening: [Size],
  set: GroupSet,
  stage: Stage,
  answer: Int,
) {
  spec split = splits.split_for(opening[0])
  spec (part, next) = (splits.part(split, answer, set), stage.after(script, answer).place)

  require opening.size > 0, splits.catalog.action_helps(opening[0], splits.faults_in(set))
  require stage.is_at_step(), takes(splits, script, set, stage, split), 0 <= answer < splits.width
  require all_meet(splits, script, opening, set, stage.place)

  claim all_meet(splits, script, opening[1..], part, next)

  splits.stands_for_action(split)
  splits.members_are_groups(set)
  splits.parts_follow_answers(split, answer, set)
  splits.part_has_its_faults(split, answer, set)
  prove every group in listed(part) {
    script.meets(
      splits.catalog,
      splits.member_of(group),
      opening[1..],
      next,
      splits.faults_in(part),
    )
  } by {
    fault = splits.member_of(group)
    fault_set.lists_all(set)
    prove listed(set).has(group)
    prove script.meets(splits.catalog, fault, opening, stage.place, splits.faults_in(set))
    prove script.after(splits.catalog, fault, stage.place) == next
  }
}

proof fn opening_is_paid(
  splits: Splits,
  script: Script,
  opening: [Size],
  done: Int,
  set: GroupSet,
  stage: Stage,
) {
  require splits.catalog.has_actions(opening), 0 <= done <= opening.size
  require splits.has_all(set), serves_all(splits, script, set, stage)
  require all_meet(splits, script, opening[done..], set, stage.place)
  decreases opening.size - done
  claim optimum_from(splits, opening, done, set) <= total_from(splits, script, set, stage)

  if done == opening.size {
    costs_at_least_optimum(splits, script, set, stage)
  } else if not splits.catalog.action_helps(opening[done], splits.faults_in(set)) {
    opening_is_paid(splits, script, opening, done + 1, set, stage)
  } else {
    split = splits.split_for(opening[done])
    answers = range_list(0, splits.width)
    set_takes_first_step(splits, script, opening[done..], set, stage)
    prove every answer in answers {
      optimum_from(splits, opening, done + 1, splits.part(split, answer, set))
        <= total_after(splits, script, set, stage, split, answer)
    } by {
      part_is_served(splits, script, set, stage, split, answer)
      part_meets_the_rest(splits, script, opening[done..], set, stage, answer)
      part = splits.part(split, answer, set)
      opening_is_paid(splits, script, opening, done + 1, part, stage.after(script, answer))
    }

    one_step(splits, script, set, stage, split)
  }
}
