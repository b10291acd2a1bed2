// Why the planned script guides every customer. Each step is right for the suspects that its
// question records, and each branch hands its suspects on to a later question or to an ending.
part of planner

spec fn all_narrow(catalog: Catalog, questions: [Question]) -> Bool {
  every question in questions {
    question.check < catalog.checks.size
      and tells_apart(catalog.checks[question.check], question.suspects)
  }
}

// `next` was planned for just these suspects.
spec fn receives(
  catalog: Catalog,
  questions: [Question],
  next: Next,
  suspects: FaultSet,
  earliest_step: Int,
) -> Bool {
  match next {
    :missing => suspects == 0
    :ending(faults) => faults == suspects and is_inseparable(catalog, faults)
    :step(at) => earliest_step <= at < questions.size and questions[at].suspects == suspects
  }
}

spec fn is_planned(catalog: Catalog, questions: [Question], step: Step, at: Int) -> Bool {
  question = questions.get(at) else return false
  check = catalog.checks.get(question.check) else return false
  step.check == question.check
    and step.branches.size == check.answer_count()
    and every answer in 0..step.branches.size {
      receives(
        catalog,
        questions,
        step.branches[answer],
        check.faults_answering(answer, question.suspects),
        at + 1,
      )
    }
}

proof fn plan_guides(
  catalog: Catalog,
  questions: [Question],
  steps: [Step],
  fault: FaultId,
  next: Next,
  suspects: FaultSet,
  earliest_step: Int,
) {
  require steps.size == questions.size, all_narrow(catalog, questions)
  require every at in 0..steps.size { is_planned(catalog, questions, steps[at], at) }
  require fault < catalog.faults.size, has(suspects, fault)
  require receives(catalog, questions, next, suspects, earliest_step)
  claim guides(catalog, steps, fault, next, suspects, earliest_step)
  decreases max(steps.size - earliest_step, 0)

  if next is :step(at) {
    check = catalog.checks[steps[at].check]
    answer = check.answer_of[fault]
    remaining = check.faults_answering(answer, suspects)
    plan_guides(catalog, questions, steps, fault, steps[at].branches[answer], remaining, at + 1)
  }
}
