// A numbered script, and what happens to a customer who follows it.
import ./catalog { Catalog }
import ./fault_set { FaultId, FaultSet }

// Steps count from 0 here, and from 1 in what people read. A script needs no branch for an answer
// that nobody gives, and leaves it `missing`.
pub type Next = step(Size) | ending(FaultSet) | missing

// There's a branch for each of the check's answers, up to the last that some fault gives.
pub data Step { check: Size, branches: List<Next> }

pub data Script { start: Next, steps: List<Step> }

pub type Outcome = ending(FaultSet) | no_branch(step: Size) | loops(step: Size)

pub data Journey {
  effort: i128,
  outcome: Outcome,
  suspects: FaultSet,        // The faults that would have given all the same answers.
  wasted_steps: List<Size>,  // The steps that didn't narrow the suspects.
}

// Gives a fault's answers to a script, which may have any mistakes that a writer could make.
pub fn Script.follow(self, catalog: Catalog, fault: FaultId) -> Journey {
  claim terminates

  var effort: i128 = 0, suspects = catalog.all_faults(), wasted_steps = List<Size>()
  var next = @start, last_step: Size = 0, is_visited = List.filled(@steps.size, false)
  while next is :step(at) and not is_visited[at] {
    decreases is_visited.count(visited => not visited)

    step = @steps[at]
    check = catalog.checks[step.check]
    answer = check.answer_of[fault]
    remaining = check.faults_answering(answer, suspects)
    if remaining == suspects { wasted_steps.push(at) }
    effort += check.effort
    suspects = remaining
    is_visited[at] = true
    last_step = at
    next = step.branches[answer]
  }

  outcome: Outcome = match next {
    :ending(faults) => :ending(faults)
    :missing => :no_branch(last_step)
    :step(at) => :loops(at)
  }

  Journey { effort, outcome, suspects, wasted_steps }
}

// Returns the effort of all the customers together, or none if some never reach an ending.
pub fn Script.total_effort(self, catalog: Catalog) -> i128? {
  var total: i128 = 0
  for id, fault in catalog.faults {
    journey = @follow(catalog, id)
    if journey.outcome is not :ending(_) { return none }
    total += journey.effort * fault.frequency
  }

  total
}
