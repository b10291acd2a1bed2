// Turns the table of costs into the shortest script.
import ./catalog { Catalog }
import ./costs { Costs }
import ./fault_set { FaultSet }
import ./script { Next, Script, Step }

// A step that has its number and its check, and may not have its branches yet.
type Question { check: Size, suspects: FaultSet }

// Steps are numbered in the order that they're first mentioned, so a script never goes back.
pub fn shortest_script(catalog: Catalog) -> Script {
  costs = Costs.solve(catalog)
  var questions = List<Question>(), steps = List<Step>()
  start = plan_next(catalog, costs, catalog.all_faults(), edit questions)
  while steps.size < questions.size {
    steps.push(plan_step(catalog, costs, questions[steps.size], edit questions))
  }

  Script { start, steps }
}

fn plan_step(
  catalog: Catalog,
  costs: Costs,
  question: Question,
  edit questions: List<Question>,
) -> Step {
  check = catalog.checks[question.check]
  var branches = List<Next>()
  for answer in 0..check.answers.size {
    remaining = question.suspects & check.faults_answering(answer)
    branches.push(plan_next(catalog, costs, remaining, edit questions))
  }

  Step { check: question.check, branches }
}

// Returns where these suspects go next, and adds a question if they need one.
fn plan_next(
  catalog: Catalog,
  costs: Costs,
  suspects: FaultSet,
  edit questions: List<Question>,
) -> Next {
  if suspects == 0 { return :missing }
  check = best_check(catalog, costs, suspects) else return :ending(suspects)
  questions.push(Question { check, suspects })
  :step(questions.size - 1)
}

// Returns none if no check narrows the suspects. A tie goes to the easier check, and then to the
// one that's listed first.
fn best_check(catalog: Catalog, costs: Costs, suspects: FaultSet) -> Size? {
  var best: Size? = none, best_rank = (0, 0)
  for index, check in catalog.checks {
    if not check.narrows(suspects) { continue }
    rank = (costs.starting_with(catalog, check, suspects), Int(check.effort))
    if best is none or rank < best_rank {
      best = index
      best_rank = rank
    }
  }

  best
}
