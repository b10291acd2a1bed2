// A numbered script, and what happens to a customer who follows it.
part proofs/script

import ./catalog { Action, Catalog, helps }
import ./fault_set { FaultId, FaultSet, has, max_faults }

// Steps count from 0 here, and from 1 in what people read. A script needs no branch for an answer
// that nobody gives, and leaves it `missing`. An ending names some faults, and may have fixes for
// the customer to try in turn. A fix's `solved` branch is an ending too.
pub type Next = step(Size) | ending(faults: FaultSet, fixes: List<Size>) | missing

// There's a branch for each of the action's answers, up to the last that some fault gives.
pub data Step { action: Size, branches: List<Next> }

pub data Script { start: Next, steps: List<Step> }

pub type Outcome = ending(FaultSet) | no_branch(step: Size) | loops(step: Size)

pub data Journey {
  effort: i128,
  outcome: Outcome,
  is_cured: Bool = false,
  wasted_steps: List<Size>,  // The steps that neither narrowed the suspects nor cured any.
}

// The action that's taken here, unless the script has stopped.
pub spec fn Script.action_at(self, catalog: Catalog, place: Next) -> Action? {
  :step(at) = place else return none
  step = @steps.get(at) else return none
  catalog.actions.get(step.action)
}

// Where this fault's answer leads. Someone who has stopped stays where they are.
pub spec fn Script.after(self, catalog: Catalog, fault: FaultId, place: Next) -> Next {
  :step(at) = place else return place
  action = @action_at(catalog, place) else return :missing
  @steps[at].branches.get(action.answer_of[fault]) else :missing
}

// Where a customer with this fault is, after taking so many steps.
pub spec fn Script.place(self, catalog: Catalog, fault: FaultId, taken: Int) -> Next {
  if taken <= 0 { @start } else { @after(catalog, fault, @place(catalog, fault, taken - 1)) }
}

// The prompts that they've read by then.
pub spec fn Script.prompts(self, catalog: Catalog, fault: FaultId, taken: Int) -> List<List<u8>> {
  if taken <= 0 { return [] }
  before = @prompts(catalog, fault, taken - 1)
  :step(at) = @place(catalog, fault, taken - 1) else return before
  step = @steps.get(at) else return before
  action = catalog.written.get(step.action) else return before
  before + [action.prompt]
}

// The actions that they've been through by then.
pub spec fn Script.tried(self, catalog: Catalog, fault: FaultId, taken: Int) -> List<Size> {
  if taken <= 0 { return [] }
  @tried(catalog, fault, taken - 1) + @tried_at(@place(catalog, fault, taken - 1))
}

// What this place adds to those.
pub spec fn Script.tried_at(self, place: Next) -> List<Size> {
  if place is :step(at) and @steps.get(at) is some(step) { [step.action] } else { [] }
}

// What they've spent by then.
pub spec fn Script.spent(self, catalog: Catalog, fault: FaultId, taken: Int) -> Int {
  if taken <= 0 { return 0 }
  @spent(catalog, fault, taken - 1)
    + (@action_at(catalog, @place(catalog, fault, taken - 1))?.effort else 0)
}

// The faults that would have given all the same answers by then.
pub spec fn Script.suspects(self, catalog: Catalog, fault: FaultId, taken: Int) -> FaultSet {
  if taken <= 0 { return catalog.all_faults() }
  before = @suspects(catalog, fault, taken - 1)
  action = @action_at(catalog, @place(catalog, fault, taken - 1)) else return before
  action.faults_answering(action.answer_of[fault], before)
}

// Anyone who hasn't stopped after as many steps as the script has is in a loop.
pub spec fn Script.destination(self, catalog: Catalog, fault: FaultId) -> Next {
  @place(catalog, fault, @steps.size)
}

pub spec fn fixes_at(place: Next) -> List<Size> {
  if place is :ending(_, fixes) { fixes } else { [] }
}

// A customer tries an ending's fixes in turn until they're cured, and skips any that they've tried.
pub spec fn spent_trying(catalog: Catalog, fault: FaultId, fixes: [Size], tried: [Size]) -> Int {
  claim result >= 0

  fix = fixes.first() else return 0
  if catalog.any_cures(tried, fault) { return 0 }
  (if tried.has(fix) { 0 } else { catalog.effort(fix) })
    + spent_trying(catalog, fault, fixes[1..], tried + [fix])
}

// All that a customer spends, on the way to their ending and at it.
pub spec fn Script.effort(self, catalog: Catalog, fault: FaultId) -> Int {
  fixes = fixes_at(@destination(catalog, fault))
  @spent(catalog, fault, @steps.size)
    + spent_trying(catalog, fault, fixes, @tried(catalog, fault, @steps.size))
}

// The customer was cured on the way to this place, or will be there.
pub spec fn is_cured(catalog: Catalog, fault: FaultId, place: Next, tried: [Size]) -> Bool {
  catalog.any_cures(tried, fault) or catalog.any_cures(fixes_at(place), fault)
}

// This other fault has no fix, and a check could have ruled it out.
pub spec fn is_needless(catalog: Catalog, other: FaultId, fault: FaultId) -> Bool {
  not catalog.is_curable(other)
    and not (other < catalog.faults.size and catalog.are_alike(other, fault, :checks_alone))
}

// The customer is cured. Or else their fault has no fix, and the ending names it and no needless
// one.
pub spec fn is_right_ending(catalog: Catalog, fault: FaultId, place: Next, tried: [Size]) -> Bool {
  :ending(faults, _) = place else return false
  if is_cured(catalog, fault, place, tried) { return true }
  not catalog.is_curable(fault) and has(faults, fault) and every other in 0..max_faults {
    not has(faults, other) or not is_needless(catalog, other, fault)
  }
}

pub spec fn Script.cures(self, catalog: Catalog, fault: FaultId) -> Bool {
  is_cured(catalog, fault, @destination(catalog, fault), @tried(catalog, fault, @steps.size))
}

// The customer's latest step, after so many, was a fix that cured them.
pub spec fn Script.has_just_cured(self, catalog: Catalog, fault: FaultId, taken: Int) -> Bool {
  @tried(catalog, fault, taken).last() is some(fix) and catalog.cures(fix, fault)
}

pub spec fn Script.serves(self, catalog: Catalog, fault: FaultId) -> Bool {
  is_right_ending(catalog, fault, @destination(catalog, fault), @tried(catalog, fault, @steps.size))
}

pub spec fn Script.serves_everyone(self, catalog: Catalog) -> Bool {
  every fault in 0..catalog.faults.size { @serves(catalog, fault) }
}

// Each fault's effort, weighted by its frequency.
pub spec fn Script.total(self, catalog: Catalog) -> Int {
  range_list(0, catalog.faults.size)
    .sum(fault => catalog.frequency(fault) * @effort(catalog, fault))
}

// From this place, the customer meets the opening's actions in order, and before any other. They
// skip just those that can't help their suspects, and needn't go on once they're cured.
pub spec fn Script.meets(
  self,
  catalog: Catalog,
  fault: FaultId,
  opening: [Size],
  place: Next,
  suspects: FaultSet,
) -> Bool {
  decreases opening.size

  first = opening.first() else return true
  action = catalog.actions.get(first) else return false
  if not helps(action, suspects) { return @meets(catalog, fault, opening[1..], place, suspects) }
  remaining = action.faults_answering(action.answer_of[fault], suspects)
  @tried_at(place) == [first]
    and (action.cures(fault)
      or @meets(catalog, fault, opening[1..], @after(catalog, fault, place), remaining))
}

// Every script opens with an empty opening.
pub spec fn Script.opens_with(self, catalog: Catalog, opening: [Size]) -> Bool {
  every fault in 0..catalog.faults.size {
    @meets(catalog, fault, opening, @start, catalog.all_faults())
  }
}

// It has the opening, and takes everyone to the right ending. No script that does both has a lower
// total, whatever its shape.
pub spec fn Script.is_shortest(self, catalog: Catalog, opening: [Size]) -> Bool {
  @serves_everyone(catalog) and @opens_with(catalog, opening) and every other: Script {
    if other.serves_everyone(catalog) and other.opens_with(catalog, opening) {
      @total(catalog) <= other.total(catalog)
    }
  }
}

// The first time that the customer comes to this step, it can't help.
pub spec fn Script.wastes(self, catalog: Catalog, fault: FaultId, step: Int) -> Bool {
  any taken in 0..@steps.size { @is_wasted(catalog, fault, step, taken) }
}

spec fn Script.is_wasted(self, catalog: Catalog, fault: FaultId, step: Int, taken: Int) -> Bool {
  place = @place(catalog, fault, taken)
  place is :step(at)
    and at == step
    and (every earlier in 0..taken { @place(catalog, fault, earlier) != place })
    and @action_at(catalog, place) is some(action)
    and not helps(action, @suspects(catalog, fault, taken))
}

pub spec fn Script.ends_in(self, catalog: Catalog, fault: FaultId, outcome: Outcome) -> Bool {
  destination = @destination(catalog, fault)
  match outcome {
    :ending(faults) => destination is :ending(named, _) and named == faults
    :no_branch(step) => destination == :missing
      and (@start == :missing or any taken in 0..@steps.size {
        @place(catalog, fault, taken) == :step(step)
          and @place(catalog, fault, taken + 1) == :missing
      })
    :loops(step) => destination is :step(_) and any again in 0..=@steps.size {
      @place(catalog, fault, again) == :step(step)
        and any first in 0..again { @place(catalog, fault, first) == :step(step) }
    }
  }
}

// Gives a fault's answers to a script, which may have any mistakes that a writer could make.
pub fn Script.follow(self, catalog: Catalog, fault: FaultId) -> Journey {
  proved require fault < catalog.faults.size
  claim terminates
  claim @ends_in(catalog, fault, result.outcome)
  claim if result.outcome is :ending(_) {
    result.effort == @effort(catalog, fault) and result.is_cured == @cures(catalog, fault)
  }

  claim every step in 0..@steps.size {
    result.wasted_steps.has(step) == @wastes(catalog, fault, step)
  }

  var effort: i128 = 0, suspects = catalog.all_faults(), wasted_steps = List<Size>()
  var next = @start, last_step: Size = 0, is_visited = List.filled(@steps.size, false)
  var tried = List<Size>()
  spec var taken = 0
  while next is :step(at) and not is_visited[at] {
    invariant is_visited.size == @steps.size and taken == is_visited.count(visited => visited)
    invariant next == @place(catalog, fault, taken) and effort == @spent(catalog, fault, taken)
    invariant suspects == @suspects(catalog, fault, taken) and has(suspects, fault)
    invariant tried == @tried(catalog, fault, taken)
    invariant taken == 0 or @place(catalog, fault, taken - 1) == :step(last_step)
    invariant has_visited(self, catalog, fault, taken, is_visited)
    invariant every each in 0..@steps.size {
      wasted_steps.has(each)
        == any earlier in 0..taken { @is_wasted(catalog, fault, each, earlier) }
    }

    decreases is_visited.count(visited => not visited)

    step = @steps[at]
    action = catalog.actions[step.action]
    answer = action.answer_of[fault]
    remaining = action.faults_answering(answer, suspects)
    proof action.helps_unless_all_answer(fault, suspects)
    prove every each in 0..@steps.size {
      @is_wasted(catalog, fault, each, taken)
        == (each == at and remaining == suspects and not action.cures(fault))
    }

    if remaining == suspects and not action.cures(fault) { wasted_steps.push(at) }
    effort += action.effort
    tried.push(step.action)
    suspects = remaining
    is_visited[at] = true
    last_step = at
    next = step.branches[answer]
    spec taken += 1
  }

  proof nothing_new_follows(self, catalog, fault, taken, is_visited, @steps.size)
  prove every each in 0..@steps.size {
    every later in taken..@steps.size { not @is_wasted(catalog, fault, each, later) }
  }

  if next is :ending(_, fixes) { effort += try_fixes(catalog, fault, fixes, edit tried) }
  outcome: Outcome = match next {
    :ending(faults, _) => :ending(faults)
    :missing => :no_branch(last_step)
    :step(at) => :loops(at)
  }

  Journey { effort, outcome, is_cured: has_cure(catalog, fault, tried), wasted_steps }
}

// Returns the effort that the customer spends on an ending's fixes.
fn try_fixes(catalog: Catalog, fault: FaultId, fixes: [Size], edit tried: List<Size>) -> i128 {
  claim result == spent_trying(catalog, fault, fixes, old tried)
  claim catalog.any_cures(tried, fault)
    == (catalog.any_cures(old tried, fault) or catalog.any_cures(fixes, fault))

  var effort: i128 = 0
  for done, fix in fixes {
    invariant effort + spent_trying(catalog, fault, fixes[done..], tried)
      == spent_trying(catalog, fault, fixes, old tried)

    if has_cure(catalog, fault, tried) { break }
    if not tried.has(fix) { effort += catalog.actions[fix].effort }
    tried.push(fix)
  }

  effort
}

fn has_cure(catalog: Catalog, fault: FaultId, tried: [Size]) -> Bool {
  claim result == catalog.any_cures(tried, fault)

  tried.any(action => catalog.actions[action].cures(fault))
}

// Returns the effort of all the customers together, or none if some never reach an ending.
pub fn Script.total_effort(self, catalog: Catalog) -> i128? {
  claim (result is not none)
    == every fault in 0..catalog.faults.size { @destination(catalog, fault) is :ending(_, _) }
  claim if result is some(total) { total == @total(catalog) }

  var total: i128 = 0
  for id, fault in catalog.faults {
    journey = @follow(catalog, id)
    if journey.outcome is not :ending(_) { return none }
    total += journey.effort * fault.frequency
  }

  total
}
