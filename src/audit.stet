// Finds the ways in which a handwritten script fails its customers.
import ./catalog { Catalog }
import ./fault_set { FaultId, FaultSet }
import ./script { Journey, Script }

// Returns a sentence for each flaw.
pub fn flaws(script: Script, catalog: Catalog) -> List<Text> {
  var found = List<Text>(), wasted_for = List.filled(script.steps.size, FaultSet(0))
  for id, fault in catalog.faults {
    journey = script.follow(catalog, id)
    if bad_outcome(script, catalog, id, journey) is some(flaw) {
      found.push("{fault.name}: {flaw}")
    }

    for step in journey.wasted_steps { wasted_for[step] |= fault_set.only(id) }
  }

  for step, faults in wasted_for {
    if faults != 0 {
      found.push("step {step + 1} rules nothing out for {catalog.names_of(faults)}")
    }
  }

  found
}

fn bad_outcome(script: Script, catalog: Catalog, fault: FaultId, journey: Journey) -> Text? {
  match journey.outcome {
    :loops(step) => "keeps coming back to step {step + 1}"
    :no_branch(step) => {
      check = script.steps[step].check
      answer = catalog.answers(check)[catalog.checks[check].answer_of[fault]]
      "step {step + 1} has nowhere to go for \"{answer}\""
    }
    :ending(faults) => bad_ending(catalog, fault, faults)
  }
}

fn bad_ending(catalog: Catalog, fault: FaultId, ending: FaultSet) -> Text? {
  if not fault_set.has(ending, fault) {
    return "gets the wrong fix, for {catalog.names_of(ending)}"
  }

  separable = ending & ~catalog.answering_like(fault)
  if separable == 0 { return none }
  "its ending also lists {catalog.names_of(separable)}, which the checks can rule out"
}
