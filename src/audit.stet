// Finds the ways in which a handwritten script fails its customers.
import ./catalog { Catalog }
import ./fault_set { FaultId, FaultSet, has, max_faults }
import ./script { Journey, Script, is_needless }

pub type Flaw =
  | loops(fault: FaultId, step: Size)
  | no_branch(fault: FaultId, step: Size)
  | wrong_fix(fault: FaultId, ending: FaultSet)
  | vague_fix(fault: FaultId, separable: FaultSet)
  | wasted(step: Size, faults: FaultSet)

// The flaw really is one, and its details are right.
pub spec fn is_real(script: Script, catalog: Catalog, flaw: Flaw) -> Bool {
  match flaw {
    :loops(fault, step) => script.ends_in(catalog, fault, :loops(step))
    :no_branch(fault, step) => script.ends_in(catalog, fault, :no_branch(step))
    :wrong_fix(fault, ending) => script.ends_in(catalog, fault, :ending(ending))
      and not script.cures(catalog, fault)
      and (not has(ending, fault) or catalog.is_curable(fault))
    :vague_fix(fault, separable) => separable != 0
      and script.destination(catalog, fault) is :ending(ending, _)
      and not script.cures(catalog, fault)
      and has(ending, fault)
      and every other in 0..max_faults {
        has(separable, other) == (has(ending, other) and is_needless(catalog, other, fault))
      }
    :wasted(step, faults) => faults != 0 and every fault in 0..max_faults {
      has(faults, fault) == (fault < catalog.faults.size and script.wastes(catalog, fault, step))
    }
  }
}

// The flaw is that this fault doesn't get to its right ending.
pub spec fn misleads(flaw: Flaw, fault: FaultId) -> Bool {
  match flaw {
    :loops(whose, _) | :no_branch(whose, _) | :wrong_fix(whose, _) | :vague_fix(whose, _) =>
      whose == fault
    :wasted(_, _) => false
  }
}

pub fn find_flaws(script: Script, catalog: Catalog) -> List<Flaw> {
  claim every flaw in result { is_real(script, catalog, flaw) }

  // A fault is named exactly when the script fails it.
  claim every fault in 0..catalog.faults.size {
    script.serves(catalog, fault) == every flaw in result { not misleads(flaw, fault) }
  }

  // No wasted step goes unreported.
  claim every step in 0..script.steps.size {
    every fault in 0..catalog.faults.size {
      not script.wastes(catalog, fault, step)
        or any flaw in result { flaw is :wasted(at, _) and at == step }
    }
  }

  var found = List<Flaw>(), wasted_for = List.filled(script.steps.size, FaultSet(0))
  curable = catalog.curable_faults()
  for fault in 0..catalog.faults.size {
    invariant every each in 0..max_faults {
      (each >= fault or script.serves(catalog, each))
        == every flaw in found { not misleads(flaw, each) }
    }

    invariant wasted_for.size == script.steps.size and every step, faults in wasted_for {
      every each in 0..max_faults {
        has(faults, each) == (each < fault and script.wastes(catalog, each, step))
      }
    }

    journey = script.follow(catalog, fault)
    if bad_outcome(proof_only(script), catalog, curable, fault, journey) is some(flaw) {
      found.push(flaw)
    }

    add_fault(edit wasted_for, journey.wasted_steps, fault)
  }

  for step, faults in wasted_for {
    if faults != 0 { found.push(:wasted(step, faults)) }
  }

  found
}

fn add_fault(edit wasted_for: [FaultSet], steps: [Size], fault: FaultId) {
  claim every step, faults in wasted_for {
    every each in 0..max_faults {
      has(faults, each)
        == (has((old wasted_for)[step], each) or (each == fault and steps.has(step)))
    }
  }

  for step in steps { wasted_for[step] |= fault_set.only(fault) }
}

fn bad_outcome(
  script: ProofOnly<Script>,
  catalog: Catalog,
  curable: FaultSet,
  fault: FaultId,
  journey: Journey,
) -> Flaw? {
  proved require fault < catalog.faults.size and script.ends_in(catalog, fault, journey.outcome)
  proved require if journey.outcome is :ending(_) {
    journey.is_cured == script.cures(catalog, fault)
  }

  proved require every each in 0..max_faults { has(curable, each) == catalog.is_curable(each) }
  claim (result is none) == script.serves(catalog, fault)
  claim if result is some(flaw) {
    is_real(script, catalog, flaw)
      and every each in 0..max_faults { misleads(flaw, each) == (each == fault) }
  }

  match journey.outcome {
    :loops(step) => :loops(fault, step)
    :no_branch(step) => :no_branch(fault, step)
    :ending(ending) => {
      if journey.is_cured { return none }
      without_fix = ending & ~curable
      if not has(without_fix, fault) { return :wrong_fix(fault, ending) }
      separable = without_fix & ~catalog.answering_like(fault, :checks_alone)
      if separable == 0 { none } else { :vague_fix(fault, separable) }
    }
  }
}

pub fn describe(flaw: Flaw, script: Script, catalog: Catalog) -> Text {
  match flaw {
    :loops(fault, step) => "{catalog.faults[fault].name}: keeps coming back to step {step + 1}"
    :no_branch(fault, step) => {
      action = script.steps[step].action
      answer = catalog.answers(action)[catalog.actions[action].answer_of[fault]]
      "{catalog.faults[fault].name}: step {step + 1} has nowhere to go for \"{answer}\""
    }
    :wrong_fix(fault, ending) =>
      "{catalog.faults[fault].name}: gets the wrong fix, for {catalog.names_of(ending)}"
    :vague_fix(fault, separable) => {
      name = catalog.faults[fault].name
      "{name}: its ending also lists {catalog.names_of(separable)}, which the checks can rule out"
    }
    :wasted(step, faults) => "step {step + 1} rules nothing out for {catalog.names_of(faults)}"
  }
}
