// How a customer follows a printed script. Nothing here is compiled. It goes by the text alone, and
// is what the printing is proved against. A fix's answer is `solved` or `not solved`.
import ./catalog { Catalog, Written }
import ./fault_set { FaultId, FaultSet }

// What the customer was last told to do, the prompts so far, and the effort that they've spent.
pub spec data Progress { instruction: List<u8>, prompts: List<List<u8>>, effort: Int }

// Where a customer with this fault has got to after taking so many steps, unless they're stuck.
pub spec fn progress(lines: [List<u8>], catalog: Catalog, fault: FaultId, taken: Int) -> Progress? {
  if taken <= 0 {
    first = lines.first() else return none
    return Progress {
      instruction: if first.starts_with("fix ") { first } else { go_to(1) },
      prompts: [],
      effort: 0,
    }
  }

  before = progress(lines, catalog, fault, taken - 1) else return none
  number = before.instruction.strip_prefix("go to ") else return before
  (prompt, below) = find_step(lines, number) else return none
  action = catalog.written.first_where(written => written.prompt == prompt) else return none
  instruction = instruction_for(below, label_for(action, fault)) else return none
  Progress {
    instruction,
    prompts: before.prompts + [prompt],
    effort: before.effort + action.effort,
  }
}

// The prompt on the first line that has this number, and all the lines below it.
pub spec fn find_step(lines: [List<u8>], number: [u8]) -> (List<u8>, List<List<u8>>)? {
  line = lines.first() else return none
  prompt = line.strip_prefix(number + ". ") else return find_step(lines[1..], number)
  (prompt, lines[1..])
}

// What the first answer with this label says, among the indented lines at the top.
pub spec fn instruction_for(lines: [List<u8>], label: [u8]) -> List<u8>? {
  line = lines.first() else return none
  if not line.starts_with(" ") { return none }
  instruction =
    unindented(line).strip_prefix(label + ": ") else return instruction_for(lines[1..], label)
  instruction
}

pub spec fn unindented(line: [u8]) -> List<u8> {
  if line.starts_with(" ") { unindented(line[1..]) } else { line }
}

pub spec fn label_for(action: Written, fault: FaultId) -> List<u8> {
  action.labels.get(action.answer_of.get(fault) else 0) else []
}

pub spec fn go_to(number: Int) -> List<u8> { "go to " + signed_decimal(number) }

pub spec fn done(catalog: Catalog, faults: FaultSet) -> List<u8> {
  "done (" + catalog.names(faults) + ")"
}

pub spec fn fix(catalog: Catalog, faults: FaultSet) -> List<u8> { "fix " + catalog.names(faults) }
