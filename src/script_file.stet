// A script as people read it:
//
//   1. Is the power light on?
//      no: fix unplugged
//      yes: go to 2
//   2. Reinstall the driver.
//      solved: done (old driver)
//      not solved: fix paper jam
part proofs/script_file

import ./catalog { Catalog, Written, are_labels, as_lines, lines_come_first, solved }
import ./catalog_file
import ./customer
import ./fault_set { FaultId, FaultSet, max_faults }
import ./lines { Line, Mistake }
import ./script { Next, Script, Step }

// Nothing after this line is part of the script, so a whole output can be read back.
const end_mark = "---"

// A customer who follows the text takes the script's steps, for the same effort, and is told the
// faults at its ending. They're told that they're done just if their last step cured them.
pub spec fn is_followed(text: [u8], script: Script, catalog: Catalog, fault: FaultId) -> Bool {
  if script.destination(catalog, fault) is :ending(faults, _) {
    customer.progress(text.parts('\n'), catalog, fault, script.steps.size) is some(end)
      and end.instruction
        == if script.has_just_cured(catalog, fault, script.steps.size) {
          customer.done(catalog, faults)
        } else {
          customer.fix(catalog, faults)
        }
      and end.prompts == script.prompts(catalog, fault, script.steps.size)
      and end.effort == script.spent(catalog, fault, script.steps.size)
  }
}

pub spec fn shows(text: [u8], script: Script, catalog: Catalog) -> Bool {
  every fault in 0..catalog.faults.size { is_followed(text, script, catalog, fault) }
}

// Writes the script, and then the end mark and some notes.
pub fn write_with_notes(script: Script, catalog: Catalog, notes: Str) -> Text {
  proved require catalog.is_unambiguous() and script.start is :ending(_, _) | :step(0)
  claim shows(result.bytes, script, catalog)

  ending = "{end_mark}\n{notes}"
  proof page_is_followed(script, catalog, ending.bytes)
  write(script, catalog) + ending
}

pub fn write(script: Script, catalog: Catalog) -> Text {
  claim result.bytes == as_lines(page(script, catalog, script.steps.size))

  var text = ""
  if script.start is :ending(faults, _) { text.add("fix {catalog.names_of(faults)}\n") }
  for index, step in script.steps { text.add(write_step(step, index, catalog)) }

  text
}

fn write_step(step: Step, index: Size, catalog: Catalog) -> Text {
  claim result.bytes == as_lines(step_lines(catalog, step, index))

  answers = catalog.answers(step.action)
  number = "{index + 1}. "
  indent = " ".repeat(number.size)
  var text = "{number}{catalog.prompt(step.action)}\n"
  spec written = catalog.written[step.action]
  for answer, next in step.branches {
    invariant text.bytes == as_lines(
      [number.bytes + written.prompt]
        + branch_lines(catalog, written, step.branches, number.size, answer)
    )

    is_solved = catalog.actions[step.action].means_cured(answer)
    instruction = instruction_for(next, is_solved, catalog) else continue
    text.add("{indent}{answers[answer]}: {instruction}\n")
  }

  text
}

fn instruction_for(next: Next, is_solved: Bool, catalog: Catalog) -> Text? {
  claim result?.bytes == instruction_of(catalog, next, is_solved)

  match next {
    :step(index) => "go to {index + 1}"
    :ending(faults, _) if is_solved => "done ({catalog.names_of(faults)})"
    :ending(faults, _) => "fix {catalog.names_of(faults)}"
    :missing => none
  }
}

// Accepts a script that misleads customers, since the comparison is there to report that.
pub fn read(file: Str, catalog: Catalog) -> Script {
  body = lines.significant(above_end_mark(file))
  if body.is_empty() { fail Mistake { line: none, message: "the script is empty" } }
  easiest = catalog.easiest_fixes()
  if body is [line] and line.text.starts_with("fix ") {
    return Script { start: read_instruction(line, line.text, catalog, easiest, 0), steps: [] }
  }

  headings = body.filter(line => not line.is_indented)
  actions = catalog.find_prompts(headings.map(line => prompt_in(line.text)))
  var steps = List<Step>(), answers_by_action = Map<Size, Answers>(), listed = Set<Size>()
  for line in body {
    if line.is_indented {
      edit step = steps.last() else fail line.mistake("an indented answer has to follow a step")
      answers =
        answers_by_action.get_or_insert_by(step.action, () => answers_to(step.action, catalog))
      (label, instruction) = line.cut_at_colon("ANSWER: INSTRUCTION")
      is_fix = catalog.actions[step.action].is_fix
      answer = answers.get(label) else fail line.mistake(
        "this {if is_fix { "fix" } else { "check" }} has no answer \"{label}\""
      )
      if not listed.add(answer) { fail line.mistake("this answer is listed twice") }
      if catalog.actions[step.action].means_cured(answer) {
        if not is_jump(instruction) { continue }
        fail line.mistake("cured customers stop here, so `solved` can't go to a step")
      }

      next = read_instruction(line, instruction, catalog, easiest, headings.size)

      // Nobody takes a branch for an answer that no fault gives, so the step has no room for one.
      if answer < step.branches.size { step.branches[answer] = next }
    } else {
      steps.push(new_step(read_action(line, steps.size + 1, actions), catalog))
      listed = Set()
    }
  }

  Script { start: :step(0), steps }
}

// It's just `go to` and a whole number, which may be too large for any step, or even for an Int.
fn is_jump(instruction: Str) -> Bool {
  rest = instruction.strip_prefix("go to") else return false
  digits = rest.trim().trim_prefix("+")
  not digits.is_empty() and rest[0].is_space() and digits.bytes.all(byte => byte.is_digit())
}

// Cured customers stop at a fix, even if it has no `solved` line.
fn new_step(index: Size, catalog: Catalog) -> Step {
  action = catalog.actions[index]
  var branches = List.filled(action.answer_count(), Next.missing)
  if action.is_fix {
    branches[solved] = :ending(action.faults_answering(solved, catalog.all_faults()), [])
  }

  Step { action: index, branches }
}

fn above_end_mark(file: Str) -> Str {
  var start = 0
  for line in file.split('\n') {
    if line.trim() == end_mark { return file[..start] }
    start += line.size + 1
  }

  file
}

// Returns the action that a step's first line has.
fn read_action(line: Line, number: Int, actions: Map<Text, Size>) -> Size {
  if not line.text.starts_with("{number}.") { fail line.mistake("expected `{number}. QUESTION`") }
  prompt = prompt_in(line.text)
  actions.get(prompt) else fail line.mistake("no check asks \"{prompt}\"")
}

fn prompt_in(heading: Str) -> Str { (heading.cut('.').1 else "").trim() }

// The position of each of an action's answers, by its label.
type Answers = Map<Text, Size>

fn answers_to(action: Size, catalog: Catalog) -> Answers {
  var answers = Answers()
  for answer, label in catalog.answers(action) { answers[label] = answer }
  answers
}

fn read_instruction(
  line: Line,
  instruction: Str,
  catalog: Catalog,
  easiest: [Size?; max_faults],
  step_count: Int,
) -> Next {
  if instruction.strip_prefix("fix ") is some(names) {
    faults = catalog_file.read_fault_names(line, names, catalog.faults)

    // The fixes are tried in the order that their faults are written, which the set doesn't keep.
    fixes = names.split(',').filter_map(name => {
      easiest[try catalog.faults.find_where(fault => fault.name == name.trim())]
    })

    return :ending(faults, fixes)
  }

  number = instruction.strip_prefix("go to ")?.trim().to_int()
    else fail line.mistake("expected `go to STEP` or `fix FAULT, FAULT`")
  if number < 1 or number > step_count { fail line.mistake("there's no step {number}") }
  :step(number - 1)
}
