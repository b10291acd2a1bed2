// A script as people read it:
//
//   1. Is the power light on?
//      no: fix unplugged
//      yes: go to 2
//   2. Reinstall the driver.
//      solved: done (old driver)
//      not solved: fix paper jam
part proofs/script_file

import ./catalog { Catalog, Written, are_labels, as_lines, lines_come_first, solved }
import ./catalog_file
import ./customer
import ./fault_set { FaultId, FaultSet, max_faults }
import ./lines { Line, Mistake }
import ./script { Next, Script, Step }

// Nothing after this line is part of the script, so a whole output can be read back.
const end_mark = "---"

// A customer who follows the text takes the script's steps, for the same effort, and is told the
// faults at its ending. They're told that they're done just if their last step cured them.
pub spec fn is_followed(text: [u8], script: Script, catalog: Catalog, fault: FaultId) -> Bool {
  if script.destination(catalog, fault) is :ending(faults, _) {
    customer.progress(text.parts('\n'), catalog, fault, script.steps.size) is some(end)
      and end.instruction
        == if script.has_just_cured(catalog, fault, script.steps.size) {
          customer.done(catalog, faults)
        } else {
          customer.fix(catalog, faults)
        }
      and end.prompts == script.prompts(catalog, fault, script.steps.size)
      and end.effort == script.spent(catalog, fault, script.steps.size)
  }
}

pub spec fn shows(text: [u8], script: Script, catalog: Catalog) -> Bool {
  every fault in 0..catalog.faults.size { is_followed(text, script, catalog, fault) }
}

// Writes the script, and then the end mark and some notes.
pub fn write_with_notes(script: Script, catalog: Catalog, notes: Str) -> Text {
  proved require catalog.is_unambiguous() and script.start is :ending(_, _) | :step(0)
  claim shows(result.bytes, script, catalog)

  ending = "{end_mark}\n{notes}"
  proof page_is_followed(script, catalog, ending.bytes)
  write(script, catalog) + ending
}

pub fn write(script: Script, catalog: Catalog) -> Text {
  claim result.bytes == as_lines(page(script, catalog, script.steps.size))

  var text = ""
  if script.start is :ending(faults, _) { text.add("fix {catalog.names_of(faults)}\n") }
  for index, step in script.steps { text.add(write_step(step, index, catalog)) }

  text
}

fn write_step(step: Step, index: Size, catalog: Catalog) -> Text {
  claim result.bytes == as_lines(step_lines(catalog, step, index))

  answers = catalog.answers(step.action)
  number = "{index + 1}. "
  indent = " ".repeat(number.size)
  var text = "{number}{catalog.prompt(step.action)}\n"
  spec written = catalog.written[step.action]
  for answer, next in step.branches {
    invariant text.bytes == as_lines(
      [number.bytes + written.prompt]
        + branch_lines(catalog, written, step.branches, number.size, answer)
    )

    is_solved = catalog.actions[step.action].means_cured(answer)
    instruction = instruction_for(next, is_solved, catalog) else continue
    text.add("{indent}{answers[answer]}: {instruction}\n")
  }

  text
}

fn instruction_for(next: Next, is_solved: Bool, catalog: Catalog) -> Text? {
  claim result?.bytes == instruction_of(catalog, next, is_solved)

  match next {
    :step(index) => "go to {index + 1}"
    :ending(faults, _) if is_solved => "done ({catalog.names_of(faults)})"
    :ending(faults, _) => "fix {catalog.names_of(faults)}"
    :missing => none
  }
}

// A step's numbered line, and the indented lines below it.
type Section { heading: Line, branches: [Line] }

// Each fault's easiest fix, if it has one.
type EasiestFixes = [Size?; max_faults]

// The position of each of an action's answers, by its label.
type Answers = Map<Text, Size>

// What's looked up just once, so that a long script with a large catalog is still read quickly.
type Reader {
  step_count: Size,
  easiest: EasiestFixes,
  actions_by_prompt: Map<Text, Size>,
  answers_by_action: Map<Size, Answers> = Map(),
}

// Accepts a script that misleads customers, since the comparison is there to report that.
pub fn read(file: Str, catalog: Catalog) -> Script {
  body = lines.significant(above_end_mark(file))
  if body.is_empty() { fail Mistake { line: none, message: "the script is empty" } }
  easiest = catalog.easiest_fixes()
  if body is [line] and line.text.strip_prefix("fix ") is some(names) {
    return Script { start: read_ending(line, names, catalog, easiest), steps: [] }
  }

  sections = sections_of(body)
  prompts = sections.map(section => prompt_in(section.heading.text))
  var reader = Reader {
    step_count: sections.size,
    easiest,
    actions_by_prompt: catalog.find_prompts(prompts),
  }

  var steps = List<Step>()
  for index, section in sections { steps.push(reader.read_step(section, index + 1, catalog)) }

  Script { start: :step(0), steps }
}

fn above_end_mark(file: Str) -> Str {
  var start = 0
  for line in file.split('\n') {
    if line.trim() == end_mark { return file[..start] }
    start += line.size + 1
  }

  file
}

fn sections_of(body: [Line]) -> List<Section> {
  var sections = List<Section>(), rest = body
  while rest.first() is some(heading) {
    if heading.is_indented {
      fail heading.mistake("an indented answer has to follow a step")
    }

    below = rest[1..]
    count = below.find_where(line => not line.is_indented) else below.size
    sections.push(Section { heading, branches: below[..count] })
    rest = below[count..]
  }

  sections
}

fn Reader.read_step(edit self, section: Section, number: Int, catalog: Catalog) -> Step {
  var step = new_step(@read_heading(section.heading, number), catalog), listed = Set<Size>()
  for line in section.branches {
    (label, instruction) = line.cut_at_colon("ANSWER: INSTRUCTION")
    answer = @read_label(line, label, step.action, catalog)
    if not listed.add(answer) { fail line.mistake("this answer is listed twice") }
    if catalog.actions[step.action].means_cured(answer) {
      refuse_jump(line, instruction)
    } else {
      next = @read_instruction(line, instruction, catalog)

      // Nobody takes a branch for an answer that no fault gives, so the step has no room for one.
      if answer < step.branches.size { step.branches[answer] = next }
    }
  }

  step
}

// Cured customers stop at a fix, even if it has no `solved` line.
fn new_step(index: Size, catalog: Catalog) -> Step {
  action = catalog.actions[index]
  var branches = List.filled(action.answer_count(), Next.missing)
  if action.is_fix {
    branches[solved] = :ending(action.faults_answering(solved, catalog.all_faults()), [])
  }

  Step { action: index, branches }
}

// Returns the step's action.
fn Reader.read_heading(self, line: Line, number: Int) -> Size {
  if not line.text.starts_with("{number}.") { fail line.mistake("expected `{number}. QUESTION`") }
  prompt = prompt_in(line.text)
  @actions_by_prompt.get(prompt) else fail line.mistake("no check asks \"{prompt}\"")
}

fn prompt_in(heading: Str) -> Str { (heading.cut('.').1 else "").trim() }

// Returns the action's answer that has this label.
fn Reader.read_label(edit self, line: Line, label: Str, action: Size, catalog: Catalog) -> Size {
  answers = @answers_by_action.get_or_insert_by(action, () => answers_to(action, catalog))
  kind = if catalog.actions[action].is_fix { "fix" } else { "check" }
  answers.get(label) else fail line.mistake("this {kind} has no answer \"{label}\"")
}

fn answers_to(action: Size, catalog: Catalog) -> Answers {
  var answers = Answers()
  for answer, label in catalog.answers(action) { answers[label] = answer }
  answers
}

fn Reader.read_instruction(self, line: Line, instruction: Str, catalog: Catalog) -> Next {
  if instruction.strip_prefix("fix ") is some(names) {
    return read_ending(line, names, catalog, @easiest)
  }

  number = Jump.of(instruction)?.step_number()
    else fail line.mistake("expected `go to STEP` or `fix FAULT, FAULT`")
  if number < 1 or number > @step_count { fail line.mistake("there's no step {number}") }
  :step(number - 1)
}

// The fixes are tried in the order that their faults are written.
fn read_ending(line: Line, names: Str, catalog: Catalog, easiest: EasiestFixes) -> Next {
  var faults: FaultSet = 0, fixes = List<Size>()
  for name in names.split(',') {
    fault = catalog_file.read_fault_name(line, name.trim(), catalog.faults, faults)
    faults |= fault_set.only(fault)
    if easiest[fault] is some(fix) { fixes.push(fix) }
  }

  :ending(faults, fixes)
}

// Any other words for cured customers are ignored.
fn refuse_jump(line: Line, instruction: Str) {
  if Jump.of(instruction) is some(jump) and jump.has_whole_number() {
    fail line.mistake("cured customers stop here, so `solved` can't go to a step")
  }
}

// An instruction that begins with `go to`, and then a space or a tab, which is its gap.
type Jump { gap: u8, target: Str }

fn Jump.of(instruction: Str) -> Jump? {
  rest = try instruction.strip_prefix("go to")
  gap = try rest.get(0)
  if gap.is_space() { Jump { gap, target: rest.trim() } } else { none }
}

// What a branch needs: a plain space, and an Int. A negative one is then refused as no such step.
fn Jump.step_number(self) -> Int? {
  if @gap == ' ' { @target.to_int() } else { none }
}

// What `solved` mustn't have. Either gap counts, and so do digits that are too many for an Int, but
// a minus sign doesn't.
fn Jump.has_whole_number(self) -> Bool {
  digits = @target.trim_prefix("+")
  not digits.is_empty() and digits.bytes.all(byte => byte.is_digit())
}
