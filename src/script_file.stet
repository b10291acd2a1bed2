// A script as people read it:
//
//   1. Is the power light on?
//      no: fix unplugged
//      yes: go to 2
import ./catalog { Catalog }
import ./catalog_file
import ./lines { Line, Mistake }
import ./script { Next, Script, Step }

// Nothing after this line is part of the script, so a whole output can be read back.
pub const end_mark = "---"

pub fn write(script: Script, catalog: Catalog) -> Text {
  var text = ""
  if script.start is :ending(faults) { text.add("fix {catalog.names_of(faults)}\n") }
  for index, step in script.steps {
    answers = catalog.answers(step.check)
    number = "{index + 1}. "
    text.add("{number}{catalog.question(step.check)}\n")
    for answer, next in step.branches {
      instruction = instruction_for(next, catalog) else continue
      text.add("{" ".repeat(number.size)}{answers[answer]}: {instruction}\n")
    }
  }

  text
}

fn instruction_for(next: Next, catalog: Catalog) -> Text? {
  match next {
    :step(index) => "go to {index + 1}"
    :ending(faults) => "fix {catalog.names_of(faults)}"
    :missing => none
  }
}

// Accepts a script that misleads customers, since the comparison is there to report that.
pub fn read(file: Str, catalog: Catalog) -> Script {
  all_lines = lines.significant(file)
  body = all_lines[..all_lines.find_where(line => line.text == end_mark) else all_lines.size]
  if body.is_empty() { fail Mistake { line: none, message: "the script is empty" } }
  if body is [line] and line.text.starts_with("fix ") {
    return Script { start: read_instruction(line, line.text, catalog, 0), steps: [] }
  }

  step_count = body.count(line => not line.is_indented)
  var steps = List<Step>()
  for line in body {
    if line.is_indented {
      edit step = steps.last() else fail line.mistake("an indented answer has to follow a step")
      read_branch(edit step, line, catalog, step_count)
    } else {
      steps.push(read_question(line, steps.size + 1, catalog))
    }
  }

  // Nobody takes a branch for an answer that no fault gives.
  for edit step in steps {
    step.branches.truncate(catalog.checks[step.check].answer_count())
  }

  Script { start: :step(0), steps }
}

fn read_question(line: Line, number: Int, catalog: Catalog) -> Step {
  rest = line.text.strip_prefix("{number}.") else fail line.mistake("expected `{number}. QUESTION`")
  question = rest.trim()
  check = catalog.find_question(question) else fail line.mistake("no check asks \"{question}\"")
  Step { check, branches: List.filled(catalog.answers(check).size, Next.missing) }
}

fn read_branch(edit step: Step, line: Line, catalog: Catalog, step_count: Int) {
  (label, instruction) = line.cut_at_colon("ANSWER: INSTRUCTION")
  answer = catalog.answers(step.check).find_where(each => each == label)
    else fail line.mistake("this check has no answer \"{label}\"")
  if step.branches[answer] is not :missing { fail line.mistake("this answer is listed twice") }
  step.branches[answer] = read_instruction(line, instruction, catalog, step_count)
}

fn read_instruction(line: Line, instruction: Str, catalog: Catalog, step_count: Int) -> Next {
  if instruction.strip_prefix("fix ") is some(names) {
    return :ending(catalog_file.read_fault_names(line, names, catalog.faults))
  }

  number = instruction.strip_prefix("go to ")?.trim().to_int()
    else fail line.mistake("expected `go to STEP` or `fix FAULT, FAULT`")
  if number < 1 or number > step_count { fail line.mistake("there's no step {number}") }
  :step(number - 1)
}
