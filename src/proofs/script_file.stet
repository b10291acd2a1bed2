// Why a customer who reads the printed script goes the same way as the script in memory.
part of script_file

spec fn instruction_of(catalog: Catalog, next: Next, is_solved: Bool) -> List<u8>? {
  match next {
    :step(index) => customer.go_to(index + 1)
    :ending(faults, _) if is_solved => customer.done(catalog, faults)
    :ending(faults, _) => customer.fix(catalog, faults)
    :missing => none
  }
}

spec fn is_cure(written: Written, answer: Int) -> Bool { written.is_fix and answer == solved }

spec fn number_of(index: Int) -> List<u8> { signed_decimal(index + 1) + ". " }

spec fn branch_lines(
  catalog: Catalog,
  written: Written,
  branches: [Next],
  indent: Int,
  end: Int,
) -> List<List<u8>> {
  next = branches.get(end - 1) else return []
  earlier = branch_lines(catalog, written, branches, indent, end - 1)
  label = written.labels.get(end - 1) else return earlier
  instruction = instruction_of(catalog, next, is_cure(written, end - 1)) else return earlier
  earlier + [repeated_byte(' ', max(indent, 1)) + (label + ": " + instruction)]
}

spec fn step_lines(catalog: Catalog, step: Step, index: Int) -> List<List<u8>> {
  written = catalog.written.get(step.action) else return []
  [number_of(index) + written.prompt]
    + branch_lines(catalog, written, step.branches, number_of(index).size, step.branches.size)
}

// The lines of the script, as far as its first `count` steps.
spec fn page(script: Script, catalog: Catalog, count: Int) -> List<List<u8>> {
  step = script.steps.get(count - 1)
    else return if script.start is :ending(faults, _) {
      [customer.fix(catalog, faults)]
    } else {
      []
    }

  page(script, catalog, count - 1) + step_lines(catalog, step, count - 1)
}

proof fn names_fit_a_line(catalog: Catalog, faults: FaultSet) {
  require catalog.is_unambiguous()
  claim not catalog.names(faults).has('\n')

  unfold catalog.is_unambiguous()
  unfold catalog.names(faults)
}

proof fn branches_are_indented(
  catalog: Catalog,
  written: Written,
  branches: [Next],
  indent: Int,
  end: Int,
) {
  require catalog.is_unambiguous(), every label in written.labels { not label.has('\n') }
  claim every line in branch_lines(catalog, written, branches, indent, end) {
    line.starts_with(" ") and not line.has('\n')
  }

  if branches.get(end - 1) is some(next) {
    branches_are_indented(catalog, written, branches, indent, end - 1)
    if next is :ending(faults, _) { names_fit_a_line(catalog, faults) }
  }
}

proof fn numbers_differ(index: Int, other: Int, prompt: [u8]) {
  require 0 <= index < other
  claim not (number_of(index) + prompt).starts_with(number_of(other))
}

// No line of the first steps has a later step's number.
proof fn page_is_plain(script: Script, catalog: Catalog, count: Int, later: Int) {
  require catalog.is_unambiguous(), 0 <= count <= later
  claim every line in page(script, catalog, count) {
    not line.has('\n') and not line.starts_with(number_of(later))
  }

  if script.steps.get(count - 1) is some(step) {
    page_is_plain(script, catalog, count - 1, later)
    if catalog.written.get(step.action) is some(written) {
      numbers_differ(count - 1, later, written.prompt)
      branches_are_indented(
        catalog,
        written,
        step.branches,
        number_of(count - 1).size,
        step.branches.size,
      )
    }
  } else if script.start is :ending(faults, _) {
    names_fit_a_line(catalog, faults)
  }
}

proof fn page_grows(script: Script, catalog: Catalog, count: Int, end: Int) {
  require 0 <= count <= end <= script.steps.size
  decreases end
  claim page(script, catalog, count).is_prefix_of(page(script, catalog, end))

  if count < end { page_grows(script, catalog, count, end - 1) }
}

proof fn other_lines_are_passed(passed: [List<u8>], rest: [List<u8>], number: [u8]) {
  require every line in passed { not line.starts_with(number + ". ") }
  claim customer.find_step(passed + rest, number) == customer.find_step(rest, number)

  if passed.size > 0 { other_lines_are_passed(passed[1..], rest, number) }
}

proof fn indent_is_passed(indent: Int, text: [u8]) {
  require indent >= 0, not text.starts_with(" ")
  claim customer.unindented(repeated_byte(' ', indent) + text) == text

  if indent > 0 { indent_is_passed(indent - 1, text) }
}

// A customer takes a branch exactly when it has their label.
proof fn branch_is_read(
  indent: Int,
  label: [u8],
  instruction: [u8],
  rest: [List<u8>],
  wanted: [u8],
) {
  spec text = label + ": " + instruction

  require indent >= 1, not label.has(':'), not wanted.has(':'), not label.starts_with(" ")

  claim customer.instruction_for([repeated_byte(' ', indent) + text] + rest, wanted)
    == if label == wanted { some(instruction) } else { customer.instruction_for(rest, wanted) }

  indent_is_passed(indent, text)
}

proof fn branches_are_read(
  catalog: Catalog,
  written: Written,
  branches: [Next],
  indent: Int,
  end: Int,
  rest: [List<u8>],
  answer: Int,
) {
  spec labels = written.labels
  spec lines = branch_lines(catalog, written, branches, indent, end) + rest

  require are_labels(labels),
    0 <= end <= branches.size,
    0 <= answer < labels.size,
    answer < branches.size,
    branches[answer] is not :missing
  decreases end

  claim customer.instruction_for(lines, labels[answer])
    == if answer < end {
      instruction_of(catalog, branches[answer], is_cure(written, answer))
    } else {
      customer.instruction_for(rest, labels[answer])
    }

  if end > 0 {
    if labels.get(end - 1) is some(label)
        and instruction_of(catalog, branches[end - 1], is_cure(written, end - 1))
          is some(instruction) {
      line = repeated_byte(' ', max(indent, 1)) + (label + ": " + instruction)
      branches_are_read(catalog, written, branches, indent, end - 1, [line] + rest, answer)
      branch_is_read(max(indent, 1), label, instruction, rest, labels[answer])
    } else {
      branches_are_read(catalog, written, branches, indent, end - 1, rest, answer)
    }
  }
}

proof fn step_is_read(script: Script, catalog: Catalog, lines: [List<u8>], at: Size, answer: Int) {
  spec step = script.steps[at]
  spec written = catalog.written[step.action]

  require catalog.is_unambiguous(), page(script, catalog, script.steps.size).is_prefix_of(lines)
  require at < script.steps.size, step.action < catalog.written.size
  require 0 <= answer < written.labels.size,
    answer < step.branches.size,
    step.branches[answer] is not :missing

  claim customer.find_step(lines, signed_decimal(at + 1)) is some((prompt, below))
    and prompt == written.prompt
    and customer.instruction_for(below, written.labels[answer])
      == instruction_of(catalog, step.branches[answer], is_cure(written, answer))

  page_grows(script, catalog, at + 1, script.steps.size)
  page_is_plain(script, catalog, at, at)
  heading = number_of(at) + written.prompt
  branches = branch_lines(catalog, written, step.branches, number_of(at).size, step.branches.size)
  rest = lines[page(script, catalog, at + 1).size..]
  prove page(script, catalog, at + 1) == page(script, catalog, at) + ([heading] + branches)
  other_lines_are_passed(
    page(script, catalog, at),
    [heading] + (branches + rest),
    signed_decimal(at + 1),
  )
  prove heading.strip_prefix(signed_decimal(at + 1) + ". ") == written.prompt
  branches_are_read(
    catalog,
    written,
    step.branches,
    number_of(at).size,
    step.branches.size,
    rest,
    answer,
  )
}

proof fn start_is_read(script: Script, catalog: Catalog, lines: [List<u8>], fault: FaultId) {
  require page(script, catalog, script.steps.size).is_prefix_of(lines)
  require script.start is :ending(_, _)
    or (script.start == :step(0) and script.action_at(catalog, script.start) is not none)
  claim customer.progress(lines, catalog, fault, 0) is some(now)
    and instruction_of(catalog, script.start, false) == now.instruction
    and now.prompts.size == 0
    and now.effort == 0

  if script.start is :ending(faults, _) {
    page_grows(script, catalog, 0, script.steps.size)
  } else {
    page_grows(script, catalog, 1, script.steps.size)
  }
}

proof fn customer_keeps_up(
  script: Script,
  catalog: Catalog,
  lines: [List<u8>],
  fault: FaultId,
  taken: Int,
) {
  spec place = script.place(catalog, fault, taken)

  require catalog.is_unambiguous(),
    page(script, catalog, script.steps.size).is_prefix_of(lines),
    taken >= 0
  require script.start is :ending(_, _)
    or (script.start == :step(0) and script.action_at(catalog, script.start) is not none)
  require place is not :missing

  claim customer.progress(lines, catalog, fault, taken) is some(now)
    and instruction_of(catalog, place, script.has_just_cured(catalog, fault, taken))
      == now.instruction
    and now.prompts == script.prompts(catalog, fault, taken)
    and now.effort == script.spent(catalog, fault, taken)

  if taken == 0 {
    start_is_read(script, catalog, lines, fault)
  } else {
    before = script.place(catalog, fault, taken - 1)
    customer_keeps_up(script, catalog, lines, fault, taken - 1)
    if before is :step(at) {
      action = script.steps[at].action
      written = catalog.written[action]
      catalog.answers_divide_faults(action, 0)
      step_is_read(script, catalog, lines, at, written.answer_of[fault])
      prove customer.go_to(at + 1).strip_prefix("go to ") == signed_decimal(at + 1)
      prove catalog.written.first_where(each => each.prompt == written.prompt) == written
    } else if before is :ending(faults, _) {
      prove customer.fix(catalog, faults).strip_prefix("go to ") is none
      prove customer.done(catalog, faults).strip_prefix("go to ") is none
    }
  }
}

proof fn starts_with_an_action(script: Script, catalog: Catalog, fault: FaultId, taken: Int) {
  require script.start is :step(_), script.action_at(catalog, script.start) is none
  claim script.place(catalog, fault, taken) is not :ending(_, _)
  claim taken <= 0 or script.place(catalog, fault, taken) is :missing
}

proof fn page_is_followed(script: Script, catalog: Catalog, rest: [u8]) {
  spec text = as_lines(page(script, catalog, script.steps.size)) + rest

  require catalog.is_unambiguous(), script.start is :ending(_, _) | :step(0)

  claim shows(text, script, catalog)

  page_is_plain(script, catalog, script.steps.size, script.steps.size)
  lines_come_first(page(script, catalog, script.steps.size), rest)
  prove every fault in 0..catalog.faults.size { is_followed(text, script, catalog, fault) } by {
    if script.start is :step(_) and script.action_at(catalog, script.start) is none {
      starts_with_an_action(script, catalog, fault, script.steps.size)
    } else {
      customer_keeps_up(script, catalog, text.parts('\n'), fault, script.steps.size)
    }
  }
}
