// A script as people read it:
//
//   1. Is the power light on?
//      no: fix unplugged
//      yes: go to 2
import ./catalog { Catalog }
import ./script { Next, Script }

pub fn write(script: Script, catalog: Catalog) -> Text {
  var text = ""
  if script.start is :ending(faults) { text.add("fix {catalog.names_of(faults)}\n") }
  for index, step in script.steps {
    check = catalog.checks[step.check]
    number = "{index + 1}. "
    text.add("{number}{check.question}\n")
    for answer, next in step.branches {
      instruction = instruction_for(next, catalog) else continue
      text.add("{" ".repeat(number.size)}{check.answers[answer]}: {instruction}\n")
    }
  }

  text
}

fn instruction_for(next: Next, catalog: Catalog) -> Text? {
  match next {
    :step(index) => "go to {index + 1}"
    :ending(faults) => "fix {catalog.names_of(faults)}"
    :missing => none
  }
}
