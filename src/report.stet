// What the writers are told about a script.
import unicode
import ./audit { Flaw }
import ./catalog { Catalog }
import ./fault_set { FaultId }
import ./planner
import ./script { Script }
import ./script_file

// Returns all that the command prints. It fails only if the totals would be too large.
pub fn output_for(catalog: Catalog, current: Script?, opening: [Size] = []) -> Text {
  proved require catalog.is_unambiguous() and catalog.has_actions(opening)
  claim succeeds == catalog.is_within_limits()
  claim if succeeds {
    any script: Script {
      script.is_shortest(catalog, opening)
        and planner.guides_everyone(catalog, script)
        and planner.all_end_well(catalog, script)
        and script_file.shows(result.bytes, script, catalog)
    }
  }

  shortest = planner.shortest_script(catalog, opening)
  var notes = summary(catalog, shortest, opening)
  if current is some(script) {
    notes.add("\n{comparison(catalog, shortest, script, opening)}")
  }

  script_file.write_with_notes(shortest, catalog, notes)
}

pub fn summary(catalog: Catalog, shortest: Script, opening: [Size] = []) -> Text {
  proved require catalog.is_unambiguous() and catalog.has_actions(opening)

  heading = if opening.is_empty() { "Shortest script" } else { "Shortest script with this opening" }
  var text = "{heading}: {describe_total(catalog, lowest_total(catalog, shortest))}\n"
  for line in left_out_lines(catalog, shortest, opening) { text.add("{line}\n") }
  groups = catalog.inseparable_groups()
  if groups.is_empty() { text.add("The checks tell every fault apart.\n") }
  for group in groups { text.add("No check separates: {catalog.names_of(group)}\n") }
  text
}

const left_out = "Left out of the opening, as it would help nobody: "

fn left_out_lines(catalog: Catalog, script: Script, opening: [Size]) -> List<Text> {
  proved require catalog.is_unambiguous() and catalog.has_actions(opening)

  // Each of the opening's actions is either in the script or named, and never both.
  claim every action in opening {
    (any line in result {
      line.bytes == left_out.bytes + catalog.written[action].prompt
    }) != any step in script.steps { step.action == action }
  }

  opening
    .filter(action => script.steps.all(step => step.action != action))
    .map(action => "{left_out}{catalog.prompt(action)}")
}

pub fn comparison(catalog: Catalog, shortest: Script, current: Script, opening: [Size]) -> Text {
  // A lower total is never reported without a warning, if the script fails any fault at all.
  claim if current.total_effort(catalog) is some(total)
      and total < shortest.total(catalog)
      and not current.serves_everyone(catalog) {
    result.contains("some of its endings are flawed.")
  }

  flaws = audit.find_flaws(current, catalog)
  var text = "Current script: "
  if current.total_effort(catalog) is some(total) {
    text.add("{describe_total(catalog, total)}\n")
    prove current.serves_everyone(catalog) or has_flawed_ending(flaws)
    text.add("{verdict(lowest_total(catalog, shortest), total, opening, flaws)}\n")
  } else {
    text.add("no total, as some faults never reach an ending\n")
  }

  text.add("\n{efforts_by_fault(catalog, shortest, current)}")
  if not flaws.is_empty() { text.add("\nFlaws in the current script:\n") }
  for flaw in flaws { text.add("- {audit.describe(flaw, current, catalog)}\n") }
  text
}

fn lowest_total(catalog: Catalog, shortest: Script) -> i128 {
  claim result == shortest.total(catalog)

  shortest.total_effort(catalog) else panic("the shortest script always reaches an ending")
}

fn has_flawed_ending(flaws: [Flaw]) -> Bool { flaws.any(flaw => flaw is not :wasted(_, _)) }

fn verdict(lowest: i128, current: i128, opening: [Size], flaws: [Flaw]) -> Text {
  claim if current < lowest and has_flawed_ending(flaws) {
    result.ends_with("some of its endings are flawed.")
  }

  if current == lowest { return "Both scripts take the same effort." }
  if current < lowest {
    // Without the opening to pay for, even a flawless script can have a lower total.
    if not opening.is_empty() {
      warning = if has_flawed_ending(flaws) { ", but some of its endings are flawed" } else { "" }
      return "The current script takes less effort, by {lowest - current}{warning}."
    }

    return "The current script takes less effort only because some of its endings are flawed."
  }

  saved = current - lowest
  "The shortest script saves {saved}, or {two_places(100 * saved, current)}%."
}

fn efforts_by_fault(catalog: Catalog, shortest: Script, current: Script) -> Text {
  var rows: List<List<Text>> = [["Fault", "Frequency", "Current", "Shortest"]]
  for id, fault in catalog.faults {
    before = describe_effort(catalog, current, id)
    rows.push([fault.name, "{fault.frequency}", before, describe_effort(catalog, shortest, id)])
  }

  unicode.format_table(rows, [:left, :right, :right, :right])
}

fn describe_effort(catalog: Catalog, script: Script, fault: FaultId) -> Text {
  proved require fault < catalog.faults.size

  journey = script.follow(catalog, fault)
  if journey.outcome is :ending(_) { "{journey.effort}" } else { "-" }
}

fn describe_total(catalog: Catalog, total: i128) -> Text {
  cases = catalog.frequency_of(catalog.all_faults())
  if cases == 0 { return "total effort 0, as every frequency is 0" }
  noun = if cases == 1 { "case" } else { "cases" }
  "average effort {two_places(total, cases)}, total {total} over {cases} {noun}"
}

fn two_places(dividend: i128, divisor: i128) -> Text {
  hundredths = in_hundredths(dividend, divisor)
  "{hundredths / 100}.{Int(hundredths % 100).zero_pad(2)}"
}

// Returns the nearest number of hundredths to a quotient, and rounds a half up.
fn in_hundredths(dividend: i128, divisor: i128) -> i128 {
  require dividend >= 0, divisor > 0
  claim -divisor < 2 * (result * divisor - 100 * dividend) <= divisor

  (200 * dividend + divisor) / (2 * divisor)
}
