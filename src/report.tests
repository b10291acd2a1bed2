import sim
import ./lines { Mistake }
import ./model
import ./samples { Sample, SampleWithFixes, any_opening, catalog_of }

fn summary_of(catalog: Catalog) -> Text { summary(catalog, planner.shortest_script(catalog)) }

expect two_places(1, 8) == "0.13"
  and two_places(1, 30) == "0.03"
  and two_places(999, 1000) == "1.00"

test "the summary names each group that no check separates" {
  expect summary_of(catalog_of([3, 1, 1, 1, 1], [(1, "01111"), (2, "00101")])) == """
    Shortest script: average effort 2.14, total 15 over 7 cases
    No check separates: f1, f3
    No check separates: f2, f4

    """
}

test "with no cases, there's no average" {
  expect summary_of(catalog_of([0, 0], [(3, "01")]))
    == "Shortest script: total effort 0, as every frequency is 0\nThe checks tell every fault apart.\n"
}

fn comparison_with(catalog: Catalog, file: Str) -> Text {
  comparison(catalog, planner.shortest_script(catalog), script_file.read(file, catalog), [])
}

test "a script that gives up early isn't called better" {
  expect comparison_with(catalog_of([3, 1], [(2, "01")]), "fix f0") == """
    Current script: average effort 0.00, total 0 over 4 cases
    The current script takes less effort only because some of its endings are flawed.

    Fault  Frequency  Current  Shortest
    f0             3        0         2
    f1             1        0         2

    Flaws in the current script:
    - f1: gets the wrong fix, for f0

    """
}

test "a script that strands a fault has no total" {
  expect comparison_with(catalog_of([3, 1], [(2, "01")]), "1. q0?\n a0: fix f0") == """
    Current script: no total, as some faults never reach an ending

    Fault  Frequency  Current  Shortest
    f0             3        2         2
    f1             1        -         2

    Flaws in the current script:
    - f1: step 1 has nowhere to go for "a1"

    """
}

test "a long script's total is exact beyond 64 bits" {
  catalog = catalog_of([1], [(100_000_000_000_000_000, "0")])
  steps = List.filled_by(99, i => "{i + 1}. q0?\n a0: go to {i + 2}\n").join("")
  expect comparison_with(catalog, "{steps}100. q0?\n a0: fix f0").lines()[1]
    == "The shortest script saves 10000000000000000000, or 100.00%."
}

// What a customer spent, the faults that their ending named, and whether a fix cured them.
type Visit { effort: Int = 0, named: List<Text> = [], is_cured: Bool = false }

// Follows a script by its text alone. Returns none if the customer is stuck or goes round in a
// loop.
fn follow_text(text: Str, catalog: Catalog, fault: Int) -> Visit? {
  lines = text.lines()
  var instruction = if text.starts_with("fix ") { "{lines[0]}" } else { "go to 1" }
  var visit = Visit {}, tried = Set<Int>()
  for _ in 0..=lines.size {
    if instruction.strip_prefix("fix ") is some(names) {
      visit.named = names_in(names)
      for name in visit.named {
        fix = easiest_fix(catalog, try name.trim_prefix("f").to_int()) else continue
        if visit.is_cured or not tried.add(fix) { continue }
        visit.effort += catalog.actions[fix].effort
        visit.is_cured = catalog.actions[fix].cures(fault)
      }

      return visit
    }

    number = "{instruction.trim_prefix("go to ")}. "
    at = try lines.find_where(line => line.starts_with(number))
    index = try indexes(catalog.actions.size)
      .first_where(each => lines[at] == number + catalog.prompt(each))
    action = catalog.actions[index]
    below = lines[at + 1..]
    answers = below[..below.find_where(line => not line.starts_with(" ")) else below.size]
    visit.effort += action.effort
    tried.add(index)
    if action.cures(fault) {
      done = answers.first()?.trim().strip_prefix("solved: done (") else ""
      return Visit { effort: visit.effort, named: names_in(done.trim_suffix(")")), is_cured: true }
    }

    label = if action.is_fix { "not solved: " } else { "a{action.answer_of[fault]}: " }
    line = try answers.first_where(each => each.trim().starts_with(label))
    instruction = "{line.trim().trim_prefix(label)}"
  }

  none
}

fn names_in(list: Str) -> List<Text> { list.split_text(", ").map(name => "{name}") }

fn indexes(count: Size) -> List<Int> { List.filled_by(count, index => index) }

fn easiest_fix(catalog: Catalog, fault: Int) -> Int? {
  indexes(catalog.actions.size)
    .filter(index => catalog.actions[index].cures(fault))
    .min_by(index => (catalog.actions[index].effort, index))
}

fn without_fix(catalog: Catalog, names: [Text]) -> List<Text> {
  names.filter(name => easiest_fix(catalog, name[1..].to_int() else panic("it's f0 or so")) is none)
}

fn names_like(catalog: Catalog, fault: Int) -> List<Text> {
  checks = catalog.actions.filter(action => not action.is_fix)
  indexes(catalog.faults.size)
    .filter(other => checks.all(check => check.answer_of[other] == check.answer_of[fault]))
    .map(other => "f{other}")
}

fn expect_total(output: Str, heading: Str, catalog: Catalog, total: Int) {
  cases = catalog.faults.sum(fault => fault.frequency)
  line = output.lines().first_where(each => each.starts_with(heading)) else panic("it has a total")
  expect line.contains(
    if cases == 0 { "total effort 0," } else { ", total {total} over {cases} case" }
  )
}

test "the printed total and groups are those of the printed script" (sample: Sample) {
  expect_true_summary(sample.catalog())
}

test "the printed script cures everyone who can be cured, for the printed total" (
  sample: SampleWithFixes,
) {
  expect_true_summary(sample.catalog())
}

test "the printed total includes the opening" (sample: SampleWithFixes, seed: u64) {
  catalog = sample.catalog()
  expect_true_summary(catalog, any_opening(catalog, seed))
}

test "each opening action is in the script or named as left out, and never both" (
  sample: SampleWithFixes,
  seed: u64,
) {
  catalog = sample.catalog()
  opening = any_opening(catalog, seed)
  (script, some(notes)) = output_for(catalog, none, opening).cut_text("---\n")
    else panic("the summary follows the script")
  named = opening
    .map(action => "{catalog.prompt(action)}")
    .filter(prompt => not script.lines().any(line => line.cut(' ').1 == prompt))
    .map(prompt => "Left out of the opening, as it would help nobody: {prompt}")
  expect notes.lines()[1..].first_items(named.size).map(line => "{line}") == named
  expect notes.count("Left out") == named.size
}

fn expect_true_summary(catalog: Catalog, opening: [Size] = []) {
  output = output_for(catalog, none, opening)
  var total = 0, groups = List<Text>()
  for id, fault in catalog.faults {
    visit = follow_text(output, catalog, id) else panic("everyone reaches an ending")
    alike = names_like(catalog, id)
    expect visit.is_cured == (easiest_fix(catalog, id) is not none) and visit.named.has("f{id}")
    expect visit.is_cured or visit.named == without_fix(catalog, alike)
    if alike.size > 1 { groups.push_unique("No check separates: {alike.join(", ")}") }
    total += visit.effort * fault.frequency
  }

  expect total == model.lowest_total(catalog, opening)
  suffix = if opening.is_empty() { "" } else { " with this opening" }
  expect_total(output, "Shortest script{suffix}:", catalog, total)
  expect output.lines().filter(line => line.starts_with("No check")).map(line => "{line}") == groups
}

// Writes a few steps, which may share others, loop, leave out answers or give the wrong fix.
fn any_script(catalog: Catalog) -> Text {
  var text = ""
  step_count = 1 + Sim.below(4)
  for step in 1..=step_count {
    action = Sim.below(catalog.actions.size)
    text.add("{step}. {catalog.prompt(action)}\n")
    for label in catalog.answers(action).first_items(3) {
      fault = Sim.below(catalog.faults.size)
      instruction = match Sim.below(12) {
        0 => continue
        1..=3 => "go to {1 + Sim.below(step_count)}"
        4 => "fix {catalog.names_of(catalog.all_faults())}"
        5 => "fix f{fault}"
        6 => "fix {indexes(fault + 1).reversed().map(other => "f{other}").join(", ")}"
        else => "fix {names_like(catalog, fault).join(", ")}"
      }

      text.add(" {label}: {instruction}\n")
    }
  }

  text
}

test "the comparison is true of any current script" (sample: Sample) {
  expect_true_comparison(sample.catalog())
}

test "the comparison is true of any current script that has fixes" (sample: SampleWithFixes) {
  expect_true_comparison(sample.catalog())
}

test "the comparison is true when the printed script has an opening" (
  sample: SampleWithFixes,
  seed: u64,
) {
  catalog = sample.catalog()
  expect_true_comparison(catalog, any_opening(catalog, seed))
}

fn expect_true_comparison(catalog: Catalog, opening: [Size] = []) {
  if catalog.actions.is_empty() { return }
  var current = any_script(catalog)

  // A line that would send cured customers on has to be refused, until the writer mends it.
  while current.lines().find_where(line => line.starts_with(" solved: go to")) is some(at) {
    expect script_file.read(current, catalog) fails Mistake { line: at + 1, .. }
    var lines = current.lines().map(line => "{line}\n")
    lines[at] = " solved: all done\n"
    current = lines.join("")
  }

  output = output_for(catalog, script_file.read(current, catalog), opening)
  var total = 0, has_total = true, are_all_served = true
  for id, fault in catalog.faults {
    journey = follow_text(current, catalog, id)
    is_served = journey is some(visit)
      and (visit.is_cured
        or (visit.named.has("f{id}")
          and without_fix(catalog, visit.named).all(name => names_like(catalog, id).has(name))))
    expect output.contains("\n- f{id}: ") == not is_served
    are_all_served &= is_served

    before = if journey is some(visit) { "{visit.effort}" } else { "-" }
    after = follow_text(output, catalog, id)?.effort else panic("everyone reaches an ending")
    expect output.lines()
      .any(line => line.words().list().join(" ") == "f{id} {fault.frequency} {before} {after}")
    total += (journey?.effort else 0) * fault.frequency
    has_total &= journey is not none
  }

  expect output.contains("Current script: no total") == not has_total
  if not has_total { return }
  expect_total(output, "Current script:", catalog, total)
  saved = total - model.lowest_total(catalog, opening)
  expect total >= model.lowest_total(catalog) or output.contains("\n- f")
  expect output.contains(
    if saved > 0 {
      "saves {saved}, or"
    } else if saved == 0 {
      "the same effort"
    } else if opening.is_empty() {
      "less effort only"
    } else if are_all_served {
      "\nThe current script takes less effort, by {-saved}.\n"
    } else {
      "\nThe current script takes less effort, by {-saved}, but some of its endings are flawed.\n"
    }
  )

  expect output.contains("endings are flawed") == (saved < 0 and not are_all_served)
}
