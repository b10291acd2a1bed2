// What the writers are told about a script.
import ./catalog { Catalog }
import ./script { Script }

pub fn summary(catalog: Catalog, shortest: Script) -> Text {
  total = shortest.total_effort(catalog) else panic("the shortest script always reaches an ending")
  var text = "Shortest script: {describe_total(catalog, total)}\n"
  groups = catalog.inseparable_groups()
  if groups.is_empty() { text.add("The checks tell every fault apart.\n") }
  for group in groups { text.add("No check separates: {catalog.names_of(group)}\n") }
  text
}

fn describe_total(catalog: Catalog, total: i128) -> Text {
  cases = catalog.frequency_of(catalog.all_faults())
  if cases == 0 { return "total effort 0, as every frequency is 0" }
  "average effort {two_places(total, cases)}, total {total} over {cases.with_noun("case", "cases")}"
}

// Writes a quotient, and rounds a half up.
fn two_places(dividend: i128, divisor: i128) -> Text {
  require dividend >= 0, divisor > 0

  hundredths = (200 * dividend + divisor) / (2 * divisor)
  "{hundredths / 100}.{Int(hundredths % 100).zero_pad(2)}"
}
