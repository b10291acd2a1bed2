// README.md's examples run as they're shown.
import server/scenarios { run_command, write_file }
import ../main { printed, with_tool }

const readme: Str = embed "../../README.md"
const examples = embed "../../examples/"

// Returns the indented lines at the top, and any blank ones between them, without their indent.
fn block_at_top(text: Str) -> Text {
  var block = ""
  for line in text.lines() {
    if not line.is_empty() and not line.starts_with("    ") { break }
    block.add("{line.trim_prefix("    ")}\n")
  }

  "{block.trim_end()}\n"
}

test "each command in README.md prints what's shown below it" with scenarios {
  shown = readme.split_text("\n    $ tmp/main ").map(piece => "{piece}")
  expect shown.size > 1
  with_tool(() => {
    for (name, bytes) in examples { write_file("examples/{name}", bytes) }
    for example in shown[1..] {
      (arguments, some(below)) = example.cut('\n') else panic("output follows a command")
      expect run_command(arguments) == printed(block_at_top(below))
    }
  })
}
