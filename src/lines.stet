// What the catalog's file and the script's file have in common.

// Its text is trimmed.
pub data Line { number: Int, is_indented: Bool, text: Str }

// A mistake in a file. One that's about the whole file has no line.
pub data Mistake { line: Int?, message: Text }

pub fn Line.mistake(self, message: Str) -> Mistake { Mistake { line: @number, message } }

// Returns the lines that aren't blank or comments.
pub fn significant(file: Str) -> List<Line> {
  var lines = List<Line>()
  for index, raw in file.trim_prefix("\u{feff}").lines() {
    line = Line {
      number: index + 1,
      is_indented: raw.trim_start().size < raw.size,
      text: raw.trim(),
    }

    if line.text.is_empty() or line.text.starts_with("#") { continue }

    // Names are printed as they're written, so they mustn't be able to control a terminal.
    if line.text.chars.any(is_control) { fail line.mistake("the line has a control character") }
    lines.push(line)
  }

  lines
}

// Splits a line such as "yes: paper jam" at its first colon.
pub fn Line.cut_at_colon(self, expected: Str) -> (Str, Str) {
  (before, some(after)) = @text.cut(':') else fail @mistake("expected `{expected}`")
  if before.is_blank() { fail @mistake("expected `{expected}`") }
  (before.trim(), after.trim())
}

fn is_control(c: Char) -> Bool { c != '\t' and (c < ' ' or c is '\u{7f}'..='\u{9f}') }

test "comments, blank lines, a byte-order mark and CR LF are passed over" {
  expect significant("\u{feff}a #1 \r\n\r\n  # note\n\tb\n") == [
    Line { number: 1, is_indented: false, text: "a #1" },
    Line { number: 4, is_indented: true, text: "b" },
  ]
}

expect significant("a\nb\u{1b}[2J") fails Mistake { line: 2, .. }
