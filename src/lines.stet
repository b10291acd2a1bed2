// What the catalog's file and the script's file have in common.
import ./catalog_format { Listing, pair_of }

// Its text is trimmed.
pub data Line { number: Int, is_indented: Bool, text: Str }

// A mistake in a file. One that's about the whole file has no line.
pub data Mistake { line: Int?, message: Text }

pub fn Line.mistake(self, message: Str) -> Mistake { Mistake { line: @number, message } }

// What these lines list, if they're from a catalog.
pub spec fn listing_in(lines: [Line]) -> Listing {
  last = lines.last() else return Listing {}
  listing_in(lines[..lines.size - 1]).with_pair(last.is_indented, pair_of(last.text.bytes))
}

// Returns the lines that aren't blank or comments.
pub fn significant(file: Str) -> List<Line> {
  claim if succeeds {
    listing_in(result)
        == catalog_format.listing_of(catalog_format.without_mark(file.bytes).parts('\n'))
      and every line in result { not line.text.has('\n') }
  }

  var lines = List<Line>()
  raw_lines = file.trim_prefix("\u{feff}").split('\n').list()
  spec parts = catalog_format.without_mark(file.bytes).parts('\n')
  prove parts.size == raw_lines.size
    and every index, raw in raw_lines { raw.bytes == parts[index] and not raw.has('\n') }
  for index, raw in raw_lines {
    invariant listing_in(lines) == catalog_format.listing_of(parts[..index])
    invariant every line in lines { not line.text.has('\n') }

    prove catalog_format.listing_of(parts[..index + 1]) == listing_in(lines).with_line(raw.bytes)
    proof unfold listing_in(lines).with_line(raw.bytes)
    is_indented = not raw.is_empty() and raw[0].is_space()
    line = Line { number: index + 1, is_indented, text: raw.trim() }
    if line.text.is_empty() or line.text.starts_with("#") { continue }

    // Names are printed as they're written, so they mustn't be able to control a terminal.
    if line.text.chars.any(is_control) { fail line.mistake("the line has a control character") }
    lines.push(line)
  }

  lines
}

// Splits a line such as "yes: paper jam" at its first colon.
pub fn Line.cut_at_colon(self, expected: Str) -> (Str, Str) {
  spec pair = pair_of(@text.bytes)
  claim if succeeds {
    result.0.bytes == pair.before and result.1.bytes == pair.after
  }

  claim if succeeds and not @text.has('\n') { not result.0.has('\n') and not result.1.has('\n') }

  proof unfold pair_of(@text.bytes)
  (before, some(after)) = @text.cut(':') else fail @mistake("expected `{expected}`")
  if before.is_blank() { fail @mistake("expected `{expected}`") }
  (before.trim(), after.trim())
}

fn is_control(c: Char) -> Bool { c != '\t' and (c < ' ' or c is '\u{7f}'..='\u{9f}') }

test "comments, blank lines, a byte-order mark and CR LF are passed over" {
  expect significant("\u{feff}a #1 \r\n\r\n  # note\n\tb\n") == [
    Line { number: 1, is_indented: false, text: "a #1" },
    Line { number: 4, is_indented: true, text: "b" },
  ]
}

expect significant("a\nb\u{1b}[2J") fails Mistake { line: 2, .. }
