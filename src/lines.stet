// What the catalog's file and the script's file have in common.
import ./catalog_format { Listing, has_control, has_label, pair_of }

// Its text is trimmed.
pub data Line { number: Int, is_indented: Bool, text: Str }

// A mistake in a file. One that's about the whole file has no line.
pub data Mistake { line: Int?, message: Text }

pub fn Line.mistake(self, message: Str) -> Mistake { Mistake { line: @number, message } }

pub spec fn Line.is_clean(self) -> Bool {
  not @text.has('\n')
    and not has_control(@text.bytes)
    and @text.size > 0
    and not @text[0].is_space()
}

// What these lines list, if they're from a catalog.
pub spec fn listing_in(lines: [Line]) -> Listing {
  last = lines.last() else return Listing {}
  listing_in(lines[..lines.size - 1]).with_text(last.is_indented, last.text.bytes)
}

pub proof fn first_lines_are_good(lines: [Line], count: Int) {
  require 0 <= count <= lines.size
  claim not catalog_format.has_good_lines(listing_in(lines))
    or catalog_format.has_good_lines(listing_in(lines[..count]))

  if count < lines.size {
    (earlier, last) = (lines[..lines.size - 1], lines[lines.size - 1])
    first_lines_are_good(earlier, count)
  }
}

// Returns the lines that aren't blank or comments.
pub fn significant(file: Str) -> List<Line> {
  claim if succeeds {
    listing_in(result) == catalog_format.listing_in(file.bytes)
      and every line in result { line.is_clean() }
  } else {
    catalog_format.listing_in(file.bytes).has_bad_line
  }

  var lines = List<Line>()
  raw_lines = file.trim_prefix("\u{feff}").split('\n').list()
  spec parts = catalog_format.without_mark(file.bytes).parts('\n')
  prove parts.size == raw_lines.size
    and every index, raw in raw_lines { raw.bytes == parts[index] and not raw.has('\n') }
  for index, raw in raw_lines {
    invariant listing_in(lines) == catalog_format.listing_of(parts[..index])
    invariant every line in lines { line.is_clean() }

    prove catalog_format.listing_of(parts[..index + 1]) == listing_in(lines).with_line(raw.bytes)
    is_indented = not raw.is_empty() and raw[0].is_space()
    line = Line { number: index + 1, is_indented, text: raw.trim() }
    if line.text.is_empty() { continue }

    // Names are printed as they're written, so they mustn't be able to control a terminal. In a
    // comment, a lone CR, U+2028 or U+2029 would hide what an editor shows as the next line.
    if any_control(line.text) {
      proof unfold catalog_format.is_well_formed(line.text.bytes)
      proof catalog_format.bad_line_stays(parts, index + 1)
      is_pasted = line.text.contains("\u{2028}") or line.text.contains("\u{2029}")
      hint = if is_pasted { ", U+2028 or U+2029, that may look like a break" } else { "" }
      fail line.mistake("the line has a control character{hint}")
    }

    if not line.text.starts_with("#") {
      lines.push(line)
    } else if is_indented and line.text.has(':') and not line.text[1].is_space() {
      proof catalog_format.bad_line_stays(parts, index + 1)
      fail line.mistake(
        "an answer can't begin with #. If this is a comment, put a space after the #"
      )
    }
  }

  lines
}

// Splits a line such as "yes: paper jam" at its first colon.
pub fn Line.cut_at_colon(self, expected: Str) -> (Str, Str) {
  spec pair = pair_of(@text.bytes)
  claim succeeds == has_label(@text.bytes)
  claim if succeeds {
    result.0.bytes == pair.before and result.1.bytes == pair.after
  }

  claim if succeeds and not @text.has('\n') { not result.0.has('\n') and not result.1.has('\n') }

  (before, some(after)) = @text.cut(':') else fail @mistake("expected `{expected}`")
  if before.trim().is_blank() { fail @mistake("expected `{expected}`") }
  (before.trim(), after.trim())
}

fn any_control(text: [u8]) -> Bool {
  claim result == has_control(text)

  for at, byte in text {
    if byte is ' '..='~' | '\t' { continue }
    if byte <= 0x7f { return true }
    if byte == 0xc2 and text.get(at + 1) is some(next) and next < 0xa0 { return true }
    if byte == 0xe2 and text[at + 1..] is [0x80, 0xa8 | 0xa9, ..] { return true }
  }

  false
}

test "comments, blank lines, a byte-order mark and CR LF are passed over" {
  expect significant("\u{feff}a #1 \r\n\r\n  # note\n\tb\n") == [
    Line { number: 1, is_indented: false, text: "a #1" },
    Line { number: 4, is_indented: true, text: "b" },
  ]
}

expect significant("a\nb\u{1b}[2J") fails Mistake { line: 2, .. }

test "a line is refused for just the control characters and separators, other than a tab" {
  start = each("a", "a\n#")
  for code in 0..u32(0x11_0000) {
    is_control = code != '\t' and (code < 0x20 or 0x7f <= code <= 0x9f or code is 0x2028 | 0x2029)
    character = Char.of(code) else continue
    is_refused = significant("{start}{character}b").is_empty() catch _ { true }
    expect is_refused == (is_control and character != '\n')
  }
}
