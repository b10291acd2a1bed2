import random
import ./lines { Mistake }

// All that a catalog holds at run time.
type Contents = (List<Fault>, List<Action>, List<u8>)

fn contents_of(catalog: Catalog) -> Contents { (catalog.faults, catalog.actions, catalog.wording) }

fn read_quickly(file: [u8]) -> Contents? {
  var at = 0
  catalog = read(file.size, (edit buffer) => {
    piece = file[at..].first_items(buffer.size)
    buffer[..piece.size].copy_from(piece)
    at += piece.size
    piece.size
  }) catch _ {
    return none
  }

  contents_of(catalog)
}

fn read_plainly(file: [u8]) -> Contents? {
  catalog = catalog_file.read(try file.utf8()) catch _ { return none }
  contents_of(catalog)
}

const names: List<Text> = [
  "a",
  "ab",
  "**",
  "* b",
  "#1",
  "é",
  "\u{a0}",
  "error: E5",
  "a\tb",
  "8 bytes.",
  "paper jam",
  "the same start 1 and the same end",
  "the same start 2 and the same end",
  "same start 1 same end",
  "same start 2 same end",
  "a name that has just 31 letters",
  "a name that has exactly 32 bytes",
  "a name that has exactly 32 bytes and then some more",
  "check 1: q",
  "fault",
]

fn one_of(edit rng: random.Rng, choices: [Text]) -> Text { choices[rng.below(choices.size)] }

// Writes a valid catalog, with all the spacing that's allowed.
fn any_catalog(seed: u64, check_count: Size) -> Text {
  var rng = random.new(seed), faults = copy names
  rng.shuffle(edit faults)
  faults.truncate(1 + rng.below(20))
  gaps: List<Text> = ["", " ", " ", " ", "\t  "]
  ends: List<Text> = ["\n", "\n", "\r\n", " \n", "\n\n", "\n \r\n  # a: b\n#\n"]

  var file = one_of(edit rng, ["", "\u{feff}", "# é\n"])
  for name in faults {
    file.add("fault {rng.below(9)}: {name}{one_of(edit rng, ends)}")
  }

  for check in 0..check_count {
    gap = one_of(edit rng, gaps)
    file.add("check {gap}{rng.below(200)}{gap}:{gap}q: {check}?{one_of(edit rng, ends)}")
    count = 1 + rng.below(5)
    star = rng.below(2 * count)
    answer_of = faults.map(name => (name, rng.below(count)))
    for answer in 0..count {
      comma = one_of(edit rng, [", ", ", ", ",", " ,  "])
      listed = answer_of.filter(pair => pair.1 == answer).map(pair => pair.0).join(comma)
      label = one_of(edit rng, ["", "\u{a0}é", "a, *", "an answer that's longer than a window is "])
      file.add("{one_of(edit rng, [" ", "\t"])}{label}{answer}{gap}:{one_of(edit rng, gaps)}")
      file.add("{if answer == star { "*" } else { listed }}{one_of(edit rng, ends)}")
    }
  }

  if rng.below(2) == 0 { file.trim_end() } else { file }
}

fn expect_read(file: [u8]) {
  quick = read_quickly(file)
  expect quick is not none and quick == read_plainly(file)
}

fn expect_same_or_declined(file: [u8]) {
  if read_quickly(file) is some(catalog) { expect read_plainly(file) == catalog }
}

test "it reads what the plain reader does" (seed: u64) {
  expect_read(any_catalog(seed, Int(seed % 6)))
}

test "it reads a file of many buffers" { expect_read(any_catalog(each(1, 2, 3, 4), 300)) }

test "a buffer can end anywhere in a line, or with the file" {
  tail = "fault 1: é\r\ncheck 1: q\r\n y: é\r\n"
  expect_read("#{" ".repeat(buffer_size - 2 - each(0..=tail.size))}\n{tail}")
}

test "it accepts no damaged file that the plain reader wouldn't" (seed: u64) {
  var rng = random.new(seed)
  file = any_catalog(seed, 2).bytes
  for _ in 0..20 {
    at = rng.below(file.size)
    piece = one_of(edit rng, ["", "\n", "\r", " ", ",", ":", "*", "#", "0", "a", "\u{85}", "\u{c}"])
    expect_same_or_declined(concat([file[..at], piece, file[at + rng.below(2)..]]))
  }
}

test "it accepts no file with a byte changed that the plain reader wouldn't" {
  file = "fault 3: a\nfault 1: bé\ncheck 1: q\n y: a, bé\n n:\ncheck 2: r\n y: a\n n: *\n".bytes
  byte: u8 =
    each(0, '\t', '\n', '\r', ' ', ',', ':', '*', '#', 'a', 'q', 'y', 'n', 0x7f, 0xc2, 0xff)
  for at in 0..file.size {
    expect_same_or_declined(concat([file[..at], [byte], file[at + 1..]]))
    expect_same_or_declined(file[..at])
  }
}

test "a fix that has lost its first line is refused, wherever it stands" (seed: u64) {
  var rng = random.new(seed)
  lines = any_catalog(seed, 3).split('\n').map(line => "{line}\n")
  faults = catalog_file.read(lines.join("")).faults.map(fault => fault.name)
  for at in 1..=lines.size {
    if lines.get(at) is some(next) and not next.starts_with("check ") { continue }
    label = one_of(edit rng, [" cures:", "\tcures :\t", "  cures: "])
    cures = "{label}{one_of(edit rng, ["*", one_of(edit rng, faults), faults.join(", ")])}\n"
    (above, below) = (lines[..at].join(""), lines[at..].join(""))
    expect read_plainly("{above}fix 5: x\n{cures}{below}") is not none

    file = "{above}{one_of(edit rng, ["# fix 5: x", "#fix 5: x", ""])}\n{cures}{below}"
    expect catalog_file.read(file) fails Mistake { line: at + 2, .. }
    expect read_quickly(file) is none
  }
}

test "whatever else Unicode takes for a line break is refused, anywhere in a line" (seed: u64) {
  var rng = random.new(seed)
  file = any_catalog(seed, Int(seed % 4)).char_list().map(character => "{character}")
  for line_break in ["\u{b}", "\u{85}", "\u{2028}", "\u{2029}"] {
    at = rng.below(file.size + 1)
    above = file[..at].join("")
    pasted = "{above}{line_break}{file[at..].join("")}"
    expect catalog_file.read(pasted) fails Mistake { line: above.count("\n") + 1, .. }
    expect read_quickly(pasted) is none
  }
}

test "dashes, curly quotes and the separators' other neighbors are still read quickly" {
  character = each("—", "’", "…", "\u{2027}", "\u{202a}", "\u{2068}", "\u{20a9}", "\u{3028}", "¨")
  expect_read("# {character}\nfault 1: a{character}\ncheck 1: q{character}\n y: a{character}")
}

test "it declines every kind of mistake" {
  check = "fault 3: a\nfault 1: b\ncheck 1: q\n"
  file = each(
    "",
    "check 1: q\n y: *",
    "fault 1: a\nfault 2: a",
    "fault 1: a\n y: a",
    "fault 1: a\n# \u{1b}",
    "fault 1: a\ncheck 100000000000000001: q\n y: a",
    List.filled_by(21, i => "fault 1: f{i}\n").join(""),
    check,
    "{check} y: a",
    "{check} y: a\n n: b, a",
    "{check} y: a, a, b",
    "{check} y: a, b,",
    "{check} y: *, a",
    "{check} : *",
    "{check} #1: a\n y: *",
    "{check} \u{feff}: *",
    "{check} \u{a0} \u{2003}: *",
    "{check} y: *\n n: *",
    "{check} y: a\n y: b",
    "{check} y:\n y: *",
    "{check} y: *\ncheck 2: q\n y: *",
    "{check} y: a, b\nfault 1: c",
  )
  expect catalog_file.read(file) fails Mistake { .. }
  expect read_quickly(file) is none
}

test "it declines bytes that aren't UTF-8, even in a comment" {
  byte: u8 = each(0x80, 0xc3, 0xff)
  expect read_quickly(concat(["fault 1: a\n# caf", [byte], each("", "\n")])) is none
}

test "it leaves fixes and unusual layouts to the plain reader" {
  file = each(
    "check 1: q\n y: *\nfault 1: a",
    "fault 1: a\ncheck 1: q\n y: *\nfault 1: b",
    "fault 1: a\nfix 1: x\n cures: a",
    "fault 1: a\ncheck 1: q\n y: *\nfix 1: x\n cures: *",
    "fault 1: {"a".repeat(buffer_size)}",
    "#to do: more\nfault 1: a\n #note",
    "fault 1: a\ncheck 1: q\n y: *\n" + List.filled_by(99, i => " {i}:\n").join(""),
  )
  expect read_quickly(file) is none and read_plainly(file) is not none
}
