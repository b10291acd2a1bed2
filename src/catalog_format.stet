// Which files are catalogs, and what they mean. Nothing here is compiled: it's what both readers
// are proved against.
part proofs/catalog_format

import ./catalog { Catalog, Fault, Written, are_labels, max_amount }
import ./fault_set { max_faults }

// The two sides of a line's first colon, without the spaces around them.
pub spec data Pair { before: List<u8>, after: List<u8> }

pub spec data Block { heading: Pair, answers: List<Pair> }

pub spec data Listing {
  faults: List<Pair> = [],
  actions: List<Block> = [],
  is_in_action: Bool = false,  // The latest heading is a check's or a fix's.
  has_bad_line: Bool = false,
}

pub spec fn is_meaning_of(catalog: Catalog, file: [u8]) -> Bool {
  listing = listing_in(file)
  are_listed(catalog.faults, listing.faults)
    and catalog.written == all_written(listing.actions, listing.faults)
}

pub spec fn listing_in(file: [u8]) -> Listing { listing_of(without_mark(file).parts('\n')) }

pub spec fn without_mark(file: [u8]) -> List<u8> { file.strip_prefix("\u{feff}") else file }

pub spec fn listing_of(lines: [List<u8>]) -> Listing {
  last = lines.last() else return Listing {}
  listing_of(lines[..lines.size - 1]).with_line(last)
}

pub spec fn Listing.with_line(self, line: [u8]) -> Listing {
  opaque

  text = line.trim()
  if text.size == 0 { return self }
  if text[0] != '#' { return @with_text(line[0].is_space(), text) }
  if is_comment(line[0].is_space(), text) { self } else { Listing { ..self, has_bad_line: true } }
}

// A line that begins with `#` is a mistake if it seems to hide part of the catalog.
pub spec fn is_comment(is_indented: Bool, text: [u8]) -> Bool {
  looks_like_answer = is_indented and text.has(':') and text.size > 1 and not text[1].is_space()
  not has_control(text) and not looks_like_answer
}

pub spec fn Listing.with_text(self, is_indented: Bool, text: [u8]) -> Listing {
  is_bad = not is_well_formed(text) or (is_indented and not @is_in_action)
  Listing { ..@with_pair(is_indented, pair_of(text)), has_bad_line: @has_bad_line or is_bad }
}

pub spec fn Listing.with_pair(self, is_indented: Bool, pair: Pair) -> Listing {
  if is_indented {
    last = @actions.last() else return self
    Listing {
      ..self,
      actions: @actions[..@actions.size - 1] + [Block { ..last, answers: last.answers + [pair] }],
    }
  } else if pair.before.starts_with("fault") {
    Listing { ..self, faults: @faults + [pair], is_in_action: false }
  } else {
    Listing {
      ..self,
      actions: @actions + [Block { heading: pair, answers: [] }],
      is_in_action: true,
    }
  }
}

pub spec fn pair_of(text: [u8]) -> Pair {
  opaque

  colon = text.find_or_end(':')
  Pair { before: text[..colon].trim(), after: text[min(colon + 1, text.size)..].trim() }
}

pub spec fn is_fix(heading: Pair) -> Bool { heading.before.starts_with("fix") }

// `fault` and `check` both have five letters.
pub spec fn keyword_size(heading: Pair) -> Int {
  if is_fix(heading) { 3 } else { 5 }
}

// The number after the heading's keyword.
pub spec fn amount_in(heading: Pair) -> Int? {
  heading.before[min(keyword_size(heading), heading.before.size)..].trim().parse_digits(10)
}

pub spec fn are_listed(faults: [Fault], pairs: [Pair]) -> Bool {
  faults.size == pairs.size and every id, fault in faults {
    fault.name.bytes == pairs[id].after and amount_in(pairs[id]) == fault.frequency
  }
}

pub spec fn all_written(blocks: [Block], faults: [Pair]) -> List<Written> {
  blocks.map(block => written_from(block, faults))
}

// The answers that list no faults come last.
pub spec fn written_from(block: Block, faults: [Pair]) -> Written {
  opaque

  if is_fix(block.heading) { return written_fix(block, faults) }
  Written {
    effort: amount_in(block.heading) else 0,
    prompt: block.heading.after,
    labels: labels_of(used(block.answers)) + labels_of(unused(block.answers)),
    answer_of: range_list(0, max_faults).map(id => answer_for(used(block.answers), faults, id)),
  }
}

// The faults that a fix cures answer `solved`, and the others `not solved`.
pub spec fn written_fix(block: Block, faults: [Pair]) -> Written {
  cured = block.answers.first()?.after else []
  Written {
    effort: amount_in(block.heading) else 0,
    prompt: block.heading.after,
    labels: ["solved", "not solved"],
    answer_of: range_list(0, max_faults)
      .map(id => if faults.get(id) is some(fault) and not covers(cured, fault.after) {
        1
      } else {
        0
      }),
    is_fix: true,
  }
}

pub spec fn covers(list: [u8], name: [u8]) -> Bool { list == "*" or names_in(list).has(name) }

pub spec fn used(answers: [Pair]) -> List<Pair> { answers.filter(answer => answer.after.size > 0) }

pub spec fn unused(answers: [Pair]) -> List<Pair> {
  answers.filter(answer => answer.after.size == 0)
}

pub spec fn labels_of(answers: [Pair]) -> List<List<u8>> { answers.map(answer => answer.before) }

// A fault gives the answer that names it, or else the one that has `*`.
pub spec fn answer_for(answers: [Pair], faults: [Pair], id: Int) -> Int {
  fault = faults.get(id) else return 0
  naming(answers, fault.after) else starred(answers) else 0
}

pub spec fn naming(answers: [Pair], name: [u8]) -> Int? {
  opaque

  claim if result is some(at) { 0 <= at < answers.size }

  answers.find_where(answer => answer.after != "*" and names_in(answer.after).has(name))
}

pub spec fn starred(answers: [Pair]) -> Int? {
  opaque

  claim if result is some(at) { 0 <= at < answers.size }

  answers.find_where(answer => answer.after == "*")
}

pub spec fn names_in(list: [u8]) -> List<List<u8>> {
  opaque

  list.parts(',').map(name => name.trim())
}

// The rest says which files have no mistakes.

pub spec fn is_valid(listing: Listing) -> Bool {
  has_good_lines(listing)
    and listing.faults.size > 0
    and are_valid_faults(listing.faults)
    and (every block in listing.actions { is_valid_action(block, listing.faults) })
    and listing.actions.all_distinct(block => block.heading.after)
}

pub spec fn has_good_lines(listing: Listing) -> Bool {
  not listing.has_bad_line
    and (every fault in listing.faults { is_heading(fault) })
    and every block in listing.actions { is_heading(block.heading) }
}

pub spec fn is_well_formed(text: [u8]) -> Bool {
  opaque

  not has_control(text) and has_label(text)
}

pub spec fn has_label(text: [u8]) -> Bool { text.has(':') and not is_blank(pair_of(text).before) }

// In UTF-8, the control characters that aren't ASCII are C2 80 to C2 9F. The line and paragraph
// separators count too, so nothing that an editor may show as a break can hide text in a line.
pub spec fn has_control(text: [u8]) -> Bool {
  any at, byte in text {
    (byte < ' ' and byte != '\t')
      or byte == 0x7f
      or (byte == 0xc2 and at + 1 < text.size and text[at + 1] < 0xa0)
      or has_separator_at(text, at)
  }
}

// U+2028 is E2 80 A8, and U+2029 is E2 80 A9.
pub spec fn has_separator_at(text: [u8], at: Int) -> Bool {
  0 <= at < text.size - 2
    and text[at] == 0xe2
    and text[at + 1] == 0x80
    and text[at + 2] is 0xa8 | 0xa9
}

pub spec fn is_blank(text: [u8]) -> Bool {
  opaque

  every character in utf8_chars(text) { is_blank_char(character) }
}

pub spec fn is_heading(pair: Pair) -> Bool {
  opaque

  (pair.before.starts_with("fault") or pair.before.starts_with("check") or is_fix(pair))
    and pair.before.size > keyword_size(pair)
    and pair.before[keyword_size(pair)].is_space()
    and amount_in(pair) is some(amount)
    and amount <= max_amount
    and pair.after.size > 0
}

pub spec fn are_valid_faults(faults: [Pair]) -> Bool {
  faults.size <= max_faults
    and faults.all_distinct(fault => fault.after)
    and every fault in faults { not fault.after.has(',') and fault.after != "*" }
}

pub spec fn is_valid_action(block: Block, faults: [Pair]) -> Bool {
  opaque

  if is_fix(block.heading) { return are_valid_cures(block.answers, faults) }
  are_valid_answers(block.answers, faults) and every fault in faults {
    naming(used(block.answers), fault.after) is not none or starred(used(block.answers)) is not none
  }
}

pub spec fn is_cures_line(line: Pair) -> Bool { line.before == "cures" }

// There's exactly one `cures` line. It has `*`, or names some faults once each.
pub spec fn are_valid_cures(lines: [Pair], faults: [Pair]) -> Bool {
  lines.size == 1
    and is_cures_line(lines[0])
    and lines[0].after.size > 0
    and (lines[0].after == "*" or are_faults(names_in(lines[0].after), faults))
}

pub spec fn are_valid_answers(answers: [Pair], faults: [Pair]) -> Bool {
  last = answers.last() else return true
  are_valid_answers(answers[..answers.size - 1], faults)
    and can_follow(answers[..answers.size - 1], last, faults)
}

// No label is repeated, there's only one `*`, and no fault is named twice. A line that a fix could
// have is never an answer, or a fix that lost its first line would change the check above it.
pub spec fn can_follow(earlier: [Pair], answer: Pair, faults: [Pair]) -> Bool {
  opaque

  if is_cures_line(answer) or labels_of(earlier).has(answer.before) { return false }
  if answer.after.size == 0 { return true }
  if answer.after == "*" { return starred(used(earlier)) is none }
  are_faults(names_in(answer.after), faults) and every fault in faults {
    not names_in(answer.after).has(fault.after) or naming(used(earlier), fault.after) is none
  }
}

pub spec fn are_faults(names: [List<u8>], faults: [Pair]) -> Bool {
  names.all_distinct(name => name) and every name in names {
    any fault in faults { fault.after == name }
  }
}
