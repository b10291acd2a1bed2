// How the meaning of a file grows, a line at a time.
part of catalog_format

// What a reader knows of a check's answers so far.
pub proof fn one_more_answer(answers: [Pair], added: Pair) {
  spec (before, after) = (used(answers), used(answers + [added]))
  spec is_used = added.after.size > 0
  claim after.size == before.size + Int(is_used)
  claim labels_of(after) == labels_of(before) + if is_used { [added.before] } else { [] }
  claim labels_of(unused(answers + [added]))
    == labels_of(unused(answers)) + if is_used { [] } else { [added.before] }
  claim starred(after)
    == if starred(before) is none and added.after == "*" {
      some(before.size)
    } else {
      starred(before)
    }
}

pub proof fn one_more_naming(answers: [Pair], added: Pair, name: [u8]) {
  spec (before, after) = (used(answers), used(answers + [added]))
  spec is_named = added.after.size > 0 and added.after != "*" and names_in(added.after).has(name)
  claim naming(after, name)
    == if naming(before, name) is none and is_named {
      some(before.size)
    } else {
      naming(before, name)
    }
}

pub spec fn has_distinct_names(faults: [Fault]) -> Bool {
  every j in 0..faults.size {
    every i in 0..j { faults[i].name != faults[j].name }
  }
}

pub spec fn are_spaces(text: [u8], from: Int, to: Int) -> Bool {
  0 <= from <= to <= text.size and every at in from..to { text[at].is_space() }
}

// What's left between two runs of spaces is the trimmed text.
pub proof fn trims_to(text: [u8], from: Int, first: Int, last: Int, to: Int) {
  require are_spaces(text, from, first), first <= last, are_spaces(text, last, to)
  require first == last or not (text[first].is_space() or text[last - 1].is_space())
  claim text[from..to].trim() == text[first..last]
}

// Where the trimmed text is, within the whole.
pub spec fn trimmed_range(text: [u8], from: Int, to: Int) -> (Int, Int) {
  opaque

  require 0 <= from <= to <= text.size
  decreases to - from
  claim are_spaces(text, from, result.0) and result.0 <= result.1 and are_spaces(text, result.1, to)
  claim result.0 == result.1 or not (text[result.0].is_space() or text[result.1 - 1].is_space())

  if from == to { return (from, to) }
  if text[from].is_space() { return trimmed_range(text, from + 1, to) }
  if text[to - 1].is_space() { trimmed_range(text, from, to - 1) } else { (from, to) }
}

pub proof fn trim_ignores_spaces(text: [u8], from: Int, first: Int, last: Int, to: Int) {
  require are_spaces(text, from, first), first <= last, are_spaces(text, last, to)
  claim text[from..to].trim() == text[first..last].trim()
}

pub proof fn pair_at_colon(text: [u8], from: Int, colon: Int, to: Int) {
  require 0 <= from <= colon < to <= text.size,
    text[colon] == ':',
    every at in from..colon { text[at] != ':' }
  claim pair_of(text[from..to].trim())
    == Pair { before: text[from..colon].trim(), after: text[colon + 1..to].trim() }

  (start, end) = trimmed_range(text, from, to)
  line = text[start..end]
  prove start <= colon < end and line[colon - start] == ':'
  prove line.find_or_end(':') == colon - start
}

// A line's first byte that isn't a space says what kind of line it is.
pub proof fn line_from_first(listing: Listing, text: [u8], from: Int, first: Int, to: Int) {
  require are_spaces(text, from, first),
    first <= to <= text.size,
    first == to or not text[first].is_space()
  require first == to or text[first] != '#' or is_comment(first > from, text[first..to].trim())
  claim listing.with_line(text[from..to])
    == if first == to or text[first] == '#' {
      listing
    } else {
      listing.with_text(first > from, text[first..to].trim())
    }
}

pub proof fn line_ignores_return(listing: Listing, text: [u8], from: Int, to: Int) {
  require 0 <= from <= to < text.size, text[to] == '\r'
  claim listing.with_line(text[from..to + 1]) == listing.with_line(text[from..to])
}

pub proof fn first_name(text: [u8], from: Int, comma: Int, to: Int) {
  require 0 <= from <= comma <= to <= text.size,
    comma == to or text[comma] == ',',
    every at in from..comma { text[at] != ',' }
  claim names_in(text[from..to])
    == [text[from..comma].trim()] + if comma == to { [] } else { names_in(text[comma + 1..to]) }
}

pub proof fn names_ignore_spaces(text: [u8], from: Int, first: Int, last: Int, to: Int) {
  require are_spaces(text, from, first), first <= last, are_spaces(text, last, to)
  decreases last - first
  claim names_in(text[from..to]) == names_in(text[first..last])

  comma = first + text[first..last].find_or_end(',')
  first_name(text, first, comma, last)
  if comma == last {
    first_name(text, from, to, to)
  } else {
    first_name(text, from, comma, to)
    names_ignore_spaces(text, comma + 1, comma + 1, last, to)
  }
}

pub proof fn names_ignore_trimming(text: [u8], from: Int, to: Int) {
  require 0 <= from <= to <= text.size
  claim names_in(text[from..to].trim()) == names_in(text[from..to])

  (start, end) = trimmed_range(text, from, to)
  names_ignore_spaces(text, from, start, end, to)
}

pub proof fn after_is_trimmed(text: [u8]) {
  claim pair_of(text).after.trim() == pair_of(text).after
}

pub proof fn first_answers_are_valid(answers: [Pair], faults: [Pair], count: Int) {
  require 0 <= count <= answers.size
  claim not are_valid_answers(answers, faults) or are_valid_answers(answers[..count], faults)

  if count < answers.size {
    first_answers_are_valid(answers[..answers.size - 1], faults, count)
  }
}

pub proof fn bad_line_stays(lines: [List<u8>], count: Int) {
  require 0 <= count <= lines.size, listing_of(lines[..count]).has_bad_line
  claim listing_of(lines).has_bad_line

  if count < lines.size { bad_line_stays(lines[..lines.size - 1], count) }
}

pub proof fn good_lines_grow(listing: Listing, is_indented: Bool, text: [u8]) {
  spec after = listing.with_text(is_indented, text)
  claim has_good_lines(after)
    == (has_good_lines(listing)
      and is_well_formed(text)
      and if is_indented { listing.is_in_action } else { is_heading(pair_of(text)) })
}

// This is `are_faults`, for the faults that a reader holds.
pub spec fn are_named(names: [List<u8>], faults: [Fault]) -> Bool {
  names.all_distinct(name => name) and every name in names {
    any fault in faults { fault.name.bytes == name }
  }
}

pub proof fn named_means_listed(names: [List<u8>], faults: [Fault], listed: [Pair]) {
  require are_listed(faults, listed)
  claim are_named(names, faults) == are_faults(names, listed)
}

spec fn is_tidy(pair: Pair) -> Bool {
  not pair.before.has(':') and not pair.before.starts_with(" ") and not pair.after.has('\n')
}

spec fn is_all_tidy(listing: Listing) -> Bool {
  (every fault in listing.faults { is_tidy(fault) }) and every block in listing.actions {
    every answer in block.answers { is_tidy(answer) }
  }
}

proof fn pairs_are_tidy(lines: [List<u8>]) {
  require every line in lines { not line.has('\n') }
  claim is_all_tidy(listing_of(lines))

  if lines.last() is some(last) { pairs_are_tidy(lines[..lines.size - 1]) }
}

proof fn labels_are_distinct(answers: [Pair], faults: [Pair]) {
  spec labels = labels_of(used(answers)) + labels_of(unused(answers))

  require are_valid_answers(answers, faults)

  claim labels_of(answers).all_distinct(label => label)
    and is_permutation(labels, labels_of(answers))

  if answers.last() is some(last) {
    earlier = answers[..answers.size - 1]
    labels_are_distinct(earlier, faults)
    unfold can_follow(earlier, last, faults)
    prove answers == earlier + [last]
    one_more_answer(earlier, last)
    prove labels_of(answers) == labels_of(earlier) + [last.before]
  }
}

pub proof fn valid_is_unambiguous(catalog: Catalog, file: [u8]) {
  require is_valid(listing_in(file)), is_meaning_of(catalog, file)
  claim catalog.is_unambiguous()

  listing = listing_in(file)
  pairs_are_tidy(without_mark(file).parts('\n'))
  prove every at, block in listing.actions {
    catalog.written[at].prompt == block.heading.after and are_labels(catalog.written[at].labels)
  } by {
    unfold written_from(block, listing.faults)
    if not is_fix(block.heading) {
      labels_are_distinct(block.answers, listing.faults)
      prove every label in labels_of(block.answers) {
        not label.has(':') and not label.starts_with(" ")
      }
    }
  }
}
