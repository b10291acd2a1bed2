// What a catalog's file means. Nothing here is compiled: both readers are proved to give this
// meaning to any file that they accept. It doesn't say which files are mistakes.
part proofs/catalog_format

import ./catalog { Catalog, Fault, Written }
import ./fault_set { max_faults }

// The two sides of a line's first colon, without the spaces around them.
pub spec data Pair { before: List<u8>, after: List<u8> }

pub spec data Block { heading: Pair, answers: List<Pair> }
pub spec data Listing { faults: List<Pair> = [], checks: List<Block> = [] }

pub spec fn is_meaning_of(catalog: Catalog, file: [u8]) -> Bool {
  listing = listing_of(without_mark(file).parts('\n'))
  are_listed(catalog.faults, listing.faults)
    and catalog.written == all_written(listing.checks, listing.faults)
}

pub spec fn without_mark(file: [u8]) -> List<u8> { file.strip_prefix("\u{feff}") else file }

pub spec fn listing_of(lines: [List<u8>]) -> Listing {
  last = lines.last() else return Listing {}
  listing_of(lines[..lines.size - 1]).with_line(last)
}

pub spec fn Listing.with_line(self, line: [u8]) -> Listing {
  opaque

  text = line.trim()
  if text.size == 0 or text[0] == '#' {
    self
  } else {
    @with_pair(line[0].is_space(), pair_of(text))
  }
}

pub spec fn Listing.with_pair(self, is_indented: Bool, pair: Pair) -> Listing {
  if is_indented {
    last = @checks.last() else return self
    Listing {
      ..self,
      checks: @checks[..@checks.size - 1] + [Block { ..last, answers: last.answers + [pair] }],
    }
  } else if pair.before.starts_with("fault") {
    Listing { ..self, faults: @faults + [pair] }
  } else {
    Listing { ..self, checks: @checks + [Block { heading: pair, answers: [] }] }
  }
}

pub spec fn pair_of(text: [u8]) -> Pair {
  opaque

  colon = text.find_or_end(':')
  Pair { before: text[..colon].trim(), after: text[min(colon + 1, text.size)..].trim() }
}

// The number after `fault` or `check`, which both have five letters.
pub spec fn amount_in(heading: Pair) -> Int? {
  heading.before[min(5, heading.before.size)..].trim().parse_digits(10)
}

pub spec fn are_listed(faults: [Fault], pairs: [Pair]) -> Bool {
  faults.size == pairs.size and every id, fault in faults {
    fault.name.bytes == pairs[id].after and amount_in(pairs[id]) == fault.frequency
  }
}

pub spec fn all_written(blocks: [Block], faults: [Pair]) -> List<Written> {
  blocks.map(block => written_from(block, faults))
}

// The answers that list no faults come last.
pub spec fn written_from(block: Block, faults: [Pair]) -> Written {
  opaque

  Written {
    effort: amount_in(block.heading) else 0,
    question: block.heading.after,
    labels: labels_of(used(block.answers)) + labels_of(unused(block.answers)),
    answer_of: range_list(0, max_faults).map(id => answer_for(used(block.answers), faults, id)),
  }
}

pub spec fn used(answers: [Pair]) -> List<Pair> { answers.filter(answer => answer.after.size > 0) }

pub spec fn unused(answers: [Pair]) -> List<Pair> {
  answers.filter(answer => answer.after.size == 0)
}

pub spec fn labels_of(answers: [Pair]) -> List<List<u8>> { answers.map(answer => answer.before) }

// A fault gives the answer that names it, or else the one that has `*`.
pub spec fn answer_for(answers: [Pair], faults: [Pair], id: Int) -> Int {
  fault = faults.get(id) else return 0
  naming(answers, fault.after) else starred(answers) else 0
}

pub spec fn naming(answers: [Pair], name: [u8]) -> Int? {
  opaque

  claim if result is some(at) { 0 <= at < answers.size }

  answers.find_where(answer => answer.after != "*" and names_in(answer.after).has(name))
}

pub spec fn starred(answers: [Pair]) -> Int? {
  opaque

  claim if result is some(at) { 0 <= at < answers.size }

  answers.find_where(answer => answer.after == "*")
}

pub spec fn names_in(list: [u8]) -> List<List<u8>> {
  opaque

  list.parts(',').map(name => name.trim())
}
