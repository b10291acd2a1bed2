// Why the quick reader gives a file its meaning. After each line, what it holds is what the lines
// so far have listed.
part of quick_reader

spec fn ends_with_line(text: [u8]) -> Bool { text.size == 0 or text[text.size - 1] == '\n' }

spec fn reading(listing: Listing, text: [u8]) -> Listing {
  opaque

  decreases text.size
  claim text.size > 0 or result == listing

  if text.size == 0 { return listing }
  end = text.find_or_end('\n')
  reading(listing.with_line(text[..end]), text[min(end + 1, text.size)..])
}

proof fn readings_join(listing: Listing, first: [u8], second: [u8]) {
  require ends_with_line(first)
  decreases first.size
  claim reading(listing, first + second) == reading(reading(listing, first), second)

  if first.size > 0 {
    end = first.find_or_end('\n')
    (line, rest) = (first[..end], first[end + 1..])
    readings_join(listing.with_line(line), rest, second)
  }
}

proof fn reading_is_listing(earlier: [List<u8>], text: [u8]) {
  decreases text.size
  claim reading(catalog_format.listing_of(earlier), text + ['\n'])
    == catalog_format.listing_of(earlier + text.parts('\n'))

  end = text.find_or_end('\n')
  line = text[..end]
  if end < text.size { reading_is_listing(earlier + [line], text[end + 1..]) }
}

proof fn last_lines_are_read(done: [u8], rest: [u8]) {
  require ends_with_line(done)
  claim reading(reading(Listing {}, done), rest + ['\n'])
    == catalog_format.listing_of((done + rest).parts('\n'))

  readings_join(Listing {}, done, rest + ['\n'])
  reading_is_listing([], done + rest)
}

spec fn is_allowed(byte: u8, next: u8) -> Bool {
  (byte >= ' ' or byte is '\t' | '\n' or (byte == '\r' and next == '\n'))
    and byte != 0x7f
    and (byte != 0xc2 or next >= 0xa0)
}

// Up to `end`, the text is whole lines of UTF-8, with no control characters. A window can be read
// from anywhere in it.
spec fn is_clean(text: [u8], end: Int) -> Bool {
  0 <= end <= text.size - window
    and ends_with_line(text[..end])
    and is_text(text, end)
    and (end == 0 or text[end - 1] == '\n')
    and every at in 0..end - 1 {
      is_allowed(text[at], text[at + 1]) and not has_separator_at(text, at)
    }
}

// There's a newline from `start` on, with a whole window after it.
spec fn has_room(text: [u8], start: Int, end: Int) -> Bool {
  0 <= start < end <= text.size - window and text[end - 1] == '\n'
}

spec fn is_text(text: [u8], end: Int) -> Bool {
  opaque

  0 <= end <= text.size and is_utf8(text[..end])
}

spec fn ends_line(text: [u8], start: Int, stop: Int, end: Int) -> Bool {
  0 <= start <= stop < end <= text.size
    and text[stop] is '\n' | '\r'
    and every at in start..stop { text[at] != '\n' }
}

spec fn line_stop(text: [u8], start: Int) -> Int {
  opaque

  decreases max(text.size - start, 0)
  claim if 0 <= start <= text.size {
    start <= result <= text.size
      and (result == text.size or text[result] is '\n' | '\r')
      and every at in start..result { text[at] is not '\n' | '\r' }
  }

  byte = text.get(start) else return start
  if byte is '\n' | '\r' { start } else { line_stop(text, start + 1) }
}

// A line that stops at a carriage return is followed by an empty one, which changes nothing.
proof fn line_is_read(listing: Listing, text: [u8], start: Int, stop: Int, end: Int) {
  require is_clean(text, end), ends_line(text, start, stop, end)
  claim reading(listing, text[start..end])
    == reading(listing.with_line(text[start..stop]), text[stop + 1..end])

  if text[stop] == '\n' {} else {
    catalog_format.line_ignores_return(listing, text, start, stop)
  }
}

spec fn is_gap(text: [u8], start: Int, end: Int) -> Bool {
  0 <= start <= end <= text.size and every at in start..end { text[at] is ' ' | '\t' }
}

proof fn leading_bytes_match(text: [u8], start: Size) {
  require start + 8 <= text.size
  claim every at in start..start + (text.load_le64(start) ^ eight_spaces).trailing_zeros() / 8 {
    at < start + 8 and text[at] == ' '
  }

  word = text.load_le64(start)
  prove every k in 0..8 {
    k >= (word ^ eight_spaces).trailing_zeros() / 8 or (word >> (8 * k)) & 0xff == 0x20
  } by bits
}

spec fn is_cut_back(text: [u8], start: Int, piece: [u8], end: Int) -> Bool {
  last = start + piece.size
  0 <= start
    and last <= end <= text.size
    and piece == text[start..last]
    and (last == start or text[last - 1] > ' ')
    and every at in last..end { text[at] <= ' ' }
}

proof fn piece_is_trimmed(text: [u8], start: Int, first: Int, piece: [u8], end: Int, clean: Int) {
  require 0 < start <= first,
    end < clean,
    is_clean(text, clean),
    text[start - 1] < 0x80,
    is_cut_back(text, first, piece, end),
    text[end] < 0x80
  require is_gap(text, start, first),
    text[first] is not ' ' | '\t',
    every at in start..end { text[at] != '\n' }
  claim piece == text[start..end].trim() and is_line(piece)

  utf8_part(text[..clean], start, end)
}

proof fn heading_is_read(text: [u8], start: Int, colon: Int, end: Int) {
  spec pair = pair_of(text[start..end].trim())

  require 0 <= start <= colon < end <= text.size,
    start + 6 <= text.size,
    text[start..start + 6].starts_with("check ")
  require text[colon] == ':', every at in start..colon { text[at] != ':' }

  claim start + 6 <= colon and text[start + 5] == ' '
  claim pair.before.starts_with("check")
    and (text[start + 6..colon].trim().size == 0
      or (pair.before.size > 5 and pair.before[5] == ' '))
  claim not catalog_format.is_fix(pair)
  claim not pair.before.starts_with("fault") and pair.after == text[colon + 1..end].trim()
  claim catalog_format.amount_in(pair) == text[start + 6..colon].trim().parse_digits(10)

  catalog_format.pair_at_colon(text, start, colon, end)
  (first, last) = catalog_format.trimmed_range(text, start, colon)
  catalog_format.trims_to(text, start, first, last, colon)
  prove first == start and last >= start + 5 and pair.before[0] == 'c'
}

proof fn answer_is_read(text: [u8], start: Int, colon: Int, first: Int, clean: Int) {
  spec stop = line_stop(text, first)
  spec pair = pair_of(text[start..stop].trim())

  require is_clean(text, clean),
    0 <= start <= colon < clean,
    text[colon] == ':',
    every at in start..colon { text[at] is not ':' | '\n' }
  require is_gap(text, colon + 1, first), first < text.size, text[first] is not ' ' | '\t'

  claim ends_line(text, start, stop, clean) and first <= stop
  claim pair.before == text[start..colon].trim() and (pair.after.size == 0) == (first == stop)
  claim names_in(pair.after) == names_in(text[first..stop])
  claim (pair.after == "*") == (text[first] == '*' and is_gap(text, first + 1, stop))

  catalog_format.pair_at_colon(text, start, colon, stop)
  catalog_format.trim_ignores_spaces(text, colon + 1, first, stop, stop)
  catalog_format.names_ignore_trimming(text, first, stop)
}

// A name that's in the table of spellings is its fault's.
spec fn are_names(names: Names, faults: [Fault]) -> Bool {
  faults.size <= max_faults
    and catalog_format.has_distinct_names(faults)
    and (every fault in faults { fault.name.bytes.trim() == fault.name.bytes })
    and every id in 0..max_faults {
      size = names.sizes[id]
      size > window
        or (size < window
          and id < faults.size
          and names.spellings[id][..size] == faults[id].name.bytes)
    }
}

spec fn starts_with_name(text: [u8], faults: [Fault], id: Int, size: Int) -> Bool {
  0 <= id < faults.size
    and 0 <= size <= text.size
    and (size == text.size or is_name_end(text[size]))
    and (every at in 0..size { not is_name_end(text[at]) })
    and text[..size].trim() == faults[id].name.bytes
}

spec fn mentions(list: [u8], faults: [Fault], id: Int) -> Bool {
  faults.get(id) is some(fault) and names_in(list).has(fault.name.bytes)
}

proof fn name_is_read(
  names: Names,
  faults: [Fault],
  text: [u8],
  start: Size,
  at: Size,
  fault: Int,
  size: Size,
) {
  spec stop = line_stop(text, start)

  require are_names(names, faults), start <= at <= stop < text.size
  require starts_with_name(text[at..], faults, fault, size)
    or (size < window
      and at + window <= text.size
      and starts_with_name(text[at..at + window], faults, fault, size))

  claim names_in(text[at..stop])
    == [faults[fault].name.bytes]
      + if at + size < stop { names_in(text[at + size + 1..stop]) } else { [] }
  claim at + size <= stop and (at + size == stop) == (text[at + size] != ',')
  claim every id in 0..max_faults {
    mentions(text[at..stop], faults, id)
      == (id == fault or (at + size < stop and mentions(text[at + size + 1..stop], faults, id)))
  }
}

proof fn space_is_skipped(text: [u8], start: Size, at: Size) {
  spec stop = line_stop(text, start)

  require start <= at <= stop < text.size,
    at + 2 <= text.size,
    text.load_le16(at) == comma_and_space

  claim text[at] == ','
    and at + 2 <= stop
    and names_in(text[at + 1..stop]) == names_in(text[at + 2..stop])

  catalog_format.names_ignore_spaces(text, at + 1, at + 2, stop, stop)
}

spec fn has_faults(reader: Reader, listing: Listing) -> Bool {
  catalog_format.are_listed(reader.faults, listing.faults)
    and are_names(reader.names, reader.faults)
    and catalog_format.has_good_lines(listing)
    and catalog_format.are_valid_faults(listing.faults)
}

spec fn has_checks(reader: Reader, wording: [u8], blocks: [Block], faults: [Pair]) -> Bool {
  catalog.stand_for(
    reader.faults.size,
    reader.checks,
    wording,
    catalog_format.all_written(blocks, faults),
  ) and every block in blocks { catalog_format.is_valid_action(block, faults) }
}

spec fn is_draft(
  draft: Draft,
  faults: [Fault],
  block: Block,
  words: [u8],
  unused_labels: [u8],
) -> Bool {
  answers = used(block.answers)
  catalog_format.amount_in(block.heading) == draft.effort
    and not catalog_format.is_fix(block.heading)
    and draft.prompt_hash == fingerprint.hash_of(block.heading.after)
    and is_line(block.heading.after)
    and (every label in catalog_format.labels_of(answers) { is_line(label) })
    and (every label in catalog_format.labels_of(catalog_format.unused(block.answers)) {
      is_line(label)
    })
    and words == block.heading.after + ['\n'] + as_lines(catalog_format.labels_of(answers))
    and unused_labels == as_lines(catalog_format.labels_of(catalog_format.unused(block.answers)))
    and draft.next_answer == answers.size
    and draft.otherwise == starred(answers)
    and every id in 0..max_faults {
      if faults.get(id) is some(fault) and naming(answers, fault.name.bytes) is some(answer) {
        has(draft.named, id) and draft.answer_of[id] == answer
      } else {
        not has(draft.named, id) and draft.answer_of[id] == 0
      }
    }
}

// The reader holds the listing's faults, and all but the last of its checks. That one is the draft.
spec fn is_consistent(reader: Reader, listing: Listing) -> Bool {
  opaque

  claim not result or has_faults(reader, listing)

  has_faults(reader, listing)
    and if reader.draft is some(draft) {
      listing.actions.last() is some(block)
        and listing.is_in_action
        and has_good_answers(draft, block, listing.faults)
        and reader.faults.size > 0
        and draft.wording_start <= reader.wording.size
        and has_checks(
          reader,
          reader.wording[..draft.wording_start],
          listing.actions[..listing.actions.size - 1],
          listing.faults,
        )
        and is_draft(
          draft,
          reader.faults,
          block,
          reader.wording[draft.wording_start..],
          reader.unused_labels,
        )
    } else {
      listing.actions.size == 0
        and reader.checks.size == 0
        and reader.wording.size == 0
        and reader.unused_labels.size == 0
    }
}

spec fn is_finished(reader: Reader, listing: Listing) -> Bool {
  has_faults(reader, listing)
    and has_checks(reader, reader.wording, listing.actions, listing.faults)
    and reader.unused_labels.size == 0
}

spec fn has_read(
  reader: Reader,
  before: Listing,
  is_indented: Bool,
  text: [u8],
  start: Int,
  stop: Int,
  end: Int,
) -> Bool {
  ends_line(text, start, stop, end)
    and is_consistent(reader, before.with_text(is_indented, text[start..stop].trim()))
}

proof fn fault_is_added(before: Reader, after: Reader, listing: Listing, line: [u8]) {
  spec pair = pair_of(line)

  require catalog_format.is_well_formed(line),
    catalog_format.is_heading(pair),
    catalog_file.can_add(before.faults, pair.after)
  require is_consistent(before, listing),
    before.draft is none,
    after.draft is none,
    pair.before.starts_with("fault")
  require after.checks.size == before.checks.size,
    after.wording == before.wording,
    after.unused_labels == before.unused_labels
  require catalog_format.are_listed(after.faults, listing.faults + [pair]),
    are_names(after.names, after.faults)

  claim is_consistent(after, listing.with_text(false, line))
}

proof fn check_is_begun(before: Reader, after: Reader, listing: Listing, line: [u8]) {
  spec pair = pair_of(line)

  require catalog_format.is_well_formed(line), catalog_format.is_heading(pair)
  require is_finished(before, listing),
    before.faults.size > 0,
    not pair.before.starts_with("fault"),
    not catalog_format.is_fix(pair),
    is_line(pair.after)
  require after.faults == before.faults,
    after.names == before.names,
    after.checks == before.checks,
    after.unused_labels.size == 0
  require after.wording == before.wording + pair.after + ['\n']
  require after.draft is some(draft)
    and catalog_format.amount_in(pair) == draft.effort
    and draft.prompt_hash == fingerprint.hash_of(pair.after)
    and draft.wording_start == before.wording.size
    and draft.named == 0
    and draft.otherwise is none
    and draft.next_answer == 0
    and every answer in draft.answer_of { answer == 0 }

  claim is_consistent(after, listing.with_text(false, line))
}

// What the code does to the draft, for each kind of answer.
spec fn takes_answer(before: Draft, after: Draft, faults: [Fault], pair: Pair) -> Bool {
  is_list = pair.after.size > 0 and pair.after != "*"
  after.effort == before.effort
    and after.prompt_hash == before.prompt_hash
    and after.wording_start == before.wording_start
    and after.next_answer == before.next_answer + Int(pair.after.size > 0)
    and (if pair.after == "*" {
      before.otherwise is none and after.otherwise == before.next_answer
    } else {
      after.otherwise == before.otherwise
    })
    and every id in 0..max_faults {
      is_new = is_list and mentions(pair.after, faults, id) and not has(before.named, id)
      has(after.named, id) == (has(before.named, id) or is_new)
        and after.answer_of[id] == if is_new { before.next_answer } else { before.answer_of[id] }
    }
}

proof fn draft_takes_answer(
  before: Draft,
  after: Draft,
  faults: [Fault],
  block: Block,
  words: [u8],
  unused_labels: [u8],
  pair: Pair,
) {
  spec line = pair.before + ['\n']
  spec grown = Block { ..block, answers: block.answers + [pair] }

  require is_draft(before, faults, block, words, unused_labels),
    takes_answer(before, after, faults, pair),
    is_line(pair.before)

  claim if pair.after.size > 0 {
    is_draft(after, faults, grown, words + line, unused_labels)
  } else {
    is_draft(after, faults, grown, words, unused_labels + line)
  }

  catalog_format.one_more_answer(block.answers, pair)
  prove every id in 0..max_faults {
    if faults.get(id) is some(fault)
        and naming(used(grown.answers), fault.name.bytes) is some(answer) {
      has(after.named, id) and after.answer_of[id] == answer
    } else {
      not has(after.named, id) and after.answer_of[id] == 0
    }
  } by {
    if id < faults.size {
      catalog_format.one_more_naming(block.answers, pair, faults[id].name.bytes)
    }
  }
}

proof fn answer_is_added(before: Reader, after: Reader, listing: Listing, text: [u8]) {
  spec pair = pair_of(text)
  spec line = pair.before + ['\n']

  require is_consistent(before, listing), is_line(pair.before)
  require after.faults == before.faults, after.names == before.names, after.checks == before.checks
  require if pair.after.size > 0 {
    after.wording == before.wording + line and after.unused_labels == before.unused_labels
  } else {
    after.wording == before.wording and after.unused_labels == before.unused_labels + line
  }

  require before.draft is some(was)
    and after.draft is some(now)
    and takes_answer(was, now, before.faults, pair)
    and now.label_hashes == was.label_hashes | bit_for(pair.before)
    and (pair.after.size == 0
      or pair.after == "*"
      or are_new(names_in(pair.after), before.faults, was.named))
  require catalog_format.is_well_formed(text),
    is_new_label(listing, pair.before),
    not catalog_format.is_cures_line(pair)

  claim is_consistent(after, listing.with_text(true, text))

  unfold is_consistent(before, listing)
  if before.draft is some(was)
      and after.draft is some(now)
      and listing.actions.last() is some(block) {
    (start, checks) = (was.wording_start, listing.with_text(true, text).actions)
    draft_takes_answer(
      was,
      now,
      before.faults,
      block,
      before.wording[start..],
      before.unused_labels,
      pair,
    )
    answers_stay_good(
      was,
      now,
      before.faults,
      listing.faults,
      block,
      before.wording[start..],
      before.unused_labels,
      pair,
    )
    catalog_format.good_lines_grow(listing, true, text)
    prove checks[..checks.size - 1] == listing.actions[..listing.actions.size - 1]
  }
}

// The check is the draft, with its `*` answer given to all the faults that weren't named.
spec fn is_from_draft(check: Action, draft: Draft, fault_count: Int) -> Bool {
  check.effort == draft.effort
    and not check.is_fix
    and check.prompt_hash == draft.prompt_hash
    and check.wording_start == draft.wording_start
    and every id in 0..max_faults {
      if id < fault_count and not has(draft.named, id) {
        draft.otherwise == check.answer_of[id]
      } else {
        check.answer_of[id] == draft.answer_of[id]
      }
    }
}

proof fn draft_is_written(
  check: Action,
  draft: Draft,
  faults: [Fault],
  listed: [Pair],
  block: Block,
  words: [u8],
  unused_labels: [u8],
) {
  require faults.size > 0,
    catalog_format.are_listed(faults, listed),
    is_draft(draft, faults, block, words, unused_labels),
    is_from_draft(check, draft, faults.size)
  claim check.stands_for(
    faults.size,
    words + unused_labels,
    catalog_format.written_from(block, listed),
  )

  answers = used(block.answers)
  prove check.answer_of[0] < answers.size
}

proof fn check_is_finished(before: Reader, after: Reader, listing: Listing) {
  require is_consistent(before, listing), after.faults == before.faults, after.names == before.names
  require after.wording == before.wording + before.unused_labels, after.unused_labels.size == 0
  require before.draft is some(draft)
    and after.checks.last() is some(check)
    and after.checks == before.checks + [check]
    and is_from_draft(check, draft, before.faults.size)
  claim is_finished(after, listing)

  if before.draft is some(draft)
      and after.checks.last() is some(check)
      and listing.actions.last() is some(block) {
    (earlier, words) =
      (before.wording[..draft.wording_start], before.wording[draft.wording_start..])
    draft_is_written(
      check, draft, before.faults, listing.faults, block, words, before.unused_labels,
    )

    unfold catalog_format.is_valid_action(block, listing.faults)
  }
}

proof fn line_has_no_control(text: [u8], start: Int, stop: Int, clean: Int) {
  spec line = text[start..stop].trim()

  require is_clean(text, clean), ends_line(text, start, stop, clean)

  claim not catalog_format.has_control(line)
    and (start == stop or text[start].is_space() or (line.size > 0 and line[0] == text[start]))
}

proof fn line_is_well_formed(text: [u8], start: Int, colon: Int, stop: Int, clean: Int) {
  spec line = text[start..stop].trim()
  spec label = text[start..colon].trim()

  require is_clean(text, clean),
    ends_line(text, start, stop, clean),
    start <= colon < stop,
    text[colon] == ':'
  require every at in start..colon { text[at] != ':' }
  require not text[start].is_space(),
    label.size > 0,
    label[0] <= '~' or not catalog_format.is_blank(label)

  claim catalog_format.is_well_formed(line)

  unfold catalog_format.is_blank(label)
}

spec fn bit_for(label: [u8]) -> u64 { u64(1) << (fingerprint.hash_of(label) >> 26) }

spec fn has_good_answers(draft: Draft, block: Block, faults: [Pair]) -> Bool {
  catalog_format.are_valid_answers(block.answers, faults)
    and every answer in block.answers { draft.label_hashes & bit_for(answer.before) != 0 }
}

spec fn is_new_label(listing: Listing, label: [u8]) -> Bool {
  listing.actions.last() is some(block) and not catalog_format.labels_of(block.answers).has(label)
}

proof fn label_is_new(reader: Reader, listing: Listing, label: [u8]) {
  require is_consistent(reader, listing)
  claim if reader.draft is some(draft) {
    draft.wording_start <= reader.wording.size
      and (is_new_label(listing, label)
        or (draft.label_hashes & bit_for(label) != 0
          and (reader.wording[draft.wording_start..].parts('\n').has(label)
            or reader.unused_labels.parts('\n').has(label))))
  }

  if reader.draft is some(draft)
      and listing.actions.last() is some(block)
      and block.answers.first_where(each => each.before == label) is some(answer) {
    (labels, unused) = (
      catalog_format.labels_of(used(block.answers)),
      catalog_format.labels_of(catalog_format.unused(block.answers)),
    )
    catalog.lines_come_first(labels, [])
    catalog.lines_come_first(unused, [])
    prove used(block.answers).has(answer) or catalog_format.unused(block.answers).has(answer)
    prove labels.has(label) or unused.has(label)
  }
}

// Each name is that of a different fault, and none of those has been named before.
spec fn are_new(names: [List<u8>], faults: [Fault], named: FaultSet) -> Bool {
  catalog_format.are_named(names, faults) and every id in 0..max_faults {
    not has(named, id) or id >= faults.size or not names.has(faults[id].name.bytes)
  }
}

proof fn one_more_is_new(faults: [Fault], named: FaultSet, fault: FaultId, later: [List<u8>]) {
  require fault < faults.size, catalog_format.has_distinct_names(faults), not has(named, fault)
  claim not are_new(later, faults, named | fault_set.only(fault))
    or are_new([faults[fault].name.bytes] + later, faults, named)
}

proof fn answers_stay_good(
  before: Draft,
  after: Draft,
  faults: [Fault],
  listed: [Pair],
  block: Block,
  words: [u8],
  unused_labels: [u8],
  pair: Pair,
) {
  spec grown = Block { ..block, answers: block.answers + [pair] }

  require is_draft(before, faults, block, words, unused_labels),
    has_good_answers(before, block, listed),
    catalog_format.are_listed(faults, listed),
    faults.size <= max_faults
  require not catalog_format.labels_of(block.answers).has(pair.before),
    not catalog_format.is_cures_line(pair),
    after.label_hashes == before.label_hashes | bit_for(pair.before)
  require pair.after.size == 0
    or if pair.after == "*" {
      before.otherwise is none
    } else {
      are_new(names_in(pair.after), faults, before.named)
    }

  claim has_good_answers(after, grown, listed)

  catalog_format.named_means_listed(names_in(pair.after), faults, listed)
  prove every id, fault in listed {
    faults[id].name.bytes == fault.after
      and (has(before.named, id) or naming(used(block.answers), fault.after) is none)
  }

  unfold catalog_format.can_follow(block.answers, pair, listed)
  prove after.label_hashes & bit_for(pair.before) != 0
}

proof fn prompts_are_headings(listing: Listing) {
  claim every at, block in listing.actions {
    catalog_format.all_written(listing.actions, listing.faults)[at].prompt == block.heading.after
  }
}
