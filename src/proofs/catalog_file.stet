// Why the plain reader gives a file its meaning.
part of catalog_file

spec fn has_heading(entry: Entry) -> Bool {
  pair = pair_of(entry.line.text.bytes)
  (entry.kind == :fault) == pair.before.starts_with("fault")
    and (entry.kind == :fix) == catalog_format.is_fix(pair)
    and amount_in(pair) == entry.amount
    and entry.name.bytes == pair.after
}

spec fn is_read(entry: Entry) -> Bool {
  has_heading(entry)
    and is_heading(pair_of(entry.line.text.bytes))
    and not entry.name.has('\n')
    and every line in entry.answers { line.is_clean() }
}

spec fn has_labels(entry: Entry) -> Bool {
  every line in entry.answers { has_label(line.text.bytes) }
}

spec fn block_from(entry: Entry) -> Block {
  Block {
    heading: pair_of(entry.line.text.bytes),
    answers: entry.answers.map(line => pair_of(line.text.bytes)),
  }
}

spec fn with_entry(listing: Listing, entry: Entry) -> Listing {
  match entry.kind {
    :fault => Listing {
      ..listing,
      faults: listing.faults + [block_from(entry).heading],
      is_in_action: false,
    }
    :check | :fix => Listing {
      ..listing,
      actions: listing.actions + [block_from(entry)],
      is_in_action: true,
      has_bad_line: listing.has_bad_line or not has_labels(entry),
    }
  }
}

spec fn listing_from(entries: [Entry]) -> Listing {
  opaque

  claim entries.size > 0 or result == Listing {}

  last = entries.last() else return Listing {}
  with_entry(listing_from(entries[..entries.size - 1]), last)
}

proof fn one_more_entry(entries: [Entry], done: Int) {
  require 0 <= done < entries.size
  claim listing_from(entries[..done + 1])
    == with_entry(listing_from(entries[..done]), entries[done])
}

proof fn entries_follow_line(before: [Entry], after: [Entry], line: Line) {
  spec last = after.size - 1

  require line.is_clean(), line.is_indented or has_label(line.text.bytes)
  require last >= 0,
    before.size == last + Int(line.is_indented),
    identical(after[..last], before[..last])
  require if line.is_indented {
    before[last].kind != :fault
      and after[last].kind != :fault
      and after[last].line == before[last].line
      and after[last].answers == before[last].answers + [line]
  } else {
    has_heading(after[last]) and after[last].line == line and after[last].answers.size == 0
  }

  claim listing_from(after) == listing_from(before).with_text(line.is_indented, line.text.bytes)
}

spec fn answered_in(given: [AnswerId?]) -> Int { given.count(answer => answer is not none) }

spec fn are_answers(faults: [Fault], answers: Answers, pairs: [Pair]) -> Bool {
  answers.used.map(label => label.bytes) == labels_of(used(pairs))
    and answers.unused.map(label => label.bytes) == labels_of(unused(pairs))
    and (every label in answers.used { not label.has('\n') })
    and (every label in answers.unused { not label.has('\n') })
    and (every label: Text {
      answers.labels.has(label) == labels_of(pairs).has(label.bytes)
    })
    and answers.otherwise == starred(used(pairs))
    and faults.size <= max_faults
    and answers.used.size <= answered_in(answers.given) + Int(answers.otherwise is not none)
    and every id, fault in faults { answers.given[id] == naming(used(pairs), fault.name.bytes) }
}

spec fn Answers.has_answer(self, id: fault_set.FaultId, answer: AnswerId) -> Bool {
  if @given[id] is some(given) { answer == given } else { @otherwise == answer }
}

proof fn check_is_written(
  faults: [Fault],
  listed: [Pair],
  entry: Entry,
  answers: Answers,
  answer_of: AnswerOf,
) {
  spec written = Written {
    effort: entry.amount,
    prompt: entry.name.bytes,
    labels: (answers.used + answers.unused).map(label => label.bytes),
    answer_of: answer_of.map(answer => Int(answer)),
  }

  require is_read(entry),
    entry.kind == :check,
    faults.size > 0,
    are_listed(faults, listed),
    are_answers(faults, answers, block_from(entry).answers)
  require every id in 0..max_faults {
    if id < faults.size { answers.has_answer(id, answer_of[id]) } else { answer_of[id] == 0 }
  }

  claim written.is_complete(faults.size)
    and written == catalog_format.written_from(block_from(entry), listed)

  pairs = used(block_from(entry).answers)
  prove answers.has_answer(0, answer_of[0]) and pairs.size == answers.used.size
  prove every id in 0..max_faults {
    answer_of[id] == catalog_format.answer_for(pairs, listed, id) and answer_of[id] < pairs.size
  }
}

spec fn has_good_headings(listing: Listing) -> Bool {
  (every fault in listing.faults { is_heading(fault) })
    and every block in listing.actions { is_heading(block.heading) }
}

spec fn comes_first(first: Listing, whole: Listing) -> Bool {
  first.faults.is_prefix_of(whole.faults)
    and first.actions.is_prefix_of(whole.actions)
    and (whole.has_bad_line or not first.has_bad_line)
}

proof fn first_entries_come_first(entries: [Entry], count: Int) {
  require 0 <= count <= entries.size
  claim comes_first(listing_from(entries[..count]), listing_from(entries))

  if count < entries.size { first_entries_come_first(entries[..entries.size - 1], count) }
}

proof fn one_more_fault(faults: [Fault], earlier: [Pair], added: Pair, all: [Pair]) {
  spec grown = earlier + [added]

  require are_listed(faults, earlier), catalog_format.are_valid_faults(earlier)

  claim can_add(faults, added.after) == catalog_format.are_valid_faults(grown)
  claim if grown.is_prefix_of(all) and catalog_format.are_valid_faults(all) {
    catalog_format.are_valid_faults(grown)
  }
}

spec fn are_valid_so_far(listing: Listing, faults: [Pair]) -> Bool {
  not listing.has_bad_line
    and (every block in listing.actions { catalog_format.is_valid_action(block, faults) })
    and listing.actions.all_distinct(block => block.heading.after)
}

proof fn one_more_action(earlier: Listing, entry: Entry, whole: Listing) {
  spec grown = with_entry(earlier, entry)
  spec is_good = has_labels(entry)
    and catalog_format.is_valid_action(block_from(entry), whole.faults)
    and every block in earlier.actions { block.heading.after != entry.name.bytes }

  require is_read(entry), are_valid_so_far(earlier, whole.faults), comes_first(grown, whole)

  claim entry.kind == :fault or is_good or not catalog_format.is_valid(whole)
  claim are_valid_so_far(grown, whole.faults) or (entry.kind != :fault and not is_good)
}
