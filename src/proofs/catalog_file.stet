// Why the plain reader gives a file its meaning.
part of catalog_file

spec fn has_heading(entry: Entry) -> Bool {
  pair = pair_of(entry.line.text.bytes)
  (entry.kind == :fault) == pair.before.starts_with("fault")
    and amount_in(pair) == entry.amount
    and entry.name.bytes == pair.after
}

spec fn is_read(entry: Entry) -> Bool {
  has_heading(entry)
    and not entry.name.has('\n')
    and every line in entry.answers { not line.text.has('\n') }
}

spec fn block_from(entry: Entry) -> Block {
  Block {
    heading: pair_of(entry.line.text.bytes),
    answers: entry.answers.map(line => pair_of(line.text.bytes)),
  }
}

spec fn with_entry(listing: Listing, entry: Entry) -> Listing {
  match entry.kind {
    :fault => Listing { ..listing, faults: listing.faults + [block_from(entry).heading] }
    :check => Listing { ..listing, checks: listing.checks + [block_from(entry)] }
  }
}

spec fn listing_from(entries: [Entry]) -> Listing {
  opaque

  claim entries.size > 0 or result == Listing {}

  last = entries.last() else return Listing {}
  with_entry(listing_from(entries[..entries.size - 1]), last)
}

proof fn one_more_entry(entries: [Entry], done: Int) {
  require 0 <= done < entries.size
  claim listing_from(entries[..done + 1])
    == with_entry(listing_from(entries[..done]), entries[done])

  unfold listing_from(entries[..done + 1])
}

proof fn entries_follow_line(before: [Entry], after: [Entry], line: Line) {
  spec last = after.size - 1

  require last >= 0,
    before.size == last + Int(line.is_indented),
    identical(after[..last], before[..last])
  require if line.is_indented {
    before[last].kind == :check
      and after[last].kind == :check
      and after[last].line == before[last].line
      and after[last].answers == before[last].answers + [line]
  } else {
    has_heading(after[last]) and after[last].line == line and after[last].answers.size == 0
  }

  claim listing_from(after)
    == listing_from(before).with_pair(line.is_indented, pair_of(line.text.bytes))

  unfold listing_from(after)
  if line.is_indented {
    unfold listing_from(before)
    prove block_from(after[last]).answers
      == block_from(before[last]).answers + [pair_of(line.text.bytes)]
  }
}

spec fn are_answers(faults: [Fault], answers: Answers, pairs: [Pair]) -> Bool {
  answers.used.map(label => label.bytes) == labels_of(used(pairs))
    and answers.unused.map(label => label.bytes) == labels_of(unused(pairs))
    and (every label in answers.used { not label.has('\n') })
    and (every label in answers.unused { not label.has('\n') })
    and answers.otherwise == starred(used(pairs))
    and faults.size <= max_faults
    and every id, fault in faults { answers.given[id] == naming(used(pairs), fault.name.bytes) }
}

proof fn no_answers_yet(faults: [Fault], answers: Answers) {
  require faults.size <= max_faults,
    answers.used.size == 0,
    answers.unused.size == 0,
    answers.otherwise is none
  require every given in answers.given { given is none }
  claim are_answers(faults, answers, [])
}

spec fn Answers.has_answer(self, id: fault_set.FaultId, answer: AnswerId) -> Bool {
  if @given[id] is some(given) { answer == given } else { @otherwise == answer }
}

proof fn check_is_written(
  faults: [Fault],
  listed: [Pair],
  entry: Entry,
  answers: Answers,
  answer_of: AnswerOf,
) {
  spec written = Written {
    effort: entry.amount,
    question: entry.name.bytes,
    labels: (answers.used + answers.unused).map(label => label.bytes),
    answer_of: answer_of.map(answer => Int(answer)),
  }

  require is_read(entry),
    faults.size > 0,
    are_listed(faults, listed),
    are_answers(faults, answers, block_from(entry).answers)
  require every id in 0..max_faults {
    if id < faults.size { answers.has_answer(id, answer_of[id]) } else { answer_of[id] == 0 }
  }

  claim written.is_complete(faults.size)
    and written == catalog_format.written_from(block_from(entry), listed)

  pairs = used(block_from(entry).answers)
  unfold catalog_format.written_from(block_from(entry), listed)
  prove answers.has_answer(0, answer_of[0]) and pairs.size == answers.used.size
  prove every id in 0..max_faults {
    answer_of[id] == catalog_format.answer_for(pairs, listed, id) and answer_of[id] < pairs.size
  }

  prove written.answer_of
    == range_list(0, max_faults).map(id => catalog_format.answer_for(pairs, listed, id))
}
