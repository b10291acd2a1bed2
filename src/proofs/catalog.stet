// Why a check's words can always be found again in the wording.
part of catalog

pub proof fn one_more_stands(
  fault_count: Int,
  checks: [Check],
  wording: [u8],
  written: [Written],
  check: Check,
  words: [u8],
  added: Written,
) {
  require stand_for(fault_count, checks, wording, written),
    check.wording_start == wording.size,
    check.stands_for(fault_count, words, added)
  claim stand_for(fault_count, checks + [check], wording + words, written + [added])

  unfold stand_for(fault_count, checks, wording, written)
  unfold stand_for(fault_count, checks + [check], wording + words, written + [added])
  prove (wording + words)[wording.size..(wording + words).size] == words
  prove every index, each in checks {
    end = checks.get(index + 1)?.wording_start else wording.size
    (wording + words)[each.wording_start..end] == wording[each.wording_start..end]
  }
}

proof fn lines_come_back(lines: [List<u8>]) {
  require lines.size > 0, every line in lines { is_line(line) }
  claim as_lines(lines) == lines.join("\n") + ['\n'] and is_utf8(lines.join("\n"))
  claim lines.join("\n").parts('\n') == lines

  (earlier, last) = (lines[..lines.size - 1], lines[lines.size - 1])
  prove lines == earlier + [last]
  parts_one(last, '\n')
  if earlier.size > 0 {
    lines_come_back(earlier)
    parts_join(earlier.join("\n"), '\n', last)
  }
}

proof fn Catalog.has_words(self, index: Size) {
  spec check = @checks[index]
  spec written = @written[index]
  spec end = @checks.get(index + 1)?.wording_start else @wording.size
  spec words = written.question + ['\n'] + written.labels.join("\n")

  require index < @checks.size

  claim check.wording_start < end <= @wording.size
    and check.stands_for(@faults.size, @wording[check.wording_start..end], written)
  claim @wording[check.wording_start..end - 1] == words and is_utf8(words)
  claim written.labels.join("\n").parts('\n') == written.labels

  unfold stand_for(@faults.size, @checks, @wording, @written)
  prove written.answer_of[0] < written.labels.size
  lines_come_back(written.labels)
  prove @wording[check.wording_start..end] == words + ['\n']
}
