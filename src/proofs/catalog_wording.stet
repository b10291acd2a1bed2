// Why an action's words can always be found again in the wording.
part of catalog

proof fn lines_come_back(lines: [List<u8>]) {
  require lines.size > 0, every line in lines { is_line(line) }
  claim as_lines(lines) == lines.join("\n") + ['\n'] and is_utf8(lines.join("\n"))
  claim lines.join("\n").parts('\n') == lines

  (earlier, last) = (lines[..lines.size - 1], lines[lines.size - 1])
  if earlier.size > 0 { lines_come_back(earlier) }
}

proof fn Catalog.has_words(self, index: Size) {
  spec action = @actions[index]
  spec written = @written[index]
  spec end = @actions.get(index + 1)?.wording_start else @wording.size
  spec words = written.prompt + ['\n'] + written.labels.join("\n")

  require index < @actions.size

  claim action.wording_start < end <= @wording.size
    and action.stands_for(@faults.size, @wording[action.wording_start..end], written)
  claim @wording[action.wording_start..end - 1] == words and is_utf8(words)
  claim written.labels.join("\n").parts('\n') == written.labels

  lines_come_back(written.labels)
}

pub proof fn Catalog.has_hashes(self) {
  claim every index, action in @actions {
    action.prompt_hash == fingerprint.hash_of(@written[index].prompt)
  }
}

pub proof fn lines_come_first(lines: [List<u8>], rest: [u8]) {
  require every line in lines { not line.has('\n') }
  claim (as_lines(lines) + rest).parts('\n') == lines + rest.parts('\n')

  if lines.size > 0 {
    prove as_lines(lines) + rest == lines[0] + ['\n'] + (as_lines(lines[1..]) + rest)
    lines_come_first(lines[1..], rest)
  }
}
