// Reads a catalog in one pass, through a small buffer and with vector instructions.
//
// It declines any file that has a mistake or an unusual layout, such as a fault that's listed after
// a check. catalog_file then reads that file from the start, so all the messages come from there.
import hint
import masks
import ./catalog { Amount, AnswerId, AnswerOf, Catalog, Check, Fault }
import ./catalog_file
import ./fault_set { FaultByte, FaultId, FaultSet, max_faults }
import ./fingerprint

// Text is examined this many bytes at a time, so the buffer has that many to spare at its end.
const window = 32

// A file with a longer line is declined.
const buffer_size = 16 * 1024

// So is a check with more answers, as looking for a repeated one would be slow.
const most_answers = 64

const slot_bits = 11

pub data Declined {}

// Finds a fault by a name that fits in a window. A slot holds the only fault that's worth trying.
type Names {
  slots: [FaultByte; 1 << slot_bits] = [0; 1 << slot_bits],
  spellings: [[u8; window]; max_faults] = [[0; window]; max_faults],
  sizes: [Size; max_faults] = [0; max_faults],
}

// The check that's being read.
type Draft {
  effort: Amount,
  wording_start: Size,
  question_hash: u32,
  answer_of: AnswerOf = [0; max_faults],
  named: FaultSet = 0,
  otherwise: AnswerId? = none,  // The answer that has `*`.
  next_answer: Size = 0,
  label_count: Size = 0,
  label_hashes: u64 = 0,  // A label can only be a repeat if its bit is already set.
}

type Reader {
  faults: List<Fault> = [],
  checks: List<Check> = [],
  wording: List<u8> = [],
  names: Names = Names {},
  draft: Draft? = none,
  unused_labels: List<u8> = [],  // The draft's answers that list no faults.
}

// `fill` copies the file's next bytes into a buffer. It returns how many, which is less than the
// buffer's size only at the end of the file.
pub fn read<E>(fill: fn(edit [u8]) -> Int fails E) -> Catalog fails Declined | E {
  var reader = Reader {}, buffer = List.filled(buffer_size + window, u8(0))
  var filled = fill(edit buffer[..buffer_size])
  var start = if buffer[..filled].starts_with("\u{feff}") { 3 } else { 0 }
  while filled == buffer_size {
    end = (buffer[..filled].find_last('\n') else fail Declined {}) + 1
    reader.read_lines(buffer[start..], end - start)
    buffer.copy_items(end, 0, filled - end)
    filled -= end
    filled += fill(edit buffer[filled..buffer_size])
    start = 0
  }

  buffer[filled] = '\n'
  reader.read_lines(buffer[start..], filled + 1 - start)
  reader.finish_check()
  Reader { faults, checks, wording, .. } = take reader
  if faults.is_empty() { fail Declined {} }
  catalog = Catalog { faults, checks, wording }
  if catalog.repeats_a_question() { fail Declined {} }
  catalog
}

// Reads the text up to `end`, which follows a newline. Each helper reads from a position in one
// line, and returns the position of that line's end.
simd fn Reader.read_lines(edit self, text: [u8], end: Size) {
  require end + window <= text.size

  if not is_printable_ascii(text, end) and not is_printable(text[..end]) { fail Declined {} }
  var at: Size = 0
  while at < end {
    first = skip_spaces(text, at)
    if text[first] is '\n' | '\r' {
      at = first + 1
    } else if text[first] == '#' {
      at = line_end(text, first) + 1
    } else if first > at {
      at = @read_answer(text, first) + 1
    } else {
      at = @read_heading(text, first) + 1
    }
  }
}

inline fn Reader.read_heading(edit self, text: [u8], start: Size) -> Size {
  if text[start..start + 6] != "check ".bytes { return @read_fault(text, start) }

  @finish_check()
  colon = colon_from(text, start)
  end = line_end(text, colon)
  number = trimmed(text, start + 6, colon).parse_digits(10) else fail Declined {}
  effort = Amount.of(number) else fail Declined {}
  question = trimmed(text, colon + 1, end)
  if question.is_empty() { fail Declined {} }

  @draft = Draft { effort, wording_start: @wording.size, question_hash: fingerprint.of(question) }
  @wording.extend(question)
  @wording.push('\n')
  end
}

fn Reader.read_fault(edit self, text: [u8], start: Size) -> Size {
  hint.no_inline()

  end = start + text[start..].find_or_end('\n')
  line = text[start..end].trim().utf8() else fail Declined {}
  fault = catalog_file.read_fault_line(line, @faults) else fail Declined {}
  if @draft is not none { fail Declined {} }

  id = @faults.size
  if fault.name.size < window {
    @names.spellings[id][..fault.name.size].copy_from(fault.name)
    @names.sizes[id] = fault.name.size
    @names.slots[slot_of(@names.spellings[id], fault.name.size)] = u8(id)
  }

  @faults.push(fault)
  end
}

inline fn Reader.read_answer(edit self, text: [u8], start: Size) -> Size {
  edit draft = @draft else fail Declined {}
  colon = colon_from(text, start)
  label = trimmed(text, start, colon)
  if label.is_empty() or draft.label_count == most_answers { fail Declined {} }

  bit = u64(1) << (fingerprint.of(label) % 64)
  if draft.label_hashes & bit != 0 {
    if has_line(@wording[draft.wording_start..], label) { fail Declined {} }
    if has_line(@unused_labels, label) { fail Declined {} }
  }

  draft.label_hashes |= bit
  draft.label_count += 1

  var at = skip_spaces(text, colon + 1)
  if text[at] is '\n' | '\r' {
    @unused_labels.extend(label)
    @unused_labels.push('\n')
    return at
  }

  @wording.extend(label)
  @wording.push('\n')
  answer = AnswerId.of(draft.next_answer) else fail Declined {}
  draft.next_answer += 1
  if text[at] == '*' and text[skip_spaces(text, at + 1)] is '\n' | '\r' {
    if draft.otherwise is not none { fail Declined {} }
    draft.otherwise = answer
    return skip_spaces(text, at + 1)
  }

  var named = draft.named
  loop {
    (fault, end) = @names.at_start_of(text[at..at + window]).map(((id, size)) => (id, at + size))
      else find_slowly(@faults, text, at)
    if fault_set.has(named, fault) { fail Declined {} }
    named |= fault_set.only(fault)
    draft.answer_of[fault] = answer
    if text[end..end + 2] == ", ".bytes {
      at = end + 2
    } else if text[end] == ',' {
      at = end + 1
    } else {
      draft.named = named
      return end
    }
  }
}

inline fn Reader.finish_check(edit self) {
  draft = @draft else return
  unnamed = fault_set.first(@faults.size) & ~draft.named
  var answer_of = draft.answer_of
  if unnamed != 0 {
    otherwise = draft.otherwise else fail Declined {}
    fault_set.each_member(unnamed, fault => { answer_of[fault] = otherwise })
  }

  @checks.push(Check {
    effort: draft.effort,
    wording_start: draft.wording_start,
    question_hash: draft.question_hash,
    answer_of,
  })

  if not @unused_labels.is_empty() {
    @wording.extend(@unused_labels)
    @unused_labels.clear()
  }
}

// Returns the fault and the size of its name, unless the name is long or has spaces around it.
inline fn Names.at_start_of(self, text: [u8]) -> (FaultId, Size)? {
  require text.size == window

  size = masks.bitmask_x32(k => is_name_end(text[k])).trailing_zeros()
  id = @slots[slot_of(text, size)]
  differences = masks.bitmask_x32(k => text[k] != @spellings[id][k])
  if size == 0 or size != @sizes[id] or differences.trailing_zeros() < size { return none }
  (id, size)
}

// Hashes the first and last eight bytes of the name that the window starts with.
inline fn slot_of(text: [u8], size: Size) -> Int {
  require text.size == window, size <= window

  excess_bits = min(8 * max(8 - size, 0), 56)
  ends = (text.load_le64(0) <<% excess_bits)
    ^ (text.load_le64(max(size - 8, 0)) <<% excess_bits).swap_bytes()
  Int((ends *% fingerprint.multiplier) >> (64 - slot_bits))
}

// Returns the fault that's named here, and where its name ends.
fn find_slowly(faults: [Fault], text: [u8], start: Size) -> (FaultId, Size) {
  hint.no_inline()

  end = start + text[start..].find_in_or_end(name_ends)
  name = text[start..end].trim()
  (faults.find_where(fault => fault.name.bytes == name) else fail Declined {}, end)
}

const name_ends = ascii_set(",\r\n")

inline fn is_name_end(byte: u8) -> Bool { (byte == ',') | (byte == '\r') | (byte == '\n') }

fn has_line(lines: [u8], line: [u8]) -> Bool { lines.split('\n').any(each => each == line) }

inline fn skip_spaces(text: [u8], start: Size) -> Size {
  var at = start
  while text[at] is ' ' | '\t' { at += 1 }
  at
}

// This is quicker than `trim`, for text that has no other kinds of space.
inline fn trimmed(text: [u8], start: Size, end: Size) -> [u8] {
  first = skip_spaces(text, start)
  var last = end
  while last > first and text[last - 1] <= ' ' { last -= 1 }
  text[first..last]
}

inline fn line_end(text: [u8], start: Size) -> Size { first_where(text, start, b => b == '\n') }

inline fn colon_from(text: [u8], start: Size) -> Size {
  at = first_where(text, start, byte => (byte == ':') | (byte == '\n'))
  if text[at] != ':' { fail Declined {} }
  at
}

// The test has to be true of a newline, so that the search ends within the line.
inline fn first_where(text: [u8], start: Size, is_wanted: fn(u8) -> Bool) -> Size {
  var at = start
  loop {
    bytes = text[at..at + window]
    found = masks.bitmask_x32(k => is_wanted(bytes[k]))
    if found != 0 { return at + found.trailing_zeros() }
    at += window
  }
}

inline fn is_printable_ascii(text: [u8], end: Size) -> Bool {
  require end + window <= text.size

  var is_odd = u8(0)
  for at in 0..end {
    is_odd |= u8(is_ascii_control(text[at], text[at + 1]) | (text[at] > 0x7f))
  }

  is_odd == 0
}

// In UTF-8, the other control characters are C2 80 to C2 9F. The last byte is a newline.
simd fn is_printable(text: [u8]) -> Bool {
  var is_odd = u8(0)
  for at in 1..text.size {
    (byte, next) = (text[at - 1], text[at])
    is_odd |= u8(is_ascii_control(byte, next) | ((byte == 0xc2) & (next < 0xa0)))
  }

  is_odd == 0 and text.utf8() is not none
}

// Tabs don't count, and nor do the line endings LF and CR LF.
inline fn is_ascii_control(byte: u8, next: u8) -> Bool {
  is_layout = (byte == '\n') | (byte == '\t') | ((byte == '\r') & (next == '\n'))
  ((byte < ' ') & (not is_layout)) | (byte == 0x7f)
}
