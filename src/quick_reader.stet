// Reads a catalog in one pass, through a small buffer and with vector instructions.
//
// It declines any file that has a mistake or an unusual layout, such as a fault that's listed after
// a check. catalog_file then reads that file from the start, so all the messages come from there.
import masks
import ./catalog { Amount, AnswerId, AnswerOf, Catalog, Check, Fault, Written }
import ./catalog_file
import ./fault_set { FaultByte, FaultId, FaultSet, max_faults }
import ./fingerprint

// Text is examined this many bytes at a time, so the buffer has that many to spare at its end.
const window = 32

// A file with a longer line is declined.
const buffer_size = 16 * 1024

// So is a check with more answers, as looking for a repeated one would be slow.
const most_answers = 64

const slot_bits = 11

pub data Declined {}

// Finds a fault by a name that fits in a window. A slot holds the only fault that's worth trying.
type Names {
  slots: [FaultByte; 1 << slot_bits] = [0; 1 << slot_bits],
  spellings: [[u8; window]; max_faults] = [[0; window]; max_faults],
  sizes: [Size; max_faults] = [window + 1; max_faults],  // No name matches one that's left out.
}

type AnswerRow = [AnswerId; 32]  // This is an AnswerOf that fills a vector.

// The check that's being read.
type Draft {
  effort: Amount,
  wording_start: Size,
  question_hash: u32,
  answer_of: AnswerRow = [0; 32],
  named: FaultSet = 0,
  otherwise: AnswerId? = none,  // The answer that has `*`.
  next_answer: Size = 0,
  label_count: Size = 0,
  label_hashes: u64 = 0,  // A label can only be a repeat if its bit is already set.
}

type Reader {
  faults: List<Fault> = [],
  checks: List<Check> = [],
  wording: List<u8> = [],
  written: ProofOnly<List<Written>> = proof_only([]),
  names: Names = Names {},
  draft: Draft? = none,
  unused_labels: List<u8> = [],  // The draft's answers that list no faults.
}

// `fill` copies the file's next bytes into a buffer. It returns how many, which is less than the
// buffer's size only at the end of the file.
pub fn read<E>(file_size: Size, fill: fn(edit [u8]) -> Int fails E) -> Catalog fails Declined | E {
  var reader = Reader {}, buffer = List.filled(buffer_size + window, u8(0))

  // Room that isn't used costs nothing, while growing copies a list to pages that are new.
  reader.wording.reserve(file_size / 3)
  reader.checks.reserve(file_size / 160)

  var filled = fill(edit buffer[..buffer_size])
  var start = if buffer[..filled].starts_with("\u{feff}") { 3 } else { 0 }
  while filled == buffer_size {
    end = (buffer[..filled].find_last('\n') else fail Declined {}) + 1
    reader.read_lines(buffer[start..], end - start)
    buffer.copy_items(end, 0, filled - end)
    filled -= end
    filled += fill(edit buffer[filled..buffer_size])
    start = 0
  }

  buffer[filled] = '\n'
  reader.read_lines(buffer[start..], filled + 1 - start)
  reader.finish_check()
  Reader { faults, checks, wording, written, .. } = take reader
  if faults.is_empty() { fail Declined {} }
  catalog = Catalog.of_parts(faults, checks, wording, written)
  if catalog.repeats_a_question() { fail Declined {} }
  catalog
}

// Reads the text up to `end`, which follows a newline. Each helper reads from a position in one
// line, and returns the position of that line's end.
simd fn Reader.read_lines(edit self, text: [u8], end: Size) {
  require end + window <= text.size

  if not is_plain_ascii(text[..end]) and not is_printable(text[..end]) { fail Declined {} }
  var at: Size = 0
  while at < end {
    first = skip_spaces(text, at)
    if text[first] is '\n' | '\r' {
      at = first + 1
    } else if text[first] == '#' {
      at = line_end(text, first) + 1
    } else if first > at {
      at = @read_answer(text, first) + 1
    } else {
      at = @read_heading(text, first) + 1
    }
  }
}

inline fn Reader.read_heading(edit self, text: [u8], start: Size) -> Size {
  if not text[start..start + 6].starts_with("check ") { return @read_fault(text, start) }

  @finish_check()
  colon = colon_from(text, start)
  end = line_end(text, colon)
  number = trimmed_end(text, skip_spaces(text, start + 6), colon).parse_digits(10)
    else fail Declined {}
  effort = Amount.of(number) else fail Declined {}
  question = trimmed_end(text, skip_spaces(text, colon + 1), end)
  if question.is_empty() { fail Declined {} }

  @draft = Draft { effort, wording_start: @wording.size, question_hash: fingerprint.of(question) }
  @wording.extend(question)
  @wording.push('\n')
  end
}

fn Reader.read_fault(edit self, text: [u8], start: Size) -> Size {
  end = start + text[start..].find_or_end('\n')
  line = text[start..end].trim().utf8() else fail Declined {}
  fault = catalog_file.read_fault_line(line, @faults) else fail Declined {}
  if @draft is not none { fail Declined {} }

  id = @faults.size
  if fault.name.size < window {
    @names.spellings[id][..fault.name.size].copy_from(fault.name)
    @names.sizes[id] = fault.name.size
    @names.slots[slot_of(@names.spellings[id], fault.name.size)] = u8(id)
  }

  @faults.push(fault)
  end
}

inline fn Reader.read_answer(edit self, text: [u8], start: Size) -> Size {
  edit draft = @draft else fail Declined {}
  colon = colon_from(text, start)
  label = trimmed_end(text, start, colon)
  if label.is_empty() or draft.label_count == most_answers { fail Declined {} }
  if label[0] > '~' and is_blank(label) { fail Declined {} }

  bit = u64(1) << (slot_of(text[start..start + window], min(label.size, window)) % 64)
  if draft.label_hashes & bit != 0 {
    if has_line(@wording[draft.wording_start..], label) { fail Declined {} }
    if has_line(@unused_labels, label) { fail Declined {} }
  }

  draft.label_hashes |= bit
  draft.label_count += 1

  var at = skip_spaces(text, colon + 1)
  if text[at] is '\n' | '\r' {
    @unused_labels.extend(label)
    @unused_labels.push('\n')
    return at
  }

  @wording.extend(label)
  @wording.push('\n')
  answer = AnswerId.of(draft.next_answer) else fail Declined {}
  draft.next_answer += 1
  if text[at] == '*' and text[skip_spaces(text, at + 1)] is '\n' | '\r' {
    if draft.otherwise is not none { fail Declined {} }
    draft.otherwise = answer
    return skip_spaces(text, at + 1)
  }

  var named = draft.named
  loop {
    (fault, size) = @names.at_start_of(text[at..at + window]) else find_slowly(@faults, text[at..])
    if fault_set.has(named, fault) { fail Declined {} }
    named |= fault_set.only(fault)
    at += size
    if text.load_le16(at) == comma_and_space {
      at += 2
    } else if text[at] == ',' {
      at += 1
    } else {
      give_answer(edit draft.answer_of, named & ~draft.named, answer)
      draft.named = named
      return at
    }
  }
}

const comma_and_space = ", ".bytes.load_le16(0)

inline fn give_answer(edit answer_of: AnswerRow, faults: u32, answer: AnswerId) {
  for fault in 0..32 {
    answer_of[fault] = if (faults >> fault) & 1 == 1 { answer } else { answer_of[fault] }
  }
}

inline fn Reader.finish_check(edit self) {
  draft = @draft else return
  unnamed = fault_set.first(@faults.size) & ~draft.named
  var row = copy draft.answer_of, answer_of: AnswerOf = [0; max_faults]
  if unnamed != 0 {
    give_answer(edit row, unnamed, draft.otherwise else fail Declined {})
  }

  for fault in 0..max_faults { answer_of[fault] = row[fault] }

  @checks.push(Check {
    effort: draft.effort,
    wording_start: draft.wording_start,
    question_hash: draft.question_hash,
    answer_of,
  })

  if not @unused_labels.is_empty() {
    @wording.extend(@unused_labels)
    @unused_labels.clear()
  }
}

// Returns the fault and the size of its name, unless the name is long or has spaces around it.
inline fn Names.at_start_of(self, text: [u8]) -> (FaultId, Size)? {
  require text.size == window

  size = masks.bitmask_x32(k => is_name_end(text[k])).trailing_zeros()
  id = @slots[slot_of(text, size)]
  differences = masks.bitmask_x32(k => text[k] != @spellings[id][k])
  if size != @sizes[id] or differences.trailing_zeros() < size { return none }
  (id, size)
}

type WordStart = u8 where it <= window - 8

// For each size of name, the bytes of a word that it covers, and where its last word starts.
const word_masks: List<u64> = List.filled_by(window + 1, size => {
  if size < 8 { (u64(1) << (8 * size)) - 1 } else { u64.max_value() }
})

const last_word_starts: List<WordStart> =
  List.filled_by(window + 1, size => WordStart(max(size - 8, 0)))

// Hashes the first and last eight bytes of the name that the window starts with.
inline fn slot_of(text: [u8], size: Size) -> Int {
  require text.size == window, size <= window

  mask = word_masks[size]
  ends = (text.load_le64(0) & mask) ^ (text.load_le64(last_word_starts[size]) & mask).swap_bytes()
  Int((ends *% fingerprint.multiplier) >> (64 - slot_bits))
}

// Returns the fault that the text starts with, and the size of its name with the spaces around it.
fn find_slowly(faults: [Fault], text: [u8]) -> (FaultId, Size) {
  size = text.find_in_or_end(name_ends)
  name = text[..size].trim()
  (faults.find_where(fault => fault.name.bytes == name) else fail Declined {}, size)
}

const name_ends = ascii_set(",\r\n")

inline fn is_name_end(byte: u8) -> Bool { (byte == ',') | (byte == '\r') | (byte == '\n') }

// Unicode has many spaces.
fn is_blank(label: [u8]) -> Bool { (label.utf8() else panic("the buffer is UTF-8")).is_blank() }

fn has_line(lines: [u8], line: [u8]) -> Bool { lines.split('\n').any(each => each == line) }

inline fn skip_spaces(text: [u8], start: Size) -> Size {
  var at = start + (text.load_le64(start) ^ eight_spaces).trailing_zeros() / 8
  while text[at] is ' ' | '\t' { at += 1 }
  at
}

const eight_spaces: u64 = 0x2020_2020_2020_2020

// This is quicker than `trim_end`, for text that has no other control characters.
inline fn trimmed_end(text: [u8], start: Size, end: Size) -> [u8] {
  var last = end
  while last > start and text[last - 1] <= ' ' { last -= 1 }
  text[start..last]
}

inline fn line_end(text: [u8], start: Size) -> Size { first_where(text, start, b => b == '\n') }

inline fn colon_from(text: [u8], start: Size) -> Size {
  at = first_where(text, start, byte => (byte == ':') | (byte == '\n'))
  if text[at] != ':' { fail Declined {} }
  at
}

// The test has to be true of a newline, so that the search ends within the line.
inline fn first_where(text: [u8], start: Size, is_wanted: fn(u8) -> Bool) -> Size {
  var at = start
  loop {
    bytes = text[at..at + window]
    found = masks.bitmask_x32(k => is_wanted(bytes[k]))
    if found != 0 { return at + found.trailing_zeros() }
    at += window
  }
}

inline fn is_plain_ascii(text: [u8]) -> Bool {
  var lowest = u8(' '), highest = u8(' ')
  for byte in text {
    lowest = min(lowest, if byte == '\n' { 0xff } else { byte })
    highest = max(highest, byte)
  }

  lowest >= ' ' and highest <= '~'
}

// The text has to be UTF-8, with no control characters but tabs, LF and CR LF. Those that aren't
// ASCII are C2 80 to C2 9F. The last byte is known to be a newline.
simd fn is_printable(text: [u8]) -> Bool {
  var is_odd = u8(0)
  for at in 1..text.size {
    (byte, next) = (text[at - 1], text[at])
    is_layout = (byte == '\n') | (byte == '\t') | ((byte == '\r') & (next == '\n'))
    is_control = (byte < ' ') | (byte == 0x7f) | ((byte == 0xc2) & (next < 0xa0))
    is_odd |= u8(is_control & (not is_layout))
  }

  is_odd == 0 and text.utf8() is not none
}
