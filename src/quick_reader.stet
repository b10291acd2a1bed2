// Reads a catalog in one pass, through a small buffer and with vector instructions.
//
// It declines any file that has a mistake, a fix or an unusual layout, such as a fault that's
// listed after a check. catalog_file then reads it from the start, so all the messages come from
// there.
part proofs/quick_reader

import masks
import ./catalog { Action, Amount, AnswerId, AnswerOf, Catalog, Fault, as_lines, is_line }
import ./catalog_file
import ./catalog_format {
  Block, Listing, Pair, are_spaces, has_separator_at, names_in, naming, pair_of, starred, used,
}
import ./fault_set { FaultByte, FaultId, FaultSet, has, max_faults }
import ./fingerprint
import ./repeated_prompts

// Text is examined this many bytes at a time, so the buffer has that many to spare at its end.
const window = 32

// A file with a longer line is declined.
const buffer_size = 16 * 1024

// So is a check with more answers, as looking for a repeated one would be slow.
const most_answers = 64

// These two guess how much room a file needs, with some to spare. In a catalog like
// test/help-center.sh's, a check takes about 210 bytes, and a little under a third of them are
// wording, as its lists of faults aren't kept as text. A wrong guess only costs time.
const file_bytes_per_wording_byte = 3
const file_bytes_per_check = 160

const slot_bits = 11

pub data Declined {}

// Finds a fault by a name that fits in a window. A slot holds the only fault that's worth trying.
type Names {
  slots: [FaultByte; 1 << slot_bits] = [0; 1 << slot_bits],
  spellings: [[u8; window]; max_faults] = [[0; window]; max_faults],
  sizes: [Size; max_faults] = [window + 1; max_faults],  // No name matches one that's left out.
}

type AnswerRow = [AnswerId; 32]  // This is an AnswerOf that fills a vector.

// The check that's being read.
type Draft {
  effort: Amount,
  wording_start: Size,
  prompt_hash: u32,
  answer_of: AnswerRow = [0; 32],
  named: FaultSet = 0,
  otherwise: AnswerId? = none,  // The answer that has `*`.
  next_answer: Size = 0,
  label_count: Size = 0,
  label_hashes: u64 = 0,  // A label can only be a repeat if its bit is already set.
}

type Reader {
  faults: List<Fault> = [],
  checks: List<Action> = [],
  wording: List<u8> = [],
  names: Names = Names {},
  draft: Draft? = none,
  unused_labels: List<u8> = [],  // The draft's answers that list no faults.
}

// `fill` copies the file's next bytes into a buffer. It returns how many, which is less than the
// buffer's size only at the end of the file.
pub fn read<E>(file_size: Size, fill: fn(edit [u8]) -> Int fails E) -> Catalog fails Declined | E {
  claim if succeeds { result.is_unambiguous() }
  claim if succeeds {
    any read_file(_, _, _) returned given { identical(result, given) }
  }

  var file: ProofOnly<List<u8>> = proof_only([])
  catalog = read_file(file_size, fill, edit file)
  proof catalog_format.valid_is_unambiguous(catalog, file)
  catalog
}

// `file` collects all the bytes that `fill` gives.
inline fn read_file<E>(
  file_size: Size,
  fill: fn(edit [u8]) -> Int fails E,
  edit file: ProofOnly<List<u8>>,
) -> Catalog fails Declined | E {
  proved require file.size == 0
  claim if succeeds {
    catalog_format.is_valid(catalog_format.listing_in(file))
      and catalog_format.is_meaning_of(result, file)
  }

  var reader = Reader {}, buffer = List.filled(buffer_size + window, u8(0))

  // Room that isn't used costs nothing, while growing copies a list to pages that are new.
  reader.wording.reserve(file_size / file_bytes_per_wording_byte)
  reader.checks.reserve(file_size / file_bytes_per_check)

  var filled = fill(edit buffer[..buffer_size])
  file = proof_only(buffer[..filled])
  var start = if buffer[..filled].starts_with("\u{feff}") { 3 } else { 0 }
  spec var done: List<u8> = []
  while filled == buffer_size {
    // The reader holds the meaning of the whole lines so far, and the buffer holds the rest.
    invariant ends_with_line(done) and is_consistent(reader, reading(Listing {}, done))
    invariant filled < buffer_size or file.size >= 3
    invariant catalog_format.without_mark(file) == done + buffer[start..filled]

    end = (buffer[..filled].find_last('\n') else fail Declined {}) + 1
    reader.read_lines(buffer[start..], end - start, proof_only(reading(Listing {}, done)))
    spec (whole_lines, rest) = (buffer[start..end], buffer[end..filled])
    proof readings_join(Listing {}, done, whole_lines)
    spec done += whole_lines

    buffer.copy_items(end, 0, filled - end)
    filled -= end
    added = fill(edit buffer[filled..buffer_size])
    if added < 0 or added > buffer_size - filled { panic("`fill` says how much it copied") }
    spec more = buffer[filled..filled + added]
    file = proof_only(file + more)
    filled += added
    start = 0
  }

  spec last_lines = buffer[start..filled]
  buffer[filled] = '\n'
  prove buffer[start..][..filled + 1 - start] == last_lines + ['\n']
  reader.read_lines(buffer[start..], filled + 1 - start, proof_only(reading(Listing {}, done)))
  proof last_lines_are_read(done, last_lines)
  spec listing = catalog_format.listing_in(file)
  reader.finish_check(proof_only(listing))
  Reader { faults, checks, wording, .. } = take reader
  if faults.is_empty() { fail Declined {} }
  catalog = Catalog.of_parts(
    faults,
    checks,
    wording,
    proof_only(catalog_format.all_written(listing.actions, listing.faults)),
  )
  if repeated_prompts.any_in(catalog) { fail Declined {} }
  proof prompts_are_headings(listing)
  catalog
}

// Whenever this reader accepts a UTF-8 file, the plain one does too, and gives the same catalog.
pub proof fn readers_agree(quick: Catalog, file: Str) {
  require catalog_format.is_valid(catalog_format.listing_in(file.bytes)),
    catalog_format.is_meaning_of(quick, file.bytes)
  claim catalog_file.read(file).faults == quick.faults
    and catalog_file.read(file).written == quick.written
}

// Reads the text up to `end`, which follows a newline. Each helper reads from a position in one
// line, and returns the position of that line's end.
simd fn Reader.read_lines(edit self, text: [u8], end: Size, before: ProofOnly<Listing>) {
  require end + window <= text.size
  proved require ends_with_line(text[..end]) and is_consistent(self, before)
  claim never panics
  claim if succeeds { is_consistent(self, reading(before, text[..end])) }

  if not is_plain_ascii(text[..end]) and not is_printable(text[..end]) { fail Declined {} }
  clean: ProofOnly<Size> = proof_only(end)
  var at: Size = 0
  spec var listing = before
  while at < end {
    invariant at <= end and is_consistent(self, listing)
    invariant reading(listing, text[at..end]) == reading(before, text[..end])

    first = skip_spaces(text, at, clean)
    stop = if text[first] is '\n' | '\r' {
      first
    } else if text[first] == '#' {
      if first > at and not text[first + 1].is_space() { fail Declined {} }  // It may be an answer.
      line_end(text, first, clean)
    } else if first > at {
      @read_answer(text, first, clean, proof_only(listing))
    } else {
      @read_heading(text, first, clean, proof_only(listing))
    }

    proof catalog_format.line_from_first(listing, text, at, first, stop)
    proof line_is_read(listing, text, at, stop, end)
    spec listing = listing.with_line(text[at..stop])
    at = stop + 1
  }
}

inline fn Reader.read_heading(
  edit self,
  text: [u8],
  start: Size,
  clean: ProofOnly<Size>,
  before: ProofOnly<Listing>,
) -> Size {
  proved require start < clean and is_clean(text, clean) and is_consistent(self, before)
  proved require not text[start].is_space()
  claim never panics
  claim if succeeds { has_read(self, before, false, text, start, result, clean) }

  if not text[start..start + 6].starts_with("check ") {
    return @read_fault(text, start, clean, before)
  }

  if @faults.is_empty() { fail Declined {} }

  @finish_check(before)
  colon = colon_from(text, start, clean)
  end = line_end(text, colon, clean)
  proof heading_is_read(text, start, colon, end)
  number = trimmed(text, start + 6, colon, clean).parse_digits(10) else fail Declined {}
  effort = Amount.of(number) else fail Declined {}
  question = trimmed(text, colon + 1, end, clean)
  if question.is_empty() { fail Declined {} }

  spec finished = self
  @draft = Draft { effort, wording_start: @wording.size, prompt_hash: fingerprint.of(question) }
  @wording.extend(question)
  @wording.push('\n')
  proof line_is_well_formed(text, start, colon, end, clean)
  proof check_is_begun(finished, self, before, text[start..end].trim())
  end
}

fn Reader.read_fault(
  edit self,
  text: [u8],
  start: Size,
  clean: ProofOnly<Size>,
  before: ProofOnly<Listing>,
) -> Size {
  proved require start < clean and is_clean(text, clean) and is_consistent(self, before)
  proved require not text[start].is_space()
  claim never panics
  claim if succeeds { has_read(self, before, false, text, start, result, clean) }

  end = start + text[start..].find_or_end('\n')
  line = text[start..end].trim().utf8() else fail Declined {}
  proof line_has_no_control(text, start, end, clean)
  fault = catalog_file.read_fault_line(line, @faults) else fail Declined {}
  if @draft is not none { fail Declined {} }

  proof catalog_format.after_is_trimmed(line.bytes)
  id = @faults.size
  if fault.name.size < window {
    @names.spellings[id][..fault.name.size].copy_from(fault.name)
    @names.sizes[id] = fault.name.size
    @names.slots[slot_of(@names.spellings[id], fault.name.size)] = u8(id)
  }

  @faults.push(fault)
  proof fault_is_added(old self, self, before, line.bytes)
  end
}

inline fn Reader.read_answer(
  edit self,
  text: [u8],
  start: Size,
  clean: ProofOnly<Size>,
  before: ProofOnly<Listing>,
) -> Size {
  proved require 0 < start < clean and is_clean(text, clean) and is_consistent(self, before)
  proved require text[start - 1].is_space() and not text[start].is_space()
  claim never panics
  claim if succeeds { has_read(self, before, true, text, start, result, clean) }

  edit draft = @draft else fail Declined {}
  colon = colon_from(text, start, clean)
  label = trimmed_end(text, start, colon)
  proof piece_is_trimmed(text, start, start, label, colon, clean)
  if label.is_empty() or draft.label_count >= most_answers { fail Declined {} }
  if label[0] > '~' and is_blank(label) { fail Declined {} }
  if label == catalog_file.cures_label { fail Declined {} }

  bit = u64(1) << (fingerprint.of(label) >> 26)
  proof unfold fingerprint.hash_of(label)
  proof label_is_new(old self, before, label)
  if draft.label_hashes & bit != 0 {
    if has_line(@wording[draft.wording_start..], label) { fail Declined {} }
    if has_line(@unused_labels, label) { fail Declined {} }
  }

  draft.label_hashes |= bit
  draft.label_count += 1

  first = skip_spaces(text, colon + 1, clean)
  spec stop = line_stop(text, first)
  spec line = text[start..stop].trim()
  proof answer_is_read(text, start, colon, first, clean)
  proof line_is_well_formed(text, start, colon, stop, clean)
  if text[first] is '\n' | '\r' {
    @unused_labels.extend(label)
    @unused_labels.push('\n')
    proof answer_is_added(old self, self, before, line)
    return first
  }

  @wording.extend(label)
  @wording.push('\n')
  answer = AnswerId.of(draft.next_answer) else fail Declined {}
  draft.next_answer += 1
  if text[first] == '*' and text[skip_spaces(text, first + 1, clean)] is '\n' | '\r' {
    if draft.otherwise is not none { fail Declined {} }
    draft.otherwise = answer
    proof answer_is_added(old self, self, before, line)
    return skip_spaces(text, first + 1, clean)
  }

  (named, end) = @names.read_list(@faults, text, first, draft.named, clean)
  give_answer(edit draft.answer_of, named & ~draft.named, answer)
  draft.named = named
  proof answer_is_added(old self, self, before, line)
  end
}

// Adds the faults that the rest of the line names to those that have been named. Also returns where
// the line ends.
inline fn Names.read_list(
  self,
  faults: [Fault],
  text: [u8],
  start: Size,
  earlier: FaultSet,
  clean: ProofOnly<Size>,
) -> (FaultSet, Size) {
  spec stop = line_stop(text, start)
  proved require start <= stop < clean and is_clean(text, clean) and are_names(self, faults)
  claim never panics
  claim if succeeds { are_new(names_in(text[start..stop]), faults, earlier) }
  claim if succeeds {
    result.1 == stop and every id in 0..max_faults {
      has(result.0, id) == (has(earlier, id) or mentions(text[start..stop], faults, id))
    }
  }

  var named = earlier, at = start
  loop {
    invariant not are_new(names_in(text[at..stop]), faults, named)
      or are_new(names_in(text[start..stop]), faults, earlier)
    invariant every id in 0..max_faults {
      (has(named, id) or mentions(text[at..stop], faults, id))
        == (has(earlier, id) or mentions(text[start..stop], faults, id))
    }

    (fault, size) =
      @at_start_of(text[at..at + window], proof_only(faults)) else find_slowly(faults, text[at..])
    proof name_is_read(self, faults, text, start, at, fault, size)
    if has(named, fault) { fail Declined {} }
    proof one_more_is_new(
      faults,
      named,
      fault,
      if at + size < stop { names_in(text[at + size + 1..stop]) } else { [] },
    )
    named |= fault_set.only(fault)
    at += size
    if text.load_le16(at) == comma_and_space {
      proof space_is_skipped(text, start, at)
      at += 2
    } else if text[at] == ',' {
      at += 1
    } else {
      return (named, at)
    }
  }
}

const comma_and_space = ", ".bytes.load_le16(0)

inline fn give_answer(edit answer_of: AnswerRow, faults: u32, answer: AnswerId) {
  claim every fault in 0..32 {
    answer_of[fault] == if (faults >> fault) & 1 == 1 { answer } else { (old answer_of)[fault] }
  }

  for fault in 0..32 {
    answer_of[fault] = if (faults >> fault) & 1 == 1 { answer } else { answer_of[fault] }
  }
}

inline fn Reader.finish_check(edit self, listing: ProofOnly<Listing>) {
  proved require is_consistent(self, listing)
  claim if succeeds { is_finished(self, listing) }

  draft = @draft else return
  unnamed = fault_set.first(@faults.size) & ~draft.named
  var row = copy draft.answer_of, answer_of: AnswerOf = [0; max_faults]
  if unnamed != 0 {
    give_answer(edit row, unnamed, draft.otherwise else fail Declined {})
  }

  for fault in 0..max_faults { answer_of[fault] = row[fault] }

  @checks.push(Action {
    effort: draft.effort,
    wording_start: draft.wording_start,
    prompt_hash: draft.prompt_hash,
    answer_of,
  })

  if not @unused_labels.is_empty() {
    @wording.extend(@unused_labels)
    @unused_labels.clear()
  }

  proof check_is_finished(old self, self, listing)
}

// Returns the fault and the size of its name, unless the name is long or has spaces around it.
inline fn Names.at_start_of(self, text: [u8], faults: ProofOnly<[Fault]>) -> (FaultId, Size)? {
  require text.size == window
  proved require are_names(self, faults)
  claim if result is some((id, size)) { starts_with_name(text, faults, id, size) and size < window }

  size = masks.bitmask_x32(k => is_name_end(text[k])).trailing_zeros()
  id = @slots[slot_of(text, size)]
  differences = masks.bitmask_x32(k => text[k] != @spellings[id][k])
  if size != @sizes[id] or differences.trailing_zeros() < size { return none }
  prove every at in 0..size { text[at] == @spellings[id][at] and not is_name_end(text[at]) }
  prove text[..size] == faults[id].name.bytes
  (id, size)
}

type WordStart = u8 where it <= window - 8

// For each size of name, the bytes of a word that it covers, and where its last word starts.
const word_masks: List<u64> = List.filled_by(window + 1, size => {
  if size < 8 { (u64(1) << (8 * size)) - 1 } else { u64.max_value() }
})

const last_word_starts: List<WordStart> =
  List.filled_by(window + 1, size => WordStart(max(size - 8, 0)))

// Hashes the first and last eight bytes of the name that the window starts with.
inline fn slot_of(text: [u8], size: Size) -> Int {
  require text.size == window, size <= window

  mask = word_masks[size]
  ends = (text.load_le64(0) & mask) ^ (text.load_le64(last_word_starts[size]) & mask).swap_bytes()
  Int((ends *% fingerprint.multiplier) >> (64 - slot_bits))
}

// Returns the fault that the text starts with, and the size of its name with the spaces around it.
fn find_slowly(faults: [Fault], text: [u8]) -> (FaultId, Size) {
  claim if succeeds { starts_with_name(text, faults, result.0, result.1) }

  size = text.find_in_or_end(name_ends)
  name = text[..size].trim()
  (faults.find_where(fault => fault.name.bytes == name) else fail Declined {}, size)
}

const name_ends = ascii_set(",\r\n")

inline fn is_name_end(byte: u8) -> Bool { (byte == ',') | (byte == '\r') | (byte == '\n') }

// Unicode has many spaces.
fn is_blank(label: [u8]) -> Bool {
  claim result == catalog_format.is_blank(label)

  (label.utf8() else panic("the buffer is UTF-8")).is_blank()
}

fn has_line(lines: [u8], line: [u8]) -> Bool {
  claim result == lines.parts('\n').has(line)

  lines.split('\n').any(each => each == line)
}

inline fn skip_spaces(text: [u8], start: Size, clean: ProofOnly<Size>) -> Size {
  proved require has_room(text, start, clean)
  claim never panics
  claim is_gap(text, start, result) and result < text.size and text[result] is not ' ' | '\t'

  var at = start + (text.load_le64(start) ^ eight_spaces).trailing_zeros() / 8
  proof leading_bytes_match(text, start)
  while text[at] is ' ' | '\t' {
    invariant at < clean and is_gap(text, start, at)

    at += 1
  }

  at
}

const eight_spaces: u64 = 0x2020_2020_2020_2020

inline fn trimmed(text: [u8], start: Size, end: Size, clean: ProofOnly<Size>) -> [u8] {
  proved require 0 < start <= end < clean
    and is_clean(text, clean)
    and text[start - 1] < 0x80
    and text[end] is ':' | '\n'
  proved require every at in start..end { text[at] != '\n' }
  claim result == text[start..end].trim() and is_line(result)

  first = skip_spaces(text, start, clean)
  piece = trimmed_end(text, first, end)
  proof piece_is_trimmed(text, start, first, piece, end, clean)
  piece
}

// This is quicker than `trim_end`, for text that has no other control characters.
inline fn trimmed_end(text: [u8], start: Size, end: Size) -> [u8] {
  claim is_cut_back(text, start, result, end)

  var last = end
  while last > start and text[last - 1] <= ' ' {
    invariant last <= end
      and (last == end or end <= text.size)
      and every at in last..end { text[at] <= ' ' }

    last -= 1
  }

  text[start..last]
}

inline fn line_end(text: [u8], start: Size, clean: ProofOnly<Size>) -> Size {
  proved require has_room(text, start, clean)
  claim start <= result < text.size
    and text[result] == '\n'
    and every at in start..result { text[at] != '\n' }

  first_where(text, start, clean, byte => byte == '\n')
}

inline fn colon_from(text: [u8], start: Size, clean: ProofOnly<Size>) -> Size {
  proved require has_room(text, start, clean)
  claim if succeeds {
    start <= result < text.size
      and text[result] == ':'
      and every at in start..result { text[at] is not ':' | '\n' }
  }

  at = first_where(text, start, clean, byte => (byte == ':') | (byte == '\n'))
  if text[at] != ':' { fail Declined {} }
  at
}

// The test has to be true of a newline, so that the search ends within the line.
inline fn first_where(
  text: [u8],
  start: Size,
  clean: ProofOnly<Size>,
  is_wanted: fn(u8) -> Bool,
) -> Size {
  proved require has_room(text, start, clean) and is_wanted('\n')
  claim start <= result < text.size
    and is_wanted(text[result])
    and every at in start..result { not is_wanted(text[at]) }

  var at = start
  loop {
    bytes = text[at..at + window]
    found = masks.bitmask_x32(k => is_wanted(bytes[k]))
    if found != 0 { return at + found.trailing_zeros() }
    at += window
  }
}

inline fn is_plain_ascii(text: [u8]) -> Bool {
  claim if result {
    every byte in text { byte == '\n' or ' ' <= byte <= '~' }
  }

  var lowest = u8(' '), highest = u8(' ')
  for byte in text {
    lowest = min(lowest, if byte == '\n' { 0xff } else { byte })
    highest = max(highest, byte)
  }

  lowest >= ' ' and highest <= '~'
}

// The text has to be UTF-8, with no control characters but tabs, LF and CR LF. Those that aren't
// ASCII are C2 80 to C2 9F, E2 80 A8 and E2 80 A9. The last byte is known to be a newline.
simd fn is_printable(text: [u8]) -> Bool {
  claim if result {
    is_utf8(text) and every at in 1..text.size { is_allowed(text[at - 1], text[at]) }
  }

  claim if result {
    every at in 2..text.size { not has_separator_at(text, at - 2) }
  }

  var is_odd = u8(0)
  for at in 1..text.size {
    (byte, next) = (text[at - 1], text[at])
    is_layout = (byte == '\n') | (byte == '\t') | ((byte == '\r') & (next == '\n'))
    is_control = (byte < ' ') | (byte == 0x7f) | ((byte == 0xc2) & (next < 0xa0))
    is_odd |= u8(is_control & (not is_layout))
  }

  // A8 and A9 differ only in their lowest bit, so setting it tests for both with one comparison.
  for at in 2..text.size {
    is_odd |= u8((text[at - 2] == 0xe2) & (text[at - 1] == 0x80) & ((text[at] | 1) == 0xa9))
  }

  is_odd == 0 and text.utf8() is not none
}
