// Reads a catalog from text such as this:
//
//   fault 40: unplugged
//   fault 25: paper jam
//   check 2: Is the power light on?
//     no: unplugged
//     yes: *
//   fix 3: Plug it in.
//     cures: unplugged
part proofs/catalog_file

import ./catalog { Amount, AnswerId, AnswerOf, Catalog, Fault, Written, max_amount }
import ./catalog_format {
  Block, Listing, Pair, amount_in, are_listed, has_distinct_names, has_label, is_heading, labels_of,
  names_in, naming, pair_of, starred, unused, used,
}
import ./fault_set { FaultId, FaultSet, has, max_faults }
import ./lines { Line, Mistake }

// In place of a list of faults, this stands for all those that give no other answer, or for all
// that there are after `cures`.
const all_others = "*"

// A line that begins with `fault`, `check` or `fix`, and the indented lines below it.
type Entry { line: Line, kind: Kind, amount: Amount, name: Str, answers: List<Line> = [] }

table Kind | form: Str                | amount_name: Str {
  fault    | "fault FREQUENCY: NAME"  | "frequency"
  check    | "check EFFORT: QUESTION" | "effort"
  fix      | "fix EFFORT: TEXT"       | "effort"
}

pub fn read(file: Str) -> Catalog {
  claim never panics
  claim terminates
  claim succeeds == catalog_format.is_valid(catalog_format.listing_in(file.bytes))
  claim if succeeds {
    catalog_format.is_meaning_of(result, file.bytes) and result.is_unambiguous()
  }

  entries = read_entries(file)

  // The faults come first, so that an action can name one that's listed below it.
  var faults = List<Fault>()
  for done, entry in entries {
    invariant faults.size <= max_faults
      and are_listed(faults, listing_from(entries[..done]).faults)
      and has_distinct_names(faults)
    invariant catalog_format.are_valid_faults(listing_from(entries[..done]).faults)

    proof one_more_entry(entries, done)
    proof first_entries_come_first(entries, done + 1)
    proof one_more_fault(
      faults,
      listing_from(entries[..done]).faults,
      block_from(entry).heading,
      listing_from(entries).faults,
    )
    if entry.kind == :fault { faults.push(read_fault(entry, faults)) }
  }

  prove entries[..entries.size] == entries
  if faults.is_empty() { fail Mistake { line: none, message: "there are no faults" } }

  var catalog = Catalog(faults), prompts = Set<Text>()
  spec listed = listing_from(entries).faults
  for done, entry in entries {
    invariant are_listed(catalog.faults, listed) and has_distinct_names(catalog.faults)
    invariant catalog.written
      == catalog_format.all_written(listing_from(entries[..done]).actions, listed)
    invariant are_valid_so_far(listing_from(entries[..done]), listed)
    invariant every prompt: Text {
      prompts.has(prompt) == any block in listing_from(entries[..done]).actions {
        block.heading.after == prompt.bytes
      }
    }

    proof one_more_entry(entries, done)
    proof first_entries_come_first(entries, done + 1)
    proof one_more_action(listing_from(entries[..done]), entry, listing_from(entries))
    if entry.kind == :fault { continue }
    if not prompts.add(entry.name) { fail repeated(entry, entries[..done]) }
    if entry.kind == :fix {
      read_fix(entry, edit catalog, proof_only(listed))
    } else {
      read_check(entry, edit catalog, proof_only(listed))
    }
  }

  proof catalog_format.valid_is_unambiguous(catalog, file.bytes)
  catalog
}

fn repeated(entry: Entry, earlier: [Entry]) -> Mistake {
  repeats_fix = earlier.any(other => other.kind == :fix and other.name == entry.name)
  entry.line.mistake(match (entry.kind == :fix, repeats_fix) {
    (false, false) => "this question is listed twice"
    (false, true) => "this question repeats a fix"
    (true, false) => "this fix repeats a question"
    (true, true) => "this fix is listed twice"
  })
}

pub spec fn can_add(faults: [Fault], name: [u8]) -> Bool {
  faults.size != max_faults
    and not name.has(',')
    and name != all_others
    and every fault in faults { fault.name.bytes != name }
}

// Reads a trimmed line such as "fault 40: unplugged". Returns none for any other, or for a mistake.
pub fn read_fault_line(text: Str, earlier: [Fault]) -> Fault? {
  spec pair = pair_of(text.bytes)
  proved require text.size > 0 and not text[0].is_space()
  claim if result is some(fault) {
    pair.before.starts_with("fault")
      and fault.name.bytes == pair.after
      and amount_in(pair) == fault.frequency
      and has_label(text.bytes)
      and is_heading(pair)
      and can_add(earlier, pair.after)
  }

  entry = read_heading(Line { number: 0, is_indented: false, text }) catch _ { return none }
  if entry.kind != :fault { return none }
  read_fault(entry, earlier) catch _ { none }
}

// Reads names that are separated by commas.
fn read_fault_names(line: Line, names: Str, faults: [Fault]) -> FaultSet {
  proved require faults.size <= max_faults
  claim if has_distinct_names(faults) {
    succeeds == catalog_format.are_named(names_in(names.bytes), faults)
  }

  claim if succeeds and has_distinct_names(faults) {
    every id in 0..max_faults {
      has(result, id) == (id < faults.size and names_in(names.bytes).has(faults[id].name.bytes))
    }
  }

  var set: FaultSet = 0
  parts = names.split(',').list()
  spec trimmed = names_in(names.bytes)
  for done, part in parts {
    invariant if has_distinct_names(faults) {
      catalog_format.are_named(trimmed[..done], faults) and every id in 0..max_faults {
        has(set, id) == (id < faults.size and trimmed[..done].has(faults[id].name.bytes))
      }
    }

    set |= fault_set.only(read_fault_name(line, part.trim(), faults, set))
  }

  set
}

// Reads one name of a list, whose earlier names were those of the faults in `named`.
pub inline fn read_fault_name(line: Line, name: Str, faults: [Fault], named: FaultSet) -> FaultId {
  proved require faults.size <= max_faults

  id = faults.find_where(fault => fault.name == name)
    else fail line.mistake("no fault is named \"{name}\"")
  if has(named, id) { fail line.mistake("\"{name}\" is named twice") }
  id
}

fn read_entries(file: Str) -> List<Entry> {
  claim if succeeds {
    listing_from(result) == catalog_format.listing_in(file.bytes)
      and has_good_headings(listing_from(result))
      and every entry in result { is_read(entry) }
  } else {
    not catalog_format.has_good_lines(catalog_format.listing_in(file.bytes))
  }

  var entries = List<Entry>()
  all_lines = lines.significant(file)
  for done, line in all_lines {
    invariant listing_from(entries) == lines.listing_in(all_lines[..done])

    proof lines.first_lines_are_good(all_lines, done + 1)
    proof catalog_format.good_lines_grow(listing_from(entries), line.is_indented, line.text.bytes)
    spec before = entries
    if not line.is_indented {
      entries.push(read_heading(line))
    } else if edit entries.last() is some(entry) and entry.kind != :fault {
      entry.answers.push(line)
    } else {
      fail line.mistake("an indented line is an answer, and has to follow a check or a fix")
    }

    proof entries_follow_line(before, entries, line)
  }

  entries
}

fn read_heading(line: Line) -> Entry {
  proved require line.text.size > 0 and not line.text[0].is_space()
  claim succeeds == (has_label(line.text.bytes) and is_heading(pair_of(line.text.bytes)))
  claim if succeeds {
    has_heading(result) and result.line == line and result.answers.is_empty()
  }

  claim if succeeds and line.is_clean() { is_read(result) }

  kind = Kind.all.first_where(kind => line.text.starts_with(kind.name)) else fail line.mistake(
    "expected `{Kind.fault.form}`, `{Kind.check.form}`, `{Kind.fix.form}` or an indented answer"
  )
  (head, name) = line.cut_at_colon(kind.form)
  rest = head[kind.name.size..]
  number = rest.trim()
  if rest.is_empty()
      or not rest[0].is_space()
      or number.bytes.any(byte => byte.is_space())
      or name.is_empty() {
    fail line.mistake("expected `{kind.form}`")
  }

  amount = read_amount(number)
    else fail line.mistake("the {kind.amount_name} has to be a whole number from 0 to {max_amount}")
  Entry { line, kind, amount, name }
}

fn read_amount(digits: Str) -> Amount? { Amount.of(try digits.parse_digits(10)) }

fn read_fault(entry: Entry, earlier: [Fault]) -> Fault {
  claim succeeds == can_add(earlier, entry.name.bytes)
  claim if succeeds {
    result.name == entry.name and result.frequency == entry.amount
  }

  line = entry.line
  if earlier.size == max_faults {
    fail line.mistake("there can be at most {max_faults} faults")
  }

  if entry.name.has(',') or entry.name == all_others {
    fail line.mistake("a fault's name can't have a comma, or be {all_others}")
  }

  if earlier.any(fault => fault.name == entry.name) {
    fail line.mistake("this fault is listed twice")
  }

  Fault { name: entry.name, frequency: entry.amount }
}

pub const cures_label = "cures"
const cures_form = "cures: FAULT, FAULT"

fn read_fix(entry: Entry, edit catalog: Catalog, listed: ProofOnly<List<Pair>>) {
  proved require is_read(entry)
    and entry.kind == :fix
    and are_listed(catalog.faults, listed)
    and has_distinct_names(catalog.faults)
  claim catalog.faults == old catalog.faults
  claim succeeds
    == (has_labels(entry) and catalog_format.is_valid_action(block_from(entry), listed))
  claim if succeeds {
    catalog.written
      == old catalog.written + [catalog_format.written_from(block_from(entry), listed)]
  }

  line = entry.answers.first() else fail entry.line.mistake("this fix has no `cures` line")
  (label, names) = line.cut_at_colon(cures_form)
  if label != cures_label { fail line.mistake("expected `{cures_form}`") }
  if names.is_empty() { fail line.mistake("a fix has to cure some fault") }
  cured = if names == all_others {
    catalog.all_faults()
  } else {
    read_fault_names(line, names, catalog.faults)
  }

  if entry.answers.get(1) is some(extra) { fail extra.mistake("a fix has just one `cures` line") }
  catalog.add_fix(entry.amount, entry.name, cured)
}

// The answers to a check that have been read so far.
type Answers {
  labels: Set<Text> = Set(),
  used: List<Text> = [],
  unused: List<Text> = [],  // These list no faults.
  given: [AnswerId?; max_faults] = [none; max_faults],
  otherwise: AnswerId? = none,
}

fn read_check(entry: Entry, edit catalog: Catalog, listed: ProofOnly<List<Pair>>) {
  proved require is_read(entry)
    and entry.kind == :check
    and are_listed(catalog.faults, listed)
    and has_distinct_names(catalog.faults)
  claim catalog.faults == old catalog.faults
  claim succeeds
    == (has_labels(entry) and catalog_format.is_valid_action(block_from(entry), listed))
  claim if succeeds {
    catalog.written
      == old catalog.written + [catalog_format.written_from(block_from(entry), listed)]
  }

  var answers = Answers {}
  spec pairs = block_from(entry).answers
  for done, line in entry.answers {
    invariant catalog_format.are_valid_answers(pairs[..done], listed)
      and every i in 0..done { has_label(entry.answers[i].text.bytes) }

    proof catalog_format.first_answers_are_valid(pairs, listed, done + 1)
    answers.read(line, catalog.faults, proof_only(pairs[..done]), listed)
  }

  var answer_of: AnswerOf = [0; max_faults]
  for id, fault in catalog.faults {
    invariant every each in 0..max_faults {
      if each < id { answers.has_answer(each, answer_of[each]) } else { answer_of[each] == 0 }
    }

    answer_of[id] = answers.given[id]
      else answers.otherwise
      else fail entry.line.mistake("\"{fault.name}\" has no answer")
  }

  proof check_is_written(catalog.faults, listed, entry, answers, answer_of)
  catalog.add_action(entry.amount, entry.name, answers.used + answers.unused, answer_of)
}

fn Answers.read(
  edit self,
  line: Line,
  faults: [Fault],
  earlier: ProofOnly<List<Pair>>,
  listed: ProofOnly<List<Pair>>,
) {
  spec pair = pair_of(line.text.bytes)
  proved require are_answers(faults, self, earlier)
    and has_distinct_names(faults)
    and not line.text.has('\n')
  proved require are_listed(faults, listed)
  claim succeeds
    == (has_label(line.text.bytes) and catalog_format.can_follow(earlier, pair, listed))
  claim if succeeds { are_answers(faults, self, earlier + [pair]) }

  proof unfold catalog_format.can_follow(earlier, pair, listed)
  proof catalog_format.named_means_listed(names_in(pair.after), faults, listed)
  prove labels_of(earlier + [pair]) == labels_of(earlier) + [pair.before]
  (label, names) = line.cut_at_colon("ANSWER: FAULT, FAULT")
  if label == cures_label {
    fail line.mistake("`cures` can't be a check's answer. Is a fix's first line missing?")
  }

  if not @labels.add(label) { fail line.mistake("this answer is listed twice") }
  proof catalog_format.one_more_answer(earlier, pair)
  prove every fault in faults {
    name = fault.name.bytes
    naming(used(earlier + [pair]), name)
      == if naming(used(earlier), name) is none
          and pair.after.size > 0
          and pair.after != "*"
          and names_in(pair.after).has(name) {
            some(@used.size)
          } else {
            naming(used(earlier), name)
          }
  } by {
    catalog_format.one_more_naming(earlier, pair, fault.name.bytes)
  }

  if names.is_empty() {
    @unused.push(label)
    return
  }

  if names == all_others {
    if @otherwise is not none { fail line.mistake("only one answer can have {all_others}") }
    @otherwise = u8(@used.size)
  } else {
    named = read_fault_names(line, names, faults)
    proof unfold names_in(names.bytes)
    prove names_in(names.bytes).has(names_in(names.bytes)[0])
    prove any id in 0..faults.size { has(named, id) }
    for id, fault in faults {
      invariant every each in 0..max_faults {
        if each < id and has(named, each) {
          (old @given)[each] is none and @given[each] is some(answer) and answer == @used.size
        } else {
          @given[each] == (old @given)[each]
        }
      }

      invariant answered_in(@given)
        >= answered_in(old @given) + Int(any each in 0..id { has(named, each) })

      if not has(named, id) { continue }
      if @given[id] is not none { fail line.mistake("\"{fault.name}\" has two answers") }
      prove answered_in(@given) < max_faults
      @given[id] = u8(@used.size)
    }
  }

  @used.push(label)
}
