// Reads a catalog from text such as this:
//
//   fault 40: unplugged
//   fault 25: paper jam
//   check 2: Is the power light on?
//     no: unplugged
//     yes: *
import ./catalog { Amount, AnswerId, AnswerOf, Catalog, Fault, max_amount }
import ./fault_set { FaultSet, max_faults }
import ./lines { Line, Mistake }

// In place of a list of faults, this stands for all those that give no other answer.
const all_others = "*"

// A line that begins with `fault` or `check`, and the indented lines below it.
type Entry { line: Line, kind: Kind, amount: Amount, name: Str, answers: List<Line> = [] }

table Kind | form: Str                | amount_name: Str {
  fault    | "fault FREQUENCY: NAME"  | "frequency"
  check    | "check EFFORT: QUESTION" | "effort"
}

pub fn read(file: Str) -> Catalog {
  entries = read_entries(file)

  // The faults come first, so that a check can name one that's listed below it.
  var faults = List<Fault>()
  for entry in entries {
    if entry.kind == :fault { faults.push(read_fault(entry, faults)) }
  }

  if faults.is_empty() { fail Mistake { line: none, message: "there are no faults" } }

  var catalog = Catalog(faults), questions = Set<Text>()
  for entry in entries {
    if entry.kind != :check { continue }
    if not questions.add(entry.name) { fail entry.line.mistake("this question is listed twice") }
    read_check(entry, edit catalog)
  }

  catalog
}

// Reads a trimmed line such as "fault 40: unplugged". Returns none for any other, or for a mistake.
pub fn read_fault_line(text: Str, earlier: [Fault]) -> Fault? {
  entry = read_heading(Line { number: 0, is_indented: false, text }) catch _ { return none }
  if entry.kind != :fault { return none }
  read_fault(entry, earlier) catch _ { none }
}

// Reads names that are separated by commas.
pub fn read_fault_names(line: Line, names: Str, faults: [Fault]) -> FaultSet {
  var set: FaultSet = 0
  for part in names.split(',') {
    name = part.trim()
    id = faults.find_where(fault => fault.name == name)
      else fail line.mistake("no fault is named \"{name}\"")
    if fault_set.has(set, id) { fail line.mistake("\"{name}\" is named twice") }
    set |= fault_set.only(id)
  }

  set
}

fn read_entries(file: Str) -> List<Entry> {
  var entries = List<Entry>()
  for line in lines.significant(file) {
    if not line.is_indented {
      entries.push(read_heading(line))
    } else if edit entries.last() is some(entry) and entry.kind == :check {
      entry.answers.push(line)
    } else {
      fail line.mistake("an indented line is an answer, and has to follow a check")
    }
  }

  entries
}

fn read_heading(line: Line) -> Entry {
  kind = Kind.all.first_where(kind => line.text.starts_with(kind.name)) else fail line.mistake(
    "expected `{Kind.fault.form}`, `{Kind.check.form}` or an indented answer"
  )
  (head, name) = line.cut_at_colon(kind.form)
  words = head.words().list()
  if words.size != 2 or words[0] != kind.name or name.is_empty() {
    fail line.mistake("expected `{kind.form}`")
  }

  amount = read_amount(words[1])
    else fail line.mistake("the {kind.amount_name} has to be a whole number from 0 to {max_amount}")
  Entry { line, kind, amount, name }
}

fn read_amount(digits: Str) -> Amount? { Amount.of(try digits.parse_digits(10)) }

fn read_fault(entry: Entry, earlier: [Fault]) -> Fault {
  line = entry.line
  if earlier.size == max_faults {
    fail line.mistake("there can be at most {max_faults} faults")
  }

  if entry.name.has(',') or entry.name == all_others {
    fail line.mistake("a fault's name can't have a comma, or be {all_others}")
  }

  if earlier.any(fault => fault.name == entry.name) {
    fail line.mistake("this fault is listed twice")
  }

  Fault { name: entry.name, frequency: entry.amount }
}

fn read_check(entry: Entry, edit catalog: Catalog) {
  faults = catalog.faults
  var labels = Set<Text>(), answers = List<Text>(), unused = List<Text>()
  var given: [AnswerId?; max_faults] = [none; max_faults], otherwise: AnswerId? = none
  for line in entry.answers {
    (label, names) = line.cut_at_colon("ANSWER: FAULT, FAULT")
    if not labels.add(label) { fail line.mistake("this answer is listed twice") }
    if names.is_empty() {
      unused.push(label)
      continue
    }

    if names == all_others {
      if otherwise is not none { fail line.mistake("only one answer can have {all_others}") }
      otherwise = u8(answers.size)
    } else {
      for id in fault_set.members(read_fault_names(line, names, faults)) {
        if given[id] is not none { fail line.mistake("\"{faults[id].name}\" has two answers") }
        given[id] = u8(answers.size)
      }
    }

    answers.push(label)
  }

  var answer_of: AnswerOf = [0; max_faults]
  for id, fault in faults {
    answer = given[id] else otherwise else fail entry.line.mistake("\"{fault.name}\" has no answer")
    answer_of[id] = answer
  }

  catalog.add_check(entry.amount, entry.name, answers + unused, answer_of)
}
