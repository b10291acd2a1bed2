// How a catalog is built, and how its words are packed and found again.
//
// All the prompts and answers share one list of bytes, so that reading an action allocates nothing.
// Claims elsewhere go by `Catalog.written`, which this packing is proved to stand for.
part of catalog

const fix_labels: List<Text> = ["solved", "not solved"]

pub spec fn as_lines(lines: [List<u8>]) -> List<u8> { lines.flat_map(line => line + ['\n']) }

// The action and its words are the written one's, which is complete.
pub spec fn Action.stands_for(self, fault_count: Int, words: [u8], written: Written) -> Bool {
  written.is_complete(fault_count)
    and @effort == written.effort
    and @is_fix == written.is_fix
    and @prompt_hash == fingerprint.hash_of(written.prompt)
    and words == written.prompt + ['\n'] + as_lines(written.labels)
    and every fault in 0..max_faults { @answer_of[fault] == written.answer_of[fault] }
}

pub spec fn stand_for(
  fault_count: Int,
  actions: [Action],
  wording: [u8],
  written: [Written],
) -> Bool {
  opaque

  claim not result or written.size == actions.size

  written.size == actions.size and every index, action in actions {
    end = actions.get(index + 1)?.wording_start else wording.size
    action.wording_start <= end <= wording.size
      and action.stands_for(fault_count, wording[action.wording_start..end], written[index])
  }
}

pub fn Catalog.new(take faults: List<Fault>) -> Catalog {
  claim result.faults == faults and result.written.size == 0

  Catalog { faults, actions: [], wording: [], written: proof_only([]) }
}

pub fn Catalog.of_parts(
  take faults: List<Fault>,
  take actions: List<Action>,
  take wording: List<u8>,
  take written: ProofOnly<List<Written>>,
) -> Catalog {
  proved require stand_for(faults.size, actions, wording, written)
  claim result.faults == faults and result.written == written

  Catalog { faults, actions, wording, written }
}

// The answers that some fault gives have to come before any others.
pub fn Catalog.add_action(
  edit self,
  effort: Amount,
  prompt: Str,
  answers: [Text],
  answer_of: AnswerOf,
  is_fix: Bool = false,
) {
  spec written = Written {
    effort,
    prompt: prompt.bytes,
    labels: answers.map(answer => answer.bytes),
    answer_of: answer_of.map(answer => Int(answer)),
    is_fix,
  }

  proved require written.is_complete(@faults.size) and (not is_fix or answers.size == 2)
  claim @faults == old @faults and @written == old @written + [written]

  // allow(slow-guard): The loop is over twenty answers, and runs only for a fix.
  action = Action {
    effort,
    wording_start: @wording.size,
    prompt_hash: fingerprint.of(prompt),
    answer_of,
    is_fix,
  }

  proof unfold fingerprint.hash_of(prompt.bytes)
  words = words_for(prompt, answers)
  @actions.push(action)
  @wording.extend(words)
  @written = proof_only(@written + [written])
}

pub fn Catalog.add_fix(edit self, effort: Amount, text: Str, cured: FaultSet) {
  proved require not text.has('\n')
  claim @faults == old @faults
  claim @written
    == old @written + [
      Written {
        effort,
        prompt: text.bytes,
        labels: ["solved", "not solved"],
        answer_of: range_list(0, max_faults)
          .map(fault => if fault < @faults.size and not has(cured, fault) { 1 } else { 0 }),
        is_fix: true,
      },
    ]

  var answer_of: AnswerOf = [0; max_faults]
  for fault in 0..@faults.size {
    answer_of[fault] = if has(cured, fault) { solved } else { not_solved }
  }

  @add_action(effort, text, fix_labels, answer_of, is_fix: true)
}

fn words_for(prompt: Str, answers: [Text]) -> Text {
  claim result.bytes == prompt.bytes + ['\n'] + as_lines(answers.map(answer => answer.bytes))

  var words = "{prompt}\n"
  for answer in answers { words.add("{answer}\n") }

  words
}

pub fn Catalog.prompt(self, action: Size) -> Str {
  require action < @actions.size
  claim never panics
  claim result.bytes == @written[action].prompt

  @words_of(action).0
}

pub fn Catalog.answers(self, action: Size) -> List<Str> {
  require action < @actions.size
  claim never panics
  claim result.map(label => label.bytes) == @written[action].labels
  claim result.size >= @actions[action].answer_count()

  proof @has_words(action)
  @words_of(action).1.split('\n').list()
}

fn Catalog.words_of(self, action: Size) -> (Str, Str) {
  require action < @actions.size
  claim never panics
  claim result.0.bytes == @written[action].prompt
    and result.1.bytes == @written[action].labels.join("\n")

  proof @has_words(action)
  end = @actions.get(action + 1)?.wording_start else @wording.size
  words =
    @wording[@actions[action].wording_start..end - 1].utf8() else panic("the wording is UTF-8")
  (prompt, some(answers)) = words.cut('\n') else panic("every action has an answer")
  (prompt, answers)
}

// Finds the actions that have these prompts, in one pass. It may find a few others too.
pub fn Catalog.find_prompts(self, prompts: [Str]) -> Map<Text, Size> {
  claim every prompt, index in result {
    index < @actions.size and @written[index].prompt == prompt.bytes
  }

  claim every prompt in prompts {
    result.has(prompt) or every written in @written { written.prompt != prompt.bytes }
  }

  proof @has_hashes()
  hashes = Set.of(prompts.map(prompt => fingerprint.of(prompt)))
  prove every prompt in prompts { hashes.has(fingerprint.hash_of(prompt.bytes)) }

  var found = Map<Text, Size>()
  for index, action in @actions {
    if hashes.has(action.prompt_hash) { found[@prompt(index)] = index }
  }

  found
}
