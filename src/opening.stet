// The actions that the writers choose to open the script with. Each is a position in the catalog.
part proofs/opening

import ./catalog { Catalog }
import ./fault_set { FaultSet }

pub type BadOpening = unknown(Text) | repeated(Text)

pub fn BadOpening.message(self) -> Text {
  match self {
    :unknown(text) => "--first: the catalog has no question or fix \"{text}\""
    :repeated(text) => "--first: \"{text}\" is given twice"
  }
}

// Finds the action that each text names.
pub fn read(texts: [Text], catalog: Catalog) -> List<Size> {
  claim if succeeds {
    result.size == texts.size
      and catalog.has_actions(result)
      and every at, text in texts { catalog.written[result[at]].prompt == text.trim().bytes }
  }

  // It refuses just the texts that the catalog doesn't have, and those that are given twice.
  claim succeeds == every at, text in texts {
    (any written in catalog.written { written.prompt == text.trim().bytes })
      and every earlier in 0..at { texts[earlier].trim() != text.trim() }
  }

  if texts.is_empty() { return [] }  // This saves a pass over the catalog.
  prompts = texts.map(text => text.trim())
  actions = catalog.find_prompts(prompts)
  var opening = List<Size>(), seen = Set<Size>()
  for prompt in prompts {
    action = actions.get(prompt) else fail BadOpening.unknown(prompt)
    if not seen.add(action) { fail BadOpening.repeated(prompt) }
    opening.push(action)
  }

  opening
}

// Returns the opening's next action for these suspects, or none if they're past the opening. One
// that can't help them is skipped. One that's been taken or skipped can't help later either, so
// there's no need to count how far a branch has got.
pub fn next_action(catalog: Catalog, opening: [Size], suspects: FaultSet) -> Size? {
  proved require catalog.has_actions(opening)
  claim result == opening.get(actions_behind(catalog, opening, suspects))

  opening.first_where(action => catalog.actions[action].helps(suspects))
}
