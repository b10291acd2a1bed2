// Tells the quick reader whether two actions have the same prompt. The plain reader keeps a Set of
// all the prompts, which is slower.
part proofs/repeated_prompts

import ./catalog { Action, Catalog }
import ./probing

// The hashes go in a table first, so that only prompts with the same hash have to be compared.
pub fn any_in(catalog: Catalog) -> Bool {
  claim never panics
  claim result or catalog.written.all_distinct(written => written.prompt)

  proof catalog.has_hashes()
  repeated = repeated_hashes(catalog.actions)
  if repeated.is_empty() { return false }
  var prompts = Set<Text>()
  for index, action in catalog.actions {
    invariant every j in 0..index {
      if repeated.has(catalog.actions[j].prompt_hash | 1) {
        any prompt in prompts { prompt.bytes == catalog.written[j].prompt }
      }
    }

    if repeated.has(action.prompt_hash | 1) and not prompts.add(catalog.prompt(index)) {
      return true
    }
  }

  false
}

// A hash's lowest bit is set, since 0 marks a free slot.
fn repeated_hashes(actions: [Action]) -> Set<u32> {
  claim every j in 0..actions.size {
    every i in 0..j {
      actions[i].prompt_hash != actions[j].prompt_hash or result.has(actions[j].prompt_hash | 1)
    }
  }

  var slots = List.filled(1 << (actions.size * 3 / 2).bit_width(), u32(0)), repeated = Set<u32>()
  last = slots.size - 1
  for done, action in actions {
    invariant slots.size == last + 1
      and every i in 0..done { is_findable(slots, actions[i].prompt_hash | 1) }

    hash = action.prompt_hash | 1
    var at = Int(hash >> 1) & last
    while slots[at] != 0 and slots[at] != hash {
      invariant 0 <= at <= last and is_passed(slots, hash, at)

      at = probing.next_slot(at, slots.size)
    }

    if slots[at] == hash { _ = repeated.add(hash) }
    slots[at] = hash
  }

  repeated
}
