// Why a hash that's been put in the table is always found again.
part of repeated_prompts

// How many slots a search for the hash passes on its way to this one.
spec fn distance(size: Int, hash: u32, at: Int) -> Int {
  start = Int(hash >> 1) & (size - 1)
  if at >= start { at - start } else { at + size - start }
}

spec fn is_passed(slots: [u32], hash: u32, at: Int) -> Bool {
  every i in 0..slots.size {
    if distance(slots.size, hash, i) < distance(slots.size, hash, at) {
      slots[i] != 0 and slots[i] != hash
    }
  }
}

spec fn is_findable(slots: [u32], hash: u32) -> Bool {
  opaque

  hash != 0 and any at, slot in slots { slot == hash and is_passed(slots, hash, at) }
}
