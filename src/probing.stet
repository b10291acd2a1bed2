// What the hash tables in memo.stet and repeated_prompts.stet have in common. Each has a power of
// two of slots, and searches them one after another.

// The first slot follows the last.
pub inline fn next_slot(at: Size, size: Size) -> Size {
  proved require size & (size - 1) == 0 and at < size
  claim result == if at + 1 == size { 0 } else { at + 1 } by bits

  (at + 1) & (size - 1)
}
