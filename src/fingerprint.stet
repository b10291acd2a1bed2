// A quick hash, for telling most texts apart without comparing them.

pub const multiplier: u64 = 0x9e37_79b9_7f4a_7c15

// The same hash, for a claim. No real text is longer than this.
pub spec fn hash_of(text: [u8]) -> u32 {
  opaque

  if text.size <= 1 << 48 { of(text) } else { 0 }
}

pub inline fn of(text: [u8]) -> u32 {
  if text.size < 8 {
    return u32(mixed(u64(text.size), text.load_le64_padded()) >> 32)
  }

  // The last word may overlap the one before it.
  var hash = u64(text.size)
  for at in 0..text.size - 8 by 8 { hash = mixed(hash, text.load_le64(at)) }
  u32(mixed(hash, text.load_le64(text.size - 8)) >> 32)
}

inline fn mixed(hash: u64, word: u64) -> u64 { (hash.rotate_left(29) ^ word) *% multiplier }

test "prompts that differ only in a number get different hashes" {
  form = each("#", "Is light # on?", "What does the panel show at step #")
  expect Set.of(List.filled_by(1000, n => of(form.replace("#", "{n}")))).size == 1000
}
