// Sets of numbers with a bit for each, in words that the caller has made room for. These are for
// the loops in which a BitSet's growing would cost too much.

// Returns an empty set, with room for the numbers up to and including `limit`.
pub fn empty(limit: Size) -> List<u64> { List.filled(limit / 64 + 1, 0) }

pub inline fn has(words: [u64], number: u32) -> Bool {
  (words[number / 64] & (u64(1) << (number % 64))) != 0
}

pub inline fn add(edit words: [u64], number: u32) { words[number / 64] |= u64(1) << (number % 64) }
