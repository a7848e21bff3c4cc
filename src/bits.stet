// Sets of numbers with a bit for each, in words that the caller has made room for. These are for
// the loops in which a BitSet's growing would cost too much.

pub spec fn holds(words: [u64], number: u32) -> Bool {
  number / 64 < words.size and has_bit(words[number / 64], number % 64)
}

// Returns an empty set, with room for the numbers up to and including `limit`.
pub fn empty(limit: Size) -> List<u64> {
  claim every number: u32 { not holds(result, number) }

  List.filled(limit / 64 + 1, 0)
}

pub inline fn has(words: [u64], number: u32) -> Bool {
  claim result == holds(words, number)

  (words[number / 64] & (u64(1) << (number % 64))) != 0
}

pub inline fn add(edit words: [u64], number: u32) {
  claim every other: u32 {
    holds(words, other) == (other == number or holds(old words, other))
  }

  words[number / 64] = with_bit(words[number / 64], number % 64)
}

inline fn with_bit(word: u64, bit: Int) -> u64 {
  require 0 <= bit < 64
  claim every k in 0..64 { has_bit(result, k) == (k == bit or has_bit(word, k)) }

  word | (u64(1) << bit)
}
