// Sets of numbers with a bit for each, in words that the caller has made room for. These are for
// the loops in which a BitSet's growing would cost too much.
import masks

pub spec fn holds(words: [u64], number: u32) -> Bool {
  number / 64 < words.size and has_bit(words[number / 64], number % 64)
}

// Returns an empty set, with room for the numbers up to and including `limit`.
pub fn empty(limit: Size) -> List<u64> {
  claim every number: u32 { not holds(result, number) }

  List.filled(limit / 64 + 1, 0)
}

pub inline fn has(words: [u64], number: u32) -> Bool {
  claim result == holds(words, number)

  (words[number / 64] & (u64(1) << (number % 64))) != 0
}

pub inline fn add(edit words: [u64], number: u32) {
  claim every other: u32 {
    holds(words, other) == (other == number or holds(old words, other))
  }

  words[number / 64] = with_bit(words[number / 64], number % 64)
}

// It takes no branch.
pub inline fn add_if(edit words: [u64], number: u32, is_wanted: Bool) {
  claim every other: u32 {
    holds(words, other) == ((is_wanted and other == number) or holds(old words, other))
  }

  words[number / 64] = with_bit(words[number / 64], number % 64, is_wanted)
}

pub inline fn with_bit(word: u64, bit: Int, is_wanted: Bool = true) -> u64 {
  require 0 <= bit < 64
  claim every k in 0..64 {
    has_bit(result, k) == ((is_wanted and k == bit) or has_bit(word, k))
  }

  word | (u64(is_wanted) << bit)
}

// Returns the numbers that the set has room for, but doesn't have.
pub fn complement(words: [u64]) -> List<u64> {
  claim every number: u32 {
    holds(result, number) == (number / 64 < words.size and not holds(words, number))
  }

  words.map(word => ~word)
}

// Calls `visit` with each member, in ascending order.
pub inline fn each_member(words: [u64], visit: fn(u32)) {
  for index, word in words {
    var rest = word
    while rest != 0 {
      visit(u32(64 * index + masks.first_set_bit(rest)))
      rest = masks.clear_first_set_bit(rest)
    }
  }
}
