// Sets of numbers with a bit for each, in words that the caller has made room for. These are for
// the loops in which a BitSet's growing would cost too much.
part proofs/bits

import masks

pub spec fn holds(words: [u64], number: u32) -> Bool {
  number / 64 < words.size and has_bit(words[number / 64], number % 64)
}

// Returns an empty set, with room for the numbers up to and including `limit`.
pub fn empty(limit: Size) -> List<u64> {
  claim every number: u32 { not holds(result, number) }

  List.filled(limit / 64 + 1, 0)
}

pub inline fn has(words: [u64], number: u32) -> Bool {
  claim result == holds(words, number)

  (words[number / 64] & (u64(1) << (number % 64))) != 0
}

pub inline fn add(edit words: [u64], number: u32) {
  claim every other: u32 {
    holds(words, other) == (other == number or holds(old words, other))
  }

  words[number / 64] = with_bit(words[number / 64], number % 64)
}

// It takes no branch.
pub inline fn add_if(edit words: [u64], number: u32, is_wanted: Bool) {
  claim every other: u32 {
    holds(words, other) == ((is_wanted and other == number) or holds(old words, other))
  }

  words[number / 64] = with_bit(words[number / 64], number % 64, is_wanted)
}

pub inline fn with_bit(word: u64, bit: Int, is_wanted: Bool = true) -> u64 {
  require 0 <= bit < 64
  claim every k in 0..64 {
    has_bit(result, k) == ((is_wanted and k == bit) or has_bit(word, k))
  }

  word | (u64(is_wanted) << bit)
}

// Returns `size` of a word's bits, from `first` on.
pub inline fn part_of(word: u64, first: Int, size: Int) -> u64 {
  require 0 <= first < 64, 0 <= size < 64
  claim every k in 0..64 {
    has_bit(result, k) == (k < size and has_bit(word, first + k))
  }

  (word >> first) & ((u64(1) << size) - 1)
}

// Returns the numbers that the set has room for, but doesn't have.
pub fn complement(words: [u64]) -> List<u64> {
  claim every number: u32 {
    holds(result, number) == (number / 64 < words.size and not holds(words, number))
  }

  words.map(word => ~word)
}

// Returns the members that are below a limit, in ascending order.
pub spec fn below(words: [u64], limit: Int) -> [u32] {
  opaque

  decreases limit

  if limit <= 0 { return [] }
  earlier = below(words, limit - 1)
  if limit <= 1 << 32 and holds(words, u32(limit - 1)) {
    earlier + [u32(limit - 1)]
  } else {
    earlier
  }
}

// Returns all the members in ascending order, in a list with room for `room`.
pub fn members(words: [u64], room: Size) -> List<u32> {
  claim result == below(words, 64 * words.size)

  var numbers = List<u32>()
  numbers.reserve_exact(room)
  for index, word in words {
    var rest = word
    spec var from = 0
    while rest != 0 {
      invariant 0 <= from <= 64 and numbers == below(words, 64 * index + from)
      invariant every k in 0..64 { has_bit(rest, k) == (k >= from and has_bit(word, k)) }

      bit = masks.first_set_bit(rest)
      numbers.push(u32(64 * index + bit))
      proof skip_gap(words, index, from, bit)
      rest = masks.clear_first_set_bit(rest)
      spec from = bit + 1
    }

    proof skip_gap(words, index, from, 64)
  }

  numbers
}
