// Sets of numbers with a bit for each, kept in bytes so that a *window* of 64 bits can begin at any
// multiple of 8.
part proofs/windows

import masks
import ./bits

pub spec fn holds(bytes: [u8], number: Int) -> Bool {
  opaque

  0 <= number < 8 * bytes.size and has_bit(bytes[number / 8], number % 8)
}

// Returns an empty set, with room for a window at each number up to `limit`, and for the next one.
pub fn empty(limit: Size) -> List<u8> {
  claim every number: Int { not holds(result, number) }

  List.filled(limit / 8 + 16, 0)
}

// Returns the window that begins at this byte.
pub inline fn load(bytes: [u8], at: Int) -> u64 {
  claim every number in 8 * at..8 * at + 64 {
    has_bit(result, number - 8 * at) == holds(bytes, number)
  }

  window = bytes.load_le64(at)
  proof bits_of_window(bytes, at)
  window
}

pub inline fn store(edit bytes: [u8], at: Int, window: u64) {
  claim every number: Int {
    holds(bytes, number)
      == if 8 * at <= number < 8 * at + 64 {
        has_bit(window, number - 8 * at)
      } else {
        holds(old bytes, number)
      }
  }

  bytes.store_le64(at, window)
  proof bits_of_window(bytes, at)
}

// These two use the window that a rerun would, so that the processor can pass a store on to a load.
pub inline fn has(bytes: [u8], number: u32) -> Bool {
  claim result == holds(bytes, number)

  ((load(bytes, number / 32 * 4) >> (number % 32)) & 1) != 0
}

pub inline fn add(edit bytes: [u8], number: u32) {
  claim every other: Int {
    holds(bytes, other) == (other == number or holds(old bytes, other))
  }

  store(edit bytes, number / 32 * 4, bits.with_bit(load(bytes, number / 32 * 4), number % 32))
}

// Returns the first number that the set lacks. It has all of those before `known`.
pub inline fn first_missing(bytes: [u8], known: u32) -> u32 {
  claim every number in known..result { holds(bytes, number) }

  var word = Int(known / 64)
  while load(bytes, 8 * word) == u64.max_value() {
    invariant word >= known / 64 and every number in known..64 * word { holds(bytes, number) }

    word += 1
  }

  window = load(bytes, 8 * word)
  u32(64 * word + masks.first_set_bit(~window))
}

// Returns a word with `count` bits set, from `first` on.
pub inline fn run(first: Int, count: Int) -> u64 {
  require 0 <= first <= 32, 0 <= count <= 32
  claim every k in 0..64 { has_bit(result, k) == (first <= k < first + count) }

  ((u64(1) << count) - 1) << first
}
