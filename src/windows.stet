// Sets of numbers with a bit for each, kept in bytes so that a *window* of 64 bits can begin at any
// multiple of 8.

pub spec fn holds(bytes: [u8], number: Int) -> Bool {
  opaque

  0 <= number < 8 * bytes.size and has_bit(bytes[number / 8], number % 8)
}

// Returns an empty set, with room for a window at each number up to `limit`, and for the next one.
pub fn empty(limit: Size) -> List<u8> {
  claim every number: Int { not holds(result, number) }

  List.filled(limit / 8 + 16, 0)
}

// Returns the window that begins at this byte.
pub inline fn load(bytes: [u8], at: Int) -> u64 {
  claim every number in 8 * at..8 * at + 64 {
    has_bit(result, number - 8 * at) == holds(bytes, number)
  }

  window = bytes.load_le64(at)
  proof bits_of_window(bytes, at)
  window
}

pub inline fn store(edit bytes: [u8], at: Int, window: u64) {
  claim every number: Int {
    holds(bytes, number)
      == if 8 * at <= number < 8 * at + 64 {
        has_bit(window, number - 8 * at)
      } else {
        holds(old bytes, number)
      }
  }

  bytes.store_le64(at, window)
  proof bits_of_window(bytes, at)
  prove bytes.load_le64(at) == window
  prove every number: Int {
    if not 8 * at <= number < 8 * at + 64 { holds(bytes, number) == holds(old bytes, number) }
  } by {
    unfold holds(bytes, number)
    unfold holds(old bytes, number)
  }
}

proof fn bits_of_window(bytes: [u8], at: Int) {
  require 0 <= at, at + 8 <= bytes.size <= 1 << 48
  claim every number in 8 * at..8 * at + 64 {
    has_bit(bytes.load_le64(at), number - 8 * at) == holds(bytes, number)
  } by {
    unfold holds(bytes, number)
    byte_of_window(bytes, at, number / 8 - at)
    bit_of_byte(bytes.load_le64(at), number / 8 - at, number % 8)
  }
}

proof fn byte_of_window(bytes: [u8], at: Int, index: Int) {
  require 0 <= at, at + 8 <= bytes.size <= 1 << 48, 0 <= index < 8
  claim bytes[at + index] == (bytes.load_le64(at) >> (8 * index)) & 0xff by { cases index }
}

proof fn bit_of_byte(window: u64, index: Int, bit: Int) {
  require 0 <= index < 8, 0 <= bit < 8
  claim has_bit(window, 8 * index + bit) == has_bit((window >> (8 * index)) & 0xff, bit) by bits
}
