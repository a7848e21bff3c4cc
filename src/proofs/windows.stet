// Lemmas about the bits of a window.
part of windows

proof fn bits_of_window(bytes: [u8], at: Int) {
  require 0 <= at, at + 8 <= bytes.size <= 1 << 48
  claim every number in 8 * at..8 * at + 64 {
    has_bit(bytes.load_le64(at), number - 8 * at) == holds(bytes, number)
  } by {
    byte_of_window(bytes, at, number / 8 - at)
    bit_of_byte(bytes.load_le64(at), number / 8 - at, number % 8)
  }
}

proof fn byte_of_window(bytes: [u8], at: Int, index: Int) {
  require 0 <= at, at + 8 <= bytes.size <= 1 << 48, 0 <= index < 8
  claim bytes[at + index] == (bytes.load_le64(at) >> (8 * index)) & 0xff
}

proof fn bit_of_byte(window: u64, index: Int, bit: Int) {
  require 0 <= index < 8, 0 <= bit < 8
  claim has_bit(window, 8 * index + bit) == has_bit((window >> (8 * index)) & 0xff, bit) by bits
}
