// Lemmas about the bits of a window.
part of windows

proof fn bits_of_window(bytes: [u8], at: Int) {
  require 0 <= at, at + 8 <= bytes.size <= 1 << 48
  claim every number in 8 * at..8 * at + 64 {
    has_bit(bytes.load_le64(at), number - 8 * at) == holds(bytes, number)
  } by {
    byte_of_window(bytes, at, number / 8 - at)
  }
}

proof fn byte_of_window(bytes: [u8], at: Int, index: Int) {
  require 0 <= at, at + 8 <= bytes.size <= 1 << 48, 0 <= index < 8
  claim bytes[at + index] == (bytes.load_le64(at) >> (8 * index)) & 0xff
}
