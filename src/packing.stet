// Stores 64-bit numbers in fewer bytes, if they're close together or all aligned alike. That's
// usually so of the addresses in one part of a snapshot, and of labels and the places of roots.

pub type Shift = Int where 0 <= it < 64

// Some numbers are all from `base` to `last`, and differ by multiples of `1 << shift`.
pub data Frame { base: u64, last: u64, shift: Shift }

pub simd fn Frame.around(numbers: [u64]) -> Frame {
  first = numbers.first() else 0
  var base = first, last = first, differences = u64(0)
  for number in numbers {
    base = min(base, number)
    last = max(last, number)
    differences |= number ^ first
  }

  Frame { base, last, shift: min(differences.trailing_zeros(), 63) }
}

// Returns a frame for the numbers of both.
pub fn Frame.joined(self, other: Frame) -> Frame {
  Frame {
    base: min(@base, other.base),
    last: max(@last, other.last),
    shift: min(min(@shift, other.shift), (@base ^ other.base).trailing_zeros()),
  }
}

// A number's *offset* counts the steps to it from `base`. One that's outside the frame, or between
// two steps, gets an offset beyond `last_offset`.
pub inline fn Frame.offset(self, number: u64) -> u64 { (number -% @base).rotate_right(@shift) }
pub inline fn Frame.last_offset(self) -> u64 { @offset(@last) }
pub inline fn Frame.number(self, offset: u64) -> u64 { @base + (offset << @shift) }

// A list of numbers, whose offsets take `width` bytes each.
pub type PackedNumbers {
  pub readonly frame: Frame,
  pub readonly size: Size,
  width: Int where 1 <= it <= 8,
  bytes: List<u8>,  // With room to load 8 bytes at the last one.
}

pub simd fn PackedNumbers.of(numbers: [u64]) -> PackedNumbers {
  frame = Frame.around(numbers)
  width = max(frame.last_offset().bit_width().ceil_div(8), 1)
  var bytes = List.filled(numbers.size * width + 8, u8(0))
  for index, number in numbers { bytes.store_le64(index * width, frame.offset(number)) }
  PackedNumbers { frame, size: numbers.size, width, bytes }
}

pub inline fn PackedNumbers.at(self, index: Int) -> u64 {
  @frame.number(@bytes.load_le64(index * @width) & (u64.max_value() >> (64 - 8 * @width)))
}

// Calls `visit` with the offset of each number from index `first` up to `end`.
pub inline fn PackedNumbers.each_offset(self, first: Int, end: Int, visit: fn(u64)) {
  (bytes, width) = (@bytes[..], @width)
  mask = u64.max_value() >> (64 - 8 * width)
  for at in first * width..end * width by width { visit(bytes.load_le64(at) & mask) }
}
