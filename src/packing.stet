// Stores 64-bit addresses in fewer bytes. Those that are close together in a snapshot are usually
// close together in memory too, and all aligned alike.

pub type Shift = Int where 0 <= it < 64

// Some addresses are all from `base` to `last`, and a whole number of `1 << shift` bytes apart.
pub data Frame { base: u64, last: u64, shift: Shift }

pub simd fn Frame.around(addresses: [u64]) -> Frame {
  first = addresses.first() else 0
  var base = first, last = first, differences = u64(0)
  for address in addresses {
    base = min(base, address)
    last = max(last, address)
    differences |= address ^ first
  }

  Frame { base, last, shift: min(differences.trailing_zeros(), 63) }
}

// Returns a frame for the addresses of both.
pub fn Frame.joined(self, other: Frame) -> Frame {
  Frame {
    base: min(@base, other.base),
    last: max(@last, other.last),
    shift: min(min(@shift, other.shift), (@base ^ other.base).trailing_zeros()),
  }
}

// An address's *offset* counts the steps to it from `base`. One that's outside the frame, or
// between two steps, gets an offset beyond `last_offset`.
pub inline fn Frame.offset(self, address: u64) -> u64 { (address -% @base).rotate_right(@shift) }
pub inline fn Frame.last_offset(self) -> u64 { @offset(@last) }
pub inline fn Frame.address(self, offset: u64) -> u64 { @base + (offset << @shift) }

// A list of addresses, whose offsets take `width` bytes each.
pub type Addresses {
  pub readonly frame: Frame,
  pub readonly size: Size,
  width: Int where 1 <= it <= 8,
  bytes: List<u8>,  // With room to load 8 bytes at the last one.
}

pub simd fn Addresses.of(addresses: [u64]) -> Addresses {
  frame = Frame.around(addresses)
  width = max(frame.last_offset().bit_width().ceil_div(8), 1)
  var bytes = List.filled(addresses.size * width + 8, u8(0))
  for index, address in addresses { bytes.store_le64(index * width, frame.offset(address)) }
  Addresses { frame, size: addresses.size, width, bytes }
}

pub inline fn Addresses.at(self, index: Int) -> u64 {
  @frame.address(@bytes.load_le64(index * @width) & (u64.max_value() >> (64 - 8 * @width)))
}

// Calls `visit` with the offset of each address from index `first` up to `end`.
pub inline fn Addresses.each_offset(self, first: Int, end: Int, visit: fn(u64)) {
  (bytes, width) = (@bytes[..], @width)
  mask = u64.max_value() >> (64 - 8 * width)
  for at in first * width..end * width by width { visit(bytes.load_le64(at) & mask) }
}
