test "numbers come back as they went in" (base: u64, offsets: List<u64>, width: u8, shift: u8) {
  addresses = offsets.map(offset => base +% ((offset >> (width % 64)) <<% (shift % 64)))
  packed = PackedNumbers.of(addresses)
  expect List.filled_by(packed.size, index => packed.at(index)) == addresses
}

test "only an address that's in step with a frame has an offset in it" {
  frame = Frame.around([0x40, 0x20]).joined(Frame.around([0x58]))
  address = u64(each(0..0x80))
  expect (frame.offset(address) <= frame.last_offset())
    == (0x20 <= address <= 0x58 and address % 8 == 0)
}

expect PackedNumbers.of([0x7_0000_0000, 0x7_0007_fff8, 0x7_0000_0008]).width == 2
