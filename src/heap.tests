test "objects keep their addresses and references as the table grows" {
  var builder = Builder.new()
  class = builder.add_class("Node")
  for i in 0..1000 {
    builder.add_object(u64(i) << 32, class)
    builder.add_reference(u64(999 - i) << 32)
  }

  heap = builder.finish(:decimal)
  expect heap.object_count == 1000 and heap.reference_count == 1000
  for object, address in heap.addresses {
    [target] = heap.references(u32(object)) else panic("each object has one reference")
    expect (address >> 32) + (heap.addresses[target] >> 32) == 999
  }

  builder.add_object(u64(7) << 32, class)
  expect builder.finish(:hex) fails Invalid.defined_twice("0x700000000")
}

expect next_index(4_294_967_294) == 4_294_967_294
expect next_index(4_294_967_295) fails Invalid.too_large
