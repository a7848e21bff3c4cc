test "objects keep their addresses and references as the table grows" {
  var builder = Builder.new()
  class = builder.add_class("Node")
  for i in 0..1000 {
    builder.add_object(u64(i) << 32, class)
    builder.add_reference(u64(999 - i) << 32)
  }

  heap = builder.finish(:decimal)
  expect heap.object_count == 1000 and heap.reference_count == 1000
  for object, address in heap.addresses {
    [target] = heap.references(u32(object)) else panic("each object has one reference")
    expect (address >> 32) + (heap.addresses[target] >> 32) == 999
  }

  builder.add_object(u64(7) << 32, class)
  expect builder.finish(:hex) fails Invalid.defined_twice("0x700000000")
}

test "dangling roots and references can be left out" {
  var builder = Builder.new()
  for root in [9, 1] { builder.add_root(u64(root)) }
  builder.add_object(1, builder.add_class("Node"))
  for target in [8, 1, 9, 1] { builder.add_reference(u64(target)) }

  heap = builder.finish(:decimal, :leave_out)
  expect heap.roots.map(root => heap.address_text(root)) == ["1"]
  expect heap.references(heap.roots[0]).map(target => heap.address_text(target)) == ["1", "1"]
  expect (heap.object_count, heap.reference_count, heap.dangling_count) == (1, 2, 3)
}

expect next_index(4_294_967_294) == 4_294_967_294
expect next_index(4_294_967_295) fails Invalid.too_large
