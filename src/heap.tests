import random

fn Builder.new_kind(edit self, name: Str) -> Kind {
  class = @class_called(name)
  @add_kind(class)
}

test "objects keep their addresses and references in either order" {
  var builder = Builder.new()
  kind = builder.new_kind("Node")
  for i in 0..1000 {
    builder.add_object(u64(i) << 32, kind)
    builder.add_reference(u64(999 - i) << 32)
  }

  heap = builder.finish(:decimal)
  expect heap.object_count == 1000 and heap.reference_count == 1000
  for object in u32(0)..1000 {
    expect heap.address_text(object) == "{u64(object) << 32}"
      and heap.references(object) == [999 - object]
  }

  builder.add_object(u64(7) << 32, kind)
  expect builder.finish(:hex) fails Invalid.defined_twice("0x700000000")
}

test "dangling roots and references can be left out" {
  var builder = Builder.new()
  for root in [9, 1] { builder.add_root(u64(root)) }
  kind = builder.new_kind("Node")
  builder.add_object(3, kind)
  builder.add_object(1, kind)
  for target in [8, 2, 9, 2] { builder.add_reference(u64(target)) }
  builder.add_object(2, kind)

  heap = builder.finish(:decimal, :leave_out)
  expect heap.roots.map(root => heap.address_text(root)) == ["1"]
  expect heap.references(heap.roots[0]).map(target => heap.address_text(target))
    == ["1", "2", "1", "2"]
  expect (heap.object_count, heap.reference_count, heap.dangling_count) == (3, 2, 3)
}

test "roots can go on over several batches" {
  var builder = Builder.new()
  kind = builder.new_kind("Node")
  for address in u64(0)..2 { builder.add_object(address, kind) }
  for index in 0..3 * most_pending { builder.add_root(u64(index % 3)) }

  heap = builder.finish(:decimal, :leave_out)
  expect heap.roots == List.filled_by(2 * most_pending, index => Object(index % 2))
  expect heap.dangling_count == most_pending

  builder.add_reference(3)
  expect builder.finish(:decimal) fails Invalid.never_defined("2")
}

test "a reference to a class is counted for each object, and left out if it dangles" {
  var builder = Builder.new()
  class = builder.class_called("Node")
  kinds = [builder.add_kind(class), builder.add_kind(class, 0), builder.add_kind(class, 99)]
  for address, kind in [0, 1, 1, 2, 2, 2] { builder.add_object(u64(address), kinds[kind]) }

  heap = builder.finish(:decimal, :leave_out)
  expect (heap.reference_count, heap.dangling_count) == (2, 3)
  expect List.filled_by(6, object => heap.refers_to(Object(object), 0))
    == [false, true, true, false, false, false]
  expect heap.class(1) == heap.class(3)
}

test "an object's references can go on over several batches, and be far apart" {
  far = u64(each(2, (1 << 40) + 1))
  var builder = Builder.new()
  kind = builder.new_kind("Node")
  builder.add_object(0, kind)
  builder.add_object(1, kind)
  for index in 0..2 * most_pending { builder.add_reference([0, 1, far][index % 3]) }
  builder.add_object(far, kind)

  heap = builder.finish(:decimal)
  expect heap.references(0) == [] and heap.references(2) == []
  expect heap.references(1) == List.filled_by(2 * most_pending, index => Object(index % 3))
}

test "there can be more classes than 16 bits number" {
  var builder = Builder.new()
  for address in u64(0)..70_000 { builder.add_object(address, builder.new_kind("{address}")) }
  heap = builder.finish(:decimal)
  for object in [0, 300, 65_535, 65_536, 69_999] { expect heap.class(Object(object)) == object }
}

expect counted(4_294_967_295) == 4_294_967_295
expect counted(4_294_967_296) fails Invalid.too_large

test "a soft reference can be in a later batch than its source" {
  var builder = Builder.new()
  kind = builder.new_kind("Node")
  for address in u64(0)..2 { builder.add_object(address, kind) }
  for _ in 0..most_pending { builder.add_reference(0) }
  builder.add_soft_reference(0)
  builder.add_object(2, kind)
  builder.add_reference(0)

  heap = builder.finish(:decimal)
  expect List.filled_by(3, object => heap.has_soft_reference(Object(object)))
    == [false, true, false]
  expect heap.is_soft(1, most_pending) and not heap.is_soft(1, most_pending - 1)
}

test "labels stay with their references over several batches" {
  var builder = Builder.with_labels()
  kind = builder.new_kind("Node")
  builder.add_object(0, kind)
  for target in 0..3 * most_pending {
    label = if target % 5 == 2 { builder.label_for("f{target}") } else { unlabeled }
    builder.add_reference(u64(target), label)
  }

  for address in 1..3 * most_pending { builder.add_object(u64(address), kind) }
  heap = builder.finish(:decimal)
  for target in 0..3 * most_pending {
    expect heap.is_field(0, target) == (target % 5 == 2)
    if target % 5 == 2 { expect heap.field_name(0, target) == "Node.f{target}" }
  }
}

test "references that are all over 64 bits lead to their objects, or are left out" (seed: u32) {
  var rng = random.new(seed), builder = Builder.new()
  kind = builder.new_kind("Node")
  (count, most) = (300 + rng.below(3000), [2, 8, 40][rng.below(3)])

  // The last few addresses have no objects.
  addresses = List.filled_by(count + rng.below(3), at => u64(at) *% 0x9e37_79b9_7f4a_7c15)
  targets =
    List.filled_by(count, _ => List.filled_by(rng.below(most), _ => rng.below(addresses.size)))
  for object, own in targets {
    builder.add_object(addresses[object], kind)
    for target in own { builder.add_reference(addresses[target]) }
  }

  dangling = targets.flatten().filter(target => target >= count)
  heap = builder.finish(:decimal, :leave_out)
  expect heap.dangling_count == dangling.size
  for object, own in targets {
    expect heap.references(Object(object))
      == own.map(target => Object(if target < count { target } else { object }))
  }

  if dangling.first() is some(first) {
    expect builder.finish(:decimal) fails Invalid.never_defined(address)
      and address == "{addresses[first]}"
  }
}
