// Small heaps for the tests to work on.
import random
import ./heap { Builder, Heap, Object }
import ./marking
import ./rerun { Shortcut }

// A heap whose addresses are indexes into `objects`.
pub data Sample { roots: List<Int> = [], objects: List<SampleObject> = [] }
pub data SampleObject { class: Text, references: List<Int> = [] }

// Adds an object, which its holder refers to. With no holder, it's a root.
pub fn Sample.add(edit self, holder: Int?, class: Str) -> ignorable Int {
  object = @objects.size
  @objects.push(SampleObject { class })
  if holder is some(from) { @link(from, object) } else { @roots.push(object) }
  object
}

pub fn Sample.link(edit self, from: Int, to: Int) { @objects[from].references.push(to) }

// Adds a linked list, and returns its last object.
pub fn Sample.add_list(edit self, holder: Int?, class: Str, length: Int) -> ignorable Int {
  var last = @add(holder, class)
  for _ in 1..length { last = @add(last, class) }
  last
}

// Adds a doubly linked list, whose holder refers to both of its ends.
pub fn Sample.add_two_way_list(edit self, holder: Int, class: Str, length: Int) {
  last = @add_list(holder, class, length)
  for node in last - length + 1..last { @link(node + 1, node) }
  @link(holder, last)
}

// Adds rows of objects, and returns the first. Each refers to the one below it, and then to the
// next in its row, wrapping around. The holder refers to the whole first row.
pub fn Sample.add_passage(edit self, holder: Int, strands: Int, rows: Int) -> ignorable Int {
  first = @objects.size
  for index in 0..strands * rows {
    @add(if index < strands { holder } else { first + index - strands }, "Cell")
  }

  for index in 0..strands * rows {
    @link(first + index, first + index - index % strands + (index + 1) % strands)
  }

  first
}

// Returns the sample with these shortcuts in its heap as ordinary references.
pub fn Sample.with_links(take self, heap: Heap, shortcuts: [Shortcut]) -> Sample {
  order = marking.trace(heap).order
  for shortcut in shortcuts {
    @link(index_of(heap, order[shortcut.from]), index_of(heap, order[shortcut.to]))
  }

  self
}

// With class objects, if an object's first reference is to a multiple of 5, it's stored as a dump
// stores one to a class.
pub fn Sample.heap(self, has_class_objects: Bool = true) -> Heap {
  var builder = Builder.new()
  for root in @roots { builder.add_root(u64(root)) }
  for address, object in @objects {
    class = builder.class_called(object.class)
    class_address = if has_class_objects
        and object.references.first() is some(first)
        and first % 5 == 0 {
      u64(first)
    } else {
      none
    }

    kind = builder.add_kind(class, class_address)
    builder.add_object(u64(address), kind)
    for target in object.references[Int(class_address is not none)..] {
      builder.add_reference(u64(target))
    }
  }

  builder.finish(:decimal)
}

// Returns an object's index in the sample that the heap was built from.
pub fn index_of(heap: Heap, object: Object) -> Int {
  heap.address_text(object).to_int() else panic("a sample's addresses are decimal")
}

// Returns a heap with long lists, branches, back references, cycles, repeated roots and garbage.
pub fn random_sample(seed: u32, size: u8) -> Sample {
  var rng = random.new(seed), sample = Sample {}
  for object in 0..Int(size) {
    class = if rng.below(8) == 0 { "B" } else { "A" }
    holder = if rng.below(8) == 0 { rng.below(object + 1) - 1 } else { object - 1 }
    sample.add(if holder >= 0 { holder } else { none }, class)
    if holder >= 0 and rng.below(3) < Int(seed) % 4 { sample.link(object, holder) }
  }

  for _ in 0..Int(size) / 16 * rng.below(3) {
    sample.link(rng.below(size), rng.below(size))
    if rng.below(8) == 0 { sample.roots.push(rng.below(size)) }
    if rng.below(8) == 0 { sample.objects[rng.below(size)].references.clear() }
  }

  sample
}

// Returns a heap of up to a few thousand objects, in lists that carry records, passages, arrays and
// trees that hang from one another. Some records refer to other objects, near or far.
pub fn service_sample(seed: u32, size: u8) -> Sample {
  var rng = random.new(seed), sample = Sample {}
  sample.add(none, "Service")
  for _ in 0..1 + Int(size) % 8 {
    first = sample.objects.size
    holder = [0, first - 1, rng.below(first)][rng.below(3)]
    var last = sample.add(if rng.below(8) == 0 { none } else { holder }, "Head")

    // Each of these is a chance in 64.
    (back_links, records) = ([0, 0, 60, 64][rng.below(4)], [0, 30, 64][rng.below(3)])
    (class_changes, far_links) = ([0, 0, 2, 40][rng.below(4)], [0, 0, 1, 30][rng.below(4)])
    is_array = rng.below(6) == 0
    for _ in 0..rng.below(2 + Int(size)) {
      node = sample.add(last, if rng.below(64) < class_changes { "Other" } else { "Node" })
      if rng.below(64) < back_links { sample.link(node, last) }
      if rng.below(64) < records {
        record = sample.add_list(node, "Record", 1 + rng.below(if seed % 8 == 0 { 20 } else { 3 }))
        if rng.below(64) < far_links { sample.link(record, rng.below(first)) }
      }

      if rng.below(1024) < far_links { sample.link(node, rng.below(node)) }
      if not is_array { last = node }
    }

    if rng.below(4) == 0 { sample.link(first, last) }
  }

  if rng.below(2) == 0 {
    for edit object in sample.objects { rng.shuffle(edit object.references) }
  }

  sample
}

// Returns a heap of either kind.
pub fn any_sample(seed: u32, size: u8) -> Sample {
  if seed % 3 == 0 { random_sample(seed / 3, size) } else { service_sample(seed / 3, size) }
}
