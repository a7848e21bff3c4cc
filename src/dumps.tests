// Small heaps of a JVM's, with its kinds of reference, for the tests to dump.
import random
import ./samples { Sample, SampleObject }

// A class's object is at `address`. An instance has two references. Below `reference`, the first
// of them is its referent.
pub table JavaClass | address: Int | superclass: Int | spelling: Str {
  main              | 0x101        | 0               | "Main"
  node              | 0x102        | 0               | "Node"
  reference         | 0x103        | 0               | "java/lang/ref/Reference"
  soft              | 0x104        | 0x103           | "java/lang/ref/SoftReference"
  final             | 0x105        | 0x103           | "java/lang/ref/FinalReference"
  finalizer         | 0x106        | 0x105           | "java/lang/ref/Finalizer"
  weak              | 0x107        | 0x103           | "java/lang/ref/WeakReference"
  cached            | 0x108        | 0x104           | "Cached"
}

pub fn JavaClass.readable(self) -> Text { @spelling.replace("/", ".") }

// Each number is an address, or 0 for null. The static fields are Main's, and are called s0, s1 and
// so on.
pub data Instance { class: JavaClass, fields: [Int; 2] }

pub data JavaHeap {
  roots: List<Int> = [0x101],
  statics: List<Int> = [],
  instances: Map<Int, Instance> = Map(),
}

pub fn JavaHeap.add(edit self, address: Int, class: JavaClass, first: Int, second: Int = 0) {
  @instances[address] = Instance { class, fields: [first, second] }
}

pub fn JavaHeap.add_list(edit self, first: Int, length: Int, then: Int = 0) {
  for node in first..first + length {
    @add(node, :node, if node + 1 < first + length { node + 1 } else { then })
  }
}

// Each node refers to the one before it, so the list's head is the last.
pub fn JavaHeap.add_backward_list(edit self, first: Int, length: Int) {
  for node in first..first + length {
    @add(node, :node, if node > first { node - 1 } else { 0 })
  }
}

pub fn be(size: Int, number: Int) -> List<u8> { copy u64(number).be_bytes()[8 - size..] }

pub fn record(tag: Int, body: [u8]) -> List<u8> {
  concat([be(1, tag), be(4, 0), be(4, body.size), body])
}

// Each of the records for a class, an instance and an array starts this way. An id has `n` bytes.
pub fn object(n: Int, tag: Int, address: Int) -> List<u8> { be(1, tag) + be(n, address) + be(4, 0) }

// Each field is the id of its name, and a static one has a value too. They're all references.
pub fn class_with(class: Int, above: [Int; 2], statics: [(Int, Int)], fields: [Int]) -> List<u8> {
  concat([
    object(4, 0x20, class) + be(4, above[0]) + be(4, above[1]) + be(2, 0).repeat(11),
    be(2, statics.size) + statics.flat_map(((name, to)) => be(4, name) + be(1, 2) + be(4, to)),
    be(2, fields.size) + fields.flat_map(name => be(4, name) + be(1, 2)),
  ])
}

pub fn instance_of(class: Int, address: Int, values: [Int]) -> List<u8> {
  object(4, 0x21, address)
    + be(4, class)
    + be(4, 4 * values.size)
    + values.flat_map(to => be(4, to))
}

pub fn JavaHeap.dump(self) -> List<u8> {
  (referent, other) = (be(4, 1), be(4, 2))
  var names = record(0x01, concat([referent, "referent"])) + record(0x01, concat([other, "other"]))
  var classes = List<u8>(), objects = List<u8>()
  for class in JavaClass.all {
    id = be(4, class.address)
    names.extend(record(0x01, concat([id, class.spelling])))
    names.extend(record(0x02, be(4, 0) + id + be(4, 0) + id))

    statics = if class is :main { @statics[..] } else { [] }
    classes.extend(object(4, 0x20, class.address) + be(4, class.superclass) + be(2, 0).repeat(13))
    classes.extend(be(2, statics.size))
    for index, value in statics {
      names.extend(record(0x01, concat([be(4, 0x1000 + index), "s{index}"])))
      classes.extend(be(4, 0x1000 + index) + be(1, 2) + be(4, value))
    }

    // A Node's first field is an ordinary one, whatever it's called.
    has_fields = class is :node | :reference
    classes.extend(be(2, if has_fields { 2 } else { 0 }))
    if has_fields { classes.extend(referent + be(1, 2) + other + be(1, 2)) }
  }

  for address, instance in @instances {
    objects.extend(object(4, 0x21, address) + be(4, instance.class.address) + be(4, 8))
    for field in instance.fields { objects.extend(be(4, field)) }
  }

  for root in @roots { objects.extend(be(1, 0xff) + be(4, root)) }
  header = concat(["JAVA PROFILE 1.0.2", be(1, 0) + be(4, 4) + be(8, 0)])
  concat([header, names, record(0x1c, classes), record(0x1c, objects), record(0x2c, [])])
}

// Returns the references that a mark follows. Without referents, they're just those that stop the
// JVM from dropping an object. An object's index is its address.
pub fn JavaHeap.sample(self, has_referents: Bool) -> Sample {
  size = 1 + (@instances.keys().max() else JavaClass.cached.address)
  var sample = Sample { roots: @roots, objects: List.filled(size, SampleObject { class: "" }) }
  for class in JavaClass.all {
    sample.objects[class.address].class = "class {class.readable()}"
    sample.link(class.address, class.superclass)
  }

  for value in @statics { sample.link(JavaClass.main.address, value) }
  for address, instance in @instances {
    sample.objects[address].class = instance.class.readable()
    sample.link(address, instance.class.address)
    if instance.class is :node | :reference or (has_referents and instance.class is not :weak) {
      sample.link(address, instance.fields[0])
    }

    sample.link(address, instance.fields[1])
  }

  for edit each_object in sample.objects { each_object.references.retain(target => target != 0) }
  sample
}

// Returns the first field that leads from one object to another, if it's of one of these classes.
pub fn JavaHeap.field_between(self, from: Int, to: Int, mine: [JavaClass]) -> Text? {
  if from == JavaClass.main.address and mine.has(:main) {
    return "static Main.s{try @statics.find(to)}"
  }

  instance = try @instances.get(from)
  if not mine.has(instance.class) or not instance.fields.has(to) { return none }
  is_first = instance.fields[0] == to and instance.class is not :weak
  "{instance.class.readable()}.{if is_first { "referent" } else { "other" }}"
}

// Returns lists that hang from roots and from one another, often through reference objects. Many
// are held in more than one way.
pub fn random_java_heap(seed: u32) -> JavaHeap {
  var rng = random.new(seed), heap = JavaHeap {}, heads = List<Int>()
  first = JavaClass.cached.address + 1
  for _ in 0..1 + rng.below(8) {
    head = first + heap.instances.size
    length = 1 + rng.below([4, 60][rng.below(2)])
    then = match rng.below(4) {
      0 => 0
      1 => first + rng.below(heap.instances.size + length)
      else => rng.choice(heads) else 0
    }

    heap.add_list(head, length, then)
    heads.push(head)
    is_two_way = rng.below(5) == 0
    for address in head..head + length {
      edit instance = heap.instances.get(address) else panic("it was just added")
      if is_two_way and address > head { instance.fields[1] = address - 1 }
      if rng.below(40) == 0 { instance.fields[1] = first + rng.below(address + 1 - first) }
      if rng.below(if address == head { 2 } else { 60 }) == 0 {
        instance.class = JavaClass.all[2 + rng.below(6)]
        if rng.below(4) == 0 { instance.fields[1] = instance.fields[0] }
        if rng.below(16) == 0 { instance.fields[0] = 0 }
      }
    }

    match rng.below(5) {
      0 | 1 => heap.roots.insert(rng.below(heap.roots.size + 1), head)
      2 | 3 => heap.statics.push(head)
      else => {}
    }
  }

  heap
}

// Adds a list of calls that each softly cache a view, which refers to the view before. Returns the
// calls from the newest down. It takes three addresses for each.
pub fn JavaHeap.add_calls(edit self, first: Int, length: Int) -> List<Int> {
  for view in first..first + 3 * length by 3 {
    is_oldest = view == first
    @add(view, :node, if is_oldest { 0 } else { view - 3 })
    @add(view + 1, :soft, view)
    @add(view + 2, :node, view + 1, if is_oldest { 0 } else { view - 1 })
  }

  List.filled_by(length, at => first + 3 * at + 2).reversed()
}
