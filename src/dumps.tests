// Builds HPROF dumps for the tests. The records come first, and then `JavaHeap`, which makes a
// small heap with the JVM's kinds of reference out of them.
import random
import ./samples { Sample, SampleObject }

pub fn be(size: Int, number: Int) -> List<u8> { copy u64(number).be_bytes()[8 - size..] }

pub fn record(tag: Int, body: [u8]) -> List<u8> {
  concat([be(1, tag), be(4, 0), be(4, body.size), body])
}

// The start of a dump whose ids have 4 bytes.
pub const header = concat(["JAVA PROFILE 1.0.2", be(1, 0) + be(4, 4) + be(8, 0)])

fn name_record(id: Int, name: Str) -> List<u8> { record(0x01, concat([be(4, id), name])) }

fn class_name_record(class: Int, name: Int) -> List<u8> {
  record(0x02, be(4, 0) + be(4, class) + be(4, 0) + be(4, name))
}

// The tag says what kind of root it is, which is a system class by default.
pub fn root_record(address: Int, tag: Int = 0x05) -> List<u8> { be(1, tag) + be(4, address) }

// Each of the records for a class, an instance and an array starts this way. An id has `n` bytes.
pub fn object(n: Int, tag: Int, address: Int) -> List<u8> { be(1, tag) + be(n, address) + be(4, 0) }

// Each field is the id of its name, and a static one has a value too. They're all references.
pub fn class_with(class: Int, above: [Int; 2], statics: [(Int, Int)], fields: [Int]) -> List<u8> {
  concat([
    object(4, 0x20, class) + be(4, above[0]) + be(4, above[1]) + be(2, 0).repeat(11),
    be(2, statics.size) + statics.flat_map(((name, to)) => be(4, name) + be(1, 2) + be(4, to)),
    be(2, fields.size) + fields.flat_map(name => be(4, name) + be(1, 2)),
  ])
}

pub fn instance_of(class: Int, address: Int, values: [Int]) -> List<u8> {
  object(4, 0x21, address)
    + be(4, class)
    + be(4, 4 * values.size)
    + values.flat_map(to => be(4, to))
}

// Returns a list of instances of the class 0x102, which has to have just one field.
pub fn node_records(first: Int, length: Int) -> List<u8> {
  List
    .filled_by(length, at => instance_of(0x102, first + at, [
      if at + 1 < length { first + at + 1 } else { 0 },
    ]))
    .flatten()
}

// Returns a dump for a test that needs classes of its own. The first `class_count` names are those
// of the classes from 0x101 on, and the first class is the root. The names' ids count from 1.
pub fn dump_of(names: [Str], class_count: Int, records: [u8]) -> List<u8> {
  var bytes = copy header
  for index, name in names { bytes.extend(name_record(index + 1, name)) }
  for id in 1..=class_count { bytes.extend(class_name_record(0x100 + id, id)) }
  bytes + record(0x0c, records + root_record(0x101))
}

// A class's object is at `address`. An instance has two references. Below `reference`, the first of
// them is its referent.
pub table JavaClass | address: Int | superclass: Int | spelling: Str {
  main              | 0x101        | 0               | "Main"
  node              | 0x102        | 0               | "Node"
  reference         | 0x103        | 0               | "java/lang/ref/Reference"
  soft              | 0x104        | 0x103           | "java/lang/ref/SoftReference"
  final             | 0x105        | 0x103           | "java/lang/ref/FinalReference"
  finalizer         | 0x106        | 0x105           | "java/lang/ref/Finalizer"
  weak              | 0x107        | 0x103           | "java/lang/ref/WeakReference"
  cached            | 0x108        | 0x104           | "Cached"
}

pub fn JavaClass.readable(self) -> Text { @spelling.replace("/", ".") }

// Each number is an address, or 0 for null. The static fields are Main's, and are called s0, s1 and
// so on.
pub data Instance { class: JavaClass, fields: [Int; 2] }

pub data JavaHeap {
  roots: List<Int> = [0x101],
  statics: List<Int> = [],
  instances: Map<Int, Instance> = Map(),
}

pub fn JavaHeap.add(edit self, address: Int, class: JavaClass, first: Int, second: Int = 0) {
  @instances[address] = Instance { class, fields: [first, second] }
}

pub fn JavaHeap.add_list(edit self, first: Int, length: Int, then: Int = 0) {
  for node in first..first + length {
    @add(node, :node, if node + 1 < first + length { node + 1 } else { then })
  }
}

// Each node refers to the one before it, so the list's head is the last.
pub fn JavaHeap.add_backward_list(edit self, first: Int, length: Int) {
  for node in first..first + length {
    @add(node, :node, if node > first { node - 1 } else { 0 })
  }
}

pub fn JavaHeap.dump(self) -> List<u8> {
  (referent, other) = (1, 2)
  var names = name_record(referent, "referent") + name_record(other, "other")
  var classes = List<u8>(), objects = List<u8>()
  for class in JavaClass.all {
    names.extend(name_record(class.address, class.spelling))
    names.extend(class_name_record(class.address, class.address))

    count = if class is :main { @statics.size } else { 0 }
    statics = List.filled_by(count, index => (0x1000 + index, @statics[index]))
    for index, (name, _) in statics { names.extend(name_record(name, "s{index}")) }

    // A Node's first field is an ordinary one, whatever it's called.
    fields: List<Int> = if class is :node | :reference { [referent, other] } else { [] }
    classes.extend(class_with(class.address, [class.superclass, 0], statics, fields))
  }

  for address, instance in @instances {
    objects.extend(instance_of(instance.class.address, address, instance.fields))
  }

  for root in @roots { objects.extend(root_record(root, tag: 0xff)) }
  concat([header, names, record(0x1c, classes), record(0x1c, objects), record(0x2c, [])])
}

// Returns the references that a mark follows. Without referents, they're just those that stop the
// JVM from dropping an object. An object's index is its address.
pub fn JavaHeap.sample(self, has_referents: Bool) -> Sample {
  size = 1 + (@instances.keys().max() else JavaClass.cached.address)
  var sample = Sample { roots: @roots, objects: List.filled(size, SampleObject { class: "" }) }
  for class in JavaClass.all {
    sample.objects[class.address].class = "class {class.readable()}"
    sample.link(class.address, class.superclass)
  }

  for value in @statics { sample.link(JavaClass.main.address, value) }
  for address, instance in @instances {
    sample.objects[address].class = instance.class.readable()
    sample.link(address, instance.class.address)
    if instance.class is :node | :reference or (has_referents and instance.class is not :weak) {
      sample.link(address, instance.fields[0])
    }

    sample.link(address, instance.fields[1])
  }

  for edit each_object in sample.objects { each_object.references.retain(target => target != 0) }
  sample
}

// Returns the first field that leads from one object to another, if it's of one of these classes.
pub fn JavaHeap.field_between(self, from: Int, to: Int, mine: [JavaClass]) -> Text? {
  if from == JavaClass.main.address and mine.has(:main) {
    return "static Main.s{try @statics.find(to)}"
  }

  instance = try @instances.get(from)
  if not mine.has(instance.class) or not instance.fields.has(to) { return none }
  is_first = instance.fields[0] == to and instance.class is not :weak
  "{instance.class.readable()}.{if is_first { "referent" } else { "other" }}"
}

// Returns lists that hang from roots and from one another, often through reference objects. Many
// are held in more than one way.
pub fn random_java_heap(seed: u32) -> JavaHeap {
  var rng = random.new(seed), heap = JavaHeap {}, heads = List<Int>()
  first = JavaClass.cached.address + 1
  for _ in 0..1 + rng.below(8) {
    head = first + heap.instances.size
    length = 1 + rng.below([4, 60][rng.below(2)])
    then = match rng.below(4) {
      0 => 0
      1 => first + rng.below(heap.instances.size + length)
      else => rng.choice(heads) else 0
    }

    heap.add_list(head, length, then)
    heads.push(head)
    is_two_way = rng.below(5) == 0
    for address in head..head + length {
      edit instance = heap.instances.get(address) else panic("it was just added")
      if is_two_way and address > head { instance.fields[1] = address - 1 }
      if rng.below(40) == 0 { instance.fields[1] = first + rng.below(address + 1 - first) }
      if rng.below(if address == head { 2 } else { 60 }) == 0 {
        instance.class = JavaClass.all[2 + rng.below(6)]
        if rng.below(4) == 0 { instance.fields[1] = instance.fields[0] }
        if rng.below(16) == 0 { instance.fields[0] = 0 }
      }
    }

    match rng.below(5) {
      0 | 1 => heap.roots.insert(rng.below(heap.roots.size + 1), head)
      2 | 3 => heap.statics.push(head)
      else => {}
    }
  }

  heap
}

// Adds a list of calls that each softly cache a view, which refers to the view before. Returns the
// calls from the newest down. It takes three addresses for each.
pub fn JavaHeap.add_calls(edit self, first: Int, length: Int) -> List<Int> {
  for view in first..first + 3 * length by 3 {
    is_oldest = view == first
    @add(view, :node, if is_oldest { 0 } else { view - 3 })
    @add(view + 1, :soft, view)
    @add(view + 2, :node, view + 1, if is_oldest { 0 } else { view - 1 })
  }

  List.filled_by(length, at => first + 3 * at + 2).reversed()
}

// Adds a way from a static field to some calls, and returns it. Some of the calls softly cache a
// view from a list, which may be doubly linked, and may be longer than theirs or shorter.
pub fn JavaHeap.add_drawn_calls(
  edit self,
  edit rng: random.Rng,
  stride: Int,
  overhang: Int,
) -> List<Int> {
  first = 0x1000 + @instances.size
  (lead_in, length) = ([0, 3, 20 + rng.below(200)][rng.below(3)], 200 + rng.below(200))
  (calls, views) = (first + lead_in, first + lead_in + length)
  view_count = [length, length * 3 / 4, length + overhang][rng.below(3)]
  @statics.push(first)
  @add_list(first, lead_in + length)
  @add_list(views, view_count)
  if rng.below(2) == 0 {
    for view in views + 1..views + view_count {
      @add(view, :node, if view + 1 < views + view_count { view + 1 } else { 0 }, view - 1)
    }
  }

  for at in 0..min(length, view_count) - 1 by stride {
    soft = 0x1000 + @instances.size
    @add(soft, :soft, views + at)
    @add(calls + at, :node, soft, calls + at + 1)
  }

  List.filled_by(lead_in + length, at => first + at)
}

pub type Hold = softly | ordinarily | both_ways

// Adds a desk with a list that ends at `then`, and returns the desk and its list.
pub fn JavaHeap.add_desk(
  edit self,
  hold: Hold,
  length: Int,
  is_two_way: Bool,
  then: Int,
) -> (Int, List<Int>) {
  desk = 0x1000 + @instances.size
  (first, end) = (desk + 2, desk + 2 + length)
  match hold {
    :softly => @add(desk, :cached, first)
    :ordinarily => @add(desk, :cached, 0, first)
    :both_ways => @add(desk, :cached, first, desk + 1)
  }

  @add(desk + 1, :node, first)
  for node in first..end {
    next = if node + 1 < end { node + 1 } else { then }
    @add(node, :node, next, if is_two_way and node > first { node - 1 } else { 0 })
  }

  (desk, List.filled_by(length, at => first + at))
}

// A static field holds a reference object, whose referent is a list.
pub fn list_behind(class: JavaClass) -> JavaHeap {
  var heap = JavaHeap { statics: [0x201] }
  heap.add(0x201, class, 0x1001)
  heap.add_list(0x1001, 40)
  heap
}

// A weak reference holds a list, and also refers to an address that has no object.
pub fn weakly_held_list() -> JavaHeap {
  var heap = JavaHeap { statics: [0x101e, 0x1021] }
  heap.add_backward_list(0x1000, 30)
  heap.add(0x101e, :weak, 0x101d, 0x7777)
  heap.add_backward_list(0x101f, 3)
  heap
}
