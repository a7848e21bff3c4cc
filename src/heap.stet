// A heap's objects and the references between them, held in about 8 bytes for each object and 4 for
// each reference.
//
// This file has the graph. Its two parts need the heap's private fields: heap/builder fills them
// in, and heap/naming says what things are called.
part heap/builder, heap/naming

import ./address_index { Group, Index, missing }
import ./bits
import ./labels { Label, Labels, unlabeled }
import ./names { NameTable, Names }

// Objects are numbered from 0, in the order that a snapshot defines them.
pub type Object = u32

// An index into a heap's class names.
pub type Class = u32

// An index into a heap's kinds. Objects of one kind have the same class name, and may all refer to
// one object that stands for their class, which saves storing that reference for each.
pub type Kind = u32

// `class_object` is `missing` if there's none.
pub data KindInfo { class: Class, class_object: Object = missing }

pub const kind_low_count = 1 << 16

pub type Heap {
  pub readonly roots: List<Object> = [],
  pub readonly object_count: Size = 0,
  pub readonly reference_count: Int = 0,
  pub readonly dangling_count: Int = 0,  // Roots and references that were left out.
  class_names: Names = Names.new(),
  pub readonly kinds: List<KindInfo> = [],
  has_class_objects: Bool = false,
  notation: Notation = :hex,
  addresses: List<Group> = [],

  // An object's references are from `starts[object]` up to `starts[object + 1]` in `targets`. One
  // that was left out leads back to its source, and so discovers nothing.
  starts: List<u32> = [],
  targets: List<Object> = [],

  // A *soft* reference is the referent of a soft or finalizer reference object. A mark follows it,
  // but it doesn't stop the JVM from dropping its target. These have a bit for each object that has
  // one, and for each of `targets` that is one. They're empty if there are none.
  soft_sources: List<u64> = [],
  soft_places: List<u64> = [],

  // The two halves of each object's kind. The high ones stop after the last that isn't 0.
  pub readonly kind_lows: List<u16> = [],
  kind_highs: List<u16> = [],

  // A listing has no labels, since its fields are just numbered.
  labels: Labels? = none,
  field_names: Names = Names.new(),
}

// Returns all that an object refers to, in the order that a scan follows them.
pub spec fn Heap.targets_of(self, object: Object) -> [Object] {
  opaque

  (start, end) = (@starts.get(object) else 0, @starts.get(object + 1) else 0)
  @class_targets(object) + if start <= end <= @targets.size { @targets[start..end] } else { [] }
}

pub spec fn Heap.kind_of(self, object: Object) -> Int {
  Int(@kind_highs.get(object) else 0) * kind_low_count + (@kind_lows.get(object) else 0)
}

// The reference at this index of `references` leads to the target.
pub spec fn Heap.refers_at(self, object: Object, index: Int, target: Object) -> Bool {
  index >= 0 and @targets_of(object).get(@class_targets(object).size + index) == target
}

pub spec fn Heap.class_targets(self, object: Object) -> [Object] {
  if @kinds.get(@kind_of(object)) is some(info) and info.class_object != missing {
    [info.class_object]
  } else {
    []
  }
}

// Returns whether the reference at this index of `targets_of` is soft. The others are *ordinary*.
pub spec fn Heap.is_soft_at(self, object: Object, index: Int) -> Bool {
  own_index = index - @class_targets(object).size
  place = (@starts.get(object) else 0) + own_index
  bits.holds(@soft_sources, object)
    and own_index >= 0
    and place <= u32.max_value()
    and bits.holds(@soft_places, u32(place))
}

// The object has an ordinary reference to the target.
pub spec fn Heap.keeps(self, object: Object, target: Object) -> Bool {
  any index in 0..@targets_of(object).size {
    @targets_of(object)[index] == target and not @is_soft_at(object, index)
  }
}

pub fn Heap.has_soft_references(self) -> Bool { not @soft_sources.is_empty() }

pub inline fn Heap.has_soft_reference(self, object: Object) -> Bool {
  claim result or every index: Int { not @is_soft_at(object, index) }

  @has_soft_references() and bits.has(@soft_sources, object)
}

// Returns whether the one at this index of `references` is soft.
pub inline fn Heap.is_soft(self, object: Object, index: Size) -> Bool {
  claim result == @is_soft_at(object, @class_targets(object).size + index)

  @has_soft_reference(object) and bits.has(@soft_places, u32(@starts[object] + index))
}

// Returns what an object has a soft reference to, and no ordinary one.
pub fn Heap.only_soft_targets(self, object: Object) -> List<Object> {
  claim every target in @targets_of(object) { result.has(target) or @keeps(object, target) }

  targets = @references(object)
  var found = List<Object>()
  for index, target in targets {
    invariant every earlier in targets[..index] { found.has(earlier) or @keeps(object, earlier) }

    if @is_soft(object, index) and not @keeps_by_field(object, target) { found.push(target) }
  }

  found
}

fn Heap.keeps_by_field(self, object: Object, target: Object) -> Bool {
  claim if result { @keeps(object, target) }

  for index, other in @references(object) {
    if other == target and not @is_soft(object, index) { return true }
  }

  false
}

// An object refers to this first, unless it's `missing`.
pub inline fn Heap.class_object(self, object: Object) -> Object {
  claim @class_targets(object) == if result == missing { [] } else { [result] }

  @kinds[@kind(object)].class_object
}

// Returns an object's other references.
pub inline fn Heap.references(self, object: Object) -> [Object] {
  claim @targets_of(object) == @class_targets(object) + result

  @targets[@starts[object]..@starts[Int(object) + 1]]
}

pub inline fn Heap.refers_to(self, object: Object, target: Object) -> Bool {
  claim result == @targets_of(object).has(target)

  @references(object).has(target) or (target != missing and @class_object(object) == target)
}

// These start loading what `references` will need, and are to be called in this order. Each range
// may straddle two cache lines, so both of its ends are loaded.
pub inline fn Heap.prefetch_bounds(self, object: Object) {
  @starts.prefetch(object)
  @starts.prefetch(Int(object) + 1)
}

pub inline fn Heap.prefetch_references(self, object: Object) {
  @targets.prefetch(@starts[object])
  @targets.prefetch(Int(@starts[Int(object) + 1]) - 1)
}

// This starts loading what `class` and `class_object` will need.
pub inline fn Heap.prefetch_kind(self, object: Object) { @kind_lows.prefetch(object) }

// Like `prefetch_bounds`, but for all that a scan needs to know about an object.
pub inline fn Heap.prefetch_object(self, object: Object) {
  @prefetch_bounds(object)
  if @has_class_objects { @prefetch_kind(object) }
}

pub inline fn Heap.kind(self, object: Object) -> Kind {
  Kind(@kind_highs.get(object) else 0) * kind_low_count + @kind_lows[object]
}

pub inline fn Heap.class(self, object: Object) -> Class { @kinds[@kind(object)].class }

// Returns the *source* of the reference at this index of `targets`: the object that has it.
pub fn source_of(starts: [u32], place: Int) -> Object {
  Object(starts.partition_point(start => start <= place) - 1)
}
