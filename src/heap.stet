// A heap's objects and the references between them, held in about 8 bytes for each object and 4 for
// each reference.
part heap/naming

import parallel
import ./address_index { Group, Index, missing }
import ./address_table { Duplicate }
import ./batch { Batch, PackedBatch, Roots }
import ./bits
import ./labels { Label, Labels, unlabeled }
import ./names { NameTable, Names }
import ./resolver { Dangling, Resolved, Resolver }

// Objects are numbered from 0, in the order that a snapshot defines them.
pub type Object = u32

// An index into a heap's class names.
pub type Class = u32

// An index into a heap's kinds. Objects of one kind have the same class name, and may all refer to
// one object that stands for their class, which saves storing that reference for each.
pub type Kind = u32

// `class_object` is `missing` if there's none.
pub data KindInfo { class: Class, class_object: Object = missing }

pub const kind_low_count = 1 << 16

pub type Heap {
  pub readonly roots: List<Object> = [],
  pub readonly object_count: Size = 0,
  pub readonly reference_count: Int = 0,
  pub readonly dangling_count: Int = 0,  // Roots and references that were left out.
  class_names: Names = Names.new(),
  pub readonly kinds: List<KindInfo> = [],
  has_class_objects: Bool = false,
  notation: Notation = :hex,
  addresses: List<Group> = [],

  // An object's references are from `starts[object]` up to `starts[object + 1]` in `targets`. One
  // that was left out leads back to its source, and so discovers nothing.
  starts: List<u32> = [],
  targets: List<Object> = [],

  // A *soft* reference is the referent of a soft or finalizer reference object. A mark follows it,
  // but it doesn't stop the JVM from dropping its target. These have a bit for each object that has
  // one, and for each of `targets` that is one. They're empty if there are none.
  soft_holders: List<u64> = [],
  soft_places: List<u64> = [],

  // The two halves of each object's kind. The high ones stop after the last that isn't 0.
  pub readonly kind_lows: List<u16> = [],
  kind_highs: List<u16> = [],

  // A listing has no labels, since its fields are just numbered.
  labels: Labels? = none,
  field_names: Names = Names.new(),
}

// Returns all that an object refers to, in the order that a scan follows them.
pub spec fn Heap.targets_of(self, object: Object) -> [Object] {
  opaque

  (start, end) = (@starts.get(object) else 0, @starts.get(object + 1) else 0)
  @class_targets(object) + if start <= end <= @targets.size { @targets[start..end] } else { [] }
}

pub spec fn Heap.kind_of(self, object: Object) -> Int {
  Int(@kind_highs.get(object) else 0) * kind_low_count + (@kind_lows.get(object) else 0)
}

// The reference at this index of `references` leads to the target.
pub spec fn Heap.refers_at(self, object: Object, index: Int, target: Object) -> Bool {
  index >= 0 and @targets_of(object).get(@class_targets(object).size + index) == target
}

pub spec fn Heap.class_targets(self, object: Object) -> [Object] {
  if @kinds.get(@kind_of(object)) is some(info) and info.class_object != missing {
    [info.class_object]
  } else {
    []
  }
}

// Returns whether the reference at this index of `targets_of` is soft. The others are *ordinary*.
pub spec fn Heap.is_soft_at(self, object: Object, index: Int) -> Bool {
  own_index = index - @class_targets(object).size
  place = (@starts.get(object) else 0) + own_index
  bits.holds(@soft_holders, object)
    and own_index >= 0
    and place <= u32.max_value()
    and bits.holds(@soft_places, u32(place))
}

// The object has an ordinary reference to the target.
pub spec fn Heap.keeps(self, object: Object, target: Object) -> Bool {
  any index in 0..@targets_of(object).size {
    @targets_of(object)[index] == target and not @is_soft_at(object, index)
  }
}

pub fn Heap.has_soft_references(self) -> Bool { not @soft_holders.is_empty() }

pub inline fn Heap.has_soft_reference(self, object: Object) -> Bool {
  claim result or every index: Int { not @is_soft_at(object, index) }

  @has_soft_references() and bits.has(@soft_holders, object)
}

// Returns whether the one at this index of `references` is soft.
pub inline fn Heap.is_soft(self, object: Object, index: Size) -> Bool {
  claim result == @is_soft_at(object, @class_targets(object).size + index)

  @has_soft_reference(object) and bits.has(@soft_places, u32(@starts[object] + index))
}

// Returns what an object has a soft reference to, and no ordinary one.
pub fn Heap.only_soft_targets(self, object: Object) -> List<Object> {
  claim every target in @targets_of(object) { result.has(target) or @keeps(object, target) }

  targets = @references(object)
  var found = List<Object>()
  for index, target in targets {
    invariant every earlier in targets[..index] { found.has(earlier) or @keeps(object, earlier) }

    if @is_soft(object, index) and not @keeps_by_field(object, target) { found.push(target) }
  }

  found
}

fn Heap.keeps_by_field(self, object: Object, target: Object) -> Bool {
  claim if result { @keeps(object, target) }

  for index, other in @references(object) {
    if other == target and not @is_soft(object, index) { return true }
  }

  false
}

// An object refers to this first, unless it's `missing`.
pub inline fn Heap.class_object(self, object: Object) -> Object {
  claim @class_targets(object) == if result == missing { [] } else { [result] }

  @kinds[@kind(object)].class_object
}

// Returns an object's other references.
pub inline fn Heap.references(self, object: Object) -> [Object] {
  claim @targets_of(object) == @class_targets(object) + result

  @targets[@starts[object]..@starts[Int(object) + 1]]
}

pub inline fn Heap.refers_to(self, object: Object, target: Object) -> Bool {
  claim result == @targets_of(object).has(target)

  @references(object).has(target) or (target != missing and @class_object(object) == target)
}

// These start loading what `references` will need, and are to be called in this order. Each range
// may straddle two cache lines, so both of its ends are loaded.
pub inline fn Heap.prefetch_bounds(self, object: Object) {
  @starts.prefetch(object)
  @starts.prefetch(Int(object) + 1)
}

pub inline fn Heap.prefetch_references(self, object: Object) {
  @targets.prefetch(@starts[object])
  @targets.prefetch(Int(@starts[Int(object) + 1]) - 1)
}

// This starts loading what `class` and `class_object` will need.
pub inline fn Heap.prefetch_kind(self, object: Object) { @kind_lows.prefetch(object) }

// Like `prefetch_bounds`, but for all that a scan needs to know about an object.
pub inline fn Heap.prefetch_object(self, object: Object) {
  @prefetch_bounds(object)
  if @has_class_objects { @prefetch_kind(object) }
}

pub inline fn Heap.kind(self, object: Object) -> Kind {
  Kind(@kind_highs.get(object) else 0) * kind_low_count + @kind_lows[object]
}

pub inline fn Heap.class(self, object: Object) -> Class { @kinds[@kind(object)].class }

pub type Invalid =
  | no_objects
  | too_large
  | defined_twice(address: Text)
  | never_defined(address: Text)

pub Invalid is Shown {
  fn text(self) -> Text {
    match self {
      :no_objects => "the snapshot has no objects"
      :too_large => "the snapshot has too many objects or references to number in 32 bits"
      :defined_twice(address) => "the snapshot has two objects at {address}"
      :never_defined(address) => "the snapshot refers to {address}, but has no object there"
    }
  }
}

// Collects objects in any order, so a reference may come before the object that it names.
pub type Builder {
  heap: Heap = Heap {},
  roots: List<(Int, Roots)> = [],  // Each batch's, and how many references came before it.
  class_names: NameTable = NameTable.new(),
  field_names: NameTable = NameTable.new(),
  class_addresses: List<(Kind, u64)> = [],
  soft_places: List<u32> = [],  // Indexes into `targets`.
  references: Resolver = Resolver.new(),

  // What has been added one at a time, since the last batch.
  pending: Batch = Batch.new(),
}

const most_pending = 1 << 14

pub fn Builder.new() -> Builder { Builder {} }

// In this one's heap, only the references that are given labels are fields.
pub fn Builder.with_labels() -> Builder { Builder { heap: Heap { labels: Labels.new() } } }

pub fn Builder.label_for(edit self, field_name: [u8]) -> Label {
  number = @field_names.number(field_name) else fail Invalid.too_large
  number + 1
}

// Classes are numbered from 0, in the order that their names first come.
pub fn Builder.class_called(edit self, name: [u8]) -> Class {
  @class_names.number(name) else fail Invalid.too_large
}

// Each object of this kind refers to `class_address`, if there is one.
pub fn Builder.add_kind(edit self, class: Class, class_address: u64? = none) -> Kind {
  kind = counted(@heap.kinds.size + 1) - 1
  @heap.kinds.push(KindInfo { class })
  if class_address is some(address) { @class_addresses.push((kind, address)) }
  kind
}

pub fn Builder.add_root(edit self, address: u64) {
  @pending.add_root(address)
  @limit_pending()
}

pub fn Builder.add_object(edit self, address: u64, kind: Kind) {
  @pending.add_object(address, kind)
  @limit_pending()
}

// Adds a reference from the object that was added last.
pub inline fn Builder.add_reference(edit self, address: u64, label: Label = unlabeled) {
  @pending.label_next(label)
  @pending.add_reference(address)
  @limit_pending()
}

pub fn Builder.add_soft_reference(edit self, address: u64, label: Label = unlabeled) {
  @pending.label_next(label)
  @pending.add_soft_reference(address)
  @limit_pending()
}

// Lets `add` add any number of things, and returns its result.
pub inline fn Builder.add_with<R: Plain>(edit self, add: fn(edit Batch) -> R) -> R {
  result = add(edit @pending)
  @limit_pending()
  result
}

inline fn Builder.limit_pending(edit self) {
  if @pending.item_count() >= most_pending { @add_pending() }
}

fn Builder.add_pending(edit self) {
  if @pending.item_count() > 0 { @append(replace(edit @pending, Batch.new()).pack()) }
}

pub fn Builder.add_batch(edit self, take batch: PackedBatch) {
  @add_pending()
  @append(batch)
}

simd fn Builder.append(edit self, take batch: PackedBatch) {
  (first_object, first_reference) = (@heap.object_count, @references.reference_count())
  @heap.object_count = counted(first_object + batch.kinds.size)
  _ = counted(first_reference + batch.references.size)

  offset = u32(first_reference)
  for edit start in batch.starts { start += offset }
  @heap.starts.extend(batch.starts)
  @references.add(take batch.offsets, batch.references, batch.kinds.size)
  for place in batch.soft_places { @soft_places.push(offset + place) }
  if edit @heap.labels is some(labels) { labels.add(first_reference, take batch.labels) }

  @heap.kind_lows.append(batch.kinds.map(kind => u16.wrap(kind)))
  if @heap.kinds.size > kind_low_count {
    @heap.kind_highs.grow_to(first_object, 0)
    @heap.kind_highs.append(batch.kinds.map(kind => u16(kind >> 16)))
  }

  if batch.roots.addresses.size > 0 { @roots.push((first_reference, take batch.roots)) }
  if batch.addresses.size > 0 {
    @heap.addresses.push(Group { first: u32(first_object), addresses: take batch.addresses })
  }
}

// What to do about a root or a reference that names an address with no object.
pub type OnDangling = refuse | leave_out

pub fn Builder.finish(take self, notation: Notation, on_dangling: OnDangling = :refuse) -> Heap {
  @add_pending()
  var heap = take @heap
  heap.notation = notation
  heap.class_names = (take @class_names).into_names()
  heap.field_names = (take @field_names).into_names()
  heap.starts.push(u32(@references.reference_count()))
  resolved = (take @references).finish(heap.addresses, heap.starts) catch Duplicate(duplicate) {
    fail Invalid.defined_twice(notation.write(duplicate.address))
  }

  Resolved { index, targets, dangling: left_out } = take resolved
  heap.reference_count = targets.size - left_out.sum(batch => batch.count)
  heap.targets = targets

  // In a tie the root comes first, as it did in the snapshot.
  dangling = heap.add_roots(index, @roots) + left_out
  heap.dangling_count = dangling.sum(batch => batch.count)
  if on_dangling is :refuse and dangling.min_by(batch => batch.references_before) is some(first) {
    fail Invalid.never_defined(notation.write(first.address))
  }

  if not @class_addresses.is_empty() { heap.link_classes(index, @class_addresses) }
  if not @soft_places.is_empty() { heap.mark_soft(@soft_places) }
  heap
}

fn Heap.mark_soft(edit self, places: [u32]) {
  (@soft_holders, @soft_places) = (bits.empty(@object_count), bits.empty(@targets.size))
  for place in places {
    bits.add(edit @soft_holders, source_of(@starts, place))
    bits.add(edit @soft_places, place)
  }
}

// Returns the *source* of the reference at this index of `targets`, which is the object that has
// it.
pub fn source_of(starts: [u32], place: Int) -> Object {
  Object(starts.partition_point(start => start <= place) - 1)
}

// Adds the roots that lead to objects, and returns what dangles in each batch that has others.
fn Heap.add_roots(edit self, index: Index, batches: [(Int, Roots)]) -> List<Dangling> {
  var dangling = List<Dangling>()
  @roots.reserve_exact(batches.sum(((_, roots)) => roots.addresses.size))
  for (first_reference, roots) in batches {
    objects = index.find_all(List.filled_by(roots.addresses.size, at => roots.addresses.at(at)))
    @roots.append(objects.filter(object => object != missing))

    first = objects.find(missing) else continue
    dangling.push(Dangling {
      count: objects.count(object => object == missing),
      address: roots.addresses.at(first),
      references_before: first_reference + Int(roots.places.at(first)),
    })
  }

  dangling
}

// Finds each kind's class object, and counts the references to those. Only a dump has any, so one
// that dangles is always left out.
fn Heap.link_classes(edit self, index: Index, class_addresses: [(Kind, u64)]) {
  // Each half of a tally counts one outcome, so that a single sum has both.
  var tallies = List.filled(@kinds.size, u64(0))
  for at, object in index.find_all(class_addresses.map(((_, address)) => address)) {
    kind = class_addresses[at].0
    @kinds[kind].class_object = object
    tallies[kind] = if object == missing { 1 << 32 } else { 1 }
  }

  total = parallel
    .map(@addresses, group => {
      var sum = u64(0)
      for object in group.first..group.first + u32(group.addresses.size) {
        sum += tallies[@kind(object)]
      }

      sum
    })
    .sum()

  @has_class_objects = true
  @reference_count += u32.wrap(total)
  @dangling_count += Int(total >> 32)
}

// The largest u32 is kept back to mean "none", so that's how many things can be numbered.
fn counted(count: Int) -> u32 { u32.of(count) else fail Invalid.too_large }
