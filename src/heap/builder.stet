// Makes a heap from what a reader finds in a snapshot. Nothing else ever changes a heap.
part of heap

import parallel
import ../address_table { Duplicate }
import ../batch { Batch, PackedBatch, Roots }
import ../resolver { Dangling, Resolved, Resolver }

pub type Invalid =
  | no_objects
  | too_large
  | defined_twice(address: Text)
  | never_defined(address: Text)

pub Invalid is Shown {
  fn text(self) -> Text {
    match self {
      :no_objects => "the snapshot has no objects"
      :too_large => "the snapshot has too many objects or references to number in 32 bits"
      :defined_twice(address) => "the snapshot has two objects at {address}"
      :never_defined(address) => "the snapshot refers to {address}, but has no object there"
    }
  }
}

// Collects objects in any order, so a reference may come before the object that it names.
pub type Builder {
  heap: Heap = Heap {},
  roots: List<(Int, Roots)> = [],  // Each batch's, and how many references came before it.
  class_names: NameTable = NameTable.new(),
  field_names: NameTable = NameTable.new(),
  class_addresses: List<(Kind, u64)> = [],
  soft_places: List<u32> = [],  // Indexes into `targets`.
  references: Resolver = Resolver.new(),

  // What has been added one at a time, since the last batch.
  pending: Batch = Batch.new(),
}

const most_pending = 1 << 14

pub fn Builder.new() -> Builder { Builder {} }

// In this one's heap, only the references that are given labels are fields.
pub fn Builder.with_labels() -> Builder { Builder { heap: Heap { labels: Labels.new() } } }

pub fn Builder.label_for(edit self, field_name: [u8]) -> Label {
  number = @field_names.number(field_name) else fail Invalid.too_large
  number + 1
}

// Classes are numbered from 0, in the order that their names first come.
pub fn Builder.class_called(edit self, name: [u8]) -> Class {
  @class_names.number(name) else fail Invalid.too_large
}

// Each object of this kind refers to `class_address`, if there is one.
pub fn Builder.add_kind(edit self, class: Class, class_address: u64? = none) -> Kind {
  kind = counted(@heap.kinds.size + 1) - 1
  @heap.kinds.push(KindInfo { class })
  if class_address is some(address) { @class_addresses.push((kind, address)) }
  kind
}

pub fn Builder.add_root(edit self, address: u64) {
  @pending.add_root(address)
  @limit_pending()
}

pub fn Builder.add_object(edit self, address: u64, kind: Kind) {
  @pending.add_object(address, kind)
  @limit_pending()
}

// Adds a reference from the object that was added last.
pub inline fn Builder.add_reference(edit self, address: u64, label: Label = unlabeled) {
  @pending.label_next(label)
  @pending.add_reference(address)
  @limit_pending()
}

pub fn Builder.add_soft_reference(edit self, address: u64, label: Label = unlabeled) {
  @pending.label_next(label)
  @pending.add_soft_reference(address)
  @limit_pending()
}

// Lets `add` add any number of things, and returns its result.
pub inline fn Builder.add_with<R: Plain>(edit self, add: fn(edit Batch) -> R) -> R {
  result = add(edit @pending)
  @limit_pending()
  result
}

inline fn Builder.limit_pending(edit self) {
  if @pending.item_count() >= most_pending { @add_pending() }
}

fn Builder.add_pending(edit self) {
  if @pending.item_count() > 0 { @append(replace(edit @pending, Batch.new()).pack()) }
}

pub fn Builder.add_batch(edit self, take batch: PackedBatch) {
  @add_pending()
  @append(batch)
}

simd fn Builder.append(edit self, take batch: PackedBatch) {
  (first_object, first_reference) = (@heap.object_count, @references.reference_count())
  @heap.object_count = counted(first_object + batch.kinds.size)
  _ = counted(first_reference + batch.references.size)

  offset = u32(first_reference)
  for edit start in batch.starts { start += offset }
  @heap.starts.extend(batch.starts)
  @references.add(take batch.offsets, batch.references, batch.kinds.size)
  for place in batch.soft_places { @soft_places.push(offset + place) }
  if edit @heap.labels is some(labels) { labels.add(first_reference, take batch.labels) }

  @heap.kind_lows.append(batch.kinds.map(kind => u16.wrap(kind)))
  if @heap.kinds.size > kind_low_count {
    @heap.kind_highs.grow_to(first_object, 0)
    @heap.kind_highs.append(batch.kinds.map(kind => u16(kind >> 16)))
  }

  if batch.roots.addresses.size > 0 { @roots.push((first_reference, take batch.roots)) }
  if batch.addresses.size > 0 {
    @heap.addresses.push(Group { first: u32(first_object), addresses: take batch.addresses })
  }
}

// What to do about a root or a reference that names an address with no object.
pub type OnDangling = refuse | leave_out

pub fn Builder.finish(take self, notation: Notation, on_dangling: OnDangling = :refuse) -> Heap {
  @add_pending()
  var heap = take @heap
  heap.notation = notation
  heap.class_names = (take @class_names).into_names()
  heap.field_names = (take @field_names).into_names()
  heap.starts.push(u32(@references.reference_count()))
  resolved = (take @references).finish(heap.addresses, heap.starts) catch Duplicate(duplicate) {
    fail Invalid.defined_twice(notation.write(duplicate.address))
  }

  Resolved { index, targets, dangling: left_out } = take resolved
  heap.reference_count = targets.size - left_out.sum(batch => batch.count)
  heap.targets = targets

  // In a tie the root comes first, as it did in the snapshot.
  dangling = heap.add_roots(index, @roots) + left_out
  heap.dangling_count = dangling.sum(batch => batch.count)
  if on_dangling is :refuse and dangling.min_by(batch => batch.references_before) is some(first) {
    fail Invalid.never_defined(notation.write(first.address))
  }

  if not @class_addresses.is_empty() { heap.link_classes(index, @class_addresses) }
  if not @soft_places.is_empty() { heap.mark_soft(@soft_places) }
  heap
}

fn Heap.mark_soft(edit self, places: [u32]) {
  (@soft_sources, @soft_places) = (bits.empty(@object_count), bits.empty(@targets.size))
  for place in places {
    bits.add(edit @soft_sources, source_of(@starts, place))
    bits.add(edit @soft_places, place)
  }
}

// Adds the roots that lead to objects, and returns what dangles in each batch that has others.
fn Heap.add_roots(edit self, index: Index, batches: [(Int, Roots)]) -> List<Dangling> {
  var dangling = List<Dangling>()
  @roots.reserve_exact(batches.sum(((_, roots)) => roots.addresses.size))
  for (first_reference, roots) in batches {
    objects = index.find_all(List.filled_by(roots.addresses.size, at => roots.addresses.at(at)))
    @roots.append(objects.filter(object => object != missing))

    first = objects.find(missing) else continue
    dangling.push(Dangling {
      count: objects.count(object => object == missing),
      address: roots.addresses.at(first),
      references_before: first_reference + Int(roots.places.at(first)),
    })
  }

  dangling
}

// Finds each kind's class object, and counts the references to those. Only a dump has any, so one
// that dangles is always left out.
fn Heap.link_classes(edit self, index: Index, class_addresses: [(Kind, u64)]) {
  // Each half of a tally counts one outcome, so that a single sum has both.
  var tallies = List.filled(@kinds.size, u64(0))
  for at, object in index.find_all(class_addresses.map(((_, address)) => address)) {
    kind = class_addresses[at].0
    @kinds[kind].class_object = object
    tallies[kind] = if object == missing { 1 << 32 } else { 1 }
  }

  total = parallel
    .map(@addresses, group => {
      var sum = u64(0)
      for object in group.first..group.first + u32(group.addresses.size) {
        sum += tallies[@kind(object)]
      }

      sum
    })
    .sum()

  @has_class_objects = true
  @reference_count += u32.wrap(total)
  @dangling_count += Int(total >> 32)
}

// The largest u32 is kept back to mean "none", so that's how many things can be numbered.
fn counted(count: Int) -> u32 { u32.of(count) else fail Invalid.too_large }
