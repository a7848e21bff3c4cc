// A heap's objects and the references between them, held in 20 bytes for each object and 4 for each
// reference.
import splitmix

// Objects are numbered from 0, in the order that a snapshot first mentions them.
pub type Object = u32

// An index into a heap's class names.
pub type Class = u32

// How a snapshot writes its addresses, so that a report can write them the same way.
pub type Notation = decimal | hex

pub fn Notation.write(self, address: u64) -> Text {
  match self {
    :decimal => "{address}"
    :hex => "0x{address.hex(1)}"
  }
}

// The class of an address that has been mentioned, but not defined.
const undefined: Class = u32.max_value()

// Where one object's references are, in the list of them all.
data Span { start: u32, end: u32 }

pub type Heap {
  pub readonly roots: List<Object> = [],
  pub readonly object_count: Int = 0,
  pub readonly reference_count: Int = 0,
  pub readonly dangling_count: Int = 0,  // Roots and references that were left out.
  targets: List<Object> = [],
  class_names: List<Text> = [],
  notation: Notation = :hex,

  // These three are indexed by object.
  addresses: List<u64> = [],
  classes: List<Class> = [],
  spans: List<Span> = [],
}

pub fn Heap.references(self, object: Object) -> [Object] {
  span = @spans[object]
  @targets[span.start..span.end]
}

// Every object's number is below this.
pub fn Heap.object_limit(self) -> Size { @spans.size }

// These start loading what `references` will need, and are to be called in this order.
pub inline fn Heap.prefetch_object(self, object: Object) { @spans.prefetch(object) }

pub inline fn Heap.prefetch_references(self, object: Object) {
  @targets.prefetch(@spans[object].start)
}

// Does both for the objects that come later in a queue.
pub inline fn Heap.prefetch_ahead(self, queue: [Object], position: Int) {
  if queue.get(position + 16) is some(far) { @prefetch_object(far) }
  if queue.get(position + 8) is some(near) { @prefetch_references(near) }
}

pub fn Heap.class(self, object: Object) -> Class { @classes[object] }
pub fn Heap.class_name(self, class: Class) -> Str { @class_names[class] }
pub fn Heap.address_text(self, object: Object) -> Text { @notation.write(@addresses[object]) }

pub type Invalid = too_large | defined_twice(address: Text) | never_defined(address: Text)

pub Invalid is Shown {
  fn text(self) -> Text {
    match self {
      :too_large => "the snapshot has too many objects or references to number in 32 bits"
      :defined_twice(address) => "the snapshot has two objects at {address}"
      :never_defined(address) => "the snapshot refers to {address}, but has no object there"
    }
  }
}

const empty_slot: Object = u32.max_value()
const batch_size = 128

data Mention { address: u64, role: Role }
type Role = root | definition(Class) | reference

// Collects objects in any order, so a reference may come before the object that it names.
pub type Builder {
  heap: Heap = Heap {},

  // A hash table of objects by address, with linear probing. Its keys are in `heap.addresses`, so a
  // slot takes just 4 bytes.
  slots: List<Object> = List.filled(16, empty_slot),

  // Nearly every lookup misses the cache, so they're done in batches, whose misses overlap.
  batch: List<Mention> = [],

  // The object that was defined last, which references are added to.
  current: Object? = none,
  first_duplicate: u64? = none,
}

pub fn Builder.new() -> Builder { Builder {} }

pub fn Builder.add_class(edit self, name: Str) -> Class {
  class = next_index(@heap.class_names.size)
  @heap.class_names.push(name)
  class
}

pub fn Builder.add_root(edit self, address: u64) { @mention(address, :root) }

pub fn Builder.add_object(edit self, address: u64, class: Class) {
  @mention(address, :definition(class))
}

// Adds a reference from the object that was added last.
pub fn Builder.add_reference(edit self, address: u64) { @mention(address, :reference) }

// What to do about a root or a reference that names an address with no object.
pub type Dangling = refuse | leave_out

pub fn Builder.finish(take self, notation: Notation, dangling: Dangling = :refuse) -> Heap {
  @apply_batch()
  if @first_duplicate is some(address) { fail Invalid.defined_twice(notation.write(address)) }

  var heap = take @heap
  heap.notation = notation
  if heap.classes.find(undefined) is some(object) {
    match dangling {
      :refuse => fail Invalid.never_defined(heap.address_text(u32(object)))
      :leave_out => heap.remove_dangling()
    }
  }

  heap
}

// The undefined objects keep their numbers, but nothing leads to them any more.
fn Heap.remove_dangling(edit self) {
  root_count = @roots.size
  @roots.retain(root => @classes[root] != undefined)
  @dangling_count = root_count - @roots.size

  for edit span in @spans {
    var end = span.start
    for index in span.start..span.end {
      if @classes[@targets[index]] == undefined { continue }
      @targets[end] = @targets[index]
      end += 1
    }

    @dangling_count += span.end - end
    @reference_count -= span.end - end
    span.end = end
  }
}

fn Builder.mention(edit self, address: u64, role: Role) {
  @slots.prefetch(home_slot(address, @slots.size))
  @batch.push(Mention { address, role })
  if @batch.size == batch_size { @apply_batch() }
}

fn Builder.apply_batch(edit self) {
  for mention in @batch {
    slot = home_slot(mention.address, @slots.size)
    for occupant in @slots[slot..].first_items(4) {
      if occupant == empty_slot { break }
      @heap.addresses.prefetch(occupant)
    }
  }

  for index in 0..@batch.size { @apply(@batch[index]) }
  @batch.clear()
}

fn Builder.apply(edit self, mention: Mention) {
  object = @object_at(mention.address)
  match mention.role {
    :root => @heap.roots.push(object)
    :definition(class) => {
      if @heap.classes[object] != undefined {
        @first_duplicate = @first_duplicate else mention.address
      }

      start = u32(@heap.targets.size)
      @heap.classes[object] = class
      @heap.spans[object] = Span { start, end: start }
      @heap.object_count += 1
      @current = object
    }
    :reference => {
      holder = @current else panic("an object comes before its references")
      @heap.spans[holder].end = next_index(@heap.targets.size) + 1
      @heap.targets.push(object)
      @heap.reference_count += 1
    }
  }
}

// Returns the number of the object at an address, and numbers it if it's new.
fn Builder.object_at(edit self, address: u64) -> Object {
  slot = @slot_for(address)
  if @slots[slot] != empty_slot { return @slots[slot] }

  object = next_index(@heap.addresses.size)
  @slots[slot] = object
  @heap.addresses.push(address)
  @heap.classes.push(undefined)
  @heap.spans.push(Span { start: 0, end: 0 })
  if @heap.addresses.size * 4 > @slots.size * 3 { @grow() }
  object
}

// Returns the slot that has this address, or else the empty one where it belongs.
fn Builder.slot_for(self, address: u64) -> Int {
  var slot = home_slot(address, @slots.size)
  while @slots[slot] != empty_slot and @heap.addresses[@slots[slot]] != address {
    slot = (slot + 1) & (@slots.size - 1)
  }

  slot
}

fn Builder.grow(edit self) {
  size = @slots.size * 2
  @slots = []  // Free the old table first, so that the two are never in memory together.
  @slots = List.filled(size, empty_slot)
  for object, address in @heap.addresses {
    if @heap.addresses.get(object + 16) is some(later) { @slots.prefetch(home_slot(later, size)) }
    var slot = home_slot(address, size)
    while @slots[slot] != empty_slot { slot = (slot + 1) & (size - 1) }
    @slots[slot] = u32(object)
  }
}

fn home_slot(address: u64, slot_count: Int) -> Int {
  Int(splitmix.mix(address) & u64(slot_count - 1))
}

// Returns the index of a list's next item. The largest u32 is kept back to mean "none".
fn next_index(size: Int) -> u32 {
  if size >= u32.max_value() { fail Invalid.too_large }
  u32(size)
}
