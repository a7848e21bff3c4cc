// A heap's objects and the references between them, held in 20 bytes for each object and 4 for each
// reference.
import splitmix

// Objects are numbered from 0, in the order that a snapshot first mentions them.
pub type Object = u32

// An index into a heap's class names.
pub type Class = u32

// How a snapshot writes its addresses, so that a report can write them the same way.
pub type Notation = decimal | hex

pub fn Notation.write(self, address: u64) -> Text {
  match self {
    :decimal => "{address}"
    :hex => "0x{address.hex(1)}"
  }
}

// The class of an address that has been mentioned, but not defined.
const undefined: Class = u32.max_value()

// Where one object's references are, in the list of them all.
data Span { start: u32, end: u32 }

pub type Heap {
  pub readonly roots: List<Object> = [],
  pub readonly object_count: Int = 0,
  pub readonly reference_count: Int = 0,
  targets: List<Object> = [],
  class_names: List<Text> = [],
  notation: Notation = :hex,

  // These three are indexed by object.
  addresses: List<u64> = [],
  classes: List<Class> = [],
  spans: List<Span> = [],
}

pub fn Heap.references(self, object: Object) -> [Object] {
  span = @spans[object]
  @targets[span.start..span.end]
}

pub fn Heap.class(self, object: Object) -> Class { @classes[object] }
pub fn Heap.class_name(self, class: Class) -> Str { @class_names[class] }
pub fn Heap.address_text(self, object: Object) -> Text { @notation.write(@addresses[object]) }

pub type Defined = first_time | again

// The snapshot has more objects, references or classes than 32 bits can number.
pub data TooLarge {}

const empty_slot: Object = u32.max_value()

// Collects objects in any order, so a reference may come before the object that it names.
pub type Builder {
  heap: Heap = Heap {},

  // A hash table of objects by address, with linear probing. Its keys are in `heap.addresses`, so a
  // slot takes just 4 bytes.
  slots: List<Object> = List.filled(16, empty_slot),

  // The object that was defined last, which `add_reference` adds to.
  current: Object? = none,
}

pub fn Builder.new() -> Builder { Builder {} }

pub fn Builder.add_class(edit self, name: Str) -> Class {
  class = next_index(@heap.class_names.size)
  @heap.class_names.push(name)
  class
}

pub fn Builder.add_root(edit self, address: u64) {
  root = @object_at(address)
  @heap.roots.push(root)
}

// Defines an object with no references yet, unless its address is already defined.
pub fn Builder.add_object(edit self, address: u64, class: Class) -> Defined {
  object = @object_at(address)
  if @heap.classes[object] != undefined { return :again }

  start = u32(@heap.targets.size)
  @heap.classes[object] = class
  @heap.spans[object] = Span { start, end: start }
  @heap.object_count += 1
  @current = object
  :first_time
}

// Adds a reference from the object that was defined last.
pub fn Builder.add_reference(edit self, address: u64) {
  holder = @current else panic("an object comes before its references")
  target = @object_at(address)
  @heap.spans[holder].end = next_index(@heap.targets.size) + 1
  @heap.targets.push(target)
  @heap.reference_count += 1
}

// Returns an address that a root or a reference names, but that no object has.
pub fn Builder.first_undefined(self) -> u64? { @heap.addresses[try @heap.classes.find(undefined)] }

pub fn Builder.finish(take self, notation: Notation) -> Heap {
  var heap = take @heap
  heap.notation = notation
  heap
}

// Returns the number of the object at an address, and numbers it if it's new.
fn Builder.object_at(edit self, address: u64) -> Object {
  slot = @slot_for(address)
  if @slots[slot] != empty_slot { return @slots[slot] }

  object = next_index(@heap.addresses.size)
  @slots[slot] = object
  @heap.addresses.push(address)
  @heap.classes.push(undefined)
  @heap.spans.push(Span { start: 0, end: 0 })
  if @heap.addresses.size * 4 > @slots.size * 3 { @grow() }
  object
}

// Returns the slot that has this address, or else the empty one where it belongs.
fn Builder.slot_for(self, address: u64) -> Int {
  var slot = home_slot(address, @slots.size)
  while @slots[slot] != empty_slot and @heap.addresses[@slots[slot]] != address {
    slot = (slot + 1) & (@slots.size - 1)
  }

  slot
}

fn Builder.grow(edit self) {
  size = @slots.size * 2
  @slots = []  // Free the old table first, so that the two are never in memory together.
  @slots = List.filled(size, empty_slot)
  for object, address in @heap.addresses {
    var slot = home_slot(address, size)
    while @slots[slot] != empty_slot { slot = (slot + 1) & (size - 1) }
    @slots[slot] = u32(object)
  }
}

fn home_slot(address: u64, slot_count: Int) -> Int {
  Int(splitmix.mix(address) & u64(slot_count - 1))
}

// Returns the index of a list's next item. The largest u32 is kept back to mean "none".
fn next_index(size: Int) -> u32 {
  if size >= u32.max_value() { fail TooLarge {} }
  u32(size)
}
