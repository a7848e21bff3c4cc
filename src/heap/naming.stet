// What a heap's classes, fields and objects are called, in a report and by `--mine`.
part of heap

// How a snapshot writes its addresses, so that a report can write them the same way.
pub type Notation = decimal | hex

pub fn Notation.write(self, address: u64) -> Text {
  match self {
    :decimal => "{address}"
    :hex => "0x{address.hex(1)}"
  }
}

pub fn Heap.class_count(self) -> Int { @class_names.count() }

const longest_name = 1000  // In bytes.

// This and `field_name` are the only ways to get a name for a report. A very long one is cut short.
pub fn Heap.class_name(self, class: Class) -> Text {
  // A report can repeat a name in every row, so it has to be short whatever the snapshot says.
  claim result.size < 4096

  shortened(@class_names.at(class))
}

fn shortened(name: [u8]) -> Text {
  claim result.size < 4096

  if name.size <= longest_name { return name.utf8_lossy() }
  name[..longest_name].trim_partial_char().utf8_lossy() + "..."
}

// A dump's object for the class A is called "class A". No name in a listing has a space.
pub const class_prefix = "class "

// Returns the name of the class that this kind's object stands for, if it's such an object.
fn Heap.class_described(self, kind: Kind) -> [u8]? {
  if @kinds[kind].class_object != missing { return none }
  @class_names.at(@kinds[kind].class).strip_prefix(class_prefix)
}

// Returns whether each kind has any object.
pub fn Heap.kinds_in_use(self) -> List<Bool> {
  var is_used = List.filled(@kinds.size, false)
  for object in 0..@object_count { is_used[@kind(Object(object))] = true }
  is_used
}

// Tests the whole name of each kind's class, or of the class that its object stands for.
pub fn Heap.kinds_called(self, is_wanted: fn(Kind, Str) -> Bool) -> List<Bool> {
  List.filled_by(@kinds.size, kind => {
    name = @class_described(Kind(kind)) else @class_names.at(@kinds[kind].class)
    is_wanted(Kind(kind), name.utf8_lossy())
  })
}

// Returns the index in `references` of the first of an object's fields that leads to the target.
// The search begins at the index `first`.
pub fn Heap.field_to(self, object: Object, target: Object, first: Size = 0) -> Size? {
  claim if result is some(index) { @refers_at(object, index, target) }

  targets = @references(object)
  for index in first..targets.size {
    if targets[index] == target and @is_field(object, index) { return index }
  }

  none
}

fn Heap.is_field(self, object: Object, index: Size) -> Bool {
  if @labels is some(labels) { labels.at(@starts[object] + index) != unlabeled } else { true }
}

// Takes an index that `field_to` returned.
pub fn Heap.field_name(self, object: Object, index: Size) -> Text {
  labels = @labels else return "{@class_name(@class(object))}#{index + 1}"
  name = shortened(@field_names.at(labels.at(@starts[object] + index) - 1))
  if @class_described(@kind(object)) is some(class) { return "static {shortened(class)}.{name}" }
  "{@class_name(@class(object))}.{name}"
}

pub fn Heap.address_text(self, object: Object) -> Text {
  group = @addresses[@addresses.partition_point(each => each.first <= object) - 1]
  @notation.write(group.addresses.at(object - group.first))
}
