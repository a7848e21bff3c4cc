// Tells the user's own objects from the rest, by the names of their classes.
import ./heap { Heap, Object }

pub data Prefixes { texts: List<Text> }

pub Prefixes is Shown {
  fn text(self) -> Text { @texts.join(",") }
}

pub Prefixes is FromText {
  misfit = "must be the starts of classes' names, with commas between them, and none empty"

  fn read(text: Str) -> Prefixes? {
    texts: List<Text> = text.split(',').map(prefix => copy prefix)
    if texts.any(prefix => prefix.is_empty()) { none } else { Prefixes { texts } }
  }
}

pub fn Prefixes.select(self, class_name: Str) -> Bool {
  @texts.any(prefix => class_name.starts_with(prefix)) and not class_name.ends_with("[]")
}

// Whether each of a heap's kinds is the user's.
pub type Mine { kinds: List<Bool> }

// Returns none if no object is the user's, even among the garbage.
pub fn Mine.find(heap: Heap, prefixes: Prefixes) -> Mine? {
  mine = Mine { kinds: heap.kinds_called(name => prefixes.select(name)) }
  for object in 0..heap.object_count {
    if mine.has(heap, Object(object)) { return mine }
  }

  none
}

pub spec fn Mine.holds(self, heap: Heap, object: Object) -> Bool {
  @kinds.get(heap.kind_of(object)) else false
}

pub inline fn Mine.has(self, heap: Heap, object: Object) -> Bool {
  claim result == @holds(heap, object)

  @kinds[heap.kind(object)]
}
