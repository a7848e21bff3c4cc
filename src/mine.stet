// Tells the user's own objects from the rest, by the names of their classes.
import ./heap { Heap, Object }

pub data Prefixes { texts: List<Text> }

pub Prefixes is Shown {
  fn text(self) -> Text { @texts.join(",") }
}

pub Prefixes is FromText {
  misfit = "must be the starts of classes' names, with commas between them, and none empty"

  fn read(text: Str) -> Prefixes? {
    texts: List<Text> = text.split(',').map(prefix => copy prefix)
    if texts.any(prefix => prefix.is_empty()) { none } else { Prefixes { texts } }
  }
}

fn selects(prefix: Str, class_name: Str) -> Bool {
  class_name.starts_with(prefix) and not class_name.ends_with("[]")
}

// Whether each of a heap's kinds is the user's.
pub type Mine { kinds: List<Bool> }

// The first prefix that selects no object, even among the garbage.
pub data Unmatched { prefix: Text }

pub fn Mine.find(heap: Heap, prefixes: Prefixes) -> Mine {
  has_objects = heap.kinds_in_use()
  var unmatched = copy prefixes.texts
  kinds = heap.kinds_called((kind, name) => {
    if has_objects[kind] { unmatched.retain(prefix => not selects(prefix, name)) }
    prefixes.texts.any(prefix => selects(prefix, name))
  })

  if unmatched.first() is some(prefix) { fail Unmatched { prefix } }
  Mine { kinds }
}

pub spec fn Mine.holds(self, heap: Heap, object: Object) -> Bool {
  @kinds.get(heap.kind_of(object)) else false
}

pub inline fn Mine.has(self, heap: Heap, object: Object) -> Bool {
  claim result == @holds(heap, object)

  @kinds[heap.kind(object)]
}
