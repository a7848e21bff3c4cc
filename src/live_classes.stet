// Tells a mark which objects' references to their classes it still has to follow. A kind is *live*
// until the mark removes it, and from then on its objects can be scanned without looking that up.
import ./address_index { missing }
import ./bits
import ./heap { Heap, Object, kind_low_count }

// It goes by the low half of a kind alone, so it can't remove one that shares that with another.
pub type LiveClasses { flags: Box<[Bool; kind_low_count]>, were_any: Bool }

// Some kind that isn't live has this class object.
pub spec fn LiveClasses.skips(self, heap: Heap, target: Object) -> Bool {
  target != missing and any kind in 0..heap.kinds.size {
    heap.kinds[kind].class_object == target and not (@were_any and @flags[kind % kind_low_count])
  }
}

pub fn LiveClasses.all(heap: Heap) -> LiveClasses {
  claim every target: Object { not result.skips(heap, target) }

  var live = LiveClasses { flags: Box.of([false; kind_low_count]), were_any: false }
  for kind, info in heap.kinds {
    if info.class_object != missing {
      (live.flags[kind % kind_low_count], live.were_any) = (true, true)
    }
  }

  live
}

pub inline fn LiveClasses.may_have(self, heap: Heap, object: Object) -> Bool {
  claim result or every target in heap.class_targets(object) { @skips(heap, target) }

  @were_any and @flags[heap.kind_lows[object]]
}

// Removes this object's kind, if its class object is in the set.
pub fn LiveClasses.remove(edit self, heap: Heap, object: Object, set: [u64]) {
  claim every target: Object {
    if @skips(heap, target) and not (old self).skips(heap, target) {
      heap.class_targets(object).has(target) and bits.holds(set, target)
    }
  }

  kind = heap.kind(object)
  class_object = heap.kinds[kind].class_object
  is_alone = kind < kind_low_count and kind + kind_low_count >= heap.kinds.size
  if is_alone and class_object != missing and bits.has(set, class_object) { @flags[kind] = false }
}
