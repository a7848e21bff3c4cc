// Lemmas about a trace, and what holds while one is being made.
part of marking

pub proof fn children_are_fresh(trace: Trace, position: Int) {
  spec (first, end) = (trace.first_child(position), trace.first_child(position + 1))

  require 0 <= position < trace.order.size

  claim position < first <= end <= trace.order.size
  claim trace.order[..first] == Mark { heap: trace.heap }.found(position)
  claim trace.order[..end] == with_all(trace.order[..first], trace.targets(position))
  claim trace.children(position) == ideal.fresh(trace.order[..first], trace.targets(position))

  ideal.found_in_order(Mark { heap: trace.heap }, position + 1)
}

pub proof fn children_in_order(trace: Trace, earlier: Int, later: Int) {
  require 0 <= earlier <= later <= trace.order.size
  claim trace.root_count
    <= trace.first_child(earlier)
    <= trace.first_child(later)
    <= trace.order.size

  ideal.found_grows(Mark { heap: trace.heap }, 0, earlier)
  ideal.found_grows(Mark { heap: trace.heap }, earlier, later)
  ideal.found_in_order(Mark { heap: trace.heap }, later)
}

pub proof fn order_is_distinct(trace: Trace) {
  claim is_distinct(trace.order)

  ideal.scans_reachable_once(Mark { heap: trace.heap })
}

// What one of an object's references did, if `next` was to be its next child. It either discovered
// that child or was a revisit.
pub proof fn follow_again(trace: Trace, position: Int, index: Int, next: Int) {
  spec (first, end) = (trace.first_child(position), trace.first_child(position + 1))
  spec (known, targets) = (trace.between(0, first), trace.targets(position))

  require 0 <= position < trace.order.size, 0 <= index < targets.size, first <= next <= end
  require with_all(known, targets[..index]) == trace.between(0, next)

  claim end <= trace.order.size
  claim if next < end and trace.order[next] == targets[index] {
    with_all(known, targets[..index + 1]) == trace.between(0, next + 1)
  } else {
    with_all(known, targets[..index + 1]) == trace.between(0, next)
      and trace.order.has(targets[index])
      and bits.holds(trace.shared, targets[index])
  }

  children_are_fresh(trace, position)
  order_is_distinct(trace)
  ideal.follow_once(known, targets, index)
  ideal.follows_in_order(known, targets, index + 1)
  unfold ideal.revisits(trace.heap, position, targets[index])
}

spec fn Sharing.has_noted(self, source: Int, target: Object) -> Bool {
  bits.holds(@shared, target)
    and ((0 <= source <= u32.max_value() and bits.holds(@crossing, u32(source)))
      or not bits.holds(@deep, target))
}

spec fn Sharing.has_noted_scans(self, heap: Heap, scans: Int) -> Bool {
  every source in 0..scans {
    every target: Object {
      if ideal.revisits(heap, source, target) { @has_noted(source, target) }
    }
  }
}

spec fn Sharing.adds_to(self, before: Sharing) -> Bool {
  has_grown(before.shared, @shared)
    and has_grown(before.crossing, @crossing)
    and identical(@deep, before.deep)
}

spec fn Tracer.found(self) -> [Object] { @order[..min(@discovered, @order.size)] }

spec fn Tracer.is_sound(self, heap: Heap) -> Bool {
  is_queue(@order, @discovered, @marked)
    and are_skippable(heap, @live_classes, @marked)
    and every target: Object {
      if @live_classes.skips(heap, target) {
        bits.holds(@sharing.shared, target) and not bits.holds(@sharing.deep, target)
      }
    }
}

spec fn Tracer.is_between_scans(self, heap: Heap) -> Bool {
  @is_sound(heap)
    and @scanned <= @discovered
    and @found() == Mark { heap }.found(@scanned)
    and are_counted(heap, @first_children, @scanned)
    and @sharing.has_noted_scans(heap, @scanned)
}

// The first `count` in the order are the marked objects.
spec fn is_queue(order: [Object], count: Int, marked: [u64]) -> Bool {
  0 <= count <= order.size
    and every object: Object { bits.holds(marked, object) == order[..count].has(object) }
}

spec fn is_progress(
  heap: Heap,
  scanned: Int,
  discovered: Int,
  order: [Object],
  first_children: [u32],
  marked: [u64],
) -> Bool {
  is_queue(order, discovered, marked)
    and scanned <= discovered
    and order[..discovered] == Mark { heap }.found(scanned)
    and are_counted(heap, first_children, scanned)
}

// The revisits of these scans are among the first `count`, or are to classes that aren't live.
spec fn are_put_off(
  heap: Heap,
  live_classes: LiveClasses,
  first: Int,
  end: Int,
  revisits: [Revisit],
  count: Int,
) -> Bool {
  every source in first..end {
    every target: Object {
      if ideal.revisits(heap, source, target) {
        live_classes.skips(heap, target) or has_revisit(revisits, count, source, target)
      }
    }
  }
}

spec fn has_revisit(revisits: [Revisit], count: Int, source: Int, target: Object) -> Bool {
  any at in 0..min(count, revisits.size) {
    revisits[at].source == source and revisits[at].target == target
  }
}

spec fn are_skippable(heap: Heap, live_classes: LiveClasses, marked: [u64]) -> Bool {
  every target: Object {
    if live_classes.skips(heap, target) { bits.holds(marked, target) }
  }
}

spec fn has_grown(before: [u64], after: [u64]) -> Bool {
  every object: Object {
    if bits.holds(before, object) { bits.holds(after, object) }
  }
}
