// Lemmas about a trace.
part of marking

pub proof fn children_are_fresh(trace: Trace, position: Int) {
  spec (first, end) = (trace.first_child(position), trace.first_child(position + 1))

  require 0 <= position < trace.order.size

  claim position < first <= end <= trace.order.size
  claim trace.order[..first] == Mark { heap: trace.heap }.found(position)
  claim trace.order[..end] == with_all(trace.order[..first], trace.targets(position))
  claim trace.children(position) == ideal.fresh(trace.order[..first], trace.targets(position))

  ideal.found_in_order(Mark { heap: trace.heap }, position + 1)
}

pub proof fn children_in_order(trace: Trace, earlier: Int, later: Int) {
  require 0 <= earlier <= later <= trace.order.size
  claim trace.root_count
    <= trace.first_child(earlier)
    <= trace.first_child(later)
    <= trace.order.size

  ideal.found_grows(Mark { heap: trace.heap }, 0, earlier)
  ideal.found_grows(Mark { heap: trace.heap }, earlier, later)
  ideal.found_in_order(Mark { heap: trace.heap }, later)
}

pub proof fn order_is_distinct(trace: Trace) {
  claim is_distinct(trace.order)

  ideal.scans_reachable_once(Mark { heap: trace.heap })
}

// What one of an object's references did, if `next` was to be its next child. It either discovered
// that child or was a revisit.
pub proof fn follow_again(trace: Trace, position: Int, index: Int, next: Int) {
  spec (first, end) = (trace.first_child(position), trace.first_child(position + 1))
  spec (known, targets) = (trace.between(0, first), trace.targets(position))

  require 0 <= position < trace.order.size, 0 <= index < targets.size, first <= next <= end
  require with_all(known, targets[..index]) == trace.between(0, next)

  claim end <= trace.order.size
  claim if next < end and trace.order[next] == targets[index] {
    with_all(known, targets[..index + 1]) == trace.between(0, next + 1)
  } else {
    with_all(known, targets[..index + 1]) == trace.between(0, next)
      and trace.order.has(targets[index])
      and bits.holds(trace.shared, targets[index])
  }

  children_are_fresh(trace, position)
  order_is_distinct(trace)
  ideal.follow_once(known, targets, index)
  ideal.follows_in_order(known, targets, index + 1)
  unfold ideal.revisits(trace.heap, position, targets[index])
}
