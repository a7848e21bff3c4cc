// How ownership passes from one object to the next.
part of owners

proof fn owns_on(trace: Trace, root: u32, object: Object, target: Object) {
  require is_owner(trace, root, object), trace.heap.keeps(object, target)
  claim is_owner(trace, root, target)

  if root != nobody {
    ideal.reaches_target(
      Mark { heap: trace.heap },
      [trace.order[root]],
      object,
      target,
      :ordinary_references,
    )
  }
}

// An object that isn't doubtful needs no search.
proof fn owns_below(doubtful: [u64], trace: Trace, from: u32, to: u32) {
  require covers_doubt(doubtful, trace, trace.order.size), leads_to(trace, from, to)
  decreases to
  claim bits.holds(doubtful, to) or owns(trace, from, to)

  (mark, start) = (Mark { heap: trace.heap }, trace.order[from])
  parent = forest.parent_of(trace, to, to)
  if from == to {
    ideal.reaches_start(mark, [start], start, :ordinary_references)
  } else if not bits.holds(doubtful, to) {
    owns_below(doubtful, trace, from, u32(parent))
    marking.children_are_fresh(trace, parent)
    ideal.reaches_target(mark, [start], trace.order[parent], trace.order[to], :ordinary_references)
  }
}
