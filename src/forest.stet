// What a trace's paths are, for the claims on the code that finds and follows them.
part proofs/forest

import ./ideal { Mark }
import ./marking { Trace }

// The mark discovers the object at `to` through the one at `from`, or they're the same.
pub spec fn leads_to(trace: Trace, from: Int, to: Int) -> Bool {
  opaque

  decreases to
  claim if result { 0 <= from <= to < trace.order.size }

  if not 0 <= from <= to < trace.order.size { return false }
  if from == to { return true }
  parent = parent_of(trace, to, to)
  parent < to and trace.is_parent(parent, to) and leads_to(trace, from, parent)
}

// Returns an object's parent, searching back from `below`.
pub spec fn parent_of(trace: Trace, child: Int, below: Int) -> Int {
  decreases below

  if below <= 1 or trace.first_child(below - 1) <= child {
    below - 1
  } else {
    parent_of(trace, child, below - 1)
  }
}

// The heap has a way by ordinary references, from the object at one position to that at the other.
pub spec fn owns(trace: Trace, from: Int, to: Int) -> Bool {
  opaque

  0 <= from < trace.order.size
    and 0 <= to < trace.order.size
    and Mark { heap: trace.heap }.reaches_by(
      [trace.order[from]],
      trace.order[to],
      :ordinary_references,
    )
}

// Returns how many levels these positions and their descendants take up.
pub spec fn levels(trace: Trace, first: Int, end: Int) -> Int {
  opaque

  decreases trace.order.size - first
  claim result >= 0

  if not 0 <= first < end <= trace.order.size or trace.first_child(first) <= first { return 0 }
  1 + levels(trace, trace.first_child(first), trace.first_child(end))
}

pub spec fn height(trace: Trace, position: Int) -> Int { levels(trace, position, position + 1) }

// Returns the child that an object's path continues through.
pub spec fn tallest_child(trace: Trace, position: Int) -> Int {
  opaque

  first = trace.first_child(position)
  children = range_list(first, trace.first_child(position + 1))
  first + (children.find_where(child => height(trace, child) == height(trace, position) - 1) else 0)
}

pub spec fn is_side(trace: Trace, parent: Int, child: Int) -> Bool {
  trace.is_parent(parent, child) and child != tallest_child(trace, parent)
}

pub spec fn begins_path(trace: Trace, position: Int) -> Bool {
  0 <= position < trace.root_count
    or any parent in 0..trace.order.size { is_side(trace, parent, position) }
}

// Returns the position that's this many steps down a path.
pub spec fn along(trace: Trace, start: Int, steps: Int) -> Int {
  opaque

  decreases steps

  if steps <= 0 { start } else { tallest_child(trace, along(trace, start, steps - 1)) }
}

// The path that begins at `side` branches off the one that begins at `start`.
pub spec fn branches_off(trace: Trace, side: Int, start: Int) -> Bool {
  any steps in 0..height(trace, start) { is_side(trace, along(trace, start, steps), side) }
}
