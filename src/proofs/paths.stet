// What holds while the paths are being found.
part of paths

spec fn lists_sides(listed: [Path], trace: Trace, first: Int, end: Int, min_length: Int) -> Bool {
  every parent in first..end {
    every child in 0..trace.order.size {
      if is_side(trace, parent, child) { lists(listed, trace, child, min_length) }
    }
  }
}

spec fn lists_roots(listed: [Path], trace: Trace, first: Int, end: Int, min_length: Int) -> Bool {
  every root in first..min(end, trace.root_count) { lists(listed, trace, root, min_length) }
}

spec fn Slab.is_sound(self, trace: Trace) -> Bool {
  (every path in @listed { path.is_whole(trace, @min_length) })
    and every (position, child) in @far_children { child == tallest_child(trace, position) }
}

spec fn Slab.has_all(self, trace: Trace, first: Int, end: Int, min_length: Int) -> Bool {
  @min_length == min_length
    and @is_sound(trace)
    and lists_sides(@listed, trace, first, end, min_length)
    and lists_roots(@listed, trace, first, end, min_length)
}

spec fn Slab.adds_to(self, before: Slab, trace: Trace) -> Bool {
  @min_length == before.min_length and @is_sound(trace) and before.listed.is_prefix_of(@listed)
}

// These are right for the positions from `first` up to `end`, with `start` at index 0.
spec fn are_heights(heights: [u32], trace: Trace, start: Int, first: Int, end: Int) -> Bool {
  every position in first..end {
    heights.get(position - start) is some(known) and known == height(trace, position)
  }
}

spec fn are_forks(forks: [Fork], trace: Trace, start: Int, first: Int, min_length: Int) -> Bool {
  every at in max(first - start, 0)..forks.size {
    is_fork(forks[at], trace, start + at, min_length)
  }
}
