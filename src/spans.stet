// A rerun's queue, which holds *spans* of consecutive positions, and what's true of it.
import ./heap { Object }
import ./marking { Trace }

// Some objects that were discovered through their parents, so those are marked. If `size` is 0,
// it's instead the one at `first`, which was discovered some other way.
pub data Span { first: u32, size: u32 }

pub spec fn Span.end(self) -> Int { @first + max(@size, 1) }
pub spec fn Span.objects(self, trace: Trace) -> [Object] { trace.between(@first, @end()) }

pub spec fn Span.is_sound(self, trace: Trace, found: [Object]) -> Bool {
  @end() <= trace.order.size and has_parents(trace, found, @first, @first + @size)
}

// The parents of these positions have been found.
pub spec fn has_parents(trace: Trace, found: [Object], first: Int, end: Int) -> Bool {
  every child in first..end {
    every parent in 0..trace.order.size {
      if trace.is_parent(parent, child) { found.has(trace.order[parent]) }
    }
  }
}

// The spans hold just the objects that have been found, apart from the first `taken`.
pub spec fn is_queue(spans: [Span], trace: Trace, found: [Object], taken: Int) -> Bool {
  opaque

  0 <= taken <= found.size
    and found[taken..] == spans.flat_map(span => span.objects(trace))
    and every span in spans { span.is_sound(trace, found) }
}

pub proof fn is_empty(spans: [Span], trace: Trace, found: [Object], taken: Int) {
  claim if is_queue(spans, trace, found, taken) {
    0 <= taken <= found.size and (spans.size == 0) == (taken == found.size)
  }

  claim if spans.size == 0 and taken == found.size { is_queue(spans, trace, found, taken) }
}

pub proof fn push(spans: [Span], trace: Trace, found: [Object], taken: Int, last: Span) {
  spec now_found = found + last.objects(trace)

  require is_queue(spans, trace, found, taken), last.is_sound(trace, found)

  claim is_queue(spans + [last], trace, now_found, taken)
}

// The last two spans can be one, if they're children that are next to each other.
pub proof fn merge(
  spans: [Span],
  trace: Trace,
  found: [Object],
  taken: Int,
  a: Span,
  b: Span,
  both: Span,
) {
  require is_queue(spans + [a] + [b], trace, found, taken)
  require a.size > 0,
    b.size > 0,
    a.end() == b.first,
    both.first == a.first,
    both.size == a.size + b.size
  claim is_queue(spans + [both], trace, found, taken)

  unfold is_queue(spans + [a] + [b], trace, found, taken)
}

pub proof fn pop(spans: [Span], trace: Trace, found: [Object], taken: Int) {
  require is_queue(spans, trace, found, taken), spans.size > 0
  claim spans[0].is_sound(trace, found)
  claim is_next(trace, found, taken, spans[0].first, max(spans[0].size, 1))
  claim is_queue(spans[1..], trace, found, taken + max(spans[0].size, 1))

  flat_map_join([spans[0]], spans[1..], span => span.objects(trace))
}

// The objects at these positions come after the first `taken` that were found.
pub spec fn is_next(trace: Trace, found: [Object], taken: Int, first: Int, size: Int) -> Bool {
  0 <= taken <= taken + size <= found.size
    and 0 <= first
    and first + size <= trace.order.size
    and found[taken..taken + size] == trace.order[first..first + size]
}

// Takes `size` objects from the first span, and leaves `rest` of it.
pub proof fn split(
  spans: [Span],
  trace: Trace,
  found: [Object],
  taken: Int,
  size: Int,
  rest: Span,
) {
  require is_queue(spans, trace, found, taken), spans.size > 0, 0 < size < spans[0].size
  require rest.first == spans[0].first + size, rest.size == spans[0].size - size
  claim is_queue([rest] + spans[1..], trace, found, taken + size)

  pop(spans, trace, found, taken)
}
