// Why each of a rerun's ways to scan does what the ideal mark does.
part of rerun

// It's a mark of the trace's heap, with the shortcuts from these sources.
spec fn is_rerun(mark: Mark, trace: Trace, sources: Sources) -> Bool {
  identical(mark, with_shortcuts(trace, sources.shortcuts))
    and every shortcut in sources.shortcuts {
      shortcut.from < trace.order.size and shortcut.to < trace.order.size
    }
}

spec fn Rerun.scans(self) -> Int { @stopwatch.scanned + @progress.logged }

spec fn Rerun.queued(self) -> [Span] {
  if @progress.head <= @progress.tail <= @spans.size {
    @spans[@progress.head..@progress.tail]
  } else {
    []
  }
}

spec fn Rerun.has_queue(self) -> Bool { holds_queue(@spans, @progress, @trace, @found, @taken) }

spec fn Rerun.is_sound(self) -> Bool {
  identical(@crossings.lookup.trace, @trace)
    and is_rerun(@stopwatch.mark, @trace, @sources)
    and holds_mark(@spans, @marked, @progress, @trace, @found, @taken)
    and is_logged(@log, @progress.logged, @stopwatch.mark, @stopwatch.scanned)
    and has_all_before(@trace, @found, @settled)
}

// All that has left the queue has been scanned.
spec fn Rerun.is_between_spans(self) -> Bool {
  @is_sound() and @taken == @scans() and @found == @stopwatch.mark.found(@scans())
}

spec fn Rerun.is_part_of(self, before: Rerun) -> Bool {
  identical(@trace, before.trace)
    and identical(@stopwatch.mark, before.stopwatch.mark)
    and identical(@stopwatch.counts, before.stopwatch.counts)
}

// It's in the middle of the same scan as before, and has got this far with it.
spec fn Rerun.has_found(self, before: Rerun, found: [Object]) -> Bool {
  @is_sound()
    and @is_part_of(before)
    and @scans() == before.scans()
    and @taken == before.taken
    and @found == found
}

spec fn holds_queue(
  spans: [Span],
  progress: Progress,
  trace: Trace,
  found: [Object],
  taken: Int,
) -> Bool {
  progress.head <= progress.tail <= spans.size
    and is_queue(spans[progress.head..progress.tail], trace, found, taken)
    and progress.discovered == found.size
}

spec fn holds_mark(
  spans: [Span],
  marked: [u8],
  progress: Progress,
  trace: Trace,
  found: [Object],
  taken: Int,
) -> Bool {
  holds_queue(spans, progress, trace, found, taken) and are_marked(marked, trace, found)
}

// It's where the ideal mark is after the scans that have been timed or logged.
spec fn has_come_to(
  progress: Progress,
  spans: [Span],
  marked: [u8],
  log: [u32],
  trace: Trace,
  stopwatch: Stopwatch,
) -> Bool {
  scans = stopwatch.scanned + progress.logged
  is_logged(log, progress.logged, stopwatch.mark, stopwatch.scanned)
    and holds_mark(spans, marked, progress, trace, stopwatch.mark.found(scans), scans)
}

// The log has the ideal mark's counts, for the scans after those that have been timed.
spec fn is_logged(log: [u32], logged: Int, mark: Mark, timed: Int) -> Bool {
  0 <= logged <= log.size
    and timed + logged <= mark.order().size
    and are_discovered(log[..logged], mark, timed)
}

// The marked positions are those of the objects that have been found.
spec fn are_marked(marked: [u8], trace: Trace, found: [Object]) -> Bool {
  every position in 0..trace.order.size {
    windows.holds(marked, position) == found.has(trace.order[position])
  }
}

spec fn has_all_before(trace: Trace, found: [Object], end: Int) -> Bool {
  every position in 0..min(end, trace.order.size) { found.has(trace.order[position]) }
}

spec fn has_none_between(trace: Trace, found: [Object], first: Int, end: Int) -> Bool {
  every position in max(first, 0)..min(end, trace.order.size) {
    not found.has(trace.order[position])
  }
}

// This object's references lead to what's been found, or to its own children or those of the
// objects before it, from `first` on.
spec fn finds_only_children(trace: Trace, found: [Object], first: Int, position: Int) -> Bool {
  opaque

  every object in trace.targets(position) {
    found.has(object)
      or trace.between(trace.first_child(first), trace.first_child(position + 1)).has(object)
  }
}

spec fn find_only_children(trace: Trace, found: [Object], first: Int, size: Int) -> Bool {
  every position in first..first + size { finds_only_children(trace, found, first, position) }
}

proof fn starts_with_roots(mark: Mark, trace: Trace) {
  require identical(mark.heap, trace.heap)
  claim trace.root_count <= trace.order.size and mark.found(0) == trace.order[..trace.root_count]

  ideal.found_in_order(Mark { heap: trace.heap }, 0)
}

proof fn scan_without_links(mark: Mark, trace: Trace, sources: Sources, scans: Int, position: Int) {
  require is_rerun(mark, trace, sources), sources.has_none(position, 1)
  require is_next(trace, mark.found(scans), scans, position, 1)
  claim mark.found(scans + 1) == with_all(mark.found(scans), trace.targets(position))

  scan_source(trace, sources.shortcuts, scans, position)
}

proof fn scan_source(trace: Trace, shortcuts: [Shortcut], scans: Int, position: Int) {
  spec mark = with_shortcuts(trace, shortcuts)
  spec own = shortcuts.filter(shortcut => shortcut.from == position)

  require 0 <= position < trace.order.size,
    0 <= scans < mark.found(scans).size,
    mark.found(scans)[scans] == trace.order[position]
  require every shortcut in shortcuts { shortcut.from < trace.order.size }

  claim mark.found(scans + 1) == with_all(
    with_all(mark.found(scans), trace.targets(position)),
    own.map(shortcut => shortcut.link(trace).to),
  )

  links_from(trace, shortcuts, position)
  ideal.follow_both(
    mark.found(scans),
    trace.targets(position),
    own.map(shortcut => shortcut.link(trace).to),
  )
}

proof fn links_from(trace: Trace, shortcuts: [Shortcut], source: Int) {
  require 0 <= source < trace.order.size,
    every shortcut in shortcuts { shortcut.from < trace.order.size }
  decreases shortcuts.size
  claim shortcuts
      .map(shortcut => shortcut.link(trace))
      .filter(link => link.from == trace.order[source])
      .map(link => link.to)
    == shortcuts
      .filter(shortcut => shortcut.from == source)
      .map(shortcut => shortcut.link(trace).to)

  marking.order_is_distinct(trace)
  if shortcuts.last() is some(last) { links_from(trace, shortcuts[..shortcuts.size - 1], source) }
}

proof fn children_have_parents(trace: Trace, found: [Object], first: Int, end: Int) {
  require 0 <= first <= end <= trace.order.size
  require every position in first..end { found.has(trace.order[position]) }
  claim has_parents(trace, found, trace.first_child(first), trace.first_child(end))

  prove every parent in 0..trace.order.size {
    (parent >= first or trace.first_child(parent + 1) <= trace.first_child(first))
      and (parent < end or trace.first_child(parent) >= trace.first_child(end))
  } by {
    if parent < first { marking.children_in_order(trace, parent + 1, first) }
  }
}

// Everything is marked that the first mark had discovered when it got to `first`.
proof fn caught_up(trace: Trace, found: [Object], first: Int, size: Int) {
  require 0 <= first, size >= 0, first + size <= trace.order.size
  require has_all_before(trace, found, trace.first_child(first))
  claim every position in first..first + size {
    finds_only_children(trace, found, first, position)
  } by {
    unfold finds_only_children(trace, found, first, position)
    marking.children_are_fresh(trace, position)
  }
}

// Its one cross reference to a deep object, if it has any, leads to one that's been found.
proof fn finds_nothing_aside(trace: Trace, found: [Object], first: Int, position: Int, other: Int) {
  require 0 <= first <= position < trace.order.size,
    has_all_before(trace, found, trace.shallow_count)
  require not trace.is_crossing(position)
    or (0 <= other < trace.order.size
      and leads_only_to(trace, position, other)
      and found.has(trace.order[other]))
  claim finds_only_children(trace, found, first, position)

  if not trace.is_crossing(position) { leads_nowhere_else(trace, position) }
  marking.children_in_order(trace, first, position)
}

proof fn finds_nothing_back(trace: Trace, found: [Object], first: Int, position: Int) {
  require 0 <= first <= position < trace.order.size,
    has_all_before(trace, found, trace.shallow_count)
  require leads_only_back(trace, position), has_parents(trace, found, position, position + 1)
  claim finds_only_children(trace, found, first, position)

  prove every parent in 0..trace.order.size {
    if trace.is_parent(parent, position) and leads_only_to(trace, position, parent) {
      finds_only_children(trace, found, first, position)
    }
  } by {
    finds_nothing_aside(trace, found, first, position, parent)
  }
}

proof fn follow_children(trace: Trace, found: [Object], position: Int) {
  require 0 <= position < trace.order.size
  require every object in trace.targets(position) {
    found.has(object) or trace.children(position).has(object)
  }

  claim with_all(found, trace.targets(position)) == with_all(found, trace.children(position))

  marking.children_are_fresh(trace, position)
  ideal.follow_fewer(trace.order[..trace.first_child(position)], found, trace.targets(position))
}

proof fn follow_crossing(trace: Trace, found: [Object], position: Int, crossing: Crossing) {
  spec (first, end) = (trace.first_child(position), trace.first_child(position + 1))
  spec middle = first + crossing.children_before

  require 0 <= position < trace.order.size, crossing.is_all_of(trace, position)
  require has_all_before(trace, found, trace.shallow_count)

  claim crossing.target < trace.order.size and middle <= end
  claim with_all(found, trace.targets(position)) == with_all(
    with_one(with_all(found, trace.between(first, middle)), trace.order[crossing.target]),
    trace.between(middle, end),
  )

  shallow = trace.between(0, trace.shallow_count)
  kept = crossing.among_children(trace, position, end)
  target = trace.order[crossing.target]
  ideal.follow_fewer(shallow, found, trace.targets(position))
  ideal.follow_fewer(shallow, found, kept)
  prove ideal.fresh(shallow, trace.targets(position)) == ideal.fresh(shallow, kept)
  prove kept == trace.between(first, middle) + [target] + trace.between(middle, end)
  ideal.follow_both(found, trace.between(first, middle) + [target], trace.between(middle, end))
}

// Whether a position is in a range is all that decides whether its object is.
proof fn is_between(trace: Trace, first: Int, end: Int) {
  require 0 <= first <= end <= trace.order.size
  claim every position in 0..trace.order.size {
    trace.between(first, end).has(trace.order[position]) == (first <= position < end)
  } by {
    marking.order_is_distinct(trace)
  }
}

proof fn follow_unmarked(trace: Trace, found: [Object], first: Int, end: Int) {
  require 0 <= first <= end <= trace.order.size, has_none_between(trace, found, first, end)
  claim with_all(found, trace.between(first, end)) == found + trace.between(first, end)

  marking.order_is_distinct(trace)
  ideal.follow_unknown(found, trace.between(first, end))
}

// The next `size` objects each discover all of their children, and nothing else.
spec fn can_scan_together(
  mark: Mark,
  trace: Trace,
  sources: Sources,
  scans: Int,
  first: Int,
  size: Int,
) -> Bool {
  is_rerun(mark, trace, sources)
    and sources.has_none(first, size)
    and is_next(trace, mark.found(scans), scans, first, size)
    and find_only_children(trace, mark.found(scans), first, size)
    and has_none_between(
      trace,
      mark.found(scans),
      trace.first_child(first),
      trace.first_child(first + size),
    )
}

proof fn scan_some_together(
  mark: Mark,
  trace: Trace,
  sources: Sources,
  scans: Int,
  first: Int,
  size: Int,
  count: Int,
) {
  spec (start, end) = (trace.first_child(first), trace.first_child(first + count))

  require can_scan_together(mark, trace, sources, scans, first, size), 0 <= count <= size
  decreases count

  claim start <= end <= trace.order.size
  claim mark.found(scans + count) == mark.found(scans) + trace.between(start, end)

  marking.children_in_order(trace, first, first + count)
  marking.children_in_order(trace, first + count, first + size)
  if count > 0 {
    scan_some_together(mark, trace, sources, scans, first, size, count - 1)
    (position, found) = (first + count - 1, mark.found(scans + count - 1))
    middle = trace.first_child(position)
    marking.children_are_fresh(trace, position)
    scan_without_links(mark, trace, sources, scans + count - 1, position)
    prove finds_only_children(trace, mark.found(scans), first, position)
    prove trace.between(start, end) == trace.between(start, middle) + trace.children(position)
    follow_children(trace, found, position)
    follow_unmarked(trace, found, middle, end)
  }
}

proof fn scan_all_together(
  mark: Mark,
  trace: Trace,
  sources: Sources,
  scans: Int,
  first: Int,
  size: Int,
) {
  spec (start, end) = (trace.first_child(first), trace.first_child(first + size))

  require can_scan_together(mark, trace, sources, scans, first, size)

  claim start <= end <= trace.order.size and scans + size <= mark.order().size
  claim mark.found(scans + size) == mark.found(scans) + trace.between(start, end)
  claim has_parents(trace, mark.found(scans), start, end)
  claim every at in scans..scans + size {
    mark.found(at).size == mark.found(scans).size + trace.first_child(first + at - scans) - start
      and start <= trace.first_child(first + at - scans) <= end
  } by {
    scan_some_together(mark, trace, sources, scans, first, size, at - scans)
    marking.children_in_order(trace, first + at - scans, first + size)
  }

  scan_some_together(mark, trace, sources, scans, first, size, size)
  ideal.found_in_order(mark, scans)

  children_have_parents(trace, mark.found(scans), first, first + size)
}

// These children are the ones in a range that haven't been found. There may be none.
spec fn are_unmarked(children: Span, trace: Trace, found: [Object], first: Int, end: Int) -> Bool {
  (children.size == 0 or (first <= children.first and children.first + children.size <= end))
    and every position in max(first, 0)..min(end, trace.order.size) {
      found.has(trace.order[position])
        != (children.first <= position < children.first + children.size)
    }
}

spec fn objects_of(children: Span, trace: Trace) -> [Object] {
  if children.size > 0 { children.objects(trace) } else { [] }
}

proof fn follow_run(children: Span, trace: Trace, found: [Object], first: Int, end: Int) {
  require 0 <= first <= end <= trace.order.size, are_unmarked(children, trace, found, first, end)
  claim with_all(found, trace.between(first, end)) == found + objects_of(children, trace)

  if children.size == 0 {} else {
    (before, run, after) = (
      trace.between(first, children.first),
      children.objects(trace),
      trace.between(children.end(), end),
    )
    prove trace.between(first, end) == before + run + after
    ideal.follow_both(found, before + run, after)
    ideal.follow_known(found, before)
    follow_unmarked(trace, found, children.first, children.end())
    ideal.follow_known(found + run, after)
  }
}

// The next object discovers a run of its children, then an earlier object, and then another run.
proof fn scan_upward(
  mark: Mark,
  trace: Trace,
  sources: Sources,
  scans: Int,
  position: Int,
  crossing: Crossing,
  earlier: Span,
  later: Span,
) {
  spec (first, end) = (trace.first_child(position), trace.first_child(position + 1))
  spec (found, middle) = (mark.found(scans), first + crossing.children_before)

  require is_rerun(mark, trace, sources),
    sources.has_none(position, 1),
    is_next(trace, found, scans, position, 1)
  require crossing.is_all_of(trace, position), has_all_before(trace, found, trace.shallow_count)
  require crossing.target < position, not found.has(trace.order[crossing.target])
  require are_unmarked(earlier, trace, found, first, middle),
    are_unmarked(later, trace, found, middle, end)

  claim mark.found(scans + 1)
    == found
      + objects_of(earlier, trace)
      + trace.between(crossing.target, crossing.target + 1)
      + objects_of(later, trace)
  claim every other in 0..trace.order.size {
    mark.found(scans + 1).has(trace.order[other])
      == (found.has(trace.order[other]) or first <= other < end or other == crossing.target)
  }

  claim has_parents(trace, found, first, end) and scans < mark.order().size
  claim first <= middle <= end <= trace.order.size

  target = trace.order[crossing.target]
  marking.children_are_fresh(trace, position)
  scan_without_links(mark, trace, sources, scans, position)
  follow_crossing(trace, found, position, crossing)
  is_between(trace, first, middle)
  is_between(trace, middle, end)
  is_between(trace, crossing.target, crossing.target + 1)
  prove trace.between(crossing.target, crossing.target + 1) == [target]
  follow_run(earlier, trace, found, first, middle)
  prove not with_all(found, trace.between(first, middle)).has(target)
  follow_run(later, trace, with_all(found, trace.between(first, middle)) + [target], middle, end)
  ideal.found_in_order(mark, scans)
  children_have_parents(trace, found, position, position + 1)
}

spec fn spans_of(children: Span) -> [Span] {
  if children.size > 0 { [children] } else { [] }
}

proof fn queue_run(spans: [Span], trace: Trace, found: [Object], taken: Int, children: Span) {
  require is_queue(spans, trace, found, taken),
    children.size == 0 or children.is_sound(trace, found)
  claim is_queue(spans + spans_of(children), trace, found + objects_of(children, trace), taken)
}

proof fn queue_three(
  spans: [Span],
  trace: Trace,
  found: [Object],
  taken: Int,
  earlier: Span,
  target: Span,
  later: Span,
) {
  require is_queue(spans, trace, found, taken), target.size == 0, target.first < trace.order.size
  require earlier.size == 0 or earlier.is_sound(trace, found),
    later.size == 0 or later.is_sound(trace, found)
  claim is_queue(
    spans + spans_of(earlier) + [target] + spans_of(later),
    trace,
    found + objects_of(earlier, trace) + target.objects(trace) + objects_of(later, trace),
    taken,
  )

  queue_run(spans, trace, found, taken, earlier)
  queue_run(
    spans + spans_of(earlier) + [target],
    trace,
    found + objects_of(earlier, trace) + target.objects(trace),
    taken,
    later,
  )
}

spec fn is_window(marked: [u8], window: u64, base: Int) -> Bool {
  every position in base..base + 64 {
    has_bit(window, position - base) == windows.holds(marked, position)
  }
}

spec fn is_run(run: u64, first: Int, count: Int) -> Bool {
  0 <= first
    and first + count <= 64
    and every k in 0..64 { has_bit(run, k) == (first <= k < first + count) }
}

proof fn are_all_unmarked(marked: [u8], window: u64, run: u64, first: u32, count: Int) {
  require is_window(marked, window, first / 32 * 32),
    is_run(run, first % 32, count),
    (window & run) == 0
  claim every position in first..first + count { not windows.holds(marked, position) }
}

// The run has the positions in a range that the window leaves unmarked.
proof fn is_left(
  marked: [u8],
  trace: Trace,
  found: [Object],
  window: u64,
  run: u64,
  children: Span,
  first: Int,
  end: Int,
  base: Int,
) {
  require are_marked(marked, trace, found),
    is_window(marked, window, base),
    base <= first <= end <= base + 64
  require is_run(run, children.first - base, children.size)
  require every k in 0..64 {
    has_bit(run, k) == (first <= base + k < end and not has_bit(window, k))
  }

  claim are_unmarked(children, trace, found, first, end)

  if children.size > 0 {
    prove has_bit(run, children.first - base)
      and has_bit(run, children.first + children.size - 1 - base)
  }
}
