// Marks a heap again, with shortcuts.
//
// This works on the positions of the first mark's trace, and its queue holds *spans* of consecutive
// positions. A span's children are a span too. So unless some of them are marked already, or a
// cross reference or a shortcut would discover something, several objects are scanned in one step.
part proofs/rerun

import masks
import ./crossings {
  Crossing, Crossings, leads_nowhere_else, leads_only_back, leads_only_there, leads_only_to,
}
import ./forest
import ./heap { Object }
import ./ideal { Link, Mark, with_all, with_one }
import ./keepers { is_on_way }
import ./lookup { run_size }
import ./marking { Trace }
import ./mine { Mine }
import ./sources { Sources }
import ./spans as queue { Span, has_parents, is_next, is_queue }
import ./timing { Stopwatch, Timing, Workers, are_discovered, are_timings }
import ./windows

// An extra reference, which is followed after its *source's* own. Its ends are positions. `steps`
// is how many references the mark would otherwise follow to get to its target. If the source is a
// keeper, `field` is the index of the first of those among its references.
pub data Shortcut { from: u32, to: u32, steps: u32, field: u32? = none }

// The ideal mark of the trace's heap, with these shortcuts added to it.
pub spec fn with_shortcuts(trace: Trace, shortcuts: [Shortcut]) -> Mark {
  Mark { heap: trace.heap, links: shortcuts.map(shortcut => shortcut.link(trace)) }
}

// It starts at the root that its target was discovered from.
pub spec fn Shortcut.goes_down(self, trace: Trace) -> Bool {
  @from < trace.root_count and forest.leads_to(trace, @from, @to)
}

// It ends at an object which its source already keeps alive.
pub spec fn Shortcut.is_harmless(self, trace: Trace) -> Bool { forest.owns(trace, @from, @to) }

// It starts at a root. If some objects are the user's, it starts instead at one of those, and names
// a field of that object's which is on the mark's way to its target.
pub spec fn Shortcut.starts_rightly(self, trace: Trace, mine: Mine?) -> Bool {
  own = mine else return @from < trace.root_count
  @field is some(index) and is_on_way(trace, own, @from, index, @to)
}

pub spec fn Shortcut.link(self, trace: Trace) -> Link {
  Link { from: trace.order.get(@from) else 0, to: trace.order.get(@to) else 0 }
}

// The most objects that are scanned in one step, and the most children that they can have.
const step_size = 16
const most_children = 32

const log_size = 4096

// What changes at every step.
data Progress {
  head: Size = 0,  // The queue is this part of `Rerun.spans`.
  tail: Size = 0,
  logged: Size = 0,
  discovered: u32 = 0,
}

type Rerun {
  trace: read Trace,
  crossings: read Crossings,
  sources: read Sources,
  stopwatch: Stopwatch,
  most_spans: Int,
  progress: Progress = Progress {},
  spans: List<Span> = [],
  marked: List<u8>,  // A bit for each position.

  // Every position before this one is marked. It may lag behind.
  settled: u32 = 0,

  // How many more objects can be looked up in the heap before it's time to load ahead again.
  loaded_ahead: Int = 0,

  // How many objects had been discovered before each of the latest scans, which haven't been timed.
  log: List<u32> = List.filled(log_size + step_size, 0),

  // The objects that have been discovered, and how many of them have left the queue.
  found: ProofOnly<List<Object>> = proof_only([]),
  taken: ProofOnly<Int> = proof_only(0),
}

// A rerun's queue outgrew the room that it was allowed.
pub data Crowded {}

// Returns the mark's timing for each number of workers. It gives up if it has to make room in a
// queue of more than `most_spans`.
pub fn run(
  trace: Trace,
  crossings: Crossings,
  shortcuts: [Shortcut],
  counts: [Workers],
  most_spans: Int = Int.max_value(),
) -> List<Timing> {
  spec mark = with_shortcuts(trace, shortcuts)
  proved require identical(crossings.lookup.trace, trace)

  claim if succeeds { are_timings(result, mark, counts) }

  // That mark scans the same objects as the first, once each.
  claim if succeeds {
    ideal.is_distinct(mark.order())
      and every object: Object { mark.order().has(object) == trace.order.has(object) }
  }

  claim if succeeds {
    every timed in result { timed.busy == trace.order.size }
  }

  size = trace.order.size
  if shortcuts.any(shortcut => shortcut.from >= size or shortcut.to >= size) {
    panic("a shortcut leads from one reachable object to another")
  }

  sources = Sources.new(shortcuts)
  var rerun = Rerun {
    trace,
    crossings,
    sources,
    stopwatch: Stopwatch.new(proof_only(mark), counts),
    most_spans,
    marked: windows.empty(size),
  }

  rerun.scan_roots()
  rerun.scan_queue()
  rerun.time_log()
  proof queue.is_empty(rerun.queued(), trace, rerun.found, rerun.taken)
  proof ideal.found_in_order(mark, rerun.scans())
  proof ideal.scans_the_same(mark)

  rerun.stopwatch.timings()
}

fn Rerun.scan_roots(edit self) {
  spec trace = old @trace
  spec mark = old @stopwatch.mark
  proved require @is_sound() and @found.size == 0 and @scans() == 0
  claim if succeeds { @is_between_spans() and @is_part_of(old self) }

  root_count = u32(@trace.root_count)
  proof starts_with_roots(mark, trace)
  prove has_parents(trace, @found, 0, root_count) by {
    prove every parent in 0..trace.order.size { trace.first_child(parent) >= root_count } by {
      marking.children_in_order(trace, parent, parent)
    }
  }

  proof follow_unmarked(trace, @found, 0, root_count)
  @discover_children(0, root_count)
  (@progress.head, @taken) = (@progress.tail, proof_only(root_count))

  for root in u32(0)..root_count {
    // The roots have all left the queue, and are scanned from here.
    invariant @is_sound() and @is_part_of(old self) and @taken == root_count
    invariant @scans() == root and @found == mark.found(root)

    proof ideal.found_grows(mark, 0, root)
    @scan_with_shortcuts(root)
  }
}

inline fn Rerun.scan_with_shortcuts(edit self, position: u32) {
  spec trace = old @trace
  spec mark = old @stopwatch.mark
  spec scans = (old self).scans()
  proved require @is_sound() and @found == mark.found(scans) and scans < @found.size
  proved require position < trace.order.size and @found[scans] == trace.order[position]
  claim if succeeds {
    @is_sound() and @is_part_of(old self) and @taken == old @taken and @scans() == scans + 1
  }

  claim if succeeds { @found == mark.found(scans + 1) }

  sources = @sources
  proof scan_source(trace, sources.shortcuts, scans, position)
  @scan_one(position)
  if sources.has_any(position, 1) {
    @follow_shortcuts(sources.shortcuts_from(position))
  } else {
    proof filter_none(sources.shortcuts, shortcut => shortcut.from == position)
  }
}

fn Rerun.follow_shortcuts(edit self, shortcuts: [Shortcut]) {
  spec targets = shortcuts.map(shortcut => shortcut.link(old @trace).to)
  proved require @is_sound() and every shortcut in shortcuts { shortcut.to < @trace.order.size }
  claim if succeeds { @has_found(old self, with_all(old @found, targets)) }

  for index, shortcut in shortcuts {
    invariant @has_found(old self, with_all(old @found, targets[..index]))

    @discover(shortcut.to, is_child: false)
  }
}

fn Rerun.scan_queue(edit self) {
  proved require @is_between_spans()
  claim if succeeds {
    @is_between_spans() and @is_part_of(old self) and @progress.head == @progress.tail
  }

  while @progress.head < @progress.tail {
    invariant @is_between_spans() and @is_part_of(old self)

    if @progress.logged >= log_size { @time_log() }
    if @progress.tail + step_size > @spans.size { @make_room() }

    if @has_marked_shallow() {
      spec scans = @scans()
      @progress = scan_quickly(
        @trace.first_children,
        @crossings,
        @sources,
        proof_only(@stopwatch),
        @progress,
        edit @spans,
        edit @marked,
        edit @log,
      )
      (@found, @taken) = (proof_only(@stopwatch.mark.found(@scans())), proof_only(@scans()))
      proof ideal.found_grows(@stopwatch.mark, scans, @scans())
      if @progress.head == @progress.tail { break }
    }

    @scan_span()
  }
}

// Scans spans until one needs more care, or there's no room in `spans` or `log`.
simd fn scan_quickly(
  first_children: [u32],
  crossings: Crossings,
  sources: Sources,
  stopwatch: ProofOnly<Stopwatch>,
  start: Progress,
  edit spans: [Span],
  edit marked: [u8],
  edit log: [u32],
) -> Progress {
  spec trace = crossings.lookup.trace
  spec mark = stopwatch.mark
  spec timed = stopwatch.scanned
  require log.size == log_size + step_size, start.tail <= spans.size
  proved require identical(first_children, trace.first_children) and is_rerun(mark, trace, sources)
  proved require has_all_before(trace, mark.found(timed + start.logged), trace.shallow_count)
  proved require has_come_to(start, spans, marked, log, trace, stopwatch)
  claim has_come_to(result, spans, marked, log, trace, stopwatch) and result.logged >= start.logged

  var head = start.head, tail = start.tail, logged = start.logged, discovered = start.discovered
  while head < tail and tail + 3 < spans.size and logged < log_size {
    spec progress = Progress { head, tail, logged, discovered }

    invariant has_come_to(progress, spans, marked, log, trace, stopwatch) and logged >= start.logged

    Span { first, size } = spans[head]
    if size > step_size or Int(first) + step_size >= first_children.size { break }

    ahead = first_children[first..Int(first) + step_size + 1]
    first_child = ahead[0]
    count = ahead[max(size, 1)] - first_child
    if count > most_children or sources.has_any(first, max(size, 1)) { break }

    spec scans = timed + logged
    spec (found, rest) = (mark.found(scans), spans[head + 1..tail])
    proof queue.pop(spans[head..tail], trace, found, scans)
    prove spans[head..tail][1..] == rest
    proof ideal.found_grows(mark, timed + start.logged, scans)
    prove has_all_before(trace, found, trace.shallow_count)

    // A list's next nodes come a little later in the trace.
    first_children.prefetch(Int(first_child) + 128)
    window = windows.load(marked, first_child / 32 * 4)
    children = windows.run(first_child % 32, count)
    if size > 0 {
      if (window & children) != 0
          or not lead_nowhere_new(crossings, marked, proof_only(found), first, size) {
        break
      }

      proof are_all_unmarked(marked, window, children, first_child, count)
      proof scan_all_together(mark, trace, sources, scans, first, size)
      proof is_between(trace, first_child, first_child + count)
      mark_run(edit marked, window, children, first_child, proof_only(count))
      log_step(ahead, discovered, edit log[logged..logged + step_size])
      span = Span { first: first_child, size: count }
      tail = push_children(edit spans, proof_only(head + 1), tail, span)
      proof queue_run(rest, trace, found, scans + size, span)
      discovered += count
      logged += size
    } else {
      // This is how the mark goes up a doubly linked list.
      if not crossings.has(first) { break }
      crossing = crossings.only(first) else break
      if crossing.target >= first { break }
      prove crossing.children_before <= count by { unfold crossing.is_all_of(trace, first) }
      before = windows.run(first_child % 32, crossing.children_before)
      (earlier_run, later_run) = (before & ~window, children & ~before & ~window)
      if not (is_one_run(earlier_run) & is_one_run(later_run))
          or windows.has(marked, crossing.target) {
        break
      }

      (earlier, later) = (span_of(earlier_run, first_child), span_of(later_run, first_child))
      spec target = Span { first: crossing.target, size: 0 }
      spec (base, middle, end) =
        (first_child / 32 * 32, first_child + crossing.children_before, first_child + count)
      prove every k in 0..64 {
        has_bit(earlier_run, k) == (has_bit(before, k) and not has_bit(window, k))
          and has_bit(later_run, k)
            == (has_bit(children, k) and not has_bit(before, k) and not has_bit(window, k))
      }

      proof is_left(marked, trace, found, window, earlier_run, earlier, first_child, middle, base)
      proof is_left(marked, trace, found, window, later_run, later, middle, end, base)
      proof scan_upward(mark, trace, sources, scans, first, crossing, earlier, later)
      proof queue_three(rest, trace, found, scans + 1, earlier, target, later)

      first_children.prefetch(Int(first) - 128)
      mark_run(edit marked, window, children, first_child, proof_only(count))
      windows.add(edit marked, crossing.target)
      log[logged] = discovered
      tail = push_children(edit spans, proof_only(head + 1), tail, earlier)
      spans[tail] = Span { first: crossing.target, size: 0 }
      prove spans[head + 1..tail + 1] == rest + spans_of(earlier) + [target]
      tail = push_children(edit spans, proof_only(head + 1), tail + 1, later)
      discovered += earlier.size + later.size + 1
      logged += 1
    }

    head += 1
  }

  Progress { head, tail, logged, discovered }
}

// Adds some children to the queue that begins at `head`, unless there are none, and returns its new
// tail. It takes no branch.
inline fn push_children(
  edit spans: [Span],
  head: ProofOnly<Int>,
  tail: Size,
  children: Span,
) -> Size {
  proved require 0 <= head <= tail
  claim head <= result <= spans.size
    and spans[head..result] == (old spans)[head..tail] + spans_of(children)

  spans[tail] = children
  tail + Int(children.size > 0)
}

// Marks `count` positions from `first` on, which are the bits of `run` in their window.
inline fn mark_run(edit marked: [u8], window: u64, run: u64, first: u32, count: ProofOnly<Int>) {
  proved require is_window(marked, window, first / 32 * 32) and is_run(run, first % 32, count)
  claim every position: Int {
    windows.holds(marked, position)
      == (windows.holds(old marked, position) or first <= position < first + count)
  }

  windows.store(edit marked, first / 32 * 4, window | run)
}

// Returns true if all the deep objects that these have cross references to are known to be marked.
inline fn lead_nowhere_new(
  crossings: Crossings,
  marked: [u8],
  found: ProofOnly<List<Object>>,
  first: u32,
  size: u32,
) -> Bool {
  spec trace = crossings.lookup.trace
  proved require are_marked(marked, trace, found)
    and has_all_before(trace, found, trace.shallow_count)
  proved require first + size <= trace.order.size and has_parents(trace, found, first, first + size)
  claim if result { find_only_children(trace, found, first, size) }

  var aside = crossings.leading_aside(first, size)
  prove every position in first..first + size {
    has_bit(aside, position - first) or finds_only_children(trace, found, first, position)
  } by {
    // One whose bit is clear can only refer back to its parent, which is marked.
    if trace.is_crossing(position) { finds_nothing_back(trace, found, first, position) }
  }

  while aside != 0 {
    invariant every k in size..64 { not has_bit(aside, k) }
    invariant every position in first..first + size {
      has_bit(aside, position - first) or finds_only_children(trace, found, first, position)
    }

    source = first + u32(masks.first_set_bit(aside))
    crossing = crossings.only(source) else return false
    if not windows.has(marked, crossing.target) { return false }
    proof if trace.is_crossing(source) { leads_only_there(trace, source, crossing) }
    proof finds_nothing_aside(trace, found, first, source, crossing.target)
    aside = masks.clear_first_set_bit(aside)
  }

  true
}

// Returns whether the bits that are set are all next to each other.
inline fn is_one_run(mask: u64) -> Bool {
  claim if result { is_run(mask, mask.trailing_zeros() % 64, mask.count_ones()) }

  (((mask | (mask -% 1)) +% 1) & mask) == 0
}

// Returns the span for a run of bits in the window that has this position.
inline fn span_of(run: u64, position: u32) -> Span {
  Span { first: position / 32 * 32 + u32(run.trailing_zeros() % 64), size: u32(run.count_ones()) }
}

// It's quicker to log a whole step's worth, and to write over the extra ones later. The offset may
// be negative, so the sums are meant to wrap.
inline fn log_step(first_children: [u32], discovered: u32, edit log: [u32]) {
  require first_children.size >= step_size, log.size == step_size
  claim every at in 0..step_size {
    count = discovered + first_children[at] - first_children[0]
    if 0 <= count <= u32.max_value() { log[at] == count }
  }

  offset = discovered -% first_children[0]
  for index in 0..step_size { log[index] = first_children[index] +% offset }
}

// Scans up to a step's worth of the first span, whatever it holds.
simd fn Rerun.scan_span(edit self) {
  spec mark = old @stopwatch.mark
  spec scans = (old self).scans()
  proved require @is_between_spans() and @progress.head < @progress.tail
  claim if succeeds { @is_between_spans() and @is_part_of(old self) }

  were_children = @spans[@progress.head].size > 0
  (first, size) = @take_step()
  if were_children and @scan_together(first, size) { return }
  for position in first..first + size {
    invariant @scans() == scans + position - first and @found == mark.found(@scans())

    proof ideal.found_grows(mark, scans, @scans())
    @scan_with_shortcuts(position)
  }
}

// Takes up to a step's worth from the first span. Returns its first position, and its size.
inline fn Rerun.take_step(edit self) -> (u32, u32) {
  proved require @is_sound() and @progress.head < @progress.tail
  claim @is_sound()
    and @is_part_of(old self)
    and @scans() == (old self).scans()
    and @found == old @found
  claim 0 < result.1 <= step_size and @taken == old @taken + result.1
  claim is_next(@trace, @found, old @taken, result.0, result.1)
  claim if (old @spans)[old @progress.head].size > 0 {
    has_parents(@trace, @found, result.0, result.0 + result.1)
  }

  spec before = @queued()
  proof queue.pop(before, @trace, @found, @taken)
  span = @spans[@progress.head]
  first_children = @trace.first_children[span.first..]
  var size = min(max(span.size, 1), step_size)
  while size > 1 and first_children[size] - first_children[0] > most_children { size /= 2 }
  if span.size > size {
    rest = Span { first: span.first + size, size: span.size - size }
    @spans[@progress.head] = rest
    proof queue.split(before, @trace, @found, @taken, size, rest)
  } else {
    @progress.head += 1
  }

  @taken = proof_only(@taken + size)
  (span.first, size)
}

// Scans these objects if they discover all of their children and nothing else. Otherwise it does
// nothing, and returns false.
inline fn Rerun.scan_together(edit self, first: u32, size: u32) -> Bool {
  spec trace = old @trace
  spec mark = old @stopwatch.mark
  spec scans = (old self).scans()
  proved require @is_sound() and @found == mark.found(scans)
  proved require 0 < size <= step_size and is_next(trace, @found, scans, first, size)
  proved require has_parents(trace, @found, first, first + size)
  claim if succeeds {
    @is_sound() and @is_part_of(old self) and @taken == old @taken
  }

  claim if succeeds {
    @scans() == (if result { scans + size } else { scans }) and @found == mark.found(@scans())
  }

  ahead = @trace.first_children[first..]
  (first_child, count) = (ahead[0], ahead[size] - ahead[0])
  if count > most_children or ahead.size < step_size or @sources.has_any(first, size) {
    return false
  }

  window = windows.load(@marked, first_child / 32 * 4)
  children = windows.run(first_child % 32, count)
  if (window & children) != 0 { return false }
  if @is_caught_up(first) {
    proof caught_up(trace, @found, first, size)
  } else if not (@has_marked_shallow()
      and lead_nowhere_new(@crossings, @marked, @found, first, size)) {
    return false
  }

  proof are_all_unmarked(@marked, window, children, first_child, count)
  proof scan_all_together(mark, trace, @sources, scans, first, size)
  proof is_between(trace, first_child, first_child + count)
  if @progress.logged >= log_size { @time_log() }
  mark_run(edit @marked, window, children, first_child, proof_only(count))
  log_step(ahead, @progress.discovered, edit @log[@progress.logged..@progress.logged + step_size])
  if count > 0 { @queue_children(first_child, count) }
  @progress.logged += size
  true
}

// Until it has, there are cross references that only the heap has.
inline fn Rerun.has_marked_shallow(self) -> Bool { @settled >= @trace.shallow_count }

simd fn Rerun.scan_one(edit self, position: u32) {
  spec trace = old @trace
  spec mark = old @stopwatch.mark
  spec scans = (old self).scans()
  proved require @is_sound() and @found == mark.found(scans) and scans < @found.size
  proved require position < trace.order.size and @found[scans] == trace.order[position]
  claim if succeeds {
    @is_sound() and @is_part_of(old self) and @taken == old @taken and @scans() == scans + 1
  }

  claim if succeeds { @found == with_all(old @found, trace.targets(position)) }

  proof ideal.found_in_order(mark, scans)
  if @progress.logged >= log_size { @time_log() }
  @log[@progress.logged] = @progress.discovered
  @progress.logged += 1

  (first_child, end) = (@trace.first_children[position], @trace.first_children[position + 1])
  proof marking.children_are_fresh(trace, position)
  proof children_have_parents(trace, @found, position, position + 1)
  if @is_caught_up(position) or (@has_marked_shallow() and not @crossings.has(position)) {
    prove finds_only_children(trace, @found, position, position) by {
      if first_child <= @settled {} else {
        finds_nothing_aside(trace, @found, position, position, 0)
      }
    }

    proof follow_children(trace, @found, position)
    @discover_children(first_child, end)
  } else if @has_marked_shallow() and @crossings.only(position) is some(crossing) {
    proof follow_crossing(trace, @found, position, crossing)
    next_child = first_child + crossing.children_before
    @discover_children(first_child, next_child)
    @discover(crossing.target, is_child: false)
    @discover_children(next_child, end)
  } else {
    @look_up(position)
  }
}

// Follows an object's references in the heap.
inline fn Rerun.look_up(edit self, position: u32) {
  spec trace = old @trace
  spec all = (old @trace).targets(position)
  proved require @is_sound()
    and has_parents(trace, @found, trace.first_child(position), trace.first_child(position + 1))
  claim if succeeds { @has_found(old self, with_all(old @found, all)) }

  if @loaded_ahead == 0 { @load_ahead() }
  @loaded_ahead -= 1
  crossings = @crossings
  var targets = crossings.lookup.targets(position)
  while targets.next() is some(target) {
    invariant @has_found(old self, with_all(old @found, all[..targets.followed]))

    @discover(target.position, target.is_child)
  }
}

// Where one object has to be looked up in the heap, the next ones in the queue usually do too.
fn Rerun.load_ahead(edit self) {
  var positions = [u32(0); run_size], count = 0
  for span in @spans[@progress.head..@progress.tail].first_items(run_size) {
    for position in span.first..span.first + min(max(span.size, 1), u32(run_size - count)) {
      positions[count] = position
      count += 1
    }
  }

  @crossings.lookup.prefetch(positions[..count])
  @loaded_ahead = max(count, step_size)
}

// Returns whether everything is marked that the first mark had discovered when it got to this
// position. Its cross references found nothing new then, and so they can't now.
inline fn Rerun.is_caught_up(edit self, position: u32) -> Bool {
  proved require @is_sound()
  claim @has_found(old self, old @found) and result == (@trace.first_child(position) <= @settled)

  @settled = windows.first_missing(@marked, @settled)
  @trace.first_children[position] <= @settled
}

inline fn Rerun.discover_children(edit self, first: u32, end: u32) {
  spec children = (old @trace).between(first, end)
  proved require @is_sound()
    and first <= end <= @trace.order.size
    and has_parents(@trace, @found, first, end)
  claim if succeeds { @has_found(old self, with_all(old @found, children)) }

  for child in first..end { @discover(child, is_child: true) }
}

inline fn Rerun.discover(edit self, position: u32, is_child: Bool) {
  proved require @is_sound() and position < @trace.order.size
  proved require if is_child { has_parents(@trace, @found, position, position + 1) }
  claim if succeeds {
    @has_found(old self, with_one(old @found, @trace.order[position]))
  }

  if windows.has(@marked, position) { return }
  windows.add(edit @marked, position)
  proof is_between(@trace, position, position + 1)
  if is_child { @queue_children(position, 1) } else { @enqueue(Span { first: position, size: 0 }) }
}

inline fn Rerun.queue_children(edit self, first: u32, size: u32) {
  spec span = Span { first, size }
  proved require @has_queue() and size > 0 and span.is_sound(@trace, @found)
  claim if succeeds { @has_queue() and @found == old @found + span.objects(@trace) }

  if @progress.head < @progress.tail {
    last = @spans[@progress.tail - 1]
    if last.size > 0 and last.first + last.size == first {
      spec before = @queued()
      spec others = @spans[@progress.head..@progress.tail - 1]
      proof queue.push(before, @trace, @found, @taken, span)
      @spans[@progress.tail - 1].size += size
      @progress.discovered += size
      @found = proof_only(@found + span.objects(@trace))
      proof queue.merge(others, @trace, @found, @taken, last, span, @spans[@progress.tail - 1])
      return
    }
  }

  @enqueue(Span { first, size })
}

inline fn Rerun.enqueue(edit self, span: Span) {
  proved require @has_queue() and span.is_sound(@trace, @found)
  claim if succeeds { @has_queue() and @found == old @found + span.objects(@trace) }

  if @progress.tail == @spans.size { @make_room() }
  spec before = @queued()
  proof queue.push(before, @trace, @found, @taken, span)
  @spans[@progress.tail] = span
  @progress.tail += 1
  @progress.discovered += max(span.size, 1)
  @found = proof_only(@found + span.objects(@trace))
}

// Moves the queue to the front of `spans`, and sees that there's room behind it.
fn Rerun.make_room(edit self) {
  proved require @progress.head <= @progress.tail <= @spans.size
  claim @progress.head <= @progress.tail <= @spans.size and @queued() == (old self).queued()

  length = @progress.tail - @progress.head
  if length > @most_spans { fail Crowded {} }

  @spans.copy_items(@progress.head, 0, length)
  @spans.grow_to(length + length / 4 + 2048, Span { first: 0, size: 0 })
  (@progress.head, @progress.tail) = (0, length)
}

fn Rerun.time_log(edit self) {
  proved require is_logged(@log, @progress.logged, @stopwatch.mark, @stopwatch.scanned)
  claim @progress.logged == 0 and @scans() == (old self).scans() and @is_part_of(old self)

  @stopwatch.advance(@log[..@progress.logged])
  @progress.logged = 0
}
