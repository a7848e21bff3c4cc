// Marks a heap again, with shortcuts.
//
// This works on the positions of the first mark's trace, and its queue holds *spans* of consecutive
// positions. A span's children are a span too. So unless some of them are marked already, or a
// cross reference would discover something, several objects are scanned in one step.
import masks
import ./crossings { Crossings }
import ./ideal
import ./lookup { run_size }
import ./marking { Trace }
import ./timing { Stopwatch, Timing, Workers }

// An extra reference from a root, which is followed after the root's own. Its ends are positions.
// `steps` is how many references the mark would otherwise follow to get from one to the other.
pub data Shortcut { from: u32, to: u32, steps: Int }

// The most objects that are scanned in one step, and the most children that they can have.
const step_size = 16
const most_children = 32

const log_size = 4096

// Some objects that were discovered through their parents, so those are marked. If `size` is 0,
// it's instead the one at `first`, which was discovered some other way.
data Span { first: u32, size: u32 }

// What changes at every step.
data Progress {
  head: Size = 0,  // The queue is this part of `Mark.spans`.
  tail: Size = 0,
  logged: Size = 0,
  discovered: u32 = 0,
}

type Mark {
  trace: read Trace,
  crossings: read Crossings,
  stopwatch: Stopwatch,
  progress: Progress = Progress {},
  spans: List<Span> = [],
  marked: List<u8>,  // A bit for each position.

  // Every position before this one is marked. It may lag behind.
  settled: u32 = 0,

  // How many more objects can be looked up in the heap before it's time to load ahead again.
  loaded_ahead: Int = 0,

  // How many objects had been discovered before each of the latest scans, which haven't been timed.
  log: List<u32> = List.filled(log_size + step_size, 0),
}

// Returns the mark's timing for each number of workers.
pub fn run(
  trace: Trace,
  crossings: Crossings,
  shortcuts: [Shortcut],
  counts: [Workers],
) -> List<Timing> {
  size = trace.order.size
  if shortcuts.any(shortcut => shortcut.from >= trace.root_count or shortcut.to >= size) {
    panic("a shortcut leads from a root to a reachable object")
  }

  var mark = Mark {
    trace,
    crossings,
    stopwatch: Stopwatch.new(proof_only(ideal.Mark { heap: trace.heap }), counts),
    marked: List.filled(size / 8 + 16, 0),
  }

  mark.scan_roots(shortcuts)
  mark.scan_queue()
  mark.time_log()

  mark.settle()
  if mark.settled != size or mark.progress.discovered != size {
    panic("a shortcut changed what's reachable")
  }

  timings = mark.stopwatch.timings()
  if timings.any(timed => timed.busy != size) { panic("a mark scans each reachable object once") }
  timings
}

fn Mark.scan_roots(edit self, shortcuts: [Shortcut]) {
  root_count = u32(@trace.root_count)
  for root in u32(0)..root_count { @discover(root, is_child: true) }
  @progress.head = @progress.tail

  by_root = shortcuts.sorted_by(shortcut => shortcut.from)
  var unused = by_root[..]
  for root in u32(0)..root_count {
    @scan_one(root)
    while unused.first() is some(shortcut) and shortcut.from == root {
      @discover(shortcut.to, is_child: false)
      unused = unused[1..]
    }
  }
}

fn Mark.scan_queue(edit self) {
  while @progress.head < @progress.tail {
    if @progress.logged >= log_size { @time_log() }
    if @progress.tail + step_size > @spans.size { @make_room() }

    if @has_marked_shallow() {
      @progress = scan_quickly(
        @trace.first_children,
        @crossings,
        @progress,
        edit @spans,
        edit @marked,
        edit @log,
      )
      if @progress.head == @progress.tail { break }
    }

    @scan_span()
  }
}

// Scans spans until one needs more care, or there's no room in `spans` or `log`.
simd fn scan_quickly(
  first_children: [u32],
  crossings: Crossings,
  start: Progress,
  edit spans: [Span],
  edit marked: [u8],
  edit log: [u32],
) -> Progress {
  require log.size == log_size + step_size, start.tail <= spans.size

  var head = start.head, tail = start.tail, logged = start.logged, discovered = start.discovered
  while head < tail and tail + 3 < spans.size and logged < log_size {
    Span { first, size } = spans[head]
    if size > step_size or Int(first) + step_size >= first_children.size { break }

    ahead = first_children[first..Int(first) + step_size + 1]
    first_child = ahead[0]
    count = ahead[max(size, 1)] - first_child
    if count > most_children { break }

    // A list's next nodes come a little later in the trace.
    first_children.prefetch(Int(first_child) + 128)
    window = marked.load_le64(first_child / 32 * 4)
    children = ((u64(1) << count) - 1) << (first_child % 32)
    if size > 0 {
      if (window & children) != 0 or not lead_nowhere_new(crossings, marked, first, size) { break }

      marked.store_le64(first_child / 32 * 4, window | children)
      log_step(ahead, discovered, edit log[logged..logged + step_size])
      spans[tail] = Span { first: first_child, size: count }
      tail += Int(count > 0)
      discovered += count
      logged += size
    } else {
      // This is how the mark goes up a doubly linked list.
      if not crossings.has(first) { break }
      crossing = crossings.only(first) else break
      unmarked = children & ~window
      if crossing.target >= first { break }
      earlier = unmarked & ((u64(1) << (crossing.children_before + first_child % 32)) - 1)
      later = unmarked ^ earlier
      if not (is_one_run(earlier) & is_one_run(later)) or is_marked(marked, crossing.target) {
        break
      }

      first_children.prefetch(Int(first) - 128)
      marked.store_le64(first_child / 32 * 4, window | children)
      mark(edit marked, crossing.target)
      log[logged] = discovered
      spans[tail] = span_of(earlier, first_child)
      tail += Int(earlier != 0)
      spans[tail] = Span { first: crossing.target, size: 0 }
      spans[tail + 1] = span_of(later, first_child)
      tail += 1 + Int(later != 0)
      discovered += u32(unmarked.count_ones() + 1)
      logged += 1
    }

    head += 1
  }

  Progress { head, tail, logged, discovered }
}

// Returns true if these objects' cross references to deep objects are known to lead only to marked
// ones. Their parents have to be marked.
inline fn lead_nowhere_new(crossings: Crossings, marked: [u8], first: u32, size: u32) -> Bool {
  var aside = crossings.leading_aside(first, size)
  while aside != 0 {
    crossing = crossings.only(first + u32(masks.first_set_bit(aside))) else return false
    if not is_marked(marked, crossing.target) { return false }
    aside = masks.clear_first_set_bit(aside)
  }

  true
}

// Returns whether the bits that are set are all next to each other.
inline fn is_one_run(mask: u64) -> Bool { (((mask | (mask -% 1)) +% 1) & mask) == 0 }

// Returns the span for a run of bits in the window that has this position.
inline fn span_of(run: u64, position: u32) -> Span {
  Span { first: position / 32 * 32 + u32(run.trailing_zeros() % 64), size: u32(run.count_ones()) }
}

// It's quicker to log a whole step's worth, and to write over the extra ones later. The offset may
// be negative, so the sums are meant to wrap.
inline fn log_step(first_children: [u32], discovered: u32, edit log: [u32]) {
  require first_children.size >= step_size, log.size == step_size

  offset = discovered -% first_children[0]
  for index in 0..step_size { log[index] = first_children[index] +% offset }
}

// Scans up to a step's worth of the first span, whatever it holds.
simd fn Mark.scan_span(edit self) {
  edit span = @spans[@progress.head]
  (first, first_children) = (span.first, @trace.first_children[span.first..])
  were_children = span.size > 0
  var size = min(max(span.size, 1), step_size)
  while size > 1 and first_children[size] - first_children[0] > most_children { size /= 2 }
  if span.size > size {
    span = Span { first: first + size, size: span.size - size }
  } else {
    @progress.head += 1
  }

  if were_children and @scan_together(first, size) { return }
  for position in first..first + size { @scan_one(position) }
}

// Scans these objects if they discover all of their children and nothing else. Otherwise it does
// nothing, and returns false.
inline fn Mark.scan_together(edit self, first: u32, size: u32) -> Bool {
  ahead = @trace.first_children[first..]
  (first_child, count) = (ahead[0], ahead[size] - ahead[0])
  if count > most_children or ahead.size < step_size { return false }

  window = @marked.load_le64(first_child / 32 * 4)
  children = ((u64(1) << count) - 1) << (first_child % 32)
  if (window & children) != 0 { return false }
  if not @is_caught_up(first)
      and not (@has_marked_shallow() and lead_nowhere_new(@crossings, @marked, first, size)) {
    return false
  }

  @marked.store_le64(first_child / 32 * 4, window | children)
  if @progress.logged >= log_size { @time_log() }
  log_step(ahead, @progress.discovered, edit @log[@progress.logged..@progress.logged + step_size])
  @progress.logged += size
  if count > 0 { @queue_children(first_child, count) }
  true
}

// Until it has, there are cross references that only the heap has.
inline fn Mark.has_marked_shallow(self) -> Bool { @settled >= @trace.shallow_count }

simd fn Mark.scan_one(edit self, position: u32) {
  if @progress.logged >= log_size { @time_log() }
  @log[@progress.logged] = @progress.discovered
  @progress.logged += 1

  (first_child, end) = (@trace.first_children[position], @trace.first_children[position + 1])
  if @is_caught_up(position) or (@has_marked_shallow() and not @crossings.has(position)) {
    for child in first_child..end { @discover(child, is_child: true) }
  } else if @has_marked_shallow() and @crossings.only(position) is some(crossing) {
    next_child = first_child + crossing.children_before
    for child in first_child..next_child { @discover(child, is_child: true) }
    @discover(crossing.target, is_child: false)
    for child in next_child..end { @discover(child, is_child: true) }
  } else {
    if @loaded_ahead == 0 { @load_ahead() }
    @loaded_ahead -= 1
    crossings = @crossings
    var targets = crossings.lookup.targets(position)
    while targets.next() is some(target) { @discover(target.position, target.is_child) }
  }
}

// Where one object has to be looked up in the heap, the next ones in the queue usually do too.
fn Mark.load_ahead(edit self) {
  var positions = [u32(0); run_size], count = 0
  for span in @spans[@progress.head..@progress.tail].first_items(run_size) {
    for position in span.first..span.first + min(max(span.size, 1), u32(run_size - count)) {
      positions[count] = position
      count += 1
    }
  }

  @crossings.lookup.prefetch(positions[..count])
  @loaded_ahead = max(count, step_size)
}

// Returns whether everything is marked that the first mark had discovered when it got to this
// position. Its cross references found nothing new then, and so they can't now.
inline fn Mark.is_caught_up(edit self, position: u32) -> Bool {
  @settle()
  @trace.first_children[position] <= @settled
}

inline fn Mark.settle(edit self) {
  var word = Int(@settled / 64)
  while @marked.load_le64(8 * word) == u64.max_value() { word += 1 }
  @settled = u32(64 * word + (~@marked.load_le64(8 * word)).trailing_zeros())
}

inline fn is_marked(marked: [u8], position: u32) -> Bool {
  ((marked.load_le32(position / 32 * 4) >> (position % 32)) & 1) != 0
}

inline fn mark(edit marked: [u8], position: u32) {
  marked.store_le64(
    position / 32 * 4,
    marked.load_le64(position / 32 * 4) | (u64(1) << (position % 32)),
  )
}

inline fn Mark.discover(edit self, position: u32, is_child: Bool) {
  if is_marked(@marked, position) { return }
  mark(edit @marked, position)
  if is_child { @queue_children(position, 1) } else { @queue(Span { first: position, size: 0 }) }
}

inline fn Mark.queue_children(edit self, first: u32, size: u32) {
  if @progress.head < @progress.tail {
    edit last = @spans[@progress.tail - 1]
    if last.size > 0 and last.first + last.size == first {
      last.size += size
      @progress.discovered += size
      return
    }
  }

  @queue(Span { first, size })
}

inline fn Mark.queue(edit self, span: Span) {
  if @progress.tail == @spans.size { @make_room() }
  @spans[@progress.tail] = span
  @progress.tail += 1
  @progress.discovered += max(span.size, 1)
}

// Moves the queue to the front of `spans`, and sees that there's more room behind it than it takes.
fn Mark.make_room(edit self) {
  length = @progress.tail - @progress.head
  @spans.copy_items(@progress.head, 0, length)
  @spans.grow_to(2 * length + 2048, Span { first: 0, size: 0 })
  (@progress.head, @progress.tail) = (0, length)
}

fn Mark.time_log(edit self) {
  @stopwatch.advance(@log[..@progress.logged])
  @progress.logged = 0
}
