// Marks a heap again, with shortcuts.
//
// This works on the positions of the first mark's trace, and its queue holds *spans* of consecutive
// positions. A span's children are a span too. So unless some of them are marked already, or a
// cross reference would discover something, several objects are scanned in one step.
import ./crossings { Crossings, several }
import ./marking { Trace }
import ./timing { Timing, Workers }

// An extra reference from a root, which is followed after the root's own. Its ends are positions.
// `steps` is how many references the mark would otherwise follow to get from one to the other.
pub data Shortcut { from: u32, to: u32, steps: Int }

// The most objects that are scanned in one step, and the most children that they can have.
const step_size = 16
const most_children = 63

const log_size = 4096

data Span { first: u32, end: u32 }

type Mark {
  trace: read Trace,
  crossings: read Crossings,
  timings: List<Timing>,
  marked: List<u64>,            // A bit for each position.
  next_level: List<Span> = [],  // What has been discovered in this level.
  discovered: u32 = 0,

  // Every position before this one is marked. It may lag behind.
  settled: u32 = 0,

  // How many objects had been discovered before each of the latest scans, which haven't been timed.
  log: List<u32> = List.filled(log_size + step_size, 0),
  log_count: Size = 0,
  timed_count: Size = 0,
}

// Returns the mark's timing for each number of workers.
pub fn run(
  trace: Trace,
  crossings: Crossings,
  shortcuts: [Shortcut],
  counts: [Workers],
) -> List<Timing> {
  size = trace.order.size
  if shortcuts.any(shortcut => shortcut.from >= trace.root_count or shortcut.to >= size) {
    panic("a shortcut leads from a root to a reachable object")
  }

  var mark = Mark {
    trace,
    crossings,
    timings: counts.map(workers => Timing.new(workers)),
    marked: List.filled(size / 64 + 2, 0),
  }

  mark.scan_roots(shortcuts)
  mark.scan_levels()
  mark.time_log()

  mark.settle()
  if mark.settled != size { panic("a shortcut changed what's reachable") }
  if mark.timings.any(timed => timed.busy != size) { panic("a mark scans each object once") }
  take mark.timings
}

fn Mark.scan_roots(edit self, shortcuts: [Shortcut]) {
  root_count = u32(@trace.root_count)
  for root in u32(0)..root_count { @discover(root) }
  @next_level.clear()

  by_root = shortcuts.sorted_by(shortcut => shortcut.from)
  var unused = by_root[..]
  for root in u32(0)..root_count {
    @scan_one(root)
    while unused.first() is some(shortcut) and shortcut.from == root {
      @discover(shortcut.to)
      unused = unused[1..]
    }
  }
}

simd fn Mark.scan_levels(edit self) {
  var level = List<Span>()
  while not @next_level.is_empty() {
    swap(edit level, edit @next_level)
    @next_level.clear()
    for span in level {
      var first = span.first
      while first < span.end {
        end = first + min(span.end - first, step_size)
        if not @scan_together(first, end) {
          for position in first..end { @scan_one(position) }
        }

        first = end
      }
    }
  }
}

// Scans these objects if they discover all of their children and nothing else. Otherwise it does
// nothing, and returns false.
inline fn Mark.scan_together(edit self, first: u32, end: u32) -> Bool {
  first_children = @trace.first_children[first..]
  (first_child, child_end) = (first_children[0], first_children[end - first])
  count = child_end - first_child
  if count > most_children or first_children.size < step_size { return false }

  children = (u64(1) << count) - 1
  (word, bit) = (Int(first_child / 64), first_child % 64)
  (low, high) = (children <<% bit, (children >> 1) >> (63 - bit))
  if ((@marked[word] & low) | (@marked[word + 1] & high)) != 0 { return false }

  if @settled < @trace.shallow_count {
    if not @is_caught_up(first) { return false }
  } else {
    for row in @crossings.between(first, end) {
      if row.target == several or not @is_marked(row.target) { return false }
    }
  }

  @marked[word] |= low
  @marked[word + 1] |= high

  // It's quicker to log a whole step's worth, and to write over the extra ones later.
  if @log_count >= log_size { @time_log() }
  edit log = @log[@log_count..@log_count + step_size]
  offset = @discovered -% first_child
  for index in 0..step_size { log[index] = first_children[index] +% offset }
  @log_count += end - first

  if count > 0 { @queue(first_child, child_end) }
  true
}

inline fn Mark.scan_one(edit self, position: u32) {
  if @log_count >= log_size { @time_log() }
  @log[@log_count] = @discovered
  @log_count += 1

  (first_child, end) = (@trace.first_children[position], @trace.first_children[position + 1])
  row = @crossings.at(position)
  if (@settled < @trace.shallow_count or row?.target == several) and not @is_caught_up(position) {
    @scan_in_heap(position)
  } else if row is some(crossing) and crossing.target != several {
    for child in first_child..crossing.next_child { @discover(child) }
    @discover(crossing.target)
    for child in crossing.next_child..end { @discover(child) }
  } else {
    for child in first_child..end { @discover(child) }
  }
}

simd fn Mark.scan_in_heap(edit self, position: u32) {
  crossings = @crossings
  crossings.each_target(position, (target, _) => @discover(target))
}

// Returns whether everything is marked that the first mark had discovered when it got to this
// position. Its cross references found nothing new then, and so they can't now.
inline fn Mark.is_caught_up(edit self, position: u32) -> Bool {
  @settle()
  @trace.first_children[position] <= @settled
}

inline fn Mark.settle(edit self) {
  var word = @settled / 64
  while @marked[word] == u64.max_value() { word += 1 }
  @settled = 64 * word + u32((~@marked[word]).trailing_zeros())
}

inline fn Mark.is_marked(self, position: u32) -> Bool {
  ((@marked[position / 64] >> (position % 64)) & 1) != 0
}

inline fn Mark.discover(edit self, position: u32) {
  if @is_marked(position) { return }
  @marked[position / 64] |= u64(1) << (position % 64)
  @queue(position, position + 1)
}

inline fn Mark.queue(edit self, first: u32, end: u32) {
  @discovered += end - first
  if edit @next_level.last() is some(last) and last.end == first {
    last.end = end
  } else {
    @next_level.push(Span { first, end })
  }
}

fn Mark.time_log(edit self) {
  for edit timed in @timings { timed.advance(@timed_count, @log[..@log_count]) }
  @timed_count += @log_count
  @log_count = 0
}
