// Finds the linked lists and narrow passages that leave workers idle.
//
// The trace's forest is split into *paths*, by having each object continue through its tallest
// child. Along a path, a long run of objects of one class is a linked list, and a long stretch
// between lists is a narrow passage. A tick's idle workers are blamed on the long paths that it's
// working through, in proportion to their lengths, so that a list isn't hidden by the short ones
// that hang from it.
import bitset { BitSet }
import ./heap { Class, Heap, Object }
import ./marking { Trace }
import ./timing { Workers }

// The fewest objects that count as a chain.
pub type MinLength = Int where it >= 2, "must be at least 2"

pub table Shape  | title: Str {
  linked_list    | "linked list"
  narrow_passage | "narrow passage"
}

pub data Chain {
  shape: Shape,
  length: Int,
  idle_ticks: F64,
  first: Object,
  holder: Object?,       // The object that `first` was discovered through, unless it's a root.
  classes: List<Class>,  // The commonest comes first.
}

pub data Findings {
  worst: List<Chain>,  // In order of the idle ticks that they cause.
  other_count: Int,
  other_idle_ticks: F64,
}

// A chain isn't worth describing if the worst one causes this many times its idle ticks.
const negligible = 1000.0

// Finds the chains that leave any of these workers idle, and describes up to `limit` of them.
pub fn find(
  heap: Heap,
  trace: Trace,
  workers: Workers,
  min_length: MinLength,
  limit: Size,
) -> Findings {
  paths = long_paths(trace, min_length)
  var blamed = blame(heap, trace, paths, workers, min_length)
  blamed.sort_by(((_, stretch)) => (-stretch.idle_ticks, stretch.start))

  worst = blamed.first_items(limit)
    .filter(((_, stretch)) => stretch.idle_ticks * negligible >= blamed[0].1.idle_ticks)
  others = blamed[worst.size..]
  Findings {
    worst: worst.map(((shape, stretch)) => describe(heap, trace, paths, shape, stretch)),
    other_count: others.size,
    other_idle_ticks: others.sum(((_, stretch)) => stretch.idle_ticks),
  }
}

data Paths {
  tallest_children: BitSet,
  starts: List<Subtree>,  // Each long path's first object, in order of position.
}

fn Paths.tallest_child(self, first_child: Int) -> Int {
  @tallest_children.first_from(first_child) else panic("one of an object's children is the tallest")
}

// An object's position, and the number of objects on the longest path down from it.
data Subtree { position: u32, height: u32 }

fn long_paths(trace: Trace, min_length: MinLength) -> Paths {
  var tallest_children = BitSet.new(), starts = List<Subtree>(), root_starts = List<Subtree>()
  trace.fold_upward(
    u32(1),
    Subtree { position: 0, height: 0 },
    (tallest, position, height) => {
      child = Subtree { position: u32(position), height }
      (taller, shorter) = if height >= tallest.height { (child, tallest) } else { (tallest, child) }
      if shorter.height >= min_length { starts.push(shorter) }
      taller
    },
    (position, tallest) => {
      tallest_children.add(tallest.position)
      height = tallest.height + 1
      if position < trace.root_count and height >= min_length {
        root_starts.push(Subtree { position: u32(position), height })
      }

      height
    },
  )

  starts.append(root_starts)
  starts.sort_by_int(subtree => subtree.position)
  Paths { tallest_children, starts }
}

// A part of a path, which begins at the position `start`.
data Stretch { start: u32, length: u32 = 0, idle_ticks: F64 = 0.0 }

// Follows one long path down, as the mark does.
type Walker {
  position: u32,  // The path's next object.
  path_length: u32,
  passage: Stretch,  // What it has passed since the last linked list, up to `run`.
  run: Stretch,      // The latest objects, which all have one class.
}

fn Walker.new(path: Subtree) -> Walker {
  empty = Stretch { start: path.position }
  Walker { position: path.position, path_length: path.height, passage: empty, run: empty }
}

// The chains that have caused some idle ticks.
type Blamed { min_length: MinLength, chains: List<(Shape, Stretch)> = [] }

fn Blamed.add(edit self, shape: Shape, stretch: Stretch) {
  if stretch.length >= @min_length and stretch.idle_ticks > 0.0 { @chains.push((shape, stretch)) }
}

// Ends the current run, which is a linked list if it's long enough, and else part of a passage.
fn Walker.end_run(edit self, edit blamed: Blamed) {
  if @run.length >= blamed.min_length {
    blamed.add(:narrow_passage, @passage)
    blamed.add(:linked_list, @run)
    @passage = Stretch { start: @position }
  } else {
    @passage.length += @run.length
    @passage.idle_ticks += @run.idle_ticks
  }

  @run = Stretch { start: @position }
}

// The walkers on the long paths that the mark has discovered and not finished.
type Walkers {
  waiting: Deque<Walker> = Deque(),  // In order of position, like the mark's own queue.
  total_length: Int = 0,
  unstarted: [Subtree],
}

// Starts a walker on each path that begins before the position `end`.
fn Walkers.start_before(edit self, end: Int) {
  while @unstarted.first() is some(path) and path.position < end {
    @waiting.push_back(Walker.new(path))
    @total_length += path.height
    @unstarted = @unstarted[1..]
  }
}

// Replays the mark, and shares out each tick's idle workers.
fn blame(
  heap: Heap,
  trace: Trace,
  paths: Paths,
  workers: Workers,
  min_length: MinLength,
) -> List<(Shape, Stretch)> {
  var blamed = Blamed { min_length }, walkers = Walkers { unstarted: paths.starts }
  var discovered: Int = trace.root_count
  walkers.start_before(discovered)

  trace.each_tick(workers, (start, end) => {
    // A tick with idle workers empties the queue, so every walker takes a step in it.
    idle = F64(workers - (end - start))
    total_length = F64(walkers.total_length)

    for position in start..end {
      first_child = discovered
      discovered += trace.child_count(position)
      if walkers.waiting.first()?.position != u32(position) { continue }

      var walker = walkers.waiting.pop_front() else panic("it was just looked at")
      if heap.class(trace.order[position]) != heap.class(trace.order[walker.run.start]) {
        walker.end_run(edit blamed)
      }

      walker.run.length += 1
      walker.run.idle_ticks += idle * F64(walker.path_length) / total_length

      if first_child == discovered {
        walker.end_run(edit blamed)
        blamed.add(:narrow_passage, walker.passage)
        walkers.total_length -= walker.path_length
      } else {
        walker.position = u32(paths.tallest_child(first_child))
        walkers.start_before(walker.position)
        walkers.waiting.push_back(walker)
        walkers.start_before(discovered)
      }
    }
  })

  take blamed.chains
}

// Goes along a stretch again, for the details that would be too much to keep for them all.
fn describe(heap: Heap, trace: Trace, paths: Paths, shape: Shape, stretch: Stretch) -> Chain {
  var holder: Object? = none, class_counts = Map<Class, Int>()
  var next: Int = stretch.start, left: Int = stretch.length
  trace.each_position((position, first_child, end) => {
    if first_child <= stretch.start < end { holder = trace.order[position] }
    if position == next {
      class_counts.increment(heap.class(trace.order[position]))
      left -= 1
      if left > 0 { next = paths.tallest_child(first_child) }
    }
  })

  Chain {
    shape,
    length: stretch.length,
    idle_ticks: stretch.idle_ticks,
    first: trace.order[stretch.start],
    holder,
    classes: class_counts.entry_list().sorted_by(entry => -entry.value).map(entry => entry.key),
  }
}
