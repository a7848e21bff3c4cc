// Finds the linked lists and narrow passages that leave workers idle.
//
// Along a path, a long run of objects of one class is a linked list, and a long stretch between
// lists is a narrow passage. A tick's idle workers are blamed on the long paths that it's working
// through, in proportion to their lengths, so that a list isn't hidden by the short ones that hang
// from it.
import ./heap { Class, Heap, Object }
import ./marking { Trace }
import ./paths { Path, Paths }
import ./timing { Workers }

// The fewest objects that count as a chain.
pub type MinLength = Int where it >= 2, "must be at least 2"

pub table Shape  | title: Str {
  linked_list    | "linked list"
  narrow_passage | "narrow passage"
}

pub data Chain {
  shape: Shape,
  length: Int,
  idle_ticks: F64,
  start: u32,  // The position of `first`.
  first: Object,
  holder: Object?,       // The object that `first` was discovered through, unless it's a root.
  classes: List<Class>,  // The commonest comes first.
}

pub data Findings {
  worst: List<Chain>,  // In order of the idle ticks that they cause.
  other_count: Int,
  other_idle_ticks: F64,
}

// A chain or a field isn't worth describing if the worst one causes this many times its idle ticks.
pub const negligible = 1000.0

// Takes the chains that `blame` returned, and describes up to `limit` of them.
pub fn findings(
  heap: Heap,
  trace: Trace,
  paths: Paths,
  blamed: [(Shape, Stretch)],
  limit: Size,
) -> Findings {
  worst = blamed.first_items(limit)
    .filter(((_, stretch)) => stretch.idle_ticks * negligible >= blamed[0].1.idle_ticks)
  others = blamed[worst.size..]
  Findings {
    worst: worst.map(((shape, stretch)) => describe(heap, trace, paths, shape, stretch)),
    other_count: others.size,
    other_idle_ticks: others.sum(((_, stretch)) => stretch.idle_ticks),
  }
}

// A part of a path, which begins at the position `start`.
pub data Stretch { start: u32, length: u32 = 0, idle_ticks: F64 = 0.0 }

type Wanted = every_chain | blamed_chains

// Takes the stretches that walkers pass, and keeps those that are the wanted kind of chain.
type Collector { min_length: MinLength, wanted: Wanted, chains: List<(Shape, Stretch)> = [] }

fn Collector.add(edit self, shape: Shape, stretch: Stretch) {
  if stretch.length >= @min_length and (stretch.idle_ticks > 0.0 or @wanted is :every_chain) {
    @chains.push((shape, stretch))
  }
}

// Follows one long path down, as the mark does.
type Walker {
  position: u32,  // The last object of `run`.
  steps_left: u32,
  path_length: u32,
  passage: Stretch,  // What it has passed since the last linked list, up to `run`.
  run: Stretch,      // The latest objects, which are all of `class`.
  class: Class,
}

fn Walker.new(path: Path, class: Class) -> Walker {
  Walker {
    position: path.start,
    steps_left: path.length - 1,
    path_length: path.length,
    passage: Stretch { start: path.start },
    run: Stretch { start: path.start, length: 1 },
    class,
  }
}

// Goes on to the path's first object at or after `position`. Returns false if the path ends first,
// and the walker is then finished with.
inline fn Walker.walk_to(
  edit self,
  position: Int,
  heap: Heap,
  trace: Trace,
  paths: Paths,
  edit found: Collector,
) -> ignorable Bool {
  while @position < position {
    if @steps_left == 0 {
      @end_run(edit found)
      found.add(:narrow_passage, @passage)
      return false
    }

    @steps_left -= 1
    @position = paths.next(@position)
    class = heap.class(trace.order[@position])
    if class != @class {
      @end_run(edit found)
      @class = class
    }

    @run.length += 1
  }

  true
}

// Ends the current run, which is a linked list if it's long enough, and else part of a passage.
fn Walker.end_run(edit self, edit found: Collector) {
  if @run.length >= found.min_length {
    found.add(:narrow_passage, @passage)
    found.add(:linked_list, @run)
    @passage = Stretch { start: @position }
  } else {
    @passage.length += @run.length
    @passage.idle_ticks += @run.idle_ticks
  }

  @run = Stretch { start: @position }
}

// Returns all the chains on a path, from the top down, with no blame.
pub fn on_path(
  heap: Heap,
  trace: Trace,
  paths: Paths,
  path: Path,
  min_length: MinLength,
) -> List<(Shape, Stretch)> {
  var found = Collector { min_length, wanted: :every_chain }
  var walker = Walker.new(path, heap.class(trace.order[path.start]))
  walker.walk_to(trace.order.size, heap, trace, paths, edit found)
  take found.chains
}

// Returns every chain of more than `length` objects, with no blame.
pub fn longer_than(
  length: Int,
  heap: Heap,
  trace: Trace,
  paths: Paths,
  min_length: MinLength,
) -> List<Stretch> {
  require paths.min_length <= min_length

  var found = List<Stretch>()
  for path in paths.listed {
    if path.length <= length or path.length < min_length { continue }
    for (_, chain) in on_path(heap, trace, paths, path, min_length) {
      if chain.length > length { found.push(chain) }
    }
  }

  found
}

const lookahead = 128

// Replays the mark, and shares out each tick's idle workers. Returns the chains that leave any of
// them idle, with the worst first.
pub fn blame(
  heap: Heap,
  trace: Trace,
  paths: Paths,
  workers: Workers,
  min_length: MinLength,
) -> List<(Shape, Stretch)> {
  require paths.min_length <= min_length

  var found = Collector { min_length, wanted: :blamed_chains }
  var walkers = List<Walker>(), total_length = 0, started = 0
  trace.each_tick(workers, (start, end) => {
    if end - start == workers { return }

    // Any of the objects that are scanned a little later may be on a path, and far from the last.
    if end + lookahead < trace.order.size {
      for object in trace.order[start + lookahead..end + lookahead] { heap.prefetch_kind(object) }
    }

    // A tick with idle workers empties the queue, so each unfinished path has one object in it.
    for index in reverse 0..walkers.size {
      if walkers[index].walk_to(start, heap, trace, paths, edit found) { continue }
      total_length -= walkers.swap_remove(index).path_length
    }

    while paths.listed.get(started) is some(path) and path.start < end {
      started += 1
      if path.length < min_length { continue }

      var walker = Walker.new(path, heap.class(trace.order[path.start]))
      if not walker.walk_to(start, heap, trace, paths, edit found) { continue }
      walkers.push(walker)
      total_length += path.length
    }

    idle = F64(workers - (end - start))
    for edit walker in walkers {
      walker.run.idle_ticks += idle * F64(walker.path_length) / F64(total_length)
    }
  })

  for edit walker in walkers {
    walker.walk_to(trace.order.size, heap, trace, paths, edit found)
  }

  found.chains.sort_by(((_, stretch)) => (-stretch.idle_ticks, stretch.start))
  take found.chains
}

fn describe(heap: Heap, trace: Trace, paths: Paths, shape: Shape, stretch: Stretch) -> Chain {
  first = trace.order[stretch.start]
  Chain {
    shape,
    length: stretch.length,
    idle_ticks: stretch.idle_ticks,
    start: stretch.start,
    first,
    holder: trace.parent(stretch.start).map(parent => trace.order[parent]),
    classes: match shape {
      :linked_list => [heap.class(first)]
      :narrow_passage => classes_along(heap, trace, paths, stretch)
    },
  }
}

// Goes along a stretch again, since it would be too much to count the classes of them all.
fn classes_along(heap: Heap, trace: Trace, paths: Paths, stretch: Stretch) -> List<Class> {
  var counts = List.filled(heap.class_count(), u32(0)), classes = List<Class>()
  var position = stretch.start
  for step in 0..stretch.length {
    if step > 0 { position = paths.next(position) }
    class = heap.class(trace.order[position])
    if counts[class] == 0 { classes.push(class) }
    counts[class] += 1
  }

  classes.sort_by(class => -Int(counts[class]))
  classes
}
