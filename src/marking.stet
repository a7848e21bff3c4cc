// Simulates marking a heap.
//
// The workers share one queue of discovered objects, which starts with the roots. So objects are
// scanned in the same breadth-first order however many workers there are. The heap is traced once
// to find that order, and each number of workers is then timed over the trace.
import bitset { BitSet }
import hint
import ./address_index { missing }
import ./bits
import ./heap { Heap, LiveClasses, Object }
import ./scout { Trails, is_trailhead }
import ./timing { Stopwatch, Timing, Workers }

// What a mark did, in 8 bytes for each object. A *position* is an index into `order`. An object's
// *children* are the objects that scanning it discovered, so a trace is also a forest. The roots
// come first in `order`, then the children of position 0, then those of position 1, and so on.
pub type Trace {
  pub readonly order: List<Object>,
  pub readonly root_count: Size,

  // Position p's children are from `first_children[p]` up to `first_children[p + 1]`. So that's
  // also how many objects were discovered before p was scanned.
  pub readonly first_children: List<u32>,

  // How many objects are *shallow*, which means in the first few levels. The rest are *deep*.
  pub readonly shallow_count: Size,

  // The objects that a reference led to when they were already marked.
  pub readonly shared: BitSet,

  // The positions whose objects had such a reference, to a deep object.
  pub readonly crossing: BitSet,
}

// `shallow_levels` only affects the speed of a rerun.
pub fn trace(heap: Heap, shallow_levels: Int = 32) -> Trace {
  // No object is scanned twice.
  tested claim is_distinct(result.order)

  // No reachable object is missed.
  tested claim every root in heap.roots { result.order.has(root) }
  tested claim every object in result.order {
    every target in heap.references(object) { result.order.has(target) }
      and (heap.class_object(object) == missing or result.order.has(heap.class_object(object)))
  }

  // No garbage is scanned.
  tested claim is_connected(heap, result.order)

  var tracer = Tracer.new(heap)
  for root in heap.roots { tracer.discover(root) }
  root_count = tracer.discovered

  for _ in 1..shallow_levels { tracer.scan_to(heap, tracer.discovered) }
  shallow_count = tracer.discovered
  tracer.sharing.deep = tracer.marked.map(word => ~word)
  tracer.scan_deep(heap)

  tracer.order.truncate(tracer.discovered)
  tracer.first_children.truncate(tracer.discovered)
  tracer.first_children.push(u32(tracer.discovered))
  Trace {
    order: take tracer.order,
    root_count,
    first_children: take tracer.first_children,
    shallow_count,
    shared: BitSet.of_words(take tracer.sharing.shared),
    crossing: BitSet.of_words(take tracer.sharing.crossing),
  }
}

// A reference from a position, to an object that was already marked.
data Revisit { source: u32 = 0, target: Object = 0 }

// What the revisits have shown. `deep` is empty until the shallow objects are all known.
type Sharing { shared: List<u64>, crossing: List<u64>, deep: List<u64> }

inline fn Sharing.note(edit self, revisit: Revisit) {
  bits.add(edit @shared, revisit.target)
  @crossing[revisit.source / 64] |= u64(bits.has(@deep, revisit.target)) << (revisit.source % 64)
}

// A trace in the making. Its lists have room for every object.
type Tracer {
  order: List<Object>,
  first_children: List<u32>,
  marked: List<u64>,
  scanned: Size = 0,
  discovered: Size = 0,
  sharing: Sharing,
  live_classes: LiveClasses,
  trails: Trails = Trails.none_yet(),

  // Room to put off some revisits, which would each hold up the scan with a wait for memory.
  revisits: List<Revisit> = List.filled(1024, Revisit {}),
}

fn Tracer.new(heap: Heap) -> Tracer {
  size = heap.object_count
  Tracer {
    order: List.filled(size, 0),
    first_children: List.filled(size + 1, 0),
    marked: bits.empty(size),
    sharing: Sharing {
      shared: bits.empty(size),
      crossing: bits.empty(size),
      deep: bits.empty(size),
    },
    live_classes: LiveClasses.all(heap),
  }
}

// Marks and queues an object, unless it's marked already. Returns whether it did.
inline fn Tracer.discover(edit self, object: Object) -> ignorable Bool {
  if bits.has(@marked, object) { return false }
  bits.add(edit @marked, object)
  @order[@discovered] = object
  @discovered += 1
  true
}

// How many objects are scanned between looks at whether the mark is waiting for memory.
const round_size = 1 << 14

// A queue that's at least this long can be loaded ahead without any trails.
const wide_queue = 24

// One wait for memory takes about as long as scouting this many objects.
const scouted_per_wait = 128

// Scans all that's left, and sends out scouts once the waits have shown that they're needed.
fn Tracer.scan_deep(edit self, heap: Heap) {
  var waits = 0
  while @scanned < @discovered {
    first = @scanned
    @scan_to(heap, min(first + round_size, heap.object_count))
    if not @trails.is_empty() or not 0 < @discovered - @scanned < wide_queue { continue }

    waits += scout.count_far(@order[first..@scanned])
    if waits * scouted_per_wait > heap.object_count - @discovered {
      @trails = Trails.find(heap, @marked)
    }
  }

  @trails = Trails.none_yet()
}

// Scans the positions before `end`, or all that there are.
simd fn Tracer.scan_to(edit self, heap: Heap, end: Size) {
  while @scanned < min(end, @discovered) {
    progress = scan_quickly(
      heap,
      @live_classes,
      not @trails.is_empty(),
      Progress { scanned: @scanned, discovered: @discovered, revisited: 0 },
      edit @order,
      edit @first_children[..end],
      edit @marked,
      edit @revisits,
    )

    (@scanned, @discovered) = (progress.scanned, progress.discovered)
    for revisit in @revisits[..progress.revisited] { @sharing.note(revisit) }
    if @scanned < min(end, @discovered) { @scan_next(heap) }
  }
}

data Progress { scanned: Size, discovered: Size, revisited: Size }

// Scans until it runs out of objects, or of room in `first_children` or `revisits`, or until it
// meets a trailhead or an object whose class is live.
simd fn scan_quickly(
  heap: Heap,
  live_classes: LiveClasses,
  has_trails: Bool,
  start: Progress,
  edit order: [Object],
  edit first_children: [u32],
  edit marked: [u64],
  edit revisits: [Revisit],
) -> Progress {
  require first_children.size <= order.size <= u32.max_value(), start.discovered <= order.size

  hint.no_inline()

  var scanned = start.scanned, discovered = start.discovered, revisited = start.revisited
  while scanned < discovered and scanned < first_children.size {
    object = order[scanned]
    if scanned + wide_queue < discovered {
      heap.prefetch_object(order[scanned + wide_queue])
      heap.prefetch_references(order[scanned + wide_queue / 2])
    } else if has_trails and is_trailhead(object) {
      break
    }

    targets = heap.references(object)
    if live_classes.may_have(heap, object) or revisited + targets.size > revisits.size { break }

    first_children[scanned] = u32(discovered)
    for target in targets {
      if bits.has(marked, target) {
        revisits[revisited] = Revisit { source: u32(scanned), target }
        revisited += 1
      } else {
        bits.add(edit marked, target)
        order[discovered] = target
        discovered += 1
      }
    }

    scanned += 1
  }

  Progress { scanned, discovered, revisited }
}

// Scans the next object, whatever it is.
inline fn Tracer.scan_next(edit self, heap: Heap) {
  object = @order[@scanned]
  if is_trailhead(object) { @trails.load(heap, object, @marked) }

  // After this, a reference to the class can't discover it, and has nothing new to say about it.
  class_object = heap.class_object(object)
  if class_object != missing
      and bits.has(@marked, class_object)
      and not bits.has(@sharing.deep, class_object) {
    @live_classes.remove(heap, object)
  }

  @first_children[@scanned] = u32(@discovered)
  heap.each_target(object, target => {
    if not @discover(target) { @sharing.note(Revisit { source: u32(@scanned), target }) }
  })

  @scanned += 1
}

spec fn is_distinct(objects: [Object]) -> Bool {
  every i in 0..objects.size {
    every j in 0..i { objects[i] != objects[j] }
  }
}

// Each object is a root, or an earlier one refers to it.
spec fn is_connected(heap: Heap, objects: [Object]) -> Bool {
  every i in 0..objects.size {
    heap.roots.has(objects[i]) or any j in 0..i { heap.refers_to(objects[j], objects[i]) }
  }
}

// Returns the position that this one was discovered through, unless it's a root.
pub fn Trace.parent(self, position: Int) -> Int? {
  if position < @root_count { return none }
  @first_children.partition_point(first_child => first_child <= position) - 1
}

// Calls `on_tick` for each tick of the mark, with the range of positions that it scans.
pub inline fn Trace.each_tick(self, workers: Int, on_tick: fn(Int, Int)) {
  var scanned = 0
  while scanned < @order.size {
    end = min(scanned + workers, Int(@first_children[scanned]))
    on_tick(scanned, end)
    scanned = end
  }
}

// Returns the mark's timing for each number of workers.
pub fn Trace.timings(self, counts: [Workers]) -> List<Timing> {
  var stopwatch = Stopwatch.new(counts)
  for part in @first_children[..@order.size].chunks(4096) { stopwatch.advance(part) }
  stopwatch.timings()
}

// Returns the number of objects on the longest path that the mark follows, which is how many ticks
// it takes with any number of workers to spare.
pub fn Trace.depth(self) -> Int {
  var ticks = 0
  @each_tick(@order.size, (_, _) => { ticks += 1 })
  ticks
}
