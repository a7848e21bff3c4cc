// Simulates marking a heap.
//
// The workers share one queue of discovered objects, which starts with the roots. So objects are
// scanned in the same breadth-first order however many workers there are. The heap is traced once
// to find that order, and each number of workers is then timed over the trace.
import bitset { BitSet }
import ./address_index { missing }
import ./bits
import ./heap { Heap, LiveClasses, Object }
import ./scout { Trails, is_trailhead }
import ./timing { Stopwatch, Timing, Workers }

// What a mark did, in 8 bytes for each object. A *position* is an index into `order`. An object's
// *children* are the objects that scanning it discovered, so a trace is also a forest. The roots
// come first in `order`, then the children of position 0, then those of position 1, and so on.
pub type Trace {
  pub readonly order: List<Object>,
  pub readonly root_count: Size,

  // Position p's children are from `first_children[p]` up to `first_children[p + 1]`. So that's
  // also how many objects were discovered before p was scanned.
  pub readonly first_children: List<u32>,

  // How many objects are *shallow*, which means in the first few levels. The rest are *deep*.
  pub readonly shallow_count: Size,

  // The objects that a reference led to when they were already marked.
  pub readonly shared: BitSet,

  // The positions whose objects had such a reference, to a deep object.
  pub readonly crossing: BitSet,
}

// `shallow_levels` only affects the speed of a rerun.
pub fn trace(heap: Heap, shallow_levels: Int = 32) -> Trace {
  // No object is scanned twice.
  claim is_distinct(result.order)

  // No reachable object is missed.
  claim every root in heap.roots { result.order.has(root) }
  claim every object in result.order {
    every target: Object {
      if heap.refers_to(object, target) { result.order.has(target) }
    }
  }

  // No garbage is scanned.
  claim is_connected(heap, result.order)

  var tracer = Tracer.new(heap)
  for root in heap.roots {
    invariant tracer.is_sound(heap) and tracer.scanned == 0

    if not bits.has(tracer.marked, root) { tracer.enqueue(heap, root) }
  }

  root_count = tracer.discovered

  for _ in 1..shallow_levels { tracer.scan_to(heap, tracer.discovered) }

  shallow_count = tracer.discovered
  tracer.sharing.deep = tracer.marked.map(word => ~word)
  tracer.scan_deep(heap)

  tracer.order.truncate(tracer.discovered)
  tracer.first_children.truncate(tracer.discovered)
  tracer.first_children.push(u32(tracer.discovered))
  Trace {
    order: take tracer.order,
    root_count,
    first_children: take tracer.first_children,
    shallow_count,
    shared: BitSet.of_words(take tracer.sharing.shared),
    crossing: BitSet.of_words(take tracer.sharing.crossing),
  }
}

// A reference from a position, to an object that was already marked.
data Revisit { source: u32 = 0, target: Object = 0 }

// What the revisits have shown. `deep` is empty until the shallow objects are all known.
type Sharing { shared: List<u64>, crossing: List<u64>, deep: List<u64> }

inline fn Sharing.note(edit self, revisit: Revisit) {
  bits.add(edit @shared, revisit.target)
  @crossing[revisit.source / 64] |= u64(bits.has(@deep, revisit.target)) << (revisit.source % 64)
}

// A trace in the making. Its lists have room for every object.
type Tracer {
  order: List<Object>,
  first_children: List<u32>,
  marked: List<u64>,
  scanned: Size = 0,
  discovered: Size = 0,
  sharing: Sharing,
  live_classes: LiveClasses,
  trails: Trails = Trails.none_yet(),

  // Room to put off some revisits, which would each hold up the scan with a wait for memory.
  revisits: List<Revisit> = List.filled(1024, Revisit {}),
}

spec fn Tracer.is_sound(self, heap: Heap) -> Bool {
  is_queue(heap, @order, @discovered, @marked)
    and @scanned <= @discovered
    and are_scanned(heap, @order, @scanned, @marked)
    and @live_classes.is_sound(heap, @marked)
}

fn Tracer.new(heap: Heap) -> Tracer {
  claim result.is_sound(heap) and result.scanned == 0

  size = heap.object_count
  Tracer {
    order: List.filled(size, 0),
    first_children: List.filled(size + 1, 0),
    marked: bits.empty(size),
    sharing: Sharing {
      shared: bits.empty(size),
      crossing: bits.empty(size),
      deep: bits.empty(size),
    },
    live_classes: LiveClasses.all(heap),
  }
}

inline fn Tracer.enqueue(edit self, heap: Heap, object: Object) {
  proved require @is_sound(heap) and not bits.holds(@marked, object)
  proved require is_reached(heap, @order, @discovered, object)
  claim @is_sound(heap) and has_grown(old @marked, @marked) and bits.holds(@marked, object)
  claim @scanned == old @scanned and @discovered > old @discovered
  claim every at in 0..old @discovered { @order[at] == (old @order)[at] }

  enqueue(heap, object, edit @order, @discovered, edit @marked)
  @discovered += 1
}

// Marks an object, and puts it after the first `count` in the order. The heap is for the claims.
inline fn enqueue(
  heap: Heap,
  object: Object,
  edit order: [Object],
  count: Size,
  edit marked: [u64],
) {
  proved require is_queue(heap, order, count, marked) and not bits.holds(marked, object)
  proved require is_reached(heap, order, count, object)
  claim is_queue(heap, order, count + 1, marked)
  claim has_grown(old marked, marked) and bits.holds(marked, object)
  claim every at in 0..count { order[at] == (old order)[at] }

  bits.add(edit marked, object)
  order[count] = object
}

// How many objects are scanned between looks at whether the mark is waiting for memory.
const round_size = 1 << 14

// A queue that's at least this long can be loaded ahead without any trails.
const wide_queue = 24

// One wait for memory takes about as long as scouting this many objects.
const scouted_per_wait = 128

// Scans all that's left, and sends out scouts once the waits have shown that they're needed.
fn Tracer.scan_deep(edit self, heap: Heap) {
  proved require @is_sound(heap) and has_roots(heap, @marked)
  claim @is_sound(heap) and has_roots(heap, @marked) and @scanned == @discovered

  var waits = 0
  while @scanned < @discovered {
    first = @scanned
    @scan_to(heap, min(first + round_size, heap.object_count))
    if not @trails.is_empty() or not 0 < @discovered - @scanned < wide_queue { continue }

    waits += scout.count_far(@order[first..@scanned])
    if waits * scouted_per_wait > heap.object_count - @discovered {
      @trails = Trails.find(heap, @marked)
    }
  }

  @trails = Trails.none_yet()
}

// Scans the positions before `end`, or all that there are.
fn Tracer.scan_to(edit self, heap: Heap, end: Size) {
  proved require @is_sound(heap) and has_roots(heap, @marked)
  claim @is_sound(heap) and has_roots(heap, @marked)

  while @scanned < min(end, @discovered) {
    progress = scan_quickly(
      heap,
      @live_classes,
      not @trails.is_empty(),
      Progress { scanned: @scanned, discovered: @discovered, revisited: 0 },
      edit @order,
      edit @first_children[..end],
      edit @marked,
      edit @revisits,
    )

    (@scanned, @discovered) = (progress.scanned, progress.discovered)
    for revisit in @revisits[..progress.revisited] { @sharing.note(revisit) }
    if @scanned < min(end, @discovered) { @scan_next(heap) }
  }
}

data Progress { scanned: Size, discovered: Size, revisited: Size }

// Scans until it runs out of objects, or of room in `first_children` or `revisits`, or until it
// meets a trailhead or an object whose class is live.
simd fn scan_quickly(
  heap: Heap,
  live_classes: LiveClasses,
  has_trails: Bool,
  start: Progress,
  edit order: [Object],
  edit first_children: [u32],
  edit marked: [u64],
  edit revisits: [Revisit],
) -> Progress {
  require first_children.size <= order.size <= u32.max_value(), start.discovered <= order.size
  proved require is_queue(heap, order, start.discovered, marked)
    and start.scanned <= start.discovered
  proved require are_scanned(heap, order, start.scanned, marked)
    and live_classes.is_sound(heap, marked)
  claim is_queue(heap, order, result.discovered, marked) and result.scanned <= result.discovered
  claim are_scanned(heap, order, result.scanned, marked) and has_grown(old marked, marked)

  var scanned = start.scanned, discovered = start.discovered, revisited = start.revisited
  while scanned < discovered and scanned < first_children.size {
    invariant is_queue(heap, order, discovered, marked) and scanned <= discovered

    // Once the queue is empty, this shows that no reachable object was missed.
    invariant are_scanned(heap, order, scanned, marked) and has_grown(old marked, marked)

    object = order[scanned]
    if scanned + wide_queue < discovered {
      heap.prefetch_object(order[scanned + wide_queue])
      heap.prefetch_references(order[scanned + wide_queue / 2])
    } else if has_trails and is_trailhead(object) {
      break
    }

    targets = heap.references(object)
    if live_classes.may_have(heap, object) or revisited + targets.size > revisits.size { break }

    first_children[scanned] = u32(discovered)
    for index, target in targets {
      invariant is_queue(heap, order, discovered, marked)
        and scanned < discovered
        and order[scanned] == object
      invariant are_scanned(heap, order, scanned, marked) and has_grown(old marked, marked)
      invariant every earlier in targets[..index] { bits.holds(marked, earlier) }

      if bits.has(marked, target) {
        revisits[revisited] = Revisit { source: u32(scanned), target }
        revisited += 1
      } else {
        enqueue(heap, target, edit order, discovered, edit marked)
        discovered += 1
      }
    }

    scanned += 1
  }

  Progress { scanned, discovered, revisited }
}

// Scans the next object, whatever it is.
inline fn Tracer.scan_next(edit self, heap: Heap) {
  proved require @is_sound(heap) and @scanned < @discovered
  claim @is_sound(heap) and has_grown(old @marked, @marked)

  object = @order[@scanned]
  if is_trailhead(object) { @trails.load(heap, object, @marked) }
  @first_children[@scanned] = u32(@discovered)

  (class_object, targets) = (heap.class_object(object), heap.references(object))
  if class_object != missing {
    // If this is a revisit to a shallow object, another would have nothing new to say about it.
    if not bits.has(@sharing.deep, class_object) { @live_classes.remove(heap, object, @marked) }
    @follow(heap, class_object)
  }

  for index, target in targets {
    invariant @scanned < @discovered and @order[@scanned] == object
    invariant class_object == missing or bits.holds(@marked, class_object)
    invariant every earlier in targets[..index] { bits.holds(@marked, earlier) }

    @follow(heap, target)
  }

  @scanned += 1
}

// Follows one of the references of the object that's being scanned.
inline fn Tracer.follow(edit self, heap: Heap, target: Object) {
  proved require @is_sound(heap)
    and @scanned < @discovered
    and heap.refers_to(@order[@scanned], target)
  claim @is_sound(heap) and has_grown(old @marked, @marked) and bits.holds(@marked, target)
  claim @scanned == old @scanned
    and @scanned < @discovered
    and @order[@scanned] == (old @order)[@scanned]

  if bits.has(@marked, target) {
    @sharing.note(Revisit { source: u32(@scanned), target })
  } else {
    @enqueue(heap, target)
  }
}

// The first `count` in the order are the marked objects, once each, and are all reachable.
spec fn is_queue(heap: Heap, order: [Object], count: Int, marked: [u64]) -> Bool {
  0 <= count <= order.size
    and (every i in 0..count {
      bits.holds(marked, order[i]) and is_reached(heap, order, i, order[i])
    })
    and (every i in 0..count {
      every j in 0..i { order[i] != order[j] }
    })
    and (every object: Object {
      if bits.holds(marked, object) {
        any i in 0..count { order[i] == object }
      }
    })
}

// The object is a root, or one of the first `count` in the order refers to it.
spec fn is_reached(heap: Heap, order: [Object], count: Int, object: Object) -> Bool {
  heap.roots.has(object) or any j in 0..min(count, order.size) { heap.refers_to(order[j], object) }
}

// Whatever the first `count` in the order refer to is marked, and so will be scanned in its turn.
spec fn are_scanned(heap: Heap, order: [Object], count: Int, marked: [u64]) -> Bool {
  every at in 0..min(count, order.size) {
    every target: Object {
      if heap.refers_to(order[at], target) { bits.holds(marked, target) }
    }
  }
}

spec fn has_roots(heap: Heap, marked: [u64]) -> Bool {
  every root in heap.roots { bits.holds(marked, root) }
}

spec fn has_grown(before: [u64], after: [u64]) -> Bool {
  every object: Object {
    if bits.holds(before, object) { bits.holds(after, object) }
  }
}

spec fn is_distinct(objects: [Object]) -> Bool {
  every i in 0..objects.size {
    every j in 0..i { objects[i] != objects[j] }
  }
}

// Each object is a root, or an earlier one refers to it.
spec fn is_connected(heap: Heap, objects: [Object]) -> Bool {
  every i in 0..objects.size {
    heap.roots.has(objects[i]) or any j in 0..i { heap.refers_to(objects[j], objects[i]) }
  }
}

// Returns the position that this one was discovered through, unless it's a root.
pub fn Trace.parent(self, position: Int) -> Int? {
  if position < @root_count { return none }
  @first_children.partition_point(first_child => first_child <= position) - 1
}

// Calls `on_tick` for each tick of the mark, with the range of positions that it scans.
pub inline fn Trace.each_tick(self, workers: Int, on_tick: fn(Int, Int)) {
  var scanned = 0
  while scanned < @order.size {
    end = min(scanned + workers, Int(@first_children[scanned]))
    on_tick(scanned, end)
    scanned = end
  }
}

// Returns the mark's timing for each number of workers.
pub fn Trace.timings(self, counts: [Workers]) -> List<Timing> {
  var stopwatch = Stopwatch.new(counts)
  for part in @first_children[..@order.size].chunks(4096) { stopwatch.advance(part) }
  stopwatch.timings()
}

// Returns the number of objects on the longest path that the mark follows, which is how many ticks
// it takes with any number of workers to spare.
pub fn Trace.depth(self) -> Int {
  var ticks = 0
  @each_tick(@order.size, (_, _) => { ticks += 1 })
  ticks
}
