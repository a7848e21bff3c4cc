// Simulates marking a heap.
//
// The workers share one queue of discovered objects, which starts with the roots. So objects are
// scanned in the same breadth-first order however many workers there are. The heap is traced once
// to find that order, and each number of workers is then timed over the trace.
import bitset { BitSet }
import hint
import ./address_index { missing }
import ./heap { Heap, LiveClasses, Object }
import ./timing { Timing, Workers }

// What a mark did, in 8 bytes for each object. A *position* is an index into `order`. An object's
// *children* are the objects that scanning it discovered, so a trace is also a forest. The roots
// come first in `order`, then the children of position 0, then those of position 1, and so on.
pub type Trace {
  pub readonly order: List<Object>,
  pub readonly root_count: Size,

  // Position p's children are from `first_children[p]` up to `first_children[p + 1]`. So that's
  // also how many objects were discovered before p was scanned.
  pub readonly first_children: List<u32>,

  // How many objects are *shallow*, which means in the first few levels. The rest are *deep*.
  pub readonly shallow_count: Size,

  // The objects that a reference led to when they were already marked.
  pub readonly shared: BitSet,

  // The positions whose objects had such a reference, to a deep object.
  pub readonly crossing: BitSet,
}

// `shallow_levels` only affects the speed of a rerun.
pub fn trace(heap: Heap, shallow_levels: Int = 32) -> Trace {
  // No object is scanned twice.
  tested claim is_distinct(result.order)

  // No reachable object is missed.
  tested claim every root in heap.roots { result.order.has(root) }
  tested claim every object in result.order {
    every target in heap.references(object) { result.order.has(target) }
      and (heap.class_object(object) == missing or result.order.has(heap.class_object(object)))
  }

  // No garbage is scanned.
  tested claim is_connected(heap, result.order)

  var tracer = Tracer.new(heap)
  for root in heap.roots { tracer.add_root(root) }
  root_count = tracer.discovered

  for _ in 1..shallow_levels { tracer.scan_to(heap, tracer.discovered) }
  shallow_count = tracer.discovered
  for edit each in tracer.marks { each.deep = ~each.marked }
  tracer.scan_to(heap, heap.object_count)

  tracer.order.truncate(tracer.discovered)
  tracer.first_children.truncate(tracer.discovered)
  tracer.first_children.push(u32(tracer.discovered))
  Trace {
    order: take tracer.order,
    root_count,
    first_children: take tracer.first_children,
    shallow_count,
    shared: BitSet.of_words(tracer.marks.map(each => each.shared)),
    crossing: BitSet.of_words(take tracer.crossing),
  }
}

// What's known about 64 objects, with a bit for each. `deep` is set once the shallow ones are
// known.
data Marks { marked: u64 = 0, deep: u64 = 0, shared: u64 = 0 }

// A trace in the making. Its lists have room for every object.
type Tracer {
  order: List<Object>,
  first_children: List<u32>,
  crossing: List<u64>,
  marks: List<Marks>,
  scanned: Size = 0,
  discovered: Size = 0,
  live_classes: LiveClasses,
}

fn Tracer.new(heap: Heap) -> Tracer {
  Tracer {
    order: List.filled(heap.object_count, 0),
    first_children: List.filled(heap.object_count + 1, 0),
    crossing: List.filled(heap.object_count / 64 + 1, 0),
    marks: List.filled(heap.object_count / 64 + 1, Marks {}),
    live_classes: LiveClasses.all(heap),
  }
}

fn Tracer.add_root(edit self, root: Object) {
  bit = u64(1) << (root % 64)
  if (@marks[root / 64].marked & bit) != 0 { return }
  @marks[root / 64].marked |= bit
  @order[@discovered] = root
  @discovered += 1
}

// Scans the positions before `end`, or all that there are.
simd fn Tracer.scan_to(edit self, heap: Heap, end: Size) {
  while @scanned < min(end, @discovered) {
    (@scanned, @discovered) = scan_quickly(
      heap,
      @live_classes,
      @scanned,
      @discovered,
      edit @order,
      edit @first_children[..end],
      edit @marks,
      edit @crossing,
    )
    if @scanned < min(end, @discovered) { @scan_with_class(heap) }
  }
}

// Scans until it fills `first_children`, runs out of objects, or meets one whose class is live.
// Returns how many objects have then been scanned and discovered.
simd fn scan_quickly(
  heap: Heap,
  live_classes: LiveClasses,
  first: Size,
  first_undiscovered: Size,
  edit order: [Object],
  edit first_children: [u32],
  edit marks: [Marks],
  edit crossing: [u64],
) -> (Size, Size) {
  require first_children.size <= order.size <= u32.max_value(), first_undiscovered <= order.size

  hint.no_inline()

  var position = first, discovered = first_undiscovered
  while position < discovered and position < first_children.size {
    if position + 24 < discovered {
      heap.prefetch_object(order[position + 24])
      heap.prefetch_references(order[position + 12])
    }

    object = order[position]
    if live_classes.may_have(heap, object) { break }

    first_children[position] = u32(discovered)
    for target in heap.references(object) {
      if follow(target, position, edit marks, edit crossing) {
        order[discovered] = target
        discovered += 1
      }
    }

    position += 1
  }

  (position, discovered)
}

// Scans the next object, starting with its reference to its class.
inline fn Tracer.scan_with_class(edit self, heap: Heap) {
  object = @order[@scanned]
  @first_children[@scanned] = u32(@discovered)
  class_object = heap.class_object(object)
  if class_object != missing
      and ((@marks[class_object / 64].marked & ~@marks[class_object / 64].deep)
            >> (class_object % 64))
          & 1
        == 1 {
    @live_classes.remove(heap, object)
  }

  heap.each_target(object, target => {
    if follow(target, @scanned, edit @marks, edit @crossing) {
      @order[@discovered] = target
      @discovered += 1
    }
  })

  @scanned += 1
}

// Follows a reference from this position, and returns whether it discovered its target.
inline fn follow(
  target: Object,
  position: Size,
  edit marks: [Marks],
  edit crossing: [u64],
) -> Bool {
  edit known = marks[target / 64]
  bit = u64(1) << (target % 64)
  if (known.marked & bit) == 0 {
    known.marked |= bit
    return true
  }

  known.shared |= bit
  if (known.deep & bit) != 0 { crossing[position / 64] |= u64(1) << (position % 64) }
  false
}

spec fn is_distinct(objects: [Object]) -> Bool {
  every i in 0..objects.size {
    every j in 0..i { objects[i] != objects[j] }
  }
}

// Each object is a root, or an earlier one refers to it.
spec fn is_connected(heap: Heap, objects: [Object]) -> Bool {
  every i in 0..objects.size {
    heap.roots.has(objects[i]) or any j in 0..i { heap.refers_to(objects[j], objects[i]) }
  }
}

// Returns the position that this one was discovered through, unless it's a root.
pub fn Trace.parent(self, position: Int) -> Int? {
  if position < @root_count { return none }
  @first_children.partition_point(first_child => first_child <= position) - 1
}

// Returns the most objects that the queue ever holds, if they're taken one at a time.
pub simd fn Trace.longest_queue(self) -> Int {
  var longest = u32(0)
  for position, first_child in @first_children {
    longest = max(longest, first_child - u32(position))
  }

  longest
}

// Calls `on_tick` for each tick of the mark, with the range of positions that it scans.
pub inline fn Trace.each_tick(self, workers: Int, on_tick: fn(Int, Int)) {
  var scanned = 0
  while scanned < @order.size {
    end = min(scanned + workers, Int(@first_children[scanned]))
    on_tick(scanned, end)
    scanned = end
  }
}

pub fn Trace.time(self, workers: Workers) -> Timing {
  claim result.workers == workers and result.busy == @order.size

  var timed = Timing.new(workers)
  timed.advance(0, @first_children[..@order.size])
  if timed.busy != @order.size { panic("a mark scans every object that it discovers") }
  timed
}

// Returns the number of objects on the longest path that the mark follows, which is how many ticks
// it takes with any number of workers to spare.
pub fn Trace.depth(self) -> Int {
  var ticks = 0
  @each_tick(@order.size, (_, _) => { ticks += 1 })
  ticks
}
