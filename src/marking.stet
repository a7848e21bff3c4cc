// Simulates marking a heap.
//
// The workers share one queue of discovered objects, which starts with the roots. So objects are
// scanned in the same breadth-first order however many workers there are. The heap is traced once
// to find that order, and each number of workers is then timed over the trace.
import bitset { BitSet }
import ./address_index { missing }
import ./heap { Heap, Object }
import ./timing { Timing, Workers }

// What a mark did, in 8 bytes for each object. A *position* is an index into `order`. An object's
// *children* are the objects that scanning it discovered, so a trace is also a forest. The roots
// come first in `order`, then the children of position 0, then those of position 1, and so on.
pub type Trace {
  pub readonly order: List<Object>,
  pub readonly root_count: Size,

  // Position p's children are from `first_children[p]` up to `first_children[p + 1]`. So that's
  // also how many objects were discovered before p was scanned.
  pub readonly first_children: List<u32>,

  // How many objects are *shallow*, which means in the first few levels. The rest are *deep*.
  pub readonly shallow_count: Size,

  // The objects that a reference led to when they were already marked.
  pub readonly shared: BitSet,

  // The positions whose objects had such a reference, to a deep object.
  pub readonly crossing: BitSet,
}

// `shallow_levels` only affects the speed of a rerun.
pub fn trace(heap: Heap, shallow_levels: Int = 32) -> Trace {
  // No object is scanned twice.
  tested claim is_distinct(result.order)

  // No reachable object is missed.
  tested claim every root in heap.roots { result.order.has(root) }
  tested claim every object in result.order {
    every target in heap.references(object) { result.order.has(target) }
      and (heap.class_object(object) == missing or result.order.has(heap.class_object(object)))
  }

  // No garbage is scanned.
  tested claim is_connected(heap, result.order)

  var marked = BitSet.new(), order = List<Object>(), first_children = List<u32>()
  for root in heap.roots {
    if marked.add(root) { order.push(root) }
  }

  root_count = order.size
  var shared = BitSet.new(), crossing = BitSet.new(), deep = BitSet.new()
  var level = 1, level_end = root_count, shallow_count = root_count
  while first_children.size < order.size {
    position = first_children.size
    if position == level_end { (level, level_end) = (level + 1, order.size) }
    first_children.push(u32(order.size))
    heap.prefetch_ahead(order, position)
    heap.each_target(order[position], target => {
      if marked.add(target) {
        order.push(target)
        if level < shallow_levels { shallow_count += 1 } else { deep.add(target) }
      } else {
        shared.add(target)
        if deep.has(target) { crossing.add(position) }
      }
    })
  }

  first_children.push(u32(order.size))
  Trace { order, root_count, first_children, shallow_count, shared, crossing }
}

spec fn is_distinct(objects: [Object]) -> Bool {
  every i in 0..objects.size {
    every j in 0..i { objects[i] != objects[j] }
  }
}

// Each object is a root, or an earlier one refers to it.
spec fn is_connected(heap: Heap, objects: [Object]) -> Bool {
  every i in 0..objects.size {
    heap.roots.has(objects[i]) or any j in 0..i { heap.refers_to(objects[j], objects[i]) }
  }
}

// Returns the position that this one was discovered through, unless it's a root.
pub fn Trace.parent(self, position: Int) -> Int? {
  if position < @root_count { return none }
  @first_children.partition_point(first_child => first_child <= position) - 1
}

// Returns the most objects that the queue ever holds, if they're taken one at a time.
pub simd fn Trace.longest_queue(self) -> Int {
  var longest = u32(0)
  for position, first_child in @first_children {
    longest = max(longest, first_child - u32(position))
  }

  longest
}

// Calls `on_tick` for each tick of the mark, with the range of positions that it scans.
pub inline fn Trace.each_tick(self, workers: Int, on_tick: fn(Int, Int)) {
  var scanned = 0
  while scanned < @order.size {
    end = min(scanned + workers, Int(@first_children[scanned]))
    on_tick(scanned, end)
    scanned = end
  }
}

pub fn Trace.time(self, workers: Workers) -> Timing {
  claim result.workers == workers and result.busy == @order.size

  var timed = Timing.new(workers)
  timed.advance(0, @first_children[..@order.size])
  if timed.busy != @order.size { panic("a mark scans every object that it discovers") }
  timed
}

// Returns the number of objects on the longest path that the mark follows, which is how many ticks
// it takes with any number of workers to spare.
pub fn Trace.depth(self) -> Int {
  var ticks = 0
  @each_tick(@order.size, (_, _) => { ticks += 1 })
  ticks
}
