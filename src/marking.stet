// Simulates marking a heap.
//
// The workers share one queue of discovered objects, which starts with the roots. So objects are
// scanned in the same breadth-first order however many workers there are. The heap is traced once
// to find that order, and each number of workers is then timed over the trace.
import bitset { BitSet }
import ./heap { Heap, Object }
import ./timing { Timing, Workers }

// What a mark did, in 8 bytes for each object. A *position* is an index into `order`. An object's
// *children* are the objects that scanning it discovered, so a trace is also a forest. The roots
// come first in `order`, then the children of position 0, then those of position 1, and so on.
pub type Trace {
  pub readonly order: List<Object>,
  pub readonly root_count: Size,
  marked: BitSet,

  // Position p's children are from `first_children[p]` up to `first_children[p + 1]`. So that's
  // also how many objects were discovered before p was scanned.
  pub readonly first_children: List<u32>,
}

// An extra reference, which is followed after its source's own.
// `steps` is how many references the mark would otherwise follow to get from one end to the other.
pub data Shortcut { from: Object, to: Object, steps: Int }

pub fn trace(heap: Heap, shortcuts: [Shortcut] = []) -> Trace {
  // No object is scanned twice.
  claim is_distinct(result.order)

  // No reachable object is missed.
  claim every root in heap.roots { result.order.has(root) }
  claim every object in result.order {
    every target in heap.references(object) { result.order.has(target) }
  }

  // No garbage is scanned, unless a shortcut leads to it. `trials.rerun` checks that none does.
  claim if shortcuts.is_empty() { is_connected(heap, result.order) }
  claim agree(result.marked, result.order)

  var sources = BitSet.new(), targets = Map<Object, List<Object>>()
  for shortcut in shortcuts {
    sources.add(shortcut.from)
    targets.get_or_insert(shortcut.from, []).push(shortcut.to)
  }

  var marked = BitSet.new(), order = List<Object>()
  var first_children = List<u32>()
  discover(heap.roots, edit marked, edit order)
  root_count = order.size

  while first_children.size < order.size {
    invariant is_distinct(order) and agree(marked, order) and first_children.size <= order.size
    invariant if shortcuts.is_empty() { is_connected(heap, order) }

    // Whatever a scanned object refers to is marked, and so will be scanned in its turn.
    invariant every at in 0..first_children.size {
      every target in heap.references(order[at]) { marked.has(target) }
    }

    position = first_children.size
    first_children.push(u32(order.size))
    heap.prefetch_ahead(order, position)
    object = order[position]
    discover(heap.references(object), edit marked, edit order)
    if sources.has(object) and targets.get(object) is some(extra) {
      discover(extra, edit marked, edit order)
    }
  }

  first_children.push(u32(order.size))
  Trace { order, root_count, marked, first_children }
}

// Marks and queues each of the objects that isn't marked yet.
fn discover(objects: [Object], edit marked: BitSet, edit queue: List<Object>) {
  proved require is_distinct(queue) and agree(marked, queue)
  claim is_distinct(queue) and agree(marked, queue)
  claim queue.starts_with(old queue)
  claim every i in (old queue).size..queue.size { objects.has(queue[i]) }
  claim every object: Object {
    marked.has(object) == ((old marked).has(object) or objects.has(object))
  }

  for object in objects {
    invariant is_distinct(queue) and agree(marked, queue) and queue.starts_with(old queue)

    if marked.add(object) { queue.push(object) }
  }
}

spec fn is_distinct(objects: [Object]) -> Bool {
  every i in 0..objects.size {
    every j in 0..i { objects[i] != objects[j] }
  }
}

// Each object is a root, or an earlier one refers to it.
spec fn is_connected(heap: Heap, objects: [Object]) -> Bool {
  every i in 0..objects.size {
    heap.roots.has(objects[i]) or any j in 0..i { heap.references(objects[j]).has(objects[i]) }
  }
}

spec fn agree(marked: BitSet, queue: [Object]) -> Bool {
  every object: Object { marked.has(object) == queue.has(object) }
}

// Returns the objects that the mark reached, and frees the rest of the trace.
pub fn Trace.into_marked(take self) -> BitSet { take @marked }

// Returns the position that this one was discovered through, unless it's a root.
pub fn Trace.parent(self, position: Int) -> Int? {
  if position < @root_count { return none }
  @first_children.partition_point(first_child => first_child <= position) - 1
}

// Returns the most objects that the queue ever holds, if they're taken one at a time.
pub simd fn Trace.longest_queue(self) -> Int {
  var longest = u32(0)
  for position, first_child in @first_children {
    longest = max(longest, first_child - u32(position))
  }

  longest
}

// Calls `on_tick` for each tick of the mark, with the range of positions that it scans.
pub inline fn Trace.each_tick(self, workers: Int, on_tick: fn(Int, Int)) {
  var scanned = 0
  while scanned < @order.size {
    end = min(scanned + workers, Int(@first_children[scanned]))
    on_tick(scanned, end)
    scanned = end
  }
}

pub fn Trace.time(self, workers: Workers) -> Timing {
  claim result.workers == workers and result.busy == @order.size

  var timed = Timing.new(workers)
  timed.advance(0, @first_children[..@order.size])
  if timed.busy != @order.size { panic("a mark scans every object that it discovers") }
  timed
}

// Returns the number of objects on the longest path that the mark follows, which is how many ticks
// it takes with any number of workers to spare.
pub fn Trace.depth(self) -> Int {
  var ticks = 0
  @each_tick(@order.size, (_, _) => { ticks += 1 })
  ticks
}
