// Simulates marking a heap.
//
// The workers share one queue of discovered objects, which starts with the roots. So objects are
// scanned in the same breadth-first order however many workers there are. The heap is traced once
// to find that order, and each number of workers is then timed over the trace.
part proofs/marking

import ./address_index { missing }
import ./bits
import ./heap { Heap, Object }
import ./ideal { Mark, is_distinct, with_all, with_one }
import ./live_classes { LiveClasses }
import ./scout { Trails, is_trailhead }
import ./timing { Stopwatch, Timing, Workers, are_timings }

// What a mark did, in 8 bytes for each object. A *position* is an index into `order`. An object's
// *children* are the objects that scanning it discovered, so a trace is also a forest. The roots
// come first in `order`, then the children of position 0, then those of position 1, and so on.
pub type Trace {
  pub readonly heap: ProofOnly<Heap>,
  pub readonly order: List<Object>,
  pub readonly root_count: Size,

  // Position p's children are from `first_children[p]` up to `first_children[p + 1]`. So that's
  // also how many objects were discovered before p was scanned.
  pub readonly first_children: List<u32>,

  // How many objects are *shallow*, which means in the first few levels. The rest are *deep*.
  pub readonly shallow_count: Size,

  // The objects that a reference led to when they were already marked.
  pub readonly shared: List<u64>,

  // The positions whose objects had such a reference, to a deep object.
  pub readonly crossing: List<u64>,
}
  // It's the ideal mark's order, with the number that had been discovered before each scan.
  claim @order == Mark { heap: @heap }.order() and @root_count == Mark { heap: @heap }.found(0).size
  claim @first_children.size == @order.size + 1
  claim are_counted(@heap, @first_children, @first_children.size)
  // `shared` and `crossing` leave nothing out.
  claim @shallow_count <= @order.size
  claim every position in 0..@order.size {
    every target: Object {
      if ideal.revisits(@heap, position, target) {
        bits.holds(@shared, target)
          and (bits.holds(@crossing, u32(position)) or @order[..@shallow_count].has(target))
      }
    }
  }

// `shallow_levels` only affects the speed of a rerun.
pub fn trace(heap: Heap, shallow_levels: Int = 32) -> Trace {
  claim identical(result.heap, heap)

  // Every reachable object is scanned, none twice, and no garbage.
  claim is_distinct(result.order)
  claim every object: Object {
    result.order.has(object) == Mark { heap }.reaches(heap.roots, object)
  }

  var tracer = Tracer.new(heap)
  for index, root in heap.roots {
    invariant tracer.is_sound(heap) and tracer.scanned == 0
    invariant tracer.found() == with_all([], heap.roots[..index])

    proof ideal.follow_once([], heap.roots, index)
    if not bits.has(tracer.marked, root) { tracer.enqueue(heap, root) }
  }

  proof unfold Mark { heap }.found(0)
  prove heap.roots[..heap.roots.size] == heap.roots
  root_count = tracer.discovered

  for _ in 1..shallow_levels {
    invariant tracer.is_between_scans(heap)

    tracer.scan_to(heap, tracer.discovered)
  }

  shallow_count = tracer.discovered
  spec shallow = tracer.found()
  spec shallow_scans = tracer.scanned
  tracer.begin_deep(heap)
  tracer.scan_deep(heap)
  proof ideal.found_in_order(Mark { heap }, tracer.scanned)
  proof ideal.scans_reachable_once(Mark { heap })
  proof ideal.found_in_order(Mark { heap }, shallow_scans)
  prove every position in 0..tracer.scanned {
    every target: Object {
      if ideal.revisits(heap, position, target) and not bits.holds(tracer.sharing.deep, target) {
        shallow.has(target)
      }
    }
  } by {
    ideal.revisit_is_found(heap, position, target, tracer.scanned)
    prove bits.holds(tracer.marked, target)
  }

  tracer.order.truncate(tracer.discovered)
  tracer.first_children.truncate(tracer.discovered)
  tracer.first_children.push(u32(tracer.discovered))
  Trace {
    heap: proof_only(heap),
    order: take tracer.order,
    root_count,
    first_children: take tracer.first_children,
    shallow_count,
    shared: take tracer.sharing.shared,
    crossing: take tracer.sharing.crossing,
  }
}

// A reference from a position, to an object that was already marked.
data Revisit { source: u32 = 0, target: Object = 0 }

// What the revisits have shown. `deep` is empty until the shallow objects are all known.
type Sharing { shared: List<u64>, crossing: List<u64>, deep: List<u64> }

inline fn Sharing.note(edit self, revisit: Revisit) {
  claim @adds_to(old self) and @has_noted(revisit.source, revisit.target)

  bits.add(edit @shared, revisit.target)
  bits.add_if(edit @crossing, revisit.source, bits.has(@deep, revisit.target))
}

inline fn Sharing.note_all(edit self, revisits: [Revisit]) {
  claim @adds_to(old self)
    and every revisit in revisits { @has_noted(revisit.source, revisit.target) }

  for at, revisit in revisits {
    invariant @adds_to(old self)
      and every k in 0..at { @has_noted(revisits[k].source, revisits[k].target) }

    @note(revisit)
  }
}

// A trace in the making. Its lists have room for every object.
type Tracer {
  order: List<Object>,
  first_children: List<u32>,
  marked: List<u64>,
  scanned: Size = 0,
  discovered: Size = 0,
  sharing: Sharing,
  live_classes: LiveClasses,
  trails: Trails = Trails.none_yet(),

  // Room to put off some revisits, which would each hold up the scan with a wait for memory.
  revisits: List<Revisit> = List.filled(1024, Revisit {}),
}

fn Tracer.new(heap: Heap) -> Tracer {
  claim result.is_sound(heap) and result.scanned == 0 and result.discovered == 0

  size = heap.object_count
  Tracer {
    order: List.filled(size, 0),
    first_children: List.filled(size + 1, 0),
    marked: bits.empty(size),
    sharing: Sharing {
      shared: bits.empty(size),
      crossing: bits.empty(size),
      deep: bits.empty(size),
    },
    live_classes: LiveClasses.all(heap),
  }
}

inline fn Tracer.enqueue(edit self, heap: Heap, object: Object) {
  proved require @is_sound(heap) and not bits.holds(@marked, object)
  claim @is_sound(heap) and @found() == (old self).found() + [object]

  enqueue(object, edit @order, @discovered, edit @marked)
  @discovered += 1
}

// Marks an object, and puts it after the first `count` in the order.
inline fn enqueue(object: Object, edit order: [Object], count: Size, edit marked: [u64]) {
  proved require is_queue(order, count, marked)
  claim is_queue(order, count + 1, marked) and has_grown(old marked, marked)
  claim order[..count + 1] == (old order)[..count] + [object]

  bits.add(edit marked, object)
  order[count] = object
}

// Makes every object deep that hasn't been discovered yet.
fn Tracer.begin_deep(edit self, heap: Heap) {
  proved require @is_between_scans(heap)
  claim @is_between_scans(heap)
  claim every object: Object {
    bits.holds(@sharing.deep, object) == (object / 64 < @marked.size and not @found().has(object))
  }

  prove every source in 0..@scanned {
    every target: Object {
      if ideal.revisits(heap, source, target) { bits.holds(@marked, target) }
    }
  } by {
    ideal.revisit_is_found(heap, source, target, @scanned)
  }

  @sharing.deep = bits.complement(@marked)
}

// How many objects are scanned between looks at whether the mark is waiting for memory.
const round_size = 1 << 14

// A queue that's at least this long can be loaded ahead without any trails.
const wide_queue = 24

// One wait for memory takes about as long as scouting this many objects.
const scouted_per_wait = 128

// Scans all that's left, and sends out scouts once the waits have shown that they're needed.
fn Tracer.scan_deep(edit self, heap: Heap) {
  proved require @is_between_scans(heap)
  claim @is_between_scans(heap) and identical(@sharing.deep, old @sharing.deep)
  claim @scanned == @discovered

  var waits = 0
  while @scanned < @discovered {
    first = @scanned
    @scan_to(heap, min(first + round_size, heap.object_count))
    if not @trails.is_empty() or not 0 < @discovered - @scanned < wide_queue { continue }

    waits += scout.count_far(@order[first..@scanned])
    if waits * scouted_per_wait > heap.object_count - @discovered {
      @trails = Trails.find(heap, @marked)
    }
  }

  @trails = Trails.none_yet()
}

// Scans the positions before `end`, or all that there are.
fn Tracer.scan_to(edit self, heap: Heap, end: Size) {
  proved require @is_between_scans(heap)
  claim @is_between_scans(heap) and identical(@sharing.deep, old @sharing.deep)

  while @scanned < min(end, @discovered) {
    invariant @is_between_scans(heap) and identical(@sharing.deep, old @sharing.deep)

    progress = scan_quickly(
      heap,
      @live_classes,
      not @trails.is_empty(),
      Progress { scanned: @scanned, discovered: @discovered, revisited: 0 },
      edit @order,
      edit @first_children[..end],
      edit @marked,
      edit @revisits,
    )

    (@scanned, @discovered) = (progress.scanned, progress.discovered)
    @sharing.note_all(@revisits[..progress.revisited])
    if @scanned < min(end, @discovered) { @scan_next(heap) }
  }
}

data Progress { scanned: Size, discovered: Size, revisited: Size }

// Scans until it runs out of objects, or of room in `first_children` or `revisits`, or until it
// meets a trailhead or an object whose class is live.
simd fn scan_quickly(
  heap: Heap,
  live_classes: LiveClasses,
  has_trails: Bool,
  start: Progress,
  edit order: [Object],
  edit first_children: [u32],
  edit marked: [u64],
  edit revisits: [Revisit],
) -> Progress {
  require first_children.size <= order.size <= u32.max_value(), start.discovered <= order.size
  proved require start.revisited == 0
  proved require is_progress(heap, start.scanned, start.discovered, order, first_children, marked)
  proved require are_skippable(heap, live_classes, marked)
  claim is_progress(heap, result.scanned, result.discovered, order, first_children, marked)
  claim has_grown(old marked, marked)
  claim result.revisited <= revisits.size
  claim are_put_off(heap, live_classes, start.scanned, result.scanned, revisits, result.revisited)

  var scanned = start.scanned, discovered = start.discovered, revisited = start.revisited
  while scanned < discovered and scanned < first_children.size {
    invariant is_progress(heap, scanned, discovered, order, first_children, marked)
    invariant has_grown(old marked, marked) and revisited <= revisits.size
    invariant are_put_off(heap, live_classes, start.scanned, scanned, revisits, revisited)

    object = order[scanned]
    if scanned + wide_queue < discovered {
      heap.prefetch_object(order[scanned + wide_queue])
      heap.prefetch_references(order[scanned + wide_queue / 2])
    } else if has_trails and is_trailhead(object) {
      break
    }

    targets = heap.references(object)
    if live_classes.may_have(heap, object) or revisited + targets.size > revisits.size { break }

    spec known = Mark { heap }.found(scanned)
    spec all = heap.targets_of(object)
    spec skipped = heap.class_targets(object).size
    prove with_all(known, all[..skipped]) == known by {
      if skipped > 0 { ideal.follow_once(known, all, 0) }
    }

    spec revisited_before = revisited
    spec revisits_before = revisits
    first_children[scanned] = u32(discovered)
    for index, target in targets {
      invariant is_queue(order, discovered, marked) and has_grown(old marked, marked)
      invariant order[..discovered] == with_all(known, all[..skipped + index])
      invariant revisited_before <= revisited <= revisits.size
      invariant every k in 0..revisited_before { revisits[k] == revisits_before[k] }
      invariant every at in skipped..skipped + index {
        if with_all(known, all[..at]).has(all[at]) {
          has_revisit(revisits, revisited, scanned, all[at])
        }
      }

      proof ideal.follow_once(known, all, skipped + index)
      if bits.has(marked, target) {
        revisits[revisited] = Revisit { source: u32(scanned), target }
        revisited += 1
      } else {
        enqueue(target, edit order, discovered, edit marked)
        discovered += 1
      }
    }

    proof ideal.scan_plainly(heap, scanned)
    prove every target: Object {
      if ideal.revisits(heap, scanned, target) {
        live_classes.skips(heap, target) or has_revisit(revisits, revisited, scanned, target)
      }
    } by {
      unfold ideal.revisits(heap, scanned, target)
    }

    prove all[..skipped + targets.size] == all
    scanned += 1
  }

  Progress { scanned, discovered, revisited }
}

// Scans the next object, whatever it is.
inline fn Tracer.scan_next(edit self, heap: Heap) {
  proved require @is_between_scans(heap) and @scanned < @discovered
  claim @is_between_scans(heap) and identical(@sharing.deep, old @sharing.deep)

  object = @order[@scanned]
  spec known = Mark { heap }.found(@scanned)
  spec all = heap.targets_of(object)
  spec skipped = heap.class_targets(object).size
  if is_trailhead(object) { @trails.load(heap, object, @marked) }
  @first_children[@scanned] = u32(@discovered)

  (class_object, targets) = (heap.class_object(object), heap.references(object))
  if class_object != missing {
    @follow(heap, class_object)
    proof ideal.follow_once(known, all, 0)

    // After one revisit to a shallow object, another would have nothing new to say about it.
    if not bits.has(@sharing.deep, class_object) {
      @live_classes.remove(heap, object, @sharing.shared)
    }
  }

  for index, target in targets {
    invariant @is_sound(heap) and @found() == with_all(known, all[..skipped + index])
    invariant @sharing.adds_to(old @sharing)
    invariant every at in 0..skipped + index {
      if with_all(known, all[..at]).has(all[at]) { @sharing.has_noted(@scanned, all[at]) }
    }

    proof ideal.follow_once(known, all, skipped + index)
    @follow(heap, target)
  }

  proof ideal.scan_plainly(heap, @scanned)
  prove every target: Object {
    if ideal.revisits(heap, @scanned, target) { @sharing.has_noted(@scanned, target) }
  }

  @scanned += 1
}

// Follows one of the references of the object that's being scanned.
inline fn Tracer.follow(edit self, heap: Heap, target: Object) {
  proved require @is_sound(heap)
  claim @is_sound(heap) and @found() == with_one((old self).found(), target)
  claim @sharing.adds_to(old @sharing)
  claim if (old self).found().has(target) { @sharing.has_noted(@scanned, target) }

  if bits.has(@marked, target) {
    @sharing.note(Revisit { source: u32(@scanned), target })
  } else {
    @enqueue(heap, target)
  }
}

// The counts for the first `scans` are the ideal mark's.
spec fn are_counted(heap: Heap, first_children: [u32], scans: Int) -> Bool {
  every at in 0..min(scans, first_children.size) {
    first_children[at] == Mark { heap }.found(at).size
  }
}

// Returns the objects from one position up to another.
pub spec fn Trace.between(self, first: Int, end: Int) -> [Object] {
  if 0 <= first <= end <= @order.size { @order[first..end] } else { [] }
}

// Returns the position of this one's first child: how many were discovered before its scan.
pub spec fn Trace.first_child(self, position: Int) -> Int { @first_children.get(position) else 0 }

pub spec fn Trace.children(self, position: Int) -> [Object] {
  @between(@first_child(position), @first_child(position + 1))
}

pub spec fn Trace.targets(self, position: Int) -> [Object] {
  if 0 <= position < @order.size { @heap.targets_of(@order[position]) } else { [] }
}

pub spec fn Trace.is_crossing(self, position: Int) -> Bool {
  0 <= position <= u32.max_value() and bits.holds(@crossing, u32(position))
}

pub spec fn Trace.is_parent(self, parent: Int, child: Int) -> Bool {
  0 <= parent < @order.size and @first_child(parent) <= child < @first_child(parent + 1)
}

// Returns the position that this one was discovered through, unless it's a root.
pub fn Trace.parent(self, position: Int) -> Int? {
  if position < @root_count { return none }
  @first_children.partition_point(first_child => first_child <= position) - 1
}

// Calls `on_tick` for each tick of the mark, with the range of positions that it scans.
pub inline fn Trace.each_tick(self, workers: Int, on_tick: fn(Int, Int)) {
  var scanned = 0
  while scanned < @order.size {
    end = min(scanned + workers, Int(@first_children[scanned]))
    on_tick(scanned, end)
    scanned = end
  }
}

// Returns the mark's timing for each number of workers.
pub fn Trace.timings(self, counts: [Workers]) -> List<Timing> {
  claim are_timings(result, Mark { heap: @heap }, counts)

  var stopwatch = Stopwatch.new(proof_only(Mark { heap: @heap }), counts)
  while stopwatch.scanned < @order.size {
    stopwatch.advance(@first_children[stopwatch.scanned..@order.size].first_items(4096))
  }

  stopwatch.timings()
}

// Returns the number of objects on the longest path that the mark follows, which is how many ticks
// it takes with any number of workers to spare.
pub fn Trace.depth(self) -> Int {
  spec mark = Mark { heap: @heap }
  claim result == mark.tally(@order.size, 0).ticks

  var ticks = 0, scanned = 0
  while scanned < @order.size {
    invariant ticks + mark.tally(@order.size, scanned).ticks == mark.tally(@order.size, 0).ticks

    proof ideal.found_in_order(mark, scanned)
    (ticks, scanned) = (ticks + 1, @first_children[scanned])
  }

  ticks
}
