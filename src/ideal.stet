// What a mark is, written as plainly as it can be. The claims on the fast code are in these terms.
// None of it is ever run, and it calls none of that code.
part proofs/ideal

import ./heap { Heap, Object }

// An extra reference, which is followed after its source's own.
pub spec data Link { from: Object, to: Object }

// A mark of a heap that has had some links added.
pub spec data Mark { heap: Heap, links: List<Link> = [] }

// Returns what an object refers to, in the order that a scan follows them.
pub spec fn Mark.targets(self, object: Object) -> [Object] {
  @heap.targets_of(object) + @links.filter(link => link.from == object).map(link => link.to)
}

// Returns the targets that weren't known, once each and in order.
pub spec fn fresh(known: [Object], targets: [Object]) -> [Object] {
  claim every object: Object {
    result.has(object) == (targets.has(object) and not known.has(object))
  }

  claim is_distinct(result)

  last = targets.last() else return []
  earlier = fresh(known, targets[..targets.size - 1])
  if known.has(last) or earlier.has(last) { earlier } else { earlier + [last] }
}

// These return what's known after following some references, or one.
pub spec fn with_all(known: [Object], targets: [Object]) -> [Object] {
  known + fresh(known, targets)
}

pub spec fn with_one(known: [Object], target: Object) -> [Object] {
  if known.has(target) { known } else { known + [target] }
}

// Returns the objects that have been discovered after this many scans, oldest first. That's also
// the order in which they're scanned.
pub spec fn Mark.found(self, scans: Int) -> [Object] {
  opaque

  decreases scans

  if scans <= 0 { return fresh([], @heap.roots) }
  known = @found(scans - 1)
  if scans > known.size { known } else { with_all(known, @targets(known[scans - 1])) }
}

// Returns all the objects that are scanned, in order. No mark has more scans than this.
pub spec fn Mark.order(self) -> [Object] {
  opaque

  @found(1 << 32)
}

// Returns whether a scan of the mark without links follows a reference to this target when it has
// already been discovered.
pub spec fn revisits(heap: Heap, scan: Int, target: Object) -> Bool {
  opaque

  known = Mark { heap }.found(scan)
  if not 0 <= scan < known.size { return false }
  targets = heap.targets_of(known[scan])
  any at in 0..targets.size {
    targets[at] == target and with_all(known, targets[..at]).has(target)
  }
}

// `busy` and `idle` count one for each worker in each tick.
pub spec data Tally { ticks: Int = 0, busy: Int = 0, idle: Int = 0 }

// Counts the ticks that are left after some scans, one at a time. In each, every worker takes an
// object if one was waiting when the tick began, and is otherwise idle.
pub spec fn Mark.tally(self, workers: Int, scans: Int) -> Tally {
  opaque

  decreases @order().size - scans

  busy = min(workers, @found(scans).size - scans)
  if busy <= 0 or scans >= @order().size { return Tally {} }
  later = @tally(workers, scans + busy)
  Tally { ticks: later.ticks + 1, busy: later.busy + busy, idle: later.idle + (workers - busy) }
}

pub spec fn is_distinct(objects: [Object]) -> Bool {
  every i in 0..objects.size {
    every j in 0..i { objects[i] != objects[j] }
  }
}

// Returns whether there's a way to an object from one of the `starts`, by following references.
pub spec fn Mark.reaches(self, starts: [Object], object: Object) -> Bool {
  @reaches_by(starts, object, :every_reference)
}

// A mark follows every reference, but only the ordinary ones stop the JVM from dropping an object.
// A link is an ordinary reference.
pub type Following = every_reference | ordinary_references

pub spec fn Mark.reaches_by(self, starts: [Object], object: Object, following: Following) -> Bool {
  opaque

  any way: Way {
    @is_way(way.objects, following) and starts.has(way.objects[0]) and way.objects.last() == object
  }
}

spec data Way { objects: List<Object> }

spec fn Mark.is_way(self, objects: [Object], following: Following) -> Bool {
  objects.size > 0
    and every i in 1..objects.size { @is_step(objects[i - 1], objects[i], following) }
}

pub spec fn Mark.is_step(self, from: Object, to: Object, following: Following) -> Bool {
  @targets(from).has(to)
    and (following is :every_reference
      or @heap.keeps(from, to)
      or any link in @links { link.from == from and link.to == to })
}

// A mark scans every reachable object exactly once, and no other.
pub proof fn scans_reachable_once(mark: Mark) {
  claim is_distinct(mark.order())
  claim every object: Object {
    mark.order().has(object) == mark.reaches(mark.heap.roots, object)
  }

  found_is_distinct(mark, 1 << 32)
  prove every object: Object {
    if mark.order().has(object) { mark.reaches(mark.heap.roots, object) }
  } by {
    found_is_reached(mark, 1 << 32, object)
  }

  order_is_closed(mark)
}

// A worker is busy once for each object that's scanned, and is idle for the rest of its ticks.
pub proof fn ticks_add_up(mark: Mark, workers: Int, scans: Int) {
  spec tally = mark.tally(workers, scans)

  require workers > 0, 0 <= scans <= mark.order().size
  decreases mark.order().size - scans

  claim tally.busy == mark.order().size - scans
  claim tally.busy + tally.idle == tally.ticks * workers

  found_in_order(mark, scans)
  if scans < mark.order().size {
    ticks_add_up(mark, workers, min(scans + workers, mark.found(scans).size))
  }
}

// A link is harmless if the heap already has a way between its ends, by ordinary references.
pub spec fn Mark.has_harmless_links(self) -> Bool {
  every link in @links {
    Mark { heap: @heap }.reaches_by([link.from], link.to, :ordinary_references)
  }
}

// Harmless links change neither what a mark reaches, nor what the JVM has to keep. That's so from
// any objects, and so it still is if some of the roots are dropped.
pub proof fn links_keep_reachable(
  mark: Mark,
  starts: [Object],
  object: Object,
  following: Following,
) {
  spec plain = Mark { heap: mark.heap }

  require mark.has_harmless_links()

  claim mark.reaches_by(starts, object, following) == plain.reaches_by(starts, object, following)

  if mark.reaches_by(starts, object, following) {
    carries_over(mark, plain, starts, object, following)
  }
}
