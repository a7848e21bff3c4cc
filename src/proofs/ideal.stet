// Lemmas about what a mark is.
part of ideal

pub proof fn follow_once(known: [Object], targets: [Object], index: Int) {
  require 0 <= index < targets.size
  claim with_all(known, targets[..index + 1])
    == with_one(with_all(known, targets[..index]), targets[index])
}

pub proof fn scan_once(mark: Mark, scans: Int) {
  require 0 <= scans < mark.found(scans).size
  claim mark.found(scans + 1) == with_all(mark.found(scans), mark.targets(mark.found(scans)[scans]))
}

pub proof fn scan_plainly(heap: Heap, scans: Int) {
  spec known = Mark { heap }.found(scans)

  require 0 <= scans < known.size

  claim Mark { heap }.found(scans + 1) == with_all(known, heap.targets_of(known[scans]))
}

pub proof fn found_is_distinct(mark: Mark, scans: Int) {
  decreases scans
  claim is_distinct(mark.found(scans))

  unfold mark.found(scans)
  if scans > 0 { found_is_distinct(mark, scans - 1) }
}

pub proof fn found_grows(mark: Mark, earlier: Int, later: Int) {
  require 0 <= earlier <= later
  decreases later
  claim mark.found(earlier).is_prefix_of(mark.found(later))
  claim if mark.found(earlier).size <= earlier { mark.found(later) == mark.found(earlier) }

  if earlier < later { found_grows(mark, earlier, later - 1) }
}

proof fn found_is_few(mark: Mark, scans: Int) {
  claim mark.found(scans).size <= 1 << 32

  pigeonhole_in_range(mark.found(scans), object => Int(object), 0, 1 << 32)
}

// What has been found is the start of the order, and is all of it once the queue is empty.
pub proof fn found_in_order(mark: Mark, scans: Int) {
  require scans >= 0
  claim mark.found(scans).is_prefix_of(mark.order())
  claim if mark.found(scans).size <= scans { mark.order() == mark.found(scans) }

  found_is_few(mark, 1 << 32)
  if scans <= 1 << 32 { found_grows(mark, scans, 1 << 32) }
}

proof fn order_is_closed(mark: Mark) {
  claim every root in mark.heap.roots { mark.order().has(root) }
  claim every at in 0..mark.order().size {
    every target in mark.targets(mark.order()[at]) { mark.order().has(target) }
  }

  found_in_order(mark, 0)
  prove every at in 0..mark.order().size {
    every target in mark.targets(mark.order()[at]) { mark.order().has(target) }
  } by {
    found_in_order(mark, at + 1)
    prove mark.found(at + 1).has(target)
  }
}

proof fn has_way(mark: Mark, starts: [Object], way: Way, following: Following) {
  require mark.is_way(way.objects, following) and starts.has(way.objects[0])
  claim mark.reaches_by(starts, way.objects[way.objects.size - 1], following)
}

pub proof fn reaches_start(mark: Mark, starts: [Object], start: Object, following: Following) {
  require starts.has(start)
  claim mark.reaches_by(starts, start, following)

  has_way(mark, starts, Way { objects: [start] }, following)
}

pub proof fn reaches_target(
  mark: Mark,
  starts: [Object],
  object: Object,
  target: Object,
  following: Following,
) {
  require mark.reaches_by(starts, object, following), mark.is_step(object, target, following)
  claim mark.reaches_by(starts, target, following)

  prove every way: Way {
    if mark.is_way(way.objects, following)
        and starts.has(way.objects[0])
        and way.objects.last() == object {
      mark.reaches_by(starts, target, following)
    }
  } by {
    has_way(mark, starts, Way { objects: way.objects + [target] }, following)
  }
}

proof fn found_is_reached(mark: Mark, scans: Int, object: Object) {
  require mark.found(scans).has(object)
  decreases scans
  claim mark.reaches(mark.heap.roots, object)

  if scans <= 0 {
    reaches_start(mark, mark.heap.roots, object, :every_reference)
  } else if mark.found(scans - 1).has(object) {
    found_is_reached(mark, scans - 1, object)
  } else {
    found_is_reached(mark, scans - 1, mark.found(scans - 1)[scans - 1])
    reaches_target(
      mark,
      mark.heap.roots,
      mark.found(scans - 1)[scans - 1],
      object,
      :every_reference,
    )
  }
}

proof fn stays_inside(mark: Mark, starts: [Object], objects: [Object], object: Object) {
  require mark.reaches(starts, object), every start in starts { objects.has(start) }
  require every at in 0..objects.size {
    every target in mark.targets(objects[at]) { objects.has(target) }
  }

  claim objects.has(object)
}

proof fn reaches_through(
  mark: Mark,
  starts: [Object],
  middle: Object,
  object: Object,
  following: Following,
) {
  require mark.reaches_by(starts, middle, following), mark.reaches_by([middle], object, following)
  claim mark.reaches_by(starts, object, following)

  prove every way: Way {
    if mark.is_way(way.objects, following)
        and way.objects[0] == middle
        and way.objects.last() == object {
      mark.reaches_by(starts, object, following)
    }
  } by {
    along_way(mark, starts, way.objects, way.objects.size - 1, following)
  }
}

proof fn along_way(mark: Mark, starts: [Object], way: [Object], steps: Int, following: Following) {
  require mark.is_way(way, following)
    and 0 <= steps < way.size
    and mark.reaches_by(starts, way[0], following)
  decreases steps
  claim mark.reaches_by(starts, way[steps], following)

  if steps > 0 {
    along_way(mark, starts, way, steps - 1, following)
    reaches_target(mark, starts, way[steps - 1], way[steps], following)
  }
}

spec fn is_covered(mark: Mark, other: Mark, following: Following) -> Bool {
  identical(mark.heap, other.heap)
    and every link in mark.links { other.reaches_by([link.from], link.to, following) }
}

proof fn carries_over(
  mark: Mark,
  other: Mark,
  starts: [Object],
  object: Object,
  following: Following,
) {
  require is_covered(mark, other, following), mark.reaches_by(starts, object, following)
  claim other.reaches_by(starts, object, following)

  prove every way: Way {
    if mark.is_way(way.objects, following)
        and starts.has(way.objects[0])
        and way.objects.last() == object {
      other.reaches_by(starts, object, following)
    }
  } by {
    carries_along(mark, other, starts, way.objects, way.objects.size - 1, following)
  }
}

proof fn carries_along(
  mark: Mark,
  other: Mark,
  starts: [Object],
  way: [Object],
  steps: Int,
  following: Following,
) {
  require is_covered(mark, other, following)
    and mark.is_way(way, following)
    and 0 <= steps < way.size
    and starts.has(way[0])
  decreases steps
  claim other.reaches_by(starts, way[steps], following)

  if steps == 0 {
    reaches_start(other, starts, way[0], following)
  } else {
    carries_along(mark, other, starts, way, steps - 1, following)
    if Mark { heap: mark.heap }.is_step(way[steps - 1], way[steps], following) {
      reaches_target(other, starts, way[steps - 1], way[steps], following)
    } else {
      prove any link in mark.links { link.from == way[steps - 1] and link.to == way[steps] }
      reaches_through(other, starts, way[steps - 1], way[steps], following)
    }
  }
}

pub proof fn revisit_is_found(heap: Heap, scan: Int, target: Object, later: Int) {
  require revisits(heap, scan, target), scan < later
  claim Mark { heap }.found(later).has(target)

  unfold revisits(heap, scan, target)
  scan_plainly(heap, scan)
}

pub proof fn follows_in_order(known: [Object], targets: [Object], count: Int) {
  require 0 <= count <= targets.size
  decreases targets.size - count
  claim with_all(known, targets[..count]).is_prefix_of(with_all(known, targets))

  if count < targets.size { follows_in_order(known, targets, count + 1) }
}

pub proof fn follow_one_more(known: [Object], targets: [Object], target: Object) {
  claim with_all(known, targets + [target]) == with_one(with_all(known, targets), target)
}

pub proof fn tick_once(mark: Mark, workers: Int, scans: Int) {
  spec after = min(scans + workers, mark.found(scans).size)

  require workers > 0, 0 <= scans < mark.found(scans).size

  claim mark.tally(workers, scans).ticks == 1 + mark.tally(workers, after).ticks
  claim after <= mark.order().size

  found_in_order(mark, scans)
}

// Several ticks can be taken at once if there's enough to do at the start of each.
pub proof fn tick_busily(mark: Mark, workers: Int, scans: Int, ticks: Int) {
  spec after = scans + ticks * workers

  require workers > 0, 0 <= scans <= mark.order().size, ticks >= 0
  require every at in scans..after - workers + 1 { mark.found(at).size - at >= workers }
  decreases ticks

  claim mark.tally(workers, scans).ticks == ticks + mark.tally(workers, after).ticks
  claim after <= mark.order().size

  if ticks > 0 {
    tick_once(mark, workers, scans)
    tick_busily(mark, workers, scans + workers, ticks - 1)
  }
}

pub proof fn tick_through_queue(mark: Mark, workers: Int, scans: Int, ticks: Int) {
  spec after = scans + ticks * workers

  require workers > 0, 0 <= scans <= mark.order().size, ticks >= 0, after <= mark.found(scans).size

  claim mark.tally(workers, scans).ticks == ticks + mark.tally(workers, after).ticks
  claim after <= mark.order().size

  prove every at in scans..after - workers + 1 { mark.found(at).size - at >= workers } by {
    found_grows(mark, scans, at)
  }

  tick_busily(mark, workers, scans, ticks)
}

pub proof fn follow_both(known: [Object], first: [Object], second: [Object]) {
  decreases second.size
  claim with_all(known, first + second) == with_all(with_all(known, first), second)

  if second.last() is some(last) {
    rest = second[..second.size - 1]
    follow_both(known, first, rest)
  }
}

// It makes no difference to drop some targets that are known anyway.
pub proof fn follow_fewer(dropped: [Object], known: [Object], targets: [Object]) {
  require every target in targets { known.has(target) or not dropped.has(target) }
  decreases targets.size
  claim with_all(known, targets) == with_all(known, fresh(dropped, targets))

  if targets.last() is some(last) {
    rest = targets[..targets.size - 1]
    follow_fewer(dropped, known, rest)
  }
}

pub proof fn follow_known(known: [Object], targets: [Object]) {
  require every target in targets { known.has(target) }
  claim with_all(known, targets) == known
}

pub proof fn follow_unknown(known: [Object], targets: [Object]) {
  require is_distinct(targets), every target in targets { not known.has(target) }
  decreases targets.size
  claim with_all(known, targets) == known + targets

  if targets.last() is some(last) {
    rest = targets[..targets.size - 1]
    follow_unknown(known, rest)
  }
}

// Links to objects that the mark would reach anyway only change the order of its scans.
pub proof fn scans_the_same(mark: Mark) {
  spec plain = Mark { heap: mark.heap }

  require every link in mark.links { plain.order().has(link.to) }

  claim is_distinct(mark.order()) and mark.order().size == plain.order().size
  claim every object: Object { mark.order().has(object) == plain.order().has(object) }

  scans_reachable_once(mark)
  scans_reachable_once(plain)
  order_is_closed(mark)
  order_is_closed(plain)
  prove every object in mark.order() { plain.order().has(object) } by {
    stays_inside(mark, mark.heap.roots, plain.order(), object)
  }

  prove every object in plain.order() { mark.order().has(object) } by {
    stays_inside(plain, mark.heap.roots, mark.order(), object)
  }

  pigeonhole(mark.order(), object => object, plain.order())
  pigeonhole(plain.order(), object => object, mark.order())
}
