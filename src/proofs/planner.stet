// What holds while the routes are being joined.
part of planner

// The junctions have only paths that this one leads to, and all those that branch off it.
spec fn are_junctions(junctions: [Junction], paths: Paths, start: Int) -> Bool {
  opaque

  (every junction in junctions { junction.is_below(paths, start) })
    and every side, path in paths.listed {
      if branches_off(paths.trace, path.start, start) { has_side(junctions, side) }
    }
}

spec fn Junction.is_below(self, paths: Paths, start: Int) -> Bool {
  every side in @first..@end {
    paths.listed.get(side) is some(path) and leads_to(paths.trace, start, path.start)
  }
}

spec fn has_side(junctions: [Junction], side: Int) -> Bool {
  any junction in junctions { junction.first <= side < junction.end }
}

// Each route has the junctions that it had, and begins at an object that leads to its path.
spec fn are_joined(routes: [Route], before: [Route], paths: Paths) -> Bool {
  routes.size == before.size == paths.listed.size and every id, path in paths.listed {
    identical(routes[id].junctions, before[id].junctions)
      and leads_to(paths.trace, routes[id].root, path.start)
  }
}

proof fn has_earlier_trunk(paths: Paths, id: Int) {
  spec start = paths.listed[id].start

  require 0 <= id < paths.listed.size

  claim start < paths.trace.root_count
    or any trunk in 0..id { branches_off(paths.trace, start, paths.listed[trunk].start) }

  prove every parent in 0..paths.trace.order.size {
    if forest.is_side(paths.trace, parent, start) {
      any trunk in 0..id { branches_off(paths.trace, start, paths.listed[trunk].start) }
    }
  } by {
    forest.has_trunk(paths.trace, parent, start)
  }
}
