// Finds the fewest targets that put every object within a span of one, or of a root's child.
//
// It works up each path from its end, and places a target as late as it can. A path that's shorter
// than the span needs none. Between two targets or junctions, the tally only goes up by one at each
// object, so nearly all of a long path can be jumped over.
//
// A planner only knows the paths, and never changes. Each plan is made on its own `Terms`:
// - Targets go only in the *openings*. One that's needed in a *gap* between them goes in the
//   nearest opening above.
// - A target in an opening that has a *delay* covers that many levels fewer than the span.
// - Some paths may be *left out* and some gaps *bypassed*, in the hope that the mark gets into them
//   from the side. Those get no targets, and count as covered.
part proofs/planner

import parallel
import ./bits
import ./crossings { Crossings }
import ./forest { along, branches_off, leads_to }
import ./marking { Trace }
import ./openings { Gap, Opening, Openings }
import ./paths { Path, Paths }
import ./rerun { Shortcut }

pub const block_size = 16

// Some consecutive objects of a path. An object *leads back* if it refers to its parent, as in a
// doubly linked list. From a shortcut, the mark spreads up through those as well as down.
data Block {
  position: u32 = 0,  // The first object's.
  back_run: u32 = 0,  // How many objects in a row lead back, from the first one up.
  steps: [Step; block_size] = [0; block_size],
}

// One object's `Paths.unlisted_height`, and whether it leads back.
type Step = u8

const leads_back: Step = 0x80

// An object on a path where listed paths branch off, which are those from `first` up to `end`.
data Junction { index: u32, first: u32, end: u32 }

// What's known about a listed path, apart from its blocks.
data Route { junctions: List<Junction>, root: u32, level: u32 = 0 }

// All that one plan is restricted to.
pub data Terms {
  openings: read Openings,
  least_reach: Int,  // However long its delay, no target covers fewer levels than this.
  left_out: [u32],   // Indexes into `paths.listed`.
  bypassed: [Gap],   // In order.
}

pub type Planner {
  pub readonly paths: read Paths,
  blocks: List<Block>,

  // These are indexed like `paths.listed`.
  first_blocks: List<Int>,
  routes: List<Route>,
}
  claim @routes.size == @paths.listed.size and @first_blocks.size == @paths.listed.size + 1
  claim every id, path in @paths.listed {
    @routes[id].root < @paths.trace.root_count
      and leads_to(@paths.trace, @routes[id].root, path.start)
      and has_blocks(@blocks, @first_blocks[id], @paths.trace, path)
  }

// The blocks from `first` on begin at every 16th object of the path.
spec fn has_blocks(blocks: [Block], first: Int, trace: Trace, path: Path) -> Bool {
  every at in 0..Int(path.length).ceil_div(block_size) {
    blocks.get(first + at) is some(block)
      and block.position == along(trace, path.start, at * block_size)
  }
}

pub fn Planner.new(trace: Trace, crossings: Crossings, paths: Paths) -> Planner {
  proved require identical(paths.trace, trace)
  claim identical(result.paths, paths)

  listed = paths.listed[..]
  var first_blocks: List<Int> = [0]
  for id, path in listed {
    invariant first_blocks.size == id + 1
    invariant every at in 0..id {
      0 <= first_blocks[at]
        and first_blocks[at] + Int(listed[at].length).ceil_div(block_size)
          == first_blocks[at + 1]
          <= first_blocks[id]
    }

    first_blocks.push(first_blocks[id] + Int(path.length).ceil_div(block_size))
  }

  var blocks = List.filled(first_blocks[listed.size], Block {})
  var routes = parallel.map_parts(edit blocks, first_blocks, (id, edit own_blocks) => {
    invariant every at in 0..id {
      first_blocks[at + 1] <= first_blocks[id]
        and has_blocks(blocks, first_blocks[at], trace, listed[at])
    }

    survey(trace, crossings, paths, listed[id], edit own_blocks)
  })

  join_routes(edit routes, paths)
  Planner { paths, blocks, first_blocks, routes }
}

// Makes each route begin at the root that its path was discovered from.
fn join_routes(edit routes: [Route], paths: Paths) {
  spec trace = paths.trace
  proved require routes.size == paths.listed.size
  proved require every id, path in paths.listed {
    routes[id].root == path.start and are_junctions(routes[id].junctions, paths, path.start)
  }

  claim every id, path in paths.listed {
    routes[id].root < trace.root_count and leads_to(trace, routes[id].root, path.start)
  }

  // A side path comes after the path that it branches off.
  for id in 0..routes.size {
    invariant every side, path in paths.listed {
      if path.start < trace.root_count
          or any trunk in 0..id { branches_off(trace, path.start, paths.listed[trunk].start) } {
        routes[side].root < trace.root_count
      }
    }

    spec start = paths.listed[id].start
    spec junctions = (old routes)[id].junctions
    spec before = routes
    proof has_earlier_trunk(paths, id)
    proof unfold are_junctions(junctions, paths, start)
    (root, level) = (routes[id].root, routes[id].level)
    for at in 0..routes[id].junctions.size {
      invariant are_joined(routes, before, paths)
      invariant every side in 0..routes.size {
        routes[side].root == root
          or (routes[side].root == before[side].root and not has_side(junctions[..at], side))
      }

      junction = routes[id].junctions[at]
      for side in junction.first..junction.end {
        proof forest.leads_on(trace, root, start, paths.listed[side].start)
        (routes[side].root, routes[side].level) = (root, level + junction.index + 1)
      }
    }
  }
}

// Walks down a path and fills in its blocks. The route is returned as if it began at a root.
simd fn survey(
  trace: Trace,
  crossings: Crossings,
  paths: Paths,
  path: Path,
  edit blocks: [Block],
) -> Route {
  proved require identical(paths.trace, trace) and path.is_whole(trace, paths.min_length)
  claim result.root == path.start and are_junctions(result.junctions, paths, path.start)
  claim has_blocks(blocks, 0, trace, path)

  var junctions = List<Junction>(), back_run = u32(0)
  var position = path.start, parent = trace.parent(position).map(above => u32(above))
  for index in 0..Int(path.length) {
    invariant position == if index == 0 { path.start } else { along(trace, path.start, index - 1) }
    invariant every at in 0..index.ceil_div(block_size) {
      blocks.get(at) is some(done) and done.position == along(trace, path.start, at * block_size)
    }

    invariant every steps in 0..index {
      every side, other in paths.listed {
        if forest.is_side(trace, along(trace, path.start, steps), other.start) {
          has_side(junctions, side)
        }
      }
    }

    proof forest.go_along(trace, path.start, max(index - 1, 0))
    proof forest.go_along(trace, path.start, index)
    if index > 0 { (parent, position) = (position, paths.next(position)) }
    goes_back = parent is some(above) and crossings.leads_back(position, above)
    back_run = if goes_back { back_run + 1 } else { 0 }

    edit block = blocks[index / block_size]
    if index % block_size == 0 { (block.position, block.back_run) = (position, back_run) }
    block.steps[index % block_size] =
      paths.unlisted_height(position) | (leads_back * Step(goes_back))
    if paths.has_listed_side(position) {
      (first, end) = paths.listed_sides(position)
      prove every side in first..end { leads_to(trace, path.start, paths.listed[side].start) } by {
        forest.leads_to_child(trace, path.start, position, paths.listed[side].start)
      }

      junctions.push(Junction { index: u32(index), first: u32(first), end: u32(end) })
    }
  }

  Route { junctions, root: path.start }
}

// Returns the position of the first object in one of a listed path's blocks.
pub fn Planner.block_start(self, id: u32, block: Int) -> u32 {
  @blocks[@first_blocks[id] + block].position
}

// Returns the position of the object at an index along a listed path.
pub fn Planner.position_at(self, id: u32, index: Int) -> u32 {
  var position = @block_start(id, index / block_size)
  for _ in 0..index % block_size { position = @paths.next(position) }
  position
}

// Returns how many objects are on the way from a root to the end of a listed path.
pub fn Planner.depth_of(self, id: u32) -> Int { Int(@routes[id].level) + @paths.listed[id].length }

// Takes a number for each listed path, and raises it to the largest of any path below.
pub fn Planner.carry_up(self, edit numbers: [u32]) {
  for id, route in reverse @routes {
    for junction in route.junctions {
      for side in junction.first..junction.end { numbers[id] = max(numbers[id], numbers[side]) }
    }
  }
}

// Returns whether a span takes no more than this many links.
pub fn Planner.fits(self, terms: Terms, span: Int, links: Size) -> Bool {
  @targets(terms, span, links) is not none
}

// Returns the shortcuts for a span in order of position, or none if there are more than `links`.
pub fn Planner.shortcuts(self, terms: Terms, span: Int, links: Size) -> List<Shortcut>? {
  claim if result is some(set) { set.size <= links }
  claim if result is some(set) {
    every shortcut in set { shortcut.goes_down(@paths.trace) }
  }

  var placed = (try @targets(terms, span, links)).map(target => (@position_of(target), target))
  placed.sort_by_int(((position, _)) => position)

  placed.map(((position, target)) => Shortcut {
    from: @routes[target.path].root,
    to: position,
    steps: @routes[target.path].level + target.index,
  })
}

// Calls `visit` with a shortcut from its root to each position on a listed path whose bit is set.
pub inline fn Planner.each_shortcut(self, targets: [u64], visit: fn(Shortcut)) {
  for id, path in @paths.listed {
    (root, level) = (@routes[id].root, @routes[id].level)
    var position = path.start
    for index in 0..path.length {
      invariant position == along(@paths.trace, path.start, max(index - 1, 0))

      proof forest.go_along(@paths.trace, path.start, max(index - 1, 0))
      proof forest.go_along(@paths.trace, path.start, index)
      if index > 0 { position = @paths.next(position) }
      proof forest.leads_on(@paths.trace, root, path.start, position)
      if bits.has(targets, position) {
        visit(Shortcut { from: root, to: position, steps: level + index })
      }
    }
  }
}

// An object, by its index along a listed path.
data Target { path: u32, index: u32 }

spec fn Target.is_on(self, paths: Paths) -> Bool {
  paths.listed.get(@path) is some(path) and @index < path.length
}

fn Planner.position_of(self, target: Target) -> u32 {
  spec trace = @paths.trace
  proved require target.is_on(@paths)
  claim leads_to(trace, @routes[target.path].root, result)

  var position = @blocks[@first_blocks[target.path] + target.index / block_size].position
  spec start = @paths.listed[target.path].start
  spec skipped = target.index / block_size * block_size
  for step in 0..target.index % block_size {
    invariant position == along(trace, start, skipped + step)

    proof forest.go_along(trace, start, skipped + step)
    position = @paths.next(position)
  }

  proof forest.go_along(trace, start, target.index)
  proof forest.leads_on(trace, @routes[target.path].root, start, position)
  position
}

// How an object's subtree stands. If it's positive, that many levels are still to be covered,
// counting the object's own. Otherwise it's all covered, and the mark arrives from below with this
// many steps to spare, negated.
type Shortfall = Int

// The levels, from an object's own down, that need covering and that shortcuts below it cover.
data Levels { needed: Int, covered: Int = 0 }

fn Levels.add_child(edit self, shortfall: Shortfall, step: Step) {
  @needed = max(@needed, shortfall + 1)
  if (step & leads_back) != 0 { @covered = max(@covered, -shortfall) }
}

// The work in progress for one span. `shortfalls` has the top of each path that's done.
type Plan {
  terms: Terms,
  span: Int,
  links: Size,
  least_long: Int,  // The span, or the shortest bypassed gap if that's less.
  targets: List<Target> = [],
  shortfalls: List<Shortfall>,
}

// Returns whether a path is too short to have any target or bypassed gap, on it or below it.
inline fn Plan.is_short(self, id: u32, length: Int) -> Bool {
  length + @terms.openings.delay_of(id) < @least_long
}

// How many levels a target can cover, at each of some objects in a row from `first` down.
data Reach { levels: Int, first: Int }

// Returns the reach around an object, given the last opening on its path that doesn't begin below
// it. Where no target may be, it's more than any could need.
inline fn Plan.reach_at(self, index: Int, nearest: Opening?) -> Reach {
  opening = nearest else return Reach { levels: Int.max_value(), first: 0 }
  if index >= opening.end { return Reach { levels: Int.max_value(), first: opening.end } }
  Reach { levels: max(@span - opening.delay, @terms.least_reach), first: opening.first }
}

data OverBudget {}

fn Planner.targets(self, terms: Terms, span: Int, links: Size) -> List<Target>? {
  require span >= @paths.min_length
  claim if result is some(placed) {
    placed.size <= links and placed.all(target => target.is_on(@paths))
  }

  least_long = min(span, terms.bypassed.min_by(gap => gap.length())?.length() else span)
  var plan = Plan { terms, span, links, least_long, shortfalls: List.filled(@routes.size, 0) }

  // A side path is shorter than the path that it branches off, so it's done first.
  longest_first = terms.openings.longest_first[..]
  long_count = longest_first.partition_point(id => not plan.is_short(id, @paths.listed[id].length))
  for id in reverse longest_first[..long_count] {
    if terms.left_out.has(id) { continue }
    plan.shortfalls[id] = @climb(id, edit plan) catch OverBudget(_) { return none }
  }

  take plan.targets
}

// Places the targets on one path, and returns the shortfall at its top.
fn Planner.climb(self, id: u32, edit plan: Plan) -> Shortfall {
  proved require plan.targets.size <= plan.links
    and plan.targets.all(target => target.is_on(@paths))
  claim plan.targets.size <= plan.links and plan.targets.all(target => target.is_on(@paths))
  claim plan.links == old plan.links

  blocks = @blocks[@first_blocks[id]..@first_blocks[id + 1]]
  var junctions = @routes[id].junctions[..]
  whole = [Opening { path: id, first: 0, end: @paths.listed[id].length }]
  Terms { openings: all_openings, bypassed, .. } = plan.terms
  var openings = all_openings.on_path(id) else whole[..]

  var gaps = bypassed[bypassed.partition_point(gap => gap.path < id)..]
  gaps = gaps[..gaps.partition_point(gap => gap.path == id)]

  // Roots and their children are never targets.
  top = max(2 - Int(@routes[id].level), 0)
  var index = Int(@paths.listed[id].length) - 1, shortfall: Shortfall = 1
  var reach = Reach { levels: 0, first: index }
  while index > top {
    if gaps.last() is some(gap) and index <= gap.end {
      (index, shortfall, gaps) = (min(index, gap.first), 1, gaps[..gaps.size - 1])
      junctions = junctions[..junctions.partition_point(junction => junction.index < index)]
      continue
    }

    below_junction = junctions.last().map(junction => Int(junction.index) + 1) else 0
    if index <= reach.first {
      openings = openings[..openings.partition_point(opening => opening.first < index)]
      reach = plan.reach_at(index - 1, openings.last())
    }

    jump = min(index - max(top, below_junction), @uneventful_steps(id, index, shortfall, reach))
    if jump > 0 {
      (index, shortfall) = (index - jump, shortfall + jump)
      continue
    }

    var levels = Levels { needed: Int(step_at(blocks, index - 1) & ~leads_back) + 1 }
    levels.add_child(shortfall, step_at(blocks, index))
    if index == below_junction {
      @add_sides(junctions[junctions.size - 1], plan, edit levels)
      junctions = junctions[..junctions.size - 1]
    }

    index -= 1
    shortfall = if levels.covered >= levels.needed {
      1 - levels.covered
    } else if levels.needed < reach.levels {
      levels.needed
    } else {
      // A target any higher up would be too far from the deepest object below.
      if plan.targets.size == plan.links { fail OverBudget {} }
      plan.targets.push(Target { path: id, index: u32(index) })
      1 - reach.levels
    }
  }

  shortfall
}

// Returns for how many steps up from `index` the shortfall is sure to just rise by one, as long as
// no side path is a listed one.
fn Planner.uneventful_steps(self, id: u32, index: Int, shortfall: Shortfall, reach: Reach) -> Int {
  if shortfall >= @paths.min_length {
    return min(reach.levels - 1 - shortfall, index - reach.first)
  }

  if index % block_size != 0 { return 0 }
  min(-shortfall - @paths.min_length, Int(@blocks[@first_blocks[id] + index / block_size].back_run))
}

fn Planner.add_sides(self, junction: Junction, plan: Plan, edit levels: Levels) {
  for side in junction.first..junction.end {
    length = Int(@paths.listed[side].length)
    shortfall = if plan.is_short(side, length) { length } else { plan.shortfalls[side] }
    levels.add_child(shortfall, @blocks[@first_blocks[side]].steps[0])
  }
}

fn step_at(blocks: [Block], index: Int) -> Step {
  blocks[index / block_size].steps[index % block_size]
}
