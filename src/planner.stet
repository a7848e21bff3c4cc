// Finds the fewest targets that put every object within a span of one, or of a root's child.
//
// It works up each path from its end, and places a target as late as it can. A path that's shorter
// than the span needs none. Between two targets or junctions, the tally only goes up by one at each
// object, so nearly all of a long path can be jumped over.
import parallel
import ./crossings { Crossings }
import ./marking { Trace }
import ./paths { Path, Paths }
import ./rerun { Shortcut }

const block_size = 16

// Some consecutive objects of a path. An object *leads back* if it refers to its parent, as in a
// doubly linked list. From a shortcut, the mark spreads up through those as well as down.
data Block {
  position: u32 = 0,  // The first object's.
  back_run: u32 = 0,  // How many objects in a row lead back, from the first one up.
  steps: [Step; block_size] = [0; block_size],
}

// One object's `Paths.unlisted_height`, and whether it leads back.
type Step = u8

const leads_back: Step = 0x80

// An object on a path where listed paths branch off, which are those from `first` up to `end`.
data Junction { index: u32, first: u32, end: u32 }

// What's known about a listed path, apart from its blocks.
data Route { junctions: List<Junction>, root: u32, level: u32 = 0 }

pub type Planner {
  paths: read Paths,
  blocks: List<Block>,
  longest_first: List<u32>,  // Indexes into `paths.listed`.

  // These are indexed like `paths.listed`.
  first_blocks: List<Int>,
  routes: List<Route>,
}

pub fn Planner.new(trace: Trace, crossings: Crossings, paths: Paths) -> Planner {
  listed = paths.listed[..]
  var first_blocks: List<Int> = [0]
  for id, path in listed {
    first_blocks.push(first_blocks[id] + Int(path.length).ceil_div(block_size))
  }

  var blocks = List.filled(first_blocks[listed.size], Block {})
  var routes = parallel.map_parts(edit blocks, first_blocks, (id, edit own_blocks) => {
    survey(trace, crossings, paths, listed[id], edit own_blocks)
  })

  // A side path comes after the path that it branches off.
  for id in 0..routes.size {
    (root, level) = (routes[id].root, routes[id].level)
    for at in 0..routes[id].junctions.size {
      junction = routes[id].junctions[at]
      for edit side in routes[junction.first..junction.end] {
        (side.root, side.level) = (root, level + junction.index + 1)
      }
    }
  }

  var longest_first = List.filled_by(listed.size, id => u32(id))
  longest_first.sort_by_int(id => -Int(listed[id].length))
  Planner { paths, blocks, longest_first, first_blocks, routes }
}

// Walks down a path and fills in its blocks. The route is returned as if it began at a root.
simd fn survey(
  trace: Trace,
  crossings: Crossings,
  paths: Paths,
  path: Path,
  edit blocks: [Block],
) -> Route {
  var junctions = List<Junction>(), back_run = u32(0)
  var position = path.start, parent = trace.parent(position).map(above => u32(above))
  for index in 0..Int(path.length) {
    if index > 0 { (parent, position) = (position, paths.next(position)) }
    goes_back = parent is some(above) and crossings.leads_back(position, above)
    back_run = if goes_back { back_run + 1 } else { 0 }

    edit block = blocks[index / block_size]
    if index % block_size == 0 { (block.position, block.back_run) = (position, back_run) }
    block.steps[index % block_size] =
      paths.unlisted_height(position) | (leads_back * Step(goes_back))
    if paths.has_listed_side(position) {
      (first, end) = paths.listed_sides(position)
      junctions.push(Junction { index: u32(index), first: u32(first), end: u32(end) })
    }
  }

  Route { junctions, root: path.start }
}

// Returns whether a span takes no more than this many links.
pub fn Planner.fits(self, span: Int, links: Size) -> Bool { @targets(span, links) is not none }

// Returns the shortcuts for a span in order of position, or none if there are more than `links`.
pub fn Planner.shortcuts(self, span: Int, links: Size) -> List<Shortcut>? {
  claim if result is some(set) { set.size <= links }

  var placed = (try @targets(span, links)).map(target => (@position_of(target), target))
  placed.sort_by_int(((position, _)) => position)
  placed.map(((position, target)) => Shortcut {
    from: @routes[target.path].root,
    to: position,
    steps: @routes[target.path].level + target.index,
  })
}

// An object, by its index along a listed path.
data Target { path: u32, index: u32 }

fn Planner.position_of(self, target: Target) -> u32 {
  var position = @blocks[@first_blocks[target.path] + target.index / block_size].position
  for _ in 0..target.index % block_size { position = @paths.next(position) }
  position
}

// How an object's subtree stands. If it's positive, that many levels are still to be covered,
// counting the object's own. Otherwise it's all covered, and the mark arrives from below with this
// many steps to spare, negated.
type Shortfall = Int

// The levels, from an object's own down, that need covering and that its children's shortcuts
// cover.
data Levels { needed: Int, covered: Int = 0 }

fn Levels.add_child(edit self, shortfall: Shortfall, step: Step) {
  @needed = max(@needed, shortfall + 1)
  if (step & leads_back) != 0 { @covered = max(@covered, -shortfall) }
}

// The work in progress for one span. `shortfalls` has the top of each path that's done.
type Plan { span: Int, links: Size, targets: List<Target> = [], shortfalls: List<Shortfall> }

data OverBudget {}

fn Planner.targets(self, span: Int, links: Size) -> List<Target>? {
  require span >= @paths.min_length
  claim if result is some(placed) { placed.size <= links }

  // A side path is shorter than the path that it branches off, so it's done first.
  long_count = @longest_first.partition_point(id => @paths.listed[id].length >= span)
  var plan = Plan { span, links, shortfalls: List.filled(@routes.size, 0) }
  for id in reverse @longest_first[..long_count] {
    plan.shortfalls[id] = @climb(id, edit plan) catch OverBudget(_) { return none }
  }

  take plan.targets
}

// Places the targets on one path, and returns the shortfall at its top.
fn Planner.climb(self, id: u32, edit plan: Plan) -> Shortfall {
  proved require plan.targets.size <= plan.links
  claim plan.targets.size <= plan.links and plan.links == old plan.links

  blocks = @blocks[@first_blocks[id]..@first_blocks[id + 1]]
  var junctions = @routes[id].junctions[..]

  // Roots and their children are never targets.
  top = max(2 - Int(@routes[id].level), 0)
  var index = Int(@paths.listed[id].length) - 1, shortfall: Shortfall = 1
  while index > top {
    below_junction = junctions.last().map(junction => Int(junction.index) + 1) else 0
    jump =
      min(index - max(top, below_junction), @uneventful_steps(blocks, index, shortfall, plan.span))
    if jump > 0 {
      (index, shortfall) = (index - jump, shortfall + jump)
      continue
    }

    var levels = Levels { needed: Int(step_at(blocks, index - 1) & ~leads_back) + 1 }
    levels.add_child(shortfall, step_at(blocks, index))
    if index == below_junction {
      @add_sides(junctions[junctions.size - 1], plan, edit levels)
      junctions = junctions[..junctions.size - 1]
    }

    index -= 1
    shortfall = if levels.covered >= levels.needed {
      1 - levels.covered
    } else if levels.needed < plan.span {
      levels.needed
    } else {
      // A target any higher up would be too far from the deepest object below.
      if plan.targets.size == plan.links { fail OverBudget {} }
      plan.targets.push(Target { path: id, index: u32(index) })
      1 - plan.span
    }
  }

  shortfall
}

// Returns for how many steps up from `index` the shortfall is sure to just rise by one, as long as
// no side path is a listed one.
fn Planner.uneventful_steps(
  self,
  blocks: [Block],
  index: Int,
  shortfall: Shortfall,
  span: Int,
) -> Int {
  if shortfall >= @paths.min_length { return span - 1 - shortfall }
  if index % block_size != 0 { return 0 }
  min(-shortfall - @paths.min_length, Int(blocks[index / block_size].back_run))
}

fn Planner.add_sides(self, junction: Junction, plan: Plan, edit levels: Levels) {
  for side in junction.first..junction.end {
    length = Int(@paths.listed[side].length)
    shortfall = if length < plan.span { length } else { plan.shortfalls[side] }
    levels.add_child(shortfall, @blocks[@first_blocks[side]].steps[0])
  }
}

fn step_at(blocks: [Block], index: Int) -> Step {
  blocks[index / block_size].steps[index % block_size]
}
