// Finds where a mark could get into the middle of a gap, where no link may lead.
//
// An *entrance* is an object that's referred to from off its path. Links into other chains may then
// bring the mark there sooner, as those into a list of calls do for the views that each one caches.
import ./bits
import ./crossings { Crossings }
import ./openings { Gap }
import ./planner { Planner }

pub type Entrances {
  crossings: read Crossings,
  deep: List<u64> = [],  // A bit for each position. Few heaps have long gaps, so it's made late.
}

pub fn Entrances.new(crossings: Crossings) -> Entrances { Entrances { crossings } }

// Returns the most objects in a row of a gap that the mark can only get into at their top. No set
// of links makes the heap shallower than that.
pub fn Entrances.longest_sealed(edit self, planner: Planner, gap: Gap) -> Int {
  if @deep.is_empty() { @deep = find_deep(@crossings) }

  var position = planner.position_at(gap.path, gap.first), sealed = 1, longest = 1
  for _ in gap.first + 1..gap.end {
    position = planner.paths.next(position)
    sealed = if @has(position) { 1 } else { sealed + 1 }
    longest = max(longest, sealed)
  }

  longest
}

// A trace doesn't say what refers to a shallow object, so any second reference to one counts.
fn Entrances.has(self, position: u32) -> Bool {
  trace = @crossings.lookup.trace
  if position >= trace.shallow_count { return bits.has(@deep, position) }
  bits.has(trace.shared, trace.order[position])
}

fn find_deep(crossings: Crossings) -> List<u64> {
  size = crossings.lookup.trace.order.size
  var entrances = bits.empty(size)
  for source in u32(0)..u32(size) {
    if crossings.leading_aside(source, 1) == 0 { continue }
    if crossings.only(source) is some(crossing) {
      bits.add(edit entrances, crossing.target)
      continue
    }

    var targets = crossings.lookup.targets(source)
    while targets.next() is some(target) {
      children = crossings.lookup.trace.first_children[target.position..]
      is_parent = children[0] <= source < children[1]
      bits.add_if(edit entrances, target.position, not (target.is_child or is_parent))
    }
  }

  entrances
}
