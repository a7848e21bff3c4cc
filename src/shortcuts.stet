// Chooses where shortcuts should lead.
//
// Every tick with an idle worker takes the mark one level deeper, so the aim is to make the heap as
// shallow as the budget allows. Given a *span*, which is how many levels a shortcut's target may
// have to cover, a greedy pass up the trace's forest finds the fewest targets that cover it all. A
// binary search then finds the smallest span that fits the budget.
//
// Each shortcut starts at the root that its target was discovered from. That root already reaches
// the target, so the shortcut can't keep anything else alive.
import bitset { BitSet }
import ./chains { MinLength }
import ./heap { Heap, Object }
import ./marking { Shortcut, Trace }

pub type Budget = u32

// The search for a span stops when it's within one part in this many.
const precision = 1024

// Returns the distinct sets of shortcuts for the whole budget, half of it, a quarter and so on,
// with the smallest first. No set is empty, and each target has a path of `min_length` objects
// below it.
pub fn propose(
  heap: Heap,
  trace: Trace,
  budget: Budget,
  min_length: MinLength,
) -> List<List<Shortcut>> {
  claim every set in result { set.size <= budget }

  // Objects that a root refers to are found in the first tick anyway, so this span needs no links.
  widest_span = trace.depth() - 1
  var sets = List<List<Shortcut>>()
  if budget == 0 or widest_span <= min_length { return sets }

  planner = Planner.new(heap, trace)
  var span: Int = min_length, links: Int = budget
  while links > 0 {
    span = planner.smallest_span(links, span, widest_span)
    targets = planner.targets(span, links) else panic("the search returns a span that fits")
    if targets.is_empty() { break }

    sets.push(from_roots(trace, targets))
    while links >= targets.size { links /= 2 }
  }

  sets.reverse()
  sets
}

type Planner {
  trace: read Trace,

  // The positions whose objects refer back to their parents, as in a doubly linked list. From a
  // shortcut, the mark spreads up through these as well as down.
  leads_back: BitSet,

  // The first position that's neither a root nor a root's child.
  first_deep: Int,
}

fn Planner.new(heap: Heap, trace: Trace) -> Planner {
  var leads_back = BitSet.new(), first_deep = 0
  trace.each_position((position, first_child, end) => {
    if position < trace.root_count { first_deep = end }
    for child in first_child..end {
      heap.prefetch_ahead(trace.order, child)
      if heap.references(trace.order[child]).has(trace.order[position]) { leads_back.add(child) }
    }
  })

  Planner { trace, leads_back, first_deep }
}

// Returns the smallest span from `least` up that these links can achieve. `enough` is one that can.
fn Planner.smallest_span(self, links: Int, least: Int, enough: Int) -> Int {
  // Each target has a path of `span` objects to itself, which limits how many there can be.
  var low = least, high = max(least, min(enough, @trace.order.size / (links + 1) + 1))
  while high - low > low / precision {
    middle = (low + high) / 2
    if @targets(middle, links) is none { low = middle + 1 } else { high = middle }
  }

  high
}

// How an object's subtree stands. If it's positive, that many levels are still to be covered,
// counting the object's own. Otherwise it's all covered, and the mark arrives from below with this
// many steps to spare, negated. It's a single number because there may be one for half of the
// heap's objects.
type Shortfall = i32

// The levels, from an object's own down, that need covering and that its children's shortcuts
// cover.
data Levels { needed: Int = 1, covered: Int = 0 }

data OverBudget {}

// Returns the positions of the fewest targets that put every object within `span` levels of a
// target or of a root's child, or none if that takes more than `links`.
fn Planner.targets(self, span: Int, links: Int) -> List<Int>? {
  claim if result is some(positions) and links >= 0 { positions.size <= links }

  var targets = List<Int>()
  @trace.fold_upward(
    Shortfall(1),
    Levels {},
    (levels, child, shortfall) => Levels {
      needed: max(levels.needed, Int(shortfall) + 1),
      covered: if shortfall < 0 and @leads_back.has(child) {
        max(levels.covered, -Int(shortfall))
      } else {
        levels.covered
      },
    },
    (position, levels) => {
      if position < @first_deep { return Shortfall(0) }
      if levels.covered >= levels.needed { return Shortfall(1 - levels.covered) }
      if levels.needed < span { return Shortfall(levels.needed) }

      // A target any higher up would be too far from the deepest object below.
      if targets.size == links { fail OverBudget {} }
      targets.push(position)
      Shortfall(1 - span)
    },
  ) catch OverBudget(_) {
    return none
  }

  targets.reverse()
  targets
}

// Links each target, in order of position, from the root of its tree.
fn from_roots(trace: Trace, targets: [Int]) -> List<Shortcut> {
  claim result.size <= targets.size

  var shortcuts = List<Shortcut>()
  var roots = Deque<Object>()  // The root of each discovered object that has children.
  var level = 0, level_end: Int = trace.root_count
  trace.each_position((position, first_child, end) => {
    if position == level_end { (level, level_end) = (level + 1, first_child) }
    if first_child == end { return }

    object = trace.order[position]
    root = if position < trace.root_count {
      object
    } else {
      roots.pop_front() else panic("a child comes after its parent")
    }

    if targets.get(shortcuts.size) == position {
      shortcuts.push(Shortcut { from: root, to: object, steps: level })
    }

    for child in first_child..end {
      if trace.child_count(child) > 0 { roots.push_back(root) }
    }
  })

  shortcuts
}
