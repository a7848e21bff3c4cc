// Chooses where shortcuts should lead.
//
// Every tick with an idle worker takes the mark one level deeper, so the aim is to make the heap as
// shallow as the budget allows. Given a *span*, which is how many levels a shortcut's target may
// have to cover, the planner finds the fewest targets that cover it all. A binary search then finds
// the smallest span that fits the budget.
//
// Each shortcut starts at the root that its target was discovered from. That root already reaches
// the target, so the shortcut can't keep anything else alive.
import ./chains { MinLength }
import ./crossings { Crossings }
import ./marking { Trace }
import ./paths { Paths }
import ./planner { Planner }
import ./rerun { Shortcut }

pub type Budget = u32

// The search for a span stops when it's within one part in this many.
const precision = 1024

// Returns the distinct sets of shortcuts for the whole budget, half of it, a quarter and so on,
// with the smallest first. No set is empty, and each target has a path of `min_length` objects
// below it.
pub fn propose(
  trace: Trace,
  crossings: Crossings,
  paths: Paths,
  budget: Budget,
  min_length: MinLength,
) -> List<List<Shortcut>> {
  require paths.min_length <= min_length
  proved require identical(paths.trace, trace)
  claim every set in result { set.size <= budget }
  claim every set in result {
    every shortcut in set { shortcut.is_harmless(trace) }
  }

  var sets = List<List<Shortcut>>()
  if budget == 0 { return sets }

  // Objects that a root refers to are found in the first tick anyway, so this span needs no links.
  widest_span = paths.listed.max_by(path => path.length).map(path => Int(path.length) - 1) else 0
  if widest_span <= min_length { return sets }

  planner = Planner.new(trace, crossings, paths)
  var span: Int = min_length, links: Int = budget
  while links > 0 {
    // Each target has a path of `span` objects to itself, which limits how many there can be.
    span = smallest_span(planner, links, span, min(widest_span, trace.order.size / (links + 1) + 1))
    set = planner.shortcuts(span, links) else panic("the search returns a span that fits")
    if set.is_empty() { break }

    while links >= set.size { links /= 2 }
    sets.push(set)
  }

  sets.reverse()
  sets
}

// Returns the smallest span from `least` up that these links can achieve. `enough` is one that can.
fn smallest_span(planner: Planner, links: Int, least: Int, enough: Int) -> Int {
  var low = least, high = max(least, enough)
  while high - low > low / precision {
    middle = (low + high) / 2
    if planner.fits(middle, links) { high = middle } else { low = middle + 1 }
  }

  high
}
