// Finds the best sets of targets that a budget allows, within some openings.
//
// Every tick with an idle worker takes the mark one level deeper, so the aim is to make the heap as
// shallow as the budget allows. Given a *span*, which is how many levels a shortcut's target may
// have to cover, the planner finds the fewest targets that cover it all. A binary search then finds
// the smallest span that fits the budget.
//
// The planner doesn't see a mark spread sideways, so it's asked in more than one way, and the
// reruns decide between the answers:
// - Where a passage is several objects wide, a second *round* leaves out all its strands but one.
// - A long gap keeps the heap deep, unless the mark can get into it from the side. If it may, the
//   planner is also asked as if the gap were covered.
import ./chains { MinLength }
import ./crossings { Crossings }
import ./entrances { Entrances }
import ./marking { Trace }
import ./openings { Gap, Openings }
import ./paths { Paths }
import ./planner { Planner, Terms }
import ./rerun { Shortcut }
import ./shortcuts { Budget }
import ./strands
import ./timing { Workers }
import ./trials

// The search for a span stops when it's within one part in this many.
const precision = 1024

pub type SpanSearch {
  pub readonly trace: read Trace,
  crossings: read Crossings,
  pub readonly planner: Planner,
  workers: Workers,
  pub readonly budget: Budget,
  pub readonly min_length: MinLength,
}
  claim identical(@planner.paths.trace, @trace)

// What one round takes to be covered without any targets of its own.
pub data Round { left_out: List<u32> = [], bypassed: List<Gap> = [] }

// Each set fits the budget, and its shortcuts start at the roots that the mark finds their targets
// from. Those roots may not keep them alive.
pub spec fn are_planned(sets: [List<Shortcut>], trace: Trace, budget: Budget) -> Bool {
  every set in sets {
    set.size <= budget and every shortcut in set { shortcut.goes_down(trace) }
  }
}

// Objects that a root refers to are found in the first tick anyway, so this span needs no links.
pub fn widest_span(paths: Paths) -> Int {
  paths.listed.max_by(path => path.length).map(path => Int(path.length) - 1) else 0
}

pub fn SpanSearch.new(
  trace: Trace,
  crossings: Crossings,
  paths: Paths,
  workers: Workers,
  budget: Budget,
  min_length: MinLength,
) -> SpanSearch {
  proved require identical(paths.trace, trace)
  claim identical(result.trace, trace) and result.budget == budget

  planner = Planner.new(trace, crossings, paths)
  SpanSearch { trace, crossings, planner, workers, budget, min_length }
}

// Returns a round that has every path, and another without the strands that follow others, if there
// are any. Both bypass these gaps.
pub fn SpanSearch.rounds(self, openings: Openings, bypassed: [Gap] = []) -> List<Round> {
  left_out = strands.followers(@planner, openings, bypassed, @crossings, @workers)
  var rounds: List<Round> = [Round { bypassed }]
  rounds.push_unique(Round { left_out, bypassed })
  rounds
}

// Returns each round's sets. No span is shorter than `least_span`, or than a chain.
pub fn SpanSearch.plan(
  self,
  openings: Openings,
  rounds: [Round],
  least_span: Int = 0,
) -> List<List<Shortcut>> {
  claim are_planned(result, @trace, @budget)

  var sets = List<List<Shortcut>>()
  for Round { left_out, bypassed } in rounds {
    terms = Terms { openings, least_reach: @min_length, left_out, bypassed }
    sets.append(@plan_halvings(terms, max(least_span, @min_length)))
  }

  sets
}

// A gap that's shorter than this holds nothing up, since the budget can't make the span so short.
pub fn SpanSearch.long_gap(self) -> Int {
  max(@min_length, widest_span(@planner.paths) / (2 * Int(@budget) + 1))
}

// Returns the sets that bypass the long gaps which their entrances shorten by over 1%, or no sets
// if there are no such gaps.
pub fn SpanSearch.plan_past_gaps(
  self,
  openings: Openings,
  edit entrances: Entrances,
) -> List<List<Shortcut>> {
  claim are_planned(result, @trace, @budget)

  gaps = openings.gaps(@long_gap())
    .filter(gap => not trials.is_close(gap.length(), entrances.longest_sealed(@planner, gap)))
  if gaps.is_empty() { [] } else { @plan(openings, @rounds(openings, gaps)) }
}

// Returns the planner's set for each halving of the budget.
fn SpanSearch.plan_halvings(self, terms: Terms, least_span: Int) -> List<List<Shortcut>> {
  claim are_planned(result, @trace, @budget)

  var span = least_span, links: Int = @budget, sets = List<List<Shortcut>>()
  (widest, delay) = (widest_span(@planner.paths), terms.openings.longest_delay())
  while links > 0 {
    // Each target has a path of `span - delay` objects to itself, which limits their number.
    enough = min(widest, @trace.order.size / (links + 1) + 1) + delay
    span = @smallest_span(terms, links, span, enough)
    set = @planner.shortcuts(terms, span, links) else panic("the search returns a span that fits")
    if set.is_empty() { break }

    while links >= set.size { links /= 2 }
    sets.push(set)
  }

  sets
}

// Returns the smallest span from `least` up that these links can achieve. `enough` is one that can.
fn SpanSearch.smallest_span(self, terms: Terms, links: Int, least: Int, enough: Int) -> Int {
  var low = least, high = max(least, enough)
  while high - low > low / precision {
    middle = (low + high) / 2
    if @planner.fits(terms, middle, links) { high = middle } else { low = middle + 1 }
  }

  high
}
