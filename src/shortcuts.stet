// Chooses where shortcuts should lead.
//
// Every tick with an idle worker takes the mark one level deeper, so the aim is to make the heap as
// shallow as the budget allows. Given a *span*, which is how many levels a shortcut's target may
// have to cover, the planner finds the fewest targets that cover it all. A binary search then finds
// the smallest span that fits the budget.
//
// The planner doesn't see a mark spread sideways. So where a passage is several objects wide, it's
// asked again with just one strand to cover, and the reruns decide between the two answers.
//
// Each shortcut starts at a root that owns its target, so it can't keep anything else alive. If the
// chains have keepers, it starts instead at its chain's, which has to own the target too.
import ./chains { MinLength }
import ./crossings { Crossings }
import ./keeper_links { KeeperLinks }
import ./keepers { Keepers }
import ./marking { Trace }
import ./owners { Owners }
import ./paths { Paths }
import ./planner { Planner }
import ./rerun { Shortcut }
import ./strands
import ./timing { Workers }

pub type Budget = u32

// The search for a span stops when it's within one part in this many.
const precision = 1024

// Returns distinct sets of shortcuts for the whole budget, half of it, a quarter and so on, with
// the smallest first. No set is empty, and each target has a path of `min_length` objects below it.
pub fn propose(
  trace: Trace,
  crossings: Crossings,
  paths: Paths,
  edit owners: Owners,
  workers: Workers,
  budget: Budget,
  min_length: MinLength,
  keepers: Keepers? = none,
) -> List<List<Shortcut>> {
  require paths.min_length <= min_length
  proved require identical(paths.trace, trace) and identical(owners.trace, trace)
  claim identical(owners.trace, trace)
  claim every set in result { set.size <= budget }
  claim every set in result {
    every shortcut in set { shortcut.is_harmless(trace) }
  }

  if budget == 0 or widest_span(paths) <= min_length { return [] }

  var planner = Planner.new(trace, crossings, paths)
  var sets = List<List<Shortcut>>(), rounds: List<List<u32>> = [[]]
  rounds.push_unique(strands.followers(planner, crossings, workers))
  for left_out in rounds {
    invariant are_planned(sets, trace, budget)

    planner.leave_out(left_out)
    var planned = plan_sets(trace, planner, budget, min_length)
    if not planned.all(set => set.all(shortcut => owners.has(shortcut.to))) {
      planner.allow_only(position => owners.has(position))
      planned.append(plan_sets(trace, planner, budget, min_length))
    }

    for set in planned { sets.push_unique(set) }
  }

  found = keepers else return owners.make_harmless(sets).sorted_by(set => set.size)
  var links = KeeperLinks.new(found, owners)
  links.check(sets)
  links.start_at_keepers(sets).sorted_by(set => set.size)
}

spec fn are_planned(sets: [List<Shortcut>], trace: Trace, budget: Budget) -> Bool {
  every set in sets {
    set.size <= budget and every shortcut in set { shortcut.goes_down(trace) }
  }
}

// Objects that a root refers to are found in the first tick anyway, so this span needs no links.
fn widest_span(paths: Paths) -> Int {
  paths.listed.max_by(path => path.length).map(path => Int(path.length) - 1) else 0
}

// Returns the planner's set for each halving of the budget.
fn plan_sets(
  trace: Trace,
  planner: Planner,
  budget: Budget,
  min_length: MinLength,
) -> List<List<Shortcut>> {
  claim are_planned(result, planner.paths.trace, budget)

  // The heap stays as deep as what no link may enter. A span that's a little longer spares a link
  // to just above that, which would gain under 1%.
  barred = planner.longest_barred()
  var span = max(min_length, barred + barred / 128 + 1), links: Int = budget
  var sets = List<List<Shortcut>>()
  widest = widest_span(planner.paths)
  while links > 0 {
    // Each target has a path of `span` objects to itself, which limits how many there can be.
    span = smallest_span(planner, links, span, min(widest, trace.order.size / (links + 1) + 1))
    set = planner.shortcuts(span, links) else panic("the search returns a span that fits")
    if set.is_empty() { break }

    while links >= set.size { links /= 2 }
    sets.push(set)
  }

  sets
}

// Returns the smallest span from `least` up that these links can achieve. `enough` is one that can.
fn smallest_span(planner: Planner, links: Int, least: Int, enough: Int) -> Int {
  var low = least, high = max(least, enough)
  while high - low > low / precision {
    middle = (low + high) / 2
    if planner.fits(middle, links) { high = middle } else { low = middle + 1 }
  }

  high
}
