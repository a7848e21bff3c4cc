// Chooses where shortcuts should lead.
//
// Every tick with an idle worker takes the mark one level deeper, so the aim is to make the heap as
// shallow as the budget allows. Given a *span*, which is how many levels a shortcut's target may
// have to cover, the planner finds the fewest targets that cover it all. A binary search then finds
// the smallest span that fits the budget.
//
// The planner doesn't see a mark spread sideways. So where a passage is several objects wide, it's
// asked again with just one strand to cover, and the reruns decide between the two answers.
//
// Each shortcut starts at a root that owns its target, so it can't keep anything else alive. If the
// chains have keepers, it starts instead at its chain's, which has to own the target too. Then
// the planner is asked once more, with just the places where that may be so.
//
// A gap where no link may lead keeps the heap deep, unless the mark can get into it from the side.
// If it may, the planner is also asked as if the gap were covered, and again the reruns decide.
import cores
import ./chains { MinLength }
import ./crossings { Crossings }
import ./entrances { Entrances }
import ./holds { most_holders }
import ./keeper_links { KeeperLinks }
import ./keepers { Keepers }
import ./marking { Trace }
import ./openings { Gap, Openings, runs_where }
import ./owners { Owners }
import ./paths { Paths }
import ./planner { Planner, Terms }
import ./rerun { Shortcut }
import ./strands
import ./timing { Workers }
import ./trials

pub type Budget = u32

// The search for a span stops when it's within one part in this many.
const precision = 1024

// Returns distinct sets of shortcuts for the whole budget, half of it, a quarter and so on, with
// the smallest first. No set is empty, and each target has a path of `min_length` objects below it.
pub fn propose(
  trace: Trace,
  crossings: Crossings,
  paths: Paths,
  edit owners: Owners,
  workers: Workers,
  budget: Budget,
  min_length: MinLength,
  keepers: Keepers? = none,
) -> List<List<Shortcut>> {
  require paths.min_length <= min_length
  proved require identical(crossings.lookup.trace, trace)
  proved require identical(paths.trace, trace) and identical(owners.trace, trace)
  proved require if keepers is some(found) { identical(found.trace, trace) }
  claim identical(owners.trace, trace)
  claim every set in result { set.size <= budget }
  claim every set in result {
    every shortcut in set {
      shortcut.is_harmless(trace) and shortcut.starts_rightly(trace, keepers?.mine)
    }
  }

  if budget == 0 or widest_span(paths) <= min_length { return [] }

  planner = Planner.new(trace, crossings, paths)
  anywhere = Openings.everywhere(paths)
  rounds = rounds_for(planner, anywhere, [], crossings, workers)
  var sets = List<List<Shortcut>>(), unowned_rounds = rounds[..0]
  for at, left_out in rounds {
    terms = Terms { openings: anywhere, least_reach: min_length, left_out, bypassed: [] }
    planned = plan_sets(trace, planner, terms, budget, min_length)
    for set in planned { sets.push_unique(set) }
    if not planned.all(set => set.all(shortcut => owners.has(shortcut.to))) {
      unowned_rounds = rounds[at..]
      break
    }
  }

  var entrances = Entrances.new(crossings)
  may_have_gap = may_have_long_gap(planner, owners, long_gap(paths, budget, min_length))
  if may_have_gap or not unowned_rounds.is_empty() {
    owned = anywhere.replaced_by(runs_where(paths, position => owners.has(position)), planner)

    // This takes the heap to stay as deep as its longest gap. A span that's a little longer
    // spares a link to just above that, which would gain under 1%.
    barred = owned.longest_gap()
    least_span = max(min_length, barred + barred / 128 + 1)
    var planned =
      plan_rounds(trace, planner, owned, [], unowned_rounds, budget, min_length, least_span)
    if may_have_gap {
      planned.append(
        plan_past_gaps(trace, planner, owned, edit entrances, workers, budget, min_length)
      )
    }

    for set in planned {
      invariant are_planned(sets, trace, budget)

      sets.push_unique(set)
    }
  }

  found = keepers else {
    settle_owners(trace, crossings, edit owners, sets, workers)
    return owners.make_harmless(sets).sorted_by(set => set.size)
  }

  var links = KeeperLinks.new(found, owners)

  // If the keepers' levels are a tiny part of any span, the same rounds would give nearly the same.
  is_early = links.are_kept_early(sets, widest_span(paths) / (Int(budget) + 1) / 256)
  keeper_rounds = if is_early { [] } else { rounds[..] }

  // Keepers are only checked once a plan wants them, so it goes on until they all pass.
  var open = anywhere
  loop {
    open = open.replaced_by(links.openings(hopeful: true), planner)
    sets.append(
      plan_rounds(trace, planner, open, [], keeper_rounds, budget, min_length, min_length)
    )
    sets.append(plan_past_gaps(trace, planner, open, edit entrances, workers, budget, min_length))
    if links.check(sets) { break }

    // Keepers far down other chains are reached later than planned, so fewer chains may do better.
    open = open.replaced_by(links.openings(hopeful: false), planner)
    sets.append(
      plan_rounds(trace, planner, open, [], keeper_rounds, budget, min_length, min_length)
    )

    // The next plan may want other chains. The heap stays at least as deep as what's sealed, so
    // those that end higher up aren't worth a check.
    open = open.replaced_by(links.openings(hopeful: true), planner)
    gaps = open.gaps(long_gap(paths, budget, min_length))
    least_depth = gaps.map(gap => entrances.longest_sealed(planner, gap)).max() else 0
    links.pass_over(path => planner.depth_of(path) <= least_depth)
  }

  links.start_at_keepers(sets).sorted_by(set => set.size)
}

// Any owner is harmless, but links from the roots that the planner gave them may make a shorter
// mark. It's slow to find out whether many of those are owners, so that's only done if reruns show
// that the advice would otherwise be over 1% behind.
fn settle_owners(
  trace: Trace,
  crossings: Crossings,
  edit owners: Owners,
  sets: [List<Shortcut>],
  workers: Workers,
) {
  proved require identical(crossings.lookup.trace, trace) and identical(owners.trace, trace)
  proved require every set in sets {
    every shortcut in set { shortcut.goes_down(trace) }
  }

  claim identical(owners.trace, trace)

  owned = sets.filter(set => set.all(shortcut => owners.has(shortcut.to)))
  contested = owners.contested(owned.flatten())
  if contested.size > most_holders {
    moved = owners.make_harmless(sets).sorted_by(set => set.size)
    tried = trials.run_all(trace, crossings, moved + owned, [workers], cores.count())
    unlinked = trace.timings([workers])[0].ticks
    advised = trials.recommend(tried[..moved.size], unlinked)?.ticks() else unlinked
    if tried[moved.size..].all(trial => 100 * advised <= 101 * trial.ticks()) { return }
  }

  owners.give_back(contested)
}

// Returns the listed paths to leave out in each round. The first round has them all.
fn rounds_for(
  planner: Planner,
  openings: Openings,
  bypassed: [Gap],
  crossings: Crossings,
  workers: Workers,
) -> List<List<u32>> {
  var rounds: List<List<u32>> = [[]]
  rounds.push_unique(strands.followers(planner, openings, bypassed, crossings, workers))
  rounds
}

// A gap that's shorter than this holds nothing up, since the budget can't make the span so short.
fn long_gap(paths: Paths, budget: Budget, min_length: MinLength) -> Int {
  max(min_length, widest_span(paths) / (2 * Int(budget) + 1))
}

// Returns whether a path has this many objects that may have no owner, without searching the heap.
fn may_have_long_gap(planner: Planner, owners: Owners, least: Int) -> Bool {
  for id, path in planner.paths.listed {
    if path.length >= least
        and owners.is_doubtful(planner.position_at(u32(id), path.length - least)) {
      return true
    }
  }

  false
}

// Returns the planner's sets without the long gaps that their entrances shorten by over 1%, or no
// sets if there are no such gaps.
fn plan_past_gaps(
  trace: Trace,
  planner: Planner,
  openings: Openings,
  edit entrances: Entrances,
  workers: Workers,
  budget: Budget,
  min_length: MinLength,
) -> List<List<Shortcut>> {
  claim are_planned(result, planner.paths.trace, budget)

  gaps = openings.gaps(long_gap(planner.paths, budget, min_length))
    .filter(gap => 101 * entrances.longest_sealed(planner, gap) < 100 * gap.length())
  if gaps.is_empty() { return [] }

  rounds = rounds_for(planner, openings, gaps, entrances.crossings, workers)
  plan_rounds(trace, planner, openings, gaps, rounds, budget, min_length, min_length)
}

// Returns the planner's sets with each round's paths left out.
fn plan_rounds(
  trace: Trace,
  planner: Planner,
  openings: Openings,
  bypassed: [Gap],
  rounds: [List<u32>],
  budget: Budget,
  min_length: MinLength,
  least_span: Int,
) -> List<List<Shortcut>> {
  claim are_planned(result, planner.paths.trace, budget)

  var sets = List<List<Shortcut>>()
  for left_out in rounds {
    terms = Terms { openings, least_reach: min_length, left_out, bypassed }
    sets.append(plan_sets(trace, planner, terms, budget, least_span))
  }

  sets
}

spec fn are_planned(sets: [List<Shortcut>], trace: Trace, budget: Budget) -> Bool {
  every set in sets {
    set.size <= budget and every shortcut in set { shortcut.goes_down(trace) }
  }
}

// Objects that a root refers to are found in the first tick anyway, so this span needs no links.
fn widest_span(paths: Paths) -> Int {
  paths.listed.max_by(path => path.length).map(path => Int(path.length) - 1) else 0
}

// Returns the planner's set for each halving of the budget.
fn plan_sets(
  trace: Trace,
  planner: Planner,
  terms: Terms,
  budget: Budget,
  least_span: Int,
) -> List<List<Shortcut>> {
  claim are_planned(result, planner.paths.trace, budget)

  var span = least_span, links: Int = budget, sets = List<List<Shortcut>>()
  (widest, delay) = (widest_span(planner.paths), terms.openings.longest_delay())
  while links > 0 {
    // Each target has a path of `span - delay` objects to itself, which limits how many there can
    // be.
    enough = min(widest, trace.order.size / (links + 1) + 1) + delay
    span = smallest_span(planner, terms, links, span, enough)
    set = planner.shortcuts(terms, span, links) else panic("the search returns a span that fits")
    if set.is_empty() { break }

    while links >= set.size { links /= 2 }
    sets.push(set)
  }

  sets
}

// Returns the smallest span from `least` up that these links can achieve. `enough` is one that can.
fn smallest_span(planner: Planner, terms: Terms, links: Int, least: Int, enough: Int) -> Int {
  var low = least, high = max(least, enough)
  while high - low > low / precision {
    middle = (low + high) / 2
    if planner.fits(terms, middle, links) { high = middle } else { low = middle + 1 }
  }

  high
}
