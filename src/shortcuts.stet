// Chooses where shortcuts should lead.
//
// root_search plans sets from the roots. Each shortcut then starts at a root that owns its target,
// so it can't keep anything else alive. If the chains have keepers, it starts instead at its
// chain's, which has to own the target too, and keeper_search plans more sets to suit those.
//
// Both of them say where targets may be, and leave it to span_search to make the sets.
import cores
import ./chains { MinLength }
import ./crossings { Crossings }
import ./entrances { Entrances }
import ./holds { most_holders }
import ./keeper_search
import ./keepers { Keepers }
import ./marking { Trace }
import ./openings { Openings }
import ./owners { Owners }
import ./paths { Paths }
import ./rerun { Shortcut }
import ./root_search
import ./span_search { SpanSearch, widest_span }
import ./timing { Workers }
import ./trials

pub type Budget = u32

// Returns distinct sets of shortcuts for the whole budget, half of it, a quarter and so on, with
// the smallest first. No set is empty, and each target has a path of `min_length` objects below it.
pub fn propose(
  trace: Trace,
  crossings: Crossings,
  paths: Paths,
  edit owners: Owners,
  workers: Workers,
  budget: Budget,
  min_length: MinLength,
  keepers: Keepers? = none,
) -> List<List<Shortcut>> {
  require paths.min_length <= min_length
  proved require identical(crossings.lookup.trace, trace)
  proved require identical(paths.trace, trace) and identical(owners.trace, trace)
  proved require if keepers is some(found) { identical(found.trace, trace) }
  claim identical(owners.trace, trace)
  claim every set in result { set.size <= budget }
  claim every set in result {
    every shortcut in set {
      shortcut.is_harmless(trace) and shortcut.starts_rightly(trace, keepers?.mine)
    }
  }

  if budget == 0 or widest_span(paths) <= min_length { return [] }

  search = SpanSearch.new(trace, crossings, paths, workers, budget, min_length)
  anywhere = Openings.everywhere(paths)
  rounds = search.rounds(anywhere)
  var entrances = Entrances.new(crossings)
  planned = root_search.plan(search, anywhere, rounds, edit owners, edit entrances)
  sets = if keepers is some(found) {
    keeper_search.propose(search, anywhere, rounds, found, owners, edit entrances, planned)
  } else {
    settle_owners(trace, crossings, edit owners, planned, workers)
    owners.make_harmless(planned)
  }

  sets.sorted_by(set => set.size)
}

// Any owner is harmless, but links from the roots that the planner gave them may make a shorter
// mark. It's slow to find out whether many of those are owners, so that's only done if reruns show
// that the advice would otherwise be over 1% behind.
fn settle_owners(
  trace: Trace,
  crossings: Crossings,
  edit owners: Owners,
  sets: [List<Shortcut>],
  workers: Workers,
) {
  proved require identical(crossings.lookup.trace, trace) and identical(owners.trace, trace)
  proved require every set in sets {
    every shortcut in set { shortcut.goes_down(trace) }
  }

  claim identical(owners.trace, trace)

  owned = sets.filter(set => set.all(shortcut => owners.has(shortcut.to)))
  contested = owners.contested(owned.flatten())
  if contested.size > most_holders {
    moved = owners.make_harmless(sets).sorted_by(set => set.size)
    tried = trials.run_all(trace, crossings, moved + owned, [workers], cores.count())
    unlinked = trace.timings([workers])[0].ticks
    advised = trials.recommend(tried[..moved.size], unlinked)?.ticks() else unlinked
    if tried[moved.size..].all(trial => 100 * advised <= 101 * trial.ticks()) { return }
  }

  owners.give_back(contested)
}
