// Chooses where shortcuts should lead.
//
// root_search plans sets from the roots. Each shortcut then starts at a root that owns its target,
// so it can't keep anything else alive. If the chains have keepers, it starts instead at its
// chain's, which has to own the target too, and keeper_search plans more sets to suit those.
//
// Both of them say where targets may be, and leave it to span_search to make the sets.
import ./chains { MinLength }
import ./crossings { Crossings }
import ./entrances { Entrances }
import ./keeper_search
import ./keepers { Keepers }
import ./marking { Trace }
import ./openings { Openings }
import ./owners { Owners }
import ./paths { Paths }
import ./rerun { Shortcut }
import ./root_links
import ./root_search
import ./span_search { SpanSearch, widest_span }
import ./timing { Workers }

pub type Budget = u32

// Returns distinct sets of shortcuts for the whole budget, half of it, a quarter and so on, with
// the smallest first. No set is empty, and each target has a path of `min_length` objects below it.
pub fn propose(
  trace: Trace,
  crossings: Crossings,
  paths: Paths,
  edit owners: Owners,
  workers: Workers,
  budget: Budget,
  min_length: MinLength,
  keepers: Keepers? = none,
) -> List<List<Shortcut>> {
  require paths.min_length <= min_length
  proved require identical(crossings.lookup.trace, trace)
  proved require identical(paths.trace, trace) and identical(owners.trace, trace)
  proved require if keepers is some(found) { identical(found.trace, trace) }
  claim identical(owners.trace, trace)
  claim every set in result { set.size <= budget }
  claim every set in result {
    every shortcut in set {
      shortcut.is_harmless(trace) and shortcut.starts_rightly(trace, keepers?.mine)
    }
  }

  if budget == 0 or widest_span(paths) <= min_length { return [] }

  search = SpanSearch.new(trace, crossings, paths, workers, budget, min_length)
  anywhere = Openings.everywhere(paths)
  rounds = search.rounds(anywhere)
  var entrances = Entrances.new(crossings)
  planned = root_search.plan(search, anywhere, rounds, edit owners, edit entrances)
  sets = if keepers is some(found) {
    keeper_search.propose(search, anywhere, rounds, found, owners, edit entrances, planned)
  } else {
    root_links.start_at_owners(trace, crossings, edit owners, planned, workers)
  }

  sets.sorted_by(set => set.size)
}
