// Plans sets of shortcuts from the chains' keepers.
import ./entrances { Entrances }
import ./keeper_links { KeeperLinks, is_allowed }
import ./keepers { Keepers }
import ./openings { Openings }
import ./owners { Owners }
import ./rerun { Shortcut }
import ./span_search { Round, SpanSearch, are_planned, widest_span }

// Takes the sets that were planned from the roots, and adds others that suit the keepers. Returns
// those that are allowed once they start there.
pub fn propose(
  search: SpanSearch,
  take anywhere: Openings,
  rounds: [Round],
  keepers: Keepers,
  owners: Owners,
  edit entrances: Entrances,
  take sets: List<List<Shortcut>>,
) -> List<List<Shortcut>> {
  proved require identical(owners.trace, keepers.trace)
  proved require are_planned(sets, search.trace, search.budget)
  claim every set in result {
    set.size <= search.budget and every shortcut in set { is_allowed(shortcut, keepers) }
  }

  planner = search.planner
  var links = KeeperLinks.new(keepers, owners), open = anywhere

  // If the keepers' levels are a tiny part of any span, the same rounds would give nearly the same.
  is_early = links.are_kept_early(sets, widest_span(planner.paths) / (Int(search.budget) + 1) / 256)
  keeper_rounds = if is_early { [] } else { rounds }

  // Keepers are only checked once a plan wants them, so it goes on until they all pass.
  loop {
    open = open.replaced_by(links.openings(hopeful: true), planner)
    sets.append(search.plan(open, keeper_rounds))
    sets.append(search.plan_past_gaps(open, edit entrances))
    if links.check(sets) { break }

    // Keepers far down other chains are reached later than planned, so fewer chains may do better.
    open = open.replaced_by(links.openings(hopeful: false), planner)
    sets.append(search.plan(open, keeper_rounds))

    // The next plan may want other chains. The heap stays at least as deep as what's sealed, so
    // those that end higher up aren't worth a check.
    open = open.replaced_by(links.openings(hopeful: true), planner)
    gaps = open.gaps(search.long_gap())
    least_depth = gaps.map(gap => entrances.longest_sealed(planner, gap)).max() else 0
    links.pass_over(path => planner.depth_of(path) <= least_depth)
  }

  links.start_at_keepers(sets)
}
