// Plans sets of shortcuts from the chains' keepers.
//
// It would be slow to check every doubtful chain, so each plan hopes that the unchecked ones will
// pass. Those that it leads into are then checked, and if any falls short, it plans again.
import ./entrances { Entrances }
import ./holds { most_starts }
import ./keeper_links { KeeperLinks, Run, is_allowed }
import ./keepers { Keepers }
import ./openings { Opening, Openings }
import ./owners { Owners }
import ./rerun { Shortcut }
import ./span_search { Round, SpanSearch, widest_span }

// Takes the sets that were planned from the roots, and adds others that suit the keepers. Returns
// those that are allowed once they start there.
pub fn propose(
  search: SpanSearch,
  take anywhere: Openings,
  rounds: [Round],
  keepers: Keepers,
  owners: Owners,
  edit entrances: Entrances,
  take sets: List<List<Shortcut>>,
) -> List<List<Shortcut>> {
  proved require identical(owners.trace, keepers.trace)
  proved require every set in sets { set.size <= search.budget }
  claim every set in result {
    set.size <= search.budget and every shortcut in set { is_allowed(shortcut, keepers) }
  }

  planner = search.planner
  var links = KeeperLinks.new(keepers, owners), choices = Choices {}, open = anywhere

  // If the keepers' levels are a tiny part of any span, the same rounds would give nearly the same.
  is_early = links.are_kept_early(sets, widest_span(planner.paths) / (Int(search.budget) + 1) / 256)
  keeper_rounds = if is_early { [] } else { rounds }

  loop {
    invariant every set in sets { set.size <= search.budget }

    open = open.replaced_by(choices.possible_openings(links), planner)
    sets.append(search.plan(open, keeper_rounds))
    sets.append(search.plan_past_gaps(open, edit entrances))

    hoped_for = choices.awaiting_check(links)
    due = choices.choose_keepers(links, hoped_for, sets)
    for batch in holds.batches(due) { links.check(batch) }
    if not hoped_for.any(id => falls_short(links, id)) { break }

    // Keepers far down other chains are reached later than planned, so fewer chains may do better.
    open = open.replaced_by(choices.wanted_openings(links), planner)
    sets.append(search.plan(open, keeper_rounds))

    // The next plan may want other chains. The heap stays at least as deep as what's sealed, so
    // those that end higher up aren't worth a check.
    open = open.replaced_by(choices.possible_openings(links), planner)
    gaps = open.gaps(search.long_gap())
    least_depth = gaps.map(gap => entrances.longest_sealed(planner, gap)).max() else 0
    for id in choices.awaiting_check(links) {
      if planner.depth_of(keepers.kept[id].path) <= least_depth { choices.passed_over.add(id) }
    }
  }

  links.start_at_keepers(sets)
}

// Returns whether a check has found an object in this chain that its keeper doesn't keep alive.
fn falls_short(links: KeeperLinks, id: u32) -> Bool {
  links.found_in(id) is some(runs) and runs != [Run { first: 0, end: links.keepers.kept[id].count }]
}

// What the search has chosen to check and to pass over. What the checks found is in `KeeperLinks`.
type Choices {
  wanted: Set<u32> = Set(),  // The keepers that were checked because a set led to their chains.
  checked_count: Int = 0,  // How many keepers were checked, whether wanted or not.
  passed_over: Set<u32> = Set(),  // The chains that aren't worth a check.
}

fn Choices.awaits_check(self, links: KeeperLinks, id: u32) -> Bool {
  links.is_doubtful(id) and links.found_in(id) is none and not @passed_over.has(id)
}

fn Choices.awaiting_check(self, links: KeeperLinks) -> List<u32> {
  List.filled_by(links.keepers.kept.size, id => u32(id)).filter(id => @awaits_check(links, id))
}

// Takes the chains that await a check, and returns the keepers to check next. There are none unless
// a set leads into one of those chains.
fn Choices.choose_keepers(
  edit self,
  links: KeeperLinks,
  awaiting: [u32],
  sets: [List<Shortcut>],
) -> List<u32> {
  if awaiting.is_empty() { return [] }

  kept = links.keepers.kept[..]
  var due = Set<u32>()
  for id in links.chains_of(sets) {
    if @awaits_check(links, id) { due.add(kept[id].field.keeper) }
  }

  if due.is_empty() { return [] }
  @wanted.add_all(due)

  // A sweep has room for more, and each plan could want just one. So it's filled, and later checks
  // take in twice as many keepers as there have been.
  least = max(most_starts, 2 * @checked_count)
  for id in awaiting {
    if due.size < least { due.add(kept[id].field.keeper) }
  }

  @checked_count += due.size
  due.keys()
}

// Returns where shortcuts may lead, if every chain that awaits a check passes it.
fn Choices.possible_openings(self, links: KeeperLinks) -> List<Opening> {
  @openings_in(links, _ => true)
}

// Returns those of them that are in no doubt, or whose keepers have been wanted.
fn Choices.wanted_openings(self, links: KeeperLinks) -> List<Opening> {
  @openings_in(links, id => {
    not links.is_doubtful(id) or @wanted.has(links.keepers.kept[id].field.keeper)
  })
}

fn Choices.openings_in(self, links: KeeperLinks, is_included: fn(u32) -> Bool) -> List<Opening> {
  var openings = List<Opening>()
  for id in u32(0)..u32(links.keepers.kept.size) {
    // A chain that was passed over may still be checked, along with another of its keeper's.
    found = links.found_in(id)
    if not is_included(id) or (found is none and @passed_over.has(id)) { continue }

    chain = links.keepers.kept[id]
    whole = [Run { first: 0, end: chain.count }]
    for run in found else whole[..] {
      // The keeper's own field is as good as a shortcut to the same object.
      first = max(run.first, u32(chain.steps == 1))
      if first == run.end { continue }
      openings.push(Opening {
        path: chain.path,
        first: chain.index + first,
        end: chain.index + run.end,
        delay: chain.field.level,
      })
    }
  }

  openings.sort_by(opening => (opening.path, opening.first))
  openings
}
