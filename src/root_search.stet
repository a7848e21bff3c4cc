// Plans sets of shortcuts from the roots.
//
// It first plans as if a link could lead anywhere, which is so in most heaps. If a target turns out
// to have no owner, or there may be a long gap of such objects, it plans again without those.
import ./entrances { Entrances }
import ./openings { Openings, runs_where }
import ./owners { Owners }
import ./rerun { Shortcut }
import ./span_search { Round, SpanSearch, are_planned }

// Returns distinct sets. The first ones may have targets that no root owns.
pub fn plan(
  search: SpanSearch,
  anywhere: Openings,
  rounds: [Round],
  edit owners: Owners,
  edit entrances: Entrances,
) -> List<List<Shortcut>> {
  from constants  // Neither `owners` nor `entrances` borrows from the other.
  claim identical(owners.trace, old owners.trace)
  claim are_planned(result, search.trace, search.budget)

  var sets = List<List<Shortcut>>(), to_replan = rounds
  while not to_replan.is_empty() {
    planned = search.plan(anywhere, to_replan[..1])
    add_new(edit sets, planned)
    if not planned.all(set => set.all(shortcut => owners.has(shortcut.to))) { break }
    to_replan = to_replan[1..]
  }

  may_have_gap = may_have_long_gap(search, owners)
  if to_replan.is_empty() and not may_have_gap { return sets }

  runs = runs_where(search.planner.paths, position => owners.has(position))
  owned = anywhere.replaced_by(runs, search.planner)

  // This takes the heap to stay as deep as its longest gap. A span that's a little longer spares a
  // link to just above that, which would gain under 1%.
  longest = owned.longest_gap()
  add_new(edit sets, search.plan(owned, to_replan, least_span: longest + longest / 128 + 1))
  if may_have_gap {
    add_new(edit sets, search.plan_past_gaps(owned, edit entrances))
  }

  sets
}

fn add_new(edit sets: List<List<Shortcut>>, planned: [List<Shortcut>]) {
  claim every set in sets { (old sets).has(set) or planned.has(set) }

  for set in planned { sets.push_unique(set) }
}

// Returns whether a path ends in enough doubtful objects for a long gap.
fn may_have_long_gap(search: SpanSearch, owners: Owners) -> Bool {
  (planner, least) = (search.planner, search.long_gap())
  for id, path in planner.paths.listed {
    if path.length < least { continue }
    if owners.is_doubtful(planner.position_at(u32(id), path.length - least)) { return true }
  }

  false
}
