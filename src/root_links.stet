// Starts shortcuts at roots that own their targets.
//
// A planned shortcut starts at the root that the mark finds its target from. If the target is
// doubtful, `Owners` may know only of another root that owns it, and the target is then
// *contested*. Any owner is harmless, but the planned root may own it too, and make a shorter mark.
import cores
import ./crossings { Crossings }
import ./forest { owns }
import ./holds { most_starts }
import ./marking { Trace }
import ./owners { Owners }
import ./rerun { Shortcut }
import ./timing { Workers }
import ./trials

// It's harmless, and starts at a root.
pub spec fn is_allowed(shortcut: Shortcut, trace: Trace) -> Bool {
  shortcut.from < trace.root_count and shortcut.is_harmless(trace)
}

// Each target has a root that owns it.
spec fn are_owned(by_target: Map<u32, u32>, trace: Trace) -> Bool {
  every target, root in by_target { root < trace.root_count and owns(trace, root, target) }
}

spec fn has_same_targets(set: [Shortcut], given: [Shortcut]) -> Bool {
  set.size == given.size and every at, shortcut in set { shortcut.to == given[at].to }
}

// Takes planned sets, and starts each shortcut at an owner of its target. A set is left out if any
// target has none.
//
// The planned roots are used wherever they're owners, unless that takes more than one sweep to find
// out, and reruns show that the advice is within 1% without them.
pub fn start_at_owners(
  trace: Trace,
  crossings: Crossings,
  edit owners: Owners,
  take sets: List<List<Shortcut>>,
  workers: Workers,
) -> List<List<Shortcut>> {
  proved require identical(crossings.lookup.trace, trace) and identical(owners.trace, trace)
  proved require every set in sets {
    every shortcut in set { shortcut.goes_down(trace) }
  }

  claim identical(owners.trace, trace)
  claim every set in result {
    (every shortcut in set { is_allowed(shortcut, trace) })
      and any given in old sets { has_same_targets(set, given) }
  }

  sets.retain(set => set.all(shortcut => owners.has(shortcut.to)))
  contested = contested_targets(edit owners, sets)
  if contested.size > most_starts {
    moved = move_sets(edit owners, sets, Map()).sorted_by(set => set.size)
    if does_about_as_well(trace, crossings, moved, sets, workers) { return moved }
  }

  confirmed = confirm(owners, contested)
  move_sets(edit owners, sets, confirmed)
}

// Returns the contested targets, by their planned roots.
fn contested_targets(edit owners: Owners, sets: [List<Shortcut>]) -> Map<u32, List<u32>> {
  claim identical(owners.trace, old owners.trace)

  var by_root = Map<u32, List<u32>>()
  for Shortcut { from, to, .. } in sets.flatten() {
    if owners.of_target(from, to) is some(owner) and owner != from {
      by_root.get_or_insert(from, []).push(to)
    }
  }

  by_root
}

// Returns whether the advice from the moved sets is within 1% of every planned set's mark.
fn does_about_as_well(
  trace: Trace,
  crossings: Crossings,
  moved: [List<Shortcut>],
  planned: [List<Shortcut>],
  workers: Workers,
) -> Bool {
  proved require identical(crossings.lookup.trace, trace)

  tried = trials.run_all(trace, crossings, moved + planned, [workers], cores.count())
  unlinked = trace.timings([workers])[0].ticks
  advised = trials.recommend(tried[..moved.size], unlinked)?.ticks() else unlinked
  tried[moved.size..].all(trial => trials.is_close(advised, trial.ticks()))
}

// Takes some roots' targets, and returns the root of each one that it owns. It sweeps the heap once
// for each batch of roots.
fn confirm(owners: Owners, by_root: Map<u32, List<u32>>) -> Map<u32, u32> {
  claim are_owned(result, owners.trace)

  trace = owners.trace
  var confirmed = Map<u32, u32>()
  for batch in holds.batches(by_root.keys()) {
    held = holds.find(owners.heap, trace, batch)
    for k, root in batch {
      if root >= trace.root_count { panic("a shortcut starts at a root") }
      for target in by_root.get(root) else panic("it's a key") {
        if ((held[trace.order[target]] >> k) & 1) != 0 { confirmed[target] = root }
      }
    }
  }

  confirmed
}

fn move_sets(
  edit owners: Owners,
  sets: [List<Shortcut>],
  confirmed: Map<u32, u32>,
) -> List<List<Shortcut>> {
  spec trace = old owners.trace
  proved require are_owned(confirmed, trace)
  proved require every set in sets {
    every shortcut in set { shortcut.goes_down(trace) }
  }

  claim identical(owners.trace, trace)
  claim every set in result {
    (every shortcut in set { is_allowed(shortcut, trace) })
      and any given in sets { has_same_targets(set, given) }
  }

  var moved = List<List<Shortcut>>()
  for set in sets { moved.push(move_to_owners(edit owners, set, confirmed)) }
  moved
}

// Takes planned shortcuts whose targets all have owners. Each then starts at the root that's been
// confirmed for its target, or else at the owner that's known without a further sweep.
pub fn move_to_owners(
  edit owners: Owners,
  set: [Shortcut],
  confirmed: Map<u32, u32> = Map(),
) -> List<Shortcut> {
  spec trace = old owners.trace
  proved require are_owned(confirmed, trace)
  proved require every shortcut in set { shortcut.goes_down(trace) }
  claim identical(owners.trace, trace) and has_same_targets(result, set)
  claim every shortcut in result { is_allowed(shortcut, trace) }

  var moved = List<Shortcut>()
  for shortcut in set {
    from = confirmed.get(shortcut.to)
      else owners.of_target(shortcut.from, shortcut.to)
      else panic("each target has an owner")
    moved.push(Shortcut { ..shortcut, from })
  }

  moved
}
