// Makes one set of shortcuts at the user's own spacing, in place of a search.
//
// The *targets* are every Nth object of each chain, counting from its first. There may be nearly as
// many as there are objects, so each is just a bit until it's known to fit the budget.
import ./bits
import ./chains { Stretch }
import ./crossings { Crossings }
import ./forest { along, height }
import ./holds
import ./keeper_links { KeeperLinks, is_allowed }
import ./keepers { Keepers }
import ./marking { Trace }
import ./owners { Owners }
import ./paths { Paths }
import ./planner { Planner }
import ./rerun { Shortcut }
import ./root_links
import ./shortcuts { Budget }

pub type Spacing = Int where 1 <= it <= 1_000_000_000, "must be from 1 to 1000000000"

// The position is in one of these chains, a multiple of `spacing` steps past its first object.
pub spec fn is_spaced(trace: Trace, among: [Stretch], spacing: Spacing, position: Int) -> Bool {
  opaque

  any chain in among {
    any steps in 1..min(chain.length, height(trace, chain.start)) {
      steps % spacing == 0 and position == along(trace, chain.start, steps)
    }
  }
}

// Why a spacing gives no set to try.
pub type Obstacle =
  | short_chains
  | barred_targets  // No link may lead to any of them.
  | over_budget(Excess)

// Unless it's exact, there may be more links than were counted.
pub data Excess { links: Int, budget: Budget, is_exact: Bool = true }

// Takes the chains that have more than `spacing` objects. Returns a shortcut to each of their
// targets that may have one, in order of position.
pub fn propose(
  trace: Trace,
  crossings: Crossings,
  paths: Paths,
  edit owners: Owners,
  long_chains: [Stretch],
  spacing: Spacing,
  budget: Budget,
  keepers: Keepers? = none,
) -> List<Shortcut> {
  proved require identical(paths.trace, trace) and identical(owners.trace, trace)
  proved require if keepers is some(found) { identical(found.trace, trace) }
  claim identical(owners.trace, trace)
  claim if succeeds {
    result.size <= budget and every shortcut in result {
      is_spaced(trace, long_chains, spacing, shortcut.to)
        and shortcut.is_harmless(trace)
        and shortcut.starts_rightly(trace, keepers?.mine)
    }
  }

  if long_chains.is_empty() { fail Obstacle.short_chains }
  targets = targets_in(long_chains, spacing, trace, paths)
  if keepers is some(found) { return from_keepers(found, edit owners, targets, budget) }
  from_roots(Planner.new(trace, crossings, paths), edit owners, targets, budget)
}

// Returns a bit for each position, which is set for the targets in these chains.
fn targets_in(long_chains: [Stretch], spacing: Spacing, trace: Trace, paths: Paths) -> List<u64> {
  proved require identical(paths.trace, trace)
  claim every position: u32 {
    if bits.holds(result, position) { is_spaced(trace, long_chains, spacing, position) }
  }

  var targets = bits.empty(trace.order.size)
  for chain in long_chains {
    var position = chain.start
    for steps in 1..chain.length {
      invariant position == along(trace, chain.start, steps - 1)
      invariant steps == 1
        or (chain.start < trace.order.size and steps <= height(trace, chain.start))

      if paths.ends_at(position) { panic("a chain is part of a path") }
      proof forest.go_along(trace, chain.start, steps - 1)
      proof forest.heights_of_children(trace, position)
      proof forest.go_along(trace, chain.start, steps)
      position = paths.next(position)
      if steps % spacing == 0 { bits.add(edit targets, position) }
    }
  }

  targets
}

fn from_roots(
  planner: Planner,
  edit owners: Owners,
  targets: [u64],
  budget: Budget,
) -> List<Shortcut> {
  spec trace = planner.paths.trace
  proved require identical(owners.trace, trace)
  claim identical(owners.trace, trace)
  claim if succeeds {
    result.size <= budget and every shortcut in result {
      bits.holds(targets, shortcut.to)
        and shortcut.is_harmless(trace)
        and shortcut.from < trace.root_count
    }
  }

  var tally = Tally { budget }
  planner.each_shortcut(targets, shortcut => {
    invariant every kept in tally.set { bits.holds(targets, kept.to) and kept.goes_down(trace) }

    if owners.has(shortcut.to) { tally.add(shortcut) }
  })

  root_links.move_to_owners(edit owners, tally.into_set())
}

// Each batch of keepers in doubt takes a sweep through the heap, so it stops once it's over budget.
fn from_keepers(
  keepers: Keepers,
  edit owners: Owners,
  targets: [u64],
  budget: Budget,
) -> List<Shortcut> {
  proved require identical(owners.trace, keepers.trace)
  claim identical(owners.trace, keepers.trace)
  claim if succeeds {
    result.size <= budget and every shortcut in result {
      bits.holds(targets, shortcut.to) and is_allowed(shortcut, keepers)
    }
  }

  in_doubt = keepers_in_doubt(keepers, edit owners, targets)
  var links = KeeperLinks.new(keepers, owners)
  for at, batch in holds.batches(in_doubt) {
    if at > 0 {
      count = tally_of(links, targets, budget).count
      if count > budget {
        fail Obstacle.over_budget(Excess { links: count, budget, is_exact: false })
      }
    }

    links.check(batch)
  }

  tally_of(links, targets, budget).into_set()
}

// Counts the shortcuts to these targets that are known to be allowed.
fn tally_of(links: KeeperLinks, targets: [u64], budget: Budget) -> Tally {
  claim result.budget == budget
  claim every kept in result.set {
    bits.holds(targets, kept.to) and is_allowed(kept, links.keepers)
  }

  var tally = Tally { budget }
  links.each_shortcut(targets, shortcut => {
    invariant tally.budget == budget
    invariant every kept in tally.set {
      bits.holds(targets, kept.to) and is_allowed(kept, links.keepers)
    }

    tally.add(shortcut)
  })

  tally
}

// Returns the keepers that may or may not keep one of their targets alive.
fn keepers_in_doubt(keepers: Keepers, edit owners: Owners, targets: [u64]) -> List<u32> {
  claim identical(owners.trace, old owners.trace)

  var in_doubt = Set<u32>()
  for chain in keepers.kept {
    if not owners.is_doubtful(chain.last) { continue }
    keepers.each_object(chain, (_, position) => {
      if not bits.has(targets, position) or not owners.is_doubtful(position) { return }

      // A root that owns a keeper also owns all that it keeps alive.
      if owners.has(position) or not owners.has(chain.field.keeper) {
        in_doubt.add(chain.field.keeper)
      }
    })
  }

  in_doubt.keys()
}

// Counts shortcuts, and keeps as many as the budget allows.
type Tally { budget: Budget, count: Int = 0, set: List<Shortcut> = [] }
  claim @set.size <= @budget

fn Tally.add(edit self, shortcut: Shortcut) {
  @count += 1
  if @set.size < @budget { @set.push(shortcut) }
}

fn Tally.into_set(take self) -> List<Shortcut> {
  claim if succeeds {
    result.size <= old @budget and every shortcut in result { (old @set).has(shortcut) }
  }

  if @count == 0 { fail Obstacle.barred_targets }
  if @count > @budget {
    fail Obstacle.over_budget(Excess { links: @count, budget: @budget })
  }

  @set.sort_by_int(shortcut => shortcut.to)
  take @set
}
