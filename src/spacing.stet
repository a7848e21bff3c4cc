// Makes one set of shortcuts at the user's own spacing, in place of a search.
//
// The *targets* are every Nth object of each chain, counting from its first. There may be nearly as
// many as there are objects, so each is just a bit until it's known to fit the budget.
import ./bits
import ./chains { Stretch }
import ./crossings { Crossings }
import ./marking { Trace }
import ./owners { Owners }
import ./paths { Paths }
import ./planner { Planner }
import ./rerun { Shortcut }
import ./shortcuts { Budget }

pub type Spacing = Int where 1 <= it <= 1_000_000_000, "must be from 1 to 1000000000"

// Why a spacing gives no set to try.
pub type Obstacle =
  | short_chains
  | barred_targets  // No link may lead to any of them.
  | over_budget(Excess)

pub data Excess { links: Int, budget: Budget }

// Takes the chains that have more than `spacing` objects. Returns a shortcut to each of their
// targets that may have one, in order of position.
pub fn propose(
  trace: Trace,
  crossings: Crossings,
  paths: Paths,
  edit owners: Owners,
  long_chains: [Stretch],
  spacing: Spacing,
  budget: Budget,
) -> List<Shortcut> {
  proved require identical(paths.trace, trace) and identical(owners.trace, trace)

  if long_chains.is_empty() { fail Obstacle.short_chains }
  targets = targets_in(long_chains, spacing, trace, paths)
  from_roots(Planner.new(trace, crossings, paths), edit owners, targets, budget)
}

// Returns a bit for each position, which is set for the targets in these chains.
fn targets_in(long_chains: [Stretch], spacing: Spacing, trace: Trace, paths: Paths) -> List<u64> {
  var targets = bits.empty(trace.order.size)
  for chain in long_chains {
    var position = chain.start
    for steps in 1..chain.length {
      position = paths.next(position)
      if steps % spacing == 0 { bits.add(edit targets, position) }
    }
  }

  targets
}

fn from_roots(
  planner: Planner,
  edit owners: Owners,
  targets: [u64],
  budget: Budget,
) -> List<Shortcut> {
  var tally = Tally { budget }
  planner.each_shortcut(targets, shortcut => {
    if owners.has(shortcut.to) { tally.add(shortcut) }
  })

  owners.make_harmless([tally.into_set()]).first() else panic("each target has an owner")
}

// Counts shortcuts, and keeps as many as the budget allows.
type Tally { budget: Budget, count: Int = 0, set: List<Shortcut> = [] }

fn Tally.add(edit self, shortcut: Shortcut) {
  @count += 1
  if @set.size < @budget { @set.push(shortcut) }
}

fn Tally.into_set(take self) -> List<Shortcut> {
  if @count == 0 { fail Obstacle.barred_targets }
  if @count > @budget {
    fail Obstacle.over_budget(Excess { links: @count, budget: @budget })
  }

  @set.sort_by_int(shortcut => shortcut.to)
  take @set
}
