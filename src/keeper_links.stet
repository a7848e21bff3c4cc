// Starts shortcuts at the keepers of the chains that they lead into.
//
// A keeper has to keep its targets alive already. It does unless they're doubtful, and a chain that
// has doubtful objects is only checked if a shortcut is wanted in it.
import ./bits
import ./forest { along, owns }
import ./holds { Holders, most_holders }
import ./keepers { Keepers, Kept, goes_further }
import ./marking { Trace }
import ./openings { Opening }
import ./owners { Owners }
import ./rerun { Shortcut }

// An object of a chain, by the chain's index in `Keepers.kept` and its own number from `first` on.
data Spot { chain: u32, number: u32 }

// The objects of a chain whose numbers are from `first` up to `end`.
data Run { first: u32, end: u32 }

pub type KeeperLinks {
  pub readonly keepers: read Keepers,
  owners: read Owners,
  checked: Map<u32, List<Run>> = Map(),  // What the keeper of each such chain keeps alive.
  checked_keepers: Int = 0,
  wanted: Set<u32> = Set(),  // The keepers that were checked because a set led into their chains.
}
  claim identical(@owners.trace, @keepers.trace)
  claim every id, runs in @checked {
    @keepers.kept.get(id) is some(chain) and are_held(runs, chain, @keepers.trace)
  }

spec fn are_held(runs: [Run], chain: Kept, trace: Trace) -> Bool {
  every run in runs {
    every number in run.first..run.end {
      owns(trace, chain.field.keeper, along(trace, chain.first, number))
    }
  }
}

spec fn is_spot(position: u32, spot: Spot, keepers: Keepers) -> Bool {
  keepers.kept.get(spot.chain) is some(chain)
    and spot.number < chain.count
    and position == along(keepers.trace, chain.first, spot.number)
}

spec fn are_spots(spots: Map<u32, Spot>, keepers: Keepers) -> Bool {
  every position, spot in spots { is_spot(position, spot, keepers) }
}

// It's harmless, and starts at one of the user's objects.
pub spec fn is_allowed(shortcut: Shortcut, keepers: Keepers) -> Bool {
  shortcut.is_harmless(keepers.trace) and shortcut.starts_rightly(keepers.trace, keepers.mine)
}

pub fn KeeperLinks.new(keepers: Keepers, owners: Owners) -> KeeperLinks {
  proved require identical(owners.trace, keepers.trace)
  claim identical(result.keepers, keepers)

  KeeperLinks { keepers, owners }
}

// Returns where each target is, unless it's in no chain or isn't beyond its chain's keeper.
fn KeeperLinks.locate(self, sets: [List<Shortcut>]) -> Map<u32, Spot> {
  claim are_spots(result, @keepers)

  var targets = bits.empty(@keepers.trace.order.size), spots = Map<u32, Spot>()
  for shortcut in sets.flatten() { bits.add(edit targets, shortcut.to) }
  for id, chain in @keepers.kept {
    @keepers.each_object(chain, (number, position) => {
      if bits.has(targets, position) { spots[position] = Spot { chain: u32(id), number } }
    })
  }

  spots
}

// Takes shortcuts from roots. Returns whether each target is sure to be kept alive by a keeper
// that's within this many steps of its root.
pub fn KeeperLinks.are_kept_early(self, sets: [List<Shortcut>], steps: Int) -> Bool {
  spots = @locate(sets)
  sets.flatten().all(shortcut => {
    spots.get(shortcut.to) is some(spot)
      and not @owners.is_doubtful(shortcut.to)
      and shortcut.steps - @steps_to(spot) <= steps
  })
}

fn KeeperLinks.steps_to(self, spot: Spot) -> u32 { @keepers.kept[spot.chain].steps + spot.number }

fn KeeperLinks.needs_check(self, id: u32) -> Bool {
  @owners.is_doubtful(@keepers.kept[id].last) and not @checked.has(id)
}

// Returns where shortcuts may lead. If it's `hopeful`, a chain that needs a check is taken to pass
// it. Otherwise a doubtful chain only has openings if its keeper has been wanted.
pub fn KeeperLinks.openings(self, hopeful: Bool) -> List<Opening> {
  var openings = List<Opening>()
  for id, chain in @keepers.kept {
    is_unwanted = @owners.is_doubtful(chain.last) and not @wanted.has(chain.field.keeper)
    if is_unwanted and not hopeful { continue }

    whole = [Run { first: 0, end: chain.count }]
    for run in if @checked.get(u32(id)) is some(runs) { runs[..] } else { whole[..] } {
      // The keeper's own field is as good as a shortcut to the same object.
      first = max(run.first, u32(chain.steps == 1))
      if first == run.end { continue }
      openings.push(Opening {
        path: chain.path,
        first: chain.index + first,
        end: chain.index + run.end,
        delay: chain.field.level,
      })
    }
  }

  openings.sort_by(opening => (opening.path, opening.first))
  openings
}

// Rules out the chains on these listed paths that still need a check.
pub fn KeeperLinks.pass_over(edit self, is_needless: fn(u32) -> Bool) {
  claim identical(@keepers, old @keepers)

  keepers = @keepers
  for id, chain in keepers.kept {
    if @needs_check(u32(id)) and is_needless(chain.path) { @checked[u32(id)] = [] }
  }
}

// Checks the chains that these sets lead into. Returns false if that rules out anything new.
pub fn KeeperLinks.check(edit self, sets: [List<Shortcut>]) -> Bool {
  claim identical(@keepers, old @keepers)

  keepers = @keepers
  unchecked = List.filled_by(keepers.kept.size, id => u32(id)).filter(id => @needs_check(id))
  if unchecked.is_empty() { return true }

  var due = Set<u32>()
  for _, spot in @locate(sets) {
    if @needs_check(spot.chain) { due.add(keepers.kept[spot.chain].field.keeper) }
  }

  if due.is_empty() { return true }
  @wanted.add_all(due)

  // A sweep has room for more, and each plan could want just one. So it's filled, and later checks
  // take in twice as many keepers as there have been.
  least = max(most_holders, 2 * @checked_keepers)
  for id in unchecked {
    if due.size < least { due.add(keepers.kept[id].field.keeper) }
  }

  // Keepers that are close together in the mark are quicker to check together.
  for holders in due.keys().sorted().chunks(most_holders) { @check_keepers(holders) }
  unchecked.all(id => {
    runs = @checked.get(id) else return true
    runs == [Run { first: 0, end: keepers.kept[id].count }]
  })
}

// Checks every chain of the keepers at these positions.
pub fn KeeperLinks.check_keepers(edit self, holders: [u32]) {
  claim identical(@keepers, old @keepers)

  keepers = @keepers
  @checked_keepers += holders.size
  held = holds.find(keepers.heap, keepers.trace, holders)
  for id, chain in keepers.kept {
    holder = holders.find(chain.field.keeper) else continue
    @checked[u32(id)] = held_runs(keepers, chain, held, proof_only(holders), holder)
  }
}

// Returns the objects of a chain that have this holder's bit.
fn held_runs(
  keepers: Keepers,
  chain: Kept,
  held: [Holders],
  holders: ProofOnly<List<u32>>,
  holder: Size,
) -> List<Run> {
  spec trace = keepers.trace
  require holder < most_holders
  proved require chain.is_true(trace, keepers.mine) and holds.are_held(held, trace, holders)
  proved require holders.get(holder) == chain.field.keeper
  claim are_held(result, chain, trace)

  var runs = List<Run>()
  keepers.each_object(chain, (number, position) => {
    if ((held[keepers.trace.order[position]] >> holder) & 1) == 0 { return }

    // That bit is the keeper's.
    prove owns(trace, chain.field.keeper, position)
    if edit runs.last() is some(run) and run.end == number {
      run.end += 1
    } else {
      runs.push(Run { first: number, end: number + 1 })
    }
  })

  runs
}

// Takes sets whose targets' chains have been checked, and starts each shortcut at its keeper. A set
// is left out if any of its shortcuts isn't then allowed.
pub fn KeeperLinks.start_at_keepers(self, sets: [List<Shortcut>]) -> List<List<Shortcut>> {
  claim every set in result {
    (every shortcut in set { is_allowed(shortcut, @keepers) })
      and any given in sets { set.size <= given.size }
  }

  spots = @locate(sets)
  var started = List<List<Shortcut>>()
  for set in sets {
    if @from_keepers(set, spots) is some(allowed) and not allowed.is_empty() {
      started.push_unique(allowed)
    }
  }

  started
}

fn KeeperLinks.from_keepers(self, set: [Shortcut], spots: Map<u32, Spot>) -> List<Shortcut>? {
  proved require are_spots(spots, @keepers)
  claim if result is some(allowed) {
    allowed.size <= set.size and every shortcut in allowed { is_allowed(shortcut, @keepers) }
  }

  var started = List<Shortcut>()
  for Shortcut { to, .. } in set {
    spot = try spots.get(to)
    if not @is_held(to, spot) { return none }
    if @shortcut_to(to, spot) is some(shortcut) { started.push(shortcut) }
  }

  started
}

// Calls `visit` with a shortcut from its keeper to each position that has its bit set, if that's
// known to be allowed.
pub inline fn KeeperLinks.each_shortcut(self, targets: [u64], visit: fn(Shortcut)) {
  for id, chain in @keepers.kept {
    @keepers.each_object(chain, (number, to) => {
      if not bits.has(targets, to) { return }
      spot = Spot { chain: u32(id), number }
      if @is_held(to, spot) and @shortcut_to(to, spot) is some(shortcut) { visit(shortcut) }
    })
  }
}

// Returns none if it would be no shorter than the keeper's own field, and so would change nothing.
fn KeeperLinks.shortcut_to(self, to: u32, spot: Spot) -> Shortcut? {
  proved require is_spot(to, spot, @keepers)
  proved require owns(@keepers.trace, @keepers.kept[spot.chain].field.keeper, to)
  claim if result is some(shortcut) { shortcut.to == to and is_allowed(shortcut, @keepers) }

  (field, steps) = (@keepers.kept[spot.chain].field, @steps_to(spot))
  spec first = @keepers.kept[spot.chain].first
  proof forest.go_along(@keepers.trace, first, spot.number)
  proof goes_further(@keepers.trace, @keepers.mine, field, first, to)
  if steps > 1 {
    Shortcut { from: field.keeper, to, steps, field: field.index }
  } else {
    none
  }
}

// Returns whether its keeper is known to keep this object alive.
fn KeeperLinks.is_held(self, to: u32, spot: Spot) -> Bool {
  spec chain = @keepers.kept[spot.chain]
  proved require is_spot(to, spot, @keepers)
  claim if result { owns(@keepers.trace, chain.field.keeper, to) }

  proof forest.go_along(@keepers.trace, chain.first, spot.number)
  proof goes_further(@keepers.trace, @keepers.mine, chain.field, chain.first, to)
  if not @owners.is_doubtful(to) { return true }
  @checked.get(spot.chain) is some(runs) and runs.any(run => run.first <= spot.number < run.end)
}
