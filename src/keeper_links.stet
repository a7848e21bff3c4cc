// Starts shortcuts at the keepers of the chains that they lead into.
//
// A keeper has to keep its targets alive already. It does unless they're doubtful, and then only a
// *check* can tell. That takes a sweep through the heap, so the callers choose whom to check. Until
// its keeper has been checked, a doubtful object gets no shortcut.
import ./bits
import ./forest { along, owns }
import ./holds { StartBits, most_starts }
import ./keepers { Keepers, Kept, goes_further }
import ./marking { Trace }
import ./owners { Owners }
import ./rerun { Shortcut }

// An object of a chain, by the chain's index in `Keepers.kept` and its own number from `first` on.
data Spot { chain: u32, number: u32 }

// The objects of a chain whose numbers are from `first` up to `end`.
pub data Run { first: u32, end: u32 }

pub type KeeperLinks {
  pub readonly keepers: read Keepers,
  owners: read Owners,
  checked: Map<u32, List<Run>> = Map(),  // By chain, what each checked keeper keeps alive.
}
  claim identical(@owners.trace, @keepers.trace)
  claim every id, runs in @checked {
    @keepers.kept.get(id) is some(chain) and are_held(runs, chain, @keepers.trace)
  }

spec fn are_held(runs: [Run], chain: Kept, trace: Trace) -> Bool {
  every run in runs {
    every number in run.first..run.end {
      owns(trace, chain.field.keeper, along(trace, chain.first, number))
    }
  }
}

spec fn is_spot(position: u32, spot: Spot, keepers: Keepers) -> Bool {
  keepers.kept.get(spot.chain) is some(chain)
    and spot.number < chain.count
    and position == along(keepers.trace, chain.first, spot.number)
}

spec fn are_spots(spots: Map<u32, Spot>, keepers: Keepers) -> Bool {
  every position, spot in spots { is_spot(position, spot, keepers) }
}

// It's harmless, and starts at one of the user's objects.
pub spec fn is_allowed(shortcut: Shortcut, keepers: Keepers) -> Bool {
  shortcut.is_harmless(keepers.trace) and shortcut.starts_rightly(keepers.trace, keepers.mine)
}

pub fn KeeperLinks.new(keepers: Keepers, owners: Owners) -> KeeperLinks {
  proved require identical(owners.trace, keepers.trace)
  claim identical(result.keepers, keepers)

  KeeperLinks { keepers, owners }
}

// Returns where each target is, unless it's in no chain or isn't beyond its chain's keeper.
fn KeeperLinks.locate(self, sets: [List<Shortcut>]) -> Map<u32, Spot> {
  claim are_spots(result, @keepers)

  var targets = bits.empty(@keepers.trace.order.size), spots = Map<u32, Spot>()
  for shortcut in sets.flatten() { bits.add(edit targets, shortcut.to) }
  for id, chain in @keepers.kept {
    @keepers.each_object(chain, (number, position) => {
      if bits.has(targets, position) { spots[position] = Spot { chain: u32(id), number } }
    })
  }

  spots
}

// Returns the chains that these sets lead into, with one entry for each target.
pub fn KeeperLinks.chains_of(self, sets: [List<Shortcut>]) -> List<u32> {
  @locate(sets).map((_, spot) => spot.chain)
}

// Takes shortcuts from roots. Returns whether each target is sure to be kept alive by a keeper
// that's within this many steps of its root.
pub fn KeeperLinks.are_kept_early(self, sets: [List<Shortcut>], steps: Int) -> Bool {
  spots = @locate(sets)
  sets.flatten().all(shortcut => {
    spots.get(shortcut.to) is some(spot)
      and not @owners.is_doubtful(shortcut.to)
      and shortcut.steps - @steps_to(spot) <= steps
  })
}

fn KeeperLinks.steps_to(self, spot: Spot) -> u32 { @keepers.kept[spot.chain].steps + spot.number }

// Returns whether a chain has objects that its keeper may not keep alive, but for a check.
pub fn KeeperLinks.is_doubtful(self, id: u32) -> Bool {
  @owners.is_doubtful(@keepers.kept[id].last)
}

// Returns the objects of a chain that its keeper keeps alive, or none if that hasn't been checked.
pub fn KeeperLinks.found_in(self, id: u32) -> [Run]? { (try @checked.get(id))[..] }

// Checks every chain of the keepers at these positions, which are one of `holds.batches`.
pub fn KeeperLinks.check(edit self, batch: [u32]) {
  claim identical(@keepers, old @keepers)

  keepers = @keepers
  held = holds.find(keepers.heap, keepers.trace, batch)
  for id, chain in keepers.kept {
    bit = batch.find(chain.field.keeper) else continue
    @checked[u32(id)] = held_runs(keepers, chain, held, proof_only(batch), bit)
  }
}

// Returns the objects of a chain that have their keeper's bit, which is the one at this index.
fn held_runs(
  keepers: Keepers,
  chain: Kept,
  held: [StartBits],
  batch: ProofOnly<List<u32>>,
  bit: Size,
) -> List<Run> {
  spec trace = keepers.trace
  require bit < most_starts
  proved require chain.is_true(trace, keepers.mine) and holds.are_held(held, trace, batch)
  proved require batch.get(bit) == chain.field.keeper
  claim are_held(result, chain, trace)

  var runs = List<Run>()
  keepers.each_object(chain, (number, position) => {
    if ((held[keepers.trace.order[position]] >> bit) & 1) == 0 { return }

    // That bit is the keeper's.
    prove owns(trace, chain.field.keeper, position)
    if edit runs.last() is some(run) and run.end == number {
      run.end += 1
    } else {
      runs.push(Run { first: number, end: number + 1 })
    }
  })

  runs
}

// Takes sets whose targets' chains have been checked, and starts each shortcut at its keeper. A set
// is left out if any of its shortcuts isn't then allowed.
pub fn KeeperLinks.start_at_keepers(self, sets: [List<Shortcut>]) -> List<List<Shortcut>> {
  claim every set in result {
    (every shortcut in set { is_allowed(shortcut, @keepers) })
      and any given in sets { set.size <= given.size }
  }

  spots = @locate(sets)
  var started = List<List<Shortcut>>()
  for set in sets {
    if @from_keepers(set, spots) is some(allowed) and not allowed.is_empty() {
      started.push_unique(allowed)
    }
  }

  started
}

fn KeeperLinks.from_keepers(self, set: [Shortcut], spots: Map<u32, Spot>) -> List<Shortcut>? {
  proved require are_spots(spots, @keepers)
  claim if result is some(allowed) {
    allowed.size <= set.size and every shortcut in allowed { is_allowed(shortcut, @keepers) }
  }

  var started = List<Shortcut>()
  for Shortcut { to, .. } in set {
    spot = try spots.get(to)
    if not @is_held(to, spot) { return none }
    if @shortcut_to(to, spot) is some(shortcut) { started.push(shortcut) }
  }

  started
}

// Calls `visit` with a shortcut from its keeper to each position that has its bit set, if that's
// known to be allowed.
pub inline fn KeeperLinks.each_shortcut(self, targets: [u64], visit: fn(Shortcut)) {
  for id, chain in @keepers.kept {
    @keepers.each_object(chain, (number, to) => {
      if not bits.has(targets, to) { return }
      spot = Spot { chain: u32(id), number }
      if @is_held(to, spot) and @shortcut_to(to, spot) is some(shortcut) { visit(shortcut) }
    })
  }
}

// Returns none if it would be no shorter than the keeper's own field, and so would change nothing.
fn KeeperLinks.shortcut_to(self, to: u32, spot: Spot) -> Shortcut? {
  proved require is_spot(to, spot, @keepers)
  proved require owns(@keepers.trace, @keepers.kept[spot.chain].field.keeper, to)
  claim if result is some(shortcut) { shortcut.to == to and is_allowed(shortcut, @keepers) }

  (field, steps) = (@keepers.kept[spot.chain].field, @steps_to(spot))
  spec first = @keepers.kept[spot.chain].first
  proof forest.go_along(@keepers.trace, first, spot.number)
  proof goes_further(@keepers.trace, @keepers.mine, field, first, to)
  if steps > 1 {
    Shortcut { from: field.keeper, to, steps, field: field.index }
  } else {
    none
  }
}

// Returns whether its keeper is known to keep this object alive.
fn KeeperLinks.is_held(self, to: u32, spot: Spot) -> Bool {
  spec chain = @keepers.kept[spot.chain]
  proved require is_spot(to, spot, @keepers)
  claim if result { owns(@keepers.trace, chain.field.keeper, to) }

  proof forest.go_along(@keepers.trace, chain.first, spot.number)
  proof goes_further(@keepers.trace, @keepers.mine, chain.field, chain.first, to)
  if not @owners.is_doubtful(to) { return true }
  @checked.get(spot.chain) is some(runs) and runs.any(run => run.first <= spot.number < run.end)
}
