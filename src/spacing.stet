// Makes one set of shortcuts at the user's own spacing, in place of a search.
//
// The *targets* are every Nth object of each chain, counting from its first. There may be nearly as
// many as there are objects, so each is just a bit until it's known to fit the budget.
import ./bits
import ./chains { Stretch }
import ./marking { Trace }
import ./paths { Paths }

pub type Spacing = Int where 1 <= it <= 1_000_000_000, "must be from 1 to 1000000000"

// Returns a bit for each position, which is set for the targets in these chains.
fn targets_in(long_chains: [Stretch], spacing: Spacing, trace: Trace, paths: Paths) -> List<u64> {
  var targets = bits.empty(trace.order.size)
  for chain in long_chains {
    var position = chain.start
    for steps in 1..chain.length {
      position = paths.next(position)
      if steps % spacing == 0 { bits.add(edit targets, position) }
    }
  }

  targets
}
