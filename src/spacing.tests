import ./marking
import ./mine { Mine, Prefixes }
import ./paths
import ./plain
import ./samples { Sample, any_sample, index_of }

// Returns the proposed links, with their ends as indexes in the sample. Any Desks are the user's.
fn links_of(
  sample: Sample,
  spacing: Spacing,
  min_length: chains.MinLength,
  budget: Budget = u32.max_value(),
) -> List<plain.Link> {
  heap = sample.heap()
  trace = marking.trace(heap)
  (long_paths, crossings) = (paths.find(trace, min_length), Crossings.new(heap, trace))
  long_chains = chains.longer_than(spacing, heap, trace, long_paths, min_length)
  var owners = Owners.new(heap, trace)
  mine: Mine? = Mine.find(heap, Prefixes { texts: ["Desk"] }) catch _ { none }
  kept = mine.map(own => Keepers.find(heap, trace, long_paths, own, min_length))
  set = propose(trace, crossings, long_paths, edit owners, long_chains, spacing, budget, kept)
  set.map(shortcut => plain.Link {
    from: index_of(heap, trace.order[shortcut.from]),
    to: index_of(heap, trace.order[shortcut.to]),
    steps: shortcut.steps,
  })
}

fn targets_of(sample: Sample, spacing: Spacing, min_length: chains.MinLength) -> List<Int> {
  links = links_of(sample, spacing, min_length) catch :short_chains { return [] }
  links.map(link => link.to)
}

test "at a spacing of 10, a list of 40 has three targets and a list of 10 has none" {
  (length, expected): (Int, List<Int>) = each((40, [10, 20, 30]), (11, [10]), (10, []))
  var sample = Sample {}
  sample.add_list(none, "Node", length)
  expect targets_of(sample, 10, 5) == expected
}

test "the count starts again in each chain, and what's between them has no targets" {
  var sample = Sample {}
  sample.add_list(sample.add_list(sample.add_list(none, "A", 7), "Gap", 4), "B", 7)
  expect targets_of(sample, 3, 5) == [3, 6, 14, 17]
}

test "a set may use the whole budget, and isn't cut short to fit a smaller one" {
  var sample = Sample {}
  sample.add_list(none, "Node", 40)
  expect links_of(sample, 10, 5, budget: 3).size == 3
  expect links_of(sample, 10, 5, budget: 2) fails Obstacle.over_budget(Excess {
    links: 3,
    budget: 2,
    is_exact: true,
  })

  expect links_of(sample, 10, 5, budget: 0) fails Obstacle.over_budget(Excess {
    links: 3,
    budget: 0,
    is_exact: true,
  })
}

test "the links are the plain version's" (seed: u32, size: u8, gap: u8, min_length: u8) {
  sample = any_sample(seed, size)
  (spacing, least) = (1 + Int(gap) % 30, 2 + Int(min_length) % 24)
  expected = plain.spaced_links(sample, spacing, least)
  if expected.is_empty() {
    expect links_of(sample, spacing, least) fails Obstacle.short_chains
  } else {
    expect links_of(sample, spacing, least) == expected
  }
}

test "a chain with no keeper gets no links, and takes none of the budget" {
  var sample = Sample {}
  sample.add_list(none, "Entry", 100)
  desk = sample.add(none, "Desk")
  expect links_of(sample, 10, 5) fails Obstacle.barred_targets

  sample.add_list(desk, "Call", 11)
  expect links_of(sample, 10, 5, budget: 1) == [plain.Link { from: desk, to: desk + 11, steps: 11 }]
}

test "steps count from a chain's first object, even if its keeper is further down" {
  var sample = Sample {}
  var last = sample.add(none, "Stage")
  for at in 1..20 {
    last = sample.add(last, if at == 7 { "Desk" } else { "Stage{at % 2}" })
  }

  expect targets_of(sample, 5, 5) == [10, 15]
  expect targets_of(sample, 7, 5) == [14]

  // The keeper's own field already refers to 8.
  expect targets_of(sample, 4, 5) == [12, 16]
}
