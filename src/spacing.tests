import ./marking
import ./paths
import ./plain
import ./samples { Sample, any_sample, index_of }

// Returns the proposed links, with their ends as indexes in the sample.
fn links_of(
  sample: Sample,
  spacing: Spacing,
  min_length: chains.MinLength,
  budget: Budget = u32.max_value(),
) -> List<plain.Link> {
  heap = sample.heap()
  trace = marking.trace(heap)
  (long_paths, crossings) = (paths.find(trace, min_length), Crossings.new(heap, trace))
  long_chains = chains.longer_than(spacing, heap, trace, long_paths, min_length)
  var owners = Owners.new(heap, trace)
  set = propose(trace, crossings, long_paths, edit owners, long_chains, spacing, budget)
  set.map(shortcut => plain.Link {
    from: index_of(heap, trace.order[shortcut.from]),
    to: index_of(heap, trace.order[shortcut.to]),
    steps: shortcut.steps,
  })
}

fn targets_of(sample: Sample, spacing: Spacing, min_length: chains.MinLength) -> List<Int> {
  links = links_of(sample, spacing, min_length) catch :short_chains { return [] }
  links.map(link => link.to)
}

test "at a spacing of 10, a list of 40 has three targets and a list of 10 has none" {
  (length, expected): (Int, List<Int>) = each((40, [10, 20, 30]), (11, [10]), (10, []))
  var sample = Sample {}
  sample.add_list(none, "Node", length)
  expect targets_of(sample, 10, 5) == expected
}

test "the count starts again in each chain, and what's between them has no targets" {
  var sample = Sample {}
  sample.add_list(sample.add_list(sample.add_list(none, "A", 7), "Gap", 4), "B", 7)
  expect targets_of(sample, 3, 5) == [3, 6, 14, 17]
}

test "a set may use the whole budget, and isn't cut short to fit a smaller one" {
  var sample = Sample {}
  sample.add_list(none, "Node", 40)
  expect links_of(sample, 10, 5, budget: 3).size == 3

  budget = each(u32(0), 2)
  expect links_of(sample, 10, 5, budget) fails Obstacle.over_budget(Excess { links: 3, budget })
}

test "the links are the plain version's" (seed: u32, size: u8, gap: u8, min_length: u8) {
  sample = any_sample(seed, size)
  (spacing, least) = (1 + Int(gap) % 30, 2 + Int(min_length) % 24)
  expected = plain.spaced_links(sample, spacing, least)
  if expected.is_empty() {
    expect links_of(sample, spacing, least) fails Obstacle.short_chains
  } else {
    expect links_of(sample, spacing, least) == expected
  }
}
