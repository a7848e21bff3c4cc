import ./marking
import ./paths
import ./plain
import ./samples { Sample, any_sample, index_of }

// Returns the targets' indexes in the sample, in the mark's order.
fn targets_of(sample: Sample, spacing: Spacing, min_length: chains.MinLength) -> List<Int> {
  heap = sample.heap()
  trace = marking.trace(heap)
  long_paths = paths.find(trace, min_length)
  long_chains = chains.longer_than(spacing, heap, trace, long_paths, min_length)
  bits.members(targets_in(long_chains, spacing, trace, long_paths), 0)
    .map(position => index_of(heap, trace.order[position]))
}

test "at a spacing of 10, a list of 40 has three targets and a list of 10 has none" {
  (length, expected): (Int, List<Int>) = each((40, [10, 20, 30]), (11, [10]), (10, []))
  var sample = Sample {}
  sample.add_list(none, "Node", length)
  expect targets_of(sample, 10, 5) == expected
}

test "the count starts again in each chain, and what's between them has no targets" {
  var sample = Sample {}
  sample.add_list(sample.add_list(sample.add_list(none, "A", 7), "Gap", 4), "B", 7)
  expect targets_of(sample, 3, 5) == [3, 6, 14, 17]
}

test "the targets are the plain version's" (seed: u32, size: u8, gap: u8, min_length: u8) {
  sample = any_sample(seed, size)
  (spacing, least) = (1 + Int(gap) % 30, 2 + Int(min_length) % 24)
  expect targets_of(sample, spacing, least)
    == plain.spaced_links(sample, spacing, least).map(link => link.to)
}
