import ./marking
import ./samples { Sample, any_sample }

test "a path goes through the tallest child, wherever that is among the others" {
  (count, tallest) = each((2, 0), (3, 1), (3, 2), (4, 3), (20, 6), (20, 7), (20, 19))
  var sample = Sample {}
  root = sample.add(none, "Array")
  for child in 0..count {
    sample.add_list(root, "Node", if child == tallest { 5 } else { 2 })
  }

  trace = marking.trace(sample.heap())
  paths = find(trace, 3)
  expect paths.listed == [Path { start: 0, length: 6 }] and paths.next(0) == 1 + tallest
}

test "heights carry over from one block to the next" {
  var sample = Sample {}
  root = sample.add(none, "App")
  for length in [9000, 20, 9000, 15] { sample.add_list(root, "Node", length) }

  trace = marking.trace(sample.heap())
  expect find(trace, 100).listed.map(path => (path.start, path.length))
    == [(0, 9001), (2, 20), (3, 9000)]
}

test "the paths are the same however the work is shared" (seed: u32, size: u8, min_length: u8) {
  trace = marking.trace(any_sample(seed, size).heap())
  least = 2 + Int(min_length) % 20
  (whole, shared) = (find(trace, least), find(trace, least, least_slab: 1))
  expect shared.listed == whole.listed and shared.forks == whole.forks
  expect shared.far_children == whole.far_children
}
