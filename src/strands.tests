import ./marking
import ./paths
import ./samples { Sample }

expect leaders_of([]) == []
expect leaders_of([[1], [2], [0], []]) == [0, 0, 0, 3]
expect leaders_of([[], [0], [1], [0]]) == [3, 2, 2, 3]

fn follower_count(sample: Sample, workers: Workers) -> Int {
  heap = sample.heap()
  trace = marking.trace(heap)
  (crossings, long_paths) = (Crossings.new(heap, trace), paths.find(trace, 16))
  planner = Planner.new(trace, crossings, long_paths)
  followers(planner, Openings.everywhere(long_paths), [], crossings, workers).size
}

test "each passage has one leader, unless it keeps the workers busy" {
  var sample = Sample {}
  root = sample.add(none, "App")
  sample.add_passage(root, 3, 300)
  sample.add_passage(sample.add_list(root, "Stage", 900), 6, 400)
  sample.add_list(root, "Node", 500)
  expect [7, 6, 3].map(workers => follower_count(sample, workers)) == [2 + 5, 2, 0]
}

test "a list doesn't follow one that only refers to a part of it" {
  reach = each(1, 200, 400)
  var sample = Sample {}
  root = sample.add(none, "App")
  (left, right) = (sample.add_list(root, "Left", 400), sample.add_list(root, "Right", 400))
  for node in 0..400 {
    sample.link(left - 399 + node, right - 399 + min(node, reach))
  }

  expect follower_count(sample, 32) == Int(reach == 400)
}
