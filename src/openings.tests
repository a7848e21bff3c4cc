import ./crossings { Crossings }
import ./marking
import ./samples { Sample }

// The first path has 40 objects, and one of 20 branches off it. The other root's path has 30.
fn forked_sample() -> Sample {
  var sample = Sample {}
  sample.add_list(none, "Trunk", 40)
  sample.add_list(none, "Other", 30)
  sample.add_list(4, "Side", 20)
  sample
}

test "the gaps are what lies between the allowed runs" {
  var sample = Sample {}
  sample.add_list(none, "Node", 40)
  heap = sample.heap()
  trace = marking.trace(heap)
  long_paths = paths.find(trace, 16)
  planner = Planner.new(trace, Crossings.new(heap, trace), long_paths)
  anywhere = Openings.everywhere(long_paths)
  expect anywhere.gaps(1) == [] and anywhere.on_path(0) is none

  runs = runs_where(long_paths, position => 3 <= position < 10 or position == 30)
  expect runs.map(run => (run.first, run.end)) == [(3, 10), (30, 31)]

  open = anywhere.replaced_by(runs, planner)
  expect open.gaps(4).map(gap => (gap.first, gap.end)) == [(10, 30), (31, 40)]
  expect open.longest_gap() == 20
}

test "a delay lengthens its path and the trunk above, and ties keep their order" {
  heap = forked_sample().heap()
  trace = marking.trace(heap)
  long_paths = paths.find(trace, 16)
  planner = Planner.new(trace, Crossings.new(heap, trace), long_paths)
  side = Opening { path: 2, first: 0, end: 20 }
  anywhere = Openings.everywhere(long_paths)
  expect anywhere.longest_first == [0, 1, 2]

  late = anywhere.replaced_by([Opening { ..side, delay: 15 }], planner)
  expect late.longest_first == [0, 2, 1]
  expect late.longest_first.map(id => late.delay_of(id)) == [15, 15, 0]

  tied: List<Opening> = [Opening { ..side, delay: 10 }]
  expect anywhere.replaced_by(tied, planner).longest_first == [0, 1, 2]
  expect late.replaced_by(tied, planner).longest_first == [0, 2, 1]
}
