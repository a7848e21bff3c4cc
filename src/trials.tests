import sim
import tasks
import ./model
import ./owners { Owners }
import ./paths
import ./samples { Sample, random_sample }
import ./shortcuts

// Returns a trial that has this many links and took this many ticks.
fn trial_of(links: Int, ticks: Int) -> Trial {
  var sample = Sample {}
  sample.add_list(none, "Node", ticks)
  heap = sample.heap()
  trace = marking.trace(heap)
  Trial.run(
    trace,
    Crossings.new(heap, trace),
    List.filled(links, Shortcut { from: 0, to: 0, steps: 0 }),
    [2],
  )
}

// Each result is a number of links and the ticks that they took.
fn recommended_links(ticks_before: Int, results: [(Int, Int)]) -> Int? {
  trials = results.map(((links, ticks)) => trial_of(links, ticks))
  recommend(trials, ticks_before)?.shortcuts.size
}

expect recommended_links(200, []) is none
expect recommended_links(200, [(1, 200), (2, 201)]) is none
expect recommended_links(200, [(1, 200), (2, 199)]) is none
expect recommended_links(200, [(1, 200), (2, 198)]) == 2
expect recommended_links(50, [(1, 50), (2, 49)]) == 2
expect recommended_links(200, [(4, 100), (2, 101), (1, 102)]) == 2
expect recommended_links(200, [(1, 100), (2, 100), (4, 150)]) == 1

test "of the sets of one size, only the best is kept" {
  trials = [(1, 9), (1, 8), (2, 5), (2, 7), (3, 6)].map(((links, ticks)) => trial_of(links, ticks))
  expect best_of_each_size(trials).map(trial => (trial.shortcuts.size, trial.ticks()))
    == [(1, 8), (2, 5), (3, 6)]
}

test "the plain simulation agrees that a recommended set shortens the mark" (
  seed: u32,
  size: u8,
  budget: u8,
) {
  sample = random_sample(seed, size)
  heap = sample.heap()
  trace = marking.trace(heap)
  ticks_before = trace.timings([4])[0].ticks
  crossings = Crossings.new(heap, trace)
  var owners = Owners.new(heap, trace)
  sets = shortcuts.propose(trace, crossings, paths.find(trace, 2), edit owners, 4, budget, 2)

  if recommend(sets.map(set => Trial.run(trace, crossings, set, [1, 4])), ticks_before)
      is some(trial) {
    after = model.simulate_mark(sample.with_links(heap, trial.shortcuts), 4)
    expect after.ticks == trial.ticks() and after.ticks < model.simulate_mark(sample, 4).ticks
    expect after.scanned.sorted() == model.reachable(sample)
  }
}

test "a set whose queue outgrows its share of the room is still timed" {
  var sample = Sample {}
  root = sample.add(none, "App")
  (near, far) = (sample.add_list(root, "Node", 50), sample.add_list(root, "Node", 100))
  items = List.filled_by(5000, _ => sample.add(near, "Item"))
  for item in reverse items { sample.link(far, item) }

  heap = sample.heap()
  trace = marking.trace(heap)
  crossings = Crossings.new(heap, trace)

  // A shortcut to the far table finds each item out of turn, so that it takes a span of its own.
  sets: List<List<Shortcut>> =
    [5, trace.order.size - 1, 6].map(to => [Shortcut { from: 0, to: u32(to), steps: 0 }])
  expect sets.map(set => Trial.run_within(1000, trace, crossings, set, [4]) is none)
    == [false, true, false]

  expect run_all(trace, crossings, sets, [4], each(1, 2, 64)).map(trial => trial.ticks())
    == sets.map(set => model.simulate_mark(sample.with_links(heap, set), 4).ticks)
}

test "a shortcut to garbage is caught" {
  var sample = Sample {}
  sample.add_list(none, "Node", 2)
  sample.objects[0].references.clear()
  heap = sample.heap()
  trace = marking.trace(heap)
  crossings = Crossings.new(heap, trace)

  sim.allow_panics(1)
  expect tasks.isolated(
    () => Trial.run(trace, crossings, [Shortcut { from: 0, to: 1, steps: 1 }], [1]).ticks()
  ) fails tasks.StopReport { .. }
}
