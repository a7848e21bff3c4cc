import random
import ./model
import ./owners { Owners }
import ./paths
import ./samples { Sample, any_sample }
import ./shortcuts

// Checks each set's rerun against the plain simulation of the heap with those references added.
fn check_reruns(
  sample: Sample,
  shallow_levels: Int,
  sets_for: fn(Trace, Crossings) -> List<List<Shortcut>>,
) {
  heap = sample.heap()
  trace = marking.trace(heap, shallow_levels)
  crossings = Crossings.new(heap, trace)
  for set in sets_for(trace, crossings) {
    linked = sample.with_links(heap, set)
    for timed in run(trace, crossings, set, [1, 2, 3, 7, 20]) {
      expected = model.simulate_mark(linked, timed.workers)
      expect (timed.ticks, timed.busy, timed.idle) == (expected.ticks, expected.busy, expected.idle)
    }
  }
}

test "a proposed shortcut is followed just as a reference is" (
  seed: u32,
  size: u8,
  budget: u8,
  levels: u8,
) {
  check_reruns(any_sample(seed, size), 1 + Int(levels) % 40, (trace, crossings) => {
    var owners = Owners.new(crossings.lookup.heap, trace)
    shortcuts.propose(trace, crossings, paths.find(trace, 2), edit owners, 20, budget, 2)
  })
}

test "so is one from any root to any reachable object" (seed: u32, size: u8, levels: u8) {
  var rng = random.new(seed)
  check_reruns(any_sample(seed, size), 1 + Int(levels) % 40, (trace, _) => {
    if trace.order.is_empty() { return [] }
    [0, 1, 3, 12].map(count => List.filled_by(count, _ => Shortcut {
      from: u32(rng.below(trace.root_count)),
      to: u32(rng.below(trace.order.size)),
      steps: 0,
    }))
  })
}

test "and so is one from any reachable object" (seed: u32, size: u8, levels: u8) {
  var rng = random.new(seed)
  check_reruns(any_sample(seed, size), 1 + Int(levels) % 40, (trace, _) => {
    if trace.order.is_empty() { return [] }
    [1, 3, 12].map(count => {
      starts = List.filled_by(1 + count / 3, _ => u32(rng.below(trace.order.size)))
      List.filled_by(count, _ => Shortcut {
        from: starts[rng.below(starts.size)],
        to: u32(rng.below(trace.order.size)),
        steps: 0,
      })
    })
  })
}

test "a shortcut is followed from an object that the mark comes to from below" {
  var sample = Sample {}
  root = sample.add(none, "App")
  sample.add_two_way_list(root, "Node", 400)
  sample.add_list(root, "Entry", 600)
  check_reruns(sample, 2, (_, _) => [
    [Shortcut { from: 0, to: 400, steps: 0 }, Shortcut { from: 340, to: 800, steps: 0 }],
  ])
}

test "a mark that's longer than the log is timed in parts" {
  var sample = Sample {}
  root = sample.add(none, "App")
  sample.add_two_way_list(root, "Node", log_size)
  sample.add_list(root, "Entry", log_size)
  check_reruns(sample, 32, (_, _) => [
    [1000, 3001, 5000].map(to => Shortcut { from: 0, to: u32(to), steps: 0 }),
  ])
}
