import ./heap { Heap }
import ./marking
import ./model
import ./paths
import ./plain
import ./samples { Sample, any_sample, index_of, random_sample }

fn sets_for(
  heap: Heap,
  budget: Budget,
  min_length: MinLength,
  workers: Workers = 32,
) -> List<List<Shortcut>> {
  trace = marking.trace(heap)
  var owners = Owners.new(heap, trace)
  propose(
    trace,
    Crossings.new(heap, trace),
    paths.find(trace, min_length),
    edit owners,
    workers,
    budget,
    min_length,
  )
}

// Returns the index in the sample of the object at a position.
fn index_at(heap: Heap, position: u32) -> Int {
  index_of(heap, marking.trace(heap).order[position])
}

fn depth_with(heap: Heap, shortcuts: [Shortcut]) -> Int {
  trace = marking.trace(heap)
  rerun.run(trace, Crossings.new(heap, trace), shortcuts, [1_000_000])[0].ticks
}

// Returns each proposed set's targets.
fn proposed(sample: Sample, budget: Budget, min_length: MinLength = 2) -> List<List<Int>> {
  heap = sample.heap()
  sets_for(heap, budget, min_length).map(set => set.map(shortcut => index_at(heap, shortcut.to)))
}

test "a list is cut evenly, for each halving of the budget" {
  var sample = Sample {}
  sample.add_list(sample.add(none, "Log"), "Node", 120)
  expect proposed(sample, 7) == [[61], [31, 61, 91], [16, 31, 46, 61, 76, 91, 106]]
  expect proposed(sample, 0) == []
}

test "a list isn't cut into pieces shorter than a chain" {
  var sample = Sample {}
  sample.add_list(sample.add(none, "Log"), "Node", 120)
  expect proposed(sample, u32.max_value(), 40) == [[61], [41, 81]]
  expect proposed(sample, 64, 120) == []
}

test "a link into a doubly linked list works in both directions" {
  var sample = Sample {}
  sample.add_two_way_list(sample.add(none, "Log"), "Node", 118)
  heap = sample.heap()
  sets = sets_for(heap, 2, 2)

  // The two ends and the two links make six fronts, of 20 objects each.
  expect depth_with(heap, sets[sets.size - 1]) == 21
}

test "one link leads past a passage to the wide part behind it" {
  var sample = Sample {}
  hub = sample.add_list(none, "Stage", 30)
  for _ in 0..8 { sample.add_list(hub, "Node", 40) }
  expect proposed(sample, 4) == [[hub]]
}

test "shortcuts never change what's reachable, from any one root" (
  seed: u32,
  size: u8,
  budget: u8,
) {
  sample = random_sample(seed, size)
  heap = sample.heap()
  for set in sets_for(heap, budget, 2) {
    linked = sample.with_links(heap, set)
    expect 1 <= set.size <= budget
    expect model.reachable(linked) == model.reachable(sample)
    for root in Set.of(set.map(shortcut => index_at(heap, shortcut.from))) {
      expect model.reachable(Sample { ..linked, roots: [root] })
        == model.reachable(Sample { ..sample, roots: [root] })
    }
  }
}

// Each object's holder is up to three objects before it, and it may refer back to that.
test "in a tree, no two links give less depth" (steps: [(u8, Bool); 14]) {
  var sample = Sample {}
  sample.add(none, "Node")
  for last, (back, leads_back) in steps {
    holder = max(last - [0, 0, 0, 1, 2][back % 5], 0)
    object = sample.add(holder, "Node")
    if leads_back { sample.link(object, holder) }
  }

  var least_depth = sample.objects.size
  for a in 0..sample.objects.size {
    for b in 0..=a {
      var linked = copy sample
      linked.link(0, a)
      linked.link(0, b)
      least_depth = min(least_depth, model.simulate_mark(linked, 15).ticks)
    }
  }

  heap = sample.heap()
  sets = sets_for(heap, 2, 2)
  expect depth_with(heap, sets.last() else []) == least_depth
}

test "the sets are the plain version's" (seed: u32, size: u8, budget: u8, min_length: u8) {
  sample = any_sample(seed, size)
  heap = sample.heap()
  least = 2 + Int(min_length) % 24

  // The plain version knows nothing of strands, which one worker has no use for. With more workers,
  // they may add to its sets.
  (sets, with_strands) = (sets_for(heap, budget, least, workers: 1), sets_for(heap, budget, least))
  expect sets.all(set => with_strands.has(set))
  expect plain.proposals(sample, budget, least) == sets.map(set => set.map(shortcut => plain.Link {
    from: index_at(heap, shortcut.from),
    to: index_at(heap, shortcut.to),
    steps: shortcut.steps,
  }))
}
