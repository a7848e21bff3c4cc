import ./marking
import ./paths
import ./plain
import ./samples { Sample, any_sample, index_of, random_sample }

fn find_in(
  heap: Heap,
  trace: Trace,
  workers: Workers,
  min_length: MinLength,
  limit: Size,
) -> Findings {
  long_paths = paths.find(trace, min_length)
  findings(heap, trace, long_paths, blame(heap, trace, long_paths, workers, min_length), limit)
}

// Describes each chain of 5 objects or more, such as "linked_list 20 Node at 1 from 0, idle 60".
fn chains_in(sample: Sample, workers: Workers) -> List<Text> {
  heap = sample.heap()
  find_in(heap, marking.trace(heap), workers, 5, 10).worst.map(chain => {
    classes = chain.classes.map(class => heap.class_name(class)).join("/")
    holder = chain.holder.map(object => "{index_of(heap, object)}") else "root"
    "{chain.shape.name} {chain.length} {classes} at {index_of(heap, chain.first)} from {holder}, "
      + "idle {chain.idle_ticks.round()}"
  })
}

test "a list is found with its holder, unless no worker is idle" {
  var sample = Sample {}
  sample.add_list(sample.add(none, "Log"), "Node", 20)
  expect chains_in(sample, 4) == ["linked_list 20 Node at 1 from 0, idle 60"]
  expect chains_in(sample, 1) == []
}

test "a list counts from the least length up" {
  length = each(4, 5)
  var sample = Sample {}
  sample.add_list(none, "Node", length)
  expect chains_in(sample, 2)
    == if length == 5 { ["linked_list 5 Node at 0 from root, idle 5"] } else { [] }
}

test "a passage of mixed classes is blamed, and the wide part behind it isn't" {
  var sample = Sample {}
  var last = sample.add(none, "App")
  for _ in 0..5 { last = sample.add(sample.add(last, "Stage"), "Link") }
  for _ in 0..4 { sample.add_list(last, "Node", 50) }
  expect chains_in(sample, 4) == ["narrow_passage 11 Stage/Link/App at 0 from root, idle 33"]
}

test "one list after another is two chains, and the worse comes first" {
  var sample = Sample {}
  sample.add_list(sample.add_list(none, "Short", 6), "Long", 9)
  expect chains_in(sample, 2)
    == ["linked_list 9 Long at 6 from 5, idle 9", "linked_list 6 Short at 0 from root, idle 6"]
}

test "lists that are marked side by side share the blame by length" {
  var sample = Sample {}
  sample.add_list(none, "Short", 10)
  sample.add_list(none, "Long", 30)

  // For 10 ticks, 4 workers are idle. For 20 more, 5 are.
  expect chains_in(sample, 6) == [
    "linked_list 30 Long at 10 from root, idle 130",
    "linked_list 10 Short at 0 from root, idle 10",
  ]
}

test "a list isn't hidden by the short lists that hang from it" {
  var sample = Sample {}
  var last = sample.add(none, "Node")
  for _ in 0..500 {
    sample.add_list(last, "Note", 6)
    last = sample.add(last, "Node")
  }

  heap = sample.heap()
  trace = marking.trace(heap)
  found = find_in(heap, trace, 16, 5, 1)
  expect found.worst[0].idle_ticks > 0.9 * F64(trace.timings([16])[0].idle)
  expect found.other_count == 500
}

test "a chain that's negligible beside the worst is only counted" {
  var sample = Sample {}
  sample.add_list(none, "Short", 5)
  sample.add_list(none, "Long", 200)
  heap = sample.heap()
  found = find_in(heap, marking.trace(heap), 4, 5, 10)
  expect found.worst.map(chain => chain.length) == [200] and found.other_count == 1
}

test "no idle tick is blamed twice" (seed: u32, size: u8, min_length: u8) {
  heap = random_sample(seed, size).heap()
  trace = marking.trace(heap)
  for workers in [2, 5] {
    found = find_in(heap, trace, workers, 2 + Int(min_length) % 8, 3)
    blamed = found.worst.sum(chain => chain.idle_ticks) + found.other_idle_ticks
    expect blamed <= F64(trace.timings([workers])[0].idle) + 1e-6
    for chain in found.worst {
      expect chain.length <= trace.depth()
      expect (chain.shape is :linked_list) == (chain.classes.size == 1)
      expect if chain.holder is some(holder) {
        heap.refers_to(holder, chain.first)
      } else {
        heap.roots.has(chain.first)
      }
    }
  }
}

test "the chains are the plain version's" (seed: u32, size: u8, workers: u8, min_length: u8) {
  sample = any_sample(seed, size)
  heap = sample.heap()
  (most, least) = (1 + Int(workers) % 40, 2 + Int(min_length) % 24)
  found = find_in(heap, marking.trace(heap), most, least, 10)
  expected = plain.chains(sample, most, least)

  listed = found.worst.size
  expect listed == expected.first_items(10)
    .count(chain => { chain.idle_ticks * 1000.0 >= expected[0].idle_ticks })

  expect expected[..listed] == found.worst.map(chain => plain.Chain {
    is_list: chain.shape is :linked_list,
    length: chain.length,
    idle_ticks: chain.idle_ticks,
    first: index_of(heap, chain.first),
    holder: chain.holder.map(holder => index_of(heap, holder)),
    classes: chain.classes.map(class => heap.class_name(class)),
  })

  expect found.other_count == expected.size - listed
  expect found.other_idle_ticks == expected[listed..].sum(chain => chain.idle_ticks)
}
