import ./heap { Builder }
import ./model
import ./samples { Sample, index_of, random_sample }

test "every reachable object is scanned exactly once" (seed: u32, size: u8) {
  sample = random_sample(seed, size)
  heap = sample.heap()
  expect trace(heap).order.map(object => index_of(heap, object)).sorted() == model.reachable(sample)
}

test "one trace gives what stepping each worker does" (seed: u32, size: u8) {
  sample = random_sample(seed, size)
  heap = sample.heap()
  traced = trace(heap)
  for workers in [1, 2, 3, 8] {
    timed = traced.timings([workers])[0]
    expect model.simulate_mark(sample, workers) == model.Run {
      scanned: traced.order.map(object => index_of(heap, object)),
      ticks: timed.ticks,
      busy: timed.busy,
      idle: timed.idle,
    }
  }

  expect traced.depth() == model.simulate_mark(sample, size).ticks
}

test "more workers don't help with a list" {
  var sample = Sample {}
  sample.add_list(none, "Node", 100)
  timed = trace(sample.heap()).timings([4])[0]
  expect (timed.workers, timed.ticks, timed.busy, timed.idle) == (4, 100, 100, 300)
}

test "an array is shared out, even if its count needs more than a byte" {
  length = each(254, 255, 256, 1000)
  var sample = Sample {}
  array = sample.add(none, "Array")
  for _ in 0..length { sample.add(array, "Item") }

  traced = trace(sample.heap())
  expect traced.timings([4])[0].ticks == 1 + length.ceil_div(4) and traced.depth() == 2
}

test "a heap with no roots takes no time" {
  traced = trace(Sample {}.heap())
  timed = traced.timings([4])[0]
  expect (timed.workers, timed.ticks, timed.busy, timed.idle, traced.depth()) == (4, 0, 0, 0, 0)
}

test "scouts don't change the order in which a scattered list is scanned" {
  set_time_limit(120s)

  // It has to be spread over more groups of objects than the mark takes to be in the cache.
  var builder = Builder.new()
  class = builder.class_called("Node")
  kind = builder.add_kind(class)
  (size, stride) = (100_003, 7919)
  builder.add_root(0)
  for address in 0..size {
    builder.add_object(u64(address), kind)
    builder.add_reference(u64((address + stride) % size))
  }

  built = builder.finish(:decimal)
  order = trace(built).order
  expect scout.count_far(order[..round_size]) * scouted_per_wait > size
  expect order == List.filled_by(size, step => u32(step * stride % size))
}
