import ./samples { Sample, any_sample }

test "a trail leads along a list to the next trailhead, and stops at what's marked" {
  var sample = Sample {}
  sample.add_list(none, "Node", 3 * group_size)
  var marked = bits.empty(3 * group_size)
  bits.add(edit marked, trailhead(1) + 3)

  trails = Trails.find(sample.heap(has_class_objects: false), marked)
  expect trails.from(trailhead(0)) == List.filled_by(trailhead(1), step => u32(step + 1))
  expect trails.from(trailhead(1)) == [trailhead(1) + 1, trailhead(1) + 2]
}

test "a trail that runs round in circles is cut off" {
  var sample = Sample {}
  sample.add_list(none, "Node", 5)
  for from in 1..5 {
    for to in 1..5 { sample.link(from, to) }
  }

  expect Trails.find(sample.heap(has_class_objects: false), bits.empty(5)).from(0).size
    == longest_trail
}

test "each object on a trail follows from the trailhead or an earlier one" (seed: u32, size: u8) {
  heap = any_sample(seed, size).heap()
  trails = Trails.find(heap, bits.empty(heap.object_count))
  for head in u32(0)..u32(heap.object_count) {
    if not is_trailhead(head) { continue }

    var known = Set.of(heap.references(head))
    for object in trails.from(head) {
      expect known.has(object)
      known.extend(heap.references(object))
    }
  }
}

test "only a scattered list makes the mark wait" {
  expect count_far(List.filled_by(5000, index => u32(index / 3 + 100_000 * (index % 3)))) == 0
  expect count_far(List.filled_by(5000, index => u32(index * 7919 % 5000 * 100))) > 4000
}
