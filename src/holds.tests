import random
import system { FakeDisk }
import ./dumps { random_java_heap }
import ./hprof
import ./input { Input }
import ./model

test "each start has just what the plain version reaches from it" (seed: u32)
    with Fs, Disk, FileInfo, FileControl = FakeDisk.new() {
  var rng = random.new(seed)
  java = random_java_heap(seed)
  Fs.files["dump"] = java.dump()
  heap = hprof.read(Input.open("dump"))
  trace = marking.trace(heap)
  addresses = List.filled_by(heap.object_count, object => {
    Int(heap.address_text(Object(object))[2..].parse_digits(16) else panic("it's in hex"))
  })

  starts = List.filled_by([1, 3, most_starts][rng.below(3)], _ => u32(rng.below(trace.order.size)))
  held = find(heap, trace, starts)
  var ordinary = java.sample(has_referents: false)
  for k, start in starts {
    ordinary.roots = [addresses[trace.order[start]]]
    var found = List<Int>()
    for object, by in held {
      if ((by >> k) & 1) != 0 { found.push(addresses[object]) }
    }

    expect found.sorted() == model.reachable(ordinary)
  }
}

test "positions are swept in order, in full batches" {
  positions = List.filled_by(70, at => u32(69 - at))
  expect batches(positions).map(batch => batch.size) == [32, 32, 6]
  expect batches(positions).flatten() == positions.reversed() and batches([]).is_empty()
}
