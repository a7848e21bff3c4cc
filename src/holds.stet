// Finds what each of several *starts* keeps alive, in one sweep through the heap. A start is a root
// or a keeper that a shortcut might start at.
//
// Almost any object of a JVM's reaches most of the heap through its class, so a search for each one
// would take too long. sweeps.stet says how this differs from the search for owners.
import ./bits
import ./heap { Heap, Object }
import ./ideal { Mark }
import ./marking { Trace }
import ./sweeps { each_kept, load_ahead }

// Has a bit for each of the starts that reaches an object by ordinary references.
pub type StartBits = u32

pub const most_starts = 32

// No object has the bit of a start that doesn't keep it alive.
pub spec fn are_held(held: [StartBits], trace: Trace, starts: [u32]) -> Bool {
  every object: Object { is_held(held.get(object) else 0, trace, starts, object) }
}

spec fn is_held(by: StartBits, trace: Trace, starts: [u32], object: Object) -> Bool {
  every k in 0..min(starts.size, most_starts) {
    if has_bit(by, k) {
      trace.order.get(starts[k]) is some(start)
        and Mark { heap: trace.heap }.reaches_by([start], object, :ordinary_references)
    }
  }
}

type HoldSweep {
  passed: List<u64>,
  behind: Deque<Object> = Deque(),  // What has gained a start since the sweep passed it.
}

// Splits some positions into one batch for each sweep. Those that are close together in the mark
// are quicker to sweep together.
pub fn batches(positions: [u32]) -> List<List<u32>> {
  positions.sorted().chunks(most_starts).map(batch => copy batch)
}

// Takes the starts' positions, and returns the starts of each object.
pub simd fn find(heap: Heap, trace: Trace, starts: [u32]) -> List<StartBits> {
  require starts.size <= most_starts
  proved require identical(trace.heap, heap)
  claim are_held(result, trace, starts)

  order = trace.order[..]
  var held = List.filled(heap.object_count, StartBits(0))
  for k, position in starts {
    object = order[position]
    proof ideal.reaches_start(Mark { heap }, [object], object, :ordinary_references)
    held[object] |= StartBits(1) << k
  }

  // What's behind waits until every start has been passed, so that it's seldom scanned for each.
  last_start = starts.max() else 0
  var sweep = HoldSweep { passed: bits.empty(held.size) }
  for position, next in order {
    load_ahead(heap, order, position, held)
    var object = next
    loop {
      sweep.scan(heap, proof_only(trace), starts, object, edit held)
      if position < last_start { break }
      object = sweep.behind.pop_front() else break
    }
  }

  held
}

inline fn HoldSweep.scan(
  edit self,
  heap: Heap,
  trace: ProofOnly<Trace>,
  starts: [u32],
  object: Object,
  edit held: [StartBits],
) {
  proved require identical(trace.heap, heap) and are_held(held, trace, starts)
  claim are_held(held, trace, starts)

  bits.add(edit @passed, object)
  by = held[object]
  if by == 0 { return }

  each_kept(heap, object, target => {
    proof holds_on(by, trace, starts, object, target)
    @pass_on(by, target, edit held)
  })
}

inline fn HoldSweep.pass_on(edit self, by: StartBits, target: Object, edit held: [StartBits]) {
  claim every at in 0..held.size {
    every k in 0..most_starts {
      if has_bit(held[at], k) {
        has_bit((old held)[at], k) or (at == target and has_bit(by, k))
      }
    }
  }

  if (by & ~held[target]) == 0 { return }
  held[target] |= by

  // It's only queued once, however many starts it gains before its turn.
  if bits.has(@passed, target) {
    @passed[target / 64] ^= u64(1) << (target % 64)
    @behind.push_back(target)
  }
}

proof fn holds_on(by: StartBits, trace: Trace, starts: [u32], object: Object, target: Object) {
  require is_held(by, trace, starts, object), trace.heap.keeps(object, target)
  claim is_held(by, trace, starts, target)

  prove every start in trace.order {
    if Mark { heap: trace.heap }.reaches_by([start], object, :ordinary_references) {
      Mark { heap: trace.heap }.reaches_by([start], target, :ordinary_references)
    }
  } by {
    ideal.reaches_target(Mark { heap: trace.heap }, [start], object, target, :ordinary_references)
  }
}
