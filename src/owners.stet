// Finds the roots that keep objects alive. A root *owns* whatever it reaches by ordinary references
// alone, and the JVM may drop an object that has no owner.
//
// An object is owned by the root that it was discovered from, unless the way down from there takes
// a soft reference. Then it's *doubtful*. Every JVM has some of those, but they seldom matter, so
// the heap is only searched for owners once one of them is asked about.
part proofs/owners

import ./bits
import ./forest { leads_to, owns }
import ./heap { Heap, Object }
import ./ideal { Mark }
import ./marking { Trace }
import ./sweeps { each_kept, load_ahead }

const nobody = u32.max_value()

pub type Owners {
  pub readonly heap: read Heap,
  pub readonly trace: read Trace,
  doubtful: List<u64>,    // A bit for each position.
  roots: List<u32> = [],  // After the search, each object has an owner's position, or `nobody`.
}
  claim identical(@trace.heap, @heap)
  claim covers_doubt(@doubtful, @trace, @trace.order.size) and are_owners(@roots, @trace)

// Below the first `end` positions, no doubtful object is left out.
spec fn covers_doubt(doubtful: [u64], trace: Trace, end: Int) -> Bool {
  every parent in 0..end {
    every child: u32 {
      if trace.is_parent(parent, child) and not bits.holds(doubtful, child) {
        not bits.holds(doubtful, u32(parent))
          and if trace.order.get(child) is some(object) {
            trace.heap.keeps(trace.order[parent], object) or not trace.targets(parent).has(object)
          }
      }
    }
  }
}

spec fn is_owner(trace: Trace, root: u32, object: Object) -> Bool {
  root == nobody
    or (root < trace.root_count
      and trace.order.get(root) is some(start)
      and Mark { heap: trace.heap }.reaches_by([start], object, :ordinary_references))
}

spec fn are_owners(roots: [u32], trace: Trace) -> Bool {
  every object: Object { is_owner(trace, roots.get(object) else nobody, object) }
}

pub simd fn Owners.new(heap: Heap, trace: Trace) -> Owners {
  proved require identical(trace.heap, heap)
  claim identical(result.trace, trace)

  var doubtful = bits.empty(trace.order.size)
  if heap.has_soft_references() {
    for position, object in trace.order {
      invariant covers_doubt(doubtful, trace, position)

      is_doubtful = bits.has(doubtful, u32(position))
      if not is_doubtful and not heap.has_soft_reference(object) { continue }
      referents = if is_doubtful { [] } else { heap.only_soft_targets(object) }
      spec before = doubtful
      (first, end) = (trace.first_children[position], trace.first_children[position + 1])
      proof marking.children_are_fresh(trace, position)
      for child in first..end {
        invariant every other: u32 {
          bits.holds(doubtful, other)
            == (bits.holds(before, other)
              or (first <= other < child and (is_doubtful or referents.has(trace.order[other]))))
        }

        bits.add_if(edit doubtful, child, is_doubtful or referents.has(trace.order[child]))
      }
    }
  }

  Owners { heap, trace, doubtful }
}

// Unless an object is doubtful, all those on the way to it keep it alive.
pub inline fn Owners.is_doubtful(self, position: u32) -> Bool {
  claim result or every from: u32 {
    if leads_to(@trace, from, position) { owns(@trace, from, position) }
  }

  prove every from: u32 {
    if leads_to(@trace, from, position) {
      bits.holds(@doubtful, position) or owns(@trace, from, position)
    }
  } by {
    owns_below(@doubtful, @trace, from, position)
  }

  bits.has(@doubtful, position)
}

// Returns whether the object at this position has an owner.
pub inline fn Owners.has(edit self, position: u32) -> Bool {
  claim identical(@trace, old @trace)

  if not bits.has(@doubtful, position) { return true }
  if @roots.is_empty() {
    @roots = List.filled(@heap.object_count, nobody)
    search(@heap, @trace, edit @roots)
  }

  @owner(position) != nobody
}

inline fn Owners.owner(self, position: u32) -> u32 {
  claim result == nobody or (result < @trace.root_count and owns(@trace, result, position))

  root = @roots[@trace.order[position]]
  root
}

// Takes a position and the root that it was discovered from, and returns a root that owns it. If
// it's doubtful, that may be another root, even though this one owns it too.
pub fn Owners.of_target(edit self, root: u32, position: u32) -> u32? {
  claim identical(@trace, old @trace)
  claim if result is some(owner) and root < @trace.root_count and leads_to(@trace, root, position) {
    owner < @trace.root_count and owns(@trace, owner, position)
  }

  if not @is_doubtful(position) { return root }
  if @has(position) { @owner(position) } else { none }
}

// The search for owners. What it reaches behind itself is scanned before it goes on. sweeps.stet
// says how it differs from the one in holds.
type OwnerSweep {
  reached: List<u64>,
  passed: List<u64>,
  behind: List<Object> = [],
  waiting: Int = 0,  // How many objects have been reached, but not scanned.
}

// Gives each object that has an owner to one of them.
simd fn search(heap: Heap, trace: Trace, edit roots: [u32]) {
  require trace.root_count <= trace.order.size
  proved require identical(trace.heap, heap) and are_owners(roots, trace)
  claim are_owners(roots, trace)

  order = trace.order[..]
  var sweep = OwnerSweep { reached: bits.empty(roots.size), passed: bits.empty(roots.size) }
  for root in u32(0)..u32(trace.root_count) {
    proof ideal.reaches_start(Mark { heap }, [order[root]], order[root], :ordinary_references)
    sweep.reach(order[root], root, edit roots)
  }

  for position, next in order {
    if sweep.waiting == 0 { break }
    bits.add(edit sweep.passed, next)
    if not bits.has(sweep.reached, next) { continue }

    load_ahead(heap, order, position, roots)
    var object = next
    loop {
      sweep.scan(heap, proof_only(trace), object, edit roots)
      object = sweep.behind.pop() else break
    }
  }
}

inline fn OwnerSweep.scan(
  edit self,
  heap: Heap,
  trace: ProofOnly<Trace>,
  object: Object,
  edit roots: [u32],
) {
  proved require identical(trace.heap, heap) and are_owners(roots, trace)
  claim are_owners(roots, trace)

  @waiting -= 1
  root = roots[object]
  each_kept(heap, object, target => {
    proof owns_on(trace, root, object, target)
    @reach(target, root, edit roots)
  })
}

inline fn OwnerSweep.reach(edit self, object: Object, root: u32, edit roots: [u32]) {
  claim every at in 0..roots.size {
    roots[at] == (old roots)[at] or (at == object and roots[at] == root)
  }

  if bits.has(@reached, object) { return }
  bits.add(edit @reached, object)
  roots[object] = root
  @waiting += 1
  if bits.has(@passed, object) { @behind.push(object) }
}
