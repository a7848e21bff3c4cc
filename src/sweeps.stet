// What the two sweeps along ordinary references share.
//
// A *sweep* goes through the objects in the mark's order, so that it can load ahead as a walk down
// a list can't. It has to go back for whatever it reaches behind itself.
//
// There are two because they answer different questions, at different costs:
// - The one in owners finds *some* root that keeps each object alive. It takes all the roots at
//   once, scans no object twice, and stops when nothing is waiting. It can't say whether any other
//   root, or a keeper, keeps that object alive too.
// - The one in holds finds *which* of a few given objects keep each object alive. It takes only 32
//   at a time, and scans an object again whenever more of them turn out to reach it.
import ./address_index { missing }
import ./heap { Heap, Object }

const lookahead = 32

// Starts loading what a sweep will need soon after this position. `notes` has what the sweep knows
// of each object.
pub inline fn load_ahead(heap: Heap, order: [Object], position: Int, notes: [u32]) {
  if position + lookahead >= order.size { return }

  heap.prefetch_object(order[position + lookahead])
  notes.prefetch(order[position + lookahead])
  heap.prefetch_references(order[position + lookahead / 2])
}

// Calls `visit` with the target of each of an object's ordinary references.
pub inline fn each_kept(heap: Heap, object: Object, visit: fn(Object)) {
  class_object = heap.class_object(object)
  if class_object != missing { visit(class_object) }
  for index, target in heap.references(object) {
    if not heap.is_soft(object, index) { visit(target) }
  }
}
