// Follows the references that a trace leaves out, from position to position.
//
// A *cross reference* leads to an object that was discovered some other way. Shortcuts change what
// comes first, so a rerun may discover something through one. Most lead to shallow objects, such as
// classes, and stop mattering after a few levels. Those are looked up in the heap. The others are
// kept here in order, so that a rerun can stay away from the heap, where objects may be scattered.
part proofs/crossings

import masks
import ./bits
import ./heap { Heap, Object }
import ./ideal { with_all }
import ./lookup { Lookup, run_size }
import ./marking { Trace }
import ./ranked_set { RankedSet }
import ./windows

// An object's one cross reference to a deep object. It's followed after this many children.
pub data Crossing { target: u32, children_before: u32 }

// Returns the source's children up to `end`, with this reference in its place among them.
pub spec fn Crossing.among_children(self, trace: Trace, source: Int, end: Int) -> [Object] {
  first = trace.first_child(source)
  trace.between(first, first + @children_before)
    + trace.between(@target, @target + 1)
    + trace.between(first + @children_before, end)
}

// Once the shallow objects are marked, this and the source's children are all that a scan needs.
pub spec fn Crossing.is_all_of(self, trace: Trace, source: Int) -> Bool {
  opaque

  (shallow, end) = (trace.between(0, trace.shallow_count), trace.first_child(source + 1))
  @target < trace.order.size
    and trace.first_child(source) + @children_before <= end
    and with_all(shallow, trace.targets(source))
      == with_all(shallow, @among_children(trace, source, end))
}

// Every reference of the source's leads to a shallow object, to a child or to this position.
pub spec fn leads_only_to(trace: Trace, source: Int, other: Int) -> Bool {
  every object in trace.targets(source) {
    trace.between(0, trace.shallow_count).has(object)
      or trace.children(source).has(object)
      or trace.order.get(other) == object
  }
}

// That position is the source's parent.
pub spec fn leads_only_back(trace: Trace, source: Int) -> Bool {
  opaque

  any parent in 0..trace.order.size {
    trace.is_parent(parent, source) and leads_only_to(trace, source, parent)
  }
}

// A Crossing in 4 bytes, with `children_before` in the low bits and the distance to its target in
// the rest. It's `in_heap` if those don't fit, or if the object has more than one such reference.
type Row = u32

const child_bits = 4
const in_heap: Row = (1 << child_bits) - 1
const reach = 1 << (31 - child_bits)

spec fn is_row_of(row: Row, trace: Trace, source: Int) -> Bool {
  target = source + (row >> child_bits) - reach
  row == in_heap
    or (0 <= target <= u32.max_value()
      and Crossing { target: u32(target), children_before: row & in_heap }.is_all_of(trace, source))
}

fn Crossing.row(self, source: u32) -> Row {
  claim result == in_heap
    or (source + (result >> child_bits) - reach == @target
      and (result & in_heap) == @children_before)

  distance = Int(@target) - source
  if distance.abs() >= reach or @children_before >= in_heap { return in_heap }
  (u32(distance + reach) << child_bits) | @children_before
}

inline fn Crossing.of(row: Row, source: u32) -> Crossing? {
  if row == in_heap { return none }
  Crossing {
    target: u32(Int(source) + (row >> child_bits) - reach),
    children_before: row & in_heap,
  }
}

pub type Crossings {
  pub readonly lookup: Lookup,

  // The positions that have cross references to deep objects, and a row for each.
  sources: RankedSet,
  rows: List<Row>,

  // A bit for each of those positions, apart from any whose row only leads back to its parent.
  aside: List<u8>,
}
  claim identical(@sources.members, @lookup.trace.crossing) and are_rows(@rows, @lookup.trace)
  claim every source in 0..@lookup.trace.order.size {
    is_aside_if_needed(@aside, @lookup.trace, source)
  }

spec fn are_rows(rows: [Row], trace: Trace) -> Bool {
  every source: u32 {
    if bits.holds(trace.crossing, source) {
      rows.get(bits.below(trace.crossing, source).size) is some(row)
        and is_row_of(row, trace, source)
    }
  }
}

spec fn is_aside_if_needed(aside: [u8], trace: Trace, source: Int) -> Bool {
  windows.holds(aside, source) or not trace.is_crossing(source) or leads_only_back(trace, source)
}

pub fn Crossings.new(heap: Heap, trace: Trace) -> Crossings {
  proved require identical(trace.heap, heap)
  claim identical(result.lookup.trace, trace)

  lookup = Lookup.new(heap, trace)
  sources = RankedSet.new(trace.crossing, trace.order.size)

  // Each row begins by holding its source's position.
  var rows = bits.members(trace.crossing, sources.size)
  spec listed = rows
  rows.parallel_chunks(1 << 14, (first, edit chunk) => {
    invariant every at in 0..min(first, listed.size) { is_row_of(rows[at], trace, listed[at]) }
    invariant every at in first..listed.size { rows[at] == listed[at] }

    fill_in(lookup, edit chunk)
  })

  prove every source: u32 {
    if bits.holds(trace.crossing, source) {
      rows.get(bits.below(trace.crossing, source).size) is some(row)
        and is_row_of(row, trace, source)
    }
  } by {
    bits.is_listed(trace.crossing, source, 64 * trace.crossing.size)
  }

  aside = find_aside(trace, sources, rows)
  Crossings { lookup, sources, rows, aside }
}

simd fn fill_in(lookup: Lookup, edit rows: [Row]) {
  claim every at in 0..rows.size { is_row_of(rows[at], lookup.trace, (old rows)[at]) }

  for index in 0..rows.size {
    if index % run_size == 0 { lookup.prefetch(rows[index..].first_items(run_size)) }
    rows[index] = row_for(lookup, rows[index])
  }
}

inline fn row_for(lookup: Lookup, source: u32) -> Row {
  spec trace = lookup.trace
  claim is_row_of(result, trace, source)

  spec (shallow, all, first) =
    (trace.between(0, trace.shallow_count), trace.targets(source), trace.first_child(source))
  var targets = lookup.targets(source), count = 0
  var crossing = Crossing { target: 0, children_before: 0 }

  // The references so far, without those to shallow objects.
  spec var kept: List<Object> = []
  while targets.next() is some(target) {
    invariant with_all(shallow, all[..targets.followed]) == with_all(shallow, kept)
    invariant if count == 0 { kept == trace.between(first, targets.child) }
    invariant if count == 1 {
      crossing.target < trace.order.size
        and first + crossing.children_before <= targets.child
        and kept == crossing.among_children(trace, source, targets.child)
    }

    proof ideal.follow_once(shallow, all, targets.followed - 1)
    if not target.is_child {
      if target.position < lookup.trace.shallow_count { continue }

      children_before = targets.child - lookup.trace.first_children[source]
      crossing = Crossing { target: target.position, children_before }
      count += 1
    }

    spec kept = kept + [trace.order[target.position]]
  }

  if count == 1 { crossing.row(source) } else { in_heap }
}

simd fn find_aside(trace: Trace, sources: RankedSet, rows: [Row]) -> List<u8> {
  proved require identical(sources.members, trace.crossing) and are_rows(rows, trace)
  claim every source in 0..trace.order.size { is_aside_if_needed(result, trace, source) }

  var aside = windows.empty(64 * trace.crossing.size)
  for index, word in trace.crossing {
    var rest = word, window = u64(0)
    while rest != 0 {
      invariant every k in 0..64 { has_bit(word, k) or not has_bit(rest, k) }
      invariant every k in 0..64 {
        has_bit(rest, k)
          or has_bit(window, k)
          or not has_bit(word, k)
          or leads_only_back(trace, 64 * index + k)
      }

      bit = masks.first_set_bit(rest)
      source = u32(64 * index + bit)
      window = bits.with_bit(window, bit, not is_back(rows[sources.rank(source)], trace, source))
      rest = masks.clear_first_set_bit(rest)
    }

    windows.store(edit aside, 8 * index, window)
  }

  aside
}

inline fn is_back(row: Row, trace: Trace, source: u32) -> Bool {
  proved require is_row_of(row, trace, source)
  claim if result and source < trace.order.size { leads_only_back(trace, source) }

  crossing = Crossing.of(row, source) else return false
  proof if source < trace.order.size { leads_only_there(trace, source, crossing) }
  trace.first_children[crossing.target] <= source < trace.first_children[crossing.target + 1]
}

// Returns a bit for each of these positions that may have a cross reference to a deep object, other
// than its parent.
pub inline fn Crossings.leading_aside(self, first: u32, size: u32) -> u64 {
  spec trace = @lookup.trace
  require size <= 56
  claim every k in 0..64 { k < size or not has_bit(result, k) }
  claim every source in first..min(first + size, trace.order.size) {
    has_bit(result, source - first)
      or not trace.is_crossing(source)
      or leads_only_back(trace, source)
  }

  bits.part_of(windows.load(@aside, first / 8), first % 8, size)
}

// Returns whether the object at a position has any cross reference to a deep object.
pub inline fn Crossings.has(self, position: u32) -> Bool {
  claim result == @lookup.trace.is_crossing(position)

  @sources.has(position)
}

// Returns that reference, or none if it takes the lookup to find them all.
pub inline fn Crossings.only(self, position: u32) -> Crossing? {
  claim if result is some(crossing) and @lookup.trace.is_crossing(position) {
    crossing.is_all_of(@lookup.trace, position)
  }

  Crossing.of(@rows[@sources.rank(position)], position)
}

// Returns whether an object refers to its parent.
pub inline fn Crossings.leads_back(self, position: u32, parent: u32) -> Bool {
  trace = @lookup.trace
  if parent >= trace.shallow_count {
    if not @has(position) { return false }
    if @only(position) is some(crossing) { return crossing.target == parent }
  }

  @lookup.heap.refers_to(trace.order[position], trace.order[parent])
}
