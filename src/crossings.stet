// Follows the references that a trace leaves out, from position to position.
//
// A *cross reference* leads to an object that was discovered some other way. Shortcuts change what
// comes first, so a rerun may discover something through one. Most lead to shallow objects, such as
// classes, and stop mattering after a few levels. Those are looked up in the heap. The others are
// kept here in order, so that a rerun can stay away from the heap, where objects may be scattered.
import parallel
import ./bits
import ./heap { Heap }
import ./marking { Trace }
import ./ranked_set { RankedSet }

// An object's one cross reference to a deep object. It's followed after this many children.
pub data Crossing { target: u32, children_before: u32 }

// A Crossing in 4 bytes, with `children_before` in the low bits and the distance to its target in
// the rest. It's `in_heap` if those don't fit, or if the object has more than one such reference.
type Row = u32

const child_bits = 4
const in_heap: Row = (1 << child_bits) - 1
const reach = 1 << (31 - child_bits)

fn Crossing.row(self, source: u32) -> Row {
  distance = Int(@target) - source
  if distance.abs() >= reach or @children_before >= in_heap { return in_heap }
  (u32(distance + reach) << child_bits) | @children_before
}

inline fn Crossing.of(row: Row, source: u32) -> Crossing? {
  if row == in_heap { return none }
  Crossing {
    target: u32(Int(source) + (row >> child_bits) - reach),
    children_before: row & in_heap,
  }
}

pub type Crossings {
  heap: read Heap,
  trace: read Trace,

  // The objects that cross references lead to, and the position of each.
  shared: RankedSet,
  shared_positions: List<u32>,

  // The positions that have cross references to deep objects, and a row for each.
  sources: RankedSet,
  rows: List<Row> = [],

  // A bit for each of those positions, apart from any whose row only leads back to its parent.
  aside: List<u8> = [],
}

pub fn Crossings.new(heap: Heap, trace: Trace) -> Crossings {
  shared = RankedSet.new(trace.shared, heap.object_count)
  var crossings = Crossings {
    heap,
    trace,
    shared_positions: positions_of(shared, trace.order),
    shared,
    sources: RankedSet.new(trace.crossing, trace.order.size),
  }

  // Each row begins by holding its source's position.
  var rows = List<Row>()
  rows.reserve_exact(crossings.sources.size)
  bits.each_member(trace.crossing, source => rows.push(source))
  rows.parallel_chunks(1 << 14, (_, edit chunk) => crossings.fill_in(edit chunk))
  crossings.rows = rows
  crossings.aside = crossings.find_aside()
  crossings
}

const part_size = 1 << 18

simd fn positions_of(objects: RankedSet, order: [u32]) -> List<u32> {
  parts = parallel.filled_by(order.size.ceil_div(part_size), part => {
    find_members(objects, order.chunk_up_to(part, part_size), u32(part * part_size))
  })

  var positions = List.filled(objects.size, u32(0))
  for part in parts {
    for position in part { positions[objects.rank(order[position])] = position }
  }

  positions
}

// Returns the positions of those objects in a part of the order that are in the set.
simd fn find_members(objects: RankedSet, order: [u32], first: u32) -> List<u32> {
  var positions = List<u32>(), found = [u32(0); 1024], position = first
  for run in order.chunks(found.size) {
    // Picking them out takes no branch.
    var count = 0
    for object in run {
      found[count] = position
      count += Int(objects.has(object))
      position += 1
    }

    positions.extend(found[..count])
  }

  positions
}

simd fn Crossings.fill_in(self, edit rows: [Row]) {
  for first in 0..rows.size by run_size {
    edit run = rows[first..].first_items(run_size)
    @prefetch(run)
    for edit row in run { row = @row_for(row) }
  }
}

inline fn Crossings.row_for(self, source: u32) -> Row {
  var row = in_heap, children_before = u32(0), count = 0
  @each_target(source, (target, is_child) => {
    if is_child {
      children_before += 1
    } else if target >= @trace.shallow_count {
      row = Crossing { target, children_before }.row(source)
      count += 1
    }
  })

  if count == 1 { row } else { in_heap }
}

simd fn Crossings.find_aside(self) -> List<u8> {
  var aside = List.filled(@trace.order.size / 8 + 8, u8(0)), index = 0
  first_children = @trace.first_children[..]
  bits.each_member(@trace.crossing, source => {
    leads_back = Crossing.of(@rows[index], source) is some(crossing)
      and first_children[crossing.target] <= source < first_children[crossing.target + 1]
    aside[source / 8] |= u8(not leads_back) << (source % 8)
    index += 1
  })

  aside
}

// Returns a bit for each of these positions that may have a cross reference to a deep object, other
// than its parent.
pub inline fn Crossings.leading_aside(self, first: u32, size: u32) -> u64 {
  require size <= 56

  (@aside.load_le64(first / 8) >> (first % 8)) & ((u64(1) << size) - 1)
}

// About as many positions as it's worth calling `prefetch` for.
pub const run_size = 128

// Starts loading what `each_target` will need for these positions.
pub simd fn Crossings.prefetch(self, positions: [u32]) {
  order = @trace.order[..]
  for position in positions {
    order.prefetch(position)
    @trace.first_children.prefetch(position)
  }

  for position in positions {
    @heap.prefetch_object(order[position])
    order.prefetch(@trace.first_children[position])
  }

  for position in positions { @heap.prefetch_references(order[position]) }
  for position in positions {
    for object in @heap.references(order[position]).first_items(4) {
      @shared_positions.prefetch(@shared.rank(object))
    }
  }
}

// Calls `visit` with the position that each of an object's references leads to, and with whether
// it's the reference that discovered a child.
pub inline fn Crossings.each_target(self, position: u32, visit: fn(u32, Bool)) {
  var child = @trace.first_children[position]
  end = @trace.first_children[position + 1]
  @heap.each_target(@trace.order[position], object => {
    if child < end and @trace.order[child] == object {
      visit(child, true)
      child += 1
    } else {
      visit(@shared_positions[@shared.rank(object)], false)
    }
  })
}

// Returns whether the object at a position has any cross reference to a deep object.
pub inline fn Crossings.has(self, position: u32) -> Bool { @sources.has(position) }

// Returns that reference, or none if it takes `each_target` to find them all.
pub inline fn Crossings.only(self, position: u32) -> Crossing? {
  Crossing.of(@rows[@sources.rank(position)], position)
}

// Returns whether an object refers to its parent.
pub inline fn Crossings.leads_back(self, position: u32, parent: u32) -> Bool {
  if parent >= @trace.shallow_count {
    if not @has(position) { return false }
    if @only(position) is some(crossing) { return crossing.target == parent }
  }

  @heap.refers_to(@trace.order[position], @trace.order[parent])
}
