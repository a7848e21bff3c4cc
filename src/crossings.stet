// Follows the references that a trace leaves out, from position to position.
//
// A *cross reference* leads to an object that was discovered some other way. Shortcuts change what
// comes first, so a rerun may discover something through one. Most lead to shallow objects, such as
// classes, and stop mattering after a few levels. Those are looked up in the heap. The others are
// kept here in order, so that a rerun can stay away from the heap, where objects may be scattered.
import parallel
import ./heap { Heap }
import ./marking { Trace }
import ./ranked_set { RankedSet }

// An object's one cross reference to a deep object, which is followed just before `next_child`.
pub data Crossing { target: u32, next_child: u32 }

// The target of an object that has more than one.
pub const several: u32 = u32.max_value()

pub type Crossings {
  heap: read Heap,
  trace: read Trace,

  // The objects that cross references lead to, and the position of each.
  shared: RankedSet,
  shared_positions: List<u32>,

  // The positions that have cross references to deep objects, and a row for each.
  sources: RankedSet,
  rows: List<Crossing> = [],

  // A bit for each of those positions, apart from any whose row only leads back to its parent.
  aside: List<u8> = [],
}

pub fn Crossings.new(heap: Heap, trace: Trace) -> Crossings {
  shared = RankedSet.new(trace.shared.key(), heap.object_count)
  var crossings = Crossings {
    heap,
    trace,
    shared_positions: positions_of(shared, trace.order),
    shared,
    sources: RankedSet.new(trace.crossing.key(), trace.order.size),
  }

  // Each row begins by holding its source's position.
  var rows = List<Crossing>()
  rows.reserve_exact(crossings.sources.size)
  trace.crossing.each_in(0, trace.order.size, source => {
    rows.push(Crossing { target: u32(source), next_child: 0 })
  })

  rows.parallel_chunks(1 << 14, (_, edit chunk) => crossings.fill_in(edit chunk))
  crossings.rows = rows
  crossings.aside = crossings.find_aside()
  crossings
}

const part_size = 1 << 18

simd fn positions_of(objects: RankedSet, order: [u32]) -> List<u32> {
  parts = parallel.filled_by(order.size.ceil_div(part_size), part => {
    find_members(objects, order.chunk_up_to(part, part_size), u32(part * part_size))
  })

  var positions = List.filled(objects.size, u32(0))
  for part in parts {
    for position in part { positions[objects.rank(order[position])] = position }
  }

  positions
}

// Returns the positions of those objects in a part of the order that are in the set.
simd fn find_members(objects: RankedSet, order: [u32], first: u32) -> List<u32> {
  var positions = List<u32>(), found = [u32(0); 1024], position = first
  for run in order.chunks(found.size) {
    // Picking them out takes no branch.
    var count = 0
    for object in run {
      found[count] = position
      count += Int(objects.has(object))
      position += 1
    }

    positions.extend(found[..count])
  }

  positions
}

simd fn Crossings.fill_in(self, edit rows: [Crossing]) {
  for index in 0..rows.size {
    if rows.get(index + 16) is some(far) { @heap.prefetch_object(@trace.order[far.target]) }
    if rows.get(index + 8) is some(near) { @heap.prefetch_references(@trace.order[near.target]) }

    source = rows[index].target
    var next_child = @trace.first_children[source], count = 0
    @each_target(source, (target, is_child) => {
      if is_child {
        next_child += 1
      } else if target >= @trace.shallow_count {
        rows[index] = Crossing { target: if count == 0 { target } else { several }, next_child }
        count += 1
      }
    })
  }
}

simd fn Crossings.find_aside(self) -> List<u8> {
  var aside = List.filled(@trace.order.size / 8 + 8, u8(0)), index = 0
  first_children = @trace.first_children[..]
  @trace.crossing.each_in(0, @trace.order.size, source => {
    target = Int(@rows[index].target)
    leads_back = target < source and first_children[target] <= source < first_children[target + 1]
    aside[source / 8] |= u8(not leads_back) << (source % 8)
    index += 1
  })

  aside
}

// Returns whether any of these positions has a cross reference to a deep object that isn't its
// parent.
pub inline fn Crossings.may_lead_aside(self, first: u32, size: u32) -> Bool {
  require size <= 56

  ((@aside.load_le64(first / 8) >> (first % 8)) & ((u64(1) << size) - 1)) != 0
}

// Calls `visit` with the position that each of an object's references leads to, and with whether
// it's the reference that discovered a child.
pub inline fn Crossings.each_target(self, position: u32, visit: fn(u32, Bool)) {
  var child = @trace.first_children[position]
  end = @trace.first_children[position + 1]
  @heap.each_target(@trace.order[position], object => {
    if child < end and @trace.order[child] == object {
      visit(child, true)
      child += 1
    } else {
      visit(@shared_positions[@shared.rank(object)], false)
    }
  })
}

// Returns the rows of those positions from `first` up to `end` that have one.
pub inline fn Crossings.between(self, first: u32, end: u32) -> [Crossing] {
  @rows[@sources.rank(first)..@sources.rank(end)]
}

pub inline fn Crossings.at(self, position: u32) -> Crossing? {
  if @sources.has(position) { @rows[@sources.rank(position)] } else { none }
}

// Returns whether an object refers to its parent.
pub inline fn Crossings.leads_back(self, position: u32, parent: u32) -> Bool {
  if parent >= @trace.shallow_count {
    row = @at(position) else return false
    if row.target != several { return row.target == parent }
  }

  @heap.refers_to(@trace.order[position], @trace.order[parent])
}
