// Looks up an object's references in the heap, and finds the position that each one leads to.
import parallel
import ./address_index { missing }
import ./bits
import ./heap { Heap, Object }
import ./ideal { with_all }
import ./marking { Trace }
import ./ranked_set { RankedSet }

pub type Lookup {
  pub readonly heap: read Heap,
  pub readonly trace: read Trace,

  // The objects that cross references lead to, and the position of each.
  shared: RankedSet,
  shared_positions: List<u32>,
}
  claim identical(@trace.heap, @heap) and identical(@shared.members, @trace.shared)
  claim every position in 0..@trace.order.size {
    is_placed(@shared_positions, @trace.shared, @trace.order, position)
  }

pub fn Lookup.new(heap: Heap, trace: Trace) -> Lookup {
  proved require identical(trace.heap, heap)
  claim identical(result.trace, trace)

  shared = RankedSet.new(trace.shared, heap.object_count)
  proof marking.order_is_distinct(trace)
  Lookup { heap, trace, shared_positions: positions_of(shared, trace.order), shared }
}

// If the object at this position is in the set, its row has that position.
spec fn is_placed(positions: [u32], objects: [u64], order: [Object], position: Int) -> Bool {
  object = order.get(position) else return true
  not bits.holds(objects, object)
    or positions.get(bits.below(objects, object).size) is some(row) and row == position
}

const part_size = 1 << 18

simd fn positions_of(objects: RankedSet, order: [Object]) -> List<u32> {
  proved require ideal.is_distinct(order)
  claim every position in 0..order.size { is_placed(result, objects.members, order, position) }

  parts = parallel.filled_by(order.size.ceil_div(part_size), part => {
    find_members(objects, order, part * part_size, min((part + 1) * part_size, order.size))
  })

  var positions = List.filled(objects.size, u32(0))
  for index, part in parts {
    for at, position in part {
      invariant every earlier in 0..min(index * part_size, order.size) {
        is_placed(positions, objects.members, order, earlier)
      }

      invariant every k in 0..at { is_placed(positions, objects.members, order, part[k]) }

      prove every object in order {
        if bits.holds(objects.members, object)
            and bits.below(objects.members, object).size
              == bits.below(objects.members, order[position]).size {
          object == order[position]
        }
      } by {
        bits.is_listed(objects.members, order[position], 1 << 32)
      }

      positions[objects.rank(order[position])] = position
    }
  }

  positions
}

// These are just the positions in a range whose objects are in the set.
spec fn are_members(
  positions: [u32],
  objects: [u64],
  order: [Object],
  first: Int,
  end: Int,
) -> Bool {
  (every position in positions {
    position < order.size and bits.holds(objects, order[position])
  })
    and every position in max(first, 0)..min(end, order.size) {
      not bits.holds(objects, order[position])
        or any at in 0..positions.size { positions[at] == position }
    }
}

simd fn find_members(objects: RankedSet, order: [Object], first: Size, end: Size) -> List<u32> {
  require end <= order.size <= u32.max_value()
  claim are_members(result, objects.members, order, first, end)

  var positions = List<u32>(), found = [u32(0); 1024], start = first
  while start < end {
    // Picking them out takes no branch.
    var count = 0
    stop = min(start + found.size, end)
    for position in start..stop {
      // What was written at `count` is only kept if it was a member.
      invariant are_members(found[..count], objects.members, order, start, position)

      found[count] = u32(position)
      count += Int(objects.has(order[position]))
    }

    positions.extend(found[..count])
    start = stop
  }

  positions
}

// About as many positions as it's worth calling `prefetch` for.
pub const run_size = 128

// Starts loading what `targets` will need for these positions.
pub simd fn Lookup.prefetch(self, positions: [u32]) {
  order = @trace.order[..]
  for position in positions {
    order.prefetch(position)
    @trace.first_children.prefetch(position)
  }

  for position in positions {
    @heap.prefetch_object(order[position])
    order.prefetch(@trace.first_children[position])
  }

  for position in positions { @heap.prefetch_references(order[position]) }
  for position in positions {
    for object in @heap.references(order[position]).first_items(4) {
      @shared_positions.prefetch(@shared.rank(object))
    }
  }
}

// Where a reference leads, and whether it's the one that discovered a child.
pub data Target { position: u32, is_child: Bool }

// Goes through one object's references, in the order that a scan follows them.
pub type Targets {
  pub readonly lookup: read Lookup,
  pub readonly source: u32,
  pub readonly followed: ProofOnly<Int> = proof_only(0),
  pub readonly child: u32,  // The next one that a reference will lead to.
  end: u32,
  class_object: Object,  // It's `missing` once it has been followed.
  references: [Object],
}
  claim @source < @lookup.trace.order.size and 0 <= @followed <= @lookup.trace.targets(@source).size
  claim @lookup.trace.targets(@source)[@followed..]
    == (if @class_object == missing { [] } else { [@class_object] }) + @references
  claim @lookup.trace.first_child(@source) <= @child <= @end
  claim @end == @lookup.trace.first_child(@source + 1)
  claim @lookup.trace.between(0, @child) == with_all(
    @lookup.trace.between(0, @lookup.trace.first_child(@source)),
    @lookup.trace.targets(@source)[..@followed],
  )

pub inline fn Lookup.targets(self, position: u32) -> Targets {
  claim identical(result.lookup, self) and result.source == position
  claim result.followed == 0 and result.child == @trace.first_child(position)

  object = @trace.order[position]
  Targets {
    lookup: self,
    source: position,
    child: @trace.first_children[position],
    end: @trace.first_children[position + 1],
    class_object: @heap.class_object(object),
    references: @heap.references(object),
  }
}

pub inline fn Targets.next(edit self) -> Target? {
  spec trace = (old self).lookup.trace
  spec all = trace.targets(old @source)
  claim identical(@lookup, old @lookup) and @source == old @source
  claim if result is some(target) {
    @followed == old @followed + 1
      and trace.order.get(target.position) == all.get(old @followed)
      and target.position < trace.order.size
      and @child == old @child + Int(target.is_child)
      and (target.position == old @child or not target.is_child)
  } else {
    @followed == old @followed == all.size
      and @child == old @child == trace.first_child(@source + 1)
  }

  proof marking.children_are_fresh(trace, @source)
  var object = replace(edit @class_object, missing)
  if object == missing {
    object = try @references.first()
    @references = @references[1..]
  }

  proof marking.follow_again(trace, @source, @followed, @child)
  @followed = proof_only(@followed + 1)
  if @child < @end and @lookup.trace.order[@child] == object {
    @child += 1
    return Target { position: @child - 1, is_child: true }
  }

  Target { position: @lookup.shared_positions[@lookup.shared.rank(object)], is_child: false }
}
