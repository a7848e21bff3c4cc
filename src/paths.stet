// Splits a trace's forest into *paths*, by having each object continue through its tallest child,
// or the first of them in a tie. An object's *height* is the number of objects on its path, from
// itself down. Its other children begin *side paths*.
part proofs/paths

import parallel
import ./forest { begins_path, height, is_side, tallest_child }
import ./marking { Trace }

// A side path that's shorter than this can be summed up in a few bits, and isn't listed.
const most_unlisted = 16

// A path's first position, and how many objects it has.
pub data Path { start: u32, length: u32 }

// What branches off at one object. The low 4 bits are the height of its tallest unlisted side path,
// and the top 3 say which child is the tallest.
type Fork = u8

const has_listed_side: Fork = 0x10
const tallest_shift = 5

// The tallest child has at least this many before it, and so is in `far_children`.
const far = 7

// The fork names the tallest child, and says so if a side path of `min_length` branches off.
spec fn is_fork(fork: Fork, trace: Trace, position: Int, min_length: Int) -> Bool {
  (height(trace, position) == 1
      or fork >> tallest_shift
        == min(tallest_child(trace, position) - trace.first_child(position), far))
    and ((fork & has_listed_side) != 0 or has_short_sides(trace, position, min_length))
}

spec fn has_short_sides(trace: Trace, position: Int, min_length: Int) -> Bool {
  every child in trace.first_child(position)..trace.first_child(position + 1) {
    child == tallest_child(trace, position) or height(trace, child) < min_length
  }
}

pub spec fn Path.is_whole(self, trace: Trace, min_length: Int) -> Bool {
  @start < trace.order.size
    and begins_path(trace, @start)
    and @length == height(trace, @start) >= min_length
}

// The path that begins here is in the list, unless it's too short.
pub spec fn lists(listed: [Path], trace: Trace, start: Int, min_length: Int) -> Bool {
  height(trace, start) < min_length or any path in listed { path.start == start }
}

pub type Paths {
  pub readonly trace: ProofOnly<Trace>,

  // Every path of at least `min_length` objects, in order of position.
  pub readonly listed: List<Path>,
  pub readonly min_length: Int,
  first_children: [u32],
  forks: List<Fork>,
  far_children: Map<Int, u32>,
}
  claim identical(@first_children, @trace.first_children) and @forks.size == @trace.order.size
  claim every position, fork in @forks { is_fork(fork, @trace, position, @min_length) }
  claim every position, child in @far_children { child == tallest_child(@trace, position) }
  claim @listed.sorted((a, b) => a.start < b.start)
  claim every path in @listed { path.is_whole(@trace, @min_length) }
  claim every start in 0..@trace.order.size {
    if begins_path(@trace, start) { lists(@listed, @trace, start, @min_length) }
  }

pub fn Paths.ends_at(self, position: u32) -> Bool {
  @first_children[position] == @first_children[Int(position) + 1]
}

// Returns the position that follows this one on its path, which mustn't end here.
pub inline fn Paths.next(self, position: Int) -> u32 {
  claim if height(@trace, position) > 1 { result == tallest_child(@trace, position) }

  tallest = @forks[position] >> tallest_shift
  if tallest < far { return @first_children[position] + u32(tallest) }
  @far_children.get(position) else panic("a far child is stored beside its fork")
}

// Returns the height of the tallest side path that branches off here and isn't listed.
pub inline fn Paths.unlisted_height(self, position: Int) -> u8 { @forks[position] & 0x0f }

pub inline fn Paths.has_listed_side(self, position: Int) -> Bool {
  claim result or every path in @listed { not is_side(@trace, position, path.start) }

  (@forks[position] & has_listed_side) != 0
}

// Returns the range of `listed` that has the side paths which branch off here.
pub fn Paths.listed_sides(self, position: Int) -> (Int, Int) {
  claim 0 <= result.0 and result.1 <= @listed.size
  claim every id, path in @listed {
    (result.0 <= id < result.1) == @trace.is_parent(position, path.start)
  }

  (first, end) = (@first_children[position], @first_children[position + 1])
  (
    @listed.partition_point(path => path.start < first),
    @listed.partition_point(path => path.start < end),
  )
}

// Lists at least the paths of `min_length` objects or more. Threads share the work in slabs of at
// least `least_slab` positions.
pub fn find(trace: Trace, min_length: Int, least_slab: Int = 1 << 18) -> Paths {
  require min_length >= 2, least_slab > 0
  claim identical(result.trace, trace)

  first_children = trace.first_children[..]
  least_listed = min(min_length, most_unlisted)
  bounds = slab_bounds(first_children, least_slab)
  var forks = List.filled(trace.order.size, Fork(0))
  slabs = parallel.map_parts(edit forks, bounds, (index, edit own) => {
    invariant every position in 0..bounds[index] {
      is_fork(forks[position], trace, position, least_listed)
    }

    search_slab(trace, bounds[index], least_listed, edit own)
  })

  var listed = List<Path>(), far_children = Map<Int, u32>()
  for index, slab in slabs {
    invariant every path in listed { path.is_whole(trace, least_listed) }
    invariant lists_sides(listed, trace, 0, bounds[index], least_listed)
    invariant lists_roots(listed, trace, 0, bounds[index], least_listed)
    invariant every position, child in far_children { child == tallest_child(trace, position) }

    prove slab.has_all(trace, bounds[index], bounds[index + 1], least_listed)
    listed.extend(slab.listed)
    for (position, child) in slab.far_children { far_children[position] = child }
  }

  listed.sort_by_int(path => path.start)
  Paths {
    trace: proof_only(trace),
    listed,
    min_length: least_listed,
    first_children,
    forks,
    far_children,
  }
}

const most_slabs = 6

// A slab only ends where the queue is short, since all that's queued has to be measured twice.
fn slab_bounds(first_children: [u32], least_slab: Int) -> List<Int> {
  claim result.size >= 2 and result[0] == 0 and result[result.size - 1] == first_children.size - 1

  size = first_children.size - 1
  slab_size = max(size.ceil_div(most_slabs), least_slab)
  var bounds: List<Int> = [0]
  for end in slab_size..size by slab_size {
    if first_children[end] - end <= slab_size / 64 + 8 { bounds.push(end) }
  }

  bounds + [size]
}

// What has been found in some consecutive positions.
type Slab { min_length: Int, listed: List<Path> = [], far_children: List<(Int, u32)> = [] }

// Fills in the forks of the positions from `first` on.
simd fn search_slab(trace: Trace, first: Int, min_length: Int, edit forks: [Fork]) -> Slab {
  require min_length <= most_unlisted
  claim result.has_all(trace, first, first + forks.size, min_length)
  claim are_forks(forks, trace, first, first, min_length)

  first_children = trace.first_children[..]

  // This works up from the leaves, a block at a time. Only the heights of a block and of what's
  // queued behind it are kept, and `heights[0]` is that of the block's first position.
  var slab = Slab { min_length }, end = first + forks.size
  longest_queue = most_waiting(first, first_children[first..=end])
  block_size = max(longest_queue / 8, min(forks.size, 1 << 14))
  var heights = List.filled(block_size + longest_queue + few, u32(0))
  for position in end..first_children[end] { heights[position - end] = height_of(trace, position) }

  while end > first {
    invariant are_heights(heights, trace, end, end, trace.first_child(end))

    // The positions from `end` on are done.
    invariant are_forks(forks, trace, first, end, min_length)
    invariant slab.has_all(trace, end, first + forks.size, min_length)

    start = max(end - block_size, first)
    proof marking.children_in_order(trace, start, end)
    heights.copy_items(0, end - start, first_children[end] - end)
    slab.add_block(trace, start, edit heights, edit forks[start - first..end - first])

    spec with_sides = slab
    for root in start..min(end, trace.root_count) {
      invariant slab.adds_to(with_sides, trace)
        and lists_roots(slab.listed, trace, start, root, min_length)

      length = heights[root - start]
      if length >= min_length { slab.listed.push(Path { start: u32(root), length }) }
    }

    end = start
  }

  slab
}

// Returns the most objects that are ever in the queue, as those from `first` on are scanned.
inline fn most_waiting(first: Int, first_children: [u32]) -> Int {
  require first >= 0, first + first_children.size <= 1 << 32

  var most = u32(0)
  for index, known in first_children {
    position = u32(first + index)
    most = max(most, max(known, position) - position)
  }

  most
}

// An object's descendants in each level have consecutive positions, so this takes a step a level.
inline fn height_of(trace: Trace, position: Int) -> u32 {
  claim result == height(trace, position)

  var first = position, end = position + 1, levels = u32(0)
  while first < end {
    invariant levels + forest.levels(trace, first, end) == height(trace, position)

    spec above = (first, end)
    (first, end, levels) = (trace.first_children[first], trace.first_children[end], levels + 1)
    proof marking.children_are_fresh(trace, above.0)
  }

  levels
}

// An object with up to this many children is handled without a branch, since the processor can't
// guess how many the next one has.
const few = 3

fn Slab.add_block(edit self, trace: Trace, start: Size, edit heights: [u32], edit forks: [Fork]) {
  spec block_end = start + (old forks).size
  spec known_end = trace.first_child(block_end)
  proved require @min_length <= most_unlisted
  proved require @is_sound(trace) and are_heights(heights, trace, start, block_end, known_end)
  claim @adds_to(old self, trace) and lists_sides(@listed, trace, start, block_end, @min_length)
  claim are_heights(heights, trace, start, start, known_end)
    and are_forks(forks, trace, start, start, @min_length)

  first_children = trace.first_children[start..=start + forks.size]
  var index: Int = forks.size
  while index > 0 {
    invariant @adds_to(old self, trace)
      and lists_sides(@listed, trace, start + index, block_end, @min_length)
    invariant are_heights(heights, trace, start, start + index, known_end)
    invariant are_forks(forks, trace, start, start + index, @min_length)

    index = add_simple(
      proof_only(trace),
      first_children[..=index],
      start,
      @min_length,
      edit heights,
      edit forks[..index],
    )
    if index == 0 { break }

    index -= 1
    (first, end) = (first_children[index], first_children[index + 1])
    proof forest.heights_of_children(trace, start + index)
    proof marking.children_in_order(trace, start + index + 1, block_end)
    (own_height, fork) =
      @add_any(proof_only(trace), start + index, first, heights[first - start..end - start])
    (heights[index], forks[index]) = (own_height, fork)
  }
}

// Works back through a block until it meets an object with many children or a listed side path.
// Returns how many objects are left.
fn add_simple(
  trace: ProofOnly<Trace>,
  first_children: [u32],
  start: Size,
  min_length: Int,
  edit heights: [u32],
  edit forks: [Fork],
) -> Size {
  spec end = start + (old forks).size
  require first_children.size == forks.size + 1,
    forks.size <= heights.size,
    min_length <= most_unlisted
  proved require end <= trace.order.size and first_children == trace.first_children[start..end + 1]
  proved require are_heights(heights, trace, start, end, trace.first_child(end))
  claim result <= forks.size and are_heights(heights, trace, start, start + result, end)
  claim every at in forks.size..heights.size { heights[at] == (old heights)[at] }
  claim are_forks(forks, trace, start, start + result, min_length)
  claim every position in start + result..end { has_short_sides(trace, position, min_length) }

  for index in reverse 0..forks.size {
    invariant are_heights(heights, trace, start, start + index, end)

    // The later heights are still needed, for children that are beyond these positions.
    invariant every at in forks.size..heights.size { heights[at] == (old heights)[at] }

    proof forest.heights_of_children(trace, start + index)
    proof marking.children_in_order(trace, start + index + 1, end)
    first = Int(first_children[index])
    count = first_children[index + 1] - first
    children = heights[first - start..first - start + few]
    a = children[0] * u32(count > 0)
    b = children[1] * u32(count > 1)
    c = children[2] * u32(count > 2)
    side = max(min(a, b), min(max(a, b), c))
    if count > few or side >= min_length { return index + 1 }

    below = max(max(a, b), c)
    tallest = u8(a < below) + u8(max(a, b) < below)
    prove count <= 0 or a == height(trace, first)
    prove count <= 1 or b == height(trace, first + 1)
    prove count <= 2 or c == height(trace, first + 2)
    forks[index] = (tallest << tallest_shift) | u8(side)
    heights[index] = below + 1
  }

  0
}

// Adds an object whose children have these heights, from the position `first` on. Returns its own
// height, and its fork.
fn Slab.add_any(
  edit self,
  trace: ProofOnly<Trace>,
  position: Int,
  first: u32,
  children: [u32],
) -> (u32, Fork) {
  proved require @is_sound(trace)
    and @min_length <= most_unlisted
    and 0 <= position < trace.order.size
  proved require first == trace.first_child(position)
    and first + children.size == trace.first_child(position + 1)
  proved require are_heights(children, trace, first, first, first + children.size)
  claim result.0 == height(trace, position) and is_fork(result.1, trace, position, @min_length)
  claim @adds_to(old self, trace)
    and lists_sides(@listed, trace, position, position + 1, @min_length)

  proof forest.heights_of_children(trace, position)
  below = children.max() else return (1, 0)
  tallest = children.find(below) else panic("it's the largest of them")
  prove below + 1 == height(trace, position) and first + tallest == tallest_child(trace, position)

  var side = u32(0), has_listed = false
  for index, length in children {
    invariant @adds_to(old self, trace) and side < most_unlisted
    invariant every child in first..first + index {
      child == first + tallest
        or (lists(@listed, trace, child, @min_length)
          and (has_listed or height(trace, child) < @min_length))
    }

    if index == tallest { continue }
    if length < @min_length {
      side = max(side, length)
    } else {
      @listed.push(Path { start: first + u32(index), length })
      has_listed = true
    }
  }

  if tallest >= far { @far_children.push((position, first + u32(tallest))) }
  (
    below + 1,
    (Fork(min(tallest, far)) << tallest_shift) | (has_listed_side * Fork(has_listed)) | Fork(side),
  )
}
