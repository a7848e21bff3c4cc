// Splits a trace's forest into *paths*, by having each object continue through its tallest child,
// or the first of them in a tie. An object's *height* is the number of objects on its path, from
// itself down. Its other children begin *side paths*.
import parallel
import ./marking { Trace }

// A side path that's shorter than this can be summed up in a few bits, and isn't listed.
const most_unlisted = 16

// A path's first position, and how many objects it has.
pub data Path { start: u32, length: u32 }

// What branches off at one object. The low 4 bits are the height of its tallest unlisted side path,
// and the top 3 say which child is the tallest.
type Fork = u8

const has_listed_side: Fork = 0x10
const tallest_shift = 5

// The tallest child has at least this many before it, and so is in `far_children`.
const far = 7

pub type Paths {
  // Every path of at least `min_length` objects, in order of position.
  pub readonly listed: List<Path>,
  pub readonly min_length: Int,
  first_children: [u32],
  forks: List<Fork>,
  far_children: Map<Int, u32>,
}

// Returns the position that follows this one on its path, which mustn't end here.
pub inline fn Paths.next(self, position: Int) -> u32 {
  tallest = @forks[position] >> tallest_shift
  if tallest < far { return @first_children[position] + u32(tallest) }
  @far_children.get(position) else panic("a far child is stored beside its fork")
}

// Returns the height of the tallest side path that branches off here and isn't listed.
pub inline fn Paths.unlisted_height(self, position: Int) -> u8 { @forks[position] & 0x0f }

pub inline fn Paths.has_listed_side(self, position: Int) -> Bool {
  (@forks[position] & has_listed_side) != 0
}

// Returns the range of `listed` that has the side paths which branch off here.
pub fn Paths.listed_sides(self, position: Int) -> (Int, Int) {
  (first, end) = (@first_children[position], @first_children[position + 1])
  (
    @listed.partition_point(path => path.start < first),
    @listed.partition_point(path => path.start < end),
  )
}

// Lists at least the paths of `min_length` objects or more. Threads share the work in slabs of at
// least `least_slab` positions.
pub fn find(trace: Trace, min_length: Int, least_slab: Int = 1 << 18) -> Paths {
  require min_length >= 2, least_slab > 0

  first_children = trace.first_children[..]
  least_listed = min(min_length, most_unlisted)
  bounds = slab_bounds(first_children, least_slab)
  var forks = List.filled(trace.order.size, Fork(0))
  slabs = parallel.map_parts(edit forks, bounds, (index, edit own) => {
    search_slab(first_children, trace.root_count, bounds[index], least_listed, edit own)
  })

  var listed = slabs.flat_map(slab => copy slab.listed), far_children = Map<Int, u32>()
  listed.sort_by_int(path => path.start)
  for slab in slabs {
    for (position, child) in slab.far_children { far_children[position] = child }
  }

  Paths { listed, min_length: least_listed, first_children, forks, far_children }
}

const most_slabs = 6

// A slab only ends where the queue is short, since all that's queued has to be measured twice.
fn slab_bounds(first_children: [u32], least_slab: Int) -> List<Int> {
  size = first_children.size - 1
  slab_size = max(size.ceil_div(most_slabs), least_slab)
  var bounds: List<Int> = [0]
  for end in slab_size..size by slab_size {
    if first_children[end] - end <= slab_size / 64 + 8 { bounds.push(end) }
  }

  bounds + [size]
}

// What has been found in some consecutive positions.
type Slab { min_length: Int, listed: List<Path> = [], far_children: List<(Int, u32)> = [] }

// Fills in the forks of the positions from `first` on.
simd fn search_slab(
  first_children: [u32],
  root_count: Int,
  first: Int,
  min_length: Int,
  edit forks: [Fork],
) -> Slab {
  // This works up from the leaves, a block at a time. Only the heights of a block and of what's
  // queued behind it are kept, and `heights[0]` is that of the block's first position.
  var slab = Slab { min_length }, end = first + forks.size
  longest_queue = most_waiting(first, first_children[first..=end])
  block_size = max(longest_queue / 8, min(forks.size, 1 << 14))
  var heights = List.filled(block_size + longest_queue + few, u32(0))
  for position in end..first_children[end] {
    heights[position - end] = height_of(first_children, position)
  }

  while end > first {
    start = max(end - block_size, first)
    heights.copy_items(0, end - start, first_children[end] - end)
    slab.add_block(
      first_children[start..=end],
      start,
      edit heights,
      edit forks[start - first..end - first],
    )

    for root in start..min(end, root_count) {
      length = heights[root - start]
      if length >= min_length { slab.listed.push(Path { start: u32(root), length }) }
    }

    end = start
  }

  slab
}

// Returns the most objects that are ever in the queue, as those from `first` on are scanned.
inline fn most_waiting(first: Int, first_children: [u32]) -> Int {
  require first >= 0, first + first_children.size <= 1 << 32

  var most = u32(0)
  for index, known in first_children {
    position = u32(first + index)
    most = max(most, max(known, position) - position)
  }

  most
}

// An object's descendants in each level have consecutive positions, so this takes a step a level.
inline fn height_of(first_children: [u32], position: Int) -> u32 {
  var first = position, end = position + 1, height = u32(0)
  while first < end {
    (first, end, height) = (first_children[first], first_children[end], height + 1)
  }

  height
}

// An object with up to this many children is handled without a branch, since the processor can't
// guess how many the next one has.
const few = 3

fn Slab.add_block(
  edit self,
  first_children: [u32],
  start: Size,
  edit heights: [u32],
  edit forks: [Fork],
) {
  var index: Int = forks.size
  while index > 0 {
    index =
      add_simple(first_children[..=index], start, @min_length, edit heights, edit forks[..index])
    if index == 0 { break }

    index -= 1
    (first, end) = (first_children[index], first_children[index + 1])
    (height, fork) = @add_any(start + index, first, heights[first - start..end - start])
    (heights[index], forks[index]) = (height, fork)
  }
}

// Works back through a block until it meets an object with many children or a listed side path.
// Returns how many objects are left.
fn add_simple(
  first_children: [u32],
  start: Size,
  min_length: Int,
  edit heights: [u32],
  edit forks: [Fork],
) -> Size {
  require first_children.size == forks.size + 1,
    forks.size <= heights.size,
    min_length <= most_unlisted

  for index in reverse 0..forks.size {
    first = Int(first_children[index])
    count = first_children[index + 1] - first
    children = heights[first - start..first - start + few]
    a = children[0] * u32(count > 0)
    b = children[1] * u32(count > 1)
    c = children[2] * u32(count > 2)
    side = max(min(a, b), min(max(a, b), c))
    if count > few or side >= min_length { return index + 1 }

    height = max(max(a, b), c)
    tallest = u8(a < height) + u8(max(a, b) < height)
    forks[index] = (tallest << tallest_shift) | u8(side)
    heights[index] = height + 1
  }

  0
}

// Adds an object whose children have these heights, from the position `first` on. Returns its own
// height, and its fork.
fn Slab.add_any(edit self, position: Int, first: u32, children: [u32]) -> (u32, Fork) {
  height = children.max() else return (1, 0)
  tallest = children.find(height) else panic("it's the largest of them")

  var side = u32(0), fork = Fork(min(tallest, far)) << tallest_shift
  for index, length in children {
    if index == tallest { continue }
    if length < @min_length {
      side = max(side, length)
    } else {
      @listed.push(Path { start: first + u32(index), length })
      fork |= has_listed_side
    }
  }

  if tallest >= far { @far_children.push((position, first + u32(tallest))) }
  (height + 1, fork | Fork(side))
}
