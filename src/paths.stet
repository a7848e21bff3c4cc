// Splits a trace's forest into *paths*, by having each object continue through its tallest child,
// or the first of them in a tie. An object's *height* is the number of objects on its path, from
// itself down. Its other children begin *side paths*.
import ./marking { Trace }

// A side path that's shorter than this can be summed up in a few bits, and isn't listed.
const most_unlisted = 16

// A path's first position, and how many objects it has.
pub data Path { start: u32, length: u32 }

// What branches off at one object. The low 4 bits are the height of its tallest unlisted side path,
// and the top 3 say which child is the tallest.
type Fork = u8

const has_listed_side: Fork = 0x10
const tallest_shift = 5

// The tallest child has at least this many before it, and so is in `far_children`.
const far = 7

pub type Paths {
  // Every path of at least `min_length` objects, in order of position.
  pub readonly listed: List<Path> = [],
  pub readonly min_length: Int,
  first_children: [u32],
  forks: List<Fork>,
  far_children: Map<Int, u32> = Map(),
}

// Returns the position that follows this one on its path, which mustn't end here.
pub inline fn Paths.next(self, position: Int) -> u32 {
  tallest = @forks[position] >> tallest_shift
  if tallest < far { return @first_children[position] + u32(tallest) }
  @far_children.get(position) else panic("a far child is stored beside its fork")
}

// Returns the height of the tallest side path that branches off here and isn't listed.
pub inline fn Paths.unlisted_height(self, position: Int) -> u8 { @forks[position] & 0x0f }

pub inline fn Paths.has_listed_side(self, position: Int) -> Bool {
  (@forks[position] & has_listed_side) != 0
}

// Returns the range of `listed` that has the side paths which branch off here.
pub fn Paths.listed_sides(self, position: Int) -> (Int, Int) {
  (first, end) = (@first_children[position], @first_children[position + 1])
  (
    @listed.partition_point(path => path.start < first),
    @listed.partition_point(path => path.start < end),
  )
}

// Lists at least the paths of `min_length` objects or more.
pub fn find(trace: Trace, min_length: Int) -> Paths {
  require min_length >= 2

  size = trace.order.size
  first_children = trace.first_children[..]
  var paths = Paths {
    min_length: min(min_length, most_unlisted),
    first_children,
    forks: List.filled(size, Fork(0)),
  }

  // This works up from the leaves, a block at a time. Only the heights of a block and of what's
  // queued behind it are kept, and `heights[0]` is that of the block's first position.
  longest_queue = trace.longest_queue()
  block_size = max(longest_queue / 4, min(size, 1 << 14))
  var heights = List.filled(block_size + longest_queue + few, u32(0)), end: Int = size
  while end > 0 {
    start = max(end - block_size, 0)
    heights.copy_items(0, end - start, first_children[end] - end)
    paths.add_block(start, end, edit heights)
    end = start
  }

  for root in 0..trace.root_count {
    if heights[root] < paths.min_length { continue }
    paths.listed.push(Path { start: u32(root), length: heights[root] })
  }

  paths.listed.sort_by_int(path => path.start)
  paths
}

// An object with up to this many children is handled without a branch, since the processor can't
// guess how many the next one has.
const few = 3

fn Paths.add_block(edit self, start: Size, end: Size, edit heights: [u32]) {
  var index = end - start
  while index > 0 {
    index = add_simple(
      @first_children[start..=start + index],
      start,
      @min_length,
      edit heights,
      edit @forks[start..start + index],
    )
    if index == 0 { break }

    index -= 1
    (first, last) = (@first_children[start + index], @first_children[start + index + 1])
    heights[index] = @add_any(start + index, heights[first - start..last - start])
  }
}

// Works back through a block until it meets an object with many children or a listed side path.
// Returns how many objects are left.
fn add_simple(
  first_children: [u32],
  start: Size,
  min_length: Int,
  edit heights: [u32],
  edit forks: [Fork],
) -> Size {
  require first_children.size == forks.size + 1,
    forks.size <= heights.size,
    min_length <= most_unlisted

  for index in reverse 0..forks.size {
    first = Int(first_children[index])
    count = first_children[index + 1] - first
    children = heights[first - start..first - start + few]
    a = children[0] * u32(count > 0)
    b = children[1] * u32(count > 1)
    c = children[2] * u32(count > 2)
    side = max(min(a, b), min(max(a, b), c))
    if count > few or side >= min_length { return index + 1 }

    height = max(max(a, b), c)
    tallest = u8(a < height) + u8(max(a, b) < height)
    forks[index] = (tallest << tallest_shift) | u8(side)
    heights[index] = height + 1
  }

  0
}

// Adds an object whose children have these heights, and returns its own.
fn Paths.add_any(edit self, position: Int, children: [u32]) -> u32 {
  height = children.max() else return 1
  tallest = children.find(height) else panic("it's the largest of them")
  first = @first_children[position]

  var side = u32(0), fork = Fork(min(tallest, far)) << tallest_shift
  for index, length in children {
    if index == tallest { continue }
    if length < @min_length {
      side = max(side, length)
    } else {
      @listed.push(Path { start: first + u32(index), length })
      fork |= has_listed_side
    }
  }

  if tallest >= far { @far_children[position] = first + u32(tallest) }
  @forks[position] = fork | Fork(side)
  height + 1
}
