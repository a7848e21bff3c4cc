// Finds the object at an address. Objects are numbered in the order that their addresses are given.
//
// A real heap fills a few stretches of memory quite densely, so a bitmap of those is small enough
// to stay in the cache. Any other set of addresses goes in a hash table.
import parallel
import ./address_table { AddressTable }
import ./packing { PackedNumbers, Frame, Shift }

// The number that no object has.
pub const missing: u32 = u32.max_value()

// The addresses of the objects from number `first` on. It isn't empty.
pub data Group { first: u32, addresses: PackedNumbers }

pub type Index = bitmap(Bitmap) | hashed(AddressTable)

// Fails with the first address that's given twice.
pub fn Index.new(groups: [Group]) -> Index {
  if Bitmap.of(groups) is some(bitmap) {
    :bitmap(bitmap)
  } else {
    :hashed(AddressTable.of(addresses_in(groups)))
  }
}

fn addresses_in(groups: [Group]) -> List<u64> {
  var addresses = List<u64>()
  addresses.reserve_exact(groups.sum(group => group.addresses.size))
  for group in groups {
    for index in 0..group.addresses.size { addresses.push(group.addresses.at(index)) }
  }

  addresses
}

pub fn Index.find_all(self, addresses: [u64]) -> List<u32> {
  var objects = List.filled(addresses.size, missing)
  @find_each(edit objects, (index, _) => addresses[index], (_, _) => missing)
  objects
}

// Replaces each of `objects` with the one at `address_of(index, object)`, or if there's none there,
// with `stand_in(index, address)`.
pub inline fn Index.find_each(
  self,
  edit objects: [u32],
  address_of: fn(Int, u32) -> u64,
  stand_in: fn(Int, u64) -> u32,
) {
  match self {
    :bitmap(bitmap) => for first in 0..objects.size by run_size {
      edit run = objects[first..].first_items(run_size)
      var addresses = [u64(0); run_size]
      for index, object in run { addresses[index] = address_of(first + index, object) }
      if bitmap.find_run(addresses[..run.size], edit run) { continue }

      for index, edit object in run {
        if object == missing { object = stand_in(first + index, addresses[index]) }
      }
    }
    :hashed(hashed) => for index in 0..objects.size {
      if objects.get(index + 32) is some(far) { hashed.prefetch_slot(address_of(index + 32, far)) }
      if objects.get(index + 16) is some(near) { hashed.prefetch_key(address_of(index + 16, near)) }

      address = address_of(index, objects[index])
      objects[index] = hashed.find(address)
      if objects[index] == missing { objects[index] = stand_in(index, address) }
    }
  }
}

// Work on this many addresses is done a stage at a time, so that their waits for memory overlap.
const run_size = 256

// A bit for each of 64 offsets. If their objects are numbered in order of address, as they mostly
// are, the numbers start at `first`. Otherwise they're in `Bitmap.listed`, from that index on.
data Block { bits: u64 = 0, first: u32 = 0, is_listed: Bool = false }

const page_blocks = 64
const page_size = 64 * page_blocks

// How many threads can share the work of filling a bitmap. Each looks through every group whose
// frame meets its own stretch of memory, which is all of them if the addresses come in no order.
const thread_count = 4

pub type Bitmap {
  frame: Frame,
  pages: List<u32>,  // Where each page is among `blocks`. Those with no object share the first.
  blocks: List<Block> = [],
  listed: List<u32> = [],
}

// Puts the object at each address in `objects`, or `missing`. Returns whether they were all found.
simd fn Bitmap.find_run(self, addresses: [u64], edit objects: [u32]) -> Bool {
  require addresses.size == objects.size, objects.size <= run_size

  // The first page's blocks are empty.
  var places = [0; run_size], bits = [u64(0); run_size]
  for index, address in addresses {
    offset = @frame.offset(address)
    places[index] = if offset / page_size < @pages.size { block_index(@pages, offset) } else { 0 }
    bits[index] = u64(1) << (offset % 64)
    @blocks.prefetch(places[index])
  }

  var unfinished = [u8(0); run_size], count = 0, is_complete = true
  for index in 0..objects.size {
    (block, bit) = (@blocks[places[index]], bits[index])
    if (block.bits & bit) == 0 {
      (objects[index], is_complete) = (missing, false)
      continue
    }

    objects[index] = block.first + u32((block.bits & (bit - 1)).count_ones())
    unfinished[count] = u8(index)
    count += Int(block.is_listed)
  }

  for index in unfinished[..count] { @listed.prefetch(objects[index]) }
  for index in unfinished[..count] { objects[index] = @listed[objects[index]] }
  is_complete
}

inline fn block_index(pages: [u32], offset: u64) -> Int {
  Int(pages[Int(offset / page_size)]) * page_blocks + Int(offset / 64 % page_blocks)
}

// Returns none if the bitmap would be too sparse, or if an address is given twice.
fn Bitmap.of(groups: [Group]) -> Bitmap? {
  var frame = (try groups.first()).addresses.frame
  for group in groups { frame = frame.joined(group.addresses.frame) }

  // These limits keep it to about 4 bytes of pages and 16 of blocks for each object.
  allowance = groups.sum(group => group.addresses.size) + 1024
  if frame.last_offset() / page_size > allowance { return none }
  used = pages_in_use(groups, frame)
  if used.size * page_blocks > allowance { return none }

  var pages = List.filled(Int(frame.last_offset() / page_size) + 1, u32(0))
  for index, page in used { pages[page] = u32(index + 1) }

  // Each thread has an equal share of the pages in use.
  share = used.size.ceil_div(thread_count)
  stretches = used.chunks(share).map(own => Stretch {
    first: u64(own[0]) * page_size,
    last: u64(own[own.size - 1] + 1) * page_size - 1,
  })

  var blocks = List.filled((used.size + 1) * page_blocks, Block {})
  bounds =
    List.filled_by(stretches.size + 1, part => (min(part * share, used.size) + 1) * page_blocks)
  listed_counts = parallel.map_parts(edit blocks, bounds, (part, edit own) => {
    fill_blocks(groups, frame, pages, stretches[part], edit own)
  })

  var listed_bounds: List<Int> = [0]
  for part, count in listed_counts {
    first = listed_bounds[part]
    listed_bounds.push(first + try count)
    for edit block in blocks[bounds[part]..bounds[part + 1]] {
      if block.is_listed { block.first += u32(first) }
    }
  }

  bitmap = Bitmap { frame, pages, blocks }
  var listed = List.filled(listed_bounds[stretches.size], u32(0))
  parallel.parts(edit listed, listed_bounds, (part, edit own) => {
    bitmap.fill_listed(groups, stretches[part], listed_bounds[part], edit own)
  })

  Bitmap { ..bitmap, listed }
}

// Returns the pages that may have objects, in order.
fn pages_in_use(groups: [Group], frame: Frame) -> List<Int> {
  var is_used = List.filled(Int(frame.last_offset() / page_size) + 1, false)
  for group in groups {
    addresses = group.addresses
    first = Int(frame.offset(addresses.frame.base) / page_size)
    last = Int(frame.offset(addresses.frame.last) / page_size)
    if (last - first) * page_blocks / 4 <= addresses.size or not is_used[first..=last].has(false) {
      is_used[first..=last].fill(true)
    } else {
      for index in 0..addresses.size {
        is_used[Int(frame.offset(addresses.at(index)) / page_size)] = true
      }
    }
  }

  var used = List<Int>()
  for page in 0..is_used.size {
    if is_used[page] { used.push(page) }
  }

  used
}

// The offsets that one thread looks after.
data Stretch { first: u64, last: u64 }

// Returns the part of the stretch that a group may have objects in.
fn Stretch.shared_with(self, group: Group, frame: Frame) -> Stretch? {
  first = max(@first, frame.offset(group.addresses.frame.base))
  last = min(@last, frame.offset(group.addresses.frame.last))
  if first <= last { Stretch { first, last } } else { none }
}

// Calls `visit` with the offsets and the numbers of a group's objects that are in the stretch, for
// up to a run of them at a time.
inline fn Stretch.each_run(self, group: Group, frame: Frame, visit: fn([u64], [u32])) {
  both = @shared_with(group, frame) else return
  addresses = group.addresses

  // A step in the group's own frame is `1 << shift` steps in the whole one.
  (base, shift) = (frame.offset(addresses.frame.base), Shift(addresses.frame.shift - frame.shift))
  (low, high) = ((both.first - base).ceil_div(u64(1) << shift), (both.last - base) >> shift)

  var offsets = [u64(0); run_size], objects = [u32(0); run_size]
  for first in 0..addresses.size by run_size {
    // Picking them out takes no branch.
    var count = 0, object = group.first + u32(first)
    addresses.each_offset(first, min(first + run_size, addresses.size), offset => {
      (offsets[count], objects[count]) = (offset, object)
      count += Int((low <= offset) & (offset <= high))
      object += 1
    })

    for edit offset in offsets[..count] { offset = base + (offset << shift) }
    visit(offsets[..count], objects[..count])
  }
}

// Fills a stretch's blocks. Returns how many objects they list, or none if an address is repeated.
simd fn fill_blocks(
  groups: [Group],
  frame: Frame,
  pages: [u32],
  stretch: Stretch,
  edit blocks: [Block],
) -> Int? {
  first_block = block_index(pages, stretch.first)
  var repeated = u64(0)
  for group in groups {
    stretch.each_run(group, frame, (offsets, objects) => {
      if group.addresses.frame.last_offset() > 64 * group.addresses.size {
        for offset in offsets { blocks.prefetch(block_index(pages, offset) - first_block) }
      }

      var index = 0
      while index < offsets.size {
        (first, offset) = (index, offsets[index])
        var bits = u64(1) << (offset % 64)
        index += 1

        // The objects that follow in order and in the same block are added together.
        while index < offsets.size
            and offsets[index - 1] < offsets[index]
            and offsets[index] <= offset | 63 {
          bits |= u64(1) << (offsets[index] % 64)
          index += 1
        }

        edit block = blocks[block_index(pages, offset) - first_block]
        repeated |= block.bits & bits
        block.add(bits, objects[first], objects[index - 1])
      }
    })
  }

  var listed_count = 0
  for edit block in blocks {
    if not block.is_listed { continue }
    block.first = u32(listed_count)
    listed_count += block.bits.count_ones()
  }

  if repeated == 0 { listed_count } else { none }
}

// Adds some objects, whose numbers rise with their addresses from `first` to `last`. They're higher
// than any that it has.
inline fn Block.add(edit self, bits: u64, first: u32, last: u32) {
  lowest_bit = bits & ~(bits - 1)
  @first = if @bits == 0 { first } else { @first }
  @is_listed |= (@bits > lowest_bit) | (Int(last) - @first + 1 != (@bits | bits).count_ones())
  @bits |= bits
}

// Fills a stretch's part of `listed`, which begins at the index `first`.
simd fn Bitmap.fill_listed(
  self,
  groups: [Group],
  stretch: Stretch,
  first: Int,
  edit listed: [u32],
) {
  for group in groups {
    both = stretch.shared_with(group, @frame) else continue
    blocks = @blocks[block_index(@pages, both.first)..=block_index(@pages, both.last)]
    if blocks.size < group.addresses.size and not blocks.any(block => block.is_listed) { continue }

    stretch.each_run(group, @frame, (offsets, objects) => {
      for offset in offsets { @blocks.prefetch(block_index(@pages, offset)) }
      for index, offset in offsets {
        block = @blocks[block_index(@pages, offset)]
        below = block.bits & ((u64(1) << (offset % 64)) - 1)
        if block.is_listed {
          listed[block.first - first + below.count_ones()] = objects[index]
        }
      }
    })
  }
}
