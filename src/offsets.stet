// Fits each of a batch's references in 4 bytes, which its object's number can later replace.
//
// Usually those bytes are its offset in a frame. If the offsets are larger, they tend to lie in a
// few *pages*, and the top byte says which. Failing that, their high halves are kept beside them.
// resolver.stet says how this fits in with the rest of what's done about far addresses.
import splitmix
import ./packing { Frame }

const page_bits = 24
const most_pages = 256

// What it takes to turn the 4 bytes back into addresses. At most one of the lists has anything.
pub type Offsets { frame: Frame, pages: List<u64> = [], high_halves: List<u32> = [] }

// Returns the 4 bytes for each address too.
pub simd fn Offsets.of(addresses: [u64]) -> (Offsets, List<u32>) {
  frame = Frame.around(addresses)
  is_narrow = frame.last_offset() <= u32.max_value()
  if not is_narrow and take in_pages(frame, addresses) is some(paged) { return paged }

  high_halves: List<u32> = if is_narrow {
    []
  } else {
    addresses.map(address => u32(frame.offset(address) >> 32))
  }

  (Offsets { frame, high_halves }, addresses.map(address => u32.wrap(frame.offset(address))))
}

// Returns none if there are too many pages to number, or to save any room.
fn in_pages(frame: Frame, addresses: [u64]) -> (Offsets, List<u32>)? {
  // A hash table with linear probing, which has indexes into `pages`.
  var slots = [most_pages; 4 * most_pages]
  var pages = List<u64>(), words = List.filled(addresses.size, u32(0))
  for index, address in addresses {
    offset = frame.offset(address)
    page = offset >> page_bits
    var slot = Int(splitmix.mix(page) % u64(slots.size))
    while pages.get(slots[slot]) is some(other) and other != page { slot = (slot + 1) % slots.size }
    if slots[slot] == most_pages {
      if pages.size == min(most_pages, addresses.size / 4) { return none }
      slots[slot] = pages.size
      pages.push(page)
    }

    words[index] = (u32(slots[slot]) << page_bits) | u32(offset % (1 << page_bits))
  }

  (Offsets { frame, pages }, words)
}

pub fn Offsets.high_half_count(self) -> Int { @high_halves.size }

// Returns the address at an index, given its 4 bytes.
pub inline fn Offsets.address(self, index: Int, word: u32) -> u64 {
  @frame.number(
    if @pages.is_empty() {
      (u64(@high_halves.get(index) else 0) << 32) | word
    } else {
      (@pages[word >> page_bits] << page_bits) | (word % (1 << page_bits))
    }
  )
}
