// A fixed set of numbers, which can say at once how many of its members are below any number. So a
// table can have a row for each member, and none for the numbers between them.

data Word { bits: u64, members_before: u32 }

pub type RankedSet { words: List<Word>, pub readonly size: Size }

// The set has 64 * k + n if bit n of `bits[k]` is set. Any number up to `limit` can be looked up.
pub simd fn RankedSet.new(bits: [u64], limit: Size) -> RankedSet {
  var size = 0
  words = List.filled_by(limit / 64 + 1, index => {
    word = Word { bits: bits.get(index) else 0, members_before: u32(size) }
    size += word.bits.count_ones()
    word
  })

  RankedSet { words, size }
}

pub inline fn RankedSet.has(self, number: u32) -> Bool {
  ((@words[number / 64].bits >> (number % 64)) & 1) != 0
}

// Returns how many members are below this number.
pub inline fn RankedSet.rank(self, number: u32) -> Int {
  word = @words[number / 64]
  Int(word.members_before) + (word.bits & ((u64(1) << (number % 64)) - 1)).count_ones()
}
