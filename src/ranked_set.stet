// A fixed set of numbers, which can say at once how many of its members are below any number. So a
// table can have a row for each member, and none for the numbers between them.
import ./bits

data Word { bits: u64, members_before: u32 }

pub type RankedSet {
  pub readonly members: ProofOnly<List<u64>>,
  words: List<Word>,
  pub readonly size: Size,
}
  claim every at, word in @words {
    word.bits == (@members.get(at) else 0)
      and word.members_before == bits.below(@members, 64 * at).size
  }

// The set has 64 * k + n if bit n of `members[k]` is set. Lookups can go up to `limit`.
pub simd fn RankedSet.new(members: [u64], limit: Size) -> RankedSet {
  require limit <= u32.max_value()
  claim identical(result.members, members)

  var words = List.filled(limit / 64 + 1, Word { bits: 0, members_before: 0 }), size = 0
  for index in 0..words.size {
    invariant size == bits.below(members, 64 * index).size

    words[index] = Word { bits: members.get(index) else 0, members_before: u32(size) }
    proof bits.count_in_word(members, index, 64)
    size += words[index].bits.count_ones()
  }

  RankedSet { members: proof_only(members), words, size }
}

pub inline fn RankedSet.has(self, number: u32) -> Bool {
  claim result == bits.holds(@members, number)

  ((@words[number / 64].bits >> (number % 64)) & 1) != 0
}

// Returns how many members are below this number.
pub inline fn RankedSet.rank(self, number: u32) -> Int {
  claim result == bits.below(@members, number).size

  word = @words[number / 64]
  proof bits.count_in_word(@members, number / 64, number % 64)
  Int(word.members_before) + (word.bits & ((u64(1) << (number % 64)) - 1)).count_ones()
}
