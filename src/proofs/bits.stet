// Lemmas about the members that are below a number.
part of bits

proof fn skip_gap(words: [u64], index: Int, from: Int, to: Int) {
  require 0 <= index < words.size, 0 <= from <= to <= 64
  require every k in from..to { not has_bit(words[index], k) }
  decreases to
  claim below(words, 64 * index + to) == below(words, 64 * index + from)

  if from < to { skip_gap(words, index, from, to - 1) }
}

// A member's index in the list is how many members are below it.
pub proof fn is_listed(words: [u64], number: u32, limit: Int) {
  require holds(words, number), number < limit
  decreases limit
  claim below(words, limit).get(below(words, number).size) == number

  if number < limit - 1 { is_listed(words, number, limit - 1) }
}

pub proof fn count_in_word(words: [u64], index: Int, count: Int) {
  spec word = words.get(index) else 0

  require 0 <= index < 1 << 26, 0 <= count <= 64
  decreases count

  claim below(words, 64 * index + count).size
    == below(words, 64 * index).size + ones_below(word, count)

  if count > 0 {
    count_in_word(words, index, count - 1)
    one_more(word, count - 1)
  }
}

pub spec fn ones_below(word: u64, count: Int) -> Int {
  if 0 <= count < 64 { (word & ((u64(1) << count) - 1)).count_ones() } else { word.count_ones() }
}

proof fn one_more(word: u64, bit: Int) {
  require 0 <= bit < 64
  claim ones_below(word, bit + 1) == ones_below(word, bit) + Int(has_bit(word, bit))
}
