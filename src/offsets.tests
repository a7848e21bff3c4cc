import random

test "addresses come back, and only need high halves if they lie in many pages" (seed: u32) {
  var rng = random.new(seed)
  page_count = [1, 2, most_pages - 1, most_pages, most_pages + 1, 1000][rng.below(6)]
  spread = u64(1) << [page_bits, 40, 54][rng.below(3)]

  // The first two fix the frame's base and step.
  var addresses: List<u64> = [0, 1]
  for at in 0..4 * page_count {
    within = [0, (1 << page_bits) - 1, rng.below(1 << page_bits)][rng.below(3)]
    addresses.push(u64(at % page_count) * spread + u64(within))
  }

  rng.shuffle(edit addresses)
  (offsets, words) = Offsets.of(addresses)
  expect List.filled_by(words.size, at => offsets.address(at, words[at])) == addresses
  expect (offsets.high_half_count() > 0) == (page_count > most_pages)
}
