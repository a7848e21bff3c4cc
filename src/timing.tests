test "a mark is timed the same, whatever parts it comes in" {
  // An array of 100 objects, the last of which holds a list of 10 more.
  discovered: List<u32> = List.filled_by(111, position => {
    u32(if position == 0 { 1 } else { max(101, position + 1) })
  })

  (workers, ticks) = each((1, 111), (2, 61), (3, 45), (100, 12), (1_000_000_000, 12))
  part_size = each(1, 7, 111)
  var timed = Timing.new(workers)
  for first in 0..111 by part_size {
    timed.advance(first, discovered[first..].first_items(part_size))
  }

  expect timed == Timing { workers, ticks, busy: 111, idle: ticks * workers - 111 }
}
