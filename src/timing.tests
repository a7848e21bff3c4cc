import ./samples { Sample }

test "a mark is timed the same, whatever parts it comes in" {
  // An array of 100 objects, the last of which holds a list of 10 more.
  var sample = Sample {}
  array = sample.add(none, "Array")
  for _ in 0..100 { sample.add(array, "Item") }
  sample.add_list(100, "Node", 10)
  heap = sample.heap()
  discovered: List<u32> = List.filled_by(111, position => {
    u32(if position == 0 { 1 } else { max(101, position + 1) })
  })

  var stopwatch = Stopwatch.new(proof_only(Mark { heap }), [1, 2, 3, 100, 1_000_000_000])
  for part in discovered.chunks(each(1, 7, 111)) { stopwatch.advance(part) }
  expect stopwatch.timings().map(timed => (timed.ticks, timed.busy, timed.idle))
    == [(111, 111, 0), (61, 111, 11), (45, 111, 24), (12, 111, 1089), (12, 111, 11_999_999_889)]
}
