test "a row holds a crossing, unless it's too far or comes after too many children" {
  source = u32(each(0, reach, 4_000_000_000))
  target = Int(source) + each(-reach, 1 - reach, -1, 0, 1, reach - 1, reach)
  if target < 0 { return }

  crossing = Crossing { target: u32(target), children_before: u32(each(0, 14, 15)) }
  fits = (target - source).abs() < reach and crossing.children_before < 15
  expect Crossing.of(crossing.row(source), source) == if fits { crossing } else { none }
}
