import ./samples { Sample }

expect Prefixes.read("a.,b") == Prefixes { texts: ["a.", "b"] }
expect Prefixes.read(each("", ",", "a,", ",a", "a,,b")) is none

fn is_mine(class: Str, prefix: Str) -> Bool {
  var sample = Sample {}
  sample.add(none, class)
  sample.add(none, "other.Desk")
  heap = sample.heap()
  mine = Mine.find(heap, Prefixes { texts: ["other.", prefix] }) catch _ { return false }
  mine.has(heap, 0)
}

expect is_mine("acme.Desk", each("a", "acme.", "acme.Desk"))
expect not is_mine(each("com.acme.Desk", "acme", "Acme.Desk", "acme.Desk[]"), "acme.")

// These are what a dump calls its objects for classes.
expect is_mine("class acme.Desk", "acme.")
expect not is_mine("class acme.Desk[]", "acme.")
expect not is_mine("class jdk.List", each("c", "class"))

test "a name is tested whole, even if a report would cut it short" {
  long = "a".repeat(2000)
  expect is_mine(long, long) and not is_mine("{long}[]", "a")
}
