// Writes text listings for the tests.
import ../samples { Sample }

// Returns the lines for a list of objects at these addresses.
pub fn list_lines(class: Str, first: Int, last: Int) -> Text {
  var text = ""
  for address in first..last { text.add("{address} {class} {address + 1}\n") }
  "{text}{last} {class}\n"
}

// Returns the lines for a doubly linked list.
pub fn two_way_lines(class: Str, first: Int, last: Int) -> Text {
  var text = "{first} {class} {first + 1}\n"
  for address in first + 1..last { text.add("{address} {class} {address + 1} {address - 1}\n") }
  "{text}{last} {class} {last - 1}\n"
}

pub fn listing_of(sample: Sample) -> Text {
  var text = sample.roots.map(root => "root {root}\n").join("")
  for address, object in sample.objects {
    text.add("{address} {object.class}{object.references.map(target => " {target}").join("")}\n")
  }

  text
}

pub const log_of_120 = "root 1\n1 Log 100\n" + list_lines("Call", 100, 219)
