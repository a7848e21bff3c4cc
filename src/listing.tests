import ./heap { Invalid }

fn parse_in_chunks(text: Str, chunk_size: Int) -> Heap {
  var parser = Parser.new()
  for chunk in text.bytes.chunks(chunk_size) { parser.feed(chunk) }
  parser.finish()
}

fn parse(text: Str) -> Heap { parse_in_chunks(text, 4096) }

// Writes a heap out again, with its roots first and its objects in the order of their numbers.
fn written(heap: Heap) -> Text {
  var lines = heap.roots.map(root => "root {heap.address_text(root)}")
  for object in u32(0)..u32(heap.object_count) {
    targets = heap.references(object).map(target => " {heap.address_text(target)}").join("")
    lines.push("{heap.address_text(object)} {heap.class_name(heap.class(object))}{targets}")
  }

  lines.join("; ")
}

const sample = "# a log\r\n0x10 Log\t0x2A 42 # twice\n\n  42 Call 0x10\r\nroot 16 0x2a"

test "a listing reads the same wherever its chunks end" {
  expect written(parse_in_chunks(sample, each(1..=sample.size)))
    == "root 0x10; root 0x2a; 0x10 Log 0x2a 0x2a; 0x2a Call 0x10"
}

expect written(parse("")) == ""
expect written(parse("0 A 0")) == "0 A 0"
expect written(parse("18446744073709551615 A")) == "18446744073709551615 A"
expect written(parse("0x0ffffffffffffffff A")) == "0xffffffffffffffff A"

test "an address is a number of up to 64 bits" {
  word = each("x", "-1", "0x", "0xg", "1.5", "0x10000000000000000", "18446744073709551616")
  expect parse(each("\n{word} A", "\n1 A {word}", "\nroot {word}")) fails BadLine {
    number: 2,
    problem: :bad_address,
  }
}

expect parse("1") fails BadLine { number: 1, problem: :missing_class }
expect parse("1 # A") fails BadLine { number: 1, problem: :missing_class }
expect parse("1 A\n0x1 B") fails Invalid.defined_twice("0x1")
expect parse("1 A 2") fails Invalid.never_defined("2")
expect parse("root 0x20") fails Invalid.never_defined("0x20")

test "a damaged listing is read or refused, and never panics" (position: u16, new_byte: u8?) {
  var input = copy sample.bytes
  index = Int(position) % input.size
  if new_byte is some(byte) { input[index] = byte } else { input.truncate(index) }

  var parser = Parser.new()
  parser.feed(input) catch _ { return }
  heap = parser.finish() catch _ { return }
  _ = written(heap)
}

test "the first address that has no object is the one that's named" {
  expect parse("1 A 1\nroot 7\n2 A 8") fails Invalid.never_defined("7")
  expect parse("1 A 8\nroot 7\n2 A 6") fails Invalid.never_defined("8")
}
