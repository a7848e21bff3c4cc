import random
import system { FakeDisk }
import ./heap { Invalid }

with Fs, Disk, FileInfo, FileControl = FakeDisk.new()

fn read_in_pieces(text: [u8], piece_size: Size, as_stream: Bool = false) -> Heap {
  Fs.files["listing"] = copy text
  read(
    if as_stream {
      Input { reader: io.reader("listing"), file: none }
    } else {
      Input.open("listing")
    },
    piece_size,
  )
}

fn parse_text(text: [u8]) -> Heap { read_in_pieces(text, 4096) }

// Writes a heap out again, with its roots first and its objects in the order of their numbers.
fn written(heap: Heap) -> Text {
  var lines = heap.roots.map(root => "root {heap.address_text(root)}")
  for object in u32(0)..u32(heap.object_count) {
    targets = heap.references(object).map(target => " {heap.address_text(target)}").join("")
    lines.push("{heap.address_text(object)} {heap.class_name(heap.class(object))}{targets}")
  }

  lines.join("; ")
}

const sample = "# a log\r\n0x10 Log\t0x2A 42 # twice\n\n  42 Call 0x10\r\nroot 16 0x2a"

test "a listing reads the same wherever its pieces end" {
  expect written(read_in_pieces(sample, each(1..=sample.size), each(false, true)))
    == "root 0x10; root 0x2a; 0x10 Log 0x2a 0x2a; 0x2a Call 0x10"
}

expect written(parse_text("")) == ""
expect written(parse_text("0 A 0")) == "0 A 0"
expect written(parse_text("18446744073709551615 A")) == "18446744073709551615 A"
expect written(parse_text("0x0ffffffffffffffff A")) == "0xffffffffffffffff A"

test "an address is a number of up to 64 bits" {
  word = each("x", "-1", "0x", "0xg", "1.5", "0x10000000000000000", "18446744073709551616")
  expect parse_text(each("\n{word} A", "\n1 A {word}", "\nroot {word}")) fails BadLine {
    number: 2,
    problem: :bad_address,
  }
}

expect parse_text("1") fails BadLine { number: 1, problem: :missing_class }
expect parse_text("1 # A") fails BadLine { number: 1, problem: :missing_class }
expect parse_text("1 A\n0x1 B") fails Invalid.defined_twice("0x1")
expect parse_text("1 A 2") fails Invalid.never_defined("2")
expect parse_text("root 0x20") fails Invalid.never_defined("0x20")

test "a damaged listing is read or refused, and never panics" (position: u16, new_byte: u8?) {
  var text = copy sample.bytes
  index = Int(position) % text.size
  if new_byte is some(byte) { text[index] = byte } else { text.truncate(index) }

  heap = parse_text(text) catch _ { return }
  _ = written(heap)
}

test "a long word means the same wherever it's cut" {
  zeros = "0".repeat(70)
  word = each("", "0x", "#", "1", "01", "001", "0x1", "x") + zeros + each("1", "x1", "#")
  text = each("{word} A", "1 {word}", "1 A {word}", "1 A\nroot {word}", "# {word}\n1 A")
  for piece_size in [1, 33, 50] {
    expect outcome(text, piece_size, false) == plain_outcome(text)
  }
}

test "only a class's name is kept whole when it's cut off" {
  word = "0".repeat(1000)
  expect parse(Place {}, each("", "0x", "#", "# ", "1 A ", "root ") + word).end.partial_word.size
    <= 32
  expect parse(Place {}, "1 {word}").end.partial_word == word
  expect parse(Place {}, "x".repeat(33)).problem == :bad_address
}

test "the first address that has no object is the one that's named" {
  expect parse_text("1 A 1\nroot 7\n2 A 8") fails Invalid.never_defined("7")
  expect parse_text("1 A 8\nroot 7\n2 A 6") fails Invalid.never_defined("8")
}

// Returns a heap as `written` does, or the reason that it's refused. It goes a line at a time, and
// shares no code with the real reader.
fn plain_outcome(text: [u8]) -> Text {
  var objects = List<(u64, Text, List<u64>)>(), roots = List<u64>(), mentioned = List<u64>()
  var has_hex = false
  for index, line in text.split('\n').list() {
    var words = line.split_in(ascii_set(" \t\r")).filter(word => not word.is_empty())
    words.truncate(words.find_where(word => word[0] == '#') else words.size)
    if words.is_empty() { continue }

    is_root = words[0] == "root"
    class = if is_root { words.remove(0) } else if words.size > 1 { words.remove(1) } else { [] }
    has_hex = has_hex or words.any(word => word.starts_with("0x"))
    addresses = words.filter_map(plain_address)
    if addresses.size < words.size { return "line {index + 1}: bad_address" }
    if class.is_empty() { return "line {index + 1}: missing_class" }

    mentioned.extend(addresses)
    if is_root {
      roots.extend(addresses)
    } else {
      objects.push((addresses[0], class.utf8_lossy(), addresses[1..]))
    }
  }

  var defined = Set<u64>()
  for (address, _, _) in objects {
    if not defined.add(address) { return "defined_twice({plain_text(address, has_hex)})" }
  }

  if mentioned.first_where(address => not defined.has(address)) is some(address) {
    return "never_defined({plain_text(address, has_hex)})"
  }

  (
    roots.map(root => "root {plain_text(root, has_hex)}")
      + objects.map(((address, class, targets)) => {
        "{plain_text(address, has_hex)} {class}"
          + targets.map(to => " {plain_text(to, has_hex)}").join("")
      })
  ).join("; ")
}

fn plain_text(address: u64, is_hex: Bool) -> Text {
  if is_hex { "0x{address.hex(1)}" } else { "{address}" }
}

fn plain_address(word: [u8]) -> u64? {
  digits = word.strip_prefix("0x") else return word.to_u64()
  if digits.is_empty() { return none }
  var value = u64(0)
  for digit in digits {
    if value >> 60 != 0 { return none }
    value = (value << 4) | u64(try digit.to_digit(16))
  }

  value
}

fn outcome(text: [u8], piece_size: Size, as_stream: Bool) -> Text {
  heap = read_in_pieces(text, piece_size, as_stream) catch e {
    return match e {
      BadLine(bad) => "line {bad.number}: {bad.problem.name}"
      Invalid(:defined_twice(address)) => "defined_twice({address})"
      Invalid(:never_defined(address)) => "never_defined({address})"
      else => "{e}"
    }
  }

  written(heap)
}

// The long ones differ only in what comes before their last 16 bytes.
const class_names: List<Text> = [
  "A", "root", "0x10", "Café", "a#b", "java.lang.String", "java.util.HashMap$Node",
  "jaxa.util.HashMap$Node",
]

// Returns a listing whose addresses have any number of digits, with a few bytes changed or none.
fn some_listing(edit rng: random.Rng) -> List<u8> {
  addresses = List.filled_by(
    1 + rng.below(60),
    index => u64(index) | (u64(rng.below(1 << 58)) >> rng.below(64) << 6),
  )
  hex_share = rng.below(3)
  var text = List<u8>()
  for address in addresses {
    is_root_line = rng.below(8) == 0
    var words: List<Text> = [
      spelled(address, hex_share, edit rng),
      class_names[rng.below(class_names.size)],
    ]
    for _ in 0..[0, 1, 2, 3, 50][rng.below(5)] {
      words.push(spelled(addresses[rng.below(addresses.size)], hex_share, edit rng))
    }

    if is_root_line { text.extend("root {words[0]}\n") }
    for word in words {
      text.extend(word + [" ", " ", " ", "\t", "  "][rng.below(5)])
    }

    if rng.below(4) > 0 { text.pop() }
    text.extend(["\n", "\n", "\n", "\r\n", "\n\n ", " #1 A\n"][rng.below(6)])
  }

  for _ in 0..[0, 0, 1, 3][rng.below(4)] {
    text[rng.below(text.size)] = if rng.below(2) == 0 {
      u8(rng.below(256))
    } else {
      "0xXfFgG/:@`+# \n"[rng.below(15)]
    }
  }

  text
}

fn spelled(address: u64, hex_share: Int, edit rng: random.Rng) -> Text {
  width = if rng.below(8) == 0 { rng.below(24) + 1 } else { 1 }
  if rng.below(2) >= hex_share { return address.zero_pad(width) }
  "0x" + if rng.below(4) == 0 { address.hex(width).upper_ascii() } else { address.hex(width) }
}

test "a listing reads as the plain version has it" (seed: u32, as_stream: Bool) {
  var rng = random.new(seed)
  text = some_listing(edit rng)
  expect outcome(text, [97, 1000, 1 << 18][rng.below(3)], as_stream) == plain_outcome(text)
}
