import random
import system { FakeDisk }
import tasks
import ./dumps { be, class_with, instance_of, object, random_java_heap, record }
import ./heap { Object }
import ./marking

with Fs, Disk, FileInfo, FileControl = FakeDisk.new()

fn read_bytes(bytes: [u8], least_shared: Int = 1, keeps_fields: Bool = false) -> Heap {
  Fs.files["dump"] = copy bytes
  read(Input.open("dump"), least_shared, keeps_fields)
}

fn node(n: Int, address: Int, next: Int) -> List<u8> {
  object(n, 0x21, address) + be(n, 0x10) + be(4, 4 + n) + be(4, 0x300) + be(n, next)
}

// A static field holds an array, which holds a Node and an address with no object. That Node holds
// another, which holds an int[]. A third Node, at 0x300, is garbage that only numbers look like.
fn sample(n: Int) -> List<u8> {
  no_superclass = be(n, 0).repeat(6) + be(4, 0)
  long_constant = be(2, 1) + be(2, 7) + be(1, 11) + be(8, 0x300)
  static_field = be(2, 1) + be(n, 3) + be(1, 2) + be(n, 0x400)
  int_and_reference = be(2, 2) + be(n, 3) + be(1, 10) + be(n, 3) + be(1, 2)
  classes = concat([
    object(n, 0x20, 0x10) + no_superclass + long_constant + static_field + int_and_reference,
    object(n, 0x20, 0x20) + no_superclass + be(6, 0),
  ])

  objects = concat([
    node(n, 0x100, 0x200) + node(n, 0x200, 0x500) + node(n, 0x300, 0),
    object(n, 0x22, 0x400) + be(4, 3) + be(n, 0x20) + be(n, 0x100) + be(n, 0) + be(n, 0x999),
    object(n, 0x23, 0x500) + be(4, 2) + be(1, 10) + be(8, 0x300),
  ])

  roots = concat([
    be(1, 0x05) + be(n, 0x10),
    be(1, 0x01) + be(n, 0) + be(n, 0x300),
    be(1, 0x03) + be(n, 0x10) + be(8, 0),
    be(1, 0x04) + be(n, 0x10) + be(4, 0),
  ])

  concat([
    "JAVA PROFILE 1.0.2",
    be(1, 0) + be(4, n) + be(8, 0),
    record(0x01, concat([be(n, 1), "app/Node"])),
    record(0x01, concat([be(n, 2), "[Lapp/Node;"])),
    record(0x01, concat([be(n, 3), "field"])),
    record(0x02, be(4, 1) + be(n, 0x10) + be(4, 0) + be(n, 1)),
    record(0x02, be(4, 2) + be(n, 0x20) + be(4, 0) + be(n, 2)),
    record(0x05, "a stack trace"),
    record(0x1c, classes),
    record(0x1c, objects + roots),
    record(0x2c, []),
  ])
}

fn problem_in(bytes: [u8]) -> Problem? {
  _ = read_bytes(bytes) catch Damaged(damaged) { return damaged.problem }
  none
}

test "a dump is read with either size of id" {
  heap = read_bytes(sample(each(4, 8)))
  expect (heap.object_count, heap.reference_count, heap.dangling_count) == (7, 8, 1)
  expect marking.trace(heap).order
      .map(object => "{heap.address_text(object)} {heap.class_name(heap.class(object))}")
    == [
      "0x10 class app.Node",
      "0x400 app.Node[]",
      "0x20 class app.Node[]",
      "0x100 app.Node",
      "0x200 app.Node",
      "0x500 int[]",
    ]
}

test "a dump that's cut short anywhere is refused" {
  bytes = sample(4)
  for size in 0..bytes.size {
    expect problem_in(bytes[..size]) is some(:truncated | :no_heap)
  }
}

test "a dump with any byte changed is read or refused, and never panics" {
  new_byte = each(0, 1, 0x10, 0x21, 0xff)
  for index in 0..sample(4).size {
    var bytes = sample(4)
    bytes[index] = u8(new_byte)
    heap = read_bytes(bytes) catch e {
      expect e is Damaged(_) | Invalid(_)
      continue
    }

    for object in marking.trace(heap).order { _ = heap.class_name(heap.class(object)) }
  }
}

fn problem_after_sample(extra: [u8]) -> Problem? { problem_in(sample(4) + extra) }

test "each fault is named" {
  expect problem_after_sample(record(0x0c, [0x99])) == :unknown_record
  expect problem_after_sample(record(0x0c, object(4, 0x23, 1) + be(5, 3))) == :unknown_type
  expect problem_after_sample(record(0x02, be(8, 1) + be(8, 9))) == :unknown_name
  expect problem_after_sample(record(0x0c, object(4, 0x21, 1) + be(8, 0))) == :unknown_class
  expect problem_after_sample(record(0x0c, [0x05]) + be(4, 0x10)) == :wrong_size
  expect problem_after_sample(record(0x0c, object(4, 0x21, 1) + be(4, 0x10) + be(4, 0)))
    == :wrong_size
}

test "a segment whose tag is damaged isn't passed over" {
  intact = record(0x1c, node(4, 0x600, 0))
  for tag in [0x1d, 0x05, 0x01] {
    damaged = record(tag, node(4, 0x700, 0x600) + be(1, 0x05) + be(4, 0x700))
    expect problem_after_sample(intact + damaged + record(0x2c, [])) == :unexpected_record
  }
}

test "HPROF's other records are passed over outside the heap, and any other tag is refused" {
  tag = each(0..256)
  if tag is 0x01 | 0x02 | 0x0c | 0x1c | 0x2c { return }
  is_known = [0x03, 0x04, 0x05, 0x06, 0x07, 0x0a, 0x0b, 0x0d, 0x0e].has(tag)
  expect problem_after_sample(record(tag, "details"))
    == if is_known { none } else { :unexpected_record }
}

test "an id has 4 or 8 bytes" {
  expect read_bytes(sample(2)) fails Damaged { offset: 23, problem: :bad_header }
}

// Reads every record with the careful reader, as the command did before it was tuned.
fn plain_read(bytes: [u8], keeps_fields: Bool) -> Heap {
  Fs.files["dump"] = copy bytes
  var dump = Dump { input: io.reader("dump"), keeps_fields }, has_heap = false, awaits_end = false
  dump.read_header()
  while dump.input.fill(1) > 0 {
    tag = dump.number(1)
    dump.skip(4)
    size = dump.count(4)
    end = dump.input.position() + size
    if not is_expected(tag, awaits_end) { fail dump.damaged(:unexpected_record) }
    match tag {
      0x01 => dump.read_string(size)
      0x02 => dump.read_class_name()
      0x0c | 0x1c => {
        (has_heap, awaits_end) = (true, tag == 0x1c)
        while dump.input.position() < end { dump.read_heap_record() }
      }
      0x2c => awaits_end = false
      else => dump.skip(size)
    }

    if dump.input.position() != end { fail dump.damaged(:wrong_size) }
  }

  if awaits_end { fail dump.damaged(:truncated) }
  if not has_heap { fail dump.damaged(:no_heap) }
  dump.builder.finish(:hex, on_dangling: :leave_out)
}

// Returns the addresses that an object's soft references lead to.
fn soft_targets(heap: Heap, object: Object) -> List<Text> {
  var soft = List<Text>()
  for index, target in heap.references(object) {
    if heap.is_soft(object, index) { soft.push(heap.address_text(target)) }
  }

  soft
}

fn written(heap: Heap) -> Text {
  var text = "{heap.roots} {heap.reference_count} {heap.dangling_count}"
  for object in u32(0)..u32(heap.object_count) {
    text.add("\n{heap.address_text(object)} {heap.class_name(heap.class(object))}")
    text.add(" {heap.class_object(object)} {heap.references(object)} {soft_targets(heap, object)}")
  }

  text
}

// Returns the first field from each object to each of its targets, as in "0x10 A.next 0x20".
fn fields_in(heap: Heap) -> List<Text> {
  var fields = List<Text>()
  for object in u32(0)..u32(heap.object_count) {
    for index, target in heap.references(object) {
      if heap.field_to(object, target) != index { continue }
      name = heap.field_name(object, index)
      fields.push("{heap.address_text(object)} {name} {heap.address_text(target)}")
    }
  }

  fields
}

fn expect_plain_outcome(bytes: [u8]) {
  expected = written(plain_read(bytes, keeps_fields: false)) catch e { "{e}" }
  fields = fields_in(plain_read(bytes, keeps_fields: true)) catch _ { [] }
  for least_shared in [1, 1 << 20] {
    expect (written(read_bytes(bytes, least_shared)) catch e { "{e}" }) == expected

    // Keeping the fields changes nothing else.
    heap = read_bytes(bytes, least_shared, keeps_fields: true) catch e {
      expect "{e}" == expected
      continue
    }

    expect written(heap) == expected and fields_in(heap) == fields
  }
}

fn class_name(n: Int, class: Int, name: Int) -> List<u8> {
  record(0x02, be(4, 0) + be(n, class) + be(4, 0) + be(n, name))
}

// Its instances have this many references of their own, and then its superclass's fields.
fn class_record(n: Int, class: Int, superclass: Int, references: Int) -> List<u8> {
  concat([
    object(n, 0x20, class) + be(n, superclass) + be(n, 0).repeat(5) + be(8, 0),
    be(2, references) + (be(n, 3) + be(1, 2)).repeat(references),
  ])
}

// Returns a dump of several segments, in which classes and their names may come late.
fn some_dump(n: Int, edit rng: random.Rng) -> List<u8> {
  var bytes = sample(n), classes: List<(Int, Int)> = [(0x10, 4 + n)], address = 0x1000
  for index in 0..20 {
    bytes.extend(class_name(n, 0x600 + 8 * index, 1 + index % 3))
  }

  for _ in 0..rng.below(8) {
    var body = List<u8>()
    for _ in 0..rng.below(12) {
      address += 8
      (class, size) = classes[rng.below(classes.size)]
      ids = List
        .filled_by(30, _ => be(n, (0x1000 + 8 * rng.below(40)) * min(rng.below(4), 1)))
        .flatten()
      count = rng.below(4)
      body.extend(match rng.below(16) {
        0 => be(1, 0x05) + be(n, address - 8)
        1 => {
          classes.push((0x600 + 8 * classes.size, count * n + size))
          class_record(n, classes[classes.size - 1].0, class, count)
        }
        2..=4 =>
          object(n, 0x22, address) + be(4, count) + be(n, 0x600 + 8 * count) + ids[..count * n]
        5..=7 => object(n, 0x23, address)
          + be(4, count)
          + be(1, 4 + count)
          + ids[..count * [1, 2, 4, 8][count]]
        else => object(n, 0x21, address) + be(n, class) + be(4, size) + ids.first_items(size)
      })
    }

    bytes.extend(record(0x1c, body))
    if rng.below(8) == 0 { bytes.extend(class_name(n, 0x10, 1 + rng.below(3))) }
  }

  bytes + record(0x2c, [])
}

test "a dump reads as it does a record at a time, whole or damaged" (seed: u32) {
  var rng = random.new(seed), bytes = some_dump(4 + 4 * rng.below(2), edit rng)
  expect_plain_outcome(bytes)

  for _ in 0..1 + rng.below(3) {
    bytes[rng.below(bytes.size)] = u8([0, 1, 0x10, 0x21, 0x22, 0xff][rng.below(6)])
  }

  if rng.below(4) == 0 { bytes.truncate(rng.below(bytes.size)) }
  expect_plain_outcome(bytes)
}

// Returns where each of a dump's records begins.
fn record_starts(bytes: [u8]) -> List<Int> {
  var starts = List<Int>(), start = 31  // After the header.
  while start < bytes.size {
    starts.push(start)
    start += record_header_size + bytes.load_be32(start + 5)
  }

  starts
}

test "a dump with any record's tag changed is refused, or gives the same heap" (
  seed: u32,
  tag: u8,
) {
  var rng = random.new(seed)
  n = 4 + 4 * rng.below(2)

  // A JVM writes just one end record, so the sample's is taken out.
  var bytes = some_dump(n, edit rng)
  bytes.remove_range(sample(n).size - record_header_size, sample(n).size)
  expected = written(read_bytes(bytes))

  for start in record_starts(bytes) {
    var damaged = copy bytes
    damaged[start] = if seed % 2 == 0 { tag } else { tag % 16 }
    heap = read_bytes(damaged) catch Damaged(_) { continue }
    expect written(heap) == expected
  }
}

test "a class that's declared twice is named, even if other cores had its first layout" {
  bytes = concat([
    sample(4),
    class_name(4, 0x600, 1),
    record(0x1c, class_record(4, 0x600, 0, 1)),
    record(0x1c, class_record(4, 0x600, 0, 0)),
    record(0x1c, object(4, 0x21, 0x700) + be(4, 0x600) + be(4, 0)),
    record(0x2c, []),
  ])

  expect read_bytes(bytes) fails Invalid.defined_twice("0x600")
}

test "an array can be longer than the input's buffer" {
  items = List.filled_by(20_000, index => be(8, [0x100, 0, 0x200][index % 3])).flatten()
  array = object(8, 0x22, 0x700) + be(4, 20_000) + be(8, 0x20) + items
  heap = read_bytes(sample(8) + record(0x1c, array) + record(0x2c, []))
  expect heap.references(7) == List.filled_by(13_333, index => u32(2 + index % 2))
}

// Returns some classes to put after the sample. They're numbered from 1, and 0 is no superclass.
fn more_classes(count: Int, superclass: fn(Int) -> Int, references: fn(Int) -> Int) -> List<u8> {
  var names = List<u8>(), classes = List<u8>()
  for index in 1..=count {
    names.extend(class_name(4, 0x1000 + index, 2))
    above = if superclass(index) == 0 { 0 } else { 0x1000 + superclass(index) }
    classes.extend(class_record(4, 0x1000 + index, above, references(index)))
  }

  concat([names, record(0x1c, classes), record(0x1c, node(4, 0x600, 0)), record(0x2c, [])])
}

// Reads a dump in memory and time that are in proportion to its size, and counts its objects.
fn read_cheaply(bytes: [u8]) -> Int {
  Fs.files["dump"] = copy bytes
  limits = tasks.Limits { memory: 30 * bytes.size + (1 << 20), cpu: :total(5s) }
  keeps_fields = each(false, true)
  tasks.isolated(limits: limits, () => read(Input.open("dump"), 1, keeps_fields).object_count)
}

test "classes that inherit in one long line take little memory" {
  expect read_cheaply(sample(4) + more_classes(3000, index => index - 1, _ => 1)) == 3008
}

test "classes that inherit in one long circle take little time" {
  count = 40_000
  expect read_cheaply(sample(4) + more_classes(count, index => index % count + 1, _ => 1))
    == count + 8
}

test "reading a dump is cheap, however its classes inherit and whatever they're called" (
  seed: u32,
) {
  set_time_limit(120s)
  var rng = random.new(seed)
  count = 1500

  // A class is below one that's a few before or after it, or they're all below the first.
  (step, has_top) = ([-2, -1, 1, 2, 0][rng.below(5)], rng.below(4) > 0)
  (top_references, references) = ([0, 1, 2000][rng.below(3)], rng.below(2))
  classes = more_classes(
    count,
    index => if index == 1 and has_top {
      0
    } else if step == 0 {
      1
    } else {
      max(index + step, 1) % (count + 1)
    },
    index => if index == 1 { top_references } else { references },
  )

  sizes = [1, 1000, max_name_size]
  names =
    new_names(["A", "["][rng.below(2)].repeat(sizes[rng.below(3)]), "f".repeat(sizes[rng.below(3)]))
  expect read_cheaply(sample(4) + names + classes) == count + 8
}

// The sample's classes and fields keep their names, but later ones get these.
fn new_names(class: Str, field: Str) -> List<u8> {
  record(0x01, concat([be(4, 2), class])) + record(0x01, concat([be(4, 3), field]))
}

test "a long name that many fields share takes little memory" {
  names = new_names("A", "f".repeat(max_name_size))
  expect read_cheaply(sample(4) + names + more_classes(1, _ => 0, _ => 2000)) == 9
}

test "a long name that many classes share takes little memory" {
  names = new_names("A".repeat(max_name_size), "f")
  expect read_cheaply(sample(4) + names + more_classes(1000, _ => 0, _ => 0)) == 1008
}

fn class_called(spelling: [u8]) -> Text {
  heap = read_bytes(
    sample(4)
      + record(0x01, be(4, 2) + spelling)
      + class_name(4, 0x10, 2)
      + record(0x0c, node(4, 0x600, 0))
  )
  heap.class_name(heap.class(7))
}

// These are the bytes that OpenJDK 17 wrote.
test "a class's name can have a character beyond the first 65,536" {
  expect class_called([0xed, 0xa1, 0x82, 0xed, 0xbe, 0xb7]) == "\u{20bb7}"
}

// Spells each of a text's UTF-16 units by itself, as the JVM's specification says in 4.4.7.
fn jvm_spelling(text: Str) -> List<u8> {
  var bytes = List<u8>()
  for char in text.chars {
    code = Int(char)
    units: List<Int> = if code < 0x10000 {
      [code]
    } else {
      [0xd800 + (code - 0x10000) / 1024, 0xdc00 + code % 1024]
    }

    for unit in units {
      spelled: List<Int> = match unit {
        1..=0x7f => [unit]
        0 | 0x80..=0x7ff => [0xc0 + unit / 64, 0x80 + unit % 64]
        else => [0xe0 + unit / 4096, 0x80 + unit / 64 % 64, 0x80 + unit % 64]
      }

      bytes.extend(spelled.map(byte => u8(byte)))
    }
  }

  bytes
}

test "any name that the JVM spells is read back" (chars: [Char; 6]) {
  name = chars.map(char => "{char}").join("")
  expect class_called(jvm_spelling(name)) == java_classes.readable_name(name)
}

test "nothing that a dump's reader passes over is held in memory" {
  size = 1 << 23
  filler = List.filled(size, u8(0))
  item = each(Primitive.all)
  array = object(4, 0x23, 0x600) + be(4, size / item.size) + be(1, item.code) + filler
  Fs.files["dump"] = concat([
    sample(4),
    record(0x01, be(4, 9) + filler),
    record(0x05, filler),
    record(0x1c, node(4, 0x700, 0)),
    record(0x1c, array),
    record(0x2c, []),
  ])

  limits = tasks.Limits { memory: size / 8 }
  for least_shared in [1, 1 << 30] {
    expect tasks.isolated(limits: limits, () => read(Input.open("dump"), least_shared).object_count)
      == 9
  }
}

test "just the referents of soft and finalizer references are soft" (seed: u32) {
  java = random_java_heap(seed)
  expect_plain_outcome(java.dump())

  heap = read_bytes(java.dump())
  first = heap.object_count - java.instances.size
  for at, instance in java.instances.values() {
    is_soft = instance.class is :soft | :cached | :final | :finalizer and instance.fields[0] != 0
    expect soft_targets(heap, Object(first + at))
      == if is_soft { ["0x{instance.fields[0].hex(1)}"] } else { [] }
  }
}

test "a reference is named after the first field that holds it, if any does" {
  names: List<Text> = [
    "lib/Base", "app/Desk", "waiting", "unset", "history", "audit", "<init_lock>",
  ]
  var bytes = sample(4)
  for index, name in names {
    bytes.extend(record(0x01, concat([be(4, 11 + index), name])))
  }

  bytes.extend(class_name(4, 0x600, 11) + class_name(4, 0x700, 12))

  // The loader is at 0x100, and no string has the id 99.
  statics = [(14, 0), (17, 0x200), (99, 0x300), (17, 0x400), (16, 0x400), (15, 0x400), (13, 0x100)]
  bytes.extend(record(0x1c, class_with(0x600, [0, 0x100], [], [13])))
  bytes.extend(record(0x1c, class_with(0x700, [0x600, 0x100], statics, [14, 15])))
  for address, values in [[0, 0x100, 0x200], [0, 0, 0x300], [0x100, 0x100, 0x700]] {
    bytes.extend(record(0x1c, instance_of(0x700, 0x801 + address, values)))
  }

  bytes.extend(record(0x2c, []))
  expect fields_in(read_bytes(bytes)) == []
  expect fields_in(read_bytes(bytes, each(1, 1 << 20), keeps_fields: true)) == [
    "0x10 static app.Node.field 0x400",
    "0x100 app.Node.field 0x200",
    "0x200 app.Node.field 0x500",
    "0x700 static app.Desk.audit 0x400",
    "0x700 static app.Desk.waiting 0x100",
    "0x801 app.Desk.history 0x100",
    "0x801 app.Desk.waiting 0x200",
    "0x802 app.Desk.waiting 0x300",
    "0x803 app.Desk.unset 0x100",
    "0x803 app.Desk.waiting 0x700",
  ]
}

test "a field with a very long name is cut short, and a later string doesn't rename it" {
  names = new_names("A", "f".repeat(max_name_size))
  late = class_name(4, 0x600, 2) + record(0x0c, class_with(0x600, [0, 0], [(3, 0x100)], []))
  fields = fields_in(read_bytes(sample(4) + names + late, keeps_fields: true))
  expect fields[2..] == ["0x200 app.Node.field 0x500", "0x600 static A.{"f".repeat(1000)}... 0x100"]
}
