import system { FakeDisk }
import ./heap { Invalid }
import ./marking

with Fs, Disk, FileInfo, FileControl = FakeDisk.new()

fn read_bytes(bytes: [u8]) -> Heap {
  Fs.files["dump"] = copy bytes
  read(Input.open("dump"))
}

fn be(size: Int, number: Int) -> List<u8> { copy u64(number).be_bytes()[8 - size..] }

fn record(tag: Int, body: [u8]) -> List<u8> {
  concat([be(1, tag), be(4, 0), be(4, body.size), body])
}

// Each of the records for a class, an instance and an array starts this way. An id has `n` bytes.
fn object(n: Int, tag: Int, address: Int) -> List<u8> { be(1, tag) + be(n, address) + be(4, 0) }

fn node(n: Int, address: Int, next: Int) -> List<u8> {
  object(n, 0x21, address) + be(n, 0x10) + be(4, 4 + n) + be(4, 0x300) + be(n, next)
}

// A static field holds an array, which holds a Node and an address with no object. That Node holds
// another, which holds an int[]. A third Node, at 0x300, is garbage that only numbers look like.
fn sample(n: Int) -> List<u8> {
  no_superclass = be(n, 0).repeat(6) + be(4, 0)
  long_constant = be(2, 1) + be(2, 7) + be(1, 11) + be(8, 0x300)
  static_field = be(2, 1) + be(n, 3) + be(1, 2) + be(n, 0x400)
  int_and_reference = be(2, 2) + be(n, 3) + be(1, 10) + be(n, 3) + be(1, 2)
  classes = concat([
    object(n, 0x20, 0x10) + no_superclass + long_constant + static_field + int_and_reference,
    object(n, 0x20, 0x20) + no_superclass + be(6, 0),
  ])

  objects = concat([
    node(n, 0x100, 0x200) + node(n, 0x200, 0x500) + node(n, 0x300, 0),
    object(n, 0x22, 0x400) + be(4, 3) + be(n, 0x20) + be(n, 0x100) + be(n, 0) + be(n, 0x999),
    object(n, 0x23, 0x500) + be(4, 2) + be(1, 10) + be(8, 0x300),
  ])

  roots = concat([
    be(1, 0x05) + be(n, 0x10),
    be(1, 0x01) + be(n, 0) + be(n, 0x300),
    be(1, 0x03) + be(n, 0x10) + be(8, 0),
    be(1, 0x04) + be(n, 0x10) + be(4, 0),
  ])

  concat([
    "JAVA PROFILE 1.0.2",
    be(1, 0) + be(4, n) + be(8, 0),
    record(0x01, concat([be(n, 1), "app/Node"])),
    record(0x01, concat([be(n, 2), "[Lapp/Node;"])),
    record(0x01, concat([be(n, 3), "field"])),
    record(0x02, be(4, 1) + be(n, 0x10) + be(4, 0) + be(n, 1)),
    record(0x02, be(4, 2) + be(n, 0x20) + be(4, 0) + be(n, 2)),
    record(0x05, "a stack trace"),
    record(0x1c, classes),
    record(0x1c, objects + roots),
    record(0x2c, []),
  ])
}

fn problem_in(bytes: [u8]) -> Problem? {
  _ = read_bytes(bytes) catch Damaged(damaged) { return damaged.problem }
  none
}

test "a dump is read with either size of id" {
  heap = read_bytes(sample(each(4, 8)))
  expect (heap.object_count, heap.reference_count, heap.dangling_count) == (7, 8, 1)
  expect marking.trace(heap).order
      .map(object => "{heap.address_text(object)} {heap.class_name(heap.class(object))}")
    == [
      "0x10 class app.Node",
      "0x400 app.Node[]",
      "0x20 class app.Node[]",
      "0x100 app.Node",
      "0x200 app.Node",
      "0x500 int[]",
    ]
}

test "a dump that's cut short anywhere is refused" {
  bytes = sample(4)
  for size in 0..bytes.size {
    expect problem_in(bytes[..size]) is some(:truncated | :no_heap)
  }
}

test "a dump with any byte changed is read or refused, and never panics" {
  new_byte = each(0, 1, 0x10, 0x21, 0xff)
  for index in 0..sample(4).size {
    var bytes = sample(4)
    bytes[index] = u8(new_byte)
    heap = read_bytes(bytes) catch e {
      expect e is Damaged(_) | Invalid(_)
      continue
    }

    for object in marking.trace(heap).order { _ = heap.class_name(heap.class(object)) }
  }
}

fn problem_after_sample(extra: [u8]) -> Problem? { problem_in(sample(4) + extra) }

test "each fault is named" {
  expect problem_after_sample(record(0x0c, [0x99])) == :unknown_record
  expect problem_after_sample(record(0x0c, object(4, 0x23, 1) + be(5, 3))) == :unknown_type
  expect problem_after_sample(record(0x02, be(8, 1) + be(8, 9))) == :unknown_name
  expect problem_after_sample(record(0x0c, object(4, 0x21, 1) + be(8, 0))) == :unknown_class
  expect problem_after_sample(record(0x0c, [0x05]) + be(4, 0x10)) == :wrong_size
  expect problem_after_sample(record(0x0c, object(4, 0x21, 1) + be(4, 0x10) + be(4, 0)))
    == :wrong_size
}

test "an id has 4 or 8 bytes" {
  expect read_bytes(sample(2)) fails Damaged { offset: 23, problem: :bad_header }
}
