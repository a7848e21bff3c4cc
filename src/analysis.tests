import system { FakeDisk }
import tasks
import ./heap { Builder }
import ./input { Input }
import ./listing
import ./mine { Prefixes }
import ./model
import ./samples { Sample, SampleObject }

// The proofs are about calls that return, so they leave it to tests that no heap makes one panic.
test "any heap is analyzed" (size: u8, roots: List<u8>, references: List<(u8, u8)>, links: u8) {
  count = 1 + Int(size)
  var sample = Sample { roots: roots.map(root => Int(root) % count) }
  for object in 0..count {
    sample.objects.push(SampleObject { class: "C{object % 40 / 30}" })
  }

  for (from, to) in references {
    first = Int(from) % count
    sample.link(first, Int(to) % count)

    // A run of references makes a chain, which the others cross.
    for object in first..min(first + to / 4, count - 1) { sample.link(object, object + 1) }
  }

  text = analyze(sample.heap(), Request { counts: [1, 3, 1_000_000_000], links, min_chain: 2 })
  expect text.contains(" with {model.reachable(sample).size} reachable ")

  prefixes = Prefixes { texts: [["C", "C0", "C1"][Int(links) % 3]] }
  mine: Mine? = Mine.find(sample.heap(), prefixes) catch _ { none }
  request = Request { counts: [1, 3, 1_000_000_000], links, min_chain: 2, mine }
  first_parts = text.cut_text("Chains").0.cut_text("No long chain").0
  expect analyze(sample.heap(), request).starts_with(first_parts)

  spaced = Request { ..request, spacing: 1 + Int(size) % 5 }
  expect analyze(sample.heap(), spaced).starts_with(first_parts)
  expect analyze(sample.heap(), Request { ..spaced, mine: none }).starts_with(first_parts)
}

// The most bytes for each object that reading and analyzing a shape may hold at once. That's about
// a tenth more than it does. Spare room in a list counts here, though it takes no real memory.
table Shape     | bytes_per_object: Int {
  list          | 34
  two_way_list  | 58
  list_of_lists | 34
  array         | 40
  all_roots     | 40
  own_classes   | 76
  sparse_list   | 54
  long_comment  | 6
}

const shape_size = 1 << 15

fn Shape.line(self, index: Int) -> Text {
  next = (index + 1) % shape_size
  match self {
    :list => "{index} Node {next}\n"
    :two_way_list => "{index} Node {max(index - 1, 0)} {next}\n"
    :list_of_lists if index % 16 == 0 => "{index} Node {next} {(index + 16) % shape_size}\n"
    :list_of_lists => "{index} Item {if next % 16 == 0 { 0 } else { next }}\n"
    :array if index == 0 => "0 Array {List.filled_by(shape_size, item => "{item}").join(" ")}\n"
    :array => "{index} Item\n"
    :all_roots => "root {index}\n{index} Item\n"
    :own_classes => "{index} C{index} {next}\n"
    :sparse_list => "{scattered(index)} Node {scattered(next)}\n"
    :long_comment if index == 0 => "0 Node #"
    :long_comment => "x".repeat(64)
  }
}

fn scattered(index: Int) -> u64 { u64(index) *% 0x9e37_79b9_7f4a_7c15 }

// slow/memory.py measures the built program on millions of objects.
test "no shape takes much memory" with Fs, Disk, FileInfo, FileControl = FakeDisk.new() {
  set_time_limit(120s)
  shape = each(Shape.all)
  var text = "root 0\n"
  for index in 0..shape_size { text.add(shape.line(index)) }
  Fs.files["listing"] = text.into_bytes()

  limits = tasks.Limits { memory: shape.bytes_per_object * shape_size }
  expect tasks.isolated(limits: limits, () => {
    heap = listing.read(Input.open("listing"), piece_size: 8192)
    analyze(heap, Request { counts: [1, 32], links: 64, min_chain: 16 })
  }) succeeds
}

// What a thread's ordinary reference leads to.
type ThreadHolds = all_lists | other_data | next_thread

// Each of many threads softly holds a list, which the first root also holds, but further off.
fn threads_heap(threads: Int, holds: ThreadHolds) -> Heap {
  (lists, others, first_thread, first_node) = (u64(2), u64(3), u64(10), u64(1 << 20))
  var builder = Builder.new()
  kind = builder.add_kind(builder.class_called("Node"))
  builder.add_root(0)
  for address in u64(0)..lists {
    builder.add_object(address, kind)
    builder.add_reference(address + 1)
  }

  builder.add_object(lists, kind)
  for thread in u64(0)..u64(threads) { builder.add_reference(first_node + 64 * thread) }
  builder.add_object(others, kind)
  for item in u64(1 << 24)..(1 << 24) + 200_000 { builder.add_reference(item) }
  for item in u64(1 << 24)..(1 << 24) + 200_000 { builder.add_object(item, kind) }

  for thread in u64(0)..u64(threads) {
    list = first_node + 64 * thread
    builder.add_root(first_thread + thread)
    builder.add_object(first_thread + thread, kind)
    builder.add_soft_reference(list)
    builder.add_reference(others)
    match holds {
      :all_lists => builder.add_reference(lists)
      :other_data => {}
      :next_thread => builder.add_reference(first_thread + (thread + 1) % u64(threads))
    }

    for node in list..list + 40 {
      builder.add_object(node, kind)
      if node < list + 39 { builder.add_reference(node + 1) }
    }
  }

  builder.finish(:decimal)
}

// A search of the heap for each thread would take a billion steps.
test "no way of holding lists softly makes the time grow with the roots times the heap" {
  set_time_limit(120s)
  heap = threads_heap(5000, each(ThreadHolds.all))
  spacing: Spacing? = each(none, 20)
  request = Request { counts: [each(32, 100_000)], links: 10_000, min_chain: 16, spacing }
  text = tasks.isolated(limits: tasks.Limits { cpu: :total(3s) }, () => analyze(heap, request))
  expect text.contains("Shortcut sets tried")
}
