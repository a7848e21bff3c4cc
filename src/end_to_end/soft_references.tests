// Tests the chains and shortcuts in dumps that have soft, finalizer and weak references.
import random
import server/scenarios
import ../dumps { JavaHeap, list_behind, random_java_heap, weakly_held_list }
import ../main { report_on_dump, with_tool }
import ../model
import ../plain
import ./allowed { kept_by }
import ./tables { addresses, advised_ticks, links_in, number, table_under }

const weak_report = """
  The heap has 42 objects and 72 references, with 8 reachable from 1 root.
  That leaves out 1 reference to objects that the snapshot lacks.
  Its depth is 4, so no number of workers can mark it more than 2.00x as fast as one.

  Marking it as it is:
    workers  ticks  busy  idle  speedup  in use
          4      4     8     8    2.00x   50.0%

  No long chain causes idle ticks with 4 workers.

  No shortcuts are recommended: no set was found that makes the heap shallower.

  """

test "a list that only a weak reference holds isn't marked" with scenarios {
  with_tool(() => {
    expect report_on_dump(weakly_held_list(), "-w 4") == weak_report
  })
}

const soft_report = """
  The heap has 49 objects and 87 references, with 45 reachable from 1 root.
  Its depth is 42, so no number of workers can mark it more than 1.07x as fast as one.

  Marking it as it is:
    workers  ticks  busy  idle  speedup  in use
          1     45    45     0    1.00x  100.0%
          4     42    45   123    1.07x   26.8%

  Chains responsible for the 123 idle ticks of 4 workers:
    share  shape        length  made of  starts at  held by
    95.1%  linked list      40  Node     0x1001     0x201 java.lang.ref.SoftReference
    The chain at 0x1001 is held only by a soft or finalizer reference.

  No shortcuts are recommended: no set was found that makes the heap shallower.

  """

const finalizer_report = """
  The heap has 49 objects and 87 references, with 46 reachable from 1 root.
  Its depth is 42, so no number of workers can mark it more than 1.10x as fast as one.

  Marking it as it is:
    workers  ticks  busy  idle  speedup  in use
          4     42    46   122    1.10x   27.4%

  Chains responsible for the 122 idle ticks of 4 workers:
    share  shape        length  made of  starts at  held by
    95.1%  linked list      40  Node     0x1001     0x201 java.lang.ref.Finalizer
    The chain at 0x1001 is held only by a soft or finalizer reference.

  No shortcuts are recommended: no set was found that makes the heap shallower.

  """

test "a list that only a soft or finalizer reference holds gets a line, and no links"
    with scenarios {
  with_tool(() => {
    expect report_on_dump(list_behind(:soft), "-w 1,4 -l 4") == soft_report
    expect report_on_dump(list_behind(:finalizer), "-w 4") == finalizer_report
    expect report_on_dump(list_behind(:cached), "-w 4 -l 0")
      == finalizer_report.replace("java.lang.ref.Finalizer", "Cached")
  })
}

const twice_held_report = """
  The heap has 51 objects and 92 references, with 47 reachable from 1 root.
  Its depth is 42, so no number of workers can mark it more than 1.12x as fast as one.

  Marking it as it is:
    workers  ticks  busy  idle  speedup  in use
          4     42    47   121    1.12x   28.0%

  Chains responsible for the 121 idle ticks of 4 workers:
    share  shape        length  made of  starts at  held by
    95.9%  linked list      40  Node     0x1001     0x201 java.lang.ref.SoftReference

  No shortcuts are recommended: no set was found that makes the heap shallower.

  """

test "a list that ordinary references also hold gets links, and no line" with scenarios {
  var heap = list_behind(:soft)
  heap.statics.push(0x202)
  heap.add_list(0x202, 2, then: 0x1001)
  with_tool(() => {
    expect report_on_dump(heap, "-w 4 -l 0") == twice_held_report
    expect report_on_dump(heap, "-w 4 -l 1").contains("  0x101 class Main  0x1014 Node\n")
  })
}

test "a link starts at a root that holds its target by ordinary references" with scenarios {
  var heap = list_behind(:soft)
  heap.roots = [0x301, 0x201]
  heap.add_list(0x301, 8, then: 0x1001)
  with_tool(() => {
    expect report_on_dump(heap, "-w 4 -l 1").contains("  0x301 Node  0x1015 Node\n")

    // The root that the mark finds the list from is kept, if it will do.
    heap.add(0x201, :soft, 0x1001, 0x304)
    expect report_on_dump(heap, "-w 4 -l 1").contains("  0x201 java.lang.ref.SoftReference  0x1015")
  })
}

test "an ordinary list gets its links beside shorter soft ones" with scenarios {
  var heap = list_behind(:soft)
  heap.add(0x202, :finalizer, 0x2001)
  heap.add_list(0x2001, 40)
  heap.add_list(0x3001, 200)
  heap.statics.extend([0x202, 0x3001])

  // The soft lists end at a depth of 42, and no link can change that.
  with_tool(() => {
    expect advised_ticks(report_on_dump(heap, "-w 16 -l {each(4, 64)}")) == 42
  })
}

test "a list is cut between the soft objects that the mark goes through" with scenarios {
  gap = each(1, 20)

  // Each of its 12 hops has a soft way and a longer ordinary one.
  var heap = JavaHeap { statics: [0x1000] }
  for hop in 0x1000..0x1000 + 12 * 64 by 64 {
    heap.add(hop, :soft, hop + 1, hop + 32)
    heap.add_list(hop + 1, gap, then: hop + 64)
    heap.add_list(hop + 32, gap + 1, then: hop + 64)
  }

  heap.add(0x1000 + 12 * 64, :node, 0)
  with_tool(() => {
    for links in 1..=3 {
      report = report_on_dump(heap, "-w 32 -l {links} --min-chain 2")
      expect table_under(report, "Recommended").all(row => not (1 <= addresses(row)[1] % 64 < 32))
      expect advised_ticks(report) <= (12 / (links + 1) + 1) * (gap + 1) + 3
    }
  })
}

fn check_advice(heap: JavaHeap, links: Int, workers: Int = 6) {
  report = report_on_dump(heap, "-w {workers} --min-chain 3 -l {links}")
  (marked, ordinary) = (heap.sample(has_referents: true), heap.sample(has_referents: false))

  var linked = copy marked, ordinary_linked = copy ordinary
  for row in table_under(report, "Recommended") {
    [from, to] = addresses(row) else panic("a link has two ends")
    expect heap.roots.has(from)
    linked.link(from, to)
    ordinary_linked.link(from, to)
  }

  for root in heap.roots {
    expect kept_by(ordinary_linked, [root]) == kept_by(ordinary, [root])
  }

  ticks = model.simulate_mark(linked, workers).ticks
  expect number(table_under(report, "Marking")[0][1]) == model.simulate_mark(marked, workers).ticks
  for row in table_under(report, "Predicted") { expect number(row[2]) == ticks }

  // The advice is about as good as any harmless set that a search blind to referents finds.
  for set in plain.proposals(marked, links, 3) {
    if not set.all(link => kept_by(ordinary, [link.from]).has(link.to)) { continue }
    var blind = copy marked
    for link in set { blind.link(link.from, link.to) }
    expect 100 * ticks <= 101 * model.simulate_mark(blind, workers).ticks
  }

  rows = table_under(report, "Chains")
  kept = kept_by(ordinary, heap.roots)
  starts = rows.filter(row => row[0].ends_with("%")).map(row => addresses(row)[0])
  softly_held = starts.filter(start => not kept.has(start))
  expect report.count("The chain at") == softly_held.size
  expect report.contains(
    softly_held
        .map(
          start => "  The chain at 0x{start.hex(1)} is held only by a soft or finalizer reference.\n"
        )
        .join("")
      + "\n"
  )
}

test "the advice keeps nothing alive that the JVM could have dropped" (seed: u32) with scenarios {
  with_tool(() => {
    for links in [1, 3, 16] { check_advice(random_java_heap(seed), links) }
  })
}

test "the choice of roots doesn't make the advice worse, however many lists are found softly" (
  seed: u32,
) with scenarios {
  var rng = random.new(seed), heap = JavaHeap {}
  threads = 33 + rng.below(8)
  for _ in 0..threads {
    thread = 0x200 + heap.instances.size
    heap.roots.insert(0, thread)

    // The static field is further from its list than the referent, but nearer than the other field.
    heap.add(thread, :soft, thread + 5, thread + 2)
    heap.add(thread + 1, :node, thread + 5)
    heap.statics.push(thread + 1)
    heap.add_list(thread + 2, 15 + rng.below(6))
  }

  with_tool(() => check_advice(heap, 2 * threads, workers: 4 * threads + rng.below(threads)))
}

const calls_report = """
  The heap has 131 objects and 291 references, with 127 reachable from 1 root.
  Its depth is 44, so no number of workers can mark it more than 2.89x as fast as one.

  Marking it as it is:
    workers  ticks  busy  idle  speedup  in use
          8     44   127   225    2.89x   36.1%

  Chains responsible for the 225 idle ticks of 8 workers:
    share  shape        length  made of  starts at  held by
    48.9%  linked list      41  Node     0x1078     0x1079 java.lang.ref.SoftReference
    42.4%  linked list      40  Node     0x1077     0x107a Node
    The chain at 0x1078 is held only by a soft or finalizer reference.

  Shortcut sets tried with 8 workers:
    links  ticks   gain
        3     18  2.44x

  Recommended: 3 shortcuts.
    steps bridged  from              to
               15  0x101 class Main  0x1050 Node
               28  0x101 class Main  0x1029 Node
               41  0x101 class Main  0x1002 Node

  Predicted gains with the recommended shortcuts:
    workers  ticks before  ticks after  busy  idle   gain
          8            44           18   127    17  2.44x

  """

test "a list gets its links though its objects softly cache those of another" with scenarios {
  var heap = JavaHeap {}
  calls = heap.add_calls(0x1000, 41)
  heap.statics.push(calls[0])
  with_tool(() => {
    expect report_on_dump(heap, "-w 8 --every 13") == calls_report
    expect advised_ticks(report_on_dump(heap, "-w 8 --min-chain 13")) <= 18
  })
}

const views_report = """
  The heap has 155 objects and 347 references, with 151 reachable from 1 root.
  Its depth is 52, so no number of workers can mark it more than 2.90x as fast as one.

  Marking it as it is:
    workers  ticks  busy  idle  speedup  in use
         16     52   151   681    2.90x   18.1%

  Chains responsible for the 681 idle ticks of 16 workers:
    share  shape        length  made of  starts at  held by
    49.3%  linked list      49  Node     0x1110     0x1111 java.lang.ref.SoftReference
    44.3%  linked list      48  Node     0x110f     0x1112 Node
    The chain at 0x1110 is held only by a soft or finalizer reference.

  Shortcut sets tried with 16 workers:
    links  ticks   gain
        1     28  1.86x
        2     20  2.60x

  Recommended: 2 shortcuts.
    steps bridged  from              to
               16  0x101 class Main  0x1065 Node
               33  0x101 class Main  0x1032 Node

  Predicted gains with the recommended shortcuts:
    workers  ticks before  ticks after  busy  idle   gain
         16            52           20   151   169  2.60x

  """

test "the search's links into a list also shorten the soft one that it caches" with scenarios {
  var heap = JavaHeap { statics: [0x1112] }

  // There are no objects from 0x1080 up to 0x1100.
  at = List.filled_by(3 * 49, index => index + if index < 0x80 { 0x1000 } else { 0x1080 })
  for view in 0..at.size by 3 {
    heap.add(at[view], :node, at.get(view - 3) else 0)
    heap.add(at[view + 1], :soft, at[view])
    heap.add(at[view + 2], :node, at[view + 1], at.get(view - 1) else 0)
  }

  with_tool(() => { expect report_on_dump(heap, "-w 16 -l 2") == views_report })
}

test "lists do about as well as with evenly spaced links, whatever they softly cache" (seed: u32)
    with scenarios {
  var rng = random.new(seed), heap = JavaHeap {}
  (stride, overhang) = ([1, 1 + rng.below(8)][rng.below(2)], [0, rng.below(40)][rng.below(2)])
  ways = List.filled_by(1 + rng.below(3), _ => heap.add_drawn_calls(edit rng, stride, overhang))
  each_has = 1 + rng.below([1, 8][rng.below(2)])

  var spaced = heap.sample(has_referents: true)
  for way in ways {
    for link in 1..=each_has { spaced.link(0x101, way[link * way.size / (each_has + 1)]) }
  }

  with_tool(() => {
    for mine in ["", "--mine Main"] {
      report = report_on_dump(heap, "-w 200 -l {each_has * ways.size} {mine}")

      // The search doesn't plan for the views that no call caches, which are marked later.
      expect 10 * (advised_ticks(report) - (stride - 1) - overhang)
        <= 11 * model.simulate_mark(spaced, 200).ticks
    }
  })
}

const threads_report = """
  The heap has 95 objects and 179 references, with 91 reachable from 4 roots.
  Its depth is 26, so no number of workers can mark it more than 3.50x as fast as one.

  Marking it as it is:
    workers  ticks  busy  idle  speedup  in use
          8     26    91   117    3.50x   43.8%

  Chains responsible for the 117 idle ticks of 8 workers:
    share  shape        length  made of  starts at  held by
    31.9%  linked list      24  Node     0x1017     0x1048 java.lang.ref.SoftReference
    31.9%  linked list      24  Node     0x102f     0x104a java.lang.ref.SoftReference
    31.9%  linked list      24  Node     0x1047     0x104c java.lang.ref.SoftReference

  Shortcut sets tried with 8 workers:
    links  ticks   gain
        3     15  1.73x

  Recommended: 3 shortcuts.
    steps bridged  from              to
               14  0x101 class Main  0x100b Node
               14  0x101 class Main  0x1023 Node
               14  0x101 class Main  0x103b Node

  Predicted gains with the recommended shortcuts:
    workers  ticks before  ticks after  busy  idle   gain
          8            26           15    91    29  1.73x

  """

test "lists that threads hold softly get their links from a root that keeps them" with scenarios {
  var heap = JavaHeap {}
  for node in 0x1000..0x1048 {
    heap.add(node, :node, if (node - 0x1000) % 24 > 0 { node - 1 } else { 0 })
  }

  for at, head in [0x1017, 0x102f, 0x1047] {
    (soft, entry) = (0x1048 + 2 * at, 0x104e + 3 * at)
    heap.add(soft, :soft, head)
    heap.add(soft + 1, :node, soft)
    heap.roots.push(soft + 1)
    for node in entry..entry + 3 {
      heap.add(node, :node, if node > entry { node - 1 } else { head })
    }

    heap.statics.push(entry + 2)
  }

  with_tool(() => {
    expect report_on_dump(heap, "-w 8 --every 12") == threads_report
  })
}

test "a link keeps its root if the way from there only passes a reference object's other field"
    with scenarios {
  var heap = JavaHeap { statics: [0x301], roots: [0x101, 0x201] }
  heap.add(0x201, :finalizer, 0x202, 0x1001)
  heap.add(0x202, :node, 0)
  heap.add_list(0x301, 1, then: 0x201)
  heap.add_list(0x1001, 40)
  with_tool(() => {
    expect links_in(report_on_dump(heap, "-w 4 -l 1 --every 20")) == [(0x201, 0x1015)]
  })
}
