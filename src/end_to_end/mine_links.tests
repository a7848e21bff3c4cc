// Tests where the search's links start and lead with --mine.
import random
import server/scenarios { CommandResult, run_command, write_file }
import ../dumps {
  Hold, JavaClass, JavaHeap, class_with, dump_of, instance_of, list_behind, node_records,
}
import ../main { report_on_dump, report_on_listing, with_tool }
import ../model
import ../samples { Sample }
import ./listings { list_lines }
import ./tables { advised_ticks, links_in }

const queue_report = """
  The heap has 86 objects and 85 references, with 86 reachable from 1 root.
  Its depth is 55, so no number of workers can mark it more than 1.56x as fast as one.

  Marking it as it is:
    workers  ticks  busy  idle  speedup  in use
          1     86    86     0    1.00x  100.0%
          4     55    86   134    1.56x   39.1%

  Chains responsible for the 134 idle ticks of 4 workers:
    share  shape        length  made of    starts at  held by
    49.3%  linked list      22  jdk.Node   100        3 jdk.Queue
    29.0%  linked list      30  jdk.Left   200        121 jdk.Node
    15.8%  linked list      30  jdk.Right  300        121 jdk.Node

  Where they are in your code:
    share  chains  objects  field
    94.0%       3       82  acme.Desk#2

  Shortcut sets tried with 4 workers:
    links  ticks   gain
        1     33  1.67x

  Recommended: 1 shortcut.
    steps bridged  from         to            field
               23  2 acme.Desk  121 jdk.Node  acme.Desk#2

  Predicted gains with the recommended shortcuts:
    workers  ticks before  ticks after  busy  idle   gain
          1            86           86    86     0  1.00x
          4            55           33    86    46  1.67x

  """

test "a link starts at its chain's keeper, and names the field" with scenarios {
  input = "root 1\n1 jdk.Loader 2\n2 acme.Desk 9 3\n3 jdk.Queue 100\n9 jdk.String\n"
    + list_lines("jdk.Node", 100, 121).replace("121 jdk.Node", "121 jdk.Node 200 300")
    + list_lines("jdk.Left", 200, 229)
    + list_lines("jdk.Right", 300, 329)
  with_tool(() => {
    expect run_command("- -w 1,4 -l 1 --mine acme.", input: input)
      == CommandResult { stdout: queue_report }
  })
}

const unkept_report = """
  The heap has 43 objects and 41 references, with 43 reachable from 2 roots.
  Its depth is 42, so no number of workers can mark it more than 1.02x as fast as one.

  Marking it as it is:
    workers  ticks  busy  idle  speedup  in use
          4     42    43   125    1.02x   25.6%

  Chains responsible for the 125 idle ticks of 4 workers:
    share  shape        length  made of        starts at  held by
    96.0%  linked list      40  jdk.Finalizer  100        1 jdk.Finalizers

  Where they are in your code:
    share  chains  objects  field
    96.0%       1       40  (not in your code)

  No shortcuts are recommended: no set was found that makes the heap shallower.

  """

test "a chain with no keeper gets no links" with scenarios {
  input = "root 1 2\n1 jdk.Finalizers 100\n2 acme.Desk\n3 acme.Call\n"
    + list_lines("jdk.Finalizer", 100, 139).replace("139 jdk.Finalizer", "139 jdk.Finalizer 3")
  with_tool(() => {
    expect run_command("- -w 4 -l 4 --mine acme.", input: input)
      == CommandResult { stdout: unkept_report }
  })
}

const cache_report = """
  The heap has 45 objects and 83 references, with 45 reachable from 1 root.
  Its depth is 42, so no number of workers can mark it more than 1.07x as fast as one.

  Marking it as it is:
    workers  ticks  busy  idle  speedup  in use
          4     42    45   123    1.07x   26.8%

  Chains responsible for the 123 idle ticks of 4 workers:
    share  shape        length  made of         starts at  held by
    95.1%  linked list      40  java.util.Node  0x1001     0x201 java.lang.ref.SoftReference
    The chain at 0x1001 is held only by a soft or finalizer reference.

  Where they are in your code:
    share  chains  objects  field
    95.1%       1       40  static com.acme.Registry.cache

  No shortcuts are recommended: no set was found that makes the heap shallower.

  """

test "a chain that its keeper only holds softly gets no links" with scenarios {
  names: List<Str> = [
    "com/acme/Registry", "java/util/Node", "java/lang/ref/Reference", "java/lang/ref/SoftReference",
    "next", "referent", "cache",
  ]
  records = concat([
    class_with(0x101, [0, 0], [(7, 0x201)], []),
    class_with(0x102, [0, 0], [], [5]),
    class_with(0x103, [0, 0], [], [6]),
    class_with(0x104, [0x103, 0], [], []),
    instance_of(0x104, 0x201, [0x1001]) + node_records(0x1001, 40),
  ])

  with_tool(() => {
    write_file("heap.hprof", dump_of(names, 4, records))
    expect run_command("heap.hprof -w 4 -l 4 --mine com.acme.")
      == CommandResult { stdout: cache_report }
  })
}

test "any number of keepers can each hold a list both softly and otherwise" with scenarios {
  var heap = JavaHeap {}
  for head in 0x1000..0x1000 + 40 * 64 by 64 {
    heap.statics.push(head)
    heap.add(head, :cached, head + 4, head + 1)
    heap.add_list(head + 1, 3, then: head + 4)
    heap.add_list(head + 4, 60)
  }

  with_tool(() => {
    links = links_in(report_on_dump(heap, "-w 1000 -l 40 --mine Cached"))
    expect links.map(link => link.0) == heap.statics
  })
}

test "a chain with no keeper doesn't take another's links" with scenarios {
  var sample = Sample {}
  sample.add_list(sample.add(none, "Desk"), "Call", 1000)
  sample.add_list(sample.add(none, "Cleaner"), "Entry", 250)
  with_tool(() => {
    expect advised_ticks(report_on_listing(sample, "-w 64 -l {each(4, 64)} --mine Desk")) == 251
  })
}

test "a chain that its keeper only holds softly doesn't take another's links" with scenarios {
  var heap = list_behind(:soft)
  heap.add_list(0x3001, 200)
  heap.statics.push(0x3001)
  with_tool(() => {
    expect advised_ticks(report_on_dump(heap, "-w 16 -l {each(4, 64)} --mine Main")) == 42
  })
}

test "the links go to a keeper that the mark comes to late" with scenarios {
  var sample = Sample {}
  sample.add_list(sample.add(sample.add_list(none, "Entry", 1000), "Desk"), "Call", 500)
  for _ in 0..6 { sample.add_list(sample.add(none, "Desk"), "Call", 900) }

  // No link can get to that keeper any sooner, and the other lists end before it's reached.
  with_tool(() => {
    expect advised_ticks(report_on_listing(sample, "-w 64 -l 4 --mine Desk")) == 1000 + 1 + 100
  })
}

test "any lists are cut as well as they can be, beside and behind those with no keeper" (seed: u32)
    with scenarios {
  var rng = random.new(seed), sample = Sample {}
  (links, unkept) = (1 + rng.below(12), 1 + rng.below([50, 600][rng.below(2)]))
  for _ in 0..1 + rng.below(8) { sample.add_list(none, "Entry", unkept) }

  // Each has the number of objects before its keeper, and its own length.
  lists = List.filled_by(
    1 + rng.below(4),
    _ => (1 + rng.below([3, 400][rng.below(2)]), 20 + rng.below(600)),
  )
  for (before, length) in lists {
    sample.add_list(sample.add(sample.add_list(none, "Entry", before), "Desk"), "Call", length)
  }

  // No piece is shorter than a chain.
  var best = max(unkept, 1 + 16 + (lists.map(list => list.0).max() else 0))
  while lists.sum(((before, length)) => length.ceil_div(best - before - 1) - 1) > links {
    best += 1
  }

  with_tool(() => {
    ticks = advised_ticks(report_on_listing(sample, "-w 64 -l {links} --mine Desk"))
    expect 100 * ticks <= 101 * best
  })
}

test "a keeper at the end of a chain is itself linked to" with scenarios {
  var sample = Sample {}
  sample.add_list(sample.add_list(sample.add(none, "Desk"), "Desk.Page", 500), "Call", 500)
  with_tool(() => {
    expect advised_ticks(report_on_listing(sample, "-w 64 -l 1 --mine Desk")) == 1 + 1 + 500
  })
}

test "the objects between chains take no links, and don't hold them up" with scenarios {
  var sample = Sample {}
  var last = sample.add(none, "Desk")
  for _ in 0..64 {
    last = sample.add_list(sample.add_list(last, "Call", 16), "Gap", 15)
  }

  with_tool(() => {
    expect advised_ticks(report_on_listing(sample, "-w 64 -l 15 --mine Desk"))
      <= 1 + 64 * 31 / 16 + 15
  })
}

test "a wide passage is bridged beside a list with no keeper that crosses it" with scenarios {
  var sample = Sample {}
  last = sample.add_list(none, "Entry", 1002)
  first = sample.add_passage(sample.add(none, "Desk"), 12, 1000)
  for row in 0..1000 {
    sample.link(last - 999 + row, first + 12 * max(row - 1, 0))
    sample.link(first + 12 * row, last - 999 + row)
  }

  with_tool(() => {
    report = report_on_listing(sample, "-w 200 -l 3 --mine Desk")
    expect advised_ticks(report) <= 11 * 250 / 10
  })
}

const two_lists_report = """
  The heap has 82 objects and 153 references, with 79 reachable from 1 root.
  Its depth is 75, so no number of workers can mark it more than 1.05x as fast as one.

  Marking it as it is:
    workers  ticks  busy  idle  speedup  in use
          4     75    79   221    1.05x   26.3%

  Chains responsible for the 221 idle ticks of 4 workers:
    share  shape        length  made of  starts at  held by
    67.9%  linked list      50  Node     0x1031     0x1032 java.lang.ref.SoftReference
    25.8%  linked list      20  Node     0x1047     0x1048 Cached
    The chain at 0x1031 is held only by a soft or finalizer reference.
    The chain at 0x1047 is held only by a soft or finalizer reference.

  Where they are in your code:
    share  chains  objects  field
    93.7%       2       70  Cached.other

  Shortcut sets tried with 4 workers:
    links  ticks   gain
        1     56  1.34x

  Recommended: 1 shortcut.
    steps bridged  from           to           field
               20  0x1048 Cached  0x1034 Node  Cached.other

  Predicted gains with the recommended shortcuts:
    workers  ticks before  ticks after  busy  idle   gain
          4            75           56    79   145  1.34x

  """

test "a softly held keeper's list gets its link, though it ends at a longer soft one"
    with scenarios {
  var heap = JavaHeap { statics: [0x1049] }
  for node in 0x1000..0x1048 {
    heap.add(node, :node, if node > 0x1000 { node - 1 } else { 0 })
  }

  heap.add(0x1032, :soft, 0x1031)
  heap.add(0x1033, :cached, 0, 0x1032)
  heap.add(0x1048, :cached, 0, 0x1047)
  heap.add(0x1049, :soft, 0x1048)
  with_tool(() => {
    expect report_on_dump(heap, "-w 4 -l 1 --mine Cached") == two_lists_report
  })
}

test "a list gets its best link, whatever soft ones are above, below and beside it" (seed: u32)
    with scenarios {
  var rng = random.new(seed), heap = JavaHeap {}, top = 0
  is_two_way = rng.below(2) == 0
  (below, above, beside) =
    (rng.below([3, 40][rng.below(2)]), rng.below([1, 3][rng.below(2)]), rng.below(4))
  for _ in 0..below {
    top = heap.add_desk(:softly, 20 + rng.below(200 / below), is_two_way, top).0
  }

  hold = [Hold.ordinarily, :both_ways][rng.below(2)]
  (keeper, own) = heap.add_desk(hold, 40 + rng.below(60), false, top)
  top = keeper
  for _ in 0..above {
    top = heap.add_desk(:softly, 20 + rng.below(200), is_two_way, top).0
  }

  heap.add(0x201, [JavaClass.soft, :node][rng.below(2)], top)
  heap.statics.push(0x201)
  for _ in 0..beside {
    heap.statics.push(heap.add_desk(:softly, 20 + rng.below(200), is_two_way, 0).0)
  }

  marked = heap.sample(has_referents: true)
  with_tool(() => {
    ticks = advised_ticks(report_on_dump(heap, "-w 16 -l {1 + rng.below(4)} --mine Cached"))
    for target in own {
      var linked = copy marked
      linked.link(keeper, target)
      expect 100 * ticks <= 101 * model.simulate_mark(linked, 16).ticks
    }
  })
}

test "a keeper far down a list doesn't get the links that the list needs" with scenarios {
  var heap = JavaHeap { statics: [0x201, 0x202] }
  heap.add(0x201, :soft, heap.add_desk(:ordinarily, 1153, false, 0).0)
  heap.add(0x203, :soft, heap.add_desk(:ordinarily, 339, false, 0).0)
  calls = heap.add_calls(0x2000, 322)
  heap.add(0x202, :cached, 0, calls[0])
  heap.add(0x2002, :node, 0x2001, 0x203)
  heap.add(0x2000, :node, 0x3000)
  heap.add_list(0x3000, 161)
  with_tool(() => {
    expect advised_ticks(report_on_dump(heap, "-w 256 -l 4 --mine Cached")) <= 350
  })
}
