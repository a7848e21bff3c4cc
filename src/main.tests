// Runs the real main on a simulated machine. The tests that do so are in end_to_end/, by topic.
import random
import server/scenarios { CommandResult, run_command, write_file }
import ./dumps {
  Hold, JavaClass, JavaHeap, class_with, dump_of, instance_of, list_behind, node_records,
  random_java_heap,
}
import ./model
import ./plain { KeptChain }
import ./samples { Sample }
import ./end_to_end/allowed { chain_allowing, chains_of_mine, kept_by, sample_of_mine }
import ./end_to_end/listings { list_lines, listing_of, log_of_120, two_way_lines }
import ./end_to_end/tables { advised_ticks, links_in, number, table_under }

pub const pair = "root 1\n1 Log 2\n2 Call\n3 Garbage 1\n"

pub const pair_report = """
  The heap has 3 objects and 2 references, with 2 reachable from 1 root.
  Its depth is 2, so no number of workers can mark it more than 1.00x as fast as one.

  Marking it as it is:
    workers  ticks  busy  idle  speedup  in use
          1      2     2     0    1.00x  100.0%
          4      2     2     6    1.00x   25.0%

  No long chain causes idle ticks with 4 workers.

  No shortcuts are recommended: no set was found that makes the heap shallower.

  """

// The machine starts with `pair` in a file of that name.
pub fn with_tool(scene: fn()) {
  scenarios.run(main, autostart: false, files: [("pair", pair)], scene)
}

pub fn report_on_dump(heap: JavaHeap, options: Str) -> Text {
  write_file("heap.hprof", heap.dump())
  result = run_command("heap.hprof {options}")
  expect result.exit_code == 0
  result.stdout
}

pub fn report_on_listing(sample: Sample, options: Str) -> Text {
  result = run_command("- {options}", input: listing_of(sample))
  expect result.exit_code == 0
  result.stdout
}

const desks_report = """
  The heap has 139 objects and 217 references, with 139 reachable from 1 root.
  Its depth is 32, so no number of workers can mark it more than 4.34x as fast as one.

  Marking it as it is:
    workers  ticks  busy  idle  speedup  in use
          8     32   139   117    4.34x   54.3%

  Chains responsible for the 117 idle ticks of 8 workers:
    share  shape        length  made of      starts at  held by
    52.9%  linked list      30  util.Entry   400        4 util.Log
    13.3%  linked list      24  jdk.Cleaner  300        3 acme.Call[]
     6.7%  linked list      20  jdk.Node     100        7 jdk.List
     5.8%  linked list      20  jdk.Node     139        7 jdk.List
     4.5%  linked list      18  jdk.Node     200        8 jdk.List
     4.0%  linked list      18  jdk.Node     235        8 jdk.List

  Where they are in your code:
    share  chains  objects  field
    52.9%       1       30  util.Log#2
    21.0%       4       76  acme.Desk#2
    13.3%       1       24  (not in your code)

  No shortcuts are recommended: no set was found that makes the heap shallower.

  """

test "the chains are added up by field" with scenarios {
  input = "root 1\n1 jdk.Loader 2 3 4\n2 acme.Registry 5 6\n3 acme.Call[] 300\n"
    + "4 util.Log 9 400 400\n5 acme.Desk 9 7\n6 acme.Desk 9 8\n"
    + "7 jdk.List 100 139\n8 jdk.List 200 235\n9 jdk.String\n"
    + two_way_lines("jdk.Node", 100, 139)
    + two_way_lines("jdk.Node", 200, 235)
    + list_lines("jdk.Cleaner", 300, 323)
    + list_lines("util.Entry", 400, 429)
  with_tool(() => {
    expect run_command("- -w 8 -l 0 --mine acme.,util.Log", input: input)
      == CommandResult { stdout: desks_report }
  })
}

const hub_report = """
  The heap has 200 objects and 198 references, with 200 reachable from 2 roots.
  Its depth is 22, so no number of workers can mark it more than 9.09x as fast as one.

  Marking it as it is:
    workers  ticks  busy  idle  speedup  in use
         16     22   200   152    9.09x   56.8%

  Chains responsible for the 152 idle ticks of 16 workers:
    share  shape           length  made of                        starts at  held by
    59.1%  narrow passage      22  acme.Stage, acme.Handler, ...  2          a root
     3.5%  linked list         16  jdk.Node                       100        1 acme.Hub
     3.3%  linked list         16  jdk.Node                       200        1 acme.Hub
     3.3%  linked list         16  jdk.Node                       300        1 acme.Hub
     3.3%  linked list         16  jdk.Node                       400        1 acme.Hub
     3.3%  linked list         16  jdk.Node                       500        1 acme.Hub
     3.3%  linked list         16  jdk.Node                       600        1 acme.Hub
     3.3%  linked list         16  jdk.Node                       700        1 acme.Hub
     3.3%  linked list         16  jdk.Node                       800        1 acme.Hub
     3.3%  linked list         16  jdk.Node                       900        1 acme.Hub
    and 2 more chains, with 6.7% in all

  Where they are in your code:
    share  chains  objects  field
    59.1%       1       22  acme.Pipeline#2
     3.5%       1       16  acme.Hub#1
     3.3%       1       16  acme.Hub#10
     3.3%       1       16  acme.Hub#11
     3.3%       1       16  acme.Hub#2
     3.3%       1       16  acme.Hub#3
     3.3%       1       16  acme.Hub#4
     3.3%       1       16  acme.Hub#5
     3.3%       1       16  acme.Hub#6
     3.3%       1       16  acme.Hub#7
    and 2 more fields, with 6.7% in all

  No shortcuts are recommended: no set was found that makes the heap shallower.

  """

test "fields that show the same share are in order of name, and ten are shown" with scenarios {
  var input = "root 1 2\n1 acme.Hub 100 200 300 400 500 600 700 800 900 1000 1100\n"
  for list in 1..=11 {
    input.add(list_lines("jdk.Node", 100 * list, 100 * list + 15))
  }

  input.add("2 jdk.Thread 3\n3 acme.Pipeline 9 2000\n9 jdk.String\n2019 acme.Handler\n")
  for at in 2000..2019 {
    input.add("{at} acme.{["Stage", "Handler"][at % 2]} {at + 1}\n")
  }

  with_tool(() => {
    expect run_command("- -w 16 -l 0 --mine acme.", input: input)
      == CommandResult { stdout: hub_report }
  })
}

test "a field with under a thousandth of the largest share is only summed up" with scenarios {
  input = "root 1\n1 Hub 100 200\n" + list_lines("A", 100, 119) + list_lines("B", 200, 2199)
  with_tool(() => {
    expect run_command("- --mine Hub", input: input).stdout
      .contains("    2,000  Hub#2\n  and 1 more field, with 0.0% in all\n\n")
  })
}

const registry_report = """
  The heap has 106 objects and 205 references, with 106 reachable from 1 root.
  Its depth is 42, so no number of workers can mark it more than 2.52x as fast as one.

  Marking it as it is:
    workers  ticks  busy  idle  speedup  in use
          8     42   106   230    2.52x   31.5%

  Chains responsible for the 230 idle ticks of 8 workers:
    share  shape        length  made of         starts at  held by
    71.8%  linked list      40  java.util.Node  0x2001     0x201 com.acme.Desk
    12.1%  linked list      24  java.util.Node  0x1001     0x101 class com.acme.Registry
     7.2%  linked list      20  java.util.Node  0x3001     0x201 com.acme.Desk
     4.8%  linked list      17  java.util.Node  0x4001     0x101 class com.acme.Registry

  Where they are in your code:
    share  chains  objects  field
    71.8%       1       40  com.acme.Desk.history
    12.1%       1       24  static com.acme.Registry.audit
     7.2%       1       20  com.acme.Desk.waiting
     4.8%       1       17  (not in your code)

  No shortcuts are recommended: no set was found that makes the heap shallower.

  """

test "a dump's fields go by their names" with scenarios {
  names: List<Str> = [
    "com/acme/Registry", "java/util/Node", "org/lib/Staffed", "com/acme/Desk", "next", "waiting",
    "unset", "history", "spare", "desk", "audit", "<resolved_references>",
  ]
  records = concat([
    class_with(0x101, [0, 0], [(9, 0), (10, 0x201), (11, 0x1001), (12, 0x4001)], []),
    class_with(0x102, [0, 0], [], [5]),
    class_with(0x103, [0, 0], [], [6]),
    class_with(0x104, [0x103, 0], [], [7, 8]),
    instance_of(0x104, 0x201, [0, 0x2001, 0x3001]),
    node_records(0x1001, 24) + node_records(0x2001, 40),
    node_records(0x3001, 20) + node_records(0x4001, 17),
  ])

  with_tool(() => {
    write_file("heap.hprof", dump_of(names, 4, records))
    expect run_command("heap.hprof -w 8 -l 0 --mine com.acme.")
      == CommandResult { stdout: registry_report }
  })
}

const queue_report = """
  The heap has 86 objects and 85 references, with 86 reachable from 1 root.
  Its depth is 55, so no number of workers can mark it more than 1.56x as fast as one.

  Marking it as it is:
    workers  ticks  busy  idle  speedup  in use
          1     86    86     0    1.00x  100.0%
          4     55    86   134    1.56x   39.1%

  Chains responsible for the 134 idle ticks of 4 workers:
    share  shape        length  made of    starts at  held by
    49.3%  linked list      22  jdk.Node   100        3 jdk.Queue
    29.0%  linked list      30  jdk.Left   200        121 jdk.Node
    15.8%  linked list      30  jdk.Right  300        121 jdk.Node

  Where they are in your code:
    share  chains  objects  field
    94.0%       3       82  acme.Desk#2

  Shortcut sets tried with 4 workers:
    links  ticks   gain
        1     33  1.67x

  Recommended: 1 shortcut.
    steps bridged  from         to            field
               23  2 acme.Desk  121 jdk.Node  acme.Desk#2

  Predicted gains with the recommended shortcuts:
    workers  ticks before  ticks after  busy  idle   gain
          1            86           86    86     0  1.00x
          4            55           33    86    46  1.67x

  """

test "a link starts at its chain's keeper, and names the field" with scenarios {
  input = "root 1\n1 jdk.Loader 2\n2 acme.Desk 9 3\n3 jdk.Queue 100\n9 jdk.String\n"
    + list_lines("jdk.Node", 100, 121).replace("121 jdk.Node", "121 jdk.Node 200 300")
    + list_lines("jdk.Left", 200, 229)
    + list_lines("jdk.Right", 300, 329)
  with_tool(() => {
    expect run_command("- -w 1,4 -l 1 --mine acme.", input: input)
      == CommandResult { stdout: queue_report }
  })
}

const unkept_report = """
  The heap has 43 objects and 41 references, with 43 reachable from 2 roots.
  Its depth is 42, so no number of workers can mark it more than 1.02x as fast as one.

  Marking it as it is:
    workers  ticks  busy  idle  speedup  in use
          4     42    43   125    1.02x   25.6%

  Chains responsible for the 125 idle ticks of 4 workers:
    share  shape        length  made of        starts at  held by
    96.0%  linked list      40  jdk.Finalizer  100        1 jdk.Finalizers

  Where they are in your code:
    share  chains  objects  field
    96.0%       1       40  (not in your code)

  No shortcuts are recommended: no set was found that makes the heap shallower.

  """

test "a chain with no keeper gets no links" with scenarios {
  input = "root 1 2\n1 jdk.Finalizers 100\n2 acme.Desk\n3 acme.Call\n"
    + list_lines("jdk.Finalizer", 100, 139).replace("139 jdk.Finalizer", "139 jdk.Finalizer 3")
  with_tool(() => {
    expect run_command("- -w 4 -l 4 --mine acme.", input: input)
      == CommandResult { stdout: unkept_report }
  })
}

const cache_report = """
  The heap has 45 objects and 83 references, with 45 reachable from 1 root.
  Its depth is 42, so no number of workers can mark it more than 1.07x as fast as one.

  Marking it as it is:
    workers  ticks  busy  idle  speedup  in use
          4     42    45   123    1.07x   26.8%

  Chains responsible for the 123 idle ticks of 4 workers:
    share  shape        length  made of         starts at  held by
    95.1%  linked list      40  java.util.Node  0x1001     0x201 java.lang.ref.SoftReference
    The chain at 0x1001 is held only by a soft or finalizer reference.

  Where they are in your code:
    share  chains  objects  field
    95.1%       1       40  static com.acme.Registry.cache

  No shortcuts are recommended: no set was found that makes the heap shallower.

  """

test "nor does one that its keeper only holds softly" with scenarios {
  names: List<Str> = [
    "com/acme/Registry", "java/util/Node", "java/lang/ref/Reference", "java/lang/ref/SoftReference",
    "next", "referent", "cache",
  ]
  records = concat([
    class_with(0x101, [0, 0], [(7, 0x201)], []),
    class_with(0x102, [0, 0], [], [5]),
    class_with(0x103, [0, 0], [], [6]),
    class_with(0x104, [0x103, 0], [], []),
    instance_of(0x104, 0x201, [0x1001]) + node_records(0x1001, 40),
  ])

  with_tool(() => {
    write_file("heap.hprof", dump_of(names, 4, records))
    expect run_command("heap.hprof -w 4 -l 4 --mine com.acme.")
      == CommandResult { stdout: cache_report }
  })
}

test "any number of keepers can each hold a list both softly and otherwise" with scenarios {
  var heap = JavaHeap {}
  for head in 0x1000..0x1000 + 40 * 64 by 64 {
    heap.statics.push(head)
    heap.add(head, :cached, head + 4, head + 1)
    heap.add_list(head + 1, 3, then: head + 4)
    heap.add_list(head + 4, 60)
  }

  with_tool(() => {
    links = links_in(report_on_dump(heap, "-w 1000 -l 40 --mine Cached"))
    expect links.map(link => link.0) == heap.statics
  })
}

test "a chain with no keeper doesn't take another's links" with scenarios {
  var sample = Sample {}
  sample.add_list(sample.add(none, "Desk"), "Call", 1000)
  sample.add_list(sample.add(none, "Cleaner"), "Entry", 250)
  with_tool(() => {
    expect advised_ticks(report_on_listing(sample, "-w 64 -l {each(4, 64)} --mine Desk")) == 251
  })
}

test "nor does one that its keeper only holds softly take them" with scenarios {
  var heap = list_behind(:soft)
  heap.add_list(0x3001, 200)
  heap.statics.push(0x3001)
  with_tool(() => {
    expect advised_ticks(report_on_dump(heap, "-w 16 -l {each(4, 64)} --mine Main")) == 42
  })
}

test "the links go to a keeper that the mark comes to late" with scenarios {
  var sample = Sample {}
  sample.add_list(sample.add(sample.add_list(none, "Entry", 1000), "Desk"), "Call", 500)
  for _ in 0..6 { sample.add_list(sample.add(none, "Desk"), "Call", 900) }

  // No link can get to that keeper any sooner, and the other lists end before it's reached.
  with_tool(() => {
    expect advised_ticks(report_on_listing(sample, "-w 64 -l 4 --mine Desk")) == 1000 + 1 + 100
  })
}

test "any lists are cut as well as they can be, beside and behind those with no keeper" (seed: u32)
    with scenarios {
  var rng = random.new(seed), sample = Sample {}
  (links, unkept) = (1 + rng.below(12), 1 + rng.below([50, 600][rng.below(2)]))
  for _ in 0..1 + rng.below(8) { sample.add_list(none, "Entry", unkept) }

  // Each has the number of objects before its keeper, and its own length.
  lists = List.filled_by(
    1 + rng.below(4),
    _ => (1 + rng.below([3, 400][rng.below(2)]), 20 + rng.below(600)),
  )
  for (before, length) in lists {
    sample.add_list(sample.add(sample.add_list(none, "Entry", before), "Desk"), "Call", length)
  }

  // No piece is shorter than a chain.
  var best = max(unkept, 1 + 16 + (lists.map(list => list.0).max() else 0))
  while lists.sum(((before, length)) => length.ceil_div(best - before - 1) - 1) > links {
    best += 1
  }

  with_tool(() => {
    ticks = advised_ticks(report_on_listing(sample, "-w 64 -l {links} --mine Desk"))
    expect 100 * ticks <= 101 * best
  })
}

test "a keeper at the end of a chain is itself linked to" with scenarios {
  var sample = Sample {}
  sample.add_list(sample.add_list(sample.add(none, "Desk"), "Desk.Page", 500), "Call", 500)
  with_tool(() => {
    expect advised_ticks(report_on_listing(sample, "-w 64 -l 1 --mine Desk")) == 1 + 1 + 500
  })
}

test "the objects between chains take no links, and don't hold them up" with scenarios {
  var sample = Sample {}
  var last = sample.add(none, "Desk")
  for _ in 0..64 {
    last = sample.add_list(sample.add_list(last, "Call", 16), "Gap", 15)
  }

  with_tool(() => {
    expect advised_ticks(report_on_listing(sample, "-w 64 -l 15 --mine Desk"))
      <= 1 + 64 * 31 / 16 + 15
  })
}

// Returns the lines of the table of fields, with one space between words.
fn expected_rows(chains: [KeptChain], all_idle: Int) -> List<Text> {
  rows = chains
    .filter(chain => chain.idle_ticks > 0.0)
    .group_by(chain => chain.field)
    .map(
      (field, group) => (
        group.sum(chain => chain.idle_ticks),
        group.size,
        group.sum(chain => chain.objects.size),
        copy field,
      )
    )
    .sorted_by(
      row => (-(share_of(row.0, all_idle).to_float() else panic("it's a number")), row.3[..])
    )
  shown = rows.filter(row => rows.all(other => row.0 >= other.0 / 1000.0)).first_items(10)
  var lines = shown.map(row => "{share_of(row.0, all_idle)}% {row.1} {row.2} {row.3}")
  others = rows.filter(row => not shown.has(row))
  if others.size > 0 {
    lines.push(
      "and {others.size.with_noun("more field", "more fields")} with {share_of(others.sum(row => row.0), all_idle)}% in all"
    )
  }

  lines
}

fn share_of(ticks: F64, all_idle: Int) -> Text { (100.0 * ticks / F64(all_idle)).to_fixed(1) }

// Returns the part of a report that comes before its fields and its advice.
fn up_to_chains(report: Str) -> List<Text> {
  report.split_text("\n\n").list().first_items(3).map(section => copy section)
}

// Checks a report with --mine against the one without it, and against the plain version's chains.
fn check_fields(report: Str, without: Str, chains: [KeptChain]) {
  expect up_to_chains(report) == up_to_chains(without)
  all_idle = number(table_under(report, "Marking")[0][3])
  expect table_under(report, "Where they").map(row => row.join(" "))
    == expected_rows(chains, all_idle)
}

// Checks the links of a report with --mine in the same way. `ordinary` lacks the soft references.
fn check_links(report: Str, without: Str, chains: [KeptChain], marked: Sample, ordinary: Sample) {
  workers = number(table_under(report, "Marking")[0][0])
  var linked = copy marked
  for at, (from, to) in links_in(report) {
    chain = chain_allowing(to, chains, ordinary) else panic("the link isn't allowed")
    row = table_under(report, "Recommended")[at]
    expect chain.keeper == from and row.join(" ").ends_with(" {chain.field}")
    expect chain.way.get((chain.way.find(from) else 0) + number(row[0])) == to
      and number(row[0]) > 1
    linked.link(from, to)
  }

  run = model.simulate_mark(linked, workers)
  for row in table_under(report, "Predicted") {
    expect row[2..5].map(number) == [run.ticks, run.busy, run.idle]
  }

  var moved = copy marked
  for (_, to) in links_in(without) {
    keeper = chain_allowing(to, chains, ordinary)?.keeper else return
    moved.link(keeper, to)
  }

  expect 100 * run.ticks <= 101 * model.simulate_mark(moved, workers).ticks
}

test "a listing's fields and links agree with the plain version's" (
  seed: u32,
  size: u8,
  workers: u8,
) with scenarios {
  sample = sample_of_mine(seed, size)
  (most, least) = (1 + Int(workers) % 40, [2, 3, 8, 20][Int(seed) / 3 % 4])
  chains = chains_of_mine(sample, most, least)
  with_tool(() => {
    write_file("heap", listing_of(sample))
    links = 1 + Int(size) % 9
    options = "heap -w {most} --min-chain {least} -l {links}"
    (report, without) = (run_command("{options} --mine my.").stdout, run_command(options).stdout)
    check_fields(report, without, chains)
    check_links(report, without, chains, sample, sample)
    expect links_in(report).size <= links
  })
}

test "a dump's fields and links agree with the plain version's" (seed: u32) with scenarios {
  var rng = random.new(seed)
  heap = random_java_heap(seed)
  mine: List<JavaClass> =
    JavaClass.all.filter(_ => rng.below(2) == 0) + [JavaClass.all[rng.below(2)]]
  marked = heap.sample(has_referents: true)
  chains = plain.kept_chains(marked, 6, 3, (from, to) => heap.field_between(from, to, mine))
  with_tool(() => {
    options = "-w 6 --min-chain 3 -l {[1, 3, 16][rng.below(3)]}"
    report =
      report_on_dump(heap, "{options} --mine {mine.map(class => class.readable()).join(",")}")
    without = report_on_dump(heap, options)
    check_fields(report, without, chains)
    check_links(report, without, chains, marked, heap.sample(has_referents: false))
  })
}

// Checks that a report with --every is the one without it, but for its part on shortcuts. Returns
// that part.
fn spaced_advice(options: Str, spacing: Int, input: Str = "") -> Text {
  without = run_command(options, input: input).stdout
  before = without.cut_text("Shortcut sets tried").0.cut_text("No shortcuts are").0
  result = run_command("{options} --every {spacing}", input: input)
  expect result.exit_code == 0 and result.stderr == ""
  result.stdout.strip_prefix(before) else panic("--every changed the report's first parts")
}

const log_of_40 = "root 1\n1 Log 100\n" + list_lines("Call", 100, 139)

const every_10_report = """
  The heap has 41 objects and 40 references, with 41 reachable from 1 root.
  Its depth is 41, so no number of workers can mark it more than 1.00x as fast as one.

  Marking it as it is:
    workers  ticks  busy  idle  speedup  in use
          1     41    41     0    1.00x  100.0%
          2     41    41    41    1.00x   50.0%
          4     41    41   123    1.00x   25.0%

  Chains responsible for the 123 idle ticks of 4 workers:
    share  shape        length  made of  starts at  held by
    97.6%  linked list      40  Call     100        1 Log

  Shortcut sets tried with 4 workers:
    links  ticks   gain
        3     11  3.73x

  Recommended: 3 shortcuts.
    steps bridged  from   to
               11  1 Log  110 Call
               21  1 Log  120 Call
               31  1 Log  130 Call

  Predicted gains with the recommended shortcuts:
    workers  ticks before  ticks after  busy  idle   gain
          1            41           41    41     0  1.00x
          2            41           21    41     1  1.95x
          4            41           11    41     3  3.73x

  """

test "--every tries a link at each multiple of its spacing" with scenarios {
  with_tool(() => {
    expect run_command("- -w 1,2,4 --every 10", input: log_of_40)
      == CommandResult { stdout: every_10_report }
  })
}

test "a spacing is a whole number from 1 to a billion" with scenarios {
  with_tool(() => {
    for spacing in [
      "0", "-1", "1000000001", "99999999999999999999", "2.5", "1e3", "5,000", "ten", "",
    ] {
      result = run_command("- --every={spacing}", input: log_of_40)
      expect result.exit_code == 2 and result.stdout == "" and result.stderr.contains("--every")
    }

    expect spaced_advice("-", 1, log_of_40).contains("Recommended: 39 shortcuts.")
  })
}

test "a spacing that no chain is long enough for says so" with scenarios {
  line = "No shortcuts are recommended: no chain is long enough for that spacing.\n"
  with_tool(() => {
    for spacing in [40, 1_000_000_000] {
      expect spaced_advice("- -w 4", spacing, log_of_40) == line
    }

    expect spaced_advice("- -l 0", 40, log_of_40) == line
    expect spaced_advice("pair", 1) == line
    expect spaced_advice("-", 1, "1 A") == ""  // There's nothing to mark.
  })
}

const no_gain_advice = """
  Shortcut sets tried with 1 worker:
    links  ticks   gain
        3     41  1.00x

  No shortcuts are recommended: no set that was tried gains over 1%.

  """

test "a spaced set is tried where no worker is idle, and isn't recommended" with scenarios {
  with_tool(() => {
    expect spaced_advice("- -w 1", 10, log_of_40) == no_gain_advice
  })
}

test "a spaced set that has more links than were allowed isn't tried" with scenarios {
  with_tool(() => {
    expect spaced_advice("- -l 2", 10, log_of_40)
      == "No shortcuts are recommended: that spacing takes 3 links, but --links allows 2.\n"
    expect spaced_advice("-", 1, log_of_120)
      == "No shortcuts are recommended: that spacing takes 119 links, but --links allows 64.\n"
    expect spaced_advice("- -l 3", 10, log_of_40).contains("Recommended: 3 shortcuts.")
  })
}

const last_object_advice = """
  Shortcut sets tried with 4 workers:
    links  ticks   gain
        1     21  1.05x

  Recommended: 1 shortcut.
    steps bridged  from   to
               21  1 Log  220 Note

  Predicted gains with the recommended shortcuts:
    workers  ticks before  ticks after  busy  idle   gain
          4            22           21    42    42  1.05x

  """

test "a chain needs one more object than the spacing" with scenarios {
  input = "root 1\n1 Log 100 200\n" + list_lines("Call", 100, 119) + list_lines("Note", 200, 220)
  with_tool(() => {
    expect spaced_advice("- -w 4", 20, input) == last_object_advice
  })
}

const four_chains_advice = """
  Shortcut sets tried with 8 workers:
    links  ticks   gain
        8     15  2.53x

  Recommended: 8 shortcuts.
    steps bridged  from      to
                8  2 Router  207 Handler
                9  1 Log     108 Call
                9  1 Log     139 Call
               16  2 Router  215 Handler
               17  1 Log     116 Call
               17  1 Log     131 Call
               26  2 Router  308 Hop
               34  2 Router  316 Hop

  Predicted gains with the recommended shortcuts:
    workers  ticks before  ticks after  busy  idle   gain
          2            50           44    87     1  1.14x
          8            38           15    87    33  2.53x

  """

test "spaced links are in the order in which the mark finds their targets" with scenarios {
  var input = "root 1 2\n1 Log 100 147\n2 Router 200\n" + two_way_lines("Call", 100, 147)
  for at in 200..216 { input.add("{at} {["Stage", "Handler"][at % 2]} {at + 1}\n") }
  input.add("216 Stage 300\n" + list_lines("Hop", 300, 319))
  with_tool(() => {
    expect spaced_advice("- -w 2,8", 8, input) == four_chains_advice
  })
}

const two_desks_advice = """
  Shortcut sets tried with 8 workers:
    links  ticks   gain
        4     16  2.19x

  Recommended: 4 shortcuts.
    steps bridged  from         to             field
               13  3 acme.Desk  212 jdk.Entry  acme.Desk#2
               14  3 acme.Desk  112 jdk.Node   acme.Desk#1
               14  4 acme.Desk  312 jdk.Node   acme.Desk#1
               26  3 acme.Desk  124 jdk.Node   acme.Desk#1

  Predicted gains with the recommended shortcuts:
    workers  ticks before  ticks after  busy  idle   gain
          8            35           16    79    49  2.19x

  """

test "with --mine, spaced links start at their keepers" with scenarios {
  input = "root 1\n1 jdk.Loader 2\n2 jdk.Map 3 4\n3 acme.Desk 5 200\n4 acme.Desk 6\n"
    + "5 jdk.List 100\n6 jdk.List 300\n"
    + list_lines("jdk.Node", 100, 130)
    + list_lines("jdk.Entry", 200, 217)
    + list_lines("jdk.Node", 300, 323)
  with_tool(() => {
    expect spaced_advice("- -w 8 --mine acme.", 12, input) == two_desks_advice
  })
}

const close_advice = """
  Shortcut sets tried with 4 workers:
    links  ticks   gain
        2      6  2.17x

  Recommended: 2 shortcuts.
    steps bridged  from   to
                5  1 Log  104 Call
                9  1 Log  108 Call

  Predicted gains with the recommended shortcuts:
    workers  ticks before  ticks after  busy  idle   gain
          4            13            6    18     6  2.17x

  """

test "a spacing may be under --min-chain, but only chains get links" with scenarios {
  input = "root 1\n1 Log 100 200\n" + list_lines("Call", 100, 111) + list_lines("Note", 200, 204)
  with_tool(() => {
    expect spaced_advice("- -w 4 --min-chain 6", 4, input) == close_advice
  })
}

test "a softly held list gets no spaced links, and doesn't stop another from getting its own"
    with scenarios {
  var heap = list_behind(:soft)
  options = each("-w 16 -l 3", "-w 16 -l 3 --mine Main")
  with_tool(() => {
    expect report_on_dump(heap, "{options} --every 10")
      .ends_with("\nNo shortcuts are recommended: no object at that spacing may have a link.\n")

    heap.add_list(0x3001, 120)
    heap.statics.push(0x3001)
    expect links_in(report_on_dump(heap, "{options} --every 30"))
      == [(0x101, 0x3001 + 30), (0x101, 0x3001 + 60), (0x101, 0x3001 + 90)]
  })
}

test "keepers that are softly held get spaced links, and are only checked until there are too many"
    with scenarios {
  var heap = JavaHeap {}
  for head in 0x1000..0x1000 + 40 * 64 by 64 {
    heap.statics.push(head)
    heap.add(head, :soft, head + 1)
    heap.add(head + 1, :cached, 0, head + 2)
    heap.add_list(head + 2, 60)
  }

  options = "-w 1000 --mine Cached --every 30"
  with_tool(() => {
    expect links_in(report_on_dump(heap, "{options} -l 40"))
      == heap.statics.map(head => (head + 1, head + 32))
    expect report_on_dump(heap, "{options} -l 39")
      .ends_with("takes 40 links, but --links allows 39.\n")
    expect report_on_dump(heap, "{options} -l 8")
      .ends_with("takes at least 32 links, but --links allows 8.\n")
  })
}

// A link that a spacing calls for. Any of `starts` would do, and `field` is empty without --mine.
data SpacedLink { starts: List<Int>, to: Int, steps: Int, field: Text = "" }

// Takes the plain version's links, and returns those that some root may have.
fn spaced_from_roots(
  blind: [plain.Link],
  chains: [KeptChain],
  ordinary: Sample,
) -> List<SpacedLink> {
  kept = Map.of(ordinary.roots, root => (root, Set.of(kept_by(ordinary, [root]))))
  blind.filter_map(link => {
    owners = kept.filter_map((root, objects) => if objects.has(link.to) { root } else { none })
    if owners.is_empty() { return none }
    chain = chains.first_where(each => each.objects.has(link.to)) else panic("it's in a chain")
    is_past_referent = List
      .filled_by(
        link.steps,
        at => ordinary.objects[chain.way[at]].references.has(chain.way[at + 1]),
      )
      .has(false)
    starts: List<Int> = if is_past_referent { owners } else { [link.from] }
    SpacedLink { starts, to: link.to, steps: link.steps }
  })
}

// Likewise returns those that their keepers may have.
fn spaced_from_keepers(
  blind: [plain.Link],
  chains: [KeptChain],
  ordinary: Sample,
) -> List<SpacedLink> {
  blind.filter_map(link => {
    chain = try chain_allowing(link.to, chains, ordinary)
    keeper = try chain.keeper
    steps = link.steps - try chain.way.find(keeper)
    if steps == 1 { return none }
    SpacedLink { starts: [keeper], to: link.to, steps, field: chain.field }
  })
}

// Checks the part on shortcuts of a report with --every, for one number of workers. `blind` has a
// link for every target, and `wanted` has those that are allowed.
fn check_spaced(
  advice: Str,
  blind: [plain.Link],
  wanted: [SpacedLink],
  marked: Sample,
  workers: Int,
  links: Int,
) {
  if wanted.is_empty() or wanted.size > links {
    why = if blind.is_empty() {
      "no chain is long enough for that spacing"
    } else if wanted.is_empty() {
      "no object at that spacing may have a link"
    } else {
      "that spacing takes {wanted.size.with_noun("link", "links")}, but --links allows {links}"
    }

    expect advice.replace(",", "") == "No shortcuts are recommended: {why.replace(",", "")}.\n"
    return
  }

  [tried] = table_under(advice, "Shortcut sets") else panic("just one set is tried")
  (ticks, before) = (number(tried[1]), model.simulate_mark(marked, workers).ticks)
  (rows, ends) = (table_under(advice, "Recommended"), links_in(advice))
  expect number(tried[0]) == wanted.size
  if 100 * before <= 101 * ticks {
    expect rows.is_empty() and advice.ends_with("no set that was tried gains over 1%.\n")
  } else {
    expect ends.map(link => link.1) == wanted.map(link => link.to)
      and advised_ticks(advice) == ticks
  }

  var linked = copy marked
  for at, link in wanted {
    if ends.get(at) is some((from, _)) {
      expect link.starts.has(from) and number(rows[at][0]) == link.steps
      expect rows[at].join(" ").ends_with(link.field)
      linked.link(from, link.to)
    } else {
      // A set that isn't recommended isn't listed, so a choice of roots can't be told.
      [from] = link.starts else return
      linked.link(from, link.to)
    }
  }

  expect ticks == model.simulate_mark(linked, workers).ticks
}

test "a listing's spaced links agree with the plain version's" (seed: u32, size: u8)
    with scenarios {
  var rng = random.new(seed)
  sample = sample_of_mine(seed, size)
  (workers, least) = (1 + rng.below(40), [2, 3, 8, 20][rng.below(4)])
  (spacing, links) = (1 + rng.below([4, 60][rng.below(2)]), [rng.below(10), 5000][rng.below(2)])
  blind = plain.spaced_links(sample, spacing, least)
  chains = chains_of_mine(sample, workers, least)
  with_tool(() => {
    write_file("heap", listing_of(sample))
    options = "heap -w {workers} --min-chain {least} -l {links}"
    for (mine, wanted) in [
      ("", spaced_from_roots(blind, chains, sample)),
      (" --mine my.", spaced_from_keepers(blind, chains, sample)),
    ] {
      check_spaced(spaced_advice(options + mine, spacing), blind, wanted, sample, workers, links)
    }
  })
}

test "a dump's spaced links agree with the plain version's" (seed: u32) with scenarios {
  var rng = random.new(seed)
  heap = random_java_heap(seed)
  mine: List<JavaClass> =
    JavaClass.all.filter(_ => rng.below(2) == 0) + [JavaClass.all[rng.below(2)]]
  (marked, ordinary) = (heap.sample(has_referents: true), heap.sample(has_referents: false))
  (spacing, links) = (1 + rng.below([4, 20][rng.below(2)]), [rng.below(10), 500, 500][rng.below(3)])
  blind = plain.spaced_links(marked, spacing, 3)
  chains = plain.kept_chains(marked, 6, 3, (from, to) => heap.field_between(from, to, mine))
  with_tool(() => {
    write_file("heap.hprof", heap.dump())
    options = "heap.hprof -w 6 --min-chain 3 -l {links}"
    advice = spaced_advice(options, spacing)
    check_spaced(advice, blind, spaced_from_roots(blind, chains, ordinary), marked, 6, links)

    prefixes = mine.map(class => class.readable()).join(",")
    my_advice = spaced_advice("{options} --mine {prefixes}", spacing)
    check_spaced(my_advice, blind, spaced_from_keepers(blind, chains, ordinary), marked, 6, links)
  })
}

test "a wide passage is bridged beside a list with no keeper that crosses it" with scenarios {
  var sample = Sample {}
  last = sample.add_list(none, "Entry", 1002)
  first = sample.add_passage(sample.add(none, "Desk"), 12, 1000)
  for row in 0..1000 {
    sample.link(last - 999 + row, first + 12 * max(row - 1, 0))
    sample.link(first + 12 * row, last - 999 + row)
  }

  with_tool(() => {
    report = report_on_listing(sample, "-w 200 -l 3 --mine Desk")
    expect advised_ticks(report) <= 11 * 250 / 10
  })
}

const two_lists_report = """
  The heap has 82 objects and 153 references, with 79 reachable from 1 root.
  Its depth is 75, so no number of workers can mark it more than 1.05x as fast as one.

  Marking it as it is:
    workers  ticks  busy  idle  speedup  in use
          4     75    79   221    1.05x   26.3%

  Chains responsible for the 221 idle ticks of 4 workers:
    share  shape        length  made of  starts at  held by
    67.9%  linked list      50  Node     0x1031     0x1032 java.lang.ref.SoftReference
    25.8%  linked list      20  Node     0x1047     0x1048 Cached
    The chain at 0x1031 is held only by a soft or finalizer reference.
    The chain at 0x1047 is held only by a soft or finalizer reference.

  Where they are in your code:
    share  chains  objects  field
    93.7%       2       70  Cached.other

  Shortcut sets tried with 4 workers:
    links  ticks   gain
        1     56  1.34x

  Recommended: 1 shortcut.
    steps bridged  from           to           field
               20  0x1048 Cached  0x1034 Node  Cached.other

  Predicted gains with the recommended shortcuts:
    workers  ticks before  ticks after  busy  idle   gain
          4            75           56    79   145  1.34x

  """

test "a softly held keeper's list gets its link, though it ends at a longer soft one"
    with scenarios {
  var heap = JavaHeap { statics: [0x1049] }
  for node in 0x1000..0x1048 {
    heap.add(node, :node, if node > 0x1000 { node - 1 } else { 0 })
  }

  heap.add(0x1032, :soft, 0x1031)
  heap.add(0x1033, :cached, 0, 0x1032)
  heap.add(0x1048, :cached, 0, 0x1047)
  heap.add(0x1049, :soft, 0x1048)
  with_tool(() => {
    expect report_on_dump(heap, "-w 4 -l 1 --mine Cached") == two_lists_report
  })
}

test "a list gets its best link, whatever soft ones are above, below and beside it" (seed: u32)
    with scenarios {
  var rng = random.new(seed), heap = JavaHeap {}, top = 0
  is_two_way = rng.below(2) == 0
  (below, above, beside) =
    (rng.below([3, 40][rng.below(2)]), rng.below([1, 3][rng.below(2)]), rng.below(4))
  for _ in 0..below {
    top = heap.add_desk(:softly, 20 + rng.below(200 / below), is_two_way, top).0
  }

  hold = [Hold.ordinarily, :both_ways][rng.below(2)]
  (keeper, own) = heap.add_desk(hold, 40 + rng.below(60), false, top)
  top = keeper
  for _ in 0..above {
    top = heap.add_desk(:softly, 20 + rng.below(200), is_two_way, top).0
  }

  heap.add(0x201, [JavaClass.soft, :node][rng.below(2)], top)
  heap.statics.push(0x201)
  for _ in 0..beside {
    heap.statics.push(heap.add_desk(:softly, 20 + rng.below(200), is_two_way, 0).0)
  }

  marked = heap.sample(has_referents: true)
  with_tool(() => {
    ticks = advised_ticks(report_on_dump(heap, "-w 16 -l {1 + rng.below(4)} --mine Cached"))
    for target in own {
      var linked = copy marked
      linked.link(keeper, target)
      expect 100 * ticks <= 101 * model.simulate_mark(linked, 16).ticks
    }
  })
}

test "a keeper far down a list doesn't get the links that the list needs" with scenarios {
  var heap = JavaHeap { statics: [0x201, 0x202] }
  heap.add(0x201, :soft, heap.add_desk(:ordinarily, 1153, false, 0).0)
  heap.add(0x203, :soft, heap.add_desk(:ordinarily, 339, false, 0).0)
  calls = heap.add_calls(0x2000, 322)
  heap.add(0x202, :cached, 0, calls[0])
  heap.add(0x2002, :node, 0x2001, 0x203)
  heap.add(0x2000, :node, 0x3000)
  heap.add_list(0x3000, 161)
  with_tool(() => {
    expect advised_ticks(report_on_dump(heap, "-w 256 -l 4 --mine Cached")) <= 350
  })
}

const over_budget_report = """
  The heap has 52 objects and 51 references, with 52 reachable from 1 root.
  Its depth is 52, so no number of workers can mark it more than 1.00x as fast as one.

  Marking it as it is:
    workers  ticks  busy  idle  speedup  in use
          4     52    52   156    1.00x   25.0%

  Chains responsible for the 156 idle ticks of 4 workers:
    share  shape        length  made of  starts at  held by
    98.1%  linked list      51  Call     100        1 Log

  No shortcuts are recommended: that spacing takes 5 links, but --links allows 4.

  """

test "a spacing that takes one link too many leaves the rest of the report" with scenarios {
  input = "root 1\n1 Log 100\n" + list_lines("Call", 100, 150)
  with_tool(() => {
    expect run_command("- -w 4 -l 4 --every 10", input: input)
      == CommandResult { stdout: over_budget_report }
  })
}

const barred_report = """
  The heap has 34 objects and 57 references, with 30 reachable from 1 root.
  Its depth is 27, so no number of workers can mark it more than 1.11x as fast as one.

  Marking it as it is:
    workers  ticks  busy  idle  speedup  in use
          4     27    30    78    1.11x   27.8%

  Chains responsible for the 78 idle ticks of 4 workers:
    share  shape        length  made of  starts at  held by
    92.3%  linked list      25  Node     0x1018     0x1019 java.lang.ref.SoftReference
    The chain at 0x1018 is held only by a soft or finalizer reference.

  No shortcuts are recommended: no object at that spacing may have a link.

  """

test "a spacing whose targets are all softly held says so" with scenarios {
  var heap = JavaHeap { statics: [0x1019] }
  heap.add_backward_list(0x1000, 25)
  heap.add(0x1019, :soft, 0x1018)
  with_tool(() => {
    expect report_on_dump(heap, "-w 4 --every 8") == barred_report
  })
}
