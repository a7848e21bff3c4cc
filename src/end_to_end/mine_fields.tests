// Tests the table of fields that --mine adds to the report.
import server/scenarios { CommandResult, run_command, write_file }
import ../dumps { class_with, dump_of, instance_of, node_records }
import ../main { with_tool }
import ./listings { list_lines, two_way_lines }

const desks_report = """
  The heap has 139 objects and 217 references, with 139 reachable from 1 root.
  Its depth is 32, so no number of workers can mark it more than 4.34x as fast as one.

  Marking it as it is:
    workers  ticks  busy  idle  speedup  in use
          8     32   139   117    4.34x   54.3%

  Chains responsible for the 117 idle ticks of 8 workers:
    share  shape        length  made of      starts at  held by
    52.9%  linked list      30  util.Entry   400        4 util.Log
    13.3%  linked list      24  jdk.Cleaner  300        3 acme.Call[]
     6.7%  linked list      20  jdk.Node     100        7 jdk.List
     5.8%  linked list      20  jdk.Node     139        7 jdk.List
     4.5%  linked list      18  jdk.Node     200        8 jdk.List
     4.0%  linked list      18  jdk.Node     235        8 jdk.List

  Where they are in your code:
    share  chains  objects  field
    52.9%       1       30  util.Log#2
    21.0%       4       76  acme.Desk#2
    13.3%       1       24  (not in your code)

  No shortcuts are recommended: no set was found that makes the heap shallower.

  """

test "the chains are added up by field" with scenarios {
  input = "root 1\n1 jdk.Loader 2 3 4\n2 acme.Registry 5 6\n3 acme.Call[] 300\n"
    + "4 util.Log 9 400 400\n5 acme.Desk 9 7\n6 acme.Desk 9 8\n"
    + "7 jdk.List 100 139\n8 jdk.List 200 235\n9 jdk.String\n"
    + two_way_lines("jdk.Node", 100, 139)
    + two_way_lines("jdk.Node", 200, 235)
    + list_lines("jdk.Cleaner", 300, 323)
    + list_lines("util.Entry", 400, 429)
  with_tool(() => {
    expect run_command("- -w 8 -l 0 --mine acme.,util.Log", input: input)
      == CommandResult { stdout: desks_report }
  })
}

const hub_report = """
  The heap has 200 objects and 198 references, with 200 reachable from 2 roots.
  Its depth is 22, so no number of workers can mark it more than 9.09x as fast as one.

  Marking it as it is:
    workers  ticks  busy  idle  speedup  in use
         16     22   200   152    9.09x   56.8%

  Chains responsible for the 152 idle ticks of 16 workers:
    share  shape           length  made of                        starts at  held by
    59.1%  narrow passage      22  acme.Stage, acme.Handler, ...  2          a root
     3.5%  linked list         16  jdk.Node                       100        1 acme.Hub
     3.3%  linked list         16  jdk.Node                       200        1 acme.Hub
     3.3%  linked list         16  jdk.Node                       300        1 acme.Hub
     3.3%  linked list         16  jdk.Node                       400        1 acme.Hub
     3.3%  linked list         16  jdk.Node                       500        1 acme.Hub
     3.3%  linked list         16  jdk.Node                       600        1 acme.Hub
     3.3%  linked list         16  jdk.Node                       700        1 acme.Hub
     3.3%  linked list         16  jdk.Node                       800        1 acme.Hub
     3.3%  linked list         16  jdk.Node                       900        1 acme.Hub
    and 2 more chains, with 6.7% in all

  Where they are in your code:
    share  chains  objects  field
    59.1%       1       22  acme.Pipeline#2
     3.5%       1       16  acme.Hub#1
     3.3%       1       16  acme.Hub#10
     3.3%       1       16  acme.Hub#11
     3.3%       1       16  acme.Hub#2
     3.3%       1       16  acme.Hub#3
     3.3%       1       16  acme.Hub#4
     3.3%       1       16  acme.Hub#5
     3.3%       1       16  acme.Hub#6
     3.3%       1       16  acme.Hub#7
    and 2 more fields, with 6.7% in all

  No shortcuts are recommended: no set was found that makes the heap shallower.

  """

test "fields that show the same share are in order of name, and ten are shown" with scenarios {
  var input = "root 1 2\n1 acme.Hub 100 200 300 400 500 600 700 800 900 1000 1100\n"
  for list in 1..=11 {
    input.add(list_lines("jdk.Node", 100 * list, 100 * list + 15))
  }

  input.add("2 jdk.Thread 3\n3 acme.Pipeline 9 2000\n9 jdk.String\n2019 acme.Handler\n")
  for at in 2000..2019 {
    input.add("{at} acme.{["Stage", "Handler"][at % 2]} {at + 1}\n")
  }

  with_tool(() => {
    expect run_command("- -w 16 -l 0 --mine acme.", input: input)
      == CommandResult { stdout: hub_report }
  })
}

test "a field with under a thousandth of the largest share is only summed up" with scenarios {
  input = "root 1\n1 Hub 100 200\n" + list_lines("A", 100, 119) + list_lines("B", 200, 2199)
  with_tool(() => {
    expect run_command("- --mine Hub", input: input).stdout
      .contains("    2,000  Hub#2\n  and 1 more field, with 0.0% in all\n\n")
  })
}

const registry_report = """
  The heap has 106 objects and 205 references, with 106 reachable from 1 root.
  Its depth is 42, so no number of workers can mark it more than 2.52x as fast as one.

  Marking it as it is:
    workers  ticks  busy  idle  speedup  in use
          8     42   106   230    2.52x   31.5%

  Chains responsible for the 230 idle ticks of 8 workers:
    share  shape        length  made of         starts at  held by
    71.8%  linked list      40  java.util.Node  0x2001     0x201 com.acme.Desk
    12.1%  linked list      24  java.util.Node  0x1001     0x101 class com.acme.Registry
     7.2%  linked list      20  java.util.Node  0x3001     0x201 com.acme.Desk
     4.8%  linked list      17  java.util.Node  0x4001     0x101 class com.acme.Registry

  Where they are in your code:
    share  chains  objects  field
    71.8%       1       40  com.acme.Desk.history
    12.1%       1       24  static com.acme.Registry.audit
     7.2%       1       20  com.acme.Desk.waiting
     4.8%       1       17  (not in your code)

  No shortcuts are recommended: no set was found that makes the heap shallower.

  """

test "a dump's fields go by their names" with scenarios {
  names: List<Str> = [
    "com/acme/Registry", "java/util/Node", "org/lib/Staffed", "com/acme/Desk", "next", "waiting",
    "unset", "history", "spare", "desk", "audit", "<resolved_references>",
  ]
  records = concat([
    class_with(0x101, [0, 0], [(9, 0), (10, 0x201), (11, 0x1001), (12, 0x4001)], []),
    class_with(0x102, [0, 0], [], [5]),
    class_with(0x103, [0, 0], [], [6]),
    class_with(0x104, [0x103, 0], [], [7, 8]),
    instance_of(0x104, 0x201, [0, 0x2001, 0x3001]),
    node_records(0x1001, 24) + node_records(0x2001, 40),
    node_records(0x3001, 20) + node_records(0x4001, 17),
  ])

  with_tool(() => {
    write_file("heap.hprof", dump_of(names, 4, records))
    expect run_command("heap.hprof -w 8 -l 0 --mine com.acme.")
      == CommandResult { stdout: registry_report }
  })
}
