// These tests run the real main on a simulated machine.
import random
import server/scenarios { CommandResult, run_command, write_file }
import ./dumps { JavaClass, JavaHeap, random_java_heap }
import ./model
import ./plain
import ./samples { Sample, random_sample }

// Returns the lines for a list of objects at these addresses.
fn list_lines(class: Str, first: Int, last: Int) -> Text {
  var text = ""
  for address in first..last { text.add("{address} {class} {address + 1}\n") }
  "{text}{last} {class}\n"
}

const pair = "root 1\n1 Log 2\n2 Call\n3 Garbage 1\n"

const pair_report = """
  The heap has 3 objects and 2 references, with 2 reachable from 1 root.
  Its depth is 2, so no number of workers can mark it more than 1.00x as fast as one.

  Marking it as it is:
    workers  ticks  busy  idle  speedup  in use
          1      2     2     0    1.00x  100.0%
          4      2     2     6    1.00x   25.0%

  No long chain causes idle ticks with 4 workers.

  No shortcuts are recommended: no set was found that makes the heap shallower.

  """

fn with_tool(scene: fn()) {
  scenarios.run(main, autostart: false, files: [("pair", pair)], scene)
}

test "a snapshot comes from a file or from standard input" with scenarios {
  with_tool(() => {
    expect run_command("pair -w 4,1,4") == CommandResult { stdout: pair_report }
    expect run_command("-", input: pair) == run_command("pair")
  })
}

test "a snapshot that's invalid or missing is refused" with scenarios {
  with_tool(() => {
    expect run_command("-", input: "1 A\n2\n") == CommandResult {
      exit_code: 1,
      stderr: "markers: line 2: expected a class name after the address\n",
    }

    expect run_command("-", input: "1 A 2") == CommandResult {
      exit_code: 1,
      stderr: "markers: the snapshot refers to 2, but has no object there\n",
    }

    expect run_command("x")
      == CommandResult { exit_code: 2, stderr: "markers: \"x\": no such file or folder\n" }
  })
}

test "a heap with no roots has nothing to mark" with scenarios {
  with_tool(() => {
    expect run_command("-", input: "1 A").stdout
      == "The heap has 1 object and 0 references, with 0 reachable from 0 roots.\n"
        + "There's nothing to mark.\n"
  })
}

test "a number of workers is from 1 to a billion" with scenarios {
  with_tool(() => {
    for workers in ["0", "2,", "two", "1000000001"] {
      result = run_command("pair --workers={workers}")
      expect result.exit_code == 2 and result.stderr.contains("must be numbers from 1")
    }

    expect run_command("pair -w 1000000000").stdout.contains("1,999,999,998")
  })
}

const chains_section = """
  Chains responsible for the 78 idle ticks of 4 workers:
    share  shape           length  made of           starts at  held by
    76.9%  linked list         20  Call              10         6 Log
    23.1%  narrow passage       6  Stage, Link, ...  1          a root
  """

test "the report names each chain and its holder" with scenarios {
  input = "root 1\n1 Stage 2\n2 Link 3\n3 Stage 4\n4 Link 5\n5 Stage 6\n6 Log 10\n"
    + list_lines("Call", 10, 29)
  with_tool(() => {
    expect run_command("- -w 4 --min-chain 5", input: input).stdout.contains(chains_section)
    expect run_command("- --min-chain 1", input: input).exit_code == 2
  })
}

test "chains past the tenth are summed up, and a class can't control the terminal" with scenarios {
  var input = ""
  for list in 0..12 {
    input.add("root {list * 100}\n" + list_lines("A\u{1b}[2J", list * 100, list * 100 + 19))
  }

  with_tool(() => {
    output = run_command("-", input: input).stdout
    expect output.contains("  and 2 more chains, with 16.7% in all\n") and not output.has(0x1b)
  })
}

const log = "root 1\n1 Log 100\n" + list_lines("Call", 100, 219)

const advice_sections = """
  Shortcut sets tried with 4 workers:
    links  ticks   gain
        1     61  1.98x
        3     31  3.90x
        7     31  3.90x

  Recommended: 3 shortcuts.
    steps bridged  from   to
               31  1 Log  130 Call
               61  1 Log  160 Call
               91  1 Log  190 Call

  Predicted gains with the recommended shortcuts:
    workers  ticks before  ticks after  busy  idle   gain
          1           121          121   121     0  1.00x
          4           121           31   121     3  3.90x

  """

test "the fewest links that get the gain are recommended" with scenarios {
  with_tool(() => {
    expect run_command("- -w 1,4 -l 7 --min-chain 2", input: log).stdout.ends_with(advice_sections)
  })
}

test "nothing is recommended if nothing is gained, or no link is allowed" with scenarios {
  with_tool(() => {
    expect run_command("- -w 1", input: log).stdout.ends_with("tried gains over 1%.\n")
    expect run_command("- -l 0", input: log).stdout.ends_with("makes the heap shallower.\n")
    expect run_command("- -l -1", input: log).exit_code == 2
  })
}

test "a dump is told from a listing by its first bytes" with scenarios {
  with_tool(() => {
    expect run_command("-", input: "JAVA PROFILE 1.0.2")
      == CommandResult { exit_code: 1, stderr: "markers: byte 17: the dump ends too soon\n" }
  })
}

const dump_header = "JAVA PROFILE 1.0.2\0\0\0\0\u{4}" + "\0".repeat(8)

fn record(tag: Str, body: Str) -> Text { tag + "\0".repeat(7) + "{Char(u8(body.size))}{body}" }

const dangling_root = "\u{5}\0\0\0\u{10}"
const empty_array = "\u{23}\0\0\0\u{20}" + "\0".repeat(8) + "\u{8}"

test "a snapshot with no objects is refused" with scenarios {
  refusal = CommandResult { exit_code: 1, stderr: "markers: the snapshot has no objects\n" }
  snapshots: List<Text> = [
    "",
    "# exported at noon\n\n",
    dump_header + record("\u{1c}", "") + record("\u{2c}", ""),
    dump_header + record("\u{c}", dangling_root),
  ]

  with_tool(() => {
    for snapshot in snapshots {
      write_file("heap", snapshot)
      expect run_command("heap") == refusal
      expect run_command("-", input: snapshot) == refusal
    }
  })
}

test "any other error comes before a lack of objects" with scenarios {
  with_tool(() => {
    expect run_command("-", input: "root 1\n").stderr.contains("refers to 1, but has no object")
    expect run_command("-", input: "x\n").stderr.contains("line 1: expected an address")
    expect run_command("-", input: dump_header).stderr.contains("the file has no heap in it")
    expect run_command("- -w 0", input: "").exit_code == 2
  })
}

test "the report counts what a dump refers to and lacks" with scenarios {
  dump = dump_header + record("\u{c}", dangling_root + empty_array)
  with_tool(() => {
    expect run_command("-", input: dump).stdout
      == "The heap has 1 object and 0 references, with 0 reachable from 0 roots.\n"
        + "That leaves out 1 reference to objects that the snapshot lacks.\n"
        + "There's nothing to mark.\n"
  })
}

fn listing_of(sample: Sample) -> Text {
  var text = sample.roots.map(root => "root {root}\n").join("")
  for address, object in sample.objects {
    text.add("{address} {object.class}{object.references.map(target => " {target}").join("")}\n")
  }

  text
}

// Returns the cells of the table under a title, or no rows if the report has no such section.
fn table_under(report: Str, title: Str) -> List<List<Text>> {
  section =
    report.split_text("\n\n").first_where(section => section.starts_with(title)) else return []
  section.lines()[2..].map(line => line.words().map(word => word.replace(",", "")))
}

fn number(cell: Str) -> Int { cell.to_int() else panic("the cell isn't a number") }

// Checks the printed numbers against the model, which is given the printed links. Returns the ticks
// that 8 workers take with them.
fn checked_ticks(sample: Sample, links: u8) -> Int {
  result = run_command("- -w 8,2,3 --min-chain 3 -l {links}", input: listing_of(sample))
  expect result.exit_code == if sample.objects.is_empty() { 1 } else { 0 }
  counts = [2, 3, 8]
  before = counts.map(workers => model.simulate_mark(sample, workers))
  if before[2].ticks == 0 { return 0 }

  unlinked = table_under(result.stdout, "Marking")
  expect unlinked.size == counts.size
  for row, run in before {
    expect unlinked[row][..4].map(number) == [counts[row], run.ticks, run.busy, run.idle]
  }

  shortcuts = table_under(result.stdout, "Recommended")
  if shortcuts.is_empty() { return before[2].ticks }

  var linked = copy sample
  for row in shortcuts {
    (from, to) = (number(row[1]), number(row[3]))
    expect sample.roots.has(from) and model.reachable(Sample { ..sample, roots: [from] }).has(to)
    linked.link(from, to)
  }

  after = counts.map(workers => model.simulate_mark(linked, workers))
  expect shortcuts.size <= links and after[2].ticks < before[2].ticks
  expect model.reachable(linked) == model.reachable(sample)
  expect table_under(result.stdout, "Shortcut sets tried with 8 workers")
    .any(row => row[..2].map(number) == [shortcuts.size, after[2].ticks])

  gains = table_under(result.stdout, "Predicted")
  expect gains.size == counts.size
  for row, run in after {
    expect gains[row][..5].map(number)
      == [counts[row], before[row].ticks, run.ticks, run.busy, run.idle]
  }

  after[2].ticks
}

test "the printed links give the printed gains" (seed: u32, size: u8, links: u8) with scenarios {
  with_tool(() => { _ = checked_ticks(random_sample(seed, size), links) })
}

test "a passage that's two objects wide is bridged" with scenarios {
  var sample = Sample {}
  root = sample.add(none, "App")
  var left = sample.add(root, "Left"), right = sample.add(root, "Right")
  for _ in 0..200 {
    (left, right) = (sample.add(left, "Left"), sample.add(right, "Right"))
    sample.link(left, right)
  }

  // After the root's tick, all 8 workers are busy until the end.
  with_tool(() => { expect checked_ticks(sample, 8) == 1 + 402.ceil_div(8) })
}

fn passage(strands: Int, rows: Int) -> Sample {
  var sample = Sample {}
  sample.add_passage(sample.add(none, "App"), strands, rows)
  sample
}

// Returns how long the mark is for someone who takes the report's advice.
fn advised_ticks(sample: Sample, workers: Int, links: Int) -> Int {
  report = run_command("- -w {workers} -l {links}", input: listing_of(sample)).stdout
  if table_under(report, "Predicted").first() is some(row) { return number(row[2]) }
  number(table_under(report, "Marking")[0][1])
}

test "a wide passage is bridged with fewer links than it has strands" with scenarios {
  set_time_limit(120s)
  with_tool(() => {
    expect advised_ticks(passage(12, 2000), 32, 8) <= 829
    expect advised_ticks(passage(2, 30_000), 32, 1) <= 16_502
    expect advised_ticks(passage(8, 5000), 64, 8) <= 696
  })
}

test "any passage does about as well as with links spaced evenly down a strand" (seed: u32)
    with scenarios {
  set_time_limit(120s)
  var rng = random.new(seed)
  (strands, rows, links) = (2 + rng.below(15), 1000 + rng.below(100), 1 + rng.below(16))
  workers = 1 + rng.below([20, 100, 500][rng.below(3)])

  var spaced = passage(strands, rows)
  for link in 1..=links { spaced.link(0, 1 + link * rows / (links + 1) * strands) }
  with_tool(() => {
    expect 10 * advised_ticks(passage(strands, rows), workers, links)
      <= 11 * model.simulate_mark(spaced, workers).ticks
  })
}

test "two wide passages and a list share the links" with scenarios {
  var sample = passage(12, 1000)
  sample.add_passage(0, 5, 2000)
  sample.add_list(0, "Call", 1500)

  // Pieces of 500 take 1, 3 and 2 links, and a mark takes 11 more ticks to cross the wider passage.
  with_tool(() => { expect advised_ticks(sample, 200, 6) == 1 + 500 + 11 })
}

test "a class with a very long name doesn't swell the report" with scenarios {
  input = "root 1\n1 {"é".repeat(50_000)} 100\n" + list_lines("Call", 100, 1099)
  with_tool(() => {
    output = run_command("-", input: input).stdout
    expect output.contains("Recommended") and output.size < input.size
    expect output.contains(" 1 {"é".repeat(500)}...  ")
  })
}

fn report_on(heap: JavaHeap, options: Str) -> Text {
  write_file("heap.hprof", heap.dump())
  result = run_command("heap.hprof {options}")
  expect result.exit_code == 0
  result.stdout
}

// A static field holds a reference object, whose referent is a list.
fn list_behind(class: JavaClass) -> JavaHeap {
  var heap = JavaHeap { statics: [0x201] }
  heap.add(0x201, class, 0x1001)
  heap.add_list(0x1001, 40)
  heap
}

const soft_report = """
  The heap has 49 objects and 87 references, with 45 reachable from 1 root.
  Its depth is 42, so no number of workers can mark it more than 1.07x as fast as one.

  Marking it as it is:
    workers  ticks  busy  idle  speedup  in use
          1     45    45     0    1.00x  100.0%
          4     42    45   123    1.07x   26.8%

  Chains responsible for the 123 idle ticks of 4 workers:
    share  shape        length  made of  starts at  held by
    95.1%  linked list      40  Node     0x1001     0x201 java.lang.ref.SoftReference
    The chain at 0x1001 is held only by a soft or finalizer reference.

  No shortcuts are recommended: no set was found that makes the heap shallower.

  """

const finalizer_report = """
  The heap has 49 objects and 87 references, with 46 reachable from 1 root.
  Its depth is 42, so no number of workers can mark it more than 1.10x as fast as one.

  Marking it as it is:
    workers  ticks  busy  idle  speedup  in use
          4     42    46   122    1.10x   27.4%

  Chains responsible for the 122 idle ticks of 4 workers:
    share  shape        length  made of  starts at  held by
    95.1%  linked list      40  Node     0x1001     0x201 java.lang.ref.Finalizer
    The chain at 0x1001 is held only by a soft or finalizer reference.

  No shortcuts are recommended: no set was found that makes the heap shallower.

  """

test "a list that only a soft or finalizer reference holds gets a line, and no links"
    with scenarios {
  with_tool(() => {
    expect report_on(list_behind(:soft), "-w 1,4 -l 4") == soft_report
    expect report_on(list_behind(:finalizer), "-w 4") == finalizer_report
    expect report_on(list_behind(:cached), "-w 4 -l 0")
      == finalizer_report.replace("java.lang.ref.Finalizer", "Cached")
  })
}

const twice_held_report = """
  The heap has 51 objects and 92 references, with 47 reachable from 1 root.
  Its depth is 42, so no number of workers can mark it more than 1.12x as fast as one.

  Marking it as it is:
    workers  ticks  busy  idle  speedup  in use
          4     42    47   121    1.12x   28.0%

  Chains responsible for the 121 idle ticks of 4 workers:
    share  shape        length  made of  starts at  held by
    95.9%  linked list      40  Node     0x1001     0x201 java.lang.ref.SoftReference

  No shortcuts are recommended: no set was found that makes the heap shallower.

  """

test "a list that ordinary references also hold gets links, and no line" with scenarios {
  var heap = list_behind(:soft)
  heap.statics.push(0x202)
  heap.add_list(0x202, 2, then: 0x1001)
  with_tool(() => {
    expect report_on(heap, "-w 4 -l 0") == twice_held_report
    expect report_on(heap, "-w 4 -l 1").contains("  0x101 class Main  0x1014 Node\n")
  })
}

test "a link starts at a root that holds its target by ordinary references" with scenarios {
  var heap = list_behind(:soft)
  heap.roots = [0x301, 0x201]
  heap.add_list(0x301, 8, then: 0x1001)
  with_tool(() => {
    expect report_on(heap, "-w 4 -l 1").contains("  0x301 Node  0x1015 Node\n")

    // The root that the mark finds the list from is kept, if it will do.
    heap.add(0x201, :soft, 0x1001, 0x304)
    expect report_on(heap, "-w 4 -l 1").contains("  0x201 java.lang.ref.SoftReference  0x1015")
  })
}

fn ticks_after(report: Str) -> Int { number(table_under(report, "Predicted")[0][2]) }

test "an ordinary list gets its links beside shorter soft ones" with scenarios {
  var heap = list_behind(:soft)
  heap.add(0x202, :finalizer, 0x2001)
  heap.add_list(0x2001, 40)
  heap.add_list(0x3001, 200)
  heap.statics.extend([0x202, 0x3001])

  // The soft lists end at a depth of 42, and no link can change that.
  with_tool(() => {
    expect ticks_after(report_on(heap, "-w 16 -l {each(4, 64)}")) == 42
  })
}

test "a list is cut between the soft objects that the mark goes through" with scenarios {
  gap = each(1, 20)

  // Each of its 12 hops has a soft way and a longer ordinary one.
  var heap = JavaHeap { statics: [0x1000] }
  for hop in 0x1000..0x1000 + 12 * 64 by 64 {
    heap.add(hop, :soft, hop + 1, hop + 32)
    heap.add_list(hop + 1, gap, then: hop + 64)
    heap.add_list(hop + 32, gap + 1, then: hop + 64)
  }

  heap.add(0x1000 + 12 * 64, :node, 0)
  with_tool(() => {
    for links in 1..=3 {
      report = report_on(heap, "-w 32 -l {links} --min-chain 2")
      expect table_under(report, "Recommended").all(row => not (1 <= addresses(row)[1] % 64 < 32))
      expect ticks_after(report) <= (12 / (links + 1) + 1) * (gap + 1) + 3
    }
  })
}

fn address(cell: Str) -> Int {
  Int(cell.trim_prefix("0x").parse_digits(16) else panic("the cell isn't an address"))
}

fn addresses(row: [Text]) -> List<Int> { row.filter(cell => cell.starts_with("0x")).map(address) }

// Returns what stays alive if the JVM drops all that it may, and has just these roots.
fn kept_by(ordinary: Sample, roots: [Int]) -> List<Int> {
  model.reachable(Sample { ..ordinary, roots: copy roots })
}

fn check_advice(heap: JavaHeap, links: Int) {
  report = report_on(heap, "-w 6 --min-chain 3 -l {links}")
  (marked, ordinary) = (heap.sample(has_referents: true), heap.sample(has_referents: false))

  var linked = copy marked, ordinary_linked = copy ordinary
  for row in table_under(report, "Recommended") {
    [from, to] = addresses(row) else panic("a link has two ends")
    expect heap.roots.has(from)
    linked.link(from, to)
    ordinary_linked.link(from, to)
  }

  for root in heap.roots {
    expect kept_by(ordinary_linked, [root]) == kept_by(ordinary, [root])
  }

  ticks = model.simulate_mark(linked, 6).ticks
  expect number(table_under(report, "Marking")[0][1]) == model.simulate_mark(marked, 6).ticks
  for row in table_under(report, "Predicted") { expect number(row[2]) == ticks }

  // The advice is about as good as any harmless set that a search blind to referents finds.
  for set in plain.proposals(marked, links, 3) {
    if not set.all(link => kept_by(ordinary, [link.from]).has(link.to)) { continue }
    var blind = copy marked
    for link in set { blind.link(link.from, link.to) }
    expect 100 * ticks <= 101 * model.simulate_mark(blind, 6).ticks
  }

  rows = table_under(report, "Chains")
  kept = kept_by(ordinary, heap.roots)
  starts = rows.filter(row => row[0].ends_with("%")).map(row => addresses(row)[0])
  softly_held = starts.filter(start => not kept.has(start))
  expect report.count("The chain at") == softly_held.size
  expect report.contains(
    softly_held
        .map(
          start => "  The chain at 0x{start.hex(1)} is held only by a soft or finalizer reference.\n"
        )
        .join("")
      + "\n"
  )
}

test "the advice keeps nothing alive that the JVM could have dropped" (seed: u32) with scenarios {
  with_tool(() => {
    for links in [1, 3, 16] { check_advice(random_java_heap(seed), links) }
  })
}

test "--mine has to name the class of some object" with scenarios {
  refusal = CommandResult {
    exit_code: 2,
    stderr: "markers: no object is of a class that --mine names\n",
  }

  with_tool(() => {
    expect run_command("- --mine acme.", input: "root 1\n1 com.acme.Desk 2\n2 acme.Call[]\n")
      == refusal
    expect run_command("- --mine acme.", input: "1 A") == refusal
    expect run_command("pair -w 1,4 --mine Garb") == CommandResult { stdout: pair_report }
    expect run_command("- --mine acme.", input: "").exit_code == 1
    expect run_command("- --mine acme.", input: "1 A 2").exit_code == 1

    // A class is an object too, even if it has no instances.
    write_file("heap.hprof", JavaHeap {}.dump())
    expect run_command("heap.hprof --mine java.lang.ref.Soft").exit_code == 0
    expect run_command("heap.hprof --mine java/lang,class,int") == refusal
  })
}

test "no prefix may be empty" with scenarios {
  with_tool(() => {
    for option in ["--mine acme.,", "--mine ,acme.", "--mine="] {
      result = run_command("- {option}", input: "root 1\n1 acme.Desk\n")
      expect result.exit_code == 2 and result.stdout == "" and result.stderr.contains("--mine")
    }
  })
}
