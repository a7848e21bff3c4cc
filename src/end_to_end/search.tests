// Tests the search for shortcuts, on listings and without --mine.
import random
import server/scenarios { CommandResult, run_command }
import ../main { report_on_listing, with_tool }
import ../model
import ../samples { Sample, random_sample }
import ./listings { list_lines, listing_of, log_of_120 }
import ./tables { advised_ticks, number, table_under }

const advice_sections = """
  Shortcut sets tried with 4 workers:
    links  ticks   gain
        1     61  1.98x
        3     31  3.90x
        7     31  3.90x

  Recommended: 3 shortcuts.
    steps bridged  from   to
               31  1 Log  130 Call
               61  1 Log  160 Call
               91  1 Log  190 Call

  Predicted gains with the recommended shortcuts:
    workers  ticks before  ticks after  busy  idle   gain
          1           121          121   121     0  1.00x
          4           121           31   121     3  3.90x

  """

test "the fewest links that get the gain are recommended" with scenarios {
  with_tool(() => {
    expect run_command("- -w 1,4 -l 7 --min-chain 2", input: log_of_120).stdout
      .ends_with(advice_sections)
  })
}

test "nothing is recommended if nothing is gained, or no link is allowed" with scenarios {
  with_tool(() => {
    expect run_command("- -w 1", input: log_of_120).stdout.ends_with("tried gains over 1%.\n")
    expect run_command("- -l 0", input: log_of_120).stdout.ends_with("makes the heap shallower.\n")
    expect run_command("- -l -1", input: log_of_120).exit_code == 2
  })
}

const quartered_report = """
  The heap has 73 objects and 72 references, with 73 reachable from 1 root.
  Its depth is 73, so no number of workers can mark it more than 1.00x as fast as one.

  Marking it as it is:
    workers  ticks  busy  idle  speedup  in use
          2     73    73    73    1.00x   50.0%
          8     73    73   511    1.00x   12.5%

  Chains responsible for the 511 idle ticks of 8 workers:
    share  shape        length  made of  starts at  held by
    98.6%  linked list      72  Call     100        1 Log

  Shortcut sets tried with 8 workers:
    links  ticks   gain
        1     37  1.97x
        3     19  3.84x

  Recommended: 3 shortcuts.
    steps bridged  from   to
               19  1 Log  118 Call
               37  1 Log  136 Call
               55  1 Log  154 Call

  Predicted gains with the recommended shortcuts:
    workers  ticks before  ticks after  busy  idle   gain
          2            73           37    73     1  1.97x
          8            73           19    73    79  3.84x

  """

test "three links cut a list into quarters" with scenarios {
  input = "root 1\n1 Log 100\n" + list_lines("Call", 100, 171)
  with_tool(() => {
    expect run_command("- -w 2,8 -l 3", input: input) == CommandResult { stdout: quartered_report }
  })
}

// Checks the printed numbers against the model, which is given the printed links. Returns the ticks
// that 8 workers take with them.
fn checked_ticks(sample: Sample, links: u8) -> Int {
  result = run_command("- -w 8,2,3 --min-chain 3 -l {links}", input: listing_of(sample))
  expect result.exit_code == if sample.objects.is_empty() { 1 } else { 0 }
  counts = [2, 3, 8]
  before = counts.map(workers => model.simulate_mark(sample, workers))
  if before[2].ticks == 0 { return 0 }

  unlinked = table_under(result.stdout, "Marking")
  expect unlinked.size == counts.size
  for row, run in before {
    expect unlinked[row][..4].map(number) == [counts[row], run.ticks, run.busy, run.idle]
  }

  shortcuts = table_under(result.stdout, "Recommended")
  if shortcuts.is_empty() { return before[2].ticks }

  var linked = copy sample
  for row in shortcuts {
    (from, to) = (number(row[1]), number(row[3]))
    expect sample.roots.has(from) and model.reachable(Sample { ..sample, roots: [from] }).has(to)
    linked.link(from, to)
  }

  after = counts.map(workers => model.simulate_mark(linked, workers))
  expect shortcuts.size <= links and after[2].ticks < before[2].ticks
  expect model.reachable(linked) == model.reachable(sample)
  expect table_under(result.stdout, "Shortcut sets tried with 8 workers")
    .any(row => row[..2].map(number) == [shortcuts.size, after[2].ticks])

  gains = table_under(result.stdout, "Predicted")
  expect gains.size == counts.size
  for row, run in after {
    expect gains[row][..5].map(number)
      == [counts[row], before[row].ticks, run.ticks, run.busy, run.idle]
  }

  after[2].ticks
}

test "the printed links give the printed gains" (seed: u32, size: u8, links: u8) with scenarios {
  with_tool(() => { _ = checked_ticks(random_sample(seed, size), links) })
}

test "a passage that's two objects wide is bridged" with scenarios {
  var sample = Sample {}
  root = sample.add(none, "App")
  var left = sample.add(root, "Left"), right = sample.add(root, "Right")
  for _ in 0..200 {
    (left, right) = (sample.add(left, "Left"), sample.add(right, "Right"))
    sample.link(left, right)
  }

  // After the root's tick, all 8 workers are busy until the end.
  with_tool(() => { expect checked_ticks(sample, 8) == 1 + 402.ceil_div(8) })
}

fn passage(strands: Int, rows: Int) -> Sample {
  var sample = Sample {}
  sample.add_passage(sample.add(none, "App"), strands, rows)
  sample
}

test "a wide passage is bridged with fewer links than it has strands" with scenarios {
  set_time_limit(120s)
  with_tool(() => {
    expect advised_ticks(report_on_listing(passage(12, 2000), "-w 32 -l 8")) <= 829
    expect advised_ticks(report_on_listing(passage(2, 30_000), "-w 32 -l 1")) <= 16_502
    expect advised_ticks(report_on_listing(passage(8, 5000), "-w 64 -l 8")) <= 696
  })
}

test "any passage does about as well as with links spaced evenly down a strand" (seed: u32)
    with scenarios {
  set_time_limit(120s)
  var rng = random.new(seed)
  (strands, rows, links) = (2 + rng.below(15), 1000 + rng.below(100), 1 + rng.below(16))
  workers = 1 + rng.below([20, 100, 500][rng.below(3)])

  var spaced = passage(strands, rows)
  for link in 1..=links { spaced.link(0, 1 + link * rows / (links + 1) * strands) }
  with_tool(() => {
    expect 10 * advised_ticks(report_on_listing(passage(strands, rows), "-w {workers} -l {links}"))
      <= 11 * model.simulate_mark(spaced, workers).ticks
  })
}

test "two wide passages and a list share the links" with scenarios {
  var sample = passage(12, 1000)
  sample.add_passage(0, 5, 2000)
  sample.add_list(0, "Call", 1500)

  // Pieces of 500 take 1, 3 and 2 links, and a mark takes 11 more ticks to cross the wider passage.
  with_tool(() => {
    expect advised_ticks(report_on_listing(sample, "-w 200 -l 6")) == 1 + 500 + 11
  })
}
