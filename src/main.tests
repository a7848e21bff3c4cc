// Runs the real main on a simulated machine. The tests that do so are in end_to_end/, by topic.
import server/scenarios { run_command, write_file }
import ./dumps { JavaHeap }
import ./samples { Sample }
import ./end_to_end/listings { listing_of }

pub const pair = "root 1\n1 Log 2\n2 Call\n3 Garbage 1\n"

pub const pair_report = """
  The heap has 3 objects and 2 references, with 2 reachable from 1 root.
  Its depth is 2, so no number of workers can mark it more than 1.00x as fast as one.

  Marking it as it is:
    workers  ticks  busy  idle  speedup  in use
          1      2     2     0    1.00x  100.0%
          4      2     2     6    1.00x   25.0%

  No long chain causes idle ticks with 4 workers.

  No shortcuts are recommended: no set was found that makes the heap shallower.

  """

// The machine starts with `pair` in a file of that name.
pub fn with_tool(scene: fn()) {
  scenarios.run(main, autostart: false, files: [("pair", pair)], scene)
}

pub fn report_on_dump(heap: JavaHeap, options: Str) -> Text {
  write_file("heap.hprof", heap.dump())
  result = run_command("heap.hprof {options}")
  expect result.exit_code == 0
  result.stdout
}

pub fn report_on_listing(sample: Sample, options: Str) -> Text {
  result = run_command("- {options}", input: listing_of(sample))
  expect result.exit_code == 0
  result.stdout
}
