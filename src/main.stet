// The `markers` command, which reads a heap snapshot and prints a report on it.
import cli
import io
import parallel
import system
import ./chains
import ./crossings { Crossings }
import ./heap { Heap, Invalid }
import ./hprof
import ./input { Input }
import ./listing
import ./marking { Trace }
import ./paths { Paths }
import ./report
import ./shortcuts
import ./timing { Workers }
import ./trials { Trial }

const chains_listed = 10

// Measures how much of a heap can be marked in parallel, and tests shortcuts across its long
// chains.
data Options {
  snapshot: cli.FileOrDash,  // an HPROF dump or a text listing, or - for standard input
  workers: WorkerCounts = WorkerCounts { counts: [1, 2, 4, 8, 16, 32] },  // how many to simulate
  links: shortcuts.Budget = 64,  // the most shortcuts to propose
  min_chain: chains.MinLength = 16,  // the fewest objects that count as a chain
}

Options is cli.Cli {
  snapshot as "SNAPSHOT", workers as "-w --workers N,N...", links as "-l --links"
}

// In ascending order, with no repeats.
data WorkerCounts { counts: List<Workers> } where counts.size > 0

WorkerCounts is Shown {
  fn text(self) -> Text { @counts.map(count => "{count}").join(",") }
}

WorkerCounts is FromText {
  misfit = "must be numbers from 1 to 1000000000, with commas between them"

  fn read(text: Str) -> WorkerCounts? {
    var counts = List<Workers>()
    for word in text.split(',') { counts.push(try Workers.of(try word.parse_digits(10))) }
    counts.sort()
    counts.dedup()
    if counts.is_empty() { none } else { WorkerCounts { counts } }
  }
}

fn read_heap(snapshot: cli.FileOrDash) -> Heap {
  var source = Input.open(snapshot.path())
  if hprof.is_next(edit source.reader) { hprof.read(source) } else { listing.read(source) }
}

fn analyze(heap: Heap, options: Options) -> Text {
  trace = marking.trace(heap)
  if trace.order.is_empty() { return report.summary(heap, trace) }

  // Each of these borrows the trace, so a thread can't return it.
  var found_paths: Paths? = none, found_crossings: Crossings? = none
  _ = parallel.both_complete(
    () => { found_crossings = Crossings.new(heap, trace) },
    () => { found_paths = paths.find(trace, options.min_chain) },
  )

  (some(long_paths), some(crossings)) =
    (found_paths, found_crossings) else panic("both were just found")
  counts = options.workers.counts
  (tried, (findings, (summary, timings))) = parallel.both_complete(
    () => try_shortcuts(trace, crossings, long_paths, options),
    () => parallel.both_complete(
      () => chains.find(
        heap,
        trace,
        long_paths,
        counts[counts.size - 1],
        options.min_chain,
        chains_listed,
      ),
      () => (report.summary(heap, trace), trace.timings(counts)),
    ),
  )

  most = timings[timings.size - 1]
  recommended = trials.recommend(tried, most.ticks)
  [
    summary,
    report.timings(timings),
    report.findings(heap, findings, most),
    report.advice(heap, trace, timings, tried, recommended),
  ].join("\n")
}

fn try_shortcuts(
  trace: Trace,
  crossings: Crossings,
  long_paths: Paths,
  options: Options,
) -> List<Trial> {
  sets = shortcuts.propose(trace, crossings, long_paths, options.links, options.min_chain)

  // The largest sets take longest, so they go first.
  parallel
    .map(sets.reversed(), set => Trial.run(trace, crossings, set, options.workers.counts))
    .reversed()
}

fn report_error(exit_code: u8, message: Str) -> u8 {
  io.report(exit_code, "markers: {system.unquoted_line(message)}")
}

fn main() -> u8 {
  options = cli.read<Options>("markers") catch e { return cli.report(e) }
  heap = read_heap(options.snapshot) catch e {
    return match e {
      listing.BadLine(bad_line) => report_error(1, "{bad_line}")
      hprof.Damaged(damaged) => report_error(1, "{damaged}")
      Invalid(invalid) => report_error(1, "{invalid}")
      io.Error(error) => report_error(2, "{error}")
    }
  }

  output = analyze(heap, options)
  io.write_stdout(output) catch e { return report_error(3, "the output is incomplete: {e}") }
  0
}
