// Runs each part of the analysis of a heap, and puts the report together.
import parallel
import ./chains
import ./crossings { Crossings }
import ./heap { Heap }
import ./marking { Trace }
import ./paths { Paths }
import ./report
import ./shortcuts
import ./timing { Workers }
import ./trials { Trial }

const chains_listed = 10

// `counts` has the numbers of workers to simulate, with the most last.
pub data Request { counts: List<Workers>, links: shortcuts.Budget, min_chain: chains.MinLength }
  where counts.size > 0

pub fn analyze(heap: Heap, request: Request) -> Text {
  trace = marking.trace(heap)
  if trace.order.is_empty() { return report.summary(heap, trace) }

  // Each of these borrows the trace, so a thread can't return it.
  var found_paths: Paths? = none, found_crossings: Crossings? = none
  _ = parallel.both_complete(
    () => { found_crossings = Crossings.new(heap, trace) },
    () => { found_paths = paths.find(trace, request.min_chain) },
  )

  (some(long_paths), some(crossings)) =
    (found_paths, found_crossings) else panic("both were just found")
  counts = request.counts
  (tried, (findings, (summary, timings))) = parallel.both_complete(
    () => try_shortcuts(trace, crossings, long_paths, request),
    () => parallel.both_complete(
      () => chains.find(
        heap,
        trace,
        long_paths,
        counts[counts.size - 1],
        request.min_chain,
        chains_listed,
      ),
      () => (report.summary(heap, trace), trace.timings(counts)),
    ),
  )

  most = timings[timings.size - 1]
  recommended = trials.recommend(tried, most.ticks)
  [
    summary,
    report.timings(timings),
    report.findings(heap, findings, most),
    report.advice(heap, trace, timings, tried, recommended),
  ].join("\n")
}

fn try_shortcuts(
  trace: Trace,
  crossings: Crossings,
  long_paths: Paths,
  request: Request,
) -> List<Trial> {
  proved require identical(crossings.lookup.trace, trace) and identical(long_paths.trace, trace)

  sets = shortcuts.propose(trace, crossings, long_paths, request.links, request.min_chain)

  // The largest sets take longest, so they go first.
  parallel.map(sets.reversed(), set => Trial.run(trace, crossings, set, request.counts)).reversed()
}
