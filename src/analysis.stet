// Runs each part of the analysis of a heap, and puts the report together.
part proofs/analysis

import cores
import parallel
import ./chains { Stretch }
import ./crossings { Crossings }
import ./forest
import ./heap { Heap, Object }
import ./ideal { Following, Mark }
import ./keepers { Keepers, is_on_way }
import ./marking { Trace }
import ./mine { Mine }
import ./owners { Owners }
import ./paths { Paths }
import ./report
import ./rerun { Shortcut, with_shortcuts }
import ./shortcuts
import ./spacing { Obstacle, Spacing, is_spaced }
import ./timing { Workers, are_timings }
import ./trials { Trial }

const chains_listed = 10

// `counts` has the numbers of workers to simulate, in ascending order.
pub data Request {
  counts: List<Workers>,
  links: shortcuts.Budget,
  min_chain: chains.MinLength,
  mine: Mine? = none,
  spacing: Spacing? = none,  // If there is one, its set is tried in place of a search.
} where counts.size > 0 and counts.is_sorted()

pub fn analyze(heap: Heap, request: Request) -> Text {
  spec plain = Mark { heap }
  spec most_workers = request.counts[request.counts.size - 1]

  // The report is given the ideal marks' timings, for the numbers of workers that were asked for.
  claim before report.timings(rows) { are_timings(rows, plain, request.counts) }
  claim before report.advice(given_heap, traced, unlinked, tried, _, _) {
    identical(given_heap, heap)
      and identical(traced.heap, heap)
      and are_timings(unlinked, plain, request.counts)
      and every trial in tried {
        trial.is_true(traced, request.counts) and trial.shortcuts.size <= request.links
      }
  }

  // The set that it recommends is one of those. It shortens the mark for the most workers.
  claim before report.advice(_, traced, _, tried, recommended, _) {
    if recommended is some(chosen) {
      tried.has(chosen)
        and with_shortcuts(traced, chosen.shortcuts).tally(most_workers, 0).ticks
          < plain.tally(most_workers, 0).ticks
    }
  }

  // No set that was tried beats the advice by more than 1%, even if that's to add no links.
  claim before report.advice(_, traced, _, tried, recommended, _) {
    advised = if recommended is some(chosen) {
      with_shortcuts(traced, chosen.shortcuts)
    } else {
      plain
    }

    every trial in tried {
      100 * advised.tally(most_workers, 0).ticks
        <= 101 * with_shortcuts(traced, trial.shortcuts).tally(most_workers, 0).ticks
    }
  }

  // A set that has fewer links than the recommended one is more than 1% behind some other.
  claim before report.advice(_, _, _, tried, recommended, _) {
    if recommended is some(chosen) {
      every trial in tried {
        trial.shortcuts.size >= chosen.shortcuts.size
          or any other in tried { 100 * trial.ticks() > 101 * other.ticks() }
      }
    }
  }

  // No set changes what's reachable, or keeps alive what the JVM could have dropped.
  claim before report.advice(_, traced, _, tried, _, _) {
    every trial in tried { keeps_reachable(traced, trial.shortcuts) }
  }

  // Each link starts at a root, or else at one of the user's objects if any are.
  claim before report.advice(_, traced, _, tried, _, _) {
    every trial in tried {
      every shortcut in trial.shortcuts { is_rightly_held(traced, shortcut, request.mine) }
    }
  }

  // With a spacing, one set at most is tried. Each of its links leads to an object that's a
  // multiple of that many steps past the first of its chain.
  claim before report.advice(_, traced, _, tried, _, _) {
    if request.spacing is some(steps) {
      tried.size <= 1 and last chains.longer_than returned found and every trial in tried {
        every shortcut in trial.shortcuts { is_spaced(traced, found, steps, shortcut.to) }
      }
    }
  }

  // Only a heap with no roots gets no advice.
  claim heap.roots.is_empty() or (report.timings called and report.advice called)

  trace = marking.trace(heap)
  proof if heap.roots.first() is some(root) {
    ideal.reaches_start(plain, heap.roots, root, :every_reference)
  }

  if trace.order.is_empty() { return report.summary(heap, trace) }

  // Each of these borrows the trace, so a thread can't return it.
  var found_paths: Paths? = none, found_crossings: Crossings? = none
  var found_owners: Owners? = none
  _ = parallel.both_complete(
    () => { found_owners = Owners.new(heap, trace) },
    () => parallel.both_complete(
      () => { found_crossings = Crossings.new(heap, trace) },
      () => { found_paths = paths.find(trace, request.min_chain) },
    ),
  )

  (some(long_paths), some(crossings)) =
    (found_paths, found_crossings) else panic("both were just found")
  var owners = found_owners else panic("they were just found")
  kept = request.mine.map(mine => Keepers.find(heap, trace, long_paths, mine, request.min_chain))
  long_chains = if request.spacing is some(steps) {
    chains.longer_than(steps, heap, trace, long_paths, request.min_chain)
  } else {
    []
  }

  counts = request.counts
  ((tried, obstacle), ((findings, totals), (summary, timings))) = parallel.both_complete(
    () => try_shortcuts(trace, crossings, long_paths, edit owners, kept, long_chains, request),
    () => parallel.both_complete(
      () => {
        blamed = chains.blame(heap, trace, long_paths, counts[counts.size - 1], request.min_chain)
        (
          chains.findings(heap, trace, long_paths, blamed, chains_listed),
          if kept is some(found) { found.totals(blamed) } else { Map() },
        )
      },
      () => (report.summary(heap, trace), trace.timings(counts)),
    ),
  )

  unowned = findings.worst.filter(chain => not owners.has(chain.start))
  most = timings[timings.size - 1]
  recommended = trials.recommend(tried, most.ticks)
  var sections: List<Text> = [
    summary,
    report.timings(timings),
    report.findings(heap, findings, unowned, most),
  ]
  if not totals.is_empty() { sections.push(report.fields(totals, most)) }
  sections.push(report.advice(heap, trace, timings, tried, recommended, obstacle))
  sections.join("\n")
}

// Its source is a root or the user's, and already reaches its target by ordinary references. The
// field that it names is on the mark's way to that target.
spec fn is_rightly_held(trace: Trace, shortcut: Shortcut, mine: Mine?) -> Bool {
  opaque

  link = shortcut.link(trace)
  Mark { heap: trace.heap }.reaches_by([link.from], link.to, :ordinary_references)
    and if mine is some(own) {
      own.holds(trace.heap, link.from)
        and shortcut.field is some(index)
        and is_on_way(trace, own, shortcut.from, index, shortcut.to)
    } else {
      trace.heap.roots.has(link.from)
    }
}

// Whichever objects are roots, the same ones are reachable with these shortcuts, whether or not
// soft references count.
spec fn keeps_reachable(trace: Trace, set: [Shortcut]) -> Bool {
  opaque

  every roots: List<Object> {
    every object: Object {
      every following: Following {
        with_shortcuts(trace, set).reaches_by(roots, object, following)
          == Mark { heap: trace.heap }.reaches_by(roots, object, following)
      }
    }
  }
}

// Returns the sets that were tried, or why the request's spacing gave none.
fn try_shortcuts(
  trace: Trace,
  crossings: Crossings,
  long_paths: Paths,
  edit owners: Owners,
  kept: Keepers?,
  long_chains: [Stretch],
  request: Request,
) -> (List<Trial>, Obstacle?) {
  proved require identical(crossings.lookup.trace, trace) and identical(long_paths.trace, trace)
  proved require identical(owners.trace, trace) and identical(kept?.mine, request.mine)
  proved require if kept is some(found) { identical(found.trace, trace) }
  claim identical(owners.trace, trace)
  claim every trial in result.0 {
    trial.is_true(trace, request.counts)
      and trial.shortcuts.size <= request.links
      and keeps_reachable(trace, trial.shortcuts)
      and every shortcut in trial.shortcuts { is_rightly_held(trace, shortcut, request.mine) }
  }

  claim if request.spacing is some(steps) {
    result.0.size <= 1 and every trial in result.0 {
      every shortcut in trial.shortcuts { is_spaced(trace, long_chains, steps, shortcut.to) }
    }
  }

  most_workers = request.counts[request.counts.size - 1]
  sets: List<List<Shortcut>> = if request.spacing is some(steps) {
    spaced = spacing.propose(
      trace,
      crossings,
      long_paths,
      edit owners,
      long_chains,
      steps,
      request.links,
      kept,
    ) catch obstacle {
      return ([], obstacle)
    }

    [spaced]
  } else {
    shortcuts.propose(
      trace,
      crossings,
      long_paths,
      edit owners,
      most_workers,
      request.links,
      request.min_chain,
      kept,
    )
  }

  prove every set in sets { keeps_reachable(trace, set) } by {
    harmless_keeps_reachable(trace, set)
  }

  prove every set in sets {
    every shortcut in set { is_rightly_held(trace, shortcut, request.mine) }
  } by {
    holds_rightly(trace, shortcut, request.mine)
  }

  tried = trials.run_all(trace, crossings, sets, request.counts, cores.count())
  (trials.best_of_each_size(tried), none)
}
