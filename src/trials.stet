// Tests sets of shortcuts by marking the heap again, and decides which to recommend.
import parallel
import ./crossings { Crossings }
import ./marking { Trace }
import ./rerun { Crowded, Shortcut, with_shortcuts }
import ./timing { Timing, Workers, are_timings }

// Only `Trial.run_within` makes one, so its timings always come from a mark with its shortcuts.
pub type Trial {
  pub readonly shortcuts: List<Shortcut>,
  pub readonly timings: List<Timing>,  // One for each number of workers, with the most last.
} where timings.size > 0

// The mark with the most workers, which is the one that a trial is judged by.
pub fn Trial.ticks(self) -> Int { @timings[@timings.size - 1].ticks }

// Its timings are those of the ideal mark with its shortcuts.
pub spec fn Trial.is_true(self, trace: Trace, counts: [Workers]) -> Bool {
  are_timings(@timings, with_shortcuts(trace, @shortcuts), counts)
    and every timed in @timings { timed.busy == trace.order.size }
}

pub fn Trial.run(
  trace: Trace,
  crossings: Crossings,
  take shortcuts: List<Shortcut>,
  counts: [Workers],
) -> Trial {
  require counts.size > 0
  proved require identical(crossings.lookup.trace, trace)
  claim identical(result.shortcuts, shortcuts) and result.is_true(trace, counts)

  Trial.run_within(trace.order.size, trace, crossings, shortcuts, counts)
    else panic("a queue has no more spans than objects")
}

// Returns none if the rerun's queue needs room for more than about this many spans.
fn Trial.run_within(
  most_spans: Int,
  trace: Trace,
  crossings: Crossings,
  take shortcuts: List<Shortcut>,
  counts: [Workers],
) -> Trial? {
  require counts.size > 0
  proved require identical(crossings.lookup.trace, trace)
  claim if result is some(trial) {
    identical(trial.shortcuts, shortcuts) and trial.is_true(trace, counts)
  }

  timings = rerun.run(trace, crossings, shortcuts, counts, most_spans) catch Crowded(_) {
    return none
  }

  Trial { shortcuts, timings }
}

// Returns a trial for each set, and runs as many at once as there are cores.
//
// A rerun's queue is usually short, but it can have a span for nearly every object. So those that
// run together share room for one such queue, and any that outgrow their share then run alone.
pub fn run_all(
  trace: Trace,
  crossings: Crossings,
  sets: [List<Shortcut>],
  counts: [Workers],
  core_count: Int,
) -> List<Trial> {
  require counts.size > 0, core_count > 0
  proved require identical(crossings.lookup.trace, trace)
  claim result.size == sets.size
  claim every at, trial in result {
    identical(trial.shortcuts, sets[at]) and trial.is_true(trace, counts)
  }

  if sets.is_empty() { return [] }
  share = trace.order.size / min(core_count, sets.size)

  // The largest sets take longest, so they go first.
  together = parallel
    .map(sets.reversed(), set => Trial.run_within(share, trace, crossings, set, counts))
    .reversed()
  List.filled_by(sets.size, at => together[at] else Trial.run(trace, crossings, sets[at], counts))
}

// Takes trials in order of size, and returns the first with the shortest mark for each size.
pub fn best_of_each_size(trials: [Trial]) -> List<Trial> {
  claim result.size <= trials.size and every best in result { trials.has(best) }
  claim every trial in trials {
    any best in result {
      best.shortcuts.size == trial.shortcuts.size and best.ticks() <= trial.ticks()
    }
  }

  var kept = List<Trial>()
  for trial in trials {
    if kept.last() is some(rival) and rival.shortcuts.size == trial.shortcuts.size {
      if trial.ticks() < rival.ticks() { kept[kept.size - 1] = trial }
    } else {
      kept.push(trial)
    }
  }

  kept
}

// Returns the trial to recommend. Each link is work for someone to maintain, so it's the one with
// the fewest links that comes within 1% of the shortest mark, or none if the heap already does.
pub fn recommend(trials: [Trial], ticks_before: Int) -> Trial? {
  // A set is recommended only if rerunning the mark with it took fewer ticks.
  claim if result is some(chosen) { chosen.ticks() < ticks_before and trials.has(chosen) }

  // Whether it's a set or none, no trial beats the advice by more than 1%.
  claim every trial in trials {
    100 * (if result is some(chosen) { chosen.ticks() } else { ticks_before })
      <= 101 * trial.ticks()
  }

  // Any set that has fewer links is more than 1% behind some other.
  claim if result is some(chosen) {
    every trial in trials {
      trial.shortcuts.size >= chosen.shortcuts.size
        or any other in trials { 100 * trial.ticks() > 101 * other.ticks() }
    }
  }

  shortest = (try trials.min_by(trial => trial.ticks())).ticks()
  if is_close(ticks_before, shortest) { return none }
  trials.filter(trial => is_close(trial.ticks(), shortest)).min_by(trial => trial.shortcuts.size)
}

// Returns whether a mark is at most 1% longer than the shortest, which is too little to matter.
pub fn is_close(ticks: Int, shortest: Int) -> Bool { ticks - shortest <= shortest / 100 }
