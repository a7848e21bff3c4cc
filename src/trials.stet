// Tests sets of shortcuts by marking the heap again, and decides which to recommend.
import ./crossings { Crossings }
import ./marking { Trace }
import ./rerun { Shortcut }
import ./timing { Timing, Workers }

// Only `Trial.run` makes one, so its timings always come from a mark with its shortcuts.
pub type Trial {
  pub readonly shortcuts: List<Shortcut>,
  pub readonly timings: List<Timing>,  // One for each number of workers, with the most last.
} where timings.size > 0

// The mark with the most workers, which is the one that a trial is judged by.
pub fn Trial.ticks(self) -> Int { @timings[@timings.size - 1].ticks }

pub fn Trial.run(
  trace: Trace,
  crossings: Crossings,
  take shortcuts: List<Shortcut>,
  counts: [Workers],
) -> Trial {
  require counts.size > 0
  proved require identical(crossings.lookup.trace, trace)

  timings = rerun.run(trace, crossings, shortcuts, counts)
  Trial { shortcuts, timings }
}

// Returns the trial to recommend. Each link is work for someone to maintain, so it's the one with
// the fewest links that comes within 1% of the shortest mark, or none if the heap already does.
pub fn recommend(trials: [Trial], ticks_before: Int) -> Trial? {
  // A set is recommended only if rerunning the mark with it took fewer ticks.
  claim if result is some(chosen) { chosen.ticks() < ticks_before and trials.has(chosen) }

  // Whether it's a set or none, no trial beats the advice by more than 1%.
  claim every trial in trials {
    100 * (if result is some(chosen) { chosen.ticks() } else { ticks_before })
      <= 101 * trial.ticks()
  }

  shortest = (try trials.min_by(trial => trial.ticks())).ticks()
  if is_close(ticks_before, shortest) { return none }
  trials.filter(trial => is_close(trial.ticks(), shortest)).min_by(trial => trial.shortcuts.size)
}

fn is_close(ticks: Int, shortest: Int) -> Bool { ticks - shortest <= shortest / 100 }
