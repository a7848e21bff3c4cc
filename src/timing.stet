// Counts the ticks of a mark.
//
// The workers share one queue. In each tick they take one object each from its front, and what they
// discover can be taken from the next tick on. So all that decides the ticks is how many objects
// have been discovered before each is scanned.

// With at most 2^32 objects, this limit keeps the count of idle ticks within an Int.
pub type Workers = Int where 1 <= it <= 1_000_000_000

// How long a mark took. `busy` and `idle` count one for each worker in each tick.
pub type Timing {
  pub readonly workers: Workers,
  pub readonly ticks: Int = 0,
  pub readonly busy: Int = 0,
  pub readonly idle: Int = 0,
}
  // Every tick of every worker is either busy or idle.
  claim @busy + @idle == @ticks * @workers
  claim @busy >= @ticks >= 0 and @idle >= 0

// The timing of a mark that's about to begin.
pub fn Timing.new(workers: Workers) -> Timing {
  claim result.workers == workers

  Timing { workers }
}

// Adds the ticks that begin in the next part of a mark. `discovered[i]` is how many objects have
// been discovered once `first + i` have been scanned.
pub fn Timing.advance(edit self, first: Size, discovered: [u32]) {
  claim @workers == old @workers

  workers = @workers
  var ticks = @ticks, busy = @busy
  while discovered.get(busy - first) is some(known) {
    invariant 0 <= ticks <= busy <= ticks * workers

    if known <= busy { panic("an object is discovered before it's scanned") }
    if workers == 1 {
      // A single worker is never idle.
      (ticks, busy) = (ticks + first + discovered.size - busy, first + discovered.size)
    } else if known - busy >= long_queue * workers {
      (ticks, busy) = (ticks + long_queue, busy + long_queue * workers)
    } else {
      (ticks, busy) = (ticks + 1, min(busy + workers, Int(known)))
    }
  }

  self = Timing { workers, ticks, busy, idle: ticks * workers - busy }
}

// If the queue already has work for this many ticks, they're counted together.
const long_queue = 16
