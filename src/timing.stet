// Counts the ticks of a mark.
//
// The workers share one queue. In each tick they take one object each from its front, and what they
// discover can be taken from the next tick on. So all that decides the ticks is how many objects
// have been discovered before each is scanned.

// With at most 2^32 objects, this limit keeps the count of idle ticks within an Int.
pub type Workers = Int where 1 <= it <= 1_000_000_000

// How long a mark took. `busy` and `idle` count one for each worker in each tick.
pub type Timing {
  pub readonly workers: Workers,
  pub readonly ticks: Int,
  pub readonly busy: Int,
  pub readonly idle: Int,
}
  // Every tick of every worker is either busy or idle.
  claim @busy + @idle == @ticks * @workers
  claim @busy >= @ticks >= 0 and @idle >= 0

// The ticks so far for one number of workers. `1 << shift` is that, rounded up.
type Lane { workers: Workers, shift: Int where 0 <= it <= 30, ticks: Int = 0, busy: Int = 0 }
  // In each tick, at least one worker is busy, and at most all of them.
  claim 0 <= @ticks <= @busy <= @ticks * @workers

// Times one mark for several numbers of workers.
pub type Stopwatch { lanes: List<Lane>, scanned: Size = 0 }

pub fn Stopwatch.new(counts: [Workers]) -> Stopwatch {
  Stopwatch { lanes: counts.map(workers => Lane { workers, shift: (workers - 1).bit_width() }) }
}

// Adds the ticks that begin in the next part of the mark. `discovered` says how many objects had
// been discovered before each one in that part was scanned.
pub simd fn Stopwatch.advance(edit self, discovered: [u32]) {
  first = u32(@scanned)
  @scanned += discovered.size

  shortest_queue = least_waiting(first, discovered)
  if shortest_queue == 0 { panic("an object is discovered before it's scanned") }

  var sometimes_idle = List<Int>()
  for index, edit lane in @lanes {
    if lane.workers > shortest_queue {
      sometimes_idle.push(index)
    } else {
      ticks = max(@scanned - lane.busy, 0).ceil_div(lane.workers)
      (lane.ticks, lane.busy) = (lane.ticks + ticks, lane.busy + ticks * lane.workers)
    }
  }

  for members in sometimes_idle.chunks(group_size) {
    // A group that's short is made up with lanes that have nothing to do.
    var group = [Lane { workers: 1, shift: 0, ticks: @scanned, busy: @scanned }; group_size]
    for at, index in members { group[at] = @lanes[index] }
    group = step_through(group, first, discovered)
    for at, index in members { @lanes[index] = group[at] }
  }
}

// Returns the fewest objects that are ever in the queue, as those from `first` on are scanned.
simd fn least_waiting(first: u32, discovered: [u32]) -> u32 {
  require first + discovered.size <= u32.max_value()

  var least = u32.max_value()
  for index, known in discovered {
    position = u32(first + index)
    least = min(least, max(known, position) - position)
  }

  least
}

// Each of a lane's steps has to wait for the one before, so this many lanes take turns.
const group_size = 4

simd fn step_through(
  take lanes: [Lane; group_size],
  first: u32,
  discovered: [u32],
) -> [Lane; group_size] {
  var is_done = false
  while not is_done {
    is_done = true
    for k in 0..group_size {
      known = discovered.get(lanes[k].busy - first) else continue
      lanes[k].step(known - lanes[k].busy)
      is_done = false
    }
  }

  lanes
}

// A step is one tick, or several if the objects that are waiting will keep every worker busy.
inline fn Lane.step(edit self, waiting: Int) {
  require waiting > 0

  ticks = max(waiting >> @shift, 1)
  @ticks += ticks
  @busy += min(ticks * @workers, waiting)
}

// Returns a timing for each number of workers, once the mark has ended.
pub fn Stopwatch.timings(self) -> List<Timing> {
  @lanes.map(lane => {
    if lane.busy != @scanned { panic("a mark scans every object that it discovers") }
    Timing {
      workers: lane.workers,
      ticks: lane.ticks,
      busy: lane.busy,
      idle: lane.ticks * lane.workers - lane.busy,
    }
  })
}
