// Counts the ticks of a mark.
//
// The workers share one queue. In each tick they take one object each from its front, and what they
// discover can be taken from the next tick on. So all that decides the ticks is how many objects
// have been discovered before each is scanned.
import ./ideal { Mark }

// With at most 2^32 objects, this limit keeps the count of idle ticks within an Int.
pub type Workers = Int where 1 <= it <= 1_000_000_000

// How long a mark took. `busy` and `idle` count one for each worker in each tick.
pub type Timing {
  pub readonly workers: Workers,
  pub readonly ticks: Int,
  pub readonly busy: Int,
  pub readonly idle: Int,
}
  // Every tick of every worker is either busy or idle.
  claim @busy + @idle == @ticks * @workers
  claim @busy >= @ticks >= 0 and @idle >= 0

// It's what counting this mark one tick at a time would give.
pub spec fn Timing.is_of(self, mark: Mark) -> Bool {
  tally = mark.tally(@workers, 0)
  @ticks == tally.ticks and @busy == tally.busy and @idle == tally.idle
}

// There's a timing of this mark for each number of workers, in the same order.
pub spec fn are_timings(timings: [Timing], mark: Mark, counts: [Workers]) -> Bool {
  timings.size == counts.size
    and every at, timed in timings { timed.workers == counts[at] and timed.is_of(mark) }
}

// The ticks so far for one number of workers. `1 << shift` is that, rounded up.
type Lane { workers: Workers, shift: Int where 0 <= it <= 30, ticks: Int = 0, busy: Int = 0 }
  // In each tick, at least one worker is busy, and at most all of them.
  claim 0 <= @ticks <= @busy <= @ticks * @workers
  claim @workers <= 1 << @shift

// It has as many ticks in all as it had before, counting those that are left.
spec fn Lane.follows(self, before: Lane, mark: Mark) -> Bool {
  @workers == before.workers
    and before.busy <= @busy <= mark.order().size
    and @ticks + mark.tally(@workers, @busy).ticks
      == before.ticks + mark.tally(@workers, before.busy).ticks
}

spec fn Lane.is_on_course(self, mark: Mark, workers: Int, scans: Int) -> Bool {
  @workers == workers
    and scans <= @busy <= mark.order().size
    and @ticks + mark.tally(workers, @busy).ticks == mark.tally(workers, 0).ticks
}

// Times one mark for several numbers of workers.
pub type Stopwatch {
  pub readonly mark: ProofOnly<Mark>,
  pub readonly counts: ProofOnly<List<Workers>>,
  pub readonly scanned: Size = 0,
  lanes: List<Lane>,
}
  claim @lanes.size == @counts.size
  claim every at, lane in @lanes { lane.is_on_course(@mark, @counts[at], @scanned) }

pub fn Stopwatch.new(mark: ProofOnly<Mark>, counts: [Workers]) -> Stopwatch {
  claim identical(result.mark, mark) and result.counts == counts and result.scanned == 0

  Stopwatch {
    mark,
    counts: proof_only(counts),
    lanes: counts.map(workers => Lane { workers, shift: (workers - 1).bit_width() }),
  }
}

// These are how many objects a mark has discovered before each of its scans from `first` on.
pub spec fn are_discovered(discovered: [u32], mark: Mark, first: Int) -> Bool {
  every at in 0..discovered.size { discovered[at] == mark.found(first + at).size }
}

// Adds the ticks that begin in the next part of the mark. `discovered` says how many objects had
// been discovered before each one in that part was scanned.
pub simd fn Stopwatch.advance(edit self, discovered: [u32]) {
  proved require are_discovered(discovered, @mark, @scanned)
  proved require @scanned + discovered.size <= @mark.order().size
  claim @scanned == old @scanned + discovered.size

  first = u32(@scanned)
  @scanned += discovered.size

  shortest_queue = least_waiting(first, discovered)

  var sometimes_idle = List<Int>()
  for index, edit lane in @lanes {
    invariant every at, each in @lanes { each.is_on_course(@mark, @counts[at], first) }
    invariant every at in 0..index { @lanes[at].busy >= @scanned or sometimes_idle.has(at) }

    if lane.workers > shortest_queue {
      sometimes_idle.push(index)
    } else {
      ticks = max(@scanned - lane.busy, 0).ceil_div(lane.workers)
      proof ideal.tick_busily(@mark, lane.workers, lane.busy, ticks)
      (lane.ticks, lane.busy) = (lane.ticks + ticks, lane.busy + ticks * lane.workers)
    }
  }

  var left = sometimes_idle[..]
  while not left.is_empty() {
    invariant @lanes.size == @counts.size
    invariant every at, lane in @lanes { lane.is_on_course(@mark, @counts[at], first) }
    invariant every at, lane in @lanes { lane.busy >= @scanned or left.has(at) }

    members = left.first_items(group_size)
    prove left == members + left[members.size..]
    left = left[members.size..]

    // A group that's short is made up with lanes that have nothing to do.
    var group = [Lane { workers: 1, shift: 0, ticks: @scanned, busy: @scanned }; group_size]
    for at, index in members { group[at] = @lanes[index] }
    group = step_through(group, @mark, first, discovered)
    for at, index in members {
      invariant every k, lane in @lanes { lane.is_on_course(@mark, @counts[k], first) }
      invariant every k, lane in @lanes {
        lane.busy >= @scanned
          or left.has(k)
          or any later in at..members.size { members[later] == k }
      }

      @lanes[index] = group[at]
    }
  }
}

// Returns the fewest objects that are ever in the queue, as those from `first` on are scanned.
simd fn least_waiting(first: u32, discovered: [u32]) -> u32 {
  require first + discovered.size <= u32.max_value()
  claim every at, known in discovered { result <= max(known - (first + at), 0) }

  var least = u32.max_value()
  for index, known in discovered {
    position = u32(first + index)
    least = min(least, max(known, position) - position)
  }

  least
}

// Each of a lane's steps has to wait for the one before, so this many lanes take turns.
const group_size = 4

simd fn step_through(
  take lanes: [Lane; group_size],
  mark: ProofOnly<Mark>,
  first: u32,
  discovered: [u32],
) -> [Lane; group_size] {
  proved require are_discovered(discovered, mark, first)
  proved require every lane in lanes { first <= lane.busy <= mark.order().size }
  claim every k in 0..group_size {
    result[k].follows(lanes[k], mark) and result[k].busy >= first + discovered.size
  }

  var is_done = false
  while not is_done {
    invariant every j in 0..group_size { lanes[j].follows((old lanes)[j], mark) }

    is_done = true
    for k in 0..group_size {
      invariant if is_done {
        every j in 0..k { lanes[j].busy >= first + discovered.size }
      }

      known = discovered.get(lanes[k].busy - first) else continue
      lanes[k].step(mark, known - lanes[k].busy)
      is_done = false
    }
  }

  lanes
}

// A step is one tick, or several if the objects that are waiting will keep every worker busy.
inline fn Lane.step(edit self, mark: ProofOnly<Mark>, waiting: Int) {
  require waiting > 0
  proved require waiting == mark.found(@busy).size - @busy
  claim @follows(old self, mark)

  ticks = max(waiting >> @shift, 1)
  proof ideal.tick_once(mark, @workers, @busy)
  proof if ticks > 1 { ideal.tick_through_queue(mark, @workers, @busy, ticks) }
  @ticks += ticks
  @busy += min(ticks * @workers, waiting)
}

// Returns a timing for each number of workers, once the mark has ended.
pub fn Stopwatch.timings(self) -> List<Timing> {
  proved require @scanned == @mark.order().size
  claim are_timings(result, @mark, @counts)

  prove every lane in @lanes {
    tally = @mark.tally(lane.workers, 0)
    tally.ticks == lane.ticks
      and tally.busy == lane.busy
      and tally.idle == lane.ticks * lane.workers - lane.busy
  } by {
    ideal.ticks_add_up(@mark, lane.workers, 0)
  }

  @lanes.map(lane => {
    Timing {
      workers: lane.workers,
      ticks: lane.ticks,
      busy: lane.busy,
      idle: lane.ticks * lane.workers - lane.busy,
    }
  })
}
