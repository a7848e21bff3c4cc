// A slow and obvious simulation, written from the spec, which calls none of the real code.
import ./samples { Sample }

pub data Run { scanned: List<Int> = [], ticks: Int = 0, busy: Int = 0, idle: Int = 0 }

// Steps every worker through every tick.
pub fn simulate_mark(sample: Sample, workers: Int) -> Run {
  var run = Run {}, seen = Set<Int>(), waiting = Deque<Int>()
  for root in sample.roots {
    if seen.add(root) { waiting.push_back(root) }
  }

  while not waiting.is_empty() {
    var found = List<Int>()
    for _ in 0..workers {
      if waiting.pop_front() is some(object) {
        run.busy += 1
        run.scanned.push(object)
        found.extend(sample.objects[object].references.filter(target => seen.add(target)))
      } else {
        run.idle += 1
      }
    }

    for object in found { waiting.push_back(object) }
    run.ticks += 1
  }

  run
}

// Returns the reachable objects in ascending order. It uses no queue, but follows references until
// they add nothing.
pub fn reachable(sample: Sample) -> List<Int> {
  var reached = Set.of(sample.roots)
  loop {
    size = reached.size
    for index, object in sample.objects {
      if reached.has(index) { reached.extend(object.references) }
    }

    if reached.size == size { return reached.keys().sorted() }
  }
}
