// Finds out ahead of a mark what a scattered list will need from memory.
//
// A mark has to wait for each node of such a list before it knows where the next one is. So one
// object in every few hundred is made a *trailhead*, and from many of those at once, where the
// waits overlap, a scout notes what can be reached before the next ones. When the mark comes to a
// trailhead, it loads that whole *trail* into the cache. Trails can't change what a mark does.
import parallel
import ./bits
import ./heap { Heap, Object }

// Each group of this many objects has one trailhead.
const group_bits = 8
const group_size = 1 << group_bits

// How many groups a core scouts at a time.
const part_size = 256

// How many objects a scout tries to have on their way from memory.
const wave_size = 64

// Trails overlap, and can run round in circles, so there are limits for one and for a part's.
const longest_trail = 16 * group_size
const most_in_part = 3 * group_size * part_size

// An object with more references than this gives the mark plenty to do at once.
const most_references = 8

// The trail of a part's nth group is from `starts[n]` up to `starts[n + 1]` in `objects`.
data Part { starts: List<u32>, objects: List<Object> }

pub type Trails { parts: List<Part> = [] }

pub fn Trails.none_yet() -> Trails { Trails {} }

pub fn Trails.is_empty(self) -> Bool { @parts.is_empty() }

// `marked` has a bit for each object, and those that are set are left out.
pub fn Trails.find(heap: Heap, marked: [u64]) -> Trails {
  part_count = heap.object_count.ceil_div(group_size * part_size)
  Trails {
    parts: parallel.filled_by(part_count, part => scout_part(heap, marked, part * part_size)),
  }
}

// It's at a different place in each group, or it might always miss a list's nodes for its records.
inline fn trailhead(group: u32) -> Object {
  (group * group_size) | ((group *% 0x9e37_79b9) >> (32 - group_bits))
}

pub inline fn is_trailhead(object: Object) -> Bool { object == trailhead(object / group_size) }

// Starts loading all that a mark needs for the objects on a trail.
pub fn Trails.load(self, heap: Heap, head: Object, marked: [u64]) {
  trail = @from(head)
  for object in trail {
    heap.prefetch_object(object)
    marked.prefetch(object / 64)
  }

  for object in trail { heap.prefetch_references(object) }
}

// Returns the objects that scanning a trailhead is likely to lead to.
fn Trails.from(self, head: Object) -> [Object] {
  group = Int(head / group_size)
  part = @parts.get(group / part_size) else return []
  part.objects[part.starts[group % part_size]..part.starts[group % part_size + 1]]
}

// An object on the trail of a part's `owner`th group, and the object that led to it.
data Step { object: Object = 0, previous: Object = 0, owner: u8 = 0 }

simd fn scout_part(heap: Heap, marked: [u64], first_group: Int) -> Part {
  var found = List<Object>(), owners = List<u8>(), lengths = [u32(0); part_size]
  var wave = List<Step>(), reached = List<Step>(), started = 0
  loop {
    while wave.size < wave_size and started < part_size {
      head = trailhead(u32(first_group + started))
      if head < heap.object_count and not bits.has(marked, head) {
        wave.push(Step { object: head, previous: head, owner: u8(started) })
      }

      started += 1
    }

    if wave.is_empty() or found.size > most_in_part { break }

    reached.grow_to(wave.size * most_references, Step {})
    count = follow_references(heap, wave, edit reached)

    // As in `follow_references`, each step is stored before it's known to be wanted.
    var found_count = found.size, wave_count = 0
    found.grow_by(count, 0)
    owners.grow_by(count, 0)
    wave.grow_to(count, Step {})
    for step in reached[..count] {
      heap.prefetch_bounds(step.object)
      is_new = (not bits.has(marked, step.object)) & (lengths[step.owner] < longest_trail)
      (found[found_count], owners[found_count], wave[wave_count]) = (step.object, step.owner, step)
      found_count += Int(is_new)
      lengths[step.owner] += u32(is_new)
      wave_count += Int(is_new & (not is_trailhead(step.object)))
    }

    found.truncate(found_count)
    owners.truncate(found_count)
    wave.truncate(wave_count)
  }

  sorted_by_owner(found, owners, lengths)
}

// Puts the steps that come after a wave's in `reached`, and returns how many there are.
inline fn follow_references(heap: Heap, wave: [Step], edit reached: [Step]) -> Size {
  for step in wave { heap.prefetch_references(step.object) }

  var count = 0
  for step in wave {
    targets = heap.references(step.object)
    if targets.size > most_references { continue }
    for target in targets {
      reached[count] = Step { object: target, previous: step.object, owner: step.owner }
      count += Int(target != step.previous)
    }
  }

  count
}

inline fn sorted_by_owner(found: [Object], owners: [u8], lengths: [u32; part_size]) -> Part {
  var starts: List<u32> = [0], next = [u32(0); part_size]
  for owner, length in lengths {
    next[owner] = starts[owner]
    starts.push(starts[owner] + length)
  }

  var objects = List.filled(found.size, Object(0))
  for index, object in found {
    objects[next[owners[index]]] = object
    next[owners[index]] += 1
  }

  Part { starts, objects }
}

// Estimates how many of these objects a mark had to wait for, as they're far from any recent one.
pub fn count_far(objects: [Object]) -> Int {
  sample = objects.last_items(1024)
  var recent = [u32.max_value(); 256], far = 0
  for object in sample {
    group = object / group_size
    far += Int(recent[group % 256] != group)
    recent[group % 256] = group
  }

  if far > sample.size / 8 { far * objects.size / sample.size } else { 0 }
}
