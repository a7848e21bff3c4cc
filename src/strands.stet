// Finds the passages that are several objects wide.
//
// The trace has a path for each *strand* of such a passage, and leaves out the references between
// them. One strand *feeds* another if it refers into every quarter of it. A shortcut into the one
// then spreads to the other, which *follows* it and needs no links of its own.
//
// It only samples the longest paths, so this is a guess for a rerun to test.
import ./crossings { Crossings }
import ./openings { Gap, Openings }
import ./paths { Paths }
import ./planner { Planner, block_size }
import ./timing { Workers }

const most_strands = 256
const shortest_strand = 8 * block_size

// A strand is sampled at up to this many of its blocks, and this many references from each.
const most_samples = 32
const sample_size = 8

// Returns the listed paths that follow another. A passage with a strand for each worker leaves none
// idle, so it has no followers. A path with a bypassed gap can't take links all along, so it isn't
// a strand.
pub fn followers(
  planner: Planner,
  openings: Openings,
  bypassed: [Gap],
  crossings: Crossings,
  workers: Workers,
) -> List<u32> {
  strands = openings.longest_first.first_items(most_strands)
    .filter(id => planner.paths.listed[id].length >= shortest_strand)
    .filter(id => not bypassed.any(gap => gap.path == id))
  samples = strands.map(id => sample(planner, crossings, id))
  if samples.all(targets => targets.is_empty()) { return [] }

  landmarks = landmarks_of(planner, strands)
  leaders = leaders_of(samples.map(targets => {
    fed_by(targets.filter_map(target => landmark_below(planner.paths, landmarks, target)))
  }))

  var following = List<u32>()
  for strand, leader in leaders {
    if leader != strand and leaders.count(other => other == leader) < workers {
      following.push(strands[strand])
    }
  }

  following
}

// Returns where some of a path's cross references lead, from places that are spread along it.
fn sample(planner: Planner, crossings: Crossings, id: u32) -> List<u32> {
  whole_blocks = Int(planner.paths.listed[id].length) / block_size
  count = min(whole_blocks, most_samples)
  var found = List<u32>()
  for part in 0..count {
    end = found.size + sample_size
    var position = planner.block_start(id, (2 * part + 1) * whole_blocks / (2 * count))
    for step in 0..block_size {
      if step > 0 { position = planner.paths.next(position) }
      if crossings.leading_aside(position, 1) == 0 { continue }

      var targets = crossings.lookup.targets(position)
      while found.size < end and targets.next() is some(target) {
        is_deep = target.position >= crossings.lookup.trace.shallow_count
        if is_deep and not target.is_child { found.push(target.position) }
      }
    }
  }

  found
}

// The first object of one of a strand's blocks.
data Landmark { position: u32, strand: u16, quarter: u8 }

// Returns them all, in order of position.
fn landmarks_of(planner: Planner, strands: [u32]) -> List<Landmark> {
  var landmarks = List<Landmark>()
  for strand, id in strands {
    count = Int(planner.paths.listed[id].length).ceil_div(block_size)
    for block in 0..count {
      position = planner.block_start(id, block)
      landmarks.push(Landmark { position, strand: u16(strand), quarter: u8(4 * block / count) })
    }
  }

  landmarks.sort_by_int(landmark => landmark.position)
  landmarks
}

// Goes down an object's path to the next landmark. Returns none if it isn't on a strand, or is at
// the very end of one.
fn landmark_below(paths: Paths, landmarks: [Landmark], start: u32) -> Landmark? {
  var position = start
  for _ in 0..block_size {
    next = try landmarks.get(landmarks.partition_point(landmark => landmark.position < position))
    if next.position == position { return next }
    if paths.ends_at(position) { break }
    position = paths.next(position)
  }

  none
}

// Returns the strands that have one of these landmarks in each quarter.
fn fed_by(reached: [Landmark]) -> List<Int> {
  var quarters = Map<Int, u8>()
  for landmark in reached {
    quarters.get_or_insert(landmark.strand, 0) |= u8(1) << landmark.quarter
  }

  quarters.filter_map((strand, mask) => if mask == 0b1111 { strand } else { none })
}

// Takes the strands that each one feeds, and returns each one's leader, from which a mark spreads
// to it. A leader leads itself, and is the first of its strands that will do.
fn leaders_of(feeds: [List<Int>]) -> List<Int> {
  var leaders = List.filled(feeds.size, -1)
  for leader in 0..feeds.size {
    if leaders[leader] >= 0 { continue }

    // It takes over from any earlier leader that it feeds.
    var waiting: List<Int> = [leader]
    while waiting.pop() is some(strand) {
      if replace(edit leaders[strand], leader) != leader { waiting.extend(feeds[strand]) }
    }
  }

  leaders
}
