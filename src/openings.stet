// Says where the planner may put its targets.
//
// An *opening* is a part of a path that links may lead into, and a *gap* is a part that they may
// not. A link from a keeper is only followed once the mark has come to that keeper, so an opening
// may have a *delay*.
import ./paths { Paths }
import ./planner { Planner }

// Targets may be from `first` up to `end` along a listed path. A shortcut to one is followed
// `delay` levels later than a root's would be, so its target can cover that many fewer.
pub data Opening { path: u32, first: u32, end: u32, delay: u32 = 0 }

// No target may be from `first` up to `end` along a listed path.
pub data Gap { path: u32, first: u32, end: u32 }

pub fn Gap.length(self) -> Int { Int(@end) - @first }

pub type Openings {
  paths: read Paths,
  list: List<Opening>? = none,  // Without a list, a target may be anywhere.
  delays: List<u32> = [],       // The longest on or below each listed path, if there are any.

  // Indexes into `paths.listed`. A path's delay counts as part of its length.
  pub readonly longest_first: List<u32>,
}

pub fn Openings.everywhere(paths: Paths) -> Openings {
  var longest_first = List.filled_by(paths.listed.size, id => u32(id))
  longest_first.sort_by_int(id => -Int(paths.listed[id].length))
  Openings { paths, longest_first }
}

// Returns just the openings in the list, which is in order of path and then of index. Paths that
// are now equally long keep their order, which decides the strand of a passage that gets the links.
pub fn Openings.replaced_by(take self, take list: List<Opening>, planner: Planner) -> Openings {
  var delays = List<u32>()
  if list.any(opening => opening.delay > 0) {
    delays.grow_to(@paths.listed.size, 0)
    for opening in list {
      delays[opening.path] = max(delays[opening.path], opening.delay)
    }

    // This keeps each path longer than its side paths.
    planner.carry_up(edit delays)
  }

  (@list, @delays) = (list, delays)
  var longest_first = @longest_first.take()
  longest_first.sort_by_int(id => -Int(@paths.listed[id].length) - @delay_of(id))
  @longest_first = longest_first
  self
}

// Returns an opening for each run of allowed positions, in order.
pub fn runs_where(paths: Paths, is_allowed: fn(u32) -> Bool) -> List<Opening> {
  var runs = List<Opening>()
  for id, path in paths.listed {
    var position = path.start, was_allowed = false
    for index in 0..path.length {
      if index > 0 { position = paths.next(position) }
      if not is_allowed(position) {
        was_allowed = false
      } else if replace(edit was_allowed, true) {
        runs[runs.size - 1].end = index + 1
      } else {
        runs.push(Opening { path: u32(id), first: index, end: index + 1 })
      }
    }
  }

  runs
}

// Returns the longest delay on or below a listed path.
pub inline fn Openings.delay_of(self, id: u32) -> Int { @delays.get(id) else 0 }

pub fn Openings.longest_delay(self) -> Int { @delays.max() else 0 }

// Returns a listed path's openings in order, or none if a target may be anywhere.
pub inline fn Openings.on_path(self, id: u32) -> [Opening]? {
  list = try @list
  first = list.partition_point(opening => opening.path < id)
  list[first..list.partition_point(opening => opening.path <= id)]
}

// Returns the gaps that have at least this many objects, in order.
pub fn Openings.gaps(self, least: Int) -> List<Gap> {
  var gaps = List<Gap>()
  @each_gap(gap => if gap.length() >= least { gaps.push(gap) })
  gaps
}

// Returns the most objects in a row that can't be targets.
pub fn Openings.longest_gap(self) -> Int {
  var longest = 0
  @each_gap(gap => { longest = max(longest, gap.length()) })
  longest
}

// Calls `visit` with what comes before, between and after each path's openings, even if it's empty.
inline fn Openings.each_gap(self, visit: fn(Gap)) {
  list = @list else return
  var later = list[..]
  for id, path in @paths.listed {
    var first = u32(0)
    while later.first() is some(opening) and opening.path == id {
      visit(Gap { path: u32(id), first, end: opening.first })
      (first, later) = (opening.end, later[1..])
    }

    visit(Gap { path: u32(id), first, end: path.length })
  }
}
