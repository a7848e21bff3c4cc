// Ties each chain to one of the user's fields, on the mark's way to the chain's last object.
//
// That's the last such field before the chain's first object, or else the first one after. The
// object that has the field is the chain's *keeper*.
part proofs/keepers

import ./chains { MinLength, Shape, Stretch }
import ./forest { along, height, leads_to }
import ./heap { Heap }
import ./marking { Trace }
import ./mine { Mine }
import ./paths { Paths }

// An object on the way. Its level is the least that links could give it, if there were enough.
data Stop { position: u32, level: u32 = 0 }

fn Stop.child(self, position: u32) -> Stop { Stop { position, level: @level + 1 } }

// One of a keeper's references. It has the keeper's position and level, as a Stop does, and an
// index into its `references`.
pub data Field { keeper: u32, level: u32, index: u32 }

// How the mark gets to an object: by this field, and then by no other, in this many steps.
data Way { field: Field, steps: u32 }

// A chain that has a keeper, and runs from the position `start` to `last`. Its last `count` objects
// are further along the way than the keeper. The `first` of those is `steps` from it, and is at
// `index` along the listed path numbered `path`.
pub data Kept {
  start: u32,
  last: u32,
  field: Field,
  first: u32,
  count: u32,
  steps: u32,
  path: u32,
  index: u32,
}

// The keeper is the user's, and the mark's way to this position goes from there to the target of
// the keeper's reference with this index.
pub spec fn is_on_way(trace: Trace, mine: Mine, keeper: Int, index: Int, position: Int) -> Bool {
  opaque

  any child in 0..trace.order.size {
    trace.is_parent(keeper, child)
      and mine.holds(trace.heap, trace.order[keeper])
      and trace.heap.refers_at(trace.order[keeper], index, trace.order[child])
      and leads_to(trace, child, position)
  }
}

pub spec fn Field.is_before(self, position: Int, trace: Trace, mine: Mine) -> Bool {
  is_on_way(trace, mine, @keeper, @index, position)
}

pub spec fn Kept.is_true(self, trace: Trace, mine: Mine) -> Bool {
  @field.is_before(@first, trace, mine)
    and @field.is_before(@last, trace, mine)
    and @first < trace.order.size
    and @count <= height(trace, @first)
}

pub type Keepers {
  pub readonly heap: read Heap,
  pub readonly trace: read Trace,
  pub readonly paths: read Paths,
  pub readonly mine: read Mine,
  pub readonly kept: List<Kept>,  // In order of `start`.
}
  claim identical(@trace.heap, @heap) and identical(@paths.trace, @trace)
  claim every chain in @kept { chain.is_true(@trace, @mine) }

// A search in progress. It goes down each listed path, and a side path comes after its trunk.
type Search {
  heap: read Heap,
  trace: read Trace,
  paths: read Paths,
  mine: read Mine,
  starts: List<(Stop, Way?)>,  // The first object of each listed path, and the way to it.
  kept: List<Kept> = [],
}
  claim identical(@trace.heap, @heap) and identical(@paths.trace, @trace)
  claim every chain in @kept { chain.is_true(@trace, @mine) }
  claim @starts.size == @paths.listed.size
  claim every id, start in @starts {
    start.0.position == @paths.listed[id].start
      and is_way_to(start.1, start.0.position, @trace, @mine)
  }

pub fn Keepers.find(
  heap: Heap,
  trace: Trace,
  paths: Paths,
  mine: Mine,
  min_length: MinLength,
) -> Keepers {
  require paths.min_length <= min_length
  proved require identical(trace.heap, heap) and identical(paths.trace, trace)
  claim identical(result.trace, trace) and identical(result.mine, mine)

  starts: List<(Stop, Way?)> = paths.listed.map(path => (Stop { position: path.start }, none))
  var search = Search { heap, trace, paths, mine, starts }
  for id, path in paths.listed {
    if path.length < min_length { continue }
    search.go_down(id, chains.on_path(heap, trace, paths, path, min_length))
  }

  search.kept.sort_by_int(chain => chain.start)
  Keepers { heap, trace, paths, mine, kept: take search.kept }
}

// It's slow to look for a field at every step, and only the last one matters. So that's put off for
// up to this many steps, and then done backward.
const most_put_off = 256

fn Search.go_down(edit self, id: Size, on_path: [(Shape, Stretch)]) {
  path = @paths.listed[id]
  var (here, way) = copy @starts[id]
  var put_off = List<Stop>(), later = on_path

  // The latest chain to begin, and the index at which it ends.
  var start = path.start, end = 0, kept: Kept? = none
  for index in 0..Int(path.length) {
    invariant here.position == along(@trace, path.start, max(index - 1, 0))
    invariant goes_through(way, put_off, here.position, @trace, @mine)
    invariant if kept is some(chain) {
      chain.index < index
        and chain.first < @trace.order.size
        and height(@trace, chain.first) == path.length - chain.index
        and chain.field.is_before(chain.first, @trace, @mine)
        and chain.field.is_before(here.position, @trace, @mine)
    }

    proof forest.go_along(@trace, path.start, max(index - 1, 0))
    proof forest.go_along(@trace, path.start, index)
    if index > 0 {
      spec parent = here.position
      proof forest.heights_of_children(@trace, parent)
      put_off.push(here)
      here = here.child(@paths.next(here.position))
      proof if kept is some(chain) { goes_on(@trace, @mine, chain.field, parent, here.position) }
    }

    position = here.position
    if later.first() is some((_, chain)) and chain.start == position {
      (start, end, later) = (position, index + chain.length, later[1..])
    }

    needs_keeper = index < end and kept is none
    if needs_keeper or @paths.has_listed_side(position) or put_off.size == most_put_off {
      way = @way_through(way, put_off, position)
      put_off.clear()
    }

    if needs_keeper and way is some(Way { field, steps }) {
      kept = Kept {
        start,
        last: position,
        field,
        first: position,
        count: 1,
        steps,
        path: u32(id),
        index: u32(index),
      }
    }

    if kept is some(chain) { here.level = min(here.level, chain.field.level + 1) }
    if index + 1 == end and kept.take() is some(chain) {
      @kept.push(Kept { ..chain, last: position, count: u32(index) + 1 - chain.index })
    }

    if @paths.has_listed_side(position) { @branch_off(here, way) }
  }
}

// Finds the ways to the listed paths that branch off here.
fn Search.branch_off(edit self, here: Stop, way: Way?) {
  proved require is_way_to(way, here.position, @trace, @mine)

  object = @trace.order[here.position]
  (first, end) = @paths.listed_sides(here.position)

  // An object may have millions of them, but they're in the order of its references.
  var passed: Size = 0
  for side in first..end {
    start = @paths.listed[side].start
    if @trace.order[start] != @heap.class_object(object) {
      passed += @heap.references(object)[passed..].find(@trace.order[start])
        else panic("an object refers to its children")
    }

    @starts[side] = (here.child(start), @way_through(way, [here], start, passed))
  }
}

// Takes the way to the first of some stops, and returns that to the last one's child. No field
// that's on the way has an index below `passed`.
inline fn Search.way_through(self, way: Way?, stops: [Stop], child: u32, passed: Size = 0) -> Way? {
  proved require goes_through(way, stops, child, @trace, @mine) and child < @trace.order.size
  claim is_way_to(result, child, @trace, @mine)

  var next = child
  for at, stop in reverse stops {
    invariant next == (stops.get(at)?.position else child) and leads_to(@trace, next, child)

    proof leads_down(@trace, stop.position, next, child)
    object = @trace.order[stop.position]
    if @mine.has(@heap, object)
        and @heap.field_to(object, @trace.order[next], passed) is some(index) {
      field = Field { keeper: stop.position, index: u32(index), level: stop.level }
      return Way { field, steps: u32(stops.size - at) }
    }

    next = stop.position
  }

  proof if way is some(above) { goes_further(@trace, @mine, above.field, next, child) }
  way.map(above => Way { ..above, steps: above.steps + u32(stops.size) })
}

// Calls `visit` for each of a chain's objects from `first` on, with its number and its position.
pub inline fn Keepers.each_object(self, chain: Kept, visit: fn(u32, u32)) {
  proved require chain.is_true(@trace, @mine)

  var position = chain.first
  for number in 0..chain.count {
    invariant position == along(@trace, chain.first, max(number - 1, 0))

    proof forest.go_along(@trace, chain.first, max(number - 1, 0))
    proof forest.go_along(@trace, chain.first, number)
    if number > 0 { position = @paths.next(position) }
    visit(number, position)
  }
}

pub fn Field.name(self, heap: Heap, trace: Trace) -> Text {
  heap.field_name(trace.order[@keeper], @index)
}

// Returns the field of the chain that begins at this position.
fn Keepers.field_of(self, start: u32) -> Field? {
  chain = try @kept.get(@kept.partition_point(each => each.start < start))
  if chain.start == start { chain.field } else { none }
}

// What the chains of one field's name come to.
pub data Total { idle_ticks: F64 = 0.0, chains: Int = 0, objects: Int = 0 }

// Adds up some chains by their fields' names.
pub fn Keepers.totals(self, blamed: [(Shape, Stretch)]) -> Map<Text, Total> {
  var totals = Map<Text, Total>()
  for (_, chain) in blamed {
    name = @field_of(chain.start).map(field => field.name(@heap, @trace)) else "(not in your code)"
    edit total = totals.get_or_insert(name, Total {})
    total.idle_ticks += chain.idle_ticks
    total.chains += 1
    total.objects += chain.length
  }

  totals
}
