// How a field stays on the way, as the way goes on.
part of keepers

spec fn is_way_to(way: Way?, position: Int, trace: Trace, mine: Mine) -> Bool {
  if way is some(known) { known.field.is_before(position, trace, mine) } else { true }
}

// The way is to the first stop, and the mark goes on through the others to the child.
spec fn goes_through(way: Way?, stops: [Stop], child: u32, trace: Trace, mine: Mine) -> Bool {
  is_way_to(way, stops.first()?.position else child, trace, mine) and every at, stop in stops {
    trace.is_parent(stop.position, stops.get(at + 1)?.position else child)
  }
}

proof fn leads_down(trace: Trace, parent: Int, child: Int, to: Int) {
  require trace.is_parent(parent, child), leads_to(trace, child, to)
  claim leads_to(trace, parent, to)

  forest.leads_to_child(trace, parent, parent, child)
  forest.leads_on(trace, parent, child, to)  // The two ways join at the child.
}

pub proof fn goes_further(trace: Trace, mine: Mine, field: Field, from: Int, to: Int) {
  require field.is_before(from, trace, mine), leads_to(trace, from, to)
  claim field.is_before(to, trace, mine) and leads_to(trace, field.keeper, to)

  prove every child in 0..trace.order.size {
    if trace.is_parent(field.keeper, child) and leads_to(trace, child, from) {
      leads_to(trace, child, to) and leads_to(trace, field.keeper, to)
    }
  } by {
    forest.leads_on(trace, child, from, to)
    leads_down(trace, field.keeper, child, to)
  }
}

proof fn goes_on(trace: Trace, mine: Mine, field: Field, parent: Int, child: Int) {
  require field.is_before(parent, trace, mine), trace.is_parent(parent, child)
  claim field.is_before(child, trace, mine)

  forest.leads_to_child(trace, parent, parent, child)
}
