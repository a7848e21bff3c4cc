// Lemmas about where cross references lead.
part of crossings

pub proof fn leads_only_there(trace: Trace, source: Int, crossing: Crossing) {
  require 0 <= source < trace.order.size, crossing.is_all_of(trace, source)
  claim crossing.target < trace.order.size and leads_only_to(trace, source, crossing.target)

  unfold crossing.is_all_of(trace, source)
  marking.children_are_fresh(trace, source)
  first = trace.first_child(source)
  end = trace.first_child(source + 1)
  prove trace.children(source)
    == trace.between(first, first + crossing.children_before)
      + trace.between(first + crossing.children_before, end)
}

// An object with no cross reference to a deep object only refers to shallow ones and its children.
pub proof fn leads_nowhere_else(trace: Trace, source: Int) {
  require 0 <= source < trace.order.size, not trace.is_crossing(source)
  claim every index, object in trace.targets(source) {
    trace.between(0, trace.shallow_count).has(object) or trace.children(source).has(object)
  } by {
    marking.children_are_fresh(trace, source)
    unfold ideal.revisits(trace.heap, source, object)
    if trace.order[..trace.first_child(source)].has(object) {
      prove with_all(trace.order[..trace.first_child(source)], trace.targets(source)[..index])
        .has(object)
    }
  }
}
