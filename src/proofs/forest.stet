// Lemmas about a trace's paths.
part of forest

pub proof fn leads_on(trace: Trace, from: Int, middle: Int, to: Int) {
  require leads_to(trace, from, middle), leads_to(trace, middle, to)
  decreases to
  claim leads_to(trace, from, to)

  if middle < to { leads_on(trace, from, middle, parent_of(trace, to, to)) }
}

pub proof fn leads_to_child(trace: Trace, from: Int, parent: Int, child: Int) {
  require leads_to(trace, from, parent), trace.is_parent(parent, child)
  claim leads_to(trace, from, child) and parent < child < trace.order.size

  marking.children_are_fresh(trace, parent)
  marking.children_are_fresh(trace, child)
  marking.children_in_order(trace, parent, parent)
  has_parent(trace, child, child)
  found = parent_of(trace, child, child)
  if found < parent { marking.children_in_order(trace, found + 1, parent) }
  if parent < found { marking.children_in_order(trace, parent + 1, found) }
}

proof fn levels_of_both(trace: Trace, first: Int, middle: Int, end: Int) {
  require 0 <= first <= middle <= end <= trace.order.size
  decreases trace.order.size - first
  claim levels(trace, first, end) == max(levels(trace, first, middle), levels(trace, middle, end))

  if first < middle < end {
    marking.children_are_fresh(trace, first)
    marking.children_are_fresh(trace, middle)
    marking.children_in_order(trace, first, middle)
    marking.children_in_order(trace, middle, end)
    levels_of_both(
      trace,
      trace.first_child(first),
      trace.first_child(middle),
      trace.first_child(end),
    )
  }
}

proof fn levels_of_tallest(trace: Trace, first: Int, end: Int) {
  require 0 <= first <= end <= trace.order.size
  decreases end
  claim every position in first..end { height(trace, position) <= levels(trace, first, end) }
  claim levels(trace, first, end) == 0
    or any position in first..end { height(trace, position) == levels(trace, first, end) }

  if first < end {
    levels_of_tallest(trace, first, end - 1)
    levels_of_both(trace, first, end - 1, end)
  }
}

// An object is one higher than the tallest of its children.
pub proof fn heights_of_children(trace: Trace, position: Int) {
  spec first = trace.first_child(position)
  spec end = trace.first_child(position + 1)
  spec tallest = tallest_child(trace, position)

  require 0 <= position < trace.order.size

  claim position < first <= end <= trace.order.size and height(trace, position) >= 1
  claim every child in first..end { 1 <= height(trace, child) < height(trace, position) } by {
    marking.children_are_fresh(trace, child)
  }

  claim height(trace, position) == 1
    or (first <= tallest < end and height(trace, tallest) == height(trace, position) - 1)
  claim every child in first..min(tallest, end) {
    height(trace, child) < height(trace, position) - 1
  }

  marking.children_are_fresh(trace, position)
  levels_of_tallest(trace, first, end)
  prove every child in first..end { range_list(first, end)[child - first] == child }
}

pub proof fn go_along(trace: Trace, start: Int, steps: Int) {
  spec position = along(trace, start, steps)

  require 0 <= start < trace.order.size, 0 <= steps < height(trace, start)
  decreases steps

  claim start <= position < trace.order.size
    and height(trace, position) == height(trace, start) - steps
  claim leads_to(trace, start, position)
  claim position
    == if steps == 0 { start } else { tallest_child(trace, along(trace, start, steps - 1)) }

  if steps > 0 {
    go_along(trace, start, steps - 1)
    heights_of_children(trace, along(trace, start, steps - 1))
    leads_to_child(trace, start, along(trace, start, steps - 1), position)
  }
}

proof fn has_parent(trace: Trace, child: Int, below: Int) {
  require 0 <= below <= trace.order.size, trace.root_count <= child < trace.first_child(below)
  decreases below
  claim trace.is_parent(parent_of(trace, child, below), child)

  if below > 0 and trace.first_child(below - 1) > child { has_parent(trace, child, below - 1) }
}

spec fn is_on_path(trace: Trace, position: Int, start: Int, steps: Int) -> Bool {
  0 <= start <= position
    and begins_path(trace, start)
    and 0 <= steps < height(trace, start)
    and along(trace, start, steps) == position
}

proof fn lies_on_path(trace: Trace, position: Int) {
  require 0 <= position < trace.order.size
  decreases position
  claim any start in 0..trace.order.size {
    any steps in 0..height(trace, start) { is_on_path(trace, position, start, steps) }
  }

  heights_of_children(trace, position)
  if begins_path(trace, position) {
    go_along(trace, position, 0)
  } else {
    parent = parent_of(trace, position, position)
    has_parent(trace, position, position)
    heights_of_children(trace, parent)
    lies_on_path(trace, parent)
    prove every start in 0..trace.order.size {
      every steps in 0..height(trace, start) {
        if is_on_path(trace, parent, start, steps) { is_on_path(trace, position, start, steps + 1) }
      }
    } by {
      go_along(trace, start, steps)
    }
  }
}

// A side path branches off a longer one, which begins before it.
pub proof fn has_trunk(trace: Trace, parent: Int, side: Int) {
  require is_side(trace, parent, side)
  claim any start in 0..side {
    begins_path(trace, start)
      and height(trace, start) > height(trace, side)
      and branches_off(trace, side, start)
  }

  heights_of_children(trace, parent)
  lies_on_path(trace, parent)
  prove every start in 0..trace.order.size {
    every steps in 0..height(trace, start) {
      if is_on_path(trace, parent, start, steps) {
        height(trace, start) > height(trace, side) and branches_off(trace, side, start)
      }
    }
  } by {
    go_along(trace, start, steps)
  }
}
